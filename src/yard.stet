// Finds the tubes in the yard's stock for each part of a run.
import ./parts { Parts }
import ./scaffold { Metres, Mistake, Run, Span, Spot, Stock, metres_text }
import ./stacks { Stacker, Tubes }

// How much longer than its size a ledger or a transom has to be, so that couplers can grip it.
const grip: Metres = 0.2

// Fails with a Mistake if some ledger or transom is too long for every tube. Any stock will do for
// the standards, and a corner bay's ledgers are as long as the transoms.
pub fn check(run: Run, stock: Stock) {
  longest = stock.longest()
  if run.width + grip > longest {
    fail too_short(stock.spot, "the transoms", run.width, longest)
  }

  for bay in run.bays {
    if bay.length + grip > longest {
      fail too_short(bay.spot, "this bay's ledgers", bay.length, longest)
    }
  }
}

fn too_short(spot: Spot, pieces: Str, size: Span, longest: Span) -> Mistake {
  need = "{pieces} need a tube of at least {metres_text(size + grip)}"
  Mistake { spot, message: "{need}, but the longest in stock is {metres_text(longest)}" }
}

// What one of each part is made from.
pub data Makeup {
  standards: Map<Int, Tubes>,  // By their height in lifts.
  ledgers: Map<Metres, Span>,  // By their length.
  transom: Span,
}

pub fn Makeup.stack(self, lifts: Int) -> read Tubes {
  @standards.get(lifts) else panic("every height of standard has its tubes")
}

pub fn Makeup.ledger(self, length: Metres) -> Span {
  @ledgers.get(length) else panic("every length of ledger has its tube")
}

// The run has to have passed `check`.
pub fn makeup(run: Run, stock: Stock, counted: Parts) -> Makeup {
  stacker = Stacker(stock)
  var standards = Map<Int, Tubes>(), ledgers = Map<Metres, Span>()
  for lifts, _ in counted.standards { standards[lifts] = stacker.stack(run.lift_height * lifts) }
  for length, _ in counted.ledgers { ledgers[length] = tube_for(length, stock) }
  Makeup { standards, ledgers, transom: tube_for(run.width, stock) }
}

fn tube_for(size: Metres, stock: Stock) -> Span {
  stock.lengths.filter(tube => tube >= size + grip).min() else panic("the stock has been checked")
}
