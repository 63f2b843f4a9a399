// Finds the tubes in the yard's stock for each part of a run.
import ./parts { Parts }
import ./scaffold { Metres, Mistake, Run, Span, Spot, Stock, longest_tube, metres_text }
import ./stacks { Stacker, Tubes }

// How much longer than its size a ledger or a transom has to be, so that couplers can grip it.
const grip: Metres = 0.2

// Fails with a Mistake if some ledger or transom is too long for every tube. Any stock will do for
// the standards, and a corner bay's ledgers are as long as the transoms.
pub fn check(run: Run, stock: Stock) {
  claim succeeds == can_supply(stock, run)
  claim if fails Mistake { spot, .. } {
    if has_tube_for(stock, run.width) {
      run.bays.first_where(bay => not has_tube_for(stock, bay.length)) is some(first)
        and spot == first.spot
    } else {
      spot == stock.spot
    }
  }

  longest = stock.longest()
  if run.width + grip > longest {
    fail too_short(stock.spot, "the transoms", "the width", run.width, longest)
  }

  for bay in run.bays {
    if bay.length + grip > longest {
      fail too_short(bay.spot, "this bay's ledgers", "a bay's length", bay.length, longest)
    }
  }
}

// Only asks for a tube that a stock may have, and otherwise for a smaller size.
fn too_short(spot: Spot, pieces: Str, size_name: Str, size: Span, longest: Span) -> Mistake {
  tube = Span.of(size + grip) else {
    limit = "with a stock, {size_name} can be at most {metres_text(longest_tube - grip)}"
    why = "so that a {metres_text(longest_tube)} tube has {metres_text(grip)} to spare"
    return Mistake { spot, message: "{limit}, {why}" }
  }

  need = "{pieces} need a tube of at least {metres_text(tube)}"
  Mistake { spot, message: "{need}, but the longest in stock is {metres_text(longest)}" }
}

// What one of each part is made from.
pub data Makeup {
  standards: Map<Int, Tubes>,  // By their top lift.
  ledgers: Map<Metres, Span>,  // By their length.
  transom: Span,
}

pub fn Makeup.stack(self, top: Int) -> read Tubes {
  @standards.get(top) else panic("every height of standard has its tubes")
}

pub fn Makeup.ledger(self, length: Metres) -> Span {
  @ledgers.get(length) else panic("every length of ledger has its tube")
}

// The run has to have passed `check`.
pub fn makeup(run: Run, stock: Stock, counted: Parts) -> Makeup {
  claim result.is_right_for(run, stock, counted)

  stacker = Stacker(stock)
  var standards = Map<Int, Tubes>(), ledgers = Map<Metres, Span>()
  for top, _ in counted.standards { standards[top] = stacker.stack(run.lift_height * top) }
  for length, _ in counted.ledgers { ledgers[length] = tube_for(length, stock) }
  Makeup { standards, ledgers, transom: tube_for(run.width, stock) }
}

fn tube_for(size: Metres, stock: Stock) -> Span {
  claim is_shortest_for(result, size, stock)

  stock.lengths.filter(tube => tube >= size + grip).min() else panic("the stock has been checked")
}

// The rest of this file defines the terms that the claims use.

spec fn has_room_to_grip(tube: Span, size: Metres) -> Bool { tube.units - size.units >= 200 }

spec fn has_tube_for(stock: Stock, size: Metres) -> Bool {
  any tube in stock.lengths { has_room_to_grip(tube, size) }
}

pub spec fn can_supply(stock: Stock, run: Run) -> Bool {
  has_tube_for(stock, run.width) and every bay in run.bays { has_tube_for(stock, bay.length) }
}

spec fn is_shortest_for(tube: Span, size: Metres, stock: Stock) -> Bool {
  stock.lengths.has(tube) and has_room_to_grip(tube, size) and every other in stock.lengths {
    if has_room_to_grip(other, size) { tube <= other }
  }
}

spec fn is_best_for(tubes: Tubes, height: Int, stock: Stock) -> Bool {
  stacks.make_a_standard(tubes, height, stock)
    and every other: [Span] { stacks.are_no_worse(tubes, other, height, stock) }
}

pub spec fn Makeup.is_right_for(self, run: Run, stock: Stock, counted: Parts) -> Bool {
  (every top, _ in counted.standards {
    @standards.get(top) is some(tubes) and is_best_for(tubes, top * run.lift_height.units, stock)
  })
    and (every length, _ in counted.ledgers {
      @ledgers.get(length) is some(tube) and is_shortest_for(tube, length, stock)
    })
    and is_shortest_for(@transom, run.width, stock)
}
