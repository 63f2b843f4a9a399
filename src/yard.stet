// Finds the tubes in the yard's stock for each part of a run.
import ./scaffold { Metres, Mistake, Run, Span, Spot, Stock, metres_text }

// How much longer than its size a ledger or a transom has to be, so that couplers can grip it.
const grip: Metres = 0.2

// Fails with a Mistake if some ledger or transom is too long for every tube. Any stock will do for
// the standards, and a corner bay's ledgers are as long as the transoms.
pub fn check(run: Run, stock: Stock) {
  longest = stock.longest()
  if run.width + grip > longest {
    fail too_short(stock.spot, "the transoms", run.width, longest)
  }

  for bay in run.bays {
    if bay.length + grip > longest {
      fail too_short(bay.spot, "this bay's ledgers", bay.length, longest)
    }
  }
}

fn too_short(spot: Spot, pieces: Str, size: Span, longest: Span) -> Mistake {
  need = "{pieces} need a tube of at least {metres_text(size + grip)}"
  Mistake { spot, message: "{need}, but the longest in stock is {metres_text(longest)}" }
}
