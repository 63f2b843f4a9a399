// What a job describes, once its repeats are written out: one run of bays and returns.

pub type Metres = Decimal(3)

pub const tube_thickness: Metres = 0.05
pub const longest_tube: Metres = 6.4

// No real scaffold comes near these two, so a job that passes one has a slip in it.
pub const max_lifts = 1000
pub const max_bays_and_returns = 100_000

pub const max_stock_lengths = 20

// A bay's length, the scaffold's width or a lift's height, between the centres of two tubes. The
// length of a tube in stock has the same limits.
pub type Span = Metres where tube_thickness <= it <= longest_tube

// Lifts are numbered upward from 1. In a name, `lifts` is a range of them, `top` is the highest one
// and `lift_count` is how many there are. A `height` is always a length.
pub type Lift = Int where 1 <= it <= max_lifts

// The lifts that a bay has. It's open below the lowest, but its standards still go to the ground.
pub data LiftRange { lowest: Lift, top: Lift } where lowest <= top

pub fn LiftRange.count(self) -> Int { @top - @lowest + 1 }

// A range of bytes in the job's text.
pub data Spot { start: Size, end: Size }

// Why a job gets no parts list.
pub data Mistake { spot: Spot, message: Text }

// The letter is both what the notation reads and what an error offers.
pub table Turn | letter: Str {
  left         | "L"
  right        | "R"
}

// A square corner bay, as long as the scaffold is wide.
pub data Return { turn: Turn, spot: Spot }

pub data Bay {
  length: Span,
  lifts: LiftRange,
  corner: Return?,  // The return between this bay and the next, if the run turns there.
  spot: Spot,
}

// The lengths of tube that the yard has, in any order. The spot is the word `stock`.
pub data Stock { lengths: List<Span>, spot: Spot } where lengths.size > 0

pub fn Stock.longest(self) -> Span { @lengths.max() else panic("a stock isn't empty") }

pub data Run {
  width: Span,
  lift_height: Span,
  stock: Stock?,
  bays: List<Bay>,
  close: Spot?,  // Where the job says that the run joins its own start.
} where bays.size > 0 and (close is not none or bays[bays.size - 1].corner is none)

pub fn Run.is_closed(self) -> Bool { @close is not none }

pub fn Run.return_count(self) -> Int { @bays.count(bay => bay.corner is not none) }

pub fn number_text(metres: Metres) -> Text { metres.text().without_trailing_zeros() }

pub fn metres_text(metres: Metres) -> Text { "{number_text(metres)} m" }

expect metres_text(2.4) == "2.4 m" and metres_text(10) == "10 m" and metres_text(0.732) == "0.732 m"
