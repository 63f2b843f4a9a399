// Chooses the tubes that are stacked end to end to make a standard.
//
// The fewest tubes that reach a height are as many as it takes of the longest. Those overshoot by
// less than one tube, so what's left is to save as much of the overshoot as can be, by swapping
// some of them for shorter ones. The ways to save don't depend on the height, and are found once.
import ./scaffold { Metres, Span, Stock }

// How many tubes there are of each length.
pub type Tubes = Map<Metres, Int>

// The best way to save some exact length: it takes `swaps` swaps, and the longest tube swapped in
// is `tube`. The others are the best way to save the rest.
data Way { swaps: Int, tube: Span }

// Fewer swaps leave more of the longest tubes, so this is the order in which ties are broken.
fn Way.beats(self, other: Way) -> Bool {
  @swaps < other.swaps or (@swaps == other.swaps and @tube > other.tube)
}

pub type Stacker {
  longest: Span,
  ways: List<Way?>,  // By the millimetres saved, which are fewer than the longest tube has.
}

pub fn Stacker.new(stock: Stock) -> Stacker {
  longest = stock.longest()
  var ways: List<Way?> = [Way { swaps: 0, tube: longest }]
  while ways.size < longest.units { ways.push(next_way(ways, stock.lengths, longest)) }
  Stacker { longest, ways }
}

// The best way to save one millimetre more than the last of `ways` does.
fn next_way(ways: [Way?], lengths: [Span], longest: Span) -> Way? {
  var best: Way? = none
  for tube in lengths {
    saved = longest.units - tube.units
    if 0 < saved <= ways.size and ways[ways.size - saved] is some(rest) {
      way = Way { swaps: rest.swaps + 1, tube }
      if not (best is some(known) and known.beats(way)) { best = way }
    }
  }

  best
}

// The fewest tubes that reach the height, then the least total length, then the longest tubes.
pub fn Stacker.stack(self, height: Metres) -> Tubes {
  require height > 0

  count = height.units.ceil_div(@longest.units)
  var saving = count * @longest.units - height.units
  while not (@ways[saving] is some(way) and way.swaps <= count) { saving -= 1 }

  var tubes = Tubes(), unswapped = count
  while saving > 0 {
    way = @ways[saving] else panic("what's left of a way is a way")
    tubes.increment(way.tube)
    unswapped -= 1
    saving -= @longest.units - way.tube.units
  }

  if unswapped > 0 { tubes[@longest] = unswapped }
  tubes
}
