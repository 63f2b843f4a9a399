// Chooses the tubes that are stacked end to end to make a standard.
//
// The fewest tubes that reach a height are as many as it takes of the longest. Those overshoot by
// less than one tube, so what's left is to save as much of the overshoot as can be, by swapping
// some of them for shorter ones. The ways to save don't depend on the height, and are found once.
part proofs/stacks

import ./scaffold { Metres, Span, Stock }

// How many tubes there are of each length.
pub type Tubes = Map<Metres, Int>

// The best way to save some exact length: it takes `swaps` swaps, and the longest tube swapped in
// is `tube`. The others are the best way to save the rest.
data Way { swaps: Int, tube: Span }

// Fewer swaps leave more of the longest tubes, so this is the order in which ties are broken.
fn Way.beats(self, other: Way) -> Bool {
  @swaps < other.swaps or (@swaps == other.swaps and @tube > other.tube)
}

pub type Stacker {
  pub readonly stock: Stock,
  longest: Span,
  ways: List<Way?>,  // By the millimetres saved, which are fewer than the longest tube has.
}
  claim @stock.lengths.has(@longest) and every tube in @stock.lengths { tube <= @longest }
  claim @ways.size == @longest.units and are_best_ways(@ways, @stock.lengths, @longest)

pub fn Stacker.new(stock: Stock) -> Stacker {
  claim result.stock == stock

  longest = stock.longest()
  var ways: List<Way?> = [Way { swaps: 0, tube: longest }]
  while ways.size < longest.units {
    invariant ways.size <= longest.units and are_best_ways(ways, stock.lengths, longest)

    ways.push(next_way(ways, stock.lengths, longest))
  }

  Stacker { stock, longest, ways }
}

// The best way to save one millimetre more than the last of `ways` does.
fn next_way(ways: [Way?], lengths: [Span], longest: Span) -> Way? {
  proved require every way in ways {
    if way is some(known) { known.swaps >= 0 }
  }

  claim is_best_way(result, ways.size, ways, lengths, longest)

  var best: Way? = none
  for tube in lengths {
    saved = longest.units - tube.units
    if 0 < saved <= ways.size and ways[ways.size - saved] is some(rest) {
      way = Way { swaps: rest.swaps + 1, tube }
      if not (best is some(known) and known.beats(way)) { best = way }
    }
  }

  best
}

// The fewest tubes that reach the height, then the least total length, then the longest tubes.
pub fn Stacker.stack(self, height: Metres) -> Tubes {
  require height > 0
  claim make_a_standard(result, height.units, @stock)
  claim every other: [Span] { are_no_worse(result, other, height.units, @stock) } by {
    if other.all(tube => @stock.lengths.has(tube)) { every_saving_has_a_way(self, other) }
  }

  count = height.units.ceil_div(@longest.units)
  overshoot = count * @longest.units - height.units
  var saving = overshoot
  while not (@ways[saving] is some(way) and way.swaps <= count) {
    invariant 0 <= saving <= overshoot
    invariant every more in saving + 1..overshoot + 1 {
      not (swaps_for(@ways, more) is some(swaps) and swaps <= count)
    }

    saving -= 1
  }

  spec total = count * @longest.units - saving

  var tubes = Tubes(), unswapped = count
  while saving > 0 {
    invariant swaps_for(@ways, saving) is some(swaps) and 0 <= swaps <= unswapped
    invariant tubes.values().sum() + unswapped == count
    invariant millimetres_of(tubes) + unswapped * @longest.units - saving == total
    invariant are_in_stock(tubes, @stock) and not tubes.has(@longest)

    way = @ways[saving] else panic("what's left of a way is a way")
    tubes.increment(way.tube)
    unswapped -= 1
    saving -= @longest.units - way.tube.units
  }

  if unswapped > 0 { tubes[@longest] = unswapped }
  tubes
}

// The rest of this file defines the terms that the claims use.

pub spec fn millimetres_of(tubes: Tubes) -> Int {
  tubes.entry_list().sum(entry => entry.key.units * entry.value)
}

pub spec fn are_in_stock(tubes: Tubes, stock: Stock) -> Bool {
  every length, quantity in tubes {
    quantity > 0 and any tube in stock.lengths { tube == length }
  }
}

pub spec fn make_a_standard(tubes: Tubes, height: Int, stock: Stock) -> Bool {
  are_in_stock(tubes, stock) and millimetres_of(tubes) >= height
}

// If the other tubes would also do, then there are more of them, or as many and no less length.
pub spec fn are_no_worse(tubes: Tubes, other: [Span], height: Int, stock: Stock) -> Bool {
  count = tubes.values().sum()
  length = other.sum(tube => tube.units)
  if other.all(tube => stock.lengths.has(tube)) and length >= height {
    count < other.size or (count == other.size and millimetres_of(tubes) <= length)
  }
}
