// Shows that no other choice of tubes beats the ways that a Stacker has found.
part of stacks

// It's one swap more than another way, and no other last swap would take fewer.
spec fn is_best_way(way: Way?, saving: Int, ways: [Way?], lengths: [Span], longest: Span) -> Bool {
  (if way is some(found) { is_possible(found, saving, ways, lengths, longest) })
    and every tube in lengths { is_as_good(way, tube, saving, ways, longest) }
}

spec fn is_possible(way: Way, saving: Int, ways: [Way?], lengths: [Span], longest: Span) -> Bool {
  lengths.has(way.tube)
    and way.tube < longest
    and way.swaps > 0
    and swaps_for(ways, saving - (longest.units - way.tube.units)) == way.swaps - 1
}

spec fn is_as_good(way: Way?, tube: Span, saving: Int, ways: [Way?], longest: Span) -> Bool {
  if tube < longest and swaps_for(ways, saving - (longest.units - tube.units)) is some(rest) {
    way is some(found) and found.swaps <= rest + 1
  }
}

spec fn swaps_for(ways: [Way?], saving: Int) -> Int? {
  if 0 <= saving < ways.size and ways[saving] is some(way) { way.swaps } else { none }
}

spec fn are_best_ways(ways: [Way?], lengths: [Span], longest: Span) -> Bool {
  swaps_for(ways, 0) == 0
    and every saving in 1..ways.size { is_best_way(ways[saving], saving, ways, lengths, longest) }
}

// What these tubes save, against as many of the longest.
spec fn saved_by(other: [Span], longest: Span) -> Int {
  other.size * longest.units - other.sum(tube => tube.units)
}

proof fn every_saving_has_a_way(stacker: Stacker, other: [Span]) {
  require every tube in other { stacker.stock.lengths.has(tube) }

  spec saving = saved_by(other, stacker.longest)
  claim saving >= 0
  claim if saving < stacker.longest.units {
    swaps_for(stacker.ways, saving) is some(swaps) and swaps <= other.size
  }

  decreases other.size

  if other.last() is some(tube) {
    rest = other[..other.size - 1]
    every_saving_has_a_way(stacker, rest)
  }
}
