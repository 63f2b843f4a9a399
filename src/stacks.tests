import ./main { parts_list_for }
import ./model { Millimetres }
import ./scaffold { Spot }

// In millimetres, longest first.
fn stacked(lengths: [Int], height: Int) -> List<Int> {
  listed(stacker_for(lengths).stack(Metres.units(height)))
}

fn stacker_for(lengths: [Int]) -> Stacker {
  spans = lengths.map(length => Span(Metres.units(length)))
  Stacker(Stock { lengths: spans, spot: Spot { start: 0, end: 0 } })
}

fn listed(tubes: Tubes) -> List<Int> {
  expect tubes.all((_, quantity) => quantity > 0)
  tubes.map((length, quantity) => List.filled(quantity, length.units)).join([]).sorted().reversed()
}

test "a standard takes the fewest tubes, even if more would waste less" {
  expect stacked([6400, 3000, 1000], 4000) == [6400]
  expect stacked([6400, 3000, 1000], 6400) == [6400]
  expect stacked([6400, 3000, 1000], 6401) == [6400, 1000]
}

test "of sets with as few tubes, the least length wins, even without the longest tube" {
  expect stacked([5000, 4000, 1500], 8000) == [4000, 4000]
  expect stacked([5000, 4000, 1500], 12_500) == [5000, 4000, 4000]
}

test "a standard can leave out the longest tubes to waste less" {
  job = "lift-height 2.5 stock (5 4 1.5) 1.3@5 1.3@7"
  expect parts_list_for(job) == """
    Open run of 2 bays and 0 returns, 1.2 m wide, in 2.5 m lifts

    Qty  Part      Size              Each from
      4  standard  17.5 m (7 lifts)  2x5 + 2x4
      2  standard  12.5 m (5 lifts)  5 + 2x4
     24  ledger    1.3 m             1.5
     19  transom   1.2 m             1.5

    Total: 6 standards, 24 ledgers, 19 transoms

    Qty  Load
     10  tube 5 m
     12  tube 4 m
     43  tube 1.5 m
      6  base plate
     16  sleeve
     86  coupler

    Weight: 823 kg
    Not included: boards, braces, guardrails and ties

    """
}

test "of sets that tie on tubes and length, the longer longest tube wins, and so on down" {
  expect stacked([1000, 2000, 3000, 4000], 9000) == [4000, 4000, 1000]
  expect stacked([2000, 2500, 3000, 4000], 5000) == [3000, 2000]
  expect stacked([3400, 3500, 3600, 3700, 4000], 11_100) == [4000, 3700, 3400]
}

test "the tallest standard can be made of the shortest tubes" {
  expect stacked([50], 6_400_000) == List.filled(128_000, 50)
}

test "every stock of a few close lengths is stacked as the model does" {
  sizes = [250, 600, 700, 750, 800, 900, 950, 1000]
  for chosen in 1..256 {
    lengths = List.filled_by(8, at => sizes[at] * ((chosen >> at) & 1)).filter(size => size > 0)
    stacker = stacker_for(lengths)
    for height in 50..=4000 by 50 {
      found = listed(stacker.stack(Metres.units(height)))
      expect (lengths, height, found) == (lengths, height, model.stack(lengths, height))
    }
  }
}

test "any stock is stacked as the model does, to the millimetre" (
  first: Millimetres,
  more: List<Millimetres>,
  rise: u16,
) {
  lengths = Set.of([Int(first)] + more.first_items(each(3, 19)).map(length => Int(length))).keys()
  most_tubes = if lengths.size > 4 { 3 } else { 12 }
  height = 1 + Int(rise) % (most_tubes * (lengths.max() else panic("there's a first")))
  expect stacked(lengths, height) == model.stack(lengths, height)
}
