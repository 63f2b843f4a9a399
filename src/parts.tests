import ./scaffold { Lifts, Return, Span, Spot }

const spot = Spot { start: 0, end: 0 }

fn bay(length: Span, lifts: Lifts) -> Bay { Bay { length, lifts, corner: none, spot } }

fn turning(length: Span, lifts: Lifts) -> Bay {
  Bay { length, lifts, corner: Return { turn: :left, spot }, spot }
}

fn open_run(take bays: List<Bay>) -> Run {
  Run { width: 1.2, lift_height: 2, stock: none, bays, close: none }
}

fn closed_run(take bays: List<Bay>) -> Run {
  Run { width: 1.2, lift_height: 2, stock: none, bays, close: spot }
}

fn parts(standards: [(Int, Int)], ledgers: [(Metres, Int)], transoms: Int) -> Parts {
  Parts { standards: Map.of_pairs(standards), ledgers: Map.of_pairs(ledgers), transoms }
}

test "a lone bay shares nothing" {
  expect count(open_run([bay(2.4, 3)])) == parts([(3, 4)], [(2.4, 6)], 6)
}

test "a tall bay and a short one share the taller frame, whichever comes first" {
  expected = parts([(4, 4), (1, 2)], [(2.4, 8), (1.8, 2)], 9)
  expect count(open_run([bay(2.4, 4), bay(1.8, 1)])) == expected
  expect count(open_run([bay(1.8, 1), bay(2.4, 4)])) == expected
}

test "a corner bay is as tall as its taller neighbour" {
  expect count(open_run([turning(2.4, 1), bay(2.4, 3)]))
    == parts([(1, 2), (3, 6)], [(2.4, 8), (1.2, 6)], 10)
}

test "the last bay of a closed run shares with the first" {
  expect count(closed_run([turning(2, 5), turning(2, 1), turning(2, 1), turning(2, 1)]))
    == parts([(5, 8), (1, 8)], [(2, 16), (1.2, 24)], 24)
}
