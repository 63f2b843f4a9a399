import ./main { parts_list_for }
import ./scaffold { Lift, Return, Span, Spot }

const spot = Spot { start: 0, end: 0 }

fn bay(length: Span, top: Lift, lowest: Lift = 1) -> Bay {
  Bay { length, lifts: LiftRange { lowest, top }, corner: none, spot }
}

fn turning(length: Span, top: Lift, lowest: Lift = 1) -> Bay {
  Bay { ..bay(length, top, lowest), corner: Return { turn: :left, spot } }
}

fn open_run(take bays: List<Bay>) -> Run {
  Run { width: 1.2, lift_height: 2, stock: none, bays, close: none }
}

fn closed_run(take bays: List<Bay>) -> Run {
  Run { width: 1.2, lift_height: 2, stock: none, bays, close: spot }
}

fn parts(standards: [(Int, Int)], ledgers: [(Metres, Int)], transoms: Int) -> Parts {
  Parts { standards: Map.of_pairs(standards), ledgers: Map.of_pairs(ledgers), transoms }
}

test "a lone bay shares nothing" {
  expect count(open_run([bay(2.4, 3)])) == parts([(3, 4)], [(2.4, 6)], 6)
}

test "a tall bay and a short one share the taller frame, whichever comes first" {
  expected = parts([(4, 4), (1, 2)], [(2.4, 8), (1.8, 2)], 9)
  expect count(open_run([bay(2.4, 4), bay(1.8, 1)])) == expected
  expect count(open_run([bay(1.8, 1), bay(2.4, 4)])) == expected
}

test "a corner bay is as tall as its taller neighbour" {
  expect count(open_run([turning(2.4, 1), bay(2.4, 3)]))
    == parts([(1, 2), (3, 6)], [(2.4, 8), (1.2, 6)], 10)
}

test "the last bay of a closed run shares with the first" {
  expect count(closed_run([turning(2, 5), turning(2, 1), turning(2, 1), turning(2, 1)]))
    == parts([(5, 8), (1, 8)], [(2, 16), (1.2, 24)], 24)
}

test "an open bay has its whole standards, and ledgers and transoms only at its own lifts" {
  expect count(open_run([bay(2.4, 5, lowest: 3)])) == parts([(5, 4)], [(2.4, 6)], 6)
  expect count(open_run([bay(2.4, 4, lowest: 4)])) == parts([(4, 4)], [(2.4, 2)], 2)
}

test "an open bay has no ledgers or transoms below its lowest lift" {
  job = "2.4@3-5"
  expect parts_list_for(job) == """
    Open run of 1 bay and 0 returns, 1.2 m wide, in 2 m lifts

    Qty  Part      Size
      4  standard  10 m (5 lifts)
      6  ledger    2.4 m
      6  transom   1.2 m

    Total: 4 standards, 6 ledgers, 6 transoms

    """
}

test "open bays can be repeated" {
  job = "3x2.4@2-4  # over the shop front\n"
  expect parts_list_for(job) == """
    Open run of 3 bays and 0 returns, 1.2 m wide, in 2 m lifts

    Qty  Part      Size
      8  standard  8 m (4 lifts)
     18  ledger    2.4 m
     12  transom   1.2 m

    Total: 8 standards, 18 ledgers, 12 transoms

    """
}

test "a range from lift 1 is an ordinary bay" {
  job = "3x2.4@1-3 L 2x1.8@1-2"
  expect parts_list_for(job) == """
    Open run of 5 bays and 1 return, 1.2 m wide, in 2 m lifts

    Qty  Part      Size
     10  standard  6 m (3 lifts)
      4  standard  4 m (2 lifts)
     18  ledger    2.4 m
      8  ledger    1.8 m
      6  ledger    1.2 m
     19  transom   1.2 m

    Total: 14 standards, 32 ledgers, 19 transoms

    """
}

test "a range can be a single lift" {
  job = "lift-height 1.5\n2x(3 @ 4 - 4)\n"
  expect parts_list_for(job) == """
    Open run of 2 bays and 0 returns, 1.2 m wide, in 1.5 m lifts

    Qty  Part      Size
      6  standard  6 m (4 lifts)
      4  ledger    3 m
      3  transom   1.2 m

    Total: 6 standards, 4 ledgers, 3 transoms

    """
}

test "a joint has a transom at each lift that either bay has, and none at the lifts between" {
  // The other bay has lifts 4 to 6.
  (lowest, top, at_joint) = each((1, 2, 5), (1, 3, 6), (2, 4, 5), (5, 5, 3), (1, 8, 8), (9, 9, 4))
  pair = [bay(2, 6, lowest: 4), bay(2, top, lowest)]
  transoms = 3 + at_joint + (top - lowest + 1)
  expect count(open_run(pair[..])).transoms == transoms
  expect count(open_run(pair.reversed())).transoms == transoms
}

test "a corner bay has every lift, even between two open bays" {
  expect count(open_run([turning(2.4, 5, lowest: 3), bay(2.4, 2, lowest: 2)]))
    == parts([(5, 6), (2, 2)], [(2.4, 8), (1.2, 10)], 14)
}

test "a run that closes partway along a wall has transoms there for its first bay and its last" {
  run = closed_run([turning(1, 4, lowest: 3)] + List.filled(3, turning(2, 1)) + [bay(1, 1)])
  expect count(run).transoms == 2 * 4 + 3 * 2 + 3
}

test "an open bay can be where the run closes" {
  expect parts_list_for("width 1 1@3-4 L 3x(2@1 L) 1@1 close") == """
    Closed run of 5 bays and 4 returns, 1 m wide, in 2 m lifts

    Qty  Part      Size
      6  standard  8 m (4 lifts)
     12  standard  2 m (1 lift)
      6  ledger    2 m
     20  ledger    1 m
     17  transom   1 m

    Total: 18 standards, 26 ledgers, 17 transoms

    """
}
