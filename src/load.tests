import ./main { parts_list_for }
import ./notation

fn load_for(job: Str) -> Load {
  run = notation.read(job)
  counted = parts.count(run)
  add_up(counted, yard.makeup(run, run.stock else panic("no stock"), counted))
}

test "tubes of one length are loaded together, whatever parts they serve" {
  load = load_for("stock (2) 1.8@2")
  expect load.tubes.size == 1 and load.tubes.get(2) == 8 + 4 + 4
  expect (load.base_plates, load.sleeves, load.couplers) == (4, 4, 16)
}

test "a whole number of kilograms stays as it is, and any more is rounded up" {
  // Eight tubes and twelve fittings.
  expect load_for("stock (2.5) 2@1").kilograms() == 88 + 12
  expect load_for("stock (2.501) 2@1").kilograms() == 89 + 12
}

test "a job with a stock gets each part's tubes, a load and a weight" {
  job = "stock (6.4 3.9 3 1.5) 2.4@5 2.4@2"
  expect parts_list_for(job) == """
    Open run of 2 bays and 0 returns, 1.2 m wide, in 2 m lifts

    Qty  Part      Size            Each from
      4  standard  10 m (5 lifts)  6.4 + 3.9
      2  standard  4 m (2 lifts)   6.4
     14  ledger    2.4 m           3
     12  transom   1.2 m           1.5

    Total: 6 standards, 14 ledgers, 12 transoms

    Qty  Load
      6  tube 6.4 m
      4  tube 3.9 m
     14  tube 3 m
     12  tube 1.5 m
      6  base plate
      4  sleeve
     52  coupler

    Weight: 564 kg
    Not included: boards, braces, guardrails and ties

    """
}

test "a house is loaded with its shared pieces once, and each table sizes its own columns" {
  job = "stock (1.5 2.4 3 3.9 4.9 6.4)\n2x(4x2.4@5 L 3x2.4@5 L) close\n"
  expect parts_list_for(job) == """
    Closed run of 14 bays and 4 returns, 1.2 m wide, in 2 m lifts

    Qty  Part      Size            Each from
     36  standard  10 m (5 lifts)  6.4 + 3.9
    140  ledger    2.4 m           3
     40  ledger    1.2 m           1.5
     90  transom   1.2 m           1.5

    Total: 36 standards, 180 ledgers, 90 transoms

    Qty  Load
     36  tube 6.4 m
     36  tube 3.9 m
    140  tube 3 m
    130  tube 1.5 m
     36  base plate
     36  sleeve
    540  coupler

    Weight: 4950 kg
    Not included: boards, braces, guardrails and ties

    """
}

test "the load of open bays follows from their parts" {
  job = "stock (6.4 3.9 3 1.5) 2.4@2-5 1.8@2-3"
  expect parts_list_for(job) == """
    Open run of 2 bays and 0 returns, 1.2 m wide, in 2 m lifts

    Qty  Part      Size            Each from
      4  standard  10 m (5 lifts)  6.4 + 3.9
      2  standard  6 m (3 lifts)   6.4
      8  ledger    2.4 m           3
      4  ledger    1.8 m           3
     10  transom   1.2 m           1.5

    Total: 6 standards, 12 ledgers, 10 transoms

    Qty  Load
      6  tube 6.4 m
      4  tube 3.9 m
     12  tube 3 m
     10  tube 1.5 m
      6  base plate
      4  sleeve
     44  coupler

    Weight: 516 kg
    Not included: boards, braces, guardrails and ties

    """
}
