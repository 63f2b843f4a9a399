import ./answers { mistake_or_ok }
import ./notation

test "transoms that no tube can make are blamed on the stock, before any ledger" {
  expect mistake_or_ok("width 1.3 stock (1.5 1) 1@1") == "ok"
  expect mistake_or_ok("width 1.301 stock (1.5 1) 2@1")
    == "width 1.301 [stock] (1.5 1) 2@1: the transoms need a tube of at least 1.501 m, but the longest in stock is 1.5 m"
}

test "ledgers that no tube can make are blamed on the first such bay along the run" {
  expect mistake_or_ok("stock (1.5 3) 2.8@2 L 2x2.8@2") == "ok"
  expect mistake_or_ok("stock (1.5 3) 2.8@2 L 2x2.801@2 3@2")
    == "stock (1.5 3) 2.8@2 L 2x[2.801@2] 3@2: this bay's ledgers need a tube of at least 3.001 m, but the longest in stock is 3 m"
}

test "a stock that's too short is reported after every other kind of mistake" {
  stock = each("stock (1)", "stock (1.5)")
  expect mistake_or_ok("{stock} 2@1 2@0").starts_with("{stock} 2@1 2@[0]: ")
  expect mistake_or_ok("{stock} 2@1 L").starts_with("{stock} 2@1 [L]: ")
  expect mistake_or_ok("{stock} 2@1 close").starts_with("{stock} 2@1 [close]: ")
  expect mistake_or_ok("{stock} 6@1 L 2@1 L 2@1 L 6@1").ends_with("[6@1]: bay 4 runs into bay 1")
}

test "a size that no stock could make is told its limit, whatever is in stock" {
  stock = each("(6.4)", "(3 1.5)")
  size = each("6.201", "6.3", "6.4")
  why = "so that a 6.4 m tube has 0.2 m to spare"
  expect mistake_or_ok("stock {stock} {size}@1")
    == "stock {stock} [{size}@1]: with a stock, a bay's length can be at most 6.2 m, {why}"
  expect mistake_or_ok("width {size} stock {stock} 2@1")
    == "width {size} [stock] {stock} 2@1: with a stock, the width can be at most 6.2 m, {why}"
}

test "a size of up to 6.2 m is told which tube it needs, even if a longer bay follows" {
  expect mistake_or_ok("stock (3 1.5) 6.2@1 6.3@1")
    == "stock (3 1.5) [6.2@1] 6.3@1: this bay's ledgers need a tube of at least 6.4 m, but the longest in stock is 3 m"
}

test "a ledger or a transom is the shortest tube with 0.2 m to spare" {
  run = notation.read("width 0.8 stock (4 1 3 2) 1.8@1 L 1.801@1 0.05@1")
  chosen = makeup(run, run.stock else panic("no stock"), parts.count(run))
  expect chosen.transom == 1
  expect chosen.ledgers.map((size, tube) => "{size.units} {tube.units}").sorted()
    == ["1800 2000", "1801 3000", "50 1000", "800 1000"]
}
