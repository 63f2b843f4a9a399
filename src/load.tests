import ./notation

fn load_for(job: Str) -> Load {
  run = notation.read(job)
  counted = parts.count(run)
  add_up(counted, yard.makeup(run, run.stock else panic("no stock"), counted))
}

test "tubes of one length are loaded together, whatever parts they serve" {
  load = load_for("stock (2) 1.8@2")
  expect load.tubes.size == 1 and load.tubes.get(2) == 8 + 4 + 4
  expect (load.base_plates, load.sleeves, load.couplers) == (4, 4, 16)
}

test "a whole number of kilograms stays as it is, and any more is rounded up" {
  // Eight tubes and twelve fittings.
  expect load_for("stock (2.5) 2@1").kilograms() == 88 + 12
  expect load_for("stock (2.501) 2@1").kilograms() == 89 + 12
}
