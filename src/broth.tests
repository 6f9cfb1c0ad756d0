// Two liters, with 20 g of salt and the flavor of 500 g of bones.
fn seasoned() -> Broth {
  var broth = Broth.empty(1)
  broth.pour(1_990_000)
  broth.dissolve(10_000, salt: 20_000_000)
  broth.infuse(0, 500_000_000)
  broth
}

expect seasoned().taste() == Taste { salt: 10.0, flavors: [250.0] }

test "boiling down to half doubles the saltiness and the strength" {
  var broth = seasoned()
  broth.evaporate(1_000_000)
  expect broth.taste() == Taste { salt: 20.0, flavors: [500.0] }
}

test "skimming off half takes half the salt, and leaves the taste alone" {
  var broth = seasoned()
  broth.skim(1_000_000)
  expect broth.salt == 10_000_000 and broth.water == 995_000
  expect broth.taste() == seasoned().taste()
}

test "a top-up undoes boiling, but waters down a skimmed broth" {
  var boiled = seasoned(), skimmed = seasoned()
  boiled.evaporate(500_000)
  boiled.pour(500_000)
  expect boiled == seasoned()

  skimmed.skim(500_000)
  skimmed.pour(500_000)
  expect skimmed.taste() == Taste { salt: 7.5, flavors: [187.5] }
}

test "skimming everything leaves nothing" {
  var broth = seasoned()
  broth.skim(2_000_000)
  expect broth == Broth.empty(1)
}
