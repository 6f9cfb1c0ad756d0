import /src/samples { anise, bones, fish_sauce, gram, kilogram, liter, milliliter, salt }

// The first ingredient is on line 2.
fn read(ingredients: Str, steps: Str) -> Recipe {
  found = lines.sections("[ingredients]\n{ingredients}\n[recipe]\n{steps}")
  read_recipe(found[:ingredients], found[:recipe])
}

fn mistake_in(ingredients: Str, steps: Str) -> Text {
  _ = read(ingredients, steps) catch e { return "{e.line else 0}: {e.message}" }
  "no mistake"
}

test "reads every kind of step" {
  steps = """
    0:00 add 1 kg bones
    0:00 add 3l water
    0:00 Heat High
    0:20 drain
    0:20 add 3 l boiling water
    1:00 skim 100 ml
    1:00 add 5 g anise
    1:30 remove anise
    1:30 strain
    1:30 add 9 g salt
    1:30 add 20 ml Fish Sauce
    1:35 serve
    """
  expect read("bones: bones\nanise: spice\nsalt: salt\nfish sauce: sauce", steps)
    == samples.recipe_of([
      (0, :add(bones, kilogram)),
      (0, :pour(:cold, 3 * liter)),
      (0, :heat(:high)),
      (20, :drain),
      (20, :pour(:boiling, 3 * liter)),
      (60, :skim(100 * milliliter)),
      (60, :add(anise, 5 * gram)),
      (90, :remove(anise)),
      (90, :strain),
      (90, :add(salt, 9 * gram)),
      (90, :add(fish_sauce, 20 * milliliter)),
      (95, :serve),
    ])
}

test "an ingredient can have its own rate, and its accents can be typed either way" {
  found = read(
    "quế: spice, half-life 1 h\nsoy: sauce, salt 16%",
    "0:00 add 1 g que\u{302}\u{301}\n0:00 add 1 tsp soy\n0:00 serve",
  )
  expect found.ingredients.map(ingredient => ingredient.release)
    == [:steeps(3_600), :dissolves(160)]
}

test "mistakes in the ingredients" {
  expect mistake_in("leek", "").starts_with("2: expected a name, a colon and one of bones, meat,")
  expect mistake_in(": meat", "") == "2: the ingredient has no name"
  expect mistake_in("a: meat\nA: spice", "") == "3: A is listed twice"
  expect mistake_in("Water: sauce", "").starts_with("2: leave water out")
  expect mistake_in("a: meat, salt 2%", "") == `2: expected a rate such as "half-life 30 min"`
  expect mistake_in("a: sauce, salt 101%", "") == `2: expected 0% to 100%, but found "101%"`
  expect mistake_in("ginger: vegetable", "0:00 serve") == "2: no step adds the ginger"
}

test "mistakes in the steps" {
  expect mistake_in("", "serve") == "4: expected a time from 0:00 to 99:59"
  expect mistake_in("", each("0:00", "0:00 stir", "0:00 drain 1 l")).starts_with("4: the steps are")
  expect mistake_in("", "0:00 heat low") == "4: the heat is high, simmer or off"
  expect mistake_in("", "0:00 add 2 onions") == `4: expected a step such as "add 45 g salt"`
  expect mistake_in("", "0:00 add 2 g leek") == `4: "leek" isn't under [ingredients]`
  expect mistake_in("", "0:00 skim 0 ml") == `4: expected 0.001 ml to 10000 l, but found "0 ml"`
  expect mistake_in("a: meat", "0:00 add 1 l a")
    == `4: expected 0.001 g to 10000 kg, but found "1 l"`
  expect mistake_in("", "0:10 drain\n0:09 serve") == "5: this is earlier than the step above"
  expect mistake_in("", "0:10 serve\n0:10 serve") == "5: the broth has already been served"
  expect mistake_in("", each("", "0:00 strain")) == `3: the last step has to be "serve"`
}

test "only a solid that's in the pot can be removed" {
  refusal = "there's no a in the pot that could be lifted out"
  expect mistake_in("a: meat", "0:00 remove a") == "4: {refusal}"
  expect mistake_in("a: salt", "0:00 add 1 g a\n0:00 remove a") == "5: {refusal}"
  expect mistake_in("a: meat", "0:00 add 1 g a\n0:00 strain\n0:00 remove a") == "6: {refusal}"
}
