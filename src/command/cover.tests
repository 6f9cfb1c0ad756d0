// How the command keeps meat, bones and the pot's floor covered, and what it says if it can't.
import server/scenarios
import /src/main { refusal_of, report_from, run_notes, stopped }
import /src/printout { advised_batch, rows_of }
import /src/samples { in_example_pots }
import /src/units

with scenarios

const chicken_broth = in_example_pots("""
  [ingredients]
  chicken: meat
  onion: vegetable
  salt: salt
  [recipe]
  0:00 add 4.5 kg chicken
  0:00 add 700 g onion
  0:00 add 7 l water
  0:00 heat high
  1:00 heat simmer
  2:30 strain
  2:30 add 50 g salt
  2:30 serve
  """)

test "a batch with more chicken than the pot can cover is refused" {
  said = refusal_of(run_notes(chicken_broth, "--batch 6l"))
  expect said.contains("the meat would be uncovered") and said.ends_with("would work.")
}

test "a batch that's too small to cover its chicken is refused" {
  said = refusal_of(run_notes(chicken_broth, "--batch 1l"))
  expect said.contains("keeping the meat covered") and said.ends_with("would work.")
}

test "chicken that's covered anyway gets no more water" {
  expect report_from(run_notes(chicken_broth, "--batch 3l"), "Time") == """
    Time  Step                                 Broth   Temp
    0:00  add 2.3 kg chicken                    0 ml   20 C
    0:00  add 350 g onion                       0 ml   20 C
    0:00  add 3.5 l water                      3.5 l   20 C
    0:00  heat high                            3.5 l   20 C
    0:30  heat simmer                         3.08 l  100 C
    1:05  + top up with 520 ml boiling water  3.22 l  100 C
    2:00  strain                              2.62 l  100 C
    2:00  add 24.5 g salt                     2.63 l  100 C
    2:00  + top up with 360 ml boiling water  2.99 l  100 C
    2:00  serve                               2.99 l  100 C

    Ingredient  Mother's    Yours  Strength
    chicken       4.5 kg   2.3 kg      100%
    onion          700 g    350 g       99%
    salt            50 g   24.5 g       99%

    Saltiness    8.2 g/l  8.2 g/l       99%
    Makes         6.07 l   2.99 l
    """
}

test "the batch that's advised for chicken has a plan" {
  asked = each("1l", "6l")
  advised = advised_batch(refusal_of(run_notes(chicken_broth, "--batch {asked}")))
  expect report_from(run_notes(chicken_broth, "--batch '{advised}'"), "Time").contains("serve")
}

test "a refusal names both if it takes more water to cover the meat than the bones" {
  mixed = chicken_broth.replace("onion: vegetable", "onion: bones") + "\n[rates]\nbone size: 0 cm"
  expect refusal_of(run_notes(mixed, "--batch 500ml"))
    .contains("keeping the meat and bones covered")
}

test "a broth with no meat or bones is refused for keeping the pot wet" {
  kombu = in_example_pots("""
    [ingredients]
    kombu: vegetable
    soy sauce: sauce
    [recipe]
    0:00 add 40 g kombu
    0:00 add 4 l water
    0:00 heat high
    0:20 heat simmer
    0:50 strain
    0:50 add 100 ml soy sauce
    0:50 serve
    """)
  expect run_notes(kombu, "--batch 400ml") == stopped(
    1,
    "a batch of 400 ml is refused: keeping the pot wet would leave 471 ml. "
      + "A batch of 460 ml would work.",
  )
}

// The first two ingredients cook, and the last goes in only as the broth is served.
test "a batch that's too small is blamed only on what the recipe has" {
  kinds = List.filled_by(3, _ => each("bones", "meat", "vegetable"))
  written = in_example_pots("""
    [ingredients]
    first: {kinds[0]}
    second: {kinds[1]}
    last: {kinds[2]}
    [recipe]
    0:00 add 500 g first
    0:00 add 500 g second
    0:00 add 8 l water
    0:00 heat high
    1:00 add 50 g last
    1:00 serve
    """)
  said = refusal_of(run_notes(written, "--batch 200ml"))
  expect said.contains("refused: keeping the ") and said.contains(" wet would leave ")
  for kind in ["bones", "meat"] { expect kinds.has(kind) or not said.contains(kind) }
  expect said.contains("covered") or kinds[..2] == ["vegetable", "vegetable"]
}

// Her 2 l leave the chicken standing out of the water.
fn shallow_braise(steps: Str) -> Text {
  in_example_pots("""
    [ingredients]
    chicken: meat
    [recipe]
    0:00 add 4 kg chicken
    0:00 add 2 l water
    {steps}
    1:30 strain
    1:30 add 6 l boiling water
    1:30 serve
    """)
}

// For a batch that's about half of hers.
fn first_water(written: Str) -> Int {
  second = rows_of(run_notes(written, "--batch 4l").stdout)[1]
  poured = second.text.words().list()[2..4].join(" ")
  units.read(poured, :volume) else panic("the second step adds water")
}

test "meat that Mother left uncovered gets its water in my pot, but a vegetable doesn't" {
  written = shallow_braise(each("0:00 heat simmer", "0:30 heat simmer"))
  expect first_water(written) is 1_600_000..=2_000_000
  expect first_water(written.replace(": meat", ": vegetable")) <= 1_100_000
}

test "meat gets no water for a soak" {
  written = shallow_braise(
    each(
      "",
      "0:30 add 5 l water\n0:30 heat simmer",
      "0:30 drain\n0:30 add 5 l water\n0:30 heat simmer",
      "0:30 remove chicken\n0:30 heat simmer",
    )
  )

  expect first_water(written) <= 1_100_000
}

const wine_rub = in_example_pots("""
  [ingredients]
  bones: bones
  wine: sauce, salt 0%
  salt: salt
  [recipe]
  0:00 add 3 kg bones
  0:00 add 50 ml wine
  0:20 add 8 l water
  0:20 heat high
  1:20 heat simmer
  3:00 strain
  3:00 add 60 g salt
  3:00 serve
  """)

test "bones may stand in a rub of wine" {
  expect report_from(run_notes(wine_rub, "--batch 3l"), "Time") == """
    Time  Step                                 Broth   Temp
    0:00  add 1.4 kg bones                      0 ml   20 C
    0:00  add 22 ml wine                       22 ml   20 C
    0:20  add 3.5 l water                     3.52 l   20 C
    0:20  heat high                           3.52 l   20 C
    0:51  heat simmer                         2.85 l  100 C
    0:56  + top up with 520 ml boiling water  3.32 l  100 C
    2:01  + top up with 490 ml boiling water   3.1 l  100 C
    2:31  strain                              2.78 l  100 C
    2:31  add 26 g salt                       2.79 l  100 C
    2:31  + top up with 210 ml boiling water     3 l  100 C
    2:31  serve                                  3 l  100 C

    Ingredient  Mother's    Yours  Strength
    bones           3 kg   1.4 kg      101%
    wine           50 ml    22 ml      100%
    salt            60 g     26 g       99%

    Saltiness    8.8 g/l  8.7 g/l       99%
    Makes         6.84 l      3 l
    """
}

test "a soak in water still has to cover the bones" {
  soak = wine_rub.replace("0:20 add 8 l water", "0:00 add 500 ml water\n0:20 add 7.5 l water")
  expect refusal_of(run_notes(soak, "--batch 3l"))
    .contains("Mother's own pot: at 0:00 the bones would be uncovered")
}
