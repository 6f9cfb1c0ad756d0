// What the command makes of the notes: their pots, their units and their mistakes.
import server/scenarios { CommandResult }
import /src/kitchen
import /src/main { after_pots, answer, refusal_of, report_from, run_notes, stopped }
import /src/notes/notes
import /src/samples { in_example_pots, pho, plain_chicken }

with scenarios

const mothers_test =
  "test water: 4 l\ntime to boil: 17 min\nthen boiled for: 15 min\nwater left: 3.55 l"

test "one boiling test is enough" {
  expect not run_notes(pho()).stdout.contains("One boiling test")
  expect run_notes(pho().replace(mothers_test, "")).stdout.contains("One boiling test")
}

test "the report says that one test stands for both, and then that the usual batch gave way" {
  printed = """
    Pot        Holds  Boils away  Simmers away
    Mother's  24.1 l     2.6 l/h      650 ml/h
    Yours     7.24 l     2.6 l/h      650 ml/h
    One boiling test stands for both pots.
    The usual batch of 1.12 l has no plan, so this one is for 1.75 l.

    Time  Step                                 Broth   Temp
    0:00  add 980 g chicken                     0 ml   20 C
    0:00  add 2.25 l water                    2.25 l   20 C
    0:00  heat high                           2.25 l   20 C
    0:18  heat simmer                         1.94 l  100 C
    0:18  add 145 g onion                     1.94 l   96 C
    0:18  add 14.5 g salt                     1.95 l   96 C
    0:35  + top up with 330 ml boiling water  2.11 l  100 C
    1:05  + top up with 320 ml boiling water  2.11 l  100 C
    1:35  + top up with 140 ml boiling water  1.92 l  100 C
    1:48  strain                              1.78 l  100 C
    1:48  heat off                            1.78 l  100 C
    1:53  serve                               1.78 l   95 C

    Ingredient  Mother's    Yours  Strength
    chicken         2 kg    980 g      101%
    onion          300 g    145 g      102%
    salt            30 g   14.5 g      102%

    Saltiness    8.0 g/l  8.1 g/l      102%
    Makes         3.75 l   1.78 l
    """
  expect run_notes(plain_chicken.replace(mothers_test, ""))
    == CommandResult { stdout: "{printed}\n" }
}

test "a plan follows the notes' own rates, and a boiling test that began with cold water" {
  written = plain_chicken.replace("time to boil: 7 min", "starting at: 12 C\ntime to boil: 8 min")
  rates = """
    [rates]
    room: 28 C
    simmer: 15%
    half speed every: 10 C
    headroom: 3 cm
    cover: 2 cm
    top up after losing: 8%
    """
  printed = """
    Pot        Holds  Boils away  Simmers away
    Mother's  24.1 l     1.8 l/h      270 ml/h
    Yours     7.24 l     2.6 l/h      390 ml/h

    Time  Step                                 Broth   Temp
    0:00  add 1.3 kg chicken                    0 ml   28 C
    0:00  add 3.3 l water                      3.3 l   28 C
    0:00  heat high                            3.3 l   28 C
    0:16  heat simmer                         3.22 l  100 C
    0:16  add 195 g onion                     3.22 l   97 C
    0:16  add 19.5 g salt                     3.23 l   97 C
    1:21  + top up with 270 ml boiling water   3.1 l  100 C
    1:46  strain                              2.94 l  100 C
    1:46  heat off                            2.94 l  100 C
    1:51  + top up with 62 ml boiling water      3 l   97 C
    1:51  serve                                  3 l   97 C

    Ingredient  Mother's    Yours  Strength
    chicken         2 kg   1.3 kg       98%
    onion          300 g    195 g      100%
    salt            30 g   19.5 g      100%

    Saltiness    6.5 g/l  6.5 g/l      100%
    Makes          4.6 l      3 l
    """
  expect run_notes("{written}\n{rates}", "--batch 3l") == CommandResult { stdout: "{printed}\n" }
}

test "a pot that would take months to warm is refused" {
  slow = pho().replace("time to boil: 7 min", "starting at: 99 C\ntime to boil: 24 h")
  said = refusal_of(run_notes(slow))
  expect said.contains("refused: at 100:00 the pot would still be warming up")
}

test "the headroom and the cover are for my pot alone" {
  given = notes.read(pho() + "[rates]\nheadroom: 3 cm\ncover: 2 cm\nbone size: 4 cm")
  expect given.mine.rates == kitchen.Rates { headroom_mm: 30, cover_mm: 20, bone_mm: 40 }
  expect given.mothers.rates == kitchen.Rates { headroom_mm: 0, cover_mm: 0, bone_mm: 40 }
}

test "notes that Mother couldn't have cooked are refused" {
  expect run_notes(pho().replace("10 l water", "22 l water")) == stopped(
    1,
    "the notes don't work in Mother's own pot: at 0:55 the pot would overflow, "
      + "with 953 ml more than the 24.1 l it can take",
  )
  expect run_notes(pho().replace("skim 250 ml", "skim 25 l"))
    == stopped(1, "the notes don't work in Mother's own pot: at 7:00 the pot would run dry")
}

test "a recipe in US measures is converted" {
  written = in_example_pots("""
    [ingredients]
    salt: salt
    wine: sauce, salt 0%
    fish sauce: sauce
    [recipe]
    0:00 add 6 qt water
    0:00 add 1 cup wine
    0:00 add 2 oz salt
    0:00 add 4 tsp fish sauce
    0:00 serve
    """)
  expect report_from(run_notes(written, "--batch 3l"), "Time") == """
    Time  Step                   Broth  Temp
    0:00  add 2.9 l water        2.9 l  20 C
    0:00  add 120 ml wine       3.02 l  20 C
    0:00  add 29 g salt         3.03 l  20 C
    0:00  add 10 ml fish sauce  3.04 l  20 C
    0:00  serve                 3.04 l  20 C

    Ingredient    Mother's     Yours  Strength
    salt            56.7 g      29 g      100%
    wine        236.588 ml    120 ml       99%
    fish sauce   19.716 ml     10 ml       99%

    Saltiness     10.4 g/l  10.5 g/l      100%
    Makes           5.95 l    3.04 l
    """
}

test "a garnish that goes in at serving has no strength, in a batch that's given in quarts" {
  garnished = plain_chicken
    .replace("salt: salt", "salt: salt\nscallion: vegetable")
    .replace("2:05 serve", "2:05 add 40 g scallion\n2:05 serve")
  rest = """
    Time  Step                                 Broth   Temp
    0:00  add 1.35 kg chicken                   0 ml   20 C
    0:00  add 3.3 l water                      3.3 l   20 C
    0:00  heat high                            3.3 l   20 C
    0:16  heat simmer                         3.28 l  100 C
    0:16  add 195 g onion                     3.28 l   97 C
    0:16  add 19.5 g salt                     3.29 l   97 C
    1:36  + top up with 460 ml boiling water  2.91 l  100 C
    1:46  strain                               2.8 l  100 C
    1:46  heat off                             2.8 l  100 C
    1:51  add 26 g scallion                    2.8 l   96 C
    1:51  + top up with 39 ml boiling water   2.84 l   96 C
    1:51  serve                               2.84 l   96 C

    Ingredient  Mother's    Yours  Strength
    chicken         2 kg  1.35 kg      101%
    onion          300 g    195 g      100%
    salt            30 g   19.5 g      100%
    scallion        40 g     26 g      none

    Saltiness    6.9 g/l  6.9 g/l      100%
    Makes         4.36 l   2.84 l
    """
  expect run_notes(garnished, "-b 3qt") == after_pots(rest)
}

test "what was strained out can't be removed" {
  expect run_notes(plain_chicken.replace("heat off", "remove onion"))
    == stopped(2, "line 31: there's no onion in the pot that could be lifted out")
}

test "a no-break space, as in notes pasted from a document, is a space" {
  space = each("\u{a0}", "\u{202f}")
  expect run_notes(pho().replace(" ", space)) == CommandResult { stdout: run_notes(pho()).stdout }
}

test "damaged notes get an answer or a message" (position: u16, new_byte: u8?) {
  var input = pho().into_bytes()
  index = Int(position) % input.size
  if new_byte is some(byte) { input[index] = byte } else { input.truncate(index) }
  said = answer(input.utf8_lossy(), none) catch failure { failure.message }
  expect not said.is_empty()
}
