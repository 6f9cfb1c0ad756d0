// What the command makes of the notes: their pots, their units and their mistakes.
import server/scenarios { CommandResult }
import /src/kitchen
import /src/main { answer, refusal_of, report_from, run_notes, stopped }
import /src/notes/notes
import /src/samples { in_example_pots, pho }

with scenarios

test "one boiling test is enough" {
  mothers_test =
    "test water: 4 l\ntime to boil: 17 min\nthen boiled for: 15 min\nwater left: 3.55 l"
  expect not run_notes(pho()).stdout.contains("One boiling test")
  expect run_notes(pho().replace(mothers_test, "")).stdout.contains("One boiling test")
}

test "a pot that would take months to warm is refused" {
  slow = pho().replace("time to boil: 7 min", "starting at: 99 C\ntime to boil: 24 h")
  said = refusal_of(run_notes(slow))
  expect said.contains("refused: at 100:00 the pot would still be warming up")
}

test "the headroom and the cover are for my pot alone" {
  given = notes.read(pho() + "[rates]\nheadroom: 3 cm\ncover: 2 cm\nbone size: 4 cm")
  expect given.mine.rates == kitchen.Rates { headroom_mm: 30, cover_mm: 20, bone_mm: 40 }
  expect given.mothers.rates == kitchen.Rates { headroom_mm: 0, cover_mm: 0, bone_mm: 40 }
}

test "notes that Mother couldn't have cooked are refused" {
  expect run_notes(pho().replace("10 l water", "22 l water")) == stopped(
    1,
    "the notes don't work in Mother's own pot: at 0:55 the pot would overflow, "
      + "with 953 ml more than the 24.1 l it can take",
  )
  expect run_notes(pho().replace("skim 250 ml", "skim 25 l"))
    == stopped(1, "the notes don't work in Mother's own pot: at 7:00 the pot would run dry")
}

test "a recipe in US measures is converted" {
  written = in_example_pots("""
    [ingredients]
    salt: salt
    wine: sauce, salt 0%
    fish sauce: sauce
    [recipe]
    0:00 add 6 qt water
    0:00 add 1 cup wine
    0:00 add 2 oz salt
    0:00 add 4 tsp fish sauce
    0:00 serve
    """)
  expect report_from(run_notes(written, "--batch 3l"), "Time") == """
    Time  Step                   Broth  Temp
    0:00  add 2.9 l water        2.9 l  20 C
    0:00  add 120 ml wine       3.02 l  20 C
    0:00  add 29 g salt         3.03 l  20 C
    0:00  add 10 ml fish sauce  3.04 l  20 C
    0:00  serve                 3.04 l  20 C

    Ingredient    Mother's     Yours  Strength
    salt            56.7 g      29 g      100%
    wine        236.588 ml    120 ml       99%
    fish sauce   19.716 ml     10 ml       99%

    Saltiness     10.4 g/l  10.5 g/l      100%
    Makes           5.95 l    3.04 l
    """
}

test "a no-break space, as in notes pasted from a document, is a space" {
  space = each("\u{a0}", "\u{202f}")
  expect run_notes(pho().replace(" ", space)) == CommandResult { stdout: run_notes(pho()).stdout }
}

test "damaged notes get an answer or a message" (position: u16, new_byte: u8?) {
  var input = pho().into_bytes()
  index = Int(position) % input.size
  if new_byte is some(byte) { input[index] = byte } else { input.truncate(index) }
  said = answer(input.utf8_lossy(), none) catch failure { failure.message }
  expect not said.is_empty()
}
