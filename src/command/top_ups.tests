// How often the command has the cook top up, and with what water.
import server/scenarios
import /src/cook/judging { expect_few_top_ups }
import /src/main { refusal_of, report_from, run_notes }
import /src/printout { advised_batch, minutes_of }
import /src/samples { in_example_pots, pho }

with scenarios

test "a gentler simmer takes fewer top-ups" {
  gentle = report_from(run_notes(pho() + "[rates]\nsimmer: 10%"), "Time")
  expect gentle.count("top up") < run_notes(pho()).stdout.count("top up")
}

test "a cook who lets the level drop further tops up less often" {
  top_ups = ["5%", "15%", "40%"].map(drop => {
    ran = run_notes(pho() + "[rates]\ntop up after losing: {drop}", "--batch 3l")
    report_from(ran, "Time").count("top up")
  })

  expect top_ups[0] > top_ups[1] > top_ups[2]
}

const rolling_boil = in_example_pots("""
  [ingredients]
  pork bones: bones
  salt: salt
  [recipe]
  0:00 add 5 kg pork bones
  0:00 add 12 l water
  0:00 heat high
  4:00 strain
  4:00 add 60 g salt
  4:00 serve
  """)

test "a batch that needs a top-up every three minutes is refused" {
  said = refusal_of(run_notes(rolling_boil, "--batch 5.6l"))
  expect said.contains("refused: it would take more than 6 top-ups in an hour.")
  expect said.ends_with("would work.")
}

test "the batch that's advised for a rolling boil has few enough top-ups" {
  asked = each("5.6l", "9l")
  advised = advised_batch(refusal_of(run_notes(rolling_boil, "--batch {asked}")))
  expect_few_top_ups(report_from(run_notes(rolling_boil, "--batch '{advised}'"), "Time"))
}

test "a cook who'd top up at every look gets a larger top-up every ten minutes" {
  fussy = rolling_boil + "\n[rates]\ntop up after losing: 1%"
  minutes = minutes_of(run_notes(fussy, "--batch 2.5l").stdout, "top up")
  expect minutes.size > 12
  for at in 1..minutes.size - 1 { expect minutes[at] - minutes[at - 1] == 10 }
}

test "a cold soak stays cold when the water goes in before the bones" {
  soak = in_example_pots("""
    [ingredients]
    bones: bones
    [recipe]
    0:00 add 5 l water
    0:00 add 3 kg bones
    8:00 drain
    8:00 add 10 l water
    8:00 heat high
    9:00 heat simmer
    12:00 serve
    """)
  printed = report_from(run_notes(soak, "--batch 2.5l"), "Time")
  expect not printed.cut_text("drain").0.contains("boiling water")
}

test "a pot at 52 C is made up with cold water" {
  written = in_example_pots("""
    [ingredients]
    salt: salt
    [recipe]
    0:00 add 4 l water
    0:00 add 3 l boiling water
    0:00 add 70 g salt
    0:10 serve
    """)
  expect report_from(run_notes(written, "--batch 6.2l"), "Time") == """
    Time  Step                             Broth  Temp
    0:00  add 3.5 l water                  3.5 l  20 C
    0:00  add 2.6 l boiling water          6.1 l  53 C
    0:00  add 62 g salt                   6.12 l  53 C
    0:10  + top up with 78 ml cold water   6.2 l  52 C
    0:10  serve                            6.2 l  52 C

    Ingredient  Mother's     Yours  Strength
    salt            70 g      62 g      100%

    Saltiness   10.0 g/l  10.0 g/l      100%
    Makes         7.02 l     6.2 l
    """
}
