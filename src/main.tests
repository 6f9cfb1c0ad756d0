// These tests run the real main on a simulated machine.
import server/scenarios { CommandResult, run_command, start_command }
import ./cook/judging { expect_few_top_ups }
import ./cook/trials { Trial }
import ./kitchen
import ./printout { advised_batch, minutes_of }
import ./samples { hen, in_example_pots, pho }

with scenarios

fn with_tool(scene: fn()) {
  scenarios.run(main, autostart: false, files: [("pho.txt", pho())], scene)
}

// Runs the command with these notes on its standard input.
fn run_notes(written: Str, options: Str = "") -> CommandResult {
  var ran = CommandResult {}
  scenarios.run(main, autostart: false, () => { ran = run_command("- {options}", input: written) })
  ran
}

fn stopped(exit_code: u8, message: Str) -> CommandResult {
  CommandResult { exit_code, stderr: "broth: {message}\n" }
}

const three_liters: [u8] = embed "../test/pho-3l.out"

test "prints the plan for the batch that's asked for" {
  with_tool(() => {
    expect run_command("pho.txt --batch 3l") == CommandResult { stdout: three_liters.utf8_lossy() }
    expect run_command("pho.txt").stdout.ends_with("7.17 l    2.15 l\n")
    expect run_command("pho.txt --batch {each("0l", "3", "3kg", "10001l")}").exit_code == 2
  })
}

test "a refusal prints no plan, and says why and what would work" {
  expect run_notes(pho(), "-b 6l") == stopped(
    1,
    "a batch of 6 l is refused: at 0:37 the meat would be uncovered, with 469 ml too little "
      + "broth. A batch of 4.9 l would work.",
  )
  expect run_notes(pho(), "-b 7l") == stopped(
    1,
    "a batch of 7 l is refused: at 0:38 the pot would overflow, with 791 ml more than the "
      + "6.33 l it can take. A batch of 4.9 l would work.",
  )
  expect run_notes(pho(), "-b 10l") == stopped(
    1,
    "a batch of 10 l is refused: at 0:00 the bones would be uncovered, with 1.96 l too little "
      + "broth. A batch of 4.9 l would work.",
  )
  expect run_notes(pho(), "-b 1l") == stopped(
    1,
    "a batch of 1 l is refused: keeping the bones covered and the pot wet would leave 1.85 l. "
      + "A batch of 1.85 l would work.",
  )
}

test "a pan that's shallower than a bone has no batch" {
  refused = run_notes(pho().replace("height: 16 cm", "height: 4.5 cm"))
  expect refused.exit_code == 1 and refused.stdout == ""
  expect refused.stderr.ends_with("No batch was found that works in this pot.\n")
}

test "a pot that would take months to warm is refused" {
  slow = pho().replace("time to boil: 7 min", "starting at: 99 C\ntime to boil: 24 h")
  said = answer(slow, none) catch failure { failure.message }
  expect said.contains("refused: at 100:00 the pot would still be warming up")
}

test "a gentler simmer takes fewer top-ups" {
  expect answer(pho() + "[rates]\nsimmer: 10%", none).count("top up")
    < answer(pho(), none).count("top up")
}

test "a cook who lets the level drop further tops up less often" {
  top_ups = ["5%", "15%", "40%"].map(drop => {
    answer(pho() + "[rates]\ntop up after losing: {drop}", Batch { volume: 3_000_000 })
      .count("top up")
  })

  expect top_ups[0] > top_ups[1] > top_ups[2]
}

test "the headroom and the cover are for my pot alone" {
  given = notes.read(pho() + "[rates]\nheadroom: 3 cm\ncover: 2 cm\nbone size: 4 cm")
  expect given.mine.rates == kitchen.Rates { headroom_mm: 30, cover_mm: 20, bone_mm: 40 }
  expect given.mothers.rates == kitchen.Rates { headroom_mm: 0, cover_mm: 0, bone_mm: 40 }
}

test "one boiling test is enough" {
  mothers_test =
    "test water: 4 l\ntime to boil: 17 min\nthen boiled for: 15 min\nwater left: 3.55 l"
  expect not run_notes(pho()).stdout.contains("One boiling test")
  expect run_notes(pho().replace(mothers_test, "")).stdout.contains("One boiling test")
}

test "notes that can't be read end with 2" {
  with_tool(() => {
    expect run_command("x") == stopped(2, `"x": no such file or folder`)
    expect run_command("-", input: "") == stopped(2, "the notes have no [my pot]")
    expect run_command("-", input: pho() + "[rates]\nheadroom: 16 cm")
      == stopped(2, "line 11: the headroom leaves no room in this pot")
  })
}

test "notes that Mother couldn't have cooked are refused" {
  expect run_notes(pho().replace("10 l water", "22 l water")) == stopped(
    1,
    "the notes don't work in Mother's own pot: at 0:55 the pot would overflow, "
      + "with 953 ml more than the 24.1 l it can take",
  )
  expect run_notes(pho().replace("skim 250 ml", "skim 25 l"))
    == stopped(1, "the notes don't work in Mother's own pot: at 7:00 the pot would run dry")
}

test "damaged notes get an answer or a message" (position: u16, new_byte: u8?) {
  var input = pho().into_bytes()
  index = Int(position) % input.size
  if new_byte is some(byte) { input[index] = byte } else { input.truncate(index) }
  said = answer(input.utf8_lossy(), none) catch failure { failure.message }
  expect not said.is_empty()
}

test "a reader that goes away ends the tool with 141" {
  with_tool(() => {
    process = start_command("pho.txt")
    process.close_output()
    expect process.wait_for_exit(1m) == 141
  })
}

test "a cold soak stays cold when the water goes in before the bones" {
  soak = in_example_pots("""
    [ingredients]
    bones: bones
    [recipe]
    0:00 add 5 l water
    0:00 add 3 kg bones
    8:00 drain
    8:00 add 10 l water
    8:00 heat high
    9:00 heat simmer
    12:00 serve
    """)
  printed = answer(soak, Batch { volume: 2_500_000 })
  expect not printed.cut_text("drain").0.contains("boiling water")
}

test "a no-break space, as in notes pasted from a document, is a space" {
  space = each("\u{a0}", "\u{202f}")
  expect answer(pho().replace(" ", space), none) == answer(pho(), none)
}

test "a batch can be written with a no-break space" {
  expect Batch.read("3\u{a0}l") == Batch { volume: 3_000_000 }
}

const chicken_broth = in_example_pots("""
  [ingredients]
  chicken: meat
  onion: vegetable
  salt: salt
  [recipe]
  0:00 add 4.5 kg chicken
  0:00 add 700 g onion
  0:00 add 7 l water
  0:00 heat high
  1:00 heat simmer
  2:30 strain
  2:30 add 50 g salt
  2:30 serve
  """)

test "a batch with more chicken than the pot can cover is refused" {
  said = refusal_of(run_notes(chicken_broth, "--batch 6l"))
  expect said.contains("the meat would be uncovered") and said.ends_with("would work.")
}

test "a batch that's too small to cover its chicken is refused" {
  said = refusal_of(run_notes(chicken_broth, "--batch 1l"))
  expect said.contains("keeping the meat covered") and said.ends_with("would work.")
}

test "chicken that's covered anyway gets no more water" {
  expect report_from(run_notes(chicken_broth, "--batch 3l"), "Time") == """
    Time  Step                                 Broth   Temp
    0:00  add 2.3 kg chicken                    0 ml   20 C
    0:00  add 350 g onion                       0 ml   20 C
    0:00  add 3.5 l water                      3.5 l   20 C
    0:00  heat high                            3.5 l   20 C
    0:30  heat simmer                         3.08 l  100 C
    1:05  + top up with 520 ml boiling water  3.22 l  100 C
    2:00  strain                              2.62 l  100 C
    2:00  add 24.5 g salt                     2.63 l  100 C
    2:00  + top up with 360 ml boiling water  2.99 l  100 C
    2:00  serve                               2.99 l  100 C

    Ingredient  Mother's    Yours  Strength
    chicken       4.5 kg   2.3 kg      100%
    onion          700 g    350 g       99%
    salt            50 g   24.5 g       99%

    Saltiness    8.2 g/l  8.2 g/l       99%
    Makes         6.07 l   2.99 l
    """
}

test "the batch that's advised for chicken has a plan" {
  asked = each("1l", "6l")
  advised = advised_batch(refusal_of(run_notes(chicken_broth, "--batch {asked}")))
  expect report_from(run_notes(chicken_broth, "--batch '{advised}'"), "Time").contains("serve")
}

test "a refusal names both if it takes more water to cover the meat than the bones" {
  mixed = chicken_broth.replace("onion: vegetable", "onion: bones") + "\n[rates]\nbone size: 0 cm"
  expect refusal_of(run_notes(mixed, "--batch 500ml"))
    .contains("keeping the meat and bones covered")
}

// Her 2 l leave the chicken standing out of the water.
fn shallow_braise(steps: Str) -> Text {
  in_example_pots("""
    [ingredients]
    chicken: meat
    [recipe]
    0:00 add 4 kg chicken
    0:00 add 2 l water
    {steps}
    1:30 strain
    1:30 add 6 l boiling water
    1:30 serve
    """)
}

// For a batch that's about half of hers.
fn first_water(written: Str) -> Int {
  poured =
    report_from(run_notes(written, "--batch 4l"), "Time").lines()[2].words().list()[2..4].join(" ")
  units.read(poured, :volume) else panic("the second step adds water")
}

test "meat that Mother left uncovered gets its water in my pot, but a vegetable doesn't" {
  written = shallow_braise(each("0:00 heat simmer", "0:30 heat simmer"))
  expect first_water(written) is 1_600_000..=2_000_000
  expect first_water(written.replace(": meat", ": vegetable")) <= 1_100_000
}

test "meat gets no water for a soak" {
  written = shallow_braise(
    each(
      "",
      "0:30 add 5 l water\n0:30 heat simmer",
      "0:30 drain\n0:30 add 5 l water\n0:30 heat simmer",
      "0:30 remove chicken\n0:30 heat simmer",
    )
  )

  expect first_water(written) <= 1_100_000
}

const rolling_boil = in_example_pots("""
  [ingredients]
  pork bones: bones
  salt: salt
  [recipe]
  0:00 add 5 kg pork bones
  0:00 add 12 l water
  0:00 heat high
  4:00 strain
  4:00 add 60 g salt
  4:00 serve
  """)

test "a batch that needs a top-up every three minutes is refused" {
  said = refusal_of(run_notes(rolling_boil, "--batch 5.6l"))
  expect said.contains("refused: it would take more than 6 top-ups in an hour.")
  expect said.ends_with("would work.")
}

test "the batch that's advised for a rolling boil has few enough top-ups" {
  asked = each("5.6l", "9l")
  advised = advised_batch(refusal_of(run_notes(rolling_boil, "--batch {asked}")))
  expect_few_top_ups(report_from(run_notes(rolling_boil, "--batch '{advised}'"), "Time"))
}

test "a cook who'd top up at every look gets a larger top-up every ten minutes" {
  fussy = rolling_boil + "\n[rates]\ntop up after losing: 1%"
  minutes = minutes_of(run_notes(fussy, "--batch 2.5l").stdout, "top up")
  expect minutes.size > 12
  for at in 1..minutes.size - 1 { expect minutes[at] - minutes[at - 1] == 10 }
}

const wine_rub = in_example_pots("""
  [ingredients]
  bones: bones
  wine: sauce, salt 0%
  salt: salt
  [recipe]
  0:00 add 3 kg bones
  0:00 add 50 ml wine
  0:20 add 8 l water
  0:20 heat high
  1:20 heat simmer
  3:00 strain
  3:00 add 60 g salt
  3:00 serve
  """)

test "bones may stand in a rub of wine" {
  expect report_from(run_notes(wine_rub, "--batch 3l"), "Time") == """
    Time  Step                                 Broth   Temp
    0:00  add 1.4 kg bones                      0 ml   20 C
    0:00  add 22 ml wine                       22 ml   20 C
    0:20  add 3.5 l water                     3.52 l   20 C
    0:20  heat high                           3.52 l   20 C
    0:51  heat simmer                         2.85 l  100 C
    0:56  + top up with 520 ml boiling water  3.32 l  100 C
    2:01  + top up with 490 ml boiling water   3.1 l  100 C
    2:31  strain                              2.78 l  100 C
    2:31  add 26 g salt                       2.79 l  100 C
    2:31  + top up with 210 ml boiling water     3 l  100 C
    2:31  serve                                  3 l  100 C

    Ingredient  Mother's    Yours  Strength
    bones           3 kg   1.4 kg      101%
    wine           50 ml    22 ml      100%
    salt            60 g     26 g       99%

    Saltiness    8.8 g/l  8.7 g/l       99%
    Makes         6.84 l      3 l
    """
}

test "a soak in water still has to cover the bones" {
  soak = wine_rub.replace("0:20 add 8 l water", "0:00 add 500 ml water\n0:20 add 7.5 l water")
  expect refusal_of(run_notes(soak, "--batch 3l"))
    .contains("Mother's own pot: at 0:00 the bones would be uncovered")
}

test "a recipe in US measures is converted" {
  written = in_example_pots("""
    [ingredients]
    salt: salt
    wine: sauce, salt 0%
    fish sauce: sauce
    [recipe]
    0:00 add 6 qt water
    0:00 add 1 cup wine
    0:00 add 2 oz salt
    0:00 add 4 tsp fish sauce
    0:00 serve
    """)
  expect report_from(run_notes(written, "--batch 3l"), "Time") == """
    Time  Step                   Broth  Temp
    0:00  add 2.9 l water        2.9 l  20 C
    0:00  add 120 ml wine       3.02 l  20 C
    0:00  add 29 g salt         3.03 l  20 C
    0:00  add 10 ml fish sauce  3.04 l  20 C
    0:00  serve                 3.04 l  20 C

    Ingredient    Mother's     Yours  Strength
    salt            56.7 g      29 g      100%
    wine        236.588 ml    120 ml       99%
    fish sauce   19.716 ml     10 ml       99%

    Saltiness     10.4 g/l  10.5 g/l      100%
    Makes           5.95 l    3.04 l
    """
}

test "a pot at 52 C is made up with cold water" {
  written = in_example_pots("""
    [ingredients]
    salt: salt
    [recipe]
    0:00 add 4 l water
    0:00 add 3 l boiling water
    0:00 add 70 g salt
    0:10 serve
    """)
  expect report_from(run_notes(written, "--batch 6.2l"), "Time") == """
    Time  Step                             Broth  Temp
    0:00  add 3.5 l water                  3.5 l  20 C
    0:00  add 2.6 l boiling water          6.1 l  53 C
    0:00  add 62 g salt                   6.12 l  53 C
    0:10  + top up with 78 ml cold water   6.2 l  52 C
    0:10  serve                            6.2 l  52 C

    Ingredient  Mother's     Yours  Strength
    salt            70 g      62 g      100%

    Saltiness   10.0 g/l  10.0 g/l      100%
    Makes         7.02 l     6.2 l
    """
}

const with_ruler: [u8] = embed "../test/pho-ruler.out"

test "--ruler adds the depth after each step" {
  expect run_notes(pho(), "--batch 2.5l --ruler")
    == CommandResult { stdout: with_ruler.utf8_lossy() }
}

test "a check that agrees with the plan adds only its row" {
  row = "2:18  = check 8.9 cm, simmer 25%          2.77 l  100 C   8.9 cm\n"
  expect run_notes(pho(), "--batch 2.5l --check 2:18=8.9cm")
    == CommandResult { stdout: with_ruler.utf8_lossy().replace("2:33  +", row + "2:33  +") }
}

// The example's report for 2.5 l, with these lines after the row for this step.
fn pho_after(step: Str, lines: Str) -> CommandResult {
  (before, some(after)) = with_ruler.utf8_lossy().cut_text(step) else panic("that isn't a step")
  CommandResult { stdout: "{before}{step}{after.cut('\n').0}\n{lines}\n" }
}

test "a pot that's deeper than planned has a gentler simmer, and needs fewer top-ups" {
  rest = """
    2:33  = check 10.7 cm, simmer 15%         3.57 l  100 C  10.7 cm
    4:48  add 5.2 g star anise                 2.7 l  100 C   8.8 cm
    4:48  add 7 g cinnamon                     2.7 l  100 C   8.8 cm
    4:48  add 1.04 g cloves                    2.7 l  100 C   8.8 cm
    5:48  strain                              2.31 l  100 C   5.1 cm
    5:48  skim 78 ml                          2.23 l  100 C   4.9 cm
    5:48  add 42 ml nước mắm                  2.27 l   99 C   5.0 cm
    5:53  + top up with 250 ml boiling water   2.5 l  100 C   5.5 cm
    5:53  serve                                2.5 l  100 C   5.5 cm

    Ingredient      Mother's     Yours  Strength
    beef bones          4 kg   1.35 kg       98%
    brisket           1.2 kg     440 g      100%
    charred onion      500 g     175 g      101%
    charred ginger     150 g      52 g      100%
    star anise          15 g     5.2 g      100%
    cinnamon            20 g       7 g      101%
    cloves               3 g    1.04 g      100%
    rock sugar          60 g      21 g      101%
    salt                45 g    15.5 g       99%
    nước mắm          120 ml     42 ml      101%

    Saltiness       10.6 g/l  10.6 g/l      100%
    Makes             7.17 l     2.5 l
    """
  expect run_notes(pho(), "--batch 2.5l --check 2:33=10.7cm") == pho_after("2:33  + top up", rest)
}

const plain_chicken = in_example_pots("""
  [ingredients]
  chicken: meat
  onion: vegetable
  salt: salt
  [recipe]
  0:00 add 2 kg chicken
  0:00 add 5 l water
  0:00 heat high
  0:30 heat simmer
  0:30 add 300 g onion
  0:30 add 30 g salt
  2:00 strain
  2:00 heat off
  2:05 serve
  """)

const chicken_until_topped_up = """
  Pot        Holds  Boils away  Simmers away
  Mother's  24.1 l     1.8 l/h      450 ml/h
  Yours     7.24 l     2.6 l/h      650 ml/h

  Time  Step                                 Broth   Temp    Depth
  0:00  add 1.4 kg chicken                    0 ml   20 C        -
  0:00  add 3.4 l water                      3.4 l   20 C  10.5 cm
  0:00  heat high                            3.4 l   20 C  10.5 cm
  0:16  heat simmer                          3.4 l  100 C  10.5 cm
  0:16  add 205 g onion                      3.4 l   97 C  10.9 cm
  0:16  add 20.5 g salt                     3.41 l   97 C  10.9 cm
  1:31  + top up with 480 ml boiling water  3.11 l  100 C  10.3 cm
  """

test "a pot that's shallower than planned has a harder simmer, and is made up" {
  rest = """
    1:46  strain                              2.94 l  100 C   6.5 cm
    1:46  heat off                            2.94 l  100 C   6.5 cm
    1:46  = check 5.4 cm, simmer 38%          2.44 l  100 C   5.4 cm
    1:51  + top up with 540 ml boiling water  2.98 l   97 C   6.6 cm
    1:51  serve                               2.98 l   97 C   6.6 cm

    Ingredient  Mother's    Yours  Strength
    chicken         2 kg   1.4 kg      100%
    onion          300 g    205 g      100%
    salt            30 g   20.5 g      100%

    Saltiness    6.9 g/l  6.9 g/l      100%
    Makes         4.36 l   2.98 l
    """
  expect run_notes(plain_chicken, "--batch 3l --check 1:46=5.4cm")
    == CommandResult { stdout: "{chicken_until_topped_up}\n{rest}\n" }
}

test "a check soon after another leaves the simmer alone, in any unit of length" {
  rest = """
    1:31  = check 10.3 cm, simmer 25%         3.11 l  100 C  10.3 cm
    1:46  strain                              2.94 l  100 C   6.5 cm
    1:46  heat off                            2.94 l  100 C   6.5 cm
    1:46  = check 6.1 cm, simmer 25%          2.76 l  100 C   6.1 cm
    1:51  + top up with 240 ml boiling water     3 l   97 C   6.6 cm
    1:51  serve                                  3 l   97 C   6.6 cm

    Ingredient  Mother's    Yours  Strength
    chicken         2 kg   1.4 kg       99%
    onion          300 g    205 g       99%
    salt            30 g   20.5 g       99%

    Saltiness    6.9 g/l  6.8 g/l       99%
    Makes         4.36 l      3 l
    """
  expect run_notes(plain_chicken, "--batch 3l --check 1:31=103mm --check 1:46=2.4in")
    == CommandResult { stdout: "{chicken_until_topped_up}\n{rest}\n" }
}

test "a check that leaves no plan is refused, with no other batch advised" {
  expect run_notes(plain_chicken, "--batch 3l --check 1:46=8cm") == stopped(
    1,
    "the check at 1:46 leaves no plan: there would be too much broth, 3.62 l for a batch of 3 l",
  )
  expect run_notes(pho(), "-b 3l --check 0:53=16cm") == stopped(
    1,
    "the check at 0:53 leaves no plan: at 0:54 the pot would overflow, with 906 ml more than the "
      + "6.33 l it can take",
  )
  expect run_notes(pho(), "-b 6l --check 1:00=12cm") == run_notes(pho(), "-b 6l")
}

test "a mistake in a check ends with 2, and names its time" {
  (checks, message) = each(
    ("1:51=6cm", "1:51 isn't before serving, at 1:51"),
    ("100:00=6cm", "100:00 isn't before serving, at 1:51"),
    ("1:00=9cm --check 1:00=9cm", "1:00 is no later than the one before"),
    ("1:46=8cm --check 0:30=9cm", "0:30 is no later than the one before"),
    ("1:00=16.1cm", "1:00 is above the rim of the pot"),
    ("1:00=3cm", "1:00 leaves no water in the pot"),
  )
  expect run_notes(plain_chicken, "--batch 3l --check {checks}")
    == stopped(2, "the check at {message}")
  expect run_notes(pho(), "-b 3l --check 0:20=5cm")
    == stopped(2, "the check at 0:20 is at a time when the plan has no depth to measure")
}

test "a malformed check is quoted" {
  text = each("1:00", "1:00=", "=9cm", "1:00=9", "1:00=9l", "1:00=-9cm", "1:60=9cm", "1=9cm", "x")
  expect run_notes(plain_chicken, "--batch 3l --check {text}")
    == stopped(2, "expected a check such as 2:24=10.5cm, but found \"{text}\"")
}

test "serving waits for too much broth to boil away" {
  rest = """
    5:48  = check 6.7 cm, simmer 19%          3.03 l   99 C   6.7 cm
    6:51  serve                               2.52 l  100 C   5.6 cm

    Ingredient      Mother's     Yours  Strength
    beef bones          4 kg   1.35 kg       98%
    brisket           1.2 kg     440 g       99%
    charred onion      500 g     175 g      100%
    charred ginger     150 g      52 g       99%
    star anise          15 g     5.2 g       99%
    cinnamon            20 g       7 g      100%
    cloves               3 g    1.04 g       99%
    rock sugar          60 g      21 g      100%
    salt                45 g    15.5 g       98%
    nước mắm          120 ml     42 ml      100%

    Saltiness       10.6 g/l  10.5 g/l       99%
    Makes             7.17 l    2.52 l
    """
  expect run_notes(pho(), "--batch 2.5l --check 5:48=6.7cm") == pho_after("5:48  add 42 ml", rest)
}

test "serving waits the whole two hours, if that leaves a little too much" {
  left_on = plain_chicken.replace("2:00 heat off\n", "")
  rest = """
    Time  Step                                 Broth   Temp   Depth
    0:00  add 1.18 kg chicken                   0 ml   20 C       -
    0:00  add 2.9 l water                      2.9 l   20 C  8.9 cm
    0:00  heat high                            2.9 l   20 C  8.9 cm
    0:14  heat simmer                         2.88 l  100 C  8.9 cm
    0:14  add 175 g onion                     2.88 l   97 C  9.2 cm
    0:14  add 17.5 g salt                     2.89 l   97 C  9.3 cm
    1:24  + top up with 450 ml boiling water  2.61 l  100 C  8.6 cm
    1:44  strain                              2.39 l  100 C  5.3 cm
    1:44  = check 6.7 cm, simmer 9%           3.03 l  100 C  6.7 cm
    3:49  serve                               2.54 l  100 C  5.6 cm

    Ingredient  Mother's    Yours  Strength
    chicken         2 kg  1.18 kg       98%
    onion          300 g    175 g       99%
    salt            30 g   17.5 g       99%

    Saltiness    6.9 g/l  6.9 g/l       99%
    Makes         4.32 l   2.54 l
    """
  expect run_notes(left_on, "--batch 2.5l --check 1:44=6.7cm") == after_pots(rest)
}

// The report for the example's pots, with these lines after their table.
fn after_pots(lines: Str) -> CommandResult {
  CommandResult { stdout: "{three_liters.utf8_lossy().cut_text("Time").0}{lines}\n" }
}

test "--scale rounds each weight, and gives the taste of the rounded ones" {
  in_grams = """
    Time  Step                                 Broth   Temp
    0:00  add 1.4 kg chicken                    0 ml   20 C
    0:00  add 3.4 l water                      3.4 l   20 C
    0:00  heat high                            3.4 l   20 C
    0:16  heat simmer                          3.4 l  100 C
    0:16  add 205 g onion                      3.4 l   97 C
    0:16  add 21 g salt                       3.41 l   97 C
    1:31  + top up with 480 ml boiling water  3.11 l  100 C
    1:46  strain                              2.94 l  100 C
    1:46  heat off                            2.94 l  100 C
    1:51  + top up with 56 ml boiling water      3 l   97 C
    1:51  serve                                  3 l   97 C

    Ingredient  Mother's    Yours  Strength
    chicken         2 kg   1.4 kg       99%
    onion          300 g    205 g       99%
    salt            30 g     21 g      102%

    Saltiness    6.9 g/l  7.0 g/l      102%
    Makes         4.36 l      3 l
    """
  expect run_notes(plain_chicken, "--batch 3l --scale 1g") == after_pots(in_grams)
}

test "a scale that goes up in tens rounds one weight up and another down" {
  in_tens = """
    Time  Step                                 Broth   Temp
    0:00  add 1.4 kg chicken                    0 ml   20 C
    0:00  add 3.4 l water                      3.4 l   20 C
    0:00  heat high                            3.4 l   20 C
    0:16  heat simmer                          3.4 l  100 C
    0:16  add 210 g onion                      3.4 l   97 C
    0:16  add 20 g salt                       3.41 l   97 C
    1:31  + top up with 480 ml boiling water  3.11 l  100 C
    1:46  strain                              2.94 l  100 C
    1:46  heat off                            2.94 l  100 C
    1:51  + top up with 56 ml boiling water      3 l   97 C
    1:51  serve                                  3 l   97 C

    Ingredient  Mother's    Yours  Strength
    chicken         2 kg   1.4 kg       99%
    onion          300 g    210 g      102%
    salt            30 g     20 g       97%

    Saltiness    6.9 g/l  6.7 g/l       97%
    Makes         4.36 l      3 l
    """
  expect run_notes(plain_chicken, "--batch 3l --scale 10g") == after_pots(in_tens)
}

test "a scale that can show the plan's weights changes nothing" {
  in_halves = """
    Time  Step                                 Broth   Temp
    0:00  add 1.4 kg chicken                    0 ml   20 C
    0:00  add 3.4 l water                      3.4 l   20 C
    0:00  heat high                            3.4 l   20 C
    0:16  heat simmer                          3.4 l  100 C
    0:16  add 205 g onion                      3.4 l   97 C
    0:16  add 20.5 g salt                     3.41 l   97 C
    1:31  + top up with 480 ml boiling water  3.11 l  100 C
    1:46  strain                              2.94 l  100 C
    1:46  heat off                            2.94 l  100 C
    1:51  + top up with 56 ml boiling water      3 l   97 C
    1:51  serve                                  3 l   97 C

    Ingredient  Mother's    Yours  Strength
    chicken         2 kg   1.4 kg       99%
    onion          300 g    205 g       99%
    salt            30 g   20.5 g       99%

    Saltiness    6.9 g/l  6.8 g/l       99%
    Makes         4.36 l      3 l
    """
  option = each("--scale 0.5g", "--scale 0.1g", "")
  expect run_notes(plain_chicken, "--batch 3l {option}") == after_pots(in_halves)
}

test "two lots of salt are rounded separately, and a sauce isn't rounded" {
  seasoned = plain_chicken
    .replace("salt: salt", "salt: salt\nginger: vegetable\nfish sauce: sauce")
    .replace("30 g salt", "18 g salt\n0:30 add 70 g ginger")
    .replace("heat off", "heat off\n2:00 add 18 g salt\n2:00 add 45 ml fish sauce")
  in_grams = """
    Time  Step                                 Broth   Temp
    0:00  add 1.4 kg chicken                    0 ml   20 C
    0:00  add 3.4 l water                      3.4 l   20 C
    0:00  heat high                            3.4 l   20 C
    0:16  heat simmer                          3.4 l  100 C
    0:16  add 205 g onion                      3.4 l   97 C
    0:16  add 12 g salt                        3.4 l   97 C
    0:16  add 47 g ginger                      3.4 l   96 C
    1:41  + top up with 480 ml boiling water     3 l  100 C
    1:46  strain                              2.95 l  100 C
    1:46  heat off                            2.95 l  100 C
    1:46  add 12 g salt                       2.95 l  100 C
    1:46  add 30 ml fish sauce                2.98 l   99 C
    1:51  serve                               2.98 l   96 C

    Ingredient  Mother's     Yours  Strength
    chicken         2 kg    1.4 kg      101%
    onion          300 g     205 g      101%
    salt            36 g      24 g       99%
    ginger          70 g      47 g      100%
    fish sauce     45 ml     30 ml       99%

    Saltiness   11.0 g/l  10.9 g/l       99%
    Makes         4.42 l    2.98 l
    """
  expect run_notes(seasoned, "--batch 3l --scale 1g") == after_pots(in_grams)
}

test "a check corrects the plan with the rounded weights" {
  corrected = """
    Time  Step                                 Broth   Temp    Depth
    0:00  add 1.4 kg chicken                    0 ml   20 C        -
    0:00  add 3.4 l water                      3.4 l   20 C  10.5 cm
    0:00  heat high                            3.4 l   20 C  10.5 cm
    0:16  heat simmer                          3.4 l  100 C  10.5 cm
    0:16  add 205 g onion                      3.4 l   97 C  10.9 cm
    0:16  add 21 g salt                       3.41 l   97 C  10.9 cm
    1:31  + top up with 480 ml boiling water  3.11 l  100 C  10.3 cm
    1:46  strain                              2.94 l  100 C   6.5 cm
    1:46  heat off                            2.94 l  100 C   6.5 cm
    1:46  = check 5.4 cm, simmer 38%          2.44 l  100 C   5.4 cm
    1:51  + top up with 540 ml boiling water  2.98 l   97 C   6.6 cm
    1:51  serve                               2.98 l   97 C   6.6 cm

    Ingredient  Mother's    Yours  Strength
    chicken         2 kg   1.4 kg      100%
    onion          300 g    205 g      100%
    salt            30 g     21 g      102%

    Saltiness    6.9 g/l  7.0 g/l      102%
    Makes         4.36 l   2.98 l
    """
  expect run_notes(plain_chicken, "--batch 3l --scale 1g --check 1:46=5.4cm")
    == after_pots(corrected)
}

test "any other step ends with 2, and names --scale" {
  step = each("3g", "1ml", "1", "0g", "-1g", "20g", "1kg", "1oz", "1.0004g", "ones")
  expect run_notes(plain_chicken, "--batch 3l --scale={step}")
    == stopped(2, "--scale must be a weight of 0.1, 0.5, 1, 2, 5 or 10 g, such as 1g (see --help)")
}

test "a plan that rounding would spoil is refused, with advice for that scale" {
  too_weak = "a batch of 3 l is refused: the strength of the cloves would be more than 5% from "
    + "Mother's, once the weights are rounded for your scale."
  expect run_notes(pho(), "-b 3l --scale 1g")
    == stopped(1, "{too_weak} A batch of 2.5 l would work.")
  expect run_notes(pho(), "-b 2.5l --scale 1g").stdout.contains("add 1 g cloves")
  expect run_notes(pho(), "-b 6l --scale 10g") == stopped(
    1,
    "a batch of 6 l is refused: at 0:37 the meat would be uncovered, with 469 ml too little "
      + "broth. No batch was found that works in this pot with a 10 g scale.",
  )
}

test "spices that steep in a pot that cools far too fast come with a warning" {
  off_the_flame = pho()
    .replace("water left: 1.35 l", "water left: 1.6 l")
    .replace("6:00 add 15 g", "6:00 heat off\n6:00 add 15 g")
  warned = """
    Pot        Holds  Boils away  Simmers away
    Mother's  24.1 l     1.8 l/h      450 ml/h
    Yours     7.24 l     1.6 l/h      400 ml/h

    Time  Step                                 Broth   Temp
    0:00  add 1.65 kg beef bones                0 ml   20 C
    0:00  add 2.35 l water                    2.35 l   20 C
    0:00  heat high                           2.35 l   20 C
    0:19  heat off                            2.18 l  100 C
    0:19  drain                                 0 ml   20 C
    0:29  add 3.9 l water                      3.9 l   20 C
    0:29  add 490 g brisket                    3.9 l   20 C
    0:29  heat high                            3.9 l   20 C
    0:53  skim 114 ml                         3.67 l  100 C
    0:53  heat simmer                         3.67 l  100 C
    0:53  add 195 g charred onion             3.67 l   97 C
    0:53  add 60 g charred ginger             3.67 l   96 C
    0:53  add 17.5 g salt                     3.68 l   96 C
    0:53  add 23.5 g rock sugar               3.69 l   96 C
    1:23  skim 54 ml                          3.47 l  100 C
    2:23  remove brisket                      3.07 l  100 C
    2:53  + top up with 540 ml boiling water  3.41 l  100 C
    4:53  heat off                            2.61 l  100 C
    4:53  add 20 g star anise                 2.61 l  100 C
    4:53  add 30 g cinnamon                   2.61 l   99 C
    4:53  add 3.3 g cloves                    2.61 l   99 C
    5:53  strain                              2.61 l   22 C
    5:53  skim 84 ml                          2.53 l   22 C
    5:53  add 47 ml nước mắm                  2.58 l   22 C
    5:58  + top up with 420 ml boiling water     3 l   32 C
    5:58  serve                                  3 l   32 C

    Ingredient      Mother's     Yours  Strength
    beef bones          4 kg   1.65 kg      100%
    brisket           1.2 kg     490 g       99%
    charred onion      500 g     195 g       99%
    charred ginger     150 g      60 g      101%
    star anise          15 g      20 g       99%
    cinnamon            20 g      30 g       99%
    cloves               3 g     3.3 g       99%
    rock sugar          60 g    23.5 g      100%
    salt                45 g    17.5 g       99%
    nước mắm          120 ml     47 ml      100%

    Saltiness       10.0 g/l  10.0 g/l       99%
    Makes             7.64 l       3 l

    Warning: this plan has 3.4 times Mother's star anise per liter.
    Warning: this plan has 3.8 times Mother's cinnamon per liter.
    Warning: this plan has 2.8 times Mother's cloves per liter.
    """
  expect run_notes(off_the_flame, "--batch 3l") == CommandResult { stdout: "{warned}\n" }
}

// The report of a run that has to have given a plan, from the first line that has this text.
fn report_from(ran: CommandResult, start: Str) -> Text {
  expect ran.stderr == "" and ran.exit_code == 0
  lines = ran.stdout.lines()
  lines[(lines.find_where(line => line.contains(start)) else panic("no line has that"))..].join(
    "\n"
  )
}

// The message of a run that has to have been refused.
fn refusal_of(ran: CommandResult) -> Text {
  expect ran.stdout == "" and ran.exit_code == 1
  ran.stderr.trim_prefix("broth: ").trim_end()
}

test "a low reading is made up to where the rounded cinnamon isn't too strong" {
  rest = """
    5:47  = check 4.2 cm, simmer 26%           1.9 l   99 C   4.2 cm
    5:52  + top up with 560 ml boiling water  2.41 l  100 C   5.3 cm
    5:52  serve                               2.41 l  100 C   5.3 cm

    Ingredient      Mother's     Yours  Strength
    beef bones          4 kg    1.3 kg       98%
    brisket           1.2 kg     420 g       99%
    charred onion      500 g     165 g       98%
    charred ginger     150 g      50 g       99%
    star anise          15 g       5 g       99%
    cinnamon            20 g       7 g      104%
    cloves               3 g       1 g       99%
    rock sugar          60 g      20 g       99%
    salt                45 g      15 g       99%
    nước mắm          120 ml     40 ml       99%

    Saltiness       10.6 g/l  10.6 g/l       99%
    Makes             7.17 l    2.41 l
    """
  expect report_from(run_notes(pho(), "--batch 2.4l --scale 1g --check 5:47=4.2cm"), "= check")
    == rest
}

test "a reading that's a millimeter low has a plan, with hours left" {
  expect report_from(run_notes(pho(), "--batch 3.2l --scale 0.1g --check 2:25=11.2cm"), "= check")
    .contains("6:00  serve")
}

test "a low reading is made up to where it isn't too salty, with no scale" {
  rest = """
    2:36  = check 4.0 cm, simmer 27%          1.81 l  100 C  4.0 cm
    2:56  + top up with 145 ml boiling water  1.72 l  100 C  3.8 cm
    2:56  serve                               1.72 l  100 C  3.8 cm

    Ingredient  Mother's     Yours  Strength
    chicken         2 kg     820 g      103%
    salt            50 g    20.5 g      105%

    Saltiness   11.4 g/l  11.9 g/l      105%
    Makes          4.4 l    1.72 l
    """
  strained = hen("6 l", "3:00 strain\n3:20 serve")
  expect report_from(run_notes(strained, "--batch 1.65l --check 2:36=4.0cm"), "= check") == rest
}

test "serving waits a minute for a broth that's just too weak" {
  rest = """
    5:54  = check 7.0 cm, simmer 22%          3.17 l   99 C   7.0 cm
    6:00  serve                               3.12 l  100 C   6.9 cm

    Ingredient      Mother's     Yours  Strength
    beef bones          4 kg   1.65 kg       96%
    brisket           1.2 kg     520 g       95%
    charred onion      500 g     210 g       97%
    charred ginger     150 g      62 g       95%
    star anise          15 g     6.2 g       95%
    cinnamon            20 g     8.4 g       97%
    cloves               3 g    1.25 g       96%
    rock sugar          60 g      25 g       96%
    salt                45 g      19 g       97%
    nước mắm          120 ml     50 ml       96%

    Saltiness       10.6 g/l  10.3 g/l       97%
    Makes             7.17 l    3.12 l
    """
  expect report_from(run_notes(pho(), "--batch 3l --check 5:54=7.0cm"), "= check") == rest
}

test "serving waits past 1% too much, if the rounded spices are still too weak" {
  rest = """
    5:48  = check 6.0 cm, simmer 22%          2.71 l   99 C   6.0 cm
    6:10  serve                               2.51 l  100 C   5.6 cm

    Ingredient      Mother's     Yours  Strength
    beef bones          4 kg   1.35 kg       98%
    brisket           1.2 kg     440 g       99%
    charred onion      500 g     175 g      100%
    charred ginger     150 g      52 g       99%
    star anise          15 g       5 g       95%
    cinnamon            20 g       7 g      100%
    cloves               3 g       1 g       95%
    rock sugar          60 g      21 g      100%
    salt                45 g      16 g      102%
    nước mắm          120 ml     42 ml      100%

    Saltiness       10.6 g/l  10.7 g/l      101%
    Makes             7.17 l    2.51 l
    """
  expect report_from(run_notes(pho(), "--batch 2.5l --scale 1g --check 5:48=6.0cm"), "= check")
    == rest
}

test "serving waits only until there's a plan, if the chicken's cover is over the batch" {
  rest = """
    5:20  = check 6.3 cm, simmer 25%          2.15 l  100 C  6.3 cm
    5:30  serve                               2.04 l  100 C  6.1 cm

    Ingredient  Mother's    Yours  Strength
    chicken         2 kg    740 g       99%
    salt            50 g   18.5 g       99%

    Saltiness    9.2 g/l  9.1 g/l       99%
    Makes         5.46 l   2.04 l
    """
  unstrained = hen("8 l", "6:00 serve")
  expect report_from(run_notes(unstrained, "--batch 1.95l --check 5:20=6.3cm"), "= check") == rest
}

test "a wait for the onion ends with the least water that gives a plan" {
  late_onion = hen("6 l", "1:30 heat off\n1:50 add 300 g onion\n2:50 heat simmer\n3:20 serve")
    .replace("salt: salt", "salt: salt\nonion: vegetable")
    .replace("2 kg", "3 kg")
    .replace("0:50", "0:30")
    .replace("diameter: 24 cm", "diameter: 26 cm")
    .replace("1.35 l", "1.5 l")
  rest =
    report_from(run_notes(late_onion, "--batch 2.3l --scale 0.1g --check 1:31=6.9cm"), "= check")
  expect rest.lines()[2].starts_with("3:05  + top up with 34 ml boiling water")
}

test "with no --batch, a usual batch that has no plan gives way to the nearest that has" {
  larger = """
    Pot        Holds  Boils away  Simmers away
    Mother's  24.1 l     1.8 l/h      450 ml/h
    Yours     7.24 l     2.6 l/h      650 ml/h
    The usual batch of 2.15 l has no plan, so this one is for 2.4 l.

    Time  Step                                 Broth   Temp
    0:00  add 1.3 kg beef bones                 0 ml   20 C
    0:00  add 2 l water                          2 l   20 C
    0:00  heat high                              2 l   20 C
    0:16  + top up with 200 ml boiling water  1.95 l  100 C
    0:17  heat off                            1.91 l  100 C
    0:17  drain                                 0 ml   20 C
    0:27  add 3.3 l water                      3.3 l   20 C
    0:27  add 420 g brisket                    3.3 l   20 C
    0:27  heat high                            3.3 l   20 C
    0:47  skim 94 ml                          3.03 l  100 C
    0:47  heat simmer                         3.03 l  100 C
    0:47  add 165 g charred onion             3.03 l   97 C
    0:47  add 50 g charred ginger             3.03 l   96 C
    0:47  add 15 g salt                       3.03 l   96 C
    0:47  add 20 g rock sugar                 3.05 l   96 C
    1:17  skim 43 ml                          2.71 l  100 C
    1:27  + top up with 500 ml boiling water   3.1 l  100 C
    2:17  remove brisket                      2.56 l  100 C
    2:22  + top up with 500 ml boiling water  3.01 l  100 C
    3:22  + top up with 450 ml boiling water  2.81 l  100 C
    4:12  + top up with 440 ml boiling water  2.71 l  100 C
    4:47  add 5 g star anise                  2.33 l  100 C
    4:47  add 7 g cinnamon                    2.33 l  100 C
    4:47  add 1 g cloves                      2.33 l  100 C
    5:02  + top up with 440 ml boiling water  2.61 l  100 C
    5:47  strain                              2.12 l  100 C
    5:47  skim 72 ml                          2.05 l  100 C
    5:47  add 40 ml nước mắm                  2.09 l   99 C
    5:52  + top up with 360 ml boiling water   2.4 l  100 C
    5:52  serve                                2.4 l  100 C

    Ingredient      Mother's     Yours  Strength
    beef bones          4 kg    1.3 kg       98%
    brisket           1.2 kg     420 g       99%
    charred onion      500 g     165 g       99%
    charred ginger     150 g      50 g      100%
    star anise          15 g       5 g      100%
    cinnamon            20 g       7 g      105%
    cloves               3 g       1 g      100%
    rock sugar          60 g      20 g      100%
    salt                45 g      15 g      100%
    nước mắm          120 ml     40 ml      100%

    Saltiness       10.6 g/l  10.6 g/l      100%
    Makes             7.17 l     2.4 l
    """
  expect run_notes(pho(), "--scale 1g") == CommandResult { stdout: "{larger}\n" }
}

test "a check is of the batch that took the usual one's place" {
  note = "ml/h\nThe usual batch of 1.65 l has no plan, so this one is for 1.95 l.\n\n"
  unstrained = hen("8 l", "6:00 serve")
  check = each("", "--check 5:20=6.3cm")
  asked = run_notes(unstrained, "--batch 1.95l {check}").stdout
  expect run_notes(unstrained, "{check}")
    == CommandResult { stdout: asked.replace("ml/h\n\n", note) }
}

// She asks for the usual batch by name, and takes any advice. With no --batch, she should get the
// same in one go.
test "a cook who names no batch is refused only if none is found" (
  drawn: Trial,
  kitchen_scale: KitchenScale?,
) {
  written = drawn.notes()
  given = notes.read(written)
  hers = simulation.cook(given.mothers, given.recipe) catch _ { return }
  usual = Batch { volume: planner.usual_batch(hers.served, given.mothers.pot, given.mine.pot) }
  expected = answer(written, usual, kitchen_scale: kitchen_scale) catch refusal {
    if refusal.message.contains("No batch") {
      refusal.message
    } else {
      advised = advised_batch(refusal.message)
      note = "The usual batch of {usual} has no plan, so this one is for {advised}."
      answer(written, advised, kitchen_scale: kitchen_scale).replace("\n\nTime", "\n{note}\n\nTime")
    }
  }

  said = answer(written, none, kitchen_scale: kitchen_scale) catch refusal { refusal.message }
  expect said == expected
}

test "a broth with no meat or bones is refused for keeping the pot wet" {
  kombu = in_example_pots("""
    [ingredients]
    kombu: vegetable
    soy sauce: sauce
    [recipe]
    0:00 add 40 g kombu
    0:00 add 4 l water
    0:00 heat high
    0:20 heat simmer
    0:50 strain
    0:50 add 100 ml soy sauce
    0:50 serve
    """)
  expect run_notes(kombu, "--batch 400ml") == stopped(
    1,
    "a batch of 400 ml is refused: keeping the pot wet would leave 471 ml. "
      + "A batch of 460 ml would work.",
  )
}

// The first two ingredients cook, and the last goes in only as the broth is served.
test "a batch that's too small is blamed only on what the recipe has" {
  kinds = List.filled_by(3, _ => each("bones", "meat", "vegetable"))
  written = in_example_pots("""
    [ingredients]
    first: {kinds[0]}
    second: {kinds[1]}
    last: {kinds[2]}
    [recipe]
    0:00 add 500 g first
    0:00 add 500 g second
    0:00 add 8 l water
    0:00 heat high
    1:00 add 50 g last
    1:00 serve
    """)
  said = refusal_of(run_notes(written, "--batch 200ml"))
  expect said.contains("refused: keeping the ") and said.contains(" wet would leave ")
  for kind in ["bones", "meat"] { expect kinds.has(kind) or not said.contains(kind) }
  expect said.contains("covered") or kinds[..2] == ["vegetable", "vegetable"]
}
