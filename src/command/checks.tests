// What the command prints for --ruler and --check.
import server/scenarios { CommandResult }
import /src/main { after_pots, report_from, run_notes, stopped }
import /src/samples { hen, pho, plain_chicken }

with scenarios

const with_ruler: [u8] = embed "../../test/pho-ruler.out"

// The example's report for 2.5 l, with these lines after the row for this step.
fn pho_after(step: Str, lines: Str) -> CommandResult {
  (before, some(after)) = with_ruler.utf8_lossy().cut_text(step) else panic("that isn't a step")
  CommandResult { stdout: "{before}{step}{after.cut('\n').0}\n{lines}\n" }
}

test "--ruler adds the depth after each step" {
  expect run_notes(pho(), "--batch 2.5l --ruler")
    == CommandResult { stdout: with_ruler.utf8_lossy() }
}

test "a check that agrees with the plan adds only its row" {
  row = "2:18  = check 8.9 cm, simmer 25%          2.77 l  100 C   8.9 cm\n"
  expect run_notes(pho(), "--batch 2.5l --check 2:18=8.9cm")
    == CommandResult { stdout: with_ruler.utf8_lossy().replace("2:33  +", row + "2:33  +") }
}

test "a pot that's deeper than planned has a gentler simmer, and needs fewer top-ups" {
  rest = """
    2:33  = check 10.7 cm, simmer 15%         3.57 l  100 C  10.7 cm
    4:48  add 5.2 g star anise                 2.7 l  100 C   8.8 cm
    4:48  add 7 g cinnamon                     2.7 l  100 C   8.8 cm
    4:48  add 1.04 g cloves                    2.7 l  100 C   8.8 cm
    5:48  strain                              2.31 l  100 C   5.1 cm
    5:48  skim 78 ml                          2.23 l  100 C   4.9 cm
    5:48  add 42 ml nước mắm                  2.27 l   99 C   5.0 cm
    5:53  + top up with 250 ml boiling water   2.5 l  100 C   5.5 cm
    5:53  serve                                2.5 l  100 C   5.5 cm

    Ingredient      Mother's     Yours  Strength
    beef bones          4 kg   1.35 kg       98%
    brisket           1.2 kg     440 g      100%
    charred onion      500 g     175 g      101%
    charred ginger     150 g      52 g      100%
    star anise          15 g     5.2 g      100%
    cinnamon            20 g       7 g      101%
    cloves               3 g    1.04 g      100%
    rock sugar          60 g      21 g      101%
    salt                45 g    15.5 g       99%
    nước mắm          120 ml     42 ml      101%

    Saltiness       10.6 g/l  10.6 g/l      100%
    Makes             7.17 l     2.5 l
    """
  expect run_notes(pho(), "--batch 2.5l --check 2:33=10.7cm") == pho_after("2:33  + top up", rest)
}

const chicken_until_topped_up = """
  Pot        Holds  Boils away  Simmers away
  Mother's  24.1 l     1.8 l/h      450 ml/h
  Yours     7.24 l     2.6 l/h      650 ml/h

  Time  Step                                 Broth   Temp    Depth
  0:00  add 1.4 kg chicken                    0 ml   20 C        -
  0:00  add 3.4 l water                      3.4 l   20 C  10.5 cm
  0:00  heat high                            3.4 l   20 C  10.5 cm
  0:16  heat simmer                          3.4 l  100 C  10.5 cm
  0:16  add 205 g onion                      3.4 l   97 C  10.9 cm
  0:16  add 20.5 g salt                     3.41 l   97 C  10.9 cm
  1:31  + top up with 480 ml boiling water  3.11 l  100 C  10.3 cm
  """

test "a pot that's shallower than planned has a harder simmer, and is made up" {
  rest = """
    1:46  strain                              2.94 l  100 C   6.5 cm
    1:46  heat off                            2.94 l  100 C   6.5 cm
    1:46  = check 5.4 cm, simmer 38%          2.44 l  100 C   5.4 cm
    1:51  + top up with 540 ml boiling water  2.98 l   97 C   6.6 cm
    1:51  serve                               2.98 l   97 C   6.6 cm

    Ingredient  Mother's    Yours  Strength
    chicken         2 kg   1.4 kg      100%
    onion          300 g    205 g      100%
    salt            30 g   20.5 g      100%

    Saltiness    6.9 g/l  6.9 g/l      100%
    Makes         4.36 l   2.98 l
    """
  expect run_notes(plain_chicken, "--batch 3l --check 1:46=5.4cm")
    == CommandResult { stdout: "{chicken_until_topped_up}\n{rest}\n" }
}

test "a check soon after another leaves the simmer alone, in any unit of length" {
  rest = """
    1:31  = check 10.3 cm, simmer 25%         3.11 l  100 C  10.3 cm
    1:46  strain                              2.94 l  100 C   6.5 cm
    1:46  heat off                            2.94 l  100 C   6.5 cm
    1:46  = check 6.1 cm, simmer 25%          2.76 l  100 C   6.1 cm
    1:51  + top up with 240 ml boiling water     3 l   97 C   6.6 cm
    1:51  serve                                  3 l   97 C   6.6 cm

    Ingredient  Mother's    Yours  Strength
    chicken         2 kg   1.4 kg       99%
    onion          300 g    205 g       99%
    salt            30 g   20.5 g       99%

    Saltiness    6.9 g/l  6.8 g/l       99%
    Makes         4.36 l      3 l
    """
  expect run_notes(plain_chicken, "--batch 3l --check 1:31=103mm --check 1:46=2.4in")
    == CommandResult { stdout: "{chicken_until_topped_up}\n{rest}\n" }
}

test "a low reading is made up to where the rounded cinnamon isn't too strong" {
  rest = """
    5:47  = check 4.2 cm, simmer 26%           1.9 l   99 C   4.2 cm
    5:52  + top up with 560 ml boiling water  2.41 l  100 C   5.3 cm
    5:52  serve                               2.41 l  100 C   5.3 cm

    Ingredient      Mother's     Yours  Strength
    beef bones          4 kg    1.3 kg       98%
    brisket           1.2 kg     420 g       99%
    charred onion      500 g     165 g       98%
    charred ginger     150 g      50 g       99%
    star anise          15 g       5 g       99%
    cinnamon            20 g       7 g      104%
    cloves               3 g       1 g       99%
    rock sugar          60 g      20 g       99%
    salt                45 g      15 g       99%
    nước mắm          120 ml     40 ml       99%

    Saltiness       10.6 g/l  10.6 g/l       99%
    Makes             7.17 l    2.41 l
    """
  expect report_from(run_notes(pho(), "--batch 2.4l --scale 1g --check 5:47=4.2cm"), "= check")
    == rest
}

test "a low reading is made up to where it isn't too salty, with no scale" {
  rest = """
    2:36  = check 4.0 cm, simmer 27%          1.81 l  100 C  4.0 cm
    2:56  + top up with 145 ml boiling water  1.72 l  100 C  3.8 cm
    2:56  serve                               1.72 l  100 C  3.8 cm

    Ingredient  Mother's     Yours  Strength
    chicken         2 kg     820 g      103%
    salt            50 g    20.5 g      105%

    Saltiness   11.4 g/l  11.9 g/l      105%
    Makes          4.4 l    1.72 l
    """
  strained = hen("6 l", "3:00 strain\n3:20 serve")
  expect report_from(run_notes(strained, "--batch 1.65l --check 2:36=4.0cm"), "= check") == rest
}

test "a reading that's a millimeter low has a plan, with hours left" {
  expect report_from(run_notes(pho(), "--batch 3.2l --scale 0.1g --check 2:25=11.2cm"), "= check")
    .contains("6:00  serve")
}

test "serving waits for too much broth to boil away" {
  rest = """
    5:48  = check 6.7 cm, simmer 19%          3.03 l   99 C   6.7 cm
    6:51  serve                               2.52 l  100 C   5.6 cm

    Ingredient      Mother's     Yours  Strength
    beef bones          4 kg   1.35 kg       98%
    brisket           1.2 kg     440 g       99%
    charred onion      500 g     175 g      100%
    charred ginger     150 g      52 g       99%
    star anise          15 g     5.2 g       99%
    cinnamon            20 g       7 g      100%
    cloves               3 g    1.04 g       99%
    rock sugar          60 g      21 g      100%
    salt                45 g    15.5 g       98%
    nước mắm          120 ml     42 ml      100%

    Saltiness       10.6 g/l  10.5 g/l       99%
    Makes             7.17 l    2.52 l
    """
  expect run_notes(pho(), "--batch 2.5l --check 5:48=6.7cm") == pho_after("5:48  add 42 ml", rest)
}

test "serving waits the whole two hours, if that leaves a little too much" {
  left_on = plain_chicken.replace("2:00 heat off\n", "")
  rest = """
    Time  Step                                 Broth   Temp   Depth
    0:00  add 1.18 kg chicken                   0 ml   20 C       -
    0:00  add 2.9 l water                      2.9 l   20 C  8.9 cm
    0:00  heat high                            2.9 l   20 C  8.9 cm
    0:14  heat simmer                         2.88 l  100 C  8.9 cm
    0:14  add 175 g onion                     2.88 l   97 C  9.2 cm
    0:14  add 17.5 g salt                     2.89 l   97 C  9.3 cm
    1:24  + top up with 450 ml boiling water  2.61 l  100 C  8.6 cm
    1:44  strain                              2.39 l  100 C  5.3 cm
    1:44  = check 6.7 cm, simmer 9%           3.03 l  100 C  6.7 cm
    3:49  serve                               2.54 l  100 C  5.6 cm

    Ingredient  Mother's    Yours  Strength
    chicken         2 kg  1.18 kg       98%
    onion          300 g    175 g       99%
    salt            30 g   17.5 g       99%

    Saltiness    6.9 g/l  6.9 g/l       99%
    Makes         4.32 l   2.54 l
    """
  expect run_notes(left_on, "--batch 2.5l --check 1:44=6.7cm") == after_pots(rest)
}

test "serving waits a minute for a broth that's just too weak" {
  rest = """
    5:54  = check 7.0 cm, simmer 22%          3.17 l   99 C   7.0 cm
    6:00  serve                               3.12 l  100 C   6.9 cm

    Ingredient      Mother's     Yours  Strength
    beef bones          4 kg   1.65 kg       96%
    brisket           1.2 kg     520 g       95%
    charred onion      500 g     210 g       97%
    charred ginger     150 g      62 g       95%
    star anise          15 g     6.2 g       95%
    cinnamon            20 g     8.4 g       97%
    cloves               3 g    1.25 g       96%
    rock sugar          60 g      25 g       96%
    salt                45 g      19 g       97%
    nước mắm          120 ml     50 ml       96%

    Saltiness       10.6 g/l  10.3 g/l       97%
    Makes             7.17 l    3.12 l
    """
  expect report_from(run_notes(pho(), "--batch 3l --check 5:54=7.0cm"), "= check") == rest
}

test "serving waits past 1% too much, if the rounded spices are still too weak" {
  rest = """
    5:48  = check 6.0 cm, simmer 22%          2.71 l   99 C   6.0 cm
    6:10  serve                               2.51 l  100 C   5.6 cm

    Ingredient      Mother's     Yours  Strength
    beef bones          4 kg   1.35 kg       98%
    brisket           1.2 kg     440 g       99%
    charred onion      500 g     175 g      100%
    charred ginger     150 g      52 g       99%
    star anise          15 g       5 g       95%
    cinnamon            20 g       7 g      100%
    cloves               3 g       1 g       95%
    rock sugar          60 g      21 g      100%
    salt                45 g      16 g      102%
    nước mắm          120 ml     42 ml      100%

    Saltiness       10.6 g/l  10.7 g/l      101%
    Makes             7.17 l    2.51 l
    """
  expect report_from(run_notes(pho(), "--batch 2.5l --scale 1g --check 5:48=6.0cm"), "= check")
    == rest
}

test "serving waits only until there's a plan, if the chicken's cover is over the batch" {
  rest = """
    5:20  = check 6.3 cm, simmer 25%          2.15 l  100 C  6.3 cm
    5:30  serve                               2.04 l  100 C  6.1 cm

    Ingredient  Mother's    Yours  Strength
    chicken         2 kg    740 g       99%
    salt            50 g   18.5 g       99%

    Saltiness    9.2 g/l  9.1 g/l       99%
    Makes         5.46 l   2.04 l
    """
  unstrained = hen("8 l", "6:00 serve")
  expect report_from(run_notes(unstrained, "--batch 1.95l --check 5:20=6.3cm"), "= check") == rest
}

test "a wait for the onion ends with the least water that gives a plan" {
  late_onion = hen("6 l", "1:30 heat off\n1:50 add 300 g onion\n2:50 heat simmer\n3:20 serve")
    .replace("salt: salt", "salt: salt\nonion: vegetable")
    .replace("2 kg", "3 kg")
    .replace("0:50", "0:30")
    .replace("diameter: 24 cm", "diameter: 26 cm")
    .replace("1.35 l", "1.5 l")
  printed = """
    Pot        Holds  Boils away  Simmers away
    Mother's  24.1 l     1.8 l/h      450 ml/h
    Yours     8.49 l       2 l/h      500 ml/h

    Time  Step                                Broth   Temp   Depth
    0:00  add 1.35 kg chicken                  0 ml   20 C       -
    0:00  add 2.4 l water                     2.4 l   20 C  6.9 cm
    0:00  heat high                           2.4 l   20 C  6.9 cm
    0:11  heat simmer                         2.4 l   90 C  6.9 cm
    0:11  add 20 g salt                      2.41 l   90 C  6.9 cm
    1:11  heat off                           1.97 l  100 C  6.1 cm
    1:31  add 210 g onion                    1.97 l   53 C  6.5 cm
    1:31  = check 6.9 cm, simmer 15%         2.17 l   53 C  6.9 cm
    2:31  heat simmer                        2.17 l   24 C  6.9 cm
    3:05  + top up with 34 ml boiling water   2.2 l   92 C  7.0 cm
    3:05  serve                               2.2 l   92 C  7.0 cm

    Ingredient  Mother's    Yours  Strength
    chicken         3 kg  1.35 kg      105%
    salt            50 g     20 g      105%
    onion          300 g    210 g       97%

    Saltiness    8.7 g/l  9.1 g/l      105%
    Makes         5.78 l    2.2 l
    """
  expect run_notes(late_onion, "--batch 2.3l --scale 0.1g --check 1:31=6.9cm")
    == CommandResult { stdout: "{printed}\n" }
}

test "a check that leaves no plan is refused, with no other batch advised" {
  expect run_notes(plain_chicken, "--batch 3l --check 1:46=8cm") == stopped(
    1,
    "the check at 1:46 leaves no plan: there would be too much broth, 3.62 l for a batch of 3 l",
  )
  expect run_notes(pho(), "-b 3l --check 0:53=16cm") == stopped(
    1,
    "the check at 0:53 leaves no plan: at 0:54 the pot would overflow, with 906 ml more than the "
      + "6.33 l it can take",
  )
  expect run_notes(pho(), "-b 6l --check 1:00=12cm") == run_notes(pho(), "-b 6l")
}

test "a mistake in a check ends with 2, and names its time" {
  (checks, message) = each(
    ("1:51=6cm", "1:51 isn't before serving, at 1:51"),
    ("100:00=6cm", "100:00 isn't before serving, at 1:51"),
    ("1:00=9cm --check 1:00=9cm", "1:00 is no later than the one before"),
    ("1:46=8cm --check 0:30=9cm", "0:30 is no later than the one before"),
    ("1:00=16.1cm", "1:00 is above the rim of the pot"),
    ("1:00=3cm", "1:00 leaves no water in the pot"),
  )
  expect run_notes(plain_chicken, "--batch 3l --check {checks}")
    == stopped(2, "the check at {message}")
  expect run_notes(pho(), "-b 3l --check 0:20=5cm")
    == stopped(2, "the check at 0:20 is at a time when the plan has no depth to measure")
  expect run_notes(pho(), "--batch 3l --check 2:24=16.1cm")
    == stopped(2, "the check at 2:24 is above the rim of the pot")
}

test "a malformed check is quoted" {
  text = each("1:00", "1:00=", "=9cm", "1:00=9", "1:00=9l", "1:00=-9cm", "1:60=9cm", "1=9cm", "x")
  expect run_notes(plain_chicken, "--batch 3l --check {text}")
    == stopped(2, "expected a check such as 2:24=10.5cm, but found \"{text}\"")
}
