// What the command prints for --scale.
import server/scenarios
import /src/main { after_pots, run_notes, stopped }
import /src/samples { pho, plain_chicken }

with scenarios

test "--scale rounds each weight, and gives the taste of the rounded ones" {
  in_grams = """
    Time  Step                                 Broth   Temp
    0:00  add 1.4 kg chicken                    0 ml   20 C
    0:00  add 3.4 l water                      3.4 l   20 C
    0:00  heat high                            3.4 l   20 C
    0:16  heat simmer                          3.4 l  100 C
    0:16  add 205 g onion                      3.4 l   97 C
    0:16  add 21 g salt                       3.41 l   97 C
    1:31  + top up with 480 ml boiling water  3.11 l  100 C
    1:46  strain                              2.94 l  100 C
    1:46  heat off                            2.94 l  100 C
    1:51  + top up with 56 ml boiling water      3 l   97 C
    1:51  serve                                  3 l   97 C

    Ingredient  Mother's    Yours  Strength
    chicken         2 kg   1.4 kg       99%
    onion          300 g    205 g       99%
    salt            30 g     21 g      102%

    Saltiness    6.9 g/l  7.0 g/l      102%
    Makes         4.36 l      3 l
    """
  expect run_notes(plain_chicken, "--batch 3l --scale 1g") == after_pots(in_grams)
}

test "a scale that goes up in tens rounds one weight up and another down" {
  in_tens = """
    Time  Step                                 Broth   Temp
    0:00  add 1.4 kg chicken                    0 ml   20 C
    0:00  add 3.4 l water                      3.4 l   20 C
    0:00  heat high                            3.4 l   20 C
    0:16  heat simmer                          3.4 l  100 C
    0:16  add 210 g onion                      3.4 l   97 C
    0:16  add 20 g salt                       3.41 l   97 C
    1:31  + top up with 480 ml boiling water  3.11 l  100 C
    1:46  strain                              2.94 l  100 C
    1:46  heat off                            2.94 l  100 C
    1:51  + top up with 56 ml boiling water      3 l   97 C
    1:51  serve                                  3 l   97 C

    Ingredient  Mother's    Yours  Strength
    chicken         2 kg   1.4 kg       99%
    onion          300 g    210 g      102%
    salt            30 g     20 g       97%

    Saltiness    6.9 g/l  6.7 g/l       97%
    Makes         4.36 l      3 l
    """
  expect run_notes(plain_chicken, "--batch 3l --scale 10g") == after_pots(in_tens)
}

test "a scale that can show the plan's weights changes nothing" {
  in_halves = """
    Time  Step                                 Broth   Temp
    0:00  add 1.4 kg chicken                    0 ml   20 C
    0:00  add 3.4 l water                      3.4 l   20 C
    0:00  heat high                            3.4 l   20 C
    0:16  heat simmer                          3.4 l  100 C
    0:16  add 205 g onion                      3.4 l   97 C
    0:16  add 20.5 g salt                     3.41 l   97 C
    1:31  + top up with 480 ml boiling water  3.11 l  100 C
    1:46  strain                              2.94 l  100 C
    1:46  heat off                            2.94 l  100 C
    1:51  + top up with 56 ml boiling water      3 l   97 C
    1:51  serve                                  3 l   97 C

    Ingredient  Mother's    Yours  Strength
    chicken         2 kg   1.4 kg       99%
    onion          300 g    205 g       99%
    salt            30 g   20.5 g       99%

    Saltiness    6.9 g/l  6.8 g/l       99%
    Makes         4.36 l      3 l
    """
  option = each("--scale 0.5g", "--scale 0.1g", "")
  expect run_notes(plain_chicken, "--batch 3l {option}") == after_pots(in_halves)
}

test "two lots of salt are rounded separately, and a sauce isn't rounded" {
  seasoned = plain_chicken
    .replace("salt: salt", "salt: salt\nginger: vegetable\nfish sauce: sauce")
    .replace("30 g salt", "18 g salt\n0:30 add 70 g ginger")
    .replace("heat off", "heat off\n2:00 add 18 g salt\n2:00 add 45 ml fish sauce")
  in_grams = """
    Time  Step                                 Broth   Temp
    0:00  add 1.4 kg chicken                    0 ml   20 C
    0:00  add 3.4 l water                      3.4 l   20 C
    0:00  heat high                            3.4 l   20 C
    0:16  heat simmer                          3.4 l  100 C
    0:16  add 205 g onion                      3.4 l   97 C
    0:16  add 12 g salt                        3.4 l   97 C
    0:16  add 47 g ginger                      3.4 l   96 C
    1:41  + top up with 480 ml boiling water     3 l  100 C
    1:46  strain                              2.95 l  100 C
    1:46  heat off                            2.95 l  100 C
    1:46  add 12 g salt                       2.95 l  100 C
    1:46  add 30 ml fish sauce                2.98 l   99 C
    1:51  serve                               2.98 l   96 C

    Ingredient  Mother's     Yours  Strength
    chicken         2 kg    1.4 kg      101%
    onion          300 g     205 g      101%
    salt            36 g      24 g       99%
    ginger          70 g      47 g      100%
    fish sauce     45 ml     30 ml       99%

    Saltiness   11.0 g/l  10.9 g/l       99%
    Makes         4.42 l    2.98 l
    """
  expect run_notes(seasoned, "--batch 3l --scale 1g") == after_pots(in_grams)
}

test "a check corrects the plan with the rounded weights" {
  corrected = """
    Time  Step                                 Broth   Temp    Depth
    0:00  add 1.4 kg chicken                    0 ml   20 C        -
    0:00  add 3.4 l water                      3.4 l   20 C  10.5 cm
    0:00  heat high                            3.4 l   20 C  10.5 cm
    0:16  heat simmer                          3.4 l  100 C  10.5 cm
    0:16  add 205 g onion                      3.4 l   97 C  10.9 cm
    0:16  add 21 g salt                       3.41 l   97 C  10.9 cm
    1:31  + top up with 480 ml boiling water  3.11 l  100 C  10.3 cm
    1:46  strain                              2.94 l  100 C   6.5 cm
    1:46  heat off                            2.94 l  100 C   6.5 cm
    1:46  = check 5.4 cm, simmer 38%          2.44 l  100 C   5.4 cm
    1:51  + top up with 540 ml boiling water  2.98 l   97 C   6.6 cm
    1:51  serve                               2.98 l   97 C   6.6 cm

    Ingredient  Mother's    Yours  Strength
    chicken         2 kg   1.4 kg      100%
    onion          300 g    205 g      100%
    salt            30 g     21 g      102%

    Saltiness    6.9 g/l  7.0 g/l      102%
    Makes         4.36 l   2.98 l
    """
  expect run_notes(plain_chicken, "--batch 3l --scale 1g --check 1:46=5.4cm")
    == after_pots(corrected)
}

test "any other step ends with 2, and names --scale" {
  step = each("3g", "1ml", "1", "0g", "-1g", "20g", "1kg", "1oz", "1.0004g", "ones")
  expect run_notes(plain_chicken, "--batch 3l --scale={step}")
    == stopped(2, "--scale must be a weight of 0.1, 0.5, 1, 2, 5 or 10 g, such as 1g (see --help)")
}

test "a plan that rounding would spoil is refused, with advice for that scale" {
  too_weak = "a batch of 3 l is refused: the strength of the cloves would be more than 5% from "
    + "Mother's, once the weights are rounded for your scale."
  expect run_notes(pho(), "-b 3l --scale 1g")
    == stopped(1, "{too_weak} A batch of 2.5 l would work.")
  expect run_notes(pho(), "-b 2.5l --scale 1g").stdout.contains("add 1 g cloves")
  expect run_notes(pho(), "-b 6l --scale 10g") == stopped(
    1,
    "a batch of 6 l is refused: at 0:37 the meat would be uncovered, with 469 ml too little "
      + "broth. No batch was found that works in this pot with a 10 g scale.",
  )
}
