// When the command warns of an amount that's far above Mother's.
import server/scenarios { CommandResult }
import /src/main { run_notes }
import /src/samples { pho }

with scenarios

test "spices that steep in a pot that cools far too fast come with a warning" {
  off_the_flame = pho()
    .replace("water left: 1.35 l", "water left: 1.6 l")
    .replace("6:00 add 15 g", "6:00 heat off\n6:00 add 15 g")
  warned = """
    Pot        Holds  Boils away  Simmers away
    Mother's  24.1 l     1.8 l/h      450 ml/h
    Yours     7.24 l     1.6 l/h      400 ml/h

    Time  Step                                 Broth   Temp
    0:00  add 1.65 kg beef bones                0 ml   20 C
    0:00  add 2.35 l water                    2.35 l   20 C
    0:00  heat high                           2.35 l   20 C
    0:19  heat off                            2.18 l  100 C
    0:19  drain                                 0 ml   20 C
    0:29  add 3.9 l water                      3.9 l   20 C
    0:29  add 490 g brisket                    3.9 l   20 C
    0:29  heat high                            3.9 l   20 C
    0:53  skim 114 ml                         3.67 l  100 C
    0:53  heat simmer                         3.67 l  100 C
    0:53  add 195 g charred onion             3.67 l   97 C
    0:53  add 60 g charred ginger             3.67 l   96 C
    0:53  add 17.5 g salt                     3.68 l   96 C
    0:53  add 23.5 g rock sugar               3.69 l   96 C
    1:23  skim 54 ml                          3.47 l  100 C
    2:23  remove brisket                      3.07 l  100 C
    2:53  + top up with 540 ml boiling water  3.41 l  100 C
    4:53  heat off                            2.61 l  100 C
    4:53  add 20 g star anise                 2.61 l  100 C
    4:53  add 30 g cinnamon                   2.61 l   99 C
    4:53  add 3.3 g cloves                    2.61 l   99 C
    5:53  strain                              2.61 l   22 C
    5:53  skim 84 ml                          2.53 l   22 C
    5:53  add 47 ml nước mắm                  2.58 l   22 C
    5:58  + top up with 420 ml boiling water     3 l   32 C
    5:58  serve                                  3 l   32 C

    Ingredient      Mother's     Yours  Strength
    beef bones          4 kg   1.65 kg      100%
    brisket           1.2 kg     490 g       99%
    charred onion      500 g     195 g       99%
    charred ginger     150 g      60 g      101%
    star anise          15 g      20 g       99%
    cinnamon            20 g      30 g       99%
    cloves               3 g     3.3 g       99%
    rock sugar          60 g    23.5 g      100%
    salt                45 g    17.5 g       99%
    nước mắm          120 ml     47 ml      100%

    Saltiness       10.0 g/l  10.0 g/l       99%
    Makes             7.64 l       3 l

    Warning: this plan has 3.4 times Mother's star anise per liter.
    Warning: this plan has 3.8 times Mother's cinnamon per liter.
    Warning: this plan has 2.8 times Mother's cloves per liter.
    """
  expect run_notes(off_the_flame, "--batch 3l") == CommandResult { stdout: "{warned}\n" }
}
