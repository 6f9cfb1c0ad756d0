Pot        Holds  Boils away  Simmers away
Mother's  24.1 l     1.8 l/h      450 ml/h
Yours     7.24 l     2.6 l/h      650 ml/h

Time  Step                                 Broth   Temp    Depth
0:00  add 1.35 kg beef bones                0 ml   20 C        -
0:00  add 2.1 l water                      2.1 l   20 C   6.9 cm
0:00  heat high                            2.1 l   20 C   6.9 cm
0:17  heat off                            1.83 l  100 C   6.3 cm
0:17  drain                                 0 ml   20 C        -
0:27  add 3.5 l water                      3.5 l   20 C  10.0 cm
0:27  add 440 g brisket                    3.5 l   20 C  11.0 cm
0:27  heat high                            3.5 l   20 C  11.0 cm
0:48  skim 100 ml                         3.22 l  100 C  10.3 cm
0:48  heat simmer                         3.22 l  100 C  10.3 cm
0:48  add 175 g charred onion             3.22 l   97 C  10.7 cm
0:48  add 52 g charred ginger             3.22 l   96 C  10.8 cm
0:48  add 15.5 g salt                     3.22 l   96 C  10.8 cm
0:48  add 21 g rock sugar                 3.23 l   96 C  10.9 cm
1:18  skim 46 ml                           2.9 l  100 C  10.1 cm
1:38  + top up with 520 ml boiling water   3.2 l  100 C  10.8 cm
2:18  remove brisket                      2.77 l  100 C   8.9 cm
2:33  + top up with 500 ml boiling water  3.11 l  100 C   9.7 cm
3:33  + top up with 450 ml boiling water  2.91 l  100 C   9.2 cm
4:23  + top up with 440 ml boiling water   2.8 l  100 C   9.0 cm
4:48  add 5.2 g star anise                2.53 l  100 C   8.4 cm
4:48  add 7 g cinnamon                    2.53 l  100 C   8.4 cm
4:48  add 1.04 g cloves                   2.53 l  100 C   8.4 cm
5:23  + top up with 450 ml boiling water  2.61 l  100 C   8.6 cm
5:48  strain                              2.34 l  100 C   5.2 cm
5:48  skim 78 ml                          2.26 l  100 C   5.0 cm
5:48  add 42 ml nước mắm                   2.3 l   99 C   5.1 cm
5:53  + top up with 245 ml boiling water   2.5 l  100 C   5.5 cm
5:53  serve                                2.5 l  100 C   5.5 cm

Ingredient      Mother's     Yours  Strength
beef bones          4 kg   1.35 kg       98%
brisket           1.2 kg     440 g      100%
charred onion      500 g     175 g      101%
charred ginger     150 g      52 g      100%
star anise          15 g     5.2 g      100%
cinnamon            20 g       7 g      101%
cloves               3 g    1.04 g      100%
rock sugar          60 g      21 g      101%
salt                45 g    15.5 g       99%
nước mắm          120 ml     42 ml      101%

Saltiness       10.6 g/l  10.6 g/l      100%
Makes             7.17 l     2.5 l
