Pot        Holds  Boils away  Simmers away
Mother's  24.1 l     1.8 l/h      450 ml/h
Yours     7.24 l     2.6 l/h      650 ml/h

Time  Step                                 Broth   Temp
0:00  add 1.65 kg beef bones                0 ml   20 C
0:00  add 2.5 l water                      2.5 l   20 C
0:00  heat high                            2.5 l   20 C
0:19  heat off                            2.23 l  100 C
0:19  drain                                 0 ml   20 C
0:29  add 4.2 l water                      4.2 l   20 C
0:29  add 520 g brisket                    4.2 l   20 C
0:29  heat high                            4.2 l   20 C
0:54  skim 120 ml                         3.87 l  100 C
0:54  heat simmer                         3.87 l  100 C
0:54  add 210 g charred onion             3.87 l   97 C
0:54  add 62 g charred ginger             3.87 l   96 C
0:54  add 19 g salt                       3.87 l   96 C
0:54  add 25 g rock sugar                 3.89 l   96 C
1:24  skim 56 ml                          3.55 l  100 C
1:54  + top up with 580 ml boiling water   3.8 l  100 C
2:24  remove brisket                      3.48 l  100 C
3:04  + top up with 560 ml boiling water  3.61 l  100 C
4:14  + top up with 560 ml boiling water  3.41 l  100 C
4:54  add 6.2 g star anise                2.98 l  100 C
4:54  add 8.4 g cinnamon                  2.98 l  100 C
4:54  add 1.25 g cloves                   2.98 l  100 C
5:19  + top up with 500 ml boiling water  3.21 l  100 C
5:54  strain                              2.83 l  100 C
5:54  skim 96 ml                          2.73 l  100 C
5:54  add 50 ml nước mắm                  2.78 l   99 C
5:59  + top up with 260 ml boiling water  2.99 l  100 C
5:59  serve                               2.99 l  100 C

Ingredient      Mother's     Yours  Strength
beef bones          4 kg   1.65 kg      100%
brisket           1.2 kg     520 g       99%
charred onion      500 g     210 g      101%
charred ginger     150 g      62 g       99%
star anise          15 g     6.2 g       99%
cinnamon            20 g     8.4 g      101%
cloves               3 g    1.25 g      100%
rock sugar          60 g      25 g      100%
salt                45 g      19 g      101%
nước mắm          120 ml     50 ml      100%

Saltiness       10.6 g/l  10.7 g/l      101%
Makes             7.17 l    2.99 l
