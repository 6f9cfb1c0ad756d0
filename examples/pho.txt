# Mẹ's phở bò, from the card in her kitchen drawer.

[mother's pot]
diameter: 32 cm
height: 30 cm
test water: 4 l
time to boil: 17 min
then boiled for: 15 min
water left: 3.55 l

[my pot]
diameter: 24 cm
height: 16 cm
test water: 2 l
time to boil: 7 min
then boiled for: 15 min
water left: 1.35 l

[ingredients]
beef bones: bones
brisket: meat
charred onion: vegetable
charred ginger: vegetable, half-life 50 min
star anise: spice
cinnamon: spice, half-life 40 min
cloves: spice, half-life 15 min
rock sugar: seasoning
salt: salt
nước mắm: sauce, salt 28%

[recipe]
# Parboil and rinse the bones.
0:00 add 4 kg beef bones
0:00 add 6 l water
0:00 heat high
0:45 heat off
0:45 drain

0:55 add 10 l water
0:55 add 1.2 kg brisket
0:55 heat high
2:00 skim 300 ml
2:00 heat simmer
2:00 add 500 g charred onion
2:00 add 150 g charred ginger
2:00 add 45 g salt
2:00 add 60 g rock sugar
2:30 skim 150 ml
3:30 remove brisket
6:00 add 15 g star anise
6:00 add 20 g cinnamon
6:00 add 3 g cloves
7:00 strain
7:00 skim 250 ml  # The fat.
7:00 add 120 ml nước mắm
7:05 serve
