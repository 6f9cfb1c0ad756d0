# Mother's Broth, Smaller Pot

`broth` adapts a remembered broth recipe to your pot, your burner and your batch size. It simulates
Mother's recipe in her pot, minute by minute, and then finds the amounts, times and top-ups that give
the same strength and saltiness in yours.

Build it with `stet release -o out/broth`, and try it:

    $ out/broth examples/pho.txt --batch 3l
    Pot        Holds  Boils away  Simmers away
    Mother's  24.1 l     1.8 l/h      450 ml/h
    Yours     7.24 l     2.6 l/h      650 ml/h

    Time  Step                                 Broth   Temp
    0:00  add 1.65 kg beef bones                0 ml   20 C
    ...
    1:24  skim 56 ml                          3.55 l  100 C
    1:54  + top up with 580 ml boiling water   3.8 l  100 C
    ...
    5:59  serve                               2.99 l  100 C

    Ingredient      Mother's     Yours  Strength
    beef bones          4 kg   1.65 kg      100%
    ...
    Saltiness       10.6 g/l  10.7 g/l      101%
    Makes             7.17 l    2.99 l

    $ out/broth examples/pho.txt --batch 6l
    broth: a batch of 6 l is refused: at 0:37 the meat would be uncovered, with 469 ml too little broth. A batch of 4.9 l would work.

Without `--batch`, Mother's batch is scaled by the sizes of the pots. The file `-` is standard input.
The exit code is 1 for a refusal, 2 for a mistake in the notes or options, and 3 if output was lost.

A plan has at most six top-ups in an hour, not counting the one at serving or Mother's own water. That
outranks `top up after losing`, so you may get fewer, larger ones. If they don't fit, it's refused.

## Writing the notes

Start from [examples/pho.txt](examples/pho.txt). `#` starts a comment. The units are l, ml, qt, cup,
tbsp, tsp, kg, g, lb, oz, cm, mm, in, h, min, s, C and %.

**`[my pot]` and `[mother's pot]`** give the inside `diameter` and `height`, and a boiling test. Put
some `test water` on a high flame with no lid, and note its `time to boil`, how long it
`then boiled for`, and the `water left`. Add `starting at` if the water wasn't at room temperature.
If you can't test Mother's pot, give just its size, and your test stands for both.

**`[ingredients]`** has lines such as `cinnamon: spice`, or with a rate of your own,
`cinnamon: spice, half-life 40 min`. A half-life is the boiling time that draws out half the flavor.

| Kind | Usual rate | |
|-|-|-|
| `bones` | `half-life 3 h` | Has to stay covered over a flame or in a soak. |
| `meat` | `half-life 1 h` | Has to stay covered over a flame, in your pot. It makes one heap with the bones. |
| `vegetable` | `half-life 40 min` | |
| `spice` | `half-life 25 min` | |
| `salt` | `salt 100%` | Dissolves at once. |
| `seasoning` | `salt 0%` | Dissolves at once, as sugar does. |
| `sauce` | `salt 28%` | Measured by volume, with 28 g of salt in 100 ml. The others are weighed. |

**`[recipe]`** has a time from 0:00 to 99:59 and a step on each line: `add AMOUNT NAME` (the name may
be `water` or `boiling water`), `heat high`, `heat simmer`, `heat off`, `skim AMOUNT`, `remove NAME`,
`drain` (keeps the solids), `strain` (keeps the broth), and last of all `serve`.

From the start, and again after each `drain`, bones count as standing dry until water goes in or the
flame is on. So you can rub them with wine and leave them: the wine stays in the pot, and the plan adds
no top-up meanwhile. A soak in water has to cover them.

**`[rates]`** is optional. These are the usual values:

    [rates]
    room: 20 C
    simmer: 25%               # A simmer's steam, out of a full boil's.
    half speed every: 15 C    # How flavor slows down below the boil.
    bone packing: 55%         # How much of a heap of bones and meat is solid.
    bone size: 5 cm           # The lowest that the heap can be.
    headroom: 2 cm            # How far your plan stays below the rim.
    cover: 1 cm               # How far your plan stays above the heap, or the pot's floor.
    top up after losing: 15%

## Limits

The rates are rough, so taste before you serve.

- "Close" is 5%, even for a trace that nobody could taste, such as what a spent spice gives after a
  parboil. Amounts are whole milligrams, so a trace can get a batch refused.
- Mother's boiling test is optional, since her pot may be gone. The report says when yours stands for
  both. If hers really lost less water, your broth will be stronger and saltier than hers: by a third,
  with the example's pots.
- Time off the boil is the roughest part. Heat loss is worked out from the time to boil, where a few
  seconds matter, and it counts no steam.
- The boiling test has no cooling reading, so it can't tell a heavy pot in a draft from a lighter one in
  still air. In simulated trials of such pots, the strength was up to 14% off when the flame stayed on,
  and up to 83% off when it was turned off or the pot was refilled cold. With the usual margins, none
  spilled or showed its bones.
- A plan never adds a hold below the boil. So a solid that's removed before the boil gets only your
  pot's shorter warm-up, and can take several times its share: four times, for kombu in the example's
  pots.

## How far to trust it

All of this is about the simulated pot, and about runs that finish. It isn't proved that the program
never crashes.

**Proved**
- Apart from top-ups, a plan has exactly Mother's steps in her order, and adds some of every
  ingredient that she did. Its times never go backward.
- In a minute on the stove, the broth loses only water, and only by boiling over a flame. It keeps its
  salt and flavor, and gains exactly the flavor that each solid loses. How much steam and flavor that
  is, is only tested.
- A `skim` step takes the same share of the salt and of each flavor as of the broth, to the microgram,
  and never leaves the broth saltier.
- `remove`, `strain`, `heat` and `serve` leave the broth as it was, and water adds only water. `drain`
  leaves no broth, and keeps the solids. An ingredient adds just its own salt.
- A plan's readings and taste come from cooking its own steps in your pot, and each level is that
  pot's. What it's compared with comes from cooking the notes' recipe in Mother's.
- The answer that's printed is the report of such a plan, for the notes as they were read and the
  batch that you asked for. After a refusal, any batch that the search finds has a plan. Putting either
  into words is only tested.

**Checked on every run.** The finished timeline is cooked again with its rounded amounts, and refused
if it breaks one of these. It's proved that every plan meets them all:
- From start to finish, the pot is no fuller than its headroom allows.
- The bones are covered as each minute starts and ends, unless they're standing dry with the flame off.
- In each minute over a flame, the heap of meat and bones is covered too.
- In each minute over a flame, the broth is at least as deep as the cover, even with no bones in it.
- No hour has more than six top-ups, apart from the one at serving.
- The batch, the saltiness and each ingredient's strength are within 5% of what's wanted.

**Only tested:** reading the notes, wording the plan or the refusal, the exit codes, the heat, the pace
of extraction, the length of each wait, the size of each skim, whether a top-up is cold or boiling, the
amount of anything that gives no flavor, the usual batch, that a rub gets no top-up, and that a plan is
found when there is one, including one with fewer, larger top-ups.

A separate model of a cook follows printed plans second by second, and checks the levels, the taste,
the printed readings, the waits, the number of top-ups, and that a cold soak stays cold. Her generated
trials all have meat, with or without bones. They have every kind of ingredient, rates of their own,
several lots of bones, rubs, cold soaks, rolling boils, unstrained broth, heavy pots in still air, and
different pots for Mother, tested or not. She insists on a plan for plain recipes at the usual rates,
and for those that stay near the boil in a pot with room to spare.
For a heavy pot in a draft, she checks only that it neither spills nor shows its bones.
