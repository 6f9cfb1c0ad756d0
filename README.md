# Mother's Broth, Smaller Pot

`broth` is a command for a cook who has her mother's broth recipe, but not her mother's pot. A smaller pot
loses its water much faster, so halving every amount doesn't give the same soup. The command simulates
Mother's recipe in her own pot, minute by minute. It then finds the amounts, the times and the top-ups of
water that give the same strength and saltiness in yours.

## Making a plan

Build the command, and ask it for three liters of the phở in [examples/pho.txt](examples/pho.txt). In
these examples, `...` stands for lines that are left out.

    $ stet build -o out/broth
    ...
    $ out/broth examples/pho.txt --batch 3l
    Pot        Holds  Boils away  Simmers away
    Mother's  24.1 l     1.8 l/h      450 ml/h
    Yours     7.24 l     2.6 l/h      650 ml/h

    Time  Step                                 Broth   Temp
    0:00  add 1.65 kg beef bones                0 ml   20 C
    ...
    1:24  skim 56 ml                          3.55 l  100 C
    1:54  + top up with 580 ml boiling water   3.8 l  100 C
    ...
    5:59  serve                               2.99 l  100 C

    Ingredient      Mother's     Yours  Strength
    beef bones          4 kg   1.65 kg      100%
    ...
    Saltiness       10.6 g/l  10.7 g/l      101%
    Makes             7.17 l    2.99 l

Follow the middle table from the top. Its times are hours and minutes from the start, and `Broth` and
`Temp` are what you should find after each step. A step with a `+` is a top-up, which is water that
Mother's recipe doesn't have. The last table says how much you need of each ingredient, and how strong it
will taste beside hers.

## Writing the notes

To cook your own recipe, copy [examples/pho.txt](examples/pho.txt) and change the sections below. Give the
command that file, or `-` to read standard input. A `#` starts a comment. The units are l, ml, qt, cup,
tbsp, tsp, kg, g, lb, oz, cm, mm, in, h, min, s, C and %.

**`[my pot]` and `[mother's pot]`** give the inside `diameter` and `height`, and a boiling test. Put
some `test water` on a high flame with no lid, and note its `time to boil`, how long it
`then boiled for`, and the `water left`. Add `starting at` if the water wasn't at room temperature.
If you can't test Mother's pot, give just its size, and your test stands for both.

**`[ingredients]`** has lines such as `cinnamon: spice`, or with a rate of your own,
`cinnamon: spice, half-life 40 min`. A half-life is the boiling time that draws out half the flavor.

| Kind | Usual rate | |
|-|-|-|
| `bones` | `half-life 3 h` | Has to stay covered over a flame or in a soak. |
| `meat` | `half-life 1 h` | Has to stay covered over a flame, in your pot. It makes one heap with the bones. |
| `vegetable` | `half-life 40 min` | |
| `spice` | `half-life 25 min` | |
| `salt` | `salt 100%` | Dissolves at once. |
| `seasoning` | `salt 0%` | Dissolves at once, as sugar does. |
| `sauce` | `salt 28%` | Measured by volume, with 28 g of salt in 100 ml. The others are weighed. |

**`[recipe]`** has a time from 0:00 to 99:59 and a step on each line: `add AMOUNT NAME` (the name may
be `water` or `boiling water`), `heat high`, `heat simmer`, `heat off`, `skim AMOUNT`, `remove NAME`,
`drain` (keeps the solids), `strain` (keeps the broth), and last of all `serve`.

Something that's added again counts as fresh, even if you mean the same piece. So meat that's removed and
put back gives its flavor anew, and is counted twice in the table of ingredients.

From the start, and again after each `drain`, bones count as standing dry until water goes in or the
flame is on. So you can rub them with wine and leave them: the wine stays in the pot, and the plan adds
no top-up meanwhile. A soak in water has to cover them.

**`[rates]`** is optional. These are the usual values:

    [rates]
    room: 20 C
    simmer: 25%               # A simmer's steam, out of a full boil's.
    half speed every: 15 C    # How flavor slows down below the boil.
    bone packing: 55%         # How much of a heap of bones and meat is solid.
    bone size: 5 cm           # The lowest that the heap can be.
    headroom: 2 cm            # How far your plan stays below the rim.
    cover: 1 cm               # How far your plan stays above the heap, or the pot's floor.
    top up after losing: 15%

A plan has at most six top-ups in an hour, not counting the one at serving or Mother's own water. That
outranks `top up after losing`, so you may get fewer, larger ones. If they don't fit, the batch is refused.

## Choosing a batch

`--batch` is the amount of broth that you want to end up with. A batch that you ask for is never changed.
If it would overflow your pot, leave meat or bones uncovered or miss Mother's taste, it's refused, and
you're told the nearest batch that was found to work:

    $ out/broth examples/pho.txt --batch 6l
    broth: a batch of 6 l is refused: at 0:37 the meat would be uncovered, with 469 ml too little broth. A batch of 4.9 l would work.

Without `--batch`, Mother's batch is scaled by the sizes of the pots. If that has no plan, you get the
batch that would have been advised, and a line under the table of pots says so.

The exit code is 1 for a refusal, 2 for a mistake in the notes or the options, and 3 if output was lost.

## If there's a warning

If a plan has over twice as much of an ingredient as Mother's, for each liter that's served, the report
ends with a line for it:

    Warning: this plan has 3.8 times Mother's cinnamon per liter.

That's mostly for something that steeps off the boil. The plan takes your pot to be much cooler than hers
then, or to warm up much sooner, and adds more to make up for it. If that's wrong, the broth will be far
too strong, whatever the `Strength` column says.

1. Look at the `Temp` column. A boiling test can imply far too fast a cooling, such as from 100 C to 22 C
   in an hour. If yours does, repeat the test, with `starting at` if the water isn't at room temperature.
2. If the warning stays, divide the amount by the number in it, which gives Mother's share. Start with
   that, taste before you take it out, and add more or steep it longer if it's weak.

## Weighing on your scale

`--scale` gives the step that your scale counts in: 0.1, 0.5, 1, 2, 5 or 10 g. Each weight goes to the
nearest step, a half goes up, and two lots of one ingredient are rounded separately. The times and the
volumes stay. The readings and the taste are those of the rounded weights, and `--ruler` and `--check`
use them too. Without the option, this plan has 15.5 g of salt:

    $ out/broth examples/pho.txt --batch 2.5l --scale 1g
    ...
    0:48  add 16 g salt                       3.22 l   96 C
    ...
    Saltiness       10.6 g/l  10.8 g/l      101%
    Makes             7.17 l     2.5 l

No ingredient is left out, so a weight is at least one step. And a rounded plan has to be as safe and as
close to Mother's as any other, so a scale that's too coarse for a spice gets a refusal:

    $ out/broth examples/pho.txt --batch 3l --scale 1g
    broth: a batch of 3 l is refused: the strength of the cloves would be more than 5% from Mother's, once the weights are rounded for your scale. A batch of 2.5 l would work.

## Checking the pot with a ruler

`--ruler` adds a `Depth` column, for the broth and the solids together. It shows `-` if there's no
broth, or the heap of meat and bones stands out of it.

A *check* corrects the plan while it cooks. Measure the pot after a minute's steps, and repeat your command
with `--check`, the time on the plan's clock and the depth in cm, mm or in. The plan expects 11.1 cm here:

    $ out/broth examples/pho.txt --batch 3l --check 2:24=9.8cm
    ...
    Time  Step                                 Broth   Temp    Depth
    ...
    2:24  remove brisket                      3.48 l  100 C  11.1 cm
    2:24  = check 9.8 cm, simmer 40%          2.89 l  100 C   9.8 cm
    2:24  + top up with 820 ml boiling water  3.71 l  100 C  11.6 cm
    3:04  + top up with 600 ml boiling water  3.62 l  100 C  11.4 cm
    ...
    5:59  serve                                  3 l  100 C   6.6 cm

For the next check, repeat the command with another `--check` after this one.

A reading that matches the plan to the millimeter changes nothing. Any other is believed, and the top-ups,
the skims and Mother's water that remain are worked out again. Your ingredients and the times of her steps
stay, except that `serve` may wait up to 120 minutes for the broth to boil down. It can't wait after
`heat off`, so if Mother turned the flame off only to serve, leave that step out. [NOTES.md](NOTES.md) has
the order in which the remedies are tried.

After 60 minutes at simmer since the start, the last drain or the last check, a reading that differs also
corrects your simmer. Don't copy that simmer into `[rates]`. It sets both pots there, so it would change
Mother's broth, which your plan then matches.

A check that leaves no plan is refused, with its time and the reason. It's a mistake to give one that's
no later than the one before, not before serving, at a time when the depth is `-`, above the rim, or too
shallow to leave any water.

## Limits

The rates are rough, so taste before you serve.

- A check puts every difference down to evaporation. A spill, a mismeasured top-up or a misread ruler
  is taken for steam too, and so may change your simmer.
- A reading below the heap's top is rough, since all of the heap is counted as if it were in the broth.
- A check can't reweigh anything. So it may be refused for strength, if solids would steep much longer
  while `serve` waits, or much warmer or colder off the boil.
- "Close" is 5%, even for a trace that nobody could taste, such as what a spent spice gives after a
  parboil. Amounts are whole milligrams, so a trace can get a batch refused.
- Mother's boiling test is optional, since her pot may be gone. The report says when yours stands for
  both. If hers really lost less water, your broth will be stronger and saltier than hers: by a third,
  with the example's pots.
- Time off the boil is the roughest part. Heat loss is worked out from the time to boil, where a few
  seconds matter, and it counts no steam. So a plausible test can imply far too fast a cooling, and get
  you four times the spice. There's a warning only above twice Mother's share.
- The boiling test has no cooling reading, so it can't tell a heavy pot in a draft from a lighter one in
  still air. In simulated trials of such pots, the strength was up to 14% off when the flame stayed on,
  and up to 83% off when it was turned off or the pot was refilled cold. With the usual margins, none
  spilled or showed its bones.
- A plan never adds a hold below the boil. So a solid that's removed before the boil gets only your
  pot's shorter warm-up, and can take several times its share: four times, for kombu in the example's
  pots.

## What is proved, and what is only tested

The proofs are about the simulated pot, and the notes and options as they were read. They take its
rough rates as given: how fast it warms, steams and draws flavor, and how much room each ingredient
takes up. They don't show that the program never crashes.

They cover the plans that you're given, and don't show that a refusal is right. The search is a
heuristic, so a batch can be refused though it has a plan. So can a check, if only some other change to
the water would mend it.

**These rules are proved.** What's said of a plan, here and in the next list, also holds after rounding and
after a check with a ruler.
- Apart from top-ups and checks, a plan has exactly Mother's steps in her order, and adds some of every
  ingredient that she did. Its times never go backward.
- Between steps, the broth loses only water, and only by boiling over a flame. It keeps its salt and
  flavor, and gains exactly the flavor that each solid loses.
- A `skim` takes the same share of the salt and of each flavor as of the broth, and never leaves the
  broth saltier.
- `remove`, `strain`, `heat` and `serve` leave the broth as it was. `drain` leaves no broth, and keeps
  the solids.
- Water adds only water, and an ingredient adds just its own salt.
- A check keeps the steps that you've taken, the amount of every ingredient, and the times of Mother's
  steps other than `serve`. The water and skims that are still to come may change.
- A check adds or takes away only water, to match the depth that you measured. The salt, the flavor and
  the temperature stay.
- With `--scale`, your scale can show every weight that a plan adds.
- Each weight is rounded to the nearest that your scale shows, with a half going up, and never to
  nothing. The times stay, and so do the amounts of water, sauces and skims.
- A plan is for your notes, and the batch and scale that you asked for. Its readings and taste come from
  cooking its own steps in your pot, and Mother's taste from cooking her recipe in hers.
- A batch that's found for you after a refusal has a plan, with the same scale.

**These rules are checked on every run.** The finished timeline is cooked again with its rounded amounts,
and refused if it breaks one. It's proved that no plan gets past that unless it meets them all.
- The pot is no fuller than its headroom allows. From a check until something next goes in, it may be as
  deep as you measured, but never above the rim.
- Whenever time passes, the bones are covered, unless they're standing dry with the flame off.
- Whenever time passes over a flame, the meat is covered too, and the broth is at least as deep as the
  `cover`, even with no bones in it. A check may find too little cover, just before its top-up.
- No hour has more than six top-ups, apart from the one at serving.
- The batch is within 5% of the one that you asked for. The saltiness and each ingredient's strength are
  within 5% of Mother's.

**Everything else is only tested.**
- Tests cover how the notes and the options are read, which mistakes are found, and the exit codes.
- They cover the words and numbers of a plan, a refusal and a warning, and when a depth is `-`.
- They cover the heat, the steam and the pace at which flavor comes out.
- They cover whether a plan is found, including one with fewer, larger top-ups, and that rounding is
  refused only if it breaks a rule.
- They cover what a plan is free to choose. That's the batch if you name none, the length of each wait,
  the size of each skim, the amount of anything that gives no flavor, whether a top-up is cold or boiling,
  and that a rub gets none.
- They cover that a plan has each check that you gave, that one which agrees changes nothing, and how the
  simmer is corrected. They also cover which remedy a check gets, how long `serve` waits, and that a check
  isn't refused if another top-up at serving or a wait gives a plan.

The tests in src/command compare what the command prints with known answers. Those in src/cook give the
plans for generated recipes to a second simulation, which shares no code with the program and follows
them second by second. Run `stet prove` for the proofs, and `stet test --scripts` for the tests.
