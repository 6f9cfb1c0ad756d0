# Reviews

## 2027-01-08, at 78369bf

Commands are `broth examples/pho.txt` with the options shown, unless other notes are given.

**Tried.** 6,000 random household recipes and 8,000 odd ones (extreme rates, mistyped boiling tests,
traces, steps in any order), with scales and up to five checks each. For the household ones, I worked
out the fill and the salt again from the printed rows, and ran each advised batch. On the example: 6,594
checks across batches and scales, the same pot for both cooks, a 99-hour version, ways to write a scale
or a batch, CRLF, notes given twice or cut short, a folder, a full disk, and the output piped back in.
I saw no panic, overflow, wrong saltiness or bad advice. The 99-hour version was refused in under 6 s.

### Bug

1. **With `--scale`, a low reading can be refused, though a top-up would put it right.**
   - Input: `--batch 2.4l --scale 1g --check 5:47=4.2cm`. The plan expects 4.6 cm.
   - Right answer: a plan with about 560 ml of water at 5:52. The broth is already strained, skimmed and
     seasoned, so only water is missing, and that gives 2.41 l of the broth that the plan had. Readings
     of 4.0 and 4.3 cm get such a plan, with 640 and 500 ml.
   - What it did: exit 1, with `the check at 5:47 leaves no plan: the strength of the cinnamon would be
     more than 5% from Mother's`. So did 3.1, 3.2, 3.5, 3.6, 3.8, 3.9 and 4.1 cm. Without the scale,
     they all have plans.
   - One millimeter low can be enough, even on the finest scale and with hours left:
     `--batch 3.2l --scale 0.1g --check 2:25=11.2cm` is refused for the cloves, while 11.1 and 11.3 cm
     have plans. So is `--batch 4.6l --scale 1g --check 5:00=13.8cm`, for the star anise.

### For the owner to decide

These follow a ticket, README.md or NOTES.md, but could hurt a cook.

1. **Should `serve` also wait for a broth that's too weak?** It waits only if there's over 5% too much,
   and stops at 1%, so a reading is refused where a few more minutes would mend it.
   `--batch 3l --check 5:54=7cm` is refused for the brisket's strength, while 6.9 and 7.1 cm have plans.
   A scale makes this common. With README.md's own `--batch 2.5l --scale 1g`, 17 of the 20 readings at
   5:48 from 5.7 to 7.6 cm are refused, and none is without the scale. The first is only about 30 ml too
   much.
2. **Should a refused check say what to do?** It prints only the reason, while the pot is on the flame.
   `--batch 4.9l --check 2:02=13cm` is short of cover, but is told only that it would take too many
   top-ups. `--batch 3l --check 0:29=14cm` is refused since the pot "would overflow" by 2.27 ml, when
   it's still 2 cm below the rim.
3. **Should frequent checks correct the simmer?** Each starts the 60 minutes again. With `--batch 3l`
   and a real simmer of 40%, six checks 45 minutes apart all say `simmer 25%`, so she's short each time.
4. **Should a large change of simmer come with a warning?** A ruler that's misread by 1 cm, as in
   `--batch 3l --check 2:24=10.1cm`, adds 1.56 l to the top-ups. The report says 3 l at 101%, but with
   no later check she'd serve about 4.5 l, a third too weak.
5. **Should the search try more batches for a scale?** `--batch 4.8l --scale 2g` says that no batch was
   found, but 4.82 l has a plan.
6. **Should a cold start stay cold if Mother's water is written before her bones?** Take the example's
   pots with no `--batch`, and these steps: at 0:00, 8 l water, 3 kg bones and `heat high`; at 0:50,
   `heat simmer` and 40 g salt; at 4:20, `strain` and `serve`. The plan starts with 1.4 l of cold water
   and 880 ml of boiling water. With the bones written first, it's all cold. The first plan also has a
   top-up of 0.8 ml, which nobody would pour.
7. **Should the report point out an amount that's far above its share?** With the example's pots, 100 g
   of kombu in 10 l, lifted out after 20 minutes on a high flame, becomes 112 g for a third of her batch.
   Only README.md warns of it.

## 2027-01-08, at 125dbd5

The program is as it was in the review above, so its bug and questions stand. This one looked at whether
refusals are right, mostly with no scale, and at recipes that aren't phở.

**Tried.** About 1,000 random household recipes, each over a range of batches. Seven had a refusal between
batches that work, all near the smallest or largest, as NOTES.md allows. About 90,000 checks, some on the
smallest and largest batches that are advised, and some in runs of up to 14. In those runs, no check
changed a past step or a weight, moved `serve` forward or by over 120 minutes, or left seven top-ups in an
hour. By hand: a rolling boil, a reduction, a night's cooling, a poach, late water, a broth with no meat,
and names that differ only in their accents. I saw no panic.

The notes below have the example's two pots, and then these lines. `hen.txt`:

    [ingredients]
    chicken: meat
    salt: salt
    [recipe]
    0:00 add 2 kg chicken
    0:00 add 8 l water
    0:00 heat high
    0:50 heat simmer
    0:50 add 50 g salt
    6:00 serve

### Bugs

1. **A high reading is refused for too many top-ups, where `serve` should wait 120 minutes.**
   - Input: `broth hen.txt --batch 1.95l --check 5:20=6.3cm`. That's the batch that's advised when no
     `--batch` is given. It serves 2.01 l at 5:27, which just covers the chicken, and expects 6.2 cm at 5:20.
   - Right answer: a plan that serves about 2.01 l at 7:27. There'd be 6% too much at 5:27, and the cover
     leaves 3% too much however long it waits. TICKET.md and README.md say that it then waits the 120
     minutes and serves that. Two top-ups an hour keep the cover, as they have since 0:18, and the
     chicken is nearly spent, so its strength stays under 103%.
   - What it did: exit 1, with `the check at 5:20 leaves no plan: it would take more than 6 top-ups in an
     hour`. So did every higher reading that I tried, up to 8 cm. With `--batch 2l`, they all have plans.

2. **The last review's bug doesn't need `--scale`.** A low reading is refused though only water is missing.
   - Input: `hen.txt` with 6 l of water, and `3:00 strain` and `3:20 serve` in place of its last line. Run it
     with `--batch 1.65l --check 2:36=4.0cm`. That's the advised batch again, and the plan expects 4.3 cm.
   - Right answer: about 135 ml of water at serving, which gives the 1.72 l that the plan had. The broth is
     already strained and salted. Readings of 4.1 and 4.2 cm get such a plan, with 90 and 45 ml.
   - What it did: exit 1, with `the check at 2:36 leaves no plan: the saltiness would be more than 5% from
     Mother's`. So did every reading from 3.3 to 3.9 cm.

3. **A broth with no meat or bones is refused because of "the bones".** Only the words are wrong.
   - Input: `--batch 400ml`, with `kombu: vegetable` and `soy sauce: sauce`. At 0:00 add 40 g kombu and 4 l
     water, and `heat high`; at 0:20, `heat simmer`; at 0:50, `strain`, add 100 ml soy sauce and `serve`.
   - Right answer: a refusal that speaks only of keeping the pot wet.
   - What it did: `keeping the bones covered and the pot wet would leave 471 ml`.

### For the owner to decide

These too follow a ticket, README.md or NOTES.md. Each is the example with `--batch 3l` and one or two edits.

1. **Should a boiling test that implies impossible cooling get a warning?** Put `6:00 heat off` before the
   spices, so that they steep off the flame. The plan has 7.6 g of cinnamon, and the pot is at 77 C an hour
   later. With my `water left` at 1.6 l in place of 1.35 l, or my `time to boil` at 5 min in place of 7, the
   pot is said to fall to 22 or 23 C in that hour. The plan then has 30 g of cinnamon for 3 l, where Mother
   used 20 g for 7 l, and calls it about 100%. A test that starts with hot tap water could do that.
   README.md calls this the roughest part, but the largest error that it names is 83%.
2. **Should my simmer have a setting of its own?** After a check says `simmer 40%`, it's natural to put that
   in `[rates]` for next time. But that changes Mother's simmer too. Her broth becomes 13.1 g/l in place of
   10.6, and my plan gets about a quarter more of everything, at "100%". README.md doesn't say that the
   setting is for both pots.
3. **Should `serve` be able to wait when the recipe ends with `heat off`?** `--check 5:54=7.2cm` waits 21
   minutes and has a plan. With `7:05 heat off` just before `7:05 serve`, which many cooks would write, it's
   refused for too much broth.
4. **Should there be a step that puts something back?** With `7:05 add 1.2 kg brisket` to return the meat
   that came out at 3:30, it counts as fresh, and the `Yours` column says 1.04 kg where 520 g is needed.
   Bones that are lifted out for the rinse and put back are listed as 3.4 kg, for 1.7 kg.
