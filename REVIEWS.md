# Reviews

## 2027-01-08, at 78369bf

Commands are `broth examples/pho.txt` with the options shown, unless other notes are given.

**Tried.** 6,000 random household recipes and 8,000 odd ones (extreme rates, mistyped boiling tests,
traces, steps in any order), with scales and up to five checks each. For the household ones, I worked
out the fill and the salt again from the printed rows, and ran each advised batch. On the example: 6,594
checks across batches and scales, the same pot for both cooks, a 99-hour version, ways to write a scale
or a batch, CRLF, notes given twice or cut short, a folder, a full disk, and the output piped back in.
I saw no panic, overflow, wrong saltiness or bad advice. The 99-hour version was refused in under 6 s.

### Bug

1. **With `--scale`, a low reading can be refused, though a top-up would put it right.**
   - Input: `--batch 2.4l --scale 1g --check 5:47=4.2cm`. The plan expects 4.6 cm.
   - Right answer: a plan with about 560 ml of water at 5:52. The broth is already strained, skimmed and
     seasoned, so only water is missing, and that gives 2.41 l of the broth that the plan had. Readings
     of 4.0 and 4.3 cm get such a plan, with 640 and 500 ml.
   - What it did: exit 1, with `the check at 5:47 leaves no plan: the strength of the cinnamon would be
     more than 5% from Mother's`. So did 3.1, 3.2, 3.5, 3.6, 3.8, 3.9 and 4.1 cm. Without the scale,
     they all have plans.
   - One millimeter low can be enough, even on the finest scale and with hours left:
     `--batch 3.2l --scale 0.1g --check 2:25=11.2cm` is refused for the cloves, while 11.1 and 11.3 cm
     have plans. So is `--batch 4.6l --scale 1g --check 5:00=13.8cm`, for the star anise.

### For the owner to decide

These follow a ticket, README.md or NOTES.md, but could hurt a cook.

1. **Should `serve` also wait for a broth that's too weak?** It waits only if there's over 5% too much,
   and stops at 1%, so a reading is refused where a few more minutes would mend it.
   `--batch 3l --check 5:54=7cm` is refused for the brisket's strength, while 6.9 and 7.1 cm have plans.
   A scale makes this common. With README.md's own `--batch 2.5l --scale 1g`, 17 of the 20 readings at
   5:48 from 5.7 to 7.6 cm are refused, and none is without the scale. The first is only about 30 ml too
   much.
2. **Should a refused check say what to do?** It prints only the reason, while the pot is on the flame.
   `--batch 4.9l --check 2:02=13cm` is short of cover, but is told only that it would take too many
   top-ups. `--batch 3l --check 0:29=14cm` is refused since the pot "would overflow" by 2.27 ml, when
   it's still 2 cm below the rim.
3. **Should frequent checks correct the simmer?** Each starts the 60 minutes again. With `--batch 3l`
   and a real simmer of 40%, six checks 45 minutes apart all say `simmer 25%`, so she's short each time.
4. **Should a large change of simmer come with a warning?** A ruler that's misread by 1 cm, as in
   `--batch 3l --check 2:24=10.1cm`, adds 1.56 l to the top-ups. The report says 3 l at 101%, but with
   no later check she'd serve about 4.5 l, a third too weak.
5. **Should the search try more batches for a scale?** `--batch 4.8l --scale 2g` says that no batch was
   found, but 4.82 l has a plan.
6. **Should a cold start stay cold if Mother's water is written before her bones?** Take the example's
   pots with no `--batch`, and these steps: at 0:00, 8 l water, 3 kg bones and `heat high`; at 0:50,
   `heat simmer` and 40 g salt; at 4:20, `strain` and `serve`. The plan starts with 1.4 l of cold water
   and 880 ml of boiling water. With the bones written first, it's all cold. The first plan also has a
   top-up of 0.8 ml, which nobody would pour.
7. **Should the report point out an amount that's far above its share?** With the example's pots, 100 g
   of kombu in 10 l, lifted out after 20 minutes on a high flame, becomes 112 g for a third of her batch.
   Only README.md warns of it.
