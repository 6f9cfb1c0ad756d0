# Notes

## Rules that must always hold
1. My recipe has every one of Mother's ingredients, and all her steps in her order.
2. Boiling takes away only water. The salt and the flavor stay in the pot.
3. Skimming takes away broth with its share of the salt, so it never makes the soup saltier.
4. I'm never given a plan that overflows my pot. A check may find it above the headroom, but whatever
   goes in afterward leaves the headroom free.
5. I'm never given a plan that leaves meat or bones uncovered over a flame, or bones uncovered in a
   soak, or that boils my pot dry. A check that finds it short of cover gets a top-up in that minute.
6. A plan makes the batch that I asked for, about as strong and as salty as Mother's.
7. A plan's times never go backward, and its readings are what its own steps would give.
8. No plan has more than six top-ups in an hour, apart from the one at serving. Those made before a
   check count too, so a check is refused if its top-up for the cover would be the seventh.
9. A batch that a refusal advises has a plan that keeps these rules too, and so does a corrected plan.
10. A check changes the pot's water. It never changes the pot's salt or flavor, a step that I've already
    taken, or the amount of any ingredient.
11. With `--scale`, every weight that I'm told to add is one that my scale can show.
12. I'm never given over twice Mother's amount of an ingredient, for each liter, without a warning.
13. A check is never refused when a different top-up at serving, or none, gives a plan. Nor is it when
    the flame is on, and a wait of up to 120 minutes with no needless water gives one.

## Other rules

### The pots
- Pots have straight sides and no lid, and water boils at 100 C. Solids take no broth out with them.
- Pots are 1 to 200 cm each way, and an amount is at most 10,000 kg or l. A pot that would take over 100
  hours to warm up is refused.
- Only broth and bones count toward covering the bones. With no liquid and no flame, they always
  count as standing dry.
- A rub draws flavor as any cold liquid does, and a check doesn't end it. A flame that's left on through
  a `drain` ends the next rub only if time passes before it's turned off.
- Notes that overflow Mother's own pot, uncover her bones or run her pot dry are refused. The headroom
  and the cover don't apply to her pot, and her meat may be uncovered.

### A plan
- On a high flame, warming up takes as long as the new pot needs, and the boil then lasts as long as
  Mother's did. It lasts longer if a tenth of the steeping would be lost. Other waits are hers.
- Top-ups are boiling water, or cold if the flame is off and Mother's pot is nearer the room's
  temperature than the boil. Off the boil, they're only for the cover or the final batch.
- If `top up after losing` gives too many top-ups, those for it wait ten minutes after the last one.
  If that's still too many, the plan tops up only for the cover and the final batch. Either way, a
  top-up is made larger where that fits and saves another soon after it.
- A tight pot gets less water at first and the rest later, even after straining.
- Mother's water is made larger to cover meat only if it's her last before that meat is over a flame.
- A skim takes the same share of the broth as Mother's did.
- Amounts are rounded to marks that are at most 4% apart, and are printed in metric units.
- A scale's step may be written in any unit of weight, as in `0.001kg`, but has to be exact.
- A warning goes by the amounts and the broth of the plan that's printed, after any rounding and checks.
  What's drained away counts too. The ratio is compared before it's rounded, so it may read `2.0 times`.

### A refused batch
- If a batch is too small for the cover, the reason names the meat if that ever needs more broth than
  the bones do. With no bones, and no meat over a flame, it names only the pot.
- The batches that are tried for the advice are about 5% apart.
- A batch at the very edge of what fits may be refused though a plan exists. So, rarely, may one whose
  solids steep off the boil or after a parboil, if its amounts never settle.

### A check
- A depth is `-` if the level is below the heap's top before it's rounded. A reading is rounded to the
  millimeter before it's used.
- If another batch took the usual one's place, the checks are of that batch.
- The 60 minutes at simmer needn't be in one stretch, and count even while the pot is warming. A check
  that agrees with the plan starts the count again, as any other does.
- With *no needless water*, there are top-ups only for the cover, and each of Mother's pours is a
  thousandth of its usual size, unless the cover needs more.
- While `serve` waits, top-ups are only for the cover. The steps that shared its minute don't wait. A
  later check never brings `serve` forward, and may put it off by up to 120 minutes more.
- A reading that differs from the plan gets the first of these remedies that gives a plan. If none does,
  the reason is the one that the first met.
  1. The broth is made up to the batch at serving. Too much broth is met by smaller top-ups and less of
     Mother's water, and then by no needless water. If it's still over 5% too much and the flame is on,
     `serve` waits until it's at most 1% too much, or for 120 minutes, which may leave up to 5%.
  2. The same is tried with no wait, making the broth up to what the earlier plan served. Its ingredients
     were weighed for that much.
  3. Every rounded top-up at serving is tried, however small, and so is none. They're tried with the
     water cut as above, then with the earlier plan's share of water, and then with no needless water.
     The first of those with any that work gives the one nearest the batch, or the smaller in a tie.
  4. If the flame is on, `serve` waits the fewest minutes, at most 120, that give a plan with no needless
     water. The wait may end with the smallest top-up that works, if that minute has no plan without one.
- A check that's malformed or out of order is reported before the notes are read. Other mistakes in
  checks come after a refusal of the batch, or of an earlier check.
