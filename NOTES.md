# Notes

## Rules that must always hold
1. My recipe has every one of Mother's ingredients, and all her steps in her order.
2. Boiling takes away only water. The salt and the flavor stay in the pot.
3. Skimming takes away broth with its share of the salt, so it never makes the soup saltier.
4. I'm never given a plan that overflows my pot. A check may find it above the headroom, but whatever
   goes in afterward leaves the headroom free.
5. I'm never given a plan that leaves meat or bones uncovered over a flame, or bones uncovered in a
   soak, or that boils my pot dry. A check that finds it short of cover gets a top-up in that minute.
6. A plan makes the batch that I asked for, about as strong and as salty as Mother's.
7. A plan's times never go backward, and its readings are what its own steps would give.
8. No plan has more than six top-ups in an hour, apart from the one at serving. Those made before a
   check count too.
9. A batch that a refusal advises has a plan that keeps these rules too, and so does a corrected plan.
10. A check never changes a step that I've already taken, or the amount of any ingredient.
11. A check changes the pot's water, and never its salt or flavor.
12. With `--scale`, every weight that I'm told to add is one that my scale can show.
13. I'm never given over twice Mother's amount of an ingredient, for each liter, without a warning.
14. A check is never refused when a different top-up at serving, or none, gives a plan. Nor is it when
    the flame is on, and a wait of up to 120 minutes with no needless water gives one.

## Other rules
- Pots have straight sides and no lid, water boils at 100 C, and only a boiling pot loses water.
- On a high flame, warming up takes as long as the new pot needs, and the boil then lasts as long as
  Mother's did. It lasts longer if a tenth of the steeping would be lost. Other waits are hers.
- Top-ups are boiling water, or cold if the flame is off and Mother's pot is nearer the room's
  temperature than the boil. Off the boil, they're only for the cover or the final batch.
- If `top up after losing` gives too many top-ups, those for it wait ten minutes after the last one.
  If that's still too many, the plan tops up only for the cover and the final batch. Either way, a
  top-up is made larger where that fits and saves another soon after it.
- A tight pot gets less water at first and the rest later, even after straining.
- A skim takes the same share of the broth as Mother's did. Solids take no broth out with them.
- Amounts are rounded to marks that are at most 4% apart, and are printed in metric units.
- `--scale` rounds each weighed `add` of the plan that I'd get without it, and a half goes up. Nothing
  else is moved to make up for that, so if the rounded plan breaks a rule above, the batch is refused.
  The reason then names the rounding, and any batch that's advised works with that scale.
- A warning goes by the amounts and the broth of the plan that's printed, after any rounding and checks.
  What's drained away counts too. The ratio is compared before it's rounded, so it may read `2.0 times`.
- A scale's step may be written in any unit of weight, as in `0.001kg`, but has to be exact.
- Only broth and bones count toward covering the bones. With no liquid and no flame, they always
  count as standing dry.
- A rub draws flavor as any cold liquid does. A flame that's left on through a `drain` ends the next
  rub only if time passes before it's turned off.
- Mother's water is made larger to cover meat only if it's her last before that meat is over a flame.
- With no bones in the pot, a plan still keeps the broth as deep as the cover while the flame is on.
- A batch that I ask for that's too small to cover the meat, the bones or the pot's floor is refused,
  and isn't quietly made larger. The reason names the meat if that ever needs more broth than the bones
  do. With no bones, and no meat over a flame, it names only the pot.
- A refusal names the nearest batch that was found to work, trying sizes about 5% apart. The search
  is a heuristic, so a batch at the very edge of what fits may be refused though a plan exists. So,
  rarely, may one whose solids steep off the boil or after a parboil, if its amounts never settle.
- Notes that overflow Mother's own pot, uncover her bones or run her pot dry are refused. The headroom
  and the cover don't apply to her pot, and her meat may be uncovered.
- A pot that would take over 100 hours to warm up is refused.
- Pots are 1 to 200 cm each way, and an amount is at most 10,000 kg or l.
- A depth is `-` if the level is below the heap's top before it's rounded. A reading is rounded to the
  millimeter before it's used.
- The 60 minutes at simmer needn't be in one stretch, and count even while the pot is warming. A check
  that agrees with the plan starts the count again, as any other does.
- After a check, too much broth is first met by smaller top-ups and less of Mother's water. With no
  needless water, there are top-ups only for the cover, and each of her pours is a thousandth of its
  usual size, unless the cover needs more.
- If 120 minutes' wait leaves between 1% and 5% too much broth, `serve` waits those 120 minutes.
- A later check never brings `serve` forward, and may put it off by up to 120 minutes more.
- While `serve` waits, top-ups are only for the cover. The steps that shared its minute don't wait.
- If a check would be refused, but making the broth up to what the earlier plan served gives a plan with
  no wait, that's the plan. Its ingredients were weighed for that much.
- Only after that are the other top-ups at serving tried, however small. They're tried first with the
  water that the check would leave, then with the earlier plan's share of water, and then with no
  needless water. The nearest to the batch is taken from the first of these that has any that work.
- The wait for the fewest minutes comes last of all. It may end with the smallest top-up that works, if
  that minute has no plan without one. If no wait gives a plan, the reason is the one that the first try met.
- A reading that's short of cover is refused if its top-up would be the seventh in an hour.
- A check during a rub doesn't end the rub.
- A check that's malformed or out of order is reported before the notes are read. Other mistakes in
  checks come after a refusal of the batch, or of an earlier check.
