# Notes

## Open questions
None.

## Rules that must always hold
1. My recipe has every one of Mother's ingredients, and all her steps in her order.
2. Boiling takes away only water. The salt and the flavor stay in the pot.
3. Skimming takes away broth with its share of the salt, so it never makes the soup saltier.
4. I'm never given a plan that overflows my pot.
5. I'm never given a plan that leaves meat or bones uncovered over a flame, or bones uncovered in a
   soak, or that boils my pot dry.
6. A plan makes the batch that I asked for, about as strong and as salty as Mother's.
7. A plan's times never go backward, and its readings are what its own steps would give.
8. No plan has more than six top-ups in an hour, apart from the one at serving.
9. A batch that a refusal advises has a plan that keeps these rules too.

## Other rules
- Pots have straight sides and no lid, water boils at 100 C, and only a boiling pot loses water.
- On a high flame, warming up takes as long as the new pot needs, and the boil then lasts as long as
  Mother's did. It lasts longer if a tenth of the steeping would be lost. Other waits are hers.
- Top-ups are boiling water, or cold if the flame is off and Mother's pot is nearer the room's
  temperature than the boil. Off the boil, they're only for the cover or the final batch.
- If `top up after losing` gives too many top-ups, those for it wait ten minutes after the last one.
  If that's still too many, the plan tops up only for the cover and the final batch. Either way, a
  top-up is made larger where that fits and saves another soon after it.
- A tight pot gets less water at first and the rest later, even after straining.
- A skim takes the same share of the broth as Mother's did. Solids take no broth out with them.
- Amounts are rounded to marks that are at most 4% apart, and are printed in metric units.
- Only broth and bones count toward covering the bones. With no liquid and no flame, they always
  count as standing dry.
- A rub draws flavor as any cold liquid does. A flame that's left on through a `drain` ends the next
  rub only if time passes before it's turned off.
- Mother's water is made larger to cover meat only if it's her last before that meat is over a flame.
- With no bones in the pot, a plan still keeps the broth as deep as the cover while the flame is on.
- A batch that's too small to cover the meat, the bones or the pot's floor is refused, and isn't
  quietly made larger. The reason names the meat if that ever needs more broth than the bones do.
- A refusal names the nearest batch that was found to work, trying sizes about 5% apart. The search
  is a heuristic, so a batch at the very edge of what fits may be refused though a plan exists. So,
  rarely, may one whose solids steep off the boil or after a parboil, if its amounts never settle.
- Notes that overflow Mother's own pot, uncover her bones or run her pot dry are refused. The headroom
  and the cover don't apply to her pot, and her meat may be uncovered.
- A pot that would take over 100 hours to warm up is refused.
- Pots are 1 to 200 cm each way, and an amount is at most 10,000 kg or l.
