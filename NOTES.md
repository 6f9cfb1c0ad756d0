# Notes

## Open questions
- SPEC.md speaks of two pots and one boiling test. The daughter's pot must have a test. The mother's
  may have its own, and without one it's taken to give the same result, which the report says.
- SPEC.md doesn't say how close is "close". It's taken as 5%, and a plan that misses is refused.

## Rules that must always hold
1. My recipe has every one of Mother's ingredients, and all her steps in her order.
2. Boiling takes away only water. The salt and the flavor stay in the pot.
3. Skimming takes away broth with its share of the salt, so it never makes the soup saltier.
4. I'm never given a plan that overflows my pot.
5. I'm never given a plan that leaves the bones uncovered while they cook.
6. A plan makes the batch that I asked for, about as strong and as salty as Mother's.
