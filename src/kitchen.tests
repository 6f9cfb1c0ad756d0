import ./samples { milliliter, small_kitchen }

test "a pot is filled to 2 cm below its rim" {
  expect small_kitchen().pot.capacity() == 6_283 * milliliter
  expect small_kitchen().fill_limit() == 5_654_700
}

test "a heap of bones takes enough broth to fill its gaps, and a centimeter more" {
  expect small_kitchen().broth_to_cover(1_100 * milliliter) == 900 * milliliter + 314_150
}

test "one small bone still takes 6 cm of broth, and no bones take none" {
  expect small_kitchen().broth_to_cover(100 * milliliter) == 6 * 314_150 - 100 * milliliter
  expect small_kitchen().broth_to_cover(0) == 0
}
