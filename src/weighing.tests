import ./recipe { Action, max_amount }
import ./samples { anise, fish_sauce, gram, salt }

test "a weight goes to the nearest step, and a half goes up" {
  expect KitchenScale.all.map(scale => scale.nearest(22_450))
    == [22_500, 22_500, 22_000, 22_000, 20_000, 20_000]
  expect KitchenScale.all.map(scale => scale.nearest(25 * gram))
    == [25_000, 25_000, 25_000, 26_000, 25_000, 30_000]
  expect KitchenScale.ones.nearest(20_499) == 20 * gram
  expect KitchenScale.ones.nearest(20_500) == 21 * gram
}

test "the least weight isn't rounded away, and the greatest stays" {
  scale = each(KitchenScale.all)
  expect scale.nearest(1) == scale.step and scale.nearest(max_amount) == max_amount
}

fn lots_of(weight: Amount) -> Recipe {
  steps: List<(Size, Action)> = [
    (0, :pour(:cold, 12_400)),
    (0, :add(salt, weight)),
    (1, :add(salt, weight)),
    (1, :add(anise, weight)),
    (2, :add(fish_sauce, 12_400)),
    (3, :skim(12_400)),
    (4, :top_up(:cold, 12_400)),
    (4, :serve),
  ]
  samples.recipe_of(steps)
}

test "each lot is rounded by itself, and the times and the volumes stay" {
  expect KitchenScale.ones.rounded(lots_of(12_400)) == lots_of(12 * gram).steps
}
