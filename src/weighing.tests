import ./recipe { Action, max_amount }
import ./samples { anise, fish_sauce, gram, salt }

test "a weight goes to the nearest step, and a half goes up" {
  expect KitchenScale.all.map(scale => scale.nearest(22_450))
    == [22_500, 22_500, 22_000, 22_000, 20_000, 20_000]
  expect KitchenScale.all.map(scale => scale.nearest(25 * gram))
    == [25_000, 25_000, 25_000, 26_000, 25_000, 30_000]
  expect KitchenScale.ones.nearest(20_499) == 20 * gram
  expect KitchenScale.ones.nearest(20_500) == 21 * gram
}

test "the least weight isn't rounded away, and the greatest stays" {
  scale = each(KitchenScale.all)
  expect scale.nearest(1) == scale.step and scale.nearest(max_amount) == max_amount
}

fn lots_of(weight: Amount) -> Recipe {
  steps: List<(Size, Action)> = [
    (0, :pour(:cold, 12_400)),
    (0, :add(salt, weight)),
    (1, :add(salt, weight)),
    (1, :add(anise, weight)),
    (2, :add(fish_sauce, 12_400)),
    (3, :skim(12_400)),
    (4, :top_up(:cold, 12_400)),
    (4, :serve),
  ]
  samples.recipe_of(steps)
}

test "each lot is rounded by itself, and the times and the volumes stay" {
  expect KitchenScale.ones.rounded(lots_of(12_400)) == lots_of(12 * gram).steps
}

test "a step can be written in any unit of weight" {
  (unit, numbers) = each(
    ("g", ["0.1", "0.5", "1", "2", "5", "10"]),
    (" G", [".1", "0.50", "1.0", "02", "5.", "10.00"]),
    ("kg", ["0.0001", "0.0005", "0.001", "0.002", "0.005", "0.01"]),
  )
  for at, number in numbers {
    expect KitchenScale.read("{number}{unit}") == KitchenScale.all[at]
  }
}
