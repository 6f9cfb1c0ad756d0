import ./samples { bones, gram, kilogram, liter, recipe_of, salt, small_kitchen }
import ./stockpot { Hazard }

test "a run matches the sums done by hand" {
  run = cook(
    small_kitchen(),
    recipe_of([
      (0, :pour(:boiling, 4 * liter)),
      (0, :heat(:high)),
      (10, :heat(:simmer)),         // 320 ml has boiled away.
      (70, :add(salt, 40 * gram)),  // So has 480 ml more, and the salt takes up 14 ml.
      (70, :skim(803_500)),         // This is a quarter of the 3,214 ml.
      (70, :serve),
    ]),
  )
  expect run.after_minutes.size == 70 and run.after_minutes[9].broth == 3_680_000
  expect run.served == 2_410_500
  expect (run.taste.salt - 30.0 / 2.4105).abs() < 0.000_001
}

test "bones may go in before their water, but may not cook without it" {
  watered_at = each(0, 1)
  recipe = recipe_of([
    (0, :heat(:high)),
    (0, :pour(:cold, liter)),
    (0, :add(bones, 2 * kilogram)),
    (watered_at, :pour(:cold, 2 * liter)),
    (30, :serve),
  ])
  if watered_at == 0 {
    expect cook(small_kitchen(), recipe).after_minutes.size == 30
  } else {
    expect cook(small_kitchen(), recipe) fails Hazard { minute: 0, danger: :uncovers_bones(_, _) }
  }
}
