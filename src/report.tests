import ./plan
import ./recipe { Amount }
import ./samples { gram, liter, salt }

// The salt goes down the drain, so any amount of it has a plan. Mother's is 10 g for each liter.
fn warnings_for(salt_weight: Amount) -> Text {
  goal = samples.goal_for(
    [(0, :add(salt, 120 * gram)), (0, :drain), (0, :pour(:cold, 12 * liter)), (0, :serve)],
    3 * liter,
  )
  mine = samples.recipe_of([
    (0, :add(salt, salt_weight)),
    (0, :drain),
    (0, :pour(:cold, 3 * liter)),
    (0, :serve),
  ])
  warnings(plan.approve(goal, mine.steps, water_factor: 0.25))
}

test "just twice Mother's amount gets no warning, and a milligram more does" {
  expect warnings_for(each(1, 30 * gram, 60 * gram)) == ""
  expect warnings_for(60 * gram + 1)
    == "Warning: this plan has 2.0 times Mother's salt per liter.\n"
}
