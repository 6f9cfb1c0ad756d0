import ./recipe { Action, Amount }
import ./samples { bones, goal_for, gram, kilogram, liter, milliliter, recipe_of, salt }
import ./stockpot { Hazard }

fn soak(bone_weight: Amount, water: Amount, salt_weight: Amount) -> List<(Size, Action)> {
  [
    (0, :add(bones, bone_weight)),
    (0, :pour(:cold, water)),
    (60, :add(salt, salt_weight)),
    (60, :serve),
  ]
}

fn judge(steps: [(Size, Action)]) -> Plan {
  approve(goal_for(soak(4 * kilogram, 12 * liter, 100 * gram), 3 * liter), recipe_of(steps).steps)
}

test "an exact quarter is approved, and so is one with 4% more salt" {
  steps = soak(kilogram, 3 * liter, each(25, 26) * gram)
  expect judge(steps).recipe == recipe_of(steps)
}

test "a timeline that misses by 6% is refused" {
  percent = each(94, 106)
  expect judge(soak(kilogram, 3 * liter, 250 * percent)) fails Miss.salt
  expect judge(soak(10 * gram * percent, 3 * liter, 25 * gram)) fails Miss.flavor(0)
  expect judge(soak(kilogram, 30 * milliliter * percent, 25 * gram)) fails Miss.batch(_)
}

test "a timeline that overflows or uncovers the bones is refused" {
  expect judge(soak(kilogram, 5 * liter, 25 * gram)) fails Hazard { danger: :overflows(_, _), .. }
  expect judge(soak(kilogram, liter, 25 * gram)) fails Hazard { danger: :uncovers_bones(_, _), .. }
}
