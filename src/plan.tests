import ./recipe { Action, Amount }
import ./samples { bones, goal_for, gram, kilogram, liter, milliliter, recipe_of, salt }
import ./stockpot { Hazard }

fn soak(bone_weight: Amount, water: Amount, salt_weight: Amount) -> List<(Size, Action)> {
  [
    (0, :add(bones, bone_weight)),
    (0, :pour(:cold, water)),
    (60, :add(salt, salt_weight)),
    (60, :serve),
  ]
}

fn judge(bone_weight: Amount, water: Amount, salt_weight: Amount) -> Plan {
  goal = goal_for(soak(4 * kilogram, 12 * liter, 100 * gram), 3 * liter)
  approve(goal, recipe_of(soak(bone_weight, water, salt_weight)).steps, water_factor: 0.25)
}

test "an exact quarter is approved, and so is one with 4% more salt" {
  salt_weight = each(25, 26) * gram
  expect judge(kilogram, 3 * liter, salt_weight).recipe
    == recipe_of(soak(kilogram, 3 * liter, salt_weight))
}

test "a timeline that misses by 6% is refused" {
  percent = each(94, 106)
  expect judge(kilogram, 3 * liter, 250 * percent) fails Miss.salt
  expect judge(10 * gram * percent, 3 * liter, 25 * gram) fails Miss.flavor(0)
  expect judge(kilogram, 30 * milliliter * percent, 25 * gram) fails Miss.batch(_, false)
}

test "a timeline that overflows or uncovers the bones is refused" {
  expect judge(kilogram, 5 * liter, 25 * gram) fails Hazard { danger: :overflows(_, _), .. }
  expect judge(kilogram, liter, 25 * gram) fails Hazard { danger: :uncovers_bones(_, _), .. }
}
