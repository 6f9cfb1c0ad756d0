// Rounds a recipe's weights to ones that a kitchen scale can show.
import ./recipe { Amount, Ingredient, Recipe, Step }
import ./units

// The milligrams that a scale counts in.
pub table KitchenScale | step: Amount {
  tenths               | 100
  halves               | 500
  ones                 | 1_000
  twos                 | 2_000
  fives                | 5_000
  tens                 | 10_000
}

pub KitchenScale is Shown {
  fn text(self) -> Text { units.show(@step, :mass) }
}

pub KitchenScale is FromText {
  misfit = "must be a weight of 0.1, 0.5, 1, 2, 5 or 10 g, such as 1g"

  fn read(text: Str) -> KitchenScale? {
    weight = try units.read_unrounded(text, :mass)
    KitchenScale.all.first_where(scale => F64(scale.step) == weight)
  }
}

// The nearest multiple of the step, and a half goes up. No ingredient may be left out, so it's at
// least one step.
fn KitchenScale.nearest(self, weight: Amount) -> Amount {
  max((weight + @step / 2) / @step, 1) * @step
}

// The recipe's steps, with each weight rounded by itself.
pub fn KitchenScale.rounded(self, exact: Recipe) -> List<Step> {
  exact.steps.map(step => @rounded_step(step, exact.ingredients))
}

fn KitchenScale.rounded_step(self, step: Step, ingredients: [Ingredient]) -> Step {
  :add(at, amount) = step.action else return step
  if ingredients[at].kind.measured_by is not :mass { return step }
  Step { ..step, action: :add(at, @nearest(amount)) }
}
