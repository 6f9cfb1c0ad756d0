// Rounds a recipe's weights to ones that a kitchen scale can show.
import ./recipe { Amount, Ingredient, Recipe, Step, fixed_parts, is_in_order, outline }
import ./units

// The milligrams that a scale counts in.
pub table KitchenScale | step: Amount {
  tenths               | 100
  halves               | 500
  ones                 | 1_000
  twos                 | 2_000
  fives                | 5_000
  tens                 | 10_000
}

pub KitchenScale is Shown {
  fn text(self) -> Text { units.show(@step, :mass) }
}

pub KitchenScale is FromText {
  misfit = "must be a weight of 0.1, 0.5, 1, 2, 5 or 10 g, such as 1g"

  fn read(text: Str) -> KitchenScale? {
    weight = try units.read_unrounded(text, :mass)
    KitchenScale.all.first_where(scale => F64(scale.step) == weight)
  }
}

spec fn is_weighed(ingredients: [Ingredient], at: Int) -> Bool {
  ingredients.get(at) is some(ingredient) and ingredient.kind.measured_by is :mass
}

// Whether the scale, if there is one, can show every weight that these steps add.
pub spec fn can_weigh(scale: KitchenScale?, steps: [Step], ingredients: [Ingredient]) -> Bool {
  every step in steps {
    if scale is some(mine) and step.action is :add(at, weight) and is_weighed(ingredients, at) {
      weight % mine.step == 0
    }
  }
}

// Every weight is among the fixed parts, so a check can't spoil one.
pub proof fn weights_are_fixed(scale: KitchenScale?, steps: [Step], ingredients: [Ingredient]) {
  claim can_weigh(scale, fixed_parts(steps), ingredients) == can_weigh(scale, steps, ingredients)

  if steps.size > 0 {
    weights_are_fixed(scale, steps[..steps.size - 1], ingredients)
  }
}

spec fn KitchenScale.rounds(self, exact: Int, shown: Int) -> Bool {
  shown % @step == 0
    and if 2 * exact < @step { shown == @step } else { -@step < 2 * (shown - exact) <= @step }
}

// Whether these steps are the recipe's, with each weight rounded and nothing else changed.
pub spec fn KitchenScale.is_rounding(self, exact: Recipe, steps: [Step]) -> Bool {
  steps.size == exact.steps.size
    and every position, was in exact.steps { @rounds_step(was, steps[position], exact.ingredients) }
}

spec fn KitchenScale.rounds_step(self, was: Step, now: Step, ingredients: [Ingredient]) -> Bool {
  if was.action is :add(at, weight) and is_weighed(ingredients, at) {
    now.minute == was.minute
      and now.action is :add(same, shown)
      and same == at
      and @rounds(weight, shown)
  } else {
    now == was
  }
}

// The nearest multiple of the step, and a half goes up. No ingredient may be left out, so it's at
// least one step.
fn KitchenScale.nearest(self, weight: Amount) -> Amount {
  claim @rounds(weight, result)

  max((weight + @step / 2) / @step, 1) * @step
}

// The recipe's steps, with each weight rounded by itself.
pub fn KitchenScale.rounded(self, exact: Recipe) -> List<Step> {
  claim @is_rounding(exact, result) and can_weigh(self, result, exact.ingredients)
  claim outline(result) == outline(exact.steps)
  claim if is_in_order(exact.steps) { is_in_order(result) }

  steps = exact.steps.map(step => @rounded_step(step, exact.ingredients))
  proof recipe.same_outline(steps, exact.steps)
  steps
}

fn KitchenScale.rounded_step(self, step: Step, ingredients: [Ingredient]) -> Step {
  claim @rounds_step(step, result, ingredients)

  :add(at, amount) = step.action else return step
  if ingredients[at].kind.measured_by is not :mass { return step }
  Step { ..step, action: :add(at, @nearest(amount)) }
}
