// A plan is a timeline that has been cooked in simulation and found good. Only this module can make
// one, so its rules hold of whatever is printed.
import ./broth { Broth, Taste }
import ./goal { Goal }
import ./recipe { Recipe, Step, has_few_top_ups, has_too_many_top_ups, is_in_order, outline }
import ./simulation { Run }
import ./weighing { can_weigh }

pub const tolerance_percent = 5

fn is_close(mine: F64, wanted: F64) -> Bool {
  (mine - wanted).abs() * 100.0 <= F64(tolerance_percent) * wanted
}

// How a timeline falls short of its goal.
pub type Miss = batch(served: Int, is_for_meat: Bool) | salt | flavor(ingredient: Size) | top_ups

pub type Plan {
  pub readonly goal: Goal,
  pub readonly recipe: Recipe,
  pub readonly run: Run,
  pub readonly water_factor: F64,  // What Mother's water was multiplied by, before any check.
  pub readonly overtime: Size,     // The minutes that checks have put off serving.
}
  // It has Mother's ingredients, and all her steps in her order.
  claim @recipe.ingredients == @goal.original.ingredients
  claim outline(@recipe.steps) == outline(@goal.original.steps)
  claim is_in_order(@recipe.steps)
  // Its readings and its taste come from cooking those steps in my pot.
  claim @run.is_of(@goal.kitchen, @recipe)
  // It doesn't overflow the pot, uncover meat or bones, or boil too low.
  claim simulation.is_safe(@run, @goal.kitchen, @recipe)
  claim meets(@goal, @run)
  // A cook can keep up with it.
  claim has_few_top_ups(@recipe.steps)
  // My scale can show every weight in it.
  claim can_weigh(@goal.kitchen_scale, @recipe.steps, @recipe.ingredients)

pub fn Plan.served_at(self) -> Size { @run.after_minutes.size }

// This repeats `is_close` on purpose, so that a slip there or in its limit breaks the claim.
spec fn is_near(mine: F64, hers: F64) -> Bool { (mine - hers).abs() * 100.0 <= 5.0 * hers }

spec fn meets(goal: Goal, run: Run) -> Bool {
  95 * goal.batch <= 100 * run.served <= 105 * goal.batch
    and is_near(run.taste.salt, goal.mothers.taste.salt)
    and run.taste.flavors.size == goal.mothers.taste.flavors.size
    and every at, flavor in run.taste.flavors { is_near(flavor, goal.mothers.taste.flavors[at]) }
}

fn miss(goal: Goal, run: Run) -> Miss? {
  require run.taste.flavors.size == goal.mothers.taste.flavors.size
  claim (result is none) == meets(goal, run)

  if not is_close_to_batch(goal, run.served) {
    is_for_meat =
      run.after_minutes.any(reading => reading.broth_to_cover_meat > reading.broth_to_cover_bones)
    return :batch(run.served, is_for_meat)
  }

  taste_miss(goal, run.taste)
}

fn is_close_to_batch(goal: Goal, served: Int) -> Bool {
  (served - goal.batch).abs() * 100 <= tolerance_percent * goal.batch
}

fn taste_miss(goal: Goal, taste: Taste) -> Miss? {
  if not is_close(taste.salt, goal.mothers.taste.salt) { return :salt }
  for at, flavor in taste.flavors {
    if not is_close(flavor, goal.mothers.taste.flavors[at]) { return :flavor(at) }
  }

  none
}

// Whether this broth would be near enough to the batch and to Mother's taste, with this much more
// water.
pub fn would_do(goal: Goal, take broth: Broth, water: Size) -> Bool {
  broth.pour(water)
  is_close_to_batch(goal, broth.volume()) and taste_miss(goal, broth.taste()) is none
}

// Cooks the steps exactly as they'll be printed, and fails with a hazard or a miss if there is one.
pub fn approve(goal: Goal, steps: [Step], water_factor: F64, overtime: Size = 0) -> Plan {
  proved require outline(steps) == outline(goal.original.steps)
  proved require is_in_order(steps)
  proved require can_weigh(goal.kitchen_scale, steps, goal.original.ingredients)
  claim if succeeds { result.recipe.steps == steps }

  adapted = Recipe { ingredients: copy goal.original.ingredients, steps }
  run = simulation.cook(goal.kitchen, adapted)
  if miss(goal, run) is some(found) { fail found }
  if has_too_many_top_ups(steps) { fail Miss.top_ups }
  Plan { goal: copy goal, recipe: adapted, run, water_factor, overtime }
}

spec fn adds(step: Step, ingredient: Size) -> Bool {
  step.action is :add(added, amount) and added == ingredient and amount > 0
}

// Whatever Mother put in her pot, some of it goes in mine.
pub proof fn nothing_is_left_out(plan: Plan, at: Size, ingredient: Size) {
  require at < plan.goal.original.steps.size and adds(plan.goal.original.steps[at], ingredient)
  claim any step in plan.recipe.steps { adds(step, ingredient) }
}
