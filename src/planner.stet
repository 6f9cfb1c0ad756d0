// Finds the amounts, as a cook would: make the broth, taste it, adjust, and make it again.
import ./goal { Goal }
import ./kitchen { Pot }
import ./measure
import ./pace { Pace, at_quickest_pace }
import ./plan { Miss, Plan }
import ./recipe { Amount, Recipe, Step, is_in_order, outline, total_added }
import ./simulation { Run }
import ./stockpot { Hazard }
import ./timeline { Factors, Timing }

pub const tolerance = F64(plan.tolerance_percent) / 100.0

// The amounts usually settle in a few rounds. If they never do, the best round is used.
pub const max_rounds = 30

// A few grams can move a step by a minute, or the water by a mark, and that can change the taste by
// more than those grams did. So if the amounts haven't settled by this round, the times stop
// moving, and each round makes only part of its adjustment.
const first_careful_round = 8

// A top-up that comes and goes from one round to the next can still keep the amounts from settling.
// So if nothing has passed by this round, the latest and the best are also reweighed.
const first_stuck_round = 26
const max_reweighings = 5

// Mother's batch, scaled by the sizes of the two pots.
pub fn usual_batch(mothers_batch: Int, mothers_pot: Pot, my_pot: Pot) -> Amount {
  measure.nearest(F64(mothers_batch) * F64(my_pot.capacity()) / F64(mothers_pot.capacity()))
}

// Why a plan that was good isn't, once its weights are rounded for the kitchen scale.
pub type RoundingFault = hazard(Hazard) | miss(Miss)

// Fails with a hazard or a miss if it finds no plan, or else with a rounding fault.
pub fn adapt(goal: Goal) -> Plan {
  claim if succeeds { identical(result.goal, goal) }

  // With a scale, it's the plan that I'd get without one, with just its weights rounded.
  claim if succeeds and goal.kitchen_scale is some(mine) {
    mine.is_rounding(search(Goal { ..goal, kitchen_scale: none }).recipe, result.recipe.steps)
  }

  kitchen_scale = goal.kitchen_scale else return search(goal)
  exact = search(Goal { ..goal, kitchen_scale: none })
  plan.approve(goal, kitchen_scale.rounded(exact.recipe), exact.water_factor) catch fault {
    fail match fault {
      Hazard(hazard) => RoundingFault.hazard(hazard)
      Miss(miss) => RoundingFault.miss(miss)
    }
  }
}

fn search(goal: Goal) -> Plan {
  proved require goal.kitchen_scale is none
  claim if succeeds { identical(result.goal, goal) }

  at_quickest_pace(pace => settle(goal, pace))
}

fn settle(goal: Goal, pace: Pace) -> Plan {
  proved require goal.kitchen_scale is none
  claim if succeeds { identical(result.goal, goal) }

  factor = F64(goal.batch) / F64(goal.mothers.served)
  var factors = Factors {
    water: factor,
    ingredients: List.filled(goal.original.ingredients.size, factor),
  }

  var steps = timeline.draft(goal, factors, pace), best = steps, least_error = F64.infinity()
  var timing = Timing.by_warmth, has_made_too_much = false, best_water = factor
  for round in 0..max_rounds {
    // Every round is a draft, which has all of Mother's steps.
    invariant outline(steps) == outline(goal.original.steps)

    // So whichever one wins has them too.
    invariant outline(best) == outline(goal.original.steps)

    trial = Recipe { ingredients: copy goal.original.ingredients, steps: copy steps }
    run = simulation.cook(goal.kitchen, trial)
    error = worst_error(goal, run)

    // Until a round passes, keep the latest that made too much, since that's the reason to give.
    is_too_much = batch_error(goal, run) > tolerance
    has_made_too_much = has_made_too_much or is_too_much
    is_better = if has_made_too_much and min(error, least_error) > tolerance {
      is_too_much
    } else {
      error < least_error
    }

    if is_better {
      best = copy steps
      best_water = factors.water
      least_error = error
    }

    is_stuck = round >= first_stuck_round and least_error > tolerance and not is_too_much
    if is_stuck {
      if reweighed(goal, steps) is some(found) { return plan.approve(goal, found, factors.water) }
      if reweighed(goal, best) is some(found) { return plan.approve(goal, found, best_water) }
    }

    if round == first_careful_round { timing = Timing.of_draft(steps) }

    weight = if round < first_careful_round { 1.0 } else { 0.3 }
    tried = copy factors.ingredients
    factors = adjusted(goal, factors, steps, run, weight)
    next = timeline.draft(goal, factors, pace, timing) catch hazard {
      if least_error <= tolerance { break }
      if not is_too_much { fail hazard }

      // Those amounts were to flavor a surplus, so leave out the water and taste it again first.
      factors.ingredients = tried
      timeline.draft(goal, factors, pace, timing)
    }

    // While the pot's size is what limits the water, a round can cut its scale and change nothing.
    if next == steps and error <= tolerance / 2.0 and not goal.has_surplus(run.served) { break }
    steps = next
  }

  plan.approve(goal, best, best_water)
}

// Adjusts only the ingredients of these steps, if that makes them pass.
fn reweighed(goal: Goal, steps: [Step]) -> List<Step>? {
  proved require is_in_order(steps)
  claim if result is some(found) { outline(found) == outline(steps) and is_in_order(found) }

  var trial = Recipe { ingredients: copy goal.original.ingredients, steps: copy steps }
  for _ in 0..max_reweighings {
    run = simulation.cook(goal.kitchen, trial) catch _ { return none }
    if worst_error(goal, run) <= tolerance { return take trial.steps }
    next = trial.steps.map(step => reweighed_step(step, goal, run))
    proof recipe.same_outline(next, trial.steps)
    trial.steps = next
  }

  none
}

fn reweighed_step(step: Step, goal: Goal, run: Run) -> Step {
  claim result.minute == step.minute and result.action.gist() == step.action.gist()

  :add(at, amount) = step.action else return step
  flavor = run.taste.flavors[at]
  wanted = goal.mothers.taste.flavors[at]
  if flavor == 0.0 or wanted == 0.0 { return step }
  Step { ..step, action: :add(at, measure.nearest(F64(amount) * wanted / flavor)) }
}

fn batch_error(goal: Goal, run: Run) -> F64 { (F64(run.served) / F64(goal.batch) - 1.0).abs() }

// The largest share by which the batch or an ingredient's strength is off.
pub fn worst_error(goal: Goal, run: Run) -> F64 {
  var worst = batch_error(goal, run)
  for at, wanted in goal.mothers.taste.flavors {
    if wanted > 0.0 {
      worst = max(worst, (run.taste.flavors[at] / wanted - 1.0).abs())
    }
  }

  worst
}

fn adjusted(goal: Goal, take factors: Factors, steps: [Step], run: Run, weight: F64) -> Factors {
  // A short batch is made up by the last top-up, but a surplus has to be left out from the start.
  if goal.has_surplus(run.served) { factors.water *= F64(goal.batch) / F64(run.served) }

  for at, flavor in run.taste.flavors {
    wanted = goal.mothers.taste.flavors[at]
    if flavor == 0.0 or wanted == 0.0 { continue }  // It was drained away, or never steeped.

    // Starting from the rounded amounts keeps their errors from building up.
    used = F64(total_added(steps, at)) / F64(total_added(goal.original.steps, at))
    needed = used * wanted / flavor
    factors.ingredients[at] += weight * (needed - factors.ingredients[at])
  }

  factors
}

// Tries batches from a full pot down to a hundredth of it, for the nearest one that has a plan.
pub fn nearest_batch(goal: Goal) -> Amount? {
  claim if result is some(batch) { adapt(Goal { ..goal, batch }) succeeds }

  full = F64(goal.kitchen.fill_limit())
  batches = List.filled_by(90, count => measure.nearest(full * F64(0.95).powi(count)))
  for batch in batches.sorted_by(each => (each - goal.batch).abs()) {
    _ = adapt(Goal { ..goal, batch }) catch _ { continue }
    return batch
  }

  none
}
