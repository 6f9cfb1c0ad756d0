// Finds the amounts, as a cook would: make the broth, taste it, adjust, and make it again.
import ./goal { Goal }
import ./measure
import ./pace { Pace, at_quickest_pace }
import ./plan { Miss, Plan }
import ./recipe { Recipe, Step, is_in_order, outline, total_added }
import ./simulation { Run }
import ./stockpot { Hazard }
import ./timeline { Factors, Timing }

pub const tolerance = F64(plan.tolerance_percent) / 100.0

// The amounts usually settle in a few rounds. If they never do, the best round is used.
pub const max_rounds = 30

// A few grams can move a step by a minute, or the water by a mark, and that can change the taste by
// more than those grams did. So if the amounts haven't settled by this round, the times stop
// moving, and each round makes only a share of its adjustment.
const first_careful_round = 8
const careful_share = 0.3

// A top-up that comes and goes from one round to the next can still keep the amounts from settling.
// So if nothing has passed by this round, the latest and the best are also reweighed.
const first_stuck_round = 26
const max_reweighings = 5

// Why a plan that was good isn't, once its weights are rounded for the kitchen scale.
pub type RoundingFault = hazard(Hazard) | miss(Miss)

// Fails with a hazard or a miss if it finds no plan, or else with a rounding fault.
pub fn adapt(goal: Goal) -> Plan {
  claim if succeeds { identical(result.goal, goal) }

  // With a scale, it's the plan that I'd get without one, with just its weights rounded.
  claim if succeeds and goal.kitchen_scale is some(mine) {
    mine.is_rounding(search(Goal { ..goal, kitchen_scale: none }).recipe, result.recipe.steps)
  }

  kitchen_scale = goal.kitchen_scale else return search(goal)
  exact = search(Goal { ..goal, kitchen_scale: none })
  plan.approve(goal, kitchen_scale.rounded(exact.recipe), exact.water_factor) catch fault {
    fail match fault {
      Hazard(hazard) => RoundingFault.hazard(hazard)
      Miss(miss) => RoundingFault.miss(miss)
    }
  }
}

fn search(goal: Goal) -> Plan {
  proved require goal.kitchen_scale is none
  claim if succeeds { identical(result.goal, goal) }

  at_quickest_pace(pace => find_amounts(goal, pace))
}

spec fn is_draft_for(goal: Goal, steps: [Step]) -> Bool {
  outline(steps) == outline(goal.original.steps) and is_in_order(steps)
}

// A draft, and what it was made from.
data Guess { factors: Factors, pace: Pace, timing: Timing, steps: List<Step> }

fn Guess.new(goal: Goal, take factors: Factors, pace: Pace, take timing: Timing) -> Guess {
  claim if succeeds { is_draft_for(goal, result.steps) }

  steps = timeline.draft(goal, factors, pace, timing)
  Guess { factors, pace, timing, steps }
}

// How a guess turned out. The defaults are for one that hasn't been cooked yet.
data Round { guess: Guess, error: F64 = F64.infinity(), is_too_much: Bool = false }

fn Round.passes(self) -> Bool { @error <= tolerance }

// Until a round passes, the best is the latest that made too much, since that's the reason to give.
fn Round.replaces(self, best: Round) -> Bool {
  has_passed = @passes() or best.passes()
  if not has_passed and (@is_too_much or best.is_too_much) { return @is_too_much }
  @error < best.error
}

fn find_amounts(goal: Goal, pace: Pace) -> Plan {
  proved require goal.kitchen_scale is none
  claim if succeeds { identical(result.goal, goal) }

  var guess = Guess(goal, in_proportion(goal), pace, :by_warmth), best = Round { guess }
  for round in 0..max_rounds {
    // Every guess has all of Mother's steps, so whichever one wins has them too.
    invariant is_draft_for(goal, guess.steps) and is_draft_for(goal, best.guess.steps)

    trial = Recipe { ingredients: copy goal.original.ingredients, steps: copy guess.steps }
    run = simulation.cook(goal.kitchen, trial)
    latest = Round {
      guess: copy guess,
      error: worst_error(goal, run),
      is_too_much: makes_too_much(goal, run),
    }

    may_reweigh = round >= first_stuck_round and not latest.is_too_much
    if latest.replaces(best) { best = latest }

    if may_reweigh and not best.passes() {
      if guess.reweighed_plan(goal) is some(found) { return found }
      if best.guess.reweighed_plan(goal) is some(found) { return found }
    }

    guess = guess.revised(goal, run, round, has_passed: best.passes()) else break
  }

  plan.approve(goal, best.guess.steps, best.guess.factors.water)
}

fn in_proportion(goal: Goal) -> Factors {
  share = F64(goal.batch) / F64(goal.mothers.served)
  Factors { water: share, ingredients: List.filled(goal.original.ingredients.size, share) }
}

// The guess to try after this round's run. It's none if the amounts have settled, or if it meets a
// hazard when a round has passed already.
fn Guess.revised(self, goal: Goal, run: Run, round: Int, has_passed: Bool) -> Guess? {
  claim if succeeds and result is some(found) { is_draft_for(goal, found.steps) }

  timing = if round == first_careful_round { Timing.of_draft(@steps) } else { @timing }
  share = if round < first_careful_round { 1.0 } else { careful_share }
  water = @adjusted_water(goal, run)
  factors = Factors { water, ingredients: @adjusted_ingredients(goal, run, share) }
  next = Guess(goal, factors, @pace, copy timing) catch hazard {
    if has_passed { return none }
    if not makes_too_much(goal, run) { fail hazard }

    // Those amounts were to flavor a surplus, so leave out the water and taste it again first.
    Guess(goal, Factors { ..copy @factors, water }, @pace, copy timing)
  }

  // While the pot's size is what limits the water, a round can cut its factor and change nothing.
  is_near = worst_error(goal, run) <= tolerance / 2.0 and not goal.has_surplus(run.served)
  if next.steps == @steps and is_near { none } else { next }
}

// A short batch is made up by the last top-up, but a surplus has to be left out from the start.
fn Guess.adjusted_water(self, goal: Goal, run: Run) -> F64 {
  if not goal.has_surplus(run.served) { return @factors.water }
  @factors.water * (F64(goal.batch) / F64(run.served))
}

// Moves each factor this share of the way to the one that would match Mother's taste.
fn Guess.adjusted_ingredients(self, goal: Goal, run: Run, share: F64) -> List<F64> {
  var factors = copy @factors.ingredients
  for at, flavor in run.taste.flavors {
    wanted = goal.mothers.taste.flavors[at]
    if flavor == 0.0 or wanted == 0.0 { continue }  // It was drained away, or never steeped.

    // Starting from the rounded amounts keeps their errors from building up.
    used = F64(total_added(@steps, at)) / F64(total_added(goal.original.steps, at))
    needed = used * wanted / flavor
    factors[at] += share * (needed - factors[at])
  }

  factors
}

fn Guess.reweighed_plan(self, goal: Goal) -> Plan? {
  proved require goal.kitchen_scale is none and is_draft_for(goal, @steps)
  claim if succeeds and result is some(found) { identical(found.goal, goal) }

  plan.approve(goal, try reweighed(goal, @steps), @factors.water)
}

// Adjusts only the ingredients of these steps, if that makes them pass.
fn reweighed(goal: Goal, steps: [Step]) -> List<Step>? {
  proved require is_in_order(steps)
  claim if result is some(found) { outline(found) == outline(steps) and is_in_order(found) }

  var trial = Recipe { ingredients: copy goal.original.ingredients, steps: copy steps }
  for _ in 0..max_reweighings {
    run = simulation.cook(goal.kitchen, trial) catch _ { return none }
    if worst_error(goal, run) <= tolerance { return take trial.steps }
    next = trial.steps.map(step => reweighed_step(step, goal, run))
    proof recipe.same_outline(next, trial.steps)
    trial.steps = next
  }

  none
}

fn reweighed_step(step: Step, goal: Goal, run: Run) -> Step {
  claim result.minute == step.minute and result.action.gist() == step.action.gist()

  :add(at, amount) = step.action else return step
  flavor = run.taste.flavors[at]
  wanted = goal.mothers.taste.flavors[at]
  if flavor == 0.0 or wanted == 0.0 { return step }
  Step { ..step, action: :add(at, measure.nearest(F64(amount) * wanted / flavor)) }
}

fn batch_error(goal: Goal, run: Run) -> F64 { (F64(run.served) / F64(goal.batch) - 1.0).abs() }

// The last top-up makes up a batch that's short, so one that's this far off is too large.
fn makes_too_much(goal: Goal, run: Run) -> Bool { batch_error(goal, run) > tolerance }

// The largest share by which the batch or an ingredient's strength is off.
pub fn worst_error(goal: Goal, run: Run) -> F64 {
  var worst = batch_error(goal, run)
  for at, wanted in goal.mothers.taste.flavors {
    if wanted > 0.0 {
      worst = max(worst, (run.taste.flavors[at] / wanted - 1.0).abs())
    }
  }

  worst
}
