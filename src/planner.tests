import ./batches { nearest_plan }
import ./kitchen { Kitchen }
import ./notes/notes
import ./plan { Miss }
import ./recipe { Amount }
import ./samples { liter, milliliter, pho_goal }
import ./weighing { KitchenScale }

test "every batch that suits the small pot gets a plan" {
  batch = each(24..=49) * 100 * milliliter
  expect (adapt(pho_goal(batch)).run.served - batch).abs() * 50 <= batch
}

test "in Mother's own pot, her own batch is her own recipe" {
  goal = pho_goal(liter)
  found =
    adapt(Goal { ..goal, kitchen: notes.read(samples.pho()).mothers, batch: goal.mothers.served })
  expect found.recipe == goal.original
}

test "a pot that loses less water than hers starts with less" {
  // Her 8 l boil down to 4.16 l, and this pot loses only 0.6 l in that time.
  var goal = samples.goal_for(
    [(0, :pour(:boiling, 8 * liter)), (0, :heat(:high)), (120, :serve)],
    4_160 * milliliter,
  )
  var pot = samples.small_pot()
  pot.test.water_left = 1_950 * milliliter
  goal.kitchen = Kitchen(pot, goal.kitchen.rates)
  found = adapt(goal)
  expect found.recipe.steps[0].action is :pour(_, 4_000_000..=4_800_000)
  expect (found.run.served - goal.batch).abs() * 100 <= goal.batch
}

test "too large or too small a batch is refused, and the nearest that works is found" {
  expect adapt(pho_goal(6 * liter)) fails Hazard { .. }
  expect adapt(pho_goal(5 * liter)) fails Miss.top_ups
  expect adapt(pho_goal(liter)) fails Miss.batch(_, false)
  expect nearest_plan(pho_goal(6 * liter))?.goal.batch == 4_900 * milliliter
  expect nearest_plan(pho_goal(liter))?.goal.batch is some(1_800_000..=2_400_000)
}

test "a broth that Mother boiled far down has a plan in a pot that loses little" {
  // Her 12 l boil down to about 1.8 l, so the first try is far too much, and far too thin.
  var goal = samples.goal_for(
    [
      (0, :pour(:boiling, 12 * liter)),
      (0, :add(samples.anise, 3 * samples.kilogram)),
      (0, :heat(:high)),
      (330, :strain),
      (330, :serve),
    ],
    each(500, 1_000) * milliliter,
  )
  var pot = samples.small_pot()
  pot.test.water_left = 1_995 * milliliter
  goal.kitchen = Kitchen(pot, goal.kitchen.rates)
  expect (adapt(goal).run.served - goal.batch).abs() * 50 <= goal.batch
}

fn boneless_goal(batch: Amount) -> Goal {
  samples.goal_for(
    [
      (0, :pour(:boiling, 8 * liter)),
      (0, :add(samples.anise, 20 * samples.gram)),
      (0, :heat(:high)),
      (90, :serve),
    ],
    batch,
  )
}

// A centimeter in the small pot is 314 ml.
test "a broth with no bones isn't boiled down to the bottom of the pot" {
  (batch, drift) = each((400 * milliliter, 150), (liter, 1_000))
  var goal = boneless_goal(batch)
  goal.kitchen.rates.drift_per_mille = drift
  expect adapt(goal).run.after_minutes.all(reading => reading.broth >= 314 * milliliter)
}

test "a batch that would barely wet the pot is refused" {
  expect adapt(boneless_goal(100 * milliliter)) fails Miss.batch(_, false)
  expect nearest_plan(boneless_goal(100 * milliliter))?.goal.batch is some(300_000..=350_000)
}

// No claim limits such an amount, since any amount gives the same taste.
test "what gives Mother's broth no flavor is scaled with the batch" {
  goal = samples.goal_for(
    [
      (0, :pour(:cold, 8 * liter)),
      (0, :add(samples.salt, 40 * samples.gram)),
      (10, :drain),
      (10, :pour(:boiling, 8 * liter)),
      (20, :add(samples.anise, 20 * samples.gram)),
      (20, :serve),
    ],
    2 * liter,
  )
  steps = adapt(goal).recipe.steps
  expect total_added(steps, samples.salt) == 10 * samples.gram
  expect total_added(steps, samples.anise) == 5 * samples.gram
}

// A rolling boil of bones, in which Mother does this every three minutes for an hour.
fn busy_goal(action: recipe.Action, batch: Amount) -> Goal {
  var steps: List<(Size, recipe.Action)> = [
    (0, :add(samples.bones, 4 * samples.kilogram)),
    (0, :pour(:boiling, 8 * liter)),
    (0, :heat(:high)),
  ]
  for minute in 15..75 by 3 { steps.push((minute, action)) }
  steps.append([(75, :strain), (75, :pour(:boiling, 12 * liter)), (75, :serve)])
  samples.goal_for(steps, batch)
}

test "a top-up lasts past Mother's next steps, if one for each would be too many" {
  action = each(recipe.Action.skim(40 * milliliter), recipe.Action.add(samples.salt, samples.gram))
  goal = busy_goal(action, 3 * liter)
  expect find_amounts(goal, :as_asked) fails Miss.top_ups
  expect adapt(goal) succeeds
}

test "a skim takes Mother's share of the broth, though the top-up before it has grown" {
  goal = busy_goal(:skim(40 * milliliter), 3 * liter)
  found = adapt(goal)
  mine = skimmed_shares(found.recipe, found.run)
  for at, hers in skimmed_shares(goal.original, goal.mothers) {
    expect 0.96 * hers <= mine[at] <= 1.001 * hers  // It's rounded down to a mark.
  }
}

fn skimmed_shares(cooked: Recipe, run: Run) -> List<F64> {
  var shares = List<F64>()
  for at, step in cooked.steps {
    :skim(amount) = step.action else continue
    shares.push(F64(amount) / F64(amount + run.after_steps[at].broth))
  }

  shares
}

test "top-ups for drift give way to those that a short, hard boil needs" {
  var goal = samples.goal_for(
    [
      (0, :add(samples.bones, 10 * samples.kilogram)),
      (0, :pour(:boiling, 14 * liter)),
      (0, :heat(:simmer)),
      (600, :heat(:high)),
      (630, :strain),
      (630, :serve),
    ],
    3_360 * milliliter,
  )
  goal.kitchen.rates.drift_per_mille = 10
  expect find_amounts(goal, :spaced) fails Miss.top_ups
  expect adapt(goal) succeeds
}

// A quarter of Mother's cold broth, with these steps after her water, to be weighed on this scale.
fn weighed_goal(steps: [(Size, recipe.Action)], kitchen_scale: KitchenScale) -> Goal {
  first: List<(Size, recipe.Action)> = [(0, :pour(:cold, 12 * liter))]
  Goal { ..samples.goal_for(first + steps + [(10, :serve)], 3 * liter), kitchen_scale }
}

fn salted(grams: Amount) -> (Size, recipe.Action) { (0, :add(samples.salt, grams * samples.gram)) }

test "a plan's taste comes from its rounded weights" {
  found = adapt(weighed_goal([salted(82)], :ones))
  expect total_added(found.recipe.steps, samples.salt) == 21 * samples.gram
  expect found.run.taste.salt == 21_000_000.0 / F64(found.run.served)
}

test "a plan that rounding leaves over 5% off is refused, and a batch for that scale is found" {
  goal = weighed_goal([salted(each(64, 96))], :tens)
  expect adapt(goal) fails RoundingFault.miss(:salt)
  found = nearest_plan(goal) else panic("some batch takes 20 g")
  expect total_added(found.recipe.steps, samples.salt) == 20 * samples.gram
}

test "a lot that would round to nothing is one step, if the taste allows" {
  steps = adapt(weighed_goal([salted(1), salted(160)], :ones)).recipe.steps
  expect steps[1].action == :add(samples.salt, samples.gram)

  too_little = weighed_goal([salted(6)], :tens)
  expect adapt(too_little) fails RoundingFault.miss(:salt)
  expect nearest_plan(too_little) is none
}

test "a plan that rounding would overflow is refused" {
  // The pot takes 5,654.7 ml, and 5.6 l of water leave room for 54 g of anise but not for 55 g.
  var goal = weighed_goal([(10, :add(samples.anise, 116 * samples.gram))], :twos)
  goal.batch = 5_600 * milliliter
  expect total_added(adapt(goal).recipe.steps, samples.anise) == 54 * samples.gram
  goal.kitchen_scale = :fives
  expect adapt(goal) fails RoundingFault.hazard(Hazard { danger: :overflows(_, _), .. })
}
