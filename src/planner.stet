// Finds the amounts, as a cook would: make the broth, taste it, adjust, and make it again.
import ./kitchen { Pot }
import ./measure
import ./plan { Plan }
import ./recipe { Amount, Recipe, Step, outline, total_added }
import ./simulation { Run }
import ./timeline { Goal, Scales }

// The amounts usually settle in a few rounds, but rounding can leave one swinging between two
// marks.
const max_rounds = 30

// Mother's batch, scaled by the sizes of the two pots.
pub fn usual_batch(mothers_batch: Int, mothers_pot: Pot, my_pot: Pot) -> Amount {
  measure.nearest(F64(mothers_batch) * F64(my_pot.capacity()) / F64(mothers_pot.capacity()))
}

// Fails with a hazard or a miss if it finds no plan.
pub fn adapt(goal: Goal) -> Plan {
  claim if succeeds { identical(result.goal, goal) }

  scale = F64(goal.batch) / F64(goal.mothers.served)
  var scales = Scales {
    water: scale,
    ingredients: List.filled(goal.original.ingredients.size, scale),
  }

  var steps = timeline.draft(goal, scales)
  for _ in 0..max_rounds {
    invariant outline(steps) == outline(goal.original.steps)

    run = simulation.cook(goal.kitchen, Recipe {
      ingredients: copy goal.original.ingredients,
      steps: copy steps,
    })

    scales = adjusted(goal, scales, steps, run)
    next = timeline.draft(goal, scales)

    // While the pot's size is what limits the water, a round can cut its scale and change nothing.
    if next == steps and not has_surplus(goal, run) { break }
    steps = next
  }

  plan.approve(goal, steps)
}

fn has_surplus(goal: Goal, run: Run) -> Bool { run.served * 100 > goal.batch * 101 }

fn adjusted(goal: Goal, take scales: Scales, steps: [Step], run: Run) -> Scales {
  // A short batch is made up by the last top-up, but a surplus has to be left out from the start.
  surplus = F64(run.served) / F64(goal.batch)
  if has_surplus(goal, run) { scales.water /= surplus }

  // A surplus that's too large to be approved has to go anyway, so it isn't seasoned for.
  dilution = max(surplus / (1.0 + F64(plan.tolerance_percent) / 100.0), 1.0)
  for at, flavor in run.taste.flavors {
    wanted = goal.mothers.taste.flavors[at]
    if flavor == 0.0 or wanted == 0.0 { continue }  // It was drained away, or never steeped.

    // Starting from the rounded amounts keeps their errors from building up.
    used = F64(total_added(steps, at)) / F64(total_added(goal.original.steps, at))
    scales.ingredients[at] = used * wanted / (flavor * dilution)
  }

  scales
}

// Tries batches from a full pot down to a hundredth of it, for the nearest one that has a plan.
pub fn nearest_batch(goal: Goal) -> Amount? {
  full = F64(goal.kitchen.fill_limit())
  batches = List.filled_by(90, count => measure.nearest(full * F64(0.95).powi(count)))
  for batch in batches.sorted_by(each => (each - goal.batch).abs()) {
    _ = adapt(Goal { ..goal, batch }) catch _ { continue }
    return batch
  }

  none
}
