// Chooses the batch to plan, or else one to advise.
import ./goal { Goal }
import ./kitchen { Pot }
import ./measure
import ./plan { Miss, Plan }
import ./planner { RoundingFault }
import ./recipe { Amount }
import ./stockpot { Hazard }

// Mother's batch, scaled by the sizes of the two pots.
pub fn usual_batch(mothers_batch: Int, mothers_pot: Pot, my_pot: Pot) -> Amount {
  measure.nearest(F64(mothers_batch) * F64(my_pot.capacity()) / F64(mothers_pot.capacity()))
}

// Why a plan is for the batch that it's for.
pub type Choice = asked_for | usual | in_place_of(usual: Amount)

pub data Chosen { plan: Plan, choice: Choice }

pub type Reason = hazard(Hazard) | miss(Miss) | rounding(RoundingFault)

// Why a batch has no plan, and the nearest that was found to have one.
pub data Refusal { reason: Reason, advised: Amount? }

// A batch that the cook didn't ask for gives way to the nearest that has a plan.
// Fails with a refusal.
pub fn choose(goal: Goal, is_asked_for: Bool) -> Chosen {
  claim if succeeds {
    identical(result.plan.goal, Goal { ..goal, batch: result.plan.goal.batch })
  }

  claim if succeeds and is_asked_for { result.plan.goal.batch == goal.batch }
  claim if fails Refusal { advised: some(batch), .. } {
    planner.adapt(Goal { ..goal, batch }) succeeds
  }

  adapted = planner.adapt(goal) catch fault {
    nearest = nearest_plan(goal)
    if not is_asked_for and nearest is some(other) {
      return Chosen { plan: other, choice: :in_place_of(goal.batch) }
    }

    reason: Reason = match fault {
      Hazard(hazard) => :hazard(hazard)
      Miss(miss) => :miss(miss)
      RoundingFault(rounding) => :rounding(rounding)
    }

    fail Refusal { reason, advised: nearest?.goal.batch }
  }

  Chosen { plan: adapted, choice: if is_asked_for { :asked_for } else { :usual } }
}

// Tries batches from a full pot down to a hundredth of it, for the nearest one that has a plan.
pub fn nearest_plan(goal: Goal) -> Plan? {
  claim if result is some(found) {
    identical(found.goal, Goal { ..goal, batch: found.goal.batch })
  }

  // So a cook who asks for that batch gets a plan.
  claim if result is some(found) {
    planner.adapt(Goal { ..goal, batch: found.goal.batch }) succeeds
  }

  full = F64(goal.kitchen.fill_limit())
  sizes = List.filled_by(90, count => measure.nearest(full * F64(0.95).powi(count)))
  for batch in sizes.sorted_by(each => (each - goal.batch).abs()) {
    return planner.adapt(Goal { ..goal, batch }) catch _ { continue }
  }

  none
}
