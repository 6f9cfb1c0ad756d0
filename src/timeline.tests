import ./samples { anise, bones, goal_for, gram, kilogram, liter, milliliter }
import ./stockpot { Hazard }

fn at_a_quarter(steps: [(Size, Action)], batch: Amount) -> List<Step> {
  draft(goal_for(steps, batch), Factors { water: 0.25, ingredients: List.filled(4, 0.25) })
}

test "water that boils away is put back, and the batch is made up at the end" {
  // At a quarter of the size, her simmer loses 2 ml a minute, and this pot's loses 8 ml.
  steps = at_a_quarter(
    [(0, :pour(:boiling, 8 * liter)), (0, :heat(:simmer)), (60, :serve)],
    1_880 * milliliter,
  )
  expect steps
    == samples.recipe_of([
      (0, :pour(:boiling, 2 * liter)),
      (0, :heat(:simmer)),
      (50, :top_up(:boiling, 300 * milliliter)),
      (60, :top_up(:boiling, 60 * milliliter)),
      (60, :serve),
    ]).steps
}

test "a quicker boil brings the later steps forward, and keeps the simmer's length" {
  // Her 8 l boil in the 32nd minute, and these 2 l in the 8th. Before a short simmer, that would
  // lose too much of the steeping, so it boils a little longer.
  (simmering, turned_down) = each((120, 11), (20, 15))
  steps = at_a_quarter(
    [
      (0, :pour(:cold, 8 * liter)),
      (0, :heat(:high)),
      (35, :heat(:simmer)),
      (35 + simmering, :serve),
    ],
    1_900 * milliliter,
  )
  expect steps[2] == Step { minute: turned_down, action: :heat(:simmer) }
  expect steps.last() == Step { minute: turned_down + simmering, action: :serve }
}

test "water is held back to leave room for what's still to go in" {
  steps = at_a_quarter(
    [
      (0, :pour(:boiling, 22 * liter)),
      (0, :heat(:high)),
      (120, :add(anise, 4 * kilogram)),
      (120, :serve),
    ],
    4 * liter,
  )
  expect steps[0].action == :pour(:boiling, 4_600 * milliliter)
}

test "bones get the water that covers them, even if that's more than the factor gives" {
  steps = at_a_quarter(
    [(0, :add(bones, 400 * gram)), (0, :pour(:cold, 7_300 * milliliter)), (10, :serve)],
    1_850 * milliliter,
  )
  expect steps[1].action == :pour(:cold, 1_850 * milliliter)
}

test "a top-up comes early if the bones would show" {
  // It takes 1.5 l to cover the bones, and the pot is never topped up for drift alone.
  var goal = goal_for(
    [
      (0, :add(bones, 2 * kilogram)),
      (0, :pour(:boiling, 8 * liter)),
      (0, :heat(:simmer)),
      (180, :serve),
    ],
    1_700 * milliliter,
  )
  goal.kitchen.rates.drift_per_mille = 1_000
  steps = draft(goal, Factors { water: 0.25, ingredients: List.filled(4, 0.25) })
  run = simulation.cook(goal.kitchen, Recipe { ..goal.original, steps })
  expect run.after_minutes.map(reading => reading.broth - reading.broth_to_cover_bones).min()
    is some(0..=8_000)
}

test "a batch that the pot can't hold overflows" {
  expect at_a_quarter([(0, :pour(:cold, 20 * liter)), (5, :serve)], 6 * liter) fails Hazard {
    minute: 5,
    danger: :overflows(_, _),
  }
}

fn top_up_waters(steps: [Step]) -> List<Water> {
  steps.filter_map(step => if step.action is :top_up(water, _) { water } else { none })
}

test "a top-up is cold only if the flame is off and Mother's pot is cool" {
  (hers, flame, mine) = each(
    (Water.cold, heat.Flame.off, Water.cold),
    (Water.cold, heat.Flame.simmer, Water.boiling),
    (Water.boiling, heat.Flame.off, Water.boiling),
  )

  // A fifth of her water is too little for these bones, and for this batch.
  goal = goal_for(
    [(0, :pour(hers, 6 * liter)), (0, :add(bones, 2 * kilogram)), (0, :heat(flame)), (5, :serve)],
    3 * liter,
  )
  steps = draft(goal, Factors { water: 0.2, ingredients: List.filled(4, 0.25) })
  expect top_up_waters(steps) == [mine, mine]
}

test "off the flame, a top-up is cold just when her pot is nearer the room than the boil" {
  var goal =
    goal_for([(0, :pour(:cold, 6 * liter)), (0, :add(bones, 2 * kilogram)), (5, :serve)], 3 * liter)
  room = each(0, 20, 35, 60)
  goal.kitchen.stove.room_celsius = F64(room)
  for hers in room..=100 {
    for edit reading in goal.mothers.after_minutes { reading.celsius = F64(hers) }
    for edit reading in goal.mothers.after_steps { reading.celsius = F64(hers) }
    steps = draft(goal, Factors { water: 0.2, ingredients: List.filled(4, 0.25) })
    mine: Water = if hers - room < 100 - hers { :cold } else { :boiling }
    expect top_up_waters(steps) == [mine, mine]
  }
}

const quarter = Factors { water: 0.25, ingredients: List.filled(4, 0.25) }

test "a draft keeps the times of an earlier one, however much water it has to warm" {
  goal = goal_for(
    [(0, :pour(:cold, 8 * liter)), (0, :heat(:high)), (50, :heat(:simmer)), (170, :serve)],
    1_600 * milliliter,
  )
  earlier = draft(goal, quarter)
  timing = Timing.of_draft(earlier)
  expect draft(goal, quarter, timing: timing) == earlier

  other = Factors { ..quarter, water: each(0.15, 0.4) }
  expect Timing.of_draft(draft(goal, other)) != timing
  expect Timing.of_draft(draft(goal, other, timing: timing)) == timing
}

// How far the draft at a quarter has got, after the steps of this minute.
fn progress_at(goal: Goal, minute: Size) -> Progress {
  steps = draft(goal, quarter)
  done = steps.count(step => step.minute <= minute)
  Progress(goal, steps[..done], minute, steps[done..])
}

test "a pot that's just as planned is redrafted as it was, from any minute" {
  goal = goal_for(
    [
      (0, :add(bones, 3 * kilogram)),
      (0, :pour(:cold, 10 * liter)),
      (0, :heat(:high)),
      (72, :skim(300 * milliliter)),
      (72, :heat(:simmer)),
      (100, :pour(:cold, liter)),
      (130, :add(anise, 20 * gram)),
      (190, :strain),
      (193, :serve),
    ],
    2_200 * milliliter,
  )
  steps = draft(goal, quarter)
  expect top_up_waters(steps).size > 2
  for minute in 0..steps[steps.size - 1].minute {
    expect redraft(goal, progress_at(goal, minute), Terms { water_factor: 0.25 })
      == steps.filter(step => step.minute > minute)
  }
}

test "a redraft keeps room for the amounts that were weighed" {
  goal = goal_for(
    [
      (0, :pour(:cold, 16 * liter)),
      (10, :pour(:cold, 4 * liter)),
      (20, :add(anise, kilogram)),
      (20, :serve),
    ],
    4_400 * milliliter,
  )
  var progress = progress_at(goal, 5)
  progress.remaining[1].action = :add(anise, 1_250 * gram)
  expect redraft(goal, progress, Terms { water_factor: 0.25 }).map(step => step.action)
    == [:pour(:cold, 400 * milliliter), :add(anise, 1_250 * gram), :serve]
}

test "a top-up for drift waits ten minutes after one that was made before the check" {
  goal = goal_for([(0, :pour(:boiling, 8 * liter)), (0, :heat(:simmer)), (90, :serve)], 2 * liter)
  var progress = progress_at(goal, 55)
  expect progress.topped_up_at == 50
  progress.pot.apply(:check(40))
  expect redraft(goal, progress, Terms { water_factor: 0.25 })[0].minute == 55
  expect redraft(goal, progress, Terms { water_factor: 0.25, pace: :spaced })[0].minute == 60
}
