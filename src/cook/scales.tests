// The cook rounds plans for her kitchen scale, and compares hers with the program's.
import /src/main { Batch, answer }
import /src/printout { advised_batch, rows_of }
import /src/weighing { KitchenScale }
import ./checks { follow_checks }
import ./judging { cook_and_taste }
import ./model
import ./trials { Trial }

// The report's timed lines, without their readings.
fn instructions(printed: Str) -> List<Text> {
  rows_of(printed).map(row => {
    words = row.text.words().list()
    words[..words.size - 4].join(" ")
  })
}

// Whether she finds the pot or the taste at a limit or past it, allowing for her own error.
fn is_spoiled(trial: Trial, hers: model.Cook, batch: Batch, steps: Str) -> Bool {
  mine = model.follow(trial.my_pot(), trial.rates, trial.pantry(), steps)
  dilution = mine.liquid / hers.liquid
  var tastes: List<(F64, F64)> = [(mine.salt, hers.salt)]
  for at, portion in hers.portions { tastes.push((mine.portions[at].flavor, portion.flavor)) }

  tastes.any(((my, her)) => not (0.955 * her <= my / dilution <= 1.045 * her))
    or not (0.955 < mine.liquid * 1_000_000.0 / F64(batch.volume) < 1.045)
    or mine.least_cm_below_rim < F64(trial.rates.headroom) + 0.1
    or min(mine.least_cm_over_bones, mine.least_cm_over_meat) < F64(trial.rates.cover) + 0.1
    or mine.least_boiling_water / trial.my_pot().liters_per_cm() < F64(trial.rates.cover) + 0.1
}

// She rounds the usual plan herself. That has to be the plan for her scale, unless it would spoil
// the broth. Returns whether there was one.
fn follow_with_scale(trial: Trial, step: trials.ScaleStep) -> Bool {
  batch = Batch { volume: trial.deciliters * 100_000 }
  exact = answer(trial.notes(), batch) catch _ { return false }
  by_hand = instructions(exact).map(line => model.weighed_on(line, step.grams))
  hers = model.follow(trial.her_pot(), trial.rates, trial.pantry(), trial.steps())

  kitchen_scale = KitchenScale.read("{step.grams}g")
  printed = answer(trial.notes(), batch, kitchen_scale: kitchen_scale) catch refusal {
    expect refusal.trouble is :refused and refusal.message.contains("rounded for your scale")
    expect is_spoiled(trial, hers, batch, by_hand.join("\n"))
    if not refusal.message.contains("No batch") {
      advised = advised_batch(refusal.message)
      _ = cook_and_taste(
        trial,
        hers,
        advised,
        answer(trial.notes(), advised, kitchen_scale: kitchen_scale),
      )
    }

    return false
  }

  // Weights are whole milligrams, so this only writes the printed ones her own way.
  expect instructions(printed).map(line => model.weighed_on(line, 0.001)) == by_hand
  _ = cook_and_taste(trial, hers, batch, printed)
  true
}

test "a cook with a scale gets the plan that she'd round herself, unless that would spoil it" (
  trial: Trial,
  step: trials.ScaleStep,
  surprises: trials.Surprises,
) {
  for tried in [trial, trial.plain()] {
    if follow_with_scale(tried, step) {
      _ = follow_checks(tried, surprises, KitchenScale.read("{step.grams}g"))
    }
  }
}

test "the cook gets a plan for a fine scale, and corrects it, but none for a coarse one" {
  trial = Trial(22, 25, 1_500, 20, 30, [(5, :skim), (15, :salt)])
  expect follow_with_scale(trial, :tenth) and not follow_with_scale(trial, :ten)
  expect follow_checks(trial, [(each(10, 70), each(-30, 5)), (60, -20)], :tenths) == 2
}
