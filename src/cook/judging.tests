// How the cook of model.tests judges a printed plan, or a refusal.
import /src/main { Batch, answer }
import /src/printout { advised_batch, minutes_of, rows_of }
import ./model { Look, Rates }
import ./trials { Trial }

pub fn expect_good_plan(trial: Trial) { expect follow_any_plan(trial) }

// Judges the plan, or else the refusal. Returns whether there was a plan.
pub fn follow_any_plan(trial: Trial) -> Bool {
  steps = trial.steps()
  written = trial.notes()

  hers = model.follow(trial.her_pot(), trial.rates, trial.pantry(), steps)

  // After a refusal she takes the advice.
  var batch = Batch { volume: trial.deciliters * 100_000 }
  printed = answer(written, batch) catch refusal {
    expect refusal.trouble is :refused
    if refusal.message.contains("Mother's own pot") {
      expect (refusal.message.contains("uncovered") and hers.least_cm_over_bones < 0.1)
        or (refusal.message.contains("overflow") and hers.least_cm_below_rim < 0.1)
        or (refusal.message.contains("run dry") and hers.least_boiling_water < 0.05)
      return false
    }

    if trial == trial.plain() or trial.stays_hot(hers) {
      expect not refusal.message.contains("from Mother's")
    }

    if refusal.message.contains("No batch") {
      expect trial != trial.plain()
      expect not (trial.stays_hot(hers) and hers.would_fit_in(trial.my_pot()))
      return false
    }

    batch = advised_batch(refusal.message)
    answer(written, batch)
  }

  expect bare_steps(printed) == bare_steps(steps)

  // She steps by seconds and the program by minutes, which is allowed a millimeter and half a
  // percent.
  expect hers.least_cm_over_bones > -0.1 and hers.least_cm_below_rim > -0.1
  mine = cook_and_taste(trial, hers, batch, printed)
  expect_mothers_waits(mine.looks.filter(look => not look.line.contains("top up")), hers.looks)
  true
}

// Follows the plan, and holds it to the rules that apply whether or not it was corrected.
pub fn cook_and_taste(trial: Trial, hers: model.Cook, batch: Batch, printed: Str) -> model.Cook {
  mine = model.follow(trial.my_pot(), trial.rates, trial.pantry(), printed)
  expect mine.least_cm_below_rim > F64(trial.rates.headroom) - 0.1
  expect mine.least_cm_over_bones > F64(trial.rates.cover) - 0.1
  expect mine.least_cm_over_meat > F64(trial.rates.cover) - 0.1
  expect 0.945 < mine.liquid * 1_000_000.0 / F64(batch.volume) < 1.055
  dilution = mine.liquid / hers.liquid
  expect 0.945 * hers.salt <= mine.salt / dilution <= 1.055 * hers.salt
  for at, portion in hers.portions {
    expect 0.945 * portion.flavor <= mine.portions[at].flavor / dilution <= 1.055 * portion.flavor
  }

  expect_true_readings(mine.looks)
  expect_few_top_ups(printed)
  expect_cold_soak(mine.looks, trial.rates)
  expect_true_warnings(mine, hers, printed)
  mine
}

// The steps on the timed lines, without top-ups, amounts or readings.
fn bare_steps(text: Str) -> List<Text> {
  rows_of(text).map(row => row.text).filter(line => not line.contains("top up")).map(line => {
    line.words()
      .filter(word => not word[0].is_digit() and word is not "l" | "ml" | "g" | "kg" | "C")
      .join(" ")
  })
}

// The readings are printed to three figures and to a degree.
fn expect_true_readings(looks: [Look]) {
  for look in looks {
    (liters, celsius) = look.printed()
    expect (liters - look.liquid).abs() <= 0.006 * look.liquid + 0.002
    expect (celsius - look.celsius).abs() < 0.6
  }
}

// No hour has more than six top-ups, apart from one at serving.
pub fn expect_few_top_ups(printed: Str) {
  served = minutes_of(printed, "serve")[0]
  minutes = minutes_of(printed, "top up").filter(minute => minute < served)
  for start in minutes {
    expect minutes.count(minute => start <= minute < start + 60) <= 6
  }
}

// Mother's pot is cold until she lights the flame, so mine has to be.
fn expect_cold_soak(looks: [Look], rates: Rates) {
  for look in looks {
    if look.line.contains("heat") { break }
    expect (look.celsius - F64(rates.room)).abs() < 0.001
  }
}

// She's warned of just what she used over twice as much of as Mother, for each liter. Her liters
// are allowed a percent, and the ratio is printed to one decimal.
fn expect_true_warnings(mine: model.Cook, hers: model.Cook, printed: Str) {
  for at, portion in hers.portions {
    ratio = (mine.portions[at].used / mine.liquid) / (portion.used / hers.liquid)
    ending = " times Mother's {portion.of.name} per liter."
    match printed.lines().first_where(line => line.ends_with(ending)) {
      some(line) => {
        said = line.trim_prefix("Warning: this plan has ").trim_suffix(ending).to_float()
        expect ratio > 1.98 and said is some(times) and (times - ratio).abs() <= 0.05 + 0.01 * ratio
      }
      none => expect ratio < 2.02
    }
  }
}

// Only a wait on a high flame may differ from Mother's.
fn expect_mothers_waits(mine: [Look], hers: [Look]) {
  var is_high = false
  for at in 1..hers.size {
    if hers[at - 1].line.contains("heat") { is_high = hers[at - 1].line.contains("high") }
    her_wait = hers[at].minute - hers[at - 1].minute
    my_wait = mine[at].minute - mine[at - 1].minute
    expect if is_high and her_wait > 0 { my_wait > 0 } else { my_wait == her_wait }
  }
}
