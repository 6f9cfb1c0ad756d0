// The cook measures her pot with a ruler, and follows the corrected plans.
import /src/correction { Check }
import /src/main { Batch, answer }
import /src/printout { Row, minutes_of, rows_of }
import /src/units
import /src/weighing { KitchenScale }
import ./judging { cook_and_taste }
import ./model { Look, Rates }
import ./trials { Trial }

// What her ruler reads once she has followed these rows to the end of this minute.
fn measure_at(
  pot: model.Pot,
  rates: Rates,
  pantry: [model.Ingredient],
  rows: [Row],
  minute: Size,
) -> Size {
  taken = rows.filter(row => row.minute <= minute).map(row => "{row.text}\n").join("")
  cook = model.follow(pot, rates, pantry, "{taken}{units.show_clock(minute)} serve")
  (cook.depth_cm() * 10.0).round().to_int(0, 2_000) else panic("that's no pot's depth")
}

// The times of Mother's steps before serving, and the amounts of the ingredients.
fn fixed_parts(rows: [Row]) -> List<Text> {
  rows.filter_map(row => match row.text.words().list() {
    [_, "+" | "=" | "serve", ..] => none
    [time, "add", _, _, "water" | "boiling", ..] => "{time} water"
    [time, "add", amount, unit, name, ..] => "{time} {amount} {unit} {name}"
    words => words[..2].join(" ")
  })
}

fn expect_true_depths(looks: [Look]) {
  for look in looks {
    match look.printed_depth() {
      some(depth) => {
        expect (depth - look.depth_cm).abs() < 0.15
        expect look.liquid > 0.0 and look.depth_cm > look.heap_cm - 0.1
      }
      none => expect look.liquid == 0.0 or look.depth_cm < look.heap_cm + 0.1
    }
  }
}

// Gives a check for each surprise, and compares each corrected plan with the one before. Returns
// how many there were.
pub fn follow_checks(
  trial: Trial,
  surprises: trials.Surprises,
  kitchen_scale: KitchenScale? = none,
) -> Int {
  batch = Batch { volume: trial.deciliters * 100_000 }
  var earlier = answer(
    trial.notes(),
    batch,
    has_ruler: true,
    kitchen_scale: kitchen_scale,
  ) catch _ {
    return 0
  }

  hers = model.follow(trial.her_pot(), trial.rates, trial.pantry(), trial.steps())
  expect_true_depths(cook_and_taste(trial, hers, batch, earlier).looks)

  var checks = List<Check>()
  for (percent, off_by) in surprises {
    was = rows_of(earlier)
    served = minutes_of(earlier, "serve")[0]
    start = checks.last().map(last => last.minute + 1) else 0
    if start == served { break }

    minute = start + (served - 1 - start) * percent / 100
    depth_mm = max(measure_at(trial.my_pot(), trial.rates, trial.pantry(), was, minute) + off_by, 0)
    check = Check { minute, depth_mm }
    printed = answer(
      trial.notes(),
      batch,
      checks: checks + [check],
      kitchen_scale: kitchen_scale,
    ) catch refusal {
      expect refusal.message.starts_with("the check at {units.show_clock(minute)} ")
      continue
    }

    now = rows_of(printed)
    done = was.count(row => row.minute <= minute)
    expect now[..done] == was[..done] and now[done].text.contains("= check")
    expect printed.cut_text("Time").0 == earlier.cut_text("Time").0
    expect fixed_parts(now) == fixed_parts(was)
    expect minutes_of(printed, "serve")[0] - served is 0..=120

    mine = cook_and_taste(trial, hers, batch, printed)
    expect_true_depths(mine.looks)
    expect mine.worst_simmer_error < 1.0
    checks.push(check)
    earlier = printed
  }

  checks.size
}

test "a cook who follows a corrected plan gets Mother's broth, safely" (
  trial: Trial,
  surprises: trials.Surprises,
) {
  _ = follow_checks(trial, surprises)
  _ = follow_checks(trial.plain(), surprises)
}

test "the cook gets a corrected plan, whether her pot is high or low" {
  trial = Trial(22, 25, 1_500, 20, 30, [(5, :skim), (15, :cold_water)])
  expect follow_checks(trial, [(each(10, 70), each(-30, 5)), (60, each(-20, 0, 4))]) == 2
}

// Her pot knows nothing of the checks, so this shows that they do what they're for.
test "a cook whose simmer isn't the notes' gets Mother's broth by checking every 75 minutes" {
  trial = Trial(24, 25, 1_630, 20, 30, [])
  written = trial.notes().replace("2:45", "6:45").replace("2:50", "6:50")
  steps = written.cut_text("[recipe]").1 else panic("the notes have a recipe")
  hers = model.follow(trial.her_pot(), trial.rates, trial.pantry(), steps)
  real = Rates { simmer: each(15, 32, 40) }

  batch = Batch { volume: 3_000_000 }
  var rows = rows_of(answer(written, batch)), checks = List<Check>()
  unchecked =
    model.follow(trial.my_pot(), real, trial.pantry(), rows.map(row => row.text).join("\n"))
  expect not (0.8 < unchecked.liquid / 3.0 < 1.2)

  for minute in [100, 175, 250, 325] {
    checks.push(Check {
      minute,
      depth_mm: measure_at(trial.my_pot(), real, trial.pantry(), rows, minute),
    })

    rows = rows_of(answer(written, batch, checks: checks))
      .filter(row => not row.text.contains("= check"))
  }

  mine = model.follow(trial.my_pot(), real, trial.pantry(), rows.map(row => row.text).join("\n"))
  expect 0.97 < mine.liquid / 3.0 < 1.03 and mine.least_cm_over_bones > 0.0
  expect 0.95 < (mine.salt / mine.liquid) / (hers.salt / hers.liquid) < 1.05
}

test "the cook takes a check that agrees as no change, though the ruler's liters round the same" {
  expect follow_checks(Trial(19, 15, 908, 18, 15, [(0, :high)]), [(12, 2), (0, 2), (0, 0)]) == 3
}
