// The cook follows plans for each kind of recipe, pot and rate.
import /src/main { Batch, answer }
import /src/printout { advised_batch }
import ./judging { expect_good_plan, follow_any_plan }
import ./model { Rates }
import ./trials { HerPot, OwnRates, Trial }

test "a cook who follows the printed plan gets Mother's broth, safely" (trial: Trial) {
  _ = follow_any_plan(trial)
  expect_good_plan(trial.plain())
}

test "the cook makes a broth with every kind of ingredient, at usual rates or their own" {
  var trial =
    Trial(22, 25, 1_500, 20, 30, [(5, :onion), (5, :sugar), (5, :oxtail), (9, :more_bones)])
  trial.is_unstrained = each(false, true)
  trial.own_rates = each(
    OwnRates {},
    OwnRates {
      bones: 30,
      oxtail: 600,
      meat: 10,
      onion: 200,
      spice: 5,
      salt: 90,
      sugar: 40,
      sauce: 0,
    },
  )
  expect_good_plan(trial)
}

test "the cook follows a plan with every rate changed" {
  trial = Trial(22, 25, 1_500, 20, 30, [(5, :onion), (15, :off), (15, :spice), (15, :high)])
  rates = Rates {
    room: 5,
    simmer: 60,
    halving: 25,
    packing: 45,
    bone: 7,
    headroom: 4,
    cover: 2,
    drift: 30,
  }

  expect_good_plan(Trial { ..trial, rates, deciliters: each(15, 40, 60) })
}

test "the cook agrees when the rates leave no room, in her pot or in Mother's" {
  rates = Rates { simmer: 100, packing: 40, headroom: 4, cover: 4 }
  shallow = Trial { ..Trial(16, 12, 300, 12, 15, []), rates }
  crowded = Trial { ..shallow, extras: List.filled(6, (0, :oxtail)) }
  (trial, reason) = each((shallow, "No batch"), (crowded, "Mother's own pot"))
  expect (answer(trial.notes(), none) catch refusal { refusal.message }).contains(reason)
  expect not follow_any_plan(trial)
}

test "the cook follows a plan for heavy pots, whether or not Mother's was tested" {
  expect_good_plan(Trial {
    ..Trial(22, 25, 1_200, 45, 30, [(5, :cold_water), (9, :parboil), (0, :high), (15, :off)]),
    metal: each(none, 500),
    tap: each(none, 55),
    hers: each(HerPot { diameter: 36, metal: 800 }, HerPot { is_tested: false }),
  })
}

// The program takes such a pot for a lighter one in still air, whose notes would be the same. So
// the strength can be off, and the usual headroom and cover have to take up the difference in
// level.
test "a heavy pot in a draft neither spills nor shows its bones" (
  drawn: Trial,
  metal: trials.Grams,
) {
  trial = drawn.plain()
  pot = model.Pot { ..trial.my_pot(), metal: F64(metal) / 1_000.0 }
  written = trial.notes_for(pot)
  printed = answer(written, Batch { volume: trial.deciliters * 100_000 }) catch refusal {
    answer(written, advised_batch(refusal.message))
  }

  mine = model.follow(pot, trial.rates, trial.pantry(), printed)
  expect mine.least_cm_below_rim > 0.0 and mine.least_cm_over_bones > 0.0
}

test "the cook keeps up with a broth that's kept at a rolling boil" (drawn: Trial) {
  _ = follow_any_plan(Trial { ..drawn.plain(), extras: [(0, :high)] })
}

test "the cook follows a plan with a rub, whether or not the bones were rinsed" {
  rub = trials.Rub { minutes: 15, is_rinsed: each(false, true) }
  expect_good_plan(Trial { ..Trial(22, 25, 1_500, 20, 30, []), rub })
}

test "the cook is warned if what steeps off the flame takes over twice its share" (drawn: Trial) {
  _ = follow_any_plan(Trial { ..drawn.plain(), extras: [(0, :off), (15, :onion), (15, :oxtail)] })
}
