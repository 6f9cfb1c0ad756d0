// Particular trials at the edge of what can be planned, which generated ones seldom reach.
import /src/main { Batch, answer }
import ./judging { expect_good_plan, follow_any_plan }
import ./model { Rates }
import ./trials { HerPot, OwnRates, Trial }

test "the amount of meat settles even when it changes the time that a weak burner takes" {
  expect_good_plan(Trial(20, 39, 301, 20, 26, [
    (11, :salt),
    (12, :off),
    (1, :salt),
    (7, :cold_water),
    (7, :high),
    (1, :parboil),
  ]))
}

test "the amounts settle even when a minute on the flame sets how warm the next hour is" {
  expect_good_plan(Trial(24, 35, 764, 16, 50, [
    (13, :new_meat),
    (6, :parboil),
    (14, :sauce),
    (8, :high),
    (4, :off),
  ]))
}

test "the amounts settle when a spice steeps off the flame" {
  expect_good_plan(Trial(17, 22, 1_885, 38, 37, [(4, :off), (12, :off), (15, :off), (9, :spice)]))
}

test "the amounts settle when the pot warms slowly on a low flame" {
  expect_good_plan(Trial(26, 14, 558, 20, 30, [
    (6, :new_meat),
    (14, :parboil),
    (7, :new_meat),
    (13, :sauce),
  ]))
}

test "the amounts settle when room opens up in a lukewarm pot" {
  expect_good_plan(Trial(17, 37, 692, 12, 57, [(8, :parboil), (2, :new_meat)]))
}

test "the amounts settle when a top-up for the bones comes and goes with them" {
  trial = Trial {
    ..Trial(28, 12, 2_500, 33, 34, [(8, :off), (15, :oxtail)]),
    rates: Rates {
      room: 0,
      simmer: 58,
      halving: 16,
      packing: 40,
      bone: 0,
      headroom: 0,
      cover: 0,
      drift: 93,
    },
    own_rates: OwnRates { bones: 391, oxtail: 64, meat: 257 },
    is_unstrained: true,
  }

  expect answer(trial.notes(), Batch { volume: 3_400_000 }).contains("serve")
  expect_good_plan(trial)
}

test "the amounts settle when only an early round came near" {
  trial = Trial {
    ..Trial(24, 22, 1_474, 27, 60, [
      (15, :new_bones),
      (10, :off),
      (0, :simmer),
      (12, :more_bones),
      (10, :salt),
      (7, :new_bones),
    ]),
    rates: Rates {
      room: 3,
      simmer: 5,
      halving: 8,
      packing: 45,
      bone: 8,
      headroom: 1,
      cover: 3,
      drift: 92,
    },
    own_rates: OwnRates { bones: 217, spice: 204 },
    is_unstrained: true,
  }

  expect answer(trial.notes(), Batch { volume: 6_000_000 }).contains("serve")
  expect_good_plan(trial)
}

test "a quick pot still gives the bones their time, when Mother's steeped only as it warmed" {
  expect_good_plan(Trial(16, 13, 821, 48, 45, [
    (14, :high),
    (14, :parboil),
    (3, :sauce),
    (1, :spice),
    (14, :parboil),
  ]))
}

test "a pot on a fierce burner cools as the cook finds that it does" {
  expect_good_plan(Trial(18, 16, 2_480, 14, 16, [(0, :off), (9, :salt), (7, :skim)]))
}

test "a spice that's nearly spent is as strong as the cook finds it" {
  trial = Trial(20, 30, 300, 23, 15, [(7, :onion), (1, :sauce), (11, :off), (11, :parboil)])
  expect_good_plan(Trial { ..trial, own_rates: OwnRates { spice: 5 } })
}

test "a pot that warms by twenty degrees a minute steeps as the cook finds that it does" {
  expect_good_plan(Trial {
    ..Trial(16, 12, 1_978, 30, 15, [(15, :new_meat), (2, :parboil), (2, :oxtail), (3, :off)]),
    rates: Rates {
      room: 6,
      simmer: 6,
      halving: 8,
      packing: 40,
      bone: 0,
      headroom: 4,
      cover: 0,
      drift: 3,
    },
    own_rates: OwnRates { bones: 10 },
    is_unstrained: true,
  })
}

test "a pot in a freezing room isn't said to be at -0 C" {
  expect_good_plan(Trial {
    ..Trial(23, 13, 300, 12, 15, [(0, :off), (0, :parboil)]),
    metal: 20,
    hers: HerPot { diameter: 28, height: 28, is_tested: false },
    rates: Rates {
      room: 0,
      simmer: 5,
      halving: 8,
      packing: 40,
      bone: 0,
      headroom: 0,
      cover: 0,
      drift: 1,
    },
  })
}

test "a batch that barely covers the bones isn't refused for its taste" {
  expect_good_plan(Trial(27, 24, 1_284, 32, 26, [(7, :hot_water)]))
  expect_good_plan(Trial(28, 36, 472, 14, 28, [
    (12, :salt),
    (11, :high),
    (15, :spice),
    (9, :parboil),
    (1, :salt),
    (12, :salt),
  ]))
}

test "a pot that suits just one batch gets a plan when that's asked for" {
  expect_good_plan(Trial {
    ..Trial(16, 12, 300, 17, 16, [(0, :parboil)]),
    rates: Rates { room: 0, simmer: 8, halving: 8, packing: 40, headroom: 1, cover: 3, drift: 1 },
    is_unstrained: true,
  })
}

test "a pot that cools too fast for any amount of oxtail has no plan" {
  trial = Trial {
    ..Trial(21, 18, 480, 50, 60, [(15, :spice), (5, :off), (8, :oxtail)]),
    rates: Rates { room: 6, simmer: 5, halving: 8, packing: 100, bone: 0, headroom: 4, cover: 3 },
    is_unstrained: true,
  }

  expect not follow_any_plan(trial)
  expect_good_plan(Trial { ..trial, loss: 12 })
}

test "a refusal for taste names the ingredient that couldn't be matched" {
  // This pot gets so much hotter than hers that it needs between 4 and 5 mg of the spice.
  trial = Trial {
    ..Trial(16, 30, 1_158, 12, 15, [
      (15, :more_bones),
      (8, :sauce),
      (15, :new_meat),
      (3, :more_bones),
      (15, :new_meat),
      (9, :parboil),
    ]),
    rates: Rates {
      room: 0,
      simmer: 60,
      halving: 8,
      packing: 40,
      headroom: 4,
      cover: 2,
      drift: 100,
    },
    own_rates: OwnRates { bones: 584, spice: 204 },
  }

  said = answer(trial.notes(), Batch { volume: 1_500_000 }) catch refusal { refusal.message }
  expect said.contains("refused: the strength of the spice would be more than 5% from Mother's")
}

test "a broth that never boiled can need more bones than a shallow pot covers" {
  trial = Trial {
    ..Trial(21, 12, 303, 12, 30, []),
    metal: 20,
    hers: HerPot { diameter: 28, height: 28, steam_watts: 300, loss: 24 },
    rates: Rates { room: 0, simmer: 5, halving: 8, packing: 40, bone: 0, headroom: 0, cover: 4 },
  }

  expect not follow_any_plan(trial)
  expect_good_plan(Trial { ..trial, height: 18 })
}
