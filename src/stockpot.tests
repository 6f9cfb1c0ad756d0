import ./samples { anise, bones, fish_sauce, gram, kilogram, liter, milliliter, salt }

fn pot_after(actions: [Action]) -> Stockpot {
  var pot = Stockpot(samples.small_kitchen(), samples.pantry())
  for action in actions { pot.apply(action) }
  pot
}

fn Stockpot.wait(edit self, minutes: Int) {
  for _ in 0..minutes { @pass_minute() }
}

test "equal parts of boiling and cold water meet in the middle" {
  expect (pot_after([:pour(:boiling, liter), :pour(:cold, liter)]).celsius - 60.0).abs() < 0.001
}

test "a simmering spice gives up half its flavor in a half-life, and no more once it's out" {
  var pot = pot_after([:pour(:boiling, 4 * liter), :heat(:simmer), :add(anise, 10 * gram)])
  pot.wait(25)
  drawn = pot.broth.flavors[anise]
  expect 4_990_000 < drawn <= 5_000_000

  pot.apply(:remove(anise))
  pot.wait(25)
  expect pot.broth.flavors[anise] == drawn and pot.fill() == pot.broth.volume()
}

test "cold water draws flavor about forty times as slowly" {
  var pot = pot_after([:pour(:cold, 4 * liter), :add(anise, 10 * gram)])
  pot.wait(25 * 40)
  expect 4_950_000 < pot.broth.flavors[anise] < 5_000_000
}

test "a minute's pace is the average of its seconds', however fast the pot warms" {
  (start, seconds_warming) = each((20.0, 60.0), (70.0, 60.0), (90.0, 15.0), (100.0, 60.0))
  var total = 0.0
  for tenth in 0..600 {
    warmed = min((F64(tenth) + 0.5) / 10.0 / seconds_warming, 1.0)
    total += F64(0.5).pow((100.0 - start) * (1.0 - warmed) / 8.0)
  }

  heated = Heated { celsius: 100.0, steam: 0, seconds_boiling: 60.0 - seconds_warming }
  expect (average_pace(start, heated, 8.0) - total / 600.0).abs() < 0.000_01
}

test "a pinch steeps at the same pace, though a minute draws less than a microgram" {
  var pot = pot_after([:pour(:cold, 4 * liter), :add(anise, 1)])
  pot.wait(25 * 40)
  expect 495 <= pot.broth.flavors[anise] < 500
}

test "salt and fish sauce season the broth at once" {
  pot = pot_after([:pour(:cold, liter), :add(salt, 10 * gram), :add(fish_sauce, 100 * milliliter)])
  expect pot.broth.salt == 38_000_000 and pot.broth.volume() == 1_103_500
}

test "draining loses what the parboil drew out, and keeps the bones" {
  var pot = pot_after([:add(bones, kilogram), :pour(:boiling, 3 * liter), :heat(:high)])
  pot.wait(10)
  pot.apply(:heat(:off))
  pot.apply(:drain)
  pot.wait(5)
  expect pot.broth.flavors[bones] == 0 and pot.fill() == 770 * milliliter and pot.celsius == 20.0
}

test "straining leaves just the broth" {
  expect pot_after([:add(bones, kilogram), :add(anise, gram), :pour(:cold, liter), :strain]).fill()
    == liter
}

test "the pot can be filled to its line, counting solids, but not past it" {
  var pot = pot_after([:add(bones, kilogram), :pour(:cold, 5_654_700 - 770 * milliliter)])
  expect pot.apply(:top_up(:boiling, 1)) fails Hazard {
    minute: 0,
    danger: :overflows(5_654_701, 5_654_700),
  }
}

test "cooking stops in the minute that the bones come uncovered" {
  var pot = pot_after([:add(bones, gram), :pour(:boiling, 2 * liter), :heat(:high)])
  expect pot.wait(60) fails Hazard { minute: 3, danger: :uncovers_bones(_, 1_884_130) }
}

test "a pot can't be boiled dry, skimmed dry or served empty" {
  var pot = pot_after([:pour(:boiling, 100 * milliliter), :heat(:high)])
  pot.kitchen.rates.cover_mm = 0  // As in Mother's pot.
  expect pot.wait(60) fails Hazard { minute: 3, danger: :runs_dry }
  expect pot_after([:pour(:cold, liter), :skim(liter)]) fails Hazard { danger: :runs_dry, .. }
  expect pot_after([:add(salt, gram), :serve]) fails Hazard { danger: :runs_dry, .. }
}

test "the floor of the pot needs its cover only over a flame" {
  var pot = pot_after([:pour(:boiling, 400 * milliliter), :heat(:high)])
  expect pot.wait(60) fails Hazard { minute: 2, danger: :runs_dry }
  pot = pot_after([:pour(:boiling, 100 * milliliter)])
  pot.wait(60)
  expect pot.broth.volume() == 100 * milliliter
}

fn rubbed(before: [Action], after: [Action]) -> Stockpot {
  pot_after(before + [:add(bones, kilogram), :add(fish_sauce, 50 * milliliter)] + after)
}

test "rubbed bones stand dry from the start and after a drain, whatever else is added" {
  var pot = each(
    rubbed([], [:add(salt, gram), :add(anise, gram), :heat(:off)]),
    rubbed([:pour(:cold, liter), :heat(:high), :heat(:off), :drain], []),
    rubbed([:pour(:cold, liter), :heat(:high), :drain, :heat(:off)], []),
  )
  expect pot.wait(20) succeeds
}

test "any water or flame ends a rub" {
  var pot = each(
    rubbed([], [:pour(:cold, 1)]),
    rubbed([:pour(:boiling, 1)], []),
    rubbed([], [:heat(:simmer)]),
    rubbed([], [:heat(:simmer), :heat(:off)]),
    rubbed([:heat(:simmer), :drain], []),
  )
  expect pot.wait(20) fails Hazard { minute: 0, danger: :uncovers_bones(_, _) }
}

test "bones that have cooked in sauce alone don't stand dry when the flame goes off" {
  var pot = rubbed([:heat(:simmer), :drain], [:add(fish_sauce, 2 * liter)])
  pot.wait(1)
  pot.apply(:heat(:off))
  pot.apply(:skim(2 * liter))
  expect pot.wait(20) fails Hazard { minute: 1, danger: :uncovers_bones(_, _) }
}

// A millimeter in the small pot is 31,415 microliters.
test "the depth counts the broth and every solid, to the nearest millimeter" {
  expect pot_after([:pour(:cold, 3_157_207)]).depth() == 100
  expect pot_after([:pour(:cold, 3_157_208)]).depth() == 101
  expect pot_after([:pour(:cold, 2 * liter), :add(bones, kilogram), :add(anise, 372 * gram)])
      .depth()
    == 100
}

test "there's no depth without broth, or below the top of the heap" {
  expect pot_after([:add(anise, kilogram)]).depth() is none

  // The heap is 2.8 l with its gaps, or else as high as one bone. Meat is heaped as bones are.
  (kind, weight, water, depth) = each(
    (Kind.bones, 2 * kilogram, 1_260_000, 89),
    (Kind.bones, 100 * gram, 1_493_750, 50),
    (Kind.meat, 1_100 * gram, 855_000, 60),
  )
  var pot = pot_after([])
  pot.ingredients[bones].kind = kind
  pot.apply(:add(bones, weight))
  pot.apply(:pour(:cold, water - 1))
  expect pot.depth() is none
  pot.apply(:pour(:cold, 1))
  expect pot.depth() == depth
}

// It starts 12.8 cm deep, and loses 8 ml a minute, which is a quarter of a full boil.
fn simmered_for(minutes: Int) -> Stockpot {
  var pot = pot_after([:add(salt, 40 * gram), :add(anise, 10 * gram), :heat(:simmer)])
  pot.celsius = 100.0
  pot.apply(:pour(:boiling, 4 * liter))
  pot.wait(minutes)
  pot
}

fn Stockpot.checked(self, depth_mm: Size) -> Stockpot {
  var pot = self
  pot.apply(:check(depth_mm))
  pot
}

test "a check that agrees to the millimeter leaves the broth and the simmer alone" {
  var pot = simmered_for(60)
  pot.simmer_per_mille = 255
  expect pot.depth() == 113
  expect pot.checked(113).broth == pot.broth and pot.checked(113).simmer_per_mille == 255
}

test "any other check changes the water alone, to have that depth" {
  pot = simmered_for(30)
  depth = each(1, 100, 119, 122, 200)
  found = pot.checked(depth)
  expect found.fill() == depth * 31_415 and found.celsius == pot.celsius
  expect found.broth.salt == pot.broth.salt and found.broth.flavors == pot.broth.flavors
  expect found.broth.dissolved == pot.broth.dissolved and found.solids == pot.solids
}

test "a check can't be above the rim, or leave no water" {
  expect simmered_for(30).checked(each(201, 1 << 56)) fails Hazard { danger: :above_rim, .. }
  pot = pot_after([:pour(:cold, liter), :add(anise, 314_150)])
  expect pot.checked(each(0, 10)) fails Hazard { danger: :runs_dry, .. }
  expect pot.checked(11).broth.water == 31_415
}

test "after an hour's simmer, a check corrects it to a whole percent from 1 to 100" {
  // The pot holds 3,544 ml, and an hour's full boil would lose 1,920 ml.
  (depth, percent) = each((103, 41), (112, 26), (114, 23), (127, 2), (140, 1), (68, 98), (30, 100))
  var pot = simmered_for(60).checked(depth)
  expect pot.simmer_per_mille == 10 * percent
  pot.wait(1)
  expect depth * 31_415 - pot.fill() == 320 * percent
}

test "only minutes at simmer since the last drain or check count toward that hour" {
  (between, changes) = each(
    (Action.heat(:high), true),
    (Action.heat(:off), true),
    (Action.check(120), false),
    (Action.check(110), false),
    (Action.drain, false),
  )
  var pot = simmered_for(30)
  pot.apply(between)
  if pot.flame is not :simmer { pot.wait(10) }
  pot.apply(:pour(:boiling, liter))
  pot.apply(:heat(:simmer))
  pot.wait(29)
  expect pot.checked(5).simmer_per_mille == 250
  pot.wait(1)
  expect (pot.checked(5).simmer_per_mille != 250) == changes
}

test "a pot that's found above its line cooks on, but nothing more may go in" {
  var pot = simmered_for(30).checked(190)
  pot.wait(1)
  for action in [Action.skim(milliliter), :heat(:off), :remove(anise), :strain] {
    pot.apply(action)
  }

  added = each(Action.add(salt, 1), Action.pour(:cold, 1), Action.top_up(:boiling, 1))
  expect pot.apply(added) fails Hazard { danger: :overflows(_, _), .. }
}
