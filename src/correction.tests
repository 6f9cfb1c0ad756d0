import ./batches
import ./cook/trials
import ./heat { Flame }
import ./recipe { Action, Amount }
import ./samples { anise, bones, gram, kilogram, liter, milliliter, salt }
import ./stockpot { Hazard }
import ./weighing { KitchenScale }

// A plan for the small pot, where a millimeter is 31 ml and the line is at 180 mm. It simmers from
// about 0:13, and then loses 8 ml a minute. These steps come after Mother has salted her 12 l.
fn plan_for(later: [(Size, Action)], batch: Amount = 3 * liter) -> Plan {
  first: List<(Size, Action)> = [
    (0, :add(bones, 4 * kilogram)),
    (0, :pour(:boiling, 12 * liter)),
    (0, :heat(:simmer)),
    (0, :add(salt, 80 * gram)),
  ]
  planner.adapt(samples.goal_for(first + later, batch))
}

fn strained() -> Plan {
  plan_for([(180, :strain), (180, :heat(:off)), (185, :serve)])
}

fn Plan.depth_at(self, minute: Size) -> Size {
  steps = @recipe.steps.filter(step => step.minute <= minute)
  Progress(@goal, steps, minute, []).pot.depth() else panic("the pot has a depth then")
}

// The plan after a check that's this much deeper than was planned.
fn Plan.off_by(self, millimeters: Int, minute: Size) -> Plan {
  correct(self, Check { minute, depth_mm: @depth_at(minute) + millimeters })
}

fn Plan.after_checks(self) -> [Step] {
  last = @recipe.steps.find_last_where(step => step.action is :check(_)) else panic("it has none")
  @recipe.steps[last + 1..]
}

test "a check that agrees with the plan adds its row, and changes nothing else" {
  earlier = strained()
  checked = earlier.off_by(0, each(0, 1, 90, 180, 184))
  expect checked.recipe.steps.filter(step => step.action is not :check(_)) == earlier.recipe.steps
  expect checked.run.taste == earlier.run.taste and checked.run.served == earlier.run.served
}

test "a reading that's short of cover gets a top-up in that minute" {
  minute = each(0, 7, 93, 179)
  next = correct(strained(), Check { minute, depth_mm: each(59, 40) }).after_checks()[0]
  expect next.minute == minute and next.action is :top_up(:boiling, _)
}

test "a skim takes the same share of what the ruler found" {
  earlier = plan_for([(30, :skim(1_200 * milliliter)), (180, :strain), (180, :serve)])
  checked = earlier.off_by(each(-10, 15), 29)
  at = checked.recipe.steps.find_where(step => step.action is :skim(_)) else panic("it's kept")
  left = F64(checked.run.after_steps[at].broth) / F64(checked.run.after_minutes[29].broth)
  expect 0.898 < left < 0.903
}

fn with_late_water() -> Plan {
  plan_for(
    [(60, :strain), (60, :heat(:off)), (70, :pour(:cold, 6 * liter)), (70, :serve)],
    4 * liter,
  )
}

fn Plan.next_pour(self) -> Amount {
  :pour(_, amount) = @after_checks()[0].action else panic("Mother's water comes next")
  amount
}

test "Mother's later water makes way for what's in the pot already" {
  earlier = with_late_water()
  planned = earlier.off_by(0, 65).next_pour()
  millimeters = each(20, 30, 40)
  checked = earlier.off_by(millimeters, 65)

  // The first 340 ml only take the place of the top-up at serving.
  expect checked.next_pour() < planned + 340 * milliliter - millimeters * 25 * milliliter
  expect (checked.run.served - 4 * liter).abs() <= 160 * milliliter
}

test "there's too much broth only if even a token of her water leaves too much" {
  // 4.2 l are 133.7 mm deep.
  expect correct(with_late_water(), Check { minute: 65, depth_mm: 132 }).next_pour()
    < 2 * milliliter
  expect correct(with_late_water(), Check { minute: 65, depth_mm: 134 }) fails Miss.batch(_, _)
}

test "water for steam that a lukewarm pot won't make is needless" {
  // The cover takes 60 mm, which is nearly the batch. Twenty minutes' simmer would be 8% more.
  goal = samples.goal_for(
    [
      (0, :add(bones, 40 * gram)),
      (0, :pour(:boiling, 12 * liter)),
      (900, :pour(:cold, 100 * milliliter)),
      (900, :heat(:simmer)),
      (920, :heat(:off)),
      (920, :serve),
    ],
    1_900 * milliliter,
  )
  checked = correct(planner.adapt(goal), Check { minute: 900, depth_mm: 59 })
  expect checked.run.served <= 1_919 * milliliter
}

test "a low reading isn't refused for a batch that's just more than the pot holds" {
  // The pot takes 5,654 ml.
  earlier = plan_for([(30, :strain), (30, :heat(:off)), (40, :serve)], 5_656 * milliliter)
  expect earlier.off_by(each(-40..0), 35).run.served > 5_550 * milliliter
}

test "a low reading is made up to more than the batch, if the ingredients were weighed for that" {
  generous = samples.recipe_of([
    (0, :pour(:cold, 3_120 * milliliter)),
    (0, :add(salt, 32_400)),
    (10, :serve),
  ])
  goal = samples.goal_for(
    [(0, :pour(:cold, 12 * liter)), (0, :add(salt, 120 * gram)), (10, :serve)],
    3 * liter,
  )

  // It makes 4% too much, and is 4% too salty even so.
  earlier = plan.approve(goal, generous.steps, water_factor: 0.26)
  expect earlier.off_by(-10, 5).run.served > 3_100 * milliliter
}

// A cold brine that serves just what's poured. Mother's has 9.965 g of salt in a liter.
fn brine(water: Amount, salt_weight: Amount, batch: Amount) -> Plan {
  goal = samples.goal_for(
    [(0, :pour(:cold, 12 * liter)), (0, :add(salt, 120 * gram)), (10, :serve)],
    batch,
  )
  mine = samples.recipe_of([(0, :pour(:cold, water)), (0, :add(salt, salt_weight)), (10, :serve)])
  plan.approve(goal, mine.steps, water_factor: 0.25)
}

test "of two top-ups that mend a check and come as near to the batch, the smaller is taken" {
  // 95 mm are 2,984,425 µl. That's within 1% of the batch, but just over 5% too salty.
  (missing, amount) = each((20_249, 20_000), (20_250, 20_000), (20_251, 20_500))
  earlier = brine(2_992 * milliliter, 31_300, 2_984_425 + missing)
  expect earlier.found(95, 5).after_checks()[0].action == :top_up(:cold, amount)
}

test "a top-up that mends a check leaves the headroom free" {
  // The line is 31,415 µl above this reading, which is too salty. The batch is above the line.
  earlier = brine(5_630 * milliliter, 59_000, 5_700 * milliliter)
  expect earlier.found(179, 5).after_checks()[0].action == :top_up(:cold, 31 * milliliter)
}

test "a reading above the headroom is refused only if something has to go in" {
  // Five minutes at a boil lower the level by 5.1 mm, and the anise raises it by just over 0.1 mm.
  earlier = plan_for([(0, :heat(:high)), (45, :add(anise, 8 * gram)), (180, :serve)])
  added =
    earlier.recipe.steps.first_where(step => step.action is :add(1, _)) else panic("it's kept")
  expect correct(earlier, Check { minute: added.minute, depth_mm: 200 }) succeeds
  expect correct(earlier, Check { minute: added.minute - 5, depth_mm: 184 }) succeeds
  expect correct(earlier, Check { minute: added.minute - 5, depth_mm: 185 }) fails Hazard {
    danger: :overflows(_, _),
    ..,
  }
}

test "top-ups that were made count toward the six in an hour" {
  var checked = strained()
  for minute in 1..=6 { checked = correct(checked, Check { minute, depth_mm: 50 }) }
  expect correct(checked, Check { minute: 60, depth_mm: 50 }) fails Miss.top_ups
  expect correct(checked, Check { minute: 61, depth_mm: 50 }) succeeds

  // One that's only for drift can wait.
  expect checked.off_by(-25, 10).after_checks()[0].minute > 60
}

// From 3:00 it has only broth, which loses 8 ml a minute. The batch is 95.5 mm deep.
fn left_simmering(served: Size = 181) -> Plan {
  plan_for([(180, :strain), (180, :skim(milliliter)), (served, :serve)])
}

fn Plan.found(self, depth_mm: Size, minute: Size) -> Plan {
  correct(self, Check { minute, depth_mm })
}

// The check at 2:59 agrees, so this one doesn't change the simmer.
fn strained_to(depth_mm: Size) -> Plan { left_simmering().off_by(0, 179).found(depth_mm, 180) }

test "serving waits only for over 5% too much, and then until there's at most 1%" {
  expect strained_to(99).served_at() == 181

  depth_mm = each(101..=127)
  late = strained_to(depth_mm)
  expect late.served_at() == 180 + (depth_mm * 31_415 - 3_030 * milliliter).ceil_div(8 * milliliter)
  expect late.after_checks().size == 1
}

test "serving waits at most two hours, which may leave up to 5% too much" {
  expect strained_to(127).served_at() == 180 + 120

  depth_mm = each(128..=130)
  late = strained_to(depth_mm)
  expect late.served_at() == 181 + 120
  expect late.run.served == 3_053_120 + (depth_mm - 128) * 31_415

  // This leaves 4.9% too much, which thins a broth that was already a little weak.
  expect strained_to(131) fails Miss.flavor(0)
  expect strained_to(132) fails Miss.batch(3_178_780, _)
}

test "a check during the longest wait keeps it, or puts serving off by up to two hours more" {
  late = strained_to(129)
  expect late.off_by(0, 300).served_at() == 301
  expect late.off_by(each(-30, -1, 1), 230).served_at() == 301
  expect late.off_by(0, 229).off_by(31, 230).served_at() == 301 + 120
}

test "the steps that share serving's minute don't wait with it" {
  late = left_simmering(180).off_by(0, 178).off_by(25, 179)
  expect late.after_checks().map(step => step.minute) == [180, 180, late.served_at()]
  expect late.served_at() > 200
}

test "a later check keeps the time that an earlier one gave serving, or puts it off again" {
  late = strained_to(120)
  expect late.served_at() == 273
  expect late.off_by(0, 230).served_at() == 273
  expect late.off_by(-20, 230).served_at() == 273
  expect late.off_by(25, 230).served_at() == 370  // 132 mm take 140 minutes.

  // The floor needs 10 mm, and gets what lasts half an hour and then what lasts until serving.
  expect late.found(10, 230).after_checks().map(step => step.minute) == [230, 260, 273, 273]
}

test "a check has to be of this pot, while it cooks" {
  expect correct(strained(), Check {
    minute: each(185, 186),
    depth_mm: 90,
  }) fails Misreading.not_before_serving(185)

  expect correct(strained(), Check { minute: 90, depth_mm: 201 }) fails Misreading.above_rim
  expect correct(strained(), Check { minute: 90, depth_mm: each(0, 20) }) fails Misreading.no_water

  rinsed =
    plan_for([(9, :heat(:off)), (9, :drain), (19, :pour(:boiling, 12 * liter)), (30, :serve)])
  expect correct(rinsed, Check { minute: each(9, 18), depth_mm: 90 }) fails Misreading.no_depth
  expect correct(rinsed, Check { minute: each(8, 19), depth_mm: 130 }) succeeds
}

test "any text is read as a check or turned down" (hours: u64, depth: u64, text: Text) {
  _ = Check.read(text)
  if Check.read("{hours}:05 = {depth} mm") is some(check) {
    expect check.minute == Int(hours) * 60 + 5
  }
}

expect Check.read("102:24\u{a0}= 10.5 cm") == Check { minute: 6_144, depth_mm: 105 }

// Every top-up below 25 l that's rounded as usual, from the smallest.
fn usual_amounts() -> List<Amount> {
  var amounts = List<Amount>()
  for small in 1..25 { amounts.push(small) }
  for power in [1, 10, 100, 1_000, 10_000, 100_000] {
    for (from, to, mark) in [(25, 50, 1), (50, 125, 2), (125, 250, 5)] {
      for digits in from..to by mark { amounts.push(digits * power) }
    }
  }

  amounts
}

// The steps up to a check, and after it those that these terms give, with no top-up at serving.
fn Plan.bare_steps(self, check: Check, terms: Terms) -> List<Step> {
  taken = @recipe.steps.filter(step => step.minute <= check.minute)
    + [Step { minute: check.minute, action: :check(check.depth_mm) }]
  ahead = @recipe.steps.filter(step => step.minute > check.minute)
  progress = Progress(@goal, taken, check.minute, ahead, @overtime)
  (taken + timeline.redraft(@goal, progress, terms)).filter(
    step => step.minute < @served_at() or step.action is not :top_up(_, _)
  )
}

// The plans that these steps give with no top-up at serving, and with each of the usual ones.
fn with_each_top_up(goal: Goal, bare: [Step]) -> List<Plan> {
  serving = bare[bare.size - 1]
  served = simulation.cook(goal.kitchen, Recipe { ..goal.original, steps: bare }).served
  timelines = [copy bare]
    + usual_amounts()
      .filter(amount => (served + amount - goal.batch).abs() * 16 < goal.batch)
      .map(amount => {
        bare[..bare.size - 1] + [Step { ..serving, action: :top_up(:boiling, amount) }, serving]
      })

  timelines.filter_map(steps => some(plan.approve(goal, steps, 1.0)) catch _ { none })
}

// Rounded weights leave a plan little room to be off, and so does a batch that only just covers
// its chicken.
type Tight = pho(trials.Deciliters, is_in_grams: Bool) | hen(is_strained: Bool)

fn Tight.plan(self) -> Plan {
  goal = match self {
    :pho(deciliters, is_in_grams) => Goal {
      ..samples.pho_goal(deciliters * 100 * milliliter),
      kitchen_scale: if is_in_grams { KitchenScale.ones } else { KitchenScale.tenths },
    }
    :hen(true) => samples.goal_of_notes(samples.hen("6 l", "3:00 strain\n3:20 serve"), liter)
    :hen(false) => samples.goal_of_notes(samples.hen("8 l", "6:00 serve"), liter)
  }

  batches.nearest_plan(goal) else panic("it has a batch")
}

type MinutesLeft = Int where 1 <= it <= 150

// The checks at this minute that are up to a centimeter off, and are refused.
fn Plan.refused_checks(self, minute: Size) -> List<Check> {
  expected = @depth_at(minute)
  List.filled_by(21, at => Check { minute, depth_mm: expected - 10 + at }).filter(check => {
    _ = correct(self, check) catch _ { return true }
    false
  })
}

test "no check is refused if some top-up at serving, or none, gives a plan" (
  tight: Tight,
  left: MinutesLeft,
) {
  earlier = tight.plan()
  for check in earlier.refused_checks(earlier.served_at() - left) {
    bare = earlier.bare_steps(check, Terms { water_factor: earlier.water_factor })
    expect with_each_top_up(earlier.goal, bare).size == 0
  }
}

// The fewest minutes that these steps take to become a plan, if the pot is just left on the flame.
fn least_wait(goal: Goal, bare: [Step]) -> Int? {
  serving = bare[bare.size - 1]
  for wait in 0..=120 {
    steps = bare[..bare.size - 1] + [Step { ..serving, minute: serving.minute + wait }]
    _ = plan.approve(goal, steps, 1.0) catch _ { continue }
    return wait
  }

  none
}

test "no check is refused if leaving the pot on the flame, with no needless water, gives a plan" (
  tight: Tight,
  left: MinutesLeft,
) {
  earlier = tight.plan()
  sparing = Terms { water_factor: earlier.water_factor / 1_000.0, allows_for_warming: true }
  for check in earlier.refused_checks(earlier.served_at() - left) {
    expect least_wait(earlier.goal, earlier.bare_steps(check, sparing)) is none
  }
}

// The plan with just enough of an ingredient for what it serves, which is now 3% short of its
// batch.
fn Plan.barely_flavored(self, ingredient: Size) -> Plan {
  share = 0.952 * @goal.mothers.taste.flavors[ingredient] / @run.taste.flavors[ingredient]
  steps = @recipe.steps.map(step => match step.action {
    :add(at, weight) if at == ingredient => Step {
      ..step,
      action: :add(at, (F64(weight) * share).to_int_clamped(1, weight)),
    }
    else => step
  })

  plan.approve(Goal { ..@goal, batch: 3_090 * milliliter }, steps, @water_factor)
}

test "a broth that's too weak waits the fewest minutes that give a plan, up to two hours" {
  earlier = left_simmering().barely_flavored(salt).off_by(0, 179)
  check = Check { minute: 180, depth_mm: each(97..=130) }
  waited = some(correct(earlier, check).served_at() - 181) catch _ { none }
  expect waited == least_wait(earlier.goal, earlier.bare_steps(check, Terms { water_factor: 0.0 }))
  expect (waited is none) == (check.depth_mm > 126)
}

test "a later check keeps the wait that a weak broth needed" {
  late = left_simmering().barely_flavored(salt).off_by(0, 179).found(100, 180)
  expect late.served_at() > 190 and late.off_by(each(-10, 0), 185).served_at() == late.served_at()
}

test "serving can't wait once the flame is off, though the bones would go on steeping" {
  (flame, has_plan) = each((Flame.simmer, true), (Flame.off, false))
  earlier = plan_for([(60, :heat(flame)), (61, :serve)]).barely_flavored(bones)
  check = Check { minute: 60, depth_mm: earlier.depth_at(61) + 2 }
  expect (correct(earlier, check) succeeds) == has_plan
}
