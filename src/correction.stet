// Corrects a plan while it cooks, from the depths that the cook measures.
import unicode
import ./measure
import ./pace { Pace, at_quickest_pace }
import ./plan { Miss, Plan }
import ./planner
import ./recipe { Recipe, Step, fixed_parts, has_too_many_top_ups, is_in_order, outline }
import ./simulation { Run }
import ./timeline { Finish, Progress, Terms }
import ./units
import ./weighing
import ./goal

// With no needless water, Mother's pours shrink to this share of their size. They can't be left
// out.
const token_share = 0.001

const max_wait_minutes = 120

// A depth that was measured after the steps of this minute.
pub data Check { minute: Size, depth_mm: Size }

// Reads text such as "2:24=10.5cm".
pub fn Check.read(text: Str) -> Check? {
  (clock, some(depth)) = text.cut('=') else return none
  Check {
    minute: try units.read_long_clock(unicode.trim(clock)),
    depth_mm: try Size.of(try units.read(unicode.trim(depth), :length)),
  }
}

// Why a check can't be of this plan's pot.
pub type Misreading = not_before_serving(served_at: Size) | no_depth | above_rim | no_water

// How many of these steps have been taken by the end of this minute.
spec fn taken_by(steps: [Step], minute: Int) -> Int {
  steps.find_where(step => step.minute > minute) else steps.size
}

// Fails with a misreading, or with a hazard or a miss if it finds no plan.
pub fn correct(earlier: Plan, check: Check) -> Plan {
  claim if succeeds { identical(result.goal, earlier.goal) }

  // The steps that were taken stay as they were, and the check comes straight after them.
  claim if succeeds {
    count = taken_by(earlier.recipe.steps, check.minute)
    count < result.recipe.steps.size
      and result.recipe.steps[..count] == earlier.recipe.steps[..count]
      and result.recipe.steps[count]
        == Step { minute: check.minute, action: :check(check.depth_mm) }
  }

  // So do the amounts of the ingredients, and the times of Mother's steps before serving.
  claim if succeeds {
    fixed_parts(result.recipe.steps) == fixed_parts(earlier.recipe.steps)
  }

  steps = earlier.recipe.steps
  done = steps.find_where(step => step.minute > check.minute)
    else fail Misreading.not_before_serving(earlier.served_at())
  var progress =
    Progress(earlier.goal, steps[..done], check.minute, steps[done..], earlier.overtime)
  expected = progress.pot.depth() else fail Misreading.no_depth

  checking = Step { minute: check.minute, action: :check(check.depth_mm) }
  progress.pot.apply(checking.action) catch hazard {
    fail if hazard.danger is :above_rim { Misreading.above_rim } else { Misreading.no_water }
  }

  taken = steps[..done] + [checking]

  // The check adds nothing to what's fixed.
  prove steps == steps[..done] + steps[done..]
  prove fixed_parts(taken) == fixed_parts(steps[..done])
  prove fixed_parts(taken) + fixed_parts(steps[done..]) == fixed_parts(steps)

  if check.depth_mm == expected {
    return plan.approve(earlier.goal, taken + steps[done..], earlier.water_factor, earlier.overtime)
  }

  rework = Rework { earlier, taken, progress }
  replan(rework) catch refusal {
    // A plan may serve a little more or less than the batch. That's what its ingredients were
    // weighed for, and what's known to fit in the pot.
    as_planned = Rework { ..rework, finish: :made_up_to(earlier.run.served), max_wait: 0 }
    replan(as_planned) catch _ {
      with_other_top_up(rework) else with_wait(rework) else fail refusal
    }
  }
}

// What a corrected plan is worked out from. The steps that were taken end with the check.
data Rework {
  earlier: read Plan,
  taken: [Step],
  progress: read Progress,
  finish: Finish = :to_batch,
  max_wait: Size = max_wait_minutes,
}

// Whether these steps begin with those that were taken, and keep all that's fixed in the earlier
// plan.
spec fn Rework.allows(self, steps: [Step]) -> Bool {
  steps.starts_with(@taken)
    and is_in_order(steps)
    and fixed_parts(steps) == fixed_parts(@earlier.recipe.steps)
}

spec fn Rework.is_sound(self) -> Bool {
  is_in_order(@taken)
    and (every step in @taken { step.minute <= @progress.pot.minute })
    and @progress.is_timely()
    and fixed_parts(@taken) + fixed_parts(@progress.remaining) == fixed_parts(@earlier.recipe.steps)
}

fn replan(rework: Rework) -> Plan {
  proved require rework.is_sound()
  claim if succeeds {
    identical(result.goal, rework.earlier.goal) and rework.allows(result.recipe.steps)
  }

  at_quickest_pace(pace => rework.approve(rework.settle(pace)))
}

// A whole timeline, and how it would turn out.
data Attempt { terms: Terms, steps: List<Step>, run: Run, error: F64 }

fn Rework.attempt(self, terms: Terms) -> Attempt {
  proved require @is_sound()
  claim if succeeds { @allows(result.steps) }

  goal = @earlier.goal
  steps = @taken + timeline.redraft(goal, @progress, Terms { ..terms, finish: @finish })
  run = simulation.cook(goal.kitchen, Recipe { ingredients: goal.original.ingredients, steps })
  Attempt { terms, error: planner.worst_error(goal, run), steps, run }
}

// Cuts the water until there's no surplus, and returns the attempt that came nearest. If that isn't
// enough, or the water doesn't fit, it leaves out all that's needless.
fn Rework.settle(self, pace: Pace) -> Attempt {
  proved require @is_sound()
  claim if succeeds { @allows(result.steps) }

  goal = @earlier.goal
  var factor = @earlier.water_factor, best: Attempt? = none
  for _ in 0..planner.max_rounds {
    tried = @attempt(Terms { water_factor: factor, pace }) catch _ { break }
    is_better = tried.error < (best?.error else F64.infinity())
    if is_better and tried.error <= planner.tolerance { best = copy tried }
    if not goal.has_surplus(tried.run.served) { return best else tried }
    factor *= F64(goal.batch) / F64(tried.run.served)
  }

  best else @without_needless_water(pace)
}

// Serving waits only if the batch would still be too large, and then until it has lost its surplus
// or the time is up.
fn Rework.without_needless_water(self, pace: Pace) -> Attempt {
  proved require @is_sound()
  claim if succeeds { @allows(result.steps) }

  goal = @earlier.goal
  terms = @sparing_terms(pace)
  on_time = @attempt(terms)
  if on_time.run.served * 100 <= goal.batch * (100 + plan.tolerance_percent) { return on_time }

  @attempt(Terms { ..terms, max_wait: @max_wait })
}

fn Rework.sparing_terms(self, pace: Pace) -> Terms {
  Terms { water_factor: @earlier.water_factor * token_share, pace, is_sparing: true }
}

// How much water goes in between the check and serving: as much as `settle` leaves, as much as the
// earlier plan's factor gives, or none that's needless while serving waits this many minutes.
type Watering = settled | uncut | sparing(wait: Size)

// Aiming for the batch can just miss a plan, if the weights leave the taste little room to be off.
// So this tries every top-up at serving, for the nearest to the batch and the smaller in a tie.
fn with_other_top_up(rework: Rework) -> Plan? {
  proved require rework.is_sound()
  claim if succeeds and result is some(found) {
    identical(found.goal, rework.earlier.goal) and rework.allows(found.recipe.steps)
  }

  for watering in [Watering.settled, :uncut, :sparing(0)] {
    bare = rework.bare(watering) else continue
    missing = rework.earlier.goal.batch - bare.run.served
    amounts = top_ups_that_work(rework.earlier.goal, bare.run)
    amount = amounts.min_by(each => ((each - missing).abs(), each)) else continue
    return rework.topped_up(bare, amount)
  }

  none
}

// The taste can need a wait that the surplus doesn't, and the cover can keep a surplus for good. So
// this tries every wait, from the shortest.
fn with_wait(rework: Rework) -> Plan? {
  proved require rework.is_sound()
  claim if succeeds and result is some(found) {
    identical(found.goal, rework.earlier.goal) and rework.allows(found.recipe.steps)
  }

  if rework.earlier.recipe.last_flame() is :off { return none }

  for wait in 1..=max_wait_minutes {
    bare = rework.bare(:sparing(wait)) else continue

    // Any more water than it takes is needless, and that's usually none.
    amount = top_ups_that_work(rework.earlier.goal, bare.run).min() else continue
    return rework.topped_up(bare, amount)
  }

  none
}

// A timeline with no top-up at serving, at the quickest pace that a cook can keep up with.
fn Rework.bare(self, watering: Watering) -> Attempt? {
  proved require @is_sound()
  claim if result is some(found) { @allows(found.steps) }

  rework = Rework { ..self, finish: :topped_up_by(0), max_wait: 0 }
  at_quickest_pace(pace => {
    tried = match watering {
      :settled => rework.settle(pace)
      :uncut => rework.attempt(Terms { water_factor: @earlier.water_factor, pace })
      :sparing(wait) => rework.attempt(Terms { ..@sparing_terms(pace), wait })
    }

    if has_too_many_top_ups(tried.steps) { fail Miss.top_ups }
    tried
  }) catch _ {
    none
  }
}

// The rounded top-ups at serving that would make this timeline a plan, with 0 for none.
fn top_ups_that_work(goal: goal.Goal, bare: Run) -> List<Size> {
  room = goal.kitchen.fill_limit() - bare.after_steps[bare.after_steps.size - 1].fill
  var amounts: List<Size> = [0]
  for amount in measure.all_within(room) { amounts.push(amount) }
  amounts.filter(amount => plan.would_do(goal, bare.broth, amount))
}

fn Rework.topped_up(self, bare: Attempt, amount: Size) -> Plan {
  proved require @is_sound()
  claim if succeeds {
    identical(result.goal, @earlier.goal) and @allows(result.recipe.steps)
  }

  @approve(Rework { ..self, finish: :topped_up_by(amount) }.attempt(bare.terms))
}

fn Rework.approve(self, best: Attempt) -> Plan {
  proved require @allows(best.steps)
  claim if succeeds {
    identical(result.goal, @earlier.goal) and result.recipe.steps == best.steps
  }

  proof recipe.outline_of_fixed_parts(@earlier.recipe.steps)

  // The weights are the earlier plan's, so the scale can still show them.
  spec goal = @earlier.goal
  proof weighing.weights_are_fixed(
    goal.kitchen_scale, @earlier.recipe.steps, goal.original.ingredients,
  )

  waited = best.run.after_minutes.size - @earlier.served_at()
  plan.approve(@earlier.goal, best.steps, @earlier.water_factor, @earlier.overtime + waited)
}
