// Corrects a plan while it cooks, from the depths that the cook measures.
import unicode
import ./goal { Goal }
import ./measure
import ./pace { Pace, at_quickest_pace }
import ./plan { Miss, Plan }
import ./planner
import ./recipe { Recipe, Step, fixed_parts, has_too_many_top_ups, is_in_order, outline }
import ./simulation { Run }
import ./timeline { Delay, Finish, Progress, Terms }
import ./units
import ./weighing

const max_wait_minutes = 120

// A depth that was measured after the steps of this minute.
pub data Check { minute: Size, depth_mm: Size }

// Reads text such as "2:24=10.5cm".
pub fn Check.read(text: Str) -> Check? {
  (clock, some(depth)) = text.cut('=') else return none
  Check {
    minute: try units.read_long_clock(unicode.trim(clock)),
    depth_mm: try Size.of(try units.read(unicode.trim(depth), :length)),
  }
}

// Why a check can't be of this plan's pot.
pub type Misreading = not_before_serving(served_at: Size) | no_depth | above_rim | no_water

// How many of these steps have been taken by the end of this minute.
spec fn taken_by(steps: [Step], minute: Int) -> Int {
  steps.find_where(step => step.minute > minute) else steps.size
}

// Fails with a misreading, or with a hazard or a miss if it finds no plan.
pub fn correct(earlier: Plan, check: Check) -> Plan {
  claim if succeeds { identical(result.goal, earlier.goal) }

  // The steps that were taken stay as they were, and the check comes straight after them.
  claim if succeeds {
    count = taken_by(earlier.recipe.steps, check.minute)
    count < result.recipe.steps.size
      and result.recipe.steps[..count] == earlier.recipe.steps[..count]
      and result.recipe.steps[count]
        == Step { minute: check.minute, action: :check(check.depth_mm) }
  }

  // So do the amounts of the ingredients, and the times of Mother's steps before serving.
  claim if succeeds {
    fixed_parts(result.recipe.steps) == fixed_parts(earlier.recipe.steps)
  }

  steps = earlier.recipe.steps
  done = steps.find_where(step => step.minute > check.minute)
    else fail Misreading.not_before_serving(earlier.served_at())
  var progress =
    Progress(earlier.goal, steps[..done], check.minute, steps[done..], earlier.overtime)
  expected = progress.pot.depth() else fail Misreading.no_depth

  checking = Step { minute: check.minute, action: :check(check.depth_mm) }
  progress.pot.apply(checking.action) catch hazard {
    fail if hazard.danger is :above_rim { Misreading.above_rim } else { Misreading.no_water }
  }

  taken = steps[..done] + [checking]

  // The check adds nothing to what's fixed.
  prove steps == steps[..done] + steps[done..]
  prove fixed_parts(taken) == fixed_parts(steps[..done])
  prove fixed_parts(taken) + fixed_parts(steps[done..]) == fixed_parts(steps)

  if check.depth_mm == expected {
    return plan.approve(earlier.goal, taken + steps[done..], earlier.water_factor, earlier.overtime)
  }

  Rework { earlier, taken, progress }.first_remedy()
}

// What a corrected plan is worked out from. The steps that were taken end with the check.
data Rework { earlier: read Plan, taken: [Step], progress: read Progress }

// Whether these steps begin with those that were taken, and keep all that's fixed in the earlier
// plan.
spec fn Rework.allows(self, steps: [Step]) -> Bool {
  steps.starts_with(@taken)
    and is_in_order(steps)
    and fixed_parts(steps) == fixed_parts(@earlier.recipe.steps)
}

spec fn Rework.is_sound(self) -> Bool {
  is_in_order(@taken)
    and (every step in @taken { step.minute <= @progress.pot.minute })
    and @progress.is_timely()
    and fixed_parts(@taken) + fixed_parts(@progress.remaining) == fixed_parts(@earlier.recipe.steps)
}

spec fn Rework.is_mended_by(self, mended: Plan) -> Bool {
  identical(mended.goal, @earlier.goal) and @allows(mended.recipe.steps)
}

// How much water goes in between the check and serving.
type Watering =
  | uncut                 // The earlier plan's share of Mother's.
  | cut                   // That share, made smaller until there's no surplus.
  | none_needless(Delay)  // Only what the cover needs. Serving may wait only with this.

// Every remedy, in the order that it's tried. Within a list, a watering gives way to the next if it
// leaves too much broth. If there's no plan, the reason is the one that the first remedy met.
fn Rework.first_remedy(self) -> Plan {
  proved require @is_sound()
  claim if succeeds { @is_mended_by(result) }

  least = Watering.none_needless(:on_time)
  boiled_down = Watering.none_needless(:for_surplus(max_wait_minutes))
  @made_up_to(@earlier.goal.batch, [:cut, least, boiled_down]) catch refusal {
    @made_up_as_before([:cut, least])
      else @with_nearest_top_up([:cut, least])
      else @with_nearest_top_up([:uncut])
      else @with_nearest_top_up([least])
      else @with_shortest_wait()
      else fail refusal
  }
}

fn Rework.made_up_to(self, broth: Int, waterings: [Watering]) -> Plan {
  proved require @is_sound()
  claim if succeeds { @is_mended_by(result) }

  at_quickest_pace(pace => @approve(@first_to_fit(waterings, pace, :made_up_to(broth))))
}

// A plan may serve a little more or less than the batch. That's what its ingredients were weighed
// for, and what's known to fit in the pot.
fn Rework.made_up_as_before(self, waterings: [Watering]) -> Plan? {
  proved require @is_sound()
  claim if result is some(found) { @is_mended_by(found) }

  @made_up_to(@earlier.run.served, waterings) catch _ { none }
}

// Aiming for the batch can just miss a plan, if the weights leave the taste little room to be off.
// So this tries every top-up at serving, for the nearest to the batch and the smaller in a tie.
fn Rework.with_nearest_top_up(self, waterings: [Watering]) -> Plan? {
  proved require @is_sound()
  claim if succeeds and result is some(found) { @is_mended_by(found) }

  bare = try @bare(waterings)
  missing = @earlier.goal.batch - bare.run.served
  amounts = top_ups_that_work(@earlier.goal, bare.run)
  @topped_up(bare, try amounts.min_by(each => ((each - missing).abs(), each)))
}

// The taste can need a wait that the surplus doesn't, and the cover can keep a surplus for good. So
// this tries every wait, from the shortest.
fn Rework.with_shortest_wait(self) -> Plan? {
  proved require @is_sound()
  claim if succeeds and result is some(found) { @is_mended_by(found) }

  if @earlier.recipe.last_flame() is :off { return none }

  for minutes in 1..=max_wait_minutes {
    bare = @bare([:none_needless(:exactly(minutes))]) else continue

    // Any more water than it takes is needless, and that's usually none.
    amount = top_ups_that_work(@earlier.goal, bare.run).min() else continue
    return @topped_up(bare, amount)
  }

  none
}

// A whole timeline, and how it would turn out.
data Attempt { terms: Terms, steps: List<Step>, run: Run, error: F64 }

// The timeline of the first watering that doesn't make too large a batch, or else of the last.
fn Rework.first_to_fit(self, waterings: [Watering], pace: Pace, finish: Finish) -> Attempt {
  proved require @is_sound()
  claim if succeeds { @allows(result.steps) }

  uncut = Terms { water_factor: @earlier.water_factor, pace, finish }
  most = @earlier.goal.batch * (100 + plan.tolerance_percent) / 100
  for at, watering in waterings {
    tried = match watering {
      :uncut => @attempt(uncut)
      :cut => @with_water_cut(uncut) else continue
      :none_needless(delay) => @attempt(without_needless_water(uncut, delay))
    }

    if tried.run.served <= most or at == waterings.size - 1 { return tried }
  }

  panic("only a cut can come to nothing, and no remedy ends with one")
}

// Mother's pours can't be left out, so they shrink to a token, and so does the level that a top-up
// aims for. That leaves only those for the cover, which count no steam until the pot boils.
fn without_needless_water(terms: Terms, delay: Delay) -> Terms {
  token_share = 0.001
  Terms { ..terms, water_factor: terms.water_factor * token_share, allows_for_warming: true, delay }
}

// Cuts the water until there's no surplus, and returns the attempt that came nearest. It's none if
// no attempt was near enough, and a surplus remains or the water doesn't fit.
fn Rework.with_water_cut(self, uncut: Terms) -> Attempt? {
  proved require @is_sound()
  claim if result is some(found) { @allows(found.steps) }

  goal = @earlier.goal
  var terms = uncut, best: Attempt? = none
  for _ in 0..planner.max_rounds {
    tried = @attempt(terms) catch _ { break }
    is_better = tried.error < (best?.error else F64.infinity())
    if is_better and tried.error <= planner.tolerance { best = copy tried }
    if not goal.has_surplus(tried.run.served) { return best else tried }
    terms.water_factor *= F64(goal.batch) / F64(tried.run.served)
  }

  best
}

fn Rework.attempt(self, terms: Terms) -> Attempt {
  proved require @is_sound()
  claim if succeeds { @allows(result.steps) }

  goal = @earlier.goal
  steps = @taken + timeline.redraft(goal, @progress, terms)
  run = simulation.cook(goal.kitchen, Recipe { ingredients: goal.original.ingredients, steps })
  Attempt { terms, error: planner.worst_error(goal, run), steps, run }
}

// A timeline with no top-up at serving, at the quickest pace that a cook can keep up with.
fn Rework.bare(self, waterings: [Watering]) -> Attempt? {
  proved require @is_sound()
  claim if result is some(found) { @allows(found.steps) }

  at_quickest_pace(pace => {
    tried = @first_to_fit(waterings, pace, :topped_up_by(0))
    if has_too_many_top_ups(tried.steps) { fail Miss.top_ups }
    tried
  }) catch _ {
    none
  }
}

// The rounded top-ups at serving that would make a bare timeline a plan, with 0 for none.
fn top_ups_that_work(goal: Goal, bare: Run) -> List<Size> {
  room = goal.kitchen.fill_limit() - bare.after_steps[bare.after_steps.size - 1].fill
  var amounts: List<Size> = [0]
  for amount in measure.all_within(room) { amounts.push(amount) }
  amounts.filter(amount => plan.would_do(goal, copy bare.broth, amount))
}

fn Rework.topped_up(self, bare: Attempt, amount: Size) -> Plan {
  proved require @is_sound()
  claim if succeeds { @is_mended_by(result) }

  @approve(@attempt(Terms { ..bare.terms, finish: :topped_up_by(amount) }))
}

fn Rework.approve(self, best: Attempt) -> Plan {
  proved require @allows(best.steps)
  claim if succeeds {
    identical(result.goal, @earlier.goal) and result.recipe.steps == best.steps
  }

  proof recipe.outline_of_fixed_parts(@earlier.recipe.steps)

  // The weights are the earlier plan's, so the scale can still show them.
  spec goal = @earlier.goal
  proof weighing.weights_are_fixed(
    goal.kitchen_scale, @earlier.recipe.steps, goal.original.ingredients,
  )

  waited = best.run.after_minutes.size - @earlier.served_at()
  plan.approve(@earlier.goal, best.steps, @earlier.water_factor, @earlier.overtime + waited)
}
