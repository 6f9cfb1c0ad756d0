// Drafts a timeline by cooking Mother's steps in the new pot, and adding water where it's needed.
import ./goal { Goal }
import ./heat { Flame, boiling_point }
import ./measure
import ./pace { Pace, minutes_of_cover }
import ./recipe { Action, Amount, Recipe, Step, Water, fixed_parts, is_in_order, outline }
import ./simulation { Reading, Run }
import ./stockpot { Hazard, Stockpot }

// The cook looks at the level this often, unless meat, bones or the pot's floor are about to show.
const minutes_between_looks = 5

// A quicker warm-up may lose this share of the steeping, which larger amounts then make up.
const steeping_to_spare = 0.1

// A mistyped boiling test can describe a pot that takes years to warm. No recipe is as long as
// this.
const max_warming_minutes = 100 * 60

// What to multiply Mother's water by, and her amount of each ingredient.
pub data Factors { water: F64, ingredients: List<F64> }

// Mother's step, with my amount of any ingredient that it adds.
fn Factors.weigh(self, step: Step) -> Step {
  claim result.action.gist() == step.action.gist()

  :add(at, amount) = step.action else return step
  Step { ..step, action: :add(at, measure.nearest(F64(amount) * @ingredients[at])) }
}

// When Mother's steps are taken: as this pot's warming allows, or at the minute that each had in an
// earlier draft.
pub type Timing = by_warmth | fixed(minutes: List<Size>)

pub fn Timing.of_draft(steps: [Step]) -> Timing {
  :fixed(mothers_steps(steps).map(step => step.minute))
}

// Mother's wait for her step at `next`, which is her minutes from `first` until `end`. If it has a
// warm-up on a high flame, `first` is the last minute of that, and stands for all of mine.
data Wait { next: Size, first: Size, end: Size, has_warm_up: Bool }

// A top-up's position in the steps, and the pot just before it.
data TopUp { position: Size, pot: Stockpot }

// A plan that's partly cooked.
pub data Progress {
  pot: Stockpot,
  topped_up_at: Size?,    // The minute of the latest top-up.
  remaining: List<Step>,  // Mother's steps that are still to come, as the plan has them.
  overtime: Size,         // The minutes that earlier checks have put off serving.
}

// Whether the remaining steps are in order, and none is overdue.
pub spec fn Progress.is_timely(self) -> Bool {
  is_in_order(@remaining) and every step in @remaining { step.minute >= @pot.minute }
}

fn mothers_steps(steps: [Step]) -> List<Step> {
  claim fixed_parts(result) == fixed_parts(steps)
  claim if is_in_order(steps) { is_in_order(result) }
  claim every step in result { steps.has(step) }

  var hers = List<Step>()
  for at, step in steps {
    invariant fixed_parts(hers) == fixed_parts(steps[..at])

    if step.action is not :top_up(_, _) | :check(_) { hers.push(step) }
  }

  hers
}

// Cooks the steps that have been taken, and waits until this minute.
pub fn Progress.new(
  goal: Goal,
  taken: [Step],
  minute: Size,
  ahead: [Step],
  overtime: Size = 0,
) -> Progress {
  proved require every step in taken { step.minute <= minute }
  proved require is_in_order(ahead) and every step in ahead { step.minute >= minute }
  claim if succeeds { result.pot.minute == minute and result.is_timely() }
  claim if succeeds { fixed_parts(result.remaining) == fixed_parts(ahead) }

  var pot = Stockpot(goal.kitchen, goal.original.ingredients)
  for step in taken {
    while pot.minute < step.minute { pot.pass_minute() }
    pot.apply(step.action)
  }

  while pot.minute < minute { pot.pass_minute() }
  Progress {
    pot,
    topped_up_at: taken.last_where(step => step.action is :top_up(_, _))?.minute,
    remaining: mothers_steps(ahead),
    overtime,
  }
}

// How the top-up at serving is worked out. One that's given outright may be nothing.
pub type Finish = to_batch | made_up_to(Int) | topped_up_by(Size)

// How long serving is put off: by so many minutes, or while a surplus boils away.
pub type Delay = on_time | exactly(minutes: Size) | for_surplus(max_minutes: Size)

// How a draft may use water and time.
pub data Terms {
  water_factor: F64,
  pace: Pace = :as_asked,
  finish: Finish = :to_batch,
  // Whether a top-up for the cover allows for a pot that isn't boiling yet.
  allows_for_warming: Bool = false,
  delay: Delay = :on_time,
}

type Draft {
  goal: read Goal,
  terms: Terms,
  room_to_keep: List<Int>,  // Before each of Mother's steps.
  pot: Stockpot,
  start: Size,  // The minute that the draft begins at.
  steps: List<Step> = [],
  last_top_up: TopUp? = none,
  earlier_top_up: Size?,  // The minute of the last one before this draft, which can't grow.
}
  claim is_in_order(@steps)
  claim @start <= @pot.minute and every step in @steps { @start <= step.minute <= @pot.minute }
  claim if @last_top_up is some(last) { last.pot.minute <= @pot.minute }

// A draft that goes on from this pot. `ahead` is the rest of Mother's steps, with my amounts of the
// ingredients.
fn Draft.new(
  goal: Goal,
  terms: Terms,
  take pot: Stockpot,
  ahead: [Step],
  earlier_top_up: Size? = none,
) -> Draft {
  rooms = room_to_keep(goal.original, ahead, terms.water_factor)
  Draft { goal, terms, room_to_keep: rooms, start: pot.minute, pot, earlier_top_up }
}

// Fails with a hazard if water alone can't avoid it.
pub fn draft(
  goal: Goal,
  factors: Factors,
  pace: Pace = :as_asked,
  timing: Timing = :by_warmth,
) -> List<Step> {
  // Apart from top-ups, the timeline has exactly Mother's steps, in her order.
  claim if succeeds { outline(result) == outline(goal.original.steps) }
  claim if succeeds { is_in_order(result) }

  weighed = goal.original.steps.map(step => factors.weigh(step))
  terms = Terms { water_factor: factors.water, pace }
  var drafted = Draft(goal, terms, Stockpot(goal.kitchen, goal.original.ingredients), weighed)
  for at, step in weighed {
    wait = drafted.her_wait(at)
    due = match timing {
      :by_warmth => drafted.warm_up(wait)
      :fixed(minutes) => minutes[at]
    }

    drafted.cook_until(wait, due)
    if step.action is :serve { drafted.finish(at) }
    drafted.perform(drafted.fitted(step.action, at))
  }

  take drafted.steps
}

// Drafts the steps after a check. The ingredients and the times stay as they were planned, and the
// top-ups, the skims and Mother's water are worked out afresh.
pub fn redraft(goal: Goal, progress: Progress, terms: Terms) -> List<Step> {
  require progress.remaining.last()?.action == :serve
  proved require progress.is_timely()
  claim if succeeds { fixed_parts(result) == fixed_parts(progress.remaining) }
  claim if succeeds {
    is_in_order(result) and every step in result { step.minute >= progress.pot.minute }
  }

  var drafted = Draft(goal, terms, progress.pot, progress.remaining, progress.topped_up_at)
  first = goal.original.steps.size - progress.remaining.size
  last = progress.remaining.size - 1
  for offset, planned in progress.remaining[..last] {
    invariant fixed_parts(drafted.steps) == fixed_parts(progress.remaining[..offset])
    invariant drafted.pot.minute <= progress.remaining[offset].minute

    drafted.cook_until(drafted.her_wait(first + offset), planned.minute)
    drafted.perform(drafted.fitted(planned.action, first + offset))
  }

  due = progress.remaining[last].minute
  drafted.cook_until(drafted.her_wait(first + last), due - progress.overtime)
  drafted.boil_down(due)
  drafted.finish(first + last)
  drafted.perform(:serve)
  take drafted.steps
}

// Mother's later water is still poured in a full pot, but most of it can wait for a top-up.
fn least_pour(hers: Amount, water_factor: F64) -> Amount {
  measure.nearest(F64(hers) * water_factor / 10.0)
}

fn her_pour(original: Recipe, at: Size) -> Amount {
  :pour(_, amount) = original.steps[at].action else panic("this step of hers is a pour")
  amount
}

// For each step that's ahead, the room that it and those after it need, until the pot is next
// drained or strained. The positions are those of Mother's steps.
fn room_to_keep(original: Recipe, ahead: [Step], water_factor: F64) -> List<Int> {
  var rooms = List.filled(original.steps.size + 1, 0)
  first = original.steps.size - ahead.size
  for at in reverse first..original.steps.size {
    rooms[at] = match ahead[at - first].action {
      :add(ingredient, amount) => {
        kind = original.ingredients[ingredient].kind
        rooms[at + 1] + (amount * (kind.bulk + kind.water)).ceil_div(1_000)
      }
      :pour(_, _) => rooms[at + 1] + least_pour(her_pour(original, at), water_factor)
      :drain | :strain => 0
      :top_up(_, _) | :check(_) | :heat(_) | :skim(_) | :remove(_) | :serve => rooms[at + 1]
    }
  }

  rooms
}

fn Draft.perform(edit self, action: Action) {
  claim if succeeds and action.gist() is some(gist) {
    outline(@steps) == outline(old @steps) + [gist]
  } else {
    outline(@steps) == outline(old @steps)
  }

  claim if succeeds {
    fixed_parts(@steps)
      == fixed_parts(old @steps) + fixed_parts([Step { minute: @pot.minute, action }])
  } else {
    @steps == old @steps
  }

  claim @pot.minute == old @pot.minute

  @pot.apply(action)
  @steps.push(Step { minute: @pot.minute, action })
}

fn Draft.room(self) -> Int { @goal.kitchen.fill_limit() - @pot.fill() }

// The step at this position, with its water or its skim fitted to the pot as it is now.
fn Draft.fitted(self, planned: Action, at: Size) -> Action {
  claim result.gist() == planned.gist()
  claim if planned is :add(_, _) { result == planned }

  match planned {
    :pour(water, _) => :pour(water, @pour_for(at))
    :skim(_) => :skim(skim_for(@goal, at, @pot))
    :add(_, _) | :top_up(_, _) | :check(_) | :heat(_) | :remove(_) | :drain | :strain | :serve =>
      planned
  }
}

// Taking the same share of the broth as Mother did takes the same share of the salt.
fn skim_for(goal: Goal, at: Size, pot: Stockpot) -> Amount {
  :skim(hers) = goal.original.steps[at].action else panic("this step of hers is a skim")
  share = F64(hers) / F64(hers + goal.mothers.after_steps[at].broth)
  exact = F64(pot.broth.volume()) * share
  measure.down(exact.round().to_int_clamped(1, recipe.max_amount))
}

// Mother's water in proportion, but less if the pot is too small, or more if meat or bones need it.
fn Draft.pour_for(self, at: Size) -> Amount {
  hers = her_pour(@goal.original, at)
  multiplied = measure.nearest(F64(hers) * @terms.water_factor)
  fitted = water_within(multiplied, @room() - @room_to_keep[at + 1])
  first_steam = @goal.kitchen.stove.steam(:high, 60.0)
  covering = water_within(@shortfall(@flame_after_pour(at)) + first_steam, @room())
  max(max(fitted, covering), least_pour(hers, @terms.water_factor))
}

// The flame that this pour has to cover the meat for. It's off if more water goes in, or meat comes
// out, before any time passes over a flame.
fn Draft.flame_after_pour(self, at: Size) -> Flame {
  original = @goal.original
  var flame = @pot.flame
  for next in at + 1..original.steps.size {
    step = original.steps[next]
    if flame is not :off and step.minute > original.steps[next - 1].minute { return flame }
    match step.action {
      :heat(changed) => flame = changed
      :pour(_, _) | :top_up(_, _) | :drain | :strain => break
      :remove(ingredient) => if original.ingredients[ingredient].kind is :meat { break }
      :add(_, _) | :check(_) | :skim(_) | :serve => {}
    }
  }

  :off
}

// A measurable amount of water that's at least what's wanted, or else as much as there's room for.
fn water_within(wanted: Int, room: Int) -> Int {
  if wanted <= 0 or room <= 0 { return 0 }
  min(measure.up(min(wanted, room)), measure.down(room))
}

// The water it would take to cover the bones, keep the pot wet and cover the meat for this flame.
// It's negative if there's some to spare.
fn Draft.shortfall(self, flame: Flame) -> Int {
  for_heap = max(@pot.broth_to_cover_bones(), @pot.broth_to_cover_meat(flame))
  needed = max(for_heap, @pot.broth_to_cover_floor())
  max(needed - @pot.broth.volume(), 1 - @pot.broth.water)
}

fn Draft.her_wait(self, next: Size) -> Wait {
  start = if next == 0 { 0 } else { @goal.original.steps[next - 1].minute }
  end = @goal.original.steps[next].minute
  has_warm_up = @pot.flame is :high and start < end
  first = if has_warm_up { last_minute_of_warming(@goal.mothers, start, end) } else { start }
  Wait { next, first, end, has_warm_up }
}

// Cooks through any warm-up, for as long as this pot needs, and returns the minute that the step is
// due. The rest of the wait is as long as Mother's.
fn Draft.warm_up(edit self, wait: Wait) -> Size {
  claim outline(@steps) == outline(old @steps)

  if not wait.has_warm_up { return @pot.minute + (wait.end - wait.first) }

  celsius = @goal.mothers.after_minutes[wait.first].celsius
  steeped = @pot.steeped + least_steeping(@goal, wait.next, wait.first)
  for _ in 0..max_warming_minutes {
    @cook_minute(wait.next, wait.first)
    if @pot.celsius >= celsius and @pot.steeped >= steeped {
      return @pot.minute + (wait.end - wait.first - 1)
    }
  }

  fail Hazard { minute: @pot.minute, danger: :never_warms }
}

// Cooks from anywhere in the wait until its step is due. Each minute stands for the one of Mother's
// that's as long before her step.
fn Draft.cook_until(edit self, wait: Wait, due: Size) {
  claim outline(@steps) == outline(old @steps)
  claim fixed_parts(@steps) == fixed_parts(old @steps)
  claim if succeeds { @pot.minute == max(due, old @pot.minute) }

  while @pot.minute < due {
    @cook_minute(wait.next, max(wait.end - (due - @pot.minute), wait.first))
  }
}

// Cooks on past the end of Mother's recipe, until serving was planned and then for any delay. No
// minute of hers stands for these, so it tops up only for the cover.
fn Draft.boil_down(edit self, planned: Size) {
  claim fixed_parts(@steps) == fixed_parts(old @steps)

  (due, latest) = match @terms.delay {
    :on_time => (planned, planned)
    :exactly(minutes) => (planned + minutes, planned + minutes)
    :for_surplus(max_minutes) => (planned, planned + max_minutes)
  }

  while @pot.minute < latest {
    can_lose_surplus = @pot.flame is not :off and @goal.has_surplus(@pot.broth.volume())
    if @pot.minute >= due and not can_lose_surplus { break }

    amount = if @urgent_need() > 0 { @cover_for(max(due - @pot.minute, 1)) } else { 0 }
    if amount > 0 { @perform(:top_up(:boiling, amount)) }
    @pot.pass_minute()
  }
}

// How much the warm-up before the step at `next` has to steep. That only matters in a short recipe,
// where much of the flavor comes out on the way to the boil.
fn least_steeping(goal: Goal, next: Size, warmed: Size) -> F64 {
  ahead = goal.original.steps[next..].find_where(step => step.action is :drain | :strain | :serve)
  last = next + (ahead else panic("a recipe ends by serving"))
  if goal.original.steps[last].action is :drain { return 0.0 }

  before = goal.mothers.after_steps[next - 1].steeped
  while_warming = goal.mothers.after_minutes[warmed].steeped - before
  in_all = goal.mothers.after_steps[last].steeped - before
  while_warming - steeping_to_spare * in_all
}

fn last_minute_of_warming(run: Run, start: Size, end: Size) -> Size {
  boiling = run.after_minutes[start..end].find_where(reading => reading.celsius >= boiling_point)
  if boiling is some(offset) { start + offset } else { end - 1 }
}

// Cooks for a minute that stands for this one of Mother's, on the way to her step at `next`.
fn Draft.cook_minute(edit self, next: Size, her_minute: Size) {
  claim outline(@steps) == outline(old @steps)
  claim fixed_parts(@steps) == fixed_parts(old @steps)
  claim if succeeds { @pot.minute == old @pot.minute + 1 }

  water = @water_for(@goal.mothers.after_minutes[her_minute])
  while @is_too_soon() and @urgent_need() > 0 {
    is_enlarged = @enlarge_last_top_up(water, next) catch _ { false }
    if not is_enlarged { break }
  }

  amount = @top_up_for(next, her_minute)
  if amount > 0 {
    @last_top_up = TopUp { position: @steps.size, pot: @pot }
    @perform(:top_up(water, amount))
  }

  @pot.pass_minute()
}

// Boiling water would spoil a cold soak, so a pot off the flame gets whichever is nearer to the
// temperature of Mother's.
fn Draft.water_for(self, hers: Reading) -> Water {
  lukewarm = (@goal.kitchen.stove.room_celsius + boiling_point) / 2.0
  if @pot.flame is :off and hers.celsius < lukewarm { :cold } else { :boiling }
}

fn Draft.is_too_soon(self) -> Bool {
  latest = @last_top_up?.pot.minute else @earlier_top_up
  latest is some(minute) and @pot.minute - minute < @terms.pace.gap
}

// The water that it takes to get through the next minute.
fn Draft.urgent_need(self) -> Int {
  @shortfall(@pot.flame) + @pot.stove().steam(@pot.flame, 60.0)
}

// Goes back and puts that water in with the last top-up, to save making another. It changes nothing
// if that wouldn't help, or if it fails with a hazard.
fn Draft.enlarge_last_top_up(edit self, water: Water, next: Size) -> Bool {
  claim outline(@steps) == outline(old @steps)
  claim fixed_parts(@steps) == fixed_parts(old @steps)
  claim @pot.minute == old @pot.minute

  last = @last_top_up else return false
  var pot = last.pot, steps = @steps
  for at in last.position..steps.size {
    while pot.minute < steps[at].minute { pot.pass_minute() }
    match steps[at].action {
      :top_up(poured, amount) => {
        if poured != water { return false }
        total = Amount.of(amount + @urgent_need()) else return false  // No pot holds more.
        steps[at].action = :top_up(water, measure.up(total))
      }
      // The steps since the top-up are Mother's, and end just before her step at `next`.
      :skim(_) => steps[at].action = :skim(skim_for(@goal, next - (steps.size - at), pot))
      :check(_) | :drain => return false
      :add(_, _) | :pour(_, _) | :heat(_) | :remove(_) | :strain | :serve => {}
    }

    pot.apply(steps[at].action)
  }

  while pot.minute < @pot.minute { pot.pass_minute() }
  proof recipe.same_outline(steps, @steps)
  proof recipe.same_fixed_parts(steps, @steps)
  @pot = pot
  @steps = steps
  true
}

fn Draft.top_up_for(self, next: Size, her_minute: Size) -> Int {
  if @pot.is_standing_dry() { return 0 }

  level = measure.nearest(F64(@goal.mothers.after_minutes[her_minute].broth) * @terms.water_factor)
  missing = level - @pot.broth.volume()
  is_urgent = @urgent_need() > 0

  // Boiling water would heat a pot that's still warming up, or is meant to be cooling.
  has_drifted = @terms.pace.follows_drift
    and not @is_too_soon()
    and @pot.flame is not :off
    and @pot.celsius >= boiling_point
    and her_minute % minutes_between_looks == 0
    and min(missing, @room() - @room_to_keep[next]) * 1_000
      >= level * @goal.kitchen.rates.drift_per_mille
  if not is_urgent and not has_drifted { return 0 }

  max(
    water_within(missing, @room() - @room_to_keep[next]),
    @cover_for(@goal.original.steps[next].minute - her_minute),
  )
}

// A top-up for the cover, when the next step is this many minutes away.
fn Draft.cover_for(self, minutes: Int) -> Int {
  var boiling = min(minutes, minutes_of_cover)
  if @terms.allows_for_warming { boiling -= @pot.minutes_before_boiling(boiling - 1) }
  water_within(@shortfall(@pot.flame) + @pot.stove().steam(@pot.flame, 60.0) * boiling, @room())
}

// Makes the top-up at serving. A batch that the pot can't hold overflows here.
fn Draft.finish(edit self, serve_at: Size) {
  claim outline(@steps) == outline(old @steps)
  claim fixed_parts(@steps) == fixed_parts(old @steps)

  amount = match @terms.finish {
    :to_batch => @water_to_make(@goal.batch)
    :made_up_to(broth) => @water_to_make(broth)
    :topped_up_by(given) => given
  }

  if amount > 0 {
    @perform(:top_up(@water_for(@goal.mothers.after_steps[serve_at]), amount))
  }
}

// It takes none if the pot is within 1% of this much broth already.
fn Draft.water_to_make(self, broth: Int) -> Int {
  missing = broth - @pot.broth.volume()
  if missing * 100 > broth { measure.down(missing) } else { 0 }
}
