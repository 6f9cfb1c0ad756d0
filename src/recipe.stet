// What a recipe is made of: ingredients, and steps at given minutes.
import ./heat { Flame }
import ./units { Dimension }

// Ten tonnes, or ten thousand liters. The limit keeps a pot's totals in micrograms within an Int.
pub const max_amount = 10_000_000_000

// Milligrams or microliters. No step can be for none of something.
pub type Amount = Int where 1 <= it <= max_amount

// How an ingredient gets into the broth.
pub type Release =
  | steeps(half_life: Int)  // The seconds of boiling that draw out half of its flavor.
  | dissolves(salt_per_mille: Int)

// Bulk and water are the milliliters that a kilogram of it (or a liter of sauce) adds to the pot.
pub table Kind | measured_by: Dimension | bulk: Size | water: Size | usual_release: Release {
  bones        | :mass                  | 770        | 0           | :steeps(180 * 60)
  meat         | :mass                  | 950        | 0           | :steeps(60 * 60)
  vegetable    | :mass                  | 1_000      | 0           | :steeps(40 * 60)
  spice        | :mass                  | 1_000      | 0           | :steeps(25 * 60)
  salt         | :mass                  | 350        | 0           | :dissolves(1_000)
  seasoning    | :mass                  | 620        | 0           | :dissolves(0)
  sauce        | :volume                | 150        | 850         | :dissolves(280)
}

pub data Ingredient { name: Text, kind: Kind, release: Release }

pub type Water = cold | boiling

// An ingredient is named by its position in the recipe's list of them.
pub type Action =
  | add(ingredient: Size, amount: Amount)
  | pour(water: Water, amount: Amount)
  | top_up(water: Water, amount: Amount)  // Water that the original recipe didn't call for.
  | check(depth_mm: Size)                 // What the cook measured with a ruler.
  | heat(Flame)
  | skim(amount: Amount)
  | remove(ingredient: Size)
  | drain   // Pours away all the liquid and rinses what's left, as after parboiling.
  | strain  // Takes out all the solids.
  | serve

pub fn Action.puts_something_in(self) -> Bool { self is :add(_, _) | :pour(_, _) | :top_up(_, _) }

pub data Step { minute: Size, action: Action }

// The steps are in order of time, and the last one serves the broth.
pub data Recipe { ingredients: List<Ingredient>, steps: List<Step> }

// The flame that the broth is served from.
pub fn Recipe.last_flame(self) -> Flame {
  var flame = Flame.off
  for step in @steps {
    if step.action is :heat(changed) { flame = changed }
  }

  flame
}

// Whether the times never go backward.
pub spec fn is_in_order(steps: [Step]) -> Bool {
  every later in 0..steps.size {
    every earlier in 0..later { steps[earlier].minute <= steps[later].minute }
  }
}

// What a step does, whatever its amount. Top-ups and checks aren't the recipe's own steps.
pub spec fn Action.gist(self) -> Action? {
  match self {
    :add(ingredient, _) => :add(ingredient, 1)
    :pour(water, _) => :pour(water, 1)
    :skim(_) => :skim(1)
    :top_up(_, _) | :check(_) => none
    :heat(_) | :remove(_) | :drain | :strain | :serve => self
  }
}

// The steps in their order, without times, amounts, top-ups or checks.
pub spec fn outline(steps: [Step]) -> [Action] { steps.filter_map(step => step.action.gist()) }

pub proof fn same_outline(a: [Step], b: [Step]) {
  require a.size == b.size and every at, step in a { step.action.gist() == b[at].action.gist() }
  claim outline(a) == outline(b)

  if a.size > 0 { same_outline(a[..a.size - 1], b[..b.size - 1]) }
}

// What no check may change about one of Mother's steps. That's all but the amount of her water or
// of a skim, and the time of serving.
pub spec fn Step.fixed_part(self) -> Step? {
  match @action {
    :add(_, _) => self
    :serve => Step { minute: 0, action: :serve }
    else => Step { minute: @minute, action: try @action.gist() }
  }
}

pub spec fn fixed_parts(steps: [Step]) -> [Step] { steps.filter_map(step => step.fixed_part()) }

pub proof fn same_fixed_parts(a: [Step], b: [Step]) {
  require a.size == b.size and every at, step in a { step.fixed_part() == b[at].fixed_part() }
  claim fixed_parts(a) == fixed_parts(b)

  if a.size > 0 { same_fixed_parts(a[..a.size - 1], b[..b.size - 1]) }
}

// A step's fixed part has its gist.
pub proof fn outline_of_fixed_parts(steps: [Step]) {
  claim outline(fixed_parts(steps)) == outline(steps)

  if steps.size > 0 { outline_of_fixed_parts(steps[..steps.size - 1]) }
}

// Whether this step is a top-up, other than the one that makes up the batch at serving.
spec fn is_interruption(steps: [Step], at: Int) -> Bool {
  steps.get(at) is some(step)
    and step.action is :top_up(_, _)
    and not (steps.get(at + 1) is some(next)
      and next.action is :serve
      and next.minute == step.minute)
}

// How many of the first `done` steps are such top-ups in the hour from `start`.
spec fn top_ups_in_hour(steps: [Step], done: Int, start: Int) -> Int {
  range_list(0, done).count(at => {
    is_interruption(steps, at) and start <= steps[at].minute < start + 60
  })
}

pub spec fn has_few_top_ups(steps: [Step]) -> Bool {
  every start: Int { top_ups_in_hour(steps, steps.size, start) <= 6 }
}

pub const max_top_ups_per_hour = 6

// Whether a top-up and the sixth after it are less than an hour apart.
pub fn has_too_many_top_ups(steps: [Step]) -> Bool {
  proved require is_in_order(steps)
  claim result or has_few_top_ups(steps)

  var minutes = List<Size>()
  for at, step in steps {
    invariant every start: Int {
      top_ups_in_hour(steps, at, start) == minutes.count(minute => start <= minute < start + 60)
    }

    invariant every start: Int { top_ups_in_hour(steps, at, start) <= 6 }
    invariant minutes.is_sorted()
    invariant every minute in minutes { at > 0 and minute <= steps[at - 1].minute }

    is_at_serving = steps.get(at + 1) == Step { minute: step.minute, action: :serve }
    if step.action is not :top_up(_, _) or is_at_serving { continue }
    if minutes.get(minutes.size - max_top_ups_per_hour) is some(earlier)
        and step.minute - earlier < 60 {
      return true
    }

    prove every start: Int {
      if step.minute < start + 60 { minutes.count(minute => start <= minute < start + 60) <= 5 }
    } by {
      only_the_last(minutes, start, 5)
    }

    minutes.push(step.minute)
  }

  false
}

// If all but the last few times are before an hour starts, that hour has at most those few.
proof fn only_the_last(minutes: [Size], start: Int, few: Size) {
  claim if every at in 0..minutes.size - few { minutes[at] < start } {
    minutes.count(minute => start <= minute < start + 60) <= few
  }

  if few > 0 and minutes.size > 0 { only_the_last(minutes[..minutes.size - 1], start, few - 1) }
}

pub fn total_added(steps: [Step], ingredient: Size) -> Int {
  steps.sum(step => if step.action is :add(added, amount) and added == ingredient {
    amount
  } else {
    0
  })
}
