// What a recipe is made of: ingredients, and steps at given minutes.
import ./heat { Flame }
import ./units { Dimension }

// Ten tonnes, or ten thousand liters. The limit keeps a pot's totals in micrograms within an Int.
pub const max_amount = 10_000_000_000

// Milligrams or microliters. No step can be for none of something.
pub type Amount = Int where 1 <= it <= max_amount

// How an ingredient gets into the broth.
pub type Release =
  | steeps(half_life: Int)  // The seconds of boiling that draw out half of its flavor.
  | dissolves(salt_per_mille: Int)

// Bulk and water are the milliliters that a kilogram of it (or a liter of sauce) adds to the pot.
pub table Kind | measured_by: Dimension | bulk: Size | water: Size | usual_release: Release {
  bones        | :mass                  | 770        | 0           | :steeps(180 * 60)
  meat         | :mass                  | 950        | 0           | :steeps(60 * 60)
  vegetable    | :mass                  | 1_000      | 0           | :steeps(40 * 60)
  spice        | :mass                  | 1_000      | 0           | :steeps(25 * 60)
  salt         | :mass                  | 350        | 0           | :dissolves(1_000)
  seasoning    | :mass                  | 620        | 0           | :dissolves(0)
  sauce        | :volume                | 150        | 850         | :dissolves(280)
}

pub data Ingredient { name: Text, kind: Kind, release: Release }

pub type Water = cold | boiling

// An ingredient is named by its position in the recipe's list of them.
pub type Action =
  | add(ingredient: Size, amount: Amount)
  | pour(water: Water, amount: Amount)
  | top_up(water: Water, amount: Amount)  // Water that the original recipe didn't call for.
  | heat(Flame)
  | skim(amount: Amount)
  | remove(ingredient: Size)
  | drain   // Pours away all the liquid and rinses what's left, as after parboiling.
  | strain  // Takes out all the solids.
  | serve

pub data Step { minute: Size, action: Action }

// The steps are in order of time, and the last one serves the broth.
pub data Recipe { ingredients: List<Ingredient>, steps: List<Step> }

// Whether the times never go backward.
pub spec fn is_in_order(steps: [Step]) -> Bool {
  every later in 0..steps.size {
    every earlier in 0..later { steps[earlier].minute <= steps[later].minute }
  }
}

// What a step does, whatever its amount. A top-up isn't one of the recipe's own steps.
pub spec fn Action.gist(self) -> Action? {
  match self {
    :add(ingredient, _) => :add(ingredient, 1)
    :pour(water, _) => :pour(water, 1)
    :skim(_) => :skim(1)
    :top_up(_, _) => none
    :heat(_) | :remove(_) | :drain | :strain | :serve => self
  }
}

// The steps in their order, without times, amounts or top-ups.
pub spec fn outline(steps: [Step]) -> [Action] { steps.filter_map(step => step.action.gist()) }

pub proof fn same_outline(a: [Step], b: [Step]) {
  require a.size == b.size and every at, step in a { step.action.gist() == b[at].action.gist() }
  claim outline(a) == outline(b)

  if a.size > 0 { same_outline(a[..a.size - 1], b[..b.size - 1]) }
}

// Whether this step is a top-up, other than the one that makes up the batch at serving.
spec fn is_interruption(steps: [Step], at: Int) -> Bool {
  steps.get(at) is some(step)
    and step.action is :top_up(_, _)
    and not (steps.get(at + 1) is some(next)
      and next.action is :serve
      and next.minute == step.minute)
}

// Whether no hour has more than six of those.
pub spec fn has_few_top_ups(steps: [Step]) -> Bool {
  every start: Int {
    range_list(0, steps.size).count(at => {
      is_interruption(steps, at) and start <= steps[at].minute < start + 60
    }) <= 6
  }
}

pub fn total_added(steps: [Step], ingredient: Size) -> Int {
  steps.sum(step => if step.action is :add(added, amount) and added == ingredient {
    amount
  } else {
    0
  })
}
