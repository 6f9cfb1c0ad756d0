// Cooks a whole recipe, and keeps a record of the pot along the way.
import ./broth { Broth, Taste }
import ./kitchen { Kitchen }
import ./recipe { Action, Recipe, is_in_order }
import ./stockpot { Stockpot }

// The pot at one moment. Volumes are in microliters.
pub data Reading {
  celsius: F64,
  steeped: F64,
  simmer_per_mille: Int,
  broth: Int,
  fill: Int,
  broth_to_cover_bones: Int,
  broth_to_cover_meat: Int,
  is_standing_dry: Bool,
}

pub spec fn Reading.is_of(self, pot: Stockpot) -> Bool {
  identical(@celsius, pot.celsius)
    and identical(@steeped, pot.steeped)
    and @simmer_per_mille == pot.simmer_per_mille
    and @broth == pot.liquid()
    and @fill == pot.contents()
    and pot.is_least_cover(@broth_to_cover_bones)
    and @is_standing_dry == pot.counts_as_dry()
}

fn reading_of(pot: Stockpot) -> Reading {
  claim result.is_of(pot)

  Reading {
    celsius: pot.celsius,
    steeped: pot.steeped,
    simmer_per_mille: pot.simmer_per_mille,
    broth: pot.broth.volume(),
    fill: pot.fill(),
    broth_to_cover_bones: pot.broth_to_cover_bones(),
    broth_to_cover_meat: pot.broth_to_cover_meat(pot.flame),
    is_standing_dry: pot.is_standing_dry(),
  }
}

pub data Run {
  after_steps: List<Reading>,
  after_minutes: List<Reading>,
  depths: List<Int?>,  // After each step. Measuring every minute would slow the search for a plan.
  broth: Broth,        // As it's served.
  served: Int,         // Its microliters.
  taste: Taste,
}

// A claim can't edit a pot, so these two give it the pot that comes next, or none for a hazard.
fn after_step(take pot: Stockpot, action: Action) -> Stockpot? {
  pot.apply(action) catch _ { return none }
  pot
}

fn after_minute(take pot: Stockpot) -> Stockpot? {
  pot.pass_minute() catch _ { return none }
  pot
}

// What it means to cook a recipe: the pot at this minute, once `done` steps have been taken.
pub spec fn pot_at(kitchen: Kitchen, recipe: Recipe, done: Int, minute: Int) -> Stockpot? {
  decreases done + minute

  if done < 0 or done > recipe.steps.size or minute < 0 { return none }
  if done > 0 and recipe.steps[done - 1].minute == minute {
    return after_step(try pot_at(kitchen, recipe, done - 1, minute), recipe.steps[done - 1].action)
  }

  if minute > 0 {
    return after_minute(try pot_at(kitchen, recipe, done, minute - 1))
  }

  empty_pot(kitchen, recipe)
}

// Being optional lets the recursion above call this without proving that it returns.
fn empty_pot(kitchen: Kitchen, recipe: Recipe) -> Stockpot? {
  Stockpot(kitchen, recipe.ingredients)
}

// When the last of the first `done` steps is taken.
spec fn minute_after(recipe: Recipe, done: Int) -> Int {
  if 0 < done <= recipe.steps.size { recipe.steps[done - 1].minute } else { 0 }
}

// What the last check among the first `done` steps measured, unless something has gone in since.
spec fn measured_after(recipe: Recipe, done: Int) -> Size? {
  decreases done

  if done <= 0 or done > recipe.steps.size { return none }
  match recipe.steps[done - 1].action {
    :check(depth_mm) => depth_mm
    :add(_, _) | :pour(_, _) | :top_up(_, _) => none
    :heat(_) | :skim(_) | :remove(_) | :drain | :strain | :serve => measured_after(recipe, done - 1)
  }
}

// Whether every reading, and what's served, comes from cooking this recipe in this kitchen.
pub spec fn Run.is_of(self, kitchen: Kitchen, recipe: Recipe) -> Bool {
  end = minute_after(recipe, recipe.steps.size)
  @after_steps.size == recipe.steps.size
    and @after_minutes.size == end
    and reads_steps(@after_steps, kitchen, recipe)
    and @depths.size == recipe.steps.size
    and reads_depths(@depths, kitchen, recipe)
    and reads_minutes(@after_minutes, kitchen, recipe)
    and pot_at(kitchen, recipe, recipe.steps.size, end) is some(pot)
    and @broth == pot.broth
    and @served == pot.liquid()
    and @taste.is_of(pot.broth)
}

spec fn reads_steps(readings: [Reading], kitchen: Kitchen, recipe: Recipe) -> Bool {
  every at, reading in readings {
    pot_at(kitchen, recipe, at + 1, minute_after(recipe, at + 1)) is some(pot)
      and reading.is_of(pot)
  }
}

spec fn reads_depths(depths: [Int?], kitchen: Kitchen, recipe: Recipe) -> Bool {
  every at, depth in depths {
    pot_at(kitchen, recipe, at + 1, minute_after(recipe, at + 1)) is some(pot)
      and if depth is some(depth_mm) { pot.kitchen.has_depth(pot.contents(), depth_mm) }
  }
}

// A minute is read as it ends, before the steps that are due then.
spec fn reads_minutes(readings: [Reading], kitchen: Kitchen, recipe: Recipe) -> Bool {
  every minute, reading in readings {
    every done, next in recipe.steps {
      if minute_after(recipe, done) <= minute < next.minute {
        pot_at(kitchen, recipe, done, minute + 1) is some(pot) and reading.is_of(pot)
      }
    }
  }
}

// Whether the pot itself is safe after `done` steps and up to the minute `until`. Bones may go in
// before their water, so they count only if time passes.
spec fn is_safe_until(kitchen: Kitchen, recipe: Recipe, done: Int, until: Int) -> Bool {
  since = minute_after(recipe, done)
  every minute in since..=until {
    pot_at(kitchen, recipe, done, minute) is some(pot)
      and identical(pot.kitchen, kitchen)
      and pot.ingredients == recipe.ingredients
      and pot.is_low_enough(measured_after(recipe, done))
      and (since == until
        or (pot.keeps_bones_covered() and pot.keeps_meat_covered() and pot.keeps_floor_covered()))
  }
}

// Whether the run comes from cooking this recipe, and the pot never overflows, uncovers meat or
// bones, or boils too low along the way.
pub spec fn is_safe(run: Run, kitchen: Kitchen, recipe: Recipe) -> Bool {
  all = recipe.steps.size
  is_in_order(recipe.steps)
    and run.is_of(kitchen, recipe)
    and is_safe_until(kitchen, recipe, all, minute_after(recipe, all))
    and every done, next in recipe.steps { is_safe_until(kitchen, recipe, done, next.minute) }
}

// Fails with the first hazard that the recipe meets.
pub fn cook(kitchen: Kitchen, recipe: Recipe) -> Run {
  proved require is_in_order(recipe.steps)
  claim if succeeds { result.is_of(kitchen, recipe) }
  claim if succeeds { is_safe(result, kitchen, recipe) }

  var pot = Stockpot(kitchen, recipe.ingredients)
  var after_steps = List<Reading>(), after_minutes = List<Reading>(), depths = List<Int?>()
  for done, step in recipe.steps {
    invariant pot.minute == minute_after(recipe, done)
    invariant identical(pot_at(kitchen, recipe, done, pot.minute), some(pot))

    // The readings so far are the pot's, and it's no fuller than it may be.
    invariant after_steps.size == done and after_minutes.size == pot.minute
    invariant reads_steps(after_steps, kitchen, recipe)
    invariant depths.size == done and reads_depths(depths, kitchen, recipe)
    invariant reads_minutes(after_minutes, kitchen, recipe)
    invariant pot.is_low_enough(measured_after(recipe, done))

    // The pot was safe through every earlier wait.
    invariant every at in 0..done { is_safe_until(kitchen, recipe, at, recipe.steps[at].minute) }

    while pot.minute < step.minute {
      invariant minute_after(recipe, done) <= pot.minute <= step.minute
      invariant identical(pot_at(kitchen, recipe, done, pot.minute), some(pot))
      invariant pot.is_low_enough(measured_after(recipe, done))
      invariant is_safe_until(kitchen, recipe, done, pot.minute)

      pot.pass_minute()
      after_minutes.push(reading_of(pot))
    }

    pot.apply(step.action)
    after_steps.push(reading_of(pot))
    depths.push(pot.depth())
  }

  finished = pot.broth
  Run {
    after_steps,
    after_minutes,
    depths,
    broth: finished,
    served: finished.volume(),
    taste: finished.taste(),
  }
}
