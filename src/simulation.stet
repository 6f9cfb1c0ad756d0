// Cooks a whole recipe, and keeps a record of the pot along the way.
import ./broth { Taste }
import ./kitchen { Kitchen }
import ./recipe { Recipe, is_in_order }
import ./stockpot { Stockpot }

// The pot at one moment. Volumes are in microliters.
pub data Reading {
  celsius: F64,
  steeped: F64,
  broth: Int,
  fill: Int,
  broth_to_cover_bones: Int,
  is_idle: Bool,
}

fn reading_of(pot: Stockpot) -> Reading {
  Reading {
    celsius: pot.celsius,
    steeped: pot.steeped,
    broth: pot.broth.volume(),
    fill: pot.fill(),
    broth_to_cover_bones: pot.broth_to_cover_bones(),
    is_idle: pot.is_idle(),
  }
}

pub data Run {
  after_steps: List<Reading>,
  after_minutes: List<Reading>,
  served: Int,  // The microliters of finished broth.
  taste: Taste,
}

// Whether the run has a reading for all of the recipe's steps and minutes, with the pot below its
// fill line after each step, and the bones covered in each minute of cooking.
pub spec fn is_safe(run: Run, kitchen: Kitchen, recipe: Recipe) -> Bool {
  run.after_steps.size == recipe.steps.size
    and (every step in recipe.steps { step.minute <= run.after_minutes.size })
    and (every reading in run.after_steps { reading.fill <= kitchen.fill_limit() })
    and every reading in run.after_minutes {
      reading.is_idle or reading.broth >= reading.broth_to_cover_bones
    }
}

// Fails with the first hazard that the recipe meets.
pub fn cook(kitchen: Kitchen, recipe: Recipe) -> Run {
  proved require is_in_order(recipe.steps)
  claim if succeeds { is_safe(result, kitchen, recipe) }

  var pot = Stockpot(kitchen, recipe.ingredients)
  var after_steps = List<Reading>(), after_minutes = List<Reading>()
  for step in recipe.steps {
    while pot.minute < step.minute {
      pot.pass_minute()
      after_minutes.push(reading_of(pot))
    }

    pot.apply(step.action)
    after_steps.push(reading_of(pot))
  }

  Run { after_steps, after_minutes, served: pot.broth.volume(), taste: pot.broth.taste() }
}
