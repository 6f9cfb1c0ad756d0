// What a plan is for.
import ./kitchen { Kitchen }
import ./recipe { Amount, Recipe }
import ./simulation { Run }
import ./weighing { KitchenScale }

// Mother's recipe and how it went in her pot, and where and how much of it to make now.
pub data Goal {
  original: Recipe,
  mothers: Run,
  kitchen: Kitchen,
  batch: Amount,
  kitchen_scale: KitchenScale? = none,
}

// Whether this much broth is over 1% more than the batch.
pub fn Goal.has_surplus(self, broth: Int) -> Bool { broth * 100 > @batch * 101 }
