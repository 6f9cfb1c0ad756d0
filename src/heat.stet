// How a pot on its burner warms, boils and cools.
//
// The pot loses heat in proportion to how much warmer it is than the room. Once it boils, whatever
// the flame gives beyond that loss makes steam.

pub const boiling_point = 100.0
pub const water_joules_per_gram_degree = 4.186
const steam_joules_per_microliter = 2.257

// What any pot loses to still air, in watts per square meter and degree.
const least_surface_loss = 10.0

// High is the flame of the boiling test. Simmer is turned down until the pot only just bubbles.
pub type Flame = high | simmer | off

pub data BoilTest {
  water: Int,  // Microliters.
  start_celsius: Int,
  seconds_to_boil: Int,
  seconds_boiling: Int,
  water_left: Int,
}
  where 0 < water_left < water
    and start_celsius < 100
    and seconds_to_boil > 0
    and seconds_boiling > 0

// A burner with a particular pot on it.
pub data Burner {
  steam_watts: F64,  // What's left over to make steam at a full boil.
  loss_watts_per_degree: F64,
  pot_joules_per_degree: F64,
}

// Finds the burner that would give this test's result. The water that was lost gives the power that
// makes steam. That power alone would be slow to bring the water to a boil, but a cold pot loses
// less heat than a boiling one, so the quicker it boiled, the more heat it must lose when it's hot.
// If it was slower than the least loss explains, the rest went into warming the pot and the stove.
pub fn Burner.from_test(test: BoilTest, surface_square_meters: F64) -> Burner {
  steam_joules = F64(test.water - test.water_left) * steam_joules_per_microliter
  steam_watts = steam_joules / F64(test.seconds_boiling)
  water_capacity = F64(test.water) / 1_000.0 * water_joules_per_gram_degree

  // This narrows down on the least loss at which the test would have warmed all of its water.
  var low = least_surface_loss * surface_square_meters, high = low
  while capacity_warmed(test, steam_watts, high) < water_capacity { high *= 2.0 }
  for _ in 0..60 {
    middle = (low + high) / 2.0
    is_enough = capacity_warmed(test, steam_watts, middle) >= water_capacity
    if is_enough { high = middle } else { low = middle }
  }

  Burner {
    steam_watts,
    loss_watts_per_degree: high,
    pot_joules_per_degree: capacity_warmed(test, steam_watts, high) - water_capacity,
  }
}

// The heat capacity, in joules per degree, that comes to a boil in the test's time at this loss.
fn capacity_warmed(test: BoilTest, steam_watts: F64, loss: F64) -> F64 {
  rise = boiling_point - F64(test.start_celsius)
  F64(test.seconds_to_boil) * loss / (loss * rise / steam_watts).log1p()
}

// A burner in a kitchen.
pub data Stove {
  burner: Burner,
  room_celsius: F64,
  simmer_share: F64,  // How much steam a simmer makes, as a share of a full boil's.
}

// The watts that the flame gives beyond what a boiling pot loses.
fn Stove.spare_watts(self, flame: Flame) -> F64 {
  match flame {
    :high => @burner.steam_watts
    :simmer => @burner.steam_watts * @simmer_share
    :off => @burner.loss_watts_per_degree * (@room_celsius - boiling_point)
  }
}

// The microliters of water that a boiling pot loses in this time.
pub fn Stove.steam(self, flame: Flame, seconds: F64) -> Size {
  if flame is :off { return 0 }
  microliters = @spare_watts(flame) * seconds / steam_joules_per_microliter
  microliters.round().to_int(0, 1 << 56) else panic("the boiling test lost a finite amount")
}

pub data Heated { celsius: F64, steam: Size, seconds_boiling: F64 = 0.0 }

// Works out a minute on the stove. It solves the heat balance exactly, so even a tiny pot on a huge
// burner can't overshoot.
pub fn Stove.heat_for_a_minute(self, flame: Flame, celsius: F64, joules_per_degree: F64) -> Heated {
  loss = @burner.loss_watts_per_degree
  time_constant = (joules_per_degree + @burner.pot_joules_per_degree) / loss
  excess = @spare_watts(flame) / loss
  settles_at = boiling_point + excess  // Where it would end up if water didn't boil.
  reached = settles_at + (celsius - settles_at) * (-60.0 / time_constant).exp()
  if reached < boiling_point or flame is :off { return Heated { celsius: reached, steam: 0 } }

  seconds_to_boil = time_constant * ((boiling_point - celsius) / excess).log1p()

  // Rounding can put a boil that starts as the minute ends just after it.
  seconds_boiling = max(60.0 - seconds_to_boil, 0.0)
  Heated { celsius: boiling_point, steam: @steam(flame, seconds_boiling), seconds_boiling }
}
