type Deciliters = Int where 2 <= it <= 200
type Minutes = Int where 1 <= it <= 90
type Celsius = Int where 0 <= it <= 90
type PercentLeft = Int where 1 <= it <= 99

const two_liters_capacity = 8_372.0

fn stove_from(test: BoilTest) -> Stove {
  Stove { burner: Burner.from_test(test, 0.2), room_celsius: 20.0, simmer_share: 0.25 }
}

fn small_stove() -> Stove {
  stove_from(BoilTest {
    water: 2_000_000,
    start_celsius: 20,
    seconds_to_boil: 480,
    seconds_boiling: 600,
    water_left: 1_680_000,
  })
}

test "the stove repeats the test that it was fitted to" (
  deciliters: Deciliters,
  start_celsius: Celsius,
  to_boil: Minutes,
  boiling: Minutes,
  percent_left: PercentLeft,
) {
  water = deciliters * 100_000
  water_left = water / 100 * percent_left
  stove = stove_from(BoilTest {
    water,
    start_celsius,
    seconds_to_boil: to_boil * 60,
    seconds_boiling: boiling * 60,
    water_left,
  })

  expect stove.burner.pot_joules_per_degree >= 0.0

  var celsius = F64(start_celsius), left = water
  for minute in 1..=to_boil + boiling {
    heated = stove.heat_for_a_minute(:high, celsius, F64(left) * 0.004186)
    celsius = heated.celsius
    left -= heated.steam
    if minute < to_boil { expect celsius < 100.0 }
    expect (left < water) == (minute > to_boil)
  }

  expect (left - water_left).abs() <= boiling  // Each minute's steam is rounded to a microliter.
}

test "a simmer loses its share of a full boil's steam" {
  expect small_stove().heat_for_a_minute(:high, 100.0, two_liters_capacity)
    == Heated { celsius: 100.0, steam: 32_000, seconds_boiling: 60.0 }
  expect small_stove().heat_for_a_minute(:simmer, 100.0, two_liters_capacity)
    == Heated { celsius: 100.0, steam: 8_000, seconds_boiling: 60.0 }
}

test "with the flame off, the pot cools to the room and loses no water" {
  stove = small_stove()
  var celsius = 100.0
  for _ in 0..600 {
    heated = stove.heat_for_a_minute(:off, celsius, two_liters_capacity)
    expect 20.0 <= heated.celsius < celsius and heated.steam == 0
    celsius = heated.celsius
  }

  expect celsius < 20.1
}
