// Reads the sections on the pots and the rates. The ranges are far wider than any kitchen needs.
import /src/heat { BoilTest }
import /src/kitchen { Pot, Rates }
import /src/recipe { max_amount }
import /src/units
import ./lines { Range, Section }

const max_mm = 2_000
const max_test_seconds = 24 * 60 * 60

pub fn read_rates(take section: Section) -> Rates {
  usual = Rates {}
  depth = Range(:length, 0, max_mm)
  rates = Rates {
    room_celsius: section.optional("room", Range(:temperature, 0, 60)) else usual.room_celsius,
    simmer_per_mille: section.optional("simmer", Range(:share, 10, 1_000))
      else usual.simmer_per_mille,
    halving_celsius: section.optional("half speed every", Range(:temperature, 1, 100))
      else usual.halving_celsius,
    packing_per_mille: section.optional("bone packing", Range(:share, 100, 1_000))
      else usual.packing_per_mille,
    bone_mm: section.optional("bone size", depth) else usual.bone_mm,
    headroom_mm: section.optional("headroom", depth) else usual.headroom_mm,
    cover_mm: section.optional("cover", depth) else usual.cover_mm,
    drift_per_mille: section.optional("top up after losing", Range(:share, 10, 1_000))
      else usual.drift_per_mille,
  }

  section.finish()
  rates
}

// If the section gives only the pot's size, the pot gets the `borrowed` test.
pub fn read_pot(take section: Section, rates: Rates, borrowed: BoilTest?) -> Pot {
  diameter_mm = section.required("diameter", Range(:length, 10, max_mm))
  height_mm = section.required("height", Range(:length, 10, max_mm))
  if section.lines.is_empty() and borrowed is some(test) {
    return Pot { diameter_mm, height_mm, test }
  }

  pot = Pot { diameter_mm, height_mm, test: read_test(edit section, rates) }
  section.finish()
  if pot.test.water > pot.capacity() {
    capacity = units.show_roughly(pot.capacity(), :volume)
    fail section.heading.mistake("this pot holds {capacity}, which is less than its test water")
  }

  pot
}

fn read_test(edit section: Section, rates: Rates) -> BoilTest {
  water = section.required("test water", Range(:volume, 10_000, max_amount))
  duration = Range(:time, 1, max_test_seconds)
  BoilTest {
    water,
    start_celsius: section.optional("starting at", Range(:temperature, 0, 99))
      else rates.room_celsius,
    seconds_to_boil: section.required("time to boil", duration),
    seconds_boiling: section.required("then boiled for", duration),
    water_left: section.required("water left", Range(:volume, 1_000, water - 1_000)),
  }
}
