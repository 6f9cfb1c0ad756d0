// Where a recipe is cooked: the pot, the stove, and the rough rates that the cook can adjust.
import math { pi }
import ./heat { BoilTest, Burner, Stove }

pub data Rates {
  room_celsius: Int = 20,
  simmer_per_mille: Int = 250,   // A simmer's steam, out of a full boil's.
  halving_celsius: Int = 15,     // Flavor comes out half as fast for each such drop below the boil.
  packing_per_mille: Int = 550,  // How much of a heap of bones is bone, and not gaps.
  bone_mm: Size = 50,            // However few the bones are, the heap is as high as one of them.
  headroom_mm: Size = 20,        // How far a plan stays below the rim.
  cover_mm: Size = 10,           // How far a plan stays above the heap, or the pot's floor.
  drift_per_mille: Int = 150,    // How far the broth may boil down before it's topped up.
}

// A pot with straight sides, and how water boiled in it.
pub data Pot { diameter_mm: Int, height_mm: Int, test: BoilTest }

// In square millimeters, so that a depth in millimeters times this is microliters.
pub fn Pot.area(self) -> Int { @diameter_mm * @diameter_mm * 785_398 / 1_000_000 }

pub fn Pot.capacity(self) -> Int { @area() * @height_mm }

// How deep this many microliters are, to the nearest millimeter.
pub fn Pot.depth_of(self, fill: Int) -> Int { (2 * fill + @area()) / (2 * @area()) }

// The wall and the open top, which lose heat.
fn Pot.surface_square_meters(self) -> F64 {
  (pi * F64(@diameter_mm * @height_mm) + F64(@area())) / 1_000_000.0
}

pub data Kitchen { pot: Pot, stove: Stove, rates: Rates, must_cover_meat: Bool = true }

pub fn Kitchen.new(pot: Pot, rates: Rates) -> Kitchen {
  stove = Stove {
    burner: Burner.from_test(pot.test, pot.surface_square_meters()),
    room_celsius: F64(rates.room_celsius),
    simmer_share: F64(rates.simmer_per_mille) / 1_000.0,
  }

  Kitchen { pot, stove, rates }
}

// The microliters that fill the pot to this depth. Its floor is counted in whole square
// millimeters.
spec fn Pot.volume_up_to(self, depth_mm: Int) -> Int {
  3_141_592 * @diameter_mm * @diameter_mm / 4_000_000 * depth_mm
}

// Whether this many microliters stay the headroom below the rim.
pub spec fn Kitchen.has_room_for(self, fill: Int) -> Bool {
  fill <= @pot.volume_up_to(@pot.height_mm - @rates.headroom_mm)
}

pub spec fn Kitchen.can_hold(self, fill: Int) -> Bool { fill <= @pot.volume_up_to(@pot.height_mm) }

// Whether this many microliters are less than half a millimeter above this depth.
pub spec fn Kitchen.is_no_deeper(self, fill: Int, depth_mm: Int) -> Bool {
  2 * fill < @pot.volume_up_to(2 * depth_mm + 1)
}

pub spec fn Kitchen.has_depth(self, fill: Int, depth_mm: Int) -> Bool {
  @is_no_deeper(fill, depth_mm) and not @is_no_deeper(fill, depth_mm - 1)
}

// Whether the broth and what's heaped in it together reach the cover above a single bone, and above
// the whole heap.
pub spec fn Kitchen.is_covering(self, broth: Int, heaped: Int) -> Bool {
  below_cover = broth + heaped - @pot.volume_up_to(@rates.cover_mm)
  below_cover >= @pot.volume_up_to(@rates.bone_mm)
    and @rates.packing_per_mille != 0
    and below_cover >= heaped * 1_000 / @rates.packing_per_mille
}

// Whether this much broth is as deep as the cover.
pub spec fn Kitchen.is_covering_floor(self, broth: Int) -> Bool {
  broth >= @pot.volume_up_to(@rates.cover_mm)
}

// The most that may be in the pot, in microliters.
pub fn Kitchen.fill_limit(self) -> Int {
  claim @has_room_for(result) and not @has_room_for(result + 1)
  claim result <= @pot.volume_up_to(@pot.height_mm)

  @pot.area() * (@pot.height_mm - @rates.headroom_mm)
}

pub fn Kitchen.broth_to_cover_floor(self) -> Int { @pot.area() * @rates.cover_mm }

// The microliters that fill the pot to the top of a heap of this volume of bones or meat.
pub fn Kitchen.heap_top(self, heaped: Int) -> Int {
  if heaped == 0 { return 0 }
  max(heaped * 1_000 / @rates.packing_per_mille, @pot.area() * @rates.bone_mm)
}

// The broth that it takes to cover a heap of this volume of bones or meat. Other solids float or
// lie on top of it, so they aren't counted on to raise the level.
pub fn Kitchen.broth_to_cover(self, heaped: Int) -> Int {
  claim if heaped > 0 {
    @is_covering(result, heaped) and not @is_covering(result - 1, heaped)
  }

  if heaped == 0 { return 0 }
  @heap_top(heaped) + @broth_to_cover_floor() - heaped
}
