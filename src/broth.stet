// The liquid in the pot. It's counted in whole microliters and micrograms, so that what boiling and
// skimming do to it is exact.

pub type Microliters = Int where it >= 0
pub type Micrograms = Int where it >= 0

pub type Broth {
  pub readonly water: Microliters,
  pub readonly dissolved: Microliters,  // The room that salt, sugar and the like take up.
  pub readonly salt: Micrograms,
  // For each ingredient, how much of it has given up all of its flavor to this broth.
  pub readonly flavors: List<Micrograms>,
}

pub fn Broth.empty(ingredient_count: Size) -> Broth {
  Broth { water: 0, dissolved: 0, salt: 0, flavors: List.filled(ingredient_count, 0) }
}

pub fn Broth.volume(self) -> Microliters { @water + @dissolved }

pub fn Broth.pour(edit self, water: Microliters) { @water += water }

pub fn Broth.dissolve(edit self, volume: Microliters, salt: Micrograms) {
  @dissolved += volume
  @salt += salt
}

pub fn Broth.infuse(edit self, ingredient: Size, flavor: Micrograms) {
  @flavors[ingredient] += flavor
}

pub fn Broth.evaporate(edit self, steam: Microliters) {
  require steam <= @water

  // Boiling takes away water, and nothing else.
  claim @water == old @water - steam
  claim @salt == old @salt and @dissolved == old @dissolved and @flavors == old @flavors

  @water -= steam
}

// Whether `part` is `kept / whole` of `amount`, to the unit below.
spec fn is_share(part: Int, amount: Int, kept: Int, whole: Int) -> Bool {
  part * whole <= amount * kept < (part + 1) * whole
}

fn share(amount: Size, kept: Size, whole: Size) -> Size {
  require kept <= whole and whole > 0
  claim is_share(result, amount, kept, whole)

  amount.mul_div(kept, whole, :floor) else never
}

// Whether `taken` has gone from the broth, along with the same share of the salt and of each
// flavor.
pub spec fn Broth.is_skimmed_from(self, before: Broth, taken: Int) -> Bool {
  whole = before.water + before.dissolved
  kept = @water + @dissolved
  kept == whole - taken
    and is_share(@salt, before.salt, kept, whole)
    and is_share(@dissolved, before.dissolved, kept, whole)
    and @flavors.size == before.flavors.size
    and every at in 0..@flavors.size { is_share(@flavors[at], before.flavors[at], kept, whole) }
}

pub fn Broth.skim(edit self, taken: Microliters) {
  require 0 < taken <= @volume()
  claim @is_skimmed_from(old self, taken)

  // What's left is never saltier than it was.
  claim @salt * (old self).volume() <= (old @salt) * @volume()

  whole = @volume()
  kept = whole - taken
  @dissolved = share(@dissolved, kept, whole)
  @water = kept - @dissolved
  @salt = share(@salt, kept, whole)
  for edit flavor in @flavors { flavor = share(flavor, kept, whole) }
}

// What a spoonful is like, in grams per liter.
pub data Taste { salt: F64, flavors: List<F64> }

// Micrograms per microliter are grams per liter.
pub spec fn Taste.is_of(self, broth: Broth) -> Bool {
  volume = broth.water + broth.dissolved
  0 < volume <= Int.max_value()
    and identical(@salt, F64(broth.salt) / F64(volume))
    and @flavors.size == broth.flavors.size
    and every at, flavor in broth.flavors { identical(@flavors[at], F64(flavor) / F64(volume)) }
}

pub fn Broth.taste(self) -> Taste {
  require @volume() > 0
  claim result.is_of(self)

  Taste { salt: @per_liter(@salt), flavors: @flavors.map(flavor => @per_liter(flavor)) }
}

fn Broth.per_liter(self, amount: Micrograms) -> F64 { F64(amount) / F64(@volume()) }
