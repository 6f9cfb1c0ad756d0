// A pot as it cooks: what a step does to it, and what a minute on the stove does.
import ./broth { Broth, Micrograms }
import ./heat { Flame, Heated, Stove, boiling_point, water_joules_per_gram_degree }
import ./kitchen { Kitchen }
import ./recipe { Action, Amount, Ingredient, Kind }

// A check says nothing about the simmer unless it has had this many minutes to show.
const least_minutes_simmered = 60

// Why cooking can't go on. The amounts are in microliters.
pub type Danger =
  | overflows(fill: Int, limit: Int)
  | uncovers_bones(broth: Int, needed: Int)
  | uncovers_meat(broth: Int, needed: Int)
  | above_rim
  | runs_dry
  | never_warms

pub data Hazard { minute: Size, danger: Danger }

// What's lying in the pot of an ingredient that steeps.
data Solid {
  bulk: Size = 0,
  unspent: Micrograms = 0,
  owed: F64 = 0.0,  // The part of a microgram that has steeped, but is too small to move yet.
}

pub type Stockpot {
  pub readonly kitchen: Kitchen,
  pub readonly minute: Size = 0,
  pub readonly flame: Flame = :off,
  pub readonly simmer_per_mille: Int,  // The kitchen's, until a check corrects it.
  pub readonly celsius: F64,
  pub readonly steeped: F64 = 0.0,  // The minutes at a boil that would have drawn as much flavor.
  pub readonly broth: Broth,
  pub readonly ingredients: List<Ingredient>,
  solids: List<Solid>,
  // Whether water has gone in or the flame has been on, since the start or the last drain.
  is_under_way: Bool = false,
  minutes_simmered: Size = 0,  // Since the start, the last drain or the last check.
}
  claim @solids.size == @ingredients.size and @broth.flavors.size == @ingredients.size

pub fn Stockpot.new(kitchen: Kitchen, ingredients: [Ingredient]) -> Stockpot {
  // Cooking starts with an empty pot and no flame.
  claim result.liquid() == 0 and result.broth.salt == 0 and result.flame is :off
  claim not result.is_under_way
  claim every flavor in result.broth.flavors { flavor == 0 }
  claim every solid in result.solids { solid.bulk == 0 and solid.unspent == 0 }

  Stockpot {
    kitchen,
    simmer_per_mille: kitchen.rates.simmer_per_mille,
    celsius: kitchen.stove.room_celsius,
    broth: Broth.empty(ingredients.size),
    ingredients,
    solids: List.filled(ingredients.size, Solid {}),
  }
}

// The claims work out the levels for themselves, so that they'd catch a slip in the code's sums.
pub spec fn Stockpot.liquid(self) -> Int { @broth.water + @broth.dissolved }

pub spec fn Stockpot.contents(self) -> Int { @liquid() + @solids.sum(solid => solid.bulk) }

spec fn Stockpot.total_bulk(self, kind: Kind) -> Int {
  range_list(0, @solids.size).sum(at => {
    if @ingredients[at].kind == kind { @solids[at].bulk } else { 0 }
  })
}

spec fn Stockpot.bones(self) -> Int { @total_bulk(:bones) }

spec fn Stockpot.meat(self) -> Int { @total_bulk(:meat) }

pub spec fn Stockpot.is_below_line(self) -> Bool { @kitchen.has_room_for(@contents()) }

// Whether the pot is below its line, or else inside its rim and no deeper than it was measured.
pub spec fn Stockpot.is_low_enough(self, measured: Size?) -> Bool {
  @contents() == 0
    or @is_below_line()
    or (measured is some(depth_mm)
      and @kitchen.is_no_deeper(@contents(), depth_mm)
      and @kitchen.can_hold(@contents()))
}

// Whether this much broth would only just cover the bones.
pub spec fn Stockpot.is_least_cover(self, liquid: Int) -> Bool {
  if @bones() == 0 { return liquid == 0 }
  @kitchen.is_covering(liquid, @bones()) and not @kitchen.is_covering(liquid - 1, @bones())
}

// Bones stand dry until water goes in or the flame is on, whatever they're rubbed with.
pub spec fn Stockpot.counts_as_dry(self) -> Bool {
  @flame is :off and (not @is_under_way or @broth.water == 0)
}

pub spec fn Stockpot.keeps_bones_covered(self) -> Bool {
  @bones() == 0 or @counts_as_dry() or @kitchen.is_covering(@liquid(), @bones())
}

// Over a flame, meat makes one heap with the bones.
pub spec fn Stockpot.keeps_meat_covered(self) -> Bool {
  @meat() == 0
    or @flame is :off
    or not @kitchen.must_cover_meat
    or @kitchen.is_covering(@liquid(), @meat() + @bones())
}

// Over a flame, the floor of the pot needs its cover even if there are no bones on it.
pub spec fn Stockpot.keeps_floor_covered(self) -> Bool {
  @flame is :off or @kitchen.is_covering_floor(@liquid())
}

// The kitchen's stove, simmering as the checks have found that it does.
pub fn Stockpot.stove(self) -> Stove {
  Stove { ..@kitchen.stove, simmer_share: F64(@simmer_per_mille) / 1_000.0 }
}

// The microliters that the broth and all the solids take up.
pub fn Stockpot.fill(self) -> Int { @broth.volume() + @solids.sum(solid => solid.bulk) }

fn Stockpot.volume_of(self, kind: Kind) -> Int {
  claim result == @total_bulk(kind) and result >= 0

  var volume = 0
  for at, solid in @solids {
    if @ingredients[at].kind == kind { volume += solid.bulk }
  }

  volume
}

pub fn Stockpot.broth_to_cover_bones(self) -> Int {
  claim @is_least_cover(result)

  @kitchen.broth_to_cover(@volume_of(:bones))
}

// What the meat needs on this flame. Meat raises the level, so the bones alone may need more.
pub fn Stockpot.broth_to_cover_meat(self, flame: Flame) -> Int {
  if flame is :off or not @kitchen.must_cover_meat { return 0 }
  meat = @volume_of(:meat)
  if meat == 0 { 0 } else { @kitchen.broth_to_cover(meat + @volume_of(:bones)) }
}

// A pot can scorch only over a flame.
pub fn Stockpot.broth_to_cover_floor(self) -> Int {
  if @flame is :off { 0 } else { @kitchen.broth_to_cover_floor() }
}

// What a ruler would read, in millimeters. It's none if there's no broth, or the heap stands out of
// it.
pub fn Stockpot.depth(self) -> Int? {
  claim if result is some(depth_mm) { @kitchen.has_depth(@contents(), depth_mm) }

  fill = @fill()
  heaped = @volume_of(:meat) + @volume_of(:bones)
  if @broth.volume() == 0 or fill < @kitchen.heap_top(heaped) { return none }
  @kitchen.pot.depth_of(fill)
}

// Whether the pot has no liquid and no flame, so that nothing happens in it.
fn Stockpot.is_idle(self) -> Bool { @flame is :off and @broth.water == 0 }

// Whether bones need no cover, as when they've been rinsed or rubbed with wine.
pub fn Stockpot.is_standing_dry(self) -> Bool {
  claim result == @counts_as_dry()

  @is_idle() or (@flame is :off and not @is_under_way)
}

fn Stockpot.hazard(self, danger: Danger) -> Hazard { Hazard { minute: @minute, danger } }

// What each step does to the broth.
spec fn Stockpot.has_broth_after(self, before: Stockpot, action: Action) -> Bool {
  was = before.broth
  match action {
    :add(at, amount) => at < @ingredients.size and @has_broth_after_adding(was, at, amount)
    :pour(_, amount) | :top_up(_, amount) => @broth.water == was.water + amount
      and @broth.dissolved == was.dissolved
      and @broth.salt == was.salt
      and @broth.flavors == was.flavors
    :check(_) => @broth.dissolved == was.dissolved
      and @broth.salt == was.salt
      and @broth.flavors == was.flavors
    :skim(amount) => @broth.is_skimmed_from(was, amount)
    :drain => @broth.water == 0
      and @broth.dissolved == 0
      and @broth.salt == 0
      and every flavor in @broth.flavors { flavor == 0 }
    :heat(_) | :remove(_) | :strain | :serve => @broth == was
  }
}

spec fn Stockpot.has_broth_after_adding(self, was: Broth, added: Size, amount: Amount) -> Bool {
  require added < @ingredients.size

  kind = @ingredients[added].kind
  (bulk, salt, flavor) = match @ingredients[added].release {
    :steeps(_) => (0, 0, 0)
    :dissolves(salt_per_mille) => (bulk_of(kind, amount), amount * salt_per_mille, amount * 1_000)
  }

  @broth.water == was.water + amount * kind.water / 1_000
    and @broth.dissolved == was.dissolved + bulk
    and @broth.salt == was.salt + salt
    and @broth.flavors.size == was.flavors.size
    and every at, had in was.flavors {
      @broth.flavors[at] == if at == added { had + flavor } else { had }
    }
}

spec fn bulk_of(kind: Kind, amount: Int) -> Int { (amount * kind.bulk + 999) / 1_000 }

// What each step does to the solids.
spec fn Stockpot.has_solids_after(self, before: Stockpot, action: Action) -> Bool {
  @solids.size == before.solids.size and every at, solid in @solids {
    was = before.solids[at]
    match action {
      :add(added, amount) if added == at and @ingredients[at].release is :steeps(_) => solid.bulk
          == was.bulk + bulk_of(@ingredients[at].kind, amount)
        and solid.unspent == was.unspent + amount * 1_000
      :remove(removed) if removed == at => solid == Solid {}
      :strain => solid == Solid {}
      else => identical(solid, was)
    }
  }
}

pub fn Stockpot.apply(edit self, action: Action) {
  // Whatever goes in leaves the headroom free, and only a check can raise the level otherwise.
  claim if succeeds and action.puts_something_in() {
    @fill() <= @kitchen.fill_limit() and @is_below_line()
  }

  claim if not action.puts_something_in() and action is not :check(_) {
    @contents() <= (old self).contents()
  }

  // A check leaves the pot at the depth that was measured, as hot as it was, and never spills it.
  claim if succeeds and action is :check(depth_mm) {
    @kitchen.has_depth(@contents(), depth_mm)
      and identical(@celsius, old @celsius)
      and (@contents() == (old self).contents() or @kitchen.can_hold(@contents()))
  }

  claim if fails Hazard { danger: :overflows(_, _), .. } { not @is_below_line() }
  claim if succeeds { @has_broth_after(old self, action) }
  claim if succeeds { @has_solids_after(old self, action) }

  // Salt comes only from an ingredient, and leaves only by the ladle or down the drain.
  claim if action is not :add(_, _) { @broth.salt <= (old @broth).salt }
  claim if action is not :skim(_) | :drain { @broth.salt >= (old @broth).salt }

  // Nothing but an ingredient makes the broth saltier, though a check may find that it has boiled
  // down.
  claim if action is not :add(_, _) | :check(_) {
    @broth.salt * (old @broth).volume() <= (old @broth).salt * @broth.volume()
  }

  // A step takes no time, and only `heat` touches the flame.
  claim @minute == old @minute
  claim @flame == if action is :heat(flame) { flame } else { old @flame }

  // Only water or a flame ends a rub, and only draining lets another begin.
  claim @is_under_way == match action {
    :pour(_, _) | :top_up(_, _) | :heat(:high | :simmer) => true
    :drain => false
    else => old @is_under_way
  }

  room_celsius = @kitchen.stove.room_celsius
  match action {
    :add(ingredient, amount) => @add(ingredient, amount)
    :pour(:cold, amount) | :top_up(:cold, amount) => @pour(amount, room_celsius)
    :pour(:boiling, amount) | :top_up(:boiling, amount) => @pour(amount, boiling_point)
    :check(depth_mm) => @believe(depth_mm)
    :heat(flame) => {
      @flame = flame
      if flame is not :off { @is_under_way = true }
    }
    :skim(amount) => {
      if amount >= @broth.volume() { fail @hazard(:runs_dry) }
      @broth.skim(amount)
    }
    :remove(ingredient) => @solids[ingredient] = Solid {}
    :drain => {
      @broth = Broth.empty(@ingredients.size)
      @celsius = room_celsius
      @is_under_way = false
      @minutes_simmered = 0
    }
    :strain => @solids = List.filled(@ingredients.size, Solid {})
    :serve => if @broth.water == 0 { fail @hazard(:runs_dry) }
  }

  limit = @kitchen.fill_limit()
  if action.puts_something_in() and @fill() > limit { fail @hazard(:overflows(@fill(), limit)) }
}

// Gives the pot the depth that was measured, and puts any difference down to evaporation.
fn Stockpot.believe(edit self, depth_mm: Size) {
  if depth_mm > @kitchen.pot.height_mm { fail @hazard(:above_rim) }
  if @depth() != depth_mm {
    missing = @fill() - @kitchen.pot.area() * depth_mm
    if missing >= @broth.water { fail @hazard(:runs_dry) }
    if missing > 0 { @broth.evaporate(missing) } else { @broth.pour(-missing) }
    if @minutes_simmered >= least_minutes_simmered {
      @simmer_per_mille = @simmer_that_loses(missing)
    }
  }

  @minutes_simmered = 0
}

// The simmer, to a whole percent, that would have lost this much more water than was expected.
fn Stockpot.simmer_that_loses(self, missing: Int) -> Int {
  full_boil = @kitchen.stove.steam(:high, 60.0 * F64(@minutes_simmered))
  percent = F64(@simmer_per_mille) / 10.0 + 100.0 * F64(missing) / F64(full_boil)
  10 * percent.round().to_int_clamped(1, 100)
}

fn Stockpot.pour(edit self, amount: Amount, celsius: F64) {
  @share_heat(amount, celsius)
  @broth.pour(amount)
  @is_under_way = true
}

fn Stockpot.add(edit self, ingredient: Size, amount: Amount) {
  kind = @ingredients[ingredient].kind
  bulk = (amount * kind.bulk).ceil_div(1_000)
  water = amount * kind.water / 1_000
  @share_heat(bulk + water, @kitchen.stove.room_celsius)
  @broth.pour(water)
  match @ingredients[ingredient].release {
    :steeps(_) => {
      @solids[ingredient].bulk += bulk
      @solids[ingredient].unspent += amount * 1_000
    }
    :dissolves(salt_per_mille) => {
      @broth.dissolve(bulk, salt: amount * salt_per_mille)
      @broth.infuse(ingredient, amount * 1_000)
    }
  }
}

// Everything in the pot is taken to hold as much heat as the same volume of water.
fn joules_per_degree(microliters: Int) -> F64 {
  F64(microliters) / 1_000.0 * water_joules_per_gram_degree
}

// Evens out the temperature with something that's about to go in.
fn Stockpot.share_heat(edit self, microliters: Int, celsius: F64) {
  added = joules_per_degree(microliters)
  present = joules_per_degree(@fill()) + @kitchen.stove.burner.pot_joules_per_degree
  @celsius += (celsius - @celsius) * added / (present + added)
}

pub fn Stockpot.pass_minute(edit self) {
  // Bones that cook are covered from the start of the minute to its end.
  claim if succeeds and not (old self).is_standing_dry() {
    (old @broth).volume() >= @broth.volume() >= @broth_to_cover_bones()
  }

  claim if succeeds { (old self).keeps_bones_covered() and @keeps_bones_covered() }
  claim if fails Hazard { danger: :uncovers_bones(_, _), .. } { not @keeps_bones_covered() }

  claim if succeeds { (old self).keeps_meat_covered() and @keeps_meat_covered() }
  claim if fails Hazard { danger: :uncovers_meat(_, _), .. } { not @keeps_meat_covered() }

  claim if succeeds { (old self).keeps_floor_covered() and @keeps_floor_covered() }

  // The level never rises by itself.
  claim @contents() <= (old self).contents()

  // All that the broth can lose is water, and only by boiling over a flame.
  claim @broth.salt == (old @broth).salt and @broth.dissolved == (old @broth).dissolved
  claim @broth.water <= (old @broth).water
  claim if @broth.water < (old @broth).water { @flame is not :off and @celsius == 100.0 }
  claim @broth.flavors.size == (old @broth).flavors.size
  claim every at in 0..@broth.flavors.size { @broth.flavors[at] >= (old @broth).flavors[at] }

  // The broth gains just the flavor that each solid loses, and the solids keep their size.
  claim every at, solid in old @solids {
    @broth.flavors[at] - (old @broth).flavors[at] == solid.unspent - @solids[at].unspent
      and @solids[at].bulk == solid.bulk
  }

  claim @flame == old @flame
  claim @is_under_way == (old @is_under_way or @flame is not :off)
  claim if succeeds { @minute == old @minute + 1 }

  if @flame is not :off { @is_under_way = true }  // It may have been left on through a drain.
  if @flame is :simmer { @minutes_simmered += 1 }
  if not @is_idle() {
    heated = @stove().heat_for_a_minute(@flame, @celsius, joules_per_degree(@fill()))
    if heated.steam >= @broth.water { fail @hazard(:runs_dry) }
    @broth.evaporate(heated.steam)
    @steep(average_pace(@celsius, heated, F64(@kitchen.rates.halving_celsius)))
    @celsius = heated.celsius

    left = @broth.volume()
    for_bones = if @is_standing_dry() { 0 } else { @broth_to_cover_bones() }
    for_meat = @broth_to_cover_meat(@flame)
    if left < for_bones { fail @hazard(:uncovers_bones(left, for_bones)) }
    if left < for_meat { fail @hazard(:uncovers_meat(left, for_meat)) }
    if left < @broth_to_cover_floor() { fail @hazard(:runs_dry) }
  }

  @minute += 1
}

// How many of the next few minutes would pass with no steam.
pub fn Stockpot.minutes_before_boiling(self, minutes: Int) -> Int {
  var celsius = @celsius
  for passed in 0..minutes {
    heated = @stove().heat_for_a_minute(@flame, celsius, joules_per_degree(@fill()))
    if heated.steam > 0 { return passed }
    celsius = heated.celsius
  }

  minutes
}

// How fast flavor comes out over a minute, as a share of its speed at a boil. A small pot can warm
// by tens of degrees in that time, so the pace at its middle temperature would be too slow.
fn average_pace(start_celsius: F64, heated: Heated, halving_celsius: F64) -> F64 {
  middle = (((start_celsius + heated.celsius) / 2.0 - boiling_point) / halving_celsius).exp2()
  spread = (heated.celsius - start_celsius) / 2.0 / halving_celsius * F64(2.0).ln()
  if spread == 0.0 { return middle }

  // The average of e^x from -spread to spread is sinh(spread) / spread.
  boiling = heated.seconds_boiling / 60.0
  boiling + (1.0 - boiling) * middle * (spread.sinh() / spread)
}

// Moves a minute's worth of flavor from each solid into the broth.
fn Stockpot.steep(edit self, pace: F64) {
  @steeped += pace
  for at in 0..@solids.size {
    :steeps(half_life) = @ingredients[at].release else continue
    unspent = @solids[at].unspent
    if unspent == 0 { continue }

    share = 1.0 - (-60.0 * pace / F64(half_life)).exp2()
    due = @solids[at].owed + (F64(unspent) - @solids[at].owed) * share
    drawn = due.to_int(0, unspent) else panic("a share is less than the whole")
    @solids[at].owed = due - F64(drawn)
    @solids[at].unspent -= drawn
    @broth.infuse(at, drawn)
  }
}
