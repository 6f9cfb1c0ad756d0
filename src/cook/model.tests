// A cook in a kitchen of her own, who shares no code with the program. She times a boiling test,
// writes notes, and then follows the printed plan second by second, in liters and grams.
import math { pi }

pub const still_air_loss = 10.0

pub data Pot {
  diameter_cm: F64,
  height_cm: F64,
  steam_watts: F64,
  loss_per_square_meter: F64,
  metal: F64 = 0.0,  // The liters of water that take as much heat to warm as the empty pot does.
}

pub fn Pot.liters_per_cm(self) -> F64 { pi * @diameter_cm * @diameter_cm / 4_000.0 }

fn Pot.square_meters(self) -> F64 {
  pi * @diameter_cm * (@height_cm + @diameter_cm / 4.0) / 10_000.0
}

fn Pot.loss_per_degree(self) -> F64 { @loss_per_square_meter * @square_meters() }

pub type RoomCelsius = Int where 0 <= it <= 40
pub type SimmerPercent = Int where 5 <= it <= 100
pub type HalvingCelsius = Int where 8 <= it <= 40
pub type PackingPercent = Int where 40 <= it <= 100
pub type BoneCm = Int where 0 <= it <= 8
pub type MarginCm = Int where 0 <= it <= 4
pub type DriftPercent = Int where 1 <= it <= 100

pub data Rates {
  room: RoomCelsius = 20,
  simmer: SimmerPercent = 25,
  halving: HalvingCelsius = 15,
  packing: PackingPercent = 55,
  bone: BoneCm = 5,
  headroom: MarginCm = 2,
  cover: MarginCm = 1,
  drift: DriftPercent = 15,
}

pub fn Rates.describe(self) -> Text {
  if self == Rates {} { return "" }
  """
    [rates]
    room: {@room} C
    simmer: {@simmer}%
    half speed every: {@halving} C
    bone packing: {@packing}%
    bone size: {@bone} cm
    headroom: {@headroom} cm
    cover: {@cover} cm
    top up after losing: {@drift}%
    """
}

// A rate is a solid's half-life in minutes, or the percentage of salt in what dissolves. Sauce is
// counted in milliliters where the others are in grams.
pub table Kind | is_solid: Bool | liters_per_gram: F64 | usual_rate: Int {
  bones        | true           | 0.00077              | 180
  meat         | true           | 0.00095              | 60
  vegetable    | true           | 0.001                | 40
  spice        | true           | 0.001                | 25
  salt         | false          | 0.00035              | 100
  seasoning    | false          | 0.00062              | 0
  sauce        | false          | 0.001                | 28
}

pub data Ingredient { name: Text, kind: Kind, own_rate: Int? }

fn Ingredient.rate(self) -> F64 { F64(@own_rate else @kind.usual_rate) }

pub fn Ingredient.describe(self) -> Text {
  line = "{@name}: {@kind.name}"
  rate = @own_rate else return line
  if @kind.is_solid { "{line}, half-life {rate} min" } else { "{line}, salt {rate}%" }
}

// How much of an ingredient she has used, how much is lying in the pot, and how much of its flavor
// is in the broth.
pub data Portion {
  of: Ingredient,
  used: F64 = 0.0,
  bulk: F64 = 0.0,
  unspent: F64 = 0.0,
  flavor: F64 = 0.0,
}

// How she found the pot just after a line's step.
pub data Look { line: Text, minute: Int, liquid: F64, celsius: F64, depth_cm: F64, heap_cm: F64 }

// The liters and degrees that a printed line says she should find.
pub fn Look.printed(self) -> (F64, F64) { readings_in(@line) }

fn readings_in(line: Str) -> (F64, F64) {
  [.., digits, unit, celsius] =
    line.cut_last('C').0.words().list() else panic("that line has no readings")
  (measured(digits, unit) / 1_000.0, number(celsius))
}

// The centimeters in a printed line's last column, or none for a dash.
pub fn Look.printed_depth(self) -> F64? {
  if @line.words().list() is [.., digits, "cm"] { number(digits) } else { none }
}

pub data Cook {
  pot: Pot,
  rates: Rates,
  portions: List<Portion> = [],
  looks: List<Look> = [],
  second: Int = 0,
  watts: F64 = 0.0,
  simmer_percent: F64 = 0.0,
  is_simmering: Bool = false,
  seconds_simmered: Int = 0,      // Since any drain or check.
  worst_simmer_error: F64 = 0.0,  // How far a check's simmer has been from her own sums.
  is_dry: Bool = true,            // There has been no water and no flame, since any drain.
  celsius: F64,
  liquid: F64 = 0.0,
  dissolved: F64 = 0.0,
  salt: F64 = 0.0,
  solids: F64 = 0.0,
  bones: F64 = 0.0,
  meat: F64 = 0.0,
  most_solids: F64 = 0.0,
  most_heaped: F64 = 0.0,
  least_boiling_water: F64 = 1_000.0,
  least_cm_below_rim: F64 = 1_000.0,
  least_cm_over_bones: F64 = 1_000.0,
  least_cm_over_meat: F64 = 1_000.0,
}

fn Cook.room(self) -> F64 { F64(@rates.room) }

fn Cook.loss_watts(self, celsius: F64) -> F64 { @pot.loss_per_degree() * (celsius - @room()) }

fn Cook.fill(self) -> F64 { @liquid + @solids }

fn Cook.liters_to_warm(self) -> F64 { @fill() + @pot.metal }

fn Cook.measure_solids(edit self) {
  @solids = 0.0
  @bones = 0.0
  @meat = 0.0
  for portion in @portions {
    @solids += portion.bulk
    if portion.of.kind is :bones { @bones += portion.bulk }
    if portion.of.kind is :meat { @meat += portion.bulk }
  }

  @most_solids = max(@most_solids, @solids)
  @most_heaped = max(@most_heaped, @meat + @bones)
}

fn Cook.light(edit self, share: F64) { @watts = @loss_watts(100.0) + share * @pot.steam_watts }

fn Cook.pass_second(edit self) {
  @second += 1
  if @is_simmering { @seconds_simmered += 1 }
  if @watts > 0.0 { @is_dry = false }
  if @liquid <= 0.0 { return }

  // She counts the loss halfway through the second, since a fit magnifies any error in her test.
  joules_per_degree = 4_186.0 * @liters_to_warm()
  halfway = min(@celsius + (@watts - @loss_watts(@celsius)) / joules_per_degree / 2.0, 100.0)
  @celsius += (@watts - @loss_watts(halfway)) / joules_per_degree
  if @celsius > 100.0 {
    @liquid -= (@celsius - 100.0) * joules_per_degree / 2_257_000.0
    @least_boiling_water = min(@least_boiling_water, @liquid - @dissolved)
    @celsius = 100.0
  }

  pace = F64(0.5).pow((100.0 - @celsius) / F64(@rates.halving)) * 0.693147 / 60.0
  for edit portion in @portions {
    if portion.unspent == 0.0 { continue }
    drawn = portion.unspent * pace / portion.of.rate()
    portion.unspent -= drawn
    portion.flavor += drawn
  }

  if @bones > 0.0 and not @is_dry {
    @least_cm_over_bones = min(@least_cm_over_bones, @pot.cm_over_heap(@rates, @liquid, @bones))
  }

  if @meat > 0.0 and @watts > 0.0 {
    over_meat = @pot.cm_over_heap(@rates, @liquid, @meat + @bones)
    @least_cm_over_meat = min(@least_cm_over_meat, over_meat)
  }
}

fn Pot.heap_cm(self, rates: Rates, heaped: F64) -> F64 {
  max(heaped * 100.0 / F64(rates.packing) / @liters_per_cm(), F64(rates.bone))
}

fn Pot.cm_over_heap(self, rates: Rates, liquid: F64, heaped: F64) -> F64 {
  (liquid + heaped) / @liters_per_cm() - @heap_cm(rates, heaped)
}

pub fn Cook.depth_cm(self) -> F64 { @fill() / @pot.liters_per_cm() }

// Makes her pot and her simmer what a check says they are. She steps by seconds, so at about
// half a millimeter she can't tell whether it agreed with the plan, and goes by its row's liters.
fn Cook.believe(edit self, depth_cm: F64, simmer_percent: F64, printed_liters: F64) {
  missing = @fill() - depth_cm * @pot.liters_per_cm()
  mm_off = (@depth_cm() - depth_cm).abs() * 10.0
  full_boil = @pot.steam_watts * F64(@seconds_simmered) / 2_257_000.0
  change = if @seconds_simmered >= 3_600 { 100.0 * missing / full_boil } else { 0.0 }
  var error = ((@simmer_percent + change).clamp(1.0, 100.0) - simmer_percent).abs()
  if mm_off < 1.0 and simmer_percent == @simmer_percent { error = 0.0 }
  @worst_simmer_error = max(@worst_simmer_error, error)

  is_row_changed = (@liquid - missing - printed_liters).abs() < (@liquid - printed_liters).abs()
  if mm_off >= 1.0 or (mm_off >= 0.45 and is_row_changed) { @liquid -= missing }

  @simmer_percent = simmer_percent
  @seconds_simmered = 0
  if @is_simmering { @light(simmer_percent / 100.0) }
}

// Whether her broth, scaled to fill another pot, would cover its heap with a centimeter to spare,
// even with a fifth more of each solid, or with hardly any bones to raise the level.
pub fn Cook.would_fit_in(self, pot: Pot) -> Bool {
  usable = (pot.height_cm - F64(@rates.headroom)) * pot.liters_per_cm()
  scale = usable / (@liquid + 1.2 * @most_solids)
  [0.0, scale * 1.2 * @most_heaped].all(bones => {
    pot.cm_over_heap(@rates, scale * @liquid, bones) >= F64(@rates.cover + 1)
  })
}

fn Cook.mix(edit self, liters: F64, celsius: F64) {
  @celsius = (@celsius * @liters_to_warm() + celsius * liters) / (@liters_to_warm() + liters)
}

fn Cook.portion(self, name: Str) -> edit Portion {
  @portions.first_where(each => each.of.name == name) else panic("that isn't in the pantry")
}

fn Cook.pour(edit self, liters: F64, celsius: F64) {
  @mix(liters, celsius)
  @liquid += liters
}

fn Cook.add(edit self, grams: F64, name: Str) {
  if name is "water" | "cold" | "boiling" {
    @pour(grams / 1_000.0, if name == "boiling" { 100.0 } else { @room() })
    @is_dry = false
    return
  }

  @portion(name).used += grams
  added = @portion(name).of
  liters = grams * added.kind.liters_per_gram
  if added.kind.is_solid {
    @mix(liters, @room())
    @portion(name).bulk += liters
    @portion(name).unspent += grams
  } else {
    @pour(liters, @room())
    @dissolved += if added.kind is :sauce { 0.15 * liters } else { liters }
    @portion(name).flavor += grams
    @salt += grams * added.rate() / 100.0
  }
}

fn Cook.keep(edit self, share: F64) {
  @liquid *= share
  @dissolved *= share
  @salt *= share
  for edit portion in @portions { portion.flavor *= share }
}

fn Portion.lift_out(edit self) {
  @bulk = 0.0
  @unspent = 0.0
}

fn number(text: Str) -> F64 { text.to_float() else panic("that isn't a number") }

// In grams or milliliters.
fn measured(digits: Str, unit: Str) -> F64 {
  number(digits) * match unit {
    "kg" | "l" => 1_000.0
    "g" | "ml" => 1.0
    else => panic("the cook doesn't know that unit")
  }
}

// What she'd weigh out for this line's step, on a scale that counts in this many grams. It's the
// same line if she measures it by volume. She never leaves an ingredient out.
pub fn weighed_on(line: Str, step_grams: F64) -> Text {
  [time, "add", digits, unit, name, ..] = line.words().list() else return line
  if unit is not "g" | "kg" { return line }
  milligrams = (measured(digits, unit) * 1_000.0).round()
  steps = max((milligrams / (step_grams * 1_000.0).round() + 0.5).floor(), 1.0)
  "{time} add {(steps * step_grams).to_fixed(3)} g {name}"
}

// Follows each line that starts with a time.
pub fn follow(pot: Pot, rates: Rates, pantry: [Ingredient], text: Str) -> Cook {
  var cook = Cook {
    pot,
    rates,
    celsius: F64(rates.room),
    simmer_percent: F64(rates.simmer),
    portions: pantry.map(each => Portion { of: each }),
  }

  for line in text.lines() {
    step = line.replace("+ top up with", "add")
    words = step.words().list()
    (hours, some(minutes)) = (words.first() else "").cut(':') else continue
    due = number(hours) * 3_600.0 + number(minutes) * 60.0
    if F64(cook.second) > due { panic("the times go backward") }
    while F64(cook.second) < due { cook.pass_second() }
    if step != line and cook.is_dry and cook.watts == 0.0 { panic("that top-up would spoil a rub") }

    match words[1..] {
      ["add", digits, unit, name, ..] => cook.add(measured(digits, unit), name)
      ["heat", "high", ..] => cook.light(1.0)
      ["heat", "simmer", ..] => cook.light(cook.simmer_percent / 100.0)
      ["heat", "off", ..] => cook.watts = 0.0
      ["skim", digits, unit, ..] => cook.keep(1.0 - measured(digits, unit) / 1_000.0 / cook.liquid)
      ["remove", name, ..] => cook.portion(name).lift_out()
      ["strain", ..] => for edit portion in cook.portions { portion.lift_out() }
      ["drain", ..] => {
        cook.keep(0.0)
        cook.is_dry = true
        cook.seconds_simmered = 0
        cook.celsius = cook.room()
      }
      ["=", "check", depth, "cm,", "simmer", percent, ..] =>
        cook.believe(number(depth), number(percent.trim_suffix("%")), readings_in(line).0)
      ["serve", ..] => {}
      else => panic("the cook doesn't know that step")
    }

    if words[1] == "heat" { cook.is_simmering = words[2] == "simmer" }
    cook.measure_solids()

    // Only a check can raise the level otherwise, and that may find it above the headroom.
    if words[1] == "add" {
      cook.least_cm_below_rim = min(cook.least_cm_below_rim, pot.height_cm - cook.depth_cm())
    }

    heaped = cook.meat + cook.bones
    cook.looks.push(Look {
      line,
      minute: cook.second / 60,
      liquid: cook.liquid,
      celsius: cook.celsius,
      depth_cm: cook.depth_cm(),
      heap_cm: if heaped > 0.0 { pot.heap_cm(rates, heaped) } else { 0.0 },
    })

    if words[1] == "serve" { return cook }
  }

  panic("the broth was never served")
}

// Brings two liters to the boil, and says how long that took, to a fraction of a second.
fn boil_two_liters(pot: Pot, rates: Rates, tap_celsius: Int?) -> (Cook, F64) {
  var cook = Cook { pot, rates, celsius: F64(tap_celsius else rates.room), liquid: 2.0 }
  cook.light(1.0)
  while cook.celsius < 100.0 { cook.pass_second() }
  seconds = F64(cook.second) - (2.0 - cook.liquid) * 2_257_000.0 / pot.steam_watts
  (cook, seconds)
}

// A pot of another size whose boiling test would give the same result. It's heavy if that's what it
// takes in still air, and otherwise she tries one loss after another.
pub fn Pot.resized(self, diameter_cm: F64, height_cm: F64, rates: Rates, tap_celsius: Int?) -> Pot {
  wanted = boil_two_liters(self, rates, tap_celsius).1
  var other = Pot {
    diameter_cm,
    height_cm,
    steam_watts: @steam_watts,
    loss_per_square_meter: still_air_loss,
  }

  slowness = wanted / boil_two_liters(other, rates, tap_celsius).1
  if slowness >= 1.0 { return Pot { ..other, metal: 2.0 * (slowness - 1.0) } }

  var change = 64.0
  for _ in 0..20 {
    is_slow = boil_two_liters(other, rates, tap_celsius).1 > wanted
    other.loss_per_square_meter += if is_slow { change } else { -change }
    change /= 2.0
  }

  other
}

// Measures the pot, boils about two liters in it, and writes down what happened.
pub fn describe(pot: Pot, rates: Rates, tap_celsius: Int?) -> Text {
  (boiled, seconds) = boil_two_liters(pot, rates, tap_celsius)
  seconds_to_boil = boiled.second

  // The notes count whole seconds, so she picks the amount of water that boils exactly on one.
  water = (2.0 + pot.metal) * F64(seconds_to_boil) / seconds - pot.metal
  var cook = Cook { ..boiled, liquid: water }
  for _ in 0..600 { cook.pass_second() }

  start = if tap_celsius is some(celsius) { "starting at: {celsius} C" } else { "" }
  """
    diameter: {pot.diameter_cm} cm
    height: {pot.height_cm} cm
    test water: {water.to_fixed(6)} l
    {start}
    time to boil: {seconds_to_boil} s
    then boiled for: 10 min
    water left: {cook.liquid.to_fixed(6)} l
    """
}
