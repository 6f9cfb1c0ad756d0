// A cook in a kitchen of her own, who shares no code with the program. She times a boiling test,
// writes notes, and then follows the printed plan second by second, in liters and grams.
import math { pi }

pub data Pot { diameter_cm: F64, height_cm: F64, steam_watts: F64, loss_per_square_meter: F64 }

fn Pot.liters_per_cm(self) -> F64 { pi * @diameter_cm * @diameter_cm / 4_000.0 }

fn Pot.loss_watts(self, celsius: F64) -> F64 {
  square_meters = pi * @diameter_cm * (@height_cm + @diameter_cm / 4.0) / 10_000.0
  @loss_per_square_meter * square_meters * (celsius - 20.0)
}

pub table Solid | liters_per_gram: F64 | half_life_minutes: F64 {
  bones         | 0.00077              | 180.0
  meat          | 0.00095              | 60.0
  spice         | 0.001                | 25.0
}

pub data Cook {
  pot: Pot,
  second: Int = 0,
  watts: F64 = 0.0,
  celsius: F64 = 20.0,
  liquid: F64 = 0.0,
  salt: F64 = 0.0,
  bulks: [F64; 3] = [0.0; 3],
  unspent: [F64; 3] = [0.0; 3],
  flavors: [F64; 3] = [0.0; 3],
  least_cm_below_rim: F64 = 1_000.0,
  least_cm_over_bones: F64 = 1_000.0,
}

fn Cook.fill(self) -> F64 { @liquid + @bulks[0] + @bulks[1] + @bulks[2] }

fn Cook.light(edit self, share: F64) { @watts = @pot.loss_watts(100.0) + share * @pot.steam_watts }

fn Cook.pass_second(edit self) {
  @second += 1
  if @liquid == 0.0 { return }

  @celsius += (@watts - @pot.loss_watts(@celsius)) / (4_186.0 * @fill())
  if @celsius > 100.0 {
    @liquid -= (@celsius - 100.0) * 4_186.0 * @fill() / 2_257_000.0
    @celsius = 100.0
  }

  pace = F64(0.5).pow((100.0 - @celsius) / 15.0) * 0.693147 / 60.0
  for at, solid in Solid.all {
    drawn = @unspent[at] * pace / solid.half_life_minutes
    @unspent[at] -= drawn
    @flavors[at] += drawn
  }

  bones = @bulks[Int(Solid.bones)]
  if bones > 0.0 {
    heap_cm = max(bones / 0.55 / @pot.liters_per_cm(), 5.0)
    level_cm = (@liquid + bones) / @pot.liters_per_cm()
    @least_cm_over_bones = min(@least_cm_over_bones, level_cm - heap_cm)
  }
}

fn Cook.mix(edit self, liters: F64, celsius: F64) {
  @celsius = (@celsius * @fill() + celsius * liters) / (@fill() + liters)
}

fn Cook.add(edit self, amount: F64, name: Str) {
  if Solid.from_name(name) is some(solid) {
    @mix(amount * solid.liters_per_gram, 20.0)
    @bulks[Int(solid)] += amount * solid.liters_per_gram
    @unspent[Int(solid)] += amount
    return
  }

  liters = if name == "salt" { amount * 0.00035 } else { amount }
  @mix(liters, if name == "boiling" { 100.0 } else { 20.0 })
  @liquid += liters
  if name == "salt" { @salt += amount }
  if name == "sauce" { @salt += amount * 280.0 }
}

fn Cook.keep(edit self, share: F64) {
  @liquid *= share
  @salt *= share
  for edit flavor in @flavors { flavor *= share }
}

fn Cook.lift_out(edit self, solid: Solid) {
  @bulks[Int(solid)] = 0.0
  @unspent[Int(solid)] = 0.0
}

fn number(text: Str) -> F64 { text.to_float() else panic("that isn't a number") }

fn measured(digits: Str, unit: Str) -> F64 {
  number(digits) * match unit {
    "kg" => 1_000.0
    "ml" => 0.001
    else => 1.0
  }
}

// Follows each line that starts with a time.
pub fn follow(pot: Pot, text: Str) -> Cook {
  var cook = Cook { pot }
  for line in text.replace("+ top up with", "add").lines() {
    words = line.words().list()
    (hours, some(minutes)) = (words.first() else "").cut(':') else continue
    due = number(hours) * 3_600.0 + number(minutes) * 60.0
    if F64(cook.second) > due { panic("the times go backward") }
    while F64(cook.second) < due { cook.pass_second() }

    match words[1..] {
      ["add", digits, unit, name, ..] => cook.add(measured(digits, unit), name)
      ["heat", "high", ..] => cook.light(1.0)
      ["heat", "simmer", ..] => cook.light(0.25)
      ["heat", "off", ..] => cook.watts = 0.0
      ["skim", digits, unit, ..] => cook.keep(1.0 - measured(digits, unit) / cook.liquid)
      ["remove", name, ..] => cook.lift_out(Solid.from_name(name) else panic("that isn't a solid"))
      ["strain", ..] => for solid in Solid.all { cook.lift_out(solid) }
      ["drain", ..] => {
        cook.keep(0.0)
        cook.celsius = 20.0
      }
      ["serve", ..] => return cook
      else => panic("the cook doesn't know that step")
    }

    below_rim = pot.height_cm - cook.fill() / pot.liters_per_cm()
    cook.least_cm_below_rim = min(cook.least_cm_below_rim, below_rim)
  }

  panic("the broth was never served")
}

// Measures the pot, boils about two liters in it, and writes down what happened.
pub fn describe(pot: Pot) -> Text {
  var cook = Cook { pot, liquid: 2.0 }
  cook.light(1.0)
  while cook.celsius < 100.0 { cook.pass_second() }
  seconds_to_boil = cook.second

  // The notes count whole seconds, so she picks the amount of water that boils exactly on one.
  seconds_over = (2.0 - cook.liquid) * 2_257_000.0 / pot.steam_watts
  water = 2.0 * F64(seconds_to_boil) / (F64(seconds_to_boil) - seconds_over)
  cook.liquid = water
  for _ in 0..600 { cook.pass_second() }

  """
    diameter: {pot.diameter_cm} cm
    height: {pot.height_cm} cm
    test water: {water.to_fixed(6)} l
    time to boil: {seconds_to_boil} s
    then boiled for: 10 min
    water left: {cook.liquid.to_fixed(6)} l
    """
}
