// The pots, recipes and batches that the cook in model.tests is given to try.
import ./model { Ingredient, Rates }

pub type Diameter = Int where 16 <= it <= 28
pub type Height = Int where 12 <= it <= 40
pub type SteamWatts = Int where 300 <= it <= 2_500
pub type SurfaceLoss = Int where 12 <= it <= 50
pub type Deciliters = Int where 15 <= it <= 60
pub type Wait = Int where 0 <= it <= 15
pub type Extras = List<(Wait, Extra)> where it.size <= 6
pub type HalfLife = Int where 5 <= it <= 600
pub type Grams = Int where 20 <= it <= 800
pub type TapCelsius = Int where 0 <= it <= 60
pub type HerSize = Int where 28 <= it <= 40
pub type Percent = Int where 0 <= it <= 100

pub table Extra | steps: Str {
  skim          | "skim 200 ml"
  salt          | "add 30 g salt"
  sauce         | "add 80 ml sauce"
  spice         | "add 12 g spice"
  cold_water    | "add 1 l water"
  hot_water     | "add 500 ml boiling water"
  new_meat      | "remove meat,add 600 g meat"
  high          | "heat high"
  simmer        | "heat simmer"
  off           | "heat off"
  parboil       | "drain,add 9 l water"
  onion         | "add 700 g onion"
  sugar         | "add 150 g sugar"
  more_bones    | "add 800 g bones"
  new_bones     | "remove bones,add 2 kg bones"
  oxtail        | "add 900 g oxtail"
}

pub data OwnRates {
  bones: HalfLife? = none,
  oxtail: HalfLife? = none,
  meat: HalfLife? = none,
  onion: HalfLife? = none,
  spice: HalfLife? = none,
  salt: Percent? = none,
  sugar: Percent? = none,
  sauce: Percent? = none,
}

pub data HerPot {
  diameter: HerSize = 32,
  height: HerSize = 30,
  steam_watts: SteamWatts = 1_000,
  loss: SurfaceLoss = 20,
  metal: Grams? = none,
  is_tested: Bool = true,
}

// She leaves the bones in some sauce before their water goes in, perhaps after rinsing them.
pub data Rub { minutes: Wait, is_rinsed: Bool }

pub data Trial {
  diameter: Diameter,
  height: Height,
  steam_watts: SteamWatts,
  loss: SurfaceLoss,
  deciliters: Deciliters,
  extras: Extras,
  metal: Grams? = none,  // The water that takes as much heat to warm as the pot does.
  tap: TapCelsius? = none,
  hers: HerPot = HerPot {},
  rates: Rates = Rates {},
  own_rates: OwnRates = OwnRates {},
  is_unstrained: Bool = false,
  is_water_first: Bool = false,
  has_chicken_for_bones: Bool = false,
  rub: Rub? = none,
  // What she does before she lights the flame. Any that would heat it are skipped.
  soak: Extras = [],
}

pub fn Trial.new(
  diameter: Diameter,
  height: Height,
  steam_watts: SteamWatts,
  loss: SurfaceLoss,
  deciliters: Deciliters,
  take extras: Extras,
) -> Trial {
  Trial { diameter, height, steam_watts, loss, deciliters, extras }
}

// The trial with the usual pots and rates, a strained broth and no bulky extras. That always has a
// plan.
pub fn Trial.plain(self) -> Trial {
  extras = @extras.filter(((_, extra)) => extra is not :onion | :more_bones | :new_bones | :oxtail)
  Trial(@diameter, @height, @steam_watts, @loss, @deciliters, extras)
}

// Off the boil, after a parboil or on a far weaker burner, a pot may need many times Mother's share
// of a solid, or too little to weigh. So the size of the pot doesn't say whether there's a plan.
pub fn Trial.stays_hot(self, hers: model.Cook) -> Bool {
  @extras.all(((_, extra)) => extra is not :off | :parboil)
    and hers.looks.first_where(look => look.line.ends_with("heat simmer")) is some(turned_down)
    and turned_down.celsius >= 90.0
    and hers.pot.steam_watts <= 3.5 * F64(@steam_watts)
}

// A boiling test can't tell a heavy pot that loses much heat from a lighter one that loses less.
// The heavy pots that it does describe exactly are those in still air.
fn pot_of(diameter: Int, height: Int, steam_watts: Int, loss: Int, metal: Int?) -> model.Pot {
  model.Pot {
    diameter_cm: F64(diameter),
    height_cm: F64(height),
    steam_watts: F64(steam_watts),
    loss_per_square_meter: if metal is none { F64(loss) } else { model.still_air_loss },
    metal: F64(metal else 0) / 1_000.0,
  }
}

pub fn Trial.her_pot(self) -> model.Pot {
  if @hers.is_tested {
    pot_of(@hers.diameter, @hers.height, @hers.steam_watts, @hers.loss, @hers.metal)
  } else {
    @my_pot().resized(F64(@hers.diameter), F64(@hers.height), @rates, @tap)
  }
}

pub fn Trial.my_pot(self) -> model.Pot { pot_of(@diameter, @height, @steam_watts, @loss, @metal) }

// The lines for steps that are separated by commas.
fn lines_at(minute: Int, steps: Str) -> Text {
  steps.split(',').map(step => "{minute / 60}:{(minute % 60).zero_pad(2)} {step}\n").join("")
}

fn lines_from(start: Int, extras: [(Wait, Extra)]) -> Text {
  var text = "", minute = start
  for (wait, extra) in extras {
    minute += wait
    text.add(lines_at(minute, extra.steps))
  }

  text
}

pub fn Trial.steps(self) -> Text {
  soak = @soak.filter(((_, extra)) => extra is not :high | :simmer | :off | :hot_water)
  watered = @rub?.minutes else 0
  lit = watered + soak.sum(((wait, _)) => wait)
  var text = if @rub is some(rub) {
    rinse = if rub.is_rinsed { "add 6 l water,drain," } else { "" }
    lines_at(0, "add 3 kg bones,{rinse}add 50 ml sauce") + lines_at(watered, "add 10 l water")
  } else if @is_water_first {
    lines_at(0, "add 10 l water,add 3 kg bones")
  } else {
    lines_at(0, "add 3 kg bones,add 10 l water")
  }

  text.add(lines_at(watered, "add 1 kg meat") + lines_from(watered, soak))
  text.add(lines_at(lit, "heat high"))
  text.add(lines_at(lit + 55, "heat simmer,add 40 g salt,add 10 g spice"))
  text.add(lines_from(lit + 70, @extras))
  if not @is_unstrained { text.add(lines_at(lit + 165, "strain")) }
  text.add(lines_at(lit + 165, "add 100 ml sauce") + lines_at(lit + 170, "serve"))
  if @has_chicken_for_bones { text.replace("bones", "chicken") } else { text }
}

// The ingredients that the steps use.
pub fn Trial.pantry(self) -> List<Ingredient> {
  steps = @steps()
  [
    Ingredient { name: "bones", kind: :bones, own_rate: @own_rates.bones },
    Ingredient { name: "oxtail", kind: :bones, own_rate: @own_rates.oxtail },
    Ingredient { name: "meat", kind: :meat, own_rate: @own_rates.meat },
    Ingredient { name: "chicken", kind: :meat, own_rate: @own_rates.meat },
    Ingredient { name: "onion", kind: :vegetable, own_rate: @own_rates.onion },
    Ingredient { name: "spice", kind: :spice, own_rate: @own_rates.spice },
    Ingredient { name: "salt", kind: :salt, own_rate: @own_rates.salt },
    Ingredient { name: "sugar", kind: :seasoning, own_rate: @own_rates.sugar },
    Ingredient { name: "sauce", kind: :sauce, own_rate: @own_rates.sauce },
  ].filter(each => steps.contains(each.name))
}

pub fn Trial.notes(self) -> Text { @notes_for(@my_pot()) }

pub fn Trial.notes_for(self, my_pot: model.Pot) -> Text {
  hers = if @hers.is_tested {
    model.describe(@her_pot(), @rates, @tap)
  } else {
    "diameter: {@hers.diameter} cm\nheight: {@hers.height} cm"
  }

  """
    [mother's pot]
    {hers}
    [my pot]
    {model.describe(my_pot, @rates, @tap)}
    {@rates.describe()}
    [ingredients]
    {@pantry().map(each => each.describe()).join("\n")}
    [recipe]
    {@steps()}
    """
}

pub table ScaleStep | grams: F64 {
  tenth             | 0.1
  half              | 0.5
  one               | 1.0
  two               | 2.0
  five              | 5.0
  ten               | 10.0
}

pub type Millimeters = Int where -40 <= it <= 40

// For each check, how far it is from the one before to serving, and how far off the pot is.
pub type Surprises = List<(Percent, Millimeters)> where it.size <= 3
