// The pots, recipes and batches that the cook in model.tests is given to try.
import ./model { Ingredient, Rates }

pub type Diameter = Int where 16 <= it <= 28
pub type Height = Int where 12 <= it <= 40
pub type SteamWatts = Int where 300 <= it <= 2_500
pub type SurfaceLoss = Int where 12 <= it <= 50
pub type Deciliters = Int where 15 <= it <= 60
pub type Wait = Int where 0 <= it <= 15
pub type Extras = List<(Wait, Extra)> where it.size <= 6
pub type HalfLife = Int where 5 <= it <= 600
pub type Percent = Int where 0 <= it <= 100

pub table Extra | steps: Str {
  skim          | "skim 200 ml"
  salt          | "add 30 g salt"
  sauce         | "add 80 ml sauce"
  spice         | "add 12 g spice"
  cold_water    | "add 1 l water"
  hot_water     | "add 500 ml boiling water"
  new_meat      | "remove meat,add 600 g meat"
  high          | "heat high"
  simmer        | "heat simmer"
  off           | "heat off"
  parboil       | "drain,add 9 l water"
  onion         | "add 700 g onion"
  sugar         | "add 150 g sugar"
  more_bones    | "add 800 g bones"
  new_bones     | "remove bones,add 2 kg bones"
  oxtail        | "add 900 g oxtail"
}

pub data OwnRates {
  bones: HalfLife? = none,
  oxtail: HalfLife? = none,
  meat: HalfLife? = none,
  onion: HalfLife? = none,
  spice: HalfLife? = none,
  salt: Percent? = none,
  sugar: Percent? = none,
  sauce: Percent? = none,
}

pub data Trial {
  diameter: Diameter,
  height: Height,
  steam_watts: SteamWatts,
  loss: SurfaceLoss,
  deciliters: Deciliters,
  extras: Extras,
  rates: Rates = Rates {},
  own_rates: OwnRates = OwnRates {},
  is_unstrained: Bool = false,
}

pub fn Trial.new(
  diameter: Diameter,
  height: Height,
  steam_watts: SteamWatts,
  loss: SurfaceLoss,
  deciliters: Deciliters,
  take extras: Extras,
) -> Trial {
  Trial { diameter, height, steam_watts, loss, deciliters, extras }
}

// The trial with the usual rates, a strained broth and no bulky extras. That always has a plan.
pub fn Trial.plain(self) -> Trial {
  extras = @extras.filter(((_, extra)) => extra is not :onion | :more_bones | :new_bones | :oxtail)
  Trial(@diameter, @height, @steam_watts, @loss, @deciliters, extras)
}

// Off the boil, or after a parboil, a pot may need many times Mother's share of a solid, or so
// little that it can't be weighed. So the size of the pot doesn't say whether there's a plan.
pub fn Trial.stays_hot(self) -> Bool { @extras.all(((_, extra)) => extra is not :off | :parboil) }

pub fn Trial.her_pot(self) -> model.Pot {
  model.Pot {
    diameter_cm: 32.0,
    height_cm: 30.0,
    steam_watts: 1_000.0,
    loss_per_square_meter: 20.0,
  }
}

pub fn Trial.my_pot(self) -> model.Pot {
  model.Pot {
    diameter_cm: F64(@diameter),
    height_cm: F64(@height),
    steam_watts: F64(@steam_watts),
    loss_per_square_meter: F64(@loss),
  }
}

pub fn Trial.steps(self) -> Text {
  var text = "0:00 add 3 kg bones\n0:00 add 10 l water\n0:00 add 1 kg meat\n0:00 heat high\n"
  text.add("0:55 heat simmer\n0:55 add 40 g salt\n0:55 add 10 g spice\n")
  var minute = 70
  for (wait, extra) in @extras {
    minute += wait
    for step in extra.steps.split(',') {
      text.add("{minute / 60}:{(minute % 60).zero_pad(2)} {step}\n")
    }
  }

  if not @is_unstrained { text.add("2:45 strain\n") }
  text + "2:45 add 100 ml sauce\n2:50 serve\n"
}

// The ingredients that the steps use.
pub fn Trial.pantry(self) -> List<Ingredient> {
  steps = @steps()
  [
    Ingredient { name: "bones", kind: :bones, own_rate: @own_rates.bones },
    Ingredient { name: "oxtail", kind: :bones, own_rate: @own_rates.oxtail },
    Ingredient { name: "meat", kind: :meat, own_rate: @own_rates.meat },
    Ingredient { name: "onion", kind: :vegetable, own_rate: @own_rates.onion },
    Ingredient { name: "spice", kind: :spice, own_rate: @own_rates.spice },
    Ingredient { name: "salt", kind: :salt, own_rate: @own_rates.salt },
    Ingredient { name: "sugar", kind: :seasoning, own_rate: @own_rates.sugar },
    Ingredient { name: "sauce", kind: :sauce, own_rate: @own_rates.sauce },
  ].filter(each => steps.contains(each.name))
}

pub fn Trial.notes(self) -> Text {
  """
    [mother's pot]
    {model.describe(@her_pot(), @rates)}
    [my pot]
    {model.describe(@my_pot(), @rates)}
    {@rates.describe()}
    [ingredients]
    {@pantry().map(each => each.describe()).join("\n")}
    [recipe]
    {@steps()}
    """
}
