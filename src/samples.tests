// Pots and ingredients that several modules' tests cook with.
import ./goal { Goal }
import ./heat { BoilTest }
import ./kitchen { Kitchen, Pot, Rates }
import ./notes/notes
import ./recipe { Action, Ingredient, Kind, Recipe, Step }
import ./simulation

pub const liter = 1_000_000
pub const milliliter = 1_000
pub const kilogram = 1_000_000
pub const gram = 1_000

// Positions in `pantry()`.
pub const bones = 0
pub const anise = 1
pub const salt = 2
pub const fish_sauce = 3

fn usual(name: Str, kind: Kind) -> Ingredient {
  Ingredient { name, kind, release: kind.usual_release }
}

pub fn pantry() -> List<Ingredient> {
  [
    usual("bones", :bones),
    usual("anise", :spice),
    usual("salt", :salt),
    usual("fish sauce", :sauce),
  ]
}

// It holds 6.28 l, and boils away 32 ml a minute.
pub fn small_pot() -> Pot {
  Pot {
    diameter_mm: 200,
    height_mm: 200,
    test: BoilTest {
      water: 2 * liter,
      start_celsius: 20,
      seconds_to_boil: 480,
      seconds_boiling: 600,
      water_left: 1_680 * milliliter,
    },
  }
}

pub fn small_kitchen() -> Kitchen { Kitchen(small_pot(), Rates {}) }

pub fn recipe_of(steps: [(Size, Action)]) -> Recipe {
  Recipe { ingredients: pantry(), steps: steps.map(((minute, action)) => Step { minute, action }) }
}

const pho_file: [u8] = embed "../examples/pho.txt"

pub fn pho() -> Text { pho_file.utf8_lossy() }

// Notes with the example's two pots, and then these sections.
pub fn in_example_pots(sections: Str) -> Text { pho().cut_text("[ingredients]").0 + sections }

// A plain chicken broth in the example's pots, with this much water and these last steps.
pub fn hen(water: Str, ending: Str) -> Text {
  in_example_pots("""
    [ingredients]
    chicken: meat
    salt: salt
    [recipe]
    0:00 add 2 kg chicken
    0:00 add {water} water
    0:00 heat high
    0:50 heat simmer
    0:50 add 50 g salt
    {ending}
    """)
}

pub const plain_chicken = in_example_pots("""
  [ingredients]
  chicken: meat
  onion: vegetable
  salt: salt
  [recipe]
  0:00 add 2 kg chicken
  0:00 add 5 l water
  0:00 heat high
  0:30 heat simmer
  0:30 add 300 g onion
  0:30 add 30 g salt
  2:00 strain
  2:00 heat off
  2:05 serve
  """)

pub fn pho_goal(batch: recipe.Amount) -> Goal { goal_of_notes(pho(), batch) }

pub fn goal_of_notes(written: Str, batch: recipe.Amount) -> Goal {
  given = notes.read(written)
  Goal {
    original: given.recipe,
    mothers: simulation.cook(given.mothers, given.recipe),
    kitchen: given.mine,
    batch,
  }
}

// It holds 25.1 l, and boils away 32 ml a minute too, which is far less for its size.
pub fn big_kitchen() -> Kitchen { Kitchen(Pot { ..small_pot(), diameter_mm: 400 }, Rates {}) }

// To make this recipe of the big pot in the small one.
pub fn goal_for(steps: [(Size, Action)], batch: recipe.Amount) -> Goal {
  original = recipe_of(steps)
  Goal {
    original,
    mothers: simulation.cook(big_kitchen(), original),
    kitchen: small_kitchen(),
    batch,
  }
}
