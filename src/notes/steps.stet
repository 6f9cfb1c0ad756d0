// Reads the sections on the ingredients and the recipe's steps.
import unicode
import /src/heat { Flame }
import /src/recipe {
  Action, Amount, Ingredient, Kind, Recipe, Release, Step, is_in_order, max_amount,
}
import /src/units { Dimension }
import ./lines { Line, Range, Section }

const max_half_life_seconds = 1_000 * 60 * 60

// Water is always at hand, and isn't listed with the ingredients.
table water_called(name: Str) -> recipe.Water? {
  "water" or "cold water" => :cold
  "boiling water"         => :boiling
  else                    => none
}

pub fn read_recipe(listed: Section, written: Section) -> Recipe {
  claim if succeeds { is_in_order(result.steps) }

  ingredients = read_ingredients(listed)
  var steps = List<Step>(), solids_in_pot = Set<Int>()
  for line in written.lines {
    step = read_step(line, ingredients)
    if steps.last() is some(previous) {
      if previous.action is :serve { fail line.mistake("the broth has already been served") }
      if step.minute < previous.minute { fail line.mistake("this is earlier than the step above") }
    }

    match step.action {
      :add(at, _) if ingredients[at].release is :steeps(_) => solids_in_pot.add(at)
      :strain => solids_in_pot = Set()
      :remove(at) => if not solids_in_pot.swap_remove(at) {
        fail line.mistake("there's no {ingredients[at].name} in the pot that could be lifted out")
      }
      else => {}
    }

    steps.push(step)
  }

  if steps.last()?.action != :serve {
    fail written.heading.mistake("the last step has to be \"serve\"")
  }

  for at, ingredient in ingredients {
    if not steps.any(step => step.action is :add(added, _) and added == at) {
      fail listed.lines[at].mistake("no step adds the {ingredient.name}")
    }
  }

  Recipe { ingredients, steps }
}

fn find(ingredients: [Ingredient], name: Str) -> Size? {
  key = unicode.name_key(name)
  ingredients.find_where(ingredient => unicode.name_key(ingredient.name) == key)
}

fn read_ingredients(section: Section) -> List<Ingredient> {
  var ingredients = List<Ingredient>()
  for line in section.lines {
    ingredient = read_ingredient(line)
    if water_called(unicode.name_key(ingredient.name)) is not none {
      fail line.mistake("leave water out of the ingredients, and just add it in the recipe")
    }

    if find(ingredients, ingredient.name) is not none {
      fail line.mistake("{ingredient.name} is listed twice")
    }

    ingredients.push(ingredient)
  }

  ingredients
}

// Reads a line such as "cinnamon: spice, half-life 40 min".
fn read_ingredient(line: Line) -> Ingredient {
  (name, description) = line.text.cut(':')
  (kind_name, rate) = (description else "").cut(',')
  kind = Kind.from_name(kind_name.trim().lower_ascii()) else fail line.mistake(
    "expected a name, a colon and one of {Kind.all.map(each => each.name).join(", ")}"
  )

  if name.is_blank() { fail line.mistake("the ingredient has no name") }
  release = if rate is some(text) {
    read_release(line, kind, text.trim())
  } else {
    kind.usual_release
  }

  Ingredient { name: name.trim(), kind, release }
}

fn read_release(line: Line, kind: Kind, text: Str) -> Release {
  match kind.usual_release {
    :steeps(_) => {
      time = text.strip_prefix("half-life ")
        else fail line.mistake("expected a rate such as \"half-life 30 min\"")
      :steeps(line.quantity(time, Range(:time, 1, max_half_life_seconds)))
    }
    :dissolves(_) => {
      share =
        text.strip_prefix("salt ") else fail line.mistake("expected a rate such as \"salt 25%\"")
      :dissolves(line.quantity(share, Range(:share, 0, 1_000)))
    }
  }
}

// Reads a line such as "2:30 skim 150 ml".
fn read_step(line: Line, ingredients: [Ingredient]) -> Step {
  (clock, instruction) = line.text.cut(' ')
  minute = units.read_clock(clock) else fail line.mistake("expected a time from 0:00 to 99:59")
  (verb, after_verb) = (instruction else "").cut(' ')
  rest = after_verb else ""
  action: Action = match verb.lower_ascii() {
    "add" => read_addition(line, rest, ingredients)
    "heat" => :heat(
      Flame.from_name(rest.lower_ascii()) else fail line.mistake("the heat is high, simmer or off")
    )
    "skim" => :skim(read_amount(line, rest, :volume))
    "remove" => :remove(listed_as(line, rest, ingredients))
    "drain" if rest.is_empty() => :drain
    "strain" if rest.is_empty() => :strain
    "serve" if rest.is_empty() => :serve
    else => fail line.mistake(
      "the steps are add AMOUNT NAME, heat LEVEL, skim AMOUNT, remove NAME, drain, strain and serve"
    )
  }

  Step { minute, action }
}

// Reads text such as "4 kg beef bones" or "4kg beef bones".
fn read_addition(line: Line, text: Str, ingredients: [Ingredient]) -> Action {
  words = text.words().list()
  name_starts = if words.first()?.to_float() is none { 1 } else { 2 }
  if words.size <= name_starts {
    fail line.mistake("expected a step such as \"add 45 g salt\"")
  }

  amount = words[..name_starts].join(" ")
  name = words[name_starts..].join(" ")
  if water_called(unicode.name_key(name)) is some(water) {
    return :pour(water, read_amount(line, amount, :volume))
  }

  at = listed_as(line, name, ingredients)
  :add(at, read_amount(line, amount, ingredients[at].kind.measured_by))
}

fn read_amount(line: Line, text: Str, dimension: Dimension) -> Amount {
  line.quantity(text, Range(dimension, 1, max_amount))
}

fn listed_as(line: Line, name: Str, ingredients: [Ingredient]) -> Size {
  find(ingredients, name) else fail line.mistake("\"{name}\" isn't under [ingredients]")
}
