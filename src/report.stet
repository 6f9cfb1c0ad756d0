// Puts the results into words.
import unicode
import ./batches { Choice, Refusal }
import ./correction { Misreading }
import ./goal { Goal }
import ./kitchen { Kitchen }
import ./notes/notes { Notes }
import ./plan { Miss, Plan, tolerance_percent }
import ./planner { RoundingFault }
import ./recipe { Action, Ingredient, max_top_ups_per_hour, total_added }
import ./stockpot { Hazard }
import ./units

// An ingredient gets a warning above this many times Mother's amount for each liter.
const max_quiet_ratio = 2.0

fn volume(microliters: Int) -> Text { units.show_roughly(microliters, :volume) }

// A float would be printed as -0 in a room at 0 C.
fn temperature(celsius: F64) -> Text {
  degrees = celsius.round().to_int() else panic("a pot is between freezing and boiling")
  "{degrees} C"
}

pub fn of_plan(notes: Notes, adapted: Plan, choice: Choice, has_ruler: Bool) -> Text {
  heading = pots(notes) + change_of_batch(choice, adapted.goal.batch)
  [heading, timeline(adapted, has_ruler), comparison(adapted), warnings(adapted)]
    .filter(part => not part.is_empty())
    .join("\n")
}

fn pots(notes: Notes) -> Text {
  rows: List<List<Text>> = [
    ["Pot", "Holds", "Boils away", "Simmers away"],
    pot_row("Mother's", notes.mothers),
    pot_row("Yours", notes.mine),
  ]
  var text = unicode.format_table(rows, [:left, :right, :right, :right])
  if notes.mothers.pot.test == notes.mine.pot.test {
    text.add("One boiling test stands for both pots.\n")
  }

  text
}

fn pot_row(owner: Str, kitchen: Kitchen) -> List<Text> {
  hour = 3_600.0
  [
    owner,
    volume(kitchen.pot.capacity()),
    "{volume(kitchen.stove.steam(:high, hour))}/h",
    "{volume(kitchen.stove.steam(:simmer, hour))}/h",
  ]
}

fn change_of_batch(choice: Choice, batch: Int) -> Text {
  :in_place_of(usual) = choice else return ""
  "The usual batch of {units.show(usual, :volume)} has no plan, "
    + "so this one is for {units.show(batch, :volume)}.\n"
}

fn timeline(adapted: Plan, has_ruler: Bool) -> Text {
  var rows: List<List<Text>> = [["Time", "Step", "Broth", "Temp", "Depth"]]
  for at, step in adapted.recipe.steps {
    reading = adapted.run.after_steps[at]
    rows.push([
      units.show_clock(step.minute),
      instruction(step.action, adapted.recipe.ingredients, reading.simmer_per_mille),
      volume(reading.broth),
      temperature(reading.celsius),
      adapted.run.depths[at].map(depth => units.show_depth(depth)) else "-",
    ])
  }

  if not has_ruler {
    for edit row in rows { row.truncate(row.size - 1) }
  }

  unicode.format_table(rows, [:right, :left, :right, :right, :right])
}

// The amounts are written in full, so that what's printed is exactly what was approved.
fn instruction(action: Action, ingredients: [Ingredient], simmer_per_mille: Int) -> Text {
  match action {
    :add(at, amount) =>
      "add {units.show(amount, ingredients[at].kind.measured_by)} {ingredients[at].name}"
    :pour(:cold, amount) => "add {units.show(amount, :volume)} water"
    :pour(:boiling, amount) => "add {units.show(amount, :volume)} boiling water"
    :top_up(water, amount) => "+ top up with {units.show(amount, :volume)} {water.name} water"
    :check(depth_mm) =>
      "= check {units.show_depth(depth_mm)}, simmer {units.show(simmer_per_mille, :share)}"
    :heat(flame) => "heat {flame.name}"
    :skim(amount) => "skim {units.show(amount, :volume)}"
    :remove(at) => "remove {ingredients[at].name}"
    :drain => "drain"
    :strain => "strain"
    :serve => "serve"
  }
}

fn comparison(adapted: Plan) -> Text {
  hers = adapted.goal.mothers
  mine = adapted.run
  var rows: List<List<Text>> = [["Ingredient", "Mother's", "Yours", "Strength"]]
  for at, ingredient in adapted.recipe.ingredients {
    rows.push([
      ingredient.name,
      units.show(total_added(adapted.goal.original.steps, at), ingredient.kind.measured_by),
      units.show(total_added(adapted.recipe.steps, at), ingredient.kind.measured_by),
      percent_of(mine.taste.flavors[at], hers.taste.flavors[at]),
    ])
  }

  rows.push([])
  rows.push([
    "Saltiness",
    "{hers.taste.salt.to_fixed(1)} g/l",
    "{mine.taste.salt.to_fixed(1)} g/l",
    percent_of(mine.taste.salt, hers.taste.salt),
  ])
  rows.push(["Makes", volume(hers.served), volume(mine.served)])
  unicode.format_table(rows, [:left, :right, :right, :right])
}

fn percent_of(mine: F64, hers: F64) -> Text {
  if hers == 0.0 { "none" } else { "{(100.0 * mine / hers).to_fixed(0)}%" }
}

// The strengths rest on rough rates, so a large amount can look right in the table and not be.
fn warnings(adapted: Plan) -> Text {
  goal = adapted.goal
  var text = ""
  for at, ingredient in adapted.recipe.ingredients {
    // Dividing only once keeps a ratio of just two exact.
    mine = F64(total_added(adapted.recipe.steps, at)) * F64(goal.mothers.served)
    hers = F64(total_added(goal.original.steps, at)) * F64(adapted.run.served)
    ratio = mine / hers
    if ratio > max_quiet_ratio {
      text.add(
        "Warning: this plan has {ratio.to_fixed(1)} times Mother's {ingredient.name} per liter.\n"
      )
    }
  }

  text
}

pub fn refusal(found: Refusal, goal: Goal) -> Text {
  reason = match found.reason {
    :hazard(met) => hazard(met)
    :miss(missed) => miss(missed, goal.original.ingredients)
    :rounding(fault) => rounding_fault(fault, goal.original.ingredients)
  }

  with_scale = goal.kitchen_scale.map(scale => " with a {scale} scale") else ""
  advice = match found.advised {
    some(batch) => "A batch of {units.show(batch, :volume)} would work."
    none => "No batch was found that works in this pot{with_scale}."
  }

  "a batch of {units.show(goal.batch, :volume)} is refused: {reason}. {advice}"
}

table what_needs_water(is_for_meat: Bool, has_bones: Bool) -> Str {
  true  | true  => "the meat and bones covered and the pot wet"
  true  | false => "the meat covered and the pot wet"
  false | true  => "the bones covered and the pot wet"
  false | false => "the pot wet"
}

fn miss(found: Miss, ingredients: [Ingredient]) -> Text {
  too_far = "would be more than {tolerance_percent}% from Mother's"
  match found {
    :batch(served, is_for_meat) => {
      kept = what_needs_water(is_for_meat, ingredients.any(each => each.kind is :bones))
      "keeping {kept} would leave {volume(served)}"
    }
    :salt => "the saltiness {too_far}"
    :flavor(at) => "the strength of the {ingredients[at].name} {too_far}"
    :top_ups => "it would take more than {max_top_ups_per_hour} top-ups in an hour"
  }
}

// The last top-up makes up a batch that's short, so after a check it can only be too large.
pub fn miss_after_check(found: Miss, goal: Goal) -> Text {
  :batch(served, _) = found else return miss(found, goal.original.ingredients)
  "there would be too much broth, {volume(served)} for a batch of {units.show(goal.batch, :volume)}"
}

// A plan's water stays when it's rounded, so the cover isn't why its batch would be off.
fn rounding_fault(found: RoundingFault, ingredients: [Ingredient]) -> Text {
  what = match found {
    :hazard(met) => hazard(met)
    :miss(:batch(served, _)) => "it would make {volume(served)}"
    :miss(missed) => miss(missed, ingredients)
  }

  "{what}, once the weights are rounded for your scale"
}

pub fn misreading(found: Misreading) -> Text {
  match found {
    :not_before_serving(served_at) => "isn't before serving, at {units.show_clock(served_at)}"
    :no_depth => "is at a time when the plan has no depth to measure"
    :above_rim => "is above the rim of the pot"
    :no_water => "leaves no water in the pot"
  }
}

pub fn hazard(found: Hazard) -> Text {
  what = match found.danger {
    :overflows(fill, limit) => "the pot would overflow, with {volume(fill - limit)} more than the {volume(limit)} it can take"
    :uncovers_bones(broth, needed) =>
      "the bones would be uncovered, with {volume(needed - broth)} too little broth"
    :uncovers_meat(broth, needed) =>
      "the meat would be uncovered, with {volume(needed - broth)} too little broth"
    :above_rim => "the broth would be above the rim"
    :runs_dry => "the pot would run dry"
    :never_warms => "the pot would still be warming up, so check the boiling test"
  }

  "at {units.show_clock(found.minute)} {what}"
}
