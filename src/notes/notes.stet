// Reads a whole notes file.
import /src/kitchen { Kitchen, Rates }
import /src/recipe { Recipe, is_in_order }
import ./lines { Heading, Mistake, Section }
import ./pots
import ./steps

pub data Notes { mothers: Kitchen, mine: Kitchen, recipe: Recipe }

pub fn read(text: Str) -> Notes {
  claim if succeeds { is_in_order(result.recipe.steps) }

  sections = lines.sections(text)
  rates = if sections.get(:rates) is some(section) { pots.read_rates(section) } else { Rates {} }
  my_pot = pots.read_pot(required(sections, :my_pot), rates, borrowed: none)
  if my_pot.height_mm <= rates.headroom_mm {
    fail sections[:my_pot].heading.mistake("the headroom leaves no room in this pot")
  }

  mothers_pot = pots.read_pot(required(sections, :mothers_pot), rates, borrowed: my_pot.test)
  Notes {
    // The safety margins are for the new plan. Mother may have filled her pot to the brim, or let
    // her meat stand out of the broth.
    mothers: Kitchen {
      ..Kitchen(mothers_pot, Rates { ..rates, headroom_mm: 0, cover_mm: 0 }),
      must_cover_meat: false,
    },
    mine: Kitchen(my_pot, rates),
    recipe: steps.read_recipe(required(sections, :ingredients), required(sections, :recipe)),
  }
}

fn required(sections: Map<Heading, Section>, heading: Heading) -> Section {
  sections.get(heading)
    else fail Mistake { line: none, message: "the notes have no {heading.title}" }
}
