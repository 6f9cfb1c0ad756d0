// Puts the results into words.
import unicode
import ./kitchen { Kitchen }
import ./notes/notes { Notes }
import ./stockpot { Hazard }
import ./units

fn volume(microliters: Int) -> Text { units.show_roughly(microliters, :volume) }

pub fn pots(notes: Notes) -> Text {
  rows: List<List<Text>> = [
    ["Pot", "Holds", "Boils away", "Simmers away"],
    pot_row("Mother's", notes.mothers),
    pot_row("Yours", notes.mine),
  ]
  var text = unicode.format_table(rows, [:left, :right, :right, :right])
  if notes.mothers.pot.test == notes.mine.pot.test {
    text.add("One boiling test stands for both pots.\n")
  }

  text
}

fn pot_row(owner: Str, kitchen: Kitchen) -> List<Text> {
  hour = 3_600.0
  [
    owner,
    volume(kitchen.pot.capacity()),
    "{volume(kitchen.stove.steam(:high, hour))}/h",
    "{volume(kitchen.stove.steam(:simmer, hour))}/h",
  ]
}

pub fn hazard(found: Hazard) -> Text {
  what = match found.danger {
    :overflows(fill, limit) => "the pot would overflow, with {volume(fill - limit)} more than the {volume(limit)} it can take"
    :uncovers_bones(broth, needed) =>
      "the bones would be uncovered, with {volume(needed - broth)} too little broth"
    :runs_dry => "the pot would run dry"
  }

  "at {units.show_clock(found.minute)} {what}"
}
