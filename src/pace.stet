// How often a timeline has the cook top up.
import ./plan { Miss }
import ./recipe
import ./stockpot { Hazard }

// A top-up that's there for the cover lasts this long, if the pot has room.
pub const minutes_of_cover = 30

// How readily a draft tops up: whether it does so when the level has only drifted, and how many
// minutes it tries to leave between top-ups.
pub table Pace  | follows_drift: Bool | gap: Int {
  as_asked      | true                | 0
  spaced        | true                | 60 / recipe.max_top_ups_per_hour
  only_to_cover | false               | minutes_of_cover
}

// Returns the first result that a pace gives. Only too many top-ups call for a slower pace, so
// they're the reason if those fail too.
pub fn at_quickest_pace<T>(attempt: fn(Pace) -> T fails Hazard | Miss) -> T {
  for pace in Pace.all {
    found = attempt(pace) catch refusal {
      if pace is :as_asked and refusal is not Miss(:top_ups) { fail refusal }
      continue
    }

    return found
  }

  fail Miss.top_ups
}
