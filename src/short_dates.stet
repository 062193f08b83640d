// Says in figures when an object was made, for a narrow column in a list.

import ./conventions { EraStyle }
import ./ranges { Range }
import ./wording
import ./years { Bounds }

// Returns an empty text if there's no date of making, or if the making is open at both ends.
pub fn of(all: [Range], eras: EraStyle) -> Text {
  bounds = bounds_of_making(all) else return ""
  figures = wording.of_bounds(bounds, eras) else return ""
  is_approximate = all.any(range => range.role == :making and range.is_approximate)
  is_doubtful = all.any(range => range.role == :making and range.certainty != :certain)
  "{if is_approximate { "c. " } else { "" }}{figures}{if is_doubtful { "?" } else { "" }}"
}

// Returns the earliest and the latest year of the ranges of making, or none if there are none.
fn bounds_of_making(all: [Range]) -> Bounds? {
  var whole: Bounds? = none
  for range in all {
    if range.role != :making { continue }
    own = Bounds { earliest: range.earliest, latest: range.latest }
    whole = if whole is some(others) { others.spanning(own) } else { own }
  }

  whole
}
