// Says in figures when an object was made, for a narrow column in a list.

import ./conventions { EraStyle }
import ./ranges { Range }
import ./wording
import ./years { Bounds }

// Returns an empty text if there's no date of making, or if the making is open at both ends.
pub fn of(all: [Range], eras: EraStyle) -> Text {
  proved require every range in all { range.runs_forward() }
  claim result.is_empty() == has_no_year_to_show(all)

  // It's just the figures, with each mark that a range of making has.
  claim result.is_empty()
    or (bounds_of_making(all) is some(whole)
      and wording.of_bounds(whole, eras) is some(written)
      and match (has_approximate_making(all), has_doubtful_making(all)) {
        (false, false) => result == written
        (false, true) => result == "{written}?"
        (true, false) => result == "c. {written}"
        (true, true) => result == "c. {written}?"
      })

  bounds = bounds_of_making(all) else return ""
  figures = wording.of_bounds(bounds, eras) else return ""
  is_approximate = all.any(range => range.role == :making and range.is_approximate)
  is_doubtful = all.any(range => range.role == :making and range.certainty != :certain)
  "{if is_approximate { "c. " } else { "" }}{figures}{if is_doubtful { "?" } else { "" }}"
}

// Whether there's no date of making, or the making is open at both ends.
pub spec fn has_no_year_to_show(all: [Range]) -> Bool {
  (every range in all { range.role != :making })
    or ((any range in all { range.role == :making and range.earliest is none })
      and any range in all { range.role == :making and range.latest is none })
}

spec fn has_approximate_making(all: [Range]) -> Bool {
  any range in all { range.role == :making and range.is_approximate }
}

pub spec fn has_doubtful_making(all: [Range]) -> Bool {
  any range in all {
    range.role == :making and range.certainty is :probable | :possible
  }
}

// Returns the earliest and the latest year of the ranges of making, or none if there are none.
pub fn bounds_of_making(all: [Range]) -> Bounds? {
  proved require every range in all { range.runs_forward() }

  // No range of making reaches further, and each end comes from one of them.
  claim every range in all {
    if range.role == :making {
      result is some(bounds)
        and years.starts_by(bounds.earliest, range.earliest)
        and years.ends_by(range.latest, bounds.latest)
    }
  }

  claim if result is some(bounds) {
    (any range in all { range.role == :making and range.earliest == bounds.earliest })
      and any range in all { range.role == :making and range.latest == bounds.latest }
  }

  var whole: Bounds? = none
  for range in all {
    if range.role != :making { continue }
    own = Bounds { earliest: range.earliest, latest: range.latest }
    whole = if whole is some(others) { others.spanning(own) } else { own }
  }

  whole
}
