// Works out the date that a draft stands for, or refuses it.

import ./conventions { Conventions }
import ./dates { Count, Unit }
import ./grammar { Draft }

// Without an era, a smaller number is more likely a day or a count than a year.
const smallest_bare_year = 100

pub fn unit_of(draft: Draft, house: Conventions) -> Unit? {
  era = draft.era else :ad
  unit: Unit = match draft.core {
    :number(numeral) => {
      if draft.era is none and numeral.value < smallest_bare_year { return none }
      :year(try Count.of(numeral.value), era)
    }
  }

  if unit.years().first > house.latest_year { none } else { unit }
}
