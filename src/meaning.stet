// Works out the date that a draft stands for, or refuses it.

import ./conventions { Conventions }
import ./dates { Count, Era, Point, Scale, Unit }
import ./grammar { Draft }

// Without an era, a smaller number is more likely a day or a count than a year.
const smallest_bare_year = 100

pub fn point_of(draft: Draft, house: Conventions) -> Point? {
  unit = try unit_of(draft, house)
  if draft.part is :month(_, _) and unit is not :numbered(:year, _, _) { return none }
  Point { unit, part: draft.part }
}

fn unit_of(draft: Draft, house: Conventions) -> Unit? {
  era = draft.era else :ad
  unit: Unit = match draft.core {
    :number(numeral) | :decade(numeral)
        if draft.era is none and numeral.value < smallest_bare_year => {
      return none
    }
    :number(numeral) => :numbered(:year, try Count.of(numeral.value), era)
    :decade(numeral) => {
      :numbered(try scale_of_plural(numeral.value, era, house), try Count.of(numeral.value), era)
    }
    :ordinal(count, scale) => :numbered(try scale, count, era)
  }

  if unit.years(house.century_start).first > house.latest_year { none } else { unit }
}

// Whether a word like "1850s" or "1800s" means ten years or a hundred. Nobody means a hundred by
// "the 2000s".
fn scale_of_plural(number: Int, era: Era, house: Conventions) -> Scale? {
  if number % 10 != 0 { return none }
  is_hundred = number % 100 == 0 and house.hundreds == :century and (era == :bc or number < 2000)
  if is_hundred { :hundred } else { :decade }
}
