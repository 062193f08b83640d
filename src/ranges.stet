// The ranges and the label that the caller gets.

import ./conventions { Conventions }
import ./dates { Extent }
import ./wording { Style }
import ./years { Year }

// The years that one date allows.
pub data Range {
  // The first year, or none if the start is open. Years BC are negative, and there's no year zero.
  earliest: Year?,
  // The last year, or none if the end is open. It's never before `earliest`.
  latest: Year?,
  // This range's part of the label.
  wording: Text,
}

pub fn range_of(extent: Extent, house: Conventions) -> Range? {
  years = try extent.years(house)
  style = Style { eras: house.era_style, is_beside_bc: extent.has_bc() }
  Range { earliest: years.first, latest: years.last, wording: wording.of_extent(extent, style) }
}

pub fn label_of(ranges: [Range]) -> Text { ranges.map(range => range.wording).join("; ") }
