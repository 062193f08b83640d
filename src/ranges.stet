// The ranges and the label that the caller gets.

import ./conventions { Conventions, Role }
import ./dates { Certainty, Date, Topic }
import ./wording { Style }
import ./years { Year }

// The years that one date allows.
pub data Range {
  // What this is the date of, such as "made" or "altered".
  event: Text,
  role: Role,
  // Ranges with the same number are alternatives: one of them is right. The number is the position
  // of the first of them.
  group: Size,
  // The first year, or none if the start is open. Years BC are negative, and there's no year zero.
  earliest: Year?,
  // The last year, or none if the end is open. It's never before `earliest`.
  latest: Year?,
  // Whether the phrase doubts the date. Doubt doesn't move the years.
  certainty: Certainty,
  // Whether the phrase says "about". The years already include the house's margin for that.
  is_approximate: Bool,
  // This range's part of the label.
  wording: Text,
}

// Adds a range for each alternative, as a new group. Returns false if one of them runs backward.
pub fn add_group(
  edit ranges: List<Range>,
  topic: Topic,
  alternatives: [Date],
  house: Conventions,
) -> Bool {
  group = ranges.size
  is_beside_bc = alternatives.any(date => date.shape.has(point => point.is_bc()))
  style = Style { eras: house.era_style, is_beside_bc }

  // "Made" goes without saying, unless it would be taken for more of the event before it.
  is_implied = topic == dates.made and (ranges.last()?.event else topic.event) == topic.event
  for at, date in alternatives {
    event = if at > 0 or (is_implied and date.shape is not :later(_)) {
      ""
    } else {
      "{topic.event} "
    }

    bounds = date.shape.bounds(house) else return false
    ranges.push(Range {
      event: topic.event,
      role: topic.role,
      group,
      earliest: bounds.earliest,
      latest: bounds.latest,
      certainty: date.certainty,
      is_approximate: date.shape.has(point => point.is_approximate),
      wording: "{wording.of_certainty(date.certainty)}{event}{wording.of_shape(date.shape, style)}",
    })
  }

  true
}

pub fn label_of(ranges: [Range]) -> Text {
  var label = ""
  for at, range in ranges {
    if at > 0 { label.add(separator(ranges[at - 1], range)) }
    label.add(range.wording)
  }

  label
}

fn separator(previous: Range, next: Range) -> Str {
  if previous.group == next.group { return " or " }

  // With only a comma between them, two bare dates would look like a list.
  if previous.event == dates.made.event and next.event == dates.made.event { "; " } else { ", " }
}
