// A label says what its ranges say: reading it again gives the same ranges.

import random { Rng }
import ../datephrase { Reader }
import ../src/conventions { Conventions }
import ./draws { House, pick }
import ./helpers { expect_label_reads_back, summary }
import ./model

test "a span keeps its era beside an alternative in another" {
  expect summary(each("10 AD-20 AD or 30 BC", "AD 10-20 or 30 BC"))
    == "10..20 / -30..-30 | AD 10–20 or 30 BC"
}

test "a span with an era doesn't take digits from the alternative before it" {
  expect summary("14 CE-1782 CE or 13 CE-1874 CE", Conventions { era_style: :bce_ce })
    == "14..1782 / 13..1874 | 14–1782 CE or 13–1874 CE"
}

test "one making's dates get a semicolon if their kinds suit" {
  phrase = each(
    "cast 20th century; cast 1925",
    "cast 1920s; cast 1925 or 1926",
    "cast 2nd millennium; cast 1800s",
    "cast Tudor period; cast Ming dynasty",
    "cast Edo period; cast late Edo period",
    "cast Ming dynasty to Qing dynasty; cast after the Tudor period",
  )
  expect summary(phrase).ends_with("| {phrase}")
}

test "other dates with an event keep their comma" {
  label = each(
    "cast 1925, cast 1930",
    "cast 1800s, cast 19th century",
    "cast Ming dynasty, cast Qing dynasty",
    "cast early Edo period, cast mid-Edo period",
    "cast 19th century to 1930, cast 1925",
    "cast 19th century or 20th century, cast 1925 or 1926",
    "cast 20th century, cast 1925 or 19th century",
    "cast 20th century, cast later",
    "designed 20th century, cast 1925",
    "restored 20th century, restored 1925",
  )
  expect summary(label.replace(",", ";")).ends_with("| {label}")
}

test "the label of alternatives of any form reads back" (house: House, seed: u64) {
  reader = house.reader()
  var rng = random.new(seed)
  for _ in 0..100 {
    var phrase = ""
    for _ in 0..=rng.below(3) {
      before = pick(edit rng, "|||about|probably|restored|cast about|with later mounts;")
      phrase.add("{before} {model.draw_alternatives(edit rng, house).1}; ")
    }

    expect_label_reads_back(reader, phrase)
  }
}

const cores = """
  5|13|60|150|850|1782|1800|1899|02|2000|10s|60s|800s|1800s|1850s|2000s|1st|3rd|18th|Han|Ming
  1st century|3rd century|18th century|1st millennium|2nd millennium
  """

// Returns dates whose words are each in their proper place, but which leave much to be filled in.
fn draw_shorthand(edit rng: Rng) -> Text {
  var phrase = ""
  for at in 0..rng.between(2, 5) {
    if at > 0 {
      phrase.add(pick(edit rng, "-|-|-| to | or | or | or |/| and |, |; |, altered "))
    }

    for (chance, words) in [
      (0.1, "c.|probably|possibly"),
      (0.1, "after|before|by|from|between|not before"),
      (0.2, "early|mid|end of|first half|3rd quarter|last decade|March|3 May"),
      (0.15, "AD|BC"),
      (0.95, cores),
      (0.4, "AD|BC"),
      (0.1, "?|± 30|or later|or earlier"),
    ] {
      if rng.chance(chance) { phrase.add(" {pick(edit rng, words)}") }
    }
  }

  phrase
}

test "the label of dates in shorthand reads back" (house: House, seed: u64) {
  reader = house.reader()
  var rng = random.new(seed)
  for _ in 0..300 { expect_label_reads_back(reader, draw_shorthand(edit rng)) }
}
