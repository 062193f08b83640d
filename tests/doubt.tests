import random { Rng }
import ../src/conventions { Conventions, Margins }
import ../src/dates { Certainty }
import ./draws { House, pick }
import ./helpers { summary }
import ./model

test "about has many spellings" {
  phrase = each(
    "about 1850",
    "c.1850",
    "c1850",
    "C. 1850",
    "[ca. 1850]",
    "~1850",
    "1850 ca.",
    "1850 or so",
    "1850ish",
    "1850-ish",
    "1850 (approx.)",
    "1850, approximately",
    "AD c. 1850",
  )
  expect summary(phrase) == "~1845..1855 | about 1850"
}

test "doubt has many spellings" {
  phrase = each(
    "1850?",
    "?1850",
    "1850 (?)",
    "[1850?]",
    "(1850)?",
    "perhaps 1850",
    "1850, possibly",
    "may be 1850",
    "1850; date uncertain",
    "Uncertain. 1850",
    "attributed to 1850",
  )
  expect summary(phrase) == "1850..1850?? | possibly 1850"
}

test summary {
  "probably c. 1850"           => "~1845..1855? | probably about 1850"
  "probably 1850?"             => "1850..1850?? | possibly 1850"
  "c. AD 3"                    => "~-3..8 | about AD 3"
  "c. 25 BC"                   => "~-50..1 | about 25 BC"
  "500? BC"                    => "-500..-500?? | possibly 500 BC"
  "c. 1850s"                   => "~1845..1864 | about the 1850s"
  "c. 18th c."                 => "~1675..1824 | about the 18th century"
  "c. 1850-60"                 => "~1845..1865 | about 1850–1860"
  "1850-c. 1860"               => "~1850..1865 | 1850 to about 1860"
  "1850(?)-1860"               => "1850..1860?? | possibly 1850–1860"
  "1850-?"                     => "1850..?? | possibly 1850 or later"
  "before c. 1850"             => "~..1854 | before about 1850"
  "1800 or after c. 1850"      => "1800..1800 / ~1846.. | 1800 or after about 1850"
  "1850 or later?"             => "1850..?? | possibly 1850 or later"
  "before 1900, after c. 1850" => "~1846..1904 | after about 1850 and before about 1900"
  "Louis XV c. 1750"           => "~1745..1755 | about 1750 | Louis XV"
  "probably Paris 1850"        => "1850..1850? | probably 1850 | Paris"
  "1750?; 1850"                => "1750..1750??, 1850..1850 | possibly 1750; 1850"
  "1750; probably, 1850"       => "1750..1750, 1850..1850? | 1750; probably 1850"
  "1750; about 12"             => "1750..1750 | 1750 | about 12"
  "probably"                   => " |  | probably"
}

test "a mark that may cover several alternatives does" {
  expect summary(each("possibly 1850 or 1860", "1850? or 1860", "1850 or 1860?"))
    == "1850..1850?? / 1860..1860?? | possibly 1850 or possibly 1860"
  expect summary("c. 1800 or 1860") == "~1795..1805 / ~1855..1865 | about 1800 or about 1860"
  expect summary("1850 or perhaps 1860") == "1850..1850 / 1860..1860?? | 1850 or possibly 1860"
}

test "the house says how wide about is, and the mark stays even if that's nothing" {
  expect summary("c. 1850", Conventions { about: Margins { year: 10 } })
    == "~1840..1860 | about 1850"
  expect summary("c. 1850", Conventions { about: Margins { year: 0 } })
    == "~1850..1850 | about 1850"
}

test "doubt that stands apart isn't taken by the next event" {
  phrase = each(
    "1750, painted wood, date uncertain, restored 1950",
    "1750, painted wood (date uncertain), restored 1950",
    "1750 (painted wood, date uncertain) restored 1950",
    "1750, painted wood; date uncertain, restored 1950",
    "date uncertain, painted wood; 1750, restored 1950",
  )
  expect summary(phrase)
    == "1750..1750??, restored 1950..1950 | possibly 1750, restored 1950 | painted wood"
}

test "a mark that ends a sentence isn't the next one's" {
  expect summary("1750, date uncertain. Restored 1950").ends_with("| possibly 1750, restored 1950")
  expect summary(
    "1750, {each("date uncertain", "perhaps")}. {each("Perhaps", "Date uncertain")} restored 1950"
  ).ends_with("| possibly 1750, possibly restored 1950")
  expect summary("1750, probably. Later mounts").ends_with("| probably 1750, mounted later")
  expect summary("1750, oak? Restored 1950").ends_with("| possibly 1750, restored 1950 | oak")
}

test "an abbreviated mark, or a leading question mark, ends no sentence" {
  expect summary(each("1750, prob. restored 1950", "1750, Prob. Restored 1950"))
    .ends_with("| 1750, probably restored 1950")
  expect summary("1750, ?restored 1950").ends_with("| 1750, possibly restored 1950")
  expect summary("19th-century? additions").ends_with("| possibly added to 19th century")
}

test "doubt that's said of an event stays with it" {
  expect summary("1750, restored at an uncertain date, altered 1950")
    == "1750..1750, altered 1950..1950 | 1750, altered 1950 | restored at an uncertain"
  expect summary("1750, later mounts, date uncertain, restored 1950")
    .ends_with("| 1750, possibly mounted later, restored 1950")
  expect summary(each("1750, (probably) restored 1950", "1750; probably, restored 1950"))
    .ends_with("| 1750, probably restored 1950")
  expect summary("1750, probably altered, restored and regilded 1950")
    .contains("| 1750, probably regilded 1950 |")
}

test "doubt that stands apart passes over what isn't the object's date" {
  other = each("Tudor style", "30 x 40 cm", "no. 1234", "item 5678", "AH 1250")
  phrase = each("1750, {other}, date uncertain", "date uncertain, {other}; 1750")
  expect summary(phrase) == "1750..1750?? | possibly 1750 | {other}"
}

test "a refused date keeps its own marks, and any about" {
  phrase = each(
    "1750, probably Tudor style",
    "1750, Tudor style probably",
    "1750, 30 x 40 cm (approx.)",
    "1750 in the style of Boulle (1700, probably)",
  )
  expect summary(phrase).starts_with("1750..1750 | 1750 | ")
}

// What a range should say: its event, its ends, its certainty and whether it's approximate.
type Expected = (Text, (Int?, Int?), Certainty, Bool)

const descriptions = "|||, Paris|, painted wood|, carved oak (Paris)| (cast bronze)|, with repairs"

// Returns what a catalog says of one event, with a mark in any of the places where curators put
// one, and the ranges that it should give.
fn draw_event(edit rng: Rng, house: House, event: Str) -> (Text, List<Expected>) {
  single = model.draw_date(edit rng, house)
  (dates, date): (List<model.Drawn>, Text) = if rng.chance(0.3) {
    model.draw_alternatives(edit rng, house)
  } else {
    ([single], single.text)
  }

  marks: List<(Text, Certainty, Bool)> = [
    ("probably", :probable, false),
    ("perhaps", :possible, false),
    ("date uncertain", :possible, false),
    ("approximately", :certain, true),
    ("probably about", :probable, true),
  ]
  (mark, certainty, is_approximate) = marks[rng.below(marks.size)]
  verb = if event == "made" { "" } else { event }
  var description = pick(edit rng, descriptions)
  if certainty != :certain {
    description.add(pick(edit rng, "|||, oak 30 x 40 cm|, Tudor style"))
  }

  is_marked = rng.chance(0.6)
  text = match rng.below(5) {
    _ if not is_marked => "{verb} {date}{description}"
    _ if mark == "date uncertain" and rng.chance(0.3) => {
      "{verb} {date}, {pick(edit rng, "oak|painted wood|carved and cast bronze")} of uncertain date"
    }
    0 => "{mark} {verb} {date}{description}"
    1 => "{verb} {mark} {date}{description}"
    2 => "{verb} {date}, {mark}{description}"
    3 => "{verb} {date}{description} ({mark})"
    else => "{verb} {date}{description}, {mark}"
  }

  is_about = is_marked and is_approximate
  sureness = if is_marked { certainty } else { :certain }
  (text, dates.map(it => (Text(event), it.ends(is_about), sureness, is_about)))
}

fn capitalized(text: Str) -> Text { text[..1].upper_ascii() + text[1..] }

test "each mark goes to its own date, and to no other" (house: House, seed: u64) {
  reader = house.reader()
  var rng = random.new(seed)
  for _ in 0..100 {
    var phrase = "", expected = List<Expected>()
    for event in ["made", "altered", "restored"].first_items(rng.between(1, 3)) {
      (text, ranges) = draw_event(edit rng, house, event)
      phrase.add(if phrase.ends_with(". ") { capitalized(text.trim()) } else { text })

      // A dot after most other words is taken for an abbreviation's.
      ends_with_mark = text.ends_with("uncertain") or text.ends_with("perhaps")
      phrase.add(pick(edit rng, if ends_with_mark { ", |; |. " } else { ", |; " }))
      expected.append(ranges)
    }

    found = reader.read(phrase).ranges
      .map(it => (it.event, model.ends_of(it), it.certainty, it.is_approximate))
    if found != expected { panic("'{phrase}' gives '{reader.read(phrase).label}'") }
  }
}

test "a date in brackets has the doubt of the one that it restates" {
  phrase = each(
    "possibly 17th century (18th century)",
    "17th century? (18th century)",
    "17th century (18th century)?",
    "17th century (18th century), date uncertain",
    "17th century (18th century) or Showa",
  )
  expect summary(phrase).starts_with("1600..1699??, 1700..1799?? | ")
}

test "a period with its own years has any doubt that's written around them" {
  phrase = each(
    "possibly Edo period (1615-1868)",
    "Edo period (1615-1868)?",
    "Edo period (1615-1868), date uncertain",
    "Edo period (1615-1868) or Showa",
  )
  expect summary(phrase).starts_with("1615..1868?? | ")
}

test "a date in brackets keeps its own doubt, and its own event" {
  expect summary("18th century (probably 1750s)").ends_with("| 18th century; probably 1750s")
  expect summary(each("1750? (restored 1950)", "1750? (1950 restoration)"))
    .ends_with("| possibly 1750, restored 1950")
}

test "saying a doubtful date twice doesn't make either certain" (house: House, seed: u64) {
  reader = house.reader()
  var rng = random.new(seed)
  for _ in 0..100 {
    (one, other) = (model.draw_date(edit rng, house).text, model.draw_date(edit rng, house).text)
    aside = "({pick(edit rng, "|Japan,")} {other})"
    for phrase in [
      "probably {one} {aside}",
      "date uncertain; {one} {aside}",
      "{one} (?) {aside}",
      "{one} {aside}?",
      "{one} {aside}, perhaps",
      "{one} {aside} or 1999",
    ] {
      reading = reader.read(phrase)
      doubts = reading.label.count("probably") + reading.label.count("possibly")
      if doubts < 2 or reading.ranges.any(range => range.certainty == :certain) {
        panic("'{phrase}' gives '{reading.label}'")
      }
    }
  }
}

test "a word for how it was made doesn't swallow the object's doubt" {
  expect summary(each("1750, painted wood of uncertain date", "1750, painted wood?"))
    == "1750..1750?? | possibly 1750 | painted wood"
  expect summary("1750, probably painted in Paris").starts_with("1750..1750 | 1750 | ")
}
