// The object's date may come after another event's, as in "acquired 1950, 18th century".

import random
import ./draws { House, pick }
import ./helpers { short, summary }
import ./model

// The label of a phrase, and any unused words.
fn label(phrase: Str) -> Text { summary(phrase).cut_text(" | ").1 else panic("no label") }

test "an earlier date after an event's is the object's" {
  expect summary("acquired 1950, 18th century")
    == "acquired 1950..1950, 1700..1799 | acquired 1950, made 18th century"
  expect summary("restored 1900, 17th or 18th century")
    == "restored 1900..1900, 1600..1699 / 1700..1799"
      + " | restored 1900, made 17th century or 18th century"
}

test label {
  "acquired c. 1950, 1750?"           => "acquired about 1950, possibly made 1750"
  "acquired 1950, 1750 or 1760"       => "acquired 1950, made 1750 or 1760"
  "excavated 1920, 500 BC"            => "excavated 1920, made 500 BC"
  "acquired 1950, French, 1750"       => "acquired 1950, made 1750 | French"
  "acquired 1950, before 1950"        => "acquired 1950, made before 1950"
  "restored 1900, 1910 or 1920, 1750" => "restored 1900 or 1910 or 1920, made 1750"
  "restored 1900, 1750, 1950"         => "restored 1900, made 1750, restored 1950"
  "found 1950, Ming (1400-1450)"      => "found 1950, made Ming dynasty, 1400–1450"
  "1850 (restored), found 1950, 1750" => "restored 1850, found 1950, made 1750"
  "found 1950, 1750 and 1760"         => "found 1950, made 1750; 1760"
}

test "a date that may be the event's stays so" {
  phrase = each(
    "restored 1900, 1950",
    "restored 1900, 1900",
    "restored 20th century, about 1950",
    "1750, restored 1950, 1900",
    "restored 1950, 1900; cast 1750",
    "restored 1900, 19th or 20th century",
    "restored 1900, 1950, 1920",
    "restored 1900 or 1800, 1850",
    "restored c. 1900, 1895",
    "restored before 1900, 1750",
    "restored 1900, after 1750",
    "restored 1950 and 1900",
    "restored 1950, and 1900",
    "restored 1950 (1900)",
    "restored 1950: 1900",
    "restored 1950, Paris, or 1900",
    "restored 1950, 1900 (Paris) or 1960",
    "acquired 1950, restored 1900",
    "acquired 1950, 1900 repairs",
    "acquired 1950, 1900 (restored)",
    "acquired 1950, 1750 style",
  )
  expect not label(phrase).contains("made")
}

test "narrowed dates are the object's together" {
  expect summary("acquired 1850, Edo period, 18th century")
    == "acquired 1850..1850, 1700..1799 | acquired 1850, made Edo period, 18th century"
  expect label("acquired 1850, 18th century (Edo)")
    == "acquired 1850, made 18th century, Edo period"
  expect label("acquired 1950, 20th century, 1920s, 1925, restored 1960")
    == "acquired 1950, made 20th century, 1920s, 1925, restored 1960"
  expect label("found 1850, Edo, 17th or 18th century")
    == "found 1850, made Edo period, 17th century or 18th century"
  expect label("found 1850, 2nd millennium, 18th century")
    == "found 1850, made 2nd millennium, 18th century"
}

test "narrowed dates that don't end in time stay the event's together" {
  phrase = each(
    "acquired 1850, Edo period, 19th century",
    "acquired 1870, Edo period, c. 1868",
    "acquired 1850, Edo period, 18th or 19th century",
    "restored 1950, 20th century, 1960s, 1920",
  )
  expect not label(phrase).contains("made")
}

test "only the first of two dates that don't narrow is the object's" {
  expect label("acquired 1950, Ming, 18th century")
    == "acquired 1950, made Ming dynasty, acquired 18th century"
  expect label("acquired 1950, Edo, 18th-century hilt")
    == "acquired 1950, made Edo period, acquired 18th century | hilt"
}

test "two restorations stay two" {
  expect label("restored 1900, 1950") == "restored 1900, restored 1950"
  expect label("1750, restored 1950, 1900") == "1750, restored 1950, restored 1900"
}

test "an alternative that other words part from the object's date is the object's too" {
  expect label("acquired 1950, 1750 (Paris) or 1760")
    == "acquired 1950, possibly made 1750; possibly 1760 | Paris + or"
}

test "a year that could be BC isn't taken for an event's year AD" {
  expect label("restored 500, 400 BC") == " | restored 500 + 400 BC"
}

test "a date after an event's is the object's just if it's earlier and there's no other" (
  house: House,
  seed: u64,
) {
  reader = house.reader()
  var rng = random.new(seed)
  for _ in 0..100 {
    year = rng.between(1000, 2000)
    event = "{pick(edit rng, "acquired|restored|found in|repairs:")} AD {year}"
    (dates, text) = if rng.chance(0.5) {
      model.draw_alternatives(edit rng, house)
    } else {
      date = model.draw_date(edit rng, house)
      ([date], date.text)
    }

    rest = pick(edit rng, "|||; altered 2001|; 1066|, cast 1066")
    is_objects =
      not rest.contains("1066") and dates.all(date => date.ends().1 is some(last) and last < year)
    phrase = "{event}, {text}{rest}"
    reading = reader.read(phrase)
    is_right = if is_objects {
      reading == reader.read("{event}; made {text}{rest}")
    } else {
      reading.ranges.all(range => range.role != :making or range.earliest == 1066)
    }

    if not is_right { panic("'{phrase}' gives '{reading.label}'") }
  }
}

test "the object's date may be a shortened one" {
  phrase = "excavated 1920, 447/6 BC"
  expect summary(phrase)
    == "excavated 1920..1920, -447..-447 / -446..-446 | excavated 1920, made 447 BC or 446 BC"
  expect short(phrase) == "447–446 BC"
}
