import ./draws { House, jumbles_around }
import ./helpers { is_refused, summary }

test "a date that's followed by 'in the style of' is the object's" {
  expect summary("late 19th century in the style of Louis XV")
    == "1867..1899 | late 19th century | style of Louis XV"
  expect summary("c. 1880 in the manner of the 1750s")
    == "~1875..1885 | about 1880 | manner of the 1750s"
}

test "it reads as it does with a comma" {
  date = each("1880", "1870 or 80", "Victorian", "from the 1880s on", "1880 and later", "1880 ± 5")
  style = each("Louis XV or Louis XVI", "the 16th, 17th or 18th century", "1750, restored 1950")
  expect summary("{date} in the style of {style}") == summary("{date}, in the style of {style}")
}

test "a complete date that a comma parts from a style's date is the object's" {
  expect summary("19th century, in 16th-century style")
    == "1800..1899 | 19th century | 16th-century style"
  expect summary("in the style of the 18th century, 19th century")
    == "1800..1899 | 19th century | style of the 18th century"
}

test summary {
  "1880, 1750 (style)"                        => "1880..1880 | 1880 | 1750 + style"
  "1880, 1750 revival"                        => "1880..1880 | 1880 | 1750 revival"
  "imitating 1750, 1880"                      => "1880..1880 | 1880 | imitating 1750"
  "20th century, 17th-18th century style"     => "1900..1999 | 20th century | 17th-18th century style"
  "1870 or 1880, 1750 style"                  => "1870..1870 / 1880..1880 | 1870 or 1880 | 1750 style"
  "style of 1740, 1750 or 1760, 1880"         => "1880..1880 | 1880 | style of 1740 + 1750 or 1760"
  "style of 1740, 1880, 1750 manner"          => "1880..1880 | 1880 | style of 1740 + 1750 manner"
  "1750, restored 1880, 1700 style"           => "1750..1750, restored 1880..1880 | 1750, restored 1880 | 1700 style"
  "style of the 5th century BC, 19th century" => "1800..1899 | 19th century | style of the 5th century BC"
}

test "the object's date and the style's each keep their own doubt" {
  expect summary("1880, c. 1750? style") == "1880..1880 | 1880 | c. 1750? style"
  expect summary("style of c. 1750, 1880?") == "1880..1880?? | possibly 1880 | style of c. 1750"
}

test "a list of styles is refused whole" {
  phrase = each(
    "16th, 17th century style",
    "16th century, 17th century or 18th century style",
    "20th century, 17th or 18th century style",
    "20th century, 16th, 17th century style",
    "19th century, 5th century BC style",
    "style of 50, 70 AD",
    "early, late 18th century style",
    "5th century, 4th-3rd century BC style",
    "in the style of the 16th, 17th century",
    "in the style of 1740, 1750 and 1760",
    "in the style of the 16th century, 17th century or Louis XV",
    "16th and 17th century styles",
    "Tudor, Georgian or Victorian style",
    "in the style of the Tang, Song, Yuan and Ming dynasties",
  )
  expect summary(phrase).starts_with(" |  | ")
}

test "a semicolon, or a date of another kind, is no part of a list of styles" {
  phrase = each(
    "20th century; 17th or 18th century style",
    "20th century; 5th century BC style",
    "20th century, Tudor or Georgian style",
  )
  expect summary(phrase).starts_with("1900..1999 | 20th century | ")
}

test "a date that only says what the style is stays refused" {
  expect is_refused(
    each("18th century in style", "Victorian-style", "18th century style of decoration")
  )
  expect summary(each("Victorian (in the style of)", "Victorian in the style of"))
    .starts_with(" |  | ")
}

test "the dates of what a dated object imitates aren't its own" {
  phrase = each(
    "1880 in the style of Louis XV (1715-1774)",
    "1880, in the manner of Chippendale (English, 1718-1779)",
    "1880 in the manner of Chippendale (b. 1718; d. 1779)",
    "1880 in the style of: 1750",
    "1880 in the style of 17th-century Dutch and 18th-century French work",
  )
  expect summary(phrase).starts_with("1880..1880 | 1880 | ")
  expect summary(
    each(
      "1880 in the style of Boulle (restored 1950)",
      "1880 in the style of Boulle (1950 restoration)",
    )
  ) == "1880..1880, restored 1950..1950 | 1880, restored 1950 | style of Boulle"
  expect summary(each("1880 in the style of Boulle; 1890", "1880 (in the style of Boulle) 1890"))
    == "1880..1880, 1890..1890 | 1880; 1890 | style of Boulle"
  expect summary("in the style of Boulle (1880)") == "1880..1880 | 1880 | style of Boulle"
}

test "a comma doesn't end a list that's refused for another reason" {
  expect summary(each("1234, 1235 AH", "no. 1234, 1235", "not 1850, 1860, 1750 style"))
    .starts_with(" |  | ")
}

type RecentYear = Int where 1000 <= it <= 2000
type Form = year | about_year | doubted_year | span | decade | century | late_century | period

// A date that's complete in itself.
data WholeDate { form: Form, year: RecentYear }

fn WholeDate.text(self) -> Text {
  match @form {
    :year => "{@year}"
    :about_year => "c. {@year}"
    :doubted_year => "{@year}?"
    :span => "{@year}-{@year + 20}"
    :decade => "the {@year / 10}0s"
    :century => "{@year / 100}th century"
    :late_century => "late {@year / 100}th-century"
    :period => ["Ming", "Tudor", "Victorian"][@year % 3]
  }
}

test "naming a style changes nothing about the object's date" (
  house: House,
  pairs: List<(WholeDate, WholeDate)>,
) {
  reader = house.reader()
  for (object_date, style_date) in pairs {
    (object, style) = (object_date.text(), style_date.text())
    alone = reader.read(object)
    expect alone.ranges.size == 1
    for phrase in [
      "{object} in the style of {style}",
      "{object} in the manner of Boulle or Riesener ({style})",
      "{object}, in {style} style",
      "{object}, {style} revival",
      "in the manner of {style}, {object}",
      "{style} style, {object}",
      "imitating {style}, {object}, in {style} taste",
    ] {
      reading = reader.read(phrase)
      expect (phrase, reading.ranges, reading.label) == (phrase, alone.ranges, alone.label)
    }
  }
}

test "a list of styles gives no date" (house: House, form: Form, years: List<RecentYear>) {
  reader = house.reader()
  items = years.map(year => WholeDate { form, year }.text())
  [.., last] = items else return
  for link in ["or", "and"] {
    list = "{items.join(", ")} {link} {last}"
    for phrase in ["{list} style", "{list} styles", "in the style of {list}"] {
      expect (phrase, reader.read(phrase).label) == (phrase, "")
    }
  }
}

test "no words around a style make its date the object's" (house: House, seed: u64) {
  reader = house.reader()
  for phrase in jumbles_around(each("1234 style", "in the style of 1234"), seed) {
    expect (phrase, reader.read(phrase).label.contains("1234")) == (phrase, false)
  }
}
