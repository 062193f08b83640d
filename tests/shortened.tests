// Years that leave out their first digits, as in "1556/57 CE" and "447/6 BC".

import random { Rng }
import ../datephrase { Reader }
import ../src/conventions { Conventions, Margins }
import ./draws { House, pick }
import ./helpers { expect_label_reads_back, short, summary }

test "an AD after a shortened date leaves it shortened" {
  phrase = each("1556/57 CE", "1556 or 57 AD")
  expect (summary(phrase), short(phrase)) == ("1556..1556 / 1557..1557 | 1556 or 1557", "1556–1557")
  expect short("after 1556/57 CE") == "1557 or later"
}

test summary {
  "850/51 AD"           => "850..850 / 851..851 | AD 850 or AD 851"
  "1556-57 CE"          => "1556..1557 | 1556–1557"
  "1550s/60s CE"        => "1550..1559 / 1560..1569 | 1550s or 1560s"
  "1556, 1558 or 60 CE" => "1556..1556 / 1558..1558 / 1560..1560 | 1556 or 1558 or 1560"
  "104-350s AD"         => "104..359 | AD 104 to 350s AD"
  "850 CE or 51 CE"     => "850..850 / 51..51 | AD 850 or AD 51"
  "50 BC-20 AD"         => "-50..20 | 50 BC to AD 20"
  "1556 or AD 57"       => "1556..1556 / 57..57 | 1556 or AD 57"
}

test "a label gives a year its era where the next would read as shortened from it" {
  house = Conventions { era_style: :bce_ce }
  expect summary("1556 or AD 57", house) == "1556..1556 / 57..57 | 1556 CE or 57 CE"
  expect summary("1550s or AD 60s") == "1550..1559 / 60..69 | 1550s AD or 60s AD"
  expect summary("1556 or AD 57-60 or AD 157", house).ends_with("| 1556 or 57–60 CE or 157 CE")
  expect summary("after c. 1556 and before AD 57", Conventions {
    ..house,
    about: Margins { year: 900 },
  }).ends_with("| after about 1556 CE and before about 57 CE")
}

test "fewer digits after a slash are the very next year, if they can be" {
  phrase = each("447/6 BC", "447/46 BC", "447 BC/6")
  expect summary(phrase) == "-447..-447 / -446..-446 | 447 BC or 446 BC"
  expect short(phrase) == "447–446 BC"
  expect summary(phrase, Conventions { slash: :span }) == "-447..-446 | 447–446 BC"
}

test summary {
  "440/39 BC"   => "-440..-440 / -439..-439 | 440 BC or 439 BC"
  "447/6/5 BC"  => "-447..-447 / -446..-446 / -445..-445 | 447 BC or 446 BC or 445 BC"
  "1799/800"    => "1799..1799 / 1800..1800 | 1799 or 1800"
  "100/50 BC"   => "-100..-100 / -50..-50 | 100 BC or 50 BC"
  "332-30 BC"   => "-332..-30 | 332–30 BC"
  "447 or 6 BC" => "-447..-447 / -6..-6 | 447 BC or 6 BC"
  "447 BC/AD 6" => "-447..-447 / 6..6 | 447 BC or AD 6"
}

test "two joined dates read the same with their AD first or last" (house: House, seed: u64) {
  reader = house.reader()
  var rng = random.new(seed)
  for _ in 0..200 {
    (first, second) = (draw_number(edit rng), draw_number(edit rng))
    form = pick(edit rng, "*|*|*|c. *|after *|since *|probably cast *|Ming, *|* or later")
    joined = first + pick(edit rng, "/|/|-| to | or | or c. | and ") + second
    era = pick(edit rng, "AD|CE|A.D.")
    phrase = form.replace("*", "{joined} {era}")
    (reading, expected) = (reader.read(phrase), reader.read(form.replace("*", "{era} {joined}")))
    expect (phrase, reading.ranges, reading.label) == (phrase, expected.ranges, expected.label)
    expect_label_reads_back(reader, phrase)
    expect_label_reads_back(reader, form.replace("*", "{first} {era} or {era} {second}"))
  }
}

// Returns a year or a decade, with any count of digits as often as another.
fn draw_number(edit rng: Rng) -> Text {
  number = rng.between(1, [9, 99, 999, 2000][rng.below(4)])
  if rng.chance(0.3) { "{number / 10}0s" } else { "{number}" }
}

test "every year and the next read the same after a slash, however many digits are left out" {
  reader = Reader.new(Conventions { slash: each(:alternatives, :span) })
  (form, step) = each(("* BC", -1), ("AD *", 1), ("* CE", 1))
  for year in 10..2100 {
    next = "{year + step}"
    expected = reader.read(form.replace("*", "{year}/{next}"))
    for digits in 1.."{year}".size {
      phrase = form.replace("*", "{year}/{next.last_bytes(digits)}")
      expect (phrase, reader.read(phrase)) == (phrase, expected)
    }
  }
}

test "no other year BC is shortened" {
  reader = Reader.new(Conventions {})
  for year in 395..=410 {
    for other in 1..100 {
      is_next = "{year - 1}".ends_with("{other}")
      phrase = "{year}{if is_next { " or " } else { "/" }}{other} BC"
      expect (phrase, reader.read(phrase).ranges.map(it => it.latest)) == (phrase, [-year, -other])
    }
  }
}
