import ../datephrase { Reader }
import ../src/conventions { Conventions, Period, Synonym }
import ./draws { choices }
import ./helpers { is_refused, summary, unworded, walk }

test summary {
  "Tokugawa era"                   => "1603..1868 | Edo period"
  "HAN"                            => "-206..220 | Han dynasty"
  "early Han"                      => "-206..-66 | early Han dynasty"
  "mid-Victorian"                  => "1858..1880 | mid-Victorian period"
  "second half of the Han dynasty" => "8..220 | second half of the Han dynasty"
  "Ming-Qing"                      => "1368..1912 | Ming dynasty to Qing dynasty"
  "300 BC to Han"                  => "-300..220 | 300 BC to Han dynasty"
  "Han dynasty AD 100"             => "-206..220, 100..100 | Han dynasty; AD 100"
  "Edo period, 18th century"       => "1700..1799 | Edo period, 18th century"
  "Jomon period"                   => " |  | Jomon"
}

const house = Conventions {
  periods: [
    Period { name: "Bronze Age", first: -3300, last: -1201 },
    Period { name: "Late Bronze Age", first: -1550, last: -1201 },
    Period { name: "Dynasty 18", first: -1550, last: -1295, other_names: ["18th Dynasty"] },
    Period { name: "Belle Époque", first: 1871, last: 1914 },
  ],
  synonyms: [Synonym { word: "Jh.", means: "century" }, Synonym { word: "spätes", means: "late" }],
}

test "the house's periods replace the standard ones" {
  expect summary("18th dynasty", house) == "-1550..-1295 | Dynasty 18"
  expect summary("belle-ÉPOQUE", house) == "1871..1914 | Belle Époque"
  expect summary("Victorian", house) == " |  | Victorian"
}

test "the longest name wins" {
  expect summary("late bronze age", house) == "-1550..-1201 | Late Bronze Age"
  expect summary("early bronze age", house) == "-3300..-2608 | early Bronze Age"
}

test "the house can add its own words" {
  expect summary("spätes 18 Jh.", house) == "1767..1799 | late 18th century"
}

fn with_periods(names: [Str]) -> Conventions {
  Conventions {
    periods: List.filled_by(names.size, at => Period { name: names[at], first: 1, last: 1 + at }),
  }
}

test "conventions that could be read two ways are refused" {
  expect Reader.new(with_periods(["Iron Age", "iron-age"])) fails :two_meanings("iron-age")
  expect Reader.new(with_periods(["Late"])) fails :two_meanings("Late")
  expect Reader.new(with_periods([each("", "1850", "?")])) fails :not_a_word(_)
  expect Reader.new(Conventions {
    synonyms: [Synonym { word: "um", means: "abuot" }],
  }) fails :unknown_meaning("abuot")
}

test "a part of a period isn't labeled with another period's name" {
  expect summary(each("latter part of the Bronze Age", "spätes Bronze Age"), house)
    == "-1893..-1201 | latter part of the Bronze Age"

  periods = with_periods(["Han", "Early Han", "mid Han"])
  expect summary("early in the Han", periods) == "1..1 | early part of the Han"
  expect summary("middle Han", periods) == "1..1 | middle of the Han"
}

test "a period's own years don't become the object's" {
  expect summary("before Ming (1368-1644)") == "..1367 | before the Ming dynasty"
  expect summary("late Han dynasty (206 B.C.–A.D. 220)") == "80..220 | late Han dynasty"
  phrase = each("Ming style (1368-1644)", "Ming (1368-1644) style", "not Ming (1368-1644)")
  expect summary(phrase).starts_with(" |  | ")
}

test summary {
  "late Edo period (1615-1868)"          => "1785..1868 | late Edo period (1615–1868)"
  "before Edo (1615-1868)"               => "..1614 | before the Edo period (1615–1868)"
  "Edo period (1629-1868)"               => "1629..1868 | Edo period (1629–1868)"
  "Edo (1577 to 1894)?"                  => "1577..1894?? | possibly Edo period (1577–1894)"
  "Meiji (1870~1910)"                    => "1870..1910 | Meiji period (1870–1910)"
  "Edwardian (1901-11)"                  => "1901..1911 | Edwardian period (1901–1911)"
  "Edwardian (1901-10)"                  => "1901..1910 | Edwardian period"
  "Tang (618-906)"                       => "618..906 | Tang dynasty (AD 618–906)"
  "Hellenistic (330-30 BC)"              => "-330..-30 | Hellenistic period (330–30 BC)"
  "Han (from 202 BC to AD 220)"          => "-202..220 | Han dynasty (202 BC to AD 220)"
  "Han (206 BC-220)"                     => "-206..220 | Han dynasty"
  "Ming (1368-1644) or Qing (1644-1911)" => "1368..1644 / 1644..1911 | Ming dynasty or Qing dynasty (1644–1911)"
}

test "a period's own years follow the house's conventions" {
  expect summary("late Edo (1615/1868)", Conventions { slash: :span }).starts_with("1785..1868 | ")
  expect summary("latter part of the Bronze Age (3200-1200 BC)", house)
    == "-1860..-1200 | latter part of the Bronze Age (3200–1200 BC)"
}

test "a refused period's own years are no date, and come back with it" {
  expect is_refused(each("Edo style (1615-1868)", "Edo (1615-1868) style", "not Edo (1615-1868)"))
}

test "a span that's marked, or too far from the house's, isn't a period's own years" {
  span = each(
    "1630-1868",
    "1576-1868",
    "1615-1841",
    "1615-1895",
    "c. 1615-1868",
    "1615-1868?",
    "1615/1868",
    "1615-1868 or later",
    "1610s-1860s",
    "1615-May 1868",
    "1615-1868, Japan",
  )
  expect not summary("Edo period ({span})").contains("period (")
}

test "other years in brackets are a date of their own" {
  expect summary("Ming (1500-1520)") == "1500..1520 | Ming dynasty, 1500–1520"
  expect summary("Han (AD 206-220)") == "206..220 | Han dynasty, AD 206–220"
}

fn years_of(period: Period) -> Text {
  if period.first > 0 { return "{period.first}–{period.last}" }
  if period.last < 0 { return "{-period.first}-{-period.last} BCE" }
  "{-period.first} BC to AD {period.last}"
}

const settings = """
  *|late *|before *|* or later|*?|possibly *|* or 1999|*-1999|1999 or *|* style|in the style of *
  not *|1999, * repairs|*, restored 1999
  """

test "spelling out a period's years changes nothing, wherever it stands" {
  reader = Reader.new(Conventions {})
  for period in Conventions {}.periods {
    for setting in choices(settings) {
      phrase = setting.replace("*", "{period.name} ({years_of(period)})")
      reading = reader.read(phrase)
      expect (phrase, reading.ranges)
        == (phrase, reader.read(setting.replace("*", period.name)).ranges)
    }
  }
}

type Shift = Int where -50 <= it <= 50

test "a period's own years read as they would in a house that had them" (
  to_first: Shift,
  to_last: Shift,
) {
  reader = Reader.new(Conventions {})
  for period in Conventions {}.periods {
    (first, last) = (walk(period.first, to_first), walk(period.last, to_last))
    if first > last { continue }
    own = Period { ..period, first, last }
    written = "{period.name} ({years_of(own)})"
    if walk(period.first, 10 * max(to_first.abs(), to_last.abs()) - 1) > period.last {
      expect (written, reader.read(written).label.contains("(")) == (written, false)
      continue
    }

    other_house = Reader.new(Conventions { periods: [own] })
    for setting in choices(settings) {
      phrase = setting.replace("*", written)
      reading = reader.read(phrase)
      expected = other_house.read(setting.replace("*", period.name))
      expect (phrase, reading.ranges.map(unworded)) == (phrase, expected.ranges.map(unworded))
      expect (phrase, reader.read(reading.label).ranges) == (phrase, reading.ranges)
    }
  }
}
