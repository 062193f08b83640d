import ../datephrase { Reader }
import ../src/conventions { Conventions, Period, Synonym }
import ./helpers { summary }

test summary {
  "Tokugawa era"                   => "1603..1868 | Edo period"
  "HAN"                            => "-206..220 | Han dynasty"
  "early Han"                      => "-206..-66 | early Han dynasty"
  "mid-Victorian"                  => "1858..1880 | mid-Victorian period"
  "second half of the Han dynasty" => "8..220 | second half of the Han dynasty"
  "Ming-Qing"                      => "1368..1912 | Ming dynasty to Qing dynasty"
  "300 BC to Han"                  => "-300..220 | 300 BC to Han dynasty"
  "Han dynasty AD 100"             => "-206..220, 100..100 | Han dynasty; AD 100"
  "Edo period, 18th century"       => "1603..1868, 1700..1799 | Edo period; 18th century"
  "Jomon period"                   => " |  | Jomon"
}

const house = Conventions {
  periods: [
    Period { name: "Bronze Age", first: -3300, last: -1201 },
    Period { name: "Late Bronze Age", first: -1550, last: -1201 },
    Period { name: "Dynasty 18", first: -1550, last: -1295, other_names: ["18th Dynasty"] },
    Period { name: "Belle Époque", first: 1871, last: 1914 },
  ],
  synonyms: [Synonym { word: "Jh.", means: "century" }, Synonym { word: "spätes", means: "late" }],
}

test "the house's periods replace the standard ones" {
  expect summary("18th dynasty", house) == "-1550..-1295 | Dynasty 18"
  expect summary("belle-ÉPOQUE", house) == "1871..1914 | Belle Époque"
  expect summary("Victorian", house) == " |  | Victorian"
}

test "the longest name wins" {
  expect summary("late bronze age", house) == "-1550..-1201 | Late Bronze Age"
  expect summary("early bronze age", house) == "-3300..-2608 | early Bronze Age"
}

test "the house can add its own words" {
  expect summary("spätes 18 Jh.", house) == "1767..1799 | late 18th century"
}

fn with_periods(names: [Str]) -> Conventions {
  Conventions {
    periods: List.filled_by(names.size, at => Period { name: names[at], first: 1, last: 1 + at }),
  }
}

test "conventions that could be read two ways are refused" {
  expect Reader.new(with_periods(["Iron Age", "iron-age"])) fails :two_meanings("iron-age")
  expect Reader.new(with_periods(["Late"])) fails :two_meanings("Late")
  expect Reader.new(with_periods([each("", "1850", "?")])) fails :not_a_word(_)
  expect Reader.new(Conventions {
    synonyms: [Synonym { word: "um", means: "abuot" }],
  }) fails :unknown_meaning("abuot")
}

test "a part of a period isn't labeled with another period's name" {
  expect summary(each("latter part of the Bronze Age", "spätes Bronze Age"), house)
    == "-1893..-1201 | latter part of the Bronze Age"

  periods = with_periods(["Han", "Early Han", "mid Han"])
  expect summary("early in the Han", periods) == "1..1 | early part of the Han"
  expect summary("middle Han", periods) == "1..1 | middle of the Han"
}

test "a period's own years don't become the object's" {
  expect summary("before Ming (1368-1644)") == "..1367 | before the Ming dynasty"
  expect summary("late Han dynasty (206 B.C.–A.D. 220)") == "80..220 | late Han dynasty"
  phrase = each("Ming style (1368-1644)", "Ming (1368-1644) style", "not Ming (1368-1644)")
  expect summary(phrase).starts_with(" |  | ")
}

test "other years in brackets are a date of their own" {
  expect summary("Ming (1500-1520)") == "1368..1644, 1500..1520 | Ming dynasty; 1500–1520"
  expect summary("Han (AD 206-220)") == "-206..220, 206..220 | Han dynasty; AD 206–220"
}

fn years_of(period: Period) -> Text {
  if period.first > 0 { return "{period.first}–{period.last}" }
  if period.last < 0 { return "{-period.first}-{-period.last} BCE" }
  "{-period.first} BC to AD {period.last}"
}

const settings = """
  *|late *|before *|* or later|*?|possibly *|* or 1999|*-1999|1999 or *|* style|in the style of *
  not *|1999, * repairs|*, restored 1999
  """

test "spelling out a period's years changes nothing, wherever it stands" {
  reader = Reader.new(Conventions {})
  for period in Conventions {}.periods {
    for setting in settings.split_in(ascii_set("|\n")) {
      phrase = setting.replace("*", "{period.name} ({years_of(period)})")
      reading = reader.read(phrase)
      expect (phrase, reading.ranges)
        == (phrase, reader.read(setting.replace("*", period.name)).ranges)
    }
  }
}
