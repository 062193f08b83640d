// What a museum means by its words.

import ./years { NamedYear, Percent }

// How a label writes eras. A phrase may use either way.
pub type EraStyle = bc_ad | bce_ce

// Whether the 18th century is 1700–1799 or 1701–1800. Millennia follow suit.
pub type CenturyStart = year_00 | year_01

// Whether "the 1800s" is 1800–1899 or 1800–1809.
pub type Hundreds = century | decade

// Whether "1850/1860" is one year or the other, or any year from one to the other.
pub type Slash = alternatives | span

// A stretch of a century, decade or period, in percent of the way from its start to its end.
pub data Share { from: Percent, to: Percent } where from < to, "a share has to run forward"

pub type Margin = Int where 0 <= it <= 999_999_999

// How many years "about" adds on each side, by what it's said of.
pub data Margins {
  year: Margin = 5,
  year_bc: Margin = 25,
  decade: Margin = 5,
  century: Margin = 25,
  millennium: Margin = 250,
  period: Margin = 25,
}

// A named period. Years BC are negative.
pub data Period {
  // How a label writes it, such as "Edo period".
  name: Text,
  first: NamedYear,
  last: NamedYear,
  // Other ways that a phrase may write it, such as "Tokugawa".
  other_names: List<Text> = [],
} where first <= last, "a period has to run forward"

// Whether an event helped to make the object, changed it afterward, or only happened to it.
pub type Role = making | alteration | history

// Something that a date can be the date of.
pub data Event {
  // How a range and a label name it, such as "altered".
  name: Text,
  role: Role,
  // Other words for it that go before a date, such as "modified".
  verbs: List<Text> = [],
  // Words for it that may also follow a date, as in "19th-century alterations".
  nouns: List<Text> = [],
}

// Another word for one that the reader knows, such as "Jahrhundert" for "century".
pub data Synonym { word: Text, means: Text }

// A museum's house conventions.
pub data Conventions {
  early: Share = Share { from: 0, to: 33 },
  mid: Share = Share { from: 33, to: 67 },
  late: Share = Share { from: 67, to: 100 },
  // As in "the beginning of the 18th century".
  beginning: Share = Share { from: 0, to: 10 },
  // As in "the end of the 18th century".
  end: Share = Share { from: 90, to: 100 },
  about: Margins = Margins {},
  century_start: CenturyStart = :year_00,
  hundreds: Hundreds = :century,
  slash: Slash = :alternatives,
  // A number, decade or century that begins after this year isn't taken for a date.
  latest_year: NamedYear = 2100,
  era_style: EraStyle = :bc_ad,
  periods: List<Period> = standard_periods,
  // "Made" needn't be listed. It's the event of every date that names no other.
  events: List<Event> = standard_events,
  synonyms: List<Synonym> = [],
}

// These are only a start. Museums disagree on the dates of most periods.
const standard_periods: List<Period> = [
  Period { name: "Hellenistic period", first: -323, last: -31, other_names: ["Hellenistic"] },
  Period { name: "Ptolemaic period", first: -332, last: -30, other_names: ["Ptolemaic"] },
  Period { name: "Han dynasty", first: -206, last: 220, other_names: ["Han"] },
  Period { name: "Tang dynasty", first: 618, last: 907, other_names: ["Tang"] },
  Period { name: "Song dynasty", first: 960, last: 1279, other_names: ["Song"] },
  Period { name: "Yuan dynasty", first: 1271, last: 1368, other_names: ["Yuan"] },
  Period { name: "Ming dynasty", first: 1368, last: 1644, other_names: ["Ming"] },
  Period { name: "Qing dynasty", first: 1644, last: 1912, other_names: ["Qing"] },
  Period { name: "Edo period", first: 1603, last: 1868, other_names: ["Edo", "Tokugawa"] },
  Period { name: "Meiji period", first: 1868, last: 1912, other_names: ["Meiji"] },
  Period { name: "Tudor period", first: 1485, last: 1603, other_names: ["Tudor"] },
  Period { name: "Georgian period", first: 1714, last: 1837, other_names: ["Georgian"] },
  Period { name: "Victorian period", first: 1837, last: 1901, other_names: ["Victorian"] },
  Period { name: "Edwardian period", first: 1901, last: 1910, other_names: ["Edwardian"] },
]

const standard_events: List<Event> = [
  Event { name: "designed", role: :making, nouns: ["design"] },
  Event { name: "modeled", role: :making, verbs: ["modelled"] },
  Event { name: "begun", role: :making, verbs: ["started"] },
  Event { name: "completed", role: :making, verbs: ["finished"] },
  Event { name: "built", role: :making },
  Event { name: "painted", role: :making },
  Event { name: "carved", role: :making },
  Event { name: "cast", role: :making },
  Event { name: "printed", role: :making },
  Event { name: "published", role: :making },
  Event {
    name: "altered",
    role: :alteration,
    verbs: ["modified"],
    nouns: ["alteration", "alterations", "modifications"],
  },
  Event { name: "added to", role: :alteration, verbs: ["added"], nouns: ["addition", "additions"] },
  Event { name: "restored", role: :alteration, nouns: ["restoration", "restorations"] },
  Event { name: "repaired", role: :alteration, nouns: ["repair", "repairs"] },
  Event { name: "mounted", role: :alteration, nouns: ["mount", "mounts"] },
  Event { name: "remodeled", role: :alteration, verbs: ["remodelled"] },
  Event { name: "rebuilt", role: :alteration },
  Event { name: "reworked", role: :alteration },
  Event { name: "repainted", role: :alteration, verbs: ["overpainted"] },
  Event { name: "regilded", role: :alteration, verbs: ["regilt"] },
  Event { name: "relined", role: :alteration },
  Event { name: "reframed", role: :alteration },
  Event { name: "reupholstered", role: :alteration },
  Event { name: "acquired", role: :history, verbs: ["purchased", "bought", "donated"] },
  Event { name: "excavated", role: :history },
  Event { name: "found", role: :history, verbs: ["discovered"] },
  Event { name: "collected", role: :history },
]

// Why some conventions can't be used. Each case holds the word at fault.
pub type BadConventions =
  // A name has no letters, so it would be mistaken for a number or for punctuation.
  | not_a_word(Text)
  // A name already means something else.
  | two_meanings(Text)
  // What a synonym stands for isn't a word that the reader knows.
  | unknown_meaning(Text)

BadConventions is Shown {
  fn text(self) -> Text {
    match self {
      :not_a_word(word) => "the name '{word}' has no letters"
      :two_meanings(word) => "'{word}' already means something else"
      :unknown_meaning(word) => "a synonym stands for '{word}', which isn't a known word"
    }
  }
}

// Returns conventions to start from. Change the ones that differ in your museum.
export fn Conventions.standard() -> Conventions { Conventions {} }
