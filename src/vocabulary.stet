// The words and short expressions that the reader knows, and what each one means.

import unicode
import ./conventions { BadConventions, Conventions }
import ./dates { Certainty, Count, Era, Number, Scale, Slice, Stage, Topic }
import ./pieces { Piece }
import ./years { Years }

// The count of digits tells "1800-05" from "1800-5".
pub data Numeral { value: Number, digits: Size }

// A word that goes before a date, and says how it limits the years. "Since" and "by" mean what "not
// before" and "not after" do, but have no "not" that could reach the next date.
pub type Opener = between | from | after | since | not_before | before | by | not_after

// The doubt that words such as "probably" and "about" put on a date.
pub data Marks {
  certainty: Certainty = :certain,
  is_approximate: Bool = false,
  // "±" means "about", unless the grammar finds it between a date and a number.
  may_begin_margin: Bool = false,
}

// Adds to the doubt. Nothing ever takes any away.
pub fn Marks.add(edit self, other: Marks) {
  claim @includes(other) and @includes(old self)

  if Int(other.certainty) > Int(@certainty) { @certainty = other.certainty }
  if other.is_approximate { @is_approximate = true }
}

// Whether these say all that the others do. "Possibly" says more than "probably".
pub spec fn Marks.includes(self, other: Marks) -> Bool {
  (if other.certainty == :probable { @certainty != :certain })
    and (if other.certainty == :possible { @certainty == :possible })
    and (if other.is_approximate { @is_approximate })
}

// Whether these say all that a word does, if it's a mark.
pub spec fn Marks.keeps(self, word: Word) -> Bool {
  if word is :mark(marks) | :trailing_mark(marks) { @includes(marks) }
}

pub const about = Marks { is_approximate: true }
pub const plus_minus = Marks { is_approximate: true, may_begin_margin: true }
pub const probably = Marks { certainty: :probable }
pub const possibly = Marks { certainty: :possible }

// Which of the dates beside it a word spoils.
pub type Neighbor = previous | next | both

// Why a word spoils the date beside it.
pub type Reason =
  | duration   // "years"
  | reckoning  // The years are counted in another way, as with "BP".
  | size       // It's a unit such as "cm", or the "x" of "120 x 80".
  | style      // The date is that of a style which the object imitates.
  | other      // It denies the date, or makes it a code, as "not" and "no." do.

pub type Direction = earlier | later

pub type Word =
  | number(Numeral)
  | cut_year(Numeral)     // The 185 of "185?" isn't a year, but it may be a margin.
  | odd_amount            // It follows "±" and isn't a whole number of years, as "2.5" isn't.
  | decade(Numeral)       // 1850s
  | ordinal(Count)        // 18th
  | short_century(Count)  // C18 or 18thC
  | roman(Count)          // It's an ordinal in "XV century", but not in "Louis XV".
  | scale(Scale)
  | letter_c  // It stands for "century" or "circa", depending on its neighbors.
  | era(Era)
  | period(Text, Years)
  | refused_period  // It was to lend its name to a period that the house doesn't have.
  | stage(Stage)
  | slice(Slice)  // "Third" is an ordinal, and the grammar tells when it's a slice.
  | last
  | month(Text)           // Seasons count as months.
  | mark(Marks)           // It usually goes before its date.
  | trailing_mark(Marks)  // It usually goes after its date, as "?" does.
  | verb(Topic)
  | noun(Topic)
  | along_with  // "with"
  | dash
  | to
  | opener(Opener)
  | until                 // It opens a date in "until 1860", and ends a span in "1850 until 1860".
  | direction(Direction)  // "earlier" or "later"
  | open_end(Direction)   // "at the latest" or "onward"
  | on                    // It's a filler, except in "from the 1850s on".
  | present
  | also       // "and"
  | otherwise  // "or"
  | slash
  | spoiler(Neighbor, Reason)  // The date beside it isn't the object's, or isn't a date at all.
  | in_style_of  // The date after it is a style's, but the one before it is the object's.
  | undated
  | comma
  | stop
  | open_bracket
  | close_bracket
  | filler  // It adds nothing to a date, as "the" doesn't.
  | unknown

pub fn Word.is_punctuation(self) -> Bool { self is :comma | :stop | :open_bracket | :close_bracket }

// Whether a date that comes before this word has to be over.
pub fn Word.ends_clause(self) -> Bool { @is_punctuation() or self is :in_style_of }

// An entry's key is the keys of its pieces, with a space between them.
pub type Vocabulary {
  entries: Map<Text, Word> = Map(),
  beginnings: Set<Text> = Set(),
  // The keys of the entries that are spelled with a dot at the end.
  abbreviations: Set<Text> = Set(),
}

// Returns English with the house's own words added.
pub fn Vocabulary.new(house: Conventions) -> Vocabulary fails BadConventions {
  var known = english()
  for period in house.periods {
    word: Word = :period(period.name, Years { first: period.first, last: period.last })
    for name in [period.name] + period.other_names { known.define(word, name) }
  }

  for event in house.events {
    topic = Topic { event: event.name, role: event.role }
    for verb in [event.name] + event.verbs { known.define(:verb(topic), verb) }
    for noun in event.nouns { known.define(:noun(topic), noun) }
  }

  for synonym in house.synonyms {
    word = known.look_up(synonym.means) else fail :unknown_meaning(synonym.means)
    known.define(word, synonym.word)
  }

  known
}

fn Vocabulary.define(edit self, word: Word, spelling: Str) fails BadConventions {
  if not spelling.char_list().any(unicode.is_letter) { fail :not_a_word(spelling) }
  if @look_up(spelling) is some(other) and other != word { fail :two_meanings(spelling) }
  @add(word, spelling)
}

fn Vocabulary.look_up(self, spelling: Str) -> Word? {
  all = pieces.split(spelling)
  (word, last) = try @longest_match(all, 0)
  if last == all.size - 1 { word } else { none }
}

fn english() -> Vocabulary {
  var known = Vocabulary {}
  known.add_ordinals()
  known.add_all(:scale(:century), "century|centuries|cent.|cents.|cen.|cty.")
  known.add_all(:scale(:millennium), "millennium|millennia|millenium|mill.")
  known.add_all(:letter_c, "c.")
  known.add_all(:stage(:early), "early|early years|early part")
  known.add_all(:stage(:mid), "mid|middle")
  known.add_all(:stage(:late), "late|latter part")
  known.add_all(:stage(:beginning), "beginning|beg.|start|first years|opening years")
  known.add_all(:stage(:end), "end|close|last years|final years|closing years")
  known.add_all(:slice(:half), "half")
  known.add_all(:slice(:quarter), "quarter|qtr.")
  known.add_all(:slice(:decade), "decade")
  known.add_all(:last, "last|latter|final")
  for names in months.words().list() + seasons.words().list() {
    known.add_all(:month(names.cut('|').0), names)
  }

  known.add_all(:mark(about), "about|abt.|around|circa|ca.|cca.|cir.|circ.|approximately|approx.")
  known.add_all(:mark(about), "approximate|roughly|near|nearly|toward|towards|estimated|est.|~|≈")
  known.add_all(:mark(about), "close to")
  known.add_all(:trailing_mark(about), "or so|or thereabouts|ish")
  known.add_all(:trailing_mark(plus_minus), "±|∓|+/-|-/+|+ or -")
  known.add_all(:trailing_mark(plus_minus), "plus or minus|plus/minus|give or take")
  known.add_all(:mark(probably), "probably|probable|prob.|likely|most likely|presumably|presumed")
  known.add_all(
    :mark(probably),
    "apparently|almost certainly|believed|believed to be|thought to be",
  )
  known.add_all(
    :mark(possibly),
    "possibly|possible|poss.|perhaps|maybe|may be|may date|may have been",
  )
  known.add_all(
    :mark(possibly),
    "might be|could be|attributed|attributed to|attr.|attrib.|said to be",
  )
  known.add_all(:mark(possibly), "reputedly|reportedly|allegedly|supposedly|purportedly")
  known.add_all(:mark(possibly), "traditionally|tentatively")
  known.add_all(:trailing_mark(possibly), "?|uncertain|doubtful|questionable|disputed|unconfirmed")
  known.add_all(:trailing_mark(possibly), "unverified|not certain|not sure|unsure")
  known.add_all(:verb(dates.made), "made|created|produced|manufactured|executed")
  known.add_all(:along_with, "with")
  known.add_all(:dash, "-|--")
  known.add_all(:to, "to|through|thru|into")
  known.add_all(:opener(:between), "between|betw.|btw.")
  known.add_all(:opener(:from), "from")
  known.add_all(:opener(:after), "after|aft.|post|later than|>")
  known.add_all(:opener(:before), "before|bef.|pre|ante|prior to|earlier than|<")
  known.add_all(:opener(:not_before), "not before|no earlier than|not earlier than")
  known.add_all(:opener(:since), "since|in or after|on or after|terminus post quem")
  known.add_all(:opener(:since), "beginning in|beginning from|starting in|starting from")
  known.add_all(:opener(:not_after), "not after|no later than|not later than")
  known.add_all(:opener(:by), "by|in or before|on or before|terminus ante quem")
  known.add_all(:until, "until|till|up to")
  known.add_all(:direction(:earlier), "earlier")
  known.add_all(:direction(:later), "later|subsequently|afterward|afterwards|thereafter")
  known.add_all(:direction(:later), "subsequent|at a later date|at a later time")
  known.add_all(:open_end(:earlier), "at the latest|at latest")
  known.add_all(:open_end(:later), "at the earliest|at earliest|onward|onwards|+")
  known.add_all(:on, "on")
  known.add_all(:present, "present|present day|now|today|ongoing")
  known.add_all(:also, "and|&|but")
  known.add_all(:otherwise, "or|and/or|or else|alternatively")
  known.add_all(:slash, "/")
  known.add_all(:era(:bc), "B.C.|BC|B.C.E.|BCE|before Christ|before the common era")
  known.add_all(:era(:ad), "A.D.|AD|C.E.|CE")
  known.add_all(:spoiler(:next, :other), "not|never|no.|nr.|number|inv.|acc.|cat.|lot|turn")
  known.add_all(:spoiler(:next, :other), "without later")
  known.add_all(:spoiler(:next, :style), "neo|imitating")
  known.add_all(:spoiler(:previous, :style), "revival|taste")
  known.add_all(:spoiler(:both, :style), "style|styles|manner")
  known.add_all(:spoiler(:previous, :size), "cm|mm|kg")
  known.add_all(:spoiler(:previous, :duration), "years|yrs.")
  known.add_all(:spoiler(:previous, :reckoning), "ago|B.P.|BP|years old|yrs. old")
  known.add_all(:spoiler(:previous, :reckoning), "years before present|yrs. before present")
  known.add_all(:spoiler(:previous, :reckoning), "before present|before the present")
  known.add_all(:spoiler(:both, :reckoning), "A.H.|AH")
  known.add_all(:undated, "undated|n.d.|no date|not dated|date unknown|unknown date|unknown")
  known.add_all(:comma, ",|:")
  known.add_all(:stop, ";")
  known.add_all(:open_bracket, "(")
  known.add_all(:close_bracket, ")")
  known.add_all(
    :filler,
    "the|of|in|during|either|sometime|year|period|era|-period|-era|[|]|'|\"|‘|“|”",
  )
  known.add_all(:filler, "date|dated|dated to|dates to|dating to|datable to")
  known.add_all(:filler, "date from|dates from|dating from")
  known.entries["."] = :stop  // On its own, a dot isn't a piece.
  known
}

const months = """
  January|Jan February|Feb March|Mar April|Apr May June|Jun July|Jul August|Aug September|Sep|Sept
  October|Oct November|Nov December|Dec
  """

const seasons = "spring summer autumn|fall winter"

// Returns how many months come before the one in "March" or "early March", or none for a season.
pub fn month_of(name: Str) -> Int? {
  months.words().list().find_where(names => name.ends_with(names.cut('|').0))
}

const ones = "first second third fourth fifth sixth seventh eighth ninth"

const teens = "tenth eleventh twelfth thirteenth fourteenth fifteenth sixteenth seventeenth"
  + " eighteenth nineteenth"

const tens = "twent thirt fort fift sixt sevent eight ninet"
const roman = "I II III IV V VI VII VIII IX X XI XII XIII XIV XV XVI XVII XVIII XIX XX XXI"

fn Vocabulary.add_ordinals(edit self) {
  for at, name in ones.words().list() { @add(:ordinal(1 + at), name) }
  for at, name in teens.words().list() { @add(:ordinal(10 + at), name) }
  for at, name in roman.words().list() { @add_all(:roman(1 + at), "{name}|{name}th") }
  for ten, stem in tens.words().list() {
    @add(:ordinal(20 + 10 * ten), "{stem}ieth")
    for at, name in ones.words().list() { @add(:ordinal(21 + 10 * ten + at), "{stem}y-{name}") }
  }
}

fn Vocabulary.add_all(edit self, word: Word, spellings: Str) {
  for spelling in spellings.split('|') { @add(word, spelling) }
}

fn Vocabulary.add(edit self, word: Word, spelling: Str) {
  keys = keys_of(pieces.split(spelling))
  for count in 1..keys.size { @beginnings.add(keys[..count].join(" ")) }
  if spelling.ends_with(".") { @abbreviations.add(keys.join(" ")) }
  @entries[keys.join(" ")] = word
}

fn keys_of(all: [Piece]) -> List<Text> {
  var keys = List<Text>()
  for at, piece in all {
    if not is_hyphen(all, at) { keys.push(piece.key) }
  }

  keys
}

pub fn Vocabulary.is_abbreviation(self, spelling: Str) -> Bool {
  @abbreviations.has(keys_of(pieces.split(spelling)).join(" "))
}

// A name such as "Late Bronze Age". `rest` is the key of what follows its first word.
pub data Name { stage: Stage, rest: Text }

const first_words: List<(Text, Stage)> = [
  ("early", :early),
  ("middle", :mid),
  ("mid", :mid),
  ("late", :late),
]

// Returns the name that some text begins with, if its first word is one such as "Late".
pub fn Vocabulary.split_name(self, text: Str) -> Name? {
  all = pieces.split(text)
  (_, last) = try @longest_match(all, 0)
  keys = keys_of(all[..last + 1])
  first = try keys.first()
  (_, stage) = try first_words.first_where(((word, _)) => word == first)
  Name { stage, rest: keys[1..].join(" ") }
}

// Returns the house's period of this name, however its first word is spelled.
pub fn Vocabulary.period_named(self, name: Name) -> Word? {
  for (first, stage) in first_words {
    if stage != name.stage { continue }
    if @entries.get("{first} {name.rest}") is some(word) and word is :period(_, _) { return word }
  }

  none
}

// Returns the longest entry that begins at `start`, and the position of its last piece.
pub fn Vocabulary.longest_match(self, all: [Piece], start: Size) -> (Word, Size)? {
  claim if result is some((_, last)) { start <= last < all.size }

  var key = "", longest: (Word, Size)? = none
  for at in start..all.size {
    if at > start {
      if is_hyphen(all, at) { continue }
      key.add(" ")
    }

    key.add(all[at].key)
    if @entries.get(key) is some(word) { longest = (word, at) }
    if not @beginnings.has(key) { break }
  }

  longest
}

// Inside an entry, a hyphen between two words is as good as a space.
fn is_hyphen(all: [Piece], at: Size) -> Bool {
  before = all.get(at - 1) else return false
  after = all.get(at + 1) else return false
  all[at].key == "-"
    and before.kind == :letters
    and after.kind == :letters
    and pieces.touch(before, all[at])
    and pieces.touch(all[at], after)
}

pub fn begins_date(word: Word) -> Bool {
  is_core(word) or word is :era(_) | :stage(_) | :last | :month(_)
}

pub fn is_core(word: Word) -> Bool {
  word is :number(_) | :decade(_) | :ordinal(_) | :short_century(_) | :period(_, _)
    or word is :refused_period
}
