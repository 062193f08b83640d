// What the tests that draw their phrases have in common.

import random { Rng }
import ../datephrase { Reader }
import ../src/conventions { CenturyStart, Conventions, EraStyle, Hundreds, Margins, Share, Slash }

// The conventions, apart from the lists of words.
pub data House {
  early: Share,
  late: Share,
  about: Margins,
  century_start: CenturyStart,
  hundreds: Hundreds,
  slash: Slash,
  era_style: EraStyle,
}

pub fn House.reader(self) -> Reader {
  Reader.new(Conventions {
    early: @early,
    late: @late,
    about: @about,
    century_start: @century_start,
    hundreds: @hundreds,
    slash: @slash,
    era_style: @era_style,
  })
}

pub type Year = Int where -3000 <= it <= 2100 and it != 0

// Returns the choices in a text, which have a | or a line break between them.
pub fn choices(text: Str) -> List<Str> { text.split_in(ascii_set("|\n")) }

// Returns one of a text's choices.
pub fn pick(edit rng: Rng, text: Str) -> Text {
  all = choices(text)
  all[rng.below(all.size)]
}

const dates = """
  1|5|60|150|850|1800|1850|1860|1899|02|1800s|1850s|60s|1 BC|AD 1|500 BC|1st century|18th century|C19
  2nd millennium|1st|3rd|18th|XVIII|Han|Ming|Victorian
  """

const others = """
  -|-|/|or|or|and|to|,|,|;|(|)|BC|AD|century|early|mid|late|end of|first half|last quarter|March
  second decade|third|slightly|possibly
  before|after|by|since|from|between|until|later|earlier|or later|onward|?|c.|about|probably
  made|altered|additions|with|not|style|undated|zebra|±|± 30|(± 200)|years|in the style of
  acquired|(made)|(restored)|~
  """

// Returns 300 phrases of jumbled words, many of which make some sense.
pub fn jumbles(seed: u64) -> List<Text> {
  var rng = random.new(seed), phrases = List<Text>()
  (date_words, other_words) = (choices(dates), choices(others))
  for _ in 0..300 {
    var phrase = ""
    for _ in 0..=rng.below(9) {
      words = if rng.below(5) < 2 { date_words } else { other_words }
      phrase.add("{words[rng.below(words.size)]} ")
    }

    phrases.push(phrase)
  }

  phrases
}

// Returns jumbles with `middle` in each one.
pub fn jumbles_around(middle: Str, seed: u64) -> List<Text> {
  jumbles(seed).chunks(2).map(pair => "{pair[0]}{middle} {pair[1]}")
}
