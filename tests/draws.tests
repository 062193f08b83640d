// What the tests that draw their phrases have in common.

import random { Rng }
import ../datephrase { Reader }
import ../src/conventions { CenturyStart, Conventions, EraStyle, Hundreds, Margins, Share, Slash }

// The conventions, apart from the lists of words.
pub data House {
  early: Share,
  late: Share,
  about: Margins,
  century_start: CenturyStart,
  hundreds: Hundreds,
  slash: Slash,
  era_style: EraStyle,
}

pub fn House.reader(self) -> Reader {
  Reader.new(Conventions {
    early: @early,
    late: @late,
    about: @about,
    century_start: @century_start,
    hundreds: @hundreds,
    slash: @slash,
    era_style: @era_style,
  })
}

// Returns the choices in a text, which have a | or a line break between them.
pub fn choices(text: Str) -> List<Str> { text.split_in(ascii_set("|\n")) }

// Returns one of a text's choices.
pub fn pick(edit rng: Rng, text: Str) -> Text {
  all = choices(text)
  all[rng.below(all.size)]
}
