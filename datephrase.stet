// Turns a museum catalog's date phrases into labeled ranges of years.

must only panic explicitly

import ./src/conventions { BadConventions, Conventions }
import ./src/gaps
import ./src/pipeline
import ./src/ranges { Range }
import ./src/replay { Replay }
import ./src/short_dates
import ./src/tokens
import ./src/unused { Unused }
import ./src/vocabulary { Vocabulary }
import ./src/wording

// What was found in a phrase.
pub data Reading {
  // The phrase's dates, in the order that it gives them.
  ranges: List<Range>,
  // If there are any unused words, have a person look: they may change what the phrase means.
  unused: List<Unused>,
  // The standard wording for the gallery. It's empty if nothing could be read.
  label: Text,
  // When the object was made, in figures, as in "c. 1875–1925". It's only for showing in a list. If
  // it's empty, show the label.
  short_date: Text,
  // Whether two dates for one making share no year, as in "Ming dynasty, 18th century". Both keep
  // their ranges, so have a person look.
  dates_disagree: Bool,
}

// Reads phrases by one museum's conventions. Make it once, and use it for the whole catalog.
pub type Reader { house: Conventions, vocabulary: Vocabulary }

export fn Reader.new(conventions: Conventions) -> Reader fails BadConventions {
  Reader { house: conventions, vocabulary: Vocabulary.new(conventions) }
}

// Reads a phrase. Any text is accepted, and what makes no sense as a date comes back as unused.
export fn Reader.read(self, phrase: Str) -> Reading {
  // A range never runs backward, and has no year zero.
  claim every range in result.ranges {
    range.earliest != 0
      and range.latest != 0
      and if range.earliest is some(first) and range.latest is some(last) { first <= last }
  }

  // A doubtful or approximate date stays that way in its wording, and in the label.
  claim every range in result.ranges {
    range.is_marked_in(range.wording) and range.is_marked_in(result.label)
  }

  // The label has the wording of each range that wasn't narrowed, and its doubt comes first.
  spec words_read = tokens.read(phrase, @vocabulary, @house)
  spec statements = pipeline.find(words_read, @house)
  spec replayed = replay.of(statements, @house)
  spec built = replayed.timeline
  claim result.ranges == built.ranges
  claim every at, range in result.ranges {
    if built.was_narrowed(at) {
      range.has_comma()
    } else {
      range.is_faithful() and result.label.contains(range.wording)
    }
  }

  // If no two dates are written as a pair is, none disagree or are narrowed, and the ranges are
  // just those of each date that's found, in order. `Timeline.add` says what a pair changes.
  claim if every statement in statements { not statement.is_linked } {
    result.ranges == replay.ranges_in(statements, @house)
      and not result.dates_disagree
      and every at: Int { not built.was_narrowed(at) }
  }

  // There's a short date unless the dates disagree, or the making has no year to show, or has a gap
  // between alternatives.
  spec has_loose_or = gaps.has_unused_or(words_read, replay.used_by(statements, replayed.steps))
  claim result.short_date.is_empty()
    == (result.dates_disagree
      or short_dates.has_no_year_to_show(result.ranges)
      or gaps.in_making(result.ranges, has_loose_or))
  claim result.short_date.is_empty()
    or result.short_date == short_dates.of(result.ranges, @house.era_style)

  // It leaves out no year of any range of making.
  claim if not result.short_date.is_empty() {
    short_dates.bounds_of_making(result.ranges) is some(shown)
      and wording.of_bounds(shown, @house.era_style) is some(figures)
      and result.short_date.contains(figures)
      and every range in result.ranges {
        every year: Int {
          if range.role == :making and range.covers(year) { shown.covers(year) }
        }
      }
  }

  // If the making has one event, it claims no year between alternatives that no range allows.
  claim every one in result.ranges {
    every other in result.ranges {
      if not result.short_date.is_empty()
          and one.role == :making
          and other.role == :making
          and one.group == other.group
          and every range in result.ranges { range.role != :making or range.event == one.event } {
        gaps.is_filled_between(one, other, result.ranges)
      }
    }
  }

  // If that making is in any doubt, each of its dates may be offered in place of the others.
  claim every one in result.ranges {
    every other in result.ranges {
      if not result.short_date.is_empty()
          and one.role == :making
          and other.role == :making
          and short_dates.has_doubtful_making(result.ranges)
          and every range in result.ranges { range.role != :making or range.event == one.event } {
        gaps.is_filled_between(one, other, result.ranges)
      }
    }
  }

  // It never shows a doubtful making as sure, or an approximate one as exact.
  claim every range in result.ranges {
    if range.role == :making and not result.short_date.is_empty() {
      (if range.certainty != :certain { result.short_date.ends_with("?") })
        and if range.is_approximate { result.short_date.starts_with("c. ") }
    }
  }

  // Each mark of doubt in the phrase is on a range, or else comes back as unused.
  claim every token in tokens.read(phrase, @vocabulary, @house) {
    if token.word is :mark(marks) | :trailing_mark(marks) {
      unused.has(result.unused, token) or any range in result.ranges { range.shows(marks) }
    }
  }

  // Each unknown word comes back, and what comes back is just as it was written.
  claim every token in tokens.read(phrase, @vocabulary, @house) {
    if token.word is :unknown { unused.has(result.unused, token) }
  }

  claim every words in result.unused {
    phrase.slice(words.offset, words.offset + words.text.size) == words.text
  }

  claim terminates
  claim never panics except [unused.gather]

  all = tokens.read(phrase, @vocabulary, @house)
  said = pipeline.find(all, @house)
  Replay { timeline: found, steps } = replay.of(said, @house)
  used = replay.used_by(said, steps)
  left_over = unused.gather(phrase, all, used)
  is_undated =
    found.ranges.is_empty() and left_over.is_empty() and all.any(token => token.word is :undated)
  label = if is_undated { "undated" } else { found.label }
  has_gap = gaps.in_making(found.ranges, gaps.has_unused_or(all, used))
  short_date = if found.dates_disagree or has_gap {
    ""
  } else {
    short_dates.of(found.ranges, @house.era_style)
  }

  Reading {
    ranges: found.ranges,
    unused: left_over,
    label,
    short_date,
    dates_disagree: found.dates_disagree,
  }
}
