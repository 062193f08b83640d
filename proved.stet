// Rules that hold all the way from a date's words to its ranges. Each is about every date that the
// reader finds in any tokens, and doesn't refuse. `Timeline.add` says what narrowing may then
// change.

import ./src/conventions { Conventions }
import ./src/grammar { Draft }
import ./src/meaning
import ./src/pipeline
import ./src/ranges { Range }
import ./src/statements { Statement }
import ./src/tokens { Token }
import ./src/years

// The position of the range that a draft is in, among its statement's.
spec fn place_of(drafts: [Draft], at: Size, house: Conventions) -> Int {
  meaning.runs_in(drafts[..min(at + 1, drafts.size)], house.slash) - 1
}

// A mark that's written in a date is on that date's own range, and on those joined on after it.
pub proof fn marks_stay_on_their_dates(all: [Token], earlier: [Range], house: Conventions) {
  claim every statement in pipeline.find(all, house) {
    if statement.when is :written(drafts)
        and meaning.ranges_of(statement, earlier, ranges.origin_of(earlier), house) is some(made) {
      every at, draft in drafts {
        every position in drafts[0].start..draft.end {
          if tokens.word_at(all, position) is :mark(marks) | :trailing_mark(marks) {
            made.get(place_of(drafts, at, house)) is some(range)
              and range.shows(marks)
              and if marks.is_approximate { range.is_approximate }
          }
        }
      }
    }
  }
}

// What follows an "or" gets a new range, unless it has an open end that the "or" may be part of. So
// does what follows a slash, unless the house makes that a span.
pub proof fn or_never_makes_a_span(all: [Token], earlier: [Range], house: Conventions) {
  claim every statement in pipeline.find(all, house) {
    if statement.when is :written(drafts)
        and meaning.ranges_of(statement, earlier, ranges.origin_of(earlier), house) is some(made) {
      every at in 1..drafts.size {
        every position in drafts[at].start..drafts[at].end {
          if (tokens.word_at(all, position) is :otherwise and drafts[at].open_end is none)
              or (tokens.word_at(all, position) is :slash and house.slash == :alternatives) {
            place_of(drafts, at - 1, house) < place_of(drafts, at, house) < made.size
          }
        }
      }
    }
  }
}

// "Or later" and "onward" leave their date with no last year, and "or earlier" with no first.
pub proof fn open_ends_stay_open(all: [Token], earlier: [Range], house: Conventions) {
  claim every statement in pipeline.find(all, house) {
    if statement.when is :written(drafts)
        and meaning.ranges_of(statement, earlier, ranges.origin_of(earlier), house) is some(made) {
      every at, draft in drafts {
        every position in draft.start..draft.end {
          if tokens.word_at(all, position) is :open_end(direction) | :direction(direction) {
            made.get(place_of(drafts, at, house)) is some(range)
              and if direction == :later { range.latest is none } else { range.earliest is none }
          }
        }
      }
    }
  }
}

// An event that's only "later" covers each year of the last date of making before it and of that
// date's alternatives, and every year since, whatever other dates come between.
pub proof fn later_is_never_cut_short(statement: Statement, earlier: [Range], house: Conventions) {
  require statement.when is :later
  claim if meaning.ranges_of(statement, earlier, ranges.origin_of(earlier), house) is some(made)
      and earlier.find_last_where(range => range.role == :making) is some(last) {
    every at in 0..=last {
      if every within in at..last { earlier[within].group == earlier[last].group } {
        every range in made {
          range.latest is none and years.starts_by(range.earliest, earlier[at].earliest)
        }
      }
    }
  }
}
