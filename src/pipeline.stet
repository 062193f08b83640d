// Settles what a phrase's tokens say.
//
// `finder.find` reads from left to right, but some things only show once there are statements
// to look at. So a stage looks at one attempt, and if it learns something, the statements are found
// again with that as a hint. They aren't mended in place, since parting two dates also changes
// which of them gets each mark. Most phrases need just the first attempt.

import ./conventions { Conventions }
import ./dates
import ./finder/finder
import ./making
import ./neighbors
import ./refusals
import ./sides
import ./statements { Hints, Statement }
import ./tokens { Token }

// Returns the phrase's statements, each with the event that it's finally given, and linked to any
// that it may be a pair with.
pub fn find(all: [Token], house: Conventions) -> List<Statement> {
  claim every statement in result { statement.is_faithful_to(all) }

  // The object's date comes first, since only dates of making can be sides or pairs.
  var attempt = Attempt(all, house, Hints {})
  if attempt.hints_for_making() is some(hints) { attempt = Attempt(all, house, hints) }

  // Sides come before pairs. Until it's parted, "15th century, or Qing" is one statement, and
  // neither of its dates can narrow alone.
  attempt.part_sides()
  said = attempt.into_pairs()

  // These come last, since they depend on how the pairs narrow.
  refusals.apply(said, all, house)
}

// The statements that are found with some hints.
type Attempt { all: [Token], house: read Conventions, hints: Hints, said: List<Statement> }
  claim every statement in @said { statement.is_faithful_to(@all) }
  claim every method { identical(@all, old @all) }

fn Attempt.new(all: [Token], house: Conventions, take hints: Hints) -> Attempt {
  claim identical(result.all, all)

  var attempt = Attempt { all, house, hints, said: [] }
  attempt.find_statements()
  attempt
}

fn Attempt.find_statements(edit self) {
  var said = finder.find(@all, @house.latest_year, @hints)
  if @hints.assumes_making {
    for edit statement in said {
      if statement.tie != :event { statement.topic = dates.made }
    }
  }

  @said = said
}

fn Attempt.parted_at(self, commas: [Size]) -> Attempt {
  claim identical(result.all, @all)

  var hints = copy @hints
  hints.add_partings(commas)
  Attempt(@all, @house, hints)
}

// Returns how to read the phrase again, if it has no date of making and that may give it one.
fn Attempt.hints_for_making(self) -> Hints? {
  search = try making.plan_search(@said, @house)

  // Sides and pairs each count as one date in the search, so the trial has to have them.
  var trial = Attempt(@all, @house, search.hints_for_trial())
  trial.part_sides()
  trial.link()
  search.finish(take trial.said, @all, @house)
}

fn Attempt.part_sides(edit self) {
  links = sides.find(@said, @all, @house.slash)
  if links.is_empty() { return }
  @hints.add_sides(links)
  @find_statements()
}

// Returns the statements with each pair parted and linked. The grammar reads "2nd millennium, 18th
// century" as a list, and only a trial with such lists parted can tell which commas part a pair.
fn Attempt.into_pairs(take self) -> List<Statement> {
  claim every statement in result { statement.is_faithful_to(old @all) }

  var commas = neighbors.commas_to_try(@said, @house)

  // A list that's put back together may no longer suit the date before it, so there's a second
  // trial.
  for _ in 0..2 {
    if commas.is_empty() { break }
    var trial = @parted_at(commas)
    trial.link()
    kept = neighbors.between_pairs(commas, trial.said, @house)
    if kept == commas { return take trial.said }
    commas = kept
  }

  if not commas.is_empty() {
    @hints.add_partings(commas)
    @find_statements()
  }

  @link()
  take @said
}

fn Attempt.link(edit self) { neighbors.link(edit @said, @all, @house) }
