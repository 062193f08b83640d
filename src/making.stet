// Looks for the object's own date in a phrase that would otherwise have no date of making.

import ./conventions { Conventions }
import ./meaning
import ./ranges { Range }
import ./statements { Hints, Statement }
import ./tokens { Token }

// Returns the phrase's statements, each with the event that it's finally given.
pub fn find(all: [Token], house: Conventions) -> List<Statement> {
  claim every statement in result { statement.is_faithful_to(all) }

  said = statements.find(all, house.latest_year, Hints {})
  hints = hints_for(said, house) else return said
  statements.find(all, house.latest_year, hints)
}

// Returns how to read the phrase again, if that may give it a date of making.
fn hints_for(said: [Statement], house: Conventions) -> Hints? {
  proved require every statement in said { statement.has_drafts() }

  if not said.any(statement => statement.last_topic is not none) { return none }
  var found = List<Range>(), hints: Hints? = none
  for statement in said {
    made = meaning.ranges_of(statement, found, house) else continue
    if made.any(range => range.role == :making) { return none }

    // The brackets of "1850 (restored)" may only describe the object.
    if found.is_empty() and statement.last_topic is not none and statement.is_one_date() {
      hints = Hints { described: statement.end() }
    }

    found.append(made)
  }

  hints
}
