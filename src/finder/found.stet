// What has been found so far. It's all that the finder's parts have in common.

import ../statements { Statement }
import ../tokens { Token }

pub data Found {
  statements: List<Statement> = [],
  // The position after the last date.
  end_of_date: Size? = none,
  sentence_has_date: Bool = false,
  clause_has_date: Bool = false,
}

pub spec fn Found.is_faithful_to(self, all: [Token]) -> Bool {
  every statement in @statements { statement.is_faithful_to(all) }
}

pub fn Found.end_date(edit self, end: Size) {
  (@end_of_date, @sentence_has_date, @clause_has_date) = (end, true, true)
}

pub fn Found.spoil_last(edit self) {
  if edit @statements.last() is some(statement) { statement.is_spoiled = true }
}
