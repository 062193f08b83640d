// Finds the clauses that have unused words, which may name a part of the object or a reign mark.

import ./tokens { Token }
import ./unused

// `outer` is the position of the clause around the brackets that it's in.
data Clause { outer: Size?, has_unused: Bool = false }

// Returns, for each token, whether there's an unused word in its clause or in one around that.
// Brackets and colons don't end a clause, as in "Xuande mark (1426-35)" and "hilt: 19th century".
pub fn find_unclear(all: [Token], used: Set<Size>) -> List<Bool> {
  var clauses: List<Clause> = [Clause { outer: none }], current = 0
  var outside_brackets = List<Size>(), clause_of_token = List<Size>()
  for at, token in all {
    invariant every position in outside_brackets { position < clauses.size }
    invariant every position in clause_of_token { position < clauses.size }
    invariant every clause in clauses {
      if clause.outer is some(outer) { outer < clauses.size }
    }

    match token.word {
      :open_bracket => outside_brackets.push(current)
      :close_bracket => current = outside_brackets.pop() else current
      :comma | :stop | :in_style_of if not token.is_colon => {
        current = clauses.size
        clauses.push(Clause { outer: outside_brackets.last() })
      }
      else => {}
    }

    if unused.is_left_over(all, at, used) { clauses[current].has_unused = true }
    clause_of_token.push(current)
  }

  for at in 0..clauses.size {
    if clauses[at].outer is some(outer) and clauses[outer].has_unused {
      clauses[at].has_unused = true
    }
  }

  clause_of_token.map(at => clauses[at].has_unused)
}
