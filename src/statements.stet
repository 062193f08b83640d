// Finds the dates in a phrase.

import ./grammar { Draft }
import ./tokens { Token }

// What a phrase says about one date. `tokens` has the positions of the tokens that say it.
pub data Statement { drafts: List<Draft>, tokens: List<Size> }

pub fn find(all: [Token]) -> List<Statement> {
  var found = List<Statement>(), at = 0
  while at < all.size {
    if grammar.read_drafts(all, at) is some((drafts, end)) {
      found.push(Statement { drafts, tokens: List.filled_by(end - at, i => at + i) })
      at = end
    } else {
      at += 1
    }
  }

  found
}
