// Calls and checks that several files of tests share.

import squeeze { Diagram, Link, NoRoom, spread }

// Returns the drawing that `compact` and `fit` start from, or none if it can't be spread.
pub fn started(before: Diagram, keep_tight_spots: Bool) -> Diagram? {
  if keep_tight_spots {
    before
  } else {
    spread(before) catch NoRoom.conflict(_) { none }
  }
}

// Returns the lengths that a chain or a conflict puts down to arrowheads.
pub fn arrowheads(links: [Link]) -> List<Int> {
  links.filter(link => link.reason == :arrowhead).map(link => link.least)
}
