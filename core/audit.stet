// Checks a finished answer against the promises, so that a bug in the solver or in the rules that
// it's given ends in a panic and not in a wrong drawing.

import ./diagram { Diagram }
import ./places { all_moved }
import ./promises { keeps_contact, keeps_crossings, keeps_promises, keeps_routes }
import ./suspects { all_pass }

pub fn confirm(before: Diagram, after: Diagram) {
  claim keeps_promises(before, after)

  if breach(before, after) is some(broken) { panic("sliding broke a promise about {broken.name}") }
}

pub type Promise = routes | crossings

// Returns the first promise that's broken.
pub fn breach(before: Diagram, after: Diagram) -> Promise? {
  claim (result is none) == keeps_promises(before, after)

  if not keeps_routes(before, after) { return :routes }
  if not has_same_crossings(before, after) { return :crossings }
  none
}

fn has_same_crossings(before: Diagram, after: Diagram) -> Bool {
  claim result == keeps_crossings(before, after)

  all = all_moved(before, after, :x) + all_moved(before, after, :y)
  all_pass(:touching, all, all, (a, b) => keeps_contact(a.move, b.move))
}
