// Checks a finished answer against the promises, so that a bug in the solver or in the rules that
// it's given ends in a panic and not in a wrong drawing.

import ./diagram { Diagram }
import ./geometry { Axis }
import ./places { all_moved }
import ./promises {
  TightSpots, keeps_contact, keeps_crossings, keeps_distance, keeps_distances, keeps_promises,
  keeps_routes,
}
import ./suspects { all_pass }

pub fn confirm(before: Diagram, after: Diagram, spots: TightSpots) {
  claim keeps_promises(before, after, spots)

  if breach(before, after, spots) is some(broken) {
    panic("sliding broke a promise about {broken.name}")
  }
}

pub type Promise = routes | crossings | distances

// Returns the first promise that's broken.
pub fn breach(before: Diagram, after: Diagram, spots: TightSpots) -> Promise? {
  claim (result is none) == keeps_promises(before, after, spots)

  if not keeps_routes(before, after) { return :routes }
  if not has_same_crossings(before, after) { return :crossings }
  if not has_distances(before, after, spots) { return :distances }
  none
}

fn has_same_crossings(before: Diagram, after: Diagram) -> Bool {
  claim result == keeps_crossings(before, after)

  all = all_moved(before, after, :x) + all_moved(before, after, :y)
  all_pass(:touching, all, all, (a, b) => keeps_contact(a.move, b.move))
}

fn has_distances(before: Diagram, after: Diagram, spots: TightSpots) -> Bool {
  claim result == keeps_distances(before, after, spots)

  has_distances_on(:x, before, after, spots) and has_distances_on(:y, before, after, spots)
}

fn has_distances_on(axis: Axis, before: Diagram, after: Diagram, spots: TightSpots) -> Bool {
  clearances = before.clearances
  far = max(clearances.box_to_box, max(clearances.box_to_wire, clearances.wire_to_wire))
  all = all_moved(before, after, axis)
  all_pass(
    :closing(axis, far),
    all,
    all,
    (low, high) => keeps_distance(before, spots, axis, low, high),
  )
}
