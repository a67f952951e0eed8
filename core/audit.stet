// Checks a finished answer against the promises, so that a bug in the solver or in the rules that
// it's given ends in a panic and not in a wrong drawing.

import ./diagram { Diagram }
import ./places { all_moved, all_moved_boxes }
import ./promises {
  TightSpots, is_valid, keeps_alignments, keeps_arrowheads, keeps_contact, keeps_containers,
  keeps_nesting, keeps_crossings, keeps_distance, keeps_distances, keeps_off_padding,
  keeps_promises, keeps_routes, keeps_wires_off_padding,
}
import ./suspects { all_pass }

pub fn confirm(before: Diagram, after: Diagram, spots: TightSpots) {
  claim keeps_promises(before, after, spots)

  if breach(before, after, spots) is some(broken) {
    panic("sliding broke a promise about {broken.name}")
  }
}

pub type Promise =
  | routes
  | crossings
  | distances
  | containers
  | padding
  | alignments
  | arrowheads
  | tight_spots

// Returns the first promise that's broken.
pub fn breach(before: Diagram, after: Diagram, spots: TightSpots) -> Promise? {
  claim (result is none) == keeps_promises(before, after, spots)

  if not keeps_routes(before, after) { return :routes }
  if not has_same_crossings(before, after) { return :crossings }
  if not has_distances(before, after, spots) { return :distances }
  if not has_same_containers(before, after, spots) { return :containers }
  if not has_wires_off_padding(before, after) { return :padding }
  if not keeps_alignments(before, after) { return :alignments }
  if not keeps_arrowheads(before, after) { return :arrowheads }
  if spots == :widened and has_tight_spots(after) { return :tight_spots }
  none
}

pub fn has_tight_spots(diagram: Diagram) -> Bool {
  claim result == not is_valid(diagram)

  not has_distances(diagram, diagram, :widened)
    or not has_same_containers(diagram, diagram, :widened)
}

fn has_same_crossings(before: Diagram, after: Diagram) -> Bool {
  claim result == keeps_crossings(before, after)

  all = all_moved(before, after, :x) + all_moved(before, after, :y)
  all_pass(:touching, all, all, (a, b) => keeps_contact(a.move, b.move))
}

fn has_distances(before: Diagram, after: Diagram, spots: TightSpots) -> Bool {
  claim result == keeps_distances(before, after, spots)

  clearances = before.clearances
  far = max(clearances.box_to_box, max(clearances.box_to_wire, clearances.wire_to_wire))
  on_x = all_moved(before, after, :x)
  on_y = all_moved(before, after, :y)
  all_pass(:closing(:x, far), on_x, on_x, (a, b) => keeps_distance(before, spots, :x, a, b))
    and all_pass(:closing(:y, far), on_y, on_y, (a, b) => keeps_distance(before, spots, :y, a, b))
}

fn has_same_containers(before: Diagram, after: Diagram, spots: TightSpots) -> Bool {
  claim result == keeps_containers(before, after, spots)

  all = all_moved_boxes(before, after)
  all_pass(:touching, all, all, (outer, inner) => keeps_nesting(before, spots, outer, inner))
}

fn has_wires_off_padding(before: Diagram, after: Diagram) -> Bool {
  claim result == keeps_wires_off_padding(before, after)

  boxes = all_moved_boxes(before, after)
  on_x = all_moved(before, after, :x)
  on_y = all_moved(before, after, :y)
  all_pass(:touching, boxes, on_x, (box, part) => keeps_off_padding(before, :x, box, part))
    and all_pass(:touching, boxes, on_y, (box, part) => keeps_off_padding(before, :y, box, part))
}
