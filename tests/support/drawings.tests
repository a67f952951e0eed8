// Shorthand for the diagrams that tests write by hand.

import squeeze { Box, Clearances, Diagram, Point, Rect, Wire }

pub const clearances = Clearances { box_to_box: 20, box_to_wire: 10, wire_to_wire: 5 }

pub fn square(x: Int, y: Int) -> Box { Box.solid(Rect(x, y, 40, 40)) }

pub fn wire(from: Int, to: Int, points: [(Int, Int)]) -> Wire {
  Wire { from, to, points: points.map(((x, y)) => Point(x, y)) }
}

pub fn arrow(
  from: Int,
  to: Int,
  points: [(Int, Int)],
  start: Int? = none,
  end: Int? = none,
) -> Wire {
  Wire { ..wire(from, to, points), start_arrowhead: start, end_arrowhead: end }
}

pub fn drawing(boxes: [Box], wires: [Wire] = []) -> Diagram { Diagram { boxes, wires, clearances } }

// One square at the origin, and another at this corner.
pub fn beside(x: Int, y: Int) -> Diagram { drawing([square(0, 0), square(x, y)]) }
