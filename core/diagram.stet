// What a caller supplies. Boxes and wires are known by their positions in the diagram's lists.

import ./geometry { Axis, Point, Rect, max_coordinate }
import ./terms { reaches, is_around }

// This is at least 1, since parts that touched would no longer have an order.
pub type Distance = Int where 1 <= it <= max_coordinate

pub data Diagram {
  boxes: List<Box>,
  wires: List<Wire> = [],
  alignments: List<Alignment> = [],
  clearances: Clearances,
}

// A box is inside whichever containers its rectangle lies in. Other boxes are solid.
pub data Box { rect: Rect, container: Container? = none }

// A container is resized to fit what it holds, and wires may cross its walls.
pub data Container { padding: Padding, min_width: Distance = 1, min_height: Distance = 1 }

pub fn Container.min_size(self, axis: Axis) -> Distance {
  if axis == :x { @min_width } else { @min_height }
}

// The room between a container's walls and the boxes inside it. Wires may cross it, but aren't
// moved into it where they run along a wall.
pub data Padding { left: Distance, top: Distance, right: Distance, bottom: Distance }

pub fn Padding.all(size: Distance) -> Padding {
  Padding { left: size, top: size, right: size, bottom: size }
}

pub fn Padding.low(self, axis: Axis) -> Distance {
  if axis == :x { @left } else { @top }
}

pub fn Padding.high(self, axis: Axis) -> Distance {
  if axis == :x { @right } else { @bottom }
}

// The points run from the outline of the box `from` to the outline of the box `to`. An end stays at
// the same spot on its box, unless `ends_slide` lets it move along that side. An end on a container
// always slides.
pub data Wire {
  from: Int,
  to: Int,
  points: List<Point>,
  ends_slide: Bool = false,
  // An arrowhead needs the segment at its end to be this long. With no bends, the two add up.
  start_arrowhead: Distance? = none,
  end_arrowhead: Distance? = none,
}

// Boxes that line up now, and have to stay that way.
pub data Alignment { line: Line, boxes: List<Int> }

pub table Line | axis: Axis {
  left         | :x
  center       | :x
  right        | :x
  top          | :y
  middle       | :y
  bottom       | :y
}

// The least room between parts that face each other. A container's walls count as a box's.
pub data Clearances { box_to_box: Distance, box_to_wire: Distance, wire_to_wire: Distance }

pub fn Box.solid(rect: Rect) -> Box { Box { rect } }

pub fn Box.padded(rect: Rect, padding: Distance) -> Box {
  Box { rect, container: Container { padding: Padding.all(padding) } }
}

pub fn Box.is_container(self) -> Bool { @container is not none }

// Returns the smallest rectangle around every box and wire, or none if there aren't any.
pub fn Diagram.bounds(self) -> Rect? {
  claim (result is none) == @boxes.is_empty()
  claim if result is some(rect) { is_around(rect, self) and reaches(self, rect) }

  var bounds = try @boxes.first()?.rect
  for box in @boxes { bounds = bounds.union(box.rect) }

  for wire in @wires {
    for point in wire.points { bounds = bounds.union(Rect.between(point, point)) }
  }

  bounds
}
