// The parts of a diagram, and how far apart NOTES.md says that each two of them have to be. This
// calls none of the package's logic, so that it doesn't share its mistakes.

import squeeze { Axis, Diagram, Part, Point, Rect, Side }

// A part that's at one position on an axis, and reaches from `start` to `end` on the other.
pub data Stroke {
  part: Part,
  axis: Axis,
  at: Int,
  start: Int,
  end: Int,
  // The boxes that this part of a wire ends on, and those of them that it can't slide along.
  ends_on: List<Int> = [],
  fixed_to: List<Int> = [],
  // For a wire's end, this is 1 if the wire leaves toward higher positions, and otherwise -1.
  leaves: Int = 0,
}

// Returns the parts that slide along this axis.
pub fn strokes(diagram: Diagram, axis: Axis) -> List<Stroke> {
  var all = List<Stroke>()
  for index, box in diagram.boxes {
    Rect { left, top, right, bottom } = box.rect
    all.push(Stroke { part: :side(index, :left), axis: :x, at: left, start: top, end: bottom })
    all.push(Stroke { part: :side(index, :right), axis: :x, at: right, start: top, end: bottom })
    all.push(Stroke { part: :side(index, :top), axis: :y, at: top, start: left, end: right })
    all.push(Stroke { part: :side(index, :bottom), axis: :y, at: bottom, start: left, end: right })
  }

  is_solid = diagram.boxes.map(box => box.container is none)
  for index, wire in diagram.wires {
    points = wire.points
    last = points.size - 1
    for at in 0..last {
      var ends_on = List<Int>()
      if at == 0 { ends_on.push(wire.from) }
      if at == last - 1 { ends_on.push(wire.to) }
      fixed_to = ends_on.filter(box => is_solid[box] and not wire.ends_slide)
      all.push(Stroke {
        ..segment(:segment(index, at), points[at], points[at + 1]),
        ends_on,
        fixed_to,
      })
    }

    all.push(wire_end(:end(index, :from), points[0], points[1], wire.from, is_solid))
    all.push(wire_end(:end(index, :to), points[last], points[last - 1], wire.to, is_solid))
  }

  all.filter(stroke => stroke.axis == axis)
}

fn segment(part: Part, a: Point, b: Point) -> Stroke {
  expect (a.x == b.x) != (a.y == b.y)
  if a.x == b.x {
    Stroke { part, axis: :x, at: a.x, start: min(a.y, b.y), end: max(a.y, b.y) }
  } else {
    Stroke { part, axis: :y, at: a.y, start: min(a.x, b.x), end: max(a.x, b.x) }
  }
}

fn wire_end(part: Part, end: Point, next: Point, box: Int, is_solid: [Bool]) -> Stroke {
  (axis, at, across) = if end.y == next.y { (Axis.x, end.x, end.y) } else { (Axis.y, end.y, end.x) }
  Stroke {
    part,
    axis,
    at,
    start: across,
    end: across,
    ends_on: [box],
    fixed_to: if is_solid[box] { [box] } else { [] },
    leaves: (next.x - end.x + next.y - end.y).sign(),
  }
}

// How far two parts would miss each other by. It's 0 if just their ends are level.
pub fn miss(a: Stroke, b: Stroke) -> Int { max(a.start, b.start) - min(a.end, b.end) }

// Returns the clearance from `a` up to `b`, if they face each other or are corner to corner.
pub fn clearance(diagram: Diagram, a: Stroke, b: Stroke) -> Int? {
  // A wire's end has its back to the wire.
  if a.at >= b.at or a.leaves > 0 or b.leaves < 0 { return none }

  is_from_inside = a.part is :side(_, :left | :top) or b.part is :side(_, :right | :bottom)
  wanted = match (a.part, b.part) {
    (:side(_, _), :side(_, _)) if is_from_inside => return none
    (:side(_, _), :side(_, _)) => diagram.clearances.box_to_box
    (:side(_, _), _) | (_, :side(_, _)) => diagram.clearances.box_to_wire
    else => diagram.clearances.wire_to_wire
  }

  is_corner_to_corner = not is_from_inside and 0 < miss(a, b) < wanted
  if miss(a, b) <= 0 or is_corner_to_corner { wanted } else { none }
}

// Whether two parts may stay closer than their clearance in a valid drawing.
pub fn may_be_close(a: Stroke, b: Stroke) -> Bool {
  if miss(a, b) > 0 or a.fixed_to.any(box => b.fixed_to.has(box)) { return true }
  miss(a, b) == 0 and match (a.part, b.part) {
    (:segment(wire, n), :segment(other, m)) => wire == other and (n == m + 2 or m == n + 2)
    (:side(box, _), _) => b.ends_on.has(box)
    (_, :side(box, _)) => a.ends_on.has(box)
    else => false
  }
}

// Returns the padding between two sides, if they look the same way and one is around the other.
pub fn padding(diagram: Diagram, a: Stroke, b: Stroke) -> Int? {
  (:side(first, side), :side(second, other_side)) = (a.part, b.part) else return none
  (outer, inner) = if side is :left | :top { (first, second) } else { (second, first) }
  if side != other_side or not is_inside(diagram.boxes[inner].rect, diagram.boxes[outer].rect) {
    return none
  }

  padding_at(diagram, outer, side)
}

fn padding_at(diagram: Diagram, box: Int, side: Side) -> Int? {
  all = try diagram.boxes[box].container?.padding
  match side {
    :left => all.left
    :top => all.top
    :right => all.right
    :bottom => all.bottom
  }
}

// Returns the padding between a container's wall and a segment that runs inside that container.
pub fn wire_padding(diagram: Diagram, a: Stroke, b: Stroke) -> Int? {
  (box, side, line) = match (a.part, b.part) {
    (:side(box, side), :segment(_, _)) if side is :left | :top => (box, side, b)
    (:segment(_, _), :side(box, side)) if side is :right | :bottom => (box, side, a)
    else => return none
  }

  rect = diagram.boxes[box].rect
  is_between_walls = rect.low(line.axis) < line.at < rect.high(line.axis)
  if is_between_walls and miss(a, b) < 0 { padding_at(diagram, box, side) } else { none }
}

// Returns the least size of a container, if these are its two sides in order.
pub fn least_size(diagram: Diagram, a: Stroke, b: Stroke) -> Int? {
  (:side(box, :left | :top), :side(other, :right | :bottom)) = (a.part, b.part) else return none
  if box != other { return none }
  container = try diagram.boxes[box].container
  if a.axis == :x { container.min_width } else { container.min_height }
}

// Returns the room that arrowheads need from `a` up to `b`, if a wire's first segment or its last
// reaches between them.
pub fn arrowhead_room(diagram: Diagram, a: Stroke, b: Stroke) -> Int? {
  if a.at >= b.at { return none }
  for (tip, other) in [(a.part, b.part), (b.part, a.part)] {
    :end(index, end) = tip else continue
    wire = diagram.wires[index]
    (at_start, at_end) = (wire.start_arrowhead, wire.end_arrowhead)
    if wire.points.size == 2 and end == :from and other == :end(index, :to) {
      return if at_start is some(first) and at_end is some(second) {
        first + second
      } else {
        at_start else at_end
      }
    }

    if end == :from and other == :segment(index, 1) { return at_start }
    if end == :to and other == :segment(index, wire.points.size - 3) { return at_end }
  }

  none
}

pub fn is_inside(inner: Rect, outer: Rect) -> Bool {
  outer.left < inner.left
    and inner.right < outer.right
    and outer.top < inner.top
    and inner.bottom < outer.bottom
}
