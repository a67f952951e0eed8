// A plain version of the package, which lists a link for every pair of parts and then pushes parts
// along until they all hold. It says what's a real link, and when there really is no room.

import squeeze {
  Axis, Box, Container, Diagram, Line, Link, NoRoom, Padding, Part, Point, Reason, Rect, Side,
  open_room,
}
import ./faults { collide }
import ./parts { Stroke, clearance, least_size, may_be_close, miss, padding, strokes, wire_padding }

// Returns every link that the diagram calls for on this axis.
pub fn links(diagram: Diagram, axis: Axis) -> List<Link> {
  all = strokes(diagram, axis)
  var found = List<Link>()
  for a in all {
    for b in all {
      if a.part == b.part { continue }
      for (least, reason) in needs(diagram, a, b) {
        found.push(Link { from: a.part, to: b.part, least, reason })
      }
    }
  }

  found
}

fn needs(diagram: Diagram, a: Stroke, b: Stroke) -> List<(Int, Reason)> {
  distance = b.at - a.at
  var found = List<(Int, Reason)>()
  if clearance(diagram, a, b) is some(room) {
    found.push((if may_be_close(a, b) { min(room, distance) } else { room }, :clearance))
  }

  if padding(diagram, a, b) is some(room) { found.push((room, :padding)) }
  if least_size(diagram, a, b) is some(room) { found.push((room, :size)) }
  if both_paddings(diagram, a, b) is some(room) { found.push((min(room, distance), :padding)) }

  // The rest are between parts that move as one.
  match (a.part, b.part) {
    (:side(box, side), :side(other, other_side)) => {
      if box == other and diagram.boxes[box].container is none { found.push((distance, :size)) }
      if are_aligned(diagram, box, side, other, other_side) { found.push((distance, :alignment)) }
    }
    (:side(box, _), _) => if is_held(b, box, distance) { found.push((distance, :attachment)) }
    (_, :side(box, _)) => if is_held(a, box, distance) { found.push((distance, :attachment)) }
    else => if distance == 0 and miss(a, b) <= 0 { found.push((0, :junction)) }
  }

  found
}

fn both_paddings(diagram: Diagram, a: Stroke, b: Stroke) -> Int? {
  :side(box, _) = a.part else return none
  if least_size(diagram, a, b) is none { return none }
  all = try diagram.boxes[box].container?.padding
  if a.axis == :x { all.left + all.right } else { all.top + all.bottom }
}

// Whether a part of a wire has to stay at this distance from a side of the box.
fn is_held(wire: Stroke, box: Int, distance: Int) -> Bool {
  wire.fixed_to.has(box) or (wire.part is :end(_, _) and wire.ends_on.has(box) and distance == 0)
}

fn are_aligned(diagram: Diagram, box: Int, side: Side, other: Int, other_side: Side) -> Bool {
  center: Line = if side is :left | :right { :center } else { :middle }
  diagram.alignments.any(alignment => {
    names_both =
      alignment.boxes.size > 1 and alignment.boxes.has(box) and alignment.boxes.has(other)
    names_both
      and (alignment.line == center or (side == other_side and side.name == alignment.line.name))
  })
}

// Returns the links that keep parts in the order that they face each other in now.
fn orders(diagram: Diagram, axis: Axis) -> List<Link> {
  all = strokes(diagram, axis)
  var found = List<Link>()
  for a in all {
    for b in all {
      if clearance(diagram, a, b) is some(least) and not may_be_close(a, b) {
        found.push(Link { from: a.part, to: b.part, least, reason: :order })
      }
    }
  }

  found
}

// Returns the links that keep wires out of the padding, or no deeper in it than they are now.
pub fn wire_paddings(diagram: Diagram, axis: Axis) -> List<Link> {
  all = strokes(diagram, axis)
  var found = List<Link>()
  for a in all {
    for b in all {
      room = wire_padding(diagram, a, b) else continue
      found.push(Link { from: a.part, to: b.part, least: min(room, b.at - a.at), reason: :padding })
    }
  }

  found
}

// Returns every link that holds for a diagram which started the call as `before`.
pub fn links_since(before: Diagram, diagram: Diagram, axis: Axis) -> List<Link> {
  links(diagram, axis) + orders(before, axis) + wire_paddings(before, axis)
}

pub fn positions(diagram: Diagram, axis: Axis) -> Map<Part, Int> {
  Map.of(strokes(diagram, axis), stroke => (stroke.part, stroke.at))
}

// Returns the link, asking for no more than it has.
pub fn eased(link: Link, at: Map<Part, Int>) -> Link {
  Link { ..link, least: min(link.least, at[link.to] - at[link.from]) }
}

// Bellman and Ford's method. Returns none if it never settles.
pub fn pushed(start: Map<Part, Int>, wanted: [Link]) -> Map<Part, Int>? {
  parts = start.keys()
  index = Map.of_pairs(List.filled_by(parts.size, at => (parts[at], at)))
  gaps = wanted.map(link => (index[link.from], index[link.to], link.least))
  var at = start.values()
  for _ in 0..=parts.size {
    before = copy at
    for (from, to, least) in gaps { at[to] = max(at[to], at[from] + least) }
    if at == before { return Map.of(parts, part => (part, at[index[part]])) }
  }

  none
}

// When there's no room, this has all the links of the axis that's stuck.
pub type Outcome = widened(Diagram) | stuck(List<Link>)

// Widens the links that are chosen, on x and then on y, and lets none of the others get tighter.
pub fn widen(before: Diagram, is_chosen: fn(Link) -> Bool) -> Outcome {
  var diagram = copy before
  for axis in Axis.all {
    start = positions(diagram, axis)
    wanted = links_since(before, diagram, axis)
      .map(link => if is_chosen(link) { link } else { eased(link, start) })

    diagram = placed(diagram, axis, pushed(start, wanted) else return :stuck(wanted))
  }

  :widened(diagram)
}

pub fn placed(diagram: Diagram, axis: Axis, at: Map<Part, Int>) -> Diagram {
  var moved = copy diagram
  for index, box in diagram.boxes {
    moved.boxes[index].rect = if axis == :x {
      Rect { ..box.rect, left: at[:side(index, :left)], right: at[:side(index, :right)] }
    } else {
      Rect { ..box.rect, top: at[:side(index, :top)], bottom: at[:side(index, :bottom)] }
    }
  }

  for index, wire in diagram.wires {
    last = wire.points.size - 1
    for n, point in wire.points {
      // Just one of the two parts that meet at a point slides along this axis.
      behind: Part = if n == 0 { :end(index, :from) } else { :segment(index, n - 1) }
      ahead: Part = if n == last { :end(index, :to) } else { :segment(index, n) }
      position = at.get(behind) else at[ahead]
      moved.wires[index].points[n] = if axis == :x {
        Point(position, point.y)
      } else {
        Point(point.x, position)
      }
    }
  }

  moved
}

// A conflict is only real if the diagram calls for its links, and they go round a loop that gains.
pub fn expect_real_conflict(conflict: [Link], outcome: Outcome) {
  :stuck(wanted) = outcome else panic("there was room, but it said: {conflict}")
  expect conflict.sum(link => link.least) > 0
  for at, link in conflict {
    expect wanted.has(link) and link.to == conflict[(at + 1) % conflict.size].from
  }
}

// Calls `open_room`, and holds its answer or its refusal to the plain version's.
pub fn expect_room(before: Diagram, at: Point, width: Int, height: Int) -> Diagram? {
  if is_occupied(before, at) {
    expect open_room(before, at, width, height) fails :occupied
    return none
  }

  // In the plain version, the room starts as a container that's only a point.
  container = Container { padding: Padding.all(1), min_width: width, min_height: height }
  seeded = Diagram {
    ..before,
    boxes: before.boxes + [Box { rect: Rect.between(at, at), container }],
  }

  expected = widen(seeded, link => names_box(link, before.boxes.size))
  opened = open_room(before, at, width, height) catch NoRoom.conflict(links) {
    expect_real_conflict(links, expected)
    return none
  }

  :widened(same) = expected else panic("there was no room")
  expect opened.boxes.map(box => box.rect) == same.boxes.map(box => box.rect)
  expect opened.wires == same.wires

  opened
}

pub fn names_box(link: Link, index: Int) -> Bool {
  [link.from, link.to].any(part => part is :side(box, _) and box == index)
}

fn is_occupied(diagram: Diagram, at: Point) -> Bool {
  diagram.boxes.any(box => collide(box, Box.solid(Rect.between(at, at))))
    or strokes(diagram, :x).any(line => line.at == at.x and line.start <= at.y <= line.end)
    or strokes(diagram, :y).any(line => line.at == at.y and line.start <= at.x <= line.end)
}
