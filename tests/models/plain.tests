// A plain version of the package, which lists a link for every pair of parts and then pushes parts
// along until they all hold. It says what's a real link, and when there really is no room.

import squeeze {
  Axis, Box, Container, Diagram, Line, Link, Padding, Part, Point, Reason, Rect, Side,
}
import ./faults { collide }
import ./parts {
  Stroke, arrowhead_room, clearance, least_size, may_be_close, miss, padding, strokes, wire_padding,
}

// Returns every link that a diagram which came in as `before` calls for on this axis, apart from
// those for centers.
fn links(before: Diagram, diagram: Diagram, axis: Axis, keeps_tight_spots: Bool) -> List<Link> {
  (was, all) = (strokes(before, axis), strokes(diagram, axis))
  (was_across, across) = (strokes(before, axis.other()), positions(diagram, axis.other()))
  var found = List<Link>()
  for i, a in all {
    for j, b in all {
      if a.part == b.part { continue }
      came_in = was[j].at - was[i].at
      if clearance(diagram, a, b) is some(room) {
        is_allowed = if may_be_close(was[i], was[j]) {
          may_be_close(a, b)
        } else {
          keeps_tight_spots
        }

        is_within_corner = may_be_close(a, b) and b.at - a.at < room
        if 0 < came_in < room
            and is_allowed
            and keeps_corners(before, was_across, across, a.part, b.part) {
          found.push(Link { from: a.part, to: b.part, least: came_in, reason: :clearance })
        } else if came_in > 0 or not is_within_corner {
          least = if is_within_corner { min(came_in, room) } else { room }
          found.push(Link { from: a.part, to: b.part, least, reason: :clearance })
        }
      }

      for (least, reason) in needs(diagram, a, b, came_in, keeps_tight_spots) {
        found.push(Link { from: a.part, to: b.part, least, reason })
      }
    }
  }

  found
}

// Whether the parts at the ends of these two still have the room that their corners came in with.
// `was` and `now` are for the other axis.
fn keeps_corners(before: Diagram, was: [Stroke], now: Map<Part, Int>, a: Part, b: Part) -> Bool {
  for one in was.filter(stroke => joins(before, stroke.part, a)) {
    for other in was.filter(stroke => joins(before, stroke.part, b)) {
      for (low, high) in [(one, other), (other, one)] {
        room = clearance(before, low, high) else continue
        if now[high.part] - now[low.part] < min(room, high.at - low.at) { return false }
      }
    }
  }

  true
}

// Whether a part is at one end of another, which is on the other axis.
fn joins(diagram: Diagram, a: Part, b: Part) -> Bool {
  match (a, b) {
    (:side(box, _), :side(other, _)) => box == other
    (:segment(wire, n), :segment(other, m)) => wire == other and (n - m).abs() == 1
    (:segment(wire, n), :end(other, end)) | (:end(other, end), :segment(wire, n)) => wire == other
      and n == if end == :from { 0 } else { diagram.wires[wire].points.size - 2 }
    else => false
  }
}

fn needs(
  diagram: Diagram,
  a: Stroke,
  b: Stroke,
  came_in: Int,
  keeps_tight_spots: Bool,
) -> List<(Int, Reason)> {
  distance = b.at - a.at
  var found = List<(Int, Reason)>()
  if padding(diagram, a, b) is some(room) { found.push((room, :padding)) }
  if least_size(diagram, a, b) is some(room) { found.push((room, :size)) }
  if keeps_tight_spots {
    found = found.map(((room, reason)) => (min(room, came_in), reason))
  }

  if both_paddings(diagram, a, b) is some(room) { found.push((min(room, came_in), :padding)) }
  if arrowhead_room(diagram, a, b) is some(room) { found.push((min(room, distance), :arrowhead)) }

  // The rest are between parts that move as one.
  match (a.part, b.part) {
    (:side(box, side), :side(other, other_side)) => {
      if box == other and diagram.boxes[box].container is none { found.push((distance, :size)) }
      if are_aligned(diagram, box, side, other, other_side) { found.push((distance, :alignment)) }
    }
    (:side(box, _), _) => if is_held(b, box, distance) { found.push((distance, :attachment)) }
    (_, :side(box, _)) => if is_held(a, box, distance) { found.push((distance, :attachment)) }
    else => if distance == 0 and miss(a, b) <= 0 { found.push((0, :junction)) }
  }

  found
}

fn both_paddings(diagram: Diagram, a: Stroke, b: Stroke) -> Int? {
  :side(box, _) = a.part else return none
  if least_size(diagram, a, b) is none { return none }
  all = try diagram.boxes[box].container?.padding
  if a.axis == :x { all.left + all.right } else { all.top + all.bottom }
}

// Whether a part of a wire has to stay at this distance from a side of the box.
fn is_held(wire: Stroke, box: Int, distance: Int) -> Bool {
  wire.fixed_to.has(box) or (wire.part is :end(_, _) and wire.ends_on.has(box) and distance == 0)
}

fn are_aligned(diagram: Diagram, box: Int, side: Side, other: Int, other_side: Side) -> Bool {
  side == other_side and diagram.alignments.any(alignment => {
    side.name == alignment.line.name and alignment.boxes.has(box) and alignment.boxes.has(other)
  })
}

fn center_alignments(diagram: Diagram, axis: Axis) -> List<List<Int>> {
  center: Line = if axis == :x { :center } else { :middle }
  diagram.alignments.filter(all => all.line == center and all.boxes.size > 1).map(all => all.boxes)
}

// Returns the containers that are aligned by their centers.
pub fn centered(diagram: Diagram, axis: Axis) -> List<Int> {
  named = Set.of(center_alignments(diagram, axis).join([]))
  named.keys().filter(box => diagram.boxes[box].container is not none)
}

// Returns the links that keep centers in line. A box that's listed n times in `resized` has each of
// its two sides n steps further from its center than it is now.
pub fn center_links(
  diagram: Diagram,
  axis: Axis,
  resized: [Int] = [],
  step: Int = 1,
) -> List<Link> {
  (low, high) = if axis == :x { (Side.left, Side.right) } else { (Side.top, Side.bottom) }
  var found = List<Link>()
  for boxes in center_alignments(diagram, axis) {
    var sides = List<(Part, Int)>()
    for box in boxes {
      (rect, growth) = (diagram.boxes[box].rect, step * resized.count(other => other == box))
      sides.push((:side(box, low), rect.low(axis) - growth))
      sides.push((:side(box, high), rect.high(axis) + growth))
    }

    for (from, start) in sides {
      for (to, end) in sides {
        if from != to {
          found.push(Link { from, to, least: end - start, reason: :alignment })
        }
      }
    }
  }

  found
}

// Returns the links that keep parts in the order that they face each other in now.
fn orders(diagram: Diagram, axis: Axis) -> List<Link> {
  all = strokes(diagram, axis)
  var found = List<Link>()
  for a in all {
    for b in all {
      if clearance(diagram, a, b) is some(least) and not may_be_close(a, b) {
        found.push(Link { from: a.part, to: b.part, least, reason: :order })
      }
    }
  }

  found
}

// Returns the links that keep wires out of the padding, or no deeper in it than they are now.
fn wire_paddings(diagram: Diagram, axis: Axis) -> List<Link> {
  all = strokes(diagram, axis)
  var found = List<Link>()
  for a in all {
    for b in all {
      room = wire_padding(diagram, a, b) else continue
      found.push(Link { from: a.part, to: b.part, least: min(room, b.at - a.at), reason: :padding })
    }
  }

  found
}

// Returns links for all the room that arrowheads need, whether they have it or not.
pub fn arrowhead_links(diagram: Diagram, axis: Axis) -> List<Link> {
  all = strokes(diagram, axis)
  var found = List<Link>()
  for a in all {
    for b in all {
      least = arrowhead_room(diagram, a, b) else continue
      found.push(Link { from: a.part, to: b.part, least, reason: :arrowhead })
    }
  }

  found
}

// Whether any arrowhead on this axis lacks room.
pub fn has_short_segment(diagram: Diagram, axis: Axis) -> Bool {
  at = positions(diagram, axis)
  arrowhead_links(diagram, axis).any(link => eased(link, at) != link)
}

// Returns the links for a diagram that started the call as `before`, apart from those for centers.
// None asks for more than `before` calls for, whatever has been widened since.
pub fn links_since(
  before: Diagram,
  diagram: Diagram,
  axis: Axis,
  keeps_tight_spots: Bool = false,
) -> List<Link> {
  was = positions(before, axis)
  links(before, diagram, axis, keeps_tight_spots)
    + orders(before, axis).map(link => if keeps_tight_spots { eased(link, was) } else { link })
    + wire_paddings(before, axis)
}

pub fn positions(diagram: Diagram, axis: Axis) -> Map<Part, Int> {
  Map.of(strokes(diagram, axis), stroke => (stroke.part, stroke.at))
}

// Returns the link, asking for no more than it has.
pub fn eased(link: Link, at: Map<Part, Int>) -> Link {
  Link { ..link, least: min(link.least, at[link.to] - at[link.from]) }
}

// `looped` has the indexes of links that go round a loop which gains.
type Push = settled(Map<Part, Int>) | looped(List<Int>)

// Bellman and Ford's method.
fn push(start: Map<Part, Int>, wanted: [Link]) -> Push {
  parts = start.keys()
  index = Map.of_pairs(List.filled_by(parts.size, at => (parts[at], at)))
  gaps = wanted.map(link => (index[link.from], index[link.to], link.least))
  var at = start.values(), pushed_by = List.filled(parts.size, 0), last = 0
  for _ in 0..=parts.size {
    before = copy at
    for gap, (from, to, least) in gaps {
      if at[to] >= at[from] + least { continue }
      at[to] = at[from] + least
      pushed_by[to] = gap
      last = gap
    }

    if at == before {
      return :settled(Map.of(parts, part => (part, at[index[part]])))
    }
  }

  var trail = List<Int>()
  loop {
    if trail.find(last) is some(first) { return :looped(trail[first..]) }
    trail.push(last)
    last = pushed_by[gaps[last].0]
  }
}

// Returns none if it never settles.
pub fn pushed(start: Map<Part, Int>, wanted: [Link]) -> Map<Part, Int>? {
  if push(start, wanted) is :settled(at) { at } else { none }
}

// Puts the same parts as near to 0 as these links allow, or returns none if they can't all hold.
pub fn packed(at: Map<Part, Int>, wanted: [Link]) -> Map<Part, Int>? {
  pushed(Map.of(at.keys(), part => (part, 0)), wanted)
}

// Returns how small these links let the drawing be, or none if they can't all hold.
pub fn least_extent(at: Map<Part, Int>, wanted: [Link]) -> Int? {
  (try packed(at, wanted)).values().max()
}

// No sketch needs this many steps of growth, unless its containers chase each other forever.
const most_steps = 400

// Returns a placement for each least way of growing the centered containers that makes room. It
// grows them a step at a time, and tries every one that would ease the loop that's in the way.
pub fn grown(diagram: Diagram, axis: Axis, wanted: [Link]) -> List<Map<Part, Int>> {
  start = positions(diagram, axis)
  var found = List<(List<Int>, Map<Part, Int>)>(), tries: List<List<Int>> = [[]]
  for _ in 0..most_steps {
    var next = Set<List<Int>>()
    for steps in tries {
      if found.any(((fewer, _)) => is_within(fewer, steps)) { continue }
      centers = center_links(diagram, axis, steps)
      match push(start, centers + wanted) {
        :settled(at) => found.push((steps, at))
        :looped(indexes) => for box in centered(diagram, axis) {
          more = (steps + [box]).sorted()
          wider = center_links(diagram, axis, more)
          change =
            indexes.filter(at => at < centers.size).sum(at => wider[at].least - centers[at].least)
          if change < 0 { next.add(more) }
        }
      }
    }

    tries = next.keys()
  }

  found.map(((_, at)) => at)
}

fn is_within(fewer: [Int], steps: [Int]) -> Bool {
  fewer.all(box => fewer.count(other => other == box) <= steps.count(other => other == box))
}

// When there's no room, this has all the links of the axis that's stuck.
pub type Outcome = widened(Diagram) | stuck(List<Link>)

// Widens the links that are chosen, on x and then on y, and lets none of the others get tighter.
// There's more than one outcome if there's a choice of which centered container to grow.
pub fn widen(before: Diagram, is_chosen: fn(Link) -> Bool) -> List<Outcome> {
  var outcomes = List<Outcome>(), diagrams: List<Diagram> = [before]
  for axis in Axis.all {
    var next = List<Diagram>()
    for diagram in diagrams {
      start = positions(diagram, axis)
      wanted = links_since(before, diagram, axis).map(link => {
        if is_chosen(link) { link } else { eased(link, start) }
      })

      ways = grown(diagram, axis, wanted)
      if ways.is_empty() { outcomes.push(:stuck(wanted + center_links(diagram, axis))) }
      for at in ways { next.push(placed(diagram, axis, at)) }
    }

    diagrams = next
  }

  outcomes + diagrams.map(diagram => Outcome.widened(diagram))
}

pub fn placed(diagram: Diagram, axis: Axis, at: Map<Part, Int>) -> Diagram {
  var moved = copy diagram
  for index, box in diagram.boxes {
    moved.boxes[index].rect = if axis == :x {
      Rect { ..box.rect, left: at[:side(index, :left)], right: at[:side(index, :right)] }
    } else {
      Rect { ..box.rect, top: at[:side(index, :top)], bottom: at[:side(index, :bottom)] }
    }
  }

  for index, wire in diagram.wires {
    last = wire.points.size - 1
    for n, point in wire.points {
      // Just one of the two parts that meet at a point slides along this axis.
      behind: Part = if n == 0 { :end(index, :from) } else { :segment(index, n - 1) }
      ahead: Part = if n == last { :end(index, :to) } else { :segment(index, n) }
      position = at.get(behind) else at[ahead]
      moved.wires[index].points[n] = if axis == :x {
        Point(position, point.y)
      } else {
        Point(point.x, position)
      }
    }
  }

  moved
}

// Whether a link is one of these, and is only put down to order if nothing else calls for as much.
pub fn is_real(link: Link, wanted: [Link]) -> Bool {
  wanted.has(link)
    and (link.reason != :order or not wanted.any(other => {
      other.reason != :order
        and (other.from, other.to) == (link.from, link.to)
        and other.least >= link.least
    }))
}

// Does what `open_room` does. The room starts as a container that's only a point.
pub fn widen_room(before: Diagram, at: Point, width: Int, height: Int) -> List<Outcome> {
  container = Container { padding: Padding.all(1), min_width: width, min_height: height }
  seeded = Diagram {
    ..before,
    boxes: before.boxes + [Box { rect: Rect.between(at, at), container }],
  }

  widen(seeded, link => names_box(link, before.boxes.size))
}

pub fn names_box(link: Link, index: Int) -> Bool {
  [link.from, link.to].any(part => part is :side(box, _) and box == index)
}

pub fn is_occupied(diagram: Diagram, at: Point) -> Bool {
  diagram.boxes.any(box => collide(box, Box.solid(Rect.between(at, at))))
    or strokes(diagram, :x).any(line => line.at == at.x and line.start <= at.y <= line.end)
    or strokes(diagram, :y).any(line => line.at == at.y and line.start <= at.x <= line.end)
}
