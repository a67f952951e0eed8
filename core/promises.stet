// What a diagram that's returned has to have in common with the one that came in. These are the
// terms for the claims that audit.stet checks on every call. They use none of the solver's logic.
//
// `before` is the diagram that came in, with just its wires' ends and bends.

import ./diagram { Diagram, Line, Padding }
import ./geometry { Axis, Point, Rect }
import ./layout { End, Part }
import ./places { last_stretch, moved, moved_box, parts, place, sides }
import ./rules { Link }
import ./suspects { Move, Moved }

// What becomes of the gaps that were too small.
pub type TightSpots = widened | kept

fn TightSpots.least(self, wanted: Int, was: Int) -> Int {
  if self == :widened { wanted } else { min(wanted, was) }
}

pub spec fn keeps_promises(before: Diagram, after: Diagram, spots: TightSpots) -> Bool {
  keeps_routes(before, after)
    and keeps_crossings(before, after)
    and keeps_distances(before, after, spots)
    and keeps_containers(before, after, spots)
    and keeps_wires_off_padding(before, after)
    and keeps_alignments(before, after)
    and keeps_arrowheads(before, after)
    and if spots == :widened { is_valid(after) }
}

// Whether it has no tight spots, so that widening them could leave it as it is.
pub spec fn is_valid(diagram: Diagram) -> Bool {
  keeps_distances(diagram, diagram, :widened) and keeps_containers(diagram, diagram, :widened)
}

// Whether each wire takes the same turns, between the same sides of the same boxes.
pub fn keeps_routes(before: Diagram, after: Diagram) -> Bool {
  if after.wires.size != before.wires.size { return false }
  for index, wire in before.wires {
    was = wire.points
    now = after.wires[index].points
    if now.size != was.size { return false }
    for at in 1..was.size {
      if heading(now[at - 1], now[at]) != heading(was[at - 1], was[at]) { return false }
    }

    for (box, at) in [(wire.from, 0), (wire.to, was.size - 1)] {
      old_box = before.boxes[box]
      old_offsets = offsets(was[at], old_box.rect)
      new_offsets = offsets(now[at], after.boxes[box].rect)
      may_slide = wire.ends_slide or old_box.is_container()
      if signs(new_offsets) != signs(old_offsets) { return false }
      if new_offsets != old_offsets and not may_slide { return false }
    }
  }

  true
}

fn heading(from: Point, to: Point) -> (Int, Int) {
  ((to.x - from.x).sign(), (to.y - from.y).sign())
}

fn offsets(point: Point, rect: Rect) -> [Int; 4] { overlaps(rect, Rect.between(point, point)) }

// How far `b` reaches past each side of `a`, toward the opposite one. They meet if none is
// negative.
fn overlaps(a: Rect, b: Rect) -> [Int; 4] {
  [b.right - a.left, a.right - b.left, b.bottom - a.top, a.bottom - b.top]
}

fn signs(numbers: [Int; 4]) -> [Int; 4] {
  [numbers[0].sign(), numbers[1].sign(), numbers[2].sign(), numbers[3].sign()]
}

// Whether parts that crossed or touched still do, in the same way, and no others do.
pub spec fn keeps_crossings(before: Diagram, after: Diagram) -> Bool {
  every a: Part {
    every b: Part {
      every a_axis: Axis {
        every b_axis: Axis {
          if moved(before, after, a_axis, a) is some(first)
              and moved(before, after, b_axis, b) is some(second) {
            keeps_contact(first.move, second.move)
          }
        }
      }
    }
  }
}

pub fn keeps_contact(a: Move, b: Move) -> Bool {
  (not a.was.meets(b.was) and not a.now.meets(b.now))
    or signs(overlaps(a.now, b.now)) == signs(overlaps(a.was, b.was))
}

// Whether every two parts that faced each other keep their order and their clearance, and no two
// have been brought within their clearance.
pub spec fn keeps_distances(before: Diagram, after: Diagram, spots: TightSpots) -> Bool {
  every axis: Axis {
    every a: Part {
      every b: Part {
        if moved(before, after, axis, a) is some(low)
            and moved(before, after, axis, b) is some(high) {
          keeps_distance(before, spots, axis, low, high)
        }
      }
    }
  }
}

pub fn keeps_distance(
  before: Diagram,
  spots: TightSpots,
  axis: Axis,
  low: Moved<Part>,
  high: Moved<Part>,
) -> Bool {
  claim never panics

  was = high.move.was.low(axis) - low.move.was.low(axis)
  now = high.move.now.low(axis) - low.move.now.low(axis)
  old_miss = miss(low.move.was, high.move.was, axis)
  faced = was > 0 and old_miss <= 0
  wanted = clearance(before, low.what, high.what) else return not faced or now > 0

  if faced {
    is_let_off = may_be_close(before, low.what, high.what, old_miss == 0)
    return now >= if is_let_off { min(wanted, was) } else { spots.least(wanted, was) }
  }

  // The inside of a wall has no corners to keep clear of.
  reach = if is_from_inside(low.what, high.what) { 0 } else { wanted - 1 }
  new_miss = miss(low.move.now, high.move.now, axis)
  if now <= 0 or new_miss > reach { return true }

  is_let_off = new_miss > 0 or may_be_close(before, low.what, high.what, new_miss == 0)
  now >= if is_let_off { min(wanted, was) } else { wanted }
}

// How far two parts would miss each other by if they slid. It's 0 if just their ends are level.
fn miss(a: Rect, b: Rect, axis: Axis) -> Int {
  across = axis.other()
  max(a.low(across), b.low(across)) - min(a.high(across), b.high(across))
}

// Returns none for two parts that only have to keep their order.
fn clearance(diagram: Diagram, low: Part, high: Part) -> Int? {
  // A wire's end only faces what's behind it.
  if leaves(diagram, low) > 0 or leaves(diagram, high) < 0 { return none }

  match (low, high) {
    (:side(_, _), :side(_, _)) if is_from_inside(low, high) => none
    (:side(_, _), :side(_, _)) => diagram.clearances.box_to_box
    (:side(_, _), _) | (_, :side(_, _)) => diagram.clearances.box_to_wire
    else => diagram.clearances.wire_to_wire
  }
}

fn is_from_inside(low: Part, high: Part) -> Bool {
  low is :side(_, :left | :top) or high is :side(_, :right | :bottom)
}

// For a wire's end, this is positive if the wire leaves it toward higher positions. Otherwise
// it's 0.
fn leaves(diagram: Diagram, part: Part) -> Int {
  :end(wire, end) = part else return 0
  (tip, next) = last_stretch(diagram, wire, end) else return 0
  next.x - tip.x + next.y - tip.y
}

// Whether these are two wires that are fixed to one box, the halves of a jog, or a wire's end and
// the corner of its box.
fn may_be_close(diagram: Diagram, a: Part, b: Part, are_ends_level: Bool) -> Bool {
  match (a, b) {
    (:side(box, _), wire) | (wire, :side(box, _)) => are_ends_level and ends_on(diagram, wire, box)
    (:segment(wire, n), :segment(other, m))
      if are_ends_level and wire == other and (i128(n) - m).abs() == 2 => true
    (:segment(index, _) | :end(index, _), _) => diagram.wires.get(index) is some(wire)
      and [wire.from, wire.to].any(
        box => is_fixed_to(diagram, a, box) and is_fixed_to(diagram, b, box)
      )
  }
}

fn ends_on(diagram: Diagram, part: Part, box: Int) -> Bool {
  (:segment(index, _) | :end(index, _)) = part else return false
  wire = diagram.wires.get(index) else return false
  is_first = part is :end(_, :from) | :segment(_, 0)
  is_last = part is :end(_, :to) or part == :segment(index, wire.points.size - 2)
  (is_first and wire.from == box) or (is_last and wire.to == box)
}

fn is_fixed_to(diagram: Diagram, part: Part, box: Int) -> Bool {
  slides = part is :segment(index, _) and diagram.wires.get(index)?.ends_slide == true
  is_solid = diagram.boxes.get(box) is some(target) and target.container is none
  ends_on(diagram, part, box) and is_solid and not slides
}

// Whether each box is inside the same containers as before, and clear of the other boxes, and each
// container has its padding and its least size.
pub spec fn keeps_containers(before: Diagram, after: Diagram, spots: TightSpots) -> Bool {
  every a: Int {
    every b: Int {
      if moved_box(before, after, a) is some(outer) and moved_box(before, after, b) is some(inner) {
        keeps_nesting(before, spots, outer, inner)
      }
    }
  }
}

pub fn keeps_nesting(
  before: Diagram,
  spots: TightSpots,
  outer: Moved<Int>,
  inner: Moved<Int>,
) -> Bool {
  Move { was, now } = outer.move
  if now.meets(inner.move.now) != was.meets(inner.move.was) { return false }
  is_inside = was.encloses(inner.move.was)
  if now.encloses(inner.move.now) != is_inside { return false }

  container = before.boxes.get(outer.what)?.container else return true
  if inner.what == outer.what {
    return now.width() >= spots.least(container.min_width, was.width())
      and now.height() >= spots.least(container.min_height, was.height())
  }

  not is_inside or keeps_padding(container.padding, spots, outer.move, inner.move)
}

fn keeps_padding(padding: Padding, spots: TightSpots, outer: Move, inner: Move) -> Bool {
  inner.now.left - outer.now.left >= spots.least(padding.left, inner.was.left - outer.was.left)
    and inner.now.top - outer.now.top >= spots.least(padding.top, inner.was.top - outer.was.top)
    and outer.now.right - inner.now.right
      >= spots.least(padding.right, outer.was.right - inner.was.right)
    and outer.now.bottom - inner.now.bottom
      >= spots.least(padding.bottom, outer.was.bottom - inner.was.bottom)
}

// Whether no segment that runs inside a container has got into the padding of a wall that's
// parallel to it, or any deeper in.
pub spec fn keeps_wires_off_padding(before: Diagram, after: Diagram) -> Bool {
  every axis: Axis {
    every box: Int {
      every part: Part {
        if moved_box(before, after, box) is some(outer)
            and moved(before, after, axis, part) is some(inner) {
          keeps_off_padding(before, axis, outer, inner)
        }
      }
    }
  }
}

pub fn keeps_off_padding(
  before: Diagram,
  axis: Axis,
  outer: Moved<Int>,
  inner: Moved<Part>,
) -> Bool {
  container = before.boxes.get(outer.what)?.container else return true
  (box, line) = (outer.move, inner.move)
  if inner.what is not :segment(_, _) or not box.was.is_entered_by(line.was) { return true }

  line.now.low(axis) - box.now.low(axis)
      >= min(container.padding.low(axis), line.was.low(axis) - box.was.low(axis))
    and box.now.high(axis) - line.now.high(axis)
      >= min(container.padding.high(axis), box.was.high(axis) - line.was.high(axis))
}

// Whether each alignment's line has moved as far in one of its boxes as in another, and by whole
// units. So a container is resized evenly about its center.
pub fn keeps_alignments(before: Diagram, after: Diagram) -> Bool {
  before.alignments.all(alignment => {
    shifts = alignment.boxes.map(index => {
      doubled(alignment.line, after.boxes[index].rect)
        - doubled(alignment.line, before.boxes[index].rect)
    })

    shifts.size == 1 or shifts.all(shift => shift == shifts[0] and shift % 2 == 0)
  })
}

fn doubled(line: Line, rect: Rect) -> Int {
  match line {
    :left => 2 * rect.left
    :center => rect.left + rect.right
    :right => 2 * rect.right
    :top => 2 * rect.top
    :middle => rect.top + rect.bottom
    :bottom => 2 * rect.bottom
  }
}

// Whether each arrowhead has the room that it needs, or at least as much as it had.
pub fn keeps_arrowheads(before: Diagram, after: Diagram) -> Bool {
  for index, wire in before.wires {
    start: Int = wire.start_arrowhead else 0
    end: Int = wire.end_arrowhead else 0
    for (tip, own) in [(End.from, start), (End.to, end)] {
      needed = if wire.points.size == 2 { start + end } else { own }
      was = stretch_length(before, index, tip) else return false
      now = stretch_length(after, index, tip) else return false
      if now < min(needed, was) { return false }
    }
  }

  true
}

fn stretch_length(diagram: Diagram, wire: Int, end: End) -> Int? {
  (tip, next) = try last_stretch(diagram, wire, end)
  (next.x - tip.x).abs() + (next.y - tip.y).abs()
}

// Whether `after` fits in the rectangle around `before`.
pub fn stays_within(before: Diagram, after: Diagram) -> Bool {
  now = after.bounds() else return true
  before.bounds() is some(was)
    and was.left <= now.left
    and was.top <= now.top
    and now.right <= was.right
    and now.bottom <= was.bottom
}

// Whether `after` is no wider or taller than `before`, wherever it is.
pub fn is_no_larger(before: Diagram, after: Diagram) -> Bool {
  claim if stays_within(before, after) { result }

  now = after.bounds() else return true
  before.bounds() is some(was) and now.width() <= was.width() and now.height() <= was.height()
}

// Whether the box that was added is in just the containers that `at` was in, has nothing in it, and
// has its clearances and their padding.
pub fn has_clear_room(before: Diagram, opened: Diagram, at: Point) -> Bool {
  room = moved_box(opened, opened, before.boxes.size) else return false
  space = room.move.now
  for index, box in before.boxes {
    other = moved_box(opened, opened, index) else return false
    is_around = box.rect.encloses(Rect.between(at, at))
    is_placed = if is_around {
      other.move.now.encloses(space)
    } else {
      not other.move.now.meets(space)
    }

    if not is_placed or not keeps_nesting(opened, :widened, other, room) { return false }
  }

  all = parts(opened)
  for axis in Axis.all {
    walls = sides(room.what).filter_map(side => moved(opened, opened, axis, side))
    for part in all {
      other = moved(opened, opened, axis, part) else continue
      if part is not :side(_, _) and other.move.now.meets(space) { return false }
      for wall in walls {
        if not keeps_distance(opened, :widened, axis, wall, other) { return false }
        if not keeps_distance(opened, :widened, axis, other, wall) { return false }
      }
    }
  }

  true
}

// Whether the links lead from one edge of the drawing to the other, each from where the last one
// ended, with no slack that a link doesn't account for. This doesn't ask whether the drawing really
// calls for them.
pub fn is_tight_chain(diagram: Diagram, axis: Axis, chain: [Link]) -> Bool {
  bounds = diagram.bounds() else return chain.is_empty()
  var position: Int = bounds.low(axis)
  for index, link in chain {
    if index > 0 and link.from != chain[index - 1].to { return false }
    if not is_surplus(chain, index) and not is_at(diagram, link.from, axis, position) {
      return false
    }

    position += link.least
    if not is_surplus(chain, index + 1) and not is_at(diagram, link.to, axis, position) {
      return false
    }
  }

  position == bounds.high(axis)
}

// Whether this link is for the length that an alignment adds to the arrowhead's segment before it.
fn is_surplus(chain: [Link], index: Int) -> Bool {
  link = chain.get(index) else return false
  link.reason == :alignment
    and link.from == link.to
    and link.least > 0
    and index > 0
    and chain[index - 1].reason == :arrowhead
}

fn is_at(diagram: Diagram, part: Part, axis: Axis, position: Int) -> Bool {
  place(diagram, part) is some(found) and found.axis == axis and found.rect.low(axis) == position
}
