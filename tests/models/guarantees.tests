// The spec's promises, checked the slow way, over every pair of parts. This is written from the
// spec's words and calls none of the package's logic, so that it doesn't share its mistakes.

import squeeze { Alignment, Axis, Diagram, Point, Rect, Wire }
import ./parts {
  Stroke, arrowhead_room, clearance, is_inside, least_size, may_be_close, miss, padding, strokes,
  wire_padding,
}

// Whatever was beside, inside or connected to something still is.
pub fn expect_same_structure(before: Diagram, after: Diagram) {
  expect after.boxes.size == before.boxes.size and after.wires.size == before.wires.size
  expect after.alignments == before.alignments and after.clearances == before.clearances

  for index, box in before.boxes {
    moved = after.boxes[index]
    expect moved.container == box.container
    if box.container is none { expect size(moved.rect) == size(box.rect) }
    for other in 0..before.boxes.size {
      expect is_inside(moved.rect, after.boxes[other].rect)
        == is_inside(box.rect, before.boxes[other].rect)
    }
  }

  for index, wire in before.wires {
    moved = after.wires[index]
    expect moved.from == wire.from and moved.to == wire.to and headings(moved) == headings(wire)
    expect moved.ends_slide == wire.ends_slide
    expect moved.start_arrowhead == wire.start_arrowhead
    expect moved.end_arrowhead == wire.end_arrowhead
    last = wire.points.size - 1
    for (box, point) in [(wire.from, 0), (wire.to, last)] {
      was = offsets(wire.points[point], before.boxes[box].rect)
      now = offsets(moved.points[point], after.boxes[box].rect)
      expect now.map(offset => offset.sign()) == was.map(offset => offset.sign())
      if not wire.ends_slide and before.boxes[box].container is none { expect now == was }
    }
  }

  for alignment in before.alignments {
    expect skews(alignment, after) == skews(alignment, before)
    if alignment.line is not :center | :middle or alignment.boxes.size < 2 { continue }
    axis = alignment.line.axis
    for box in alignment.boxes {
      (was, now) = (before.boxes[box].rect, after.boxes[box].rect)
      expect (now.high(axis) - now.low(axis) - was.high(axis) + was.low(axis)) % 2 == 0
    }
  }

  // Lines that cross or touch still do, in the same way, and no others do.
  old_lines = lines(before)
  new_lines = lines(after)
  for i in 0..old_lines.size {
    for j in 0..i {
      expect contact(new_lines[i], new_lines[j]) == contact(old_lines[i], old_lines[j])
    }
  }
}

// Parts that face each other in `before` have the same order in `after`, and their clearance.
pub fn expect_clearances(before: Diagram, after: Diagram) {
  expect_gaps(before, after, (clearance, _) => clearance)
}

// The same, except that parts that were too close need only be as far apart as they were.
pub fn expect_no_tighter(before: Diagram, after: Diagram) {
  expect_gaps(before, after, (clearance, was) => min(clearance, was))
}

fn expect_gaps(before: Diagram, after: Diagram, least: fn(Int, Int) -> Int) {
  for axis in Axis.all {
    was = strokes(before, axis)
    now = strokes(after, axis)
    for i, a in was {
      for j, b in was {
        if a.at < b.at and miss(a, b) <= 0 {
          expect now[j].at - now[i].at >= least(room_between(before, a, b), b.at - a.at)
        }

        // A wire that's in the padding isn't a tight spot, so it only has to go no deeper.
        if wire_padding(before, a, b) is some(room) {
          expect now[j].at - now[i].at >= min(room, b.at - a.at)
        }

        // Nor is a segment that's too short for its arrowheads.
        if arrowhead_room(before, a, b) is some(room) {
          expect now[j].at - now[i].at >= min(room, b.at - a.at)
        }

        // Parts that end up within their clearance, even corner to corner, weren't brought there.
        // Those that have come face to face have all of it.
        if clearance(after, now[i], now[j]) is some(wanted) {
          is_new = not (a.at < b.at and miss(a, b) <= 0) and not may_be_close(now[i], now[j])
          expect now[j].at - now[i].at >= if is_new { wanted } else { min(wanted, b.at - a.at) }
        }
      }
    }
  }
}

// Parts that no clearance, padding or least size applies to still keep their order.
fn room_between(diagram: Diagram, a: Stroke, b: Stroke) -> Int {
  wanted = clearance(diagram, a, b)
    else return padding(diagram, a, b) else least_size(diagram, a, b) else 1
  if may_be_close(a, b) { min(wanted, b.at - a.at) } else { wanted }
}

fn lines(diagram: Diagram) -> List<Stroke> { strokes(diagram, :x) + strokes(diagram, :y) }

// Says how two lines meet, by where each one's ends are from the other. It's none if they don't.
fn contact(a: Stroke, b: Stroke) -> List<Int>? {
  if a.axis == b.axis {
    if a.at != b.at or a.end < b.start or b.end < a.start { return none }
    return [(b.end - a.start).sign(), (a.end - b.start).sign()]
  }

  margins: List<Int> = [b.at - a.start, a.end - b.at, a.at - b.start, b.end - a.at]
  if margins.any(margin => margin < 0) { none } else { margins.map(margin => margin.sign()) }
}

fn size(rect: Rect) -> (Int, Int) { (rect.right - rect.left, rect.bottom - rect.top) }

fn offsets(point: Point, rect: Rect) -> List<Int> {
  [point.x - rect.left, rect.right - point.x, point.y - rect.top, rect.bottom - point.y]
}

fn headings(wire: Wire) -> List<(Int, Int)> {
  points = wire.points
  List.filled_by(
    points.size - 1,
    at => ((points[at + 1].x - points[at].x).sign(), (points[at + 1].y - points[at].y).sign()),
  )
}

// How far each box is from the first one's line, in half units.
pub fn skews(alignment: Alignment, diagram: Diagram) -> List<Int> {
  positions = alignment.boxes.map(index => {
    rect = diagram.boxes[index].rect
    match alignment.line {
      :left => 2 * rect.left
      :center => rect.left + rect.right
      :right => 2 * rect.right
      :top => 2 * rect.top
      :middle => rect.top + rect.bottom
      :bottom => 2 * rect.bottom
    }
  })

  positions.map(position => position - positions[0])
}

pub fn expect_no_larger(before: Diagram, after: Diagram) {
  for axis in Axis.all { expect extent(after, axis) <= extent(before, axis) }
}

// The distance between the outermost parts, which on the x axis is the width.
pub fn extent(diagram: Diagram, axis: Axis) -> Int {
  positions = strokes(diagram, axis).map(stroke => stroke.at).sorted()
  positions[positions.size - 1] - positions[0]
}
