// The spec's promises, checked the slow way, over every pair of parts. This is written from the
// spec's words and calls none of the package's logic, so that it doesn't share its mistakes.

import squeeze { Alignment, Diagram, Point, Rect, Wire }

// Whatever was beside, inside or connected to something still is.
pub fn expect_same_structure(before: Diagram, after: Diagram) {
  expect after.boxes.size == before.boxes.size and after.wires.size == before.wires.size
  expect after.alignments == before.alignments and after.clearances == before.clearances

  for index, box in before.boxes {
    moved = after.boxes[index]
    expect moved.container == box.container
    if box.container is none { expect size(moved.rect) == size(box.rect) }
    for other in 0..before.boxes.size {
      expect is_inside(moved.rect, after.boxes[other].rect)
        == is_inside(box.rect, before.boxes[other].rect)
    }
  }

  for index, wire in before.wires {
    moved = after.wires[index]
    expect moved.from == wire.from and moved.to == wire.to and headings(moved) == headings(wire)
    last = wire.points.size - 1
    for (box, point) in [(wire.from, 0), (wire.to, last)] {
      was = offsets(wire.points[point], before.boxes[box].rect)
      now = offsets(moved.points[point], after.boxes[box].rect)
      expect now.map(offset => offset.sign()) == was.map(offset => offset.sign())
      if not wire.ends_slide and before.boxes[box].container is none { expect now == was }
    }
  }

  for alignment in before.alignments { expect skews(alignment, after) == skews(alignment, before) }

  // Lines that cross or touch still do, in the same way, and no others do.
  old_lines = lines(before)
  new_lines = lines(after)
  for i in 0..old_lines.size {
    for j in 0..i {
      expect contact(new_lines[i], new_lines[j]) == contact(old_lines[i], old_lines[j])
    }
  }
}

// Parts that face each other in `before` have the same order in `after`, and their clearance.
pub fn expect_clearances(before: Diagram, after: Diagram) {
  expect_gaps(before, after, (clearance, _) => clearance)
}

// The same, except that parts that were too close need only be as far apart as they were.
pub fn expect_no_tighter(before: Diagram, after: Diagram) {
  expect_gaps(before, after, (clearance, was) => min(clearance, was))
}

fn expect_gaps(before: Diagram, after: Diagram, least: fn(Int, Int) -> Int) {
  old_lines = lines(before)
  new_lines = lines(after)
  for i, a in old_lines {
    for j, b in old_lines {
      if a.is_vertical == b.is_vertical and a.at < b.at and max(a.from, b.from) < min(a.to, b.to) {
        expect new_lines[j].at - new_lines[i].at >= least(clearance(before, a, b), b.at - a.at)
      }
    }
  }
}

// A box's side, or a wire's segment with the boxes that it's fixed to.
type Owner = low_side(Int) | high_side(Int) | wire(List<Int>)

data Stroke { owner: Owner, is_vertical: Bool, at: Int, from: Int, to: Int }

fn clearance(diagram: Diagram, a: Stroke, b: Stroke) -> Int {
  clearances = diagram.clearances
  match (a.owner, b.owner) {
    (:wire(boxes), :wire(others)) => if boxes.any(box => others.has(box)) {
      1
    } else {
      clearances.wire_to_wire
    }
    (:wire(_), _) | (_, :wire(_)) => clearances.box_to_wire
    (:high_side(_), :low_side(_)) => clearances.box_to_box
    (:low_side(outer), :low_side(inner)) => match paddings(diagram, outer, inner) {
      some([left, top, _, _]) => if a.is_vertical { left } else { top }
      else => 1
    }
    (:high_side(inner), :high_side(outer)) => match paddings(diagram, outer, inner) {
      some([_, _, right, bottom]) => if a.is_vertical { right } else { bottom }
      else => 1
    }
    (:low_side(box), :high_side(other)) => match diagram.boxes[box].container {
      some(container) if box == other => if a.is_vertical {
        container.min_width
      } else {
        container.min_height
      }
      else => 1
    }
  }
}

fn paddings(diagram: Diagram, outer: Int, inner: Int) -> List<Int>? {
  if not is_inside(diagram.boxes[inner].rect, diagram.boxes[outer].rect) { return none }
  padding = try diagram.boxes[outer].container?.padding
  [padding.left, padding.top, padding.right, padding.bottom]
}

fn lines(diagram: Diagram) -> List<Stroke> {
  var all = List<Stroke>()
  for index, box in diagram.boxes {
    Rect { left, top, right, bottom } = box.rect
    all.push(stroke(:low_side(index), Point(left, top), Point(left, bottom)))
    all.push(stroke(:high_side(index), Point(right, top), Point(right, bottom)))
    all.push(stroke(:low_side(index), Point(left, top), Point(right, top)))
    all.push(stroke(:high_side(index), Point(left, bottom), Point(right, bottom)))
  }

  for wire in diagram.wires {
    for at in 1..wire.points.size {
      var fixed_to = List<Int>()
      if at == 1 { fixed_to.push(wire.from) }
      if at == wire.points.size - 1 { fixed_to.push(wire.to) }
      fixed_to.retain(box => not wire.ends_slide and diagram.boxes[box].container is none)
      all.push(stroke(:wire(fixed_to), wire.points[at - 1], wire.points[at]))
    }
  }

  all
}

fn stroke(take owner: Owner, a: Point, b: Point) -> Stroke {
  expect (a.x == b.x) != (a.y == b.y)
  if a.x == b.x {
    Stroke { owner, is_vertical: true, at: a.x, from: min(a.y, b.y), to: max(a.y, b.y) }
  } else {
    Stroke { owner, is_vertical: false, at: a.y, from: min(a.x, b.x), to: max(a.x, b.x) }
  }
}

// Says how two lines meet, by where each one's ends are from the other. It's none if they don't.
fn contact(a: Stroke, b: Stroke) -> List<Int>? {
  if a.is_vertical == b.is_vertical {
    if a.at != b.at or a.to < b.from or b.to < a.from { return none }
    return [(b.to - a.from).sign(), (a.to - b.from).sign()]
  }

  margins: List<Int> = [b.at - a.from, a.to - b.at, a.at - b.from, b.to - a.at]
  if margins.any(margin => margin < 0) { none } else { margins.map(margin => margin.sign()) }
}

fn size(rect: Rect) -> (Int, Int) { (rect.right - rect.left, rect.bottom - rect.top) }

pub fn is_inside(inner: Rect, outer: Rect) -> Bool {
  outer.left < inner.left
    and inner.right < outer.right
    and outer.top < inner.top
    and inner.bottom < outer.bottom
}

fn offsets(point: Point, rect: Rect) -> List<Int> {
  [point.x - rect.left, rect.right - point.x, point.y - rect.top, rect.bottom - point.y]
}

fn headings(wire: Wire) -> List<(Int, Int)> {
  points = wire.points
  List.filled_by(
    points.size - 1,
    at => ((points[at + 1].x - points[at].x).sign(), (points[at + 1].y - points[at].y).sign()),
  )
}

// How far each box is from the first one's line, in half units.
pub fn skews(alignment: Alignment, diagram: Diagram) -> List<Int> {
  positions = alignment.boxes.map(index => {
    rect = diagram.boxes[index].rect
    match alignment.line {
      :left => 2 * rect.left
      :center => rect.left + rect.right
      :right => 2 * rect.right
      :top => 2 * rect.top
      :middle => rect.top + rect.bottom
      :bottom => 2 * rect.bottom
    }
  })

  positions.map(position => position - positions[0])
}

pub fn expect_no_larger(before: Diagram, after: Diagram) {
  for is_vertical in [true, false] {
    expect extent(after, is_vertical) <= extent(before, is_vertical)
  }
}

// The distance between the outermost lines, which is the width if they're the vertical ones.
pub fn extent(diagram: Diagram, is_vertical: Bool) -> Int {
  positions =
    lines(diagram).filter(line => line.is_vertical == is_vertical).map(line => line.at).sorted()
  positions[positions.size - 1] - positions[0]
}
