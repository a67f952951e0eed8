// Refuses a diagram that's malformed, and works out which container each box is in.

import ./diagram { Alignment, Box, Container, Diagram, Line, Wire }
import ./geometry { Point, Rect }
import ./nearby
import ./terms {
  are_corners_of, has_no_empty_box, is_all_corners, is_occupied, is_right_angled, keeps_connections,
  keeps_settings, passes_through,
}

// In each of these, it isn't clear what's beside, inside or connected to what, so there would be
// nothing definite to preserve. The numbers are positions in the diagram's lists.
pub type Malformed =
  | empty_box(Int)
  | boxes_overlap(Int, Int)
  | detached_wire(Int)
  | slanted_wire(Int)
  | wire_doubles_back(Int)
  | wire_hits_box(Int, Int)
  | broken_alignment(Int)

Malformed is Shown {
  fn text(self) -> Text {
    match self {
      :empty_box(box) => "box {box} has no width or no height"
      :boxes_overlap(a, b) => "boxes {a} and {b} touch or overlap"
      :detached_wire(wire) => "wire {wire} doesn't run between the outlines of its boxes"
      :slanted_wire(wire) => "wire {wire} has a segment that's neither horizontal nor vertical"
      :wire_doubles_back(wire) => "wire {wire} doubles back along itself"
      :wire_hits_box(wire, box) => "wire {wire} runs into box {box}, or along its outline"
      :broken_alignment(index) => "alignment {index} names boxes that are missing or out of line"
    }
  }
}

// A well-formed diagram. Each wire's points are just its ends and its bends.
pub type Checked {
  pub readonly diagram: Diagram,
  // For each box, the innermost container around it.
  pub readonly parents: List<Int?>,
}

pub fn Checked.new(diagram: Diagram) -> Checked fails Malformed {
  claim if succeeds {
    result.diagram.boxes == diagram.boxes and keeps_connections(diagram.wires, result.diagram.wires)
  }

  claim if succeeds { keeps_settings(diagram, result.diagram) }
  claim if succeeds { has_no_empty_box(diagram) }
  claim if succeeds and diagram.boxes.is_empty() { diagram.wires.is_empty() }
  claim if succeeds {
    every index, wire in result.diagram.wires {
      wire.points.size >= 2
        and is_right_angled(wire.points)
        and are_corners_of(wire.points, diagram.wires[index].points)
    }
  }

  boxes = diagram.boxes
  if boxes.find_where(box => box.rect.width() == 0 or box.rect.height() == 0) is some(index) {
    fail :empty_box(index)
  }

  var wires = List<Wire>()
  for index, wire in diagram.wires {
    points = ends_and_bends(wire.points, index)
    if points.size < 2 or not is_attached(wire, boxes) { fail :detached_wire(index) }
    wires.push(Wire { ..wire, points })
  }

  if diagram.alignments.find_where(alignment => not holds(alignment, boxes)) is some(index) {
    fail :broken_alignment(index)
  }

  parents = find_parents(boxes)
  check_routes(boxes, wires)
  Checked { diagram: Diagram { ..diagram, wires }, parents }
}

// Adds a container that's only a point so far, as the last box. It's the one box that may be empty.
// Returns false if a wire, a wall or a solid box is in the way.
pub fn Checked.add_seed(edit self, at: Point, container: Container) -> Bool {
  claim result == not is_occupied(old @diagram, at)

  spot = Rect.between(at, at)
  for wire in @diagram.wires {
    for end in 1..wire.points.size {
      if Rect.between(wire.points[end - 1], wire.points[end]).meets(spot) { return false }
    }
  }

  for box in @diagram.boxes {
    if box.rect.meets(spot) and not (box.is_container() and box.rect.encloses(spot)) {
      return false
    }
  }

  @diagram.boxes.push(Box { rect: spot, container })
  @parents = find_parents(@diagram.boxes) catch problem {
    panic("the seed is in the way: {problem}")
  }

  true
}

// Drops repeated points, and those in the middle of a straight run.
fn ends_and_bends(points: [Point], wire: Int) -> List<Point> fails Malformed {
  claim if succeeds { is_right_angled(result) and are_corners_of(result, points) }

  var kept = List<Point>()
  for at, point in points {
    invariant kept.first() == points[..at].first() and kept.last() == points[..at].last()
    invariant if is_all_corners(points) { kept == points[..at] }
    invariant every spot: Point {
      (passes_through(kept, spot) or kept.last() == spot)
        == (passes_through(points[..at], spot) or kept.last() == spot)
    }

    if kept.last() is some(last) {
      if point == last { continue }
      if point.x != last.x and point.y != last.y { fail :slanted_wire(wire) }
    }

    if kept.size >= 2 {
      before = heading(kept[kept.size - 2], kept[kept.size - 1])
      if heading(point, kept[kept.size - 1]) == before { fail :wire_doubles_back(wire) }
      if heading(kept[kept.size - 1], point) == before { _ = kept.pop() }
    }

    kept.push(point)
  }

  kept
}

fn heading(from: Point, to: Point) -> (Int, Int) {
  ((to.x - from.x).sign(), (to.y - from.y).sign())
}

fn is_attached(wire: Wire, boxes: [Box]) -> Bool {
  is_on(wire.points.first(), wire.from, boxes) and is_on(wire.points.last(), wire.to, boxes)
}

fn is_on(end: Point?, index: Int, boxes: [Box]) -> Bool {
  end is some(point) and boxes.get(index) is some(box) and box.rect.outline_has(point)
}

fn holds(alignment: Alignment, boxes: [Box]) -> Bool {
  if not alignment.boxes.all(index => 0 <= index < boxes.size) { return false }
  lines = alignment.boxes.map(index => doubled_position(alignment.line, boxes[index].rect))
  lowest = lines.min() else return true

  // The centers of an odd box and an even one can get no closer than half a unit.
  lines.all(line => line - lowest <= 1)
}

fn doubled_position(line: Line, rect: Rect) -> Int {
  match line {
    :left | :top => 2 * rect.low(line.axis)
    :center | :middle => rect.low(line.axis) + rect.high(line.axis)
    :right | :bottom => 2 * rect.high(line.axis)
  }
}

fn find_parents(boxes: [Box]) -> List<Int?> fails Malformed {
  var parents: List<Int?> = List.filled(boxes.size, none)
  nearby.each_pair(boxes.map(box => box.rect), 0, (outer, inner) => {
    if not (boxes[outer].is_container() and boxes[outer].rect.encloses(boxes[inner].rect)) {
      fail Malformed.boxes_overlap(min(outer, inner), max(outer, inner))
    }

    if parents[inner] is some(parent) and boxes[outer].rect.encloses(boxes[parent].rect) { return }
    parents[inner] = outer
  })

  parents
}

fn check_routes(boxes: [Box], wires: [Wire]) fails Malformed {
  // The boxes come first, and then each segment. `owners` has the wire for each segment.
  var rects = boxes.map(box => box.rect), owners = List<Int>()
  for index, wire in wires {
    for at in 1..wire.points.size {
      rects.push(Rect.between(wire.points[at - 1], wire.points[at]))
      owners.push(index)
    }
  }

  nearby.each_pair(rects, 0, (a, b) => {
    box = min(a, b)
    segment = max(a, b)
    if box < boxes.size <= segment and hits(rects[segment], boxes[box]) {
      fail Malformed.wire_hits_box(owners[segment - boxes.size], box)
    }
  })
}

// Given a segment that meets a box, says whether it does more than end on it or cross a container.
// A bend on the outline is caught too, since one of its two segments runs along that side.
fn hits(segment: Rect, box: Box) -> Bool {
  rect = box.rect
  runs_along = if segment.width() == 0 {
    segment.left == rect.left or segment.left == rect.right
  } else {
    segment.top == rect.top or segment.top == rect.bottom
  }

  runs_along or (not box.is_container() and rect.is_entered_by(segment))
}
