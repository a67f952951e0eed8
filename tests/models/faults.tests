// What README.md says a diagram has to be like, checked the slow way. This calls none of the
// package's logic, so that a diagram which the package wrongly refuses still gets tried.

import squeeze { Alignment, Box, Diagram, Malformed, Point, Rect, Wire }
import ./guarantees { skews }
import ./parts { is_inside }

// Returns every complaint that could fairly be made. A well-formed diagram has none.
pub fn faults(diagram: Diagram) -> List<Malformed> {
  var found = List<Malformed>()
  for index, box in diagram.boxes {
    if box.rect.left == box.rect.right or box.rect.top == box.rect.bottom {
      found.push(:empty_box(index))
    }

    for other in 0..index {
      if collide(diagram.boxes[other], box) { found.push(:boxes_overlap(other, index)) }
    }
  }

  for index, wire in diagram.wires { found.append(wire_faults(index, wire, diagram.boxes)) }
  for index, alignment in diagram.alignments {
    if not is_in_line(alignment, diagram) { found.push(:broken_alignment(index)) }
  }

  found
}

pub fn collide(a: Box, b: Box) -> Bool {
  is_nested = (a.container is not none and is_inside(b.rect, a.rect))
    or (b.container is not none and is_inside(a.rect, b.rect))
  common(a.rect, b.rect) is not none and not is_nested
}

pub fn is_in_line(alignment: Alignment, diagram: Diagram) -> Bool {
  if alignment.boxes.any(box => diagram.boxes.get(box) is none) { return false }
  offsets = skews(alignment, diagram)
  offsets.all(a => offsets.all(b => a - b <= 1))
}

pub fn wire_faults(index: Int, wire: Wire, boxes: [Box]) -> List<Malformed> {
  points = corners(wire.points)
  if points.size < 2 { return [:detached_wire(index)] }

  var found = List<Malformed>()
  for (box, end) in [(wire.from, points[0]), (wire.to, points[points.size - 1])] {
    if not (boxes.get(box) is some(target) and is_on_outline(end, target.rect)) {
      found.push(:detached_wire(index))
    }
  }

  steps = List.filled_by(points.size - 1, at => step(points[at], points[at + 1]))
  for at, (x, y) in steps {
    if x != 0 and y != 0 { found.push(:slanted_wire(index)) }
    if at > 0 and steps[at - 1] == (-x, -y) { found.push(:wire_doubles_back(index)) }
  }

  for box, obstacle in boxes {
    if runs_into(points, obstacle) { found.push(:wire_hits_box(index, box)) }
  }

  found
}

// A wire may only touch a wall at single points between its corners, and may only enter containers.
fn runs_into(points: [Point], box: Box) -> Bool {
  for at in 1..points.size {
    shared = common(Rect.between(points[at - 1], points[at]), box.rect) else continue
    if box.container is none and not is_point(shared) { return true }
    for wall in walls(box.rect) {
      touch = common(shared, wall) else continue
      is_at_corner = (touch.left, touch.top) == (wall.left, wall.top)
        or (touch.right, touch.bottom) == (wall.right, wall.bottom)
      if is_at_corner or not is_point(touch) { return true }
    }
  }

  false
}

// Returns a wire's ends and bends.
pub fn corners(points: [Point]) -> List<Point> {
  var distinct = copy points
  distinct.dedup()

  var kept = List<Point>()
  for at, point in distinct {
    is_end = at == 0 or at == distinct.size - 1
    if is_end or step(distinct[at - 1], point) != step(point, distinct[at + 1]) { kept.push(point) }
  }

  kept
}

fn step(from: Point, to: Point) -> (Int, Int) { ((to.x - from.x).sign(), (to.y - from.y).sign()) }

fn is_on_outline(point: Point, rect: Rect) -> Bool {
  walls(rect).any(wall => common(wall, Rect(point.x, point.y, 0, 0)) is not none)
}

fn walls(rect: Rect) -> List<Rect> {
  [
    Rect { ..rect, right: rect.left },
    Rect { ..rect, left: rect.right },
    Rect { ..rect, bottom: rect.top },
    Rect { ..rect, top: rect.bottom },
  ]
}

fn is_point(rect: Rect) -> Bool { rect.left == rect.right and rect.top == rect.bottom }

fn common(a: Rect, b: Rect) -> Rect? {
  (left, right) = (max(a.left, b.left), min(a.right, b.right))
  (top, bottom) = (max(a.top, b.top), min(a.bottom, b.bottom))
  if left <= right and top <= bottom { Rect { left, top, right, bottom } } else { none }
}
