// The terms that the package's claims are written in.

import ./diagram { Box, Diagram, Wire }
import ./geometry { Axis, Point, Rect }

// Whether it's the same kind of box, and the same size unless it's a container.
pub spec fn is_same_box(before: Box, after: Box) -> Bool {
  after.container == before.container
    and if before.container is none {
      after.rect.right - after.rect.left == before.rect.right - before.rect.left
        and after.rect.bottom - after.rect.top == before.rect.bottom - before.rect.top
    }
}

// Whether every box is still there, under the same number. `added` more come after them.
pub spec fn keeps_boxes(before: [Box], after: [Box], added: Int) -> Bool {
  after.size == before.size + added
    and added >= 0
    and every index, box in before { is_same_box(box, after[index]) }
}

// Whether `after` has the same boxes, wires and settings, wherever they are.
pub spec fn keeps_parts(before: Diagram, after: Diagram) -> Bool {
  opaque
  keeps_boxes(before.boxes, after.boxes, 0)
    and keeps_wires(before.wires, after.wires)
    and keeps_settings(before, after)
}

pub spec fn has_no_empty_box(diagram: Diagram) -> Bool {
  every box in diagram.boxes {
    box.rect.left < box.rect.right and box.rect.top < box.rect.bottom
  }
}

pub spec fn is_right_angled(points: [Point]) -> Bool {
  every at in 1..points.size {
    points[at].x == points[at - 1].x or points[at].y == points[at - 1].y
  }
}

// Whether every wire is still there, under the same number, and nothing but its points has changed.
pub spec fn keeps_connections(before: [Wire], after: [Wire]) -> Bool {
  after.size == before.size and every index, wire in before {
    after[index].from == wire.from
      and after[index].to == wire.to
      and after[index].ends_slide == wire.ends_slide
      and after[index].start_arrowhead == wire.start_arrowhead
      and after[index].end_arrowhead == wire.end_arrowhead
  }
}

pub spec fn keeps_wires(before: [Wire], after: [Wire]) -> Bool {
  keeps_connections(before, after) and every wire in after { is_right_angled(wire.points) }
}

pub spec fn keeps_settings(before: Diagram, after: Diagram) -> Bool {
  after.alignments == before.alignments and after.clearances == before.clearances
}

// Whether a point is on the straight run from `a` to `b`.
pub spec fn is_between(point: Point, a: Point, b: Point) -> Bool {
  min(a.x, b.x) <= point.x <= max(a.x, b.x) and min(a.y, b.y) <= point.y <= max(a.y, b.y)
}

pub spec fn passes_through(points: [Point], point: Point) -> Bool {
  any at in 1..points.size { is_between(point, points[at - 1], points[at]) }
}

// Whether no point is repeated, and the wire turns at each point but its ends.
pub spec fn is_all_corners(points: [Point]) -> Bool {
  (every at in 1..points.size { points[at] != points[at - 1] }) and every at in 2..points.size {
    points[at].x != points[at - 2].x and points[at].y != points[at - 2].y
  }
}

// Whether `corners` draws the same line as `points` does, with just its ends and bends.
pub spec fn are_corners_of(corners: [Point], points: [Point]) -> Bool {
  corners.first() == points.first()
    and corners.last() == points.last()
    and is_all_corners(corners)
    and (if is_all_corners(points) { corners == points })
    and if corners.size >= 2 {
      every point: Point {
        passes_through(corners, point) == passes_through(points, point)
      }
    }
}

// Whether a point is on a wire, on a box's outline or inside a solid box.
pub spec fn is_occupied(diagram: Diagram, at: Point) -> Bool {
  (any wire in diagram.wires { passes_through(wire.points, at) }) or any box in diagram.boxes {
    Rect { left, top, right, bottom } = box.rect
    left <= at.x <= right
      and top <= at.y <= bottom
      and (box.container is none or at.x == left or at.x == right or at.y == top or at.y == bottom)
  }
}

pub spec fn is_solid(box: Box, width: Int, height: Int) -> Bool {
  box.container is none
    and box.rect.right - box.rect.left == width
    and box.rect.bottom - box.rect.top == height
}

pub spec fn is_around(rect: Rect, diagram: Diagram) -> Bool {
  (every box in diagram.boxes {
    rect.left <= box.rect.left
      and rect.top <= box.rect.top
      and box.rect.right <= rect.right
      and box.rect.bottom <= rect.bottom
  })
    and every wire in diagram.wires {
      every point in wire.points {
        rect.left <= point.x <= rect.right and rect.top <= point.y <= rect.bottom
      }
    }
}

// Whether every box and wire is within these two positions on one axis.
pub spec fn lies_between(diagram: Diagram, axis: Axis, low: Int, high: Int) -> Bool {
  (every box in diagram.boxes { low <= box.rect.low(axis) and box.rect.high(axis) <= high })
    and every wire in diagram.wires {
      every point in wire.points { low <= point.on(axis) <= high }
    }
}

// Whether something is level with each of the rectangle's sides.
pub spec fn reaches(diagram: Diagram, rect: Rect) -> Bool {
  has_part_at(diagram, :x, rect.left)
    and has_part_at(diagram, :x, rect.right)
    and has_part_at(diagram, :y, rect.top)
    and has_part_at(diagram, :y, rect.bottom)
}

spec fn has_part_at(diagram: Diagram, axis: Axis, position: Int) -> Bool {
  (any box in diagram.boxes {
    box.rect.low(axis) == position or box.rect.high(axis) == position
  })
    or any wire in diagram.wires {
      any point in wire.points { point.on(axis) == position }
    }
}
