// The terms that the package's claims are written in.

import ./diagram { Box, Wire }
import ./geometry { Point }

// Whether it's the same kind of box, and the same size unless it's a container.
pub spec fn is_same_box(before: Box, after: Box) -> Bool {
  after.container == before.container
    and if before.container is none {
      after.rect.right - after.rect.left == before.rect.right - before.rect.left
        and after.rect.bottom - after.rect.top == before.rect.bottom - before.rect.top
    }
}

// Whether every box is still there, under the same number. `added` more come after them.
pub spec fn keeps_boxes(before: [Box], after: [Box], added: Int) -> Bool {
  after.size == before.size + added
    and added >= 0
    and every index, box in before { is_same_box(box, after[index]) }
}

pub spec fn is_right_angled(points: [Point]) -> Bool {
  every at in 1..points.size {
    points[at].x == points[at - 1].x or points[at].y == points[at - 1].y
  }
}

// Whether every wire is still there, under the same number, and names the same two boxes.
pub spec fn keeps_connections(before: [Wire], after: [Wire]) -> Bool {
  after.size == before.size and every index, wire in before {
    after[index].from == wire.from and after[index].to == wire.to
  }
}

pub spec fn keeps_wires(before: [Wire], after: [Wire]) -> Bool {
  keeps_connections(before, after) and every wire in after { is_right_angled(wire.points) }
}
