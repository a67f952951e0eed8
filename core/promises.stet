// What a diagram that's returned has to have in common with the one that came in. These are the
// terms for the claims that audit.stet checks on every call. They use none of the solver's logic.
//
// `before` is the diagram that came in, with just its wires' ends and bends.

import ./diagram { Box, Diagram, Wire }
import ./geometry { Axis, Point, Rect }
import ./layout { Part }
import ./places { moved }
import ./suspects { Move }

pub spec fn keeps_promises(before: Diagram, after: Diagram) -> Bool {
  keeps_routes(before, after) and keeps_crossings(before, after)
}

// Whether each wire takes the same turns, between the same sides of the same boxes.
pub fn keeps_routes(before: Diagram, after: Diagram) -> Bool {
  if after.wires.size != before.wires.size { return false }
  for index, wire in before.wires {
    was = wire.points
    now = after.wires[index].points
    if now.size != was.size { return false }
    for at in 1..was.size {
      if heading(now[at - 1], now[at]) != heading(was[at - 1], was[at]) { return false }
    }

    for (box, at) in [(wire.from, 0), (wire.to, was.size - 1)] {
      old_box = before.boxes[box]
      old_offsets = offsets(was[at], old_box.rect)
      new_offsets = offsets(now[at], after.boxes[box].rect)
      may_slide = wire.ends_slide or old_box.is_container()
      if signs(new_offsets) != signs(old_offsets) { return false }
      if new_offsets != old_offsets and not may_slide { return false }
    }
  }

  true
}

fn heading(from: Point, to: Point) -> (Int, Int) {
  ((to.x - from.x).sign(), (to.y - from.y).sign())
}

fn offsets(point: Point, rect: Rect) -> [Int; 4] { overlaps(rect, Rect.between(point, point)) }

// How far `b` reaches past each side of `a`, toward the opposite one. They meet if none is
// negative.
fn overlaps(a: Rect, b: Rect) -> [Int; 4] {
  [b.right - a.left, a.right - b.left, b.bottom - a.top, a.bottom - b.top]
}

fn signs(numbers: [Int; 4]) -> [Int; 4] {
  [numbers[0].sign(), numbers[1].sign(), numbers[2].sign(), numbers[3].sign()]
}

// Whether parts that crossed or touched still do, in the same way, and no others do.
pub spec fn keeps_crossings(before: Diagram, after: Diagram) -> Bool {
  every a: Part {
    every b: Part {
      every a_axis: Axis {
        every b_axis: Axis {
          if moved(before, after, a_axis, a) is some(first)
              and moved(before, after, b_axis, b) is some(second) {
            keeps_contact(first.move, second.move)
          }
        }
      }
    }
  }
}

pub fn keeps_contact(a: Move, b: Move) -> Bool {
  (not a.was.meets(b.was) and not a.now.meets(b.now))
    or signs(overlaps(a.now, b.now)) == signs(overlaps(a.was, b.was))
}
