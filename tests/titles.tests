// A container's padding leaves room for a title, so wires that run along a wall stay out of it.

import squeeze {
  Box, Container, Diagram, Padding, Point, Rect, compact, open_room, spread, tight_spots,
}
import ./support/drawings { drawing, square, wire }

fn titled(rect: Rect) -> Box {
  Box { rect, container: Container { padding: Padding { ..Padding.all(10), top: 40 } } }
}

// Two boxes in a container, with a wire that arches from one to the other at this height.
fn arch(y: Int) -> Diagram {
  drawing(
    [titled(Rect(0, 0, 300, 200)), square(20, 100), square(200, 100)],
    [wire(1, 2, [(40, 100), (40, y), (220, y), (220, 100)])],
  )
}

test "compacting keeps a wire out of a title's room" {
  after = compact(arch(70))
  expect after.diagram == drawing(
    [titled(Rect(0, 0, 120, 100)), square(10, 50), square(70, 50)],
    [wire(1, 2, [(30, 50), (30, 40), (90, 40), (90, 50)])],
  )

  expect after.height_chain.map(link => (link.least, link.reason))
    == [(40, :padding), (10, :clearance), (40, :size), (10, :padding)]
}

test "a wire that's in the padding isn't a tight spot, and goes no deeper" {
  expect tight_spots(arch(35)).is_empty() and spread(arch(35)) == arch(35)
  expect compact(arch(35)).diagram == drawing(
    [titled(Rect(0, 0, 120, 95)), square(10, 45), square(70, 45)],
    [wire(1, 2, [(30, 45), (30, 35), (90, 35), (90, 45)])],
  )
}

test "a wire that's partly inside stays below the title, and still crosses the wall" {
  before = drawing(
    [titled(Rect(100, 0, 300, 200)), square(200, 120), square(0, 50)],
    [wire(2, 1, [(40, 70), (220, 70), (220, 120)])],
  )

  expect compact(before).diagram == drawing(
    [titled(Rect(60, 0, 60, 100)), square(70, 50), square(0, 20)],
    [wire(2, 1, [(40, 40), (90, 40), (90, 50)])],
  )
}

test "a wall that's pushed down takes a wire along" {
  crowded = Diagram { ..arch(45), boxes: arch(45).boxes + [square(0, -45)] }
  expect spread(crowded).wires[0].points[1] == Point(40, 55)
  expect open_room(arch(45), Point(0, -45), 40, 40).wires[0].points[1] == Point(40, 55)
}

test "a wire that only ends on the outside of a wall may be level with the title" {
  before = drawing(
    [titled(Rect(100, 0, 300, 200)), square(200, 120), square(0, 50)],
    [wire(2, 0, [(40, 70), (100, 70)])],
  )

  expect compact(before).diagram.wires == [wire(2, 0, [(40, 20), (60, 20)])]
}
