import squeeze { Alignment, Box, Diagram, NoRoom, Point, Rect, spread, tight_spots }
import ./models/guarantees { expect_clearances, expect_same_structure }
import ./models/plain { widen }
import ./support/checks { expect_real_conflict }
import ./support/drawings { drawing, square, wire }
import ./support/sketches { Spacing, centered_sketch, pointed_sketch, sketch }

test "spreading only moves what's in the way" {
  before = drawing([square(0, 0), square(45, 0), square(110, 0), square(300, 0), square(45, 100)])
  after = drawing([square(0, 0), square(60, 0), square(120, 0), square(300, 0), square(45, 100)])
  expect spread(before) == after
}

test "a container grows to give its boxes their padding" {
  after = spread(drawing([Box.padded(Rect(0, 0, 42, 42), 8), square(1, 1)]))
  expect after.boxes == [Box.padded(Rect(0, 0, 56, 56), 8), square(8, 8)]
}

test "a straight wire takes the box at its other end along" {
  boxes = [square(0, 0), square(45, 0), square(45, 100)]
  after = spread(drawing(boxes, [wire(1, 2, [(65, 40), (65, 100)])]))
  expect after.boxes[2] == square(60, 100)
    and after.wires[0].points == [Point(80, 40), Point(80, 100)]
}

test "a clearance that alignments rule out is explained" {
  boxes = [square(0, 0), square(50, 0), Box.solid(Rect(0, 100, 90, 40))]
  alignments = [Alignment { line: :left, boxes: [0, 2] }, Alignment { line: :right, boxes: [1, 2] }]
  _ = spread(Diagram { ..drawing(boxes), alignments }) catch NoRoom.conflict(links) {
    expect links.map(link => link.reason)
      == [:size, :alignment, :size, :alignment, :size, :clearance]
    expect links.sum(link => link.least) == 10
    return
  }

  panic("it should have failed")
}

// Two boxes whose outer sides are aligned with a long one below. The second has its top here.
fn braced_pair(top: Int) -> Diagram {
  boxes = [square(0, 0), square(50, top), Box.solid(Rect(0, 200, 90, 40))]
  alignments = [Alignment { line: :left, boxes: [0, 2] }, Alignment { line: :right, boxes: [1, 2] }]
  Diagram { ..drawing(boxes), alignments }
}

test "a tight spot is judged on its own axis, though moving a box down by 1 would mend it" {
  expect spread(braced_pair(40)) fails :conflict(_)
  expect spread(braced_pair(41)) == braced_pair(41)
}

test "a diagram isn't pushed past the largest coordinate" {
  expect spread(drawing([square(999_999_919, 0), square(999_999_960, 0)])) fails :out_of_range
}

// Holds `spread`'s answer or its refusal to the plain version's, and to the spec.
fn expect_least_spread(before: Diagram) {
  expected = widen(before, _ => true)
  after = spread(before) catch NoRoom.conflict(links) {
    return expect_real_conflict(links, expected)
  }

  expect expected.has(:widened(after))
  expect_same_structure(before, after)
  expect_clearances(before, after)
  expect_clearances(after, after)
  expect tight_spots(after).is_empty()
  expect spread(after) == after
}

test "spreading moves parts as little as it can, keeps the structure, and leaves no tight spot" {
  expect_least_spread(sketch(u64(each(0..1000)), each(Spacing.cramped, :dense)))
}

test "spreading grows centered containers no more than it must, and only fails if that can't help" {
  expect_least_spread(centered_sketch(u64(each(0..1500)), each(Spacing.cramped, :dense)))
}

test "spreading leaves arrowheads their room, and otherwise moves parts as little as it can" {
  expect_least_spread(pointed_sketch(each(0..1000)))
}
