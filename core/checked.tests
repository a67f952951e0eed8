import ./diagram { Clearances }

const clearances = Clearances { box_to_box: 10, box_to_wire: 5, wire_to_wire: 5 }

// Boxes 0 and 1 are level, with the solid box 2 and the container 3 below the space between them.
fn wired(points: [(Int, Int)], to: Int = 1) -> Diagram {
  Diagram {
    boxes: [
      Box.solid(Rect(0, 0, 10, 10)),
      Box.solid(Rect(90, 0, 10, 10)),
      Box.solid(Rect(30, 20, 10, 10)),
      Box.padded(Rect(50, 40, 10, 10), 1),
    ],
    wires: [Wire { from: 0, to, points: points.map(((x, y)) => Point(x, y)) }],
    clearances,
  }
}

fn detour(y: Int) -> Diagram { wired([(5, 10), (5, y), (95, y), (95, 10)]) }

test "points that aren't bends are dropped" {
  checked = Checked(wired([(10, 5), (10, 5), (40, 5), (70, 5), (90, 5), (90, 5)]))
  expect checked.diagram.wires[0].points == [Point(10, 5), Point(90, 5)]
}

test "a wire has to run between its boxes" {
  expect Checked(wired([])) fails :detached_wire(0)
  expect Checked(wired([(10, 5), (10, 5)], to: 0)) fails :detached_wire(0)
  expect Checked(wired([(10, 5), (each(89, 91), 5)])) fails :detached_wire(0)
  expect Checked(wired([(10, 5), (90, 5)], to: each(-1, 2, 4))) fails :detached_wire(0)
}

expect Checked(wired([(10, 5), (90, 6)])) fails :slanted_wire(0)
expect Checked(wired([(10, 5), (50, 5), (40, 5), (90, 5)])) fails :wire_doubles_back(0)

test "a wire may cross a container, but not a solid box, and may not run along either" {
  _ = Checked(detour(each(19, 31, 45)))
  expect Checked(detour(each(20, 25, 30))) fails :wire_hits_box(0, 2)
  expect Checked(detour(each(40, 50))) fails :wire_hits_box(0, 3)
}

test "a wire may not leave from a corner, or through its own box" {
  expect Checked(wired([(10, 0), (20, 0), (20, 5), (90, 5)])) fails :wire_hits_box(0, 0)
  expect Checked(wired([(0, 5), (90, 5)])) fails :wire_hits_box(0, 0)
}

test "each box's parent is the innermost container around it" {
  boxes = [
    Box.solid(Rect(20, 20, 5, 5)),
    Box.padded(Rect(10, 10, 30, 30), 1),
    Box.padded(Rect(0, 0, 90, 90), 1),
    Box.solid(Rect(60, 20, 5, 5)),
    Box.solid(Rect(95, 20, 5, 5)),
  ]

  expect Checked(Diagram { boxes, clearances }).parents == [1, 2, none, 2, none]
}

test "boxes may only overlap by lying inside a container" {
  (first, second) = each(
    (Box.solid(Rect(0, 0, 10, 10)), Rect(2, 2, 5, 5)),
    (Box.solid(Rect(0, 0, 10, 10)), Rect(10, 10, 5, 5)),
    (Box.padded(Rect(0, 0, 10, 10), 1), Rect(5, 5, 5, 2)),
    (Box.padded(Rect(0, 0, 10, 10), 1), Rect(0, 0, 10, 10)),
  )

  expect Checked(Diagram { boxes: [first, Box.solid(second)], clearances }) fails :boxes_overlap(
    0,
    1,
  )
}

expect Checked(Diagram { boxes: [Box.solid(Rect(0, 0, 5, 0))], clearances }) fails :empty_box(0)

fn aligned(line: Line, boxes: [Int]) -> Diagram {
  Diagram {
    boxes: [Rect(0, 0, 10, 5), Rect(0, 10, 11, 5), Rect(0, 20, 12, 5)].map(rect => Box.solid(rect)),
    alignments: [Alignment { line, boxes }],
    clearances,
  }
}

test "an alignment has to hold already, to the nearest unit" {
  _ = Checked(aligned(:left, [0, 1, 2]))
  _ = Checked(aligned(:center, [0, 1]))
  _ = Checked(aligned(:top, []))
  expect Checked(aligned(:center, [0, 1, 2])) fails :broken_alignment(0)
  expect Checked(aligned(each(Line.right, :top, :middle, :bottom), [0, 1])) fails :broken_alignment(
    0
  )
  expect Checked(aligned(:left, [0, 3])) fails :broken_alignment(0)
}
