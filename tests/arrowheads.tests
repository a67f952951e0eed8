import squeeze {
  Alignment, Box, Diagram, NoRoom, Options, Point, Rect, compact, fit, open_room, spread,
  tight_spots,
}
import ./support/checks { arrowheads }
import ./support/drawings { arrow, drawing, square }

// Boxes at these positions, with a straight wire from one of them to the next.
fn row(lefts: [Int], from: Int, start: Int? = none, end: Int? = none) -> Diagram {
  points = [(lefts[from] + 40, 20), (lefts[from + 1], 20)]
  drawing(lefts.map(x => square(x, 0)), [arrow(from, from + 1, points, start, end)])
}

test "compacting leaves an arrowhead its room, and the chain says so" {
  after = compact(row([0, 300], 0, end: 35))
  expect after.diagram == row([0, 75], 0, end: 35)
  expect after.width_chain.filter(link => link.reason == :arrowhead).map(link => "{link}")
    == ["35 from the start of wire 0 to the end of wire 0, for an arrowhead"]
}

test "two arrowheads on a straight wire add up" {
  after = compact(row([0, 300], 0, start: 35, end: 35))
  expect after.diagram == row([0, 110], 0, start: 35, end: 35)
  expect arrowheads(after.width_chain) == [70]
}

test "an arrowhead that fits in the clearance changes nothing" {
  after = compact(row([0, 300], 0, end: 12))
  expect after.diagram == row([0, 60], 0, end: 12) and arrowheads(after.width_chain).is_empty()
}

// A wire that turns down into the top of a box at this corner.
fn elbow(x: Int, y: Int, start: Int?, end: Int?) -> Diagram {
  points = [(40, 20), (x + 20, 20), (x + 20, y)]
  drawing([square(0, 0), square(x, y)], [arrow(0, 1, points, start, end)])
}

test "on a wire that bends, each arrowhead has a segment of its own" {
  expect compact(elbow(300, 200, none, 50)).diagram == elbow(30, 70, none, 50)
  expect compact(elbow(300, 200, 25, 50)).diagram == elbow(45, 70, 25, 50)
}

test "a loop keeps both of its arrowheads" {
  wide = arrow(0, 0, [(40, 20), (140, 20), (140, 140), (20, 140), (20, 40)], 25, 35)
  tight = arrow(0, 0, [(40, 20), (65, 20), (65, 75), (20, 75), (20, 40)], 25, 35)
  expect compact(drawing([square(0, 0)], [wide])).diagram == drawing([square(0, 0)], [tight])
}

fn zigzag(middle: Int, x: Int, start: Int?, end: Int?) -> Diagram {
  points = [(40, 20), (middle, 20), (middle, 120), (x, 120)]
  drawing([square(0, 0), square(x, 100)], [arrow(0, 1, points, start, end)])
}

test "a bend stays clear of the end that has the arrowhead" {
  options = Options { axes: :width_only }
  expect compact(zigzag(170, 300, none, 30), options).diagram == zigzag(50, 80, none, 30)
  expect compact(zigzag(170, 300, 30, none), options).diagram == zigzag(70, 80, 30, none)
}

test "an arrowhead's segment runs through points that aren't bends, in either direction" {
  boxes = [square(0, 0), square(300, 0)]
  before = drawing(boxes, [arrow(1, 0, [(300, 20), (50, 20), (40, 20), (40, 20)], 10, 25)])
  expect compact(before).diagram.wires == [arrow(1, 0, [(75, 20), (40, 20)], 10, 25)]
}

test "a container's wall may cross an arrowhead's segment" {
  boxes = [square(0, 10), square(300, 10), Box.padded(Rect(200, 0, 200, 60), 10)]
  after = compact(drawing(boxes, [arrow(0, 1, [(40, 30), (300, 30)], end: 25)])).diagram
  expect after.boxes[1..] == [square(70, 10), Box.padded(Rect(60, 0, 60, 60), 10)]
}

test "a segment that's too short isn't a tight spot" {
  before = row([0, 60, 400], 0, end: 35)
  expect tight_spots(before).is_empty() and spread(before) == before
}

test "fitting goes its share of the way, and no further than an arrowhead allows" {
  before = row([0, 300], 0, end: 35)
  roomy = fit(before, Rect(0, 0, 200, 40))
  expect roomy.fits and roomy.diagram == row([0, 160], 0, end: 35)

  narrow = fit(before, Rect(0, 0, 110, 40))
  expect not narrow.fits and narrow.diagram == row([0, 75], 0, end: 35)
  expect narrow.width_over == 5 and arrowheads(narrow.width_chain) == [35]
}

test "spreading and opening room take no room that an arrowhead has and needs" {
  (end, last) = each((35, 135), (50, 140))
  expect spread(row([0, 45, 125], 1, end: end)) == row([0, 60, last], 1, end: end)

  opened = open_room(row([-100, 45, 125], 1, end: end), Point(0, 0), 40, 40)
  expect opened.boxes == [square(-100, 0), square(60, 0), square(last, 0), square(0, 0)]
}

// The same drawing over one long box, which its first box and its last are aligned with.
fn braced(row: Diagram) -> Diagram {
  last = row.boxes.size - 1
  Diagram {
    ..row,
    boxes: row.boxes + [Box.solid(Rect(0, 60, row.boxes[last].rect.right, 40))],
    alignments: [
      Alignment { line: :left, boxes: [0, last + 1] },
      Alignment { line: :right, boxes: [last, last + 1] },
    ],
  }
}

test "a conflict names an arrowhead that's in the way, for no more than its segment has" {
  (end, least) = each((35, 35), (50, 40))
  _ = spread(braced(row([0, 45, 125], 1, end: end))) catch NoRoom.conflict(links) {
    expect arrowheads(links) == [least]
    return
  }

  panic("it should have failed")
}

test "compacting lengthens a segment that's too short" {
  options = Options { keep_tight_spots: each(true, false) }
  after = compact(row([0, 60, 400], 0, end: 35), options)
  expect after.diagram == row([0, 75, 135], 0, end: 35) and arrowheads(after.width_chain) == [35]
}

test "compacting only lengthens a segment on an axis that it compacts" {
  before = row([0, 60, 400], 0, end: 35)
  expect compact(before, Options { axes: :height_only }).diagram == before
}

test "a valid drawing doesn't grow for an arrowhead, which gets what room there is" {
  expect compact(row([0, 60], 0, end: 35)).diagram == row([0, 60], 0, end: 35)

  after = compact(row([0, 60, 125], 0, end: 35))
  expect after.diagram == row([0, 65, 125], 0, end: 35) and arrowheads(after.width_chain) == [25]

  // Here the room is on the other side of the wire.
  expect compact(row([0, 100, 160], 1, end: 35)).diagram == row([0, 60, 135], 1, end: 35)
}

test "a drawing that has to be spread may grow for an arrowhead, unless its tight spots are kept" {
  before = row([0, 45], 0, end: 35)
  expect compact(before).diagram == row([0, 75], 0, end: 35)
  expect compact(before, Options { keep_tight_spots: true }).diagram == before
}

test "an arrowhead that can't have all of its room takes none from one that can" {
  before = drawing(
    [square(0, 0), square(60, 0), square(120, 0), square(200, 0)],
    [arrow(0, 1, [(40, 20), (60, 20)], end: 1000), arrow(1, 2, [(100, 20), (120, 20)], end: 35)],
  )

  expect compact(before).diagram.boxes.map(box => box.rect.left) == [0, 65, 140, 200]
}

test "where either arrowhead could have its room, the left one gets it" {
  before = drawing(
    [square(0, 0), square(60, 0), square(120, 0), square(200, 0)],
    [arrow(0, 1, [(40, 20), (60, 20)], end: 35), arrow(1, 2, [(100, 20), (120, 20)], end: 35)],
  )

  expect compact(before).diagram == drawing(
    [square(0, 0), square(75, 0), square(140, 0), square(200, 0)],
    [arrow(0, 1, [(40, 20), (75, 20)], end: 35), arrow(1, 2, [(115, 20), (140, 20)], end: 35)],
  )
}

test "a segment that alignments hold stays too short, and that's no failure" {
  held = braced(row([0, 60], 0, end: 35))
  before = Diagram { ..held, boxes: held.boxes + [square(400, 0)] }
  expect compact(before).diagram == Diagram { ..held, boxes: held.boxes + [square(120, 0)] }
}

test "a segment is lengthened no further than the largest coordinate" {
  most = 1_000_000_000
  expect compact(row([0, 45], 0, most, most)).diagram == row([0, most - 40], 0, most, most)
}

test "fitting lengthens a segment by its share, and only on an axis that's too large" {
  before = row([0, 60, 400], 0, end: 40)
  expect fit(before, Rect(0, 0, 310, 40)).diagram == row([0, 70, 270], 0, end: 40)
  expect fit(before, Rect(0, 0, 440, 40)).diagram == before
  expect fit(row([0, 60], 0, end: 35), Rect(0, 0, 99, 40)).width_over == 1
}

test "narrowing a centered container leaves room for an arrowhead beside it" {
  boxes = [Box.padded(Rect(0, 0, 200, 40), 10), square(220, 0), square(80, 100)]
  before = Diagram {
    ..drawing(boxes, [arrow(0, 1, [(200, 20), (220, 20)], end: 35)]),
    alignments: [Alignment { line: :center, boxes: [0, 2] }],
  }

  after = compact(before, Options { axes: :width_only }).diagram
  expect after.wires == [arrow(0, 1, [(30, 20), (65, 20)], end: 35)]
}

// A container that's centered over a box, and holds two more with this much between them.
fn centered_pair(gap: Int, end: Int, beside: [Box]) -> Diagram {
  width = 100 + gap
  boxes = [square(10, 10), square(50 + gap, 10), Box.padded(Rect(0, 0, width, 60), 10)]
  Diagram {
    ..drawing(boxes + [square(width / 2 - 20, 80)] + beside, [
      arrow(0, 1, [(50, 30), (50 + gap, 30)], end: end),
    ]),
    alignments: [Alignment { line: :center, boxes: [2, 3] }],
  }
}

test "a centered container grows evenly for an arrowhead, as far as there's room" {
  expect compact(centered_pair(20, 36, [square(400, 0)])).diagram
    == centered_pair(36, 36, [square(156, 0)])
  expect compact(centered_pair(20, 36, [square(145, 0)])).diagram
    == centered_pair(24, 36, [square(144, 0)])
}

test "fitting grows a centered container by its share of what an arrowhead needs" {
  after = fit(centered_pair(20, 40, [square(400, 0)]), Rect(0, 0, 320, 120))
  expect after.fits and after.diagram == centered_pair(30, 40, [square(280, 0)])
}

// Two boxes, one above the other, with this much between them for an arrowhead of 35.
fn column(gap: Int, third: Box) -> Diagram {
  drawing(
    [square(0, 0), square(0, 40 + gap), third],
    [arrow(0, 1, [(20, 40), (20, 40 + gap)], end: 35)],
  )
}

test "the first axis doesn't take room that an arrowhead on the second needs" {
  expect compact(column(20, square(200, 135))).diagram == column(35, square(0, 135))
  expect compact(column(20, square(200, 120))).diagram == column(35, square(60, 0))
}

test "a chain doesn't put an arrowhead's room down to a tight spot that it widened" {
  after = compact(row([0, 45, 400], 0, end: 12), Options { keep_tight_spots: true })
  expect after.diagram == row([0, 52, 112], 0, end: 12) and arrowheads(after.width_chain) == [12]
}
