// Containers that are aligned by their centers. Each case is tried on its side too.

import squeeze {
  Alignment, Axes, Axis, Box, Container, Diagram, Line, NoRoom, Options, Padding, Point, Reason,
  Rect, compact, fit, open_room, spread,
}
import ./support/checks { arrowheads }
import ./support/drawings { arrow, drawing, square }

fn group(x: Int, y: Int, width: Int, height: Int) -> Box {
  Box.padded(Rect(x, y, width, height), 10)
}

fn solid(x: Int, y: Int, width: Int, height: Int) -> Box { Box.solid(Rect(x, y, width, height)) }

fn centers(boxes: [Int]) -> Alignment { Alignment { line: :center, boxes } }

fn lefts(boxes: [Int]) -> Alignment { Alignment { line: :left, boxes } }

fn rights(boxes: [Int]) -> Alignment { Alignment { line: :right, boxes } }

fn aligned(boxes: [Box], alignments: [Alignment]) -> Diagram {
  Diagram { ..drawing(boxes), alignments }
}

// On the y axis, this swaps x and y.
fn turned(diagram: Diagram, axis: Axis) -> Diagram {
  if axis == :x { return diagram }
  var swapped = copy diagram
  for edit box in swapped.boxes {
    box.rect = Rect(box.rect.top, box.rect.left, box.rect.height(), box.rect.width())
    if edit box.container is some(container) {
      Padding { left, top, right, bottom } = container.padding
      container.padding = Padding { left: top, top: left, right: bottom, bottom: right }
    }
  }

  for edit wire in swapped.wires {
    wire.points = wire.points.map(point => Point(point.y, point.x))
  }

  for edit alignment in swapped.alignments {
    alignment.line = Line.all[(Int(alignment.line) + 3) % 6]
  }

  swapped
}

// Returns the chain.
fn expect_compacted(before: Diagram, boxes: [Box]) -> List<(Int, Reason)> {
  axis = each(Axis.all)
  after = compact(turned(before, axis))
  expect after.diagram == turned(Diagram { ..before, boxes }, axis)
  (if axis == :x { after.width_chain } else { after.height_chain }).map(
    link => (link.least, link.reason)
  )
}

fn expect_spread(before: Diagram, boxes: [Box]) {
  axis = each(Axis.all)
  expect spread(turned(before, axis)) == turned(Diagram { ..before, boxes }, axis)
}

test "a centered container shrinks to what it holds, and the chain runs through that" {
  before = aligned([group(0, 0, 1000, 100), square(480, 30), square(480, 200)], [centers([0, 2])])
  chain = expect_compacted(before, [group(0, 0, 60, 60), square(10, 10), square(10, 80)])
  expect chain == [(10, :padding), (40, :size), (10, :padding)]
}

test "a centered container's width changes by an even number, and the chain blames the alignment" {
  before =
    aligned([group(0, 0, 1000, 100), solid(480, 30, 41, 40), square(480, 200)], [centers([0, 2])])
  chain = expect_compacted(before, [group(0, 0, 62, 60), solid(10, 10, 41, 40), square(11, 80)])
  expect chain == [(62, :alignment)]
}

fn stacked(alignments: [Alignment]) -> Diagram {
  boxes = [
    group(0, 0, 1000, 100),
    group(0, 200, 1000, 100),
    square(480, 30),
    solid(100, 230, 100, 40),
  ]
  aligned(boxes, alignments)
}

test "containers that are centered on each other each get their own width" {
  _ = expect_compacted(stacked([centers([0, 1])]), [
    group(30, 0, 60, 60),
    group(0, 80, 120, 60),
    square(40, 10),
    solid(10, 90, 100, 40),
  ])
}

test "containers that are aligned by their centers and by a side shrink as one" {
  _ = expect_compacted(stacked([centers([0, 1]), lefts([0, 1])]), [
    group(0, 0, 120, 60),
    group(0, 80, 120, 60),
    square(10, 10),
    solid(10, 90, 100, 40),
  ])
}

test "nested containers shrink about a box that they hold" {
  boxes = [group(0, 0, 1000, 200), group(100, 50, 800, 100), square(480, 80), square(700, 80)]
  chain = expect_compacted(aligned(boxes, [centers([0, 1, 2])]), [
    group(0, 0, 200, 80),
    group(10, 10, 180, 60),
    square(80, 20),
    square(140, 20),
  ])

  expect chain == [
    (10, :padding),
    (70, :alignment),
    (40, :size),
    (20, :clearance),
    (40, :size),
    (10, :padding),
    (10, :padding),
  ]
}

test "a container isn't narrowed past where the drawing is narrowest" {
  // Box 1 sticks out to the right from the container's left, and box 3 to the left from its center.
  boxes = [
    group(0, 0, 1000, 60),
    solid(0, 100, 300, 40),
    square(480, 200),
    solid(200, 300, 320, 40),
  ]
  before =
    aligned(boxes, [lefts([0, 1]), centers([0, 2]), Alignment { line: :right, boxes: [2, 3] }])
  after = compact(before).diagram
  expect after.bounds()?.width() == 450 and after.boxes[0].rect.width() == 300
}

fn wide_padded(width: Int) -> Box {
  padding = Padding { left: 20, top: 10, right: 20, bottom: 10 }
  Box { rect: Rect(0, 0, width, 60), container: Container { padding } }
}

test "a centered container grows to give a box its padding" {
  before = aligned([wide_padded(60), square(10, 10), square(10, 200)], [centers([0, 2])])
  expect_spread(before, [wide_padded(80), square(20, 10), square(20, 200)])
}

test "a container can't grow if its center and its side are aligned with the same box" {
  boxes = [wide_padded(60), square(10, 10), solid(0, 200, 60, 40)]
  before = turned(aligned(boxes, [centers([0, 2]), lefts([0, 2])]), each(Axis.all))
  expect spread(before) fails :conflict(_)
}

test "a centered container grows around a room" {
  before = aligned([group(0, 0, 60, 60), square(10, 10), square(10, 200)], [centers([0, 2])])
  expect open_room(before, Point(55, 30), 40, 20).boxes
    == [group(0, 0, 120, 60), square(10, 10), square(40, 200), solid(70, 30, 40, 20)]
}

test "centered containers grow around one that has to grow" {
  boxes = [group(-10, -10, 80, 80), wide_padded(60), square(10, 10), square(10, 200)]
  expect_spread(aligned(boxes, [centers([0, 1, 3])]), [
    group(-10, -10, 100, 80),
    wide_padded(80),
    square(20, 10),
    square(20, 200),
  ])
}

test "a conflict that no size could mend isn't blamed on a container that only has to grow" {
  boxes = [
    wide_padded(60),
    square(10, 10),
    square(10, 200),
    square(0, 300),
    square(50, 300),
    solid(0, 400, 90, 40),
  ]
  alignments = [centers([0, 2]), lefts([3, 5]), Alignment { line: :right, boxes: [4, 5] }]
  _ = spread(aligned(boxes, alignments)) catch NoRoom.conflict(links) {
    expect links.all(link => link.from is :side(3 | 4 | 5, _))
    return
  }

  panic("it should have failed")
}

test "a centered container doesn't grow past the largest coordinate" {
  boxes = [Box.padded(Rect(0, 0, 60, 60), 1_000_000_000), square(10, 10), square(10, 200)]
  expect spread(aligned(boxes, [centers([0, 2])])) fails :out_of_range
}

test "a container whose center is tied to another's right grows twice as much as that one" {
  // Box 3 has container 0's center, and box 4 has its left and container 1's right.
  boxes = [
    group(0, 100, 120, 60),
    wide_padded(60),
    square(10, 10),
    square(40, 200),
    solid(40, 300, 20, 40),
    square(10, 400),
  ]
  alignments = [
    lefts([0, 1]),
    centers([0, 3]),
    lefts([3, 4]),
    Alignment { line: :right, boxes: [1, 4] },
    centers([1, 5]),
  ]

  expect_spread(aligned(boxes, alignments), [
    group(0, 100, 160, 60),
    wide_padded(80),
    square(20, 10),
    square(60, 200),
    solid(60, 300, 20, 40),
    square(20, 400),
  ])
}

fn expect_fitted(before: Diagram, width: Int, boxes: [Box]) {
  axis = each(Axis.all)
  page = if axis == :x { Rect(0, 0, width, 500) } else { Rect(0, 0, 500, width) }
  after = fit(turned(before, axis), page)
  expect after.fits and after.diagram == turned(Diagram { ..before, boxes }, axis)
}

test "fitting resizes a centered container evenly, and so may stop short of the page's edge" {
  before = aligned([group(0, 0, 1000, 100), square(480, 30), square(480, 200)], [centers([0, 2])])
  boxes = [group(0, 0, 530, 100), square(245, 30), square(245, 200)]
  expect fit(before, Rect(0, 0, each(530, 531), 240)).diagram.boxes == boxes
  expect_fitted(before, each(530, 531), boxes)
}

test "fitting stops further short where one container has to change twice as much as another" {
  // Container 0's center is tied to container 1's right, so its width goes in steps of 4.
  boxes = [
    group(0, 100, 400, 60),
    group(0, 0, 200, 60),
    square(80, 10),
    square(180, 200),
    solid(180, 300, 20, 40),
    square(80, 400),
  ]
  alignments = [
    lefts([0, 1]),
    centers([0, 3]),
    lefts([3, 4]),
    Alignment { line: :right, boxes: [1, 4] },
    centers([1, 5]),
  ]

  width = each(120..400)
  after = fit(aligned(boxes, alignments), Rect(0, 0, width, 500))
  expect after.fits and after.diagram.boxes[0].rect.width() == width - width % 4
}

test "rounding doesn't add up along a row of centered containers" {
  var before = drawing([])
  for at in 0..30 {
    before.boxes.extend([group(120 * at, 0, 100, 60), square(120 * at + 30, 100)])
    before.alignments.push(centers([2 * at, 2 * at + 1]))
  }

  width = each(3400..3580)
  bounds = fit(before, Rect(0, 0, width, 500)).diagram.bounds() else panic("it has boxes")
  expect bounds.left == 0 and width - 2 <= bounds.right <= width
}

// Four containers that are aligned by their centers and by their sides, with other boxes below. A
// wire that's 40 long runs from the last container's box to its wall.
fn tied_with_arrowhead(end: Int, others: [Box]) -> Diagram {
  boxes = [
    group(10, 0, 100, 60),
    square(20, 10),
    group(40, 80, 80, 60),
    square(60, 90),
    group(0, 160, 80, 60),
    group(0, 240, 120, 60),
    square(40, 250),
  ]
  alignments = [
    centers([0, 5, 6]),
    centers([1, 4]),
    centers([2, 3]),
    lefts([4, 5]),
    lefts([2, 6]),
    rights([2, 5]),
  ]

  Diagram {
    ..aligned(boxes + others, alignments),
    wires: [arrow(6, 5, [(80, 270), (120, 270)], end: end)],
  }
}

fn size(diagram: Diagram, axis: Axis) -> Int? { diagram.bounds()?.size(axis) }

test "containers that depend on each other grow as far as an arrowhead needs, whatever the room" {
  (axis, axes) = each((Axis.x, Axes.width_first), (Axis.y, Axes.height_first))
  (end, width) = each((40, 120), (50, 140), (100, 240))
  others: List<List<Box>> = [[square(0, 400), square(45, 400)], [square(2000, 400)]]
  after = compact(turned(tied_with_arrowhead(end, each(others)), axis), Options { axes }).diagram
  [start, tip] = after.wires[0].points else panic("the wire is straight")
  expect size(after, axis) == width and tip.on(axis) - start.on(axis) == end
}

test "a drawing whose tied containers grow for an arrowhead still fits a page that has room" {
  before = turned(tied_with_arrowhead(50, [square(2000, 400)]), each(Axis.all))
  expect fit(before, Rect(0, 0, 500, 500)).fits
}

// Three containers that are aligned by their centers and by their sides. The last has this padding
// at its left and right.
fn tied_with_padding(sides: Int) -> Diagram {
  padding = Padding { ..Padding.all(10), left: sides, right: sides }
  last = Box { rect: Rect(0, 160, 100, 60), container: Container { padding } }
  aligned(
    [group(0, 0, 80, 60), square(20, 10), group(20, 80, 60, 60), last, square(30, 170)],
    [centers([0, 1]), centers([2, 3, 4]), lefts([0, 3]), lefts([1, 2]), rights([0, 2])],
  )
}

fn rects(diagram: Diagram) -> List<Rect> { diagram.boxes.map(box => box.rect) }

test "containers that depend on each other grow as far as their padding needs" {
  before = tied_with_padding(40)
  after = spread(before)
  expect rects(after) == [
    Rect(0, 0, 96, 60),
    Rect(28, 10, 40, 40),
    Rect(28, 80, 68, 60),
    Rect(0, 160, 124, 60),
    Rect(42, 170, 40, 40),
  ]

  expect spread(turned(before, :y)) == turned(after, :y)
  expect fit(before, Rect(0, 0, 500, 500)).diagram == after
  expect size(compact(before).diagram, :x) == 124
}

test "containers that depend on each other grow by the least step that gives any padding its room" {
  // The last container's width can only go up in steps of 6.
  sides = each(10..=100)
  expect size(spread(tied_with_padding(sides)), :x) == 100 + max(0, 2 * sides - 60).round_up(6)
}

test "containers that depend on each other grow as far as a room needs" {
  expect rects(open_room(tied_with_padding(10), Point(80, 170), 40, 20)) == [
    Rect(0, 0, 136, 60),
    Rect(48, 10, 40, 40),
    Rect(48, 80, 88, 60),
    Rect(0, 160, 184, 60),
    Rect(72, 170, 40, 40),
    Rect(132, 170, 40, 20),
  ]
}

// Expects compacting to give this width and a chain that names an arrowhead of 35, which a page
// that's too narrow gets too. Returns that chain.
fn expect_arrowhead_named(before: Diagram, width: Int, page_width: Int) -> List<(Int, Reason)> {
  (axis, axes) = each((Axis.x, Axes.width_first), (Axis.y, Axes.height_first))
  after = compact(turned(before, axis), Options { axes })
  chain = if axis == :x { after.width_chain } else { after.height_chain }
  expect size(after.diagram, axis) == width and arrowheads(chain) == [35]

  fitted = fit(before, Rect(0, 0, page_width, 300))
  expect fitted.width_over == width - page_width and arrowheads(fitted.width_chain) == [35]
  chain.map(link => (link.least, link.reason))
}

test "a chain names the arrowhead that sets a centered container's width, though that's rounded up" {
  boxes = [group(0, 0, 400, 60), square(10, 10), square(350, 10), square(180, 100)]
  before = Diagram {
    ..aligned(boxes, [centers([0, 3])]),
    wires: [arrow(1, 2, [(50, 30), (350, 30)], end: 35)],
  }

  expect expect_arrowhead_named(before, 136, 130) == [
    (10, :padding),
    (40, :size),
    (0, :attachment),
    (35, :arrowhead),
    (0, :attachment),
    (40, :size),
    (11, :alignment),
  ]
}

test "a chain names an arrowhead that sets half of a centered container's width from outside" {
  wires = [arrow(1, 0, [(220, 20), (300, 20), (300, 100)], start: 35)]
  before = Diagram { ..aligned([group(0, 100, 400, 60), square(180, 0)], [centers([0, 1])]), wires }
  expect expect_arrowhead_named(before, 130, 100)
    == [(45, :alignment), (40, :size), (0, :attachment), (35, :arrowhead), (10, :clearance)]
}

test "where centering lengthens an arrowhead's own segment, the extra has a link of its own" {
  wires = [arrow(0, 0, [(0, 30), (400, 30)], end: 35)]
  before = Diagram {
    ..aligned([group(0, 0, 400, 60), solid(195, 100, 10, 10)], [centers([0, 1])]),
    wires,
  }

  expect expect_arrowhead_named(before, 36, 30).filter(((least, _)) => least != 0)
    == [(35, :arrowhead), (1, :alignment)]
}

test "where containers are tied together, the extra in a chain may be more than 1" {
  // Container 0's width can only change in steps of 4, so it goes from 240 to 244.
  (end, extra) = each((243, 1), (242, 2), (241, 3))
  boxes = [
    group(0, 0, 240, 60),
    square(100, 80),
    group(100, 140, 140, 60),
    square(150, 220),
    square(900, 0),
  ]
  before = Diagram {
    ..aligned(boxes, [centers([0, 1]), centers([2, 3]), lefts([1, 2]), rights([0, 2])]),
    wires: [arrow(0, 0, [(0, 30), (240, 30)], end: end)],
  }

  chain = compact(before, Options { axes: :width_only }).width_chain
  links = chain.filter(link => link.reason is :arrowhead | :alignment)
  expect links.map(link => (link.least, link.reason)) == [(end, :arrowhead), (extra, :alignment)]
}

test "a chain finds an arrowhead through centered containers that are one inside another" {
  boxes = [group(0, 0, 400, 60), square(10, 10), square(350, 10), square(180, 100)]
  before = Diagram {
    ..aligned(boxes + [Box.padded(Rect(-50, -20, 500, 100), 7)], [centers([0, 3, 4])]),
    wires: [arrow(1, 2, [(50, 30), (350, 30)], end: 35)],
  }

  expect expect_arrowhead_named(before, 150, 140).count(((_, reason)) => reason == :alignment) == 1
}

test "a chain leaves out an arrowhead that doesn't set a centered container's width" {
  boxes = [
    group(0, 0, 400, 160),
    square(10, 10),
    square(350, 10),
    square(180, 200),
    solid(10, 100, 115, 40),
  ]
  before = Diagram {
    ..aligned(boxes, [centers([0, 3])]),
    wires: [arrow(1, 2, [(50, 30), (350, 30)], end: 35)],
  }

  chain = compact(before, Options { axes: :width_only }).width_chain
  expect chain.map(link => (link.least, link.reason)) == [(136, :alignment)]
}
