import squeeze {
  Alignment, Axes, Box, Compacted, Container, Diagram, Fitted, Malformed, Options, Padding, Rect,
  compact, fit,
}
import ./support/drawings { drawing, square, wire }

fn squares(corners: [(Int, Int)]) -> Diagram { drawing(corners.map(((x, y)) => square(x, y))) }

fn row(lefts: [Int]) -> Diagram { squares(lefts.map(x => (x, 0))) }

fn corners(diagram: Diagram) -> List<(Int, Int)> {
  diagram.boxes.map(box => (Int(box.rect.left), Int(box.rect.top)))
}

// Expects it to fit, with nothing over and no chains.
fn fitted(before: Diagram, page: Rect, options: Options = Options {}) -> Diagram {
  answer = fit(before, page, options)
  expect answer == Fitted { diagram: answer.diagram, fits: true }
  answer.diagram
}

test "fitting moves every part the same share of the way, and no further than it takes" {
  before = row([0, 160, 520])
  expect fitted(before, Rect(0, 0, 360, 100)) == row([0, 110, 320])
  expect fitted(before, Rect(0, 0, 359, 100)) == row([0, 109, 319])
  expect fitted(before, Rect(0, 0, 160, 40)) == row([0, 60, 120])
}

// Two boxes in a container that has room for a title, with a wire that arches between them.
fn arch(rect: Rect, lefts: (Int, Int), top: Int, wire_y: Int) -> Diagram {
  container = Container { padding: Padding { ..Padding.all(10), top: 40 } }
  (from, to) = (lefts.0 + 20, lefts.1 + 20)
  drawing(
    [Box { rect, container }, square(lefts.0, top), square(lefts.1, top)],
    [wire(1, 2, [(from, top), (from, wire_y), (to, wire_y), (to, top)])],
  )
}

test "fitting moves containers' walls and wires by the same share as boxes" {
  before = arch(Rect(0, 0, 300, 200), (20, 200), 100, 70)
  page = Rect(0, 0, 210, 150)
  expect fitted(before, page) == arch(page, (15, 135), 75, 55)
  expect fitted(before, page, Options { axes: :width_only })
    == arch(Rect(0, 0, 210, 200), (15, 135), 100, 70)
}

test "fitting the second axis keeps the order of parts that faced each other at first" {
  before =
    drawing([square(0, 300), Box.solid(Rect(200, 0, 40, 140)), Box.solid(Rect(200, 200, 40, 140))])
  expect corners(fitted(before, Rect(0, 0, 100, 320))) == [(0, 230), (0, 0), (60, 180)]
}

fn stairs() -> Diagram { squares([(0, 0), (200, 100), (300, 200)]) }

test "if fitting falls short in one order of the axes, the other is tried afresh" {
  expect fitted(stairs(), Rect(0, 0, 196, 40)) == row([0, 88, 156])
}

test "a drawing that's small enough is only moved onto the page, by as little as possible" {
  before = row([0, 160, 520])
  expect fitted(before, Rect(0, 0, 560, 40)) == before
  expect fitted(before, Rect(-500, -500, 2000, 2000)) == before
  expect fitted(before, Rect(100, -50, 600, 80)) == squares([(100, -10), (260, -10), (620, -10)])
}

test "fitting moves wires with their boxes, even from one end of the coordinates to the other" {
  at = each(-1_000_000_000, 0)
  before =
    drawing([square(at, 0), square(at + 100, 0)], [wire(0, 1, [(at + 40, 20), (at + 100, 20)])])
  expect fitted(before, Rect(999_999_860, 7, 140, 40)) == drawing(
    [square(999_999_860, 7), square(999_999_960, 7)],
    [wire(0, 1, [(999_999_900, 27), (999_999_960, 27)])],
  )
}

test "fitting spreads tight spots first, unless they're kept" {
  before = row([0, 45, 400])
  expect fitted(before, Rect(0, 0, 300, 40)) == row([0, 60, 260])
  expect fitted(before, Rect(0, 0, 300, 40), Options { keep_tight_spots: true })
    == row([0, 45, 260])
  expect fitted(before, Rect(0, 0, 500, 40)) == row([0, 60, 400])
  expect fitted(before, Rect(0, 0, 500, 40), Options { keep_tight_spots: true }) == before
}

test "when nothing less will do, fitting takes what compacting gives" {
  tall = Box.solid(Rect(100, 200, 40, 140))
  before = drawing([square(0, 200), tall, square(200, 100), Box.solid(Rect(0, 0, 140, 40))])
  expect corners(fitted(before, Rect(0, 0, 140, 200))) == [(0, 120), (60, 60), (0, 60), (0, 0)]
}

test "a drawing that's too large stays where compacting left it, in the order that suits the page" {
  answer = fit(stairs(), Rect(10, 10, 150, 50))
  expect answer.diagram == row([0, 60, 120]) and not answer.fits
  expect answer.width_over == 10 and answer.height_over == 0
  expect answer.width_chain.map(link => link.least) == [40, 20, 40, 20, 40]
  expect answer.height_chain.is_empty()
}

test "if both orders suit a page alike, the options' one wins, and each axis has its chain" {
  options = Options { axes: each(Axes.width_first, :height_first) }
  Compacted { diagram, width_chain, height_chain } = compact(stairs(), options)
  (width_over, height_over) = if options.axes == :width_first { (10, 130) } else { (130, 10) }
  expect fit(stairs(), Rect(0, 0, 30, 30), options)
    == Fitted { diagram, fits: false, width_over, height_over, width_chain, height_chain }
}

test "with options for one axis, the other needn't fit, and only spreading moves things along it" {
  before = squares([(0, 0), (0, 45)])
  expect fitted(before, Rect(100, 900, 40, 0), Options { axes: :width_only })
    == squares([(100, 0), (100, 60)])

  answer = fit(before, Rect(100, 900, 0, 70), Options { axes: :height_only })
  expect answer.diagram == squares([(0, 0), (0, 60)]) and not answer.fits
  expect answer.width_over == 0 and answer.width_chain.is_empty() and answer.height_over == 30
}

test "an empty diagram fits any page" {
  page = each(Rect(5, 5, 0, 0), Rect(0, 0, 100, 100))
  expect fitted(drawing([]), page, Options { axes: each(Axes.all) }) == drawing([])
}

test "a page with no width or height is just too small" {
  (page, over) = each(
    (Rect(0, 0, 0, 500), (40, 0)),
    (Rect(0, 0, 500, 0), (0, 40)),
    (Rect(0, 0, 0, 0), (40, 160)),
  )

  answer = fit(stairs(), page)
  expect not answer.fits and (answer.width_over, answer.height_over) == over
}

test "fitting a diagram that's malformed or can't be spread fails as compacting does" {
  page = each(Rect(0, 0, 10, 10), Rect(0, 0, 1000, 1000))
  expect fit(row([0, 30]), page) fails Malformed.boxes_overlap(0, 1)
  expect fit(row([999_999_915, 999_999_960]), page) fails :out_of_range

  stuck = Diagram {
    ..drawing([square(0, 0), square(50, 0), Box.solid(Rect(0, 100, 90, 40))]),
    alignments: [
      Alignment { line: :left, boxes: [0, 2] },
      Alignment { line: :right, boxes: [1, 2] },
    ],
  }

  expect fit(stuck, page) fails :conflict(_)
}
