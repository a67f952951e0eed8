// The solver gives no wrong answers to try the audit on, so these tests make their own.

import random
import ../tests/models/guarantees
import ../tests/models/plain
import ../tests/support/drawings { arrow, beside, drawing, square, wire }
import ../tests/support/sketches { Spacing, sketch }
import ./diagram { Alignment, Box, Clearances, Container, Line, Padding, Wire }
import ./geometry { Axis, Rect }
import ./rules { Link }

fn fault(before: Diagram, after: Diagram) -> Promise? { breach(before, after, :kept) }

fn wired(points: [(Int, Int)], ends_slide: Bool = false) -> Diagram {
  drawing([square(0, 0), square(200, 100)], [Wire { ..wire(0, 1, points), ends_slide }])
}

fn zigzag(start: Int, x: Int, end: Int) -> List<(Int, Int)> {
  [(40, start), (x, start), (x, end), (200, end)]
}

test "a wire has to keep its turns, and stay on its boxes" {
  before = wired(zigzag(20, 100, 120), ends_slide: true)
  expect fault(before, wired(zigzag(30, 150, 110), ends_slide: true)) is none

  wrong: List<List<(Int, Int)>> = [
    [],
    [(40, 20), (100, 20), (100, 60), (150, 60), (150, 120), (200, 120)],
    [(41, 20), (100, 20), (100, 120), (200, 120)],
    [(40, 20), (100, 20), (100, 120), (240, 120)],
    zigzag(20, 40, 120),
    zigzag(20, 300, 120),
    zigzag(40, 100, 120),
    zigzag(20, 100, 141),
  ]

  expect fault(before, wired(each(wrong), ends_slide: true)) == :routes
  expect fault(before, Diagram { ..before, wires: [] }) == :routes
}

test "an end that's fixed has to keep its spot" {
  after = wired(each(zigzag(21, 100, 120), zigzag(20, 100, 121)))
  expect fault(wired(zigzag(20, 100, 120)), after) == :routes
}

fn pointed(x: Int) -> Diagram {
  drawing([square(0, 0), square(200, 100)], [arrow(0, 1, zigzag(20, x, 120), 30, 50)])
}

test "an arrowhead keeps the room that it needs, or else all that it had" {
  expect fault(pointed(100), pointed(each(70, 150))) is none
  expect fault(pointed(100), pointed(each(69, 151))) == :arrowheads
  expect breach(pointed(60), pointed(60), :widened) is none
  expect fault(pointed(60), pointed(59)) == :arrowheads
}

fn straight(x: Int) -> Diagram {
  drawing([square(0, 0), square(x, 0)], [arrow(1, 0, [(x, 20), (40, 20)], 30, 50)])
}

test "two arrowheads on a straight wire need room for both" {
  expect fault(straight(200), straight(120)) is none
  expect fault(straight(200), straight(119)) == :arrowheads
}

// Two wires run from one column of boxes to another, and turn at these positions.
fn two_wires(first: Int, second: Int) -> Diagram {
  drawing(
    [square(0, 0), square(200, 100), square(0, 60), square(200, 160)],
    [wire(0, 1, zigzag(20, first, 120)), wire(2, 3, zigzag(80, second, 180))],
  )
}

test "wires that cross, share a path or stay apart have to go on doing so" {
  (was, now) = (each(80, 100, 120), each(80, 100, 120))
  expect fault(two_wires(100, was), two_wires(100, now))
    == if was == now { none } else { :crossings }
}

test "a wire may not start to cross a container" {
  plain = wired(zigzag(20, 100, 120))
  before = Diagram { ..plain, boxes: plain.boxes + [Box.padded(Rect(120, 40, 30, 30), 5)] }
  expect fault(before, Diagram { ..before, wires: [wire(0, 1, zigzag(20, 135, 120))] })
    == :crossings
}

test "boxes that faced each other keep their order and clearance, even once they're out of view" {
  before = beside(100, each(0, 40))
  y = each(0, 500)
  expect fault(before, beside(60, y)) is none
  expect fault(before, beside(each(59, -100), y)) == :distances
}

test "boxes that didn't face each other may pass, but not come within their clearance" {
  expect fault(beside(100, 100), each(beside(-100, 100), beside(60, 0), beside(41, 60))) is none
  expect fault(beside(100, 100), each(beside(59, 0), beside(59, 59))) == :distances
  expect fault(beside(43, 43), beside(43, 43)) is none
  expect fault(beside(43, 43), each(beside(42, 43), beside(43, 42))) == :distances
}

test "a tight spot has to be widened, or else get no tighter" {
  expect breach(beside(45, 0), beside(45, 0), :kept) is none
  expect breach(beside(45, 0), beside(44, 0), :kept) == :distances
  expect breach(beside(45, 0), beside(59, 0), :widened) == :distances
  expect breach(beside(45, 0), beside(60, 0), :widened) is none
}

test "wires keep their own clearances" {
  expect fault(two_wires(150, 100), two_wires(55, 50)) is none
  expect fault(two_wires(150, 100), each(two_wires(54, 50), two_wires(55, 49))) == :distances
}

fn framed(x: Int, y: Int, width: Int = 200, height: Int = 200) -> Diagram {
  padding = Padding { left: 5, top: 25, right: 6, bottom: 7 }
  container = Container { padding, min_width: 150, min_height: 160 }
  drawing([Box { rect: Rect(0, 0, width, height), container }, square(x, y)])
}

test "a container keeps its padding and its least size" {
  expect fault(framed(80, 80), each(framed(5, 25), framed(154, 153), framed(80, 80, 150, 160)))
    is none
  wrong = each(
    framed(4, 25),
    framed(5, 24),
    framed(155, 153),
    framed(154, 154),
    framed(80, 80, 149, 160),
    framed(80, 80, 150, 159),
  )
  expect fault(framed(80, 80), wrong) == :containers
  expect fault(wrong, wrong) is none and breach(wrong, wrong, :widened) == :containers
}

// A wire runs right through a container, at this height.
fn crossed(y: Int, height: Int = 200) -> Diagram {
  drawing(
    [framed(0, 0, 200, height).boxes[0], square(-100, y - 20), square(300, y - 20)],
    [wire(1, 2, [(-60, y), (300, y)])],
  )
}

test "a wire may not get into the padding that it runs along, or deeper into it" {
  expect fault(crossed(100), crossed(25)) is none and fault(crossed(100), crossed(24)) == :padding
  expect breach(crossed(20), crossed(20), :widened) is none
  expect fault(crossed(20), crossed(19)) == :padding

  thin = Clearances { box_to_box: 1, box_to_wire: 1, wire_to_wire: 1 }
  before = Diagram { ..crossed(170), clearances: thin }
  expect fault(before, crossed(170, 177)) is none and fault(before, crossed(170, 176)) == :padding
}

test "a box doesn't get into a container, or out of one" {
  expect fault(framed(300, 300), framed(80, 80)) == :containers
  expect fault(framed(80, 80), framed(300, 300)) == :distances
}

test "an alignment holds exactly as it did" {
  line = each(Line.all)
  (x, y) = if line.axis == :x { (0, 100) } else { (100, 0) }
  before = Diagram { ..beside(x, y), alignments: [Alignment { line, boxes: [0, 1] }] }
  expect fault(before, beside(2 * x, 2 * y)) is none
  expect fault(before, beside(x + 1, y + 1)) == :alignments
}

fn two_centered(width: Int) -> Diagram {
  boxes = [0, 100].map(y => Box.padded(Rect(0, y, width, 40), 5))
  Diagram { ..drawing(boxes), alignments: [Alignment { line: :center, boxes: [0, 1] }] }
}

test "a centered container's width may only change by an even number" {
  expect fault(two_centered(40), two_centered(each(38, 42))) is none
  expect fault(two_centered(40), two_centered(each(39, 41))) == :alignments
}

test "boxes that are corner to corner may not be slid into a tight spot" {
  spots = each(TightSpots.all)
  expect breach(beside(43, 43), beside(43, 43), spots) is none
  expect breach(beside(43, 43), beside(43, 30), spots) == :distances
  expect has_tight_spots(beside(59, 40)) and not has_tight_spots(beside(60, 40))
}

// This stands in for a solver that's given too few rules, by packing one axis with some links
// slackened.
test "an answer that the audit lets through is right by the slow model too" {
  var passed = 0, caught = 0
  for seed in 0..3000 {
    var rng = random.new(u64(seed))
    before = sketch(u64(seed), Spacing.all[seed % 3])
    axis = Axis.all[rng.below(2)]
    start = plain.positions(before, axis)
    wanted = (plain.links_since(before, before, axis) + plain.center_links(before, axis))
      .filter(link => link.reason != :order)
      .map(link => plain.eased(link, start))

    ignored = wanted[rng.below(wanted.size)]
    kept = wanted.map(link => {
      is_missed = link.reason == ignored.reason and link.from == ignored.from
      if is_missed {
        Link { ..link, least: if link.least > 0 { 1 } else { link.least - 1 } }
      } else {
        link
      }
    })

    packed = plain.packed(start, kept) else panic("they held")
    after = plain.placed(before, axis, packed)
    if fault(before, after) is not none {
      caught += 1
    } else if sizes(after) == sizes(before) {
      passed += 1
      guarantees.expect_same_structure(before, after)
      guarantees.expect_no_tighter(before, after)
    }
  }

  expect passed > 300 and caught > 300
}

// The audit leaves these out, since it's proved that they don't change.
fn sizes(diagram: Diagram) -> List<(Int, Int)> {
  diagram.boxes
    .filter(box => not box.is_container())
    .map(box => (box.rect.width(), box.rect.height()))
}
