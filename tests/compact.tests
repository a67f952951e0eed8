import squeeze {
  Alignment, Axes, Box, Container, Diagram, Line, NoRoom, Options, Padding, Rect, Wire, compact,
  spread, tight_spots,
}
import ./models/guarantees {
  expect_clearances, expect_no_larger, expect_no_tighter, expect_same_structure,
}
import ./models/plain { widen }
import ./support/checks { expect_real_conflict }
import ./support/drawings { drawing, square, wire }
import ./support/sketches { Spacing, sketch }

fn compacted(diagram: Diagram, axes: Axes = :width_first) -> Diagram {
  compact(diagram, Options { axes }).diagram
}

expect compacted(drawing([])) == drawing([])
expect compacted(drawing([square(-7, 9)])) == drawing([square(-7, 9)])

test "wired boxes close up to their clearance" {
  before = drawing([square(100, 100), square(500, 110)], [wire(0, 1, [(140, 120), (500, 120)])])
  expect compacted(before)
    == drawing([square(100, 100), square(160, 110)], [wire(0, 1, [(140, 120), (160, 120)])])
}

test "the axis that goes first takes the empty space" {
  before = drawing([square(0, 0), square(200, 200)])
  expect compacted(before, :width_first).boxes[1] == square(0, 60)
  expect compacted(before, :height_first).boxes[1] == square(60, 0)
  expect compacted(before, :width_only).boxes[1] == square(0, 200)
  expect compacted(before, :height_only).boxes[1] == square(200, 0)
}

test "a box doesn't slide under another that it would be too close to" {
  expect compacted(drawing([square(0, 0), square(200, 59)]), :width_only).boxes[1] == square(60, 59)
  expect compacted(drawing([square(0, 0), square(200, 60)]), :width_only).boxes[1] == square(0, 60)
}

test "boxes that are corner to corner don't make a valid drawing grow" {
  before = drawing([square(0, 0), square(43, 43)])
  expect compacted(before) == before
}

test "a box that's free to move goes where its wire is shortest" {
  boxes = [Box.solid(Rect(0, 0, 400, 40)), square(0, 60)]
  after = compacted(drawing(boxes, [wire(0, 1, [(300, 40), (300, 80), (40, 80)])]))
  expect after.boxes[1] == square(250, 60)
  expect after.wires == [wire(0, 1, [(300, 40), (300, 80), (290, 80)])]
}

test "a container shrinks around its boxes, but not below its least size" {
  container = Container {
    padding: Padding { left: 5, top: 25, right: 6, bottom: 7 },
    min_width: each(1, 200),
  }

  before =
    drawing([Box { rect: Rect(0, 0, 500, 500), container }, square(100, 100), square(300, 100)])
  expected = [
    Rect(0, 0, max(111, container.min_width), 72),
    Rect(5, 25, 40, 40),
    Rect(65, 25, 40, 40),
  ]
  expect compacted(before).boxes.map(box => box.rect) == expected
}

test "an empty container shrinks to its padding" {
  expect compacted(drawing([Box.padded(Rect(0, 0, 90, 9), 8)])).boxes[0].rect == Rect(0, 0, 16, 9)
}

test "an end that may slide lets its box move further" {
  straight = wire(0, 1, [(30, 40), (30, 100)])
  boxes = [square(0, 0), square(20, 100)]
  expect compacted(drawing(boxes, [straight])).boxes[1] == square(20, 60)
  expect compacted(drawing(boxes, [Wire { ..straight, ends_slide: true }])).boxes[1]
    == square(0, 60)
}

test "aligned boxes move together" {
  boxes = [square(0, 0), square(200, 0), square(200, 100)]
  alignments = [Alignment { line: each(Line.left, :center, :right), boxes: [1, 2] }]
  expect compacted(drawing(boxes), :width_only).boxes[2] == square(0, 100)
  expect compacted(Diagram { ..drawing(boxes), alignments }, :width_only).boxes[2]
    == square(60, 100)
}

test "centers that are half a unit apart keep that offset" {
  offset = each(0, 1)
  boxes = [square(0, 0), Box.solid(Rect(200, 0, 41, 40)), square(200 + offset, 100)]
  before = Diagram { ..drawing(boxes), alignments: [Alignment { line: :center, boxes: [1, 2] }] }
  expect compacted(before, :width_only).boxes
    == [square(0, 0), Box.solid(Rect(60, 0, 41, 40)), square(60 + offset, 100)]
}

test "a container that's aligned by its center shrinks about it" {
  boxes = [Box.padded(Rect(0, 0, 200, 200), 5), square(80, 80)]
  after = compacted(Diagram {
    ..drawing(boxes),
    alignments: [Alignment { line: :center, boxes: [0, 1] }],
  })

  expect after.boxes.map(box => box.rect) == [Rect(0, 0, 50, 50), Rect(5, 5, 40, 40)]
}

test "wires that cross go on crossing" {
  before = drawing(
    [square(0, 200), square(400, 200), square(200, 0), square(200, 400)],
    [wire(0, 1, [(40, 220), (400, 220)]), wire(2, 3, [(220, 40), (220, 400)])],
  )

  expect compacted(before) == drawing(
    [square(0, 60), square(60, 60), square(30, 0), square(30, 120)],
    [wire(0, 1, [(40, 80), (60, 80)]), wire(2, 3, [(50, 40), (50, 120)])],
  )
}

test "wires that share a trunk go on sharing it" {
  boxes = [square(0, 100), square(300, 0), square(300, 200)]
  up = wire(0, 1, [(40, 120), (150, 120), (150, 20), (300, 20)])
  down = wire(0, 2, [(40, 120), (150, 120), (150, 220), (300, 220)])
  after = compacted(drawing(boxes, [up, down]))
  expect after.wires[0].points[..2] == after.wires[1].points[..2]
  expect after.bounds() == Rect(0, 0, 100, 100)
}

test "a box stays on its side of one that it faced, though it no longer faces it" {
  before = drawing([square(0, 0), Box.solid(Rect(0, 200, 440, 40)), square(500, 200)])
  expect compacted(before, :height_first).boxes[2] == square(460, 0)
}

test "compacting again may shrink a drawing further" {
  long = Box.solid(Rect(0, 60, 440, 40))
  before = drawing([square(0, 0), Box.solid(Rect(0, 200, 440, 40)), square(500, 200)])
  once = compacted(before, :height_first)
  expect once.boxes == [square(0, 0), long, square(460, 0)]
  expect compacted(once, :height_first).boxes == [square(0, 0), long, square(60, 0)]
}

test "tight spots are spread out, unless they're to be kept" {
  before = drawing([square(0, 0), square(45, 0), square(300, 0)])
  expect compacted(before).boxes == [square(0, 0), square(60, 0), square(120, 0)]
  kept = compact(before, Options { keep_tight_spots: true }).diagram
  expect kept.boxes == [square(0, 0), square(45, 0), square(105, 0)]
}

test "a padding and a least size may be kept as tight spots" {
  container = Container { padding: Padding.all(10), min_width: 80 }
  before = drawing([Box { rect: Rect(0, 0, 50, 60), container }, square(5, 10)])
  expect compact(before, Options { keep_tight_spots: true }).diagram == before
  expect compacted(before).boxes == [Box { rect: Rect(0, 0, 80, 60), container }, square(10, 10)]
}

test "a box stays out of an outer container's padding, even if its own container is in it" {
  before = drawing([
    Box.padded(Rect(0, 0, 300, 300), 30),
    Box.padded(Rect(2, 2, 200, 200), 1),
    square(90, 90),
  ])
  expect compact(before, Options { keep_tight_spots: true }).diagram.boxes[2] == square(30, 30)
}

test "a drawing that's as large as the coordinates allow can be compacted" {
  before = drawing([square(-1_000_000_000, -1_000_000_000), square(999_999_960, 999_999_960)])
  expect compacted(before).bounds() == Rect(-1_000_000_000, -1_000_000_000, 40, 100)
}

test "compacting a valid drawing keeps every promise" {
  seed = each(0..1000)
  before = sketch(u64(seed), :roomy)
  expect tight_spots(before).is_empty()
  expect_promises(before, Axes.all[seed % 4])
}

test "compacting a drawing that's only just valid keeps every promise" {
  seed = each(0..1000)
  before = spread(sketch(u64(seed), each(Spacing.cramped, :dense))) catch NoRoom.conflict(_) {
    return
  }

  expect_promises(before, Axes.all[seed % 4])
}

fn expect_promises(before: Diagram, axes: Axes) {
  after = compacted(before, axes)
  expect_same_structure(before, after)
  expect_clearances(before, after)
  expect_clearances(after, after)
  expect_no_larger(before, after)
  expect tight_spots(after).is_empty()
}

test "a cramped drawing gets its clearances" {
  seed = each(0..1000)
  before = sketch(u64(seed), each(Spacing.cramped, :dense))
  after = compacted(before, Axes.all[seed % 4]) catch NoRoom.conflict(links) {
    return expect_real_conflict(links, widen(before, _ => true))
  }

  expect_same_structure(before, after)
  expect_clearances(before, after)
  expect tight_spots(after).is_empty()
}

test "keeping tight spots always works, and makes nothing larger or tighter" {
  // Seed 3578 once slid a box into an outer container's padding.
  seed = each(List.filled_by(1000, seed => seed) + [3578])
  before = sketch(u64(seed), each(Spacing.cramped, :dense))
  after = compact(before, Options { axes: Axes.all[seed % 4], keep_tight_spots: true }).diagram
  expect_same_structure(before, after)
  expect_no_tighter(before, after)
  expect_no_larger(before, after)
}
