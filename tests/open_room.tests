import random { Rng }
import squeeze { Box, Diagram, Link, NoRoom, Point, Rect, open_room, tight_spots }
import ./support/checks { expect_room }
import ./support/drawings { drawing, square, wire }
import ./support/sketches { Spacing, centered_sketch, pointed_sketch, sketch }

expect open_room(drawing([]), Point(3, 4), 40, 40) == drawing([square(3, 4)])

test "room opens between two boxes, and their wire stretches past it" {
  before = drawing([square(0, 0), square(60, 0), square(0, 200)], [wire(0, 1, [(40, 5), (60, 5)])])
  after = open_room(before, Point(50, 20), 40, 40)
  expect after.boxes == [square(0, 0), square(120, 0), square(0, 200), square(60, 20)]
  expect after.wires == [wire(0, 1, [(40, 5), (120, 5)])]
}

test "room inside a container makes it grow" {
  after =
    open_room(drawing([Box.padded(Rect(0, 0, 56, 56), 8), square(8, 8)]), Point(20, 50), 40, 40)
  expect after.boxes == [Box.padded(Rect(0, 0, 68, 116), 8), square(8, 8), square(20, 68)]
}

test "opening room leaves tight spots elsewhere alone" {
  after = open_room(drawing([square(0, 0), square(45, 0)]), Point(0, 100), 40, 40)
  expect after.boxes == [square(0, 0), square(45, 0), square(0, 100)]
}

test "a room may be close to a corner, but not to a side that it faces" {
  before = drawing([square(0, 0)])
  expect open_room(before, Point(41, 41), 40, 40) == drawing([square(0, 0), square(41, 41)])
  expect open_room(before, Point(41, 40), 40, 40) == drawing([square(0, 0), square(60, 40)])
}

test "room can't be opened on top of something" {
  boxes = [square(0, 0), square(100, 0), Box.padded(Rect(0, 100, 50, 50), 8)]
  before = drawing(boxes, [wire(0, 1, [(40, 20), (100, 20)])])
  spot = each(Point(5, 5), Point(40, 5), Point(70, 20), Point(50, 120))
  expect open_room(before, spot, 1, 1) fails :occupied
}

test "the room between two wires that are fixed to a box is limited" {
  wires = [wire(0, 1, [(40, 5), (100, 5)]), wire(0, 1, [(40, 35), (100, 35)])]
  before = drawing([square(0, 0), square(100, 0)], wires)
  expect open_room(before, Point(70, 15), 5, 10).boxes[2].rect == Rect(70, 15, 5, 10)
  expect open_room(before, Point(70, 15), 5, 11) fails :conflict(_)
}

test "a conflict puts the gap from a wire to the room down to its clearance" {
  boxes = [Box.solid(Rect(0, 0, 40, 80)), Box.solid(Rect(200, 0, 40, 80))]
  before = drawing(boxes, [wire(0, 1, [(40, 60), (200, 60)]), wire(0, 1, [(40, 20), (200, 20)])])
  _ = open_room(before, Point(100, each(45, 50)), 40, 40) catch NoRoom.conflict(links) {
    expect links.has(Link {
      from: :segment(1, 0),
      to: :side(2, :top),
      least: 10,
      reason: :clearance,
    })

    expect links.all(link => link.reason != :order)
    return
  }

  panic("it should have failed")
}

// Opens a room of any size at any point of an area.
fn expect_any_room(before: Diagram, area: Rect, edit rng: Rng) {
  at = Point(area.left + rng.below(area.width()), area.top + rng.below(area.height()))
  _ = expect_room(before, at, 1 + rng.below(60), 1 + rng.below(60))
}

test "opening room keeps every promise" {
  // Seed 21979 once pushed a box into an outer container's padding.
  seed = each(List.filled_by(2000, seed => seed) + [21979])
  is_roomy = seed % 2 == 0
  before = sketch(u64(seed), if is_roomy { :roomy } else { each(Spacing.cramped, :dense) })
  if is_roomy { expect tight_spots(before).is_empty() }
  var rng = random.new(u64(seed))
  expect_any_room(before, before.bounds() else panic("a sketch has a box"), edit rng)
}

test "opening room grows centered containers no more than it must" {
  seed = each(0..2000)
  before = centered_sketch(u64(seed), Spacing.all[seed % 3])
  var rng = random.new(u64(seed) + 1)
  around = before.boxes[rng.below(before.boxes.size)].rect
  expect_any_room(before, around, edit rng)
}

test "opening room leaves arrowheads their room, and otherwise moves parts as little as it can" {
  seed = each(0..1000)
  before = pointed_sketch(seed)
  var rng = random.new(u64(seed) + 1)
  expect_any_room(before, before.bounds() else panic("a sketch has a box"), edit rng)
}

test "room between wires that are fixed to two boxes is opened, or refused for true reasons" {
  var rng = random.new(u64(each(0..500)))
  boxes = [Box.solid(Rect(0, 0, 40, 80)), Box.solid(Rect(200, 0, 40, 80))]
  heights = List.filled_by(2 + rng.below(3), _ => 1 + rng.below(79))
  before = drawing(boxes, heights.map(y => wire(0, 1, [(40, y), (200, y)])))
  _ = expect_room(before, Point(100, rng.below(80)), 40, 1 + rng.below(60))
}
