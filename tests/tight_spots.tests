import squeeze { Box, Container, Link, Padding, Rect, TightSpot, tight_spots }
import ./drawings { drawing, square, wire }

test "boxes that face each other need their clearance" {
  expect tight_spots(drawing([square(0, 0), square(60, 10)])).is_empty()

  link = Link { from: :side(0, :right), to: :side(1, :left), least: 20, reason: :clearance }
  spots = tight_spots(drawing([square(0, 0), square(59, each(10, 40))]))
  expect spots == [TightSpot { axis: :x, link, distance: 19 }]
  expect "{link}" == "20 from the right of box 0 to the left of box 1, for clearance"
}

test "boxes that are corner to corner don't face each other" {
  expect tight_spots(drawing([square(0, 0), square(41, 41)])).is_empty()
}

test "a container needs its padding and its least size" {
  padding = Padding { left: 5, top: 25, right: 5, bottom: 5 }
  group = Box { rect: Rect(0, 0, 50, 69), container: Container { padding, min_width: 60 } }
  spots = tight_spots(drawing([group, square(5, 24)]))
  expect spots.map(spot => (spot.axis, spot.link.reason, spot.distance))
    == [(:x, :size, 50), (:y, :padding, 24)]
}

test "a wire needs its clearance from its own box, once it has turned" {
  turning = wire(0, 1, [(40, 20), (49, 20), (49, 120), (100, 120)])
  spots = tight_spots(drawing([square(0, 0), square(100, 100)], [turning]))
  expect spots.map(spot => (spot.link.from, spot.link.to)) == [(:side(0, :right), :segment(0, 1))]
}

test "a small jog, an end near a corner and two ends that are close together are all valid" {
  wires = [
    wire(0, 1, [(40, 1), (100, 1)]),
    wire(0, 1, [(40, 3), (100, 3)]),
    wire(0, 1, [(40, 30), (70, 30), (70, 31), (100, 31)]),
  ]

  expect tight_spots(drawing([square(0, 0), square(100, 0)], wires)).is_empty()
}

test "a malformed diagram is refused" {
  expect tight_spots(drawing([square(0, 0), square(10, 10)])) fails :boxes_overlap(0, 1)
}
