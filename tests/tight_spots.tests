import squeeze {
  Axis, Box, Clearances, Container, Diagram, Link, Padding, Reason, Rect, TightSpot, tight_spots,
}
import ./models/parts { clearance, least_size, may_be_close, padding, strokes }
import ./support/drawings { drawing, square, wire }
import ./support/sketches { Spacing, sketch }

test "boxes that face each other need their clearance" {
  expect tight_spots(drawing([square(0, 0), square(60, 10)])).is_empty()

  link = Link { from: :side(0, :right), to: :side(1, :left), least: 20, reason: :clearance }
  spots = tight_spots(drawing([square(0, 0), square(59, each(10, 40))]))
  expect spots == [TightSpot { axis: :x, link, distance: 19 }]
  expect "{link}" == "20 from the right of box 0 to the left of box 1, for clearance"
}

test "boxes that are corner to corner don't face each other" {
  expect tight_spots(drawing([square(0, 0), square(41, 41)])).is_empty()
}

test "a container needs its padding and its least size" {
  titled = Padding { left: 5, top: 25, right: 5, bottom: 5 }
  group = Box { rect: Rect(0, 0, 50, 69), container: Container { padding: titled, min_width: 60 } }
  spots = tight_spots(drawing([group, square(5, 24)]))
  expect spots.map(spot => (spot.axis, spot.link.reason, spot.distance))
    == [(:x, :size, 50), (:y, :padding, 24)]
}

test "a wire needs its clearance from its own box, once it has turned" {
  turning = wire(0, 1, [(40, 20), (49, 20), (49, 120), (100, 120)])
  spots = tight_spots(drawing([square(0, 0), square(100, 100)], [turning]))
  expect spots.map(spot => (spot.link.from, spot.link.to)) == [(:side(0, :right), :segment(0, 1))]
}

test "a small jog, an end near a corner and two ends that are close together are all valid" {
  wires = [
    wire(0, 1, [(40, 1), (100, 1)]),
    wire(0, 1, [(40, 3), (100, 3)]),
    wire(0, 1, [(40, 30), (70, 30), (70, 31), (100, 31)]),
  ]

  expect tight_spots(drawing([square(0, 0), square(100, 0)], wires)).is_empty()
}

test "two segments of a wire are only a jog if just one joins them" {
  looping = wire(0, 1, [
    (40, 20),
    (100, 20),
    (100, 60),
    (70, 60),
    (70, 90),
    (150, 90),
    (150, 60),
    (103, 60),
    (103, 120),
    (200, 120),
  ])
  spots = tight_spots(drawing([square(0, 0), square(200, 100)], [looping]))
  expect spots.map(spot => (spot.link.from, spot.link.to)) == [(:segment(0, 1), :segment(0, 7))]
}

test "listing the tight spots of a malformed diagram fails" {
  expect tight_spots(drawing([square(0, 0), square(10, 10)])) fails :boxes_overlap(0, 1)
}

// Wire 0 ends on the inside of a container's left wall, and wire 1 passes outside that wall.
fn passing_an_end(distance: Int) -> Diagram {
  x = 100 - distance
  Diagram {
    boxes: [
      Box.padded(Rect(100, 100, 100, 100), 5),
      square(140, 130),
      square(70, 0),
      square(70, 260),
    ],
    wires: [wire(1, 0, [(140, 150), (100, 150)]), wire(2, 3, [(x, 40), (x, 260)])],
    clearances: Clearances { box_to_box: 5, box_to_wire: 4, wire_to_wire: 10 },
  }
}

test "a wire's end needs its clearance from a wire on the other side of the wall" {
  link = Link { from: :segment(1, 0), to: :end(0, :to), least: 10, reason: :clearance }
  expect tight_spots(passing_an_end(4)) == [TightSpot { axis: :x, link, distance: 4 }]
  expect tight_spots(passing_an_end(10)).is_empty()
  expect squeeze.spread(passing_an_end(4)).boxes[0].rect.left == 106
}

test "the tight spots are the ones that trying every pair of parts finds" {
  diagram = sketch(u64(each(0..500)), each(Spacing.cramped, :dense))
  var expected = Set<TightSpot>()
  for axis in Axis.all {
    all = strokes(diagram, axis)
    for a in all {
      for b in all {
        (least, reason) = if clearance(diagram, a, b) is some(room) and not may_be_close(a, b) {
          (room, Reason.clearance)
        } else if padding(diagram, a, b) is some(room) {
          (room, Reason.padding)
        } else {
          (least_size(diagram, a, b) else continue, Reason.size)
        }

        if b.at - a.at < least {
          link = Link { from: a.part, to: b.part, least, reason }
          expected.add(TightSpot { axis, link, distance: b.at - a.at })
        }
      }
    }
  }

  spots = tight_spots(diagram)
  expect Set.of(spots) == expected and spots.size == expected.size
}
