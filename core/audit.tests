// The solver gives no wrong answers to try the audit on, so these are written by hand.

import ../tests/drawings { drawing, square, wire }
import ./diagram { Box, Wire }
import ./geometry { Rect }

fn wired(points: [(Int, Int)], ends_slide: Bool = false) -> Diagram {
  drawing([square(0, 0), square(200, 100)], [Wire { ..wire(0, 1, points), ends_slide }])
}

fn zigzag(start: Int, x: Int, end: Int) -> List<(Int, Int)> {
  [(40, start), (x, start), (x, end), (200, end)]
}

test "a wire has to keep its turns, and stay on its boxes" {
  before = wired(zigzag(20, 100, 120), ends_slide: true)
  expect breach(before, wired(zigzag(30, 150, 110), ends_slide: true)) is none

  wrong: List<List<(Int, Int)>> = [
    [],
    [(40, 20), (100, 20), (100, 60), (150, 60), (150, 120), (200, 120)],
    [(41, 20), (100, 20), (100, 120), (200, 120)],
    [(40, 20), (100, 20), (100, 120), (240, 120)],
    zigzag(20, 40, 120),
    zigzag(20, 300, 120),
    zigzag(40, 100, 120),
    zigzag(20, 100, 141),
  ]

  expect breach(before, wired(each(wrong), ends_slide: true)) == :routes
  expect breach(before, Diagram { ..before, wires: [] }) == :routes
}

test "an end that's fixed has to keep its spot" {
  after = wired(each(zigzag(21, 100, 120), zigzag(20, 100, 121)))
  expect breach(wired(zigzag(20, 100, 120)), after) == :routes
}

// Two wires run from one column of boxes to another, and turn at these positions.
fn two_wires(first: Int, second: Int) -> Diagram {
  drawing(
    [square(0, 0), square(200, 100), square(0, 60), square(200, 160)],
    [wire(0, 1, zigzag(20, first, 120)), wire(2, 3, zigzag(80, second, 180))],
  )
}

test "wires that cross, share a path or stay apart have to go on doing so" {
  (was, now) = (each(80, 100, 120), each(80, 100, 120))
  expect breach(two_wires(100, was), two_wires(100, now))
    == if was == now { none } else { :crossings }
}

test "a wire may not start to cross a container" {
  plain = wired(zigzag(20, 100, 120))
  before = Diagram { ..plain, boxes: plain.boxes + [Box.padded(Rect(120, 40, 30, 30), 5)] }
  expect breach(before, Diagram { ..before, wires: [wire(0, 1, zigzag(20, 135, 120))] })
    == :crossings
}
