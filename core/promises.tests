// Promises tried one at a time on wrong answers. audit.tests tries whole diagrams.

import ../tests/support/drawings { beside, drawing, square, wire }
import ./diagram { Box }
import ./layout { Side }

fn wired(x: Int) -> Diagram {
  Diagram { ..beside(200, 100), wires: [wire(0, 1, [(40, 20), (x, 20), (x, 120), (200, 120)])] }
}

test "a drawing stays within its bounds only if none of its edges moves out" {
  before = wired(100)
  expect stays_within(before, before) and stays_within(before, beside(60, 0))
  expect not stays_within(
    before,
    each(beside(201, 0), beside(0, 101), beside(-1, 60), beside(60, -1)),
  )
  expect not stays_within(before, wired(241))
}

fn is_clear(before: Diagram, at: Point, room: Rect) -> Bool {
  has_clear_room(before, Diagram { ..before, boxes: before.boxes + [Box.solid(room)] }, at)
}

test "a room has to be clear of boxes and wires" {
  at = Point(60, 60)
  expect is_clear(wired(100), at, each(Rect(60, 30, 30, 30), Rect(110, 0, 70, 110)))
  too_close = [
    Rect(59, 30, 30, 30),
    Rect(60, 29, 30, 30),
    Rect(60, 30, 31, 30),
    Rect(110, 0, 71, 110),
  ]
  on_top = [Rect(60, 50, 100, 10), Rect(-50, -50, 400, 400)]
  expect not is_clear(wired(100), at, each(too_close[..] + on_top[..]))
}

test "a room has to be in the container where it was asked for, and out of its padding" {
  before = drawing([Box.padded(Rect(0, 0, 100, 100), 8)])
  expect is_clear(before, Point(1, 1), Rect(8, 8, 84, 84))
  expect not is_clear(before, Point(1, 1), each(Rect(7, 8, 9, 9), Rect(200, 0, 9, 9)))
  expect not is_clear(before, Point(-1, -1), Rect(8, 8, 84, 84))
}

fn link(from: (Int, Side), to: (Int, Side), least: Int) -> Link {
  Link { from: :side(from.0, from.1), to: :side(to.0, to.1), least, reason: :size }
}

test "a chain has to join up, reach both edges and have no slack" {
  row = drawing([square(0, 0), square(60, 0), square(60, 100)])
  first = link((0, :left), (0, :right), 40)
  gap = link((0, :right), (1, :left), 20)
  last = link((1, :left), (1, :right), 40)
  expect is_tight_chain(row, :x, [first, gap, last])
  expect not is_tight_chain(row, :y, [first, gap, last])

  wrong: List<List<Link>> = [
    [],
    [first, gap],
    [gap, last],
    [first, gap, link((2, :left), (2, :right), 40)],
    [first, Link { ..gap, least: 19 }, Link { ..last, least: 41 }],
  ]

  expect not is_tight_chain(row, :x, each(wrong))
}

test "only an alignment's link right after an arrowhead's may account for its slack" {
  row = drawing([square(0, 0), square(60, 0)])
  (first, last) = (link((0, :left), (0, :right), 40), link((1, :left), (1, :right), 40))
  short = Link { ..link((0, :right), (1, :left), 19), reason: :arrowhead }
  surplus = Link { ..link((1, :left), (1, :left), 1), reason: :alignment }
  expect is_tight_chain(row, :x, [first, short, surplus, last])

  wrong: List<List<Link>> = [
    [first, short, last],
    [first, short, Link { ..surplus, least: 2 }, Link { ..last, least: 39 }],
    [first, short, Link { ..surplus, reason: :size }, last],
    [first, Link { ..short, reason: :clearance }, surplus, last],
    [first, Link { ..short, least: 21 }, Link { ..surplus, least: -1 }, last],
  ]

  expect not is_tight_chain(row, :x, each(wrong))
}

test "a line that only touched another may not come to cross it" {
  bar = Move { was: Rect(10, 0, 0, 20), now: Rect(10, 0, 0, 20) }
  touching = Rect(0, 5, 10, 0)
  expect keeps_contact(bar, Move { was: touching, now: Rect(3, 9, 7, 0) })
  expect not keeps_contact(bar, Move {
    was: touching,
    now: each(Rect(0, 5, 11, 0), Rect(0, 0, 10, 0)),
  })
}

test "boxes that were apart may not come to touch" {
  (before, after) = (beside(100, 0), beside(40, 0))
  first = moved_box(before, after, 0) else panic("there are two boxes")
  second = moved_box(before, after, 1) else panic("there are two boxes")
  expect not keeps_nesting(before, :kept, first, second)
}
