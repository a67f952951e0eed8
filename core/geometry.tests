const square = Rect(0, 0, 10, 10)

test "rectangles that only touch meet, but don't enter each other" {
  neighbor = each(Rect(10, 0, 5, 5), Rect(10, 10, 5, 5), Rect(-5, 0, 30, 0))
  expect square.meets(neighbor) and not square.is_entered_by(neighbor)
}

expect not square.meets(Rect(11, 0, 5, 5))
expect square.is_entered_by(Rect(-5, 5, 30, 0))
expect square.encloses(Rect(1, 1, 8, 8)) and not square.encloses(Rect(1, 1, 9, 8))
expect square.outline_has(Point(10, 3)) and not square.outline_has(Point(9, 3))
expect square.union(Rect(-5, 5, 1, 20)) == Rect(-5, 0, 15, 25)
