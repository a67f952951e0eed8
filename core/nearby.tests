type Small = Int where 0 <= it <= 20

test "the nearby pairs are the same as trying them all finds" (
  shapes: List<(Small, Small, Small, Small)>,
  distance: Small,
) {
  rects = shapes.map(((x, y, width, height)) => Rect(3 * x, 3 * y, width, height))

  var found = List<(Int, Int)>()
  each_pair(rects, distance, (a, b) => {
    expect rects[a].left <= rects[b].left
    found.push((min(a, b), max(a, b)))
  })

  var expected = List<(Int, Int)>()
  for i, a in rects {
    for j, b in rects {
      apart = max(max(a.left - b.right, b.left - a.right), max(a.top - b.bottom, b.top - a.bottom))
      if i < j and apart <= distance { expected.push((i, j)) }
    }
  }

  expect found.sorted() == expected
}

test "finding the nearby pairs in a tall column doesn't take quadratic time" {
  rects = List.filled_by(50_000, row => Rect(0, 10 * row, 100, 9))
  var count = 0
  each_pair(rects, 1, (_, _) => { count += 1 })
  expect count == 49_999
}
