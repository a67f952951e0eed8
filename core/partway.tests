import ./solver { Span }

fn tied(a: Int, b: Int, positions: [Int]) -> List<Gap> {
  distance = positions[b] - positions[a]
  [Gap { from: a, to: b, least: distance }, Gap { from: b, to: a, least: -distance }]
}

test "a span that has to make up for others' rounding doesn't grow past the size that it had" {
  // Three spans end to end are as long as a fourth. Halfway, two of them are each rounded inward by
  // as much as the fourth is, and the third hasn't changed.
  from: List<Int> = [0, 10, 10, 20, 20, 30, 0, 30]
  to: List<Int> = each([0, 10, 10, 18, 18, 26, 0, 26], [0, 8, 8, 16, 16, 26, 0, 26])
  gaps = [(1, 2), (3, 4), (0, 6), (5, 7)].flat_map(((a, b)) => tied(a, b, from))
  spans = List.filled_by(4, at => Span { low: 2 * at, high: 2 * at + 1 })
  centered = Centered {
    groups: spans.map(span => [span]),
    ties: spans.flat_map(span => tied(span.low, span.high, from)),
  }

  placed = placement(from, to, gaps, centered, 28)
  expect extent(placed) == 28 and gaps.all(gap => gap.slack(placed) == 0)
  expect spans[..3].map(span => placed[span.high] - placed[span.low]).sorted() == [8, 10, 10]
}
