type Node = Int where 0 <= it < 5
type Offset = Int where -6 <= it <= 6

// Bellman and Ford's method. Returns none if it never settles.
fn plain_push_apart(start: [Int], gaps: [Gap]) -> List<Int>? {
  var positions = copy start
  for _ in 0..=start.size {
    before = copy positions
    for gap in gaps {
      positions[gap.to] = max(positions[gap.to], positions[gap.from] + gap.least)
    }

    if positions == before { return positions }
  }

  none
}

test "pushing apart moves as little as it can, or finds a real conflict" (
  start: [Offset; 5],
  wanted: List<(Node, Node, Offset)>,
) {
  positions = start[..].map(position => Int(position))
  gaps = wanted.map(((from, to, least)) => Gap { from, to, least })
  expected = plain_push_apart(positions, gaps)

  found = push_apart(positions, gaps) catch conflict {
    cycle = conflict.gaps.map(index => gaps[index])
    expect expected is none and cycle.sum(gap => gap.least) > 0
    for at, gap in cycle { expect gap.to == cycle[(at + 1) % cycle.size].from }
    return
  }

  expect expected == found
}

test "a push carries along what's tied to it" {
  gaps = [
    Gap { from: 0, to: 2, least: 10 },
    Gap { from: 1, to: 2, least: 3 },
    Gap { from: 2, to: 1, least: -3 },
  ]

  expect push_apart([0, 1, 4, 5], gaps) == [0, 7, 10, 5]
}
