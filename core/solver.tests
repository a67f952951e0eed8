type Node = Int where 0 <= it < 5
type Offset = Int where -6 <= it <= 6

// Bellman and Ford's method. Returns none if it never settles.
fn plain_push_apart(start: [Int], gaps: [Gap]) -> List<Int>? {
  var positions = copy start
  for _ in 0..=start.size {
    before = copy positions
    for gap in gaps {
      positions[gap.to] = max(positions[gap.to], positions[gap.from] + gap.least)
    }

    if positions == before { return positions }
  }

  none
}

test "pushing apart moves as little as it can, or finds a real conflict" (
  start: [Offset; 5],
  wanted: List<(Node, Node, Offset)>,
) {
  positions = start[..].map(position => Int(position))
  gaps = wanted.map(((from, to, least)) => Gap { from, to, least })
  expected = plain_push_apart(positions, gaps)

  found = push_apart(positions, gaps) catch conflict {
    cycle = conflict.gaps.map(index => gaps[index])
    expect expected is none and cycle.sum(gap => gap.least) > 0
    for at, gap in cycle { expect gap.to == cycle[(at + 1) % cycle.size].from }
    return
  }

  expect expected == found
}

test "a push carries along what's tied to it" {
  gaps = [
    Gap { from: 0, to: 2, least: 10 },
    Gap { from: 1, to: 2, least: 3 },
    Gap { from: 2, to: 1, least: -3 },
  ]

  expect push_apart([0, 1, 4, 5], gaps) == [0, 7, 10, 5]
}

type Position = Int where 0 <= it <= 5

fn length(spans: [Span], positions: [Int]) -> Int {
  spans.sum(span => positions[span.high] - positions[span.low])
}

// Node 0 is the anchor, and the others lie from 0 to 5, so that every placement can be tried.
test "pulling together finds the best of all placements" (
  start: [Position; 4],
  wanted: List<(Node, Node, Position)>,
  first: List<(Node, Node)>,
  second: List<(Node, Node)>,
) {
  positions = [0] + start[..].map(position => Int(position))
  var gaps = wanted.first_items(6).map(((from, to, slack)) => {
    Gap { from, to, least: positions[to] - positions[from] - slack }
  })

  for node in 1..5 {
    gaps.extend([Gap { from: 0, to: node, least: 0 }, Gap { from: node, to: 0, least: -5 }])
  }

  goals = [first, second].map(pairs => pairs.map(((low, high)) => Span { low, high }))

  placements =
    List.filled_by(6.pow(4), code => [0] + List.filled_by(4, digit => code / 6.pow(digit) % 6))
  best = placements
    .filter(placement => gaps.all(gap => gap.slack(placement) >= 0))
    .min_by(
      placement => (length(goals[0], placement), length(goals[1], placement), placement.sum())
    )

  expect best == pull_together(positions, gaps, goals, 0)
}

test "a node goes to the side that more spans pull it to" {
  gaps = [
    Gap { from: 0, to: 1, least: 10 },
    Gap { from: 1, to: 2, least: 10 },
    Gap { from: 0, to: 2, least: 100 },
  ]

  spans = [Span { low: 0, high: 1 }, Span { low: 1, high: 2 }, Span { low: 1, high: 2 }]
  expect pull_together([7, 50, 500], gaps, [spans], 0) == [7, 97, 107]
}
