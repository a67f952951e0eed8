import random

// Nodes 0 to 5 are the ends of three spans, and each span is centered on one of the nodes after
// them.
const node_count = 8

fn three_spans(positions: [Int], anchors: [Int]) -> Centered {
  var centered = Centered { groups: [], ties: [] }
  for at, anchor in anchors {
    (low, high) = (2 * at, 2 * at + 1)
    centered.groups.push([Span { low, high }])
    for (from, to) in [(anchor, low), (low, anchor), (low, high), (high, low)] {
      centered.ties.push(Gap { from, to, least: positions[to] - positions[from] })
    }
  }

  centered
}

fn fits(positions: [Int], gaps: [Gap], anchors: [Int], growths: [Int]) -> Bool {
  var resized = copy positions
  for at, growth in growths {
    resized[2 * at] -= growth
    resized[2 * at + 1] += growth
  }

  _ = solver.push_apart(positions, gaps + three_spans(resized, anchors).ties) catch _ {
    return false
  }

  true
}

test "spans that depend on each other in any way get sizes that fit, or a real conflict" {
  var grew = 0
  for seed in 0..20000 {
    var rng = random.new(u64(seed))
    count = 1 + seed % 3
    positions = List.filled_by(node_count, node => node % 2 * 8 + rng.below(8))
    anchors = List.filled_by(count, _ => 6 + rng.below(2))
    gaps = List.filled_by(rng.below(13), _ => {
      (from, to) = (rng.below(node_count), rng.below(node_count))
      Gap {
        from,
        to,
        least: if from == to { 0 } else { positions[to] - positions[from] + rng.below(9) - 5 },
      }
    })

    centered = three_spans(positions, anchors)
    after = push_apart(positions, gaps, centered) catch conflict {
      cycle = conflict.gaps.map(index => (gaps + centered.ties)[index])
      expect cycle.sum(gap => gap.least) > 0
      for at, gap in cycle { expect gap.to == cycle[(at + 1) % cycle.size].from }

      choices =
        List.filled_by(8.pow(count), code => List.filled_by(count, at => code / 8.pow(at) % 8))
      expect not choices.any(growths => fits(positions, gaps, anchors, growths))
      continue
    }

    expect gaps.all(gap => gap.slack(after) >= 0)
    moves = List.filled_by(node_count, node => after[node] - positions[node])
    growths = List.filled_by(count, at => moves[anchors[at]] - moves[2 * at])
    expect moves.min() == 0 and growths.all(growth => growth >= 0)
    for at, growth in growths {
      expect moves[2 * at + 1] - moves[anchors[at]] == growth
      var less = copy growths
      less[at] -= 1
      expect growth == 0 or not fits(positions, gaps, anchors, less)
    }

    if growths.sum() > 0 { grew += 1 }
  }

  expect grew > 1000
}

const concentric: List<Int> = [-10, 10, -10, 10, -10, 10, 0, 0]

test "spans that would chase each other forever are a conflict" {
  // Span 0 has to reach further left than span 1, and no further right.
  gaps = [Gap { from: 0, to: 2, least: 1 }, Gap { from: 1, to: 3, least: 0 }]
  expect push_apart(concentric, gaps, three_spans(concentric, [6, 6])) fails Conflict { .. }
}

test "spans that hold each other back give up needless growth quickly" {
  // Spans 0 and 1 stay within 1 of each other, and one of them or span 2 has to grow a long way.
  far = Gap { from: each(0, 2, 4), to: each(1, 3, 5), least: 1_000_000_000 }
  other = Gap { from: each(0..7), to: each(0..7), least: each(0, 300_000_000) }
  gaps = [Gap { from: 0, to: 2, least: -1 }, Gap { from: 2, to: 0, least: -1 }, far, other]
  after = push_apart(concentric, gaps, three_spans(concentric, [6, 6, 6])) catch _ { return }

  growths = List.filled_by(3, at => after[6] - after[2 * at] - 10)
  for at, growth in growths {
    var less = copy growths
    less[at] -= 1
    expect growth == 0 or not fits(concentric, gaps, [6, 6, 6], less)
  }
}

type Node = Int where 0 <= it < 5
type Offset = Int where -6 <= it <= 6
type Slack = Int where 0 <= it <= 5

fn can_hold(positions: [Int], gaps: [Gap]) -> Bool {
  _ = solver.push_apart(positions, gaps) catch _ { return false }
  true
}

test "stretching meets the wishes that it can in full, and then as much of the others" (
  start: [Offset; 5],
  wanted: List<(Node, Node, Slack)>,
  asked: List<(Node, Node, Offset)>,
) {
  positions = start[..].map(position => Int(position))
  gaps = wanted.first_items(8).map(((from, to, slack)) => {
    Gap { from, to, least: positions[to] - positions[from] - slack }
  })

  wishes = asked.first_items(6).map(((from, to, least)) => Gap { from, to, least })
  var granted = copy gaps, unmet = List<Gap>()
  for wish in wishes.sorted_by(wish => positions[wish.to]) {
    if can_hold(positions, granted + [wish]) { granted.push(wish) } else { unmet.push(wish) }
  }

  for wish in unmet {
    var part = wish
    while not can_hold(positions, granted + [part]) { part.least -= 1 }
    granted.push(part)
  }

  (placed, _) = stretch(positions, gaps, Centered { groups: [], ties: [] }, wishes)
  expect placed == solver.push_apart(positions, granted)
}
