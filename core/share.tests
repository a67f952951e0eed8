type Position = Int where -20 <= it <= 20
type Slack = Int where 0 <= it <= 40

// Every two nodes that start too far apart call for some share, and this is the largest of those.
fn plain_least(from: [Int], to: [Int], size: Int) -> Share {
  var most = Share { part: 0, whole: 1 }
  for a in 0..from.size {
    for b in 0..from.size {
      (was, now) = (from[b] - from[a], to[b] - to[a])
      if was > size and (was - size) * most.whole > most.part * (was - now) {
        most = Share { part: was - size, whole: was - now }
      }
    }
  }

  most
}

test "the share is the least that fits, and rounding leaves the size exact" (
  moves: List<(Position, Position)>,
  slack: Slack,
) {
  from = moves.map(move => Int(move.0))
  to = moves.map(move => Int(move.1))
  size = extent(to) + slack
  share = Share.least(from, to, size)
  expected = plain_least(from, to, size)
  expect share.part * expected.whole == expected.part * share.whole
  expect extent(moves.map(move => share.between(move.0, move.1))) == min(size, extent(from))
}

test "a node that overtakes the outermost one on the way calls for a larger share" {
  // The first two alone would need 60 ÷ 100, but the third is outermost by then.
  expect Share.least([0, 100, 80], [0, 0, 20], 40) == Share { part: 40, whole: 60 }
}

test "nodes can pass each other from one end of the coordinates to the other" {
  far = 1_000_000_000
  share = Share.least([-far, far], [far - 2, -far], 2 * far - 1)
  expect share == Share { part: 1, whole: 4 * far - 2 }
  expect share.between(far, -far) - share.between(-far, far - 2) == 2 * far - 1
}
