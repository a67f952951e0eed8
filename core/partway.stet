// Finds a placement of a given size on the way from one placement to a smaller one.
//
// Without centered spans, that's just the least share of the way. A centered span has to change by
// an even number, so it's rounded differently, and then its neighbors may have to give way.

import ./resizer { Centered }
import ./share { Share, extent }
import ./solver { Gap }

// The gaps have to hold in both placements, and the ties are for the sizes in `from`. `from` has to
// be larger than `size`, and `to` no larger. The result keeps the low end that they share.
pub fn placement(from: [Int], to: [Int], gaps: [Gap], centered: Centered, size: Int) -> List<Int> {
  longest = List.filled_by(from.size, node => (to[node] - from[node]).abs()).max()
    else panic("there are no nodes")

  var share = Share.least(from, to, size), step = 1
  while share.part < share.whole {
    if rounded(from, to, share, gaps, centered) is some(placed) and extent(placed) <= size {
      drift = lowest(placed) - lowest(from)
      return placed.map(position => position - drift)
    }

    // The node with the longest way to go goes 1 further, then 2, then 4. All the way always works.
    share = Share { part: min(share.between(0, longest) + step, longest), whole: longest }
    step *= 2
  }

  copy to
}

fn lowest(positions: [Int]) -> Int { positions.min() else panic("there are no nodes") }

// Returns a placement close to this share, or none if no sizes were found for the centered spans.
fn rounded(from: [Int], to: [Int], share: Share, gaps: [Gap], centered: Centered) -> List<Int>? {
  var placed = List.filled_by(from.size, node => share.between(from[node], to[node]))
  if centered.groups.is_empty() { return placed }

  // A center is rounded down like the boxes that it's aligned with, and its span is rounded inward.
  var limits = List<Gap>()
  for span in centered.groups.flat_map(group => group) {
    (low_move, high_move) = (to[span.low] - from[span.low], to[span.high] - from[span.high])
    shift = share.between(0, (high_move + low_move) / 2)
    growth = share.between(0, (high_move - low_move) / 2)
    placed[span.low] = from[span.low] + shift - growth
    placed[span.high] = from[span.high] + shift + growth

    // It may have to grow back, but never past the larger of its two sizes.
    most = max(from[span.high] - from[span.low], to[span.high] - to[span.low])
    limits.push(Gap { from: span.high, to: span.low, least: -most })
  }

  ties = centered.ties.map(tie => Gap { ..tie, least: placed[tie.to] - placed[tie.from] })
  resizer.push_apart(placed, gaps + limits, Centered { ..centered, ties }, :rough) catch _ { none }
}
