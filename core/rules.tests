import ../tests/sketches { Spacing, sketch }
import ./checked { Checked }
import ./diagram { Diagram }

// For each pair of bars, the least distance that a chain of rules implies. Tight spots are taken as
// they are, so that no loop of rules adds up to more than 0.
fn implied(rules: [Rule], positions: [Int], from: Int) -> List<Int?> {
  var least: List<Int?> = List.filled(positions.size, none)
  least[from] = 0
  ordered = rules.map(rule => rule.gap).sorted_by(gap => positions[gap.from])
  loop {
    before = copy least
    for gap in ordered {
      start = least[gap.from] else continue
      total = start + min(gap.least, positions[gap.to] - positions[gap.from])
      least[gap.to] = max(least[gap.to] else total, total)
    }

    if least == before { return least }
  }
}

test "the pairs that the sweep skips are kept apart by those that it finds" (
  seed: u64,
  spacing: Spacing,
) {
  layout = Layout(Checked(sketch(seed, spacing)))
  for axis in Axis.all {
    shapes = layout.shapes(axis)
    positions = layout.track(axis).positions
    swept = of(layout, axis)

    var every_pair = List<Pair>()
    for low, a in shapes {
      for high, b in shapes {
        if a.left < b.left or (a.left == b.left and low < high) {
          every_pair.push(Pair(shapes, low, high))
        }
      }
    }

    for _, group in for_pairs(layout, axis, every_pair).group_by(rule => rule.gap.from) {
      least = implied(swept, positions, group[0].gap.from)
      for rule in group {
        if rule.gap.slack(positions) < 0 {
          expect swept.has(rule)
        } else {
          expect least[rule.gap.to] is some(distance) and distance >= rule.gap.least
        }
      }
    }
  }
}

// The solver goes through the rules about once for each wire, so they mustn't grow with the square.
test "drawing each wire many times adds only a few rules for each new bar" (
  seed: u64,
  spacing: Spacing,
) {
  diagram = sketch(seed, spacing)
  once = Layout(Checked(diagram))
  often = Layout(Checked(Diagram { ..diagram, wires: List.filled(12, diagram.wires).join([]) }))
  for axis in Axis.all {
    new_bars = often.track(axis).bars.size - once.track(axis).bars.size

    // A bar may be tied to its trunk and to two boxes, and a tie is two rules.
    expect of(often, axis).size <= of(once, axis).size + 6 * new_bars
  }
}
