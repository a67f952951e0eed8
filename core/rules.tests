import ../tests/support/sketches { Spacing, sketch }
import ./checked { Checked }
import ./diagram { Diagram }

// For each pair of bars, the least distance that a chain of rules implies. Tight spots are taken as
// they are, so that no loop of rules adds up to more than 0.
fn implied(rules: [Rule], positions: [Int], from: Int) -> List<Int?> {
  var least: List<Int?> = List.filled(positions.size, none)
  least[from] = 0
  ordered = rules.map(rule => rule.gap).sorted_by(gap => positions[gap.from])
  loop {
    before = copy least
    for gap in ordered {
      start = least[gap.from] else continue
      total = start + min(gap.least, positions[gap.to] - positions[gap.from])
      least[gap.to] = max(least[gap.to] else total, total)
    }

    if least == before { return least }
  }
}

fn for_every_pair(layout: Layout, axis: Axis, keeps_tight_spots: Bool = false) -> List<Rule> {
  bars = layout.track(axis).bars
  shapes = layout.shapes(axis)
  closeness = Closeness { layout, axis, keeps_tight_spots }
  var book = Book { layout, axis }
  book.add_structure(closeness)
  for low, a in shapes {
    for high, b in shapes {
      if a.left < b.left and closeness.clearance(Pair(shapes, low, high)) is some(clearance) {
        book.rules.push(Rule.of(clearance))
      } else if low < high and a.meets(b) and bars[low].is_wire() and bars[high].is_wire() {
        book.tie(low, high, :junction)
      }
    }
  }

  take book.rules
}

// Whether the two differ only in which bar of a trunk they name.
fn is_same_rule(a: Rule, b: Rule, heads: [Int?]) -> Bool {
  (heads[a.gap.from] else a.gap.from) == (heads[b.gap.from] else b.gap.from)
    and (heads[a.gap.to] else a.gap.to) == (heads[b.gap.to] else b.gap.to)
    and (a.gap.least, a.reason, a.is_facing) == (b.gap.least, b.reason, b.is_facing)
}

test "the pairs that the sweep skips are kept apart by those that it finds" (
  seed: u64,
  spacing: Spacing,
) {
  layout = Layout(Checked(sketch(seed, spacing)))
  for axis in Axis.all {
    heads = Trunks(layout.track(axis).bars, layout.shapes(axis)).heads
    positions = layout.track(axis).positions
    swept = of(layout, axis)
    tight = unmet(layout, axis)

    for _, group in for_every_pair(layout, axis).group_by(rule => rule.gap.from) {
      least = implied(swept, positions, group[0].gap.from)
      for rule in group {
        if rule.gap.slack(positions) < 0 {
          expect tight.has(rule) and swept.any(other => is_same_rule(other, rule, heads))
        } else {
          expect least[rule.gap.to] is some(distance) and distance >= rule.gap.least
        }
      }
    }
  }
}

test "the pairs that the sweep skips are still kept apart once close gaps have been widened" {
  seed = each(0..300)
  var layout = Layout(Checked(sketch(u64(seed), each(Spacing.cramped, :dense))))
  axis = each(Axis.all)
  for edit position in layout.track(axis).positions { position *= 9 }

  positions = layout.track(axis).positions
  swept = of(layout, axis, true)
  for _, group in for_every_pair(layout, axis, true).group_by(rule => rule.gap.from) {
    least = implied(swept, positions, group[0].gap.from)
    for rule in group {
      expect least[rule.gap.to] is some(distance) and distance >= rule.gap.least
    }
  }
}

// The solver goes through the rules about once for each wire, so they mustn't grow with the square.
test "drawing each wire many times adds only a few rules for each new bar" (
  seed: u64,
  spacing: Spacing,
) {
  diagram = sketch(seed, spacing)
  once = Layout(Checked(diagram))
  often = Layout(Checked(Diagram { ..diagram, wires: List.filled(12, diagram.wires).join([]) }))
  for axis in Axis.all {
    new_bars = often.track(axis).bars.size - once.track(axis).bars.size

    // A bar may be tied to its trunk and to two boxes, and a tie is two rules.
    expect of(often, axis).size <= of(once, axis).size + 6 * new_bars
  }
}

// Returns the clearances on one axis that have this many wires at their two ends.
fn between_wires(diagram: Diagram, axis: Axis, wires: Int) -> List<Rule> {
  layout = Layout(Checked(diagram))
  bars = layout.track(axis).bars
  of(layout, axis).filter(rule => {
    rule.reason == :clearance
      and [rule.gap.from, rule.gap.to].count(bar => bars[bar].is_wire()) == wires
  })
}

test "a wide clearance between one kind of parts adds no rules between the others" (
  seed: u64,
  spacing: Spacing,
  axis: Axis,
) {
  diagram = sketch(seed, spacing)
  wires = each(0, 1, 2)
  var wide = copy diagram
  if wires != 0 { wide.clearances.box_to_box = 1000 }
  if wires != 1 { wide.clearances.box_to_wire = 1000 }
  if wires != 2 { wide.clearances.wire_to_wire = 1000 }
  expect between_wires(wide, axis, wires).size == between_wires(diagram, axis, wires).size
}
