// One call's answer is the next one's input, as it is in an editor. Compacted drawings have far
// more parts that are just level, or just at their clearance, than fresh sketches do.

import random { Rng }
import squeeze { Axes, Clearances, Diagram, NoRoom, Options, Point, compact, spread }
import ./models/guarantees { expect_no_tighter, expect_same_structure }
import ./models/plain { widen }
import ./support/checks { expect_real_conflict, expect_room }
import ./support/sketches { Spacing, sketch }

test "a series of calls keeps the promises at each step" {
  seed = each(0..500)
  var rng = random.new(u64(seed) + 1), diagram = sketch(u64(seed), Spacing.all[seed % 3])
  for _ in 0..8 {
    if rng.below(4) == 0 { diagram.clearances = any_clearances(edit rng) }
    next = if rng.below(3) == 0 { with_room(edit rng, diagram) } else { slid(edit rng, diagram) }
    after = Diagram { ..next, boxes: next.boxes[..diagram.boxes.size] }
    expect_same_structure(diagram, after)
    expect_no_tighter(diagram, after)
    diagram = next
  }
}

fn any_clearances(edit rng: Rng) -> Clearances {
  most = 1 + rng.below(25)
  Clearances {
    box_to_box: 1 + rng.below(most),
    box_to_wire: 1 + rng.below(most),
    wire_to_wire: 1 + rng.below(most),
  }
}

fn slid(edit rng: Rng, diagram: Diagram) -> Diagram {
  options = Options { axes: Axes.all[rng.below(4)], keep_tight_spots: rng.below(2) == 0 }
  (if rng.below(3) == 0 {
    spread(diagram)
  } else {
    compact(diagram, options).diagram
  }) catch NoRoom.conflict(links) {
    expect_real_conflict(links, widen(diagram, _ => true))
    diagram
  }
}

fn with_room(edit rng: Rng, diagram: Diagram) -> Diagram {
  bounds = diagram.bounds() else panic("a sketch has a box")
  at = Point(
    bounds.left + rng.below(bounds.width() + 2),
    bounds.top + rng.below(bounds.height() + 2),
  )
  expect_room(diagram, at, 1 + rng.below(12), 1 + rng.below(12)) else diagram
}
