// Diagrams of an ordinary size, in which each wire is near most of the others. Solving for every
// such pair takes cubic time, and would run these tests past their limit.

import squeeze { Diagram, Rect, compact }
import ./drawings { drawing, square, wire }

// One box, wired to a column of others along a single trunk.
fn tree(leaves: Int) -> Diagram {
  boxes = [square(0, 0)] + List.filled_by(leaves, leaf => square(300, 100 * leaf + 100))
  wires = List.filled_by(leaves, leaf => {
    y = 100 * leaf + 120
    wire(0, leaf + 1, [(40, 20), (150, 20), (150, y), (300, y)])
  })

  drawing(boxes, wires)
}

test "a thousand wires can share a trunk" {
  expect compact(tree(1000)).diagram.bounds() == Rect(0, 0, 100, 5 + 1000 * 60 - 20)
}
