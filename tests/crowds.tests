// Diagrams of an ordinary size, in which each wire is near most of the others. Solving for every
// such pair takes cubic time, and would run these tests past their limit.

import squeeze { Box, Clearances, Diagram, Options, Rect, compact }
import ./support/drawings { drawing, square, wire }

// One box, wired to a column of others along a single trunk.
fn tree(leaves: Int) -> Diagram {
  boxes = [square(0, 0)] + List.filled_by(leaves, leaf => square(300, 100 * leaf + 100))
  wires = List.filled_by(leaves, leaf => {
    y = 100 * leaf + 120
    wire(0, leaf + 1, [(40, 20), (150, 20), (150, y), (300, y)])
  })

  drawing(boxes, wires)
}

test "a thousand wires can share a trunk" {
  expect compact(tree(1000)).diagram.bounds() == Rect(0, 0, 100, 5 + 1000 * 60 - 20)
}

// One box, wired to a column of others by wires that turn down side by side.
fn fan(leaves: Int, clearances: Clearances) -> Diagram {
  (height, pitch) = (10 * leaves + 10, clearances.box_to_box + 40)
  column = height + pitch
  boxes = [Box.solid(Rect(0, 0, 40, height))]
    + List.filled_by(leaves, leaf => square(column, height + pitch * leaf))
  wires = List.filled_by(leaves, leaf => {
    (x, top, bottom) = (height + 40 - 10 * leaf, 10 * leaf + 10, height + pitch * leaf + 20)
    wire(0, leaf + 1, [(40, top), (x, top), (x, bottom), (column, bottom)])
  })

  Diagram { boxes, wires, clearances }
}

test "many wires can run close together among boxes that are kept far apart" {
  before = fan(2000, Clearances { box_to_box: 5000, box_to_wire: 10, wire_to_wire: 2 })
  after = compact(before, Options { axes: :width_only }).diagram
  expect after.bounds()?.width() == 40 + 5000 + 40
}
