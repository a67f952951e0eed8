import ../tests/support/sketches { sketch }
import ./diagram { Clearances }

test "a diagram that's taken apart goes back together" (seed: u64) {
  diagram = sketch(seed, :cramped)
  expect Layout(Checked(diagram)).diagram() == diagram
}

test "moving a bar stretches the segments at its ends" {
  boxes = [Box.solid(Rect(0, 0, 10, 10)), Box.solid(Rect(50, 20, 10, 10))]
  wire = Wire { from: 0, to: 1, points: [Point(10, 5), Point(30, 5), Point(30, 25), Point(50, 25)] }
  clearances = Clearances { box_to_box: 1, box_to_wire: 1, wire_to_wire: 1 }
  var layout = Layout(Checked(Diagram { boxes, wires: [wire], clearances }))

  parts = layout.x.bars[4..].map(bar => bar.part)
  expect parts == [:end(0, :from), :segment(0, 1), :end(0, :to)]
  expect layout.shapes(:x)[4..] == [Rect(10, 5, 0, 0), Rect(30, 5, 0, 20), Rect(50, 25, 0, 0)]

  layout.x.positions[5] = 15
  expect layout.points_of(0) == [Point(10, 5), Point(15, 5), Point(15, 25), Point(50, 25)]
}
