import squeeze { Diagram, Link, NoRoom, spread }
import ./support/drawings { drawing, square }

fn refusal(diagram: Diagram) -> Text {
  _ = spread(diagram) catch problem { return "{problem}" }
  "none"
}

test "a refusal says what's wrong, and where" {
  expect refusal(drawing([square(0, 0), square(40, 0)])) == "boxes 0 and 1 touch or overlap"

  out = Link { from: :end(3, :from), to: :segment(4, 1), least: 5, reason: :clearance }
  back = Link { from: :segment(4, 1), to: :end(3, :from), least: 0, reason: :junction }
  expect "{NoRoom.conflict([out, back])}"
    == "these can't all hold: "
      + "5 from the start of wire 3 to segment 1 of wire 4, for clearance; "
      + "0 from segment 1 of wire 4 to the start of wire 3, for wires that touch"
}
