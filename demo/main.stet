// Compacts a sprawling diagram, says what stops it from getting narrower, and then opens room for
// one more box. With --svg, it draws the three stages instead.

import squeeze { Alignment, Box, Clearances, Container, Diagram, Padding, Point, Rect, Wire }
import ./picture

fn sprawling() -> Diagram {
  // The deep padding at the top is for a title.
  group = Container { padding: Padding { left: 12, top: 28, right: 12, bottom: 12 } }
  Diagram {
    boxes: [
      Box.solid(Rect(0, 120, 80, 40)),
      Box { rect: Rect(200, 0, 420, 340), container: group },
      Box.solid(Rect(250, 110, 80, 60)),
      Box.solid(Rect(480, 50, 90, 40)),
      Box.solid(Rect(480, 250, 90, 40)),
      Box.solid(Rect(760, 130, 70, 70)),
      Box.solid(Rect(330, 440, 100, 40)),
    ],
    wires: [
      wire(0, 2, [Point(80, 140), Point(250, 140)]),
      wire(2, 3, [Point(330, 125), Point(400, 125), Point(400, 70), Point(480, 70)]),
      wire(2, 4, [Point(330, 155), Point(420, 155), Point(420, 270), Point(480, 270)]),
      wire(3, 5, [Point(570, 70), Point(795, 70), Point(795, 130)]),
      wire(4, 5, [Point(570, 270), Point(690, 270), Point(690, 165), Point(760, 165)]),
      wire(3, 6, [Point(525, 90), Point(525, 200), Point(380, 200), Point(380, 440)]),
      wire(6, 0, [Point(330, 460), Point(40, 460), Point(40, 160)]),
    ],
    alignments: [Alignment { line: :left, boxes: [3, 4] }],
    clearances: Clearances { box_to_box: 24, box_to_wire: 14, wire_to_wire: 10 },
  }
}

fn wire(from: Int, to: Int, points: [Point]) -> Wire { Wire { from, to, points } }

fn size_of(diagram: Diagram) -> Text {
  bounds = diagram.bounds() else return "empty"
  "{bounds.width()} by {bounds.height()}"
}

fn main() {
  before = sprawling()
  compacted = squeeze.compact(before)

  // This spot is just below box 2, inside the container.
  above = compacted.diagram.boxes[2].rect
  opened = squeeze.open_room(compacted.diagram, Point(above.left, above.bottom + 1), 110, 50)

  if Env.args() is ["--svg"] {
    Console.print(picture.svg([before, compacted.diagram, opened]).text())
    return
  }

  Console.print("It was {size_of(before)}, and is now {size_of(compacted.diagram)}. The width is:")
  for link in compacted.width_chain { Console.print("  {link}") }
  Console.print("With room for one more box, it's {size_of(opened)}.")
}
