# squeeze
Compacts a finished diagram of boxes and right-angled wires, or opens room within it, without changing what is beside, inside or connected to what.

Add it with `stet add DIR local/squeeze`, where DIR is this folder.

```stet
import local/squeeze { Box, Clearances, Diagram, Point, Rect, Wire }

fn main() {
  diagram = Diagram {
    // Rect takes x, y, width and height.
    boxes: [Box.solid(Rect(0, 0, 80, 40)), Box.solid(Rect(500, 0, 80, 40))],
    wires: [Wire { from: 0, to: 1, points: [Point(80, 20), Point(500, 20)] }],
    clearances: Clearances { box_to_box: 20, box_to_wire: 10, wire_to_wire: 5 },
  }

  compacted = squeeze.compact(diagram)
  Console.print("box 1 is now at x = {compacted.diagram.boxes[1].rect.left}")
  for link in compacted.width_chain { Console.print("{link}") }
}
```
```text
box 1 is now at x = 100
80 from the left of box 0 to the right of box 0, for a box's size
20 from the right of box 0 to the left of box 1, for clearance
80 from the left of box 1 to the right of box 1, for a box's size
```
demo/main.stet is a fuller example, with a container and an alignment. Build it with `stet build demo/main.stet -o tmp/demo`, and `tmp/demo --svg` draws the diagram before and after.

| Call | What it does |
|-|-|
| `compact(diagram, options)` | Slides everything toward the top left corner. It returns the new diagram, and for each axis the chain of touching parts that prevents further shrinking. |
| `spread(diagram)` | Widens every gap that's less than its clearance. Use it after you raise a clearance. |
| `open_room(diagram, at, width, height)` | Clears a space at an empty point, and returns the diagram with a new last box there. |
| `tight_spots(diagram)` | Lists the gaps that are too small. A *valid* diagram has none. |

`compact` takes the axes in turn until nothing moves. On each, it makes the drawing as small as it can be, then the containers, and then the total length of the wires. That's the best for one axis at a time, and not always the smallest area. Try `Options { axes: :height_first }` for a different shape, or `:width_only` or `:height_only`. A diagram with tight spots is spread first, on both axes, and so it may grow. `Options { keep_tight_spots: true }` leaves them as they are.

## Describing a diagram
- **Coordinates** are whole numbers within a billion of 0, and y grows downward. Scale fractions up first. Clearances and padding are at least 1. The types hold these ranges, so building a value outside them panics.
- **Boxes** keep their sizes, and may not touch or overlap.
- **Containers** are boxes that are resized to fit what lies inside them. `Box.padded(rect, 12)` makes one, and `Container` has padding for each side and a least size, to leave room for a title.
- **Wires** run from one box's outline to another's, or back to the same one. They may cross each other and containers' walls, and may share a path. They may not enter a solid box, run along an outline or end on a corner. An end keeps its spot on a solid box unless the wire has `ends_slide: true`, and always slides along a container's wall.
- **Alignments** name boxes whose left, center, right, top, middle or bottom line up already.

Boxes and wires are known by their positions in the lists, which don't change. A wire comes back with just its ends and bends, and has as many bends as before.

Every call fails with `Malformed` if the diagram breaks one of those rules, and names the box, wire or alignment. One that has to push parts apart can also fail with `NoRoom`. Its `conflict` case lists the links that can't all hold, as when a third wire runs between two that are fixed too close together.

## Speed
A diagram of 1,000 boxes and 1,400 wires takes about 0.2 s to compact, and one ten times as large about 6 s. test/large.stet measures that, and also a crowded one and a tangled one, which take about twice as long. Every pair of parts within the largest clearance of each other is looked at, so a clearance that spans most of the drawing takes quadratic time and memory.

## What's proved, checked and tested
**Proved,** for each call of `compact`, `spread` or `open_room` that returns a diagram:
- No box or wire is lost or renumbered, and solid boxes keep their sizes.
- Every wire segment is horizontal or vertical, and each wire names the same two boxes.

It's also proved that `compact` never fails with `NoRoom` when it keeps tight spots.

**Checked on every call,** with a panic if it's false:
- Wires end on their boxes and enter no solid box, no boxes overlap, each box is in the same container, and alignments hold.
- Compacting stays within the bounds that the drawing had once its tight spots were spread.
- Each pass meets every least distance that it was given.
- A chain has no slack in it. It's proved from this that no placement that meets the same least distances is smaller on that axis.

**Only tested,** on thousands of random diagrams, against slow models that try every pair of parts or every placement:
- The right least distances are found. So it's only tested that crossings stay as they were, that facing parts keep their order and clearance, that ends stay on their sides, and that a chain's links are real.
- Spreading leaves a valid diagram as it is, which is the other half of "never wider or taller".
- Containers and wires end up as small as they can be, `open_room` clears the size that was asked for, and no call panics.
