// Finds the containers that are aligned by their centers on one axis.

import graph { UnionFind }
import ./diagram { Alignment, Diagram, Line }
import ./geometry { Axis }
import ./layout { Layout, box_of, high_side, low_side }
import ./solver { Gap, Span }

// Returns the containers that an alignment holds by their centers.
pub fn held_by(alignment: Alignment, diagram: Diagram) -> List<Int> {
  if alignment.line is not :center | :middle or alignment.boxes.size < 2 { return [] }
  alignment.boxes.filter(box => diagram.boxes[box].is_container())
}

// Returns the spans of those containers, in groups that can only be resized together. The narrowest
// come first, so that a container comes before the ones around it.
pub fn groups(layout: Layout, axis: Axis) -> List<List<Span>> {
  diagram = layout.original
  alignments = diagram.alignments.filter(alignment => alignment.line.axis == axis)
  containers = Set.of(alignments.flat_map(alignment => held_by(alignment, diagram))).keys()

  var in_line = UnionFind.new()
  for alignment in alignments {
    lines = alignment.boxes.map(box => line_number(diagram, box, alignment.line))
    for line in lines { _ = in_line.union(lines[0], line) }
  }

  // Containers that have the same two of their three lines in common change size by the same
  // amount.
  var together = UnionFind.new(), first_with = Map<(Int, Int, Int), Int>()
  for box in containers {
    lines = Line.all[..]
      .filter(line => line.axis == axis)
      .map(line => in_line.find(line_number(diagram, box, line)))
    for pair in 0..3 {
      key = (pair, lines[pair], lines[(pair + 1) % 3])
      _ = together.union(first_with.get_or_insert(key, box), box)
    }
  }

  var found = Map<Int, List<Span>>()
  for box in containers.sorted_by(box => size(layout, axis, box)) {
    found.get_or_insert(together.find(box), [])
      .push(Span { low: low_side(box), high: high_side(box) })
  }

  found.values()
}

// Orders the ties from the one that explains least. A wide container's come before those of any
// that it holds. Of its own, a tie to a box outside it comes first, and one to a box inside it
// comes last.
pub fn rank(layout: Layout, axis: Axis, tie: Gap) -> (Int, Int) {
  boxes = layout.original.boxes
  (a, b) = (box_of(tie.from), box_of(tie.to))
  widest = [a, b].filter(box => boxes[box].is_container()).max_by(box => size(layout, axis, box))
    else panic("a tie holds a container")
  other = if widest == a { b } else { a }
  depth = if a == b { 1 } else if boxes[widest].rect.encloses(boxes[other].rect) { 2 } else { 0 }
  (-size(layout, axis, widest), depth)
}

fn size(layout: Layout, axis: Axis, box: Int) -> Int {
  positions = layout.track(axis).positions
  positions[high_side(box)] - positions[low_side(box)]
}

// A solid box's lines move as one, so they share a number.
fn line_number(diagram: Diagram, box: Int, line: Line) -> Int {
  Line.all.size * box + if diagram.boxes[box].is_container() { Int(line) } else { 0 }
}
