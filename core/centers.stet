// Finds the containers that are aligned by their centers on one axis.

import graph { UnionFind }
import ./diagram { Alignment, Diagram, Line }
import ./geometry { Axis }
import ./layout { Layout, high_side, low_side }
import ./solver { Span }

// Returns the containers that an alignment holds by their centers.
pub fn held_by(alignment: Alignment, diagram: Diagram) -> List<Int> {
  if alignment.line is not :center | :middle or alignment.boxes.size < 2 { return [] }
  alignment.boxes.filter(box => diagram.boxes[box].is_container())
}

// Returns the spans of those containers, in groups that can only be resized together. The narrowest
// come first, so that a container comes before the ones around it.
pub fn groups(layout: Layout, axis: Axis) -> List<List<Span>> {
  diagram = layout.original
  alignments = diagram.alignments.filter(alignment => alignment.line.axis == axis)
  containers = Set.of(alignments.flat_map(alignment => held_by(alignment, diagram))).keys()

  var in_line = UnionFind.new()
  for alignment in alignments {
    lines = alignment.boxes.map(box => line_number(diagram, box, alignment.line))
    for line in lines { _ = in_line.union(lines[0], line) }
  }

  // Containers that have any two lines in common change size by the same amount.
  var together = UnionFind.new(), first_with = Map<(Int, Int), Int>()
  for box in containers {
    lines = Line.all[..]
      .filter(line => line.axis == axis)
      .map(line => in_line.find(line_number(diagram, box, line)))
    for pair in [(lines[0], lines[1]), (lines[1], lines[2]), (lines[0], lines[2])] {
      _ = together.union(first_with.get_or_insert(pair, box), box)
    }
  }

  positions = layout.track(axis).positions
  var found = Map<Int, List<Span>>()
  for box in containers.sorted_by(box => positions[high_side(box)] - positions[low_side(box)]) {
    found.get_or_insert(together.find(box), [])
      .push(Span { low: low_side(box), high: high_side(box) })
  }

  found.values()
}

// A solid box's lines move as one, so they share a number.
fn line_number(diagram: Diagram, box: Int, line: Line) -> Int {
  Line.all.size * box + if diagram.boxes[box].is_container() { Int(line) } else { 0 }
}
