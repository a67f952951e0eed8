// Compacts large diagrams of several shapes and fits them to pages, and says how long each took. An
// argument sets roughly how many boxes each one has.

import random
import squeeze { Alignment, Box, Clearances, Diagram, Point, Rect, Wire }

const clearances = Clearances { box_to_box: 20, box_to_wire: 10, wire_to_wire: 6 }
const cell = 200

// Boxes of uneven sizes, loosely in rows and columns, with most neighbors wired together. Every
// other block of 4 by 4 is in a container.
fn mesh(columns: Int, rows: Int) -> Diagram {
  var rng = random.new(1), boxes = List<Box>(), wires = List<Wire>()
  for index in 0..columns * rows {
    x = index % columns * cell + 30 + rng.below(50)
    y = index / columns * cell + 30 + rng.below(50)
    boxes.push(Box.solid(Rect(x, y, 30 + rng.below(60), 30 + rng.below(60))))
  }

  for index, box in boxes {
    a = box.rect
    if index % columns + 1 < columns and rng.below(4) > 0 {
      b = boxes[index + 1].rect
      x = (index % columns + 1) * cell - 15
      points = [
        Point(a.right, a.top + 15),
        Point(x, a.top + 15),
        Point(x, b.top + 15),
        Point(b.left, b.top + 15),
      ]
      wires.push(Wire { from: index, to: index + 1, points })
    }

    if index + columns < boxes.size and rng.below(4) > 0 {
      b = boxes[index + columns].rect
      y = (index / columns + 1) * cell - 15
      points = [
        Point(a.left + 15, a.bottom),
        Point(a.left + 15, y),
        Point(b.left + 15, y),
        Point(b.left + 15, b.top),
      ]
      wires.push(Wire { from: index, to: index + columns, points })
    }
  }

  for column in 0..columns - 3 by 8 {
    for row in 0..rows - 3 by 8 {
      boxes.push(
        Box.padded(Rect(column * cell + 10, row * cell + 10, 4 * cell - 10, 4 * cell - 10), 10)
      )
    }
  }

  Diagram { boxes, wires, clearances }
}

// One column of boxes, with each box in its top half wired around the side to one in the bottom.
fn bundle(count: Int) -> Diagram {
  boxes = List.filled_by(count, row => Box.solid(Rect(0, row * cell, 40, 40)))
  wires = List.filled_by(count / 2, from => {
    to = from + count / 2
    (x, top, bottom) = (100 + 20 * from, from * cell + 20, to * cell + 20)
    Wire { from, to, points: [Point(40, top), Point(x, top), Point(x, bottom), Point(40, bottom)] }
  })

  Diagram { boxes, wires, clearances }
}

// One box above a row of others, with all of its wires along a single trunk.
fn tree(count: Int) -> Diagram {
  middle = count / 2 * cell + 70
  var boxes = List.filled_by(count, leaf => Box.solid(Rect(leaf * cell, 300, 40, 40)))
  boxes.push(Box.solid(Rect(middle - 20, 0, 40, 40)))
  wires = List.filled_by(count, to => {
    x = to * cell + 20
    points = [Point(middle, 40), Point(middle, 150), Point(x, 150), Point(x, 300)]
    Wire { from: count, to, points }
  })

  Diagram { boxes, wires, clearances }
}

// Two rows of boxes, of which one closes up a long way and the other can't.
fn sheared(count: Int) -> Diagram {
  boxes = List.filled_by(count, index => {
    width = if index % 2 == 0 { 10 } else { cell - clearances.box_to_box }
    Box.solid(Rect(index / 2 * cell, index % 2 * 60, width, 40))
  })

  Diagram { boxes, clearances }
}

// Small groups in rows and columns. Each is a container that's centered over a box, and holds
// another of some other width.
fn captioned(columns: Int, rows: Int) -> Diagram {
  var rng = random.new(1), diagram = Diagram { boxes: [], clearances }
  for index in 0..columns * rows {
    (x, y, first) = (index % columns * cell, index / columns * cell, diagram.boxes.size)
    diagram.boxes.push(Box.padded(Rect(x, y, 160, 80), 10))
    diagram.boxes.push(Box.solid(Rect(x + 20 + rng.below(50), y + 20, 30 + rng.below(40), 40)))
    diagram.boxes.push(Box.solid(Rect(x + 60, y + 120, 40, 40)))
    diagram.alignments.push(Alignment { line: :center, boxes: [first, first + 2] })
  }

  diagram
}

// Centers a mesh's containers on the others in their row and their column.
fn centered(mesh: Diagram) -> Diagram {
  var diagram = copy mesh
  containers =
    List.filled_by(mesh.boxes.size, box => box).filter(box => mesh.boxes[box].is_container())
  for _, boxes in containers.group_by(box => mesh.boxes[box].rect.left) {
    diagram.alignments.push(Alignment { line: :center, boxes })
  }

  for _, boxes in containers.group_by(box => mesh.boxes[box].rect.top) {
    diagram.alignments.push(Alignment { line: :middle, boxes })
  }

  diagram
}

// Containers one inside another, all centered on one box.
fn nested(depth: Int) -> Diagram {
  boxes = [Box.solid(Rect(-20, -20, 40, 40))] + List.filled_by(
    depth,
    level => Box.padded(
      Rect(-50 * level - 50, -50 * level - 50, 100 * level + 100, 100 * level + 100),
      10,
    ),
  )
  alignments = [Alignment { line: :center, boxes: List.filled_by(boxes.size, box => box) }]
  Diagram { boxes, alignments, clearances }
}

fn with_padding(diagram: Diagram, padding: Int) -> Diagram {
  boxes =
    diagram.boxes.map(box => if box.is_container() { Box.padded(box.rect, padding) } else { box })
  Diagram { ..diagram, boxes }
}

fn with_arrowheads(diagram: Diagram, length: Int) -> Diagram {
  Diagram { ..diagram, wires: diagram.wires.map(wire => Wire { ..wire, end_arrowhead: length }) }
}

fn run(name: Str, diagram: Diagram) {
  started = Clock.monotonic()
  compacted = squeeze.compact(diagram)
  took = Clock.monotonic() - started

  before = diagram.bounds() else panic("there are no boxes")
  after = compacted.diagram.bounds() else panic("the boxes were lost")
  if not squeeze.tight_spots(compacted.diagram).is_empty() { panic("{name} has tight spots") }
  if compacted.width_chain.sum(link => link.least) != after.width() {
    panic("{name} has a bad chain")
  }

  if squeeze.tight_spots(diagram).is_empty() and before.union(after) != before {
    panic("{name} grew")
  }

  counts = "{diagram.boxes.size} boxes and {diagram.wires.size} wires"
  sizes = "{before.width()} by {before.height()} to {after.width()} by {after.height()}"
  Console.print("{name}: {counts}, from {sizes}, in {took.ms()} ms")

  halfway = Rect(
    0,
    0,
    (before.width() + after.width()).ceil_div(2),
    (before.height() + after.height()).ceil_div(2),
  )
  run_fit(diagram, halfway.union(Rect(0, 0, after.width(), after.height())), true)
}

fn run_fit(diagram: Diagram, page: Rect, should_fit: Bool) {
  started = Clock.monotonic()
  fitted = squeeze.fit(diagram, page)
  took = Clock.monotonic() - started

  after = fitted.diagram.bounds() else panic("the boxes were lost")
  if fitted.fits != should_fit or (page.union(after) == page) != should_fit {
    panic("fitting gave the wrong answer")
  }

  sizes = "{page.width()} by {page.height()} gives {after.width()} by {after.height()}"
  Console.print("  a page of {sizes}, in {took.ms()} ms")
}

fn main() {
  count = Env.args().first()?.to_int() else 2500
  square = mesh(count.isqrt(), count.isqrt())
  run("mesh", square)

  // Only the width can be made to fit, so this tries everything.
  run_fit(square, Rect(0, 0, count.isqrt() * cell * 3 / 4, 10), false)
  run("unwired", Diagram { ..square, wires: [] })
  run("cramped", Diagram {
    ..square,
    clearances: Clearances { box_to_box: 150, box_to_wire: 60, wire_to_wire: 30 },
  })

  run("row", mesh(count, 1))
  run("bundle", bundle(count))
  run("tree", tree(count))
  run("sheared", sheared(count))

  groups = captioned((count / 3).isqrt(), (count / 3).isqrt())
  run("centered mesh", centered(square))
  run("centered mesh, growing", with_padding(centered(square), 100))
  run("captioned", groups)
  run("captioned, growing", with_padding(groups, 80))
  run("captioned row", captioned(count / 3, 1))
  run("nested", nested(count / 25))
  run("nested, growing", with_padding(nested(count / 25), 80))

  // Many of these segments are too short.
  run("arrowheads", with_arrowheads(square, 60))
  run("arrowheads, row", with_arrowheads(mesh(count, 1), 60))

  // In a drawing that's compact already, many have to stay that way. That's slow, so it's smaller.
  quarter = mesh(count.isqrt() / 2, count.isqrt() / 2)
  run("arrowheads, no room", with_arrowheads(squeeze.compact(quarter).diagram, 30))
  run("arrowheads, centered", with_arrowheads(centered(quarter), 60))
  run(
    "arrowheads, centered, no room",
    with_arrowheads(squeeze.compact(centered(quarter)).diagram, 30),
  )
}
