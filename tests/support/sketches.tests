// Random diagrams for the other tests. They're drawn on a coarse grid, so that parts often line up,
// cross and share a path. Then the grid's lines are moved to uneven distances.

import random { Rng }
import ../../core/diagram { Alignment, Box, Clearances, Container, Diagram, Line, Padding, Wire }
import ../../core/geometry { Axis, Point, Rect }
import ../models/faults { collide, corners, is_in_line, wire_faults }

// A roomy sketch has no tight spots, and a cramped one usually has some. In a dense one, a
// clearance often reaches past several parts, and right through a box.
pub table Spacing | least_step: Int | step_choices: Int {
  roomy           | max_clearance   | 12
  cramped         | 1               | 12
  dense           | 1               | 3
}

const max_clearance = 8

pub fn sketch(seed: u64, spacing: Spacing) -> Diagram {
  var rng = random.new(seed), diagram = blank(edit rng)
  cells = 8 + rng.below(24)
  for _ in 0..rng.below(5) { add_box(edit diagram, container(edit rng, cells)) }
  for _ in 0..1 + rng.below(40) { add_box(edit diagram, Box.solid(rect(edit rng, cells, 4))) }
  for _ in 0..rng.below(150) { add_wire(edit diagram, wire(edit rng, diagram.boxes, cells)) }

  stretch(edit diagram, grid_lines(edit rng, cells, spacing), grid_lines(edit rng, cells, spacing))
  for _ in 0..rng.below(60) {
    line = Line.all[rng.below(Line.all.size)]
    count = if spacing == :dense { rng.below(4) } else { 2 }
    boxes = List.filled_by(count, _ => Int(rng.below(diagram.boxes.size)))
    if count == 2 and boxes[0] == boxes[1] { continue }
    alignment = Alignment { line, boxes }
    if is_in_line(alignment, diagram) { diagram.alignments.push(alignment) }
  }

  diagram
}

// Returns a sketch in which many boxes are drawn on another's center, and most of those are aligned
// with it. The grid's lines are evenly spaced, give or take 1, so some centers are half a unit
// apart.
pub fn centered_sketch(seed: u64, spacing: Spacing) -> Diagram {
  var rng = random.new(seed), diagram = blank(edit rng)
  cells = 12 + rng.below(20)
  containers = 1 + rng.below(12)
  for index in 0..containers + rng.below(20) {
    var box = if index < containers {
      container(edit rng, cells)
    } else {
      Box.solid(rect(edit rng, cells, 4))
    }

    if index > 0 and rng.below(3) > 0 {
      other = diagram.boxes[rng.below(diagram.boxes.size)].rect
      box.rect = centered_on(other, box.rect, Axis.all[rng.below(2)])
    }

    if Rect(-1, -1, cells + 2, cells + 2).encloses(box.rect) { add_box(edit diagram, box) }
  }

  for _ in 0..rng.below(60) { add_wire(edit diagram, wire(edit rng, diagram.boxes, cells)) }

  step = 1 + spacing.least_step + rng.below(spacing.step_choices)
  lines = List.filled_by(cells + 1, line => line * step + if rng.below(5) == 0 { 1 } else { 0 })
  stretch(edit diagram, lines, lines)
  for _ in 0..rng.below(30 * diagram.boxes.size) {
    line = if rng.below(2) == 0 {
      Line.all[rng.below(6)]
    } else {
      [Line.center, :middle][rng.below(2)]
    }

    boxes = List.filled_by(2 + rng.below(2), _ => Int(rng.below(diagram.boxes.size)))
    alignment = Alignment { line, boxes }
    if Set.of(boxes).size == boxes.size and is_in_line(alignment, diagram) {
      diagram.alignments.push_unique(alignment)
    }
  }

  diagram
}

// Returns a valid column of centered containers whose widths depend on each other. Most take two of
// their left, center and right from what's above them, and are aligned with that. Each has a small
// box on its center, whose sides the later ones can take too.
pub fn tied_sketch(seed: u64) -> Diagram {
  var rng = random.new(seed)
  clearances = Clearances { box_to_box: 4, box_to_wire: 2, wire_to_wire: 2 }
  var diagram = Diagram { boxes: [], clearances }
  count = 3 + rng.below(4)
  while diagram.boxes.size < 2 * count {
    // These say how many halves of its width each of the two lines is from its left.
    halves = [[0, 1], [1, 0], [1, 2], [2, 1], [0, 2], [2, 0]][rng.below(6)]
    (box, top) = (diagram.boxes.size, 30 * diagram.boxes.size)
    var at = [16 * rng.below(8), 16 * rng.below(8)]
    var alignments: List<Alignment> = [Alignment { line: :center, boxes: [box, box + 1] }]
    for index, half in halves {
      if box == 0 or (index == 1 and rng.below(12) == 0) { continue }
      other = rng.below(box)
      at[index] = diagram.boxes[other].rect.left + half * diagram.boxes[other].rect.width() / 2
      alignments.push(Alignment { line: Line.all[half], boxes: [other, box] })
    }

    reach = (at[1] - at[0]) / (halves[1] - halves[0])
    if reach < 4 or reach * (halves[1] - halves[0]) != at[1] - at[0] { continue }
    center = at[0] + (1 - halves[0]) * reach
    diagram.boxes.push(Box.padded(Rect(center - reach, top, 2 * reach, 20), 1))
    diagram.boxes.push(Box.solid(Rect(center - 8, top + 30, 16, 20)))
    diagram.alignments.append(alignments)
  }

  diagram
}

// Has about a third of a tied sketch's containers ask for more width than they have. They do that
// by their least size, or else by a wire from wall to wall with an arrowhead.
pub fn with_needs(diagram: Diagram, seed: u64, most: Int, by_arrowheads: Bool) -> Diagram {
  var rng = random.new(seed + 3), needy = copy diagram
  for index, box in diagram.boxes {
    container = box.container else continue
    if rng.below(3) > 0 { continue }
    (rect, needed) = (box.rect, box.rect.width() + 1 + rng.below(most))
    if by_arrowheads {
      points = [Point(rect.left, rect.top + 10), Point(rect.right, rect.top + 10)]
      needy.wires.push(Wire { from: index, to: index, points, end_arrowhead: needed })
    } else {
      needy.boxes[index].container = Container { ..container, min_width: needed }
    }
  }

  needy
}

// Gives about half of the wires' ends an arrowhead. In some sketches they're all small, and in
// others most are too long for their segments.
pub fn with_arrowheads(diagram: Diagram, seed: u64) -> Diagram {
  var rng = random.new(seed + 2), pointed = copy diagram
  longest = [4, 12, 30, 100][rng.below(4)]
  for edit wire in pointed.wires {
    if rng.below(2) == 0 { wire.start_arrowhead = 1 + rng.below(longest) }
    if rng.below(2) == 0 { wire.end_arrowhead = 1 + rng.below(longest) }
  }

  pointed
}

// Returns a sketch of any spacing, with or without many centered containers, and no arrowheads.
pub fn bare_sketch(seed: Int) -> Diagram {
  spacing = Spacing.all[seed % 3]
  if seed % 5 < 3 { sketch(u64(seed), spacing) } else { centered_sketch(u64(seed), spacing) }
}

// Returns the same sketch with arrowheads.
pub fn pointed_sketch(seed: Int) -> Diagram { with_arrowheads(bare_sketch(seed), u64(seed)) }

// Multiplies a centered sketch's coordinates, and drops the alignments that were half a unit out.
pub fn magnified(diagram: Diagram, factor: Int) -> Diagram {
  var large = copy diagram
  bounds = diagram.bounds() else return large
  lines = List.filled_by(max(bounds.right, bounds.bottom) + 1, at => at * factor)
  stretch(edit large, lines, lines)
  Diagram { ..large, alignments: large.alignments.filter(all => is_in_line(all, large)) }
}

// Moves a rectangle along this axis, and widens it by 1 if that's needed to line the centers up.
fn centered_on(other: Rect, rect: Rect, axis: Axis) -> Rect {
  doubled = other.low(axis) + other.high(axis)
  low = (doubled - rect.high(axis) + rect.low(axis)).floor_div(2)
  Rect.between(
    Point(rect.left, rect.top).moved_to(axis, low),
    Point(rect.right, rect.bottom).moved_to(axis, doubled - low),
  )
}

fn blank(edit rng: Rng) -> Diagram {
  clearances = Clearances {
    box_to_box: distance(edit rng),
    box_to_wire: distance(edit rng),
    wire_to_wire: distance(edit rng),
  }

  Diagram { boxes: [], clearances }
}

// Returns the diagram with one careless edit, which may or may not leave it well formed.
pub fn damaged(diagram: Diagram, seed: u64) -> Diagram {
  var rng = random.new(seed), edited = copy diagram
  count = diagram.boxes.size
  box = rng.below(count)
  rect = diagram.boxes[box].rect
  nudged = Rect.between(
    nudge(edit rng, Point(rect.left, rect.top)),
    nudge(edit rng, Point(rect.right, rect.bottom)),
  )

  match rng.below(6) {
    0 => edited.boxes[box].rect = nudged
    1 => edited.boxes.push(Box.padded(nudged, 1))
    2 => edited.boxes[box].container = none
    3 => edited.alignments.push(Alignment {
      line: Line.all[rng.below(Line.all.size)],
      boxes: List.filled_by(rng.below(4), _ => rng.below(count + 2) - 1),
    })
    else => if diagram.wires.size > 0 {
      damage_wire(edit rng, edit edited.wires[rng.below(diagram.wires.size)], count)
    }
  }

  edited
}

fn damage_wire(edit rng: Rng, edit wire: Wire, box_count: Int) {
  at = rng.below(wire.points.size - 1)
  (start, end) = (wire.points[at], wire.points[at + 1])
  match rng.below(8) {
    0 => wire.to = rng.below(box_count + 2) - 1
    1 => wire.points.truncate(at)
    2 => wire.points.insert(at + 1, nudge(edit rng, end))
    3 => wire.points[at] = nudge(edit rng, start)
    else => {
      // This slides a whole segment sideways.
      axis = if start.x == end.x { Axis.x } else { Axis.y }
      position = start.on(axis) + rng.below(13) - 6
      wire.points[at] = start.moved_to(axis, position)
      wire.points[at + 1] = end.moved_to(axis, position)
    }
  }
}

fn nudge(edit rng: Rng, point: Point) -> Point {
  Point(point.x + rng.below(5) - 2, point.y + rng.below(5) - 2)
}

// Returns the same drawing, with repeated points and points in the middle of straight runs.
pub fn with_idle_points(diagram: Diagram, seed: u64) -> Diagram {
  var rng = random.new(seed), padded = copy diagram
  for edit wire in padded.wires {
    for _ in 0..rng.below(5) {
      at = rng.below(wire.points.size - 1)
      run = Rect.between(wire.points[at], wire.points[at + 1])
      idle = Point(run.left + rng.below(run.width() + 1), run.top + rng.below(run.height() + 1))
      wire.points.insert(at + 1, idle)
    }
  }

  padded
}

fn distance(edit rng: Rng) -> Int { 1 + rng.below(max_clearance) }

fn add_box(edit diagram: Diagram, box: Box) {
  if not diagram.boxes.any(other => collide(box, other)) { diagram.boxes.push(box) }
}

fn add_wire(edit diagram: Diagram, wire: Wire) {
  if wire_faults(0, wire, diagram.boxes).is_empty() {
    diagram.wires.push(Wire { ..wire, points: corners(wire.points) })
  }
}

fn rect(edit rng: Rng, cells: Int, max_size: Int) -> Rect {
  width = 2 + rng.below(max_size - 1)
  height = 2 + rng.below(max_size - 1)
  Rect(rng.below(cells - width + 1), rng.below(cells - height + 1), width, height)
}

fn container(edit rng: Rng, cells: Int) -> Box {
  padding = Padding {
    left: distance(edit rng),
    top: distance(edit rng),
    right: distance(edit rng),
    bottom: distance(edit rng),
  }

  Box {
    rect: rect(edit rng, cells, cells),
    container: Container {
      padding,
      min_width: 2 * distance(edit rng),
      min_height: distance(edit rng),
    },
  }
}

// Returns a point on one of the rectangle's sides, and the axis along which a wire leaves it.
fn wire_end(edit rng: Rng, rect: Rect) -> (Point, Axis) {
  axis = Axis.all[rng.below(2)]
  across = axis.other()
  side = if rng.below(2) == 0 { rect.low(axis) } else { rect.high(axis) }
  along = rect.low(across) + 1 + rng.below(rect.high(across) - rect.low(across) - 1)
  (Point(along, along).moved_to(axis, side), axis)
}

fn wire(edit rng: Rng, boxes: [Box], cells: Int) -> Wire {
  from = rng.below(boxes.size)
  to = rng.below(boxes.size)
  (start, first_axis) = wire_end(edit rng, boxes[from].rect)
  (finish, last_axis) = wire_end(edit rng, boxes[to].rect)

  var point = start, axis = first_axis, points: List<Point> = [start]
  for _ in 0..rng.below(4) {
    point = point.moved_to(axis, rng.below(cells + 1))
    points.push(point)
    axis = axis.other()
  }

  points.extend([finish.moved_to(last_axis, point.on(last_axis)), finish])
  Wire { from, to, points, ends_slide: rng.below(3) == 0 }
}

fn grid_lines(edit rng: Rng, cells: Int, spacing: Spacing) -> List<Int> {
  var position = rng.below(200) - 100, lines = List<Int>()
  for _ in 0..=cells {
    lines.push(position)
    position += spacing.least_step + rng.below(spacing.step_choices)
  }

  lines
}

fn stretch(edit diagram: Diagram, xs: [Int], ys: [Int]) {
  for edit box in diagram.boxes {
    rect = box.rect
    box.rect =
      Rect.between(Point(xs[rect.left], ys[rect.top]), Point(xs[rect.right], ys[rect.bottom]))
  }

  for edit wire in diagram.wires {
    wire.points = wire.points.map(point => Point(xs[point.x], ys[point.y]))
  }
}
