// Random diagrams for the other tests. They're drawn on a coarse grid, so that parts often line up,
// cross and share a path. Then the grid's lines are moved to uneven distances.

import random { Rng }
import ../core/checked { Checked }
import ../core/diagram { Alignment, Box, Clearances, Container, Diagram, Line, Padding, Wire }
import ../core/geometry { Axis, Point, Rect }

// A roomy sketch has no tight spots, and a cramped one usually has some.
pub type Spacing = roomy | cramped

const max_clearance = 8

pub fn sketch(seed: u64, spacing: Spacing) -> Diagram {
  var rng = random.new(seed)
  clearances = Clearances {
    box_to_box: distance(edit rng),
    box_to_wire: distance(edit rng),
    wire_to_wire: distance(edit rng),
  }

  var diagram = Diagram { boxes: [], clearances }
  cells = 8 + rng.below(24)
  for _ in 0..rng.below(5) { add_box(edit diagram, container(edit rng, cells)) }
  for _ in 0..1 + rng.below(40) { add_box(edit diagram, Box.solid(rect(edit rng, cells, 4))) }
  for _ in 0..rng.below(150) {
    diagram.wires.push(wire(edit rng, diagram.boxes, cells))
    if not is_well_formed(diagram) { _ = diagram.wires.pop() }
  }

  stretch(edit diagram, grid_lines(edit rng, cells, spacing), grid_lines(edit rng, cells, spacing))
  for _ in 0..rng.below(60) {
    line = Line.all[rng.below(Line.all.size)]
    boxes = List.filled_by(2, _ => Int(rng.below(diagram.boxes.size)))
    if boxes[0] == boxes[1] { continue }
    diagram.alignments.push(Alignment { line, boxes })
    if not is_well_formed(diagram) { _ = diagram.alignments.pop() }
  }

  Checked(diagram).diagram catch problem { panic("the sketch is malformed: {problem}") }
}

fn is_well_formed(diagram: Diagram) -> Bool {
  _ = Checked(diagram) catch _ { return false }
  true
}

fn distance(edit rng: Rng) -> Int { 1 + rng.below(max_clearance) }

fn add_box(edit diagram: Diagram, box: Box) {
  diagram.boxes.push(box)
  if not is_well_formed(diagram) { _ = diagram.boxes.pop() }
}

fn rect(edit rng: Rng, cells: Int, max_size: Int) -> Rect {
  width = 2 + rng.below(max_size - 1)
  height = 2 + rng.below(max_size - 1)
  Rect(rng.below(cells - width + 1), rng.below(cells - height + 1), width, height)
}

fn container(edit rng: Rng, cells: Int) -> Box {
  padding = Padding {
    left: distance(edit rng),
    top: distance(edit rng),
    right: distance(edit rng),
    bottom: distance(edit rng),
  }

  Box {
    rect: rect(edit rng, cells, cells),
    container: Container {
      padding,
      min_width: 2 * distance(edit rng),
      min_height: distance(edit rng),
    },
  }
}

// Returns a point on one of the rectangle's sides, and the axis along which a wire leaves it.
fn wire_end(edit rng: Rng, rect: Rect) -> (Point, Axis) {
  axis = Axis.all[rng.below(2)]
  across = axis.other()
  side = if rng.below(2) == 0 { rect.low(axis) } else { rect.high(axis) }
  along = rect.low(across) + 1 + rng.below(rect.high(across) - rect.low(across) - 1)
  (Point(along, along).moved_to(axis, side), axis)
}

fn wire(edit rng: Rng, boxes: [Box], cells: Int) -> Wire {
  from = rng.below(boxes.size)
  to = rng.below(boxes.size)
  (start, first_axis) = wire_end(edit rng, boxes[from].rect)
  (finish, last_axis) = wire_end(edit rng, boxes[to].rect)

  var point = start, axis = first_axis, points: List<Point> = [start]
  for _ in 0..rng.below(4) {
    point = point.moved_to(axis, rng.below(cells + 1))
    points.push(point)
    axis = axis.other()
  }

  points.extend([finish.moved_to(last_axis, point.on(last_axis)), finish])
  Wire { from, to, points, ends_slide: rng.below(3) == 0 }
}

fn grid_lines(edit rng: Rng, cells: Int, spacing: Spacing) -> List<Int> {
  least = if spacing == :roomy { max_clearance } else { 1 }
  var position = rng.below(200) - 100, lines = List<Int>()
  for _ in 0..=cells {
    lines.push(position)
    position += least + rng.below(12)
  }

  lines
}

fn stretch(edit diagram: Diagram, xs: [Int], ys: [Int]) {
  for edit box in diagram.boxes {
    rect = box.rect
    box.rect =
      Rect.between(Point(xs[rect.left], ys[rect.top]), Point(xs[rect.right], ys[rect.bottom]))
  }

  for edit wire in diagram.wires {
    wire.points = wire.points.map(point => Point(xs[point.x], ys[point.y]))
  }
}
