// Measures a drawing against the caller's page, and moves it there.

import ./diagram { Box, Diagram, Wire }
import ./geometry { Axis, Point, Rect }
import ./terms { has_no_empty_box, is_around, keeps_parts, lies_between }

// A page, and the axes on which a drawing has to fit it. On any other, the page scrolls.
pub data Sheet { page: Rect, axes: List<Axis> }

// Whether the whole drawing is on the page.
pub spec fn Sheet.holds(self, diagram: Diagram) -> Bool {
  (if @axes.has(:x) { lies_between(diagram, :x, @page.left, @page.right) })
    and if @axes.has(:y) { lies_between(diagram, :y, @page.top, @page.bottom) }
}

// Returns how much too large the drawing is on this axis, or else 0.
pub fn Sheet.overrun(self, diagram: Diagram, axis: Axis) -> Int {
  bounds = diagram.bounds() else return 0
  if @axes.has(axis) { max(0, bounds.size(axis) - @page.size(axis)) } else { 0 }
}

pub fn Sheet.has_room_for(self, diagram: Diagram) -> Bool {
  claim if @holds(diagram) or diagram.boxes.is_empty() { result }
  claim if result and has_no_empty_box(diagram) and not diagram.boxes.is_empty() {
    (if @axes.has(:x) { @page.width() > 0 }) and if @axes.has(:y) { @page.height() > 0 }
  }

  @overrun(diagram, :x) == 0 and @overrun(diagram, :y) == 0
}

// Returns the larger of width ÷ page's width and height ÷ page's height, times the page's area.
// That's a whole number, even for a page with no width or height.
pub fn Sheet.misfit(self, diagram: Diagram) -> Int {
  // So a drawing that fits always suits the page better than one that doesn't.
  claim if @axes.has(:x) and @axes.has(:y) and @page.width() > 0 and @page.height() > 0 {
    @has_room_for(diagram) == (result <= @page.width() * @page.height())
  }

  bounds = diagram.bounds() else return 0

  // Each product is within the page's area just when its side is within the page's.
  proof keeps_order(bounds.width(), @page.width(), @page.height())
  proof keeps_order(bounds.height(), @page.height(), @page.width())
  max(bounds.width() * @page.height(), bounds.height() * @page.width())
}

proof fn keeps_order(a: Int, b: Int, factor: Int) {
  claim if factor > 0 { (a <= b) == (a * factor <= b * factor) }
}

// Moves the whole drawing onto the page, by as little as possible. There has to be room for it.
pub fn Sheet.place(self, diagram: Diagram) -> Diagram {
  require @has_room_for(diagram)
  claim every start: Diagram {
    if keeps_parts(start, diagram) { keeps_parts(start, result) }
  }

  claim if not diagram.boxes.is_empty() or diagram.wires.is_empty() { @holds(result) }
  claim if @holds(diagram) { result == diagram }

  bounds = diagram.bounds() else return diagram
  shifted(diagram, @shift(bounds, :x), @shift(bounds, :y))
}

fn Sheet.shift(self, bounds: Rect, axis: Axis) -> Int {
  if not @axes.has(axis) { return 0 }
  if bounds.low(axis) < @page.low(axis) { return @page.low(axis) - bounds.low(axis) }
  min(0, @page.high(axis) - bounds.high(axis))
}

fn shifted(diagram: Diagram, dx: Int, dy: Int) -> Diagram {
  claim every start: Diagram {
    if keeps_parts(start, diagram) { keeps_parts(start, result) }
  }

  claim if dx == 0 and dy == 0 { result == diagram }
  claim every around: Rect {
    if is_around(around, diagram) {
      lies_between(result, :x, around.left + dx, around.right + dx)
        and lies_between(result, :y, around.top + dy, around.bottom + dy)
    }
  }

  boxes = diagram.boxes.map(box => {
    Rect { left, top, right, bottom } = box.rect
    Box {
      ..box,
      rect: Rect { left: left + dx, top: top + dy, right: right + dx, bottom: bottom + dy },
    }
  })

  wires = diagram.wires.map(wire => {
    Wire { ..wire, points: wire.points.map(point => Point(point.x + dx, point.y + dy)) }
  })

  Diagram { ..diagram, boxes, wires }
}
