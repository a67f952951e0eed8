// Measures a drawing against the caller's page, and moves it there.

import ./diagram { Box, Diagram, Wire }
import ./geometry { Axis, Point, Rect }

// A page, and the axes on which a drawing has to fit it. On any other, the page scrolls.
pub data Sheet { page: Rect, axes: List<Axis> }

// Returns how much too large the drawing is on this axis, or else 0.
pub fn Sheet.overrun(self, diagram: Diagram, axis: Axis) -> Int {
  bounds = diagram.bounds() else return 0
  if @axes.has(axis) { max(0, bounds.size(axis) - @page.size(axis)) } else { 0 }
}

pub fn Sheet.has_room_for(self, diagram: Diagram) -> Bool {
  @overrun(diagram, :x) == 0 and @overrun(diagram, :y) == 0
}

// Returns the larger of width ÷ page's width and height ÷ page's height, times the page's area.
// That's a whole number, even for a page with no width or height.
pub fn Sheet.misfit(self, diagram: Diagram) -> Int {
  bounds = diagram.bounds() else return 0
  max(bounds.width() * @page.height(), bounds.height() * @page.width())
}

// Moves the whole drawing onto the page, by as little as possible. There has to be room for it.
pub fn Sheet.place(self, diagram: Diagram) -> Diagram {
  bounds = diagram.bounds() else return diagram
  shifted(diagram, @shift(bounds, :x), @shift(bounds, :y))
}

fn Sheet.shift(self, bounds: Rect, axis: Axis) -> Int {
  if not @axes.has(axis) { return 0 }
  if bounds.low(axis) < @page.low(axis) { return @page.low(axis) - bounds.low(axis) }
  min(0, @page.high(axis) - bounds.high(axis))
}

fn shifted(diagram: Diagram, dx: Int, dy: Int) -> Diagram {
  boxes = diagram.boxes.map(box => {
    Rect { left, top, right, bottom } = box.rect
    Box {
      ..box,
      rect: Rect { left: left + dx, top: top + dy, right: right + dx, bottom: bottom + dy },
    }
  })

  wires = diagram.wires.map(wire => {
    Wire { ..wire, points: wire.points.map(point => Point(point.x + dx, point.y + dy)) }
  })

  Diagram { ..diagram, boxes, wires }
}
