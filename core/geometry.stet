// Points and rectangles on a grid of whole numbers. x grows to the right, and y grows downward.

// This leaves room to add up the distances across any diagram that fits in memory.
pub const max_coordinate = 1_000_000_000

pub type Coordinate = Int where -max_coordinate <= it <= max_coordinate

pub type Axis = x | y

pub fn Axis.other(self) -> Axis {
  if self == :x { :y } else { :x }
}

pub data Point { x: Coordinate, y: Coordinate }

pub fn Point.new(x: Coordinate, y: Coordinate) -> Point { Point { x, y } }

pub fn Point.on(self, axis: Axis) -> Coordinate {
  if axis == :x { @x } else { @y }
}

pub fn Point.moved_to(self, axis: Axis, position: Coordinate) -> Point {
  if axis == :x { Point { x: position, y: @y } } else { Point { x: @x, y: position } }
}

// A rectangle includes its outline. It may be as thin as a line or as small as a point.
pub data Rect { left: Coordinate, top: Coordinate, right: Coordinate, bottom: Coordinate }
  where left <= right and top <= bottom

pub fn Rect.new(x: Coordinate, y: Coordinate, width: Size, height: Size) -> Rect {
  Rect { left: x, top: y, right: x + width, bottom: y + height }
}

pub fn Rect.between(a: Point, b: Point) -> Rect {
  Rect { left: min(a.x, b.x), top: min(a.y, b.y), right: max(a.x, b.x), bottom: max(a.y, b.y) }
}

pub fn Rect.width(self) -> Int { @right - @left }

pub fn Rect.height(self) -> Int { @bottom - @top }

pub fn Rect.low(self, axis: Axis) -> Coordinate {
  if axis == :x { @left } else { @top }
}

pub fn Rect.high(self, axis: Axis) -> Coordinate {
  if axis == :x { @right } else { @bottom }
}

pub fn Rect.size(self, axis: Axis) -> Int { @high(axis) - @low(axis) }

// Whether the two share a point, even if it's only on their outlines.
pub fn Rect.meets(self, other: Rect) -> Bool {
  claim result == any point: Point { has(self, point) and has(other, point) }

  // If they share any point, then they share this one.
  spec corner = Point { x: max(@left, other.left), y: max(@top, other.top) }
  prove has(self, corner) == (corner.x <= @right and corner.y <= @bottom)
  prove has(other, corner) == (corner.x <= other.right and corner.y <= other.bottom)
  @left <= other.right and other.left <= @right and @top <= other.bottom and other.top <= @bottom
}

// Whether other reaches past this rectangle's outline, into its interior.
pub fn Rect.is_entered_by(self, other: Rect) -> Bool {
  @left < other.right and other.left < @right and @top < other.bottom and other.top < @bottom
}

// Whether other lies inside, clear of the outline.
pub fn Rect.encloses(self, other: Rect) -> Bool {
  claim result
    == (has_inside(self, other.left, other.top) and has_inside(self, other.right, other.bottom))

  @left < other.left and other.right < @right and @top < other.top and other.bottom < @bottom
}

pub fn Rect.outline_has(self, point: Point) -> Bool {
  spot = Rect.between(point, point)
  @meets(spot) and not @encloses(spot)
}

pub fn Rect.union(self, other: Rect) -> Rect {
  Rect {
    left: min(@left, other.left),
    top: min(@top, other.top),
    right: max(@right, other.right),
    bottom: max(@bottom, other.bottom),
  }
}

spec fn has(rect: Rect, point: Point) -> Bool {
  rect.left <= point.x <= rect.right and rect.top <= point.y <= rect.bottom
}

spec fn has_inside(rect: Rect, x: Int, y: Int) -> Bool {
  rect.left < x < rect.right and rect.top < y < rect.bottom
}
