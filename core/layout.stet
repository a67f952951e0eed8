// A diagram taken apart into bars, which are the things that slide.
//
// The bars on the x axis are the boxes' left and right sides, the vertical wire segments, and the
// ends of wires that leave a box sideways. Each has one position, and reaches between two bars of
// the other axis. So however the bars move, the wires are still connected and right-angled.

import ./checked { Checked }
import ./diagram { Box, Diagram, Wire }
import ./geometry { Axis, Point, Rect }
import ./solver { Span }
import ./terms { is_right_angled, keeps_boxes, keeps_settings, keeps_wires }

pub type Side = left | top | right | bottom
pub type End = from | to

// A side of a box, or a segment or an end of a wire. The first number is the box or the wire.
// Segment n runs from point n to point n + 1, counting only a wire's ends and bends.
pub type Part = side(Int, Side) | segment(Int, Int) | end(Int, End)

Part is Shown {
  fn text(self) -> Text {
    match self {
      :side(box, side) => "the {side.name} of box {box}"
      :segment(wire, segment) => "segment {segment} of wire {wire}"
      :end(wire, :from) => "the start of wire {wire}"
      :end(wire, :to) => "the end of wire {wire}"
    }
  }
}

// What a neighbor sees when it looks at a bar: the outside or the inside of a box, or a wire.
pub type Face = outside | inside | wire

pub data Bar {
  part: Part,
  // The two bars of the other axis that this one reaches between, in either order.
  ends: (Int, Int),
  // The faces that look toward lower and higher positions. A wire's end has none on the side where
  // the wire is, since the box's own side keeps things away from there.
  low_face: Face?,
  high_face: Face?,
  // The boxes where this piece of a wire ends. A straight wire has two.
  attached_to: List<Int> = [],
}

pub fn Bar.is_wire(self) -> Bool { @part is not :side(_, _) }

// The bars of one axis, where they are now and where they came in. The boxes' sides come first.
pub data Track { bars: List<Bar> = [], positions: List<Int> = [], original: List<Int> = [] }

pub fn Track.distance(self, from: Int, to: Int) -> Int { @positions[to] - @positions[from] }

pub fn Track.original_distance(self, from: Int, to: Int) -> Int { @original[to] - @original[from] }

pub fn low_side(box: Int) -> Int { 2 * box }

pub fn high_side(box: Int) -> Int { 2 * box + 1 }

pub fn box_of(side: Int) -> Int { side / 2 }

// A wire's bars are its start, each segment and its end. They take turns between the axes.
data Route { first_axis: Axis, bars: List<Int> }

fn Route.axis_of(self, step: Int) -> Axis {
  if step % 2 == 0 { @first_axis } else { @first_axis.other() }
}

pub type Layout {
  // The diagram as it came in. Only the tracks know where things are now.
  pub readonly original: Diagram,
  pub readonly parents: List<Int?>,
  x: Track,
  y: Track,
  routes: List<Route>,
}

pub fn Layout.new(checked: Checked) -> Layout {
  claim result.original == checked.diagram

  diagram = checked.diagram
  var layout = Layout {
    original: diagram,
    parents: checked.parents,
    x: Track {},
    y: Track {},
    routes: [],
  }

  for index, box in diagram.boxes {
    layout.x.add_sides(index, (:left, box.rect.left), (:right, box.rect.right))
    layout.y.add_sides(index, (:top, box.rect.top), (:bottom, box.rect.bottom))
  }

  for index, wire in diagram.wires { layout.add_wire(index, wire) }
  layout
}

pub fn Layout.track(self, axis: Axis) -> edit Track {
  if axis == :x { @x } else { @y }
}

fn Track.add(edit self, take bar: Bar, position: Int) {
  @bars.push(bar)
  @positions.push(position)
  @original.push(position)
}

fn Track.add_sides(edit self, box: Int, low: (Side, Int), high: (Side, Int)) {
  ends = (low_side(box), high_side(box))
  @add(Bar { part: :side(box, low.0), ends, low_face: :outside, high_face: :inside }, low.1)
  @add(Bar { part: :side(box, high.0), ends, low_face: :inside, high_face: :outside }, high.1)
}

fn Layout.add_wire(edit self, index: Int, wire: Wire) {
  points = wire.points
  last = points.size - 1
  var route = Route { first_axis: if points[0].y == points[1].y { :x } else { :y }, bars: [] }
  for step in 0..=points.size {
    route.bars.push(@track(route.axis_of(step)).bars.size + step / 2)
  }

  axis = route.axis_of(0)
  start =
    end_bar(:end(index, :from), wire.from, route.bars[1], points[0].on(axis) < points[1].on(axis))
  @track(axis).add(start, points[0].on(axis))

  for segment in 0..last {
    var attached_to = List<Int>()
    if segment == 0 { attached_to.push(wire.from) }
    if segment == last - 1 { attached_to.push(wire.to) }
    ends = (route.bars[segment], route.bars[segment + 2])
    bar = Bar {
      part: :segment(index, segment),
      ends,
      low_face: :wire,
      high_face: :wire,
      attached_to,
    }

    across = route.axis_of(segment + 1)
    @track(across).add(bar, points[segment].on(across))
  }

  last_axis = route.axis_of(last + 1)
  is_low_end = points[last].on(last_axis) < points[last - 1].on(last_axis)
  finish = end_bar(:end(index, :to), wire.to, route.bars[last], is_low_end)
  @track(last_axis).add(finish, points[last].on(last_axis))
  @routes.push(route)
}

fn end_bar(part: Part, box: Int, segment_bar: Int, is_low_end: Bool) -> Bar {
  Bar {
    part,
    ends: (segment_bar, segment_bar),
    low_face: if is_low_end { :wire } else { none },
    high_face: if is_low_end { none } else { :wire },
    attached_to: [box],
  }
}

// Returns where each bar of this axis lies at the moment, with x as its position and y as its
// reach.
pub fn Layout.shapes(self, axis: Axis) -> List<Rect> {
  track = @track(axis)
  across = @track(axis.other()).positions
  List.filled_by(track.bars.size, bar => track.bars[bar].shape(track.positions[bar], across))
}

// Returns the same for one bar, as it came in.
pub fn Layout.original_shape(self, axis: Axis, bar: Int) -> Rect {
  track = @track(axis)
  track.bars[bar].shape(track.original[bar], @track(axis.other()).original)
}

fn Bar.shape(self, position: Int, across: [Int]) -> Rect {
  Rect.between(Point(position, across[@ends.0]), Point(position, across[@ends.1]))
}

// Whether a bar is part of a wire that ends on this box, and can't move unless the box does.
pub fn Layout.is_pinned(self, bar: Bar, box: Int) -> Bool {
  slides = bar.part is :segment(wire, _) and @original.wires[wire].ends_slide
  bar.attached_to.has(box) and not slides and not @original.boxes[box].is_container()
}

// Returns the distance across each container, which is between the same bars on either axis.
pub fn Layout.container_spans(self) -> List<Span> {
  var spans = List<Span>()
  for index, box in @original.boxes {
    if box.is_container() {
      spans.push(Span { low: low_side(index), high: high_side(index) })
    }
  }

  spans
}

// Returns the length of each segment that runs along this axis. Those are the other axis's bars.
pub fn Layout.wire_spans(self, axis: Axis) -> List<Span> {
  positions = @track(axis).positions
  @track(axis.other()).bars.filter(bar => bar.part is :segment(_, _)).map(bar => {
    (a, b) = bar.ends
    if positions[a] < positions[b] { Span { low: a, high: b } } else { Span { low: b, high: a } }
  })
}

// Puts the diagram back together, with everything where the bars are now.
pub fn Layout.diagram(self) -> Diagram {
  claim keeps_boxes(@original.boxes, result.boxes, 0) and keeps_wires(@original.wires, result.wires)
  claim keeps_settings(@original, result)

  boxes = @original.boxes
  wires = @original.wires
  Diagram {
    ..@original,
    boxes: List.filled_by(boxes.size, index => Box { ..boxes[index], rect: @rect_of(index) }),
    wires: List.filled_by(wires.size, index => Wire { ..wires[index], points: @points_of(index) }),
  }
}

fn Layout.rect_of(self, index: Int) -> Rect {
  box = @original.boxes[index]
  left = @x.positions[low_side(index)]
  top = @y.positions[low_side(index)]
  if not box.is_container() { return Rect(left, top, box.rect.width(), box.rect.height()) }
  Rect { left, top, right: @x.positions[high_side(index)], bottom: @y.positions[high_side(index)] }
}

fn Layout.points_of(self, wire: Int) -> List<Point> {
  claim is_right_angled(result)

  route = @routes[wire]
  var point = Point(0, 0), points = List<Point>()
  for step, bar in route.bars {
    axis = route.axis_of(step)
    point = point.moved_to(axis, @track(axis).positions[bar])

    // It takes the first two bars to place the first point.
    if step > 0 { points.push(point) }
  }

  points
}
