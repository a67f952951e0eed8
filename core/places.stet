// Reads where each part is straight from a diagram whose wires have just their ends and bends.
//
// layout.stet works out much the same for the solver. The two are kept separate on purpose, so that
// a slip there can't also change the promises that the answer is held to.

import ./diagram { Diagram, Wire }
import ./geometry { Axis, Point, Rect }
import ./layout { End, Part, Side }
import ./suspects { Move, Moved }

// A part is a line or a point, which is at one position on its axis.
pub data Place { axis: Axis, rect: Rect }

// Returns none if the diagram has no such part.
pub fn place(diagram: Diagram, part: Part) -> Place? {
  match part {
    :side(box, side) => side_of(try diagram.boxes.get(box)?.rect, side)
    :segment(index, at) => {
      wire = try diagram.wires.get(index)
      from = try wire.points.get(at)
      to = try wire.points.get(at + 1)
      Place { axis: if from.x == to.x { :x } else { :y }, rect: Rect.between(from, to) }
    }
    :end(index, end) => {
      (tip, next) = try last_stretch(diagram, index, end)
      Place { axis: if tip.y == next.y { :x } else { :y }, rect: Rect.between(tip, tip) }
    }
  }
}

fn side_of(rect: Rect, side: Side) -> Place {
  match side {
    :left => Place { axis: :x, rect: Rect { ..rect, right: rect.left } }
    :right => Place { axis: :x, rect: Rect { ..rect, left: rect.right } }
    :top => Place { axis: :y, rect: Rect { ..rect, bottom: rect.top } }
    :bottom => Place { axis: :y, rect: Rect { ..rect, top: rect.bottom } }
  }
}

// Returns the point at one end of a wire, and the point next to it.
pub fn last_stretch(diagram: Diagram, index: Int, end: End) -> (Point, Point)? {
  wire = try diagram.wires.get(index)
  points = wire.points
  if points.size < 2 { return none }
  if end == :from {
    (points[0], points[1])
  } else {
    (points[points.size - 1], points[points.size - 2])
  }
}

pub fn parts(diagram: Diagram) -> List<Part> {
  claim every part: Part {
    if place(diagram, part) is not none { result.has(part) }
  }

  of_boxes = List.filled_by(diagram.boxes.size, box => sides(box))
  of_wires = List.filled_by(diagram.wires.size, index => wire_parts(index, diagram.wires[index]))
  prove every part: Part {
    if place(diagram, part) is not none {
      match part {
        :side(box, _) => of_boxes[box].has(part)
        :segment(index, _) | :end(index, _) => of_wires[index].has(part)
      }
    }
  }

  joined(of_boxes) + joined(of_wires)
}

fn joined(lists: [List<Part>]) -> List<Part> {
  claim every list in lists {
    every part in list { result.has(part) }
  }

  var all = List<Part>()
  for list in lists { all.extend(list) }
  all
}

pub fn sides(box: Int) -> List<Part> {
  [:side(box, :left), :side(box, :top), :side(box, :right), :side(box, :bottom)]
}

fn wire_parts(index: Int, wire: Wire) -> List<Part> {
  claim every end: End { result.has(:end(index, end)) }
  claim every at in 0..wire.points.size - 1 { result.has(:segment(index, at)) }

  var all: List<Part> = [:end(index, :from), :end(index, :to)]
  for at in 0..wire.points.size - 1 { all.push(:segment(index, at)) }
  all
}

// Returns how a part has moved, if it's on this axis and is in both diagrams.
pub fn moved(before: Diagram, after: Diagram, axis: Axis, part: Part) -> Moved<Part>? {
  was = try place(before, part)
  now = try place(after, part)
  if was.axis != axis { return none }
  Moved { what: part, move: Move { was: was.rect, now: now.rect } }
}

pub fn all_moved(before: Diagram, after: Diagram, axis: Axis) -> List<Moved<Part>> {
  claim every part: Part {
    if moved(before, after, axis, part) is some(found) { result.has(found) }
  }

  claim every found in result { moved(before, after, axis, found.what) == found }

  var all = parts(before).filter_map(part => moved(before, after, axis, part))
  suspects.cluster(edit all)
  all
}

// Returns how a box has moved, if it's in both diagrams.
pub fn moved_box(before: Diagram, after: Diagram, index: Int) -> Moved<Int>? {
  was = try before.boxes.get(index)?.rect
  now = try after.boxes.get(index)?.rect
  Moved { what: index, move: Move { was, now } }
}

pub fn all_moved_boxes(before: Diagram, after: Diagram) -> List<Moved<Int>> {
  claim every index: Int {
    if moved_box(before, after, index) is some(found) { result.has(found) }
  }

  claim every found in result { moved_box(before, after, found.what) == found }

  indexes = List.filled_by(before.boxes.size, index => index)
  var all = indexes.filter_map(index => moved_box(before, after, index))
  suspects.cluster(edit all)
  all
}
