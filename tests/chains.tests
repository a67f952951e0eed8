import squeeze { Axes, Box, Diagram, Link, Options, Part, Rect, compact }
import ./drawings { drawing, square, wire }
import ./promises { extent }
import ./sketches { sketch }

test "the chain names what fills the width, and skips what doesn't" {
  boxes = [Box.padded(Rect(0, 0, 100, 100), 8), square(30, 30), square(300, 30), square(0, 300)]
  around = wire(3, 2, [(40, 320), (200, 320), (200, 50), (300, 50)])
  chain = compact(drawing(boxes, [around]), Options { axes: :width_only }).width_chain
  expect chain.map(link => "{link}") == [
    "8 from the left of box 0 to the left of box 1, for a container's padding",
    "40 from the left of box 1 to the right of box 1, for a box's size",
    "8 from the right of box 1 to the right of box 0, for a container's padding",
    "20 from the right of box 0 to the left of box 2, for clearance",
    "40 from the left of box 2 to the right of box 2, for a box's size",
  ]
}

test "a chain says when it's only an earlier order that holds a box back" {
  before = drawing([square(0, 0), Box.solid(Rect(0, 200, 440, 40)), square(500, 200)])
  chain = compact(before, Options { axes: :height_first }).width_chain
  expect chain.map(link => link.reason) == [:size, :order, :size]
}

test "there's no chain in an empty diagram, or on an axis that wasn't compacted" {
  expect compact(drawing([])).width_chain.is_empty()
  expect compact(drawing([square(0, 0)]), Options { axes: :width_only }).height_chain.is_empty()
  expect compact(drawing([square(0, 0)]), Options { axes: :height_only }).width_chain.is_empty()
}

test "a chain crosses the whole drawing, and each of its links is real" {
  seed = each(0..1000)
  before = sketch(u64(seed), if seed % 3 == 0 { :cramped } else { :roomy })
  after = compact(before, Options { axes: Axes.all[seed % 2], keep_tight_spots: true })
  for (chain, is_x) in [(after.width_chain, true), (after.height_chain, false)] {
    expect chain.sum(link => link.least) == extent(after.diagram, if is_x { :x } else { :y })
    for at, link in chain {
      if at > 0 { expect link.from == chain[at - 1].to }
      expect locate(after.diagram, link.to, is_x).at - locate(after.diagram, link.from, is_x).at
        == link.least
      expect_justified(link, after.diagram, is_x)
    }
  }
}

// A solver that made up a rule could explain any width, so each link is held to the diagram.
fn expect_justified(link: Link, diagram: Diagram, is_x: Bool) {
  from = locate(diagram, link.from, is_x)
  to = locate(diagram, link.to, is_x)
  miss = max(from.start, to.start) - min(from.end, to.end)
  clearance = match (link.from, link.to) {
    (:side(_, _), :side(_, _)) => diagram.clearances.box_to_box
    (:side(_, _), _) | (_, :side(_, _)) => diagram.clearances.box_to_wire
    else => diagram.clearances.wire_to_wire
  }

  match (link.reason, link.from, link.to) {
    (:clearance, _, _) => expect 0 < link.least <= clearance and miss < clearance
    (:order, _, _) => expect 0 < link.least <= clearance
    (:junction, _, _) => expect link.least == 0 and miss <= 0
    (:size, :side(a, _), :side(b, _)) => {
      expect a == b
      if diagram.boxes[a].container is some(container) {
        expect link.least <= if is_x { container.min_width } else { container.min_height }
      }
    }
    (:padding, :side(a, side), :side(b, _)) => {
      outer = diagram.boxes[if side is :left | :top { a } else { b }]
      padding = outer.container?.padding else panic("only a container has padding")
      (low, high) = if is_x { (padding.left, padding.right) } else { (padding.top, padding.bottom) }
      expect miss < 0
      expect link.least
        <= if a == b { low + high } else if side is :left | :top { low } else { high }
    }
    (:alignment, :side(a, _), :side(b, _)) =>
      expect diagram.alignments.any(alignment => alignment.boxes.has(a) and alignment.boxes.has(b))
    (:attachment, :side(box, _), part) | (:attachment, part, :side(box, _)) => {
      (:segment(index, _) | :end(index, _)) = part else panic("a box is attached to a wire")
      expect miss == 0 and [diagram.wires[index].from, diagram.wires[index].to].has(box)
    }
    else => panic("{link} makes no sense")
  }
}

// Where a part is on the chain's axis, and how far it reaches on the other.
data Place { at: Int, start: Int, end: Int }

fn locate(diagram: Diagram, part: Part, is_x: Bool) -> Place {
  rect = match part {
    :side(box, _) => diagram.boxes[box].rect
    :segment(index, at) =>
      Rect.between(diagram.wires[index].points[at], diagram.wires[index].points[at + 1])
    :end(index, end) => {
      points = diagram.wires[index].points
      point = points[if end == :from { 0 } else { points.size - 1 }]
      Rect.between(point, point)
    }
  }

  is_high = part is :side(_, :right | :bottom)
  if is_x {
    Place { at: if is_high { rect.right } else { rect.left }, start: rect.top, end: rect.bottom }
  } else {
    Place { at: if is_high { rect.bottom } else { rect.top }, start: rect.left, end: rect.right }
  }
}
