// The solver's own tests give it its goals. These check that `compact` gives it the right ones.

import squeeze { Axes, Axis, Diagram, Link, Options, Part, compact }
import ./models/guarantees { extent }
import ./models/plain { center_links, eased, links_since, placed, positions }
import ./support/sketches { Spacing, sketch }

// What README.md says is made small, in the order that it matters.
fn sizes(diagram: Diagram, axis: Axis) -> (Int, Int, Int) {
  containers = diagram.boxes.filter(box => box.is_container())
  lengths = diagram.wires.flat_map(wire => {
    points = wire.points
    List.filled_by(points.size - 1, at => (points[at + 1].on(axis) - points[at].on(axis)).abs())
  })

  (
    extent(diagram, axis),
    containers.sum(box => box.rect.high(axis) - box.rect.low(axis)),
    lengths.sum(),
  )
}

// Moves a part one unit either way, along with whatever these links then push.
fn nudged(at: Map<Part, Int>, tight: [Link], part: Part, step: Int) -> Map<Part, Int> {
  var moved = copy at, waiting: List<Part> = [part]
  while waiting.pop() is some(next) {
    if moved[next] != at[next] { continue }
    moved[next] += step
    for link in tight {
      (behind, ahead) = if step > 0 { (link.from, link.to) } else { (link.to, link.from) }
      if behind == next { waiting.push(ahead) }
    }
  }

  moved
}

test "no part can be nudged to make the drawing, the containers or the wires smaller" {
  seed = each(0..500)
  before = sketch(u64(seed), Spacing.all[seed % 3])
  (axis, axes) = each((Axis.x, Axes.width_only), (Axis.y, Axes.height_only))
  after = compact(before, Options { axes, keep_tight_spots: true }).diagram

  was = positions(before, axis)
  now = positions(after, axis)
  tight = (
    links_since(before, before, axis).map(link => eased(link, was)) + center_links(after, axis)
  ).filter(link => now[link.to] - now[link.from] == link.least)

  best = sizes(after, axis)
  for part in now.keys() {
    for step in [-1, 1] {
      expect best <= sizes(placed(after, axis, nudged(now, tight, part, step)), axis)
    }
  }
}
