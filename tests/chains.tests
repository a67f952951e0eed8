import squeeze {
  Axes, Axis, Box, Clearances, Diagram, Link, NoRoom, Options, Part, Rect, compact, fit, spread,
  tight_spots,
}
import ./models/guarantees {
  expect_clearances, expect_no_larger, expect_no_tighter, expect_same_structure, extent,
}
import ./models/plain {
  center_links, centered, is_real, least_extent, links_since, positions, widen,
}
import ./support/checks { expect_real_conflict, started }
import ./support/drawings { drawing, square, wire }
import ./support/sketches { Spacing, centered_sketch, pointed_sketch, sketch }

test "the chain names what fills the width, and skips what doesn't" {
  boxes = [Box.padded(Rect(0, 0, 100, 100), 8), square(30, 30), square(300, 30), square(0, 300)]
  around = wire(3, 2, [(40, 320), (200, 320), (200, 50), (300, 50)])
  chain = compact(drawing(boxes, [around]), Options { axes: :width_only }).width_chain
  expect chain.map(link => "{link}") == [
    "8 from the left of box 0 to the left of box 1, for a container's padding",
    "40 from the left of box 1 to the right of box 1, for a box's size",
    "8 from the right of box 1 to the right of box 0, for a container's padding",
    "20 from the right of box 0 to the left of box 2, for clearance",
    "40 from the left of box 2 to the right of box 2, for a box's size",
  ]
}

test "a chain says when it's only an earlier order that holds a box back" {
  before = drawing([square(0, 0), Box.solid(Rect(0, 200, 440, 40)), square(500, 200)])
  chain = compact(before, Options { axes: :height_first }).width_chain
  expect chain.map(link => link.reason) == [:size, :order, :size]
}

test "there's no chain in an empty diagram, or on an axis that wasn't compacted" {
  expect compact(drawing([])).width_chain.is_empty()
  expect compact(drawing([square(0, 0)]), Options { axes: :width_only }).height_chain.is_empty()
  expect compact(drawing([square(0, 0)]), Options { axes: :height_only }).width_chain.is_empty()
}

test "boxes that came in corner to corner may end up that close, though they were apart on the way" {
  before = drawing([square(130, 0), square(175, 55), square(0, 20), square(55, 70)])
  after = compact(before)
  expect after.diagram == drawing([square(60, 0), square(105, 55), square(0, 0), square(0, 60)])
  expect after.width_chain.has(Link {
    from: :side(0, :right),
    to: :side(1, :left),
    least: 5,
    reason: :clearance,
  })

  expect fit(before, Rect(0, 0, 150, 100)).fits
}

test "a tight spot that's kept may end up as tight as it came in, though it was wider on the way" {
  before = drawing([square(50, 0), square(0, 20), square(195, 70), square(140, 100)])
  options = Options { keep_tight_spots: true }
  expect compact(before, options).diagram
    == drawing([square(50, 0), square(0, 0), square(55, 60), square(0, 60)])
  expect fit(before, Rect(0, 0, 95, 100), options).fits
}

// Holds `compact`'s answer or its refusal to the spec, and its chains to the plain version.
fn expect_real_compaction(before: Diagram, options: Options) {
  may_grow = not options.keep_tight_spots and not tight_spots(before).is_empty()
  compacted = compact(before, options) catch NoRoom.conflict(links) {
    expect may_grow
    return expect_real_conflict(links, widen(before, _ => true))
  }

  after = compacted.diagram
  expect_same_structure(before, after)
  if may_grow {
    expect_clearances(before, after)
  } else {
    expect_no_tighter(before, after)
    expect_no_larger(before, after)
  }

  for (axis, chain) in [(Axis.x, compacted.width_chain), (Axis.y, compacted.height_chain)] {
    if options.axes == if axis == :x { :height_only } else { :width_only } {
      start = if may_grow { spread(before) } else { before }
      expect chain.is_empty() and positions(after, axis) == positions(start, axis)
    } else {
      expect_tight_chain(chain, after, axis)
      expect_real_links(
        chain,
        links_since(before, after, axis, options.keep_tight_spots),
        after,
        axis,
      )
    }
  }
}

// Expects the links to join up, to cross the whole drawing and to have no slack.
fn expect_tight_chain(chain: [Link], after: Diagram, axis: Axis) {
  at = positions(after, axis)
  expect chain.sum(link => link.least) == extent(after, axis)
  for index, link in chain {
    if index > 0 { expect link.from == chain[index - 1].to }
    if is_surplus(chain, index) { continue }
    surplus = if is_surplus(chain, index + 1) { chain[index + 1].least } else { 0 }
    expect at[link.to] - at[link.from] == link.least + surplus
  }
}

// Whether this link is for the length that centering adds to the arrowhead's segment before it.
fn is_surplus(chain: [Link], index: Int) -> Bool {
  0 < index < chain.size
    and chain[index].from == chain[index].to
    and chain[index - 1].reason == :arrowhead
}

// A solver that made up a rule could explain any width, so each link is held to the diagram.
fn expect_real_links(chain: [Link], wanted: [Link], after: Diagram, axis: Axis) {
  real = wanted + center_links(after, axis)
  unreal = chain.filter(link => not is_real(link, real))
  expect unreal.all(link => is_rounded_up(link, real))
  expect unreal.size <= centered(after, axis).size
  expect unreal.is_empty() or chain.any(link => link.reason == :arrowhead)

  // A chain only takes a container at its size where what it holds isn't tight.
  at = positions(after, axis)
  tight = wanted.filter(link => at[link.to] - at[link.from] == link.least)
  for link in chain.filter(link => not wanted.has(link) and not unreal.has(link)) {
    if [link.from, link.to].any(part => part is :side(box, _) and after.boxes[box].is_container()) {
      expect not leads(tight, link.from, link.to)
    }
  }
}

// Whether this link holds the 1 that comes from resizing evenly, by itself or on top of a real one.
// It can be more in a tied sketch, which centers.tests has a case for.
fn is_rounded_up(link: Link, real: [Link]) -> Bool {
  link.reason == :alignment
    and if link.from == link.to {
      link.least == 1
    } else {
      real.any(other => (other.from, other.to, other.least + 1) == (link.from, link.to, link.least))
    }
}

// Whether a run of these links leads from one part to another.
fn leads(links: [Link], from: Part, to: Part) -> Bool {
  var reached = Set.of([from])
  loop {
    next = links.filter(link => reached.has(link.from) and not reached.has(link.to))
    if next.is_empty() { return reached.has(to) }
    reached.extend(next.map(link => link.to))
  }
}

test "a chain crosses the whole drawing, and each of its links is real" {
  seed = each(0..1000)
  options = Options { axes: each(Axes.all), keep_tight_spots: each(true, false) }
  expect_real_compaction(sketch(u64(seed), Spacing.all[seed % 3]), options)
}

test "a chain is real, and only takes a container at its size where what it holds isn't tight" {
  seed = each(0..1500)
  options = Options { axes: :width_first, keep_tight_spots: each(true, false) }
  expect_real_compaction(centered_sketch(u64(seed), Spacing.all[seed % 3]), options)
}

test "with arrowheads, compacting keeps every promise, and its chains are real" {
  seed = each(0..1000)
  options = Options { axes: Axes.all[seed % 4], keep_tight_spots: each(true, false) }
  expect_real_compaction(pointed_sketch(seed), options)
}

// This doesn't go by the plain version, which could share a mistake about when each one applies.
test "a link for a clearance or an order is for a whole clearance, or for the gap that came in" {
  seed = each(0..3000)
  before = sketch(u64(seed), Spacing.all[seed % 3])
  options = Options { axes: each(Axes.width_first, :height_first), keep_tight_spots: seed % 2 == 0 }
  after = compact(before, options) catch NoRoom.conflict(_) { return }
  Clearances { box_to_box, box_to_wire, wire_to_wire } = before.clearances
  for (axis, chain) in [(Axis.x, after.width_chain), (Axis.y, after.height_chain)] {
    was = positions(before, axis)
    for link in chain.filter(link => link.reason is :clearance | :order) {
      sides = [link.from, link.to].count(part => part is :side(_, _))
      whole = [wire_to_wire, box_to_wire, box_to_box][sides]
      expect link.least == whole or link.least == min(whole, was[link.to] - was[link.from])
    }
  }
}

test "compacting one axis keeps every link, goes as far as they allow, and leaves the other alone" {
  seed = each(0..1000)
  before = sketch(u64(seed), Spacing.all[seed % 3])
  (axis, axes) = each((Axis.x, Axes.width_only), (Axis.y, Axes.height_only))
  keep_tight_spots = each(true, false)
  start = started(before, keep_tight_spots) else return
  after = compact(before, Options { axes, keep_tight_spots }).diagram

  was = positions(start, axis)
  now = positions(after, axis)
  wanted = links_since(before, start, axis, keep_tight_spots) + center_links(after, axis)
  for link in wanted { expect now[link.to] - now[link.from] >= link.least }

  expect least_extent(was, wanted) == extent(after, axis)
  expect now.values().min() == was.values().min()
  expect positions(after, axis.other()) == positions(start, axis.other())
}
