import squeeze { Axes, Axis, Box, Clearances, Link, NoRoom, Options, Rect, compact, fit }
import ./models/guarantees { extent }
import ./models/plain { center_links, is_real, least_extent, links_since, positions, widen }
import ./support/checks { expect_real_conflict, started }
import ./support/drawings { drawing, square, wire }
import ./support/sketches { Spacing, sketch }

test "the chain names what fills the width, and skips what doesn't" {
  boxes = [Box.padded(Rect(0, 0, 100, 100), 8), square(30, 30), square(300, 30), square(0, 300)]
  around = wire(3, 2, [(40, 320), (200, 320), (200, 50), (300, 50)])
  chain = compact(drawing(boxes, [around]), Options { axes: :width_only }).width_chain
  expect chain.map(link => "{link}") == [
    "8 from the left of box 0 to the left of box 1, for a container's padding",
    "40 from the left of box 1 to the right of box 1, for a box's size",
    "8 from the right of box 1 to the right of box 0, for a container's padding",
    "20 from the right of box 0 to the left of box 2, for clearance",
    "40 from the left of box 2 to the right of box 2, for a box's size",
  ]
}

test "a chain says when it's only an earlier order that holds a box back" {
  before = drawing([square(0, 0), Box.solid(Rect(0, 200, 440, 40)), square(500, 200)])
  chain = compact(before, Options { axes: :height_first }).width_chain
  expect chain.map(link => link.reason) == [:size, :order, :size]
}

test "there's no chain in an empty diagram, or on an axis that wasn't compacted" {
  expect compact(drawing([])).width_chain.is_empty()
  expect compact(drawing([square(0, 0)]), Options { axes: :width_only }).height_chain.is_empty()
  expect compact(drawing([square(0, 0)]), Options { axes: :height_only }).width_chain.is_empty()
}

test "boxes that came in corner to corner may end up that close, though they were apart on the way" {
  before = drawing([square(130, 0), square(175, 55), square(0, 20), square(55, 70)])
  after = compact(before)
  expect after.diagram == drawing([square(60, 0), square(105, 55), square(0, 0), square(0, 60)])
  expect after.width_chain.has(Link {
    from: :side(0, :right),
    to: :side(1, :left),
    least: 5,
    reason: :clearance,
  })

  expect fit(before, Rect(0, 0, 150, 100)).fits
}

test "so may a tight spot that's kept" {
  before = drawing([square(50, 0), square(0, 20), square(195, 70), square(140, 100)])
  options = Options { keep_tight_spots: true }
  expect compact(before, options).diagram
    == drawing([square(50, 0), square(0, 0), square(55, 60), square(0, 60)])
  expect fit(before, Rect(0, 0, 95, 100), options).fits
}

test "a chain crosses the whole drawing, and each of its links is real" {
  seed = each(0..1000)
  before = sketch(u64(seed), Spacing.all[seed % 3])
  options = Options { axes: each(Axes.all), keep_tight_spots: each(true, false) }
  after = compact(before, options) catch NoRoom.conflict(conflict) {
    expect not options.keep_tight_spots
    return expect_real_conflict(conflict, widen(before, _ => true))
  }

  for (axis, skipped_by) in [(Axis.x, Axes.height_only), (Axis.y, Axes.width_only)] {
    chain = if axis == :x { after.width_chain } else { after.height_chain }
    if options.axes == skipped_by {
      expect chain.is_empty()
      continue
    }

    // A solver that made up a rule could explain any width, so each link is held to the diagram.
    at = positions(after.diagram, axis)
    real = links_since(before, after.diagram, axis, options.keep_tight_spots)
      + center_links(after.diagram, axis)
    expect chain.sum(link => link.least) == extent(after.diagram, axis)
    for index, link in chain {
      if index > 0 { expect link.from == chain[index - 1].to }
      expect at[link.to] - at[link.from] == link.least and is_real(link, real)
    }
  }
}

// This doesn't go by the plain version, which could share a mistake about when each one applies.
test "a link for a clearance or an order is for a whole clearance, or for the gap that came in" {
  seed = each(0..3000)
  before = sketch(u64(seed), Spacing.all[seed % 3])
  options = Options { axes: each(Axes.width_first, :height_first), keep_tight_spots: seed % 2 == 0 }
  after = compact(before, options) catch NoRoom.conflict(_) { return }
  Clearances { box_to_box, box_to_wire, wire_to_wire } = before.clearances
  for (axis, chain) in [(Axis.x, after.width_chain), (Axis.y, after.height_chain)] {
    was = positions(before, axis)
    for link in chain.filter(link => link.reason is :clearance | :order) {
      sides = [link.from, link.to].count(part => part is :side(_, _))
      whole = [wire_to_wire, box_to_wire, box_to_box][sides]
      expect link.least == whole or link.least == min(whole, was[link.to] - was[link.from])
    }
  }
}

test "compacting one axis keeps every link, goes as far as they allow, and leaves the other alone" {
  seed = each(0..1000)
  before = sketch(u64(seed), Spacing.all[seed % 3])
  (axis, axes) = each((Axis.x, Axes.width_only), (Axis.y, Axes.height_only))
  keep_tight_spots = each(true, false)
  start = started(before, keep_tight_spots) else return
  after = compact(before, Options { axes, keep_tight_spots }).diagram

  was = positions(start, axis)
  now = positions(after, axis)
  wanted = links_since(before, start, axis, keep_tight_spots) + center_links(after, axis)
  for link in wanted { expect now[link.to] - now[link.from] >= link.least }

  expect least_extent(was, wanted) == extent(after, axis)
  expect now.values().min() == was.values().min()
  expect positions(after, axis.other()) == positions(start, axis.other())
}
