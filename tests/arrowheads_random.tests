// Holds the room that arrowheads get to the plain version, on random sketches. Such sketches are in
// chains.tests, fit_random.tests, open_room.tests and spread.tests too.

import squeeze { Axes, Axis, Diagram, Link, Options, compact, tight_spots }
import ./models/guarantees { expect_clearances, expect_no_larger, expect_same_structure, extent }
import ./models/plain {
  arrowhead_links, center_links, centered, eased, has_short_segment, least_extent, links_since,
  positions,
}
import ./support/checks { started }
import ./support/sketches {
  Spacing, bare_sketch, centered_sketch, magnified, pointed_sketch, sketch, with_arrowheads,
}

test "arrowheads make no difference to the tight spots" {
  seed = each(0..500)
  expect tight_spots(pointed_sketch(seed)) == tight_spots(bare_sketch(seed))
}

test "on one axis, a segment only stays short for lack of room, and the rest is as small as can be" {
  seed = each(0..1000)
  before = pointed_sketch(seed)
  (axis, axes) = each((Axis.x, Axes.width_only), (Axis.y, Axes.height_only))
  keep_tight_spots = seed % 2 == 0
  start = started(before, keep_tight_spots) else return
  after = compact(before, Options { axes, keep_tight_spots }).diagram

  (was, now) = (positions(start, axis), positions(after, axis))
  needed = arrowhead_links(before, axis)
  wanted = links_since(before, start, axis, keep_tight_spots)
    + center_links(after, axis)
    + needed.map(link => eased(link, now))
  for link in wanted { expect now[link.to] - now[link.from] >= link.least }
  expect least_extent(was, wanted) == extent(after, axis)
  expect now.values().min() == was.values().min()

  for link in needed.filter(link => eased(link, now) != link) {
    longer = Link { ..link, least: now[link.to] - now[link.from] + 1 }
    size = least_extent(was, wanted + [longer]) else continue
    expect start == before and size > extent(before, axis)
  }
}

test "with just one centered container, no other size would give a short segment more room" {
  // Seeds 1604 and 3017 once missed a size that gave a segment just some of what it lacked.
  seed = each(0..3100)
  before = with_arrowheads(centered_sketch(u64(seed), Spacing.all[seed % 3]), u64(seed))
  (axis, axes) = each((Axis.x, Axes.width_only), (Axis.y, Axes.height_only))
  [box] = centered(before, axis) else return
  after = compact(before, Options { axes, keep_tight_spots: true }).diagram

  (was, now) = (positions(before, axis), positions(after, axis))
  needed = arrowhead_links(before, axis)
  wanted = links_since(before, before, axis).map(link => eased(link, was))
    + needed.map(link => eased(link, now))
  for link in needed.filter(link => eased(link, now) != link) {
    longer = Link { ..link, least: now[link.to] - now[link.from] + 1 }
    for step in -2..=2 {
      size =
        least_extent(was, wanted + [longer] + center_links(after, axis, [box], step)) else continue
      expect size > extent(before, axis)
    }
  }
}

test "if one axis has room for its arrowheads, compacting the other first doesn't lose it" {
  seed = each(0..3000)
  before = with_arrowheads(sketch(u64(seed), Spacing.all[seed % 3]), u64(seed))
  (axis, only, last) =
    each((Axis.x, Axes.width_only, Axes.height_first), (Axis.y, Axes.height_only, Axes.width_first))
  if not has_short_segment(before, axis) or has_short_segment(before, axis.other()) { return }

  alone = compact(before, Options { axes: only, keep_tight_spots: true }).diagram
  both = compact(before, Options { axes: last, keep_tight_spots: true }).diagram
  expect not has_short_segment(both, axis) or has_short_segment(alone, axis)
}

// Whether `without` may only be smaller because a container is wider there, or could be.
fn may_be_a_trade(without: Diagram, after: Diagram, axis: Axis) -> Bool {
  held = centered(after, axis)
  not held.is_empty() and any index, box in after.boxes {
    box.is_container()
      and (not held.has(index) or without.boxes[index].rect.size(axis) > box.rect.size(axis))
  }
}

test "if arrowheads are why a drawing isn't smaller, its chain has a link for one" {
  seed = each(0..4000)
  (axis, axes) = each((Axis.x, Axes.width_only), (Axis.y, Axes.height_only))
  options = Options { axes, keep_tight_spots: true }
  (without, after) =
    (compact(bare_sketch(seed), options).diagram, compact(pointed_sketch(seed), options))
  if extent(after.diagram, axis) == extent(without, axis) { return }

  // Compacting doesn't widen one container so that a centered one can be narrower.
  if may_be_a_trade(without, after.diagram, axis) { return }

  // A clearance may be named instead, if it calls for as much.
  chain = after.width_chain + after.height_chain
  was = positions(bare_sketch(seed), axis)
  whole = links_since(bare_sketch(seed), bare_sketch(seed), axis)
  expect chain.any(
    link => link.reason == :arrowhead or (whole.has(link) and eased(link, was) != link)
  )
}

// Growing by small steps would never finish with these.
test "centered containers grow for arrowheads that are millions long" {
  seed = each(0..500)
  var before = with_arrowheads(
    magnified(centered_sketch(u64(seed), Spacing.all[seed % 3]), 1_000_000),
    u64(seed),
  )
  for edit wire in before.wires {
    if wire.end_arrowhead is some(length) { wire.end_arrowhead = length * 999_999 }
  }

  after = compact(before, Options { axes: Axes.all[seed % 4] }).diagram
  expect_same_structure(before, after)
  expect_clearances(before, after)
  expect_no_larger(before, after)
}
