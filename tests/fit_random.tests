// Fits sketches to pages of many sizes, and holds each answer to the steps and the rules.

import random
import squeeze { Axes, Axis, Diagram, Fitted, Options, Part, Rect, compact, fit }
import ./models/guarantees { expect_clearances, expect_no_tighter, expect_same_structure, extent }
import ./models/plain { centered, has_short_segment, least_extent, links_since, positions }
import ./support/checks { started }
import ./support/sketches { Spacing, centered_sketch, magnified, sketch, with_arrowheads }

fn only(axis: Axis, options: Options) -> Options {
  Options { ..options, axes: if axis == :x { :width_only } else { :height_only } }
}

fn has_to_fit(axis: Axis, options: Options) -> Bool { options != only(axis.other(), options) }

fn orders(options: Options) -> List<Options> {
  match options.axes {
    :width_first => [options, Options { ..options, axes: :height_first }]
    :height_first => [options, Options { ..options, axes: :width_first }]
    else => [options]
  }
}

// Returns a page near the drawing, from a little smaller than compacting makes it to a little
// larger than it is.
fn any_page(seed: Int, start: Diagram) -> Rect {
  var rng = random.new(u64(seed) + 1)
  small = compact(start, Options { axes: Axes.all[rng.below(2)], keep_tight_spots: true }).diagram
  sizes = Axis.all[..].map(axis => {
    (least, most) = (extent(small, axis), extent(start, axis))
    match rng.below(6) {
      0 => max(0, least - rng.below(10))
      1 => least
      2 => most + rng.below(20)
      else => least + rng.below(most - least + 1)
    }
  })

  bounds = start.bounds() else panic("a sketch has a box")
  Rect(bounds.left + rng.below(30) - 20, bounds.top + rng.below(30) - 20, sizes[0], sizes[1])
}

fn low_edge(at: Map<Part, Int>) -> Int { at.values().min() else panic("a sketch has a box") }

fn room(page: Rect, axis: Axis) -> Int { page.high(axis) - page.low(axis) }

fn is_small_enough(diagram: Diagram, page: Rect, options: Options) -> Bool {
  Axis.all.all(axis => not has_to_fit(axis, options) or extent(diagram, axis) <= room(page, axis))
}

// Expects it to have been moved onto the page along this axis, whole and by as little as possible.
fn expect_moved_whole(start: Diagram, after: Diagram, page: Rect, axis: Axis) {
  was = positions(start, axis)
  edge = low_edge(was).clamp(page.low(axis), page.high(axis) - extent(start, axis))
  for part, at in positions(after, axis) { expect at - edge == was[part] - low_edge(was) }
}

// Returns how far the furthest part is from the least share that fits, rounded up. It's measured
// from the drawing's low edge. The share is the largest that any two parts call for.
fn distance_from_shares(
  start: Diagram,
  small: Diagram,
  after: Diagram,
  size: Int,
  axis: Axis,
) -> Int {
  (from, to, now) = (positions(start, axis), positions(small, axis), positions(after, axis))
  var (part, whole) = (0, 1)
  for a, low in from {
    for b, high in from {
      (excess, closing) = (high - low - size, high - low - (to[b] - to[a]))
      if excess > 0 and excess * whole > part * closing { (part, whole) = (excess, closing) }
    }
  }

  exact = Map.of(from.keys(), bar => (bar, from[bar] * whole + (to[bar] - from[bar]) * part))
  (edge, exact_edge) = (low_edge(now), low_edge(exact))
  now.map((bar, at) => ((at - edge) * whole - exact[bar] + exact_edge).abs().ceil_div(whole)).max()
    else panic("a sketch has a box")
}

fn any_sketch(seed: Int) -> Diagram {
  spacing = Spacing.all[seed % 3]
  drawn = match seed % 8 {
    0..=3 => sketch(u64(seed), spacing)
    4 => magnified(centered_sketch(u64(seed), spacing), 1_000_000)
    else => centered_sketch(u64(seed), spacing)
  }

  if seed < 1500 { drawn } else { with_arrowheads(drawn, u64(seed)) }
}

test "fitting keeps the rules, is on the page if it says so, and fits whenever compacting would" {
  seed = each(0..2100)
  before = any_sketch(seed)
  options = Options { axes: Axes.all[seed / 24 % 4], keep_tight_spots: each(true, false) }
  start = started(before, options.keep_tight_spots) else {
    expect fit(before, Rect(0, 0, 100, 100), options) fails :conflict(_)
    return
  }

  page = any_page(seed, start)
  answer = fit(before, page, options)
  after = answer.diagram
  expect_same_structure(before, after)
  if options.keep_tight_spots {
    expect_no_tighter(before, after)
  } else {
    expect_clearances(before, after)
  }

  for axis in Axis.all {
    at = positions(after, axis)
    if not has_to_fit(axis, options) {
      expect at == positions(start, axis)
    } else if answer.fits {
      expect at.all((_, position) => page.low(axis) <= position <= page.high(axis))
    }

    // Only a segment that's too short makes anything larger, and only a drawing that was spread.
    is_short = has_short_segment(start, axis)
    if start == before or not is_short { expect extent(after, axis) <= extent(start, axis) }
    if is_short { continue }
    for box in centered(before, axis) {
      expect room(after.boxes[box].rect, axis) <= room(start.boxes[box].rect, axis)
    }
  }

  if answer.fits {
    expect answer == Fitted { diagram: after, fits: true }
    expect fit(after, page, options) == answer
  } else {
    for order in orders(options) {
      expect not is_small_enough(compact(before, order).diagram, page, order)
    }
  }
}

test "on one axis, each part goes its share of the way, or close to it with centered containers" {
  seed = each(0..2100)
  before = any_sketch(seed)
  axis = each(Axis.all)
  options = only(axis, Options { keep_tight_spots: seed / 24 % 2 == 0 })
  start = started(before, options.keep_tight_spots) else return
  page = any_page(seed, start)
  size = room(page, axis)
  small = compact(before, options).diagram
  answer = fit(before, page, options)

  // Compacting may grow a drawing for its arrowheads, but one that's small enough is left alone.
  expect answer.fits == (min(extent(start, axis), extent(small, axis)) <= size)
  if not answer.fits { return }
  if extent(start, axis) <= size { return expect_moved_whole(start, answer.diagram, page, axis) }

  short = size - extent(answer.diagram, axis)
  distance = distance_from_shares(start, small, answer.diagram, size, axis)
  if centered(before, axis).is_empty() {
    expect short == 0 and distance <= 1
  } else {
    expect short <= 3 and distance <= 4
    edge = low_edge(positions(start, axis)).clamp(page.low(axis), page.low(axis) + short)
    expect low_edge(positions(answer.diagram, axis)) == edge
  }
}

// If the answer should have come from squeezing this axis and then the other, this holds it to that
// and returns true. The test above covers the first axis.
fn is_squeezed(before: Diagram, page: Rect, options: Options, first: Axis, answer: Fitted) -> Bool {
  halfway = fit(before, page, only(first, options))
  if not halfway.fits { return false }

  (start, axis) = (halfway.diagram, first.other())
  (was, size) = (positions(start, axis), room(page, axis))
  wanted = links_since(before, start, axis, options.keep_tight_spots)
  least = least_extent(was, wanted) else panic("they held at first")
  if least > size { return false }

  expect answer.fits and positions(answer.diagram, first) == positions(start, first)
  if extent(start, axis) <= size {
    expect_moved_whole(start, answer.diagram, page, axis)
    return true
  }

  now = positions(answer.diagram, axis)
  expect extent(answer.diagram, axis) == size
  for link in wanted { expect now[link.to] - now[link.from] >= link.least }

  // `compact` can't be told of an earlier drawing, so it only says where the parts are heading when
  // that drawing makes no difference.
  small = compact(start, only(axis, Options { keep_tight_spots: true })).diagram
  to = positions(small, axis)
  if was == positions(before, axis)
      and wanted.all(link => to[link.to] - to[link.from] >= link.least) {
    expect distance_from_shares(start, small, answer.diagram, size, axis) <= 1
  }

  true
}

fn scale(diagram: Diagram, page: Rect) -> F64 {
  max(F64(extent(diagram, :x)) / F64(page.width()), F64(extent(diagram, :y)) / F64(page.height()))
}

test "fit squeezes in the options' order, then in the other, or else compacts in the better one" {
  seed = each(0..1500)
  drawn = sketch(u64(seed), Spacing.all[seed % 3])
  before = Diagram {
    ..drawn,
    alignments: drawn.alignments.filter(all => all.line is not :center | :middle),
  }

  (axes, first) = each((Axes.width_first, Axis.x), (Axes.height_first, Axis.y))
  options = Options { axes, keep_tight_spots: seed % 2 == 0 }
  page = any_page(seed, started(before, options.keep_tight_spots) else return)

  // A page with no area has a test of its own, since `scale` can't divide by it.
  if page.width() == 0 or page.height() == 0 { return }
  answer = fit(before, page, options)
  if is_squeezed(before, page, options, first, answer) { return }
  if is_squeezed(before, page, options, first.other(), answer) { return }

  best = orders(options)
      .map(order => compact(before, order))
      .min_by(all => scale(all.diagram, page))
    else panic("there are two orders")
  expect answer.fits == is_small_enough(best.diagram, page, options)
  if answer.fits {
    for axis in Axis.all { expect_moved_whole(best.diagram, answer.diagram, page, axis) }
    return
  }

  expect answer.diagram == best.diagram
  expect answer.width_over == max(0, extent(best.diagram, :x) - page.width())
  expect answer.height_over == max(0, extent(best.diagram, :y) - page.height())
  expect answer.width_chain == if answer.width_over > 0 { best.width_chain } else { [] }
  expect answer.height_chain == if answer.height_over > 0 { best.height_chain } else { [] }
}
