// Holds the sizes of centered containers to the plain version, on random sketches. Such sketches
// are in chains.tests, fit_random.tests, open_room.tests and spread.tests too.

import squeeze {
  Axes, Axis, Box, Diagram, Line, Link, NoRoom, Options, Part, Rect, compact, spread,
}
import ./models/guarantees {
  expect_clearances, expect_no_larger, expect_no_tighter, expect_same_structure, extent,
}
import ./models/plain {
  arrowhead_links, center_links, centered, eased, grown, least_extent, links_since, placed,
  positions, pushed,
}
import ./support/checks { expect_real_conflict }
import ./support/sketches { Spacing, centered_sketch, magnified, tied_sketch, with_needs }

test "a choice of containers to grow doesn't go to the wrong one over and over" {
  before = centered_sketch(each(39560, 54365), :dense)
  after = spread(before)
  expect_same_structure(before, after)
  expect_clearances(before, after)
}

fn are_aligned(diagram: Diagram, a: Int, b: Int, line: Line) -> Bool {
  diagram.alignments.any(all => all.line == line and all.boxes.has(a) and all.boxes.has(b))
}

// Returns a centered container, and those that count as one with it.
fn as_one(diagram: Diagram, axis: Axis, first: Int) -> List<Int> {
  [low, central, high] =
    Line.all[..].filter(line => line.axis == axis) else panic("there are three")
  all = centered(diagram, axis)
  var found: List<Int> = [first]
  for _ in all {
    found = all.filter(a => found.any(b => {
      are_aligned(diagram, a, b, central)
        and (a == b or are_aligned(diagram, a, b, low) or are_aligned(diagram, a, b, high))
    }))
  }

  found
}

// Returns links that keep every part within this distance of every other.
fn within(at: Map<Part, Int>, distance: Int) -> List<Link> {
  at.keys()
    .flat_map(from => at.keys().map(to => Link { from, to, least: -distance, reason: :size }))
}

// Returns links that let neither the drawing nor a container get any wider.
fn no_wider(diagram: Diagram, axis: Axis) -> List<Link> {
  at = positions(diagram, axis)
  within(at, extent(diagram, axis)).map(link => {
    is_one_box = (link.from, link.to) is (:side(a, :right | :bottom), :side(b, _)) and a == b
    if is_one_box { Link { ..link, least: at[link.to] - at[link.from] } } else { link }
  })
}

test "no centered container could be 2 narrower without making something else wider" {
  seed = each(0..1500)
  drawn = centered_sketch(u64(seed), Spacing.all[seed % 3])

  // Narrowing by small steps would never finish with a large one.
  before = if seed % 4 == 0 { magnified(drawn, 1_000_000) } else { drawn }
  options = Options { axes: each(Axes.width_first, :height_first), keep_tight_spots: true }
  after = compact(before, options).diagram
  expect_same_structure(before, after)
  expect_no_tighter(before, after)
  expect_no_larger(before, after)

  for axis in Axis.all {
    limits = links_since(before, after, axis, true) + no_wider(after, axis)
    for box in centered(after, axis) {
      narrower = center_links(after, axis, as_one(after, axis, box), -1)
      expect pushed(positions(after, axis), limits + narrower) is none
    }
  }
}

test "with just one container, no size up to the one that it had makes the drawing smaller" {
  seed = each(0..1500)
  before = centered_sketch(u64(seed), Spacing.all[seed % 3])
  if before.boxes.count(box => box.is_container()) > 1 { return }
  (axis, axes) = each((Axis.x, Axes.width_only), (Axis.y, Axes.height_only))
  [box] = centered(before, axis) else return
  after = compact(before, Options { axes, keep_tight_spots: true }).diagram

  limits = links_since(before, before, axis, true)
  was = positions(before, axis)
  var step = 0
  while least_extent(was, limits + center_links(before, axis, [box], step)) is some(least) {
    expect least >= extent(after, axis)
    step -= 1
  }
}

fn widths(at: Map<Part, Int>, boxes: [Int]) -> List<Int> {
  boxes.map(box => at[:side(box, :right)] - at[:side(box, :left)])
}

// Expects that no smaller growth of a tied sketch's containers would meet these links, even if
// several changed together. None of them may be narrower in `after`.
fn expect_least_growth(before: Diagram, after: Diagram, links: [Link]) {
  (boxes, now) = (centered(before, :x), positions(after, :x))

  // The plain version grows them a step at a time, so it couldn't follow any further than this.
  expect widths(now, boxes).all(width => width < 1000)
  ways = grown(before, :x, links + no_wider(after, :x))
  expect ways.map(at => widths(at, boxes)) == [widths(now, boxes)]
}

// Returns a tied sketch with arrowheads that are too long, whose containers can't be narrowed.
fn tied_with_arrowheads(seed: Int) -> Diagram {
  var diagram = with_needs(tied_sketch(u64(seed)), u64(seed), 6, by_arrowheads: true)
  for edit box in diagram.boxes {
    if edit box.container is some(container) { container.min_width = box.rect.width() }
  }

  // One box leaves some room to the right, and two make a tight spot, which leaves all there is.
  far = [Box.solid(Rect(900, -20, 9, 9)), Box.solid(Rect(910, -20, 9, 9))]
  Diagram { ..diagram, boxes: diagram.boxes + far[..1 + seed % 2] }
}

test "containers that depend on each other grow no more than their arrowheads need, with any room" {
  before = tied_with_arrowheads(each(0..5000))
  after = compact(before, Options { axes: :width_only }).diagram
  now = positions(after, :x)
  granted = arrowhead_links(before, :x).map(link => eased(link, now))
  expect_least_growth(before, after, links_since(before, before, :x) + granted)
}

// With these seeds, guessing only works for the smallest steps, which would take minutes.
test "containers that depend on each other grow for arrowheads that are millions long" {
  seed = each(List.filled_by(300, seed => seed) + [12585, 24714])
  var wide = tied_sketch(u64(seed))
  for edit box in wide.boxes {
    box.rect =
      Rect(100_000 * box.rect.left, box.rect.top, 100_000 * box.rect.width(), box.rect.height())
  }

  var before = with_needs(wide, u64(seed), 4_000_000, by_arrowheads: true)
  before.boxes.push(Box.solid(Rect(300_000_000, 1000, 9, 9)))
  after = compact(before).diagram
  expect_same_structure(before, after)
  expect extent(after, :x) < 100_000_000
}

test "if tied containers make the drawing wider for an arrowhead, its chain has a link for one" {
  before = tied_with_arrowheads(each(0..5000))
  options = Options { axes: :width_only }
  (without, after) = (compact(Diagram { ..before, wires: [] }, options), compact(before, options))
  if extent(after.diagram, :x) > extent(without.diagram, :x) {
    expect after.width_chain.any(link => link.reason == :arrowhead)
  }
}

test "tied containers grow no more than spreading needs, and never fail for lack of coordinates" {
  seed = each(0..5000)
  before = with_needs(tied_sketch(u64(seed)), u64(seed), 6, by_arrowheads: false)
  needed = links_since(before, before, :x)
  after = spread(before) catch NoRoom.conflict(links) {
    return expect_real_conflict(links, [:stuck(needed + center_links(before, :x))])
  }

  expect_least_growth(before, after, needed)
}

fn moved_right(diagram: Diagram, distance: Int) -> Diagram {
  placed(diagram, :x, Map.of_pairs(positions(diagram, :x).map((part, at) => (part, at + distance))))
}

test "near the largest coordinate, spreading works if tied containers can grow within range" {
  seed = each(0..2000)
  before = with_needs(tied_sketch(u64(seed)), u64(seed), 6, by_arrowheads: false)
  after = spread(before) catch NoRoom.conflict(_) { return }
  needed = links_since(before, before, :x) + within(positions(after, :x), extent(after, :x))
  reach = grown(before, :x, needed).filter_map(at => at.values().max()).min()
    else panic("spreading found one")
  expect spread(moved_right(before, 1_000_000_000 - reach)) succeeds
}
