// Finds the pairs of bars that could run into each other as they slide.
//
// There can be quadratically many, but most of them are kept apart by the bars in between. So this
// visits every pair that's within its own clearance, and of the rest only those that have a clear
// view of each other.

import sorted { SortedMap }
import ./diagram { Clearances }
import ./geometry { Rect }
import ./layout { Bar, Face }
import ./nearby

// `low` is at a lower position than `high`, or the same one. `overlap` is how far they run side by
// side. It's 0 if their ends are just level, and negative if they would miss each other.
pub data Pair { low: Int, high: Int, distance: Int, overlap: Int }

pub fn Pair.new(shapes: [Rect], low: Int, high: Int) -> Pair {
  Pair.of(low, shapes[low], high, shapes[high])
}

pub fn Pair.of(low: Int, a: Rect, high: Int, b: Rect) -> Pair {
  Pair {
    low,
    high,
    distance: b.left - a.left,
    overlap: min(a.bottom, b.bottom) - max(a.top, b.top),
  }
}

// Bars have to be `clearance` apart if they would miss each other by `reach` or less.
pub data Spacing { clearance: Int, reach: Int }

// Returns none if no clearance applies from one bar up to the other.
pub fn spacing_between(clearances: Clearances, low: Bar, high: Bar) -> Spacing? {
  spacing(clearances, try low.high_face, try high.low_face)
}

// Returns none for two boxes when one is seen from inside, since padding and sizes cover those.
fn spacing(clearances: Clearances, low: Face, high: Face) -> Spacing? {
  match (low, high) {
    (:outside, :outside) => all_around(clearances.box_to_box)
    (:outside, :wire) | (:wire, :outside) => all_around(clearances.box_to_wire)
    (:wire, :wire) => all_around(clearances.wire_to_wire)
    (:inside, :wire) | (:wire, :inside) => Spacing { clearance: clearances.box_to_wire, reach: 0 }
    (:inside, :inside) | (:inside, :outside) | (:outside, :inside) => none
  }
}

// A bar mustn't slide past another's end with less than the clearance to spare. The two would then
// be too close on the other axis, and mending that could make the drawing grow.
fn all_around(clearance: Int) -> Spacing { Spacing { clearance, reach: clearance - 1 } }

// `visit` returns whether the pair will be kept its whole clearance apart.
pub fn each_pair(bars: [Bar], shapes: [Rect], clearances: Clearances, visit: fn(Pair) -> Bool) {
  far = max(clearances.box_to_box, max(clearances.box_to_wire, clearances.wire_to_wire))

  // A close pair may be let off its clearance, so it can't be trusted to shield the bars behind it.
  nearby.each_pair(shapes, far - 1, (low, high) => {
    needed = spacing_between(clearances, bars[low], bars[high]) else return
    pair = Pair(shapes, low, high)
    if pair.distance < needed.clearance { _ = visit(pair) }
  })

  order = nearby.order_by(shapes, shape => shape.left)
  for low_face in Face.all {
    for high_face in Face.all {
      needed = spacing(clearances, low_face, high_face) else continue
      seen = order.filter(index => bars[index].high_face == low_face)
      var views = order.filter(index => bars[index].low_face == high_face).map(viewer => {
        View { viewer, edge: shapes[viewer].left - needed.clearance }
      })

      while not views.is_empty() { views = each_visible(shapes, seen, views, needed, visit) }
    }
  }
}

// Only the bars at `edge` or before it may hide others from the viewer.
data View { viewer: Int, edge: Int }

// Pairs each viewer with the bars of `seen` that are at least a clearance before it, and aren't
// hidden. Both lists are in order of position. This relies on bars with the same face keeping their
// order. A bar that may come within the clearance hides nothing, so this returns views from behind
// those.
fn each_visible(
  shapes: [Rect],
  seen: [Int],
  views: [View],
  needed: Spacing,
  visit: fn(Pair) -> Bool,
) -> List<View> {
  Spacing { clearance, reach } = needed
  var skyline = Skyline.new(), painted = 0, further = List<View>()
  for View { viewer, edge } in views {
    shape = shapes[viewer]
    while seen.get(painted) is some(bar) and shapes[bar].left <= edge {
      decreases seen.size - painted

      skyline.paint(shapes[bar].top, shapes[bar].bottom, bar)
      painted += 1
    }

    for bar in seen[painted..] {
      pair = Pair(shapes, bar, viewer)
      if pair.distance < clearance { break }
      if -pair.overlap <= reach { _ = visit(pair) }
    }

    var next_edge = edge
    for bar in skyline.bars_in(shape.top - reach, shape.bottom + reach) {
      if not visit(Pair(shapes, bar, viewer)) { next_edge = min(next_edge, shapes[bar].left - 1) }
    }

    if next_edge < edge {
      further.push(View { viewer, edge: next_edge })
    } else if edge == shape.left - clearance {
      // Any later viewer that could see this stretch is behind this one. Without this, each wire of
      // a bundle would be paired with every box that the bundle passes.
      skyline.paint(shape.top + reach, shape.bottom - reach, none)
    }
  }

  further.sorted_by(view => view.edge)
}

// The nearest bar at each height. An entry holds from its key until the next one.
type Skyline { runs: SortedMap<Int, Int?> }

fn Skyline.new() -> Skyline { Skyline { runs: SortedMap.new() } }

fn Skyline.bar_at(self, height: Int) -> Int? {
  for run in @runs.iter().at_most(height).descending() { return run.value }
  none
}

// Both `top` and `bottom` are included.
fn Skyline.paint(edit self, top: Int, bottom: Int, bar: Int?) {
  if top > bottom { return }
  below = @bar_at(bottom + 1)
  @runs.remove_range(top, bottom + 1)
  _ = @runs.put(top, bar)
  _ = @runs.put(bottom + 1, below)
}

fn Skyline.bars_in(self, top: Int, bottom: Int) -> List<Int> {
  var bars = @runs.iter().greater_than(top).at_most(bottom).filter_map((_, bar) => bar)
  if @bar_at(top) is some(bar) { bars.push(bar) }
  bars.sort()
  bars.dedup()
  bars
}
