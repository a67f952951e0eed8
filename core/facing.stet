// Finds the pairs of bars that could run into each other as they slide.
//
// There can be quadratically many, but most of them are kept apart by the bars in between. So this
// visits every pair that's within its own clearance, and of the rest only those that have a clear
// view of each other.

import sorted { SortedMap }
import ./diagram { Clearances }
import ./geometry { Rect }
import ./layout { Bar, Face }
import ./nearby

// `low` is at a lower position than `high`, or the same one. `overlap` is how far they run side by
// side. It's 0 if their ends are just level, and negative if they would miss each other.
pub data Pair { low: Int, high: Int, distance: Int, overlap: Int }

pub fn Pair.new(shapes: [Rect], low: Int, high: Int) -> Pair {
  a = shapes[low]
  b = shapes[high]
  Pair {
    low,
    high,
    distance: b.left - a.left,
    overlap: min(a.bottom, b.bottom) - max(a.top, b.top),
  }
}

// Bars have to be `clearance` apart if they would miss each other by `reach` or less.
pub data Spacing { clearance: Int, reach: Int }

// Returns none if no clearance applies from one bar up to the other.
pub fn spacing_between(clearances: Clearances, low: Bar, high: Bar) -> Spacing? {
  spacing(clearances, try low.high_face, try high.low_face)
}

// Returns none for two boxes when one is seen from inside, since padding and sizes cover those.
fn spacing(clearances: Clearances, low: Face, high: Face) -> Spacing? {
  match (low, high) {
    (:outside, :outside) => all_around(clearances.box_to_box)
    (:outside, :wire) | (:wire, :outside) => all_around(clearances.box_to_wire)
    (:wire, :wire) => all_around(clearances.wire_to_wire)
    (:inside, :wire) | (:wire, :inside) => Spacing { clearance: clearances.box_to_wire, reach: 0 }
    (:inside, :inside) | (:inside, :outside) | (:outside, :inside) => none
  }
}

// A bar mustn't slide past another's end with less than the clearance to spare. The two would then
// be too close on the other axis, and mending that could make the drawing grow.
fn all_around(clearance: Int) -> Spacing { Spacing { clearance, reach: clearance - 1 } }

pub fn each_pair(bars: [Bar], shapes: [Rect], clearances: Clearances, visit: fn(Pair)) {
  far = max(clearances.box_to_box, max(clearances.box_to_wire, clearances.wire_to_wire))

  // A close pair may be let off its clearance, so it can't be trusted to shield the bars behind it.
  nearby.each_pair(shapes, far - 1, (low, high) => {
    needed = spacing_between(clearances, bars[low], bars[high]) else return
    pair = Pair(shapes, low, high)
    if pair.distance < needed.clearance { visit(pair) }
  })

  order = nearby.order_by(shapes, shape => shape.left)
  for low_face in Face.all {
    for high_face in Face.all {
      needed = spacing(clearances, low_face, high_face) else continue
      seen = order.filter(index => bars[index].high_face == low_face)
      viewers = order.filter(index => bars[index].low_face == high_face)
      each_visible(shapes, seen, viewers, needed, visit)
    }
  }
}

// Pairs each viewer with the nearest bars of `seen` that are at least a clearance before it. Both
// lists are in order of position. This relies on bars with the same face keeping their order.
fn each_visible(shapes: [Rect], seen: [Int], viewers: [Int], needed: Spacing, visit: fn(Pair)) {
  Spacing { clearance, reach } = needed
  var skyline = Skyline.new(), painted = 0
  for viewer in viewers {
    shape = shapes[viewer]
    while seen.get(painted) is some(bar) and shapes[bar].left <= shape.left - clearance {
      decreases seen.size - painted

      skyline.paint(shapes[bar].top, shapes[bar].bottom, bar)
      painted += 1
    }

    for bar in skyline.bars_in(shape.top - reach, shape.bottom + reach) {
      visit(Pair(shapes, bar, viewer))
    }

    // Any later viewer that could see this stretch is behind this one. Without this, each wire of
    // a bundle would be paired with every box that the bundle passes.
    skyline.paint(shape.top + reach, shape.bottom - reach, none)
  }
}

// The nearest bar at each height. An entry holds from its key until the next one.
type Skyline { runs: SortedMap<Int, Int?> }

fn Skyline.new() -> Skyline { Skyline { runs: SortedMap.new() } }

fn Skyline.bar_at(self, height: Int) -> Int? {
  for run in @runs.iter().at_most(height).descending() { return run.value }
  none
}

// Both `top` and `bottom` are included.
fn Skyline.paint(edit self, top: Int, bottom: Int, bar: Int?) {
  if top > bottom { return }
  below = @bar_at(bottom + 1)
  @runs.remove_range(top, bottom + 1)
  _ = @runs.put(top, bar)
  _ = @runs.put(bottom + 1, below)
}

fn Skyline.bars_in(self, top: Int, bottom: Int) -> List<Int> {
  var bars = @runs.iter().greater_than(top).at_most(bottom).filter_map((_, bar) => bar)
  if @bar_at(top) is some(bar) { bars.push(bar) }
  bars.sort()
  bars.dedup()
  bars
}
