// Decides how close a gap may end up.
//
// Most gaps have to be as large as their clearance, their padding or their least size. One that
// came in smaller may be excused, and then it may end up as small as it came in, however it has
// been widened on the way. These are the gaps that are excused:
// - Any tight spot, if tight spots are kept.
// - Two bars that don't face each other, because they're corner to corner or are let off, for as
//   long as that lasts.
// - An empty container's size, and a wire's depth in a container's padding.
// Two bars lose their excuse if closing up would crowd their corners on the other axis.

import ./facing { Pair, Spacing }
import ./geometry { Axis, Rect }
import ./layout { Bar, Layout, Track }

pub data Closeness { layout: read Layout, axis: Axis, keeps_tight_spots: Bool = false }

pub fn Closeness.came_in_short(self, from: Int, to: Int, wanted: Int) -> Bool {
  @track().original_distance(from, to) < wanted
}

// Returns the least for a gap that's always excused.
pub fn Closeness.no_worse(self, from: Int, to: Int, wanted: Int) -> Int {
  min(wanted, @track().original_distance(from, to))
}

// Returns the least for a gap that's a tight spot if it has less than it wants.
pub fn Closeness.room(self, from: Int, to: Int, wanted: Int) -> Int {
  if @keeps_tight_spots { @no_worse(from, to, wanted) } else { wanted }
}

// How far apart two neighbors have to be. `is_whole` says that this is all of their clearance.
pub data Clearance { low: Int, high: Int, least: Int, is_whole: Bool, is_facing: Bool }

// Visits enough pairs of bars that keeping those apart keeps all the others apart too.
pub fn Closeness.each_clearance(self, shapes: [Rect], visit: fn(Clearance)) {
  facing.each_pair(@track().bars, shapes, @layout.original.clearances, pair => {
    clearance = @clearance(pair) else return false
    visit(clearance)
    clearance.is_whole
  })
}

// Returns none if the two don't have to be kept apart. It's inline for the sweep's sake, which
// calls it for every pair.
pub inline fn Closeness.clearance(self, pair: Pair) -> Clearance? {
  if pair.distance == 0 { return none }
  spacing = try @spacing(@axis, pair.low, pair.high)
  if -pair.overlap > spacing.reach { return none }

  whole = spacing.clearance
  standing = @standing(pair, whole)
  least = match limit(@origin(pair, whole, standing), standing) {
    :as_it_came_in => @track().original_distance(pair.low, pair.high)
    :whole_clearance => whole
    :as_it_is_now => pair.distance
    :nothing => return none
  }

  Clearance {
    low: pair.low,
    high: pair.high,
    least,
    is_whole: least == whole,
    is_facing: standing == :facing,
  }
}

// How two bars came in. They were either within their clearance and are excused, or else in their
// present order, or else level or the other way round.
type Origin = excused | in_order | out_of_order

// How they stand now. If they don't face each other, they're either a whole clearance apart or
// less.
type Standing = facing | clear | close

type Limit = as_it_came_in | whole_clearance | as_it_is_now | nothing

// Bars that don't face each other are never pushed apart, so they can't make a drawing grow.
table limit(origin: Origin, standing: Standing) -> Limit {
  :excused      | _                 => :as_it_came_in
  _             | :facing or :clear => :whole_clearance
  :in_order     | :close            => :as_it_is_now
  :out_of_order | :close            => :nothing
}

fn Closeness.standing(self, pair: Pair, whole: Int) -> Standing {
  if @is_facing(pair) { :facing } else if pair.distance >= whole { :clear } else { :close }
}

fn Closeness.origin(self, pair: Pair, whole: Int, standing: Standing) -> Origin {
  distance = @track().original_distance(pair.low, pair.high)
  if distance <= 0 { return :out_of_order }
  if distance < whole and @is_excused(pair, standing) { :excused } else { :in_order }
}

// The two have to have come in within their clearance.
fn Closeness.is_excused(self, pair: Pair, standing: Standing) -> Bool {
  (low, high) = (pair.low, pair.high)
  original =
    Pair.of(low, @layout.original_shape(@axis, low), high, @layout.original_shape(@axis, high))
  was_tight_spot = @is_facing(original)
  (if was_tight_spot { @keeps_tight_spots } else { standing != :facing }) and @keeps_corners(pair)
}

// Closing up brings the bars at their ends corner to corner, so those can't have come any closer.
fn Closeness.keeps_corners(self, pair: Pair) -> Bool {
  (a, b) = (@track().bars[pair.low].ends, @track().bars[pair.high].ends)
  [(a.0, b.0), (a.0, b.1), (a.1, b.0), (a.1, b.1)].all(((one, other)) => {
    @keeps_corner(one, other) and @keeps_corner(other, one)
  })
}

// Whether two bars of the other axis have the room that a corner needs, or as much as they came in
// with.
fn Closeness.keeps_corner(self, low: Int, high: Int) -> Bool {
  across = @layout.track(@axis.other())
  spacing = @spacing(@axis.other(), low, high) else return true
  original = across.original_distance(low, high)
  original <= 0
    or spacing.reach == 0
    or across.distance(low, high) >= min(original, spacing.clearance)
}

fn Closeness.is_facing(self, pair: Pair) -> Bool { pair.overlap >= 0 and not @is_let_off(pair) }

// Whether two bars that are side by side may be closer than their clearance in a valid drawing.
fn Closeness.is_let_off(self, pair: Pair) -> Bool {
  low = @track().bars[pair.low]
  high = @track().bars[pair.high]

  // The caller chose where these two leave their box, and nothing can move them apart.
  if low.attached_to.any(box => @layout.is_pinned(low, box) and @layout.is_pinned(high, box)) {
    return true
  }

  pair.overlap == 0 and (is_jog(low, high) or ends_on(low, high) or ends_on(high, low))
}

fn is_jog(a: Bar, b: Bar) -> Bool {
  a.part is :segment(wire, first)
    and b.part is :segment(other, second)
    and wire == other
    and (first - second).abs() == 2
}

fn ends_on(wire: Bar, side: Bar) -> Bool {
  side.part is :side(box, _) and wire.attached_to.has(box)
}

fn Closeness.track(self) -> read Track { @layout.track(@axis) }

fn Closeness.spacing(self, axis: Axis, low: Int, high: Int) -> Spacing? {
  bars = @layout.track(axis).bars
  facing.spacing_between(@layout.original.clearances, bars[low], bars[high])
}
