// Moves a diagram's bars, one axis at a time.

import ./centers
import ./checked { Checked }
import ./diagram { Diagram }
import ./geometry { Axis, max_coordinate }
import ./layout { Layout, high_side, low_side }
import ./partway
import ./resizer { Centered }
import ./rules { Link, Rule }
import ./share { extent }
import ./solver { Conflict, Gap }
import ./strip { Strip }

// A conflict is a loop of links that asks for more room than its rigid parts can give.
pub type NoRoom = conflict(List<Link>) | out_of_range | occupied

NoRoom is Shown {
  fn text(self) -> Text {
    match self {
      :conflict(links) => "these can't all hold: {links.map(link => "{link}").join("; ")}"
      :out_of_range => "the diagram would reach past the largest coordinate, {max_coordinate}"
      :occupied => "room can't be opened on a wire, a container's wall or a solid box"
    }
  }
}

// Sliding only changes the layout's positions. The rest is settled when a slider is made.
pub type Slider {
  pub readonly layout: Layout,
  // The rules that go by where things came in.
  kept_x: List<Rule>,
  kept_y: List<Rule>,
  // A slider that leaves tight spots as they came in also stays within the drawing's bounds. One
  // that starts by making room does neither.
  keeps_tight_spots: Bool,
}

// Starts from the diagram as it is.
pub fn Slider.new(checked: Checked) -> Slider { Slider.of(checked, keeps_tight_spots: true) }

// Starts by widening every tight spot.
pub fn Slider.spread(checked: Checked) -> Slider fails NoRoom {
  var slider = Slider.of(checked, keeps_tight_spots: false)
  slider.widen(_ => true)
  slider
}

// Starts by giving one box its size and its clearances. Other tight spots get no tighter.
pub fn Slider.spread_around(checked: Checked, box: Int) -> Slider fails NoRoom {
  var slider = Slider.of(checked, keeps_tight_spots: false)
  slider.widen(bar => bar == low_side(box) or bar == high_side(box))
  slider
}

fn Slider.of(checked: Checked, keeps_tight_spots: Bool) -> Slider {
  layout = Layout(checked)
  Slider {
    layout,
    kept_x: rules_to_keep(layout, :x),
    kept_y: rules_to_keep(layout, :y),
    keeps_tight_spots,
  }
}

// The clearances between parts that face each other go on holding even if the parts slide out of
// each other's view, so that what was on the left stays on the left.
fn rules_to_keep(layout: Layout, axis: Axis) -> List<Rule> {
  facing = rules.of(layout, axis).filter(rule => rule.is_facing)
  facing.map(rule => Rule { ..rule, reason: :order }) + rules.for_wires_in_containers(layout, axis)
}

// Returns the diagram as it is now, after holding it to the same standard as one that comes in.
pub fn Slider.finish(self) -> Diagram {
  moved = @layout.diagram()
  checked = Checked(moved) catch problem { panic("sliding broke the diagram: {problem}") }
  if checked.parents != @layout.parents { panic("sliding moved a box to another container") }
  moved
}

// A segment that's too short for its arrowheads isn't a tight spot, so it only has to get no
// shorter.
pub fn Slider.rules(self, axis: Axis) -> List<Rule> {
  track = @layout.track(axis)
  kept = if axis == :x { @kept_x } else { @kept_y }
  rules.of(@layout, axis, @keeps_tight_spots)
    + (if @keeps_tight_spots { eased(kept, track.original) } else { kept })
    + eased(rules.for_arrowheads(@layout, axis), track.positions)
}

fn eased(wanted: [Rule], positions: [Int]) -> List<Rule> {
  wanted.map(rule => Rule { ..rule, gap: rule.gap.eased(positions) })
}

pub fn Slider.centered(self, axis: Axis) -> Centered {
  ties = rules.for_centers(@layout, axis).map(rule => rule.gap)
  Centered { groups: centers.groups(@layout, axis), ties }
}

// Returns the room that arrowheads need on this axis and don't have.
pub fn Slider.wishes(self, axis: Axis) -> List<Gap> {
  positions = @layout.track(axis).positions
  rules.for_arrowheads(@layout, axis).map(rule => rule.gap).filter(gap => gap.slack(positions) < 0)
}

// Returns how far the drawing may reach, as it makes room for arrowheads.
fn Slider.furthest(self, axis: Axis) -> Int {
  if not @keeps_tight_spots { return max_coordinate }
  @layout.original.bounds()?.high(axis) else panic("an empty diagram has nothing to slide")
}

// Widens the tight spots next to the chosen bars. One pass on each axis is enough, since a pass
// never brings two parts face to face with less than their clearance.
fn Slider.widen(edit self, is_chosen: fn(Int) -> Bool) fails NoRoom {
  for axis in Axis.all {
    var wanted = @rules(axis)
    track = @layout.track(axis)
    for edit rule in wanted {
      if not is_chosen(rule.gap.from) and not is_chosen(rule.gap.to) {
        rule.gap = rule.gap.eased(track.positions)
      }
    }

    gaps = wanted.map(rule => rule.gap)
    positions = pushed_apart(track.positions, gaps, @centered(axis)) catch conflict {
      wanted.append(rules.for_centers(@layout, axis))
      fail :conflict(rules.links(@layout, axis, conflict.gaps.map(index => wanted[index])))
    }

    @layout.track(axis).positions = positions else fail :out_of_range
  }
}

// Returns none if the gaps can only hold past the largest coordinate.
fn pushed_apart(positions: [Int], gaps: [Gap], centered: Centered) -> List<Int>? fails Conflict {
  pushed = resizer.push_apart(positions, gaps, centered)
  if pushed.all(position => position <= max_coordinate) { return pushed }
  resizer.push_apart_before(positions, gaps, centered, max_coordinate)
}

// Lengthens the segments that are too short on one axis, as far as there's room.
pub fn Slider.lengthen(edit self, axis: Axis) {
  var strip = Strip(@layout.track(axis), @rules(axis)), centered = @centered(axis)
  _ = strip.lengthen(edit centered, @wishes(axis), @furthest(axis))
  @layout.track(axis).positions = strip.bar_positions()
}

// Lengthens the segments that are too short on one axis. Then it makes the drawing as small as it
// can be, then the containers, and then the wires. Returns whether anything moved. `earlier` is
// where the bars were before the first such pass.
pub fn Slider.compact_once(edit self, axis: Axis, earlier: [Int]) -> Bool {
  var strip = Strip(@layout.track(axis), @rules(axis)), centered = @centered(axis)
  (containers, wires) = (@layout.container_spans(), @layout.wire_spans(axis))
  (wishes, furthest) = (@wishes(axis), @furthest(axis))
  if centered.groups.is_empty() {
    _ = strip.lengthen(edit centered, wishes, furthest)
    _ = strip.pull_together(edit centered, containers, wires, earlier)
  } else {
    // How much room there is for arrowheads isn't known until these have been narrowed.
    _ = strip.pull_together(edit centered, containers, wires, earlier)
    while strip.lengthen(edit centered, wishes, furthest) {
      if not strip.pull_together(edit centered, containers, wires, earlier) { break }
    }
  }

  placed = strip.bar_positions()
  has_moved = placed != @layout.track(axis).positions
  @layout.track(axis).positions = placed
  has_moved
}

// Moves every bar the same share of the way to where compacting this axis would put it, and no
// further than it takes to reach this size. Returns false if all the way isn't enough.
pub fn Slider.shrink_to(edit self, axis: Axis, size: Int) -> Bool {
  from = @layout.track(axis).positions
  if extent(from) <= size { return true }

  gaps = @rules(axis).map(rule => rule.gap.eased(from))
  centered = @centered(axis)
  _ = @compact_once(axis, from)
  to = @layout.track(axis).positions
  if extent(to) > size { return false }

  @layout.track(axis).positions = partway.placement(from, to, gaps, centered, size)
  true
}
