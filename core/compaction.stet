// Compacts a drawing by taking its axes in turn.

import ./geometry { Axis, Rect }
import ./rules
import ./slider { Slider }

// A drawing that has been compacted along these axes, and where its bars were before that.
pub type Compaction {
  pub readonly slider: Slider,
  pub readonly axes: List<Axis>,
  start_x: List<Int>,
  start_y: List<Int>,
}

// Only lengthening a segment can make the drawing grow.
pub fn Compaction.new(take slider: Slider, axes: [Axis]) -> Compaction {
  claim result.slider.layout.original == old slider.layout.original

  start_x = copy slider.layout.track(:x).positions
  start_y = copy slider.layout.track(:y).positions
  var compaction = Compaction { slider, axes, start_x, start_y }
  compaction.run()
  compaction
}

pub fn Compaction.start(self, axis: Axis) -> [Int] {
  if axis == :x { @start_x } else { @start_y }
}

// Whether any arrowhead points along an axis that was compacted.
pub fn Compaction.has_arrowheads(self) -> Bool {
  @axes.any(axis => not rules.for_arrowheads(@slider.layout, axis).is_empty())
}

fn Compaction.run(edit self) {
  before = @bounds() else return
  if not @has_short_segment(@axes) {
    @take_turns()
    if @bounds().map(after => after.union(before)) != before { panic("compacting made it grow") }
    return
  }

  var cautious = copy self
  @take_turns()
  if not @has_short_segment(@axes[1..]) { return }

  // Closing up the first axis may have taken room that the second one's arrowheads needed.
  for axis in @axes { cautious.slider.lengthen(axis) }
  cautious.take_turns()
  if cautious.shortage() < @shortage() { @slider = take cautious.slider }
}

// Compacts along each axis in turn, until nothing moves. It can't go round in circles, since a pass
// only moves bars to give an arrowhead more room, or else to a strictly better placement, and
// leaves the other axis as it was.
fn Compaction.take_turns(edit self) {
  // A pass leaves its own axis settled, but may free bars on the other.
  var settled = 0, turn = 0
  while settled < @axes.size {
    axis = @axes[turn]
    settled = if @slider.compact_once(axis, copy @start(axis)) { 1 } else { settled + 1 }
    turn = (turn + 1) % @axes.size
  }
}

fn Compaction.bounds(self) -> Rect? { @slider.layout.diagram().bounds() }

fn Compaction.has_short_segment(self, axes: [Axis]) -> Bool {
  axes.any(axis => not @slider.wishes(axis).is_empty())
}

// Returns how many segments are too short, and by how much in all.
fn Compaction.shortage(self) -> (Int, Int) {
  lacks = Axis.all[..].flat_map(axis => {
    @slider.wishes(axis).map(wish => -wish.slack(@slider.layout.track(axis).positions))
  })

  (lacks.size, lacks.sum())
}
