// One axis of a drawing as the solver sees it, which is just nodes and gaps. It has a node for each
// bar, and two more for the drawing's own edges, so that the drawing's size is a span like any
// other.

import ./layout { Track }
import ./resizer { Centered }
import ./rules { Rule }
import ./solver { Gap, Span }

// The first gaps are the rules', with any tight spots taken as they are. The rest keep the bars
// between the edges. `whole` runs from one edge to the other, and its nodes come after the bars'.
pub data Strip { positions: List<Int>, gaps: List<Gap>, whole: Span }

pub fn Strip.new(track: Track, wanted: [Rule]) -> Strip {
  positions = track.positions
  var gaps = wanted.map(rule => rule.gap.eased(positions))

  // Most bars are kept between the edges by another bar, and a wire's end is by its box. Leaving
  // those out keeps the solver's searches short.
  var has_before = track.bars.map(bar => bar.part is :end(_, _))
  var has_after = copy has_before
  for gap in gaps {
    if gap.least > 0 {
      has_after[gap.from] = true
      has_before[gap.to] = true
    }
  }

  whole = edges(track)
  for bar in 0..positions.size {
    if not has_before[bar] { gaps.push(Gap { from: whole.low, to: bar, least: 0 }) }
    if not has_after[bar] { gaps.push(Gap { from: bar, to: whole.high, least: 0 }) }
  }

  lowest = positions.min() else panic("an empty diagram has no edges")
  highest = positions.max() else panic("an empty diagram has no edges")
  Strip { positions: positions + [lowest, highest], gaps, whole }
}

// Returns the nodes that any strip of this track has for the drawing's edges.
pub fn edges(track: Track) -> Span { Span { low: track.bars.size, high: track.bars.size + 1 } }

pub fn Strip.bar_positions(self) -> [Int] { @positions[..@whole.low] }

pub fn Strip.is_between_bars(self, gap: Gap) -> Bool { max(gap.from, gap.to) < @whole.low }

// Meets as much of each wish as fits before `furthest`, and adds gaps that keep it so. Returns
// false, and changes nothing, if none would get any more.
pub fn Strip.lengthen(edit self, edit centered: Centered, wishes: [Gap], furthest: Int) -> Bool {
  if wishes.all(wish => wish.slack(@positions) >= 0) { return false }
  low = @positions[@whole.low]
  limit = Gap { from: @whole.high, to: @whole.low, least: low - furthest }
  (placed, ties) = resizer.stretch(@positions, @gaps + [limit], centered, wishes)
  granted = wishes.map(wish => wish.eased(placed))
  if granted.all(gap => gap.slack(@positions) >= 0) { return false }

  // Pushing against the limit moves the other end of the drawing too, so this moves it all back.
  drift = (placed[..@whole.low].min() else panic("a wish is between bars")) - low
  @positions = placed.map(position => position - drift)
  @positions[@whole.low] = low
  @gaps.append(granted)
  centered.ties = ties
  true
}

// Makes the drawing as small as it can be, then the containers, and then the wires. The solver
// takes the centered containers at fixed sizes, so this narrows them in between, and returns
// whether any got narrower. `earlier` is where the bars were before any grew for an arrowhead.
pub fn Strip.pull_together(
  edit self,
  edit centered: Centered,
  containers: [Span],
  wires: [Span],
  earlier: [Int],
) -> Bool {
  var has_narrowed = false
  goals: List<List<Span>> = [[@whole], containers, wires]
  loop {
    @positions =
      solver.pull_together(@positions, copy @gaps + copy centered.ties, goals, @whole.low)
    (narrowed, ties) =
      resizer.narrow(@positions, @gaps, centered, @whole, containers, earlier) else break
    @positions = narrowed
    centered.ties = ties
    has_narrowed = true
  }

  has_narrowed
}
