// Finds the chain of parts that stops a compacted drawing from being any smaller.
//
// Any path of rules with no slack would do, if it leads from one edge to the other. There are often
// several, so this looks for the one that tells the caller most. Where it can, it does without:
// - corners that were closer before compacting, since an arrowhead may be what has parted them;
// - the ties for centers, which say less than a path through what a container holds;
// - rules that only keep an earlier order, since those can't be seen.
// A tie that's left takes a container at its size. If an arrowhead sets that size, the chain goes
// by way of the arrowhead instead.

import ./centers
import ./compaction { Compaction }
import ./geometry { Axis }
import ./layout { Track, box_of }
import ./resizer
import ./rules { Link, Rule }
import ./slider { Slider }
import ./solver { Gap, Span }
import ./strip as strips { Strip }

// Returns links that reach right across the drawing. It has to have been compacted on this axis.
pub fn across(compaction: Compaction, axis: Axis) -> List<Link> {
  slider = compaction.slider
  layout = slider.layout
  if layout.original.boxes.is_empty() { return [] }
  network = Network {
    track: layout.track(axis),
    rules: slider.rules(axis),
    ties: rules.for_centers(layout, axis).sorted_by(tie => centers.rank(layout, axis, tie.gap)),
  }

  direct = direct_chain(network, compaction, axis)
  rules.links(layout, axis, by_way_of_arrowhead(network, direct, slider, axis) else direct)
}

// The rules that a path may follow. The ties for centers are in order, from the least wanted.
type Network { track: read Track, rules: List<Rule>, ties: List<Rule> }

fn direct_chain(network: Network, compaction: Compaction, axis: Axis) -> List<Rule> {
  Span { low, high } = strips.edges(network.track)
  if compaction.has_arrowheads() {
    fewer = network.without_parted_corners(compaction.start(axis))
    if fewer.path(low, high) is some(chain) { return chain }
  }

  network.path(low, high) else panic("a compacted drawing has a chain")
}

// Leaves out the rules that are only tight because their bars are further apart than they were at
// the start. Arrowheads stay, and so do whole clearances between bars that face each other.
fn Network.without_parted_corners(self, start: [Int]) -> Network {
  now = @track.positions
  Network {
    ..self,
    rules: @rules.filter(rule => {
      rule.reason == :arrowhead
        or (rule.is_facing and rule.gap.slack(now) >= 0)
        or rule.gap.eased(now).slack(start) >= 0
    }),
  }
}

fn by_way_of_arrowhead(
  network: Network,
  direct: [Rule],
  slider: Slider,
  axis: Axis,
) -> List<Rule>? {
  network.chain_by(try network.detour(direct, slider, axis))
}

// An arrowhead that sets a centered container's size. Sizes change in even steps, so there may be
// slack in the gaps that pass its effect on. `rounded` has a rule for each of those at its present
// length, which is put down to the alignment.
data Detour { arrowhead: Rule, rounded: List<Rule> }

// Returns none unless this chain leaves out an arrowhead that's the reason for its ties.
fn Network.detour(self, chain: [Rule], slider: Slider, axis: Axis) -> Detour? {
  arrowheads = @rules.filter(rule => rule.reason == :arrowhead)
  if arrowheads.is_empty() or chain.any(rule => rule.reason == :arrowhead) { return none }
  ties = Set.of(@ties)
  taken = chain.filter(rule => ties.has(rule)).map(rule => rule.gap)
  if taken.is_empty() { return none }

  strip = Strip(@track, @rules.filter(rule => rule.reason != :arrowhead))
  (candidates, centered) = (arrowheads.map(rule => rule.gap), slider.centered(axis))
  blocker =
    try resizer.blocker(strip.positions, strip.gaps, candidates, centered, strip.whole, taken)

  all = strip.gaps + candidates
  rounded = blocker.gaps
    .map(index => all[index])
    .filter(gap => strip.is_between_bars(gap) and gap.slack(strip.positions) > 0)
    .map(gap => for_alignment(gap.from, gap.to, gap.least + gap.slack(strip.positions)))
  Detour { arrowhead: arrowheads[blocker.candidate], rounded }
}

// Returns a chain that leads from one edge to the arrowhead, along it and on to the other edge.
fn Network.chain_by(self, detour: Detour) -> List<Rule>? {
  // Ties that cross a container would go past the arrowhead and have to come back.
  wider = Network {
    track: @track,
    rules: @rules + detour.rounded,
    ties: @ties.sorted_by(tie => box_of(tie.gap.from) != box_of(tie.gap.to)),
  }

  (whole, segment) = (strips.edges(@track), detour.arrowhead.gap)
  var chain = try wider.path(whole.low, segment.from)
  chain.push(detour.arrowhead)
  surplus = segment.slack(@track.positions)
  if surplus > 0 { chain.push(for_alignment(segment.to, segment.to, surplus)) }
  chain + try wider.path(segment.to, whole.high)
}

fn for_alignment(from: Int, to: Int, least: Int) -> Rule {
  Rule { gap: Gap { from, to, least }, reason: :alignment }
}

// Returns rules with no slack that lead from one of a strip's nodes to another.
fn Network.path(self, from: Int, to: Int) -> List<Rule>? {
  usable = @rules + @needed_ties(from, to)
  tight_path(@track, usable.filter(rule => rule.reason != :order), from, to)
    else tight_path(@track, usable, from, to)
}

fn Network.needed_ties(self, from: Int, to: Int) -> List<Rule> {
  if @ties.is_empty() { return [] }
  (strip, gaps) = (Strip(@track, @rules), @ties.map(tie => tie.gap))
  solver.needed_for_path(strip.positions, strip.gaps, gaps, from, to).map(at => @ties[at])
}

fn tight_path(track: Track, usable: [Rule], from: Int, to: Int) -> List<Rule>? {
  strip = Strip(track, usable)
  indexes = try solver.tight_path(strip.positions, strip.gaps, from, to)

  // The gaps after the rules' are the ones at the drawing's edges.
  indexes
    .filter(index => index < usable.size)
    .map(index => Rule { ..usable[index], gap: strip.gaps[index] })
}
