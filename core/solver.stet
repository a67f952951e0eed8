// Places nodes along a line, subject to least distances between pairs of them.
//
// A gap's slack is how much longer it is than it has to be. Pushing a node to the right takes up
// the slack ahead of it, so a shortest-path search over slack says what else has to move, and by
// how much. Every operation here is built on that one search.

// The node `to` has to be at least `least` to the right of `from`. A negative distance lets it be
// that far to the left, so two opposite gaps hold a pair of nodes rigidly together.
pub data Gap { from: Int, to: Int, least: Int }

// The indexes of gaps that form a loop and add up to more than 0, so that they can't all hold.
pub data Conflict { gaps: List<Int> }

pub fn Gap.slack(self, positions: [Int]) -> Int { positions[@to] - positions[@from] - @least }

fn Gap.holds(self, positions: [Int]) -> Bool {
  positions.get(@from) is some(from)
    and positions.get(@to) is some(to)
    and i128(to) - from >= @least
}

fn all_hold(gaps: [Gap], positions: [Int]) -> Bool { gaps.all(gap => gap.holds(positions)) }

// Returns the gap, asking for no more than it has.
pub fn Gap.eased(self, positions: [Int]) -> Gap {
  Gap { ..self, least: min(@least, positions[@to] - positions[@from]) }
}

// Moves each node to the right by as little as will make every gap hold.
pub fn push_apart(positions: [Int], gaps: [Gap]) -> List<Int> fails Conflict {
  claim if succeeds { all_hold(gaps, result) }

  var system = System.new(positions), unmet = List<Int>()
  for index, gap in gaps {
    if gap.slack(positions) >= 0 { system.add(gap, index) } else { unmet.push(index) }
  }

  // From left to right, each push stops at the next gap that hasn't been added yet.
  unmet.sort_by_int(index => positions[gaps[index].to])
  var search = Search.new(positions.size)
  for index in unmet { system.make_room(edit search, gaps[index], index) }

  if not all_hold(gaps, system.positions) { panic("pushing apart left a gap too small") }
  take system.positions
}

// Returns the indexes of the fewest gaps that lead from one node to another with no slack in them.
pub fn tight_path(positions: [Int], gaps: [Gap], from: Int, to: Int) -> List<Int>? {
  // If there's such a path, then no placement that meets the gaps has those two nodes any closer.
  claim every other: List<Int> {
    if result is not none and all_hold(gaps, other) { is_no_closer(other, positions, from, to) }
  }

  var system = System.new(positions), search = Search.new(positions.size)
  for index, gap in gaps {
    if gap.slack(positions) == 0 { system.add(gap, index) }
  }

  end = try search.run(system, from, unlimited, node => node == to)
  path = search.path_to(end).map(arc => arc.gap)

  var reached = from
  for index in path {
    invariant every other: List<Int> {
      if all_hold(gaps, other) { is_no_closer(other, positions, from, reached) }
    }

    gap = gaps[index]
    if gap.from != reached or gap.slack(positions) != 0 { panic("the path isn't tight") }
    reached = gap.to
  }

  if reached != to { panic("the path stops short") }
  path
}

// Returns the indexes of the extra gaps that a path with no slack can't do without. It tries to
// drop each in turn, so the ones that are least wanted go first. None of them may have slack.
pub fn needed_for_path(
  positions: [Int],
  gaps: [Gap],
  extras: [Gap],
  from: Int,
  to: Int,
) -> List<Int> {
  var system = System.of(positions, extras + gaps.filter(gap => gap.slack(positions) == 0))
  var search = Search.new(positions.size), path: Set<Int>? = none, needed = List<Int>()
  for index, extra in extras {
    system.remove(extra, index)
    if path is some(known) and not known.has(index) { continue }
    if search.run(system, from, unlimited, node => node == to) is none {
      system.add(extra, index)
      needed.push(index)
    } else {
      path = Set.of(search.path_to(to).map(arc => arc.gap))
    }
  }

  needed
}

spec fn is_no_closer(other: [Int], positions: [Int], from: Int, to: Int) -> Bool {
  from == to
    or (0 <= from < min(other.size, positions.size)
      and 0 <= to < min(other.size, positions.size)
      and other[to] - other[from] >= positions[to] - positions[from])
}

// A distance that should be as short as possible. Gaps have to keep `high` from passing `low`.
pub data Span { low: Int, high: Int }

// Makes the total length of the first goal's spans as small as it can be, then the second's without
// giving up any of that, and so on. What's still free to move then goes as far left as it can.
// The anchor stays where it is, and gaps have to lead from it to every other node.
pub fn pull_together(positions: [Int], gaps: [Gap], goals: [List<Span>], anchor: Int) -> List<Int> {
  require all_hold(gaps, positions)
  claim all_hold(gaps, result)

  var system = System.of(positions, gaps), search = Search.new(positions.size)
  for spans in goals { system.shorten(edit search, spans) }

  _ = search.run(system, anchor, unlimited, _ => false)
  drift = system.positions[anchor] - positions[anchor]
  placed =
    List.filled_by(positions.size, node => system.positions[node] - search.slack_to[node] - drift)
  if not all_hold(gaps, placed) { panic("pulling together left a gap too small") }
  placed
}

// Each span pulls its ends together with a force of 1. A node that's pulled to the right slides
// until it presses on one that's pulled to the left, and the gaps between them then bear that
// load. When every force is balanced, no move can shorten the total. This is minimum-cost flow by
// successive shortest paths, where the loads are the flow and the positions are the potentials.
fn System.shorten(edit self, edit search: Search, spans: [Span]) {
  var forces = List.filled(@positions.size, 0), loads = List.filled(@gap_count, 0)
  for span in spans {
    forces[span.low] += 1
    forces[span.high] -= 1
  }

  for start in 0..forces.size {
    while forces[start] > 0 {
      decreases forces[start]

      end = search.run(self, start, unlimited, node => forces[node] < 0) else {
        panic("a span's ends aren't kept in order")
      }

      @push(search, search.slack_to[end])
      for arc in search.path_to(end) { @bear(arc, edit loads) }
      forces[end] += 1
      forces[start] -= 1
    }
  }

  // Any placement that keeps the loaded gaps shut is just as short, and no other is.
  for edit arcs in @arcs {
    for edit arc in arcs {
      if arc.is_backward {
        arc = Arc { ..arc, gap: @gap_count, is_backward: false }
        @gap_count += 1
      }
    }
  }
}

// Passes one unit of load along an arc. A gap can't open while it bears a load, so for that long it
// has a backward arc too. Load that goes that way cancels the load on the gap.
fn System.bear(edit self, arc: Arc, edit loads: [Int]) {
  loads[arc.gap] += if arc.is_backward { -1 } else { 1 }
  if arc.is_backward and loads[arc.gap] == 0 {
    @arcs[arc.from].retain(other => other != arc)
  } else if not arc.is_backward and loads[arc.gap] == 1 {
    backward = Arc {
      from: arc.to,
      to: arc.from,
      least: -arc.least,
      gap: arc.gap,
      is_backward: true,
    }

    @arcs[arc.to].push(backward)
  }
}

// Pushing the node `from` moves the node `to`, once the slack between them is used up.
data Arc { from: Int, to: Int, least: Int, gap: Int, is_backward: Bool = false }

// Every arc holds at all times, so no slack is negative.
pub type System { pub readonly positions: List<Int>, arcs: List<List<Arc>>, gap_count: Size = 0 }

fn System.new(positions: [Int]) -> System {
  System { positions: copy positions, arcs: List.filled(positions.size, List<Arc>()) }
}

// The gaps have to hold.
pub fn System.of(positions: [Int], gaps: [Gap]) -> System {
  var system = System.new(positions)
  for index, gap in gaps { system.add(gap, index) }
  system
}

fn System.add(edit self, gap: Gap, index: Int) {
  @arcs[gap.from].push(Arc { from: gap.from, to: gap.to, least: gap.least, gap: index })
  @gap_count += 1
}

pub fn System.remove(edit self, gap: Gap, index: Int) {
  @arcs[gap.from].retain(arc => arc.gap != index)
}

// Pushes nodes to the right until a gap holds, and then adds it. If it can't hold, nothing changes.
pub fn System.make_room(edit self, edit search: Search, gap: Gap, index: Int) fails Conflict {
  shortfall = -gap.slack(@positions)
  if shortfall > 0 {
    if search.run(self, gap.to, shortfall, node => node == gap.from) is not none {
      fail Conflict { gaps: search.path_to(gap.from).map(step => step.gap) + [index] }
    }

    @push(search, shortfall)
  }

  @add(gap, index)
}

// Moves the node that the search started from, and whatever is in its way. The search has to have
// reached every node that's less than `distance` of slack away.
fn System.push(edit self, search: Search, distance: Int) {
  for node in search.reached { @positions[node] += distance - search.slack_to[node] }
}

const unlimited = Int.max_value()

// Dijkstra's search. It's reused, so that a run only costs as much as the part that it visits.
pub type Search {
  // The nodes whose least slack from the start is known, nearest first.
  reached: List<Int>,
  is_reached: List<Bool>,
  // These two only mean something for the nodes that were reached.
  slack_to: List<Int>,
  arc_to: List<Arc?>,
  frontier: Heap<(Int, Arc)>,
}

pub fn Search.new(node_count: Size) -> Search {
  Search {
    reached: [],
    is_reached: List.filled(node_count, false),
    slack_to: List.filled(node_count, 0),
    arc_to: List.filled(node_count, none),
    frontier: Heap(),
  }
}

// Returns the nearest goal that's less than `limit` of slack away from the start.
fn Search.run(edit self, system: System, start: Int, limit: Int, is_goal: fn(Int) -> Bool) -> Int? {
  for node in @reached { @is_reached[node] = false }
  @reached.clear()
  @frontier.clear()
  @reach(start, 0, none)
  if is_goal(start) { return start }

  var scanned = 0
  loop {
    // Most arcs have no slack. Following those breadth first is quick, and finds short paths.
    while scanned < @reached.size {
      node = @reached[scanned]
      scanned += 1
      for arc in system.arcs[node] {
        if @is_reached[arc.to] { continue }
        slack = system.positions[arc.to] - system.positions[node] - arc.least
        if slack == 0 {
          @reach(arc.to, @slack_to[node], arc)
          if is_goal(arc.to) { return arc.to }
        } else if @slack_to[node] + slack < limit {
          @frontier.push((@slack_to[node] + slack, arc), is_nearer)
        }
      }
    }

    (slack, arc) = try @frontier.pop(is_nearer)
    if not @is_reached[arc.to] {
      @reach(arc.to, slack, arc)
      if is_goal(arc.to) { return arc.to }
    }
  }
}

fn is_nearer(a: (Int, Arc), b: (Int, Arc)) -> Bool { a.0 < b.0 }

fn Search.reach(edit self, node: Int, slack: Int, arc: Arc?) {
  @reached.push(node)
  @is_reached[node] = true
  @slack_to[node] = slack
  @arc_to[node] = arc
}

// Returns the arcs from the start to a node that was reached.
fn Search.path_to(self, end: Int) -> List<Arc> {
  var path = List<Arc>(), node = end
  while @arc_to[node] is some(arc) {
    path.push(arc)
    node = arc.from
  }

  path.reverse()
  path
}
