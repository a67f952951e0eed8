// Chooses the sizes of spans that may only be resized evenly about their centers.
//
// A center isn't a node, so no gap can hold it. But for any one choice of sizes, ordinary gaps can
// tie a span's two ends to each other and to what it's centered on. So this tries some sizes, and
// when the solver runs into a loop that can't hold, the ties in that loop say which size to change.
// That's quick, but it guesses where either of two sizes would do. The exact search is slower, and
// may give up. `Method` says how the two share the work when spans have to grow.

part resizer/exact, resizer/guessing, resizer/stretching

import graph { Graph }
import ./mix { Mix, NoMix }
import ./solver { Conflict, Gap, Search, Span, System }

// The spans in a group are resized together. The ties hold every span at the size that it has now,
// and say where its ends are from the nodes that it's centered on.
pub data Centered { groups: List<List<Span>>, ties: List<Gap> }

// The ways to find how much the groups have to grow.
pub type Method =
  // Guesses, and then narrows each group as far as it goes by itself. There's no exact search, so
  // this is for gaps that limit the sizes themselves, as `fit`'s do.
  | rough
  // Does the same, and then has the exact search give back what isn't needed, unless the guesses
  // were all forced. This is for making room.
  | thorough
  // Guesses, and only calls on the exact search after a chase. This is for arrowheads.
  | quick
  // Leaves it all to the exact search. This is for when guessing has gone out of range, or is
  // getting nowhere.
  | exact

// Grows the groups until the gaps hold. It fails with Conflict if guessing meets a loop that no
// growth would ease. It fails with NoMix if it depended on the exact search, and that found no
// sizes or gave up. The sizes that it has reached then mustn't be kept.
fn Resizer.grow(edit self, method: Method) fails Conflict | NoMix {
  floors = @sizes()
  if method == :exact {
    _ = @change_least(1, List.filled(floors.size, most_growth))
    return
  }

  guesswork = @guess_growth()

  // Where there was a choice of which group to grow, a later one may have made that needless.
  if method != :quick { @narrow_each(floors) }

  match (method, guesswork) {
    // The guesses are sound, so they stand if the exact search gives up.
    (:thorough, :chosen) => @give_back(floors) catch _ {}
    // A chase may have taken all the room that there was, and mustn't keep it.
    (:thorough | :quick, :chased) => @give_back(floors)
    else => {}
  }
}

// Does what `solver.push_apart` does, but lets the centered spans grow where they have to. In a
// conflict, the ties are numbered after the gaps, and the loop gains at the sizes that came in.
pub fn push_apart(
  positions: [Int],
  gaps: [Gap],
  centered: Centered,
  method: Method = :thorough,
) -> List<Int> fails Conflict {
  loose = solver.push_apart(positions, gaps)
  if centered.groups.is_empty() { return loose }

  var resizer = Resizer(loose, gaps, centered)
  resizer.grow(method) catch NoMix(_) {
    // With no sizes that can be trusted, the ones that came in give the conflict.
    return solver.push_apart(positions, gaps + centered.ties)
  }

  // The tries have pushed things further than these sizes call for.
  solver.push_apart(positions, gaps + resizer.ties())
}

// Does the same, for when that has taken a node past `edge`. Returns none if any sizes would.
pub fn push_apart_before(positions: [Int], gaps: [Gap], centered: Centered, edge: Int) -> List<Int>?
    fails Conflict {
  loose = solver.push_apart(positions, gaps)
  if centered.groups.is_empty() or loose.any(position => position > edge) { return none }

  // One more node stands for the edge. No other may pass it, or get further from it.
  var limits = List<Gap>()
  for node, position in loose {
    limits.push(Gap { from: node, to: loose.size, least: 0 })
    limits.push(Gap { from: loose.size, to: node, least: position - edge })
  }

  var resizer = Resizer(loose + [edge], gaps + limits, centered)
  resizer.grow(:exact) catch NoMix(problem) {
    // Other sizes might have done, so it's a conflict if the ones that came in don't fit.
    if problem == :gave_up { _ = solver.push_apart(positions, gaps + centered.ties) }
    return none
  }

  solver.push_apart(positions, gaps + resizer.ties())
}

// Narrows the centered spans as far as they go without making `whole` or another of `spans` any
// longer. The gaps and ties have to hold already. Returns a placement with `whole`'s low end where
// it was, and the ties for the new sizes, or none if no group could be narrower. Groups that have
// grown since the `earlier` placement are tried together too.
pub fn narrow(
  positions: [Int],
  gaps: [Gap],
  centered: Centered,
  whole: Span,
  spans: [Span],
  earlier: [Int],
) -> (List<Int>, List<Gap>)? {
  if centered.groups.is_empty() { return none }
  lows = Set.of(centered.groups.flat_map(group => group.map(span => span.low)))
  limits = (spans.filter(span => not lows.has(span.low)) + [whole]).map(span => {
    Gap { from: span.high, to: span.low, least: -length(span, positions) }
  })

  var resizer = Resizer(positions, gaps + limits, centered)
  resizer.settle() catch _ { panic("the ties held already") }
  resizer.narrow_each(centered.groups.map(group => -length(group[0], positions) / 2))
  if resizer.is_unchanged() {
    floors =
      centered.groups.map(group => (length(group[0], earlier) - length(group[0], positions)) / 2)

    // If the exact search gives up, the sizes stay as they are.
    resizer.give_back(floors) catch _ {}
  }

  if resizer.is_unchanged() { return none }

  // Narrowing a group can shorten the whole at first and then lengthen it again, so the groups may
  // take some of it back. That's slow, so the whole first closes up as far as it can without.
  whole_limit = gaps.size + limits.size - 1
  resizer.tighten(whole_limit)
  for group in 0..centered.groups.size { resizer.allow(group, resizer.growths[group].now, 0) }
  resizer.tighten(whole_limit)

  placed = resizer.system.positions
  (placed.map(position => position - placed[whole.low] + positions[whole.low]), resizer.ties())
}

// The candidate that keeps a path from being shorter, and the gaps that pass its effect on. Among
// those, the candidates are numbered after the other gaps.
pub data Blocker { candidate: Int, gaps: List<Int> }

// Tries the least narrowing that would shorten a path's ties if it weren't for the candidates, and
// wouldn't make `whole` longer. Returns none if the exact search finds no such narrowing, or they
// aren't in its way. The gaps, candidates and ties have to hold already.
pub fn blocker(
  positions: [Int],
  gaps: [Gap],
  candidates: [Gap],
  centered: Centered,
  whole: Span,
  path: [Gap],
) -> Blocker? {
  limit = Gap { from: whole.high, to: whole.low, least: -length(whole, positions) }
  var resizer = Resizer(positions, gaps + candidates.map(idle) + [limit], centered)
  resizer.put_back() catch _ { panic("the ties held already") }

  halves = centered.groups.map(group => length(group[0], positions) / 2)
  met = resizer.change_least(-1, halves, path) catch _ { return none }
  for candidate, gap in candidates {
    resizer.ask(gaps.size + candidate, gap.least)
    resizer.put_back() catch conflict {
      return Blocker {
        candidate,
        gaps: (met + conflict.gaps).filter(index => index < gaps.size + candidates.size),
      }
    }
  }

  none
}

fn length(span: Span, positions: [Int]) -> Int { positions[span.high] - positions[span.low] }

// Returns a gap that asks for nothing, since no two nodes are ever this far apart. It holds a place
// in the list until `ask` gives it a distance.
fn idle(gap: Gap) -> Gap { Gap { ..gap, least: -(1 << 40) } }

// This is far past the largest coordinate, and only keeps sizes that chase each other from
// overflowing.
const most_growth = 1 << 40

// An end of a span, which moves in this direction as its group grows.
data SpanEnd { group: Int, direction: Int }

// How far each end of a group's spans has moved out from its center, and the range that it has to
// stay in.
data Growth {
  now: Int = 0,
  least: Int = 0,
  // This is none for a group that's free to grow.
  most: Int? = 0,
  // Where the group is held if it keeps changing.
  fallback: Int = 0,
  // Whether it has grown where another group could have.
  was_chosen: Bool = false,
}

fn Growth.ceiling(self) -> Int { @most else most_growth }

type Resizer {
  system: System,
  search: Search,
  // The ties are the last of these, at the sizes that came in.
  gaps: List<Gap>,
  first_tie: Int,
  // For each node.
  ends: List<SpanEnd?>,
  // For each group.
  growths: List<Growth>,
  ties_of: List<List<Int>>,
  // The gaps that are out of the system, because they may not hold yet. The last is the next to
  // try.
  waiting: List<Int>,
  is_waiting: List<Bool>,
}

// The gaps have to hold already, though the ties needn't.
fn Resizer.new(positions: [Int], gaps: [Gap], centered: Centered) -> Resizer {
  var resizer = Resizer {
    system: System.of(positions, gaps),
    search: Search.new(positions.size),
    gaps: gaps + centered.ties,
    first_tie: gaps.size,
    ends: List.filled(positions.size, none),
    growths: List.filled(centered.groups.size, Growth {}),
    ties_of: List.filled(centered.groups.size, List<Int>()),
    waiting: [],
    is_waiting: List.filled(gaps.size + centered.ties.size, false),
  }

  for group, spans in centered.groups {
    for span in spans {
      resizer.ends[span.low] = SpanEnd { group, direction: -1 }
      resizer.ends[span.high] = SpanEnd { group, direction: 1 }
    }
  }

  for at, tie in centered.ties {
    for node in [tie.from, tie.to] {
      if resizer.ends[node] is some(end) { resizer.ties_of[end.group].push(gaps.size + at) }
    }
  }

  for group in reverse 0..centered.groups.size { resizer.resize(group, 0) }
  resizer
}

// Returns a gap, for the sizes as they are now.
fn Resizer.gap(self, index: Int) -> Gap {
  gap = @gaps[index]
  if index < @first_tie { return gap }
  Gap { ..gap, least: gap.least + @shift(gap.to) - @shift(gap.from) }
}

fn Resizer.shift(self, node: Int) -> Int {
  end = @ends[node] else return 0
  end.direction * @growths[end.group].now
}

fn Resizer.ties(self) -> List<Gap> {
  List.filled_by(@gaps.size - @first_tie, at => @gap(@first_tie + at))
}

// Lets `settle` resize a group within this range.
fn Resizer.allow(edit self, group: Int, least: Int, most: Int?) {
  now = @growths[group].now
  @growths[group] = Growth { now, least, most, fallback: now }
}

fn Resizer.hold(edit self, group: Int) { @allow(group, @growths[group].now, @growths[group].now) }

fn Resizer.resize(edit self, group: Int, growth: Int) {
  @growths[group].now = growth
  for index in copy @ties_of[group] { @take_out(index) }
}

fn Resizer.take_out(edit self, index: Int) {
  if @is_waiting[index] { return }
  @system.remove(@gaps[index], index)
  @waiting.push(index)
  @is_waiting[index] = true
}

// Puts the waiting gaps into the system, at the sizes as they are.
fn Resizer.put_back(edit self) fails Conflict {
  while @waiting.last() is some(index) {
    @system.make_room(edit @search, @gap(index), index)
    _ = @waiting.pop()
    @is_waiting[index] = false
  }
}

// Returns each group's growth so far.
fn Resizer.sizes(self) -> List<Int> { @growths.map(growth => growth.now) }

fn Resizer.is_unchanged(self) -> Bool { @growths.all(growth => growth.now == 0) }

fn Resizer.gain(self, conflict: Conflict) -> Int { conflict.gaps.sum(index => @gap(index).least) }

fn Resizer.ties_in(self, conflict: Conflict) -> List<Gap> {
  conflict.gaps.filter(index => index >= @first_tie).map(index => @gaps[index])
}

// Returns how much more these ties ask for in all, for each unit that a group grows.
fn Resizer.rates(self, ties: [Gap]) -> Map<Int, Int> {
  var rates = Map<Int, Int>()
  for tie in ties {
    if @ends[tie.to] is some(end) { rates.get_or_insert(end.group, 0) += end.direction }
    if @ends[tie.from] is some(end) { rates.get_or_insert(end.group, 0) -= end.direction }
  }

  rates
}

fn Resizer.ask(edit self, index: Int, least: Int) {
  @gaps[index].least = least
  @take_out(index)
}
