// Chooses the sizes of spans that may only be resized evenly about their centers.
//
// A center isn't a node, so no gap can hold it. But for any one choice of sizes, ordinary gaps can
// tie a span's two ends to each other and to what it's centered on. So this tries some sizes, and
// when the solver runs into a loop that can't hold, the ties in that loop say which size to change.
// That's quick, but it guesses where either of two sizes would do. The exact search is slower, and
// may give up. `Method` says how the two share the work when spans have to grow.

import graph { Graph }
import ./mix { Mix, NoMix }
import ./solver { Conflict, Gap, Search, Span, System }

// The spans in a group are resized together. The ties hold every span at the size that it has now,
// and say where its ends are from the nodes that it's centered on.
pub data Centered { groups: List<List<Span>>, ties: List<Gap> }

// The ways to find how much the groups have to grow.
pub type Method =
  // Guesses, and then narrows each group as far as it goes by itself. There's no exact search, so
  // this is for gaps that limit the sizes themselves.
  | rough
  // Does the same, and then has the exact search give back what isn't needed, unless the guesses
  // were all forced.
  | thorough
  // Guesses, and only calls on the exact search after a chase.
  | quick
  // Leaves it all to the exact search.
  | exact

// Grows the groups until the gaps hold. It fails with Conflict if guessing meets a loop that no
// growth would ease. It fails with NoMix if it depended on the exact search, and that found no
// sizes or gave up. The sizes that it has reached then mustn't be kept.
fn Resizer.grow(edit self, method: Method) fails Conflict | NoMix {
  floors = @sizes()
  if method == :exact {
    _ = @change_least(1, List.filled(floors.size, most_growth))
    return
  }

  guesswork = @guess_growth()

  // Where there was a choice of which group to grow, a later one may have made that needless.
  if method != :quick { @narrow_each(floors) }

  match (method, guesswork) {
    // The guesses are sound, so they stand if the exact search gives up.
    (:thorough, :chosen) => @give_back(floors) catch _ {}
    // A chase may have taken all the room that there was, and mustn't keep it.
    (:thorough | :quick, :chased) => @give_back(floors)
    else => {}
  }
}

// Does what `solver.push_apart` does, but lets the centered spans grow where they have to. In a
// conflict, the ties are numbered after the gaps, and the loop gains at the sizes that came in.
pub fn push_apart(
  positions: [Int],
  gaps: [Gap],
  centered: Centered,
  method: Method = :thorough,
) -> List<Int> fails Conflict {
  loose = solver.push_apart(positions, gaps)
  if centered.groups.is_empty() { return loose }

  var resizer = Resizer(loose, gaps, centered)
  resizer.grow(method) catch NoMix(_) {
    // With no sizes that can be trusted, the ones that came in give the conflict.
    return solver.push_apart(positions, gaps + centered.ties)
  }

  // The tries have pushed things further than these sizes call for.
  solver.push_apart(positions, gaps + resizer.ties())
}

// Does the same, for when that has taken a node past `edge`. Returns none if any sizes would.
pub fn push_apart_before(positions: [Int], gaps: [Gap], centered: Centered, edge: Int) -> List<Int>?
    fails Conflict {
  loose = solver.push_apart(positions, gaps)
  if centered.groups.is_empty() or loose.any(position => position > edge) { return none }

  // One more node stands for the edge. No other may pass it, or get further from it.
  var limits = List<Gap>()
  for node, position in loose {
    limits.push(Gap { from: node, to: loose.size, least: 0 })
    limits.push(Gap { from: loose.size, to: node, least: position - edge })
  }

  var resizer = Resizer(loose + [edge], gaps + limits, centered)
  resizer.grow(:exact) catch NoMix(problem) {
    // Other sizes might have done, so it's a conflict if the ones that came in don't fit.
    if problem == :gave_up { _ = solver.push_apart(positions, gaps + centered.ties) }
    return none
  }

  solver.push_apart(positions, gaps + resizer.ties())
}

// Narrows the centered spans as far as they go without making `whole` or another of `spans` any
// longer. The gaps and ties have to hold already. Returns a placement with `whole`'s low end where
// it was, and the ties for the new sizes, or none if no group could be narrower. Groups that have
// grown since the `earlier` placement are tried together too.
pub fn narrow(
  positions: [Int],
  gaps: [Gap],
  centered: Centered,
  whole: Span,
  spans: [Span],
  earlier: [Int],
) -> (List<Int>, List<Gap>)? {
  if centered.groups.is_empty() { return none }
  lows = Set.of(centered.groups.flat_map(group => group.map(span => span.low)))
  limits = (spans.filter(span => not lows.has(span.low)) + [whole]).map(span => {
    Gap { from: span.high, to: span.low, least: -length(span, positions) }
  })

  var resizer = Resizer(positions, gaps + limits, centered)
  resizer.settle() catch _ { panic("the ties held already") }
  resizer.narrow_each(centered.groups.map(group => -length(group[0], positions) / 2))
  if resizer.is_unchanged() {
    floors =
      centered.groups.map(group => (length(group[0], earlier) - length(group[0], positions)) / 2)

    // If the exact search gives up, the sizes stay as they are.
    resizer.give_back(floors) catch _ {}
  }

  if resizer.is_unchanged() { return none }

  // Narrowing a group can shorten the whole at first and then lengthen it again, so the groups may
  // take some of it back. That's slow, so the whole first closes up as far as it can without.
  whole_limit = gaps.size + limits.size - 1
  resizer.tighten(whole_limit)
  for group in 0..centered.groups.size { resizer.allow(group, resizer.growths[group].now, 0) }
  resizer.tighten(whole_limit)

  placed = resizer.system.positions
  (placed.map(position => position - placed[whole.low] + positions[whole.low]), resizer.ties())
}

// The candidate that keeps a path from being shorter, and the gaps that pass its effect on. Among
// those, the candidates are numbered after the other gaps.
pub data Blocker { candidate: Int, gaps: List<Int> }

// Tries the least narrowing that would shorten a path's ties if it weren't for the candidates, and
// wouldn't make `whole` longer. Returns none if the exact search finds no such narrowing, or they
// aren't in its way. The gaps, candidates and ties have to hold already.
pub fn blocker(
  positions: [Int],
  gaps: [Gap],
  candidates: [Gap],
  centered: Centered,
  whole: Span,
  path: [Gap],
) -> Blocker? {
  limit = Gap { from: whole.high, to: whole.low, least: -length(whole, positions) }
  var resizer = Resizer(positions, gaps + candidates.map(idle) + [limit], centered)
  resizer.put_back() catch _ { panic("the ties held already") }

  halves = centered.groups.map(group => length(group[0], positions) / 2)
  met = resizer.change_least(-1, halves, path) catch _ { return none }
  for candidate, gap in candidates {
    resizer.ask(gaps.size + candidate, gap.least)
    resizer.put_back() catch conflict {
      return Blocker {
        candidate,
        gaps: (met + conflict.gaps).filter(index => index < gaps.size + candidates.size),
      }
    }
  }

  none
}

// Moves nodes to the right and grows the centered spans, to meet as much of each wish as the gaps
// allow. The wishes that can be met in full come first, from left to right, and then the others get
// what's left. The gaps and ties have to hold already. Also returns the ties for the new sizes.
pub fn stretch(
  positions: [Int],
  gaps: [Gap],
  centered: Centered,
  wishes: [Gap],
) -> (List<Int>, List<Gap>) {
  // A wish asks for nothing until its turn comes.
  ordered = wishes.sorted_by(wish => positions[wish.to])
  var resizer = Resizer(positions, ordered.map(idle) + gaps, centered), unmet = List<Int>()
  resizer.settle() catch _ { panic("the ties held already") }

  // Finding that a wish can't be met may take a search of the whole drawing. These labels rule out
  // most of the hopeless ones at once.
  var rigid = resizer.rigid_pieces()
  for index, wish in ordered {
    if rigid[wish.from] == rigid[wish.to] { continue }
    if not resizer.try_for(index, wish.least, :quick) { unmet.push(index) }
  }

  for index in unmet {
    wish = ordered[index]
    if rigid[wish.from] == rigid[wish.to] { continue }
    slack = wish.slack(resizer.system.positions)
    resizer.ask_up_to(index, wish.least)
    if wish.slack(resizer.system.positions) == slack { rigid = resizer.rigid_pieces() }
  }

  (resizer.system.positions, resizer.ties())
}

fn length(span: Span, positions: [Int]) -> Int { positions[span.high] - positions[span.low] }

// Returns a gap that asks for nothing, since no two nodes are ever this far apart. It holds a place
// in the list until `ask` gives it a distance.
fn idle(gap: Gap) -> Gap { Gap { ..gap, least: -(1 << 40) } }

// This is far past the largest coordinate, and only keeps sizes that chase each other from
// overflowing.
const most_growth = 1 << 40

// Sizes that depend on each other can chase each other forever, so a group only gets one change
// for each tie, and this many more. That's enough to halve any difference until it's gone.
const spare_changes = 64

// An end of a span, which moves in this direction as its group grows.
data SpanEnd { group: Int, direction: Int }

// How far each end of a group's spans has moved out from its center, and the range that it has to
// stay in.
data Growth {
  now: Int = 0,
  least: Int = 0,
  // This is none for a group that's free to grow.
  most: Int? = 0,
  // Where the group is held if it keeps changing.
  fallback: Int = 0,
  // Whether it has grown where another group could have.
  was_chosen: Bool = false,
}

fn Growth.ceiling(self) -> Int { @most else most_growth }

type Resizer {
  system: System,
  search: Search,
  // The ties are the last of these, at the sizes that came in.
  gaps: List<Gap>,
  first_tie: Int,
  // For each node.
  ends: List<SpanEnd?>,
  // For each group.
  growths: List<Growth>,
  ties_of: List<List<Int>>,
  // The gaps that are out of the system, because they may not hold yet. The last is the next to
  // try.
  waiting: List<Int>,
  is_waiting: List<Bool>,
}

// The gaps have to hold already, though the ties needn't.
fn Resizer.new(positions: [Int], gaps: [Gap], centered: Centered) -> Resizer {
  var resizer = Resizer {
    system: System.of(positions, gaps),
    search: Search.new(positions.size),
    gaps: gaps + centered.ties,
    first_tie: gaps.size,
    ends: List.filled(positions.size, none),
    growths: List.filled(centered.groups.size, Growth {}),
    ties_of: List.filled(centered.groups.size, List<Int>()),
    waiting: [],
    is_waiting: List.filled(gaps.size + centered.ties.size, false),
  }

  for group, spans in centered.groups {
    for span in spans {
      resizer.ends[span.low] = SpanEnd { group, direction: -1 }
      resizer.ends[span.high] = SpanEnd { group, direction: 1 }
    }
  }

  for at, tie in centered.ties {
    for node in [tie.from, tie.to] {
      if resizer.ends[node] is some(end) { resizer.ties_of[end.group].push(gaps.size + at) }
    }
  }

  for group in reverse 0..centered.groups.size { resizer.resize(group, 0) }
  resizer
}

// Returns a gap, for the sizes as they are now.
fn Resizer.gap(self, index: Int) -> Gap {
  gap = @gaps[index]
  if index < @first_tie { return gap }
  Gap { ..gap, least: gap.least + @shift(gap.to) - @shift(gap.from) }
}

fn Resizer.shift(self, node: Int) -> Int {
  end = @ends[node] else return 0
  end.direction * @growths[end.group].now
}

fn Resizer.ties(self) -> List<Gap> {
  List.filled_by(@gaps.size - @first_tie, at => @gap(@first_tie + at))
}

// Lets `settle` resize a group within this range.
fn Resizer.allow(edit self, group: Int, least: Int, most: Int?) {
  now = @growths[group].now
  @growths[group] = Growth { now, least, most, fallback: now }
}

fn Resizer.hold(edit self, group: Int) { @allow(group, @growths[group].now, @growths[group].now) }

fn Resizer.resize(edit self, group: Int, growth: Int) {
  @growths[group].now = growth
  for index in copy @ties_of[group] { @take_out(index) }
}

fn Resizer.take_out(edit self, index: Int) {
  if @is_waiting[index] { return }
  @system.remove(@gaps[index], index)
  @waiting.push(index)
  @is_waiting[index] = true
}

// Puts the waiting gaps into the system, at the sizes as they are.
fn Resizer.put_back(edit self) fails Conflict {
  while @waiting.last() is some(index) {
    @system.make_room(edit @search, @gap(index), index)
    _ = @waiting.pop()
    @is_waiting[index] = false
  }
}

// Does the same, and resizes groups until the gaps all hold.
fn Resizer.settle(edit self) fails Conflict {
  var changes = Map<Int, Int>()
  loop {
    @put_back() catch conflict {
      var (group, growth) = @remedy(conflict) else fail conflict
      changes.increment(group)
      if changes[group] > @gaps.size - @first_tie + spare_changes {
        growth = @growths[group].fallback
        @allow(group, growth, growth)
      }

      @resize(group, growth)
      continue
    }

    return
  }
}

// Returns each group's growth so far.
fn Resizer.sizes(self) -> List<Int> { @growths.map(growth => growth.now) }

fn Resizer.is_unchanged(self) -> Bool { @growths.all(growth => growth.now == 0) }

// What guessing did to reach its sizes.
type Guesswork =
  // Only one group could ease each loop.
  | forced
  // Some group grew where another could have.
  | chosen
  // Some group was stopped, for lack of room or of tries. That's how it ends when groups keep
  // making each other grow.
  | chased

// Lets every group grow freely, until the gaps hold.
fn Resizer.guess_growth(edit self) -> Guesswork fails Conflict {
  for group, size in @sizes() { @allow(group, size, none) }
  @settle()
  if @growths.any(growth => growth.most is not none) { return :chased }
  if @growths.any(growth => growth.was_chosen) { :chosen } else { :forced }
}

fn Resizer.gain(self, conflict: Conflict) -> Int { conflict.gaps.sum(index => @gap(index).least) }

fn Resizer.ties_in(self, conflict: Conflict) -> List<Gap> {
  conflict.gaps.filter(index => index >= @first_tie).map(index => @gaps[index])
}

// Returns how much more these ties ask for in all, for each unit that a group grows.
fn Resizer.rates(self, ties: [Gap]) -> Map<Int, Int> {
  var rates = Map<Int, Int>()
  for tie in ties {
    if @ends[tie.to] is some(end) { rates.get_or_insert(end.group, 0) += end.direction }
    if @ends[tie.from] is some(end) { rates.get_or_insert(end.group, 0) -= end.direction }
  }

  rates
}

// Returns a group, and a growth for it that eases the loop. Taking growth back is the last resort,
// which gives another group the turn to grow, or else leads to the loop that called for it.
fn Resizer.remedy(edit self, conflict: Conflict) -> (Int, Int)? {
  gain = @gain(conflict)
  rates = @rates(@ties_in(conflict))

  growable = rates.keys()
    .filter(group => rates[group] < 0 and @growths[group].now < @growths[group].ceiling())

  // Taking turns keeps one bad guess from being made over and over.
  if growable.min_by(group => (rates[group], @growths[group].now)) is some(group) {
    edit growth = @growths[group]
    if growable.size > 1 { growth.was_chosen = true }
    return (group, min(growth.ceiling(), growth.now + gain.ceil_div(-rates[group])))
  }

  grown =
    rates.keys().filter(group => rates[group] > 0 and @growths[group].now > @growths[group].least)
  group = try (grown.first_where(group => @growths[group].was_chosen) else grown.first())
  edit growth = @growths[group]
  smaller = max(growth.least, growth.now - gain.ceil_div(rates[group]))
  growth.most = smaller
  (group, smaller)
}

// Grows the groups, or narrows them if `direction` is -1, by the least total that makes the gaps
// hold and has the ties in `shortened` ask for less in all. None changes by more than its limit.
// Returns the indexes of the gaps in the loops that it met on the way.
fn Resizer.change_least(
  edit self,
  direction: Int,
  limits: [Int],
  shortened: [Gap] = [],
) -> List<Int> fails NoMix {
  start = @sizes()
  var mix = Mix(limits), met = List<Int>()
  loop {
    for group, size in start {
      growth = size + direction * mix.amount(group)
      if growth != @growths[group].now { @resize(group, growth) }
    }

    lack = 1 + shortened.sum(tie => @shift(tie.to) - @shift(tie.from))
    if not shortened.is_empty() and lack > 0 {
      mix.demand(@savings(shortened, direction), lack)
      continue
    }

    @put_back() catch conflict {
      mix.demand(@savings(@ties_in(conflict), direction), @gain(conflict))
      met.extend(conflict.gaps)
      continue
    }

    for group in 0..start.size { @hold(group) }
    return met
  }
}

// Returns how much less these ties ask for, for each unit that a group changes in this direction.
fn Resizer.savings(self, ties: [Gap], direction: Int) -> Map<Int, Int> {
  Map.of_pairs(@rates(ties).map((group, rate) => (group, -direction * rate)))
}

// Groups that depend on each other may have chased each other far past what's needed, to sizes that
// none can leave by itself. So this takes them to the least sizes that fit, from their floors up to
// what they have now. If it can't tell what those are, it fails and changes nothing.
fn Resizer.give_back(edit self, floors: [Int]) fails NoMix {
  grown = List.filled_by(floors.size, group => max(0, @growths[group].now - floors[group]))
  if grown.sum() == 0 { return }

  var trial = copy self
  for group in reverse 0..floors.size {
    if grown[group] > 0 { trial.resize(group, floors[group]) }
  }

  _ = trial.change_least(1, grown)
  if trial.ties() != @ties() { self = trial }
}

// Narrows the groups until none can go further by itself, or it has reached its floor.
fn Resizer.narrow_each(edit self, floors: [Int]) {
  for group in 0..floors.size { @hold(group) }
  var targets = List.filled_by(floors.size, group => (group, floors[group]))
  while not targets.is_empty() {
    before = @sizes()
    @aim_for(targets)
    for group, floor in floors { @aim_for([(group, max(floor, @growths[group].now - 1))]) }

    // Groups that hold each other back may only gain a little each time, so the next round starts
    // by trying to take them all twice as far.
    targets.clear()
    for group, growth in @growths {
      step = before[group] - growth.now
      if step > 0 {
        targets.push((group, max(floors[group], growth.now - 2 * step)))
      }
    }
  }
}

// Narrows some groups to these growths all at once, and then gives each back what it needs.
fn Resizer.aim_for(edit self, targets: [(Int, Int)]) {
  for (group, target) in targets.reversed() {
    if target == @growths[group].now { continue }
    @allow(group, target, @growths[group].now)
    @resize(group, target)
  }

  @settle() catch _ { panic("the sizes that they had before still fit") }
  for (group, _) in targets { @hold(group) }
}

// Makes a gap ask for as much as it can, by resizing the groups that are allowed to change.
fn Resizer.tighten(edit self, index: Int) {
  var step = 1
  while step > 0 {
    var trial = copy self
    trial.gaps[index].least += step
    trial.take_out(index)
    trial.settle() catch _ {
      step /= 2
      continue
    }

    self = trial
    step *= 2
  }
}

fn Resizer.ask(edit self, index: Int, least: Int) {
  @gaps[index].least = least
  @take_out(index)
}

// Makes a gap ask for more, and grows the groups where that helps. If no sizes are found, this
// returns false, and the gap and the sizes are as they were.
fn Resizer.try_for(edit self, index: Int, least: Int, method: Method) -> Bool {
  (was, sizes) = (@gaps[index].least, @sizes())
  @ask(index, least)
  @grow(method) catch _ {
    @ask(index, was)
    for group, size in sizes {
      if @growths[group].now != size { @resize(group, size) }
    }
  }

  for group in 0..sizes.size { @hold(group) }
  @settle() catch _ { panic("the sizes that they had before still fit") }
  @gaps[index].least == least
}

// Doubling and halving never take this many tries, unless guessing only works for small steps.
const most_guesses = 4 * spare_changes

// Makes a gap ask for as much of this as it can have. The groups have to be held at their sizes.
fn Resizer.ask_up_to(edit self, index: Int, most: Int) {
  @ask(index, most)
  @settle() catch conflict {
    @ask(index, most - @gain(conflict))
    @settle() catch _ { panic("no loop gains more than the first one found") }
  }

  // That's all that it can have at these sizes.
  if @growths.is_empty() { return }
  var step = 1, tries = 0
  while step > 0 and @gaps[index].least < most {
    method: Method = if tries < most_guesses { :quick } else { :exact }
    is_met = @try_for(index, min(most, @gaps[index].least + step), method)
    step = if is_met { 2 * step } else { step / 2 }
    tries += 1
  }
}

// Labels the nodes. Two that have the same label are on a loop with no slack, and with no tie that
// growing would ease. So they stay as far apart as they are, unless a group is narrowed.
fn Resizer.rigid_pieces(self) -> List<u32> {
  var tight = List<(Int, Int)>()
  for index, gap in @gaps {
    may_ease =
      index >= @first_tie and (@ends[gap.from]?.direction == 1 or @ends[gap.to]?.direction == -1)
    if not may_ease and @gap(index).slack(@system.positions) == 0 { tight.push((gap.from, gap.to)) }
  }

  loops = Graph.from_edges(@ends.size, tight) else panic("gaps are between nodes")
  loops.strongly_connected_components().labels
}
