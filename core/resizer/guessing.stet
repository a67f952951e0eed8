// The quick search for sizes. It resizes one group at a time, by enough to ease the loop that's in
// the way, and guesses which if several would do.

part of resizer

// What guessing did to reach its sizes.
type Guesswork =
  // Only one group could ease each loop.
  | forced
  // Some group grew where another could have.
  | chosen
  // Some group was stopped, for lack of room or of tries. That's how it ends when groups keep
  // making each other grow.
  | chased

// Lets every group grow freely, until the gaps hold.
fn Resizer.guess_growth(edit self) -> Guesswork fails Conflict {
  for group, size in @sizes() { @allow(group, size, none) }
  @settle()
  if @growths.any(growth => growth.most is not none) { return :chased }
  if @growths.any(growth => growth.was_chosen) { :chosen } else { :forced }
}

// Sizes that depend on each other can chase each other forever, so a group only gets one change
// for each tie, and this many more. That's enough to halve any difference until it's gone.
const spare_changes = 64

// Puts the waiting gaps into the system, and resizes groups until they all hold.
fn Resizer.settle(edit self) fails Conflict {
  var changes = Map<Int, Int>()
  loop {
    @put_back() catch conflict {
      var (group, growth) = @remedy(conflict) else fail conflict
      changes.increment(group)
      if changes[group] > @gaps.size - @first_tie + spare_changes {
        growth = @growths[group].fallback
        @allow(group, growth, growth)
      }

      @resize(group, growth)
      continue
    }

    return
  }
}

// Returns a group, and a growth for it that eases the loop. Taking growth back is the last resort,
// which gives another group the turn to grow, or else leads to the loop that called for it.
fn Resizer.remedy(edit self, conflict: Conflict) -> (Int, Int)? {
  gain = @gain(conflict)
  rates = @rates(@ties_in(conflict))

  growable = rates.keys()
    .filter(group => rates[group] < 0 and @growths[group].now < @growths[group].ceiling())

  // Taking turns keeps one bad guess from being made over and over.
  if growable.min_by(group => (rates[group], @growths[group].now)) is some(group) {
    edit growth = @growths[group]
    if growable.size > 1 { growth.was_chosen = true }
    return (group, min(growth.ceiling(), growth.now + gain.ceil_div(-rates[group])))
  }

  grown =
    rates.keys().filter(group => rates[group] > 0 and @growths[group].now > @growths[group].least)
  group = try (grown.first_where(group => @growths[group].was_chosen) else grown.first())
  edit growth = @growths[group]
  smaller = max(growth.least, growth.now - gain.ceil_div(rates[group]))
  growth.most = smaller
  (group, smaller)
}

// Narrows the groups until none can go further by itself, or it has reached its floor.
fn Resizer.narrow_each(edit self, floors: [Int]) {
  for group in 0..floors.size { @hold(group) }
  var targets = List.filled_by(floors.size, group => (group, floors[group]))
  while not targets.is_empty() {
    before = @sizes()
    @aim_for(targets)
    for group, floor in floors { @aim_for([(group, max(floor, @growths[group].now - 1))]) }

    // Groups that hold each other back may only gain a little each time, so the next round starts
    // by trying to take them all twice as far.
    targets.clear()
    for group, growth in @growths {
      step = before[group] - growth.now
      if step > 0 {
        targets.push((group, max(floors[group], growth.now - 2 * step)))
      }
    }
  }
}

// Narrows some groups to these growths all at once, and then gives each back what it needs.
fn Resizer.aim_for(edit self, targets: [(Int, Int)]) {
  for (group, target) in targets.reversed() {
    if target == @growths[group].now { continue }
    @allow(group, target, @growths[group].now)
    @resize(group, target)
  }

  @settle() catch _ { panic("the sizes that they had before still fit") }
  for (group, _) in targets { @hold(group) }
}

// Makes a gap ask for as much as it can, by resizing the groups that are allowed to change.
fn Resizer.tighten(edit self, index: Int) {
  var step = 1
  while step > 0 {
    var trial = copy self
    trial.gaps[index].least += step
    trial.take_out(index)
    trial.settle() catch _ {
      step /= 2
      continue
    }

    self = trial
    step *= 2
  }
}
