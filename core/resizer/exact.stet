// The exact search for sizes. Each loop that's in the way becomes a demand on all the groups
// together, and mix.stet finds the least change that meets them all, or gives up.

part of resizer

// Grows the groups, or narrows them if `direction` is -1, by the least total that makes the gaps
// hold and has the ties in `shortened` ask for less in all. None changes by more than its limit.
// Returns the indexes of the gaps in the loops that it met on the way.
fn Resizer.change_least(
  edit self,
  direction: Int,
  limits: [Int],
  shortened: [Gap] = [],
) -> List<Int> fails NoMix {
  start = @sizes()
  var mix = Mix(limits), met = List<Int>()
  loop {
    for group, size in start {
      growth = size + direction * mix.amount(group)
      if growth != @growths[group].now { @resize(group, growth) }
    }

    lack = 1 + shortened.sum(tie => @shift(tie.to) - @shift(tie.from))
    if not shortened.is_empty() and lack > 0 {
      mix.demand(@savings(shortened, direction), lack)
      continue
    }

    @put_back() catch conflict {
      mix.demand(@savings(@ties_in(conflict), direction), @gain(conflict))
      met.extend(conflict.gaps)
      continue
    }

    for group in 0..start.size { @hold(group) }
    return met
  }
}

// Returns how much less these ties ask for, for each unit that a group changes in this direction.
fn Resizer.savings(self, ties: [Gap], direction: Int) -> Map<Int, Int> {
  Map.of_pairs(@rates(ties).map((group, rate) => (group, -direction * rate)))
}

// Groups that depend on each other may have chased each other far past what's needed, to sizes that
// none can leave by itself. So this takes them to the least sizes that fit, from their floors up to
// what they have now. If it can't tell what those are, it fails and changes nothing.
fn Resizer.give_back(edit self, floors: [Int]) fails NoMix {
  grown = List.filled_by(floors.size, group => max(0, @growths[group].now - floors[group]))
  if grown.sum() == 0 { return }

  var trial = copy self
  for group in reverse 0..floors.size {
    if grown[group] > 0 { trial.resize(group, floors[group]) }
  }

  _ = trial.change_least(1, grown)
  if trial.ties() != @ties() { self = trial }
}
