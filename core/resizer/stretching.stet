// Makes some gaps as long as they wish to be, where there's room. This is how segments are
// lengthened for their arrowheads.

part of resizer

// Moves nodes to the right and grows the centered spans, to meet as much of each wish as the gaps
// allow. The wishes that can be met in full come first, from left to right, and then the others get
// what's left. The gaps and ties have to hold already. Also returns the ties for the new sizes.
pub fn stretch(
  positions: [Int],
  gaps: [Gap],
  centered: Centered,
  wishes: [Gap],
) -> (List<Int>, List<Gap>) {
  // A wish asks for nothing until its turn comes.
  ordered = wishes.sorted_by(wish => positions[wish.to])
  var resizer = Resizer(positions, ordered.map(idle) + gaps, centered), unmet = List<Int>()
  resizer.settle() catch _ { panic("the ties held already") }

  // Finding that a wish can't be met may take a search of the whole drawing. These labels rule out
  // most of the hopeless ones at once.
  var rigid = resizer.rigid_pieces()
  for index, wish in ordered {
    if rigid[wish.from] == rigid[wish.to] { continue }
    if not resizer.try_for(index, wish.least, :quick) { unmet.push(index) }
  }

  for index in unmet {
    wish = ordered[index]
    if rigid[wish.from] == rigid[wish.to] { continue }
    slack = wish.slack(resizer.system.positions)
    resizer.ask_up_to(index, wish.least)
    if wish.slack(resizer.system.positions) == slack { rigid = resizer.rigid_pieces() }
  }

  (resizer.system.positions, resizer.ties())
}

// Makes a gap ask for more, and grows the groups where that helps. If no sizes are found, this
// returns false, and the gap and the sizes are as they were.
fn Resizer.try_for(edit self, index: Int, least: Int, method: Method) -> Bool {
  (was, sizes) = (@gaps[index].least, @sizes())
  @ask(index, least)
  @grow(method) catch _ {
    @ask(index, was)
    for group, size in sizes {
      if @growths[group].now != size { @resize(group, size) }
    }
  }

  for group in 0..sizes.size { @hold(group) }
  @settle() catch _ { panic("the sizes that they had before still fit") }
  @gaps[index].least == least
}

// Doubling and halving never take this many tries, unless guessing only works for small steps.
const most_guesses = 4 * spare_changes

// Makes a gap ask for as much of this as it can have. The groups have to be held at their sizes.
fn Resizer.ask_up_to(edit self, index: Int, most: Int) {
  @ask(index, most)
  @settle() catch conflict {
    @ask(index, most - @gain(conflict))
    @settle() catch _ { panic("no loop gains more than the first one found") }
  }

  // That's all that it can have at these sizes.
  if @growths.is_empty() { return }
  var step = 1, tries = 0
  while step > 0 and @gaps[index].least < most {
    method: Method = if tries < most_guesses { :quick } else { :exact }
    is_met = @try_for(index, min(most, @gaps[index].least + step), method)
    step = if is_met { 2 * step } else { step / 2 }
    tries += 1
  }
}

// Labels the nodes. Two that have the same label are on a loop with no slack, and with no tie that
// growing would ease. So they stay as far apart as they are, unless a group is narrowed.
fn Resizer.rigid_pieces(self) -> List<u32> {
  var tight = List<(Int, Int)>()
  for index, gap in @gaps {
    may_ease =
      index >= @first_tie and (@ends[gap.from]?.direction == 1 or @ends[gap.to]?.direction == -1)
    if not may_ease and @gap(index).slack(@system.positions) == 0 { tight.push((gap.from, gap.to)) }
  }

  loops = Graph.from_edges(@ends.size, tight) else panic("gaps are between nodes")
  loops.strongly_connected_components().labels
}
