// Moves nodes along a line by the same share of the way from one placement to another.
//
// A gap that holds in both placements holds all the way between them. Least distances are whole
// numbers, so it still holds when every position is rounded down.

// This is `part ÷ whole`, kept exact.
pub data Share { part: Int, whole: Int } where 0 <= part <= whole and whole > 0

// Returns the least share at which the outermost nodes are at most `size` apart. They have to be
// that close in `to`.
pub fn Share.least(from: [Int], to: [Int], size: Int) -> Share {
  // Different nodes may be outermost along the way. Each round finds the share at which the current
  // two are close enough, which no answer can be less than. This is Newton's method.
  var share = Share { part: 0, whole: 1 }
  loop {
    exact = List.filled_by(from.size, node => share.scaled(from[node], to[node]))
    if extent(exact) <= size * share.whole { return share }

    low = exact.find_min_by(position => position) else panic("there are nodes")
    high = exact.find_max_by(position => position) else panic("there are nodes")
    was = from[high] - from[low]
    share = Share { part: was - size, whole: was - (to[high] - to[low]) }
  }
}

// Returns the number that's this share of the way from one to the other, rounded down.
pub fn Share.between(self, from: Int, to: Int) -> Int { @scaled(from, to).floor_div(@whole) }

// Returns the same number before it's rounded, times `whole`.
fn Share.scaled(self, from: Int, to: Int) -> Int { from * (@whole - @part) + to * @part }

// The distance between the outermost nodes.
pub fn extent(positions: [Int]) -> Int {
  lowest = positions.min() else return 0
  highest = positions.max() else return 0
  highest - lowest
}
