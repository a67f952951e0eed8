// Finds the pairs of rectangles that are close together, without trying every pair.

import ./geometry { Rect }

// Calls visit once for each pair that's at most `distance` apart on both axes. It gets their
// indexes, and the first one's left side is never to the right of the second one's. This takes
// O((rectangles + pairs) log rectangles) steps.
pub fn each_pair<E>(rects: [Rect], distance: Size, visit: fn(Int, Int) fails E) fails E {
  by_left = order_by(rects, rect => rect.left)
  by_right = order_by(rects, rect => rect.right)
  by_top = order_by(rects, rect => rect.top)

  var rank_of = List.filled(rects.size, 0)
  for rank, index in by_top { rank_of[index] = rank }

  // A line sweeps to the right. `bottoms` has the rectangles that are still in its range.
  var bottoms = Maxima.new(rects.size), passed = 0, found = List<Int>()
  for index in by_left {
    rect = rects[index]
    while rects[by_right[passed]].right < rect.left - distance {
      decreases rects.size - passed

      bottoms.set(rank_of[by_right[passed]], absent)
      passed += 1
    }

    high_enough = by_top.partition_point(other => rects[other].top <= rect.bottom + distance)
    found.clear()
    bottoms.find_all(high_enough, rect.top - distance, edit found)
    for rank in found { visit(by_top[rank], index) }
    bottoms.set(rank_of[index], rect.bottom)
  }
}

// Returns the indexes of the items, in the order of their keys.
pub fn order_by<T>(items: [T], key: fn(T) -> Int) -> List<Int> {
  var order = List.filled_by(items.size, index => index)
  order.sort_by_int(index => key(items[index]))
  order
}

const absent = Int.min_value()

// A row of numbers at the leaves of a binary tree, where each node holds the largest below it.
// Node 1 is the root, and node n has the children 2n and 2n + 1.
type Maxima { leaves: Int, nodes: List<Int> }

fn Maxima.new(size: Size) -> Maxima {
  var leaves = 1
  while leaves < size { leaves *= 2 }
  Maxima { leaves, nodes: List.filled(2 * leaves, absent) }
}

fn Maxima.set(edit self, position: Int, value: Int) {
  var node = @leaves + position
  @nodes[node] = value
  while node > 1 {
    node /= 2
    @nodes[node] = max(@nodes[2 * node], @nodes[2 * node + 1])
  }
}

// Adds each position before `end` that holds `least` or more.
fn Maxima.find_all(self, end: Int, least: Int, edit found: List<Int>) {
  @find_below(1, 0, @leaves, end, least, edit found)
}

fn Maxima.find_below(
  self,
  node: Int,
  start: Int,
  size: Int,
  end: Int,
  least: Int,
  edit found: List<Int>,
) {
  decreases size

  if start >= end or @nodes[node] < least { return }
  if size <= 1 {
    found.push(start)
    return
  }

  half = size / 2
  @find_below(2 * node, start, half, end, least, edit found)
  @find_below(2 * node + 1, start + half, half, end, least, edit found)
}
