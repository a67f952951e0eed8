// Tries a test on every two things that have moved in a way that could matter, without looking at
// each pair. Unlike the sweeps in nearby.stet and facing.stet, it's proved to miss none.
//
// It splits the things in half again and again, and rules out a whole half by the rectangles around
// it. The order of the things only affects how soon that happens.

import ./geometry { Axis, Rect }

// Where something was, and where it is now.
pub data Move { was: Rect, now: Rect }

pub data Moved<T> { what: T, move: Move }

// What to look out for. `closing` is for things that are less than some distance apart on an axis.
pub type Watch = touching | closing(Axis, Size)

// Whether a pair has to be tested. This stays true if `b` is replaced by something around it.
pub fn Watch.suspects(self, a: Move, b: Move) -> Bool {
  match self {
    :touching => a.was.meets(b.was) or a.now.meets(b.now)
    :closing(axis, distance) => b.now.low(axis) < a.now.low(axis) + distance
      and (is_ahead(a.was, b.was, axis, 0) or is_ahead(a.now, b.now, axis, distance))
  }
}

// Whether some of `b` is further along the axis than `a`, and at most `reach` to one side of it.
fn is_ahead(a: Rect, b: Rect, axis: Axis, reach: Size) -> Bool {
  across = axis.other()
  a.low(axis) < b.high(axis)
    and b.low(across) - a.high(across) <= reach
    and a.low(across) - b.high(across) <= reach
}

pub fn all_pass<A: Plain, B: Plain>(
  watch: Watch,
  firsts: [Moved<A>],
  seconds: [Moved<B>],
  passes: pure fn(Moved<A>, Moved<B>) -> Bool,
) -> Bool {
  decreases seconds.size
  claim result == every a in firsts {
    every b in seconds {
      if watch.suspects(a.move, b.move) { passes(a, b) }
    }
  }

  if firsts.is_empty() or seconds.is_empty() { return true }
  around = enclosing(seconds)
  near = firsts.filter(a => watch.suspects(a.move, around))
  if seconds.size <= few {
    return near.all(a => seconds.all(b => not watch.suspects(a.move, b.move) or passes(a, b)))
  }

  half = seconds.size / 2
  all_pass(watch, near, seconds[..half], passes) and all_pass(watch, near, seconds[half..], passes)
}

// Trying this many one by one is quicker than splitting them.
const few = 16

fn enclosing<T: Plain>(things: [Moved<T>]) -> Move {
  require things.size > 0
  claim every thing in things {
    covers(result.was, thing.move.was) and covers(result.now, thing.move.now)
  }

  var around = things[0].move
  for thing in things {
    around = Move { was: around.was.union(thing.move.was), now: around.now.union(thing.move.now) }
  }

  around
}

spec fn covers(outer: Rect, inner: Rect) -> Bool {
  outer.left <= inner.left
    and inner.right <= outer.right
    and outer.top <= inner.top
    and inner.bottom <= outer.bottom
}

// Orders the things so that each split that `all_pass` makes is across their longer side, which
// makes it quick. But no axis is split three times running, since that would leave long rows mixed
// together. If those had closed up by different amounts, no part of them could be ruled out.
pub fn cluster<T: Plain>(edit things: [Moved<T>], last: Axis = :x, before_last: Axis = :y) {
  decreases things.size
  claim is_permutation(things, old things)

  if things.size <= few { return }
  around = enclosing(things).was
  longer: Axis = if around.width() >= around.height() { :x } else { :y }
  axis = if last == before_last { last.other() } else { longer }
  things.sort_by_int(thing => thing.move.was.low(axis) + thing.move.was.high(axis))
  half = things.size / 2
  cluster(edit things[..half], axis, last)
  cluster(edit things[half..], axis, last)
}
