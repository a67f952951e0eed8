import random

fn still(what: Int, rect: Rect) -> Moved<Int> {
  Moved { what, move: Move { was: rect, now: rect } }
}

test "the suspects include the one pair that fails, wherever that is" {
  var things = List.filled_by(100, n => still(n, Rect(n % 10 * 5, n / 10 * 5, 5, 5)))
  cluster(edit things)
  first = each(0..100)
  for second in 0..100 {
    are_neighbors = (first % 10 - second % 10).abs() <= 1 and (first / 10 - second / 10).abs() <= 1
    passes = all_pass(:touching, things, things, (a, b) => (a.what, b.what) != (first, second))
    expect passes != are_neighbors
  }
}

test "finding the suspects in a large grid in no order doesn't take quadratic time" {
  var things = List.filled_by(90_000, n => still(n, Rect(n % 300 * 10, n / 300 * 10, 0, 5)))
  var rng = random.new(1)
  rng.shuffle(edit things)
  cluster(edit things)
  expect all_pass(:touching, things, things, (a, b) => a.what == b.what)
  expect all_pass(
    :closing(:x, 11),
    things,
    things,
    (a, b) => b.move.now.left == a.move.now.left + 10,
  )
}

test "finding the suspects in long rows that closed up unevenly doesn't take quadratic time" {
  var things = List.filled_by(90_000, n => {
    (column, row) = (n / 3, n % 3)
    was = Rect(100 * column, 10 * row, 0, 5)
    Moved {
      what: row,
      move: Move { was, now: if row == 1 { was } else { Rect(2 * column, 10 * row, 0, 5) } },
    }
  })

  cluster(edit things)
  expect all_pass(:closing(:x, 3), things, things, (a, b) => a.what == b.what)
}
