import squeeze { Diagram, Malformed, Options, Point, compact, open_room, spread, tight_spots }
import ./models/faults { faults }
import ./support/drawings { drawing, square, wire }
import ./support/sketches { damaged, sketch, with_idle_points }

fn complaint(diagram: Diagram) -> Malformed? {
  _ = tight_spots(diagram) catch problem { return problem }
  none
}

test "a diagram is refused just when it has a fault, and the complaint is true" {
  seed = u64(each(0..300))
  good = sketch(seed, :dense)
  for attempt in 0..20 {
    diagram = damaged(good, 20 * seed + u64(attempt))
    match complaint(diagram) {
      some(problem) => expect faults(diagram).has(problem)
      none => expect faults(diagram) == []
    }
  }
}

test "every call refuses a malformed diagram" {
  diagram = drawing([square(0, 0), square(100, 0)], [wire(0, 1, [(40, 20), (99, 20)])])
  expect compact(diagram) fails :detached_wire(0)
  expect spread(diagram) fails :detached_wire(0)
  expect open_room(diagram, Point(0, 100), 5, 5) fails :detached_wire(0)
}

test "points that aren't bends make no difference" {
  seed = u64(each(0..200))
  plain = sketch(seed, :cramped)
  options = Options { keep_tight_spots: true }
  expect compact(with_idle_points(plain, seed), options) == compact(plain, options)
}
