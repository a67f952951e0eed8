type Place = Int where 0 <= it < 8

fn trunks_of(shapes: [Rect]) -> Trunks {
  bar = Bar { part: :segment(0, 0), ends: (0, 0), low_face: :wire, high_face: :wire }
  Trunks(List.filled(shapes.size, bar), shapes)
}

// Labels each bar with the lowest one that these pairs connect it to.
fn groups(count: Size, pairs: [(Int, Int)]) -> List<Int> {
  var labels = List.filled_by(count, bar => bar)
  for (a, b) in pairs {
    (kept, dropped) = (min(labels[a], labels[b]), max(labels[a], labels[b]))
    labels = labels.map(label => if label == dropped { kept } else { label })
  }

  labels
}

test "the joints connect just the bars that trying every pair does" (
  drawn: List<(Bool, Place, Place)>,
) {
  shapes =
    drawn.map(((is_right, top, length)) => Rect(if is_right { 1 } else { 0 }, 4 * top, 0, length))
  var touching = List<(Int, Int)>()
  for a in 0..shapes.size {
    for b in 0..a {
      if shapes[a].meets(shapes[b]) { touching.push((a, b)) }
    }
  }

  trunks = trunks_of(shapes)
  expected = groups(shapes.size, touching)
  expect groups(shapes.size, trunks.joints) == expected
  expect trunks.joints.all(((a, b)) => shapes[a].meets(shapes[b]))
  for a in 0..shapes.size {
    for b in 0..a {
      is_same_head = trunks.heads[a] is not none and trunks.heads[a] == trunks.heads[b]
      expect is_same_head == (expected[a] == expected[b])
    }
  }
}

test "wires that branch off one by one are all joined to the longest" {
  shapes = List.filled_by(4, bar => Rect(0, 0, 0, 10 * bar + 10))
  expect trunks_of(shapes).joints == [(3, 2), (3, 1), (3, 0)]
}
