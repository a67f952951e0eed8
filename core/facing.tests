const clearances = Clearances { box_to_box: 4, box_to_wire: 4, wire_to_wire: 4 }

// The pairs in `close` may come within their clearance.
fn pairs(bars: [Bar], shapes: [Rect], close: [(Int, Int)] = []) -> List<(Int, Int)> {
  var found = List<(Int, Int)>()
  each_pair(bars, shapes, clearances, pair => {
    found.push((pair.low, pair.high))
    not close.has((pair.low, pair.high))
  })

  found.sorted()
}

fn wire_pairs(shapes: [Rect], close: [(Int, Int)] = []) -> List<(Int, Int)> {
  bar = Bar { part: :segment(0, 0), ends: (0, 0), low_face: :wire, high_face: :wire }
  pairs(List.filled(shapes.size, bar), shapes, close)
}

test "a bar hides the ones behind it, unless it's close" {
  expect wire_pairs([Rect(0, 0, 0, 9), Rect(10, 0, 0, 9), Rect(20, 0, 0, 9)]) == [(0, 1), (1, 2)]
  expect wire_pairs([Rect(0, 0, 0, 9), Rect(17, 0, 0, 9), Rect(20, 0, 0, 9)]).has((0, 2))
}

test "a bar doesn't hide the ones behind it if it may come close" {
  row = List.filled_by(4, bar => Rect(10 * bar, 0, 0, 9))
  expect wire_pairs(row, [(1, 2)]).has((0, 2))
  expect wire_pairs(row, [(2, 3), (1, 3)]).has((0, 3))

  // The first wire would have hidden the side from the second.
  side = Bar { part: :side(0, :right), ends: (0, 0), low_face: :inside, high_face: :outside }
  wire = Bar { part: :segment(0, 0), ends: (0, 0), low_face: :wire, high_face: :wire }
  shapes = [Rect(0, 4, 0, 1), Rect(10, 0, 0, 9), Rect(20, 0, 0, 9)]
  expect not pairs([side, wire, wire], shapes).has((0, 2))
  expect pairs([side, wire, wire], shapes, [(0, 1)]).has((0, 2))
}

test "bars are paired if they would miss each other by less than the clearance" {
  expect wire_pairs([Rect(0, 0, 0, 9), Rect(50, 12, 0, 9)]) == [(0, 1)]
  expect wire_pairs([Rect(0, 0, 0, 9), Rect(50, 13, 0, 9)]).is_empty()
}

test "a bundle of wires beside a column of boxes makes few pairs" {
  side = Bar { part: :side(0, :right), ends: (0, 0), low_face: :inside, high_face: :outside }
  wire = Bar { part: :segment(0, 0), ends: (0, 0), low_face: :wire, high_face: :wire }
  shapes = List.filled_by(100, row => Rect(0, 20 * row + 10, 0, 10))
    + List.filled_by(100, lane => Rect(10 * lane + 10, 0, 0, 3000))

  expect pairs(List.filled(100, side) + List.filled(100, wire), shapes).size == 199
}

type Height = Int where 0 <= it < 12

test "a skyline behaves like a list of heights" (
  strokes: List<(Height, Height, Bool)>,
  top: Height,
) {
  var skyline = Skyline.new(), model: List<Int?> = List.filled(20, none)
  for index, (from, to, is_erased) in strokes {
    bar: Int? = if is_erased { none } else { index }
    skyline.paint(from, to, bar)
    for height in from..=to { model[height] = bar }
  }

  expect skyline.bars_in(top, top + 3)
    == Set.of(model[top..top + 4].filter_map(bar => bar)).keys().sorted()
}
