// Groups the wires' bars that touch along one line. Parting two of them would add or remove a
// crossing, so each group, or trunk, moves as one.

import ./geometry { Rect }
import ./layout { Bar }

pub data Trunks {
  // Enough pairs of bars that touch to hold each trunk together.
  joints: List<(Int, Int)>,
  // For each bar on a trunk, that trunk's first bar.
  heads: List<Int?>,
}

pub fn Trunks.new(bars: [Bar], shapes: [Rect]) -> Trunks {
  var wires = List.filled_by(bars.size, bar => bar).filter(bar => bars[bar].is_wire())
  wires.sort_by(bar => (shapes[bar].left, shapes[bar].top, -shapes[bar].bottom))

  // Each bar is joined to the one before it that reaches furthest. That leaves few joints between
  // any two bars, so a chain that goes along a trunk is short.
  var trunks = Trunks { joints: [], heads: List.filled(bars.size, none) }
  var furthest = wires.first() else return trunks
  for bar in wires[1..] {
    touches = shapes[bar].meets(shapes[furthest])
    if touches {
      head = trunks.heads[furthest] else furthest
      trunks.heads[furthest] = head
      trunks.heads[bar] = head
      trunks.joints.push((furthest, bar))
    }

    if not touches or shapes[bar].bottom > shapes[furthest].bottom { furthest = bar }
  }

  trunks
}
