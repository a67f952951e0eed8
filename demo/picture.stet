// Draws diagrams as an SVG picture, one below another.

import markup
import squeeze { Diagram }

const margin = 30

pub fn svg(diagrams: [Diagram]) -> Html {
  var groups = List<Html>(), width = 0, height = margin
  for diagram in diagrams {
    bounds = diagram.bounds() else continue
    shift = "translate({margin - bounds.left} {height - bounds.top})"
    groups.push("<g transform='{shift}'>{shapes(diagram)}</g>")
    width = max(width, bounds.width() + 2 * margin)
    height += bounds.height() + margin
  }

  "<svg xmlns='http://www.w3.org/2000/svg' width='{width}' height='{height}'>{groups}</svg>"
}

fn shapes(diagram: Diagram) -> List<Html> {
  var drawn = List<Html>()
  for index, box in diagram.boxes {
    rect = box.rect
    fill = if box.is_container() { "none" } else { "#dbeafe" }
    drawn.push("""
      <rect x="{rect.left}" y="{rect.top}" width="{rect.width()}" height="{rect.height()}"
        fill="{fill}" stroke="#334155"/>
      <text x="{rect.left + 6}" y="{rect.top + 18}" font-size="14">{index}</text>
      """)
  }

  for wire in diagram.wires {
    points = wire.points.map(point => "{point.x},{point.y}").join(" ")
    drawn.push("<polyline points='{points}' fill='none' stroke='#c2410c' stroke-width='2'/>")
  }

  drawn
}
