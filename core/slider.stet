// Moves a diagram's bars, one axis at a time.

import ./checked { Checked }
import ./diagram { Diagram }
import ./geometry { Axis, max_coordinate }
import ./layout { Layout }
import ./rules { Link, Rule }
import ./solver

// A conflict is a loop of links that asks for more room than its rigid parts can give.
pub type NoRoom = conflict(List<Link>) | out_of_range

NoRoom is Shown {
  fn text(self) -> Text {
    match self {
      :conflict(links) => "these can't all hold: {links.map(link => "{link}").join("; ")}"
      :out_of_range => "the diagram would reach past the largest coordinate, {max_coordinate}"
    }
  }
}

pub type Slider {
  layout: Layout,
  // The clearances between the parts that faced each other at the start. These go on holding even
  // if the parts slide out of each other's view, so that what was on the left stays on the left.
  kept_x: List<Rule>,
  kept_y: List<Rule>,
}

pub fn Slider.new(checked: Checked) -> Slider {
  layout = Layout(checked)
  kept_x = rules.of(layout, :x).filter(rule => rule.is_facing)
  kept_y = rules.of(layout, :y).filter(rule => rule.is_facing)
  Slider { layout, kept_x, kept_y }
}

pub fn Slider.diagram(self) -> Diagram { @layout.diagram() }

fn Slider.rules(self, axis: Axis) -> List<Rule> {
  rules.of(@layout, axis) + if axis == :x { @kept_x } else { @kept_y }
}

// Widens every tight spot. One pass on each axis is enough, since a pass never brings two parts
// face to face with less than their clearance.
pub fn Slider.spread(edit self) fails NoRoom {
  for axis in Axis.all {
    wanted = @rules(axis)
    edit track = @layout.track(axis)
    positions = solver.push_apart(track.positions, wanted.map(rule => rule.gap)) catch conflict {
      fail :conflict(conflict.gaps.map(index => wanted[index].link(track.bars)))
    }

    if positions.any(position => position > max_coordinate) { fail :out_of_range }
    track.positions = positions
  }
}
