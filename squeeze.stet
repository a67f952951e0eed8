// Compacts a finished diagram of boxes and right-angled wires, or opens room within it, without
// changing what is beside, inside or connected to what.

pub module

part core/fitting, core/page_terms

import ./core/audit
import ./core/chains
import ./core/checked { Checked }
import ./core/compaction { Compaction }
import ./core/diagram as diagrams
import ./core/geometry
import ./core/layout as layouts { Layout }
import ./core/promises {
  TightSpots, has_clear_room, is_no_larger, is_tight_chain, is_valid, keeps_promises, stays_within,
}
import ./core/rules
import ./core/sheet as sheets { Sheet }
import ./core/slider as sliders { Slider }
import ./core/terms {
  is_occupied, is_solid, keeps_boxes, keeps_settings, has_no_empty_box, keeps_parts, keeps_wires,
  lies_between,
}

pub type Coordinate = geometry.Coordinate
pub type Axis = geometry.Axis
pub type Point = geometry.Point
pub type Rect = geometry.Rect

pub type Distance = diagrams.Distance
pub type Diagram = diagrams.Diagram
pub type Box = diagrams.Box
pub type Container = diagrams.Container
pub type Padding = diagrams.Padding
pub type Wire = diagrams.Wire
pub type Alignment = diagrams.Alignment
pub type Line = diagrams.Line
pub type Clearances = diagrams.Clearances

pub type Malformed = checked.Malformed
pub type NoRoom = sliders.NoRoom
pub type Part = layouts.Part
pub type Side = layouts.Side
pub type End = layouts.End
pub type Link = rules.Link
pub type Reason = rules.Reason

// Which ways to compact. The axis that goes first gets the first pick of the empty space.
pub type Axes = width_first | height_first | width_only | height_only

pub data Options {
  axes: Axes = :width_first,
  // Leaves tight spots as tight as they are, where they'd otherwise be spread out first. Then no
  // diagram grows, and none fails with NoRoom.
  keep_tight_spots: Bool = false,
}

// A chain runs from one edge of the drawing to the opposite one. Its parts are all as close as
// they're allowed to be, so its links add up to the width or the height. An axis that wasn't
// compacted has an empty chain.
pub data Compacted { diagram: Diagram, width_chain: List<Link>, height_chain: List<Link> }

// Slides the parts together toward the drawing's top left corner, which stays where it is. On each
// axis the drawing's size comes first, then the containers' sizes, and then the wires' lengths.
// A segment that's too short for its arrowheads is lengthened as far as there's room. Only a
// drawing that had to be spread grows to make that room.
pub fn compact(diagram: Diagram, options: Options = Options {}) -> Compacted
    fails Malformed | NoRoom {
  claim if succeeds { keeps_parts(diagram, result.diagram) }
  claim if succeeds {
    keeps_promises(Checked(diagram).diagram, result.diagram, options.tight_spots())
  }

  claim if succeeds { has_no_empty_box(result.diagram) }
  claim if succeeds and options.axes != :height_only {
    is_tight_chain(result.diagram, :x, result.width_chain)
  }

  claim if succeeds and options.axes != :width_only {
    is_tight_chain(result.diagram, :y, result.height_chain)
  }

  claim if options.keep_tight_spots { never fails NoRoom }
  claim if Checked(diagram) returns tidy {
    if options.keep_tight_spots or is_valid(tidy.diagram) {
      succeeds and stays_within(diagram, result.diagram)
    }
  }

  before = Checked(diagram)
  may_grow = options.may_grow(before)
  axes = in_order(options.axes)
  compaction = Compaction(started(before, may_grow), axes)
  after = compaction.slider.finish()
  audit.confirm(before.diagram, after, options.tight_spots())
  if not may_grow and not stays_within(diagram, after) { panic("compacting made it grow") }
  Compacted {
    diagram: after,
    width_chain: if axes.has(:x) { checked_chain(compaction, after, :x) } else { [] },
    height_chain: if axes.has(:y) { checked_chain(compaction, after, :y) } else { [] },
  }
}

// A drawing that doesn't fit is as compacting left it. An axis that's over has compacting's chain,
// and one that isn't has 0 and an empty chain.
pub data Fitted {
  diagram: Diagram,
  fits: Bool,
  width_over: Int = 0,
  height_over: Int = 0,
  width_chain: List<Link> = [],
  height_chain: List<Link> = [],
}

// Squeezes the drawing no more than it takes to fit the page, and then moves it there. With options
// for one axis, the other needn't fit. A drawing that's too large isn't a failure.
pub fn fit(diagram: Diagram, page: Rect, options: Options = Options {}) -> Fitted
    fails Malformed | NoRoom {
  claim if succeeds { keeps_parts(diagram, result.diagram) }
  claim if succeeds {
    keeps_promises(Checked(diagram).diagram, result.diagram, options.tight_spots())
  }

  claim if succeeds and result.fits { is_on_page(result.diagram, page, options.axes) }
  claim if succeeds and result.fits { result.width_over == 0 and result.height_over == 0 }

  // It only gives up if compacting falls short in each order.
  claim if succeeds and not result.fits {
    is_too_large(compact(diagram, options).diagram, page, options.axes)
      and if options.axes is :width_first | :height_first {
        axes: Axes = if options.axes == :width_first { :height_first } else { :width_first }
        is_too_large(compact(diagram, Options { ..options, axes }).diagram, page, axes)
      }
  }

  claim if succeeds and not result.fits {
    is_too_large(result.diagram, page, options.axes)
      and result.width_over == excess(result.diagram, page, options.axes, :x)
      and result.height_over == excess(result.diagram, page, options.axes, :y)
  }

  claim if succeeds {
    has_chain_if_over(result.diagram, :x, result.width_over, result.width_chain)
      and has_chain_if_over(result.diagram, :y, result.height_over, result.height_chain)
  }

  claim if options.keep_tight_spots { never fails NoRoom }
  claim if Checked(diagram) returns tidy {
    if options.keep_tight_spots or is_valid(tidy.diagram) {
      succeeds and is_no_larger(diagram, result.diagram)
    }
  }

  claim if Checked(diagram) returns tidy {
    if is_valid(tidy.diagram) and is_on_page(diagram, page, options.axes) {
      succeeds and result.fits and result.diagram == tidy.diagram
    }
  }

  before = Checked(diagram)
  sheet = Sheet { page, axes: in_order(options.axes) }
  prove sheet.axes.has(:x) == has_to_fit(:x, options.axes)
    and sheet.axes.has(:y) == has_to_fit(:y, options.axes)
  prove if is_on_page(diagram, page, options.axes) { sheet.holds(before.diagram) }
  may_grow = options.may_grow(before)
  small = squeezed(before, sheet, may_grow) else {
    compacted = best_compacted(diagram, sheet, options)
    if not sheet.has_room_for(compacted.diagram) { return too_large(compacted, sheet) }
    compacted.diagram
  }

  prove keeps_parts(diagram, small)
  after = sheet.place(small)
  audit.confirm(before.diagram, after, options.tight_spots())
  if not may_grow and not is_no_larger(diagram, after) { panic("fitting made it grow") }
  Fitted { diagram: after, fits: true }
}

// Widens each tight spot to what it should be, by moving parts to the right and down as little as
// possible. A valid diagram stays as it is.
pub fn spread(diagram: Diagram) -> Diagram fails Malformed | NoRoom {
  claim if succeeds { keeps_parts(diagram, result) }
  claim if succeeds { keeps_promises(Checked(diagram).diagram, result, :widened) }
  claim if Checked(diagram) returns tidy {
    if is_valid(tidy.diagram) { succeeds and result == tidy.diagram }
  }

  before = Checked(diagram)
  after = if audit.has_tight_spots(before.diagram) {
    Slider.spread(before).finish()
  } else {
    before.diagram
  }

  audit.confirm(before.diagram, after, :widened)
  after
}

// Clears a space of this size, with clearances all round it, by moving parts to the right and down
// as little as possible. `at` has to be an empty spot, and it becomes the space's top left corner
// unless that's too close to something. The space is returned as a new solid box, after the others.
pub fn open_room(diagram: Diagram, at: Point, width: Distance, height: Distance) -> Diagram
    fails Malformed | NoRoom {
  claim if succeeds { keeps_boxes(diagram.boxes, result.boxes, 1) }
  claim if succeeds { keeps_wires(diagram.wires, result.wires) }
  claim if succeeds { keeps_settings(diagram, result) }
  claim if succeeds { keeps_promises(Checked(diagram).diagram, result, :kept) }
  claim if succeeds { is_solid(result.boxes[diagram.boxes.size], width, height) }
  claim if succeeds { has_clear_room(diagram, result, at) }
  claim if succeeds { not is_occupied(diagram, at) }
  claim if fails NoRoom.occupied { is_occupied(diagram, at) }

  before = Checked(diagram)
  var seeded = copy before
  growth = Container { padding: Padding.all(1), min_width: width, min_height: height }
  if not seeded.add_seed(at, growth) { fail NoRoom.occupied }

  room = diagram.boxes.size
  var opened = Slider.spread_around(seeded, room).finish()
  grown = opened.boxes[room].rect
  opened.boxes[room] = Box.solid(Rect(grown.left, grown.top, width, height))
  audit.confirm(before.diagram, opened, :kept)
  if not has_clear_room(diagram, opened, at) { panic("the room isn't clear") }
  opened
}

// Two parts that are only `distance` apart, where the link asks for more.
pub data TightSpot { axis: Axis, link: Link, distance: Int }

// Lists where the diagram falls short of its clearances, its padding or its containers' least
// sizes. A valid diagram has no such spots.
pub fn tight_spots(diagram: Diagram) -> List<TightSpot> fails Malformed {
  claim if succeeds { result.is_empty() == is_valid(Checked(diagram).diagram) }

  tidy = Checked(diagram)
  layout = Layout(tidy)
  var spots = List<TightSpot>()
  for axis in Axis.all {
    track = layout.track(axis)
    for rule in rules.unmet(layout, axis) {
      distance = rule.gap.least + rule.gap.slack(track.positions)
      spots.push(TightSpot { axis, link: rule.link(track.bars), distance })
    }
  }

  if spots.is_empty() == audit.has_tight_spots(tidy.diagram) {
    panic("the audit disagrees about tight spots")
  }

  spots
}

fn Options.tight_spots(self) -> TightSpots {
  if @keep_tight_spots { :kept } else { :widened }
}

// Only a drawing that has to be spread first may grow.
fn Options.may_grow(self, before: Checked) -> Bool {
  not @keep_tight_spots and audit.has_tight_spots(before.diagram)
}

fn started(before: Checked, may_grow: Bool) -> Slider fails NoRoom {
  claim if succeeds { result.layout.original == before.diagram }
  claim if not may_grow { succeeds }

  if may_grow { Slider.spread(before) } else { Slider(before) }
}

fn checked_chain(compaction: Compaction, compacted: Diagram, axis: Axis) -> List<Link> {
  chain = chains.across(compaction, axis)
  if not is_tight_chain(compacted, axis, chain) { panic("the chain doesn't fit the drawing") }
  chain
}

fn in_order(axes: Axes) -> List<Axis> {
  match axes {
    :width_first => [:x, :y]
    :height_first => [:y, :x]
    :width_only => [:x]
    :height_only => [:y]
  }
}
