// Turns the relations between the bars of one axis into least distances.

import ./centers
import ./closeness { Clearance, Closeness }
import ./diagram { Alignment, Box, Padding }
import ./facing { Pair }
import ./geometry { Axis, Rect }
import ./layout { Bar, Layout, Part, high_side, low_side }
import ./nearby
import ./solver { Gap }
import ./trunks { Trunks }

// Why one part has to be some distance from another.
pub table Reason | phrase: Str {
  clearance      | "clearance"
  padding        | "a container's padding"
  size           | "a box's size"
  attachment     | "a wire's attachment"
  alignment      | "an alignment"
  junction       | "wires that touch"
  order          | "the order that they started in"
  arrowhead      | "an arrowhead"
}

// `to` has to be at least `least` to the right of `from`, or below it. Parts that move as one can
// be linked in either direction, so `least` may be negative.
pub data Link { from: Part, to: Part, least: Int, reason: Reason }

Link is Shown {
  fn text(self) -> Text { "{@least} from {@from} to {@to}, for {@reason.phrase}" }
}

// A gap between two bars. `is_facing` marks a clearance between bars that are side by side.
pub data Rule { gap: Gap, reason: Reason, is_facing: Bool = false }

pub fn Rule.link(self, bars: [Bar]) -> Link {
  Link { from: bars[@gap.from].part, to: bars[@gap.to].part, least: @gap.least, reason: @reason }
}

fn Rule.of(clearance: Clearance) -> Rule {
  Clearance { low, high, least, is_facing, .. } = clearance
  Rule { gap: Gap { from: low, to: high, least }, reason: :clearance, is_facing }
}

// Returns what has to hold on this axis, whatever size the centered containers are. Tight spots
// that are kept only ask for what they came in with.
pub fn of(layout: Layout, axis: Axis, keeps_tight_spots: Bool = false) -> List<Rule> {
  closeness = Closeness { layout, axis, keeps_tight_spots }
  shapes = layout.shapes(axis)
  trunks = Trunks(layout.track(axis).bars, shapes)
  var book = Book { layout, axis }
  book.add_structure(closeness)
  for (a, b) in trunks.joints { book.tie(a, b, :junction) }
  book.add_clearances(closeness, shapes, trunks)
  take book.rules
}

// Turns rules into links. One that keeps an earlier order is put down to the clearance, if that
// calls for as much where the bars are now.
pub fn links(layout: Layout, axis: Axis, rules: [Rule]) -> List<Link> {
  (closeness, shapes) = (Closeness { layout, axis }, layout.shapes(axis))
  rules.map(rule => {
    is_plain = rule.reason == :order
      and closeness.clearance(Pair(shapes, rule.gap.from, rule.gap.to)) is some(plain)
      and plain.least >= rule.gap.least
    link = rule.link(layout.track(axis).bars)
    if is_plain { Link { ..link, reason: :clearance } } else { link }
  })
}

// Returns the rules that don't hold yet, which are the tight spots. Each wire on a trunk has its
// own.
pub fn unmet(layout: Layout, axis: Axis) -> List<Rule> {
  track = layout.track(axis)
  closeness = Closeness { layout, axis }
  var book = Book { layout, axis }
  book.add_structure(closeness)

  var found = book.rules.filter(rule => rule.gap.slack(track.positions) < 0)
  closeness.each_clearance(layout.shapes(axis), clearance => {
    rule = Rule.of(clearance)
    if rule.gap.slack(track.positions) < 0 { found.push(rule) }
  })

  found
}

// Keeps the containers that are aligned by their centers in line, at the sizes that they have now.
// A center isn't a bar, so this ties both of their walls.
pub fn for_centers(layout: Layout, axis: Axis) -> List<Rule> {
  diagram = layout.original
  var book = Book { layout, axis }
  for alignment in diagram.alignments.filter(alignment => alignment.line.axis == axis) {
    containers = centers.held_by(alignment, diagram)
    solid = alignment.boxes.first_where(box => not diagram.boxes[box].is_container())
    for box in containers {
      anchor = solid else containers[0]
      if box != anchor {
        book.tie(low_side(anchor), low_side(box), :alignment)
        book.tie(high_side(anchor), high_side(box), :alignment)
      }

      book.tie(low_side(box), high_side(box), :alignment)
    }
  }

  book.rules
}

// Keeps each segment that runs inside a container out of the padding of the two walls that are
// parallel to it, or no deeper in than it came in. A wire's own clearance from a wall covers
// padding that's no wider than that, so only wider padding gets rules.
pub fn for_wires_in_containers(layout: Layout, axis: Axis) -> List<Rule> {
  clearance = layout.original.clearances.box_to_wire
  var padded = List<(Int, Padding)>()
  for index, box in layout.original.boxes {
    padding = box.container?.padding else continue
    if max(padding.low(axis), padding.high(axis)) > clearance { padded.push((index, padding)) }
  }

  if padded.is_empty() { return [] }
  bars = layout.track(axis).bars
  shapes = layout.shapes(axis)
  segments = List.filled_by(bars.size, bar => bar).filter(bar => bars[bar].part is :segment(_, _))
  rects = padded.map(((box, _)) => shapes[low_side(box)].union(shapes[high_side(box)]))
    + segments.map(bar => shapes[bar])

  closeness = Closeness { layout, axis }
  var book = Book { layout, axis }
  nearby.each_pair(rects, 0, (outer, inner) => {
    if not (outer < padded.size <= inner and rects[outer].is_entered_by(rects[inner])) { return }
    (box, padding) = padded[outer]
    segment = segments[inner - padded.size]
    (low, high) = (low_side(box), high_side(box))
    book.add(low, segment, closeness.no_worse(low, segment, padding.low(axis)), :padding)
    book.add(segment, high, closeness.no_worse(segment, high, padding.high(axis)), :padding)
  })

  book.rules.filter(rule => rule.gap.least > clearance)
}

// Asks for the room that arrowheads need along this axis, even of a segment that's too short now.
pub fn for_arrowheads(layout: Layout, axis: Axis) -> List<Rule> {
  var book = Book { layout, axis }
  for bar in layout.track(axis.other()).bars {
    :segment(index, segment) = bar.part else continue
    wire = layout.original.wires[index]
    var room = 0
    if segment == 0 and wire.start_arrowhead is some(length) { room += length }
    if segment == wire.points.size - 2 and wire.end_arrowhead is some(length) { room += length }
    if room == 0 { continue }

    (a, b) = bar.ends
    (low, high) = if book.distance(a, b) > 0 { (a, b) } else { (b, a) }
    book.add(low, high, room, :arrowhead)
  }

  take book.rules
}

// Collects rules for one axis. It starts empty.
type Book { layout: read Layout, axis: Axis, rules: List<Rule> = [] }

fn Book.distance(self, from: Int, to: Int) -> Int { @layout.track(@axis).distance(from, to) }

fn Book.add(edit self, from: Int, to: Int, least: Int, reason: Reason) {
  @rules.push(Rule { gap: Gap { from, to, least }, reason })
}

// Makes two bars move as one.
fn Book.tie(edit self, a: Int, b: Int, reason: Reason) {
  @add(a, b, @distance(a, b), reason)
  @add(b, a, @distance(b, a), reason)
}

// A trunk moves as one, so it only gets its strongest clearance from each neighbor, however many
// wires share it.
fn Book.add_clearances(edit self, closeness: Closeness, shapes: [Rect], trunks: Trunks) {
  var between_trunks = Map<(Int, Int), Rule>()
  closeness.each_clearance(shapes, clearance => {
    rule = Rule.of(clearance)
    match (trunks.heads[clearance.low], trunks.heads[clearance.high]) {
      (none, none) => @rules.push(rule)
      (low, high) => {
        neighbors = (low else clearance.low, high else clearance.high)
        edit strongest = between_trunks.get_or_insert(neighbors, rule)
        if rule.is_stronger_than(strongest) { strongest = rule }
      }
    }
  })

  @rules.append(between_trunks.values())
}

fn Rule.is_stronger_than(self, other: Rule) -> Bool {
  (@gap.least, @is_facing) > (other.gap.least, other.is_facing)
}

// Adds the rules that don't depend on which bars are neighbors.
fn Book.add_structure(edit self, closeness: Closeness) {
  layout = closeness.layout
  for index, box in layout.original.boxes {
    @add_size(closeness, index, box)
    @add_padding(closeness, index)
  }

  for index, bar in layout.track(@axis).bars {
    for box in bar.attached_to { @add_attachment(index, box) }
  }

  for alignment in layout.original.alignments {
    if alignment.line.axis == @axis { @add_alignment(alignment) }
  }
}

fn Book.add_size(edit self, closeness: Closeness, index: Int, box: Box) {
  low = low_side(index)
  high = high_side(index)
  container = box.container else return @tie(low, high, :size)
  @add(low, high, closeness.room(low, high, container.min_size(@axis)), :size)

  // This keeps an empty container from collapsing to a speck.
  padding = container.padding.low(@axis) + container.padding.high(@axis)
  @add(low, high, closeness.no_worse(low, high, padding), :padding)
}

// Keeps a box out of the padding of each container around it. An inner container does that for the
// boxes that it holds, unless it came in within the padding itself.
fn Book.add_padding(edit self, closeness: Closeness, box: Int) {
  var inner = box
  while @layout.parents[inner] is some(outer) {
    container = @layout.original.boxes[outer].container else panic("a parent is a container")
    (wall, side, low) = (low_side(outer), low_side(box), container.padding.low(@axis))
    if inner == box or closeness.came_in_short(wall, low_side(inner), low) {
      @add(wall, side, closeness.room(wall, side, low), :padding)
    }

    (far_wall, far_side, high) = (high_side(outer), high_side(box), container.padding.high(@axis))
    if inner == box or closeness.came_in_short(high_side(inner), far_wall, high) {
      @add(far_side, far_wall, closeness.room(far_side, far_wall, high), :padding)
    }

    inner = outer
  }
}

// An end that slides needs no rule here. It's kept on its side by its clearance from the two walls.
fn Book.add_attachment(edit self, bar: Int, box: Int) {
  if @layout.track(@axis).bars[bar].part is :end(_, _) {
    side = if @distance(low_side(box), bar) == 0 { low_side(box) } else { high_side(box) }
    @tie(side, bar, :attachment)
  } else if @layout.is_pinned(@layout.track(@axis).bars[bar], box) {
    @tie(low_side(box), bar, :attachment)
  }
}

// `for_centers` has the rules for a container that's aligned by its center.
fn Book.add_alignment(edit self, alignment: Alignment) {
  is_central = alignment.line is :center | :middle
  boxes =
    alignment.boxes.filter(box => not (is_central and @layout.original.boxes[box].is_container()))
  first = boxes.first() else return
  for box in boxes[1..] {
    if is_central or alignment.line is :left | :top {
      @tie(low_side(first), low_side(box), :alignment)
    }

    if is_central or alignment.line is :right | :bottom {
      @tie(high_side(first), high_side(box), :alignment)
    }
  }
}
