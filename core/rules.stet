// Turns the relations between the bars of one axis into least distances.

import ./centers
import ./diagram { Alignment, Box, Padding }
import ./facing { Pair }
import ./geometry { Axis }
import ./layout { Bar, Layout, Part, high_side, low_side }
import ./nearby
import ./solver { Gap }
import ./trunks { Trunks }

// Why one part has to be some distance from another.
pub table Reason | phrase: Str {
  clearance      | "clearance"
  padding        | "a container's padding"
  size           | "a box's size"
  attachment     | "a wire's attachment"
  alignment      | "an alignment"
  junction       | "wires that touch"
  order          | "the order that they started in"
  arrowhead      | "an arrowhead"
}

// `to` has to be at least `least` to the right of `from`, or below it. Parts that move as one can
// be linked in either direction, so `least` may be negative.
pub data Link { from: Part, to: Part, least: Int, reason: Reason }

Link is Shown {
  fn text(self) -> Text { "{@least} from {@from} to {@to}, for {@reason.phrase}" }
}

// A gap between two bars. `is_facing` marks a clearance between bars that are side by side.
pub data Rule { gap: Gap, reason: Reason, is_facing: Bool = false }

pub fn Rule.link(self, bars: [Bar]) -> Link {
  Link { from: bars[@gap.from].part, to: bars[@gap.to].part, least: @gap.least, reason: @reason }
}

// Returns what has to hold on this axis, whatever size the centered containers are. A trunk moves
// as one, so it only gets one clearance from each neighbor, however many wires share it. Tight
// spots that are kept only ask for what they came in with.
pub fn of(layout: Layout, axis: Axis, keeps_tight_spots: Bool = false) -> List<Rule> {
  bars = layout.track(axis).bars
  shapes = layout.shapes(axis)
  trunks = Trunks(bars, shapes)
  var book = Book(layout, axis, keeps_tight_spots), between_trunks = Map<(Int, Int), Rule>()
  for (a, b) in trunks.joints { book.tie(a, b, :junction) }

  facing.each_pair(bars, shapes, layout.original.clearances, pair => {
    rule = book.clearance(pair) else return false
    match (trunks.heads[pair.low], trunks.heads[pair.high]) {
      (none, none) => book.rules.push(rule)
      (low, high) => {
        edit strongest =
          between_trunks.get_or_insert((low else pair.low, high else pair.high), rule)
        if (rule.gap.least, rule.is_facing) > (strongest.gap.least, strongest.is_facing) {
          strongest = rule
        }
      }
    }

    rule.gap.least == book.spacing(axis, pair.low, pair.high)?.clearance
  })

  book.rules + between_trunks.values()
}

// Turns rules into links. One that keeps an earlier order is put down to the clearance, if that
// calls for as much where the bars are now.
pub fn links(layout: Layout, axis: Axis, rules: [Rule]) -> List<Link> {
  (book, shapes) = (Book { layout, axis, rules: [] }, layout.shapes(axis))
  rules.map(rule => {
    is_plain = rule.reason == :order
      and book.clearance(Pair(shapes, rule.gap.from, rule.gap.to)) is some(plain)
      and plain.gap.least >= rule.gap.least
    link = rule.link(layout.track(axis).bars)
    if is_plain { Link { ..link, reason: :clearance } } else { link }
  })
}

// Returns the rules that don't hold yet, which are the tight spots. Each wire on a trunk has its
// own.
pub fn unmet(layout: Layout, axis: Axis) -> List<Rule> {
  track = layout.track(axis)
  book = Book(layout, axis)
  var found = book.rules.filter(rule => rule.gap.slack(track.positions) < 0)
  facing.each_pair(track.bars, layout.shapes(axis), layout.original.clearances, pair => {
    if book.clearance(pair) is some(rule) and pair.distance < rule.gap.least { found.push(rule) }
    true
  })

  found
}

// Keeps the containers that are aligned by their centers in line, at the sizes that they have now.
// A center isn't a bar, so this ties both of their walls.
pub fn for_centers(layout: Layout, axis: Axis) -> List<Rule> {
  diagram = layout.original
  var book = Book { layout, axis, rules: [] }
  for alignment in diagram.alignments.filter(alignment => alignment.line.axis == axis) {
    containers = centers.held_by(alignment, diagram)
    solid = alignment.boxes.first_where(box => not diagram.boxes[box].is_container())
    for box in containers {
      anchor = solid else containers[0]
      if box != anchor {
        book.tie(low_side(anchor), low_side(box), :alignment)
        book.tie(high_side(anchor), high_side(box), :alignment)
      }

      book.tie(low_side(box), high_side(box), :alignment)
    }
  }

  book.rules
}

// Keeps each segment that runs inside a container out of the padding of the two walls that are
// parallel to it, or no deeper in than it is now. A wire's own clearance from a wall covers padding
// that's no wider than that, so only wider padding gets rules.
pub fn for_wires_in_containers(layout: Layout, axis: Axis) -> List<Rule> {
  clearance = layout.original.clearances.box_to_wire
  var padded = List<(Int, Padding)>()
  for index, box in layout.original.boxes {
    padding = box.container?.padding else continue
    if max(padding.low(axis), padding.high(axis)) > clearance { padded.push((index, padding)) }
  }

  if padded.is_empty() { return [] }
  bars = layout.track(axis).bars
  shapes = layout.shapes(axis)
  segments = List.filled_by(bars.size, bar => bar).filter(bar => bars[bar].part is :segment(_, _))
  rects = padded.map(((box, _)) => shapes[low_side(box)].union(shapes[high_side(box)]))
    + segments.map(bar => shapes[bar])

  var book = Book { layout, axis, rules: [] }
  nearby.each_pair(rects, 0, (outer, inner) => {
    if not (outer < padded.size <= inner and rects[outer].is_entered_by(rects[inner])) { return }
    (box, padding) = padded[outer]
    segment = segments[inner - padded.size]
    (low, high) = (low_side(box), high_side(box))
    book.add(low, segment, min(padding.low(axis), book.distance(low, segment)), :padding)
    book.add(segment, high, min(padding.high(axis), book.distance(segment, high)), :padding)
  })

  book.rules.filter(rule => rule.gap.least > clearance)
}

// Asks for the room that arrowheads need along this axis, even of a segment that's too short now.
pub fn for_arrowheads(layout: Layout, axis: Axis) -> List<Rule> {
  var book = Book { layout, axis, rules: [] }
  for bar in layout.track(axis.other()).bars {
    :segment(index, segment) = bar.part else continue
    wire = layout.original.wires[index]
    var room = 0
    if segment == 0 and wire.start_arrowhead is some(length) { room += length }
    if segment == wire.points.size - 2 and wire.end_arrowhead is some(length) { room += length }
    if room == 0 { continue }

    (a, b) = bar.ends
    (low, high) = if book.distance(a, b) > 0 { (a, b) } else { (b, a) }
    book.add(low, high, room, :arrowhead)
  }

  take book.rules
}

// Collects the rules for one axis.
type Book { layout: read Layout, axis: Axis, rules: List<Rule>, keeps_tight_spots: Bool = false }

// Starts with the rules that don't depend on which bars are neighbors.
fn Book.new(layout: Layout, axis: Axis, keeps_tight_spots: Bool = false) -> Book {
  var book = Book { layout, axis, rules: [], keeps_tight_spots }
  for index, box in layout.original.boxes {
    book.add_size(index, box)
    book.add_padding(index)
  }

  for index, bar in layout.track(axis).bars {
    for box in bar.attached_to { book.add_attachment(index, box) }
  }

  for alignment in layout.original.alignments {
    if alignment.line.axis == axis { book.add_alignment(alignment) }
  }

  book
}

fn Book.distance(self, from: Int, to: Int) -> Int {
  positions = @layout.track(@axis).positions
  positions[to] - positions[from]
}

fn Book.add(edit self, from: Int, to: Int, least: Int, reason: Reason) {
  @rules.push(Rule { gap: Gap { from, to, least }, reason })
}

fn Book.first_distance(self, from: Int, to: Int) -> Int {
  came_in = @layout.track(@axis).came_in
  came_in[to] - came_in[from]
}

// Adds a rule that would make a tight spot if it didn't hold. One that's kept asks for no more than
// it came in with.
fn Book.add_room(edit self, from: Int, to: Int, least: Int, reason: Reason) {
  @add(
    from,
    to,
    if @keeps_tight_spots { min(least, @first_distance(from, to)) } else { least },
    reason,
  )
}

// Makes two bars move as one.
fn Book.tie(edit self, a: Int, b: Int, reason: Reason) {
  @add(a, b, @distance(a, b), reason)
  @add(b, a, @distance(b, a), reason)
}

fn Book.add_size(edit self, index: Int, box: Box) {
  low = low_side(index)
  high = high_side(index)
  container = box.container else return @tie(low, high, :size)
  @add_room(low, high, container.min_size(@axis), :size)

  // This keeps an empty container from collapsing to a speck.
  padding = container.padding.low(@axis) + container.padding.high(@axis)
  @add(low, high, min(padding, @first_distance(low, high)), :padding)
}

// Keeps a box out of the padding of each container around it. An inner container does that for the
// boxes that it holds, unless it came in within the padding itself.
fn Book.add_padding(edit self, box: Int) {
  var inner = box
  while @layout.parents[inner] is some(outer) {
    container = @layout.original.boxes[outer].container else panic("a parent is a container")
    low = container.padding.low(@axis)
    if inner == box or @first_distance(low_side(outer), low_side(inner)) < low {
      @add_room(low_side(outer), low_side(box), low, :padding)
    }

    high = container.padding.high(@axis)
    if inner == box or @first_distance(high_side(inner), high_side(outer)) < high {
      @add_room(high_side(box), high_side(outer), high, :padding)
    }

    inner = outer
  }
}

// An end that slides needs no rule here. It's kept on its side by its clearance from the two walls.
fn Book.add_attachment(edit self, bar: Int, box: Int) {
  if @layout.track(@axis).bars[bar].part is :end(_, _) {
    side = if @distance(low_side(box), bar) == 0 { low_side(box) } else { high_side(box) }
    @tie(side, bar, :attachment)
  } else if @is_pinned(bar, box) {
    @tie(low_side(box), bar, :attachment)
  }
}

// Whether a bar is part of a wire that ends on this box, and can't move unless the box does.
fn Book.is_pinned(self, index: Int, box: Int) -> Bool {
  bar = @layout.track(@axis).bars[index]
  diagram = @layout.original
  slides = bar.part is :segment(wire, _) and diagram.wires[wire].ends_slide
  bar.attached_to.has(box) and not slides and not diagram.boxes[box].is_container()
}

// `for_centers` has the rules for a container that's aligned by its center.
fn Book.add_alignment(edit self, alignment: Alignment) {
  is_central = alignment.line is :center | :middle
  boxes =
    alignment.boxes.filter(box => not (is_central and @layout.original.boxes[box].is_container()))
  first = boxes.first() else return
  for box in boxes[1..] {
    if is_central or alignment.line is :left | :top {
      @tie(low_side(first), low_side(box), :alignment)
    }

    if is_central or alignment.line is :right | :bottom {
      @tie(high_side(first), high_side(box), :alignment)
    }
  }
}

fn Book.spacing(self, axis: Axis, low: Int, high: Int) -> facing.Spacing? {
  bars = @layout.track(axis).bars
  facing.spacing_between(@layout.original.clearances, bars[low], bars[high])
}

// Returns none if the two don't have to be kept apart.
fn Book.clearance(self, pair: Pair) -> Rule? {
  if pair.distance == 0 { return none }
  spacing = try @spacing(@axis, pair.low, pair.high)
  if -pair.overlap > spacing.reach { return none }

  is_facing = @is_facing(pair)
  least = try @least_distance(pair, spacing.clearance, is_facing)
  Rule { gap: Gap { from: pair.low, to: pair.high, least }, reason: :clearance, is_facing }
}

fn Book.is_facing(self, pair: Pair) -> Bool { pair.overlap >= 0 and not @is_let_off(pair) }

// A gap that came in within its clearance, and was allowed to, may be that small again however it
// has been widened since. Bars that don't face each other are never pushed apart, so they can't
// make a drawing grow.
fn Book.least_distance(self, pair: Pair, clearance: Int, is_facing: Bool) -> Int? {
  was = @first_distance(pair.low, pair.high)
  if 0 < was < clearance and @may_close_again(pair, is_facing) { return was }
  if is_facing or pair.distance >= clearance { return clearance }

  // These came in with no gap between them, and aren't yet clear of each other.
  if was <= 0 { none } else { pair.distance }
}

fn Book.may_close_again(self, pair: Pair, is_facing: Bool) -> Bool {
  (low, high) = (pair.low, pair.high)
  first = Pair.of(low, @layout.first_shape(@axis, low), high, @layout.first_shape(@axis, high))
  is_allowed = if @is_facing(first) { @keeps_tight_spots } else { not is_facing }

  // Closing up brings the bars at their ends corner to corner, so those can't have come any closer.
  (a, b) = (@layout.track(@axis).bars[low].ends, @layout.track(@axis).bars[high].ends)
  is_allowed and [(a.0, b.0), (a.0, b.1), (a.1, b.0), (a.1, b.1)].all(((one, other)) => {
    @keeps_corner(one, other) and @keeps_corner(other, one)
  })
}

// Whether two bars of the other axis have the room that a corner needs, or as much as they came in
// with.
fn Book.keeps_corner(self, low: Int, high: Int) -> Bool {
  across = @layout.track(@axis.other())
  spacing = @spacing(@axis.other(), low, high) else return true
  was = across.came_in[high] - across.came_in[low]
  was <= 0
    or spacing.reach == 0
    or across.positions[high] - across.positions[low] >= min(was, spacing.clearance)
}

// Whether two bars that are side by side may be closer than their clearance in a valid drawing.
fn Book.is_let_off(self, pair: Pair) -> Bool {
  low = @layout.track(@axis).bars[pair.low]
  high = @layout.track(@axis).bars[pair.high]

  // The caller chose where these two leave their box, and nothing can move them apart.
  if low.attached_to.any(box => @is_pinned(pair.low, box) and @is_pinned(pair.high, box)) {
    return true
  }

  pair.overlap == 0 and (is_jog(low, high) or ends_on(low, high) or ends_on(high, low))
}

fn is_jog(a: Bar, b: Bar) -> Bool {
  a.part is :segment(wire, first)
    and b.part is :segment(other, second)
    and wire == other
    and (first - second).abs() == 2
}

fn ends_on(wire: Bar, side: Bar) -> Bool {
  side.part is :side(box, _) and wire.attached_to.has(box)
}
