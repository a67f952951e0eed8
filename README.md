# squeeze
Compacts a finished diagram of boxes and right-angled wires, or opens room within it, without changing what is beside, inside or connected to what.

Add it with `stet add DIR local/squeeze`, where DIR is this folder.

```stet
import local/squeeze { Box, Clearances, Diagram, Point, Rect, Wire }

fn main() {
  diagram = Diagram {
    // Rect takes x, y, width and height.
    boxes: [Box.solid(Rect(0, 0, 80, 40)), Box.solid(Rect(500, 0, 80, 40))],
    wires: [Wire { from: 0, to: 1, points: [Point(80, 20), Point(500, 20)] }],
    clearances: Clearances { box_to_box: 20, box_to_wire: 10, wire_to_wire: 5 },
  }

  compacted = squeeze.compact(diagram)
  Console.print("box 1 is now at x = {compacted.diagram.boxes[1].rect.left}")
  for link in compacted.width_chain { Console.print("{link}") }
}
```
```text
box 1 is now at x = 100
80 from the left of box 0 to the right of box 0, for a box's size
20 from the right of box 0 to the left of box 1, for clearance
80 from the left of box 1 to the right of box 1, for a box's size
```
demo/main.stet is a fuller example, with a container and an alignment. Build it with `stet build demo/main.stet -o tmp/demo`, and `tmp/demo --svg` draws the diagram before and after.

| Call | What it does |
|-|-|
| `compact(diagram, options)` | Slides everything toward the top left corner. It returns the new diagram, and for each axis the chain of touching parts that prevents further shrinking. |
| `fit(diagram, page, options)` | Squeezes the drawing no more than it takes to fit a page, and moves it there. It returns the new diagram, whether it fits, and for each axis how far it's over and why. |
| `spread(diagram)` | Widens every gap that's less than its clearance. Use it after you raise a clearance. |
| `open_room(diagram, at, width, height)` | Clears a space at an empty point, and returns the diagram with a new last box there. |
| `tight_spots(diagram)` | Lists the gaps that are too small. A *valid* diagram has none. |

`compact` takes the axes in turn until nothing moves. On each, it makes the drawing as small as it can be, then the containers, and then the total length of the wires. That's the best for one axis at a time, and not always the smallest area. Try `Options { axes: :height_first }` for a different shape, or `:width_only` or `:height_only`. A diagram with tight spots is spread first, on both axes, and so it may grow. `Options { keep_tight_spots: true }` lets them stay as tight as they came in.

## Fitting a page
With the diagram above, which is 580 wide:
```stet
for page in [Rect(0, 0, 400, 300), Rect(0, 0, 150, 300)] {
  fitted = squeeze.fit(diagram, page)
  if fitted.fits {
    Console.print("it fits, with box 1 at x = {fitted.diagram.boxes[1].rect.left}")
  } else {
    Console.print("it's {fitted.width_over} too wide and {fitted.height_over} too tall")
  }
}
```
```text
it fits, with box 1 at x = 320
it's 30 too wide and 0 too tall
```
`fit` takes the same options as `compact`, and fails in the same ways.
1. Tight spots are spread first, unless they're kept.
2. Each axis is taken once, in the options' order. On one that's too large, every part moves the same share of the way to where compacting that axis would put it, so that the drawing is exactly as wide or as tall as the page. Rounding may put a part up to 1 from its share, measured from the drawing's left or top edge.
3. If that doesn't fit, it's tried afresh in the other order.
4. If that doesn't either, you get what `compact` gives, in whichever order suits the page better. That's the one for which the larger of width ÷ page's width and height ÷ page's height is less, or else the options' order.
5. A drawing that's small enough is moved whole onto the page, by as little as possible.

Being too large isn't a failure. The drawing stays where compacting left it, and each axis that's over has compacting's chain, in `width_chain` or `height_chain`. With `:width_only` or `:height_only`, the other axis needn't fit, as on a page that scrolls.

## Arrowheads
Give a wire a `start_arrowhead`, an `end_arrowhead` or both. Each is a length. With the diagram above:
```stet
arrow = Wire { from: 0, to: 1, points: [Point(80, 20), Point(500, 20)], end_arrowhead: 35 }
pointed = squeeze.compact(Diagram { ..diagram, wires: [arrow] })
Console.print("box 1 is now at x = {pointed.diagram.boxes[1].rect.left}")
for link in pointed.width_chain {
  if link.reason == :arrowhead { Console.print("{link}") }
}
```
```text
box 1 is now at x = 115
35 from the start of wire 0 to the end of wire 0, for an arrowhead
```
An arrowhead needs the segment at its end of the wire to be at least its length. On a wire with no bends, the two lengths add up. It has no width, so walls and other wires may cross that segment. No call takes away room that an arrowhead had and needs.

A segment that's too short isn't a tight spot, and `spread` and `open_room` needn't lengthen it. `compact` lengthens it on the axes that it compacts, and `fit` goes its share of the way there. But it may stay short, with no failure:
- **A valid drawing never grows,** and nor does one whose tight spots are kept. So the segment only gets as much as fits in the drawing's bounds. Give wires their arrowheads before you first compact, while there's room to spare. A drawing that has to be spread may grow for its arrowheads.
- Alignments and wires' fixed ends may hold it short.
- Where arrowheads compete for room, those that can have all of theirs come first. Not every arrangement is tried, so one that moves parts on both axes at once, or resizes several centered containers together, might have more room.

## Describing a diagram
- **Coordinates** are whole numbers within a billion of 0, and y grows downward. Scale fractions up first. Clearances, padding and arrowheads are at least 1. The types hold these ranges, so building a value outside them panics.
- **Boxes** keep their sizes, and may not touch or overlap.
- **Containers** are boxes that are resized to fit what lies inside them. `Box.padded(rect, 12)` makes one, and `Container` has padding for each side and a least size, to leave room for a title. A wire may cross the padding at a right angle, but one that runs along a wall is never moved into it. One that's there already isn't a tight spot, and goes no deeper.
- **Wires** run from one box's outline to another's, or back to the same one. They may cross each other and containers' walls, and may share a path. They may not enter a solid box, run along an outline or end on a corner. An end keeps its spot on a solid box unless the wire has `ends_slide: true`, and always slides along a container's wall.
- **Alignments** name boxes whose left, center, right, top, middle or bottom line up already. A container that's aligned by its center or its middle is resized evenly about it, as the next section says.

Boxes and wires are known by their positions in the lists, which don't change. A wire comes back with just its ends and bends, and has as many bends as before.

Every call fails with `Malformed` if the diagram breaks one of those rules, and names the box, wire or alignment. One that has to push parts apart can also fail with `NoRoom`. Its `conflict` case lists the links that can't all hold, as when a third wire runs between two that are fixed too close together. `out_of_range` means that the room can only be made past the largest coordinate.

## Centered containers
All of this goes for middles and heights too. A centered container's width changes by an even number, so it may end up 1 wider than it needs.
- `compact` narrows it until it couldn't be 2 narrower without making the drawing or another container wider. It grows one to lengthen a segment for an arrowhead, and by no more than that takes.
- Where an arrowhead sets its width, a chain that crosses it has an `arrowhead` link. The extra 1 is then in an `alignment` link, so a padding of 10 may show as 11 for an alignment.
- `spread`, `open_room` and the spreading before `compact` grow it when it needs room, and any centered ones around it. Parts only move right and down, so what's aligned with it moves right too. If growing can't help, as when its left is aligned with the same box as its center, that's a `conflict`.
- `fit` narrows it evenly too, and keeps alignments exact. So on that axis the drawing may stop short of the page's edge, and parts may be further from their shares. It's usually 0 or 1 short. In 87,000 random fits it was never more than 3 short, with no part more than 4 from its share. That isn't a bound, since alignments that tie containers' widths together can make them change in larger steps. At worst, the parts go all the way to where compacting that axis would put them.
- Containers that are aligned with each other both by their centers and by a side are resized as one.

Some limits remain where the widths of centered containers depend on each other, as when wires or alignments tie together what two of them hold:
- `compact` doesn't look for the best widths for several at once. No one of them could be narrower with the others at their sizes, but the drawing might be smaller if two changed together, or if one grew. The chain may then only say `alignment`, even if an arrowhead plays a part.
- Where several have to grow together for an arrowhead, they give back any growth that it doesn't need. If no widths are found for them, the segment stays short.
- Where either of two could grow to make room, one is chosen. They then give back any growth that they can do without, even together, but another choice might move parts less. The search for that growth has a limit, which no random drawing has reached.
- If that choice runs into trouble, it's taken back and another is tried, but not every mix of widths is. So on rare occasions there's a `conflict` although some mix would fit. Containers that keep making each other grow are a `conflict` too, unless the least widths that they need are found.

## Speed
A diagram of 1,000 boxes and 1,400 wires takes about 0.2 s to compact, and one ten times as large about 5 s. test/large.stet measures that, and also a crowded one and a tangled one, which take about twice as long. With 170 containers that are centered on each other, the larger one takes 25 to 30 s. Checking the answer is about a tenth of those times, or less. It's a larger share of a diagram that's quick to compact: up to 0.25 s for 10,000 boxes with no wires.

Fitting that diagram of 1,000 boxes to a page takes about 0.2 s, and the larger one about 4 s. If it has to fall back on compacting in both orders, as it does when the page is too small, that's about 0.6 s and 15 s.

Arrowheads add little to those times if there's room for them, and no container is centered.

Some shapes take longer, since their time grows with the square of their size:
- Wires that all share one trunk take about 0.5 s for 1,000, and 40 s for 10,000.
- Wires that all run side by side in one channel take about 0.6 s for 1,000, and 10 s for 4,000.
- A drawing that's compact already, with arrowheads that are too long for it on most wires, takes about 1 s for 1,000 boxes and 140 s for 10,000. With centered containers too, it's 4 s for 1,000 and 45 s for 2,500.
- Containers that are centered on each other and have to grow for arrowheads take about 0.7 s for 1,000 boxes, and 3 minutes for 10,000.
- Long wires that cross a lot take about 110 s for 10,000 boxes.
- 3,333 containers, with a box from each all on one center line, take about 37 s. That's 10,000 boxes.

Centered containers that are tied together by their sides too are now and then resized by the smallest steps, so the time grows with their widths. With widths in the millions, that made 2 of about 150,000 random drawings of that kind too slow to wait for.

Every pair of parts within the largest clearance of each other is looked at. So a clearance that spans most of the drawing takes quadratic memory, and at least quadratic time.

## What's proved, checked and tested
**Proved,** for each call of `compact`, `fit`, `spread` or `open_room` that returns a diagram:
- No box or wire is lost or renumbered, and solid boxes keep their sizes.
- Every wire segment is horizontal or vertical, and each wire names the same two boxes.
- The lists of alignments, the clearances, the containers' settings, `ends_slide` and the arrowheads come back as they were.
- `open_room`'s new box is solid, and is the size that was asked for.

**Also proved,** of a diagram that's accepted as well formed:
- If it's valid, `compact`, `fit` and `spread` never fail with `NoRoom`, and `spread` changes nothing but to drop points that aren't bends. Dropping those leaves the same line.
- `compact` and `fit` never fail with `NoRoom` when they keep tight spots.
- When `fit` says that it fits, every box and wire is on the page, on each axis that has to fit, and nothing is over.
- `fit` only says that a drawing doesn't fit if `compact` leaves it too large in each order that's tried. It then says exactly how far the drawing that it returns is over, and an axis that isn't over has no chain.
- A valid drawing that's on the page already fits, and comes back as it was, but for points that aren't bends.
- `open_room` fails with `occupied` only if the point is on a wire, a wall or a solid box, and it never opens room at such a point.

None of those proofs rules out a panic, or says how small compacting makes a drawing.

**Checked on every call,** with a panic if it's false. The solver isn't proved, so each answer is compared with the diagram that came in. It's proved that no answer is returned without these checks, and that those on pairs of parts miss no pair.
- Each wire takes the same turns, and ends on the same sides of its boxes, at the same spots unless it slides.
- Wires and walls that crossed or touched still do, in the same way, and no others do.
- Parts that faced each other keep their order and their clearance, and parts that come face to face have theirs. NOTES.md lists some gaps that may be less than their clearance, such as one from corner to corner. Those get no tighter.
- Each box is in the same containers, which have their padding and least sizes, and alignments hold. A centered container's width has changed by an even number.
- No wire that runs along the inside of a container's wall has got into its padding, or deeper into it.
- Each arrowhead has the room that it needs, or at least as much as it had.
- `spread` leaves no tight spot, and nor do `compact` and `fit` unless they keep them. `tight_spots` is empty just when the diagram is valid.
- Compacting stays within the drawing's bounds, if it was valid or its tight spots are kept. Fitting such a drawing makes it no wider or taller.
- A chain's links join up and reach from edge to edge, with no slack. The exception is an arrowhead's segment that centering has made longer, where the next link is for the difference.
- `open_room`'s new box is empty, has its clearances, and is in the containers that the point was in.

`open_room` and `keep_tight_spots` leave tight spots in place. A clearance, a padding or a least size that fell short already is then only checked to get no worse.

core/promises.stet and core/places.stet define those checks, and "valid". They use none of the solver's logic, and are themselves only tested, on wrong answers and against a slow model.

The solver also checks that its answer is well formed, and that compacting a drawing which was spread first grows it no further unless a segment is too short.

When the solver finds a chain, it's proved that nothing smaller meets the least distances that it was given. That your diagram really calls for those distances is only tested.

**Only tested,** on thousands of random diagrams, against slow models that try every pair of parts or every placement:
- A diagram is refused as `Malformed` just when it is, and the complaint is true.
- A `conflict` is reported just when sliding along one axis and growing centered containers can't make room, and its links are real. No link of a chain or a conflict is put down to `order` if something else calls for as much.
- A chain's links are real, and none asks for more than the diagram that you gave calls for. But an `alignment` link may take a centered container at its new size, or hold what resizing evenly adds.
- `tight_spots` lists the right spots, `open_room` puts the room as near its point as it can, and it and `spread` move parts as little as they can.
- On the way to the answer, no part slides past another's corner with less than the clearance to spare.
- On one axis, no part can be nudged to make the containers or the wires any smaller.
- No centered containers could have grown less, even together, and `out_of_range` isn't reported where another way of growing them stays in range.
- No centered container could be 2 narrower, and a chain only takes one at its size where what it holds isn't tight.
- `fit` moves each part by the least share that fits, takes the orders as it should, moves the drawing onto the page by as little as possible, and leaves an axis that needn't fit as the spreading left it.
- Compacting one axis leaves a segment too short only if it couldn't be 1 longer, with the other arrowheads' room as it is. Compacting the other axis first doesn't lose that room, where only one axis has short segments and they can all be lengthened.
- Arrowheads make no difference to the tight spots.
- When one axis is compacted and arrowheads are why the drawing isn't smaller, its chain names one. With centered containers, that's tested where no other container would have to be wider for them to be narrower.
- No call panics.

Those all go by the package's own rules, which are in NOTES.md, and by the limits on centered containers above. So another arrangement may be smaller than a chain says, or have room despite a `conflict`, if it moves parts on both axes at once, slides one past another's corner or gives centered containers other widths.
