# squeeze
After many edits, a diagram of boxes and right-angled wires sprawls, and no longer fits its page. This package squeezes out the empty space, without changing what is beside, inside or connected to what. It can also open room for a new box.

To use it in a Stet program, run `stet add DIR local/squeeze`, where DIR is this folder.

## Compacting a diagram and fitting it to a page
This program makes a diagram that's 580 wide, compacts it, and then fits it to two pages.
```stet
import local/squeeze { Box, Clearances, Diagram, Point, Rect, Wire }

fn main() {
  diagram = Diagram {
    // Rect takes x, y, width and height.
    boxes: [Box.solid(Rect(0, 0, 80, 40)), Box.solid(Rect(500, 0, 80, 40))],
    wires: [Wire { from: 0, to: 1, points: [Point(80, 20), Point(500, 20)] }],
    clearances: Clearances { box_to_box: 20, box_to_wire: 10, wire_to_wire: 5 },
  }

  compacted = squeeze.compact(diagram)
  Console.print("box 1 is now at x = {compacted.diagram.boxes[1].rect.left}")
  for link in compacted.width_chain { Console.print("{link}") }

  for page in [Rect(0, 0, 400, 300), Rect(0, 0, 150, 300)] {
    fitted = squeeze.fit(diagram, page)
    if fitted.fits {
      Console.print("it fits, with box 1 at x = {fitted.diagram.boxes[1].rect.left}")
    } else {
      Console.print("it's {fitted.width_over} too wide and {fitted.height_over} too tall")
    }
  }
}
```
```text
box 1 is now at x = 100
80 from the left of box 0 to the right of box 0, for a box's size
20 from the right of box 0 to the left of box 1, for clearance
80 from the left of box 1 to the right of box 1, for a box's size
it fits, with box 1 at x = 320
it's 30 too wide and 0 too tall
```
**`compact`** slides everything toward the top left corner, taking the axes in turn until nothing moves. On each axis it makes the drawing as small as it can be, then the containers, and then the total length of the wires. It also returns a *chain* for each axis, which lists the parts that stop the drawing from shrinking further.

**`fit`** squeezes the drawing no more than it takes to fit the page, and then moves it there. Being too large isn't a failure. You then get the compacted drawing, how far it's over, and a chain for each axis that's over.

Both take options as a last argument. The width goes first, unless you pass `Options { axes: :height_first }`, which often gives a different shape. With `:width_only` or `:height_only`, the other axis isn't squeezed and needn't fit, as on a page that scrolls.

A gap that's too small is a *tight spot*, and a diagram with none is *valid*. Both calls first widen any tight spots, on both axes, so a diagram that isn't valid may grow. `Options { keep_tight_spots: true }` lets them stay as tight as they came in.

There are three more calls:
- `tight_spots(diagram)` lists the tight spots.
- `spread(diagram)` widens them. Use it after you raise a clearance.
- `open_room(diagram, at, width, height)` clears a space at an empty point, and returns the diagram with a new last box there. It leaves other tight spots as they are.

demo/main.stet is a fuller example. Build it with `stet build demo/main.stet -o tmp/demo`, and `tmp/demo --svg` draws the diagram before and after.

## Describing a diagram
- **Coordinates** are whole numbers within a billion of 0, and y grows downward. Scale fractions up first. Clearances, padding and arrowheads are at least 1. Building a value outside those ranges panics.
- **Boxes** keep their sizes, and may not touch or overlap.
- **Containers** are boxes that are resized to fit what lies inside them. `Box.padded(rect, 12)` makes one. To leave room for a title, a `Container` has a padding for each side and a least size.
- **Wires** run from one box's outline to another's, or back to the same one. They may cross each other and containers' walls, and may share a path. They may not enter a solid box, run along an outline or end on a corner. An end keeps its spot on a solid box unless the wire has `ends_slide: true`, and always slides along a container's wall.
- **Arrowheads** are lengths, as in `Wire { ..wire, end_arrowhead: 35 }` or `start_arrowhead`. The segment at that end of the wire needs to be that long, and `compact` lengthens it if there's room.
- **Alignments** name boxes whose left, center, right, top, middle or bottom line up already. A container that's aligned by its center or its middle is *centered*, and is resized evenly about that line.

Boxes and wires are known by their positions in the lists, which don't change. A wire comes back with just its ends and bends, and has as many bends as before.

Every call fails with `Malformed` if the diagram breaks one of those rules, and names the box, wire or alignment. A call that has to push parts apart can also fail with `NoRoom`. Its `conflict` case lists the links that can't all hold, as when a third wire runs between two that are fixed too close together. Its `out_of_range` case means that the room can only be made past the largest coordinate.

NOTES.md has the finer rules, such as which parts face each other.

## What's proved
Whenever `compact`, `fit`, `spread` or `open_room` returns a diagram:
- No box or wire is lost or renumbered, and solid boxes keep their sizes.
- Every wire segment is horizontal or vertical, and each wire names the same two boxes.
- The alignments, the clearances, the containers' settings, `ends_slide` and the arrowheads are listed as they were.
- `open_room`'s new box is solid, and is the size that was asked for.

For any diagram that isn't refused as `Malformed`:
- If it's valid, `compact`, `fit` and `spread` never fail with `NoRoom`. Nor do `compact` and `fit` when they keep tight spots.
- If it's valid, `spread` changes nothing, and nor does `fit` if it's on the page already. They only drop points that aren't bends, which leaves the same line.
- When `fit` says that it fits, every box and wire is on the page, on each axis that has to fit, and nothing is over.
- `fit` only says that it doesn't fit if `compact` leaves it too large in each order that's tried. It then says exactly how far the drawing that it returns is over, and an axis that isn't over has no chain.
- `open_room` only fails with `occupied` if the point is on a wire, a wall or a solid box, and it never opens room at such a point.

It's also proved that when the solver finds a chain, nothing smaller meets the least distances that it was given. No proof rules out a panic, or says how small compacting makes a drawing.

## What's checked on every call
The solver's answers aren't proved right, so each is compared with the diagram that came in, and the call panics if one of these is false. It's proved that no answer skips these checks, and that they miss no pair of parts.
- Each wire takes the same turns, and ends on the same sides of its boxes, at the same spots unless it slides.
- Wires and walls that crossed or touched still do, in the same way, and no others do.
- Parts that faced each other keep their order and their clearance, and parts that come face to face have theirs. A gap that's allowed to be less than its clearance gets no tighter.
- Each box is in the same containers, which have their padding and least sizes. Alignments hold, and a centered container's size has changed by an even number.
- No wire that runs along the inside of a container's wall has got into its padding, or deeper into it.
- Each arrowhead has the room that it needs, or at least as much as it had.
- `spread` leaves no tight spot, and nor do `compact` and `fit` unless they keep them. A tight spot that's kept, or that `open_room` leaves, is only checked to get no worse.
- `tight_spots` is empty just when the diagram is valid.
- If the drawing was valid or its tight spots are kept, `compact` stays within its bounds, and `fit` makes it no wider or taller.
- A chain's links join up and reach from edge to edge, with no slack that a link doesn't account for.
- `open_room`'s new box is empty, has its clearances, and is in the containers that the point was in.

The solver also checks that its answer is well formed, and that a drawing which was spread first grows no further unless a segment is too short.

## What's only tested
The checks above and the meaning of "valid" are in core/promises.stet and core/places.stet. They use none of the solver's logic, and are tested on wrong answers and against a slow model.

These are tested on thousands of random diagrams, against slow models that try every pair of parts or every placement. They go by the rules in NOTES.md and the limits below.
- No call panics.
- A diagram is refused as `Malformed` just when it is, and the complaint is true.
- A `conflict` is reported just when sliding along one axis and growing centered containers can't make room. `out_of_range` isn't reported where another way of growing them stays in range.
- The links of a chain or a conflict are real, and ask for no more than your diagram calls for. But an `alignment` link may take a centered container at its new size, or hold what resizing evenly adds. No link is put down to `order` if something else calls for as much.
- `tight_spots` lists the right spots, and arrowheads make no difference to them.
- `spread` and `open_room` move parts as little as they can, and the room is as near its point as it can be.
- On the way to the answer, no part slides past another's corner with less than the clearance to spare.
- On one axis, no part can be nudged to make the containers or the wires any smaller.
- No centered container could be 2 narrower, and none could have grown less, even together. A chain only takes one at its size where what it holds isn't tight.
- `fit` moves each part by the least share that fits, takes the orders as it should, and moves the drawing onto the page by as little as possible. It leaves an axis that needn't fit as the spreading left it.
- Compacting one axis only leaves a segment too short if it couldn't be 1 longer, with the other arrowheads' room as it is. Compacting the other axis first doesn't lose that room, where only one axis has short segments and they can all be lengthened.
- When one axis is compacted and arrowheads are why the drawing isn't smaller, its chain names one. That's tested where no other container would have to be wider for a centered one to be narrower.

## Limits
**The answer is the best for one axis at a time,** and not always the smallest area. Another arrangement may be smaller than a chain says, or have room despite a `conflict`, if it moves parts on both axes at once, slides one past another's corner or gives centered containers other widths.

**An arrowhead's segment may stay too short,** with no failure.
- A valid drawing never grows, and nor does one whose tight spots are kept. So give wires their arrowheads before you first compact, while there's room to spare.
- Alignments and wires' fixed ends may hold it short.
- Where arrowheads compete for room, not every arrangement is tried. One that moves parts on both axes at once, or resizes several centered containers together, might have more.

**A centered container's width changes by an even number,** and so does the height of one that's aligned by its middle.
- It may end up 1 wider than it needs. Where alignments tie containers together, their widths may change in larger steps, so the extra can be 2 or more. A chain puts the extra down to an alignment, so a padding of 10 may show as 11 or 12 for an alignment.
- `fit` may stop short of the page's edge on that axis, usually by 0 or 1. In 87,000 random fits it was never more than 3 short, with no part more than 4 from its share of the way. That isn't a bound, and at worst the parts go all the way to where compacting that axis would put them.
- Compacting doesn't widen one container so that a centered one can be narrower.

**Centered containers' widths may depend on each other,** as when wires or alignments tie together what two of them hold.
- `compact` doesn't look for the best widths for several at once. No one of them could be narrower with the others at their sizes, but the drawing might be smaller if two changed together. Here, and where one would have to widen, the chain may only say `alignment` even if an arrowhead plays a part.
- If several have to grow together for an arrowhead and no widths are found for them, the segment stays short.
- Where either of two could grow to make room, one is chosen, though the other might move parts less. The search for growth that they can give back has a limit, which no random drawing has reached.
- If that choice runs into trouble, another is tried, but not every mix of widths is. So on rare occasions there's a `conflict` although some mix would fit. Containers that keep making each other grow are a `conflict` too, unless the least widths that they need are found.

## Speed
test/large.stet times diagrams of many shapes. These times are for one with 1.4 wires to each box.

| Call | 1,000 boxes | 10,000 boxes |
|-|-|-|
| `compact` | 0.2 s | 5 s |
| `fit` | 0.2 s | 4 s |
| `fit`, when it falls back on compacting in both orders | 0.6 s | 15 s |

A crowded or a tangled diagram takes about twice as long, and with 170 containers that are centered on each other, the larger one takes 25 to 30 s. Arrowheads add little if there's room for them and no container is centered. Checking the answer takes about a tenth of the time or less. It's a larger share of a diagram that's quick to compact, and takes up to 0.25 s for 10,000 boxes with no wires.

These shapes are slow, since their time grows with the square of their size:

| Shape | Time |
|-|-|
| Wires that all share one trunk | 0.5 s for 1,000 wires, and 40 s for 10,000 |
| Wires that all run side by side in one channel | 0.6 s for 1,000 wires, and 10 s for 4,000 |
| Long wires that cross a lot | 110 s for 10,000 boxes |
| A drawing that's compact already, with arrowheads that are too long on most wires | 1 s for 1,000 boxes, and 140 s for 10,000 |
| The same, with centered containers | 4 s for 1,000 boxes, and 45 s for 2,500 |
| Containers that are centered on each other and have to grow for arrowheads | 0.7 s for 1,000 boxes, and 3 minutes for 10,000 |
| 3,333 containers, with a box from each all on one center line | 37 s for those 10,000 boxes |

Centered containers that are tied together by their sides too are now and then resized by the smallest steps, so the time grows with their widths. With widths in the millions, that made 2 of about 150,000 random drawings of that kind too slow to wait for.

Every pair of parts within the largest clearance of each other is looked at. So a clearance that spans most of the drawing takes quadratic memory, and at least quadratic time.
