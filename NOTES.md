# Notes

## Rules that must always hold
1. My wires stay attached to the same sides of the same boxes, and stay right-angled.
2. No crossing is added or removed.
3. Parts that face each other keep their order and their clearance.
4. What was inside a container stays inside it, and nothing else gets in.
5. My boxes keep their sizes unless they're containers, and my alignments hold exactly.
6. Neither compacting nor fitting makes a valid drawing wider or taller, even for an arrowhead. Fitting keeps every other rule that compacting keeps too, judged against the drawing that I gave it.
7. The chain that I'm given really is what stops the drawing from shrinking further. Every link of a chain or a conflict is real: it gives a true reason, and asks for no more than the drawing that I gave calls for.
8. No call moves a wire that runs along a container's wall into its padding, or deeper into it.
9. When I'm told that it fits, the whole drawing is on my page, on each axis that has to fit. It always fits if compacting, in an order that's tried, would make it small enough.
10. Fitting a valid drawing that's on my page already moves nothing.
11. No call takes away room that an arrowhead had and needs.
12. No centered container grows just because there's room for it to.
13. I'm only told that a drawing would pass the largest coordinate when it needs that much room.

## Other rules that a user would notice
### Which parts face each other
- Two parallel sides or segments face each other if they overlap when seen along an axis, even if only their ends are level, and whatever lies between them.
- A wire's end faces parts too, but only those behind it, on the side away from its wire. It keeps a wire's clearances from them, even through a wall or a box, since it would otherwise look attached to them. So with `wire_to_wire` at 10, a wire that ends on the inside of a container's wall and another that passes 4 outside that wall are a tight spot.
- "Beside" promises order, and not that parts go on facing each other. If A faces B from the left in the drawing that comes in, then A ends up at least a clearance to the left of B. So a chain may hold parts that don't touch, and compacting a result again may shrink it further.

### How close a gap may be
- A tight spot is two parts that face each other with less than their clearance between them, a box in a container's padding, or a container below its least size.
- Four gaps may be less than their clearance in a valid drawing, and are never made tighter: parts that are corner to corner, the two halves of a jog in a wire, two wires where they're fixed to the same box, and a wire's end and a corner or the far side of its own box.
- Parts are never slid past each other with less than the clearance to spare. So those that come face to face always have their whole clearance, even when tight spots are kept. But parts that came in face to face and too close may slide out of each other's view and back, until they're a whole clearance out of it.
- A gap that was allowed to come in too small may end up as small as it came in, however it was widened on the way. That goes for a kept tight spot, and for a wire's depth in the padding too. But two parts get their whole clearance if that would leave their corners closer on the other axis than they came in, or if one has gone round the other's corner.
- Wires that touch or share a path aren't pulled apart, since that would add or remove a crossing.
- Padding holds back each segment that runs inside a container, wholly or partly and at any depth, from the two walls that are parallel to it. A wire may cross the padding at a right angle, and one that's in it already isn't a tight spot. A segment that only ends on the outside of a wall isn't inside.
- An empty container shrinks to its padding or its least size, whichever is larger, unless wires need more room. It doesn't grow to fit its padding, so one that came in smaller than that may end up as small.

### Where parts go
- In compacting, a part that could be in several equally good places goes to the leftmost or topmost.
- Making room, which is what `spread` and `open_room` do, only moves parts to the right and down. It's done across and then down, and a tight spot that's stuck on its own axis is a `conflict`. That's so even where moving one box down by 1 would leave a valid drawing.

### Fitting
- `fit` takes each axis once, in the options' order. On one that's too large, every part moves the same share of the way to where compacting that axis would put it, so that the drawing is exactly as wide or as tall as the page. Rounding may put a part up to 1 from its share, measured from the drawing's left or top edge. If that doesn't fit, it's tried afresh in the other order.
- If neither order fits, `fit` takes what `compact` gives in the order that suits the page better, though that may be much smaller than the page. That's the order for which the larger of width ÷ page's width and height ÷ page's height is less. So on a page with no width it's the narrower drawing, and on one with no height it's the shorter. A tie, or a page with neither, goes to the options' order.
- A drawing that's small enough is moved onto the page whole, by as little as possible. One that stops short of the page's edge for a centered container keeps its left or top edge, unless it has to move to be on the page. One that's too large on either axis isn't moved toward the page at all.
- With options for one axis, `fit` ignores where the page is on the other, and how large.

### Arrowheads
- An arrowhead's segment reaches to the wire's first real bend, whatever other points were given on the way. On a wire with no bends, the two lengths add up. An arrowhead has no width, so walls and other wires may cross its segment.
- A segment that's too short isn't a tight spot, and `spread` and `open_room` needn't lengthen it. `compact` lengthens it on the axes that it compacts, and `fit` goes its share of the way there. A drawing that had to be spread may grow for that, up to the largest coordinate, and any other stays within its bounds.
- Where there isn't room for every arrowhead, those that can have all of theirs come first, from left to right or from top to bottom. The others then get what's left, in the same order.
- If compacting leaves a segment too short on the second axis, it's tried afresh with the segments on both lengthened first. That's the answer if it leaves fewer too short, or as many and by less in all.

### Centered containers
These go for middles and heights too.
- Centers count as lined up if they're within half a unit, and they keep that offset.
- An alignment only centers a container if it has at least one more entry. Containers that are aligned with each other both by their centers and by a side are resized as one.
- `compact` narrows one until it couldn't be 2 narrower without making the drawing or another container wider. `compact` and `fit` only make it wider than the spreading left it to give an arrowhead room, and `fit` only where `compact` would. Several that grow together give back any growth that they can do without.
- Making room never narrows one, and moves it whole where that's enough, unless only growing it stays within the largest coordinate. Otherwise it grows, and so do any centered ones around it, and what's aligned with it moves right. If growing can't help, as when its left is aligned with the same box as its center, that's a `conflict`.

### Chains and conflicts
- A link has the reason `order` only where nothing else calls for as much between its two parts. In a conflict on the way down, that goes by where making room across has left them.
- A link may name any of the wires that touch or share a path, and links with the reason `junction` go from one to another.
- A link that keeps a wire out of the padding has the reason `padding`, or `clearance` if `box_to_wire` calls for it as well.
- A link with the reason `arrowhead` is for the length that the arrowheads need, or for the segment's own length if that's less.
- A chain runs through what a centered container holds, where that's tight. Only otherwise does it take the container at its new size, by a link with the reason `alignment`.
- Where an arrowhead sets that size, the chain goes through the arrowhead, and may double back to reach it. The `alignment` link that holds what resizing evenly adds stands in for the link that has the slack. If that's the arrowhead's own, the `alignment` link follows it, and leads from a part to itself.
- A conflict takes each centered container at the size that it came in with. If that axis has a conflict that doesn't involve their centers, that's the one that's reported.
