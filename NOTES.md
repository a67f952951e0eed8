# Notes

## Rules that must always hold
1. My wires stay attached to the same sides of the same boxes, and stay right-angled.
2. No crossing is added or removed.
3. Parts that face each other keep their order and their clearance.
4. What was inside a container stays inside it, and nothing else gets in.
5. My boxes keep their sizes unless they're containers, and my alignments hold exactly.
6. Neither compacting nor fitting makes a valid drawing wider or taller, even for an arrowhead. Fitting keeps every other rule that compacting keeps too, judged against the drawing that I gave it.
7. The chain that I'm given really is what stops the drawing from shrinking further. Every link of a chain or a conflict is real: it gives a true reason, and asks for no more than the drawing that I gave calls for.
8. No call moves a wire that runs along a container's wall into its padding, or deeper into it.
9. When I'm told that it fits, the whole drawing is on my page, on each axis that has to fit. It always fits if compacting, in an order that's tried, would make it small enough.
10. Fitting a valid drawing that's on my page already moves nothing.
11. No call takes away room that an arrowhead had and needs.
12. No centered container grows just because there's room for it to.
13. I'm only told that a drawing would pass the largest coordinate when it needs that much room.

## Other rules that a user would notice
- A valid drawing is well formed and has no tight spots, which are parts that face each other with less than their clearance between them. Any other well-formed one is spread first and may grow, unless its tight spots are kept. One that's malformed is refused.
- Opening room means both `spread`, which widens every tight spot, and `open_room`, which clears a space at a point.
- Room is made across and then down, and a tight spot that's stuck on its own axis is a `conflict`. That's so even where moving one box down by 1 would leave a valid drawing.
- "Beside" promises order, and not that parts go on facing each other. If A faces B from the left in the drawing that comes in, then A ends up at least a clearance to the left of B. So a chain may hold parts that don't touch.
- Two parallel sides or segments face each other if they overlap when seen along an axis, even if only their ends are level, and whatever lies between them.
- A wire's end faces parts too, but only those behind it, on the side away from its wire. It keeps a wire's clearances from them, even through a wall or a box, since it would otherwise look attached to them. So with `wire_to_wire` at 10, a wire that ends on the inside of a container's wall and another that passes 4 outside that wall are a tight spot.
- Parts that are corner to corner may be closer than their clearance in a valid drawing. They're never brought closer than that, or slid past each other with less than the clearance to spare. So parts that come face to face always have their whole clearance, even when tight spots are kept.
- Three things may also be closer than their clearance, and are never made tighter: the two halves of a jog in a wire, two wires where they're fixed to the same box, and a wire's end and a corner or the far side of its own box.
- A gap that was allowed to come in below its clearance may end up as small as it came in, however it was widened on the way. So may a padding or a least size that's a kept tight spot. But two parts get their whole clearance if that would leave their corners closer on the other axis than they came in, or if one has gone round the other's corner.
- Parts that came in face to face and too close may slide out of each other's view and back, until they're a whole clearance out of it.
- Wires that touch or share a path go on doing so. They aren't pulled apart, since that would add or remove a crossing. A chain or a conflict may name any of them, and go from one to another by links with the reason `junction`.
- Padding holds back each segment that runs inside a container, wholly or partly and at any depth, from the two walls that are parallel to it. A segment that only ends on the outside of a wall isn't inside. A link for this has the reason `padding`, and one that `box_to_wire` calls for as well has the reason `clearance`.
- How deep a wire may be in the padding goes by the drawing that came in. So `compact` may bring one back to where it was, after the spreading has moved it out.
- An empty container shrinks to its padding or its least size, whichever is larger, unless wires need more room. It doesn't grow to fit its padding, so one that came in smaller than that may end up as small.
- Centers count as lined up if they're within half a unit, and they keep that offset.
- A container is centered if an alignment of centers or middles lists it and at least one more entry. `spread` and `open_room` never make it narrower, and move it whole where that makes room, unless only growing it stays within the largest coordinate. Compacting only makes it wider than the spreading left it to give an arrowhead room.
- A chain runs through what a centered container holds, where that's tight. Only otherwise does it take the container at its new size, by a link with the reason `alignment`.
- Where an arrowhead sets that size, the chain goes through the arrowhead, and may double back to reach it. What resizing evenly adds is in an `alignment` link, which stands in for the link that has the slack. If that's the arrowhead's own, the `alignment` link follows it, and leads from a part to itself.
- A conflict takes each centered container at the size that it came in with. If that axis has a conflict that doesn't involve their centers, that's the one that's reported.
- A part that could be in several equally good places goes to the leftmost or topmost.
- Compacting a result again may shrink it further, since parts that no longer face each other are then free of their first order.
- A link of a chain or a conflict has the reason `order` only where nothing else calls for as much between its two parts. In a conflict on the way down, that goes by where making room across has left them.
- `spread` and `open_room` only move parts to the right and down. `open_room` leaves other tight spots as they are.
- When `fit` takes what `compact` gives, that may be much smaller than the page. A drawing that's too large on either axis isn't moved toward the page on the other.
- With options for one axis, `fit` ignores where the page is on the other, and how large.
- On a page with no width, the narrower drawing suits it better, and on one with no height, the shorter. On a page with neither, the options' order wins.
- `fit` only makes a centered container wider than the spreading left it where compacting would. A drawing that stops short of the page's edge because of one keeps its left or top edge, unless it has to move to be on the page.
- An arrowhead's segment reaches to the wire's first real bend, whatever other points were given on the way.
- Compacting never fails for want of room to lengthen a segment. It lengthens one as far as alignments, fixed ends and the largest coordinate allow, and within the drawing's bounds unless the drawing had to be spread.
- Where there isn't room for every arrowhead, those that can have all of theirs come first, from left to right or from top to bottom. The others then get what's left, in the same order.
- If compacting leaves a segment too short on the second axis, it's tried afresh with the segments on both lengthened first. That's the answer if it leaves fewer too short, or as many and by less in all.
- A link with the reason `arrowhead` is for the length that the arrowheads need, or for the segment's own length if that's less.
