# Notes

## Open questions about the spec
- **Should a container that's aligned by its center be resized?** We keep its width, or its height if it's aligned by its middle. So one that's 1,000 wide around a box of 40 stays 1,000 wide, and its chain blames the alignment. If it has to grow, for its padding or for `open_room`, the call fails with `conflict`. Resizing it evenly on both sides would keep the alignment too, but that isn't a least distance between two parts, so the solver and the chains would have to change.
- **Does a wire that ends on a container need its clearance from what's behind the wall?** We say that it does. So with padding of 8 and `box_to_wire` at 10, a box that's level with the wire's end is a tight spot, and `compact` makes the container 2 wider, which can make the drawing grow. The alternative is to let the wall shield it.
- **Should a tight spot that's stuck on one axis be cleared on the other?** We make room across first and then down, and fail with `conflict` if either is stuck. That happens even where moving one box down by 1 would leave a valid drawing.
- **What does "beside" promise?** We take it as order. If A faces B from the left in the drawing that comes in, then A ends up at least a clearance to the left of B. They may stop facing each other, since holding them level as well would stop most of the sliding. So a chain may hold parts that don't touch, and compacting again may shrink the drawing a lot more.
- **What is a "valid" drawing?** We take it as one that's well formed and has no tight spots, which are parts that face each other with less than their clearance between them. A drawing with tight spots is opened up first, and so it may grow. One that's malformed is refused.
- **What does "opens room" ask for?** We do both of the things that it could mean: widening every tight spot to its clearance, and clearing a space of a given size at a given point.

## Rules that must always hold
1. My wires stay attached to the same sides of the same boxes, and stay right-angled.
2. No crossing is added or removed.
3. Parts that face each other keep their order and their clearance.
4. What was inside a container stays inside it, and nothing else gets in.
5. My boxes keep their sizes unless they're containers, and my alignments hold.
6. Compacting a valid drawing never makes it wider or taller.
7. The chain that I'm given really is what stops the drawing from shrinking further.
8. No call moves a wire that runs along a container's wall into its padding, or deeper into it.

## Other rules that a user would notice
- Two parallel sides or segments face each other if they overlap when seen along an axis, even if only their ends are level, and whatever lies between them.
- A wire's end faces parts too, but only those behind it, on the side away from its wire. It keeps a wire's clearances from them, even through a wall or a box. So with `wire_to_wire` at 10, a wire that ends on the inside of a container's wall and another that passes 4 outside that wall are a tight spot.
- Parts that are corner to corner may be closer than their clearance in a valid drawing. They're never brought closer than that, or slid past each other with less than the clearance to spare. So parts that come face to face always have their whole clearance, even when tight spots are kept.
- Three things may also be closer than their clearance, and are never made tighter: the two halves of a jog in a wire, two wires where they're fixed to the same box, and a wire's end and a corner or the far side of its own box.
- Wires that touch or share a path go on doing so. They aren't pulled apart, since that would add or remove a crossing. A chain or a conflict may name any of them, and go from one to another by links with the reason `junction`.
- Padding holds back each segment that runs inside a container, wholly or partly and at any depth, from the two walls that are parallel to it. A segment that only ends on the outside of a wall isn't inside. A link for this has the reason `padding`, and one that `box_to_wire` calls for as well has the reason `clearance`.
- How deep a wire may be in the padding goes by the drawing that came in. So `compact` may bring one back to where it was, after the spreading has moved it out.
- An empty container shrinks to its padding or its least size, whichever is larger, unless wires need more room. It doesn't grow to fit its padding.
- Centers count as lined up if they're within half a unit, and they keep that offset.
- A part that could be in several equally good places goes to the leftmost or topmost.
- Compacting a result again may shrink it further, since parts that no longer face each other are then free of their first order. A chain's link has the reason `order` where only that holds a part back.
- `spread` and `open_room` only move parts to the right and down. `open_room` leaves other tight spots as they are.
