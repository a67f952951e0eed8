# Notes

## Open questions about the spec
- **What does "beside" promise?** We take it as order. If A faces B from the left in the drawing that comes in, then A ends up at least a clearance to the left of B. They may stop facing each other, since holding them level as well would stop most of the sliding.
- **What is a "valid" drawing?** We take it as one that's well formed and has no tight spots, which are parts that face each other with less than their clearance between them. A drawing with tight spots is opened up first, and so it may grow. One that's malformed is refused.
- **What does "opens room" ask for?** We do both of the things that it could mean: widening every tight spot to its clearance, and clearing a space of a given size at a given point.

## Rules that must always hold
1. My wires stay attached to the same sides of the same boxes, and stay right-angled.
2. No crossing is added or removed.
3. Parts that face each other keep their order and their clearance.
4. What was inside a container stays inside it, and nothing else gets in.
5. My boxes keep their sizes unless they're containers, and my alignments hold.
6. Compacting a valid drawing never makes it wider or taller.
7. The chain that I'm given really is what stops the drawing from shrinking further.

## Other rules that a user would notice
- Two parallel sides or segments face each other if they overlap when seen along an axis, even if only their ends are level, and whatever lies between them.
- A wire's end faces parts too, but only those behind it, on the side away from its wire. It keeps a wire's clearances from them, even through a wall or a box. So with `wire_to_wire` at 10, a wire that ends on the inside of a container's wall and another that passes 4 outside that wall are a tight spot.
- Parts that are corner to corner may be closer than their clearance in a valid drawing. They're never brought closer than that, or slid past each other with less than the clearance to spare. So parts that come face to face always have their whole clearance, even when tight spots are kept.
- Three things may also be closer than their clearance, and are never made tighter: the two halves of a jog in a wire, two wires where they're fixed to the same box, and a wire's end and a corner or the far side of its own box.
- Wires that touch or share a path go on doing so. They aren't pulled apart, since that would add or remove a crossing.
- Padding only keeps boxes from a container's walls. A wire keeps `box_to_wire` from them, so it may run through the room that was left for a title.
- An empty container shrinks to its padding or its least size, whichever is larger, unless wires need more room. It doesn't grow to fit its padding.
- A container that's aligned by its center keeps its width, and one that's aligned by its middle keeps its height.
- Centers count as lined up if they're within half a unit, and they keep that offset.
- A part that could be in several equally good places goes to the leftmost or topmost.
- Compacting a result again may shrink it further, since parts that no longer face each other are then free of their first order. A chain's link has the reason `order` where only that holds a part back.
- `spread` and `open_room` only move parts to the right and down. `open_room` leaves other tight spots as they are.
- Room is made across first, and then down. A `conflict` means that there's none on one axis with the other as it stands, so moving a part out of the way by hand may still clear it.
