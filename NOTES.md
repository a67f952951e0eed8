# Notes

## Open questions about the spec
- **What does "beside" promise?** We take it as order. If A faces B from the left in the drawing that comes in, then A ends up at least a clearance to the left of B. They may stop facing each other, since holding them level as well would stop most of the sliding.
- **What is a "valid" drawing?** We take it as one that's well formed and has no tight spots, which are parts that face each other with less than their clearance between them. A drawing with tight spots is opened up first, and so it may grow. One that's malformed is refused.
- **What does "opens room" ask for?** We do both of the things that it could mean: widening every tight spot to its clearance, and clearing a space of a given size at a given point.

## Rules that must always hold
1. My wires stay attached to the same sides of the same boxes, and stay right-angled.
2. No crossing is added or removed.
3. Parts that face each other keep their order and their clearance.
4. What was inside a container stays inside it, and nothing else gets in.
5. My boxes keep their sizes unless they're containers, and my alignments hold.
6. Compacting a valid drawing never makes it wider or taller.
7. The chain that I'm given really is what stops the drawing from shrinking further.
