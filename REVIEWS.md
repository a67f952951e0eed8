# Reviews

## 2027-01-09, at 40d81d3
I called the library from a program that isn't committed. It made over a million calls on random diagrams, with series of calls, centered containers, and coordinates and arrowheads up to a billion. None panicked or hung. I also compared answers with and without arrowheads, with the wires reversed and in each order of axes, rebuilt drawings that were known to have room, timed about 20 shapes of up to 10,000 boxes, and ran the README's examples.

Below, boxes are 40 by 40 and are given by their top left corners. Containers and pages are (x, y, width, height). Clearances are 20 from box to box, 10 from box to wire and 5 from wire to wire, and the options are the defaults.

### Bugs
**1. Compacting stops short, and its chain blames a clearance that nobody asked for.**
- **Input:** four boxes, at (130, 0), (175, 55), (0, 20) and (55, 70), and no wires. It's valid. Boxes 0 and 1 are corner to corner, 5 apart across and 15 apart down.
- **Right answer:** 145 by 100, with the boxes at (60, 0), (105, 55), (0, 0) and (0, 60). Boxes 0 and 1 are then just as far apart as they came in, and `audit.breach` finds no promise broken. Rule 7 in NOTES.md says that the chain really is what stops the drawing from shrinking, and that every link is real.
- **What it did:** `compact` gives 155 by 100, with box 1 at (115, 55) and the others as above. The chain has "15 from the right of box 0 to the left of box 1, for clearance". That's neither the clearance, 20, nor the gap that came in, 5. Box 1 could slide 10 to the left by itself, on one axis and past no corner, so the limits at the end of README.md don't cover it. Compacting again doesn't help, and `fit` on page (0, 0, 150, 100) says that it's 5 too wide.

**2. With a centered container, the chain leaves out the arrowhead that makes the drawing wide.**
- **Input A:** container 0 is (0, 0, 400, 60), with padding 10. The boxes are (10, 10), (350, 10) and (180, 100). A wire runs from (50, 30) to (350, 30), with 35 at its end. The centers of 0 and 3 are aligned.
- **Input B:** container 0 is (0, 100, 400, 60), with padding 10, and box 1 is (180, 0). Their centers are aligned. A wire runs (220, 20), (300, 20), (300, 100), with 35 at its start.
- **Right answer:** the width's chain has an `arrowhead` link. The ticket says "Where an arrowhead holds parts apart, a chain or a conflict has a link with the new reason `arrowhead`", and README.md said so too. The arrowhead takes A from 120 wide to 136, and B from 80 to 130. In both, its segment comes back exactly 35 long.
- **What it did:** the whole chain is one link, "136 from the left of box 0 to the right of box 0, for an alignment", or 130 for B. `fit` gives the same chain when A misses page (0, 0, 130, 300) or B misses (0, 0, 100, 300), and each would fit without its arrowhead. With 36 in place of 35, A's chain does name it. NOTES.md lets a chain take a centered container at its size, but that rule is older than the ticket, which makes no such exception.

### For the owner to decide
NOTES.md or README.md names each of these, except for the last two timings.
- **Arrowheads often stay too short in a drawing that was compacted before.** That's the open question in NOTES.md. Boxes (0, 0) and (60, 0), with 35 on the wire between them, stay 20 apart, with no warning. If box 1 starts at 59 they end up 35 apart, and so they do if there's a tight spot anywhere else. In a compacted mesh of 961 boxes that was then given arrowheads of 35, 650 of the 1,069 short segments stayed short.
- **`fit` lengthens nothing on an axis that fits already.** Those two boxes stay 20 apart on a page of 1,000 by 1,000.
- **An arrowhead that can't have all of its room takes all that there is.** With boxes at x = 0, 60 and 400, and 1,000 on a wire between the first two, the drawing stays 440 wide. It doesn't fit a page of 439.
- **Some large diagrams take minutes.** I stopped a compacted mesh of 10,000 boxes with arrowheads of 35 after 170 s. With room to spare it took 6 s. A binary tree of 8,191 boxes, with its levels too close for its arrowheads, took 25 s, and 1.3 s without them. A column of 3,333 containers on one center line, with two boxes in each and no arrowheads, took 67 s.
