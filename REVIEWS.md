# Reviews

## 2027-01-09, at 40d81d3
I called the library from a program that isn't committed. It made over a million calls on random diagrams, with series of calls, centered containers, and coordinates and arrowheads up to a billion. None panicked or hung. I also compared answers with and without arrowheads, with the wires reversed and in each order of axes, rebuilt drawings that were known to have room, timed about 20 shapes of up to 10,000 boxes, and ran the README's examples.

Below, boxes are 40 by 40 and are given by their top left corners. Containers and pages are (x, y, width, height). Clearances are 20 from box to box, 10 from box to wire and 5 from wire to wire, and the options are the defaults.

### Bugs
**1. Compacting stops short, and its chain blames a clearance that nobody asked for.**
- **Input:** four boxes, at (130, 0), (175, 55), (0, 20) and (55, 70), and no wires. It's valid. Boxes 0 and 1 are corner to corner, 5 apart across and 15 apart down.
- **Right answer:** 145 by 100, with the boxes at (60, 0), (105, 55), (0, 0) and (0, 60). Boxes 0 and 1 are then just as far apart as they came in, and `audit.breach` finds no promise broken. Rule 7 in NOTES.md says that the chain really is what stops the drawing from shrinking, and that every link is real.
- **What it did:** `compact` gives 155 by 100, with box 1 at (115, 55) and the others as above. The chain has "15 from the right of box 0 to the left of box 1, for clearance". That's neither the clearance, 20, nor the gap that came in, 5. Box 1 could slide 10 to the left by itself, on one axis and past no corner, so the limits at the end of README.md don't cover it. Compacting again doesn't help, and `fit` on page (0, 0, 150, 100) says that it's 5 too wide.

**2. With a centered container, the chain leaves out the arrowhead that makes the drawing wide.**
- **Input A:** container 0 is (0, 0, 400, 60), with padding 10. The boxes are (10, 10), (350, 10) and (180, 100). A wire runs from (50, 30) to (350, 30), with 35 at its end. The centers of 0 and 3 are aligned.
- **Input B:** container 0 is (0, 100, 400, 60), with padding 10, and box 1 is (180, 0). Their centers are aligned. A wire runs (220, 20), (300, 20), (300, 100), with 35 at its start.
- **Right answer:** the width's chain has an `arrowhead` link. The ticket says "Where an arrowhead holds parts apart, a chain or a conflict has a link with the new reason `arrowhead`", and README.md said so too. The arrowhead takes A from 120 wide to 136, and B from 80 to 130. In both, its segment comes back exactly 35 long.
- **What it did:** the whole chain is one link, "136 from the left of box 0 to the right of box 0, for an alignment", or 130 for B. `fit` gives the same chain when A misses page (0, 0, 130, 300) or B misses (0, 0, 100, 300), and each would fit without its arrowhead. With 36 in place of 35, A's chain does name it. NOTES.md lets a chain take a centered container at its size, but that rule is older than the ticket, which makes no such exception.

### For the owner to decide
NOTES.md or README.md names each of these, except for the last two timings.
- **Arrowheads often stay too short in a drawing that was compacted before.** That's the open question in NOTES.md. Boxes (0, 0) and (60, 0), with 35 on the wire between them, stay 20 apart, with no warning. If box 1 starts at 59 they end up 35 apart, and so they do if there's a tight spot anywhere else. In a compacted mesh of 961 boxes that was then given arrowheads of 35, 650 of the 1,069 short segments stayed short.
- **`fit` lengthens nothing on an axis that fits already.** Those two boxes stay 20 apart on a page of 1,000 by 1,000.
- **An arrowhead that can't have all of its room takes all that there is.** With boxes at x = 0, 60 and 400, and 1,000 on a wire between the first two, the drawing stays 440 wide. It doesn't fit a page of 439.
- **Some large diagrams take minutes.** I stopped a compacted mesh of 10,000 boxes with arrowheads of 35 after 170 s. With room to spare it took 6 s. A binary tree of 8,191 boxes, with its levels too close for its arrowheads, took 25 s, and 1.3 s without them. A column of 3,333 containers on one center line, with two boxes in each and no arrowheads, took 67 s.

## 2027-01-09, at 00a8163
The code is as the last review found it, so this one looked elsewhere: at `spread`, `open_room`, `tight_spots`, conflicts, kept tight spots, `fit`'s shares, and centered containers whose widths depend on each other. I added the package to a program that isn't committed, and made several million calls on diagrams from generators of my own, with paddings, least sizes, clearances and rooms up to a billion. None panicked or hung. I compared answers with the lists reordered and the drawing moved, mirrored and transposed, measured the distance between every two parts before and after, spread drawings that were known to have room, timed every call on about 30 shapes, of which 14 had about 10,000 boxes or wires, and ran the demo.

Sizes, clearances and options are as in the last review, and padding is 10 unless it's given. `audit.breach` finds no promise broken by any right answer below.

### Bugs
Both need several centered containers that are tied together by their sides too, so they're rare. Among random drawings of that kind, about 1 in 80,000 showed the first, and 1 in 36,000 failed like the second. But once a drawing has such alignments, many lengths or paddings bring them on.

**1. For an arrowhead of 50, `compact` makes a drawing that's 120 wide a billion wide, with no warning.**
- **Input A:** the boxes are, in order, container (10, 0, 100, 60), box (20, 10), container (40, 80, 80, 60), box (60, 90), container (0, 160, 80, 60), container (0, 240, 120, 60), box (40, 250), box (0, 400) and box (45, 400). The last two are a tight spot. Centers are aligned for [0, 5, 6], [1, 4] and [2, 3], lefts for [4, 5] and [2, 6], and rights for [2, 5]. A wire from 6 to 5 runs from (80, 270) to (120, 270), with 50 at its end. That's 10 more than it has.
- **Input B:** the same, with one box at (2000, 400) in place of the last two. It's valid.
- **Right answer:** 140 wide. Containers 0, 2, 4 and 5 are at x = 10, 50, 0 and 0, and are 120, 90, 80 and 140 wide. Boxes 1, 3 and 6 are at x = 20, 75 and 50, and the wire is 50 long. NOTES.md says that compacting only makes a centered container wider to give an arrowhead room, and the ticket says "Otherwise it makes things as small as it does now". README.md allows widths that aren't the best, but this is growth that nothing called for.
- **What it did:** A comes back 1,000,000,000 wide, with a wire that's 499,999,980 long. In B, container 5 grows from 120 to 2,040, the whole width of the drawing, and the wire is 1,000 long. `fit` says that B is 1,540 too wide for page (0, 0, 500, 500). Compacting again mends neither. Each arrowhead that I tried from 41 to 100 gives those widths, and with 40 both come back 120 wide.

**2. `spread` fails with `out_of_range` on a drawing that's 100 wide, and only has to grow to 124.**
- **Input:** the boxes are, in order, container (0, 0, 80, 60), box (20, 10), container (20, 80, 60, 60), container (0, 160, 100, 60) and box (30, 170). Container 3 has padding of 40 at its left and right. Centers are aligned for [0, 1] and [2, 3, 4], lefts for [0, 3] and [1, 2], and rights for [0, 2].
- **Right answer:** containers (0, 0, 96, 60), (28, 80, 68, 60) and (0, 160, 124, 60), and boxes (28, 10) and (42, 170). That's just what `spread` gives if the padding is 41 or 42. README.md allows a rare `conflict` where some mix of widths would fit, but not this failure, whose message is false and names no parts.
- **What it did:** `spread`, `compact` and `fit` all fail with "the diagram would reach past the largest coordinate, 1000000000". So does `spread` with every third padding from 31 to 49, and with 100. With padding of 10 the drawing is valid, and `open_room` at (80, 170), 40 wide and 20 tall, fails in the same way.

**The last review's bug 1 also happens to tight spots that are kept,** so a cure for corners alone would miss some of it. Compact the boxes (50, 0), (0, 20), (195, 70) and (140, 100) with `keep_tight_spots`. Boxes 3 and 2 face each other, and came in 15 apart. They come back 20 apart, at (0, 60) and (60, 60), so the drawing is 100 wide where 95 would do. `fit` says that it's 5 too wide for page (0, 0, 95, 100).

### For the owner to decide
- **A conflict may blame `order` for a plain clearance.** Take boxes (0, 0, 40, 80) and (200, 0, 40, 80), with straight wires between them at y = 60 and then y = 20. `open_room` at (100, 50), 40 by 40, rightly fails. But it gives the 10 from the upper wire to the room as "for the order that they started in", which doesn't tell the user what to change. At (100, 45) it says "for clearance". NOTES.md only says when a chain's link has that reason.
- **`open_room` keeps its clearance from a corner on some sides only.** With one box at (0, 0), a room at (41, 41) is left 1 from the box's corner. But a room of 40 by 40 at (213, 249) pushes the box (260, 300, 80, 40) down by 9, though it would be 7 across and 11 down from it. NOTES.md lets corners be that close.
- **`open_room` can refuse a point that has open space all round it.** A box at (0, 20) has a loop that runs (10, 20), (10, 0), (30, 0), (30, 20). A room of 40 by 40 at (20, -5), above the whole drawing, is a `conflict`, though moving the drawing down by 45 would do. README.md's last paragraph allows that.
- **Long wires that cross a lot take minutes.** With boxes in a grid, each wired to a random other one along the channels between them, `compact` took 1.6 s for about 1,000 boxes, 11 s for 3,000 and 235 s for 10,000. README.md doesn't list that shape, and says that a tangled diagram of 10,000 takes about 10 s.
