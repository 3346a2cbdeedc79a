# Reviews

## 2027-01-09, at 24098c5
I read the code, and called the package from a program that isn't committed.
- **Counts:** the layouts of the ticket's frames, line and first ring, each limit and one past it, 600 rings that should line up, and the count that fits anyway on 1,500 lines with many ties.
- **Levels:** stretched and squeezed shapes against their geometry, with and without a clearance, drawn in both orders.
- **Lines:** hearts, stars, leaves, spirals and bends of every sharpness, given as vertices, by a pen, by a mouse, and with a shake or a rest.
- **Odd input:** about 12,000 designs of 30 odd bands each, out to the limits of width, place, level, clearance and gap. Nothing panicked or was slow.
- **Size:** 5,000 rings on 200 levels at 600 dots to the inch (6 seconds), and crowding there with least gaps from 8 to 1,000 (about a second at most).

Unless it says otherwise, a band below has solid 40 by 40 motifs, no end motif and the default angle.

### Bug: a tiny shake beside a sharp corner adds a corner piece, and pinches the band
**Input.** A band 40 wide on the open line (20, 100), (190.05, 100), (189.95, 100), (200, 100), (60, 220). That's a V whose pen slips back by a tenth of a pixel, 10 pixels before the tip. A mouse's (191, 100), (190, 100) in place of those two points does the same, and so does drawing the line backward.

**The right answer** is one corner piece, at (200, 100), on a band that's 40 wide all along. That's what the V gets without the slip, or with the slip 2 pixels further from the tip. NOTES.md says that a shaky pen makes no corners, that a jog much smaller than the reach doesn't either, and that a bend within the reach of a sharper corner isn't one. The reach here is 10.

**What it did.** It put a second corner piece on the straight leg, at (190.05, 100), and narrowed the band from 40 pixels to 6.4 (5.8 for the mouse). With the demo's beads, both legs taper to a spike and the corner's star is crushed. Nothing warns of it.

**How often.** Take a V that turns by 120°, 144° or 170°, with a point every half pixel, each off by up to half a pixel in x and y. Between 5 and 11 in a hundred get the wrong number of corner pieces, at widths of 20, 40 and 60 alike. With a mouse's points that shake by 0.3 before they're rounded, it's up to 4 in a hundred.

### For the owner to decide
README.md or NOTES.md allows each of these, but they could hurt a user.
1. **A count can give repeats of very different lengths, with no warning,** though the ticket says that they're all the same. The frame (20, 20), (180, 20), (180, 51), (20, 51), 20 wide with a count of 4, has repeats of 140, 11, 140 and 11. One pixel less tall, it has four of 70, and each corner piece is 25 long where it would be 20. On case 4's square, a count of 6 gives 2, 2, 1 and 1, so opposite sides don't match. This is NOTES.md's first open question.
2. **A coarser cone can get fewer marks.** Take a band 20 wide from (20, 100) to (180, 100), whose motif is 8 by 20 and solid but for columns 6 and 7 of rows 0 to 9. That's a comb with slots 2 pixels wide and 10 deep. A least gap of 4 finds 19 spots, and one of 5 or 6 finds none, since each slot then passes for a notch.
3. **A pale motif is never crowded.** Two bands 2 pixels apart, with a least gap of 6, are marked if their tone is 128 and not if it's 127. So a faint scan gets a clean report. Squeezing by a count hides gaps too: README.md's bead on case 1's ring, with a least gap of 3, has 60 spots at a count of 60, and only 30 at a count of 100.
4. **A pen that rests before it lifts keeps its hook or its overrun,** since its shaking counts as length. On a band 20 wide, (20, 100), (180, 100), (177.5, 101.5) loses its hook. Add 12 shakes of 0.2 pixels at the end, and the band narrows to nothing there. Case 1's ring, drawn 20 points past its start, closes cleanly. Add 200 shakes of 0.3, and it gets two corner pieces.
5. **A mouse's points that have been scaled make false corners,** as they would be if they came from a zoomed view. A straight line traced from (20, 20) to (180, 80), times 1.1, gets 12 corner pieces on a band 4 wide, and narrows to 1.4.
6. **A tiny ring that's traced with a mouse gets corners, so its count doesn't line up.** With a radius of 8, a width of 6 and a count of 6, it has four corner pieces, and repeats of 4.1 and 8.2 pixels.
7. **A large scan makes every band slow once there's a second level.** With motifs of 2,000 by 2,000 pixels, 300 small rings take 0.2 seconds on one level, and 10 seconds on two.
