# Reviews

## 2027-01-09, at 24098c5
I read the code, and called the package from a program that isn't committed.
- **Counts:** the layouts of the ticket's frames, line and first ring, each limit and one past it, 600 rings that should line up, and the count that fits anyway on 1,500 lines with many ties.
- **Levels:** stretched and squeezed shapes against their geometry, with and without a clearance, drawn in both orders.
- **Lines:** hearts, stars, leaves, spirals and bends of every sharpness, given as vertices, by a pen, by a mouse, and with a shake or a rest.
- **Odd input:** about 12,000 designs of 30 odd bands each, out to the limits of width, place, level, clearance and gap. Nothing panicked or was slow.
- **Size:** 5,000 rings on 200 levels at 600 dots to the inch (6 seconds), and crowding there with least gaps from 8 to 1,000 (about a second at most).

Unless it says otherwise, a band below has solid 40 by 40 motifs, no end motif and the default angle.

### Bug: a tiny shake beside a sharp corner adds a corner piece, and pinches the band
**Input.** A band 40 wide on the open line (20, 100), (190.05, 100), (189.95, 100), (200, 100), (60, 220). That's a V whose pen slips back by a tenth of a pixel, 10 pixels before the tip. A mouse's (191, 100), (190, 100) in place of those two points does the same, and so does drawing the line backward.

**The right answer** is one corner piece, at (200, 100), on a band that's 40 wide all along. That's what the V gets without the slip, or with the slip 2 pixels further from the tip. NOTES.md says that a shaky pen makes no corners, that a jog much smaller than the reach doesn't either, and that a bend within the reach of a sharper corner isn't one. The reach here is 10.

**What it did.** It put a second corner piece on the straight leg, at (190.05, 100), and narrowed the band from 40 pixels to 6.4 (5.8 for the mouse). With the demo's beads, both legs taper to a spike and the corner's star is crushed. Nothing warns of it.

**How often.** Take a V that turns by 120°, 144° or 170°, with a point every half pixel, each off by up to half a pixel in x and y. Between 5 and 11 in a hundred get the wrong number of corner pieces, at widths of 20, 40 and 60 alike. With a mouse's points that shake by 0.3 before they're rounded, it's up to 4 in a hundred.

### For the owner to decide
README.md or NOTES.md allows each of these, but they could hurt a user.
1. **A count can give repeats of very different lengths, with no warning,** though the ticket says that they're all the same. The frame (20, 20), (180, 20), (180, 51), (20, 51), 20 wide with a count of 4, has repeats of 140, 11, 140 and 11. One pixel less tall, it has four of 70, and each corner piece is 25 long where it would be 20. On case 4's square, a count of 6 gives 2, 2, 1 and 1, so opposite sides don't match. This is NOTES.md's first open question.
2. **A coarser cone can get fewer marks.** Take a band 20 wide from (20, 100) to (180, 100), whose motif is 8 by 20 and solid but for columns 6 and 7 of rows 0 to 9. That's a comb with slots 2 pixels wide and 10 deep. A least gap of 4 finds 19 spots, and one of 5 or 6 finds none, since each slot then passes for a notch.
3. **A pale motif is never crowded.** Two bands 2 pixels apart, with a least gap of 6, are marked if their tone is 128 and not if it's 127. So a faint scan gets a clean report. Squeezing by a count hides gaps too: README.md's bead on case 1's ring, with a least gap of 3, has 60 spots at a count of 60, and only 30 at a count of 100.
4. **A pen that rests before it lifts keeps its hook or its overrun,** since its shaking counts as length. On a band 20 wide, (20, 100), (180, 100), (177.5, 101.5) loses its hook. Add 12 shakes of 0.2 pixels at the end, and the band narrows to nothing there. Case 1's ring, drawn 20 points past its start, closes cleanly. Add 200 shakes of 0.3, and it gets two corner pieces.
5. **A mouse's points that have been scaled make false corners,** as they would be if they came from a zoomed view. A straight line traced from (20, 20) to (180, 80), times 1.1, gets 12 corner pieces on a band 4 wide, and narrows to 1.4.
6. **A tiny ring that's traced with a mouse gets corners, so its count doesn't line up.** With a radius of 8, a width of 6 and a count of 6, it has four corner pieces, and repeats of 4.1 and 8.2 pixels.
7. **A large scan makes every band slow once there's a second level.** With motifs of 2,000 by 2,000 pixels, 300 small rings take 0.2 seconds on one level, and 10 seconds on two.

## 2027-01-09, second review, at 77ef71e
I looked where the first review didn't, again from a program that isn't committed. The code hasn't changed since then, so its bug is still there.
- **Two bends close together,** as vertices and as traced, turning the same way and opposite ways. That found bug 1.
- **The time that crowding takes,** on fringes and on the demo's motifs, changing only the least gap. That found bug 2.
- **Crowding's answers:** 400 pictures of random strokes and dots against a plain search for close pairs, star-shaped cells, gray paste, and bands that leave the hand at curved edges. Nothing was missed or falsely marked.
- **Levels:** 300 random bands over solid paste, with and without a clearance, and one design moved to the far end of the widest and the tallest picture. No fault.
- **Rule 9:** 150 random designs with no count have the same pieces and pixels as at 67a73f7, before there were counts.
- **Hooks and overruns:** 18,000 hooks and 3,200 rings, sharp and rounded, shaky and traced. No fault within README.md's limits.

Unless it says otherwise, a band below has solid square motifs, no end motif and the default angle.

### Bug 1: two traced corners can turn into one corner piece, in the middle of the leg between them
**Input.** A band 3 wide on the open line (20, 20), (100, 20), (100, 28), (20, 28), with a point for each pixel of the way, as a mouse gives it.

**The right answer** is two corner pieces, at (100, 20) and (100, 28). That's what the four vertices alone get, and so does the traced line if its short leg is 7 or 9 long. README.md says that only legs shorter than 6 pixels may lose their corners, and that a traced bend gets a piece if it's 25° sharper than the angle. These are 40° sharper, and aren't within the reach of each other.

**What it did.** Neither corner got a piece, and there's one at (100, 24), where the line is straight. A traced battlement of eight teeth, with every leg 8 long, gets 17 corner pieces where it should get 32, and is painted as a round wave. A traced square of side 8 gets two, in the middle of its top and bottom. Nothing warns of it.

**How often.** Take two bends that turn the same way, at any slant. With a mouse and a width of 3, about 12 in a hundred get the wrong number of pieces at 90° with a leg of 7 or 8. At 120°, it's from 6 to 25 in a hundred with a leg of 7 to 10. It grows with the band, and needs no mouse or shake. At a width of 40, with exact points every half pixel, it's 33 in a hundred at 90° with a leg of 11, and 37 at 120° with a leg of 13.

### Bug 2: finding crowding on a fringe takes hundreds of times as long, up to more than a minute
**Input.** A picture of 3,960 by 5,640 that's all skin, which is README.md's hand at 600 dots to the inch. The border motif is 80 by 120, and solid but for columns 0 to 39 of rows 0 to 79. Draw ten bands 120 wide, from (100, y) to (3460, y), for y = 500, 950 and so on to 4,550. Those are fringes 5 mm wide. Then ask for crowding with a least gap of 48, which is 2 mm.

**The right answer** takes a second or so. README.md gives 0.1 to 0.3 seconds at this size. The same design takes 0.1 with a least gap of 39. Twelve large rings of any of the demo's motifs, at the same width, take at most 1.2 with a least gap of 48.

**What it did.** It took 25 to 29 seconds, and found no spot. Thirty such bands, 180 apart from y = 200, took 80 seconds. A finer fringe is slow too. With a motif 48 by 120, whose slot is 24 by 48, ten bands take 0.1 seconds at a least gap of 24, and 5 to 8 at one of 25 to 48. That design at twice the scale took 76 seconds, with a least gap of 60.

### For the owner to decide
These are in addition to the first review's seven.
1. **A gap of exactly the least gap is nearly always marked at a slant.** NOTES.md says that it isn't, but README.md allows a pixel's error. Two parallel bands 10 wide with 4 pixels between them are marked by a least gap of 4 at 98 slants in a hundred, with a gap as low as 3.74. So setting a clearance to the cone's gap can give false spots. A band 10 wide from (0, 60) to (200, 140), with a clearance of 4, in front of one down x = 100, gives two.
2. **An end motif can pinch a band that has a corner near its end.** A band 40 wide on (20, 100), (180, 100), (180, 120) keeps its width with no end motif. With a square one, it narrows to 13.3, and tapers along the long leg too. It narrows until the last leg is 60 long.
3. **`Guide.filled(frame.points)`, as README.md writes it, forgets that the frame was ended on its first point.** At a width of 40, the closed line (50, 50), (250, 50), (250, 250), (50, 250), (50, 20), (50, 50) has five corner pieces. Filled that way, it's cut as an overrun and has four.
4. **What's behind can show between two front bands that meet end to end.** Draw rails 40 wide at level 1 from (0, 100) to (100.5, 100), and from there to (200, 100), over a solid band down x = 100. Column 100 has a tone of 127 between the rails. A clearance of 1 hides it.
5. **A lopsided border breaks at a left turn,** since the corner motif is mirrored and the border isn't. On a clockwise L-shaped frame of the demo's petals, the leaf at the inner corner points into the frame, while all the others point out.
