# Notes

## Open questions
None.

## Rules that must always hold
1. Nothing is painted outside the hand.
2. The order of drawing makes no difference, at any levels, and no pixel is darker than the darkest band there would make it alone.
3. Every stretch holds a whole number of motifs, and a closed band joins with no partial motif and no seam.
4. On the line that's kept, a bend that's sharper than my angle gets a corner piece, and a gentler one doesn't. Nor do a mouse's steps. Corner pieces lie on the line's real bends, whether I give its vertices or trace it.
5. A motif never folds over itself. It narrows instead.
6. Lines that are too close for my cone are marked, and lines with enough room aren't. A deep slot that's too narrow for one cone is marked for every coarser cone.
7. Nothing shows through a band that's in front, within its shape or its clearance.
8. A band that I give a count has exactly that many repeats, unless it's refused.
9. How long my pen rests at either end of a line makes no difference to which part of it is kept.

## Other rules
### The line that's kept
- A guide line that never gets a pixel away from its first point is refused.
- A pen's rest is dropped if it's within two reaches of an open line's end, or three band widths of either end of a closed one. One that's farther from the ends stays, and takes time by the square of its points: about half a second for 10,000, and 40 seconds for 100,000.
- A hook's turn is between the straight way to the line's end and the way that the line arrives, over the reach or over a quarter of the line if that's less. Its length is along the line, but cuts across a mouse's stair steps, and anything within a pixel.

### Corners and bends
- A bend of exactly the chosen angle isn't a corner. Nor is one within the reach of an open line's end, or of a sharper corner. Such a bend gives no piece to the straight leg beside it either.
- A corner piece is mitered up to a turn of 151°. Past that, it's the unbent motif as a diamond on the vertex, and the two stretches overlap as they run into it.
- Between corners, a band follows its guide line smoothed over the reach on each side. So it cuts a bend by up to two thirds of the reach.
- A band narrows equally on both sides, enough that the inside of a bend keeps about a fifth of its length, and tapers back to full width. Where a line doubles back with no corner piece, it narrows to nothing. So may a corner of nearly 151°, if the line bends on the same way within about a band's width.

### A mouse's lines
- At an angle of 50°, a traced 60° bend is missed up to one time in fifty, and a 40° bend gets a corner piece about one time in twenty-five. Where the line runs past its start, a bend within the reach of the join has to be up to 3° sharper to be a corner, since the miss is rounded too. Between exact straight legs of 12 pixels or more, the allowance for a mouse changes no corner.
- Rounding to whole pixels makes no corner on a straight line, or on a curve whose radius is 100 pixels or more, at any angle of 30° or more. There, a band 3 pixels wide or more keeps nine tenths of its width, and has as many repeats as on the exact line, to within 3% or one repeat. (Rounding also moves a line's ends, which on a short line can make two repeats' difference if each is under 1.5 pixels long.)
- In a band under 24 pixels wide, a stroke that stays within 6 pixels of its start is laid straight, unless it comes at least half way back. A wider band may narrow on a line that's shorter than about one and a half times its width. On a stroke of 10 pixels, it can keep as little as a tenth.

### Repeats
- End pieces lie within the line's length. With no end motif, the repeats run to the line's ends.
- With no count, a stretch has no repeat if the room between its corner or end pieces is at most half a repeat, and at most half their own length. Then they share the stretch. Otherwise they keep their size.
- A motif's natural length is at least a pixel, and is rounded up to 1/256 of one. So a long row of tiny motifs may have up to 0.4% fewer than a ruler says.
- A count is shared out as if the border motif had been redrawn to the length that gives that many. Between stretches of the same length, rounding decides which gets a spare repeat, and a stretch that may go without gets one only if its share comes to that. Each stretch is judged by itself for whether its repeats can be a pixel long, and may be 1/16 of a pixel short in all, so that rounding doesn't refuse an exact fit.

### Painting and hiding
- A band is laid out along all of its line, and then cut off at the hand's edge, so a motif there may show only in part. A pixel that's partly on the hand gets that share of its paste.
- An outline's inside is whatever it winds round, in either direction.
- What a band doesn't hide is unchanged, and no repeat moves. Where its paste is too pale to be part of its shape, the darker of that and what's behind shows.
- With a count, the depth that a line from behind runs into a soft edge is measured along the band on its longest repeat. If that's from half to one and a half times its natural length, it's measured as with no count.
- A border's rails shut in the skin between them right up to an open end, or to a corner or end piece that doesn't close them.
- Where smoothing moves a filled band off its kept line, the fill takes in the sliver between them too, so that nothing shows there.

### Crowding
- Crowding is judged on what shows. It's between painted lines, whether they belong to one motif, one band or two bands. The distance between guide lines isn't checked as such.
- For crowding, a pixel is paste, or skin, if it's at least half covered. So a motif that's paler than that is never crowded, and lines that are under 1.35 pixels apart may be taken to touch, all along or here and there.
- A gap that's exactly the least gap may go either way. One that leaves the skin, as between two fingers, isn't marked.
- A notch can be too deep when its lines meet at less than 28°, since it's then too narrow for more than twice the least gap. But pixels blunt its tip, so at 20°, only from a fifth to five sixths are marked, depending on the gap. With a least gap of more than 20 pixels, fewer are, and a notch may be marked only in part. A gap that leads to a pocket is no notch, though it may pass for one if the pocket is less than 3 pixels wider than its neck.
- A wedge's spot is listed by its narrowest gap, which is about a pixel, near its tip. So it comes ahead of parallel lines that are 2 pixels apart. The tip of a very thin wedge may get spots of its own.
- A cell with paste all round it, and at least three pixels, is marked if a circle of the least gap fits nowhere in it, or if it has less area than a square of the least gap. Its gap is the width of the widest circle that fits, or the side of a square of its own area if that's less.
