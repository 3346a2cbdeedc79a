# Notes

## Open questions
- **Which "lines" can come too close?** They're taken to be the painted ones, whether they belong to one motif, one band or two bands, since those are what the cone pipes. The distance between guide lines isn't checked as such.
- **Are lines that join too close?** They're taken to be meant to touch. So the notch between them is marked only if it stays too narrow for more than twice the least gap, which is when they meet at less than about 20°.
- **What is a bend's angle on a line that's drawn by hand?** It's taken to be how far the line turns (0° is straight on), measured over a quarter of the band's width on each side. So a shaky pen makes no corners, and neither does a jog that's smaller than that.

## Rules that must always hold
1. Nothing is painted outside the hand.
2. Where bands overlap, the design is no darker than the darker of them.
3. Every stretch holds a whole number of motifs, and a closed band joins with no partial motif and no seam.
4. A bend that's sharper than my angle gets a corner piece, and a gentler one doesn't.
5. A motif never folds over itself. It narrows instead.
6. Lines that are too close for my cone are marked, and lines with enough room aren't.

## Other rules
- Each stretch takes the number of repeats that's nearest to what would fit, and they stretch or squeeze equally. Corner and end pieces keep their size, unless the room between them is at most half a repeat and at most half their own length. Then they share the stretch, with no repeat.
- A motif's natural length is at least a pixel.
- End pieces lie within the line's length. With no end motif, the repeats run to the line's ends.
- A bend of exactly the chosen angle isn't a corner. Nor is one within a quarter of the band's width of an open line's end, or of a sharper corner.
- A corner piece is mitered up to a turn of 151°. Past that, it's the unbent motif as a diamond on the vertex, and the two stretches overlap as they run into it.
- Between corners, a band follows its guide line smoothed over half its width. So it cuts a bend by up to a sixth of its width.
- A band narrows equally on both sides, enough that the inside of a bend keeps about a fifth of its length, and tapers back to full width. Where a line doubles back with no corner piece, it narrows to nothing.
- A guide line that never gets a pixel away from its first point is refused.
- A band is laid out along all of its line, and then cut off at the hand's edge, so a motif there may show only in part. A pixel that's partly on the hand gets that share of its paste.
- An outline's inside is whatever it winds round, in either direction.
- For crowding, a pixel is paste, or skin, if it's at least half covered. So a motif that's paler than that is never crowded.
- A gap that's exactly the least gap isn't marked. Nor is one that leaves the skin, as between two fingers.
- A cell with paste all round it is marked if it has less area than a square of the least gap, and at least four pixels. Its gap is the side of a square of its own area.
