# Notes

## Open questions
- **Which "lines" can come too close?** They're taken to be the painted ones, whether they belong to one motif, one band or two bands, since those are what the cone pipes. The distance between guide lines isn't checked as such.
- **What is a bend's angle on a line that's drawn by hand?** It's taken to be how far the line turns (0° is straight on), measured over a quarter of the band's width on each side. So a shaky pen makes no corners, and neither does a jog that's smaller than that.

## Rules that must always hold
1. Nothing is painted outside the hand.
2. Where bands overlap, the design is no darker than the darker of them.
3. Every stretch holds a whole number of motifs, and a closed band joins with no partial motif and no seam.
4. A bend that's sharper than my angle gets a corner piece, and a gentler one doesn't.
5. A motif never folds over itself. It narrows instead.
6. Lines that are too close for my cone are marked, and lines with enough room aren't.
