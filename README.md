# mehndi
A Stet package for planning henna designs. Give it the outline of a hand, some guide lines and your own bitmap motifs. It fits whole repeats between each line's corners, bends them along it, narrows them where they would fold, and paints them with smooth edges. You can choose how many repeats a band has, and tuck one band behind another. Then it marks where the painted lines are too close together for a paste cone.

## Using it
Add it with `stet add PATH/TO/THIS/FOLDER art/mehndi`. All lengths are in pixels, with y going down.

```stet
import art/mehndi { Bitmap, Design, Guide, Ornament }
import vectors { vec2 }

fn main() {
  palm = [vec2(20.0, 20.0), vec2(380.0, 20.0), vec2(340.0, 380.0), vec2(60.0, 380.0)]
  var design = Design.new(mehndi.fill_outline(400, 400, palm))

  // 255 is paste and 0 is bare skin. For a scan, use Bitmap.new(width, height, pixels).
  bead = Bitmap.filled_by(32, 32, (x, y) => {
    if vec2(F64(x) - 15.5, F64(y) - 15.5).length() < 13.0 { 255 } else { 0 }
  })

  tile = Bitmap.new(1, 1, [255])
  beads = Ornament.new(border: bead, corner: tile, width: 20.0, corner_degrees: 45.0)
  frame = Guide.closed([vec2(100.0, 100.0), vec2(300.0, 100.0), vec2(300.0, 300.0), vec2(100.0, 300.0)])
  design.draw(frame, beads)

  paste = design.paste()
  crowding = design.crowding(least_gap: 3.0)
  Console.print("{paste.width} by {paste.height}, with {crowding.spots.size} crowded places")
}
```
That prints `400 by 400, with 8 crowded places`, which are where a bead nearly touches a corner tile.

| Call | What it does |
|-|-|
| `fill_outline(width, height, outline)` | Makes a bitmap of the skin inside an outline. |
| `Design.new(skin)` | Starts a design on that bitmap, or on a mask of your own. |
| `Guide.open(points)`, `Guide.closed(points)` | Takes a line, as a few vertices or as a pen's or a mouse's raw points. |
| `Guide.filled(points)` | Takes a closed line whose inside hides lower levels too. |
| `Layer.new(level, clearance)` | Says how far in front a band is, and how much room it keeps. Both are 0 by default. |
| `Ornament.new(border, corner, width, end, corner_degrees)` | Prepares motifs for any number of lines. The last two are optional, and the angle is 50° by default. |
| `design.draw(guide, ornament, layer)` | Paints a band. The layer is optional. |
| `design.draw_counted(guide, ornament, count, layer)` | Paints a band that has just that many repeats. The layer is optional. |
| `design.paste()` | Returns what shows of the design, as how much of each pixel is covered. |
| `design.crowding(least_gap)` | Returns a bitmap of `marks`, and a list of `spots` with each one's place and gap, narrowest first. |
| `ornament.lay_out(guide)` | Returns the pieces and their textured quadrilaterals, without painting them. |
| `ornament.lay_out_counted(guide, count)` | Does the same for a band with a count. |

Bad input fails with a `Problem`, a bad layer with a `BadLayer`, and a bad count with a `BadCount`. A bitmap has 1 to 32,768 pixels on a side, coordinates are within a million pixels of 0, and a band is 1 to a million pixels wide. The package reads and writes no files.

### Drawing motifs
A motif's height is scaled to the band's width. Its top is on the left of the line's direction, which is the outside of a clockwise ring.
- A **border** is one repeat of a band that runs from left to right.
- A **corner** is a square that the band enters on the left and leaves at the bottom. It's skewed for other angles than 90°, and mirrored for a left turn.
- An **end** joins the band on its left and has its tip on the right. It's mirrored at a line's start.

Use enough pixels that the thinnest line and the cone's gap are each at least three wide. The demo has ten to a millimeter. Where lines that are only a pixel wide cross or join, they're often marked as crowded when they aren't.

An ornament takes about 17 bytes for each pixel of its motifs. A design that's all on one level keeps one of those bytes, and each guide line, in case another level is drawn later.

### Choosing how many repeats a band has
Put this in place of the example's `draw`. It draws a ring of 12 beads, 24 round them that line up with those, and 12 more that are set between the first.

```stet
for (radius, count, start) in [(50.0, 12, 0.0), (85.0, 24, 0.0), (120.0, 12, 15.0)] {
  ring = List.filled_by(360, at => {
    angle = (start + F64(at)).to_radians()  // Clockwise from the top.
    vec2(200.0, 200.0) + vec2(angle.sin(), -angle.cos()) * radius
  })

  design.draw_counted(Guide.closed(ring), beads, count)
}
```
A count is from 1 to 1,000, and is the number of border motifs in the whole band. They're stretched or squeezed to fill it, and so are their shapes. Corner and end pieces aren't counted, and keep their size. On a ring, the first repeat begins at the first point. So rings line up if they start at the same angle, and one's count is a multiple of the other's. These are the limits:
- **On a band with corners, the repeats are all one length only if the count divides among its stretches,** since each holds a whole number. Otherwise each takes the nearest number. So a square with a count of 8 has two on each side, but with 6, two of its sides have one that's twice as long.
- A count is refused with `:too_few(least)` if it would leave a stretch bare, as 3 would on that square. But a stretch that has no repeat with no count, or has under a pixel of room, may go without. Its corner and end pieces then share it.
- A count is refused with `:too_many(most)` if any repeat would be shorter than a pixel, and with `:out_of_range` if it isn't from 1 to 1,000. A refusal changes nothing.
- A ring is smoothed, with or without a count, which can move its start by a fraction of a pixel, or 1/64 of a wide band's width. A closed line that has corners starts at the first of them.
- The count that would fit anyway is laid out just as no count is. There, a ring's later repeats may begin late by 1/1,000 of a pixel for each that it has.

### Tucking one band behind another
Put this in place of the example's `draw`, and add `Layer` to its imports. It runs a chain behind the frame, which stops 4 pixels short of it and doesn't show inside.

```stet
design.draw(Guide.open([vec2(30.0, 60.0), vec2(350.0, 340.0)]), beads, Layer.new(level: -1))
design.draw(Guide.filled(frame.points), beads, Layer.new(clearance: 4.0))
```
A level is from -100 to 100, and a higher one is in front. A band hides the paste of all lower levels within its *shape*, and within its clearance of that, which is from 0 to 200 pixels. That's so even where the band is hidden itself, or off the hand. On one level, bands overlap. You can draw in any order, and look at the design or its crowding at any time.

A motif's shape is its paste, which is the pixels that are at least half covered, and the bare skin that the paste shuts in. Skin is open if a path of bare pixels, side to side, leads to it from the band's outline:

| Motif | Its outline |
|-|-|
| Border | The top and bottom edges. A path may cross into the next repeat. |
| End | The top, bottom and right edges. |
| Corner | The top and right edges, and the bottom left pixel. |

A filled band's shape also has all that its kept line winds round. These are the limits:
- One bare pixel in a petal's outline opens the petal. And each motif is judged alone, so a corner or an end piece has to close its own rails.
- A filled band's line runs along the middle of its motif. So a chain only gets that far between two petals. To let it go all the way, fill a thin ring at their base instead.
- A fill follows the line's own points. So where no paste covers it, a mouse's line cuts with a mouse's steps.
- A cut may be a pixel out, and a little more at a very sharp tip. A line that's thinner than a pixel keeps its clearance, but its cut may have steps, and a speck that's under half a pixel across may be missed.
- With no clearance, a line from behind runs into a motif's soft edge to join it, by a pixel of the picture, or of the motif if that's larger. So where a count stretches a motif a long way, the line runs further in along the band. A scan that's blurred more widely keeps a pale rim. So does a filled band, slightly, where the outer edge of its paste is within a pixel of its line.

### A closed line that's drawn past its start
The end of a closed line is its last three band widths, or its last quarter if that's less. If the end comes within half a width of the first point, the line closes where it's nearest, and the rest is dropped. In a tie, that's the later place. If that place is the last point, or the end doesn't come that close, the last point is joined straight back to the first. **So to keep a shape as it is, end it on its first point.**

What the line misses its start by is spread over three widths on each side of the join, where the line moves by up to half of it. Corners are found before that, so the miss neither makes one nor takes one away, and a real corner at the start keeps its one piece. The band keeps nine tenths of the width that it would have had. These are the limits:
- Closing the largest miss turns the line by 5°. Near the join, that can narrow the band further at a corner that's sharper than about 145°, or whose piece already fills its legs.
- If the end passes the start at a slant, that's a real bend, and it gets a corner piece if it's sharp enough. So does a corner that the line goes round twice, once after its start and again before it closes.
- A shape that's less than six widths round is skewed as a whole. If it's less than twice as long as its miss, it's joined straight back from where it's cut.

### A hook at the end of an open line
A pen flicks back as it lands and lifts. A first or last bit that turns away from the rest by more than a right angle is dropped, at any `corner_degrees`, and the band ends at the turn. It has to be shorter than a quarter of the line, and than the *reach*, which is a quarter of the band's width, and at least 6 pixels on a mouse's line. These are the limits:
- A bit that's as long as the reach stays. If it never gets that far from the end, it's no corner either, and may narrow the band.
- A rounded hook is judged and cut where it sticks out farthest. So a wide curl has to come further round than a sharp flick does.
- One hook is dropped from each end, even if what's left ends in another.

### A pen that rests
**Shaking that stays within half a pixel of one place adds no length to a hook, or to the end of a closed line.** So however long your pen rests as it lands or before it lifts, the same part of the line is kept. A rest is where the line turns back more than once within a pixel. Near either end, it's cut down to the point where the pen came to it. These are the limits:
- A shake that's more than a pixel across counts as line, and so do some of a mouse's among more than two pixels. Enough of those keep a hook or an overrun.
- Where the points are under a pixel apart, the last few before a rest can't be told from its shakes. So the line may end up to a pixel sooner, and a bit that's that much too long for a hook may be dropped.
- A zigzag whose legs are a pixel or less is a rest too, so it loses its teeth near the ends.
- A closed line that rests near an end, and finishes within a pixel of its first point, counts as ended on that point.

### Bends that are close together
Corner pieces lie on a line's real bends, whether you give its vertices or trace it. A bend is measured over the reach on each side, and a slip or a shake that's much smaller than that adds no piece, even beside a corner. **Two bends each get their own if they're 25° sharper than the angle, and 2 pixels further apart than the reach.** These are the limits:
- Bends that are within the reach of each other are measured together, and share one piece at most. From a pen's exact points, that's at one of the bends, as it is from their vertices. From a mouse or a shaky pen, it may be a few pixels along the leg between them.
- Between the reach and 2 pixels more, a mouse's rounding decides whether there's one piece or two. Even a little past that, it loses one about once in 20,000 pairs.
- A mouse's corner piece is nearly always within a pixel and a half of its bend, and seldom 3 away.

### Lines drawn with a mouse
A mouse's points are on whole pixels, so its lines have stair steps. On such a line, even the thinnest band looks 6 pixels each way, both to measure a bend and to smooth the line. That hides the steps, and sets a limit: **a zigzag whose legs are shorter than 6 pixels may lose its corners and be smoothed away.** A traced curl may also be taken for corners, if its radius is under about 12 pixels at 50°, or 30 pixels at 30°.

A line counts as a mouse's if it turns anywhere between two moves of whole pixels, and one of them is shorter than 12. So pass a mouse's points as they came, without scaling or rotating them, or a thin band will get false corners and narrow. On any other line, a band looks a quarter of its own width each way, and a thin one can follow much smaller shapes.

### Slots and notches
Lines that join are meant to touch, so the notch where they meet at 30° or more is never crowded. But **a slot that's at least 2 pixels wide and five times as deep is marked by every least gap that's a pixel or more above its width.** Between those, a narrow gap that closes is marked if it goes on for more than twice the least gap, or three times its own width and at least 6 pixels. These are the limits:
- Rounding can take a few pixels off a slot's depth. So one that's from three to five times as deep as it's wide may be missed by a coarse cone, though it seldom is at four times, unless it's under 3 pixels wide.
- A slot that's shallower than that is marked by a fine cone, if it's over twice as deep as the least gap, and passes for a notch with a coarser one. At a slant it may be marked anyway, and often is if it's more than 6 pixels wide.
- A wedge of 12° or less is marked by a coarse cone too, if it's 20 pixels long or more. A shorter one may pass for a notch, unless it's over twice as long as the least gap. From 14° to 28°, pixels decide.

## The demo
`stet build demo/main.stet -o tmp/demo && tmp/demo` plans a bride's hand. Its mandala has rings of 6, 24, 12 and 24 repeats, and two chains tucked behind it. It saves design.png, and crowded.png with the tight places in blue. demo/bride.stet has the guide lines, and demo/motifs.stet the motifs.

## Speed
test/large.stet times these on 3,960 by 5,640 pixels, which is a hand at 600 dots to the inch. On four cores of a Xeon, in under 300 MB:

| Work | Drawing | Finding crowding |
|-|-:|-:|
| The demo's design, on two levels | 0.4 s | 0.1 s |
| Twenty filled rings, 10 cm across, on twenty levels with a clearance | 1.7 s | 0.1 s |
| A scribble of 200,000 points, in a band 3 mm wide | 0.6 s | 0.3 s |
| The same scribble on whole pixels, in a band 4 pixels wide | 0.2 s | not timed |
| Ten fringes 5 mm wide, with coarse or fine slots, running any way | not timed | 0.1 to 0.5 s |

A band with a count has its line measured twice. A design on one level works out no shapes. With a second level, each band takes two to five times as long, and those that were drawn before catch up at once. A level's memory goes by how much detail it has, and twenty take about twice what one does. A motif's shape is found again for each band, which takes a tenth of a second for a scan of 2,000 by 2,000 pixels.

## What's proved
Each of these holds for every call that returns.

**Painting.** What a band paints on a bare hand is only tested, including where it crosses itself. So is which pixels its shape, fill and clearance hide. The rules about levels suppose that working out a band's shape doesn't panic.
- Nothing is painted outside the hand: no pixel of a design has more paste than its bitmap of the skin has skin. Making that bitmap from an outline is only tested.
- While the bands are all on one level, `draw` makes each pixel the darker of what it was and what the same band gives on a bare hand. So nothing is wiped away.
- At any levels, the order of two bands makes no difference, and no pixel is darker than the darkest band there would make it alone.
- Where a band hides all of a pixel, a band on a lower level makes no difference there. Where no higher level hides any of it, a band loses none of its paste.

These hold of `draw_counted` too. proved.stet states the last three in the calls that you make.

**Laying out.** These are about the pieces from `lay_out` and `lay_out_counted`. That a drawn band shows those pieces is only tested. So are which part of a line is kept, where its corners are, how long its stretches and pieces are, and how wide the band is.
- Every repeat and end piece shows all of its motif, once, though it may be narrowed, even to nothing. What a corner piece shows is only tested.
- With no count, a stretch has the number of repeats that's nearest to what would fit unstretched, with each length rounded up to 1/256 of a pixel. That's at least 1, unless its corner or end pieces leave next to no room.
- A band with a count has exactly that many repeats, unless it's refused. A count that isn't from 1 to 1,000 is always refused, and a refusal by `draw_counted` leaves the design as it was. That a count is accepted whenever the band has room for it is only tested.
- A count is divided into a share for each stretch, which is the nearest number for one length of repeat, as far as the stretch's limits allow. No share has more repeats than its stretch has pixels, to within 1/16 of a pixel. None is 0 if its stretch has a pixel of room and would have a repeat with no count. That each stretch is then given its own share is only tested.
- With or without a count, the room that a stretch has for repeats is cut into parts that fill it exactly, and are equal to within 1/256 of a pixel. Putting the motifs on those parts is only tested.
- A band has no crack, and a closed one joins: each quadrilateral begins on exactly the edge where the last one ended. The exception is a corner piece that's a diamond, which lies over the ends of its two stretches. That only a hairpin gets a diamond is only tested.
- No quadrilateral folds: its two edges across the band don't cross, to within about a millionth of a pixel. That supposes that the band's places, directions and widths come out finite and in range, which is only tested.

**The rest.**
- `crowding` accepts just the gaps that are finite and not negative. Its marks are only on bare skin, each spot's gap is under the least gap, and the narrowest spot comes first. That it finds the crowded places, and measures them rightly, is only tested.
- Every loop ends. For the one that paces along a line, that's checked on every call: it panics after twice the steps that it should need.

## What's only tested
- Bends that are sharper than the angle get a corner piece, at every whole degree. On generated scribbles, the corner pieces agree with a plain measure of each real bend. On a line that's traced with a mouse, a bend gets one if it's 25° sharper than the angle, and none if it's 25° gentler. Between those, rounding may decide.
- A slip or a shake beside a corner adds no piece, and bends that are close together each get theirs, on generated lines of straight legs that are drawn as vertices, by a pen or with a mouse.
- A closed line is cut where a plain version of the rule says, on generated scribbles. Generated rings and frames that miss their start get just the corner pieces that they should, keep nine tenths of their width, and move only near the join.
- A line with hooks is laid out exactly as it is without them, and a bit that's just too long or too gentle stays, on generated straight lines. A mouse's hook leaves nine tenths of the width, if it turns by 125° or more and is 2 pixels shorter than the reach.
- A line keeps the same part, to a pixel, with and without a pen's rests, on generated lines with hooks and on rings.
- Repeats are equal and of the right number, as measured on generated straight legs and ovals. On scribbles, that's measured along the package's own smoothed line.
- With a count, every repeat has one length wherever the stretches allow it, on generated straight legs. The count that would fit anyway changes no piece, on generated scribbles whose repeats are a pixel long or more. Rings line up, corner and end pieces keep their size, and a stretched or squeezed shape follows its paste, on examples.
- Rounding a straight line or a wide curve to whole pixels makes no corner, and keeps a band's width and its number of repeats, on generated lines.
- Quadrilaterals are finite and convex, on generated scribbles. A band keeps its width where a bend has room for it.
- A band hides its shape and its clearance and nothing else, to within a pixel and a quarter of a pixel's center. That's on generated motifs at any slant, and on generated bands of rails with corners and ends. The cut round a ring is as smooth as a painted edge, and a line from behind joins hard and soft edges with no seam.
- A motif's shape, a fill and the growing of a shape by a clearance agree with slow, plain versions.
- A motif that's squeezed one way stays sharp the other way.
- The painting of a quadrilateral and of a whole band, the outline filler, the search for narrow gaps and the telling of a notch agree with slow, plain versions.
- Gaps are measured to within a pixel, between lines at any slant and between dots, down to a hairline of 1.35 pixels. Each patch of marks has one spot, where it's narrowest.
- A closed cell is marked if it's a pixel too narrow, on generated triangles, parallelograms and lenses. A triangle or a parallelogram with a pixel to spare isn't, if its corners are 30° or more. The neck of a pocket is marked, if the pocket is 5 pixels wider.
- The notch where two lines join isn't marked at 30° or more. It's marked at 14° or less for a least gap of 6 to 20 pixels, and at 8° or less for one of 3 to 6. That's on generated wedges at any slant.
- A deep slot is marked by fine and coarse cones alike, on generated slots at any slant, whether its mouth is open or shut.

Indexes and integer arithmetic are checked at run time, where they aren't proved, so it isn't proved that no call panics.
