# mehndi
This is a Stet package for planning henna designs. You give it the outline of a hand, some guide lines and your own bitmap motifs. It bends whole motifs along each line, narrows them where they would fold, and paints them with smooth edges. Then it marks where the painted lines are too close together for a paste cone to pipe.

## Planning a design
Start a program, and add the package to it:

```sh
stet new plan tool empty && cd plan
stet add PATH/TO/THIS/FOLDER art/mehndi
```
Save this as src/main.stet, and run it with `stet run`. It draws a frame of beads on a palm, and looks for gaps of less than 3 pixels. All lengths are in pixels, with y going down.

```stet
import art/mehndi { Bitmap, Design, Guide, Ornament }
import vectors { vec2 }

fn main() {
  palm = [vec2(20.0, 20.0), vec2(380.0, 20.0), vec2(340.0, 380.0), vec2(60.0, 380.0)]
  var design = Design.new(mehndi.fill_outline(400, 400, palm))

  // 255 is paste and 0 is bare skin. For a scan, use Bitmap.new(width, height, pixels).
  bead = Bitmap.filled_by(32, 32, (x, y) => {
    if vec2(F64(x) - 15.5, F64(y) - 15.5).length() < 13.0 { 255 } else { 0 }
  })

  tile = Bitmap.new(1, 1, [255])
  beads = Ornament.new(border: bead, corner: tile, width: 20.0, corner_degrees: 45.0)

  // A closed line that ends on its first point is kept whole.
  start = vec2(100.0, 100.0)
  frame = [start, vec2(300.0, 100.0), vec2(300.0, 300.0), vec2(100.0, 300.0), start]
  design.draw(Guide.closed(frame), beads)

  paste = design.paste()
  crowding = design.crowding(least_gap: 3.0)
  Console.print("{paste.width} by {paste.height}, with {crowding.spots.size} crowded places")
}
```
It prints `400 by 400, with 8 crowded places`. Those are where a bead nearly touches a corner tile.

To see a whole hand, run `stet build demo/main.stet -o tmp/demo && tmp/demo` in this folder. It saves a bride's design as design.png, and again as crowded.png with the tight places in blue.

### Words that this page uses
- A **band** is an ornament that's been laid along one guide line. It's made of **pieces**, which each show one motif, and each piece of the border motif is a **repeat**.
- A bend's **turn** is how far the line changes direction, so 0° is straight on. A bend that's sharper than the ornament's **angle** gets a corner piece. A **stretch** is the part of a band between two corners or ends.
- The **reach** is how far a band looks on each side of a point, to measure a bend or to smooth the line. It's a quarter of the band's width, and at least 6 pixels on a line that's drawn with a mouse.
- The **kept line** is the part of a guide line that the band follows. It leaves out a pen's rests near either end, the hooks at the ends of an open line, and what a closed line has past its start.
- The **least gap** is the narrowest strip of bare skin that your cone can leave.

### The calls
| Call | What it does |
|-|-|
| `fill_outline(width, height, outline)` | It makes a bitmap of the skin inside an outline. |
| `Design.new(skin)` | It starts a design on that bitmap, or on a mask of your own. |
| `Guide.open(points)`, `Guide.closed(points)` | They take a line, as a few vertices or as a pen's or a mouse's raw points. |
| `Guide.filled(points)` | It takes a closed line whose inside hides lower levels too. |
| `Ornament.new(border, corner, width, end, corner_degrees)` | It prepares motifs for any number of lines. The last two are optional, and the angle is 50° by default. |
| `Layer.new(level, clearance)` | It says how far in front a band is, and how much room it keeps. Both are 0 by default. |
| `design.draw(guide, ornament, layer)` | It paints a band. The layer is optional. |
| `design.draw_counted(guide, ornament, count, layer)` | It paints a band that has just that many repeats. |
| `design.paste()` | It returns what shows of the design, as how much of each pixel is covered. |
| `design.crowding(least_gap)` | It returns a bitmap of `marks`, and a list of `spots` with each one's place and gap. |
| `ornament.lay_out(guide)`, `ornament.lay_out_counted(guide, count)` | They return the pieces and their textured quadrilaterals, without painting them. |

Bad input fails with a `Problem`, a bad layer with a `BadLayer`, and a bad count with a `BadCount`. The package reads and writes no files.

### Drawing motifs
A motif's height is scaled to the band's width. Its top is on the left of the line's direction, which is the outside of a clockwise ring.
- A **border** is one repeat of a band that runs from left to right.
- A **corner** is a square that the band enters on the left and leaves at the bottom. It's skewed for other turns than 90°, and mirrored for a left turn.
- An **end** joins the band on its left and has its tip on the right. It's mirrored at a line's start.

### Choosing how many repeats a band has
A count is the number of repeats in the whole band. They're stretched or squeezed to fill it, while corner and end pieces keep their size. A ring's first repeat begins at its first point, so rings line up if they start at the same angle and one's count is a multiple of the other's.

Put this in place of the example's `draw`. It draws a ring of 12 beads, 24 that line up with those, and 12 more that are set between the first.

```stet
for (radius, count, degrees) in [(50.0, 12, 0.0), (85.0, 24, 0.0), (120.0, 12, 15.0)] {
  ring = List.filled_by(360, at => {
    angle = (degrees + F64(at)).to_radians()  // Clockwise from the top.
    vec2(200.0, 200.0) + vec2(angle.sin(), -angle.cos()) * radius
  })

  design.draw_counted(Guide.closed(ring), beads, count)
}
```

### Tucking one band behind another
A band on a higher **level** is in front. It hides all lower levels within its **shape**, which is its paste and the skin that the paste shuts in, and within its **clearance** of that. A filled band's shape also has all that its kept line winds round. On one level, bands overlap. You can draw in any order, and look at the design or its crowding at any time.

Put this in place of the example's `draw`, and add `Layer` to its imports. It runs a chain behind the frame, which stops 4 pixels short of it and doesn't show inside.

```stet
design.draw(Guide.open([vec2(30.0, 60.0), vec2(350.0, 340.0)]), beads, Layer.new(level: -1))
design.draw(Guide.filled(frame), beads, Layer.new(clearance: 4.0))
```
**Make a clearance a pixel more than your least gap,** since one that equals it can be marked as crowded. And give `Guide.filled` your own list of points, as this does. A closed guide's `points` leave out the last one if it's the same as the first, so they forget that the line was ended there.

## What's proved
These hold for every call that returns, with a count or without one.

**Painting**
- No pixel of a design has more paste than its bitmap of the skin has skin.
- While the bands are all on one level, drawing one makes each pixel the darker of what it was and what that band gives on a bare hand.
- At any levels, the order of two bands makes no difference, and no pixel is darker than the darkest band there would make it alone.
- Where a band hides all of a pixel, a band on a lower level makes no difference there. Where no higher level hides any of it, a band loses none of its paste.

**The pieces that are laid out**
- Every repeat and end piece shows all of its motif, once, though it may be narrowed, even to nothing.
- With no count, a stretch has the number of repeats that's nearest to what would fit unstretched, with each length rounded up to 1/256 of a pixel. That's at least 1, unless its corner or end pieces leave next to no room.
- A band with a count has exactly that many repeats, unless it's refused. A count that isn't from 1 to 1,000 is always refused, and a refusal leaves the design as it was.
- A count is divided into a share for each stretch, which is the nearest number for one length of repeat, as far as the stretch's limits allow. No share has more repeats than its stretch has pixels, to within 1/16 of a pixel. None is 0 if its stretch has a pixel of room and would have a repeat with no count.
- The room that a stretch has for repeats is cut into parts that fill it exactly, and are equal to within 1/256 of a pixel.
- A band has no crack, and a closed one joins, since each quadrilateral begins on exactly the edge where the last one ended. The exception is a corner piece that's a diamond, which lies over the ends of its two stretches.
- No quadrilateral folds, which means that its two edges across the band don't cross, to within about a millionth of a pixel. That supposes that the band's places, directions and widths come out finite and in range.

**Crowding**
- `crowding` accepts just the least gaps that are finite and not negative. Its marks are only on bare skin, each spot's gap is under the least gap, and the narrowest spot comes first.

The rules about levels suppose that working out a band's shape doesn't panic. Every loop ends. For the one that paces along a line, that's checked on every call, and it panics after twice the steps that it should need. It isn't proved that no call panics, since some indexes and arithmetic are checked at run time.

## What's only tested
The proofs leave out these jobs. The tests try them on examples and on generated input, and compare most of them with slow, plain versions.
- **Making the skin from an outline** is only tested.
- **Choosing the kept line** is only tested, on lines with hooks, rests and overruns.
- **Finding corners** is only tested, at every whole degree, and on lines that are given as vertices, by a pen or with a mouse. So is what a corner piece shows, and that only a hairpin gets a diamond.
- **Measuring a band** is only tested. That's how long its stretches and pieces are, and that the motifs are put on the equal parts. It's also that the band keeps its width where it has room, and that its quadrilaterals are finite, in range and convex. Lengths are measured independently on straight legs and ovals, but along the package's own smoothed line on scribbles.
- **Fitting a count to a band** is only tested. That's whether it's accepted whenever there's room, that each stretch gets its own share, and that rings line up.
- **Painting one band** is only tested. That's whether it shows the pieces that were laid out, has smooth edges, stays sharp one way when it's squeezed the other, and is no darker where it crosses itself.
- **Which pixels a shape, a fill or a clearance hides** is only tested, to within a pixel and a quarter of a pixel's center. So is the seamless join of a line from behind.
- **Finding and measuring the crowded places** is only tested, on lines, dots, wedges, slots, necks and cells at any slant. Gaps are measured to within a pixel, down to a hairline of 1.35 pixels, and each patch of marks has one spot.

The limits below are only tested or measured too, where they don't repeat a proved rule.

## Limits
NOTES.md has some finer rules than these.

### Sizes and motifs
- A bitmap has 1 to 32,768 pixels on a side, coordinates are within a million pixels of 0, and a band is 1 to a million pixels wide. A count is from 1 to 1,000, a level from -100 to 100, and a clearance from 0 to 200 pixels.
- Use enough pixels that the thinnest line and the least gap are each at least three wide. The demo has ten to a millimeter. Where lines that are only a pixel wide cross or join, they're often marked as crowded when they aren't.
- An end motif can narrow a band that has a corner near its end. With square motifs, a band narrows at a right angle unless its last leg is about one and a half widths long.
- A one-sided border breaks at a left turn, since the corner motif is mirrored there and the border isn't. So on a clockwise L of petals that point out, the one at the inner corner points in.

### Corners
A slip or a shake that's much smaller than the reach adds no corner piece, even beside a corner. Two bends each get their own if they're 25° sharper than the angle, and 2 pixels further apart than the reach.
- Bends that are within the reach of each other share one piece at most. From vertices or a pen's exact points, that's at one of the bends. From a mouse or a shaky pen, it may be a few pixels along the leg between them.
- Between the reach and 2 pixels more, a mouse's rounding decides whether there's one piece or two. Even a little past that, it loses one about once in 20,000 pairs.

### Lines that are drawn with a mouse
A line counts as a mouse's if it turns anywhere between two moves of whole pixels, and one of them is shorter than 12. So **pass a mouse's points as they came,** without scaling or rotating them, or a thin band will get false corners and narrow.
- A bend that's within 25° of the angle may or may not get a corner piece. A piece is nearly always within a pixel and a half of its bend, and seldom 3 away.
- A zigzag whose legs are shorter than 6 pixels may lose its corners and be smoothed away. On other lines, a thin band can follow much smaller shapes.
- A curl may be taken for corners, if its radius is under about 12 pixels at an angle of 50°, or 30 pixels at 30°.

### Hooks
A pen flicks back as it lands and lifts. So the first or last bit of an open line is dropped if it turns by more than a right angle, and is shorter than both the reach and a quarter of the line. That's so whatever the ornament's angle is, and the band then ends at the turn.
- A bit that's as long as the reach stays. If it never gets that far from the end, it's no corner either, and may narrow the band.
- A rounded hook is judged and cut where it sticks out farthest. So a wide curl has to come further round than a sharp flick does.
- A mouse's hook leaves nine tenths of the band's width, if it turns by 125° or more and is 2 pixels shorter than the reach.
- One hook is dropped from each end, even if what's left ends in another.

### Closed lines that run past their start
The end of a closed line is its last three band widths, or its last quarter if that's less. If the end comes within half a width of the first point, the line closes where it's nearest, or at the later place in a tie, and the remainder is dropped. If that place is the last point, or the end doesn't come that close, the last point is joined straight back to the first. So **to keep a shape as it is, end it on its first point.**

The distance that the line misses its start by is spread over three widths on each side of the join, where the line moves by up to half of it. The miss neither makes a corner nor takes one away, and the band keeps nine tenths of the width that it would have had.
- Closing the largest miss turns the line by 5°. Near the join, that can narrow the band further at a corner that's sharper than about 145°, or whose piece already fills its legs.
- If the end passes the start at a slant, that's a real bend, and it gets a corner piece if it's sharp enough. So does a corner that the line goes round twice, once after its start and again before it closes.
- A shape that's less than six widths round is skewed as a whole. If it's less than twice as long as its miss, it's joined straight back from where it's cut.

### A pen that rests
A rest is where a line turns back more than once within a pixel. Near either end, it's cut down to the point where the pen came to it. So shaking that stays within half a pixel of one place adds no length to a hook, or to the end of a closed line.
- A shake that's more than a pixel across counts as line, and so do some of a mouse's among more than two pixels. Enough of those keep a hook or an overrun.
- Where the points are under a pixel apart, the last few before a rest can't be told from its shakes. So the line may end up to a pixel sooner, and a bit that's that much too long for a hook may be dropped.
- A zigzag whose legs are a pixel or less is a rest too, so it loses its teeth near the ends.
- A closed line that rests near an end, and finishes within a pixel of its first point, counts as ended on that point.

### Counts
- On a band with corners, **the repeats are all one length only if the count divides among its stretches.** Otherwise each stretch takes the nearest whole number. So a square with a count of 8 has two on each side, but with 6, two of its sides have one that's twice as long.
- A count is refused with `:too_few(least)` if it would leave a stretch bare, as 3 would on that square. But a stretch that has no repeat with no count, or has under a pixel of room, may go without. Its corner and end pieces then share it.
- A count is refused with `:too_many(most)` if any repeat would be shorter than a pixel, and with `:out_of_range` if it isn't from 1 to 1,000.
- A ring is smoothed, with or without a count, which can move its start by a fraction of a pixel, or 1/64 of a wide band's width. A closed line that has corners starts at the first of them.
- The count that would fit anyway is laid out just as no count is, if its repeats are a pixel long or more. There, a ring's later repeats may begin late by 1/1,000 of a pixel for each that it has.

### Shapes and clearances
A band hides lower levels even where it's hidden itself, or off the hand. A pixel of a motif is paste if it's at least half covered, and a shape is stretched or squeezed with its motif. Skin isn't shut in if a path of bare pixels, side to side, leads to it from the band's outline. For a border, that's the top and bottom edges, and a path may cross into the next repeat. For an end, it's the right edge too. For a corner, it's the top and right edges, and the bottom left pixel.
- One bare pixel in a petal's outline opens the petal. And each motif is judged alone, so a corner or an end piece has to close its own rails.
- What's behind can show between two front bands that meet end to end, unless they have a clearance. One pixel is enough.
- A filled band's line runs along the middle of its motif. So a chain only gets that far between two petals. To let it go all the way, fill a thin ring at their base instead.
- A fill follows the line's own points. So where no paste covers it, a mouse's line cuts with a mouse's steps.
- A cut may be a pixel out, and a little more at a very sharp tip. A line that's thinner than a pixel keeps its clearance, but its cut may have steps, and a speck that's under half a pixel across may be missed.
- With no clearance, a line from behind runs into a motif's soft edge to join it, by a pixel of the picture, or of the motif if that's larger. So where a count stretches a motif a long way, the line runs further in along the band. A scan that's blurred more widely keeps a pale rim. So does a filled band, slightly, where the outer edge of its paste is within a pixel of its line.

### Slots, notches and cells
Lines that join are meant to touch, so the notch where they meet at 30° or more is never crowded. But a slot that's at least 2 pixels wide and five times as deep is marked by every least gap that's a pixel or more above its width. Between those, a narrow gap that closes is marked if it goes on for more than twice the least gap, or three times its own width and at least 6 pixels.
- Rounding can take a few pixels off a slot's depth. So one that's from three to five times as deep as it's wide may be missed by a coarse cone, though it seldom is at four times, unless it's under 3 pixels wide.
- A slot that's shallower than that is marked by a fine cone, if it's over twice as deep as the least gap, and passes for a notch with a coarser one. At a slant it may be marked anyway, and often is if it's more than 6 pixels wide.
- A long wedge is marked at 14° or less by a least gap of 6 to 20 pixels, and at 8° or less by one of 3 to 6. From there to 28°, pixels decide. A wedge of 12° or less is marked by a coarser cone too, if it's 20 pixels long or more. A shorter one may pass for a notch, unless it's over twice as long as the least gap.
- A closed cell is marked if it's a pixel too narrow. A triangle or a parallelogram with a pixel to spare isn't, if its corners are 30° or more. The neck of a pocket is marked, if the pocket is 5 pixels wider.

### Time and memory
test/large.stet times these on 3,960 by 5,640 pixels, which is a hand at 600 dots to the inch. They take this long on four cores of a Xeon, in under 300 MB.

| Work | Drawing | Finding crowding |
|-|-:|-:|
| The demo's design, on two levels | 0.4 s | 0.1 s |
| Twenty filled rings, 10 cm across, on twenty levels with a clearance | 1.7 s | 0.1 s |
| A scribble of 200,000 points, in a band 3 mm wide | 0.6 s | 0.3 s |
| The same scribble on whole pixels, in a band 4 pixels wide | 0.2 s | not timed |
| Ten fringes 5 mm wide, with coarse or fine slots, running any way | not timed | 0.1 to 0.5 s |

- A band with a count has its line measured twice.
- A design on one level works out no shapes. With a second level, each band takes two to five times as long, and those that were drawn before catch up at once. A motif's shape is found again for each band, which takes a tenth of a second for a scan of 2,000 by 2,000 pixels.
- An ornament takes about 17 bytes for each pixel of its motifs. A design that's all on one level keeps one of those bytes, and each guide line, in case another level is drawn later. A level's memory goes by how much detail it has, and twenty take about twice what one does.

## Finding your way in the code
mehndi.stet lists what callers can use, and the rest is in core/. kept.stet decides which part of a line is kept, corners.stet finds its corners, and strip.stet lays the pieces along it. design.stet paints them, cover.stet works out what they hide, and crowding.stet marks the gaps. proved.stet states the rules about several bands, and tests/ has a file for each feature. .ci/run has the commands that prove and test it all.
