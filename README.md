# handmade

This Stet package makes a diagram look like a pencil sketch. You give it clean shapes with stable ids, a seed and a style, and it redraws them as wobbling pen strokes and hatching. It can then hide the ink that's behind other shapes, paint the strokes as SVG paths or polygons, and reveal them gradually. A shape's strokes stay put however the rest of the drawing changes.

## A first drawing
Add the package to your program with `stet add PATH/TO/THIS/FOLDER drawing/handmade`. Save this as your program's main.stet, and run `stet run main.stet > cards.svg`. It draws a shaded card with a disc in front of it, once finished and once halfway through:

```stet
import drawing/handmade { Contour, Fill, Shape, Stroke, point }

fn main() {
  card = Shape {
    id: "card",
    outline: Contour.rectangle(point(20.0, 20.0), 120.0, 70.0),
    fill: Fill { pattern: :zigzag },
  }

  disc = Shape { id: "disc", outline: Contour.circle(point(140.0, 80.0), 35.0) }
  shapes = [card, disc]

  // Sketch the shapes. The same seed always gives the same strokes.
  strokes = handmade.sketch(shapes, seed: 7)

  // Let each shape hide the ones before it.
  shown = handmade.hide(strokes, handmade.stack_of(shapes))

  // Reveal what the pen has drawn when it's halfway through.
  half = handmade.drawn_so_far(shown, handmade.pen_distance(shown) / 2.0)

  Console.print("<svg xmlns='http://www.w3.org/2000/svg' viewBox='0 0 400 130'>")
  paint(shown, 0)
  paint(half, 200)
  Console.print("</svg>")
}

// Paints each stroke as a filled path, this far to the right.
fn paint(strokes: [Stroke], x: Int) {
  for stroke in strokes {
    Console.print("<path transform='translate({x})' d='{handmade.svg_path(stroke)}'/>")
  }
}
```

For a whole diagram in color, with arrows, stacked cards and labels, run `stet run demo/main.stet > sketch.svg` in this folder.

## Calls
| Call | What it returns |
|-|-|
| `sketch(shapes, seed, style, max_points)` | The strokes of each shape in turn: its outline, its heads, its holes and then its hatching |
| `hide(strokes, stack, max_points)` | What still shows of the strokes, behind the layers that are in front of them |
| `stack_of(shapes, margin = 0)` | A layer for each shape, in order, that covers with its own outline and holes, filled or not |
| `silhouette(stroke)` | A polygon to fill by the nonzero rule, for renderers whose lines can't vary in width |
| `svg_path(stroke, places = 2)` | That polygon as the `d` of an SVG path, with from 0 to 100 decimal places |
| `pen_distance(strokes)` | How far the pen travels on the paper |
| `drawn_so_far(strokes, distance)` | The strokes after the pen has gone that far. To animate, run it from 0 to `pen_distance` |

## Sketching
### Shapes
A `Shape` has an `id`, an `outline`, and optionally `holes`, a `fill` and arrowheads. Make an outline or a hole with `Contour.line`, `polyline`, `polygon`, `rectangle`, `rounded_rectangle`, `ellipse`, `circle` or `curve` (a cubic Bézier). A contour is just a list of `points`, so you can join several or supply your own. The pen draws it one *side* at a time. A side runs from corner to corner, or is the whole of a contour that has no corners.

A `Fill` has a `pattern`, which is `:zigzag`, `:crossed` or `:parallel`. The `gap` between its rows is 8 unless you give another, and their `angle` is -45 degrees. A row isn't drawn where it falls right on an edge or only touches a tip.

`sketch` returns strokes in drawing order. A `Stroke` has a `shape_id`, a `role` (`:outline` or `:hatching`) and `points`. Each point has a place `at`, a `width`, and the `ideal` place that the pen was aiming for. Shapes don't affect each other, so you can sketch just the one that changed, or sketch each with its own style.

### Arrowheads
An open outline can have a head at either end, or both. A shape's `start_head` and `end_head` are their lengths, as in `end_head: 14.0`. They go from 0 to 10¹², and the default of 0 means no head.

A head is two barbs of that length, which run back from the end at 30° to either side of the outline's straight line there, however short that line is. Repeated points don't count, and an outline that's only a dot, or is empty, gets no heads.

- Each barb is one `:outline` stroke, from the tip outward. Both begin exactly where the line's ink begins or ends, so nothing pokes through.
- Barbs come after the outline's strokes and before any hole's, the start's head first. In a head that points toward greater x, the barb with the lesser y is first, and that order turns with the head.
- The tip is part of the barbs, so it strays by no more than `max_stray_fraction` of their length. Adding or resizing a head can therefore steady the side that it's on. It leaves alone the other sides, the other head and the holes.
- Barbs count toward `max_points`, and are painted, revealed and hidden like any other stroke. They add nothing to their shape's cover. The one tip is a promise of `sketch`, and a cover in front may cut it off.

### Style
Pass a `Style` to change how the hand draws, as in `sketch(shapes, seed: 7, style: Style { bow: 4.0 })`. Lengths are in your shapes' units. The defaults suit pixels, so for other units scale them all, and the fill's gap too.

| Setting | Default | What it sets |
|-|-|-|
| `bow` | 2.5 | The most that a stroke slowly curves away from its line |
| `tremor`, `tremor_spacing` | 0.5, 9 | The most that it shakes, and the distance between shakes |
| `overshoot` | 5 | The most that it runs past a corner or an end |
| `lift_spacing` | 260 | About how far the pen goes along an outline before it lifts |
| `max_stray` | 8 | The farthest that any point may be from its ideal line |
| `max_stray_fraction` | 0.1 | The same, as a fraction of the length of its side, loop, barb or line of hatching |
| `width`, `hatching_width` | 1.8, 0.9 | The pen's usual width |
| `pressure_variation` | 0.45 | The fraction of that width which pressure may add or take away |
| `corner_angle` | 30 | A turn of more degrees than this is a corner |

Near a corner, the limit on wobble and overshoot comes from the shorter of the two sides, so a long edge doesn't bury a small notch. A head and the side that it's on limit each other in the same way.

## Hiding
`hide` is a separate step after sketching. It takes ink away and paints nothing over it, so what it returns suits a transparent export, a plotter or `drawn_so_far`.

It takes a *stack*, which is a list of layers from back to front. A `Layer` has an `id`, and optionally a `cover`. A stroke belongs to the layer with its shape's id, and only later layers' covers hide it. With no such layer, it's behind them all.

A `Cover` hides what's inside its `outline` and outside all its `holes`, each by the even-odd rule. An open contour encloses nothing. It also hides whatever is nearer than its `margin` to any of its contours, open or closed, so a connector can clear a gap where it crosses another. The margin is 0 unless you give another. With `hatching_only`, it leaves outlines alone.

`stack_of` makes a layer for each shape, and you can add your own. To clear the hatching behind a label in the first drawing, import `Cover` and `Layer` too, and put this in place of the line that calls `hide`:

```stet
label = Cover {
  outline: Contour.rectangle(point(30.0, 30.0), 50.0, 16.0),
  margin: 3.0,
  hatching_only: true,
}

shown = handmade.hide(strokes, handmade.stack_of(shapes) + [Layer { id: "label", cover: label }])
```

- What counts is the middle of the ink, straight from point to point, and not its width or its ideal line.
- Each cover is judged alone. Ink that only touches or runs along the edge of what it hides stays unbroken.
- A stroke is cut right at that edge. A new end's `width` and `ideal` are in proportion between those of the points on each side. Each piece is a stroke with the same id and role, in the same order and direction.
- A cut piece that's no longer than its own greatest width is a speck, and is dropped. A stroke that loses nothing comes back identical, however short.
- Strokes are first read as painting reads them, and one with no points left is dropped.

## Painting
A stroke's width varies along it, and few renderers can draw such a line. So `silhouette` returns the edge of its ink as a polygon, and `svg_path` returns that polygon as the `d` of an SVG path. Fill either by the nonzero rule, as SVG and canvas do by default.

You can change a stroke before you paint it. `silhouette` and `svg_path` leave out any point whose width, or either coordinate of its `at`, is NaN or beyond ±10¹⁵, and draw the rest as if it weren't there. In the points that remain, a negative width counts as 0. With none left, the polygon and the path are empty.

## Revealing
To animate a drawing, call `drawn_so_far` for each frame, with a distance that runs from 0 to `pen_distance`, and paint what it returns. Both read strokes as painting does. The pen goes straight from the good point before a bad one to the good point after, and a stroke with no points left is dropped.

## When a call fails
`sketch` fails with a `Problem` if two shapes share an id, a setting is out of range, a coordinate is NaN or beyond ±10¹², a filled shape isn't closed, a head's length is out of range (`:bad_head`), a closed outline has a head (`:not_open`), or the drawing is too big.

`hide` fails with a `HidingProblem` that names the layer if an id is repeated (`:duplicate_id`), a cover's coordinate is NaN or beyond ±10¹² (`:bad_coordinate`), or a margin isn't from 0 to 10¹² (`:bad_margin`). It fails too if what it would return is too big.

`svg_path`'s `places` must be from 0 to 100. Outside that range it panics, which stops your program and isn't a `Problem` that you can catch, so check a number that comes from a user.

## Limits, allowances and timings
### The limit on points
`max_points` limits the points of all the strokes together, and is 10,000,000 unless you give another, as in `sketch(shapes, seed: 7, max_points: 100_000)`. A drawing with exactly that many is drawn. One with more fails with `:too_big(id, limit)`, which names the first shape that takes the total past the limit. Any other problem is reported first, and a negative limit is `:bad_limit`. The limit never thins a drawing, so a saved one that's over the default looks as it did if you raise it.

Rows of hatching take time even where they leave no ink. So a drawing is also `:too_big` if its rows cross the edges of outlines and holes more times in all than the limit.

`hide` has its own `max_points`, which limits the points that it returns, with the same default and rules as `sketch`'s. Its `:too_big` names the shape whose stroke goes past the limit. Crossings aren't counted.

### Large circles and narrow areas
A circle is 96 straight lines, and those are its ideal line. They're up to 0.054% of the radius inside the true circle, which is 0.5 at a radius of 1,000, and more than the default `max_stray` from about 15,000. For a rounder one, give `Contour.polygon` more points.

An area that's no wider than the gap may get no hatching: a bar of 400 by 4, shaded along its length, gets none. A smaller gap helps.

### Moving a shape
A shape that's only moved, with its holes, has the same strokes: as many, in the same order, with as many points, each moved along with it to within 0.000001. **That holds for shapes of ordinary pixel sizes, up to a million units from the origin.** There, rounding bends the shape itself by about 10⁻¹⁰. So keep every straight line of its outline and holes, from one point to the next, longer than 0.01, apart from repeated points. That includes a line in the middle of a long side. Keep its gap at least 0.1 too, and if a row crosses an edge at less than about 0.01°, expect that line's end to slide by more than 0.000001. A line can also come and go if a corner misses its row by just the margin for touching it, about 0.0000001 at the usual gap, to within that rounding.

A head moves with its shape, within the limits above, if the straight line that aims it is at least a thousandth of the head's length. Rounding turns a shorter line enough to swing the barbs by more.

Shapes and covers that are dragged together leave the same pieces: as many, with as many points, each moved along to within 0.000001. That holds within the same limits. If ink meets the edge of what's hidden at less than about 0.1°, expect that end to slide by more. A cut or a piece can also come and go if it misses an edge, or the length of a speck, by just the distance for touching, about 0.00000012, to within rounding.

### Rounding at the edge of a cover
**The allowance for rounding is 0.0000003 within a million units of the origin,** however long the lines that meet there. Ink that's nearer than this to the edge of what's hidden may stay or go, and a piece that's longer than its width by less may be a speck. Farther out, or with a margin of over a million, it grows to 10⁻¹³ of that distance or that margin.

### The time and memory of sketching
There's about one point for every third of `tremor_spacing` that the pen travels. 10,000 small hatched boxes make 3.8 million points, in about 0.4 s and 200 MB. **Allow about 120 bytes for each point of the limit, so 1.2 GB and 2 s for the default,** whether the drawing is drawn or refused. That's on top of what's in proportion to your shapes themselves. Each stroke also has its own copy of its shape's id, so limit the length of ids that come from strangers.

### The time and memory of hiding
Hiding 10,000 overlapping hatched boxes, with 3.8 million points, takes about 1.5 s. Edges that are far from some ink add little to that, whether they're another cover's or the detail of the one that hides it, and whatever order the strokes are in. What they do add goes to sorting them out. For 100,000 small marks, with 3.6 million points, that are scattered among the edges:

| The covers | Time to hide |
|-|-|
| None | 0.3 s |
| A chart with 100,000 points, or 10,000 slanting lines side by side | 0.5 s |
| 10,000 frames, one inside the next | 2 s |
| 10,000 long lines that cross each other at random | 2 s |
| 10,000 round frames, one inside the next, with 1.9 million edges | 10 s |
| 10,000 large frames that all cross each other | 12 s |

Long edges that cross each other cost the most, since their time goes with their number times the square root of the number of marks.

Ink does take time for each edge that's close by and doesn't hide it, and the limit doesn't bound that. A pile of 2,000 identical boxes takes about 3 s, and one of 10,000 over a minute. A wide margin brings more edges close, so a margin of 400 on a circle of 100,000 points takes about 3 s over dense hatching, against 0.2 s with none. Allow about 80 bytes for each point of the limit, on top of the copies of ids and what's in proportion to your strokes and stack.

## What's proved and what's tested
Each rule is under one of three headings. A proved rule holds for every input. The proofs say what a call returns or fails with, and not that it never panics or stalls.

### Proved
**Sketching**
- With the same seed and style, a shape has identical strokes in any two drawings, whatever else is in them, in whatever order and with whatever limits.
- A drawing never has more points than its limit, and any two limits that accept it give identical strokes.
- A drawing is refused for its size only if its points, or the crossings that `sketch` counts, are past the limit, and the `Problem` names the first shape where that happens.
- `sketch` fails for just the reasons above, and is never `:too_big` if there's another problem.
- On a side, each point's `ideal` place is on the contour that you gave, apart from rounding and repeated points. If the whole contour is within a million units of the origin, a repeat is at most 0.000000002 from the point that it repeats.
- No part of an outline or a hole is left out. Each part is within a stroke that aims at both ends of its stretch, and at every bend between them.
- No side runs on past a turn that `sketch` takes for a corner, and a side's length is the sum of its straight lines.
- A line and its two barbs meet at exactly one tip. The barbs come right after the outline's strokes, and begin on the very point where its ink begins or ends.
- In a barb or in hatching, each point's `ideal` place is on a straight line that `sketch` planned for it, supposing that the line's numbers are finite.

**Hiding**
- `hide` never returns more points than its limit.
- It refuses a bad stack or a negative limit first, and otherwise fails only with `:too_big`.
- Each stroke that it returns has the id and role of one that you gave, and at least one point. Apart from its two ends, its points are an unbroken run of that stroke's, as painting reads them.

**Revealing,** whatever numbers are in the strokes
- `drawn_so_far` returns a beginning of the drawing as painting reads it, unchanged apart from the point at the pen's tip. For a distance above 0, a greater one keeps all of it but that point.
- Every stroke that it returns has points, and they can all be painted, including the tip.
- For a distance above 0, the pen stops in the first step, from one point to the next, that would go past it.
- `pen_distance` is the sum of all the steps between the points that painting reads.

### Checked for every point as it's made
Wobble is scaled to fit the limits on stray, and a point that rounding still carries too far is put on its `ideal` place. It's proved that, with this check, no point that `sketch` returns is farther from that place than:
- `max_stray`.
- `max_stray_fraction` of the length of its side, or of the line that was planned for its barb or hatching, if that line's numbers are finite.
- On a side, that fraction of a neighboring side's length plus the distance along to it.
- In hatching, half the gap.

### Only tested
Most of these are tested on generated shapes, styles and seeds.

**Sketching**
- The sides and barbs agree with a plain model. So the right turns count as corners, a side ends nowhere else, and its points come in order.
- The lines that are planned for barbs and hatching have the right place, direction and length, their numbers are finite, and all of each is drawn.
- The ink between points keeps to `max_stray` and `max_stray_fraction`. A barb steadies near a shorter side, as a side does.
- Hatching aims only inside a shape and outside its holes, never along or across an edge, and leaves no bald patch.
- Strokes move with their shape, within the limits above, even where hatching meets an edge or a corner.
- Adding or resizing a head leaves alone the other head, the holes and the sides that it isn't on.
- Adding a last hole or a fill leaves a shape's earlier strokes alone. Dragging a corner leaves alone the sides that don't touch the ones that it moves, unless it makes or flattens a corner.
- Bow and tremor each show, and pressure, overshoots and lifts keep to the style. Each side, barb, hole and line of hatching has its own look, even if another is the same size.
- Crossings are counted correctly. Each problem other than `:too_big` is reported as the right `Problem`, and names the right shape.
- `sketch` doesn't panic or stall, at sizes and spacings from the least to the greatest.
- Large drawings take time in proportion to their points (test/sketch_large.stet), and those that are too big are refused quickly (test/sketch_limit.stet).
- Nine recorded drawings keep every point and width, to six decimal places (tests/saved.tests).

**Hiding**
- Hiding leaves the same pieces as a plain model of the rules above, in the same order, even where ink touches an edge and after a drag. So it cuts in the right place, no hidden ink is left, and no other ink is moved or lost.
- `hide` is `:too_big` only past its limit, and each problem names the right layer or shape.
- It doesn't panic, whatever numbers are in its strokes and covers.
- Neither far covers nor a cover's far detail stall it, with the ink sorted or scattered (the scripts in test/ whose names begin with `hide_`).

**Painting and revealing**
- A stroke can be painted or revealed without a panic, whatever numbers are in it, and painting's reading of it keeps every good point.
- A silhouette is the ink of a round pen, and keeps what earlier frames showed, to within 6% of the pen's radius.
- The pen's tip is at the right place within its step, and `drawn_so_far` shows everything at `pen_distance`.

The figures for memory are neither proved nor tested. They were measured by hand.

## Working on the package
Start with handmade.stet, which has the public types, the calls and their claims. Its parts, in parts/, check the input and plan and draw each shape. The pen is in hand/, hiding is in hiding/, painting and revealing are in output/, and they all use geometry/.

The tests of the public calls are in tests/, a module's own tests are beside it, and the scripts in test/ time large drawings. Run `stet prove --thorough` and then `stet test --thorough --scripts` to check everything.
