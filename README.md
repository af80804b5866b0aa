# handmade

A Stet package that redraws clean shapes as wobbling pen strokes and hatching. Give it shapes with stable ids, a seed and a style. It returns strokes in drawing order, with a width at each point. A shape's strokes stay put however the rest of the drawing changes.

Add it to your program with `stet add PATH/TO/THIS/FOLDER drawing/handmade`. This prints a shaded card with a hole in it, as SVG:

```stet
import drawing/handmade { Contour, Fill, Shape, Style, point }

fn main() {
  card = Shape {
    id: "card",
    outline: Contour.rectangle(point(20.0, 20.0), 160.0, 90.0),
    holes: [Contour.circle(point(100.0, 65.0), 25.0)],
    fill: Fill { pattern: :zigzag },
  }

  strokes = handmade.sketch([card], seed: 7, style: Style { bow: 4.0 })

  Console.print("<svg xmlns='http://www.w3.org/2000/svg' viewBox='0 0 200 130'>")
  for stroke in strokes { Console.print("<path d='{handmade.svg_path(stroke)}'/>") }
  Console.print("</svg>")
}
```

demo/main.stet draws a whole diagram in color, with arrows, stacked cards and labels: `stet run demo/main.stet > sketch.svg`.

## Shapes
A `Shape` has an `id`, an `outline`, and optionally `holes`, a `fill` and arrowheads. Make an outline or a hole with `Contour.line`, `polyline`, `polygon`, `rectangle`, `rounded_rectangle`, `ellipse`, `circle` or `curve` (a cubic Bézier). A contour is just a list of `points`, so you can join several or supply your own.

A circle is 96 straight lines, and those are its ideal line. They're up to 0.054% of the radius inside the true circle, which is 0.5 at a radius of 1,000, and more than the default `max_stray` from about 15,000. For a rounder one, give `Contour.polygon` more points.

A `Fill` has a `pattern` (`:zigzag`, `:crossed` or `:parallel`), a `gap` between its rows (8) and an `angle` in degrees (-45). A row isn't drawn where it falls right on an edge or only touches a tip. An area that's no wider than the gap may get no hatching: a bar of 400 by 4, shaded along its length, gets none. A smaller gap helps.

A shape that's only moved, with its holes, has the same strokes: as many, in the same order, with as many points, each moved along with it to within 0.000001. **That holds for shapes of ordinary pixel sizes, up to a million units from the origin.** There, rounding bends the shape itself by about 10⁻¹⁰. So keep every straight line of its outline and holes, from one point to the next, longer than 0.01, apart from repeated points. That includes a line in the middle of a long side. Keep its gap at least 0.1 too, and if a row crosses an edge at less than about 0.01°, expect that line's end to slide by more than 0.000001. A line can also come and go if a corner misses its row by just the margin for touching it, about 0.0000001 at the usual gap, to within that rounding.

## Arrowheads
An open outline can have a head at either end, or both. `start_head` and `end_head` are their lengths, from 0 to 10¹², and the default of 0 means no head:

```stet
link = Shape {
  id: "link",
  outline: Contour.line(point(20.0, 50.0), point(180.0, 50.0)),
  end_head: 14.0,
}
```

A head is two barbs of that length, which run back from the end at 30° to either side of the outline's straight line there. Repeated points don't count, and an outline that's only a dot, or is empty, gets no heads.

- Each barb is one `:outline` stroke, from the tip outward. Both begin exactly where the line's ink begins or ends, so nothing pokes through.
- Barbs come after the outline's strokes and before any hole's, the start's head first. In a head that points toward greater x, the barb with the lesser y is first, and that order turns with the head.
- The tip is part of the barbs, so it strays by no more than `max_stray_fraction` of their length. Adding or resizing a head can therefore steady the side that it's on. It leaves alone the other sides, the other head and the holes.
- Barbs count toward `max_points`, and are painted, revealed and hidden like any other stroke. They add nothing to their shape's cover. The one tip is a promise of `sketch`, and a cover in front may cut it off.

A head moves with its shape, within the limits above, if the straight line that aims it is at least a thousandth of the head's length. Rounding turns a shorter line enough to swing the barbs by more.

## Calls
| Call | What it returns |
|-|-|
| `sketch(shapes, seed, style, max_points)` | The strokes of each shape in turn: its outline, its heads, its holes and then its hatching |
| `hide(strokes, stack, max_points)` | What still shows of the strokes, behind the layers that are in front of them |
| `stack_of(shapes, margin = 0)` | A layer for each shape, in order, that covers with its own outline and holes, filled or not |
| `silhouette(stroke)` | A polygon to fill by the nonzero rule, for renderers whose lines can't vary in width |
| `svg_path(stroke, places = 2)` | That polygon as the `d` of an SVG path, with from 0 to 100 decimal places |
| `pen_distance(strokes)` | How far the pen travels on the paper |
| `drawn_so_far(strokes, distance)` | The strokes after the pen has gone that far. To animate, run it from 0 to `pen_distance` |

A `Stroke` has a `shape_id`, a `role` (`:outline` or `:hatching`) and `points`. Each point has a place `at`, a `width`, and the `ideal` place that the pen was aiming for. Shapes don't affect each other, so you can sketch just the one that changed, or sketch each with its own style.

You can change a stroke before you paint it. `silhouette` and `svg_path` leave out any point whose width, or either coordinate of its `at`, is NaN or beyond ±10¹⁵, and draw the rest as if it weren't there. In the points that remain, a negative width counts as 0. With none left, the polygon and the path are empty. `pen_distance` and `drawn_so_far` read strokes in the same way. The pen goes straight from the good point before a bad one to the good point after, and a stroke with no points left is dropped.

`places` must be from 0 to 100. Outside that range `svg_path` panics, which stops your program and isn't a `Problem` that you can catch, so check a number that comes from a user.

`sketch` fails with a `Problem` if two shapes share an id, a setting is out of range, a coordinate is NaN or beyond ±10¹², a filled shape isn't closed, a head's length is out of range (`:bad_head`), a closed outline has a head (`:not_open`), or the drawing is too big.

## The limit on points
`max_points` limits the points of all the strokes together, and is 10,000,000 unless you give another, as in `sketch(shapes, seed: 7, max_points: 100_000)`. A drawing with exactly that many is drawn. One with more fails with `:too_big(id, limit)`, which names the first shape that takes the total past the limit. Any other problem is reported first, and a negative limit is `:bad_limit`. The limit never thins a drawing, so a saved one that's over the default looks as it did if you raise it.

Rows of hatching take time even where they leave no ink. So a drawing is also `:too_big` if its rows cross the edges of outlines and holes more times in all than the limit.

There's about one point for every third of `tremor_spacing` that the pen travels. 10,000 small hatched boxes make 3.8 million points, in about 0.4 s and 200 MB. **Allow about 120 bytes for each point of the limit, so 1.2 GB and 2 s for the default,** whether the drawing is drawn or refused. That's on top of what's in proportion to your shapes themselves. Each stroke also has its own copy of its shape's id, so limit the length of ids that come from strangers.

## Hiding what's behind
`hide` is a separate step after sketching. It takes ink away and paints nothing over it, so what it returns suits a transparent export, a plotter or `drawn_so_far`. This lets each shape hide the ones before it, and clears the hatching behind a label:

```stet
label = Layer {
  id: "label",
  cover: Cover {
    outline: Contour.rectangle(point(30.0, 30.0), 50.0, 16.0),
    margin: 3.0,
    hatching_only: true,
  },
}

strokes = handmade.sketch(shapes, seed: 7)
shown = handmade.hide(strokes, handmade.stack_of(shapes) + [label])
```

A stack lists layers from back to front. A `Layer` has an `id`, and optionally a `cover`. A stroke belongs to the layer with its shape's id, and only later layers' covers hide it. With no such layer, it's behind them all.

A `Cover` hides what's inside its `outline` and outside all its `holes`, each by the even-odd rule. An open contour encloses nothing. It also hides whatever is nearer than its `margin` (0) to any of its contours, open or closed, so a connector can clear a gap where it crosses another. With `hatching_only`, it leaves outlines alone.

- What counts is the middle of the ink, straight from point to point, and not its width or its ideal line.
- Each cover is judged alone. Ink that only touches or runs along the edge of what it hides stays unbroken.
- A stroke is cut right at that edge. A new end's `width` and `ideal` are in proportion between those of the points on each side. Each piece is a stroke with the same id and role, in the same order and direction.
- A cut piece that's no longer than its own greatest width is a speck, and is dropped. A stroke that loses nothing comes back identical, however short.
- Strokes are first read as painting reads them, and one with no points left is dropped.

**The allowance for rounding is 0.0000003 within a million units of the origin,** however long the lines that meet there. Ink that's nearer than this to the edge of what's hidden may stay or go, and a piece that's longer than its width by less may be a speck. Farther out, or with a margin of over a million, it grows to 10⁻¹³ of that distance or that margin.

Shapes and covers that are dragged together leave the same pieces: as many, with as many points, each moved along to within 0.000001. That holds within the limits for moving a shape, above. If ink meets the edge of what's hidden at less than about 0.1°, expect that end to slide by more. A cut or a piece can also come and go if it misses an edge, or the length of a speck, by just the distance for touching, about 0.00000012, to within rounding.

`hide` fails with a `HidingProblem` that names the layer if an id is repeated (`:duplicate_id`), a cover's coordinate is NaN or beyond ±10¹² (`:bad_coordinate`), or a margin isn't from 0 to 10¹² (`:bad_margin`). Its own `max_points` limits the points that it returns, with the same default and rules as `sketch`'s, and `:too_big` names the shape whose stroke goes past it. Crossings aren't counted.

Hiding 10,000 overlapping hatched boxes, with 3.8 million points, takes about 1.5 s. Edges that are far from some ink add little to that, whether they're another cover's or the detail of the one that hides it, and whatever order the strokes are in. What they do add goes to sorting them out. For 100,000 small marks, with 3.6 million points, that are scattered among the edges:

| The covers | Time to hide |
|-|-|
| None | 0.3 s |
| A chart with 100,000 points, or 10,000 slanting lines side by side | 0.5 s |
| 10,000 frames, one inside the next | 2 s |
| 10,000 long lines that cross each other at random | 2 s |
| 10,000 round frames, one inside the next, with 1.9 million edges | 10 s |
| 10,000 large frames that all cross each other | 12 s |

Long edges that cross each other cost the most, since their time goes with their number times the square root of the number of marks.

Ink does take time for each edge that's close by and doesn't hide it, and the limit doesn't bound that. A pile of 2,000 identical boxes takes about 3 s, and one of 10,000 over a minute. A wide margin brings more edges close, so a margin of 400 on a circle of 100,000 points takes about 3 s over dense hatching, against 0.2 s with none. Allow about 80 bytes for each point of the limit, on top of the copies of ids and what's in proportion to your strokes and stack.

## Style
Lengths are in your shapes' units. The defaults suit pixels, so for other units scale them all, and the fill's gap too.

| Setting | Default | What it sets |
|-|-|-|
| `bow` | 2.5 | The most that a stroke slowly curves away from its line |
| `tremor`, `tremor_spacing` | 0.5, 9 | The most that it shakes, and the distance between shakes |
| `overshoot` | 5 | The most that it runs past a corner or an end |
| `lift_spacing` | 260 | About how far the pen goes along an outline before it lifts |
| `max_stray` | 8 | The farthest that any point may be from its ideal line |
| `max_stray_fraction` | 0.1 | The same, as a fraction of the length of its side, loop, barb or line of hatching |
| `width`, `hatching_width` | 1.8, 0.9 | The pen's usual width |
| `pressure_variation` | 0.45 | The fraction of that width which pressure may add or take away |
| `corner_angle` | 30 | A turn of more degrees than this is a corner |

## What's proved and what's tested
A *side* here runs from corner to corner of an outline or a hole, or is the whole of one that has no corners. The proofs say what a call returns or fails with. That it never panics or stalls is only tested.

**Proved about `sketch`:**
- With the same seed and style, a shape has identical strokes in any two drawings, whatever else is in them, in whatever order and with whatever limits.
- A drawing never has more points than its limit, and any two limits that accept it give identical strokes.
- A drawing is refused for its size only if its points, or its count of crossings, are past the limit, and the `Problem` names the first shape where that happens. That crossings are counted correctly is only tested.
- `sketch` fails for just the reasons above, and is never `:too_big` if there's another problem. Which other `Problem` it gives, and the shape that it names, are only tested.
- On a side, each point's `ideal` place is on the contour that you gave, apart from rounding and repeated points. If the whole contour is within a million units of the origin, a repeat is at most 0.000000002 from the point that it repeats.
- No part of an outline or a hole is left out. Each part is within a stroke that aims at both ends of its stretch, and at every bend between them. The order of those points is only tested.
- No side runs on past a corner, and a side's length is the sum of its straight lines. Which turns count as corners is only tested, and so is that a side ends nowhere else.
- A line and its two barbs meet at exactly one tip. The barbs come right after the outline's strokes, and begin on the very point where its ink begins or ends.
- In a barb or in hatching, each point's `ideal` place is on a straight line that `sketch` planned for it.

**The planning of barbs and hatching isn't proved.** It's only tested that those lines have the right place, direction and length, and that all of each is drawn. What's proved about following them supposes that their numbers are finite, which is only tested too.

**Proved about revealing,** whatever numbers are in the strokes:
- `drawn_so_far` returns a beginning of the drawing as painting reads it, unchanged apart from the point at the pen's tip. For a distance above 0, a greater one keeps all of it but that point.
- Every stroke that it returns has points, and they can all be painted, including the tip. It's only tested that this reading keeps every good point.
- For a distance above 0, the pen stops in the first step, from one point to the next, that would go past it. Where the tip is within that step is only tested.
- `pen_distance` is the sum of all the steps between good points. That `drawn_so_far` shows everything at that distance is only tested.

**Proved about `hide`:**
- It never returns more points than its limit.
- It refuses a bad stack or a negative limit first, and otherwise fails only with `:too_big`. That this happens only past the limit, and which layer or shape is named, are only tested.
- Each stroke that it returns has the id and role of one that you gave, and at least one point. Apart from its two ends, its points are an unbroken run of that stroke's, as painting reads them. That it hides the right ink, keeps the rest and cuts in the right place is only tested.

**Checked for every point as it's made.** Wobble is scaled to fit these limits, and a point that rounding still carries too far is put on its `ideal` place. It's proved that no point that `sketch` returns is farther from that place than:
- `max_stray`.
- `max_stray_fraction` of the length of its side, or of the line that was planned for its barb or hatching.
- On a side, that fraction of a neighboring side's length plus the distance along to it.
- In hatching, half the gap.

**Only tested,** mostly on generated shapes, styles and seeds:
- The sides and barbs agree with a plain model, and the ink between points keeps to `max_stray` and `max_stray_fraction`. A barb steadies near a shorter side, as a side does.
- Adding or resizing a head leaves alone the other head, the holes and the sides that it isn't on.
- Hatching aims only inside a shape and outside its holes, never along or across an edge, and leaves no bald patch.
- Strokes move with their shape, within the limit above, even where hatching meets an edge or a corner.
- Adding a last hole or a fill leaves a shape's earlier strokes alone. Dragging a corner leaves alone the sides that don't touch the ones that it moves, unless it makes or flattens a corner.
- Bow and tremor each show, and sides, barbs, holes and lines of hatching each have their own look.
- Pressure, overshoots and lifts.
- A silhouette is the ink of a round pen, and keeps what earlier frames showed, to within 6% of the pen's radius.
- A stroke can be painted whatever numbers are in it.
- Hiding leaves the same pieces as a plain model of the rules above, in the same order, even where ink touches an edge and after a drag. So no hidden ink is left, and no other ink is moved or lost.
- `hide` doesn't panic, whatever numbers are in its strokes and covers. Neither far covers nor a cover's far detail stall it, with the ink sorted or scattered (the `hide_` scripts in test/).
- Large drawings take time in proportion to their points (test/sketch_large.stet), and those that are too big are refused quickly (test/sketch_limit.stet). Memory was measured by hand.
- `sketch` doesn't panic, at sizes and spacings from the least to the greatest.
- Nine recorded drawings keep every point and width, to six decimal places (tests/saved.tests).
