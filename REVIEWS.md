# Reviews

## 2027-01-08, at d8ac892
I found two cases where `hide` is far too slow, and no wrong stroke or panic.

### Bugs
Both use *marks*: for `i` from 0 to 99,999, a shape with the id `"m{i}"` and the outline `Contour.rectangle(place, 3.0, 3.0)`. They're sketched with seed 7 and the default style, which makes 400,000 strokes and 3.6 million points. The stack has no layers for them. Times are of `hide` alone, from `stet build`.

**1. Hiding ink behind one detailed cover takes minutes, depending on the order of the shapes.** This is a scatter plot behind the area chart of a signal that has one noisy burst.
- The one cover is a polygon with no margin. It begins (0, 500), (900, 500). Then for `k` from 0 to 99,999 it has (900 + k / 500, 100 + 800 × (k % 2)). It ends (1100, 500), (2000, 500), (2000, 1000), (0, 1000).
- Mark `i` is at (100 + i × 37 % 701 + 1100 × (i % 2), 600 + i × 53 % 251). So every mark is inside the cover, and over 90 from any edge.
- **Right:** no strokes, in a second or two. The same marks, sorted by x, take 1.4 s. README.md's warning is about covers that are close by and don't hide the ink, and this one hides all of it.
- **Seen:** no strokes, after **198 s**. With 20,000 marks, and a burst of 20,000 points across the same width, it's 7.5 s against 0.2 s sorted. A plain noisy chart of 100,000 points, with the marks all over it at random, took 38 s against 8 s sorted.

**2. Covers that are far from all of the ink slow it by over 200 times, if the ink is scattered among them.**
- For `k` from 0 to 9,999 there's a frame. With s = 200 × (k + 1), its outline is the square from (-s, -s) to (s, s), and its hole is the square that's 1 inside that. There's no margin.
- For mark `i`, let r = 200 × (i × 7919 % 10000) + 100, and u = r × ((i × 613 % 1999) / 999.0 - 1). It's at (r, u), (-r, u), (u, r) or (u, -r), as the whole number i / 7 % 4 is 0, 1, 2 or 3. So every mark is over 90 from any frame.
- **Right:** the strokes unchanged, in about the 0.3 s that they take with an empty stack. Rule 16 in NOTES.md says that covers don't slow the hiding of ink that's far from them, and so does README.md.
- **Seen:** the strokes unchanged, after **79 s**. With 1,000 in place of 10,000, it's 4.5 s. Marks midway between 10,000 parallel slanting lines, with a margin of 2, and over 60 from any of them, took 61 s.

### For the owner to decide
- **Should revealing skip a bad point, as painting and hiding do?** Take one stroke through (0, 0), (10, 0), (NaN, 0), (20, 0), and a second that's 1,000 long. At a distance of 11, `drawn_so_far` shows all of both. At their `pen_distance`, it shows nothing. `sketch` makes no such point, but a caller may change strokes.
- **Should a tiny last step aim a head?** On (0, 0), (200, 0), (200, 0.000001), a head of 14 points at a right angle to the line that one sees. That follows the ticket, but an end that was rounded, or dragged by hand, can have such a step.
- **Is a minute acceptable for a pile of shapes?** As README.md warns, 10,000 identical hatched boxes took 60 s to hide. The same gap shows in a more usual drawing: 3,000 bundled curved connectors, with a margin of 1, took 16 s.

Two gaps that NOTES.md has settled are as it says. A bar of 400 by 4 gets no hatching along its length, and hatching's ink went 2.1 into a hole.

### What I tried
All of it went through a caller outside the project, against models written for this review.
- **Heads:** 12,000 lines, elbows and curves, with repeated points, heads longer than their line, and many styles. I checked the tips, the barbs' order and ends, stray, poking through, resizing a head, and drags of up to a million units. I also tried lengths of -1, -0, NaN, 5 × 10⁻³²⁴, 10¹² and 2 × 10¹².
- **Hiding:** 90,000 strokes, sketched or on a grid full of ties, behind covers with holes, margins and open contours. The pieces matched the model, and stayed the same after a drag.
- **Hatching:** 4,000 shapes with holes, for aiming outside, bald patches and drags.
- **Painting:** silhouettes of 500 whole or partly revealed arrows, with pens up to 30 wide, against a round pen.
- **Size:** 200,000 arrows, a connector of 2 million points, 3,000 crossing connectors, nested rings and a ridge plot each took under 5 s.

## 2027-01-08, at d8dcd57
I found no new bug. The code is as the review above saw it, so its two bugs are still open, and I didn't run them again.

### For the owner to decide
The seed is 7 and the style is the default. Times are of one call, from `stet build`.
- **Does the limit on dragging, "sides longer than 0.01", mean every straight line?** Elsewhere a side runs from corner to corner, and read that way the promise fails. With a = 0.0001 × cos 30°, take the open outline (0, 0), (100, 0), (100 + a, 0.00005), (200 + a, 0.00005). It's one side, 200 long, and one stroke. Moved by (941649.4, 941649.4) it's three strokes, as it was at 119 of 200 random places. With a step of 0.001 it never changed.
- **Should a hole with no height take a whole row of hatching with it?** Shade the box from (0, 0) to (100, 60), parallel, at angle 0, with the hole `Contour.rectangle(point(0.0, 28.0), 100.0, 0.0)`. The row at y = 28 goes, so the rows beside it are two gaps apart. That follows rule 8, and the hole's own edge is drawn there.
- **Should an arrow lose its tip to the box that it points at?** The line from (100, 30) to (200, 30) ends on the edge of a later box, and both go through `stack_of` and `hide`. The tip overshoots into the box, so it was cut off for every seed from 0 to 99. That leaves the barbs up to 0.9 apart for a head of 14, and 2.7 for a head of 40. It follows the ticket, but it's the usual way to draw a connector, and rule 18 doesn't say that it stops at hiding.
- **Is a wide margin on a detailed cover allowed to be slow?** A square from (0, 0) to (2000, 2000), crossed at a gap of 4, is behind a circle of 100,000 points, with a radius of 500, at its middle. Hiding takes 0.3 s with no margin, and 11 s with a margin of 400. With 1,000 it takes 6 s, though all of the ink is hidden, which README.md's warning doesn't cover. The case that it does warn of also shows in a hatched pie of 3,600 slices, which takes 13 s.
- **Should README.md give the range of `svg_path`'s `places`?** It must be from 0 to 100, and 101 stops the program. Only the function's `require` says so.

### What I tried
All of it went through a caller outside the project, which added the package with `stet add`.
- **Extreme numbers:** 51,000 drawings and edited strokes, with sizes from 5 × 10⁻³²⁴ to the limits, went through `sketch`, `hide`, `drawn_so_far` and `svg_path`. None panicked or stalled.
- **Hiding far out:** 1,700 covers, against exact fractions at 229,000 places, many of them just beside a cut. They had corners beyond 10¹¹, grids as fine as 0.00001, and near misses of about the allowance. None was wrong by more than the allowance.
- **Hiding twice, and dragging:** 5,800 drawings on round sizes, with rounded boxes, ellipses, curves and steady hands. A second `hide` changed nothing, and a drag only moved the strokes and the pieces.
- **Hatching on ties:** 15,800 shapes on a grid, with contours that cross themselves, repeated holes, and corners just off a row. No line was aimed outside, along an edge or across one, and there was no bald patch away from the edges.
- **Saved drawings (rule 9):** 3,000 shapes were identical, to the last bit, at 1222b6a, 5b67ca5, bba6f2f and now.
- **JavaScript:** 300 drawings that were sketched, hidden and revealed gave the same points as in a native build. A large one took 10 to 18 times as long there. Wasm wasn't tried, since my caller couldn't run as Wasm here.
- **Painting:** 16,000 zigzags, cut pieces, partly revealed strokes and edited ones, with pens up to 100 wide, had no gap in their ink.
- **The limit on points:** drawings made to use all of both the points and the crossings peaked at about 1.2 GB, as README.md says. The slowest took 7 s to refuse, against its 2 s, on a machine that took twice its time for 10,000 boxes.
- **Size:** 20,000 labels, a cover with 90,000 holes, 5,000 crossing arrows, stacked area charts and noisy signals of 100,000 points each took under 10 s to hide.
