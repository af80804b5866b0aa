# Reviews

## 2027-01-08, at d8ac892
I found two cases where `hide` is far too slow, and no wrong stroke or panic.

### Bugs
Both use *marks*: for `i` from 0 to 99,999, a shape with the id `"m{i}"` and the outline `Contour.rectangle(place, 3.0, 3.0)`. They're sketched with seed 7 and the default style, which makes 400,000 strokes and 3.6 million points. The stack has no layers for them. Times are of `hide` alone, from `stet build`.

**1. Hiding ink behind one detailed cover takes minutes, depending on the order of the shapes.** This is a scatter plot behind the area chart of a signal that has one noisy burst.
- The one cover is a polygon with no margin. It begins (0, 500), (900, 500). Then for `k` from 0 to 99,999 it has (900 + k / 500, 100 + 800 × (k % 2)). It ends (1100, 500), (2000, 500), (2000, 1000), (0, 1000).
- Mark `i` is at (100 + i × 37 % 701 + 1100 × (i % 2), 600 + i × 53 % 251). So every mark is inside the cover, and over 90 from any edge.
- **Right:** no strokes, in a second or two. The same marks, sorted by x, take 1.4 s. README.md's warning is about covers that are close by and don't hide the ink, and this one hides all of it.
- **Seen:** no strokes, after **198 s**. With 20,000 marks, and a burst of 20,000 points across the same width, it's 7.5 s against 0.2 s sorted. A plain noisy chart of 100,000 points, with the marks all over it at random, took 38 s against 8 s sorted.

**2. Covers that are far from all of the ink slow it by over 200 times, if the ink is scattered among them.**
- For `k` from 0 to 9,999 there's a frame. With s = 200 × (k + 1), its outline is the square from (-s, -s) to (s, s), and its hole is the square that's 1 inside that. There's no margin.
- For mark `i`, let r = 200 × (i × 7919 % 10000) + 100, and u = r × ((i × 613 % 1999) / 999.0 - 1). It's at (r, u), (-r, u), (u, r) or (u, -r), as the whole number i / 7 % 4 is 0, 1, 2 or 3. So every mark is over 90 from any frame.
- **Right:** the strokes unchanged, in about the 0.3 s that they take with an empty stack. Rule 16 in NOTES.md says that covers don't slow the hiding of ink that's far from them, and so does README.md.
- **Seen:** the strokes unchanged, after **79 s**. With 1,000 in place of 10,000, it's 4.5 s. Marks midway between 10,000 parallel slanting lines, with a margin of 2, and over 60 from any of them, took 61 s.

### For the owner to decide
- **Should revealing skip a bad point, as painting and hiding do?** Take one stroke through (0, 0), (10, 0), (NaN, 0), (20, 0), and a second that's 1,000 long. At a distance of 11, `drawn_so_far` shows all of both. At their `pen_distance`, it shows nothing. `sketch` makes no such point, but a caller may change strokes.
- **Should a tiny last step aim a head?** On (0, 0), (200, 0), (200, 0.000001), a head of 14 points at a right angle to the line that one sees. That follows the ticket, but an end that was rounded, or dragged by hand, can have such a step.
- **Is a minute acceptable for a pile of shapes?** As README.md warns, 10,000 identical hatched boxes took 60 s to hide. The same gap shows in a more usual drawing: 3,000 bundled curved connectors, with a margin of 1, took 16 s.

Two gaps that NOTES.md has settled are as it says. A bar of 400 by 4 gets no hatching along its length, and hatching's ink went 2.1 into a hole.

### What I tried
All of it went through a caller outside the project, against models written for this review.
- **Heads:** 12,000 lines, elbows and curves, with repeated points, heads longer than their line, and many styles. I checked the tips, the barbs' order and ends, stray, poking through, resizing a head, and drags of up to a million units. I also tried lengths of -1, -0, NaN, 5 × 10⁻³²⁴, 10¹² and 2 × 10¹².
- **Hiding:** 90,000 strokes, sketched or on a grid full of ties, behind covers with holes, margins and open contours. The pieces matched the model, and stayed the same after a drag.
- **Hatching:** 4,000 shapes with holes, for aiming outside, bald patches and drags.
- **Painting:** silhouettes of 500 whole or partly revealed arrows, with pens up to 30 wide, against a round pen.
- **Size:** 200,000 arrows, a connector of 2 million points, 3,000 crossing connectors, nested rings and a ridge plot each took under 5 s.
