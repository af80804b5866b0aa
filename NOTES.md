# Notes

## Open questions
None.

## Rules that must always hold
1. Editing, adding, removing or reordering other shapes never changes a single point of my shape's strokes.
2. No stroke strays farther from its ideal line than the style allows. Stray is measured at the middle of a stroke, overshoots included, without its width.
3. Wobble never exceeds the style's fraction of the length of the feature that it's on. A feature is a piece from corner to corner, a whole contour with no corners, one barb of a head, or one line of hatching.
4. Hatching follows lines that stay inside my shape and out of its holes.
5. Nothing is left out: every part of an outline is drawn, and a filled shape has no bald patch.
6. Revealing more of a drawing never moves or removes the ink that's already painted, whatever numbers are in my strokes.
7. Moving my shape carries its strokes along, and changes nothing else about them. README.md gives the limit.
8. No line of hatching is aimed along an edge of my shape or of its holes.
9. A drawing that I saved as shapes, a seed and a style looks the same in the next version. One that's over the default limit needs a higher limit, and then looks as it did. Rule 4 outranks this one.
10. Painting a stroke never stops my program, whatever numbers are in it.
11. No shape or style that I pass to `sketch` can make it crash, or use time or memory out of proportion to my limit and my input. The exception is that each stroke has its own copy of its id.
12. The limit only decides whether I get my drawing. It never thins it, cuts it short or changes a point.
13. Hiding only takes ink away. What's left is where it was, and nothing goes but hidden ink, specks and bad points.
14. No ink is left where a cover in front hides it. README.md gives the allowance for rounding.
15. No strokes or stack that I pass to `hide` can make it crash, or use memory out of proportion to its limit and my input, apart from the copies of ids.
16. Neither far covers nor a cover's far detail stall hiding, whatever order my strokes are in. README.md gives the cost that remains.
17. Dragging shapes and covers together carries the same pieces along. README.md gives the limits.
18. A line and its two barbs meet at exactly one tip when they're sketched. A cover in front may cut it off.
19. Adding or resizing a head leaves alone the other head, the holes, and every side that it doesn't touch.

## Other rules
- Near a corner, the limit on wobble and overshoot comes from the shorter of the two sides, so a long edge doesn't bury a small notch. A head and the side that it's on limit each other in the same way, so a small head steadies its end of the line.
- Each side, barb, hole and line of hatching has a look of its own, even if another is the same size.
- Within a shape, a side's look goes by its number, and so does a hole's. Gaining or losing a corner or a hole may redraw the later ones, even if a drag only flattens a corner past `corner_angle`.
- A barb eases from the tip's ink onto its own ideal line, and overshoots only at its outer end. It's never lifted, however long it is.
- The very last straight line aims a head, however short it is, unless it's a repeat.
- A head keeps its length even if it's longer than its line. One that's too short to measure is two dots.
- A closed outline can't have a head even if it has no points, or only one. An open one that ends where it starts can.
- Hatching is laid out from the outline's first point, so moving that point shifts all of it.
- Where a row of hatching falls right on an edge, of the outline or of a hole, that stretch isn't drawn, whichever side the shading is on. "Right on" is within 2⁻²⁶ of the gap, or about 0.0000001 at the usual gap. If an edge leaves the row by more than that, however gently, a line beside it is dropped only if all of the line is that near.
- A hole with no height takes away a row of hatching that's right on it.
- A row that only touches a tip draws nothing there, not even a dot. If the tip points into the shading, as a hole's or a notch's does, the row is drawn in two parts, one on each side.
- Hatching stops a little short of edges, and strays by less than half its gap. Its ink may wobble into a hole, within its limit on stray.
- A zigzag lifts where an edge is in its way, even if it would only graze a corner. It does so beside a line of hatching that's shorter than 2⁻²⁶ of the gap too, so a drawing that was saved with a crossing there loses it.
- An area that's no wider than the gap may get no hatching.
- Holes may overlap or stick out of the outline, and each one's whole edge is drawn. A contour that crosses itself is filled by the even-odd rule.
- The ideal line of a circle, an ellipse or a curve is its contour's straight lines, at any size: 96 for a circle or an ellipse, and 64 for a curve.
- A point that's within about 0.000000002 of the one before it is a repeat, and adds nothing to the outline. That distance shrinks for a contour that's smaller than a unit, and grows beyond a million units from the origin.
- A contour with one point is a dot, and one with none draws nothing.
- A silhouette is the ink of a round pen whose width changes evenly from each point to the next. Its arcs are straight lines, which may cut about 5% off the pen's radius.
- Crossings and points each have the whole limit, and aren't added together. The `Problem` names the first shape that takes either past it.
- A crossing is a row that meets an edge, other than at the first end that the rows reach. Only rows within the outline count, and an edge that lies along a row has none.
- A negative limit is reported after any problem with the style, the shapes or the stack.
- Lengths in a style go from 0 to 10¹², spacings and gaps start at 0.000001, and fractions go from 0 to 1.
- Every closed contour of a cover counts as an edge, even where it doubles back and has hidden ground on both sides, as a hole with no width does. With no margin, ink that runs along it stays. An open hole is no edge.
- A cover's contour of one point hides a disc whose radius is the margin, and one with no points hides nothing. A hole has its margin even where it sticks out of the outline.
- A pile of shapes may be slow to hide, and so may a wide margin on a detailed cover.
- A speck's length is measured along its ink, after every cover has cut it. Losing a bad point isn't a cut, so it never makes a speck.
- Of the layers with problems, the one farthest back is named, whether or not it would hide anything. A repeated id counts at its second layer.
