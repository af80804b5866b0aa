# Notes

## Open questions
None.

## Rules that must always hold
1. Editing, adding, removing or reordering other shapes never changes a single point of my shape's strokes.
2. No stroke strays farther from its ideal line than the style allows. Stray is measured at the middle of a stroke, overshoots included, without its width.
3. Wobble never exceeds the style's fraction of the length of the feature that it's on. A feature is a side from corner to corner, a whole contour with no corners, one barb of a head, or one line of hatching.
4. Hatching follows lines that stay inside my shape and out of its holes, and none is aimed along an edge of either.
5. Nothing is left out: every part of an outline is drawn, and a filled shape has no bald patch.
6. A line and its two barbs meet at exactly one tip when they're sketched. A cover in front may cut it off.
7. Adding or resizing a head leaves alone the other head, the holes, and every side that it doesn't touch.
8. Moving my shape carries its strokes along, and changes nothing else about them. Moving shapes and covers together carries the same pieces along. README.md gives the limits.
9. A drawing that I saved as shapes, a seed and a style looks the same in the next version, given a limit that it fits. Keeping hatching inside my shape and out of its holes outranks this rule.
10. The limit only decides whether I get my drawing. It never thins it, cuts it short or changes a point.
11. Nothing that I pass to `sketch` or `hide` can make it crash, or use memory out of proportion to its limit and my input, apart from each stroke's own copy of its id. The time that `sketch` takes stays in that proportion too.
12. Hiding only takes ink away. What's left is where it was, and nothing goes but hidden ink, specks and bad points.
13. No ink is left where a cover in front hides it. README.md gives the allowance for rounding.
14. Neither far covers nor a cover's far detail stall hiding, whatever order my strokes are in. README.md gives the cost that remains.
15. Painting a stroke never stops my program, whatever numbers are in it.
16. Revealing more of a drawing never moves or removes the ink that's already painted, whatever numbers are in my strokes.

## Other rules
### Outlines and heads
- Within a shape, a side's look goes by its number, and so does a hole's. Gaining or losing a corner or a hole may redraw the later ones, even if a drag only flattens a corner past `corner_angle`.
- The ideal line of an ellipse is its 96 straight lines, and that of a curve is its 64, at any size.
- The distance within which a point repeats the one before it shrinks for a contour that's smaller than a unit, and grows beyond a million units from the origin. A repeat adds nothing to the outline.
- A contour with one point is a dot, and one with none draws nothing.
- A barb eases from the tip's ink onto its own ideal line, and overshoots only at its outer end. It's never lifted, however long it is.
- A head keeps its length even if it's longer than its line. One that's too short to measure is two dots.
- A closed outline can't have a head even if it has no points, or only one. An open one that ends where it starts can.

### Hatching
- Hatching is laid out from the outline's first point, so moving that point shifts all of it.
- A row is right on an edge if it's within 2⁻²⁶ of the gap, whichever side the shading is on, and even if the edge is that of a hole with no height. If an edge leaves the row by more than that, however gently, a line beside it is dropped only if all of the line is that near.
- If a row touches a tip that points into the shading, as a hole's or a notch's does, it's drawn in two parts, one on each side.
- Hatching stops a little short of edges, and strays by less than half its gap. Its ink may wobble into a hole, within its limit on stray.
- A zigzag lifts where an edge is in its way, even if it would only graze a corner, and even beside a line of hatching that's shorter than 2⁻²⁶ of the gap.
- Holes may overlap or stick out of the outline, and each one's whole edge is drawn. A contour that crosses itself is filled by the even-odd rule.

### Hiding and painting
- Every closed contour of a cover counts as an edge, even where it doubles back and has hidden ground on both sides, as a hole with no width does. With no margin, ink that runs along it stays. An open hole is no edge.
- A cover's contour of one point hides a disc whose radius is the margin, and one with no points hides nothing. A hole has its margin even where it sticks out of the outline.
- A speck's length is measured along its ink, after every cover has cut it. Losing a bad point isn't a cut, so it never makes a speck.
- In a silhouette, the pen's width changes evenly from each point to the next. Its arcs are straight lines, which may cut about 5% off the pen's radius.

### Limits and problems
- Lengths in a style go from 0 to 10¹², spacings and gaps start at 0.000001, and fractions go from 0 to 1.
- Crossings and points each have the whole limit, and aren't added together.
- A crossing is a row that meets an edge, other than at the first end that the rows reach. Only rows within the outline count, and an edge that lies along a row has none.
- A negative limit is reported after any problem with the style, the shapes or the stack.
- Of the layers with problems, the one farthest back is named, whether or not it would hide anything. A repeated id counts at its second layer.
