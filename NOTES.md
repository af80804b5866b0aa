# Notes

## Open questions
- **What is a feature?** Here it's a piece of an outline from one corner to the next, a whole contour that has no corners, or one line of hatching. A small bump with no corners counts as part of the longer piece that it's on.
- **Does a stroke's width count as straying?** Here it doesn't. The limits apply to the middle of the stroke, overshoots included, so ink reaches half a width farther.

## Rules that must always hold
1. Editing, adding, removing or reordering other shapes never changes a single point of my shape's strokes.
2. No stroke strays farther from its ideal line than the style allows.
3. Wobble never exceeds the style's fraction of the length of the feature that it's on.
4. Hatching follows lines that stay inside my shape and out of its holes.
5. Nothing is left out: every part of an outline is drawn, and a filled shape has no bald patch.
6. Revealing more of a drawing never moves or removes the ink that's already there.
