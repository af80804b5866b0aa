# handmade

A Stet package that redraws clean shapes as wobbling pen strokes and hatching.
