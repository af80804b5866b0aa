// Redraws clean shapes as wobbling pen strokes and hatching.

pub module
