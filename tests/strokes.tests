// Plain strokes with no wobble, for any test that doesn't need a sketch.
import handmade { Point, Stroke, StrokePoint, point }
import ./helpers { Number }

// Each mark is an x, a y and a width. A point's ideal place is 1 below it, so that a test shows if
// the two are mixed up.
pub fn stroke_of(marks: [(F64, F64, F64)]) -> Stroke {
  points =
    marks.map(((x, y, width)) => StrokePoint { at: point(x, y), width, ideal: point(x, y + 1.0) })
  Stroke { shape_id: "wire", role: :outline, points }
}

pub fn stroke_through(places: [Point], width: F64 = 2.0) -> Stroke {
  stroke_of(places.map(at => (at.x, at.y, width)))
}

// A stroke that a tool has changed, so it may hold any numbers at all.
pub data OddStroke { numbers: List<(Number, Number, Number)>, aim: Number }

pub fn OddStroke.marks(self) -> List<(F64, F64, F64)> {
  @numbers.map(((x, y, width)) => (x.value(), y.value(), width.value()))
}

pub fn OddStroke.stroke(self) -> Stroke {
  var stroke = stroke_of(@marks())
  for edit one in stroke.points { one.ideal.x = @aim.value() }
  stroke
}
