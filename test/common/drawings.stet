// Shapes, strokes and stacks that several scripts use.
import handmade { Contour, Cover, Fill, Layer, Point, Shape, Stroke, StrokePoint, point, sketch }

// The square from (low, low) to (high, high).
pub fn square(low: F64, high: F64) -> Contour {
  Contour.rectangle(point(low, low), high - low, high - low)
}

pub const sheet = Shape {
  id: "sheet",
  outline: square(0.0, 4000.0),
  fill: Fill { pattern: :zigzag },
}

// 10,000 small hatched boxes, whose ids are their numbers.
pub fn boxes_at(corner_of: fn(Size) -> Point) -> List<Shape> {
  List.filled_by(10_000, number => Shape {
    id: "{number}",
    outline: Contour.rectangle(corner_of(number), 80.0, 40.0),
    fill: Fill { pattern: :crossed },
  })
}

pub fn boxes_in_a_row() -> List<Shape> { boxes_at(number => point(F64(number) * 100.0, 0.0)) }

pub fn sketched(shapes: [Shape]) -> List<Stroke> {
  sketch(shapes, seed: 7) catch problem { panic("{problem}") }
}

// A stroke with no wobble.
pub fn wire(places: [Point]) -> Stroke {
  points = places.map(at => StrokePoint { at, width: 2.0, ideal: at })
  Stroke { shape_id: "wire", role: :outline, points }
}

pub fn layers_of(covers: [Cover]) -> List<Layer> {
  List.filled_by(covers.size, number => Layer { id: "cover {number}", cover: covers[number] })
}
