// Plain covers and a wire to put behind them, for any test that hides ink.
import handmade { Contour, Cover, Layer, Stroke, hide, point }
import ./strokes { stroke_through }

pub fn wire_at(y: F64) -> Stroke { stroke_through([point(0.0, y), point(100.0, y)]) }

pub fn corners(x: F64, y: F64, far_x: F64, far_y: F64) -> Contour {
  Contour.polygon([point(x, y), point(far_x, y), point(far_x, far_y), point(x, far_y)])
}

pub const wire = wire_at(0.0)
pub const block = Cover { outline: corners(40.0, -10.0, 60.0, 10.0) }

// The wire's layer, and then one for each cover.
pub fn over_wire(covers: [Cover]) -> List<Layer> {
  var stack: List<Layer> = [Layer { id: "wire" }]
  for number, cover in covers { stack.push(Layer { id: "cover {number}", cover }) }
  stack
}

// Expects a level stroke to leave pieces of two points, between these values of x.
pub fn expect_left(stroke: Stroke, covers: [Cover], spans: [(Int, Int)]) {
  y = stroke.points[0].at.y
  expect hide([stroke], over_wire(covers)).map(piece => piece.points.map(one => one.at))
    == spans.map(((from, to)) => [from, to].map(x => point(F64(x), y)))
}
