import handmade { Contour, Cover, Layer, Stroke, hide, point }
import ./covers { block, over_wire, wire }
import ./helpers { Number }
import ./strokes { OddStroke, stroke_through }

fn message(stack: [Layer], limit: Int) -> Text {
  _ = hide([wire], stack, limit) catch problem { return "{problem}" }
  "hidden"
}

test "the limit is on the points that are returned" {
  expect hide([wire], over_wire([block]), max_points: 4).size == 2
  expect hide([wire], over_wire([block]), max_points: 3) fails :too_big("wire", 3)
  expect message(over_wire([block]), 3)
    == "shape 'wire' takes the drawing past its limit of 3 points"
  expect hide([wire], [], max_points: 1) fails :too_big("wire", 1)

  two_specks = stroke_through([point(39.0, 0.0), point(61.0, 0.0)])
  expect hide([two_specks], over_wire([block]), max_points: 0).is_empty()
}

test "a refusal names the shape whose stroke goes past the limit" {
  strokes = ["a", "b", "c"].map(shape_id => Stroke { ..wire, shape_id })
  limit = each(0..12)
  _ = hide(strokes, over_wire([block]), limit) catch problem {
    expect problem == :too_big(strokes[limit / 4].shape_id, limit)
    return
  }

  panic("it wasn't refused")
}

test "a negative limit is a bad setting" {
  expect hide([wire][..each(0, 1)], over_wire([block]), max_points: -1) fails :bad_limit(_)
}

test "a bad margin is reported before the limit is" {
  bad = Cover { ..block, margin: each(-1.0, F64.nan(), 1.000001e12) }
  expect message(over_wire([block, bad]), each(0, -1))
    == "layer 'cover 1' has a cover whose margin must be from 0 to 1000000000000"
  expect hide([wire], over_wire([Cover { ..block, margin: 1e12 }])).is_empty()
}

test "a repeated id is reported before the limit is, and before a later layer's problem" {
  stack = [
    Layer { id: "a" },
    Layer { id: "a" },
    Layer { id: "b", cover: Cover { ..block, margin: -1.0 } },
  ]
  expect message(stack[..each(2, 3)], each(0, -1)) == "more than one layer has the id 'a'"
}

test "a bad coordinate is refused, in an outline or a hole, even if nothing is behind it" {
  bad = Contour.line(point(0.0, 0.0), point(5.0, each(F64.nan(), F64.infinity(), -1.1e12)))
  cover = each(Cover { outline: bad }, Cover { ..block, holes: [bad] })
  expect message([Layer { id: "wire", cover }], 0)
    == "layer 'wire' has a coordinate that isn't within 1000000000000 of 0"
}

fn three_layers(second: Cover) -> List<Layer> {
  [
    Layer { id: "a" },
    Layer { id: "a", cover: second },
    Layer { id: "b", cover: Cover { outline: square_at(2e12) } },
  ]
}

fn square_at(x: F64) -> Contour { Contour.rectangle(point(x, 0.0), 50.0, 50.0) }

test "a layer's coordinates are checked first, then its margin and then its id" {
  (near, far) = (square_at(0.0), square_at(2e12))
  expect hide([], three_layers(Cover { outline: far, margin: -1.0 })) fails :bad_coordinate("a")
  expect hide([], three_layers(Cover { outline: near, margin: -1.0 })) fails :bad_margin("a", _)
  expect hide([], three_layers(Cover { outline: near })) fails :duplicate_id("a")
}

data OddContour { corners: List<(Number, Number)>, is_closed: Bool }

// Numbers that would be refused become the farthest that aren't.
fn in_range(number: Number) -> F64 {
  number.value().max_ignoring_nan(-1e12).min_ignoring_nan(1e12)
}

fn OddContour.contour(self) -> Contour {
  Contour {
    points: @corners.map(((x, y)) => point(in_range(x), in_range(y))),
    is_closed: @is_closed,
  }
}

test "any stroke can be hidden by any good stack, and leaves only points that can be painted" (
  odd: OddStroke,
  layers: List<(OddContour, OddContour, Number)>,
) {
  covers = layers.map(((outline, hole, margin)) => Cover {
    outline: outline.contour(),
    holes: [hole.contour()],
    margin: in_range(margin).abs(),
  })

  for piece in hide([odd.stroke()], over_wire(covers)) {
    expect not piece.points.is_empty()
    expect piece.points.all(
      one => one.at.x.abs() <= 1e15 and one.at.y.abs() <= 1e15 and 0.0 <= one.width <= 1e15
    )
  }
}
