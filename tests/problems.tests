import handmade { Contour, Fill, Shape, Style, point, sketch }
import ./helpers { box }

const square = box("a", 0.0, 0.0, 50.0, 50.0)

fn message(shapes: [Shape], style: Style = Style {}) -> Text {
  _ = sketch(shapes, 1, style) catch problem { return "{problem}" }
  "drawn"
}

expect sketch([], 1).is_empty()

expect message([square], Style { max_stray_fraction: 1.5 })
  == "the style's max_stray_fraction must be from 0 to 1"

expect message([square, Shape { ..square, id: "b" }, square])
  == "more than one shape has the id 'a'"

test "a bad coordinate is refused, in an outline or a hole" {
  bad = Contour.line(point(0.0, 0.0), point(5.0, each(F64.nan(), F64.infinity(), -1.1e12)))
  expect sketch([Shape { ..square, outline: bad }], 1) fails :bad_coordinate("a")
  expect message([Shape { ..square, holes: [bad] }])
    == "shape 'a' has a coordinate that isn't within 1000000000000 of 0"
}

test "a fill needs a gap and an angle" {
  flat = Shape { ..square, fill: Fill { pattern: :crossed, gap: each(0.0, -1.0, F64.nan()) } }
  expect message([flat]) == "shape 'a' has a fill whose gap must be from 0.000001 to 1000000000000"
  aimless = Shape { ..square, fill: Fill { pattern: :crossed, angle: F64.infinity() } }
  expect sketch([aimless], 1) fails :bad_fill("a", _)
}

test "only a closed shape can be filled" {
  open = Contour { ..square.outline, is_closed: false }
  shape = each(Shape { ..square, outline: open }, Shape { ..square, holes: [open] })
  expect message([shape]) == "drawn"
  expect message([Shape { ..shape, fill: Fill { pattern: :crossed } }])
    == "shape 'a' has a fill, so its outline and holes must be closed"
}

test "a head's length is from 0 to 10^12, even where there's no line to put it on" {
  outline = each(Contour.line(point(0.0, 0.0), point(100.0, 0.0)), Contour.polyline([]))
  length = each(-1.0, F64.nan(), 2e12)
  expect sketch([Shape { id: "link", outline, start_head: length }], 7) fails :bad_head("link", _)
  expect message([Shape { id: "link", outline, end_head: length }])
    == "shape 'link' has a head that's out of range: end_head must be from 0 to 1000000000000"
}

test "only an open outline can have a head" {
  link = Shape { id: "link", outline: each(square.outline, Contour.polygon([])) }
  expect sketch([Shape { ..link, start_head: 10.0 }], 7) fails :not_open("link")
  expect message([Shape { ..link, end_head: 10.0 }])
    == "shape 'link' has a head, so its outline must be open"
  expect sketch([Shape { ..link, start_head: 0.0, end_head: -0.0 }], 7) == sketch([link], 7)

  round_trip = Contour.polyline(square.outline.points + [square.outline.points[0]])
  expect sketch([Shape { id: "link", outline: round_trip, end_head: 10.0 }], 7).size == 6
}

const gapless = Fill { pattern: :parallel, gap: 0.0 }
const far_square = box("a", 2e12, 0.0, 50.0, 50.0)

test "the style is checked first, and then each shape in turn, with its id last" {
  (filled, far) = (Shape { ..square, fill: gapless }, Shape { ..far_square, id: "b" })
  expect sketch([square, filled, far], 7) fails :bad_fill("a", _)
  expect sketch([square, square, far], 7) fails :duplicate_id("a")
  expect sketch([square, filled, far], 7, Style { bow: -1.0 }) fails :bad_style(_)
}

test "a shape's coordinates are checked before its heads, and its heads before its fill" {
  expect sketch([Shape { ..far_square, end_head: 5.0, fill: gapless }], 7) fails :bad_coordinate(
    "a"
  )
  expect sketch([Shape { ..square, end_head: 5.0, fill: gapless }], 7) fails :not_open("a")
}
