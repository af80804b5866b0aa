// People save shapes and a seed, and expect the same picture from the next version. These record
// what the package draws, so a failure means that every such drawing would be redrawn. Change an
// answer here only if that's what you intend.
import codec
import handmade { Contour, Fill, Pattern, Shape, Stroke, StrokePoint, Style, point, sketch }
import sha256

fn written(one: StrokePoint) -> Text {
  [one.at.x, one.at.y, one.width].map(number => number.to_fixed(6)).join(" ")
}

fn fingerprint(strokes: [Stroke]) -> Text {
  text = strokes.map(stroke => stroke.points.map(written).join(", ")).join("\n")
  count = strokes.sum(stroke => stroke.points.size)
  "{strokes.size} strokes, {count} points, {codec.hex(sha256.sha256(text)[..8])}"
}

test "a short line has the points that it always had" {
  dash = Shape { id: "dash", outline: Contour.line(point(10.0, 10.0), point(25.0, 10.0)) }
  expect sketch([dash], 7).flat_map(stroke => stroke.points.map(written)) == [
    "9.936741 9.779380 0.990000",
    "10.000000 9.779380 0.990000",
    "12.500000 9.898653 1.119750",
    "15.000000 10.011430 1.340856",
    "17.500000 10.083004 1.416967",
    "20.000000 10.079405 1.337984",
    "22.500000 9.995236 1.125084",
    "25.000000 9.862217 0.990000",
    "25.390173 9.862217 0.990000",
  ]
}

// It has a side that's long enough for a lift, a small notch, and holes with and without corners.
fn card(pattern: Pattern) -> Shape {
  corners = [(20, 20), (420, 20), (420, 24), (426, 24), (400, 110), (20, 110)]
  Shape {
    id: "card",
    outline: Contour.polygon(corners.map(((x, y)) => point(F64(x), F64(y)))),
    holes: [
      Contour.ellipse(point(100.0, 65.0), 35.0, 25.0),
      Contour.rectangle(point(160.0, 40.0), 50.0, 40.0),
      Contour.rounded_rectangle(point(240.0, 40.0), 90.0, 50.0, 12.0),
    ],
    fill: Fill { pattern },
  }
}

// No setting has its default.
const scrawl = Style {
  bow: 6.0,
  tremor: 2.0,
  tremor_spacing: 5.0,
  overshoot: 9.0,
  lift_spacing: 70.0,
  max_stray: 12.0,
  max_stray_fraction: 0.3,
  width: 3.0,
  hatching_width: 1.5,
  pressure_variation: 0.8,
  corner_angle: 80.0,
}

fn saved_card(pattern: Pattern, seed: Int, style: Style) -> Text {
  fingerprint(sketch([card(pattern)], seed, style))
}

test saved_card {
  :parallel, 7, Style {}   => "83 strokes, 1803 points, b217f5701a2a6e4b"
  :crossed, 7, Style {}    => "154 strokes, 2908 points, 7f377cd6d5087d50"
  :zigzag, 7, Style {}     => "18 strokes, 2685 points, 7e12ed727b6078b7"
  :crossed, -1, scrawl     => "168 strokes, 4853 points, 90123621524e3518"
  :zigzag, 1 << 40, scrawl => "32 strokes, 4607 points, e4dde07a92a7b7c0"
}

test "an arrow has the points that it always had" {
  outline = Contour.polyline([point(10.0, 10.0), point(40.0, 10.0), point(300.0, 200.0)])
  arrow = Shape { id: "link", outline, start_head: 100.0, end_head: 14.0 }
  expect [Style {}, scrawl].map(style => fingerprint(sketch([arrow], 7, style)))
    == ["7 strokes, 216 points, 4261957414eef9cb", "9 strokes, 373 points, a75c62600f93e17c"]
}

test "a curve has the points that it always had" {
  outline =
    Contour.curve(point(10.0, 10.0), point(90.0, 200.0), point(200.0, 20.0), point(400.0, 90.0))
  expect fingerprint(sketch([Shape { id: "flèche", outline }], 0))
    == "2 strokes, 181 points, 044960c93570738b"
}
