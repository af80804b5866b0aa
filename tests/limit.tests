// test/sketch_limit.stet has the drawings that are too large for these.
import handmade { Contour, Fill, Pattern, Shape, Style, point, sketch }
import ./helpers { Figure, Level, box }

const dashes = [
  Shape { id: "dash", outline: Contour.line(point(10.0, 10.0), point(25.0, 10.0)) },
  Shape { id: "next", outline: Contour.line(point(10.0, 30.0), point(25.0, 30.0)) },
]

const huge = Shape {
  ..box("card", 20.0, 20.0, 160.0, 90.0),
  fill: Fill { pattern: :crossed, gap: 0.0001 },
}

fn outcome(shapes: [Shape], limit: Int, seed: Int = 7, style: Style = Style {}) -> Text {
  strokes = sketch(shapes, seed, style, limit) catch problem { return "{problem}" }
  "{strokes.sum(stroke => stroke.points.size)} points"
}

test outcome {
  dashes, 18              => "18 points"
  dashes, Int.max_value() => "18 points"
  dashes, 17              => "shape 'next' takes the drawing past its limit of 17 points"
  dashes, 9               => "shape 'next' takes the drawing past its limit of 9 points"
  dashes, 8               => "shape 'dash' takes the drawing past its limit of 8 points"
  dashes, 0               => "shape 'dash' takes the drawing past its limit of 0 points"
  [], 0                   => "0 points"
}

expect sketch(dashes, seed: 7, max_points: 18) == sketch(dashes, seed: 7)

test "a negative limit is a bad setting" {
  expect sketch([], seed: 7, max_points: each(-1, Int.min_value())) fails :bad_limit(_)
  expect outcome([], -1).starts_with("the limit max_points must be from 0 to ")
}

test "the limit is 10,000,000 unless another is given" {
  line = Shape { id: "a", outline: Contour.line(point(0.0, 0.0), point(1e8, 0.0)) }
  expect sketch([line], 7, Style { lift_spacing: 1e12 }) fails :too_big("a", 10_000_000)
}

test "any other problem comes first, even in a later shape" {
  small = box("a", 0.0, 0.0, 5.0, 5.0)
  fill = Fill { pattern: :parallel }
  expect sketch([huge, small, small], 7) fails :duplicate_id("a")
  expect sketch([huge, box("a", 2e12, 0.0, 5.0, 5.0)], 7) fails :bad_coordinate("a")
  expect sketch([huge, Shape { ..small, fill: Fill { ..fill, gap: 0.0 } }], 7) fails :bad_fill(
    "a",
    _,
  )
  expect sketch([huge, Shape { ..dashes[0], fill }], 7) fails :not_closed("dash")
  expect sketch([huge, Shape { ..dashes[0], end_head: -1.0 }], 7) fails :bad_head("dash", _)
  expect sketch([huge, Shape { ..small, end_head: 1.0 }], 7) fails :not_open("a")
  expect sketch([huge], 7, Style { bow: -1.0 }) fails :bad_style(_)
  expect sketch([small, small], seed: 7, max_points: -1) fails :duplicate_id("a")
}

// Its 1,000 rows each cross two edges of the outline, and two of a hole that leaves them no ink.
fn covered(id: Str) -> Shape {
  Shape {
    ..box(id, 0.0, 0.0, 10.0, 10.0),
    holes: [Contour.rectangle(point(-5.0, -5.0), 20.0, 20.0)],
    fill: Fill { pattern: :parallel, gap: 0.01, angle: 0.0 },
  }
}

test "rows that leave no ink count across all the shapes, and apart from points" {
  shapes = [covered("a"), covered("b")]
  expect sketch(shapes, seed: 7, max_points: 8000).all(stroke => stroke.role is :outline)
  expect sketch(shapes, seed: 7, max_points: 7999) fails :too_big("b", 7999)
  expect sketch(shapes, seed: 7, max_points: 3999) fails :too_big("a", 3999)
}

test "edges that no row meets don't count against the limit" {
  // Each point of the hole is a repeat, and they all lie on a row.
  dot = Contour.polygon(List.filled(1000, point(5.0, 4.0)))
  shape = Shape {
    ..box("a", 0.0, 0.0, 10.0, 10.0),
    holes: [dot],
    fill: Fill { pattern: :crossed, angle: 0.0 },
  }

  expect sketch([shape], seed: 7, max_points: 100) == sketch([shape], seed: 7)
}

data Drawn { outline: Figure, hole: Figure?, pattern: Pattern? }

type Drawing = List<Drawn> where it.size <= 3

test "a drawing is whole at its own size, and below that names the shape that goes past" (
  drawing: Drawing,
  lift: Level,
  seed: Int,
) {
  var shapes = List<Shape>()
  for drawn in drawing {
    var shape = Shape { id: "{shapes.size}", outline: drawn.outline.contour() }
    if drawn.hole is some(hole) { shape.holes.push(hole.contour()) }
    if drawn.pattern is some(pattern) { shape.fill = Fill { pattern, gap: 12.0 } }
    shapes.push(shape)
  }

  // An edge has a point every 3 units, so there are always more points than crossings.
  style = Style { lift_spacing: [260.0, 60.0, 15.0, 1e12][lift] }
  whole = sketch(shapes, seed, style)
  var total = 0
  for shape in shapes {
    before = total
    total += whole.sum(stroke => if stroke.shape_id == shape.id { stroke.points.size } else { 0 })
    if total == before { continue }
    for limit in [before, total - 1] {
      expect outcome(shapes, limit, seed, style)
        == "shape '{shape.id}' takes the drawing past its limit of {limit} points"
    }
  }

  expect sketch(shapes, seed, style, total) == whole
}

type Scale = Int where 0 <= it <= 6

test "at any size, place and spacing, a drawing is within its limit or is refused" (
  outline: Figure,
  hole: Figure,
  pattern: Pattern?,
  sizes: (Scale, Scale),
  spacings: (Scale, Scale, Scale),
  seed: Int,
) {
  steps = [9.0, 1e-6, 1e-3, 1e3, 1e6, 1e9, 1e12]
  shape = Shape {
    id: "a",
    outline: scaled(outline, sizes.0),
    holes: [scaled(hole, sizes.1)],
    fill: pattern.map(chosen => Fill { pattern: chosen, gap: steps[spacings.0] }),
  }

  style = Style { tremor_spacing: steps[spacings.1], lift_spacing: steps[spacings.2] }
  strokes = sketch([shape], seed, style, 2000) catch problem {
    expect problem is :too_big("a", 2000)
    return
  }

  expect strokes.sum(stroke => stroke.points.size) <= 2000
}

// The largest reaches from one end of the range of coordinates to the other.
fn scaled(figure: Figure, scale: Scale) -> Contour {
  factor = [1.0, 1e-320, 1e-162, 1e-6, 1e3, 1e9, 3e10][scale]
  Contour.polygon(figure.contour().points.map(at => {
    far = (at - point(48.0, 48.0)) * factor
    point(far.x.clamp(-1e12, 1e12), far.y.clamp(-1e12, 1e12))
  }))
}
