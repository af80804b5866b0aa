import handmade {
  Contour, Cover, Layer, Point, Shape, Stroke, StrokePoint, Style, hide, point, sketch, stack_of,
}
import ./covers { corners }
import ./helpers { Connector, Figure, Hand, HeadSize, Level, Scene, distance_to }

const steady = Style { bow: 0.0, tremor: 0.0, overshoot: 0.0 }

fn link(places: [(Int, Int)], start_head: F64 = 0.0, end_head: F64 = 0.0) -> Shape {
  outline = Contour.polyline(places.map(((x, y)) => point(F64(x), F64(y))))
  Shape { id: "link", outline, start_head, end_head }
}

const arrow = link([(0, 0), (100, 0)], end_head: 10.0)

fn landing(stroke: Stroke) -> StrokePoint { stroke.points[0] }

fn lift(stroke: Stroke) -> StrokePoint { stroke.points[stroke.points.size - 1] }

fn written(at: Point) -> Text {
  "({at.x.to_fixed(4).without_trailing_zeros()}, {at.y.to_fixed(4).without_trailing_zeros()})"
}

fn spans(strokes: [Stroke]) -> List<Text> {
  strokes.map(stroke => "{written(landing(stroke).at)} to {written(lift(stroke).at)}")
}

test "barbs follow the line, with the start's first, in an order that turns with the head" {
  expect spans(sketch([arrow], 7, steady))
    == ["(0, 0) to (100, 0)", "(100, 0) to (91.3397, -5)", "(100, 0) to (91.3397, 5)"]

  strokes = sketch([Shape { ..arrow, start_head: 20.0 }], 7, steady)
  expect spans(strokes) == [
    "(0, 0) to (100, 0)",
    "(0, 0) to (17.3205, 10)",
    "(0, 0) to (17.3205, -10)",
    "(100, 0) to (91.3397, -5)",
    "(100, 0) to (91.3397, 5)",
  ]
  expect strokes.all(stroke => stroke.shape_id == "link" and stroke.role is :outline)
}

test "a head points along the outline's last straight line, apart from repeated points" {
  elbow = link([(0, 0), (100, 0), (100, 80), (100, 80)], end_head: 10.0)
  expect spans(sketch([elbow], 7, steady))[2..]
    == ["(100, 80) to (105, 71.3397)", "(100, 80) to (95, 71.3397)"]

  // The bend is a corner in one style, and not in the other.
  bent = link([(0, 0), (100, 0), (140, 30)], end_head: 10.0)
  expect spans(sketch([bent], 7, Style { ..steady, corner_angle: each(30.0, 90.0) })).last_items(2)
    == ["(140, 30) to (136.0718, 20.8038)", "(140, 30) to (130.0718, 28.8038)"]
}

// Where the barbs aim to end, if a level line ends with a step down of this length.
fn barb_ends(step: F64) -> List<Text> {
  outline = Contour.polyline([point(0.0, 0.0), point(200.0, 0.0), point(200.0, step)])
  barbs = sketch([Shape { id: "link", outline, end_head: 14.0 }], 7).last_items(2)
  barbs.map(barb => written(lift(barb).ideal))
}

test "the very last straight line aims a head, however short, unless it's a repeat" {
  expect barb_ends(0.000001) == ["(207, -12.1244)", "(193, -12.1244)"]
  expect barb_ends(0.000000001) == ["(187.8756, -7)", "(187.8756, 7)"]
}

test "barbs begin where the line's ink begins or ends, and wobble" {
  strokes = sketch([link([(0, 0), (200, 0)], 100.0, 100.0)], each(0..100))
  expect strokes.size == 5
  (start, end) = (landing(strokes[0]), lift(strokes[0]))
  expect strokes[1..].map(landing) == [start, start, end, end]
  expect [landing(strokes[3]), lift(strokes[3])].map(one => written(one.ideal))
    == ["(200, 0)", "(113.3975, -50)"]

  for barb in strokes[1..] {
    chord = [(landing(barb).at, lift(barb).at)]
    expect barb.points.any(one => distance_to(one.at, chord) > 0.1)
  }
}

test "a head leaves alone the far sides, the other head and the holes" {
  plain = Shape {
    ..link([(0, 0), (100, 0), (100, 80), (200, 80)]),
    holes: [Contour.circle(point(50.0, 40.0), 10.0)],
  }

  bare = sketch([plain], 7)
  one = sketch([Shape { ..plain, end_head: 100.0 }], 7)
  expect bare.size == 4 and one.size == 6
  expect one[..2] == bare[..2] and one[5] == bare[3]
  expect one[3..5].all(barb => landing(barb) == lift(one[2]))

  both = sketch([Shape { ..plain, start_head: 90.0, end_head: 100.0 }], 7)
  expect both[1..3] == one[1..3] and both[5..] == one[3..]
}

test "a dot or an empty outline gets no heads" {
  dot = sketch([link([(5, 5), (5, 5)], 10.0, 10.0)], 7)
  expect dot == sketch([link([(5, 5), (5, 5)])], 7) and dot.map(one => one.points.size) == [1]
  expect sketch([link([], 10.0, 10.0)], 7).is_empty()
}

test "a head that's too short to measure is two dots" {
  strokes = sketch([Shape { ..arrow, end_head: 1e-300 }], 7)
  expect strokes[1..].map(barb => barb.points) == [[lift(strokes[0])], [lift(strokes[0])]]
}

test "barbs are hidden like any other stroke, and add nothing to their shape's cover" {
  cover = Layer { id: "box", cover: Cover { outline: corners(95.0, -20.0, 120.0, 20.0) } }
  expect spans(hide(sketch([arrow], 7, steady), [cover]))
    == ["(0, 0) to (95, 0)", "(95, -2.8868) to (91.3397, -5)", "(95, 2.8868) to (91.3397, 5)"]
  expect stack_of([arrow], 3.0) == stack_of([Shape { ..arrow, end_head: 0.0 }], 3.0)
}

data Parts { line: List<Stroke>, start: List<Stroke>, end: List<Stroke>, holes: List<Stroke> }

// Sketches a shape, and sorts its strokes by their order alone.
fn parts(shape: Shape, seed: Int, style: Style) -> Parts {
  bare = sketch([Shape { id: shape.id, outline: shape.outline }], seed, style)
  is_line = bare.any(stroke => stroke.points.size > 1)
  start = bare.size
  end = start + if is_line and shape.start_head > 0.0 { 2 } else { 0 }
  holes = end + if is_line and shape.end_head > 0.0 { 2 } else { 0 }
  all = sketch([shape], seed, style)
  Parts { line: all[..start], start: all[start..end], end: all[end..holes], holes: all[holes..] }
}

test "at any size and place, barbs meet their line at one tip and keep to the limits" (
  connector: Connector,
  hand: Hand,
  overshoot: Level,
  scene: Scene,
  seed: Int,
) {
  shape = Shape {
    id: "link",
    outline: Contour.polyline(scene.points(connector.figure)),
    start_head: connector.start.length * scene.scale(),
    end_head: connector.end.length * scene.scale(),
  }

  style = Style { ..scene.style(hand), overshoot: [5.0, 0.0, 40.0, 1e12][overshoot] }
  Parts { line, start, end, holes } = parts(shape, seed, style)
  expect holes.is_empty()
  expect start.all(barb => landing(barb) == landing(line[0]))
  expect end.all(barb => landing(barb) == lift(line[line.size - 1]))
  for barb in start + end {
    length = (lift(barb).ideal - landing(barb).ideal).length()
    limit = min(style.max_stray, style.max_stray_fraction * length)
    expect barb.points.all(one => (one.at - one.ideal).length() <= limit and one.width > 0.0)
  }
}

test "adding or resizing a head changes only that head and the side that it's on" (
  connector: Connector,
  resized: HeadSize,
  hole: Figure,
  hand: Hand,
  seed: Int,
) {
  // With no lifts, each side is one stroke.
  style = Style { ..hand.style(), lift_spacing: 1e6 }
  shape = Shape { ..connector.shape(), holes: [hole.contour()] }
  before = parts(shape, seed, style)
  others = max(before.line.size - 1, 0)

  at_start = parts(Shape { ..shape, start_head: resized.length }, seed, style)
  expect at_start.line.last_items(others) == before.line.last_items(others)
  expect at_start.end == before.end and at_start.holes == before.holes

  at_end = parts(Shape { ..shape, end_head: resized.length }, seed, style)
  expect at_end.line.first_items(others) == before.line.first_items(others)
  expect at_end.start == before.start and at_end.holes == before.holes
}

test "on a line that's shorter than its heads, one head still leaves the other alone" (
  sizes: [HeadSize; 3],
  hand: Hand,
  seed: Int,
) {
  style = Style { ..hand.style(), lift_spacing: each(260.0, 1.0) }
  shape = link([(0, 0), (3, 4)], sizes[0].length, sizes[1].length)
  before = parts(shape, seed, style)
  expect parts(Shape { ..shape, start_head: sizes[2].length }, seed, style).end == before.end
  expect parts(Shape { ..shape, end_head: sizes[2].length }, seed, style).start == before.start
}

test "the line doesn't poke through its tip, and barbs overshoot their outer ends" (seed: Int) {
  strokes = sketch([Shape { ..arrow, end_head: each(3.0, 10.0, 100.0) }], seed)
  tip = landing(strokes[1]).at
  expect strokes.all(stroke => stroke.points.all(one => one.at.x <= tip.x))
  for barb in strokes[1..] {
    outward = lift(barb).ideal - landing(barb).ideal
    expect (lift(barb).at - lift(barb).ideal).dot(outward) > 0.0
  }
}

test "barbs count toward the limit, point for point" (
  connector: Connector,
  overshoots: Bool,
  seed: Int,
) {
  (shapes, style) = ([connector.shape()], if overshoots { Style {} } else { steady })
  whole = sketch(shapes, seed, style)
  total = whole.sum(stroke => stroke.points.size)
  expect sketch(shapes, seed, style, total) == whole
  if total > 0 {
    expect sketch(shapes, seed, style, total - 1) fails :too_big("link", _)
  }
}

test "the longest head is drawn if it fits the limit, and is refused at once if it doesn't" {
  shape = link([(999_999_999_999, 0), (0, 0)], 1e12, 1e12)
  expect sketch([shape], 7, Style { tremor_spacing: 1e12, lift_spacing: 1e12 }).size == 5
  fine = Style { tremor_spacing: each(9.0, 1e-6) }
  expect sketch([link([(0, 0), (1, 0)], 1e12, 1e12)], 7, fine) fails :too_big("link", _)
}
