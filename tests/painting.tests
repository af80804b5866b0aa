// Silhouettes first, then SVG paths, and last the strokes that a tool has changed.
import handmade {
  Contour, Fill, Point, Shape, Stroke, StrokePoint, Style, drawn_so_far, pen_distance, point,
  silhouette, sketch, svg_path,
}
import sim
import tasks
import ./helpers { Cell, Figure, Hand, Level, Number, distance_to, edges, probes, winding }
import ./strokes { OddStroke, stroke_of, stroke_through }

test "a silhouette covers what a round pen would, however sharply it turns" (
  cells: List<(Cell, Cell)>,
) {
  points = cells.first_items(8).map(((x, y)) => point(F64(x), F64(y)))
  edge = edges(Contour.polygon(silhouette(stroke_through(points, 3.0))))
  spine = edges(Contour.polyline(points))
  for x in -4..20 {
    for y in -4..20 {
      at = point(F64(x) * 0.5 + 0.013, F64(y) * 0.5 + 0.029)
      if distance_to(at, spine) < 1.4 { expect winding(at, edge) != 0 }
      if distance_to(at, spine) > 1.5 { expect winding(at, edge) == 0 }
    }
  }
}

test "a silhouette swells with the pressure" {
  stroke = stroke_of([(0.0, 0.0, 1.0), (10.0, 0.0, 6.0), (20.0, 0.0, 1.0)])
  expect silhouette(stroke).has(point(10.0, 3.0)) and silhouette(stroke).has(point(10.0, -3.0))
}

test "a loop that's tighter than the pen is wide has no pinhole" {
  ring = Contour.circle(point(0.0, 0.0), 0.3).points
  var stroke = stroke_through(ring, 3.0)
  for end in [0, ring.size - 1] { stroke.points[end].width = 0.1 }
  edge = edges(Contour.polygon(silhouette(stroke)))
  expect Contour.circle(point(0.01, 0.0), 0.6).points.all(at => winding(at, edge) != 0)
}

fn is_inked(at: Point, stroke: Stroke) -> Bool {
  winding(at, edges(Contour.polygon(silhouette(stroke)))) != 0
}

fn dash(length: F64, style: Style) -> Stroke {
  sketch(
    [Shape { id: "a", outline: Contour.line(point(0.0, 0.0), point(length, 0.0)) }],
    7,
    style,
  )[0]
}

test "a side that's shorter than the pen is wide makes a round blot, with no spikes" {
  stroke = dash(0.1, Style {})
  widest = stroke.points.max_by(one => one.width) else panic("a stroke has no points")
  expect Contour.circle(widest.at, 0.45 * widest.width).points.all(at => is_inked(at, stroke))
}

test "a marker's ink doesn't vanish as the rest of its stroke is revealed" {
  stroke = dash(4.0, Style { width: 30.0 })
  at = point(10.0, 8.0)
  expect is_inked(at, drawn_so_far([stroke], 2.2)[0])
  expect is_inked(at, stroke)
}

// The round pen, a share of the way from one point to the next.
fn pen_between(from: StrokePoint, to: StrokePoint, share: F64) -> StrokePoint {
  at = from.at.mix(to.at, share)
  StrokePoint { at, width: from.width + (to.width - from.width) * share, ideal: at }
}

fn miss(pen: StrokePoint, at: Point) -> F64 { (at - pen.at).length() - pen.width / 2.0 }

// The miss falls and then rises along a step, so this closes in on the least.
fn is_touched(at: Point, from: StrokePoint, to: StrokePoint) -> Bool {
  var low = 0.0, high = 1.0
  for _ in 0..60 {
    (early, late) = (low + (high - low) / 3.0, high - (high - low) / 3.0)
    if miss(pen_between(from, to, early), at) < miss(pen_between(from, to, late), at) {
      high = late
    } else {
      low = early
    }
  }

  miss(pen_between(from, to, low), at) <= 1e-6
}

fn steps_of(stroke: Stroke) -> List<(StrokePoint, StrokePoint)> {
  List.filled_by(stroke.points.size, to => (stroke.points[max(to - 1, 0)], stroke.points[to]))
}

// Arcs are drawn as straight lines, which may cut 5% off the pen's radius.
fn expect_covered(pen: StrokePoint, edge: [(Point, Point)]) {
  if pen.width == 0.0 { return }
  for turn in 0..16 {
    angle = F64(turn) * 0.39 + 0.013
    radius = pen.width / 2.0 * if turn % 4 == 3 { 0.37 } else { 0.94 }
    expect winding(pen.at + point(angle.cos(), angle.sin()) * radius, edge) != 0
  }
}

test "a silhouette is the ink of a round pen, however fast its width changes" (
  marks: List<(Cell, Cell, Cell)>,
  zoom: Level,
) {
  scale = [1.0, 0.0, 0.1, 5.0][zoom]
  stroke = stroke_of(
    marks.first_items(6).map(((x, y, width)) => (F64(x) * scale, F64(y) * scale, F64(width)))
  )
  edge = edges(Contour.polygon(silhouette(stroke)))
  steps = steps_of(stroke)
  for (from, to) in steps {
    for share in [0.1, 0.5, 0.9, 1.0] { expect_covered(pen_between(from, to, share), edge) }
  }

  for at in probes(edge) { expect steps.any(((from, to)) => is_touched(at, from, to)) }
}

test "a turn doesn't cut into the taper that follows it" {
  stroke = stroke_of([(4.0, 1.0, 1.0), (1.0, 4.0, 7.0), (6.0, 5.0, 0.0)])
  edge = edges(Contour.polygon(silhouette(stroke)))
  for (from, to) in steps_of(stroke) {
    expect_covered(pen_between(from, to, each(0.1, 0.5, 0.9)), edge)
  }
}

test "what the pen's tip has inked is still inked in each later frame, at any width" (
  figure: Figure,
  hand: Hand,
  size: Level,
  pen: Level,
  which: u8,
  seed: Int,
) {
  scale = [1.0, 0.1, 0.01, 0.001][size]
  outline = Contour.polygon(figure.contour().points.map(at => at * scale))
  shape = Shape { id: "a", outline, fill: Fill { pattern: :zigzag, gap: 24.0 * scale } }
  width = [1.8, 0.2, 8.0, 30.0][pen]
  strokes = sketch([shape], seed, Style { ..hand.style(), width, hatching_width: width })
  if strokes.is_empty() { return }
  stroke = strokes[Int(which) % strokes.size]

  var tips = List<StrokePoint>()
  for frame in 1..=7 {
    shown = drawn_so_far([stroke], pen_distance([stroke]) * F64(frame) / 7.0)[0]
    tips.push(shown.points[shown.points.size - 1])
    edge = edges(Contour.polygon(silhouette(shown)))
    for tip in tips { expect_covered(tip, edge) }
  }
}

test "a path is closed, and has as many decimal places as were asked for" {
  dot = stroke_through([point(5.0, 5.0)], 2.0)
  expect svg_path(dot).starts_with("M6.00 5.00L5.81 5.59L")
  expect svg_path(dot, 1).ends_with("L5.8 4.4L6.0 5.0Z")
  expect svg_path(stroke_through([], 2.0)) == ""
}

test "a path reads back as the whole silhouette" (cells: List<(Cell, Cell)>) {
  points = cells.first_items(8).map(((x, y)) => point(F64(x), F64(y)))
  stroke = stroke_through(points + [point(-3.0, 2.0)], 3.0)
  path = svg_path(stroke, 4)
  pairs = path.trim_prefix("M").trim_suffix("Z").split('L').list()
  edge = silhouette(stroke)
  expect pairs.size == edge.size
  for index, pair in pairs {
    [x, y] = pair.split(' ').filter_map(word => word.to_float()) else panic("not two numbers")
    expect (point(x, y) - edge[index]).length() < 0.0001
  }
}

test "a path has from 0 to 100 decimal places, and any other number panics" {
  dot = stroke_of([(5.0, 5.0, 2.0)])
  expect svg_path(dot, 0).starts_with("M6 5L")
  expect svg_path(dot, 100).starts_with("M6.{"0".repeat(100)} 5.")

  places = each(-1, 101)
  sim.allow_panics(1)
  expect tasks.isolated(() => svg_path(dot, places)) fails tasks.StopReport { .. }
}

// Tools change a stroke before they paint it, so it may hold any numbers at all.
const nan = F64.nan()
const infinity = F64.infinity()

fn bar(first: F64, middle: F64, last: F64) -> Stroke {
  stroke_of([(0.0, 0.0, first), (10.0, 0.0, middle), (20.0, 0.0, last)])
}

fn expect_painted_alike(stroke: Stroke, other: Stroke) {
  expect silhouette(stroke) == silhouette(other)
  expect svg_path(stroke) == svg_path(other)
}

test "a point with a bad width is left out" {
  expect_painted_alike(
    bar(2.0, each(nan, infinity, -infinity), 2.0),
    stroke_of([(0.0, 0.0, 2.0), (20.0, 0.0, 2.0)]),
  )
}

test "a point with a bad place is left out" {
  expect_painted_alike(
    stroke_of([(nan, 0.0, 2.0), (10.0, 0.0, 2.0), (20.0, 0.0, 2.0)]),
    stroke_of([(10.0, 0.0, 2.0), (20.0, 0.0, 2.0)]),
  )
}

test "a stroke with no good points paints nothing" {
  expect silhouette(bar(nan, nan, nan)).is_empty()
  expect svg_path(bar(nan, nan, nan)) == ""
}

test "a negative width counts as 0" {
  expect_painted_alike(bar(2.0, -2.0, 2.0), bar(2.0, 0.0, 2.0))
}

test "any stroke is painted as its good points are, with none narrower than 0" (odd: OddStroke) {
  stroke = odd.stroke()
  good = odd.marks().filter(((x, y, width)) => [x, y, width].all(number => -1e15 <= number <= 1e15))
  expect_painted_alike(stroke, stroke_of(good.map(((x, y, width)) => (x, y, max(width, 0.0)))))
  expect silhouette(stroke).is_empty() == good.is_empty()
  expect silhouette(stroke).all(at => at.max_abs_component() <= 2e15)
}

test "a point is painted if its numbers are within 10^15, and no farther" {
  (size, is_painted) = each((1e15, true), (1_000_000_000_000_000.125, false))
  far = size * each(1.0, -1.0)
  dot = stroke_of([each((far, 0.0, 2.0), (0.0, far, 2.0), (0.0, 0.0, far))])
  expect silhouette(dot).is_empty() != is_painted
}

test "any stroke can be painted partway through" (odd: OddStroke, distance: Number) {
  for shown in drawn_so_far([odd.stroke()], distance.value()) {
    expect silhouette(shown).all(at => at.is_finite())
  }
}
