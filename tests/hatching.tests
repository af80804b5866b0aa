import handmade { Contour, Fill, Point, Shape, Stroke, StrokePoint, Style, point, sketch }
import ./helpers {
  Cell, Drag, Figure, Filled, Hand, aims, box, distance_to, edges, expect_carried, ink, moved,
  probes, slack, winding,
}

fn hatching(shape: Shape, seed: Int, style: Style = Style {}) -> List<Stroke> {
  sketch([shape], seed, style).filter(stroke => stroke.role == :hatching)
}

fn rings(shape: Shape) -> List<List<(Point, Point)>> { ([shape.outline] + shape.holes).map(edges) }

fn is_inside(at: Point, all_rings: [List<(Point, Point)>]) -> Bool {
  winding(at, all_rings[0]) % 2 != 0 and all_rings[1..].all(hole => winding(at, hole) % 2 == 0)
}

test "hatching aims only inside, and its ink enters a hole only by its stray" (
  filled: Filled,
  hand: Hand,
  seed: Int,
) {
  set_time_limit(120s)
  all_rings = rings(filled.shape())
  border = all_rings.flat_map(ring => ring)
  limit = min(hand.style().max_stray, 0.45 * filled.spacing())
  for stroke in hatching(filled.shape(), seed, hand.style()) {
    expect stroke.points.all(one => (one.at - one.ideal).length() <= limit)
    for at in probes(aims([stroke])) {
      expect is_inside(at, all_rings) and distance_to(at, border) > slack
    }
  }
}

test "a steady hand draws a row just where it's inside and off every edge" (filled: Filled) {
  set_time_limit(120s)
  level = Filled { ..filled, pattern: :parallel, gap: 0, angle: each(0, 8) }.shape()
  first = level.outline.points.first() else return
  all_rings = rings(level)
  border = all_rings.flat_map(ring => ring)
  drawn = aims(hatching(level, 1, Style { max_stray: 0.0 }))
  for row in -12..12 {
    for column in 0..=16 {
      at = point(F64(column) * 6.0, first.y + 4.0 + F64(row) * 8.0)
      clearance = distance_to(at, border)
      is_drawn = distance_to(at, drawn) <= slack
      if clearance <= slack { expect not is_drawn }

      // Even a steady hand stops short, by a ten-thousandth of the gap.
      if clearance > 0.001 { expect is_drawn == is_inside(at, all_rings) }
    }
  }
}

// A triangle that has one edge a hair from the row at y = 4, as a hole in a box or as an outline.
data Tilted {
  walls: (Cell, Cell),
  corners: (Cell, Cell, Cell),
  crosses_row: Bool,
  points_up: Bool,
  is_hole: Bool,
}

fn Tilted.shape(self, tilt: F64, is_reversed: Bool) -> Shape {
  var triangle: List<Point> = [
    point(F64(@corners.0) * 12.0, if @points_up { 0.0 } else { 8.0 }),
    point(F64(@corners.1) * 12.0, if @crosses_row { 4.0 - tilt } else { 4.0 }),
    point(F64(@corners.2) * 12.0, 4.0 + tilt),
  ]

  if is_reversed { triangle.swap(1, 2) }
  walls = box("a", F64(@walls.0) * 12.0, 0.0, F64(@walls.1 - @walls.0) * 12.0, 8.0).outline
  (outline, hole) = if @is_hole { (walls.points, triangle) } else { (triangle, walls.points) }
  Shape {
    id: "a",
    outline: Contour.polygon(outline),
    holes: [Contour.polygon(hole)],
    fill: Fill { pattern: :parallel, angle: 0.0 },
  }
}

test "a nearly level edge hides no clear part of a row, gets no line, and makes none blink" (
  tilted: Tilted,
  drag: Drag,
) {
  set_time_limit(120s)
  shape = tilted.shape(each(1.5e-7, -1.5e-7, 1e-6, -1e-6), each(false, true))
  all_rings = rings(shape)
  border = all_rings.flat_map(ring => ring)
  lines = hatching(shape, 1, Style { max_stray: 0.0 })
  for column in 0..=32 {
    at = point(F64(column) * 3.0, 4.0)
    if distance_to(at, border) > 0.001 {
      expect (distance_to(at, aims(lines)) <= slack) == is_inside(at, all_rings)
    }
  }

  for line in lines {
    expect border.all(edge => line.points.any(one => distance_to(one.ideal, [edge]) > 1e-7))
  }

  for shift in drag.shifts() {
    expect hatching(moved(shape, shift), 1, Style { max_stray: 0.0 }).size == lines.size
  }
}

test "hatching leaves no bald patch" (filled: Filled, seed: Int) {
  set_time_limit(120s)
  all_rings = rings(filled.shape())
  border = all_rings.flat_map(ring => ring)
  drawn = ink(hatching(filled.shape(), seed))
  for x in 0..16 {
    for y in 0..16 {
      at = point(F64(x), F64(y)) * 6.1
      if is_inside(at, all_rings) and distance_to(at, border) >= filled.spacing() {
        expect distance_to(at, drawn) <= filled.spacing()
      }
    }
  }
}

test "a short line of hatching strays by at most a fraction of its length" (
  filled: Filled,
  hand: Hand,
  seed: Int,
) {
  for stroke in hatching(Filled { ..filled, pattern: :crossed }.shape(), seed, hand.style()) {
    line = (stroke.points[0].at, stroke.points[stroke.points.size - 1].at)
    limit = hand.style().max_stray_fraction * (line.1 - line.0).length()
    expect stroke.points.all(one => distance_to(one.at, [line]) <= limit + slack)
  }
}

// Cuts a stroke wherever its aim turns. Each turn of a zigzag is at least a right angle.
fn straight_lines(stroke: Stroke) -> List<List<StrokePoint>> {
  var lines = List<List<StrokePoint>>(), from = 0
  for index in 1..stroke.points.size - 1 {
    arriving = stroke.points[index].ideal - stroke.points[index - 1].ideal
    leaving = stroke.points[index + 1].ideal - stroke.points[index].ideal
    if arriving.dot(leaving) < arriving.cross(leaving).abs() {
      lines.push(stroke.points[from..index + 1])
      from = index
    }
  }

  lines.push(stroke.points[from..])
  lines
}

test "each line of any pattern keeps within a fraction of its own length" (
  filled: Filled,
  hand: Hand,
  seed: Int,
) {
  set_time_limit(120s)
  for points in hatching(filled.shape(), seed, hand.style()).flat_map(straight_lines) {
    line = (points[0].ideal, points[points.size - 1].ideal)
    limit = hand.style().max_stray_fraction * (line.1 - line.0).length()
    expect points.all(one => distance_to(one.ideal, [line]) <= slack)
    expect points.all(one => distance_to(one.at, [line]) <= limit + slack)
  }
}

fn straddles(line: (Point, Point), other: (Point, Point)) -> Bool {
  step = other.1 - other.0
  (first, second) = (step.cross(line.0 - other.0), step.cross(line.1 - other.0))
  min(first, second) < -slack and max(first, second) > slack
}

test "no line of hatching is aimed across an edge, even of a hole that has no width" (
  filled: Filled,
  slit: ((Cell, Cell), (Cell, Cell)),
  hand: Hand,
  seed: Int,
) {
  set_time_limit(120s)
  var shape = filled.shape()
  shape.holes.push(Figure.polygon([slit.0, slit.1]).contour())
  border = rings(shape).flat_map(ring => ring)
  for points in hatching(shape, seed, hand.style()).flat_map(straight_lines) {
    line = (points[0].ideal, points[points.size - 1].ideal)
    expect not border.any(edge => straddles(line, edge) and straddles(edge, line))
  }
}

test "rows run at the fill's angle, a gap apart, and crossed and zigzag draw them all too" (
  filled: Filled,
  hand: Hand,
  seed: Int,
) {
  set_time_limit(120s)
  parallel = Filled { ..filled, pattern: :parallel }.shape()
  radians = (F64(filled.angle) * 22.5).to_radians()
  direction = point(radians.cos(), radians.sin())
  drawn = aims(hatching(filled.shape(), seed, hand.style()))
  for row in hatching(parallel, seed, hand.style()) {
    (from, to) = (row.points[0].ideal, row.points[row.points.size - 1].ideal)
    gaps = direction.cross(from - parallel.outline.points[0]) / filled.spacing()
    expect direction.cross(to - from).abs() <= slack
    expect (gaps - gaps.floor()).is_near(0.5, slack)
    expect [from, from.mix(to, 0.5), to].all(at => distance_to(at, drawn) <= slack)
  }
}

test "a row stops short of each edge by an amount of its own, which the style limits" (
  hand: Hand,
  seed: Int,
) {
  width = each(0.5, 20.0, 200.0)
  shape = Shape { ..box("a", 0.0, 0.0, width, 24.0), fill: Fill { pattern: :parallel, angle: 0.0 } }
  shortfalls = hatching(shape, seed, hand.style())
    .flat_map(row => [row.points[0].at.x, width - row.points[row.points.size - 1].at.x])
    .sorted()
  limit = min(hand.style().max_stray, hand.style().max_stray_fraction * width)

  // Even a steady hand stops short, by a ten-thousandth of the gap.
  expect shortfalls.size == 6
  expect shortfalls.all(short => 0.0 < short <= min(limit + 0.0008 + slack, min(6.0, width / 3.0)))
  if limit > 0.0 {
    for index in 1..6 { expect shortfalls[index] - shortfalls[index - 1] > 1e-12 }
  }
}

test "crossed hatching is two layers at right angles, drawn after the outline with a finer pen" {
  shape = Shape {
    ..box("a", 0.0, 0.0, 30.0, 20.0),
    fill: Fill { pattern: :crossed, gap: 10.0, angle: 0.0 },
  }

  strokes = sketch([shape], 1, Style { max_stray: 0.0, pressure_variation: 0.0 })
  expect strokes.size == 9
  for index, y in [5.0, 15.0] { expect strokes[4 + index].points.all(one => one.at.y == y) }
  for index, x in [25.0, 15.0, 5.0] {
    expect strokes[6 + index].points.all(one => one.at.x.is_near(x, slack) and one.width == 0.9)
  }
}

test "a bar that's narrower than the gap gets no hatching, until the gap is smaller" {
  (bar, fill) = (box("a", 0.0, 0.0, 400.0, 4.0), Fill { pattern: :parallel, angle: 0.0 })
  expect hatching(Shape { ..bar, fill }, 7).is_empty()

  lines = hatching(Shape { ..bar, fill: Fill { ..fill, gap: 3.0 } }, 7)
  expect lines.size == 1 and lines[0].points.all(one => one.ideal.y == 1.5)
}

test "a new hole changes only the lines that it cuts" (seed: Int) {
  shape = Shape {
    ..box("a", 0.0, 0.0, 90.0, 90.0),
    fill: Fill { pattern: :parallel, gap: 10.0, angle: 0.0 },
  }

  before = hatching(shape, seed)
  after = hatching(Shape { ..shape, holes: [Contour.circle(point(45.0, 45.0), 8.0)] }, seed)
  expect after[..4] == before[..4] and after[6..] == before[5..]
}

test "a zigzag fills a convex shape without lifting the pen" (angle: Cell, hand: Hand, seed: Int) {
  outline = each(Figure.box(0, 0, 8, 5), Figure.ellipse(4, 4, 6, 5))
  shape = Filled { outline, holes: [], pattern: :zigzag, gap: 2, angle }.shape()
  strokes = hatching(shape, seed, hand.style())

  // A scrap of a row at either tip may not overlap its neighbor, and is then drawn by itself.
  expect 1 <= strokes.size <= 3
}

test "a zigzag is lifted over a slot that lies between two of its rows" (hand: Hand, seed: Int) {
  shape = Shape {
    ..box("a", 0.0, 0.0, 90.0, 90.0),
    fill: Fill { pattern: :zigzag, gap: 10.0, angle: 0.0 },
  }

  slot = Contour.rectangle(point(5.0, 49.0), 80.0, 2.0)
  expect hatching(shape, seed, hand.style()).size == 1
  strokes = hatching(Shape { ..shape, holes: [slot] }, seed, hand.style())
  expect strokes.size == 2
  expect strokes[0].points.all(one => one.ideal.y <= 45.0)
  expect strokes[1].points.all(one => one.ideal.y >= 55.0)
}

test "a zigzag keeps off a hole that touches its path, wherever the shape is moved" (
  angle: Cell,
  hand: Hand,
  step: u16,
  drag: Drag,
  seed: Int,
) {
  plain = Filled { outline: :box(0, 0, 5, 3), holes: [], pattern: :zigzag, gap: 0, angle }.shape()
  path = aims(hatching(plain, seed, hand.style()))
  (from, to) = path[Int(step) % path.size]

  // The hole has a corner on the path, or else an edge along it.
  aside = (to - from).perpendicular() / 4.0
  hole = Contour.polygon([from, each(to + aside, to), from + aside])
  shape = Shape { ..plain, holes: [hole] }
  here = hatching(shape, seed, hand.style())
  expect probes(edges(hole)).all(at => distance_to(at, aims(here)) > slack)
  for shift in drag.shifts() {
    expect_carried(here, hatching(moved(shape, shift), seed, hand.style()), shift)
  }
}
