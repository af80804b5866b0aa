// Generated drawings, and plain geometry that shares no code with the package.
import handmade { Contour, Fill, Pattern, Point, Shape, Stroke, Style, point }

// Corners are on a coarse grid, so that edges often touch, overlap and repeat.
pub type Cell = Int where 0 <= it <= 8
pub type Level = Int where 0 <= it <= 3

pub type Figure =
  | polygon(List<(Cell, Cell)>)
  | box(Cell, Cell, Cell, Cell)
  | rounded(Cell, Cell, Cell)
  | ellipse(Cell, Cell, Cell, Cell)

pub fn Figure.contour(self) -> Contour {
  match self {
    :polygon(corners) => Contour.polygon(corners.first_items(12).map(((x, y)) => on_grid(x, y)))
    :box(x, y, far_x, far_y) =>
      Contour.rectangle(on_grid(x, y), F64(far_x - x) * 12.0, F64(far_y - y) * 12.0)
    :rounded(width, height, radius) =>
      Contour.rounded_rectangle(on_grid(0, 0), F64(width) * 12.0, F64(height) * 12.0, F64(radius))
    :ellipse(x, y, wide, tall) => Contour.ellipse(on_grid(x, y), F64(wide * wide), F64(tall * tall))
  }
}

fn on_grid(x: Cell, y: Cell) -> Point { point(F64(x), F64(y)) * 12.0 }

// The longest is longer than any side on the grid, and than the usual distance between lifts.
pub table HeadSize | length: F64 {
  absent           | 0.0
  tiny             | 0.01
  usual            | 14.0
  long             | 400.0
}

pub data Filled { outline: Figure, holes: List<Figure>, pattern: Pattern, gap: Level, angle: Cell }

pub fn Filled.shape(self) -> Shape {
  Shape {
    id: "a",
    outline: @outline.contour(),
    holes: @holes.first_items(3).map(hole => hole.contour()),
    fill: Fill { pattern: @pattern, gap: @spacing(), angle: F64(@angle) * 22.5 },
  }
}

// Gaps of 8 and 24 put rows right through the grid's corners.
pub fn Filled.spacing(self) -> F64 { [8.0, 24.0, 5.3, 11.0][@gap] }

pub data Connector { figure: Figure, start: HeadSize, end: HeadSize }

pub fn Connector.shape(self) -> Shape {
  outline = Contour.polyline(@figure.contour().points)
  Shape { id: "link", outline, start_head: @start.length, end_head: @end.length }
}

pub data Hand { bow: Level, tremor: Level, stray: Level, fraction: Level, corner: Level }

pub fn Hand.style(self) -> Style {
  Style {
    bow: [2.5, 0.0, 30.0, 1e12][@bow],
    tremor: [0.5, 0.0, 8.0, 1e12][@tremor],
    max_stray: [8.0, 0.0, 0.5, 1e12][@stray],
    max_stray_fraction: [0.1, 0.0, 0.01, 1.0][@fraction],
    corner_angle: [30.0, 0.0, 100.0, 180.0][@corner],
  }
}

// A drawing's units, from so small that their squares vanish to huge, and whether it's far out.
pub data Scene { size: Level, is_far: Bool }

pub fn Scene.scale(self) -> F64 { [1.0, 1e-160, 1e-6, 1e9][@size] }

// What to scale a spacing by, since it can't be as small as a shape can.
pub fn Scene.unit(self) -> F64 { max(@scale(), 1e-6) }

pub fn Scene.points(self, figure: Figure) -> List<Point> {
  shift = point(1.0, -1.0) * if @is_far { 8e11 } else { 0.0 }
  figure.contour().points.map(at => at * @scale() + shift)
}

pub fn Scene.style(self, hand: Hand) -> Style {
  Style { ..hand.style(), tremor_spacing: 9.0 * @unit(), lift_spacing: 50.0 * @unit() }
}

// Numbers that are as far out as one may be, just too far, or so small that their squares vanish.
const odd_numbers: List<F64> = [
  F64.nan(),
  F64.infinity(),
  1e308,
  1e160,
  1_000_000_000_000_000.125,
  1e15,
  999_999_999_999_999.875,
  1e8,
  10.0,
  2.0,
  1.0,
  1e-8,
  1e-160,
  3e-162,
  5e-324,
  0.0,
]

pub type Number = odd(u8, Bool) | small(i8) | other(F64)

pub fn Number.value(self) -> F64 {
  match self {
    :odd(which, is_negative) => odd_numbers[Int(which) % odd_numbers.size]
      * if is_negative { -1.0 } else { 1.0 }
    :small(whole) => F64(whole)
    :other(value) => value
  }
}

// A drag in tenths, which floats can't hold exactly.
pub data Drag { x: i16, y: i16 }

// Where it ends if it starts at the origin, or at places up to nearly a million units away.
pub fn Drag.shifts(self) -> List<Point> {
  [point(0.0, 0.0), point(4.4, 68.3), point(-65530.1, 1020.7), point(996000.3, -524290.9)].map(
    start => start + point(F64(@x), F64(@y)) / 10.0
  )
}

pub fn moved(shape: Shape, shift: Point) -> Shape {
  Shape {
    ..shape,
    outline: moved_contour(shape.outline, shift),
    holes: shape.holes.map(hole => moved_contour(hole, shift)),
  }
}

fn moved_contour(contour: Contour, shift: Point) -> Contour {
  Contour { ..contour, points: contour.points.map(at => at + shift) }
}

// What this file's own rounding may add to a distance.
pub const slack = 1e-9

pub fn box(id: Str, x: F64, y: F64, width: F64, height: F64) -> Shape {
  Shape { id, outline: Contour.rectangle(point(x, y), width, height) }
}

pub fn edges(contour: Contour) -> List<(Point, Point)> {
  var found = List<(Point, Point)>()
  for index, from in contour.points {
    next = contour.points.get(index + 1)
      else if contour.is_closed { contour.points[0] } else { from }
    found.push((from, next))
  }

  found
}

pub fn distance_to(at: Point, lines: [(Point, Point)]) -> F64 {
  var nearest = F64.infinity()
  for (from, to) in lines {
    step = to - from
    t = if from == to { 0.0 } else { ((at - from).dot(step) / step.dot(step)).clamp(0.0, 1.0) }
    nearest = min(nearest, (from + step * t - at).length())
  }

  nearest
}

// The start of each line, and a place partway along it.
pub fn probes(lines: [(Point, Point)]) -> List<Point> {
  lines.map(line => line.0) + lines.map(line => line.0.mix(line.1, 0.4))
}

pub fn ink(strokes: [Stroke]) -> List<(Point, Point)> {
  strokes.flat_map(stroke => edges(Contour.polyline(stroke.points.map(one => one.at))))
}

pub fn aims(strokes: [Stroke]) -> List<(Point, Point)> {
  strokes.flat_map(stroke => edges(Contour.polyline(stroke.points.map(one => one.ideal))))
}

// How many times a ring of lines goes around a point.
pub fn winding(at: Point, ring: [(Point, Point)]) -> Int {
  var angle = 0.0
  for (from, to) in ring {
    angle += (from - at).cross(to - at).atan2((from - at).dot(to - at))
  }

  (angle.to_degrees() / 360.0).round().to_int() else panic("the ring has a NaN")
}

// Expects the same strokes in both, point for point, with those `there` moved by `shift`.
pub fn expect_carried(here: [Stroke], there: [Stroke], shift: Point, tolerance: F64 = 1e-6) {
  expect there.map(stroke => (stroke.role, stroke.points.size))
    == here.map(stroke => (stroke.role, stroke.points.size))
  for number, stroke in here {
    for index, one in stroke.points {
      other = there[number].points[index]
      expect (other.at - shift - one.at).length() < tolerance
      expect (other.ideal - shift - one.ideal).length() < tolerance
      expect (other.width - one.width).abs() < tolerance
    }
  }
}
