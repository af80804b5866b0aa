// Turns a stroke of varying width into something to fill, since few renderers can draw one.
import math { pi }
import ../geometry/contour { Point, point }
import ../hand/stroke { Stroke, StrokePoint }

// The most that one side of a round end or join turns through, in radians.
const arc_step = pi / 5.0

// The farthest from 0 that a width or a coordinate can be, if its point is to be painted.
const max_painted = 1e15

// One side of the ink from a point to the next: the straight line, of this length, that touches the
// pen's circle at both. It faces sideways, and leans forward by `lean` radians as the pen narrows.
data Flank { heading: Point, lean: F64, length: F64 }

// Runs up one side of the stroke and back down the other, so each end is just a half turn.
pub fn silhouette(stroke: Stroke) -> List<Point> {
  var spine = List<StrokePoint>()
  for given in stroke.points {
    next = as_painted(given) else continue
    if spine.last() is some(last) and heading(last, next) is none { continue }
    spine.push(next)
  }

  var edge = List<Point>()
  if spine.size < 2 {
    for dot in spine { add_arc(edit edge, dot, point(1.0, 0.0), 2.0 * pi) }
    return edge
  }

  round_trip = spine + spine[1..spine.size - 1].reversed()
  var arriving = Flank(spine[1], spine[0])
  for index, here in round_trip {
    leaving = Flank(here, round_trip[(index + 1) % round_trip.size])
    add_join(edit edge, here, arriving, leaving)
    arriving = leaving
  }

  edge
}

// Tools change a stroke before they paint it, so it may hold any numbers, including NaN.
pub inline fn as_painted(given: StrokePoint) -> StrokePoint? {
  is_good = given.at.x.abs() <= max_painted
    and given.at.y.abs() <= max_painted
    and given.width.abs() <= max_painted
  if not is_good { return none }
  if given.width < 0.0 { StrokePoint { ..given, width: 0.0 } } else { given }
}

// The strokes as painting reads them, without those that have no points left.
pub spec fn painted(strokes: [Stroke]) -> [Stroke] {
  strokes.flat_map(stroke => {
    points = stroke.points.filter_map(as_painted)
    if points.size == 0 { [] } else { [Stroke { ..stroke, points }] }
  })
}

pub spec fn can_paint(points: [StrokePoint]) -> Bool {
  points.size > 0 and every one in points {
    one.at.x.abs() <= 1e15 and one.at.y.abs() <= 1e15 and 0.0 <= one.width <= 1e15
  }
}

// A change of width on the spot counts as a step with no length, which may head any way so long as
// the step back is its opposite.
fn heading(from: StrokePoint, to: StrokePoint) -> Point? {
  step = if from.at == to.at { point(to.width - from.width, 0.0) } else { to.at - from.at }
  step.normalize()
}

// If one circle is inside the other, the flank has no length and leans by a quarter turn.
fn Flank.new(from: StrokePoint, to: StrokePoint) -> Flank {
  narrowing = (from.width - to.width) / 2.0
  length = max((to.at - from.at).length_squared() - narrowing * narrowing, 0.0).sqrt()
  Flank {
    heading: heading(from, to) else panic("a spine has no repeated points"),
    lean: narrowing.atan2(length),
    length,
  }
}

fn Flank.facing(self, turn: F64) -> Point { turned(-@heading.perpendicular(), @lean + turn) }

fn add_join(edit edge: List<Point>, here: StrokePoint, arriving: Flank, leaving: Flank) {
  sine = arriving.heading.cross(leaving.heading)
  bend = sine.abs().atan2(arriving.heading.dot(leaving.heading))
  angle = (if sine < 0.0 { -bend } else { bend }) + (leaving.lean - arriving.lean)
  radius = here.width / 2.0

  // One point will do for a gentle turn. On the inside it cuts deeper, so the limit is lower.
  is_gentle = -arc_step / 2.0 < angle < arc_step
    and angle.abs() * radius <= min(arriving.length, leaving.length)
  if is_gentle {
    edge.push(here.at + arriving.facing(angle / 2.0) * radius)
  } else if angle < 0.0 {
    // Inside a sharp turn the edge doubles back, which would cancel the ink that it overlaps. So it
    // goes by way of the middle.
    edge.extend([
      here.at + arriving.facing(0.0) * radius,
      here.at,
      here.at + leaving.facing(0.0) * radius,
    ])
  } else {
    add_arc(edit edge, here, arriving.facing(0.0), angle)
  }
}

fn add_arc(edit edge: List<Point>, center: StrokePoint, from: Point, angle: F64) {
  steps = (angle / arc_step).ceil().to_int(1, 10) else panic("an arc is at most a full turn")
  for step in 0..=steps {
    edge.push(center.at + turned(from, angle * F64(step) / F64(steps)) * (center.width / 2.0))
  }
}

fn turned(direction: Point, angle: F64) -> Point {
  direction.rotate(point(angle.cos(), angle.sin()))
}

pub fn svg_path(stroke: Stroke, places: Int) -> Text {
  require 0 <= places <= 100

  var path = ""
  for index, at in silhouette(stroke) {
    path.add(if index == 0 { "M" } else { "L" })
    path.add("{at.x.to_fixed(places)} {at.y.to_fixed(places)}")
  }

  if not path.is_empty() { path.add("Z") }
  path
}
