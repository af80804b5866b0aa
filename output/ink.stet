// Turns a stroke of varying width into something to fill, since few renderers can draw one.
import math { pi }
import ../geometry/contour { Point, point }
import ../hand/stroke { Stroke, StrokePoint }

// The most that one side of a round end or join turns through, in radians.
const arc_step = pi / 5.0

// Runs up one side of the stroke and back down the other, so each end is just a half turn.
pub fn silhouette(stroke: Stroke) -> List<Point> {
  var spine = List<StrokePoint>()
  for next in stroke.points {
    if spine.last() is some(last) and (next.at - last.at).normalize() is none { continue }
    spine.push(next)
  }

  var edge = List<Point>()
  if spine.size < 2 {
    for dot in spine { add_arc(edit edge, dot, point(1.0, 0.0), 2.0 * pi) }
    return edge
  }

  round_trip = spine + spine[1..spine.size - 1].reversed()
  for index, here in round_trip {
    arriving = here.at - round_trip[(index - 1).floor_mod(round_trip.size)].at
    leaving = round_trip[(index + 1) % round_trip.size].at - here.at
    add_join(edit edge, here, arriving, leaving)
  }

  edge
}

fn add_join(edit edge: List<Point>, here: StrokePoint, arriving: Point, leaving: Point) {
  side = -arriving.perpendicular() / arriving.length()
  sine = arriving.cross(leaving)
  angle = sine.abs().atan2(arriving.dot(leaving))
  radius = here.width / 2.0
  is_gentle = angle < arc_step / 2.0 and angle * radius <= min(arriving.length(), leaving.length())
  if is_gentle {
    edge.push(here.at + turned(side, angle.copysign(sine) / 2.0) * radius)
  } else if sine < 0.0 {
    // Inside a sharp turn the edge doubles back, which would cancel the ink that it overlaps. So it
    // goes by way of the middle, and takes the arc in the same direction as every other.
    next_side = turned(side, -angle)
    edge.extend([here.at + side * radius, here.at])
    add_arc(edit edge, here, next_side, angle)
    edge.extend([here.at, here.at + next_side * radius])
  } else {
    add_arc(edit edge, here, side, angle)
  }
}

fn add_arc(edit edge: List<Point>, center: StrokePoint, from: Point, angle: F64) {
  steps = (angle / arc_step).ceil().to_int(1, 10) else panic("an arc is at most a full turn")
  for step in 0..=steps {
    edge.push(center.at + turned(from, angle * F64(step) / F64(steps)) * (center.width / 2.0))
  }
}

fn turned(direction: Point, angle: F64) -> Point {
  direction.rotate(point(angle.cos(), angle.sin()))
}

pub fn svg_path(stroke: Stroke, places: Int) -> Text {
  require 0 <= places <= 100

  var path = ""
  for index, at in silhouette(stroke) {
    path.add(if index == 0 { "M" } else { "L" })
    path.add("{at.x.to_fixed(places)} {at.y.to_fixed(places)}")
  }

  if not path.is_empty() { path.add("Z") }
  path
}
