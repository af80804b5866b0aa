// Breaks a contour at its corners, into the sides that a hand would draw in one movement each.
import ./contour { Contour, Point, distance }
import ./path { are_finite, are_within, lies_on }

// Round sizes and angles often land right on a threshold. Without a margin, rounding would pick the
// answer, and a shape would flicker as it was dragged.
pub const tie_margin = 1e-7

// A shape keeps its look while it's this near the origin: a million units, and room for its size.
const drag_range = F64(1 << 20)

// A line through some points, from one corner to the next. `distances` says how far along it each
// of them is. A barb or a line of hatching is drawn as a side that has just two.
pub type Side { pub readonly points: List<Point>, pub readonly distances: List<F64> }
  where points.size >= 1 and distances.size == points.size
  claim identical(@distances[0], 0.0)
  claim every to in 1..@points.size {
    identical(@distances[to], @distances[to - 1] + (@points[to - 1] - @points[to]).length())
  }
  claim if are_finite(@points) {
    every reached in @distances { reached >= 0.0 }
  }
  claim if are_finite(@points) { never_fall(@distances) }

pub fn Side.new(take points: List<Point>) -> Side {
  require points.size >= 1

  claim identical(result.points, old points)

  var distances = List.filled(points.size, 0.0)
  for index in 1..points.size {
    invariant identical(distances[0], 0.0)
    invariant every to in 1..index {
      identical(distances[to], distances[to - 1] + (points[to - 1] - points[to]).length())
    }

    invariant if are_finite(points) {
      every reached in distances { reached >= 0.0 }
    }

    invariant if are_finite(points) { never_fall(distances[..index]) }

    distances[index] = distances[index - 1] + distance(points[index - 1], points[index])
  }

  Side { points, distances }
}

pub fn Side.length(self) -> F64 { @distances[@distances.size - 1] }

// The point that's this far along the side, or the nearer end for a distance that's off it.
pub fn Side.at(self, along: F64) -> Point {
  claim if are_finite(@points) { lies_on(result, @points) }

  next = @distances.partition_point(reached => reached <= along)
  if next == 0 { return @points[0] }
  if next == @points.size { return @points[next - 1] }
  fraction = (along - @distances[next - 1]) / (@distances[next] - @distances[next - 1])
  prove if are_finite(@points) { 0.0 <= fraction <= 1.0 }
  @points[next - 1].mix(@points[next], fraction)
}

// The average direction of the side within `radius` of a place on it. Its length is 1 where the
// side is straight, and falls toward 0 where it doubles back.
pub fn Side.heading(self, along: F64, radius: F64) -> Point {
  from = max(along - radius, 0.0)
  to = min(along + radius, @length())
  if from < to { (@at(to) - @at(from)) / (to - from) } else { Point.zero() }
}

// A corner is a point where the contour turns by more than `corner_angle` degrees. A closed contour
// that has none is one side, which ends where it starts.
pub fn split_at_corners(contour: Contour, corner_angle: F64) -> List<Side> {
  // The sides make up the whole contour and nothing else, and none runs on past a corner.
  claim every at: Point { lies_on(at, ideal_path(contour)) == lies_on_any(at, result) }
  claim every side in result { has_no_corner(side.points, corner_angle) }
  claim if are_finite(contour.points) {
    every side in result { are_finite(side.points) }
  }

  var points = distinct_points(contour)
  if points.is_empty() { return [] }
  if contour.is_closed and points.size > 1 {
    // Start at a corner if there is one, or the seam would cut a side in two.
    start = first_corner(points, corner_angle) else 0
    proof path.ring_may_start_anywhere(points, start)
    points = points[start..] + points[..start + 1]
  }

  prove if are_finite(contour.points) { are_finite(points) }

  var sides = List<Side>(), from = 0
  for index in 1..points.size - 1 {
    invariant every at: Point {
      lies_on(at, points) == (lies_on_any(at, sides) or lies_on(at, points[from..]))
    }

    invariant every passed in from + 1..index {
      not turns_sharply(points[passed - 1], points[passed], points[passed + 1], corner_angle)
    }

    invariant if are_finite(points) {
      every side in sides { are_finite(side.points) }
    }

    if is_corner(points, index, corner_angle) {
      proof path.may_be_cut(points[from..], index - from)
      sides.push(Side(points[from..index + 1]))
      from = index
    }
  }

  sides.push(Side(points[from..]))
  sides
}

fn first_corner(points: [Point], corner_angle: F64) -> Int? {
  for index in 0..points.size {
    if is_corner(points, index, corner_angle) { return index }
  }

  none
}

fn is_corner(points: [Point], index: Int, corner_angle: F64) -> Bool {
  before = points[(index - 1).floor_mod(points.size)]
  turns_sharply(before, points[index], points[(index + 1) % points.size], corner_angle)
}

fn turns_sharply(from: Point, at: Point, to: Point, corner_angle: F64) -> Bool {
  (arriving, leaving) = (at - from, to - at)
  arriving.cross(leaving).abs().atan2(arriving.dot(leaving))
    > corner_angle.to_radians() + tie_margin
}

// Drops each point that repeats the one before it, apart from rounding. The step between two such
// points has a random direction, which would look like a corner.
fn distinct_points(contour: Contour) -> List<Point> {
  claim identical(result, kept_points(contour))
  claim if are_finite(contour.points) { are_finite(result) }

  rounding = rounding_error(contour.points)
  var points = List<Point>()
  for index, at in contour.points {
    invariant identical(points, without_repeats(contour.points[..index], rounding))

    if points.last() is some(last) and distance(last, at) <= rounding { continue }
    points.push(at)
  }

  if contour.is_closed
      and points.size > 1
      and distance(points[0], points[points.size - 1]) <= rounding {
    _ = points.pop()
  }

  points
}

// Points may have been anywhere in the drag range, so they get the error at its edge wherever they
// are now. A contour that's smaller than a unit gets less, or one in tiny units would lose points.
fn rounding_error(points: [Point]) -> F64 {
  claim if are_within(points, 1e6) { result <= 2e-9 }

  var magnitude = 0.0, size = 0.0
  for at in points {
    invariant if are_within(points, 1e6) { 0.0 <= magnitude <= 1e6 and size >= 0.0 }

    magnitude = max(magnitude, at.max_abs_component())
    size = max(size, (at - points[0]).max_abs_component())
  }

  max(magnitude, drag_range * min(size, 1.0)) * 8.0 * F64.epsilon()
}

// Claims measure with `length` and `at`, so these say what those mean. A side's length is the sum
// of all its steps.
pub proof fn length_adds_every_step(side: Side) {
  claim identical(side.length(), length_to(side.points, side.points.size - 1))

  distances_add_up(side, side.points.size - 1)
}

proof fn distances_add_up(side: Side, to: Int) {
  require 0 <= to < side.points.size

  claim identical(side.distances[to], length_to(side.points, to))

  if to > 0 { distances_add_up(side, to - 1) }
}

// A distance along a side is in the step that spans it, and the right share of the way.
pub proof fn at_is_in_its_step(side: Side, to: Int, along: F64) {
  require are_within(side.points, 1e12), are_finite(side.points), 1 <= to < side.points.size
  require side.distances[to - 1] <= along < side.distances[to]

  spec (start, end) = (side.distances[to - 1], side.distances[to])

  claim identical(
    side.at(along),
    side.points[to - 1].mix(side.points[to], (along - start) / (end - start)),
  )
  claim if along == start { side.at(along) == side.points[to - 1] }

  if along == start {
    no_share_is_the_start(side.points[to - 1], side.points[to], along, start, end)
  }
}

proof fn no_share_is_the_start(from: Point, to: Point, along: F64, start: F64, end: F64) {
  require from.x.abs() <= 1e12, from.y.abs() <= 1e12, to.x.abs() <= 1e12, to.y.abs() <= 1e12
  require 0.0 <= start < end, along == start

  claim from.mix(to, (along - start) / (end - start)) == from

  prove (along - start) / (end - start) == 0.0
}

pub proof fn at_reaches_the_end(side: Side) {
  require are_finite(side.points)

  claim identical(side.at(side.length()), side.points[side.points.size - 1])
}

spec fn length_to(points: [Point], to: Int) -> F64 {
  if not (1 <= to < points.size) { return 0.0 }
  length_to(points, to - 1) + (points[to - 1] - points[to]).length()
}

// The line that a contour stands for: its points less any repeats, and back to the first if it's
// closed.
pub spec fn ideal_path(contour: Contour) -> [Point] {
  kept = kept_points(contour)
  if contour.is_closed and kept.size > 1 { kept + [kept[0]] } else { kept }
}

// Unless a contour repeats a point, its ideal path is just the one that the caller gave.
pub proof fn only_repeats_are_dropped(contour: Contour) {
  spec points = contour.points

  require points.size > 1, are_within(points, 1e6)
  require every to in 1..points.size { (points[to - 1] - points[to]).length() > 2e-9 }
  require not contour.is_closed or (points[0] - points[points.size - 1]).length() > 2e-9

  claim identical(
    ideal_path(contour),
    if contour.is_closed { points + [points[0]] } else { points },
  )

  spaced_points_are_kept(points, rounding_error(points))
}

proof fn spaced_points_are_kept(points: [Point], rounding: F64) {
  require every to in 1..points.size { (points[to - 1] - points[to]).length() > rounding }

  claim identical(without_repeats(points, rounding), points)
}

spec fn kept_points(contour: Contour) -> [Point] {
  rounding = rounding_error(contour.points)
  kept = without_repeats(contour.points, rounding)
  last = kept.size - 1
  ends_on_start = contour.is_closed and last > 0 and (kept[0] - kept[last]).length() <= rounding
  if ends_on_start { kept[..last] } else { kept }
}

spec fn without_repeats(points: [Point], rounding: F64) -> [Point] {
  at = points.last() else return []
  kept = without_repeats(points[..points.size - 1], rounding)
  if kept.last() is some(last) and (last - at).length() <= rounding { kept } else { kept + [at] }
}

spec fn lies_on_any(at: Point, sides: [Side]) -> Bool {
  any side in sides { lies_on(at, side.points) }
}

spec fn has_no_corner(points: [Point], corner_angle: F64) -> Bool {
  every index in 1..points.size - 1 {
    not turns_sharply(points[index - 1], points[index], points[index + 1], corner_angle)
  }
}

pub spec fn never_fall(distances: [F64]) -> Bool {
  every later in 0..distances.size {
    every earlier in 0..later { distances[earlier] <= distances[later] }
  }
}
