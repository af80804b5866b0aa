// Shows a drawing partway through, as if the pen moved at a steady speed.
// Strokes are read as painting reads them, a point at a time, so an early frame costs little.
import ../geometry/contour { Point, distance }
import ../hand/stroke { Stroke, StrokePoint, blend }
import ./ink { as_painted, can_paint, painted }

pub fn pen_distance(strokes: [Stroke]) -> F64 {
  claim identical(result, total_length(painted(strokes)))

  spec whole = painted(strokes)

  // This adds in the same order as drawn_so_far does, so the total shows every last point.
  var traveled = 0.0
  for number, stroke in strokes {
    invariant identical(traveled, distance_before(whole, painted(strokes[..number]).size))

    proof stroke_is_next(strokes, number)
    spec start = traveled
    var pen: Point? = none
    for index, given in stroke.points {
      invariant identical(pen, good_in(stroke.points[..index]).last()?.at)
      invariant identical(
        traveled,
        add_steps(start, good_in(stroke.points), good_in(stroke.points[..index]).size - 1),
      )

      next = as_painted(given) else continue
      if pen is some(last) { traveled += distance(last, next.at) }
      pen = next.at
    }
  }

  traveled
}

pub fn drawn_so_far(strokes: [Stroke], limit: F64) -> List<Stroke> {
  claim is_start_of(result, painted(strokes))
  claim if limit > 0.0 { stops_at(result, painted(strokes), limit) }
  claim every stroke in result { can_paint(stroke.points) }

  spec whole = painted(strokes)

  // A drawing of nothing but dots is finished as soon as it starts.
  if not (limit > 0.0 or limit == pen_distance(strokes)) { return [] }
  var shown = List<Stroke>(), traveled = 0.0
  for number, stroke in strokes {
    invariant identical(shown, painted(strokes[..number]))
    invariant identical(traveled, distance_before(whole, shown.size))
    invariant finishes(whole, shown.size, limit)
    invariant every done in shown { can_paint(done.points) }

    proof stroke_is_next(strokes, number)
    spec start = traveled
    var points = List<StrokePoint>()
    points.reserve(stroke.points.size)
    for index, given in stroke.points {
      invariant identical(points, good_in(stroke.points[..index]))
      invariant identical(traveled, add_steps(start, good_in(stroke.points), points.size - 1))
      invariant passes(whole, shown.size, points.size, limit)
      invariant points.size == 0 or can_paint(points)

      proof point_is_next(stroke.points, index)
      next = as_painted(given) else continue
      prove shown.size < whole.size and identical(whole[shown.size].points, good_in(stroke.points))
      if points.last() is some(last) {
        step = distance(last.at, next.at)
        prove identical(traveled + step, distance_to(whole, shown.size, points.size))
        if traveled + step > limit {
          points.push(tip_between(last, next, (limit - traveled) / step))
          shown.push(Stroke { shape_id: stroke.shape_id, role: stroke.role, points })
          return shown
        }

        traveled += step
      }

      points.push(next)
    }

    if not points.is_empty() {
      shown.push(Stroke { shape_id: stroke.shape_id, role: stroke.role, points })
    }
  }

  shown
}

// At the very end of a step, rounding can take the tip past it, and beyond what can be painted.
fn tip_between(from: StrokePoint, to: StrokePoint, fraction: F64) -> StrokePoint {
  as_painted(blend(from, to, fraction)) else to
}

// Every stroke but the last is whole, and the last is unchanged up to the pen's tip.
pub spec fn is_start_of(shown: [Stroke], strokes: [Stroke]) -> Bool {
  shown.size <= strokes.size and every index, stroke in shown {
    identical(stroke, strokes[index])
      or (index == shown.size - 1 and is_cut_from(stroke, strokes[index]))
  }
}

spec fn is_cut_from(cut: Stroke, whole: Stroke) -> Bool {
  tip = cut.points.size - 1
  cut.shape_id == whole.shape_id
    and cut.role == whole.role
    and 0 <= tip < whole.points.size
    and identical(cut.points[..tip], whole.points[..tip])
}

// The pen stops in the first step that would take it past the limit, or else it draws everything.
pub spec fn stops_at(shown: [Stroke], strokes: [Stroke], limit: F64) -> Bool {
  if finishes(strokes, strokes.size, limit) { return identical(shown, strokes) }
  last = shown.size - 1
  if not (0 <= last < strokes.size) { return false }
  tip = shown[last].points.size - 1
  1 <= tip < strokes[last].points.size
    and finishes(strokes, last, limit)
    and passes(strokes, last, tip, limit)
    and distance_to(strokes, last, tip) > limit
}

// Whether the limit lets the pen through this many strokes.
spec fn finishes(strokes: [Stroke], count: Int, limit: F64) -> Bool {
  every number, stroke in strokes {
    number >= count or passes(strokes, number, stroke.points.size, limit)
  }
}

// Whether the limit lets the pen through this many of one stroke's points.
spec fn passes(strokes: [Stroke], number: Int, count: Int, limit: F64) -> Bool {
  every to in 1..count { not (distance_to(strokes, number, to) > limit) }
}

pub spec fn total_length(strokes: [Stroke]) -> F64 { distance_before(strokes, strokes.size) }

spec fn distance_to(strokes: [Stroke], number: Int, to: Int) -> F64 {
  stroke = strokes.get(number) else return 0.0
  add_steps(distance_before(strokes, number), stroke.points, to)
}

spec fn distance_before(strokes: [Stroke], number: Int) -> F64 {
  stroke = strokes.get(number - 1) else return 0.0
  add_steps(distance_before(strokes, number - 1), stroke.points, stroke.points.size - 1)
}

spec fn add_steps(start: F64, points: [StrokePoint], to: Int) -> F64 {
  if not (1 <= to < points.size) { return start }
  add_steps(start, points, to - 1) + (points[to - 1].at - points[to].at).length()
}

spec fn good_in(points: [StrokePoint]) -> [StrokePoint] { points.filter_map(as_painted) }

proof fn stroke_is_next(strokes: [Stroke], number: Size) {
  require number < strokes.size

  spec points = good_in(strokes[number].points)
  spec before = painted(strokes[..number])
  spec after = painted(strokes[..number + 1])

  claim identical(
    after,
    if points.size == 0 { before } else { before + [Stroke { ..strokes[number], points }] },
  )
  claim identical(painted(strokes), after + painted(strokes[number + 1..]))
}

proof fn point_is_next(points: [StrokePoint], index: Size) {
  require index < points.size

  spec before = good_in(points[..index])
  spec after = good_in(points[..index + 1])

  claim identical(
    after,
    if as_painted(points[index]) is some(next) { before + [next] } else { before },
  )
  claim identical(good_in(points), after + good_in(points[index + 1..]))
}
