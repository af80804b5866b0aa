// Shows a drawing partway through, as if the pen moved at a steady speed.
import ../geometry/contour { distance }
import ../hand/stroke { Stroke, StrokePoint }

pub fn pen_distance(strokes: [Stroke]) -> F64 {
  claim identical(result, distance_before(strokes, strokes.size))

  // This adds in the same order as drawn_so_far does, so the total shows every last point.
  var traveled = 0.0
  for finished, stroke in strokes {
    invariant identical(traveled, distance_before(strokes, finished))

    for index in 1..stroke.points.size {
      invariant identical(traveled, distance_to(strokes, finished, index - 1))

      traveled += step_length(stroke, index)
    }
  }

  traveled
}

pub fn drawn_so_far(strokes: [Stroke], limit: F64) -> List<Stroke> {
  claim is_start_of(result, strokes)
  claim if limit > 0.0 { stops_at(result, strokes, limit) }

  // A drawing of nothing but dots is finished as soon as it starts.
  if not (limit > 0.0 or limit == pen_distance(strokes)) { return [] }
  var traveled = 0.0
  for finished, stroke in strokes {
    invariant identical(traveled, distance_before(strokes, finished))
    invariant finishes(strokes, finished, limit)

    for index in 1..stroke.points.size {
      invariant identical(traveled, distance_to(strokes, finished, index - 1))
      invariant passes(strokes, finished, index, limit)

      step = step_length(stroke, index)
      if traveled + step > limit {
        var shown = copy strokes[..finished]
        shown.push(cut_short(stroke, index, (limit - traveled) / step))
        return shown
      }

      traveled += step
    }
  }

  strokes
}

// Every stroke but the last is whole, and the last is unchanged up to the pen's tip.
pub spec fn is_start_of(shown: [Stroke], strokes: [Stroke]) -> Bool {
  shown.size <= strokes.size and every index, stroke in shown {
    identical(stroke, strokes[index])
      or (index == shown.size - 1 and is_cut_from(stroke, strokes[index]))
  }
}

spec fn is_cut_from(cut: Stroke, whole: Stroke) -> Bool {
  tip = cut.points.size - 1
  cut.shape_id == whole.shape_id
    and cut.role == whole.role
    and 0 <= tip < whole.points.size
    and identical(cut.points[..tip], whole.points[..tip])
}

// The pen stops in the first step that would take it past the limit, or else it draws everything.
pub spec fn stops_at(shown: [Stroke], strokes: [Stroke], limit: F64) -> Bool {
  if finishes(strokes, strokes.size, limit) { return identical(shown, strokes) }
  last = shown.size - 1
  if not (0 <= last < strokes.size) { return false }
  tip = shown[last].points.size - 1
  1 <= tip < strokes[last].points.size
    and finishes(strokes, last, limit)
    and passes(strokes, last, tip, limit)
    and distance_to(strokes, last, tip) > limit
}

// Whether the limit lets the pen through this many strokes.
spec fn finishes(strokes: [Stroke], count: Int, limit: F64) -> Bool {
  every number, stroke in strokes {
    number >= count or passes(strokes, number, stroke.points.size, limit)
  }
}

// Whether the limit lets the pen through this many of one stroke's points.
spec fn passes(strokes: [Stroke], number: Int, count: Int, limit: F64) -> Bool {
  every to in 1..count { not (distance_to(strokes, number, to) > limit) }
}

pub spec fn total_length(strokes: [Stroke]) -> F64 { distance_before(strokes, strokes.size) }

spec fn distance_to(strokes: [Stroke], number: Int, to: Int) -> F64 {
  stroke = strokes.get(number) else return 0.0
  add_steps(distance_before(strokes, number), stroke.points, to)
}

spec fn distance_before(strokes: [Stroke], number: Int) -> F64 {
  stroke = strokes.get(number - 1) else return 0.0
  add_steps(distance_before(strokes, number - 1), stroke.points, stroke.points.size - 1)
}

spec fn add_steps(start: F64, points: [StrokePoint], to: Int) -> F64 {
  if not (1 <= to < points.size) { return start }
  add_steps(start, points, to - 1) + (points[to - 1].at - points[to].at).length()
}

fn step_length(stroke: Stroke, to: Int) -> F64 {
  distance(stroke.points[to - 1].at, stroke.points[to].at)
}

// Ends the stroke a fraction of the way to one of its points, from the one before.
fn cut_short(stroke: Stroke, next: Int, fraction: F64) -> Stroke {
  (from, to) = (stroke.points[next - 1], stroke.points[next])
  var points = copy stroke.points[..next]
  points.push(StrokePoint {
    at: from.at.mix(to.at, fraction),
    width: from.width + (to.width - from.width) * fraction,
    ideal: from.ideal.mix(to.ideal, fraction),
  })

  Stroke { shape_id: stroke.shape_id, role: stroke.role, points }
}
