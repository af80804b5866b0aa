// Shows a drawing partway through, as if the pen moved at a steady speed.
import ../geometry/contour { distance }
import ../hand/stroke { Stroke, StrokePoint }

pub fn pen_distance(strokes: [Stroke]) -> F64 {
  // This adds in the same order as drawn_so_far does, so the total shows every last point.
  var traveled = 0.0
  for stroke in strokes {
    for index in 1..stroke.points.size { traveled += step_length(stroke, index) }
  }

  traveled
}

pub fn drawn_so_far(strokes: [Stroke], limit: F64) -> List<Stroke> {
  claim is_start_of(result, strokes)

  // A drawing of nothing but dots is finished as soon as it starts.
  if not (limit > 0.0 or limit == pen_distance(strokes)) { return [] }
  var traveled = 0.0
  for finished, stroke in strokes {
    for index in 1..stroke.points.size {
      step = step_length(stroke, index)
      if traveled + step > limit {
        var shown = copy strokes[..finished]
        shown.push(cut_short(stroke, index, (limit - traveled) / step))
        return shown
      }

      traveled += step
    }
  }

  strokes
}

// Every stroke but the last is whole, and the last is unchanged up to the pen's tip.
pub spec fn is_start_of(shown: [Stroke], strokes: [Stroke]) -> Bool {
  shown.size <= strokes.size and every index, stroke in shown {
    identical(stroke, strokes[index])
      or (index == shown.size - 1 and is_cut_from(stroke, strokes[index]))
  }
}

spec fn is_cut_from(cut: Stroke, whole: Stroke) -> Bool {
  tip = cut.points.size - 1
  cut.shape_id == whole.shape_id
    and cut.role == whole.role
    and 0 <= tip < whole.points.size
    and identical(cut.points[..tip], whole.points[..tip])
}

fn step_length(stroke: Stroke, to: Int) -> F64 {
  distance(stroke.points[to - 1].at, stroke.points[to].at)
}

// Ends the stroke a fraction of the way to one of its points, from the one before.
fn cut_short(stroke: Stroke, next: Int, fraction: F64) -> Stroke {
  (from, to) = (stroke.points[next - 1], stroke.points[next])
  var points = copy stroke.points[..next]
  points.push(StrokePoint {
    at: from.at.mix(to.at, fraction),
    width: from.width + (to.width - from.width) * fraction,
    ideal: from.ideal.mix(to.ideal, fraction),
  })

  Stroke { shape_id: stroke.shape_id, role: stroke.role, points }
}
