// Cuts a stroke into the pieces that still show.
import ../geometry/contour { distance }
import ../geometry/segment { Segment, allowance }
import ../hand/budget { Budget }
import ../hand/stroke { Stroke, StrokePoint, blend, points_in }
import ../output/ink { as_painted }
import ./stack { Stack }

// Each piece is charged before it's kept, since one stroke can make far more points than it has.
pub fn pieces_of(stroke: Stroke, edit stack: Stack, edit budget: Budget) -> List<Stroke> {
  claim if succeeds { budget.left == old budget.left - points_in(result) }
  claim if succeeds {
    every kept in result { is_piece_of(kept, stroke) }
  }

  points = stroke.points.filter_map(as_painted)
  start = points.first() else return []
  first = stack.first_over(stroke.shape_id)
  if points.size == 1
      and not stack.hidden_on(Segment(start.at, start.at), stroke.role, first).is_empty() {
    return []
  }

  // A point that has hidden ink on both sides makes a piece too, but that's always a speck.
  var pieces = List<Stroke>(), piece: List<StrokePoint> = [start], is_cut = false
  for index in 1..points.size {
    invariant budget.left == old budget.left - points_in(pieces)

    // The pieces that are kept are runs of the stroke, and so far the one in hand is too.
    invariant every kept in pieces { is_piece_of(kept, stroke) }
    invariant 1 <= piece.size and runs_up_to(piece, points, index)

    (from, to) = (points[index - 1], points[index])
    step = Segment(from.at, to.at)
    for hidden in stack.hidden_on(step, stroke.role, first) {
      invariant budget.left == old budget.left - points_in(pieces)
      invariant every kept in pieces { is_piece_of(kept, stroke) }
      invariant runs_up_to(piece, points, index)

      if step.span.left < hidden.left { piece.push(new_end(from, to, step, hidden.left)) }
      proof makes_a_run(piece, points, if step.span.left < hidden.left { index } else { index - 1 })
      if not is_speck(piece) { keep(edit pieces, stroke, piece, edit budget) }
      piece.clear()
      if hidden.right < step.span.right { piece.push(new_end(from, to, step, hidden.right)) }
      is_cut = true
    }

    piece.push(to)
  }

  proof makes_a_run(piece, points, points.size - 1)
  if not (is_cut and is_speck(piece)) { keep(edit pieces, stroke, piece, edit budget) }
  pieces
}

fn keep(edit pieces: List<Stroke>, whole: Stroke, points: [StrokePoint], edit budget: Budget) {
  budget.spend(points.size)
  pieces.push(Stroke { shape_id: whole.shape_id, role: whole.role, points })
}

// Its place comes from the step, since a blend of two far ends would round too coarsely.
fn new_end(from: StrokePoint, to: StrokePoint, step: Segment, along: F64) -> StrokePoint {
  share = (along - step.span.left) / (step.span.right - step.span.left)
  StrokePoint { ..blend(from, to, share), at: step.at(along) }
}

// Round sizes often make a piece just as long as it's wide, and rounding mustn't decide that.
fn is_speck(piece: [StrokePoint]) -> Bool {
  start = piece.first() else return true
  var length = 0.0, width = start.width
  for index in 1..piece.size {
    length += distance(piece[index - 1].at, piece[index].at)
    width = max(width, piece[index].width)
  }

  length <= width + allowance(start.at.max_abs_component())
}

// Apart from its two ends, a piece is an unbroken run of the points that painting would read.
pub spec fn is_piece_of(piece: Stroke, whole: Stroke) -> Bool {
  piece.shape_id == whole.shape_id
    and piece.role == whole.role
    and is_run_of(piece.points, whole.points.filter_map(as_painted))
}

spec fn is_run_of(piece: [StrokePoint], points: [StrokePoint]) -> Bool {
  opaque

  piece.size >= 1
    and any end in 0..=points.size { runs_up_to(piece[..piece.size - 1], points, end) }
}

// Whether the points after the first are the ones that come just before `end`.
spec fn runs_up_to(piece: [StrokePoint], points: [StrokePoint], end: Int) -> Bool {
  piece.size <= end <= points.size
    and every index in 1..piece.size { identical(piece[index], points[end - piece.size + index]) }
}

proof fn makes_a_run(piece: [StrokePoint], points: [StrokePoint], end: Int) {
  require piece.size == 0 or runs_up_to(piece[..piece.size - 1], points, end)

  claim piece.size == 0 or is_run_of(piece, points)
}
