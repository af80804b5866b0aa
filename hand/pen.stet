// Draws one feature, as a hand would.
import ../geometry/contour { Point, distance }
import ../geometry/path { are_finite }
import ../geometry/piece { Piece, tie_margin }
import ./dice { Dice, ease }
import ./stroke { StrokePoint }
import ./style { Style }
import ./tracing { aims_at, covers, follows, is_allowed, passes, runs_over }

// Enough points that a tremor, or the bow of a short stroke, looks like a curve.
const points_per_tremor = 3.0
const min_points_per_stroke = 6.0

// These lengths are in multiples of the style's tremor_spacing, so that they scale with the style.
const drift_spacing = 7.0
const pressure_spacing = 5.0
const landing_length = 0.7
const lifting_length = 2.0

// A piece to draw, and the lengths of the ones that it meets at each end. An end that meets nothing
// has the piece's own length.
pub data Feature { piece: read Piece, length_before: F64, length_after: F64 }

// The part of a feature that's drawn without lifting the pen, and the dice that shape it.
data Gesture { from: F64, to: F64, arch: F64, drift: Dice, tremor: Dice, pressure: Dice }

// Draws a feature of an outline, running past both of its ends. A long one takes several strokes.
pub fn draw_with_lifts(feature: Feature, style: Style, dice: Dice) -> List<List<StrokePoint>> {
  claim every points in result { follows(points, feature, style) }
  claim if are_finite(feature.piece.points) and style.is_valid() { covers(result, feature.piece) }

  gestures = plan_gestures(feature.piece.length(), style, dice)
  gestures.map(gesture => draw_overshooting(feature, gesture, style, dice))
}

// Lifts are measured from the feature's start, so making it longer doesn't move them. After each,
// the pen lands a little way back, so that nothing is left out.
fn plan_gestures(length: F64, style: Style, dice: Dice) -> List<Gesture> {
  spec is_sound = length >= 0.0 and style.is_valid()

  claim if is_sound {
    every gesture in result { gesture.to <= length }
  }

  claim if is_sound {
    every along: F64 {
      if 0.0 <= along <= length {
        any gesture in result { gesture.from <= along <= gesture.to }
      }
    }
  }

  var gestures = List<Gesture>(), from = 0.0
  loop {
    invariant if is_sound {
      not from.is_nan() and every gesture in gestures { gesture.to <= length }
    }

    invariant if is_sound {
      every along: F64 {
        if 0.0 <= along < from {
          any gesture in gestures { gesture.from <= along <= gesture.to }
        }
      }
    }

    own = dice.numbered(gestures.size)
    lift = (F64(gestures.size) + own.named("lift").between(0.75, 1.25)) * style.lift_spacing
    is_last = length - lift < style.lift_spacing / 4.0
    gestures.push(Gesture(from, if is_last { length } else { lift }, own))
    if is_last { return gestures }
    from = lift - own.named("overlap").between(0.01, 0.05) * style.lift_spacing
  }
}

fn draw_overshooting(
  feature: Feature,
  gesture: Gesture,
  style: Style,
  dice: Dice,
) -> List<StrokePoint> {
  claim follows(result, feature, style)
  claim if gesture.fits(feature.piece) {
    runs_over(result, feature.piece, gesture.from, gesture.to)
  }

  var points = draw_gesture(feature, gesture, style)
  if style.overshoot == 0.0 or points.size < 2 { return points }
  if gesture.from == 0.0 {
    backward = -dice.named("start").between(0.0, 0.8)
    points.insert(0, overshoot(feature, gesture, gesture.from, backward, style))
  }

  if gesture.to == feature.piece.length() {
    forward = dice.named("end").between(0.2, 1.0)
    points.push(overshoot(feature, gesture, gesture.to, forward, style))
  }

  points
}

// A point that's straight on from one end of a feature, by a share of the style's overshoot.
fn overshoot(
  feature: Feature,
  gesture: Gesture,
  end: F64,
  share: F64,
  style: Style,
) -> StrokePoint {
  claim is_allowed(result, feature, style)

  onward = feature.piece.heading(end, style.overshoot) * (style.overshoot * share)
  offset = gesture.wobble(feature.piece, end, style) + onward
  feature.place(end, offset, gesture.width(end, style), style)
}

// Draws the whole feature without lifting the pen or running past its ends.
pub fn draw_unbroken(feature: Feature, style: Style, dice: Dice) -> List<StrokePoint> {
  claim follows(result, feature, style)

  draw_gesture(feature, Gesture(0.0, feature.piece.length(), dice), style)
}

fn draw_gesture(feature: Feature, gesture: Gesture, style: Style) -> List<StrokePoint> {
  claim follows(result, feature, style)
  claim if gesture.fits(feature.piece) {
    runs_over(result, feature.piece, gesture.from, gesture.to)
  }

  stops = gesture.stops(feature.piece, style)
  var points = List<StrokePoint>()
  for index, along in stops {
    invariant points.size == index
    invariant every done in 0..index {
      identical(points[done].ideal, feature.piece.at(stops[done]))
    }

    wobble = gesture.wobble(feature.piece, along, style)
    points.push(feature.place(along, wobble, gesture.width(along, style), style))
  }

  points
}

// Every point is made here. Where there's no room for the hand's full reach, all of its movements
// shrink alike, since cutting off just the large ones would leave flat spots.
fn Feature.place(self, along: F64, offset: Point, width: F64, style: Style) -> StrokePoint {
  claim is_allowed(result, self, style)

  room = @room(along, style)
  reach = style.bow + style.tremor + style.overshoot
  ideal = @piece.at(along)
  at = ideal + offset * if reach > room { room / reach } else { 1.0 }

  // The offset is within the hand's reach, but rounding can still carry a point past the limit.
  StrokePoint { at: if distance(at, ideal) <= room { at } else { ideal }, width, ideal }
}

// How far the pen may stray here. The hand steadies as it nears a smaller neighbor, so that a long
// edge doesn't bury the notch at its end.
fn Feature.room(self, along: F64, style: Style) -> F64 {
  length = @piece.length()
  nearby = min(@length_before + along, @length_after + (length - along))
  min(style.stray_limit(length), style.stray_limit(nearby))
}

fn Gesture.new(from: F64, to: F64, dice: Dice) -> Gesture {
  // An arch near 0 would look ruled, so the square root moves it away.
  lean = dice.named("arch").between(-1.0, 1.0)
  Gesture {
    from,
    to,
    arch: lean.abs().sqrt().copysign(lean),
    drift: dice.named("drift"),
    tremor: dice.named("tremor"),
    pressure: dice.named("pressure"),
  }
}

// How far along the piece each point goes. There's one at each of the piece's own points, so that
// the ink between two of them never cuts across a bend.
fn Gesture.stops(self, piece: Piece, style: Style) -> List<F64> {
  claim if @fits(piece) { result.has(@from) and result.has(@to) }
  claim if @fits(piece) {
    every bend in piece.distances {
      if @from < bend < @to { result.has(bend) }
    }
  }

  spacing = min(style.tremor_spacing / points_per_tremor, (@to - @from) / min_points_per_stroke)
  var stops: List<F64> = [@from], start = @from
  first = piece.distances.partition_point(reached => reached <= @from)
  for index, bend in piece.distances[first..] {
    invariant if @fits(piece) { stops.has(@from) and stops.has(start) and start <= @to }
    invariant identical(
      start,
      if index == 0 { @from } else { min(piece.distances[first + index - 1], @to) },
    )
    invariant if @fits(piece) {
      every passed in piece.distances[..first + index] {
        if @from < passed < @to { stops.has(passed) }
      }
    }

    if start >= @to { break }
    end = min(bend, @to)
    steps =
      ((end - start) / spacing - tie_margin).ceil().to_int() else panic("too many points to count")
    for step in 1..steps { stops.push(start + (end - start) * (F64(step) / F64(steps))) }
    stops.push(end)
    start = end
  }

  stops
}

// The sideways error of the hand, which is at most bow + tremor.
fn Gesture.wobble(self, piece: Piece, along: F64, style: Style) -> Point {
  progress = if @to > @from { (along - @from) / (@to - @from) } else { 0.0 }
  phase = along / style.tremor_spacing
  bow = (@arch * 4.0 * progress * (1.0 - progress) + @drift.wave(phase / drift_spacing)) / 2.0

  // Averaging over more than the wobble's size keeps it from tying a loop inside a tight bend.
  size = min(style.bow + style.tremor, style.stray_limit(piece.length()))
  heading = piece.heading(along, 2.0 * size)
  heading.perpendicular() * (style.bow * bow + style.tremor * @tremor.wave(phase))
}

// The pen lands quickly, presses unevenly, and lifts slowly. Both ends have the least pressure.
fn Gesture.width(self, along: F64, style: Style) -> F64 {
  if @to <= @from { return style.width }
  half = (@to - @from) / 2.0
  landed = (along - @from) / min(landing_length * style.tremor_spacing, half)
  unlifted = (@to - along) / min(lifting_length * style.tremor_spacing, half)
  contact = ease(min(1.0, min(landed, unlifted)))
  force = 1.2 + 0.8 * @pressure.wave(along / style.tremor_spacing / pressure_spacing)
  style.width * (1.0 + style.pressure_variation * (contact * force - 1.0))
}

spec fn Gesture.fits(self, piece: Piece) -> Bool {
  are_finite(piece.points) and @from <= @to <= piece.length()
}
