// Draws one feature, as a hand would.
import ../geometry/contour { Point, distance }
import ../geometry/path { are_finite }
import ../geometry/side { Side, tie_margin }
import ./budget { Budget }
import ./dice { Dice, ease }
import ./stroke { StrokePoint, first_point, last_point, total_size }
import ./style { Style }
import ./tracing { aims_at, covers, follows, is_allowed, is_placed, keeps_to, passes, runs_over }

// Enough points that a tremor, or the bow of a short stroke, looks like a curve.
const points_per_tremor = 3.0
const min_points_per_stroke = 6.0

// These lengths are in multiples of the style's tremor_spacing, so that they scale with the style.
const drift_spacing = 7.0
const pressure_spacing = 5.0
const landing_length = 0.7
const lifting_length = 2.0

// A stroke that begins on other ink eases onto its own course over this many times its reach.
const settling_length = 5.0

// A side to draw, and the lengths of the ones that it meets at each end. An end that meets nothing
// has the side's own length.
pub data Feature { side: read Side, length_before: F64, length_after: F64 }

// The part of a feature that's drawn without lifting the pen, and the dice that shape it.
data Gesture { from: F64, to: F64, arch: F64, drift: Dice, tremor: Dice, pressure: Dice }

// A straight part of a gesture, which the pen covers in equal steps. Each step ends at a point.
data Stretch { start: F64, end: F64, steps: Int } where steps >= 1

// Draws a feature of an outline, running past both of its ends. A long one takes several strokes.
pub fn draw_with_lifts(feature: Feature, style: Style, dice: Dice) -> List<List<StrokePoint>> {
  claim every points in result { follows(points, feature, style) }
  claim if are_finite(feature.side.points) and style.is_valid() { covers(result, feature.side) }
  claim total_size(result) == points_with_lifts(feature.side, style, dice)
  claim is_placed(first_point(result), feature, 0.0, style)
  claim if are_finite(feature.side.points) and style.is_valid() and feature.side.length() > 0.0 {
    is_placed(last_point(result), feature, feature.side.length(), style)
  }

  gestures = plan_gestures(feature.side.length(), style, dice)
  strokes = gestures.map(gesture => draw_overshooting(feature, gesture, style, dice))

  // The gestures span the side, and each stroke passes all of its own gesture.
  prove if are_finite(feature.side.points) and style.is_valid() {
    every index, gesture in gestures {
      every along: F64 {
        if gesture.from <= along <= gesture.to { passes(strokes[index], feature.side, along) }
      }
    }
  }

  strokes
}

// Spends the points that draw_with_lifts would make. There may be too many gestures to list, so
// this takes them one at a time.
pub fn charge_with_lifts(side: Side, style: Style, dice: Dice, edit budget: Budget) {
  claim budget.was_charged(old budget, points_with_lifts(side, style, dice), succeeds)

  var number = 0, from = 0.0
  loop {
    invariant number >= 0
    invariant old budget.left
        - budget.left
        + points_of(gestures_from(number, from, side.length(), style, dice), side, style)
      == points_with_lifts(side, style, dice)

    (gesture, landing) = plan_gesture(number, from, side.length(), style, dice)
    budget.spend(count_overshooting(side, gesture, style))
    from = landing else return
    number += 1
  }
}

fn plan_gestures(length: F64, style: Style, dice: Dice) -> List<Gesture> {
  spec is_sound = length >= 0.0 and style.is_valid()

  claim if is_sound {
    every gesture in result { gesture.to <= length }
  }

  claim if is_sound {
    every along: F64 {
      if 0.0 <= along <= length {
        any gesture in result { gesture.from <= along <= gesture.to }
      }
    }
  }

  claim identical(result, gestures_from(0, 0.0, length, style, dice))
  claim result.size > 0 and identical(result[0].from, 0.0)
  claim if is_sound {
    result.last() is some(last) and last.from <= last.to and identical(last.to, length)
  }

  var gestures = List<Gesture>(), from = 0.0
  loop {
    invariant identical(
      gestures + gestures_from(gestures.size, from, length, style, dice),
      gestures_from(0, 0.0, length, style, dice),
    )
    invariant if is_sound {
      from <= length and every gesture in gestures { gesture.to <= length }
    }

    invariant if is_sound {
      every along: F64 {
        if 0.0 <= along < from {
          any gesture in gestures { gesture.from <= along <= gesture.to }
        }
      }
    }

    (gesture, landing) = plan_gesture(gestures.size, from, length, style, dice)
    gestures.push(gesture)
    from = landing else return gestures
  }
}

// Returns a gesture, and where the next one starts unless it's the last. Lifts are measured from
// the feature's start, so making it longer doesn't move them. After each, the pen lands a little
// way back, so that nothing is left out.
fn plan_gesture(number: Int, from: F64, length: F64, style: Style, dice: Dice) -> (Gesture, F64?) {
  spec is_sound = number >= 0 and length >= 0.0 and style.is_valid()

  claim identical(result.0.from, from)
  claim if is_sound { result.0.to <= length }
  claim if is_sound {
    if result.1 is some(next) { next <= result.0.to } else { identical(result.0.to, length) }
  }

  own = dice.numbered(number)
  lift = (F64(number) + own.named("lift").between(0.75, 1.25)) * style.lift_spacing
  if length - lift < style.lift_spacing / 4.0 { return (Gesture(from, length, own), none) }
  (Gesture(from, lift, own), lift - own.named("overlap").between(0.01, 0.05) * style.lift_spacing)
}

fn draw_overshooting(
  feature: Feature,
  gesture: Gesture,
  style: Style,
  dice: Dice,
) -> List<StrokePoint> {
  claim follows(result, feature, style)
  claim if gesture.fits(feature.side) { runs_over(result, feature.side, gesture.from, gesture.to) }

  claim result.size == count_overshooting(feature.side, gesture, style)
  claim gesture.has_ends(result, feature, style)

  var points = draw_gesture(feature, gesture, style)
  if style.overshoot == 0.0 or points.size < 2 { return points }
  if gesture.from == 0.0 {
    backward = -dice.named("start").between(0.0, 0.8)
    points.insert(0, overshoot(feature, gesture, gesture.from, backward, style))
  }

  if gesture.to == feature.side.length() {
    points.push(overshoot(feature, gesture, gesture.to, forward_share(dice), style))
  }

  points
}

// How many points draw_overshooting makes.
fn count_overshooting(side: Side, gesture: Gesture, style: Style) -> i128 {
  claim result >= 1

  var count = 1 + count_steps(side, gesture.from, gesture.to, style)
  if style.overshoot == 0.0 or count < 2 { return count }
  if gesture.from == 0.0 { count += 1 }
  if gesture.to == side.length() { count += 1 }
  count
}

fn forward_share(dice: Dice) -> F64 { dice.named("end").between(0.2, 1.0) }

// A point that's straight on from one end of a feature, by a share of the style's overshoot.
fn overshoot(
  feature: Feature,
  gesture: Gesture,
  end: F64,
  share: F64,
  style: Style,
) -> StrokePoint {
  claim is_allowed(result, feature, style) and is_placed(result, feature, end, style)

  onward = feature.side.heading(end, style.overshoot) * (style.overshoot * share)
  offset = gesture.wobble(feature.side, end, style) + onward
  feature.place(end, offset, gesture.width(end, style), style)
}

// Draws the whole feature without lifting the pen or running past its ends.
pub fn draw_unbroken(feature: Feature, style: Style, dice: Dice) -> List<StrokePoint> {
  claim follows(result, feature, style)
  claim result.size == 1 + count_steps(feature.side, 0.0, feature.side.length(), style)

  draw_gesture(feature, Gesture(0.0, feature.side.length(), dice), style)
}

// Draws the whole feature without lifting the pen, and runs past its far end. It begins at `start`,
// a point of other ink that was aimed at the feature's start and is within its limits there.
pub fn draw_from(
  start: StrokePoint,
  feature: Feature,
  style: Style,
  dice: Dice,
) -> List<StrokePoint> {
  claim result.size == count_from(feature.side, style) and identical(result[0], start)
  claim every index in 1..result.size { keeps_to(result[index], feature.side, style) }

  length = feature.side.length()
  gesture = Gesture(0.0, length, dice)
  settled = min(length, settling_length * min(style.reach(), style.stray_limit(length)))

  var points: List<StrokePoint> = [start]
  for along in gesture.stops(feature.side, style)[1..] {
    wobble = gesture.wobble(feature.side, along, style)
    own = feature.place(along, wobble, gesture.width(along, style), style)

    // Both misses are within the limit, so a mix of them is too. Their sum might not be.
    share = if along < settled { ease(along / settled) } else { 1.0 }
    miss = (start.at - start.ideal).mix(own.at - own.ideal, share)
    points.push(
      kept_within(StrokePoint { ..own, at: own.ideal + miss }, feature.room(along, style))
    )
  }

  if style.overshoot != 0.0 and points.size >= 2 {
    points.push(overshoot(feature, gesture, length, forward_share(dice), style))
  }

  points
}

// How many points draw_from makes.
pub fn count_from(side: Side, style: Style) -> i128 {
  claim never panics
  claim 1 <= result <= 1 << 121

  count = 1 + count_steps(side, 0.0, side.length(), style)
  if style.overshoot != 0.0 and count >= 2 { count + 1 } else { count }
}

fn draw_gesture(feature: Feature, gesture: Gesture, style: Style) -> List<StrokePoint> {
  claim follows(result, feature, style)
  claim if gesture.fits(feature.side) { runs_over(result, feature.side, gesture.from, gesture.to) }

  claim result.size == 1 + count_steps(feature.side, gesture.from, gesture.to, style)
  claim gesture.has_ends(result, feature, style)

  stops = gesture.stops(feature.side, style)
  var points = List<StrokePoint>()
  for index, along in stops {
    invariant points.size == index
    invariant every done in 0..index {
      identical(points[done].ideal, feature.side.at(stops[done]))
        and is_placed(points[done], feature, stops[done], style)
    }

    wobble = gesture.wobble(feature.side, along, style)
    points.push(feature.place(along, wobble, gesture.width(along, style), style))
  }

  points
}

// Every point is made here. Where there's no room for the hand's full reach, all of its movements
// shrink alike, since cutting off just the large ones would leave flat spots.
fn Feature.place(self, along: F64, offset: Point, width: F64, style: Style) -> StrokePoint {
  claim is_allowed(result, self, style) and is_placed(result, self, along, style)

  room = @room(along, style)
  reach = style.reach()
  ideal = @side.at(along)
  at = ideal + offset * if reach > room { room / reach } else { 1.0 }
  kept_within(StrokePoint { at, width, ideal }, room)
}

// The hand's movements fit the room, but rounding can still carry a point past the limit.
fn kept_within(point: StrokePoint, room: F64) -> StrokePoint {
  if distance(point.at, point.ideal) <= room {
    point
  } else {
    StrokePoint { ..point, at: point.ideal }
  }
}

// How far the pen may stray here. The hand steadies as it nears a smaller neighbor, so that a long
// edge doesn't bury the notch at its end.
fn Feature.room(self, along: F64, style: Style) -> F64 {
  length = @side.length()
  nearby = min(@length_before + along, @length_after + (length - along))
  min(style.stray_limit(length), style.stray_limit(nearby))
}

fn Gesture.new(from: F64, to: F64, dice: Dice) -> Gesture {
  // An arch near 0 would look ruled, so the square root moves it away.
  lean = dice.named("arch").between(-1.0, 1.0)
  Gesture {
    from,
    to,
    arch: lean.abs().sqrt().copysign(lean),
    drift: dice.named("drift"),
    tremor: dice.named("tremor"),
    pressure: dice.named("pressure"),
  }
}

// How far along the side each point goes.
fn Gesture.stops(self, side: Side, style: Style) -> List<F64> {
  claim if @fits(side) { result.has(@from) and result.has(@to) }
  claim if @fits(side) {
    every bend in side.distances {
      if @from < bend < @to { result.has(bend) }
    }
  }

  claim result.size == 1 + count_steps(side, @from, @to, style)
  claim identical(result[0], @from)
  claim if @fits(side) and @to > 0.0 { identical(result[result.size - 1], @to) }

  parts = stretches(side, @from, @to, style)
  var stops: List<F64> = [@from]
  for index, Stretch { start, end, steps } in parts {
    invariant stops.size == 1 + parts[..index].sum(part => part.steps)
    invariant identical(
      stops[stops.size - 1],
      if index == 0 { @from } else { parts[index - 1].end },
    )
    invariant every done in 0..index {
      any stop in stops { identical(stop, parts[done].end) }
    }

    for step in 1..steps { stops.push(start + (end - start) * (F64(step) / F64(steps))) }
    stops.push(end)
  }

  stops
}

// How many points the pen makes between two places on a side, after the one where it lands.
pub fn count_steps(side: Side, from: F64, to: F64, style: Style) -> i128 {
  claim never panics
  claim 0 <= result <= 1 << 120

  stretches(side, from, to, style).sum(stretch => i128(stretch.steps))
}

// A stretch ends at each of the side's own points, so that the ink never cuts across a bend.
fn stretches(side: Side, from: F64, to: F64, style: Style) -> List<Stretch> {
  spec fits = are_finite(side.points) and from <= to <= side.length()

  claim if fits {
    if result.last() is some(last) { last.end == to } else { from == to }
  }

  claim if fits {
    every bend in side.distances {
      if from < bend < to { ends_at(result, bend) }
    }
  }

  spacing = min(style.tremor_spacing / points_per_tremor, (to - from) / min_points_per_stroke)
  var found = List<Stretch>(), start = from
  first = side.distances.partition_point(reached => reached <= from)
  for index, bend in side.distances[first..] {
    invariant if fits { start == (found.last()?.end else from) and start <= to }
    invariant identical(
      start,
      if index == 0 { from } else { min(side.distances[first + index - 1], to) },
    )
    invariant if fits {
      every passed in side.distances[..first + index] {
        if from < passed < to { ends_at(found, passed) }
      }
    }

    if start >= to { break }
    end = min(bend, to)

    // Even the shortest stretch takes a step. min_spacing keeps the longest within an Int.
    steps = ((end - start) / spacing - tie_margin).ceil().to_int_clamped(low: 1)
    found.push(Stretch { start, end, steps })
    start = end
  }

  found
}

// The sideways error of the hand, which is at most bow + tremor.
fn Gesture.wobble(self, side: Side, along: F64, style: Style) -> Point {
  progress = if @to > @from { (along - @from) / (@to - @from) } else { 0.0 }
  phase = along / style.tremor_spacing
  bow = (@arch * 4.0 * progress * (1.0 - progress) + @drift.wave(phase / drift_spacing)) / 2.0

  // Averaging over more than the wobble's size keeps it from tying a loop inside a tight bend.
  size = min(style.bow + style.tremor, style.stray_limit(side.length()))
  heading = side.heading(along, 2.0 * size)
  heading.perpendicular() * (style.bow * bow + style.tremor * @tremor.wave(phase))
}

// The pen lands quickly, presses unevenly, and lifts slowly. Both ends have the least pressure.
fn Gesture.width(self, along: F64, style: Style) -> F64 {
  if @to <= @from { return style.width }
  half = (@to - @from) / 2.0
  landed = (along - @from) / min(landing_length * style.tremor_spacing, half)
  unlifted = (@to - along) / min(lifting_length * style.tremor_spacing, half)
  contact = ease(min(1.0, min(landed, unlifted)))
  force = 1.2 + 0.8 * @pressure.wave(along / style.tremor_spacing / pressure_spacing)
  style.width * (1.0 + style.pressure_variation * (contact * force - 1.0))
}

spec fn Gesture.fits(self, side: Side) -> Bool {
  are_finite(side.points) and @from <= @to <= side.length()
}

spec fn Gesture.has_ends(self, points: [StrokePoint], feature: Feature, style: Style) -> Bool {
  is_placed(points.first(), feature, @from, style)
    and if @fits(feature.side) and @to > 0.0 { is_placed(points.last(), feature, @to, style) }
}

spec fn ends_at(parts: [Stretch], along: F64) -> Bool {
  any part in parts { part.end == along }
}

// The gesture with this number, and all that follow it.
spec fn gestures_from(number: Int, from: F64, length: F64, style: Style, dice: Dice) -> [Gesture] {
  decreases Int.max_value() - number

  if not (0 <= number <= Int.max_value()) { return [] }
  (gesture, landing) = plan_gesture(number, from, length, style, dice)
  next = landing else return [gesture]
  [gesture] + gestures_from(number + 1, next, length, style, dice)
}

spec fn points_of(gestures: [Gesture], side: Side, style: Style) -> Int {
  claim result >= 0

  gestures.sum(gesture => count_overshooting(side, gesture, style))
}

pub spec fn points_with_lifts(side: Side, style: Style, dice: Dice) -> Int {
  claim result >= 0

  points_of(gestures_from(0, 0.0, side.length(), style, dice), side, style)
}
