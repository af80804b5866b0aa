// Draws the arrowheads at the ends of an open outline.
import math { pi }
import ../geometry/contour { Point, point }
import ../geometry/path { are_finite }
import ../geometry/side { Side }
import ./budget { Budget }
import ./dice { Dice }
import ./outline { Ends, reaches_ends }
import ./pen { Feature }
import ./stroke { StrokePoint, first_point, last_point, stay_within, total_size }
import ./style { Style }
import ./tracing { is_placed, keeps_to }

const barb_angle = pi / 6.0

pub data Heads { start: Head?, end: Head? }

// The ideal lines of two barbs, each from the tip outward, and the length of the side that they
// meet.
pub data Head { first: Side, second: Side, side_length: F64 }

// The sides are the outline's, so they have no repeated points. A length of 0 means no head.
pub fn Heads.new(sides: [Side], start_length: F64, end_length: F64) -> Heads {
  claim (result.start is not none)
    == (start_length != 0.0 and sides.first() is some(side) and side.length() != 0.0)
  claim (result.end is not none)
    == (end_length != 0.0 and sides.last() is some(side) and side.length() != 0.0)

  if sides.is_empty() { return Heads { start: none, end: none } }
  last = sides[sides.size - 1]
  Heads {
    start: head_on(sides[0], 0.0, 1, start_length),
    end: head_on(last, last.length(), last.points.size - 2, end_length),
  }
}

// The head whose tip is this far along the side, and that points away from the point at `behind`.
// A dot gets no head.
fn head_on(side: Side, along: F64, behind: Int, length: F64) -> Head? {
  if length == 0.0 or side.length() == 0.0 { return none }
  tip = side.at(along)
  back = side.points[behind] - tip
  angle = back.y.atan2(back.x)
  Head {
    first: barb(tip, angle + barb_angle, length),
    second: barb(tip, angle - barb_angle, length),
    side_length: side.length(),
  }
}

fn barb(tip: Point, angle: F64, length: F64) -> Side {
  Side([tip, tip + point(angle.cos(), angle.sin()) * length])
}

// The line's ends become the barbs' first points, so they have to keep to the barbs' limits too.
pub fn Heads.ends(self) -> Ends {
  Ends { start: @start.map(head => head.length()), end: @end.map(head => head.length()) }
}

// Rounding can make one barb shorter than the other.
fn Head.length(self) -> F64 { min(@first.length(), @second.length()) }

// Returns the points of each barb. `line` is the outline's strokes, drawn with these heads' `ends`.
pub fn Heads.draw(
  self,
  line: [List<StrokePoint>],
  style: Style,
  dice: Dice,
) -> List<List<StrokePoint>> {
  claim result.size == @count_barbs() and @meet_at_tips(line, result)
  claim total_size(result) == @points(style)
  claim if (every points in line { stay_within(points, style.max_stray) }) {
    every points in result { stay_within(points, style.max_stray) }
  }

  claim if @can_begin_on(line, style) {
    every points in result { @are_followed_by(points, style) }
  }

  var barbs = List<List<StrokePoint>>()
  if @start is some(head) {
    barbs.append(head.draw(line[0][0], style, dice.named("start head")))
  }

  if @end is some(head) {
    last = line[line.size - 1]
    barbs.append(head.draw(last[last.size - 1], style, dice.named("end head")))
  }

  barbs
}

fn Head.draw(self, tip: StrokePoint, style: Style, dice: Dice) -> List<List<StrokePoint>> {
  claim result.size == 2 and total_size(result) == @count_points(style)
  claim every points in result { identical(points.first(), some(tip)) }
  claim if tip.is_within(style.max_stray) {
    every points in result { stay_within(points, style.max_stray) }
  }

  claim if @can_begin_at(tip, style) {
    every points in result { @is_followed_by(points, style) }
  }

  [
    pen.draw_from(tip, @feature(@first), style, dice.numbered(0)),
    pen.draw_from(tip, @feature(@second), style, dice.numbered(1)),
  ]
}

fn Head.feature(self, barb: Side) -> Feature {
  Feature { side: barb, length_before: @side_length, length_after: barb.length() }
}

// Spends the points that `draw` would make.
pub fn Heads.charge(self, style: Style, edit budget: Budget) {
  claim budget.was_charged(old budget, @points(style), succeeds)

  if @start is some(head) { budget.spend(head.count_points(style)) }
  if @end is some(head) { budget.spend(head.count_points(style)) }
}

fn Head.count_points(self, style: Style) -> i128 {
  claim never panics
  claim result >= 0

  pen.count_from(@first, style) + pen.count_from(@second, style)
}

pub spec fn Heads.points(self, style: Style) -> Int {
  claim result >= 0

  (if @start is some(head) { head.count_points(style) } else { 0 })
    + if @end is some(head) { head.count_points(style) } else { 0 }
}

pub spec fn Heads.count_barbs(self) -> Int {
  (if @start is none { 0 } else { 2 }) + if @end is none { 0 } else { 2 }
}

// The strokes that follow the line are its barbs, the start's first. Each begins on the very point
// where the line's ink begins or ends.
pub spec fn Heads.meet_at_tips(self, line: [List<StrokePoint>], next: [List<StrokePoint>]) -> Bool {
  @count_barbs() <= next.size and every index in 0..@count_barbs() {
    tip = if index < 2 and @start is not none { first_point(line) } else { last_point(line) }
    tip is not none and identical(next[index].first(), tip)
  }
}

// The stroke is aimed at one barb, and is within both of the style's limits for it.
pub spec fn Heads.are_followed_by(self, points: [StrokePoint], style: Style) -> Bool {
  (@start is some(head) and head.is_followed_by(points, style))
    or (@end is some(head) and head.is_followed_by(points, style))
}

spec fn Head.is_followed_by(self, points: [StrokePoint], style: Style) -> Bool {
  (every one in points { keeps_to_barb(one, @first, style) })
    or every one in points { keeps_to_barb(one, @second, style) }
}

// The prover can't follow a barb's angle, so it's only tested that its length is finite.
spec fn keeps_to_barb(one: StrokePoint, barb: Side, style: Style) -> Bool {
  not barb.length().is_finite() or keeps_to(one, barb, style)
}

// The ends of the line's ink are within the limits of the barbs that begin there.
pub spec fn Heads.can_begin_on(self, line: [List<StrokePoint>], style: Style) -> Bool {
  (if @start is some(head) {
    first_point(line) is some(tip) and head.can_begin_at(tip, style)
  })
    and if @end is some(head) {
      last_point(line) is some(tip) and head.can_begin_at(tip, style)
    }
}

spec fn Head.can_begin_at(self, tip: StrokePoint, style: Style) -> Bool {
  keeps_to_barb(tip, @first, style) and keeps_to_barb(tip, @second, style)
}

// A line that's drawn with its heads' `ends` has steadied enough for them.
pub proof fn lines_steady_for_heads(
  line: [List<StrokePoint>],
  sides: [Side],
  start_length: F64,
  end_length: F64,
  style: Style,
) {
  spec heads = Heads(sides, start_length, end_length)

  require style.is_valid()
  require every side in sides { are_finite(side.points) }
  require reaches_ends(line, sides, false, heads.ends(), style)

  claim heads.can_begin_on(line, style)

  // Each end of the line has a neighbor that's no longer than either barb there.
  if heads.start is some(head) and first_point(line) is some(tip) {
    feature = outline.side_feature(sides, 0, false, heads.ends())
    tips_keep_to_barbs(tip, feature, 0.0, head.first, style)
    tips_keep_to_barbs(tip, feature, 0.0, head.second, style)
  }

  // The same goes for both barbs at the other end.
  if heads.end is some(head) and last_point(line) is some(tip) {
    feature = outline.side_feature(sides, sides.size - 1, false, heads.ends())
    tips_keep_to_barbs(tip, feature, feature.side.length(), head.first, style)
    tips_keep_to_barbs(tip, feature, feature.side.length(), head.second, style)
  }
}

proof fn tips_keep_to_barbs(
  tip: StrokePoint,
  feature: Feature,
  along: F64,
  barb: Side,
  style: Style,
) {
  require style.is_valid(), is_placed(tip, feature, along, style)
  require identical(barb.points[0], feature.side.at(along))
  require (along == 0.0 and not (feature.length_before > barb.length()))
    or (along == feature.side.length() and not (feature.length_after > barb.length()))

  claim keeps_to_barb(tip, barb, style)
}
