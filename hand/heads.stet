// Draws the arrowheads at the ends of an open outline.
import math { pi }
import ../geometry/contour { Point, point }
import ../geometry/piece { Piece }
import ./budget { Budget }
import ./dice { Dice }
import ./outline { Ends }
import ./pen { Feature }
import ./stroke { StrokePoint }
import ./style { Style }

const barb_angle = pi / 6.0

pub data Heads { start: Head?, end: Head? }

// The ideal lines of two barbs, each from the tip outward, and the length of the side that they
// meet.
pub data Head { first: Piece, second: Piece, side_length: F64 }

// The sides are the outline's, so they have no repeated points. A length of 0 means no head.
pub fn Heads.new(sides: [Piece], start_length: F64, end_length: F64) -> Heads {
  if sides.is_empty() { return Heads { start: none, end: none } }
  last = sides[sides.size - 1]
  Heads {
    start: head_on(sides[0], 0.0, 1, start_length),
    end: head_on(last, last.length(), last.points.size - 2, end_length),
  }
}

// The head whose tip is this far along the side, and that points away from the point at `behind`.
// A dot has no such point, and gets no head.
fn head_on(side: Piece, along: F64, behind: Int, length: F64) -> Head? {
  if length == 0.0 { return none }
  tip = side.at(along)
  back = (try side.points.get(behind)) - tip
  angle = back.y.atan2(back.x)
  Head {
    first: barb(tip, angle + barb_angle, length),
    second: barb(tip, angle - barb_angle, length),
    side_length: side.length(),
  }
}

fn barb(tip: Point, angle: F64, length: F64) -> Piece {
  Piece([tip, tip + point(angle.cos(), angle.sin()) * length])
}

// The line's ends become the barbs' first points, so they have to keep to the barbs' limits too.
pub fn Heads.ends(self) -> Ends {
  Ends { start: @start.map(head => head.length()), end: @end.map(head => head.length()) }
}

// Rounding can make one barb shorter than the other.
fn Head.length(self) -> F64 { min(@first.length(), @second.length()) }

// Returns the points of each barb. `line` is the outline's strokes, drawn with these heads' `ends`.
pub fn Heads.draw(
  self,
  line: [List<StrokePoint>],
  style: Style,
  dice: Dice,
) -> List<List<StrokePoint>> {
  var barbs = List<List<StrokePoint>>()
  if @start is some(head) {
    barbs.append(head.draw(line[0][0], style, dice.named("start head")))
  }

  if @end is some(head) {
    last = line[line.size - 1]
    barbs.append(head.draw(last[last.size - 1], style, dice.named("end head")))
  }

  barbs
}

fn Head.draw(self, tip: StrokePoint, style: Style, dice: Dice) -> List<List<StrokePoint>> {
  [
    pen.draw_from(tip, @feature(@first), style, dice.numbered(0)),
    pen.draw_from(tip, @feature(@second), style, dice.numbered(1)),
  ]
}

fn Head.feature(self, piece: Piece) -> Feature {
  Feature { piece, length_before: @side_length, length_after: piece.length() }
}

// Spends the points that `draw` would make.
pub fn Heads.charge(self, style: Style, edit budget: Budget) {
  if @start is some(head) { budget.spend(head.count_points(style)) }
  if @end is some(head) { budget.spend(head.count_points(style)) }
}

fn Head.count_points(self, style: Style) -> i128 {
  pen.count_from(@first, style) + pen.count_from(@second, style)
}
