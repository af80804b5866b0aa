// Draws a contour, lifting the pen at each corner.
import ../geometry/contour { Contour }
import ../geometry/piece { split_at_corners }
import ./dice { Dice }
import ./pen { Feature }
import ./stroke { StrokePoint, stay_within }
import ./style { Style }

// Returns the points of each stroke.
pub fn draw_outline(contour: Contour, style: Style, dice: Dice) -> List<List<StrokePoint>> {
  claim every points in result { stay_within(points, style.max_stray) }

  pieces = split_at_corners(contour, style.corner_angle)
  var strokes = List<List<StrokePoint>>()
  for index, piece in pieces {
    feature = Feature {
      piece,
      length_before: pieces[neighbor(index - 1, pieces.size, contour.is_closed)].length(),
      length_after: pieces[neighbor(index + 1, pieces.size, contour.is_closed)].length(),
    }

    // The dice go by a piece's number and not its place, so it keeps its look while it's dragged.
    strokes.append(pen.draw_with_lifts(feature, style, dice.numbered(index)))
  }

  strokes
}

// A piece at the end of an open contour is its own neighbor.
fn neighbor(index: Int, count: Int, is_closed: Bool) -> Int {
  require count > 0

  if is_closed { index.floor_mod(count) } else { index.clamp(0, count - 1) }
}
