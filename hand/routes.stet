// Plans the straight lines that hatching follows. A route is the legs of one stroke, end to end.
import ../geometry/contour { Point, point }
import ../geometry/rows { Row }

// `row` and `number` pick the leg's dice, so it keeps its look when other rows change.
pub data Leg { from: Point, to: Point, row: Int, number: Int }

// One route for each span.
pub fn separate(rows: [Row]) -> List<List<Leg>> {
  var routes = List<List<Leg>>()
  for row in rows {
    for index in 0..row.spans.size { routes.push([leg_along(row, index)]) }
  }

  routes
}

fn leg_along(row: Row, index: Size) -> Leg {
  span = row.spans[index]
  y = F64(row.number)
  Leg { from: point(span.left, y), to: point(span.right, y), row: row.number, number: index }
}
