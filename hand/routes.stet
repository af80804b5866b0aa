// Plans the straight lines that hatching follows. A route is the legs of one stroke, end to end.
import ../geometry/contour { Point, point }
import ../geometry/rows { Edge, Row, touches }

// `row` and `number` pick the leg's dice, so it keeps its look when other rows change.
pub data Leg { from: Point, to: Point, row: Int, number: Int }

// A zigzag's way back, from a span to one that overlaps it in the next row.
data Backstroke { upper: Size, lower: Size, leg: Leg }

// An edge, and the part of it that's between two rows.
data Obstacle { whole: Edge, in_strip: Edge }

// The routes through the rows so far. A zigzag carries on from the `latest` row, and `owners` says
// which route each of its spans is in.
pub type Planner { routes: List<List<Leg>>, latest: Row?, owners: List<Size> }

pub fn Planner.new() -> Planner { Planner { routes: [], latest: none, owners: [] } }

// Adds one route for each span.
pub fn Planner.add_separate(edit self, row: Row) {
  for index in 0..row.spans.size { @routes.push([leg_along(row, index)]) }
}

// Slants back from the row before and goes along each span, for as long as nothing is in the way.
pub fn Planner.add_zigzag(edit self, take next: Row) {
  // The route that has reached the start of each span, if one has.
  var arrivals = List<Size?>.filled(next.spans.size, none)
  if @latest is some(row) {
    for back in clear_backstrokes(row, next) {
      is_continuing = back.leg.from.x == row.spans[back.upper].right
      route =
        add_leg(edit @routes, if is_continuing { @owners[back.upper] } else { none }, back.leg)
      if back.leg.to.x == next.spans[back.lower].left { arrivals[back.lower] = route }
    }
  }

  @owners.clear()
  for index, arrival in arrivals {
    @owners.push(add_leg(edit @routes, arrival, leg_along(next, index)))
  }

  @latest = next
}

pub fn Planner.finish(take self) -> List<List<Leg>> { @routes }

// Adds a leg to a route, or else to a new one, and returns that route's position.
fn add_leg(edit routes: List<List<Leg>>, route: Size?, leg: Leg) -> Size {
  if route is some(index) {
    routes[index].push(leg)
    return index
  }

  routes.push([leg])
  routes.size - 1
}

// A backstroke starts inside the shape, so it stays inside unless it meets an edge. Both ends move
// rightward from each one to the next, so an edge that's been passed is never tried again. One that
// reaches past both ends is in the way, so the search stops there, however many more there are.
fn clear_backstrokes(row: Row, next: Row) -> List<Backstroke> {
  var ahead = row.edges.map(edge => Obstacle { whole: edge, in_strip: edge.in_strip(row.number) })
  ahead.sort_by(obstacle => -obstacle.left())

  var reached = List<Obstacle>(), clear = List<Backstroke>()
  for back in backstrokes(row, next) {
    while ahead.last() is some(obstacle) and obstacle.left() <= back.leg.from.x {
      reached.push(obstacle)
      _ = ahead.pop()
    }

    var is_blocked = false
    for index in reverse 0..reached.size {
      if reached[index].right() < back.leg.to.x {
        _ = reached.swap_remove(index)
      } else if reached[index].blocks(back.leg) {
        is_blocked = true
        break
      }
    }

    if not is_blocked { clear.push(back) }
  }

  clear
}

fn Obstacle.left(self) -> F64 { min(@in_strip.top.x, @in_strip.bottom.x) }

fn Obstacle.right(self) -> F64 { max(@in_strip.top.x, @in_strip.bottom.x) }

fn Obstacle.blocks(self, leg: Leg) -> Bool {
  crosses = leg.side_of(@in_strip.top) * leg.side_of(@in_strip.bottom) <= 0.0
  crosses or [@whole.top, @whole.bottom].any(corner => touches(corner, leg.from, leg.to))
}

// Each goes from the end of one span to the start of another. Where shading parts or meets around a
// hole, a span has several neighbors, and each backstroke crosses just its own share.
fn backstrokes(row: Row, next: Row) -> List<Backstroke> {
  var backs = List<Backstroke>(), upper = 0, lower = 0
  while upper < row.spans.size and lower < next.spans.size {
    (above, below) = (row.spans[upper], next.spans[lower])
    if above.overlaps(below) {
      is_parting = next.spans.get(lower + 1) is some(later) and later.overlaps(above)
      is_meeting = row.spans.get(upper - 1) is some(earlier) and earlier.overlaps(below)
      from = point(if is_parting { below.right } else { above.right }, F64(row.number))
      to = point(if is_meeting { above.left } else { below.left }, F64(next.number))

      // The spans have taken the numbers from 0 up.
      backs.push(Backstroke {
        upper,
        lower,
        leg: Leg { from, to, row: row.number, number: -1 - backs.size },
      })
    }

    if above.right < below.right { upper += 1 } else { lower += 1 }
  }

  backs
}

fn Leg.side_of(self, at: Point) -> F64 { (@to - @from).cross(at - @from) }

fn leg_along(row: Row, index: Size) -> Leg {
  span = row.spans[index]
  y = F64(row.number)
  Leg { from: point(span.left, y), to: point(span.right, y), row: row.number, number: index }
}
