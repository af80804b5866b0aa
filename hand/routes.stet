// Plans the straight lines that hatching follows. A route is the legs of one stroke, end to end.
import ../geometry/contour { Point, point }
import ../geometry/rows { Edge, Row, touch_margin, touches }

// `row` and `number` pick the leg's dice, so it keeps its look when other rows change.
pub data Leg { from: Point, to: Point, row: Int, number: Int }

// A zigzag's way back, from a span to one that overlaps it in the next row.
data Backstroke { upper: Size, lower: Size, leg: Leg }

// An edge, and the part of it that's between two rows.
data Obstacle { whole: Edge, in_strip: Edge }

// Where an obstacle is, as seen from a backstroke.
type Bearing = to_the_left | in_the_way | to_the_right

// A backstroke usually keeps to its own share of a strip. But a span that's too short to overlap
// any other hides the ones beyond it, so the backstroke beside it reaches across theirs.
type Reach = own_share | far_left | far_right

// The routes through the rows so far. A zigzag carries on from the `latest` row, and `owners` says
// which route each of its spans is in.
pub type Planner { routes: List<List<Leg>>, latest: Row?, owners: List<Size> }

pub fn Planner.new() -> Planner { Planner { routes: [], latest: none, owners: [] } }

// Adds one route for each span.
pub fn Planner.add_separate(edit self, row: Row) {
  for index in 0..row.spans.size { @routes.push([leg_along(row, index)]) }
}

// Slants back from the row before and goes along each span, for as long as nothing is in the way.
pub fn Planner.add_zigzag(edit self, take next: Row) {
  // The route that has reached the start of each span, if one has.
  var arrivals = List<Size?>.filled(next.spans.size, none)
  if @latest is some(row) {
    for back in clear_backstrokes(row, next) {
      is_continuing = back.leg.from.x == row.spans[back.upper].right
      route =
        add_leg(edit @routes, if is_continuing { @owners[back.upper] } else { none }, back.leg)
      if back.leg.to.x == next.spans[back.lower].left { arrivals[back.lower] = route }
    }
  }

  @owners.clear()
  for index, arrival in arrivals {
    @owners.push(add_leg(edit @routes, arrival, leg_along(next, index)))
  }

  @latest = next
}

pub fn Planner.finish(take self) -> List<List<Leg>> { @routes }

// Adds a leg to a route, or else to a new one, and returns that route's position.
fn add_leg(edit routes: List<List<Leg>>, route: Size?, leg: Leg) -> Size {
  if route is some(index) {
    routes[index].push(leg)
    return index
  }

  routes.push([leg])
  routes.size - 1
}

// A backstroke starts inside the shape, so it stays inside unless it meets an edge.
fn clear_backstrokes(row: Row, next: Row) -> List<Backstroke> {
  obstacles = row.edges.map(edge => Obstacle { whole: edge, in_strip: edge.in_strip(row.number) })
  backs = backstrokes(row, next)
  var clear = List<Backstroke>()
  for reach in Reach.all {
    // Those with the same reach never cross each other.
    var alike = List<Backstroke>()
    for index, back in backs {
      if reach_of(backs, index) == reach { alike.push(back) }
    }

    if not alike.is_empty() { clear.append(unblocked(alike, obstacles)) }
  }

  // Their numbers count down from left to right.
  clear.sort_by(back => -back.leg.number)
  clear
}

fn reach_of(backs: [Backstroke], index: Size) -> Reach {
  leg = backs[index].leg
  if backs.get(index + 1) is some(later) and later.leg.from.x <= leg.from.x { return :far_right }
  if backs.get(index - 1) is some(earlier) and earlier.leg.to.x >= leg.to.x { return :far_left }
  :own_share
}

// The backstrokes must run from left to right without crossing. Each obstacle then blocks one run
// of them, which can be found without trying them all.
fn unblocked(backs: [Backstroke], obstacles: [Obstacle]) -> List<Backstroke> {
  // Where the longest run that starts at each backstroke ends.
  var run_ends = List.filled(backs.size, 0)
  for obstacle in obstacles {
    start = backs.partition_point(back => obstacle.bearing(back.leg) is :to_the_right)
    length = backs[start..].partition_point(back => obstacle.bearing(back.leg) is not :to_the_left)
    if length > 0 { run_ends[start] = max(run_ends[start], start + length) }
  }

  var clear = List<Backstroke>(), blocked_until = 0
  for index, back in backs {
    blocked_until = max(blocked_until, run_ends[index])
    if index >= blocked_until { clear.push(back) }
  }

  clear
}

fn Obstacle.bearing(self, leg: Leg) -> Bearing {
  (top, bottom) = (@in_strip.top, @in_strip.bottom)
  if leg.from.x < min(top.x, bottom.x) { return :to_the_right }
  if max(top.x, bottom.x) < leg.to.x { return :to_the_left }
  if @blocks(leg) { return :in_the_way }
  if leg.side_of(top) < 0.0 { :to_the_right } else { :to_the_left }
}

fn Obstacle.blocks(self, leg: Leg) -> Bool {
  crosses = leg.side_of(@in_strip.top) * leg.side_of(@in_strip.bottom) <= 0.0
  crosses or [@whole.top, @whole.bottom].any(corner => touches(corner, leg.from, leg.to))
}

// Each goes from the end of one span to the start of another. Where shading parts or meets around a
// hole, a span has several neighbors, and each backstroke crosses just its own share.
fn backstrokes(row: Row, next: Row) -> List<Backstroke> {
  var backs = List<Backstroke>(), upper = 0, lower = 0
  while upper < row.spans.size and lower < next.spans.size {
    (above, below) = (row.spans[upper], next.spans[lower])
    if above.overlaps(below, touch_margin) {
      is_parting = next.spans.get(lower + 1) is some(later) and later.overlaps(above, touch_margin)
      is_meeting =
        row.spans.get(upper - 1) is some(earlier) and earlier.overlaps(below, touch_margin)
      from = point(if is_parting { below.right } else { above.right }, F64(row.number))
      to = point(if is_meeting { above.left } else { below.left }, F64(next.number))

      // The spans have taken the numbers from 0 up.
      backs.push(Backstroke {
        upper,
        lower,
        leg: Leg { from, to, row: row.number, number: -1 - backs.size },
      })
    }

    if above.right < below.right { upper += 1 } else { lower += 1 }
  }

  backs
}

fn Leg.side_of(self, at: Point) -> F64 { (@to - @from).cross(at - @from) }

fn leg_along(row: Row, index: Size) -> Leg {
  span = row.spans[index]
  y = F64(row.number)
  Leg { from: point(span.left, y), to: point(span.right, y), row: row.number, number: index }
}
