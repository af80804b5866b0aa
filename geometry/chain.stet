// An area's edges, in short chains. Most of a chain is usually far away, and is passed over at
// once. An area is what's inside its outline and outside its holes.
import ./bounds { Bounds }
import ./contour { Contour, Point, distance }
import ./region { Cut, Region }
import ./segment { Segment, allowance, leeway_for }

// Some of a chain's edges, with a bit for each.
pub type Picks = u32

const max_edges = 16

// Edges that follow each other in one contour, where 0 is the area's outline and the others are its
// holes. Each matters to whatever is within `reach` of it, which is all within `radius` of
// `center`.
pub data Chain {
  edges: List<Segment>,
  reach: F64,
  center: Point,
  radius: F64,
  area: Size,
  contour: Size,
  is_closed: Bool,
}

// The chains reach a little past the margin. An area encloses nothing unless its outline is closed,
// so otherwise its holes count as open too.
pub fn chains_of(area: Size, outline: Contour, holes: [Contour], margin: F64) -> List<Chain> {
  var chains = List<Chain>()
  for contour in 0..=holes.size {
    given = if contour == 0 { outline } else { holes[contour - 1] }
    is_closed = given.is_closed and outline.is_closed and not outline.points.is_empty()
    all = edges_of(given)

    // A wide margin puts a long run of chains in reach of the same ink, and one in the middle is
    // enough to hide it. This order soon comes to one.
    for number in scattered(all.size.ceil_div(max_edges)) {
      edges = all[number * max_edges..].first_items(max_edges)
      var box = Bounds.at(edges[0].from)
      for edge in edges { box.add(Bounds.at(edge.to)) }
      reach = margin + leeway_for(box.magnitude() + margin)
      (center, radius) = ((box.low + box.high) / 2.0, distance(box.low, box.high) / 2.0 + reach)
      chains.push(Chain { edges, reach, center, radius, area, contour, is_closed })
    }
  }

  chains
}

// The numbers below `count`, in an order whose first few are spread out evenly.
pub fn scattered(count: Size) -> List<Size> {
  var stride = count * 618 / 1000 + 1
  while stride.gcd(count) > 1 { stride += 1 }
  List.filled_by(count, turn => turn * stride % count)
}

// A contour of one point has an edge with no length.
fn edges_of(contour: Contour) -> List<Segment> {
  Contour { points, is_closed } = contour
  count = if is_closed or points.size < 2 { points.size } else { points.size - 1 }
  List.filled_by(count, index => Segment(points[index], points[(index + 1) % points.size]))
}

pub fn Chain.all(self) -> Picks { u32((1 << @edges.size) - 1) }

// Just one of the picks, and the next in each turn.
pub fn one_of(picks: Picks, turn: Size) -> Picks {
  var left = picks
  for _ in 0..turn % picks.count_ones() { left &= left - 1 }
  left & ~(left - 1)
}

// Those of the picked edges that pass a test.
inline fn Chain.pick(self, picks: Picks, passes: fn(Segment) -> Bool) -> Picks {
  var left = picks, passed = Picks(0)
  while left != 0 {
    index = left.trailing_zeros()
    if passes(@edges[index]) { passed |= u32(1) << index }
    left &= left - 1
  }

  passed
}

pub inline fn Chain.any(self, picks: Picks, passes: fn(Segment) -> Bool) -> Bool {
  var left = picks
  while left != 0 and not passes(@edges[left.trailing_zeros()]) { left &= left - 1 }
  left != 0
}

// A single edge is as quick to try as the circle is.
inline fn Chain.may_reach(self, picks: Picks, line: Segment) -> Bool {
  picks != 0 and ((picks & (picks - 1)) == 0 or line.is_within(@radius, @center))
}

// The picked edges, without those that are sure to be out of reach of a line. Each try that rules
// some out counts as a miss.
pub inline fn Chain.near_line(self, picks: Picks, line: Segment, edit misses: Int) -> Picks {
  if not @may_reach(picks, line) {
    misses += Int(picks != 0)
    return 0
  }

  (middle, half) = ((line.from + line.to) / 2.0, (line.span.right - line.span.left) / 2.0)
  near = @pick(picks, edge => {
    edge.is_within(@reach + half, middle)
      and not edge.has_aside(line, @reach)
      and not line.has_aside(edge, @reach)
  })

  misses += (picks & ~near).count_ones()
  near
}

// The picked edges that may reach the region that a cut has left, whose corners may be out by the
// leeway.
pub fn Chain.near_region(self, picks: Picks, region: Region, cut: Cut, leeway: F64) -> Picks {
  if cut.beyond(@center) > @radius + leeway { return 0 }
  if (@center - region.center).length_squared() > (@radius + region.radius + leeway).powi(2) {
    return 0
  }

  if cut.beyond(@center) < -@radius { return picks }
  @pick(picks, edge => {
    min(cut.beyond(edge.from), cut.beyond(edge.to)) <= @reach + leeway
      and region.may_meet(edge, @reach + leeway)
  })
}

// A cut that runs beside the first picked edge, just out of its reach, on the side where a place
// is.
pub fn Chain.cut_beside(self, picks: Picks, at: Point, leeway: F64) -> Cut {
  edge = @edges[picks.trailing_zeros()]
  gap = (@reach + 2.0 * leeway).copysign(edge.across(at))
  Cut { normal: edge.direction.perpendicular(), offset: edge.offset + gap }
}

// Whether a way crosses an odd number of the picked edges. Its ends mustn't be touching them.
pub fn Chain.flips(self, picks: Picks, way: Segment) -> Bool {
  @may_reach(picks, way) and @pick(picks, edge => way.crosses(edge)).count_ones() % 2 == 1
}

pub fn Chain.touches(self, picks: Picks, at: Point) -> Bool {
  near = 2.0 * allowance(at.max_abs_component())
  (at - @center).length_squared() <= @radius * @radius
    and @any(picks, edge => edge.is_within(near, at))
}

// How far a place is out of the picked edges' reach, or the limit if that's less.
pub fn Chain.gap(self, picks: Picks, at: Point, limit: F64) -> F64 {
  if (at - @center).length_squared() > (@radius + limit).powi(2) { return limit }
  var gap = limit, left = picks
  while left != 0 {
    squared = @edges[left.trailing_zeros()].distance_squared(at)
    if squared < (@reach + gap).powi(2) { gap = max(squared.sqrt() - @reach, 0.0) }
    left &= left - 1
  }

  gap
}
