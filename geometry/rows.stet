// Finds where evenly spaced rows are inside a shape. The rows here are level and 1 apart, at each
// whole y, so the caller turns and scales the shape to suit.
import ./contour { Point }
import ./span { Span }

// Things that are this near each other, in rows, are touching. Round sizes often put a row right on
// an edge, and rounding mustn't pick the side. With rows a tenth of a unit apart, this is still
// several times the rounding at a million units from the origin. It's not a round number, so that
// no round size lands on the margin itself.
pub const touch_margin = 1.0 / F64(1 << 26)

// `spans` are in order. `edges` has each edge that touches the strip from this row to the next.
pub data Row { number: Int, spans: List<Span>, edges: List<Edge> }

// `top` is the end with the lesser y. Ring 0 is the outline, and the others are holes.
pub data Edge { top: Point, bottom: Point, ring: Size }

// An edge meets a row `on` one x, or on a stretch if the edge is level. It's touching the row all
// along `near`, which is wider the more nearly level it is.
data Contact { on: Span, near: Span, edge: Edge }

// Gives the rows from `number` to `last` one at a time, since there may be millions that are empty.
// `waiting` has the positions of the edges that are still below, with the nearest last, and
// `reached` has those that touch the latest strip.
pub type Scan {
  edges: List<Edge>,
  number: Int,
  last: Int,
  waiting: List<Size>,
  reached: List<Size>,
}

// Finds the rows whose strips the outline touches, in order. That's the first ring. Holes may
// overlap each other or stick out of it, and a ring that crosses itself goes by the even-odd rule.
// A span is strictly inside: it never runs along an edge or through a corner.
pub fn scan(rings: [List<Point>]) -> Scan {
  edges = ring_edges(rings)
  (first, last) = outline_strips(edges)
  var waiting = List<Size>.filled_by(edges.size, index => index)
  waiting.sort_by(index => -edges[index].top.y)
  Scan { edges, number: first, last, waiting, reached: [] }
}

// How many times those rows meet an edge, other than at its top. A scan takes time for each of
// these, and for each edge.
pub fn count_crossings(rings: [List<Point>]) -> i128 {
  edges = ring_edges(rings)
  (first, last) = outline_strips(edges)
  edges.sum(edge => {
    (from, to) = (max(strip_of(edge.top), first), min(strip_of(edge.bottom), last))
    if from < to { i128(to) - from } else { 0 }
  })
}

pub Scan is Iterator {
  fn next(edit self) -> Row? {
    number = @number
    if number > @last { return none }
    @number += 1

    while @waiting.last() is some(index) and strip_of(@edges[index].top) <= number {
      @reached.push(index)
      _ = @waiting.pop()
    }

    @reached.retain(index => strip_of(@edges[index].bottom) >= number)

    // Ties between edges go by their order in the shape.
    @reached.sort()
    edges = @reached.map(index => @edges[index])
    Row { number, spans: spans_at(F64(number), edges), edges }
  }
}

fn ring_edges(rings: [List<Point>]) -> List<Edge> {
  var edges = List<Edge>()
  for ring, points in rings {
    corners = points.map(snap_to_row)
    for index, from in corners {
      to = corners[(index + 1) % corners.size]
      (top, bottom) = if from.y <= to.y { (from, to) } else { (to, from) }
      edges.push(Edge { top, bottom, ring })
    }
  }

  edges
}

// The first and last strips that the outline touches. If it has no points, the first is the
// greater.
fn outline_strips(edges: [Edge]) -> (Int, Int) {
  var first = Int.max_value(), last = Int.min_value()
  for edge in edges {
    if edge.ring != 0 { break }
    first = min(first, strip_of(edge.top))
    last = max(last, strip_of(edge.bottom))
  }

  (first, last)
}

// Puts a corner that's touching a row exactly on it, so that later steps can compare y exactly.
fn snap_to_row(at: Point) -> Point {
  y = at.y.round()
  if (at.y - y).abs() <= touch_margin { Point { x: at.x, y } } else { at }
}

// Whether a point is on the straight line between two others, apart from rounding.
pub fn touches(at: Point, from: Point, to: Point) -> Bool {
  step = to - from
  along = (at - from).dot(step)
  share = if along <= 0.0 { 0.0 } else { min(along / step.length_squared(), 1.0) }
  (at - from - step * share).length() <= touch_margin
}

fn strip_of(at: Point) -> Int { at.y.floor().to_int() else panic("too many rows to count") }

// The part of the edge that's in a row's strip, which it must touch.
pub fn Edge.in_strip(self, number: Int) -> Edge {
  (y, next_y) = (F64(number), F64(number + 1))
  Edge {
    top: if @top.y < y { Point { x: @x_at(y), y } } else { @top },
    bottom: if @bottom.y > next_y { Point { x: @x_at(next_y), y: next_y } } else { @bottom },
    ring: @ring,
  }
}

// The edge mustn't be level.
fn Edge.x_at(self, y: F64) -> F64 {
  @top.x + (@bottom.x - @top.x) * ((y - @top.y) / (@bottom.y - @top.y))
}

// The values of x that the edge has within this distance of a y.
fn Edge.spread(self, y: F64, distance: F64) -> Span {
  (first, second) = if @top.y == @bottom.y {
    (@top.x, @bottom.x)
  } else {
    (@x_at(max(y - distance, @top.y)), @x_at(min(y + distance, @bottom.y)))
  }

  Span { left: min(first, second) - distance, right: max(first, second) + distance }
}

fn Edge.contact(self, y: F64) -> Contact? {
  if y < @top.y or y > @bottom.y { return none }
  Contact { on: @spread(y, 0.0), near: @spread(y, touch_margin), edge: self }
}

// Where two edges meet a row at one place, rounding can open a sliver between them, or swap them.
// So a span needs a part that's clear of every edge, and not just of the two that end it.
fn spans_at(y: F64, edges: [Edge]) -> List<Span> {
  var contacts = edges.filter_map(edge => edge.contact(y))
  contacts.sort_by(contact => contact.on.left)

  // How far to the left each contact, or any later one, is touching the row.
  var clear_until = contacts.map(contact => contact.near.left)
  for index in reverse 1..contacts.size {
    clear_until[index - 1] = min(clear_until[index - 1], clear_until[index])
  }

  var left = -F64.infinity(), clear_from = -F64.infinity()
  var spans = List<Span>(), entered = Set<Size>()
  for index, contact in contacts {
    if entered.size == 1 and entered.has(0) and clear_from < clear_until[index] {
      spans.push(Span { left, right: contact.on.left })
    }

    left = max(left, contact.on.right)
    clear_from = max(clear_from, contact.near.right)

    // Only an edge that goes on below the row is crossed, so a row through a corner crosses it
    // once.
    if contact.edge.bottom.y > y {
      ring = contact.edge.ring
      if entered.has(ring) { _ = entered.swap_remove(ring) } else { entered.add(ring) }
    }
  }

  spans
}
