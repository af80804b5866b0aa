// Finds where evenly spaced rows are inside a shape. The rows here are level and 1 apart, at each
// whole y, so the caller turns and scales the shape to suit.
import ./contour { Point }

// The part of a row between two values of x.
pub data Span { left: F64, right: F64 }

// `spans` are in order. `edges` has each edge that touches the strip from this row to the next.
pub data Row { number: Int, spans: List<Span>, edges: List<Edge> }

// `top` is the end with the lesser y. Ring 0 is the outline, and the others are holes.
pub data Edge { top: Point, bottom: Point, ring: Size }

// Returns the rows whose strips any ring touches, in order. The first ring is the outline. Holes
// may overlap each other or stick out of it, and a ring that crosses itself goes by the even-odd
// rule.
pub fn scan(rings: [List<Point>]) -> List<Row> {
  var strips = Map<Int, List<Edge>>()
  for ring, points in rings {
    for index, from in points {
      to = points[(index + 1) % points.size]
      (top, bottom) = if from.y <= to.y { (from, to) } else { (to, from) }
      for number in strip_of(top)..=strip_of(bottom) {
        strips.get_or_insert(number, []).push(Edge { top, bottom, ring })
      }
    }
  }

  var rows =
    strips.map((number, edges) => Row { number, spans: spans_at(F64(number), edges), edges })
  rows.sort_by_int(row => row.number)
  rows
}

fn strip_of(at: Point) -> Int { at.y.floor().to_int() else panic("too many rows to count") }

// The part of the edge that's in a row's strip, which it must touch.
pub fn Edge.in_strip(self, number: Int) -> Edge {
  (y, next_y) = (F64(number), F64(number + 1))
  Edge {
    top: if @top.y < y { Point { x: @x_at(y), y } } else { @top },
    bottom: if @bottom.y > next_y { Point { x: @x_at(next_y), y: next_y } } else { @bottom },
    ring: @ring,
  }
}

// The edge mustn't be level.
fn Edge.x_at(self, y: F64) -> F64 {
  @top.x + (@bottom.x - @top.x) * ((y - @top.y) / (@bottom.y - @top.y))
}

fn spans_at(y: F64, edges: [Edge]) -> List<Span> {
  // An edge has its top and not its bottom, so a row that goes through a corner crosses it once.
  var crossings =
    edges.filter(edge => edge.top.y <= y < edge.bottom.y).map(edge => (edge.x_at(y), edge.ring))
  crossings.sort_by(crossing => crossing.0)

  var spans = List<Span>(), entered = Set<Size>(), left = 0.0
  for (x, ring) in crossings {
    if entered.size == 1 and entered.has(0) and left < x { spans.push(Span { left, right: x }) }
    if entered.has(ring) { _ = entered.swap_remove(ring) } else { entered.add(ring) }
    left = x
  }

  spans
}
