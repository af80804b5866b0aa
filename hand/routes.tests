import ../geometry/span { Span }

// A sliver is too short to overlap any span, so the spans on each side of it aren't neighbors.
fn row_of(number: Int, ends: [(F64, F64)], edges: [Edge]) -> Row {
  Row { number, spans: ends.map(((left, right)) => Span { left, right }), edges }
}

test "a way back that starts beyond a sliver doesn't cross a hole" {
  hole = Edge { top: point(3.0, -0.5), bottom: point(3.0, 0.9), ring: 1 }
  row = row_of(0, [(0.0, 2.0), (4.0, 6.0), (7.0, 7.000000001), (8.0, 10.0)], [hole])
  clear = clear_backstrokes(row, row_of(1, [(0.0, 10.0)], []))
  expect clear.map(back => back.upper) == [0, 1]
}

// What a row has in each unit of its length.
type Part = ink | blank | parted | sliver
type Parts = List<Part> where it.size <= 12
type Across = Int where 0 <= it <= 48
type Down = Int where 0 <= it <= 4

fn spans_of(parts: [Part]) -> List<Span> {
  var spans = List<Span>()
  for index, part in parts {
    x = F64(index)
    match part {
      :ink if index > 0 and parts[index - 1] is :ink => spans[spans.size - 1].right = x + 1.0
      :ink => spans.push(Span { left: x, right: x + 1.0 })
      :parted => spans.push(Span { left: x + 0.25, right: x + 0.75 })
      :sliver => spans.push(Span { left: x + 0.5, right: x + 0.500000001 })
      :blank => {}
    }
  }

  spans
}

test "a way back is clear just if no edge is in its way" (
  upper: Parts?,
  lower: Parts?,
  lines: List<(Across, Down, Across, Down)>,
) {
  edges = lines.first_items(4).map(((x, y, other_x, other_y)) => {
    ends = [point(F64(x), F64(y)), point(F64(other_x), F64(other_y))].sorted_by(at => at.y)
    Edge { top: ends[0] / 4.0, bottom: ends[1] / 4.0, ring: 1 }
  })

  // With no parts, a row is one span that all of the other row's meet.
  whole = List.filled(12, Part.ink)
  row = Row { number: 0, spans: spans_of(upper else whole), edges }
  next = Row { number: 1, spans: spans_of(lower else whole), edges: [] }
  expect clear_backstrokes(row, next)
    == backstrokes(row, next).filter(back => not edges.any(edge => meet(edge, back.leg)))
}

// The ends are all multiples of a quarter, so this is exact.
fn meet(edge: Edge, leg: Leg) -> Bool {
  beyond = [edge.top, edge.bottom].map(at => at.x - leg.from.mix(leg.to, at.y).x)
  beyond[0] * beyond[1] <= 0.0
}
