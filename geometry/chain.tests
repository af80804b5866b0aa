import ./contour { point }

test "the chains have each edge once, and their circles hold all that's in reach" (
  count: u8,
  is_closed: Bool,
  margin: u8,
) {
  points = List.filled_by(count, n => point(F64(n), F64(n * n % 17)))
  outline = Contour { points, is_closed }
  chains = chains_of(0, outline, [], F64(margin))
  expect chains.flat_map(chain => chain.edges).sorted_by(edge => edge.from.x) == edges_of(outline)
  for chain in chains {
    expect chain.reach > F64(margin) and chain.all().count_ones() == chain.edges.size
    for edge in chain.edges {
      for end in [edge.from, edge.to] {
        expect distance(end, chain.center) + F64(margin) < chain.radius
      }
    }
  }
}

test "a hole is only closed if its outline is, and has points" {
  ring = Contour.rectangle(point(0.0, 0.0), 5.0, 5.0)
  expect chains_of(0, ring, [ring], 0.0).map(chain => chain.is_closed) == [true, true]

  outline = each(Contour.polygon([]), Contour.polyline(ring.points))
  expect not chains_of(0, outline, [ring], 0.0).any(chain => chain.is_closed)
}
