import handmade { Contour, Cover, Layer, Stroke, StrokePoint, hide, point }
import ./covers { block, corners, expect_left, over_wire, wire, wire_at }
import ./strokes { stroke_of, stroke_through }

test "a new end's width and ideal place are in proportion, whether or not its stroke has a layer" {
  stack = over_wire([block])[each(0, 1)..]
  expect hide([stroke_of([(0.0, 0.0, 1.0), (100.0, 0.0, 3.0)])], stack) == [
    stroke_of([(0.0, 0.0, 1.0), (40.0, 0.0, 1.8)]),
    stroke_of([(60.0, 0.0, 2.2), (100.0, 0.0, 3.0)]),
  ]
}

test "only a later layer hides a stroke" {
  expect hide([wire], [Layer { id: "box", cover: block }, Layer { id: "wire" }]) == [wire]
  expect hide([wire], [Layer { id: "wire", cover: block }]) == [wire]
}

test "a cover can hide only hatching" {
  label = Cover { ..block, hatching_only: true }
  expect hide([wire], over_wire([label])) == [wire]

  shading = Stroke { ..wire, role: :hatching }
  expect_left(shading, [label], [(0, 40), (60, 100)])
  expect hide([shading], over_wire([label])).all(piece => piece.role is :hatching)
}

test "pieces keep their order and direction" {
  expect_left(Stroke { ..wire, points: wire.points.reversed() }, [block], [(100, 60), (40, 0)])
}

test "ink that runs along an edge, touches a tip or crosses an open line is unbroken" {
  along = wire_at(each(10.0, -10.0))
  expect hide([along], over_wire([block])) == [along]

  outline = each(
    Contour.polygon([point(50.0, 0.0), point(60.0, 10.0), point(40.0, 10.0)]),
    Contour.line(point(50.0, -10.0), point(50.0, 10.0)),
  )
  expect hide([wire], over_wire([Cover { outline }])) == [wire]
}

const frame = Cover {
  outline: corners(20.0, -10.0, 80.0, 10.0),
  holes: [corners(40.0, -5.0, 60.0, 5.0)],
}

test "ink shows through any of a cover's holes, unless another cover hides it" {
  expect_left(wire, [frame], [(0, 20), (40, 60), (80, 100)])
  holes = frame.holes + [corners(50.0, -5.0, 70.0, 5.0)]
  expect_left(wire, [Cover { ..frame, holes }], [(0, 20), (40, 70), (80, 100)])
  expect_left(wire, [frame, block], [(0, 20), (80, 100)])
}

test "a margin has round corners, and ink along its edge is unbroken" {
  padded = Cover { ..block, margin: 5.0 }
  expect_left(wire, [padded], [(0, 35), (65, 100)])
  expect_left(wire_at(13.0), [padded], [(0, 36), (64, 100)])
  expect hide([wire_at(15.0)], over_wire([padded])) == [wire_at(15.0)]
}

test "an open line or a dot clears a gap with its margin" {
  places = each([point(50.0, -10.0), point(50.0, 10.0)][..], [point(50.0, 0.0)][..])
  expect_left(
    wire,
    [Cover { outline: Contour.polyline(places), margin: 3.0 }],
    [(0, 47), (53, 100)],
  )

  // The side at x = 40 would close it.
  open = Contour.polyline(block.outline.points)
  expect_left(wire, [Cover { outline: open, margin: 3.0 }], [(0, 57), (63, 100)])
}

test "a hole has a margin too, even outside the outline" {
  expect_left(wire, [Cover { ..frame, margin: 2.0 }], [(0, 18), (42, 58), (82, 100)])
  expect_left(wire, [Cover { ..frame, margin: 5.0 }], [(0, 15), (45, 55), (85, 100)])
  expect_left(wire, [Cover { ..frame, margin: 6.0 }], [(0, 14), (86, 100)])

  stray = Cover { ..frame, outline: Contour.polygon([]), margin: 2.0 }
  expect_left(wire, [stray], [(0, 38), (42, 58), (62, 100)])
}

test "a point that's touching the edge ends its piece, with no new point beside it" {
  (margin, miss) = (each(0.0, 5.0), each(0.0, 1e-9, -1e-9))
  places = [0.0, 40.0 - margin + miss, 60.0 + margin - miss, 100.0].map(x => point(x, 0.0))
  expect hide([stroke_through(places)], over_wire([Cover { ..block, margin }]))
    == [stroke_through(places[..2]), stroke_through(places[2..])]
}

fn gap_until(x: F64) -> List<Cover> {
  [corners(20.0, -10.0, 50.0, 10.0), corners(x, -10.0, 80.0, 10.0)].map(outline => Cover {
    outline,
  })
}

test "a cut piece that's no longer than it's wide is dropped" {
  expect_left(wire, gap_until(each(50.0, 51.5, 52.0)), [(0, 20), (80, 100)])
  expect_left(wire, gap_until(53.0), [(0, 20), (50, 53), (80, 100)])
  expect_left(stroke_of([(39.0, 0.0, 2.0), (61.0, 0.0, 2.0)]), [block], [])
}

test "a speck goes by its own greatest width, and by its length along the ink" {
  expect_left(
    stroke_of([(39.0, 0.0, 0.0), (40.0, 0.0, 0.5), (60.0, 0.0, 0.5), (63.0, 0.0, 3.0)]),
    [block],
    [(39, 40)],
  )
  there_and_back = stroke_of([(40.0, 0.0, 2.0), (38.5, 0.0, 2.0), (50.0, 0.0, 2.0)])
  expect hide([there_and_back], over_wire([block]))
    == [stroke_of([(40.0, 0.0, 2.0), (38.5, 0.0, 2.0), (40.0, 0.0, 2.0)])]
}

test "a hidden dot goes, but a stroke that loses nothing stays, however short" {
  count = each(1, 3)
  expect hide([stroke_through(List.filled(count, point(50.0, 0.0)))], over_wire([block])).is_empty()

  short = [
    stroke_through(List.filled(count, point(40.0, 0.0))),
    stroke_through([point(39.0, 0.0), point(40.0, 0.0)]),
  ]
  expect hide(short, over_wire([block])) == short
}

test "a stroke is first read as painting reads it" {
  var bent = copy wire
  bent.points.insert(1, StrokePoint {
    at: point(50.0, 50.0),
    width: F64.nan(),
    ideal: point(50.0, 50.0),
  })

  expect_left(bent, [block], [(0, 40), (60, 100)])

  expect hide([stroke_of([(0.0, 0.0, -1.0), (1.1e15, 0.0, 2.0), (1.0, 0.0, 2.0)])], [])
    == [stroke_of([(0.0, 0.0, 0.0), (1.0, 0.0, 2.0)])]
  expect hide([stroke_of([]), stroke_of([(0.0, 0.0, F64.infinity())])], []).is_empty()
}

test "the longest stroke is cut as finely as a short one, even by the largest cover" {
  longest = stroke_through([point(-1e15, 0.0), point(1e15, 0.0)])
  (end, edge) = (10.pow(15), 10.pow(12))
  expect_left(
    longest,
    [Cover { outline: corners(40.0, -3e-7, 60.0, 10.0) }],
    [(-end, 40), (60, end)],
  )
  expect_left(
    longest,
    [Cover { outline: corners(-1e12, -1e12, 1e12, 1e12), holes: [block.outline] }],
    [(-end, -edge), (40, 60), (edge, end)],
  )
}

// The cover is wide enough for whole cells of the index to be inside it.
test "of thousands of dots, just those that a cover hides are gone" {
  wide = Cover { ..frame, outline: corners(10.0, -40.0, 90.0, 40.0) }
  places = List.filled_by(101 * 101, number => point(F64(number % 101), F64(number / 101 - 50)))
  showing = places.filter(at => {
    away = (at - point(50.0, 0.0)).abs()
    away.x >= 40.0 or away.y >= 40.0 or (away.x <= 10.0 and away.y <= 5.0)
  })

  expect hide(places.map(at => stroke_through([at])), over_wire([wide]))
    == showing.map(at => stroke_through([at]))
}

// From so far away, rounding can make the near dot seem to be short of the wedge's tip.
test "a dot that's just inside a cover is hidden, even after one that's very far away" {
  heading = point(1.0, F64(each(0..40)) / 41.0).normalize_or_zero()
  wedge = Contour.polygon(
    [point(0.0, 0.0), point(9.0, 5.0), point(9.0, -5.0)].map(at => at.rotate(heading))
  )
  wall = Contour.line(point(-1e12, -1e12), point(-1e12, 1e12))
  dots = [heading * -4e11, heading * 1e-5].map(at => stroke_through([at]))
  expect hide(dots, over_wire([Cover { outline: wedge }, Cover { outline: wall }])) == dots[..1]
}
