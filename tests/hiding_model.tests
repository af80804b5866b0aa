// Compares hiding with a slow model. It splits the ink wherever a cover could begin or end, and
// asks the rules about the middle of each part.
import handmade {
  Contour, Cover, Fill, Layer, Pattern, Point, Role, Shape, Stroke, StrokePoint, hide, point,
  sketch,
}
import ./helpers { Cell, Drag, Level, box, distance_to, edges, expect_carried, slack, winding }

// Everything is on a coarse grid, so that ink often touches an edge or runs along one.
type Corners = List<(Cell, Cell)> where it.size <= 8
data Ring { corners: Corners, openness: Level }
type Holes = List<Ring> where it.size <= 3
data Card { outline: Ring, holes: Holes, margin: Level, kind: Level }
type Cards = List<Card> where it.size <= 8
data Scribble { layer: Level, role: Role, corners: Corners, width: Level }
type Scribbles = List<Scribble> where it.size <= 8

// Slanting the grid makes rounding, even where lines would be level.
data Grid { origin: Point, unit: Point }

fn Grid.places(self, corners: Corners) -> List<Point> {
  corners.map(((x, y)) => @origin + (point(F64(x), F64(y)) * 10.0).rotate(@unit))
}

fn Grid.contour(self, ring: Ring) -> Contour {
  Contour { points: @places(ring.corners), is_closed: ring.openness != 2 }
}

fn Grid.stack(self, cards: Cards) -> List<Layer> {
  List.filled_by(cards.size, number => {
    card = cards[number]
    cover = Cover {
      outline: @contour(card.outline),
      holes: card.holes.map(hole => @contour(hole)),
      margin: [0.0, 2.0, 10.0, 0.0][card.margin],
      hatching_only: card.kind == 1,
    }

    Layer { id: "{number + 1}", cover: if card.kind == 2 { none } else { cover } }
  })
}

fn Grid.strokes(self, scribbles: Scribbles) -> List<Stroke> {
  scribbles.map(scribble => {
    places = @places(scribble.corners)
    points = List.filled_by(places.size, index => StrokePoint {
      at: places[index],
      width: [0.0, 2.0, 10.0, F64(index % 3) * 5.0][scribble.width],
      ideal: places[index] + point(F64(index), 1.0),
    })

    Stroke { shape_id: "{scribble.layer}", role: scribble.role, points }
  })
}

fn all_edges(cover: Cover) -> List<(Point, Point)> {
  edges(cover.outline) + cover.holes.flat_map(edges)
}

fn hides(cover: Cover, at: Point) -> Bool {
  if distance_to(at, all_edges(cover)) < cover.margin - slack { return true }
  side_of(cover.outline, at) is :inside and cover.holes.all(hole => side_of(hole, at) is :outside)
}

type Side = inside | on_edge | outside

fn side_of(contour: Contour, at: Point) -> Side {
  if not contour.is_closed { return :outside }
  if distance_to(at, edges(contour)) <= slack { return :on_edge }
  if winding(at, edges(contour)) % 2 == 0 { :outside } else { :inside }
}

// How far along it a step meets any edge's whole line, or a line or a circle a margin away.
fn breaks(from: Point, to: Point, covers: [Cover]) -> List<F64> {
  heading = (to - from).normalize() else return []
  var found = List<F64>()
  for cover in covers {
    for (corner, next) in all_edges(cover) {
      along = heading.dot(corner - from)
      squared = cover.margin.powi(2) - heading.cross(corner - from).powi(2)
      found.push(along)
      if squared > slack {
        found.extend([along - squared.sqrt(), along + squared.sqrt()])
      }

      side = (next - corner).normalize() else continue
      if side.cross(heading).abs() < slack { continue }
      for away in [-cover.margin, 0.0, cover.margin] {
        found.push((away - side.cross(from - corner)) / side.cross(heading))
      }
    }
  }

  found.map(along => along / (to - from).length())
}

fn between(from: StrokePoint, to: StrokePoint, share: F64) -> StrokePoint {
  StrokePoint {
    at: from.at * (1.0 - share) + to.at * share,
    width: from.width * (1.0 - share) + to.width * share,
    ideal: from.ideal * (1.0 - share) + to.ideal * share,
  }
}

fn model(stroke: Stroke, stack: [Layer]) -> List<Stroke> {
  own = stack.find_where(layer => layer.id == stroke.shape_id) else -1
  covers = stack[own + 1..]
    .filter_map(layer => layer.cover)
    .filter(cover => stroke.role is :hatching or not cover.hatching_only)

  var runs = List<List<StrokePoint>>(), is_down = false, has_lost = false
  for index, to in stroke.points {
    from = stroke.points[max(index - 1, 0)]
    var done = 0.0
    for share in breaks(from.at, to.at, covers).filter(one => one < 1.0 - slack).sorted() + [1.0] {
      if share < done + slack { continue }
      middle = from.at.mix(to.at, (done + share) / 2.0)
      if covers.any(cover => hides(cover, middle)) {
        (is_down, has_lost) = (false, true)
      } else {
        if not is_down { runs.push([between(from, to, done)]) }
        edit run = runs[runs.size - 1]
        if index == 0 or (is_down and done > 0.0) { _ = run.pop() }
        run.push(between(from, to, share))
        is_down = true
      }

      done = share
    }
  }

  runs
    .filter(run => not has_lost or is_longer_than_wide(run))
    .map(points => Stroke { ..stroke, points })
}

fn is_longer_than_wide(run: [StrokePoint]) -> Bool {
  var length = 0.0
  for index in 1..run.size { length += (run[index].at - run[index - 1].at).length() }
  run.all(one => length > one.width + slack)
}

test "hiding agrees with the model, wherever the drawing is, and its limit is exact" (
  scribbles: Scribbles,
  cards: Cards,
  is_slanted: Bool,
  drag: Drag,
) {
  grid = Grid {
    origin: point(0.0, 0.0),
    unit: if is_slanted { point(0.6, 0.8) } else { point(1.0, 0.0) },
  }

  expected = grid.strokes(scribbles).flat_map(stroke => model(stroke, grid.stack(cards)))
  count = expected.sum(piece => piece.points.size)
  for origin in drag.shifts() + [grid.origin] {
    dragged = Grid { ..grid, origin }
    (strokes, stack) = (dragged.strokes(scribbles), dragged.stack(cards))
    shown = hide(strokes, stack, max_points: count)
    expect_carried(expected, shown, origin)
    expect shown.map(piece => piece.shape_id) == expected.map(piece => piece.shape_id)
    if count > 0 {
      expect hide(strokes, stack, max_points: count - 1) fails :too_big(_, _)
    }
  }
}

// This has enough steps for the indexes to split their cells.
test "hiding a sketch agrees with the model" (cards: Cards, pattern: Pattern) {
  strokes = sketch([Shape { ..box("1", 0.0, 0.0, 80.0, 80.0), fill: Fill { pattern } }], seed: 7)
  stack = Grid { origin: point(0.0, 0.0), unit: point(1.0, 0.0) }.stack(cards)
  expected = strokes.flat_map(stroke => model(stroke, stack))
  expect_carried(expected, hide(strokes, stack), point(0.0, 0.0))
}
