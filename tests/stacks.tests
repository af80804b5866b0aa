// Hides real sketches behind their own shapes.
import handmade {
  Contour, Cover, Fill, Layer, Pattern, Point, Shape, Stroke, hide, pen_distance, point, sketch,
  stack_of,
}
import ./covers { corners }
import ./helpers { Figure, Hand, box, expect_carried, moved }

test "each shape covers with its own outline and holes" {
  card = Shape { ..box("card", 0.0, 0.0, 9.0, 9.0), holes: [corners(1.0, 1.0, 2.0, 2.0)] }
  cover = Cover { outline: card.outline, holes: card.holes }
  expect stack_of([card, Shape { ..card, id: "b" }])
    == [Layer { id: "card", cover }, Layer { id: "b", cover }]
  expect stack_of([card], margin: 2.0)
    == [Layer { id: "card", cover: Cover { ..cover, margin: 2.0 } }]
}

// The lane's strokes, and the stack that hides them.
fn lane(shift: Point) -> (List<Stroke>, List<Layer>) {
  shapes = [
    Shape {
      ..box("lane", 20.0, 150.0, 360.0, 170.0),
      fill: Fill { pattern: :parallel, gap: 10.0 },
    },
    box("task", 50.0, 180.0, 110.0, 60.0),
    Shape {
      id: "done",
      outline: Contour.circle(point(290.0, 240.0), 45.0),
      fill: Fill { pattern: :zigzag },
    },
  ].map(shape => moved(shape, shift))

  outline = moved(box("label", 265.0, 232.0, 50.0, 16.0), shift).outline
  label = Layer { id: "label", cover: Cover { outline, margin: 3.0, hatching_only: true } }
  (sketch(shapes, seed: 7), stack_of(shapes) + [label])
}

fn summary(strokes: [Stroke]) -> Text {
  counts =
    ["lane", "done"].map(id => strokes.count(one => one.shape_id == id and one.role is :hatching))
  "{counts} {pen_distance(strokes).to_fixed(2)}"
}

test "a lane's hatching stops at its nodes, and a label clears room in one" {
  (before, stack) = lane(point(0.0, 0.0))
  after = hide(before, stack)
  outlines = before.filter(one => one.role is :outline)
  expect outlines.size == 10 and after.filter(one => one.role is :outline) == outlines
  expect summary(before) == "[37, 1] 9043.86"
  expect summary(after) == "[58, 14] 7438.03"

  shift = point(123456.7, -98765.4)
  (dragged, dragged_stack) = lane(shift)
  expect_carried(after, hide(dragged, dragged_stack), shift)
}

test "hiding the lane a second time changes nothing" {
  (strokes, stack) = lane(point(0.0, 0.0))
  shown = hide(strokes, stack)
  expect shown.size == 82 and hide(shown, stack) == shown
}

test "an empty stack leaves a sketch identical" (
  figure: Figure,
  pattern: Pattern,
  hand: Hand,
  seed: Int,
) {
  strokes = sketch(
    [Shape { id: "a", outline: figure.contour(), fill: Fill { pattern } }],
    seed,
    hand.style(),
  )
  expect hide(strokes, [], max_points: strokes.sum(one => one.points.size)) == strokes
}
