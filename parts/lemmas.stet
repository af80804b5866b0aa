// Why the claims in handmade.stet follow from those about one shape.
part of handmade

proof fn each_shape_keeps_its_promises(
  shapes: [Shape],
  strokes: [Stroke],
  seed: Int,
  style: Style,
) {
  require can_sketch(shapes, style), are_drawn_as(shapes, strokes, seed, style)

  claim every drawn in strokes { stay_within(drawn.points, style.max_stray) }
  claim every drawn in strokes {
    any shape in shapes { shape.allows(drawn, seed, style) }
  }

  claim every shape in shapes {
    identical(strokes_of(strokes, shape.id), shape.strokes(seed, style))
  }

  claim every shape in shapes {
    shape.is_covered_by(outlines_in(shape.strokes(seed, style)), style)
  }

  claim every shape in shapes {
    shape.has_tips(outlines_in(shape.strokes(seed, style)), seed, style)
  }

  prove every shape in shapes { shape.is_sound(style) } by { valid_shapes_are_sound(shape, style) }

  ids_pick_out_strokes(shapes, seed, style)
}

proof fn ids_pick_out_strokes(shapes: [Shape], seed: Int, style: Style) {
  spec all = all_strokes(shapes, seed, style)

  require have_distinct_ids(shapes)
  require every shape in shapes { shape.finishes(seed, style) }

  claim every shape in shapes {
    identical(strokes_of(all, shape.id), shape.strokes(seed, style))
  }

  claim every id: Text {
    (any shape in shapes { shape.id == id }) or strokes_of(all, id).size == 0
  }

  if shapes.last() is some(last) {
    earlier = shapes[..shapes.size - 1]
    own = last.strokes(seed, style)
    ids_pick_out_strokes(earlier, seed, style)
    prove identical(all, all_strokes(earlier, seed, style) + own)
    prove identical(strokes_of(own, last.id), own)
    prove every id: Text { id == last.id or strokes_of(own, id).size == 0 }
  }
}

proof fn valid_shapes_are_sound(shape: Shape, style: Style) {
  require shape.is_valid(), style.is_valid()

  claim shape.is_sound(style)
}

proof fn allowed_outlines_aim_at_contours(
  shapes: [Shape],
  strokes: [Stroke],
  seed: Int,
  style: Style,
) {
  require every shape in shapes { shape.is_valid() }

  claim every drawn in strokes {
    every shape in shapes {
      if drawn.role is :outline and shape.allows(drawn, seed, style) {
        shape.is_target_of(drawn.points, style)
      }
    }
  } by {
    edges_aim_at_contours(shape, drawn.points, style)
  }
}

proof fn edges_aim_at_contours(shape: Shape, points: [StrokePoint], style: Style) {
  require shape.is_valid(), shape.is_edged_by(points, style)

  claim shape.is_target_of(points, style)
}
