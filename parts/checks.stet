// Finds the first thing that's wrong with a caller's input.
part of handmade

import ../geometry/path { are_within }

const limit_range = BadSetting { name: "max_points", low: 0.0, high: F64(Int.max_value()) }

fn first_problem(shapes: [Shape], style: Style) -> Problem? {
  claim (result is none) == can_sketch(shapes, style)
  claim result is not some(:too_big(_, _))

  if style.bad_setting() is some(setting) { return :bad_style(setting) }
  var ids = Set<Text>()
  for index, shape in shapes {
    invariant every id: Text {
      ids.has(id) == any done in 0..index { shapes[done].id == id }
    }

    if shape.problem() is some(problem) { return problem }
    if ids.has(shape.id) { return :duplicate_id(shape.id) }
    ids.add(shape.id)
  }

  none
}

fn Shape.problem(self) -> Problem? {
  claim (result is none) == @is_valid()
  claim result is not some(:too_big(_, _))

  if not contour.is_in_range(@outline) or not @holes.all(contour.is_in_range) {
    return :bad_coordinate(@id)
  }

  bad_head = style.check_setting("start_head", @start_head, 0.0)
    else style.check_setting("end_head", @end_head, 0.0)
  if bad_head is some(setting) { return :bad_head(@id, setting) }
  if @outline.is_closed and (@start_head > 0.0 or @end_head > 0.0) { return :not_open(@id) }

  fill = try @fill
  if fill.bad_setting() is some(setting) { return :bad_fill(@id, setting) }
  if not @outline.is_closed or @holes.any(hole => not hole.is_closed) { return :not_closed(@id) }

  none
}

fn first_stack_problem(layers: [Layer]) -> HidingProblem? {
  claim (result is none) == can_stack(layers)
  claim result is not some(:too_big(_, _))

  var ids = Set<Text>()
  for index, layer in layers {
    invariant every id: Text {
      ids.has(id) == any done in 0..index { layers[done].id == id }
    }

    if cover_problem(layer) is some(problem) { return problem }
    if ids.has(layer.id) { return :duplicate_id(layer.id) }
    ids.add(layer.id)
  }

  none
}

fn cover_problem(layer: Layer) -> HidingProblem? {
  claim (result is none) == is_valid_layer(layer)
  claim result is not some(:too_big(_, _))

  given = try layer.cover
  if not contour.is_in_range(given.outline) or not given.holes.all(contour.is_in_range) {
    return :bad_coordinate(layer.id)
  }

  :bad_margin(layer.id, try style.check_setting("margin", given.margin, 0.0))
}

// What claims mean by good input. The limits are written out, so that a slip in the checks above
// doesn't change the claims too.
spec fn can_sketch(shapes: [Shape], style: Style) -> Bool {
  style.is_valid() and have_distinct_ids(shapes) and every shape in shapes { shape.is_valid() }
}

spec fn have_distinct_ids(shapes: [Shape]) -> Bool {
  every i in 0..shapes.size {
    every j in 0..i { shapes[i].id != shapes[j].id }
  }
}

spec fn Shape.is_valid(self) -> Bool {
  if not @has_valid_heads() { return false }
  is_in_range = are_within(@outline.points, 1e12)
    and every hole in @holes { are_within(hole.points, 1e12) }
  fill = @fill else return is_in_range
  is_closed = @outline.is_closed and every hole in @holes { hole.is_closed }
  is_in_range and is_closed and 1e-6 <= fill.gap <= 1e12 and -1e12 <= fill.angle <= 1e12
}

spec fn Shape.has_valid_heads(self) -> Bool {
  longest = if @outline.is_closed { 0.0 } else { 1e12 }
  0.0 <= @start_head <= longest and 0.0 <= @end_head <= longest
}

spec fn can_stack(layers: [Layer]) -> Bool {
  every index, layer in layers {
    is_valid_layer(layer) and every earlier in 0..index { layers[earlier].id != layer.id }
  }
}

spec fn is_valid_layer(layer: Layer) -> Bool {
  given = layer.cover else return true
  0.0 <= given.margin <= 1e12
    and are_within(given.outline.points, 1e12)
    and every hole in given.holes { are_within(hole.points, 1e12) }
}
