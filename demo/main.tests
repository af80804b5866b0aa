test "the picture has a path for each stroke, and a stroke for each shape" {
  strokes = handmade.sketch(diagram(), seed: 7)
  svg = picture(strokes).text()
  expect svg.count("<path ") == strokes.size and not svg.contains("NaN")
  expect diagram().all(shape => strokes.any(stroke => stroke.shape_id == shape.id))
}
