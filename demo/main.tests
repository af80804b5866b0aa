test "the picture has a path for each stroke, and a stroke for each shape" {
  strokes = shown_strokes()
  svg = picture(strokes).text()
  expect svg.count("<path ") == strokes.size and not svg.contains("NaN")
  expect diagram().all(shape => strokes.any(stroke => stroke.shape_id == shape.id))
}

test "each label is in the picture, with no ink behind it" {
  strokes = shown_strokes()
  for label in labels {
    expect picture(strokes).text().contains(">{label.words}</text>")
    offsets = strokes.flat_map(stroke => stroke.points.map(one => (one.at - label.center).abs()))
    expect offsets.all(offset => offset.x > 34.0 or offset.y > 8.0)
  }
}

test "each connector shows a head, whose barbs begin where its line ends" {
  for id in ["request", "job", "save", "review"] {
    own = shown_strokes().filter(stroke => stroke.shape_id == id)
    tip = own[0..own.size - if id == "request" { 4 } else { 2 }].last()?.points.last()
    expect own.last_items(2).all(barb => barb.points.first() == tip)
  }
}
