import ../geometry/contour { point }

fn level_line(length: F64) -> Side { Side([point(0.0, 0.0), point(length, 0.0)]) }

fn alone(side: Side) -> Feature {
  Feature { side, length_before: side.length(), length_after: side.length() }
}

fn height(points: [StrokePoint]) -> F64 { points.map(one => one.at.y.abs()).max() else 0.0 }

test "a long line visibly wobbles, by no more than its bow and tremor" (seed: Int) {
  expect 0.1 < height(draw_unbroken(alone(level_line(300.0)), Style {}, Dice(seed))) <= 3.0
}

test "a short line still wobbles, but by less" (seed: Int) {
  length = each(0.001, 1.0, 10.0)
  expect 0.0
    < height(draw_unbroken(alone(level_line(length)), Style {}, Dice(seed)))
    <= length / 10.0
}

test "a steady hand draws the ideal line" {
  style = each(
    Style { bow: 0.0, tremor: 0.0 },
    Style { max_stray: 0.0 },
    Style { max_stray_fraction: 0.0 },
  )
  expect draw_unbroken(alone(level_line(90.0)), style, Dice(1)).all(one => one.at == one.ideal)
}

test "the hand steadies near a small neighbor" (seed: Int) {
  side = level_line(300.0)
  points =
    draw_unbroken(Feature { side, length_before: 2.0, length_after: 0.0 }, Style {}, Dice(seed))
  expect points[0].at.length() <= 0.2
  expect points.last()?.at == point(300.0, 0.0)
}

test "a stroke is thinnest at its ends, and its pressure stays in range" (seed: Int) {
  style = Style { width: 2.0, pressure_variation: 0.5 }
  widths = draw_unbroken(alone(level_line(300.0)), style, Dice(seed)).map(one => one.width)
  expect widths.first() == 1.0 and widths.last() == 1.0
  expect widths.all(width => 1.0 <= width <= 3.0)
  expect widths[30] > 1.3 and widths[30] != widths[60]
}

test "a side with no length is a dot" {
  at = point(3.0, 4.0)
  expect draw_unbroken(alone(Side([at])), Style {}, Dice(1))
    == [StrokePoint { at, width: 1.8, ideal: at }]
}

test "a stroke runs past both ends, by no more than the overshoot" (seed: Int) {
  points = draw_with_lifts(alone(level_line(100.0)), Style {}, Dice(seed))[0]
  expect -5.0 <= points[0].at.x < 0.0
  expect 100.0 < points[points.size - 1].at.x <= 105.0
}

test "an overshoot doesn't bury a small neighbor" (seed: Int) {
  side = level_line(100.0)
  points = draw_with_lifts(
    Feature { side, length_before: 2.0, length_after: 3.0 },
    Style {},
    Dice(seed),
  )[0]
  expect points.all(one => -0.2 <= one.at.x <= 100.3)
}

test "a long line takes several strokes, which overlap a little" (seed: Int) {
  strokes = draw_with_lifts(alone(level_line(1000.0)), Style { lift_spacing: 100.0 }, Dice(seed))
  expect strokes.size == 10
  for index in 1..strokes.size {
    lifted = strokes[index - 1].last() else panic("a stroke has no points")
    expect 0.9 < lifted.at.x - strokes[index][0].at.x < 5.1
  }
}

test "making a line longer leaves its earlier lifts and its first overshoot in place" (seed: Int) {
  short = draw_with_lifts(alone(level_line(1024.0)), Style {}, Dice(seed))
  long = draw_with_lifts(alone(level_line(2048.0)), Style {}, Dice(seed))
  expect short.size == 4 and short[..3] == long[..3]
}

// Ink that was aimed at the origin, and missed it by 5.
const astray = StrokePoint { at: point(-4.0, 3.0), width: 1.0, ideal: point(0.0, 0.0) }

test "a stroke from other ink begins on it, and runs past only its far end" (seed: Int) {
  points = draw_from(astray, alone(level_line(1000.0)), Style {}, Dice(seed))
  expect points[0] == astray and points[1].ideal.x > 0.0
  expect 1000.0 < points[points.size - 1].at.x <= 1005.0
}

test "a stroke from other ink eases onto its own course, with no kink" (seed: Int) {
  (line, style) = (level_line(300.0), Style { overshoot: 0.0, bow: 5.0 })
  points = draw_from(astray, alone(line), style, Dice(seed))

  // Going straight onto its own course would be a jump of at least 4.
  misses = points.map(one => one.at - one.ideal)
  for index in 1..misses.size { expect distance(misses[index - 1], misses[index]) < 2.0 }

  own = draw_unbroken(alone(line), style, Dice(seed))
  for index in 10..own.size { expect distance(points[index].at, own[index].at) < 1e-9 }
}

test "a stroke from other ink has the points that were counted" {
  line = level_line(each(0.0, 1e-200, 0.001, 18.0, 1000.0))
  style = Style { overshoot: each(0.0, 5.0) }
  expect draw_from(astray, alone(line), style, Dice(1)).size == count_from(line, style)
}
