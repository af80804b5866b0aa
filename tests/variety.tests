// A hand never draws the same thing twice, and each setting has the effect that its name says.
import handmade { Contour, Fill, Shape, Stroke, Style, point, sketch }
import ./helpers { box }

// How far each point misses its aim, and how wide it is. Neither depends on where a stroke is or
// which way it points, so two strokes of one length have the same ones if they share their dice.
fn misses(stroke: Stroke) -> List<F64> { stroke.points.map(one => (one.at - one.ideal).length()) }

fn widths(stroke: Stroke) -> List<F64> { stroke.points.map(one => one.width) }

fn expect_all_different(lists: [List<F64>], least: F64 = 1e-6) {
  for number, list in lists {
    for earlier in lists[..number] {
      var difference = 0.0
      for index, value in list { difference += (value - earlier[index]).abs() }
      expect difference > least
    }
  }
}

// Each movement is tried alone, or another one's variety would hide its sameness.
fn each_movement() -> Style {
  each(Style { tremor: 0.0, overshoot: 0.0 }, Style { bow: 0.0, overshoot: 0.0 })
}

test "another id or another seed gives another look" {
  first = sketch([box("a", 0.0, 0.0, 90.0, 40.0)], 1)[0].points
  expect sketch([box("b", 0.0, 0.0, 90.0, 40.0)], 1)[0].points != first
  expect sketch([box("a", 0.0, 0.0, 90.0, 40.0)], 2)[0].points != first
}

fn equal_squares() -> Shape {
  Shape {
    ..box("a", 0.0, 0.0, 90.0, 90.0),
    holes: [10.0, 20.0].map(at => Contour.rectangle(point(at, at), 90.0, 90.0)),
  }
}

test "no two sides of a shape or its holes wobble or press alike" (seed: Int) {
  sides = sketch([equal_squares()], seed, each_movement())
  expect sides.size == 12
  expect_all_different(sides.map(misses))
  expect_all_different(sides.map(widths))
}

test "no two sides overshoot alike" (seed: Int) {
  expect_all_different(sketch([equal_squares()], seed, Style { bow: 0.0, tremor: 0.0 }).map(misses))
}

test "no barb wobbles or presses like another, or like its line" (seed: Int) {
  outline = Contour.line(point(0.0, 0.0), point(90.0, 0.0))
  arrow = Shape { id: "a", outline, start_head: 90.0, end_head: 90.0 }
  strokes = sketch([arrow], seed, each_movement())
  expect strokes.size == 5

  // Near the tip, a barb's misses come partly from the line's.
  expect_all_different(strokes.map(stroke => copy misses(stroke)[15..]))
  expect_all_different(strokes.map(widths))
}

test "no two lines of hatching press alike, in either layer" {
  // From this corner, both layers give their rows the same numbers.
  shape = Shape {
    ..box("a", 400.0, 0.0, -400.0, 400.0),
    holes: [
      Contour.rectangle(point(180.0, -10.0), 40.0, 420.0),
      Contour.rectangle(point(-10.0, 180.0), 420.0, 40.0),
    ],
    fill: Fill { pattern: :crossed, gap: 100.0, angle: 0.0 },
  }

  // A steady hand makes the lines nearly equal, so shared dice would give nearly equal widths.
  strokes = sketch([shape], each(0..20), Style { max_stray: 0.0, tremor_spacing: 7.0 })
  lines = strokes.filter(stroke => stroke.role is :hatching)
  expect lines.size == 16
  expect_all_different(lines.map(widths), 0.05)
}

test "a zigzag's way back doesn't press like its way out" {
  shape = Shape { ..box("a", 0.0, 0.0, 400.0, 16.0), fill: Fill { pattern: :zigzag, angle: 0.0 } }
  strokes = sketch([shape], each(0..20), Style { max_stray: 0.0 })
  all = widths(strokes[strokes.size - 1])
  expect all.size == 3 * 134 + 1
  expect_all_different(List.filled_by(3, line => copy all[134 * line..134 * (line + 1)]), 0.5)
}

test "the pen isn't lifted at even intervals" (seed: Int) {
  line = Shape { id: "a", outline: Contour.line(point(0.0, 0.0), point(1800.0, 0.0)) }
  lifts = sketch([line], seed).map(stroke => stroke.points[stroke.points.size - 1].ideal.x)
  expect not (lifts[2] - lifts[1]).is_near(lifts[1] - lifts[0], 1e-9)
}

// How far a long level line is above or below its aim, at each point.
fn heights(seed: Int, style: Style) -> List<F64> {
  line = Shape { id: "a", outline: Contour.line(point(0.0, 0.0), point(1800.0, 0.0)) }
  strokes = sketch([line], seed, Style { ..style, overshoot: 0.0, lift_spacing: 1e6 })
  strokes[0].points.map(one => one.at.y)
}

fn count_turns(values: [F64]) -> Int {
  var turns = 0
  for at in 2..values.size {
    if (values[at] - values[at - 1]) * (values[at - 1] - values[at - 2]) < 0.0 { turns += 1 }
  }

  turns
}

test "tremor shakes a line by up to its size, about once in each spacing" (seed: Int) {
  (tremor, spacing) = each((0.5, 9), (4.0, 18))
  shaken = heights(seed, Style { bow: 0.0, tremor, tremor_spacing: F64(spacing) })
  expect shaken.all(y => y.abs() <= tremor)
  expect shaken.any(y => y > tremor / 2.0) and shaken.any(y => y < -tremor / 2.0)
  expect 1800 / spacing / 3 < count_turns(shaken) <= 1800 / spacing
}

test "bow curves a line slowly, by up to its size" (seed: Int) {
  bow = each(2.5, 8.0)
  curved = heights(seed, Style { bow, tremor: 0.0 })
  expect curved.all(y => y.abs() <= bow) and curved.any(y => y.abs() > bow / 5.0)
  expect count_turns(curved) <= 60
}
