// Tries the limit on a sketch's points at its real size.
import handmade { Contour, Fill, Pattern, Shape, Stroke, Style, default_max_points, point, sketch }
import ./common/drawings { boxes_in_a_row }
import ./common/timing { timed }

const card = Shape { id: "card", outline: Contour.rectangle(point(20.0, 20.0), 160.0, 90.0) }

fn shaded_card(pattern: Pattern, gap: F64) -> Shape {
  Shape { ..card, fill: Fill { pattern, gap } }
}

fn must_refuse(title: Str, shapes: [Shape], style: Style = Style {}) {
  for (limit, patience) in [(1000, 1s), (default_max_points, 10s)] {
    answer = timed("{title}, within {limit}", patience, () => {
      fingerprint(sketch(shapes, 7, style, limit)) catch problem { "{problem}" }
    })

    if answer != "shape 'card' takes the drawing past its limit of {limit} points" {
      panic("it wasn't refused for its size: {answer}")
    }
  }
}

// The fingerprints were taken before there was a limit.
fn must_look_as_saved(title: Str, strokes: [Stroke], saved: Str) {
  found = fingerprint(strokes)
  Console.print("{title}: {found}")
  if found != saved { panic("the drawing has changed") }
}

// The count of points, and a checksum of every place and width to six decimal places.
fn fingerprint(strokes: [Stroke]) -> Text {
  var sum = 0
  for stroke in strokes {
    for one in stroke.points {
      for number in [one.at.x, one.at.y, one.width] {
        sum = sum *% 31 +% ((number * 1e6).round().to_int() else panic("a number isn't finite"))
      }
    }
  }

  "{strokes.sum(stroke => stroke.points.size)} points, {sum}"
}

fn main() {
  for gap in [0.001, 0.0001, 0.000001] {
    must_refuse("crossed at {gap}", [shaded_card(:crossed, gap)])
  }

  must_refuse("fine tremors", [card], Style { tremor_spacing: 0.000001 })
  must_refuse("many lifts", [card], Style { lift_spacing: 0.000001 })
  must_refuse("a long line", [
    Shape { ..card, outline: Contour.line(point(0.0, 0.0), point(1e12, 0.0)) },
  ])
  must_refuse(
    "more points than an Int holds",
    [Shape { ..card, outline: Contour.rectangle(point(0.0, 0.0), 1e12, 1e12) }],
    Style { tremor_spacing: 0.000001, lift_spacing: 1e12 },
  )

  link = Shape { ..card, outline: Contour.line(point(0.0, 0.0), point(100.0, 0.0)) }
  must_refuse("the longest heads", [Shape { ..link, start_head: 1e12, end_head: 1e12 }])

  // The line has 37 points, and each barb has 2,499,990.
  near_limit = sketch([Shape { ..link, start_head: 7_499_964.0, end_head: 7_499_964.0 }], seed: 7)
  if near_limit.size != 5 or near_limit.sum(stroke => stroke.points.size) != 9_999_997 {
    panic("the longest heads that fit weren't drawn whole")
  }

  cover = Contour.rectangle(point(0.0, 0.0), 200.0, 130.0)
  must_refuse("rows with no ink", [Shape { ..shaded_card(:parallel, 0.000001), holes: [cover] }])

  // This has nearly as many rows as can be planned.
  must_refuse("the most rows", [shaded_card(:zigzag, 0.0000354)])

  must_look_as_saved(
    "just within a higher limit",
    sketch([shaded_card(:crossed, 0.001)], seed: 7, max_points: 10_228_483),
    "10228483 points, 6296016275791212951",
  )

  must_look_as_saved(
    "10,000 boxes",
    sketch(boxes_in_a_row(), seed: 7),
    "3841887 points, -8830753608686802468",
  )
}
