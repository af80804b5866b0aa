// Prints a small diagram as an SVG picture.
import handmade { Contour, Cover, Fill, Layer, Point, Shape, Stroke, point }
import markup

fn diagram() -> List<Shape> {
  var shapes: List<Shape> = [
    Shape {
      id: "browser",
      outline: Contour.rectangle(point(40.0, 40.0), 220.0, 150.0),
      holes: [
        Contour.rectangle(point(62.0, 80.0), 100.0, 88.0),
        Contour.circle(point(210.0, 110.0), 26.0),
      ],
      fill: Fill { pattern: :parallel, gap: 7.0 },
    },
    Shape {
      id: "router",
      outline: Contour.polygon([
        point(430.0, 40.0),
        point(515.0, 115.0),
        point(430.0, 190.0),
        point(345.0, 115.0),
      ]),
      fill: Fill { pattern: :zigzag, angle: -65.0 },
    },
    Shape {
      id: "worker",
      outline: gear(point(680.0, 115.0), 78.0),
      holes: [Contour.circle(point(680.0, 115.0), 26.0)],
      fill: Fill { pattern: :crossed },
    },
    Shape {
      id: "store",
      outline: Contour.rounded_rectangle(point(330.0, 270.0), 280.0, 140.0, 26.0),
      holes: [Contour.ellipse(point(470.0, 340.0), 75.0, 34.0)],
      fill: Fill { pattern: :zigzag, gap: 10.0 },
    },
    Shape { id: "baseline", outline: Contour.line(point(40.0, 445.0), point(760.0, 445.0)) },
  ]

  shapes.push(Shape {
    ..arrow("request", Contour.line(point(275.0, 115.0), point(330.0, 115.0))),
    start_head: head_length,
  })

  shapes.push(arrow("job", Contour.line(point(530.0, 115.0), point(588.0, 115.0))))
  shapes.push(
    arrow(
      "save",
      Contour.curve(
        point(690.0, 210.0),
        point(710.0, 290.0),
        point(690.0, 335.0),
        point(626.0, 340.0),
      ),
    )
  )

  // The wobble shrinks along with these.
  var x = 40.0
  for size in [80.0, 44.0, 24.0, 12.0, 6.0] {
    shapes.push(Shape {
      id: "box {size}",
      outline: Contour.rectangle(point(x, 310.0 - size), size, size),
    })

    center = point(x + size / 2.0, 410.0 - size / 2.0)
    shapes.push(Shape { id: "ring {size}", outline: Contour.circle(center, size / 2.0) })
    x += size + 18.0
  }

  shapes + lane()
}

// These overlap, and go from back to front.
fn lane() -> List<Shape> {
  var shapes: List<Shape> = [
    Shape {
      id: "lane",
      outline: Contour.rectangle(point(40.0, 480.0), 720.0, 180.0),
      fill: Fill { pattern: :parallel, gap: 10.0 },
    },
    Shape {
      id: "done",
      outline: Contour.circle(point(650.0, 570.0), 60.0),
      fill: Fill { pattern: :zigzag },
    },
  ]

  for card in 0..3 {
    corner = point(75.0, 505.0) + point(18.0, 16.0) * F64(card)
    shapes.push(Shape { id: "card {card}", outline: Contour.rectangle(corner, 150.0, 90.0) })
  }

  shapes + [arrow("review", Contour.line(point(275.0, 570.0), point(578.0, 570.0)))]
}

data Label { words: Text, center: Point }

const labels: List<Label> = [
  Label { words: "approve", center: point(425.0, 570.0) },
  Label { words: "shipped", center: point(650.0, 570.0) },
]

// A layer with no strokes, which only clears room.
fn Label.layer(self) -> Layer {
  outline = Contour.rectangle(@center - point(34.0, 8.0), 68.0, 16.0)
  Layer { id: "label {@words}", cover: Cover { outline, margin: 6.0 } }
}

fn shown_strokes() -> List<Stroke> {
  shapes = diagram()
  stack = handmade.stack_of(shapes) + labels.map(label => label.layer())
  handmade.hide(handmade.sketch(shapes, seed: 7), stack)
}

fn gear(center: Point, radius: F64) -> Contour {
  Contour.polygon(List.filled_by(36, corner => {
    angle = (F64(corner) * 10.0).to_radians()
    center + point(angle.cos(), angle.sin()) * radius * if corner % 4 < 2 { 1.0 } else { 0.78 }
  }))
}

const head_length = 16.0

fn arrow(id: Str, outline: Contour) -> Shape { Shape { id, outline, end_head: head_length } }

table shading_color(shape_id: Str) -> Str {
  "browser" => "#3d74b8"
  "router"  => "#d9822b"
  "worker"  => "#3f8f5f"
  "lane"    => "#8a94a6"
  else      => "#b8475a"
}

fn picture(strokes: [Stroke]) -> Html {
  var paths = List<Html>()
  for stroke in strokes {
    color = if stroke.role is :hatching { shading_color(stroke.shape_id) } else { "#2b2b33" }
    paths.push("<path fill='{color}' d='{handmade.svg_path(stroke)}'/>\n")
  }

  var texts = List<Html>()
  for label in labels {
    texts.push("<text x='{label.center.x}' y='{label.center.y + 5.0}'>{label.words}</text>")
  }

  """
    <svg xmlns="http://www.w3.org/2000/svg" viewBox="0 0 800 700">
    <rect width="800" height="700" fill="#fdfbf5"/>
    {paths}<g font-family="sans-serif" font-size="16" text-anchor="middle">{texts}</g>
    </svg>
    """
}

fn main() { Console.print(picture(shown_strokes()).text()) }
