// Tries the limit on points at its real size.
import handmade { Contour, Fill, Pattern, Shape, point }

const card = Shape { id: "card", outline: Contour.rectangle(point(20.0, 20.0), 160.0, 90.0) }

fn shaded_card(pattern: Pattern, gap: F64) -> Shape {
  Shape { ..card, fill: Fill { pattern, gap } }
}

fn main() {
  _ = handmade.sketch([shaded_card(:crossed, 0.001)], seed: 7) catch _ { return }
  panic("a drawing of over 10,000,000 points wasn't refused")
}
