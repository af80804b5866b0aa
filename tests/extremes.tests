import handmade { Contour, Fill, Pattern, Shape, Style, point, silhouette, sketch }
import ./helpers { Figure, Hand, Level }

test "every number is finite and in its limit, at any size and place" (
  figure: Figure,
  pattern: Pattern,
  hand: Hand,
  size: Level,
  is_far: Bool,
  seed: Int,
) {
  scale = [1.0, 1e-160, 1e-6, 1e9][size]
  shift = point(1.0, -1.0) * if is_far { 8e11 } else { 0.0 }
  unit = max(scale, 1e-6)
  shape = Shape {
    id: "a",
    outline: Contour.polygon(figure.contour().points.map(at => at * scale + shift)),
    fill: Fill { pattern, gap: 8.0 * unit },
  }

  style = Style { ..hand.style(), tremor_spacing: 9.0 * unit, lift_spacing: 50.0 * unit }
  for stroke in sketch([shape], seed, style) {
    expect not stroke.points.is_empty()
    expect stroke.points.all(one => (one.at - one.ideal).length() <= style.max_stray)
    expect stroke.points.all(one => 0.0 < one.width < 2.0 * style.width)
    expect silhouette(stroke).all(at => at.is_finite())
  }
}
