import handmade { Contour, Fill, Pattern, Shape, silhouette, sketch }
import ./helpers { Figure, Hand, Scene }

test "every number is finite and in its limit, at any size and place" (
  figure: Figure,
  pattern: Pattern,
  hand: Hand,
  scene: Scene,
  seed: Int,
) {
  shape = Shape {
    id: "a",
    outline: Contour.polygon(scene.points(figure)),
    fill: Fill { pattern, gap: 8.0 * scene.unit() },
  }

  style = scene.style(hand)
  for stroke in sketch([shape], seed, style) {
    expect not stroke.points.is_empty()
    expect stroke.points.all(one => (one.at - one.ideal).length() <= style.max_stray)
    expect stroke.points.all(one => 0.0 < one.width < 2.0 * style.width)
    expect silhouette(stroke).all(at => at.is_finite())
  }
}
