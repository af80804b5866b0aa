// Tries the limit on the points that hiding returns. One stroke goes back and forth behind a fence,
// which would cut it into a billion pieces.
import handmade { Contour, Cover, hide, point }
import ./common/drawings { layers_of, wire }
import ./common/timing { timed }

fn main() {
  zigzag = wire(List.filled_by(100_000, n => point(F64(n % 2) * 100_000.0, F64(n))))
  posts = List.filled_by(10_000, n => Contour.rectangle(point(F64(n) * 10.0, -1.0), 5.0, 2e5))
  fence = layers_of(posts.map(outline => Cover { outline }))
  is_refused = timed("a billion pieces", 10s, () => {
    _ = hide([zigzag], fence, max_points: 1_000_000) catch problem {
      return problem == :too_big("wire", 1_000_000)
    }

    false
  })

  if not is_refused { panic("it wasn't refused for its size") }
}
