// Hides ink that's scattered through mazes of thin walls, and never comes near one. However the
// walls are laid out, turned or made into covers, and whatever order the ink is in, that's quick.
import handmade { Contour, Cover, Point, Stroke, point }
import math { tau }
import random
import ./common/drawings { wire }
import ./common/timing { expect_left }

// There are this many walls, or turns of one, and they're about this far apart.
const count = 4000
const gap = 200.0
const size = F64(count) * gap

type Maze = stripes | lattice | fan | nest | spiral | comb

// How the walls become covers.
type Build = lines | bars | holes

fn on_circle(turns: F64) -> Point { point((turns * tau).cos(), (turns * tau).sin()) }

// A place on a line that winds out from the origin by a gap in each turn of five sides, or on a
// ring if it doesn't grow. `side` may be partway along one.
fn around(radius: F64, growth: F64, side: F64) -> Point {
  first = side.floor()
  corners = [first, first + 1.0].map(at => on_circle(at / 5.0) * (radius + growth * at / 5.0))
  corners[0].mix(corners[1], side - first)
}

fn Maze.walls(self) -> List<List<Point>> {
  upright: List<List<Point>> =
    List.filled_by(count, n => [0.0, size].map(y => point(F64(n) * gap, y)))
  match self {
    :stripes => upright
    :lattice => List.filled_by(count, n => upright[n].map(at => if n % 2 == 0 {
      at
    } else {
      point(at.y, at.x)
    }))
    :fan => List.filled_by(count, n => [point(0.0, 0.0), on_circle(F64(n) / F64(count)) * size])
    :nest =>
      List.filled_by(count, n => List.filled_by(6, side => around(F64(n) * gap, 0.0, F64(side))))
    :spiral => [List.filled_by(5 * count, side => around(0.0, gap, F64(side)))]
    :comb => [List.filled_by(2 * count, n => upright[n / 2][(n + 1) / 2 % 2])]
  }
}

// A place that's well clear of every wall.
fn Maze.any_place(self, edit rng: random.Rng) -> Point {
  (lane, row) = (F64(rng.below(count - 1)) + 0.5, F64(rng.below(count - 1)) + 0.5)
  match self {
    :stripes | :lattice | :comb => point(lane, row) * gap
    :fan => on_circle(lane / F64(count)) * (size + row * gap) / 2.0
    :nest => around(lane * gap, 0.0, 5.0 * rng.float())
    :spiral => around(gap / 2.0, gap, 5.0 * (lane + rng.float()))
  }
}

fn Build.covers(self, walls: [List<Point>]) -> List<Cover> {
  bars = walls.map(wall => Contour.polygon(wall + wall.reversed().map(at => at + point(0.6, 0.8))))
  sheet = Contour.circle(point(0.0, 0.0), 2.0 * size)
  match self {
    :lines => walls.map(wall => Cover { outline: Contour.polyline(wall), margin: 2.0 })
    :bars => bars.map(outline => Cover { outline })
    :holes => [Cover { outline: sheet, holes: bars }]
  }
}

fn dash(start: Point) -> Stroke {
  wire(List.filled_by(5, n => start + point(F64(n), F64(n % 2))))
}

fn main() {
  var rng = random.new(7)
  for maze in Maze.all {
    for build in Build.all {
      turn = on_circle(rng.float())
      covers = build.covers(maze.walls().map(wall => wall.map(at => at.rotate(turn))))
      places = List.filled_by(100_000, _ => maze.any_place(edit rng).rotate(turn))
      for (order, starts) in [("scattered", places), ("sorted", places.sorted_by(at => at.x))] {
        (title, strokes) = ("{maze} of {build}, {order}", starts.map(dash))
        expected = if build is :holes { strokes[..0] } else { strokes[..] }
        expect_left(title, strokes, covers, expected)
      }
    }
  }
}
