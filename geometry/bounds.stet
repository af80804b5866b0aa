// Upright boxes.
import ./contour { Point, point }

// The box from one corner to the other.
pub data Bounds { low: Point, high: Point }

// This holds nothing, so it's what to start adding to.
pub const nowhere = Bounds {
  low: Point { x: F64.infinity(), y: F64.infinity() },
  high: Point { x: -F64.infinity(), y: -F64.infinity() },
}

pub fn Bounds.at(place: Point) -> Bounds { Bounds { low: place, high: place } }

pub fn Bounds.of(a: Point, b: Point) -> Bounds { Bounds { low: a.min(b), high: a.max(b) } }

pub fn Bounds.add(edit self, other: Bounds) {
  @low = @low.min(other.low)
  @high = @high.max(other.high)
}

pub fn Bounds.grown(self, distance: F64) -> Bounds {
  Bounds { low: @low - point(distance, distance), high: @high + point(distance, distance) }
}

// The part that's in both.
pub fn Bounds.clipped_to(self, other: Bounds) -> Bounds {
  Bounds { low: @low.max(other.low), high: @high.min(other.high) }
}

pub fn Bounds.corners(self) -> List<Point> {
  [@low, point(@high.x, @low.y), @high, point(@low.x, @high.y)]
}

// The farthest from 0 that a coordinate inside can be.
pub fn Bounds.magnitude(self) -> F64 { max(@low.max_abs_component(), @high.max_abs_component()) }

// Whether a line is all past one of the sides.
pub fn Bounds.excludes(self, from: Point, to: Point) -> Bool {
  (from.x < @low.x and to.x < @low.x)
    or (from.x > @high.x and to.x > @high.x)
    or (from.y < @low.y and to.y < @low.y)
    or (from.y > @high.y and to.y > @high.y)
}
