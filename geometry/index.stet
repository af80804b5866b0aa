// Finds which of many numbered items may be near a line. The plane is split into cells, and each
// lists the items that really reach it. A tree of bounding boxes wouldn't do, since the box around
// a slanting line or a frame takes in places that are far from it.
//
// A cell is only split once searches have spent longer in it than splitting takes. So the index is
// fine just where it's used, and never costs much more than trying every item would.
import ./contour { Point, point }
import ./segment { Segment, allowance }

// A cell is split once it has had this many tries for each item, counting its own weight.
const tries_before_split = 8

// A cell takes about as much time and memory to make as this many of its items.
const cell_weight = 12

// This much room lets an index part items that are spread out evenly, several times over.
pub const room_per_item = 32

// The upright box from one corner to the other.
pub data Bounds { low: Point, high: Point }

pub const nowhere = Bounds {
  low: Point { x: F64.infinity(), y: F64.infinity() },
  high: Point { x: -F64.infinity(), y: -F64.infinity() },
}

pub fn Bounds.of(a: Point, b: Point) -> Bounds { Bounds { low: a.min(b), high: a.max(b) } }

pub fn Bounds.add(edit self, other: Bounds) {
  @low = @low.min(other.low)
  @high = @high.max(other.high)
}

pub fn Bounds.grown(self, distance: F64) -> Bounds {
  Bounds { low: @low - point(distance, distance), high: @high + point(distance, distance) }
}

pub fn Bounds.meets(self, other: Bounds) -> Bool {
  @low.x <= other.high.x
    and other.low.x <= @high.x
    and @low.y <= other.high.y
    and other.low.y <= @high.y
}

// The circle holds the bounds, with room for rounding. A cell that's been split has no items, and
// `halves` is the position of the first of its two parts.
data Cell {
  bounds: Bounds,
  center: Point,
  radius: F64,
  items: List<Size> = [],
  halves: Size? = none,
  tries: Int = 0,
}

fn Cell.new(bounds: Bounds) -> Cell {
  Bounds { low, high } = bounds
  slack = allowance(max(low.max_abs_component(), high.max_abs_component()))
  Cell { bounds, center: (low + high) / 2.0, radius: (high - low).length() / 2.0 + slack }
}

// `boxes` has the bounds of each item, and `tried_in` its latest search. `busy` has the cells that
// are due to be split.
pub type Index {
  boxes: List<Bounds>,
  bounds: Bounds,
  room: Int,
  few: Size,
  tried_in: List<Int>,
  cells: List<Cell> = [],
  busy: List<Size> = [],
  weight: Int = 0,
  searches: Int = 0,
}

// Only what's within the bounds is found. If the cells outgrow their room, which is counted in
// items, they're thrown away, and later searches split just the ones that they need. A cell that
// has only `few` items isn't worth splitting.
pub fn Index.new(take boxes: List<Bounds>, bounds: Bounds, room: Int, few: Size) -> Index {
  var index = Index { tried_in: List.filled(boxes.size, 0), boxes, bounds, room, few }
  index.start_over()
  index
}

fn Index.start_over(edit self) {
  @cells = [Cell { ..Cell(@bounds), items: List<Size>.filled_by(@boxes.size, item => item) }]
  @busy.clear()
  @weight = 0
}

// Whether any item passes a test. It's given each item from `first` on that may be within the
// distance of the line, at most once, and in each cell the last comes first.
pub fn Index.any_near(
  edit self,
  line: Segment,
  distance: F64,
  first: Size,
  passes: fn(Size) -> Bool,
) -> Bool {
  @searches += 1
  bounds = Bounds.of(line.from, line.to).grown(distance)
  @any_in(0, Search { line, distance, bounds, first }, passes)
}

data Search { line: Segment, distance: F64, bounds: Bounds, first: Size }

fn Index.any_in(edit self, number: Size, search: Search, passes: fn(Size) -> Bool) -> Bool {
  edit cell = @cells[number]
  if not cell.bounds.meets(search.bounds) { return false }
  if not search.line.is_within(cell.radius + search.distance, cell.center) { return false }
  if cell.halves is some(half) {
    // allow(may-not-terminate): halving takes any cell to the allowance in about 150 splits.
    return @any_in(half, search, passes) or @any_in(half + 1, search, passes)
  }

  for item in reverse cell.items {
    if item < search.first { break }
    if @tried_in[item] == @searches { continue }
    @tried_in[item] = @searches
    cell.tries += 1
    if cell.items.size > @few and cell.is_due() { @busy.push(number) }
    if @boxes[item].meets(search.bounds) and passes(item) { return true }
  }

  false
}

// Items that meet can't be parted, so splitting stops at cells as small as the allowance.
fn Cell.is_due(self) -> Bool {
  @tries == tries_before_split * (cell_weight + @items.size)
    and @radius > 2.0 * allowance(@center.max_abs_component())
}

// Call this between searches. `reaches` says whether an item may have a place within a radius of a
// center.
pub fn Index.refine(edit self, reaches: fn(Size, Point, F64) -> Bool) {
  while @busy.pop() is some(number) {
    items = replace(edit @cells[number].items, [])
    @cells[number].halves = @cells.size
    @weight -= items.size
    for bounds in @cells[number].bounds.halves() {
      half = @cell_of(items, bounds, reaches)
      @weight += cell_weight + half.items.size
      @cells.push(half)
    }

    if @weight > @room { @start_over() }
  }
}

// The cell shrinks to fit its items, or one that's far from the rest would take many splits to
// lose.
fn Index.cell_of(
  self,
  items: [Size],
  bounds: Bounds,
  reaches: fn(Size, Point, F64) -> Bool,
) -> Cell {
  whole = Cell(bounds)
  var kept = List<Size>(), used = nowhere
  for item in items {
    if @boxes[item].meets(bounds) and reaches(item, whole.center, whole.radius) {
      kept.push(item)
      used.add(@boxes[item])
    }
  }

  Cell {
    ..Cell(Bounds { low: used.low.max(bounds.low), high: used.high.min(bounds.high) }),
    items: kept,
  }
}

fn Bounds.halves(self) -> [Bounds; 2] {
  (size, middle) = (@high - @low, (@low + @high) / 2.0)
  (low, high) = if size.x >= size.y {
    (point(middle.x, @low.y), point(middle.x, @high.y))
  } else {
    (point(@low.x, middle.y), point(@high.x, middle.y))
  }

  [Bounds { low: @low, high }, Bounds { low, high: @high }]
}
