// Finds which of many numbered items may be near a line. The plane is split into cells, and each
// lists the items that really reach it. A tree of bounding boxes wouldn't do, since the box around
// a slanting line or a frame takes in places that are far from it.
//
// A cell is only split once searches have spent longer in it than splitting takes. So the index is
// fine just where it's used, and never costs much more than trying every item would.
import ./contour { Point, point }
import ./segment { Segment, allowance }

// A cell is split if it has more than a few items, and they've been tried this many times each.
const few_items = 4
const tries_before_split = 8

// A cell takes about as much memory as this many of its items.
const cell_weight = 12

// The upright box from one corner to the other.
pub data Bounds { low: Point, high: Point }

pub fn Bounds.empty() -> Bounds {
  far = point(F64.infinity(), F64.infinity())
  Bounds { low: far, high: -far }
}

pub fn Bounds.add(edit self, at: Point) {
  @low = @low.min(at)
  @high = @high.max(at)
}

// This may be true of a line that's farther than the distance, but is never false of a nearer one.
pub fn Bounds.may_be_near(self, line: Segment, distance: F64) -> Bool {
  gap = (@low - line.from.max(line.to)).max(line.from.min(line.to) - @high)
  gap.x <= distance and gap.y <= distance
}

// The circle holds the bounds, with room for rounding. A cell that's been split has no items, and
// `halves` is the position of the first of its two parts.
data Cell {
  bounds: Bounds,
  center: Point,
  radius: F64,
  items: List<Size> = [],
  halves: Size? = none,
  tries: Int = 0,
}

fn Cell.new(bounds: Bounds) -> Cell {
  Bounds { low, high } = bounds
  slack = allowance(max(low.max_abs_component(), high.max_abs_component()))
  Cell { bounds, center: (low + high) / 2.0, radius: (high - low).length() / 2.0 + slack }
}

// `busy` has the cells that are due to be split, and `tried_in` each item's latest search.
pub type Index {
  pub readonly bounds: Bounds,
  room: Int,
  tried_in: List<Int>,
  cells: List<Cell> = [],
  busy: List<Size> = [],
  weight: Int = 0,
  searches: Int = 0,
}

// Only what's within the bounds is found. If the cells outgrow their room, which is counted in
// items, they're thrown away, and later searches split just the ones that they need.
pub fn Index.new(count: Size, bounds: Bounds, room: Int) -> Index {
  var index = Index { bounds, room, tried_in: List.filled(count, 0) }
  index.start_over()
  index
}

fn Index.start_over(edit self) {
  @cells = [Cell { ..Cell(@bounds), items: List<Size>.filled_by(@tried_in.size, item => item) }]
  @busy.clear()
  @weight = 0
}

// Whether any item passes a test. It's given each item from `first` on that may be within the
// distance of the line, at most once, and in each cell the last comes first.
pub fn Index.any_near(
  edit self,
  line: Segment,
  distance: F64,
  first: Size,
  passes: fn(Size) -> Bool,
) -> Bool {
  @searches += 1
  @any_in(0, line, distance, first, passes)
}

fn Index.any_in(
  edit self,
  number: Size,
  line: Segment,
  distance: F64,
  first: Size,
  passes: fn(Size) -> Bool,
) -> Bool {
  edit cell = @cells[number]
  if not cell.bounds.may_be_near(line, distance)
      or not line.is_within(cell.radius + distance, cell.center) {
    return false
  }

  if cell.halves is some(half) {
    return @any_in(half, line, distance, first, passes)
      or @any_in(half + 1, line, distance, first, passes)
  }

  for item in reverse cell.items {
    if item < first { break }
    if @tried_in[item] == @searches { continue }
    @tried_in[item] = @searches
    cell.tries += 1
    if cell.is_due() { @busy.push(number) }
    if passes(item) { return true }
  }

  false
}

// Items that meet can't be parted, so splitting stops at cells as small as the allowance.
fn Cell.is_due(self) -> Bool {
  @tries == tries_before_split * @items.size
    and @items.size > few_items
    and @radius > 2.0 * allowance(@center.max_abs_component())
}

// Call this between searches. `reaches` says whether an item may have a place within a radius of a
// center.
pub fn Index.refine(edit self, reaches: fn(Size, Point, F64) -> Bool) {
  while @busy.pop() is some(number) {
    items = replace(edit @cells[number].items, [])
    @cells[number].halves = @cells.size
    @weight -= items.size
    for bounds in @cells[number].bounds.halves() {
      var half = Cell(bounds)
      half.items = items.filter(item => reaches(item, half.center, half.radius))
      @weight += cell_weight + half.items.size
      @cells.push(half)
    }

    if @weight > @room { @start_over() }
  }
}

fn Bounds.halves(self) -> [Bounds; 2] {
  (size, middle) = (@high - @low, (@low + @high) / 2.0)
  (low, high) = if size.x >= size.y {
    (point(middle.x, @low.y), point(middle.x, @high.y))
  } else {
    (point(@low.x, middle.y), point(@high.x, middle.y))
  }

  [Bounds { low: @low, high }, Bounds { low, high: @high }]
}
