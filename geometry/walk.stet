// Goes backward through one cell's entries, to find the areas that are near a line or around it.
import ./cell { Cell, Entry, ends_inside }
import ./chain { Chain }
import ./contour { Point }
import ./segment { Segment }
import ./tree { Portion }

// An area may have some of a line, or it's sure to be around all of it, with no edge in reach.
pub type Presence = possible | all_around

// The cell has a `portion` of the line, and only the areas from `first` on count.
pub data Query { line: read Segment, portion: Portion, first: Size }

// The entries before `left` are still to come. The way from the cell's anchor to the line's end is
// only measured once it's needed.
pub type Walk {
  anchor: Point,
  entries: [Entry],
  chains: [Chain],
  query: Query,
  left: Size,
  way_to_end: Segment? = none,
  seen: Seen = :clear(none),
  pub readonly misses: Int = 0,
}

// Until a walk meets an edge, it keeps the latest area that was around the line's end.
type Seen = clear(Size?) | edge

pub inline fn Walk.new(cell: Cell, chains: [Chain], query: Query) -> Walk {
  Cell { anchor, entries, .. } = cell
  Walk { anchor, entries, chains, query, left: entries.size }
}

// Walks on until an area passes a test, and returns false if none does.
pub inline fn Walk.any(edit self, passes: fn(Size, Presence) -> Bool) -> Bool {
  while @next_area() is some(area) and area >= @query.first {
    end = @left
    if @walk_to_near_edge(area) {
      @seen = :edge
      if passes(area, :possible) { return true }
      @skip(area)
    } else if @ends_inside(@left, end) {
      // An area that has no edge near the line is around all of it or none, so one end will do.
      if @seen is not :edge { @seen = :clear(area) }
      if passes(area, if @query.portion is :whole { :all_around } else { :possible }) {
        return true
      }
    }
  }

  false
}

inline fn Walk.next_area(self) -> Size? {
  if @left == 0 { none } else { @chains[@entries[@left - 1].chain].area }
}

// Stops just past the area's first entry that's near the line, or else past all of them.
inline fn Walk.walk_to_near_edge(edit self, area: Size) -> Bool {
  while @next_area() == area {
    @left -= 1
    entry = @entries[@left]
    if @chains[entry.chain].near_line(entry.picks, @query.line, edit @misses) != 0 { return true }
  }

  false
}

inline fn Walk.skip(edit self, area: Size) {
  while @next_area() == area {
    @left -= 1
    @misses += 1
  }
}

// Whether the line ends in this cell, and inside the area that has these entries.
inline fn Walk.ends_inside(edit self, start: Size, end: Size) -> Bool {
  entries = @entries[start..end]
  if @query.portion is :other_part or not entries.any(entry => @chains[entry.chain].is_closed) {
    return false
  }

  way = @way_to_end else Segment(@anchor, @query.line.to)
  @way_to_end = way
  ends_inside(way, entries, @chains)
}

// The clear space around the line's end, if the walk has shown that there's one. That end is
// `clearance` inside the cell.
pub inline fn Walk.clearing(self, clearance: F64) -> Clearing? {
  :clear(around) = @seen else return none
  if @query.portion is not :whole { return none }
  var radius = clearance
  for entry in @entries[@left..] {
    radius = @chains[entry.chain].gap(entry.picks, @query.line.to, radius)
  }

  // A chain's reach allows for the rounding near it, but not for that of a great distance.
  Clearing { center: @query.line.to, radius: radius * 0.999, first: @query.first, around }
}

// A circle that's inside the area `around`, and out of its edges' reach. If there's no such area,
// it's outside every one from `first` on, and out of their reach too.
pub data Clearing { center: Point, radius: F64, first: Size, around: Size? }

pub fn Clearing.holds(self, line: Segment) -> Bool {
  max((line.from - @center).length_squared(), (line.to - @center).length_squared())
    < @radius * @radius
}
