// Finds which of an area's edges are near a line, and which of many numbered areas are near it or
// around it. Searches must keep within the limits that an index was made with.
import ./bounds { Bounds }
import ./cell { ends_inside }
import ./chain { Chain }
import ./contour { Point }
import ./ration { room_for }
import ./segment { Segment }
import ./tree { Found, Tree }
import ./tried { Tried }

// `found` and `tried` are about the latest search.
pub type EdgeIndex { tree: Tree, found: Found = Found {}, tried: Tried }

pub fn EdgeIndex.new(take chains: List<Chain>, limits: Bounds) -> EdgeIndex {
  room = room_for(chains)
  EdgeIndex { tried: Tried(chains.size), tree: Tree(chains, limits, room) }
}

// Whether any edge passes a test. It's given each one that may reach the line, at most once, with
// the chain that it's in.
pub fn EdgeIndex.any(edit self, line: Segment, passes: fn(Segment, Chain) -> Bool) -> Bool {
  @tried.start_search()
  @tree.find(line.from, line.to, edit @found)
  for number in @found.cells {
    var misses = 0
    has_passed = @tree.cells[number].entries.any(entry => {
      chain = @tree.chains[entry.chain]
      near = chain.near_line(entry.picks, line, edit misses)
      near != 0 and chain.any(@tried.add_parts(entry.chain, near), edge => passes(edge, chain))
    })

    @tree.add_misses(number, misses)
    if has_passed { return true }
  }

  false
}

// Whether the area is around a place, which mustn't be touching a closed edge.
pub fn EdgeIndex.encloses(edit self, at: Point) -> Bool {
  @tree.find(at, at, edit @found)
  number = @found.cells.first() else return false
  @tree.add_misses(number, @tree.cells[number].entries.sum(entry => entry.picks.count_ones()))
  cell = @tree.cells[number]
  ends_inside(Segment(cell.anchor, at), cell.entries, @tree.chains)
}

// A circle that's inside the area `around`, and out of its edges' reach. If there's no such area,
// it's outside every one from `first` on, and out of their reach too.
data Clearing { center: Point, radius: F64, first: Size, around: Size? }

fn Clearing.holds(self, line: Segment) -> Bool {
  max((line.from - @center).length_squared(), (line.to - @center).length_squared())
    < @radius * @radius
}

// `found` and `tried` are about the latest search.
pub type AreaIndex { tree: Tree, found: Found = Found {}, tried: Tried, clearing: Clearing? = none }

// An area may have some of a line, or it's sure to be around all of it, with no edge in reach.
pub type Presence = possible | all_around

// The chains must be in order of area. The cells have room in proportion to the edges, and for
// `more_room` entries besides.
pub fn AreaIndex.new(take chains: List<Chain>, limits: Bounds, more_room: Int) -> AreaIndex {
  areas = if chains.last() is some(last) { last.area + 1 } else { 0 }
  room = room_for(chains) + more_room
  AreaIndex { tried: Tried(areas), tree: Tree(chains, limits, room) }
}

// Whether any area passes a test. It's given each one from `first` on that may reach the line or be
// around it, at most once, and in each cell the last comes first.
pub fn AreaIndex.any(
  edit self,
  line: Segment,
  first: Size,
  passes: fn(Size, Presence) -> Bool,
) -> Bool {
  @tried.start_search()

  // A stroke's next step is often in the clear space that was found around its last one.
  if @clearing is some(known) and known.holds(line) {
    if known.around is some(area) {
      if area >= first and @tried.add(area) and passes(area, :all_around) { return true }
    } else if first >= known.first {
      return false
    }
  }

  @tree.find(line.from, line.to, edit @found)
  for turn in 0..@found.cells.size {
    if @any_in(@found.cells[turn], line, first, passes) { return true }
  }

  false
}

fn AreaIndex.any_in(
  edit self,
  number: Size,
  line: Segment,
  first: Size,
  passes: fn(Size, Presence) -> Bool,
) -> Bool {
  cell = @tree.cells[number]
  (has_end, has_all) = (number == @found.cells[0], @found.cells.size == 1)
  var end = cell.entries.size, misses = 0, has_passed = false, is_clear = has_all
  var way: Segment? = none, around: Size? = none
  while end > 0 and not has_passed {
    area = @tree.chains[cell.entries[end - 1].chain].area
    if area < first { break }
    var start = end, is_near = false, may_enclose = false
    while start > 0 and not has_passed {
      entry = cell.entries[start - 1]
      chain = @tree.chains[entry.chain]
      if chain.area != area { break }
      start -= 1
      may_enclose = may_enclose or chain.is_closed
      if is_near {
        misses += 1
      } else if chain.near_line(entry.picks, line, edit misses) != 0 {
        (is_near, is_clear) = (true, false)
        has_passed = @tried.add(area) and passes(area, :possible)
      }
    }

    // An area that has no edge near the line is around all of it or none, so one end will do.
    if has_end and may_enclose and not is_near {
      to_end = way else Segment(cell.anchor, line.to)
      way = to_end
      if ends_inside(to_end, cell.entries[start..end], @tree.chains) {
        around = area
        has_passed =
          @tried.add(area) and passes(area, if has_all { :all_around } else { :possible })
      }
    }

    end = start
  }

  if is_clear {
    var radius = @found.clearance
    for entry in cell.entries[end..] {
      radius = @tree.chains[entry.chain].gap(entry.picks, line.to, radius)
    }

    // A chain's reach allows for the rounding near it, but not for that of a great distance.
    @clearing = Clearing { center: line.to, radius: radius * 0.999, first, around }
  }

  @tree.add_misses(number, misses)
  has_passed
}
