// Finds which of many numbered areas are near a line or around it.
import ./bounds { Bounds }
import ./cell { ends_inside }
import ./chain { Chain, Picks }
import ./contour { Point }
import ./ration { room_for }
import ./segment { Segment }
import ./tree { Found, Tree }

// The edges of a chain that a search has tried.
data Tried { search: Int = 0, picks: Picks = 0 }

// A circle that's inside the area `around`, and out of its edges' reach. If there's no such area,
// it's outside every one from `first` on, and out of their reach too.
data Clearing { center: Point, radius: F64, first: Size, around: Size? }

fn Clearing.holds(self, line: Segment) -> Bool {
  max((line.from - @center).length_squared(), (line.to - @center).length_squared())
    < @radius * @radius
}

pub type Index {
  tree: Tree,
  tried: List<Tried>,
  found: Found = Found {},
  clearing: Clearing? = none,
  searches: Int = 0,
}

// The chains must be in order of area, and searches must keep within the limits. The cells have
// room in proportion to the edges, and for `more_room` entries besides.
pub fn Index.new(take chains: List<Chain>, limits: Bounds, more_room: Int = 0) -> Index {
  room = room_for(chains) + more_room
  Index { tried: List.filled(chains.size, Tried {}), tree: Tree(chains, limits, room) }
}

// Whether any edge passes a test, which is also told whether its contour is closed. It's given each
// one that may reach the line, at most once.
pub fn Index.any_edge(edit self, line: Segment, passes: fn(Segment, Bool) -> Bool) -> Bool {
  @start_search(line.from, line.to)
  for turn in 0..@found.cells.size {
    var misses = 0
    has_passed = @tree.cells[@found.cells[turn]].entries.any(entry => {
      chain = @tree.chains[entry.chain]
      near = chain.near_line(entry.picks, line, edit misses)
      if near == 0 { return false }
      edit tried = @tried[entry.chain]
      if tried.search != @searches { tried = Tried { search: @searches } }
      untried = near & ~tried.picks
      tried.picks |= near
      chain.any(untried, edge => passes(edge, chain.is_closed))
    })

    @tree.add_misses(@found.cells[turn], misses)
    if has_passed { return true }
  }

  false
}

// Whether any area passes a test. It's given each one from `first` on that may reach the line or be
// around it, perhaps several times, and in each cell the last comes first. It's also told if the
// area is sure to be around all of the line, with no edge in reach.
pub fn Index.any_area(
  edit self,
  line: Segment,
  first: Size,
  passes: fn(Size, Bool) -> Bool,
) -> Bool {
  // A stroke's next step is often in the clear space that was found around its last one.
  if @clearing is some(known) and known.holds(line) {
    if known.around is some(area) {
      if area >= first and passes(area, true) { return true }
    } else if first >= known.first {
      return false
    }
  }

  @start_search(line.from, line.to)
  for turn in 0..@found.cells.size {
    if @any_area_in(@found.cells[turn], line, first, passes) { return true }
  }

  false
}

fn Index.any_area_in(
  edit self,
  number: Size,
  line: Segment,
  first: Size,
  passes: fn(Size, Bool) -> Bool,
) -> Bool {
  cell = @tree.cells[number]
  (has_end, has_all) = (number == @found.cells[0], @found.cells.size == 1)
  var end = cell.entries.size, misses = 0, has_passed = false, is_clear = has_all
  var way: Segment? = none, around: Size? = none
  while end > 0 and not has_passed {
    area = @tree.chains[cell.entries[end - 1].chain].area
    if area < first { break }
    var start = end, is_near = false, may_enclose = false
    while start > 0 and not has_passed {
      entry = cell.entries[start - 1]
      chain = @tree.chains[entry.chain]
      if chain.area != area { break }
      start -= 1
      may_enclose = may_enclose or chain.is_closed
      if is_near {
        misses += 1
      } else if chain.near_line(entry.picks, line, edit misses) != 0 {
        (is_near, is_clear) = (true, false)
        has_passed = passes(area, false)
      }
    }

    // An area that has no edge near the line is around all of it or none, so one end will do.
    if has_end and may_enclose and not is_near {
      to_end = way else Segment(cell.anchor, line.to)
      way = to_end
      if ends_inside(to_end, cell.entries[start..end], @tree.chains) {
        around = area
        has_passed = passes(area, has_all)
      }
    }

    end = start
  }

  if is_clear {
    var radius = @found.clearance
    for entry in cell.entries[end..] {
      radius = @tree.chains[entry.chain].gap(entry.picks, line.to, radius)
    }

    // A chain's reach allows for the rounding near it, but not for that of a great distance.
    @clearing = Clearing { center: line.to, radius: radius * 0.999, first, around }
  }

  @tree.add_misses(number, misses)
  has_passed
}

// Whether the index's only area is around a place, which mustn't be touching a closed edge.
pub fn Index.encloses(edit self, at: Point) -> Bool {
  @start_search(at, at)
  number = @found.cells.first() else return false
  @tree.add_misses(number, @tree.cells[number].entries.sum(entry => entry.picks.count_ones()))
  ends_inside(Segment(@tree.cells[number].anchor, at), @tree.cells[number].entries, @tree.chains)
}

inline fn Index.start_search(edit self, from: Point, to: Point) {
  @searches += 1
  @tree.find(from, to, edit @found)
}
