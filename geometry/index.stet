// Finds which of an area's edges are near a line, and which of many numbered areas are near it or
// around it. Searches must keep within the limits that an index was made with.
import ./bounds { Bounds }
import ./cell { ends_inside }
import ./chain { Chain }
import ./contour { Point }
import ./ration { room_for }
import ./segment { Segment }
import ./tree { Found, Tree }
import ./tried { Tried }
import ./walk { Clearing, Presence, Query, Walk }

// `found` and `tried` are about the latest search.
pub type EdgeIndex { tree: Tree, found: Found = Found {}, tried: Tried }

pub fn EdgeIndex.new(take chains: List<Chain>, limits: Bounds) -> EdgeIndex {
  room = room_for(chains)
  EdgeIndex { tried: Tried(chains.size), tree: Tree(chains, limits, room) }
}

// Whether any edge passes a test. It's given each one that may reach the line, at most once, with
// the chain that it's in.
pub fn EdgeIndex.any(edit self, line: Segment, passes: fn(Segment, Chain) -> Bool) -> Bool {
  @tried.start_search()
  @tree.find(line.from, line.to, edit @found)
  for number in @found.cells {
    var misses = 0
    has_passed = @tree.cells[number].entries.any(entry => {
      chain = @tree.chains[entry.chain]
      near = chain.near_line(entry.picks, line, edit misses)
      near != 0 and chain.any(@tried.add_parts(entry.chain, near), edge => passes(edge, chain))
    })

    @tree.add_misses(number, misses)
    if has_passed { return true }
  }

  false
}

// Whether the area is around a place, which mustn't be touching a closed edge.
pub fn EdgeIndex.encloses(edit self, at: Point) -> Bool {
  @tree.find(at, at, edit @found)
  number = @found.cells.first() else return false
  @tree.add_misses(number, @tree.cells[number].entries.sum(entry => entry.picks.count_ones()))
  cell = @tree.cells[number]
  ends_inside(Segment(cell.anchor, at), cell.entries, @tree.chains)
}

// `found` and `tried` are about the latest search.
pub type AreaIndex { tree: Tree, found: Found = Found {}, tried: Tried, clearing: Clearing? = none }

// The chains must be in order of area. The cells have room in proportion to the edges, and for
// `more_room` entries besides.
pub fn AreaIndex.new(take chains: List<Chain>, limits: Bounds, more_room: Int) -> AreaIndex {
  areas = if chains.last() is some(last) { last.area + 1 } else { 0 }
  room = room_for(chains) + more_room
  AreaIndex { tried: Tried(areas), tree: Tree(chains, limits, room) }
}

// Whether any area passes a test. It's given each one from `first` on that may reach the line or be
// around it, at most once, and in each cell the last comes first.
pub fn AreaIndex.any(
  edit self,
  line: Segment,
  first: Size,
  passes: fn(Size, Presence) -> Bool,
) -> Bool {
  @tried.start_search()

  // A stroke's next step is often in the clear space that was found around its last one.
  if @clearing is some(known) and known.holds(line) {
    if known.around is some(area) {
      if area >= first and @tried.add(area) and passes(area, :all_around) { return true }
    } else if first >= known.first {
      return false
    }
  }

  @tree.find(line.from, line.to, edit @found)
  for turn, number in @found.cells {
    query = Query { line, portion: @found.portion_in(turn), first }
    var walk = Walk(@tree.cells[number], @tree.chains, query)
    has_passed = walk.any((area, presence) => @tried.add(area) and passes(area, presence))
    if walk.clearing(@found.clearance) is some(clearing) { @clearing = clearing }
    misses = walk.misses
    @tree.add_misses(number, misses)
    if has_passed { return true }
  }

  false
}
