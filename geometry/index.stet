// Finds which of many numbered areas are near a line or around it. The plane is split into cells,
// and each lists the edges that reach it, and knows which side of them it's on. So a search looks
// no farther than the cells that it's in, wherever the last one was. A tree of bounding boxes
// wouldn't do, since the box around a slanting line or a frame takes in places that are far from
// it.
//
// A cell is only split once searches have wasted longer in it than splitting takes. So the index is
// fine just where it's used, and never costs much more than trying every edge would.
import ./bounds { Bounds, nowhere }
import ./cell { Cell, Split, ends_inside }
import ./chain { Chain, Picks }
import ./contour { Point }
import ./region { Cut, Region }
import ./segment { Segment, leeway_for }

// A miss is an edge, or a whole chain, that a search tries for nothing. Splitting a cell takes
// about as long as this many misses, and this many more for each entry.
const misses_per_split = 500
const misses_per_entry = 2

// Cells that have filled their room are thrown away after this many more misses for each entry, so
// that later searches can split the ones that they need. Any sooner, and scattered searches would
// spend most of their time on making the same cells again.
const misses_before_restart = 16

// A cell takes about as much memory as this many of its entries.
const cell_weight = 24

// This many misses in a search cost less than going through one more cut would.
const free_misses = 4

// This much room lets an index part edges that are spread out evenly, several times over.
const room_per_edge = 32

// The cell that's before the cut is at `first`, and the one that's beyond it is next.
data Fork { cut: Cut, first: Size }

// The edges of a chain that a search has tried.
data Tried { search: Int = 0, picks: Picks = 0 }

// A circle that's inside the area `around`, and out of its edges' reach. If there's no such area,
// it's outside every one from `first` on, and out of their reach too.
data Clearing { center: Point, radius: F64, first: Size, around: Size? }

fn Clearing.holds(self, line: Segment) -> Bool {
  max((line.from - @center).length_squared(), (line.to - @center).length_squared())
    < @radius * @radius
}

// `forks` has one for each cell that's been split, and `busy` the cells that are due to be. `found`
// has those that the latest search is in. If there's just one, the search ends `depth` inside it.
pub type Index {
  chains: List<Chain>,
  bounds: Bounds,
  room: Int,
  tried: List<Tried>,
  cells: List<Cell> = [],
  forks: List<Fork?> = [],
  found: List<Size> = [],
  busy: List<Size> = [],
  clearing: Clearing? = none,
  depth: F64 = 0.0,
  weight: Int = 0,
  misses_since_full: Int? = none,
  searches: Int = 0,
}

// The chains must be in order of area, and searches must keep within the limits. The cells have
// room in proportion to the edges, and for `more_room` entries besides.
pub fn Index.new(take chains: List<Chain>, limits: Bounds, more_room: Int = 0) -> Index {
  var used = nowhere, room = more_room
  for chain in chains {
    room += room_per_edge * chain.edges.size
    for edge in chain.edges { used.add(Bounds.of(edge.from, edge.to).grown(chain.reach)) }
  }

  // Searches may all be on one line, but a cell needs some width to hold its anchor.
  bounds = used.clipped_to(limits.grown(1.0))
  var index = Index { tried: List.filled(chains.size, Tried {}), chains, bounds, room }
  index.start_over()
  index
}

fn Index.start_over(edit self) {
  @cells = [Cell(Region(@bounds.corners()), @chains)]
  @forks = [none]
  @busy.clear()
  @weight = 0
  @misses_since_full = none
}

// Whether any edge passes a test, which is also told whether its contour is closed. It's given each
// one that may reach the line, at most once.
pub fn Index.any_edge(edit self, line: Segment, passes: fn(Segment, Bool) -> Bool) -> Bool {
  @start_search(line.from, line.to)
  for turn in 0..@found.size {
    var misses = 0
    has_passed = @cells[@found[turn]].entries.any(entry => {
      chain = @chains[entry.chain]
      near = chain.near_line(entry.picks, line, edit misses)
      if near == 0 { return false }
      edit tried = @tried[entry.chain]
      if tried.search != @searches { tried = Tried { search: @searches } }
      untried = near & ~tried.picks
      tried.picks |= near
      chain.any(untried, edge => passes(edge, chain.is_closed))
    })

    @add_misses(@found[turn], misses)
    if has_passed { return true }
  }

  false
}

// Whether any area passes a test. It's given each one from `first` on that may reach the line or be
// around it, perhaps several times, and in each cell the last comes first. It's also told if the
// area is sure to be around all of the line, with no edge in reach.
pub fn Index.any_area(
  edit self,
  line: Segment,
  first: Size,
  passes: fn(Size, Bool) -> Bool,
) -> Bool {
  // A stroke's next step is often in the clear space that was found around its last one.
  if @clearing is some(known) and known.holds(line) {
    if known.around is some(area) {
      if area >= first and passes(area, true) { return true }
    } else if first >= known.first {
      return false
    }
  }

  @start_search(line.from, line.to)
  for turn in 0..@found.size {
    if @any_area_in(@found[turn], line, first, passes) { return true }
  }

  false
}

fn Index.any_area_in(
  edit self,
  number: Size,
  line: Segment,
  first: Size,
  passes: fn(Size, Bool) -> Bool,
) -> Bool {
  cell = @cells[number]
  (has_end, has_all) = (number == @found[0], @found.size == 1)
  var end = cell.entries.size, misses = 0, has_passed = false, is_clear = has_all
  var way: Segment? = none, around: Size? = none
  while end > 0 and not has_passed {
    area = @chains[cell.entries[end - 1].chain].area
    if area < first { break }
    var start = end, is_near = false, may_enclose = false
    while start > 0 and not has_passed {
      entry = cell.entries[start - 1]
      chain = @chains[entry.chain]
      if chain.area != area { break }
      start -= 1
      may_enclose = may_enclose or chain.is_closed
      if is_near {
        misses += 1
      } else if chain.near_line(entry.picks, line, edit misses) != 0 {
        (is_near, is_clear) = (true, false)
        has_passed = passes(area, false)
      }
    }

    // An area that has no edge near the line is around all of it or none, so one end will do.
    if has_end and may_enclose and not is_near {
      to_end = way else Segment(cell.anchor, line.to)
      way = to_end
      if ends_inside(to_end, cell.entries[start..end], @chains) {
        around = area
        has_passed = passes(area, has_all)
      }
    }

    end = start
  }

  if is_clear {
    var radius = @depth
    for entry in cell.entries[end..] {
      radius = @chains[entry.chain].gap(entry.picks, line.to, radius)
    }

    // A chain's reach allows for the rounding near it, but not for that of a great distance.
    @clearing = Clearing { center: line.to, radius: radius * 0.999, first, around }
  }

  @add_misses(number, misses)
  has_passed
}

// Whether the index's only area is around a place, which mustn't be touching a closed edge.
pub fn Index.encloses(edit self, at: Point) -> Bool {
  @start_search(at, at)
  number = @found.first() else return false
  @add_misses(number, @cells[number].entries.sum(entry => entry.picks.count_ones()))
  ends_inside(Segment(@cells[number].anchor, at), @cells[number].entries, @chains)
}

// Splits the cells that are due, and then finds those that a line is in, starting from `to`.
inline fn Index.start_search(edit self, from: Point, to: Point) {
  if @misses_since_full is some(count) and count > misses_before_restart * @room { @start_over() }
  while @busy.pop() is some(number) { @split(number) }
  @searches += 1
  @found.clear()
  if not @bounds.excludes(from, to) { @find(0, from, to) }
}

fn Index.find(edit self, start: Size, from: Point, to: Point) {
  var number = start, rest = to, depth = F64.infinity()
  while @forks[number] is some(Fork { cut, first }) {
    (at_from, at_rest) = (cut.beyond(from), cut.beyond(rest))
    if at_rest.abs() < depth { depth = at_rest.abs() }
    if at_from <= 0.0 and at_rest <= 0.0 {
      number = first
    } else if at_from > 0.0 and at_rest > 0.0 {
      number = first + 1
    } else {
      middle = from.mix(rest, at_from / (at_from - at_rest))

      // allow(may-not-terminate): a cell's parts come after it.
      @find(first + Int(at_rest > 0.0), middle, rest)
      (number, rest) = (first + Int(at_from > 0.0), middle)
    }
  }

  @found.push(number)
  @depth = depth
}

// A cell only falls due once, so one that can't be split isn't tried again.
fn Index.add_misses(edit self, number: Size, count: Int) {
  if count <= free_misses { return }
  if edit @misses_since_full is some(total) { total += count }
  edit cell = @cells[number]
  due = misses_per_split + misses_per_entry * cell.entries.size
  if cell.misses < due <= cell.misses + count { @busy.push(number) }
  cell.misses += count
}

fn Index.split(edit self, number: Size) {
  if @misses_since_full is not none { return }
  leeway = leeway_for(@bounds.magnitude())
  Split { cut, before, beyond } = @cells[number].split(@chains, leeway) else return
  growth = 2 * cell_weight + before.entries.size + beyond.entries.size - @cells[number].entries.size
  if @weight + growth > @room {
    @misses_since_full = 0
    return
  }

  @weight += growth
  @cells[number].entries = []
  @forks[number] = Fork { cut, first: @cells.size }
  @cells.push(before)
  @cells.push(beyond)
  @forks.grow_by(2, none)
}
