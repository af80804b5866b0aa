// Finds which of many numbered areas are near a line or around it. The plane is split into cells,
// and each lists the edges that reach it, and knows which side of them it's on. So a search looks
// no farther than the cells that it's in, wherever the last one was. A tree of bounding boxes
// wouldn't do, since the box around a slanting line or a frame takes in places that are far from
// it.
//
// A cell is only split once searches have wasted longer in it than splitting takes. So the index is
// fine just where it's used, and never costs much more than trying every edge would.
import ./chain { Chain, Picks, one_of, scattered, slack }
import ./contour { Point, max_magnitude, point }
import ./region { Cut, Region }
import ./segment { Segment }

// Splitting a cell takes about as long as this many misses, and this many more for each entry.
const misses_per_split = 500
const misses_per_entry = 2

// Cells that have filled their room are thrown away after this many more misses for each entry, so
// that later searches can split the ones that they need. Any sooner, and scattered searches would
// spend most of their time on making the same cells again.
const misses_before_restart = 16

// A cell takes about as much memory as this many of its entries.
const cell_weight = 24

// This many misses in a search cost less than going through one more cut would.
const free_misses = 4

// A cut is chosen by how it parts this many of a cell's entries, and may run beside the first few.
const sample_size = 16
const cuts_tried = 4

// This much room lets an index part edges that are spread out evenly, several times over.
const room_per_edge = 32

// The upright box from one corner to the other.
pub data Bounds { low: Point, high: Point }

pub const nowhere = Bounds {
  low: Point { x: F64.infinity(), y: F64.infinity() },
  high: Point { x: -F64.infinity(), y: -F64.infinity() },
}

pub fn Bounds.of(a: Point, b: Point) -> Bounds { Bounds { low: a.min(b), high: a.max(b) } }

pub fn Bounds.add(edit self, other: Bounds) {
  @low = @low.min(other.low)
  @high = @high.max(other.high)
}

pub fn Bounds.grown(self, distance: F64) -> Bounds {
  Bounds { low: @low - point(distance, distance), high: @high + point(distance, distance) }
}

// Whether a line is all past one of the sides.
fn Bounds.misses(self, from: Point, to: Point) -> Bool {
  (from.x < @low.x and to.x < @low.x)
    or (from.x > @high.x and to.x > @high.x)
    or (from.y < @low.y and to.y < @low.y)
    or (from.y > @high.y and to.y > @high.y)
}

// The edges of a chain that reach a cell. If their contour is closed, `is_inward` says whether the
// cell's anchor is on the area's side of it. An entry with no edges stands in for a contour that
// doesn't reach the cell, to show that the area is all around the cell or has none of it.
data Entry { chain: u32, picks: Picks, is_inward: Bool }

// The entries are in order of area, with each contour's together, and the anchor touches no closed
// edge. A cell that's been split has no entries.
data Cell { region: Region, anchor: Point, entries: List<Entry>, misses: Int = 0 }

// The cell that's before the cut is at `first`, and the one that's beyond it is next.
data Fork { cut: Cut, first: Size }

// The edges of a chain that a search has tried.
data Tried { search: Int = 0, picks: Picks = 0 }

// A circle with no edge of the areas from `first` on. `around` is the last of those that's around
// it.
data Clearing { center: Point, radius: F64, first: Size, around: Size? }

fn Clearing.holds(self, line: Segment) -> Bool {
  max((line.from - @center).length_squared(), (line.to - @center).length_squared())
    < @radius * @radius
}

// `forks` has one for each cell that's been split. `found` has the cells that the latest search is
// in, and `busy` those that are due to be split.
pub type Index {
  chains: List<Chain>,
  bounds: Bounds,
  room: Int,
  tried: List<Tried>,
  cells: List<Cell> = [],
  forks: List<Fork?> = [],
  found: List<Size> = [],
  busy: List<Size> = [],
  clearing: Clearing? = none,
  depth: F64 = 0.0,
  weight: Int = 0,
  misses_since_full: Int? = none,
  searches: Int = 0,
}

// The chains must be in order of area, and searches must keep within the limits. The cells have
// room in proportion to the edges, and for `more_room` entries besides.
pub fn Index.new(take chains: List<Chain>, limits: Bounds, more_room: Int = 0) -> Index {
  var used = nowhere, room = more_room
  for chain in chains {
    room += room_per_edge * chain.edges.size
    for edge in chain.edges { used.add(Bounds.of(edge.from, edge.to).grown(chain.reach)) }
  }

  // Searches may all be on one line, but a cell needs some width to hold its anchor.
  roomy = limits.grown(1.0)
  bounds = Bounds { low: used.low.max(roomy.low), high: used.high.min(roomy.high) }
  var index = Index { tried: List.filled(chains.size, Tried {}), chains, bounds, room }
  index.start_over()
  index
}

// The first cell has every edge, so its anchor can be far away, outside every contour.
fn Index.start_over(edit self) {
  Bounds { low, high } = @bounds
  region = Region([low, point(high.x, low.y), high, point(low.x, high.y)])
  entries = List.filled_by(@chains.size, number => {
    chain = @chains[number]
    Entry { chain: u32(number), picks: chain.all(), is_inward: chain.contour > 0 }
  })

  @cells = [Cell { region, anchor: point(-2.0 * max_magnitude, 0.0), entries }]
  @forks = [none]
  @busy.clear()
  @weight = 0
  @misses_since_full = none
}

// Whether any edge passes a test, which is also told whether its contour is closed. It's given each
// one that may reach the line, at most once.
pub fn Index.any_edge(edit self, line: Segment, passes: fn(Segment, Bool) -> Bool) -> Bool {
  @start_search(line.from, line.to)
  for turn in 0..@found.size {
    var misses = 0
    has_passed = @cells[@found[turn]].entries.any(entry => {
      chain = @chains[entry.chain]
      near = near_line(chain, entry.picks, line, edit misses)
      if near == 0 { return false }
      edit tried = @tried[entry.chain]
      if tried.search != @searches { tried = Tried { search: @searches } }
      untried = near & ~tried.picks
      tried.picks |= near
      chain.any(untried, edge => passes(edge, chain.is_closed))
    })

    @add_misses(@found[turn], misses)
    if has_passed { return true }
  }

  false
}

inline fn near_line(chain: Chain, picks: Picks, line: Segment, edit misses: Int) -> Picks {
  if picks == 0 { return 0 }
  if not chain.may_reach(picks, line) {
    misses += 1
    return 0
  }

  near = chain.near_line(picks, line)
  misses += (picks & ~near).count_ones()
  near
}

// Whether any area passes a test. It's given each one from `first` on that may reach the line or be
// around it, perhaps several times, and in each cell the last comes first. It's also told if the
// area is sure to be around all of the line, with no edge in reach.
pub fn Index.any_area(
  edit self,
  line: Segment,
  first: Size,
  passes: fn(Size, Bool) -> Bool,
) -> Bool {
  // A stroke's next step is often in the clear space that was found around its last one.
  if @clearing is some(known) and known.holds(line) {
    if known.around is some(area) {
      if area >= first and passes(area, true) { return true }
    } else if first >= known.first {
      return false
    }
  }

  @start_search(line.from, line.to)
  for turn in 0..@found.size {
    cell = @cells[@found[turn]]
    var end = cell.entries.size, misses = 0, has_passed = false, is_clear = @found.size == 1
    var way: Segment? = none, around: Size? = none
    while end > 0 and not has_passed {
      area = @chains[cell.entries[end - 1].chain].area
      if area < first { break }
      var start = end, is_near = false, may_enclose = false
      while start > 0 and not has_passed {
        entry = cell.entries[start - 1]
        chain = @chains[entry.chain]
        if chain.area != area { break }
        start -= 1
        may_enclose = may_enclose or chain.is_closed
        if is_near {
          misses += 1
        } else if near_line(chain, entry.picks, line, edit misses) != 0 {
          is_near = true
          is_clear = false
          has_passed = passes(area, false)
        }
      }

      // An area that has no edge near the line is around all of it or none, so one end will do.
      if turn == 0 and may_enclose and not is_near {
        from_anchor = way else Segment(cell.anchor, line.to)
        way = from_anchor
        if @is_inward(cell.entries[start..end], from_anchor) {
          around = area
          has_passed = passes(area, @found.size == 1)
        }
      }

      end = start
    }

    if is_clear {
      var radius = @depth
      for entry in cell.entries[end..] {
        radius = @chains[entry.chain].gap(entry.picks, line.to, radius)
      }

      @clearing = Clearing { center: line.to, radius, first, around }
    }

    @add_misses(@found[turn], misses)
    if has_passed { return true }
  }

  false
}

// Whether the index's only area is around a place, which mustn't be touching a closed edge.
pub fn Index.encloses(edit self, at: Point) -> Bool {
  @start_search(at, at)
  number = @found.first() else return false
  @add_misses(number, @cells[number].entries.sum(entry => entry.picks.count_ones()))
  @is_inward(@cells[number].entries, Segment(@cells[number].anchor, at))
}

// Whether a way from a cell's anchor ends on the area's side of all these entries' closed contours,
// and there are some.
fn Index.is_inward(self, entries: [Entry], way: Segment) -> Bool {
  var contour: Size? = none, is_inward = false
  for entry in entries {
    chain = @chains[entry.chain]
    if not chain.is_closed { continue }
    if contour != chain.contour {
      if contour is not none and not is_inward { return false }
      (contour, is_inward) = (chain.contour, entry.is_inward)
    }

    if chain.flips(entry.picks, way) { is_inward = not is_inward }
  }

  is_inward
}

// Splits the cells that are due, and then finds those that a line is in, starting from `to`.
inline fn Index.start_search(edit self, from: Point, to: Point) {
  if @misses_since_full is some(count) and count > misses_before_restart * @room { @start_over() }
  while @busy.pop() is some(number) { @split(number) }
  @searches += 1
  @found.clear()
  if not @bounds.misses(from, to) { @find(0, from, to) }
}

fn Index.find(edit self, start: Size, from: Point, to: Point) {
  var number = start, rest = to, depth = F64.infinity()
  while @forks[number] is some(Fork { cut, first }) {
    (at_from, at_rest) = (cut.beyond(from), cut.beyond(rest))
    if (at_from > 0.0) != (at_rest > 0.0) {
      middle = from.mix(rest, at_from / (at_from - at_rest))

      // allow(may-not-terminate): a cell's parts come after it.
      @find(first + Int(at_rest > 0.0), middle, rest)
      rest = middle
    }

    if at_rest.abs() < depth { depth = at_rest.abs() }
    number = first + Int(at_from > 0.0)
  }

  @found.push(number)
  @depth = depth
}

// A cell only falls due once, so one that can't be split isn't tried again.
fn Index.add_misses(edit self, number: Size, count: Int) {
  if count <= free_misses { return }
  if edit @misses_since_full is some(total) { total += count }
  edit cell = @cells[number]
  due = misses_per_split + misses_per_entry * cell.entries.size
  if cell.misses < due <= cell.misses + count { @busy.push(number) }
  cell.misses += count
}

fn Index.split(edit self, number: Size) {
  cell = @cells[number]
  if @misses_since_full is not none or cell.region.radius <= @rounding() { return }
  if cell.entries.all(entry => entry.picks == 0) { return }
  cut = @best_cut(cell)
  before = @part_before(cell, cut) else return
  beyond = @part_before(cell, cut.reversed()) else return
  growth = 2 * cell_weight + before.entries.size + beyond.entries.size - cell.entries.size
  if @weight + growth > @room {
    @misses_since_full = 0
    return
  }

  @weight += growth
  @cells[number].entries = []
  @forks[number] = Fork { cut, first: @cells.size }
  @cells.push(before)
  @cells.push(beyond)
  @forks.grow_by(2, none)
}

// Halving can't part long edges that run side by side, so cuts beside a few of the edges are tried
// too. Each is judged by the entries that it leaves around an average place, going by a sample.
fn Index.best_cut(self, cell: Cell) -> Cut {
  (region, rounding) = (cell.region, @rounding())
  entries = cell.entries.filter(entry => entry.picks != 0)
  order = scattered(entries.size)
  sample = List.filled_by(sample_size, turn => {
    entry = entries[order[turn % order.size]]
    Entry { ..entry, picks: one_of(entry.picks, turn) }
  })

  var best = region.halving()
  var least = @cost_of(best, region, sample) * 0.9
  if least < 0.5 * region.area() * F64(sample_size) { return best }
  for entry in sample[..cuts_tried] {
    cut = @chains[entry.chain].cut_beside(entry.picks, region.center, rounding)
    cost = @cost_of(cut, region, sample)
    if cost < least { (best, least) = (cut, cost) }
  }

  best
}

fn Index.cost_of(self, cut: Cut, region: Region, sample: [Entry]) -> F64 {
  rounding = @rounding()
  var cost = 0.0
  for side in [cut, cut.reversed()] {
    part = region.before(side)
    count = sample.count(
      entry => @chains[entry.chain].near_region(entry.picks, part, side, rounding) != 0
    )
    cost += part.area() * F64(count)
  }

  cost
}

// This is none if the part is so full of edges that no anchor is found.
fn Index.part_before(self, cell: Cell, cut: Cut) -> Cell? {
  region = cell.region.before(cut)
  anchor = try region.place_where(at => not cell.entries.any(entry => {
    chain = @chains[entry.chain]
    chain.is_closed and chain.touches(entry.picks, at)
  }))

  (way, rounding) = (Segment(cell.anchor, anchor), @rounding())
  var entries = List<Entry>()
  for area in cell.entries.chunks_by(entry => @chains[entry.chain].area) {
    var has_boundary = false
    var stand_in: Entry? = none
    for contour in area.chunks_by(entry => @chains[entry.chain].contour) {
      (is_inward, count) = (@is_inward(contour, way), entries.size)
      for entry in contour {
        picks = @chains[entry.chain].near_region(entry.picks, region, cut, rounding)
        if picks != 0 { entries.push(Entry { chain: entry.chain, picks, is_inward }) }
      }

      if not @chains[contour[0].chain].is_closed { continue }
      if entries.size > count {
        has_boundary = true
      } else if stand_in is none or not is_inward {
        stand_in = Entry { chain: contour[0].chain, picks: 0, is_inward }
      }
    }

    // It's needed if it rules out what the other contours enclose, or is all that's left of them.
    if stand_in is some(entry) and entry.is_inward != has_boundary { entries.push(entry) }
  }

  Cell { region, anchor, entries }
}

// Cells' corners may be out by this much.
fn Index.rounding(self) -> F64 {
  slack(max(@bounds.low.max_abs_component(), @bounds.high.max_abs_component()))
}
