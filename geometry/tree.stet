// Splits the plane into cells. Each lists the edges that reach it, and knows which side of them
// it's on. So a search looks no farther than the cells that it's in, wherever the last one was. A
// tree of bounding boxes wouldn't do, since the box around a slanting line or a frame takes in
// places that are far from it.
import ./bounds { Bounds, nowhere }
import ./cell { Cell }
import ./chain { Chain }
import ./contour { Point }
import ./ration { Ration }
import ./region { Cut, Region }
import ./segment { leeway_for }

// `forks` has one for each cell that's been split.
pub type Tree {
  pub readonly chains: List<Chain>,
  pub readonly cells: List<Cell>,
  forks: List<Fork?>,
  bounds: Bounds,
  ration: Ration,
}

// The cell that's before the cut is at `first`, and the one that's beyond it is next.
data Fork { cut: Cut, first: Size }

// The numbers of the cells that a line is in, starting from its end. If there's just one, that end
// is `clearance` from the nearest cut.
pub data Found { cells: List<Size> = [], clearance: F64 = 0.0 }

// How much of a line one of its cells has.
pub type Portion = whole | end | other_part

pub fn Found.portion_in(self, turn: Size) -> Portion {
  if @cells.size == 1 { :whole } else if turn == 0 { :end } else { :other_part }
}

// The chains must be in order of area, and searches must keep within the limits.
pub fn Tree.new(take chains: List<Chain>, limits: Bounds, room: Int) -> Tree {
  var reached = nowhere
  for chain in chains {
    for edge in chain.edges {
      reached.add(Bounds.of(edge.from, edge.to).grown(chain.reach))
    }
  }

  // Searches may all be on one line, but a cell needs some width to hold its anchor.
  bounds = reached.clipped_to(limits.grown(1.0))
  var tree = Tree { chains, cells: [], forks: [], bounds, ration: Ration(room) }
  tree.start_over()
  tree
}

fn Tree.start_over(edit self) {
  @cells = [Cell(Region(@bounds.corners()), @chains)]
  @forks = [none]
  @ration = Ration(@ration.room)
}

// Splits the cells that are due, and then finds those that a line is in.
pub inline fn Tree.find(edit self, from: Point, to: Point, edit found: Found) {
  if @ration.should_start_over() { @start_over() }
  while @ration.next_due() is some(number) { @split(number) }
  found.cells.clear()
  if not @bounds.excludes(from, to) { @find_under(0, from, to, edit found) }
}

fn Tree.find_under(self, start: Size, from: Point, to: Point, edit found: Found) {
  var number = start, rest = to, clearance = F64.infinity()
  while @forks[number] is some(Fork { cut, first }) {
    (at_from, at_rest) = (cut.beyond(from), cut.beyond(rest))
    if at_rest.abs() < clearance { clearance = at_rest.abs() }
    if at_from <= 0.0 and at_rest <= 0.0 {
      number = first
    } else if at_from > 0.0 and at_rest > 0.0 {
      number = first + 1
    } else {
      middle = from.mix(rest, at_from / (at_from - at_rest))

      // allow(may-not-terminate): a cell's parts come after it.
      @find_under(first + Int(at_rest > 0.0), middle, rest, edit found)
      (number, rest) = (first + Int(at_from > 0.0), middle)
    }
  }

  found.cells.push(number)
  found.clearance = clearance
}

// Each search reports what it tried for nothing in a cell, which is how the cell falls due.
pub fn Tree.add_misses(edit self, number: Size, count: Int) {
  @ration.add_misses(number, edit @cells[number], count)
}

// The cell is left whole if it can't be split, or if there's no room.
internal fn Tree.split(edit self, number: Size) {
  if @ration.is_full() { return }
  split = @cells[number].split(@chains, leeway_for(@bounds.magnitude())) else return
  if not @ration.take_room(@cells[number], split) { return }
  @cells[number].entries = []
  @forks[number] = Fork { cut: split.cut, first: @cells.size }
  @cells.push(split.before)
  @cells.push(split.beyond)
  @forks.grow_by(2, none)
}
