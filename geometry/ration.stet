// Decides when a tree's cells are split. A cell is only split once searches have wasted longer in
// it than splitting takes. So a tree is fine just where it's used, and never costs much more than
// trying every edge would.
import ./cell { Cell, Split }
import ./chain { Chain }

// A miss is an edge, or a whole chain, that a search tries for nothing. Splitting a cell takes
// about as long as this many misses, and this many more for each entry.
const misses_per_split = 500
const misses_per_entry = 2

// Cells that have filled their room are thrown away after this many more misses for each entry, so
// that later searches can split the ones that they need. Any sooner, and scattered searches would
// spend most of their time on making the same cells again.
const misses_before_restart = 16

// This many misses in a search cost less than going through one more cut would.
const free_misses = 4

// A cell takes about as much memory as this many of its entries.
pub const cell_weight = 24

// This much room lets a tree part edges that are spread out evenly, several times over.
const room_per_edge = 32

// Splits may add `room` entries' worth of memory to a tree, and have added `used`. `due` has the
// numbers of the cells that are waiting to be split.
pub type Ration {
  pub readonly room: Int,
  used: Int = 0,
  due: List<Size> = [],
  misses_since_full: Int? = none,
}

pub fn Ration.new(room: Int) -> Ration { Ration { room } }

pub fn room_for(chains: [Chain]) -> Int { room_per_edge * chains.sum(chain => chain.edges.size) }

// A cell only falls due once, so one that can't be split isn't tried again.
pub fn Ration.add_misses(edit self, number: Size, edit cell: Cell, count: Int) {
  if count <= free_misses { return }
  if edit @misses_since_full is some(total) { total += count }
  cost = misses_per_split + misses_per_entry * cell.entries.size
  if cell.misses < cost <= cell.misses + count { @due.push(number) }
  cell.misses += count
}

pub fn Ration.next_due(edit self) -> Size? { @due.pop() }

pub fn Ration.is_full(self) -> Bool { @misses_since_full is not none }

pub fn Ration.should_start_over(self) -> Bool {
  @misses_since_full is some(count) and count > misses_before_restart * @room
}

// Takes the room for a split of this cell. If there isn't enough, it returns false and is full.
pub fn Ration.take_room(edit self, whole: Cell, split: Split) -> Bool {
  entries = split.before.entries.size + split.beyond.entries.size - whole.entries.size
  growth = 2 * cell_weight + entries
  if @used + growth > @room {
    @misses_since_full = 0
    return false
  }

  @used += growth
  true
}
