// Remembers which numbered items a search has tried, so that it tries none twice. Starting the next
// search takes no time, however many there are.
import ./chain { Picks }

pub type Tried { marks: List<Mark>, search: Int = 0 }

// The parts of an item that were tried in one search.
data Mark { search: Int = 0, parts: Picks = 0 }

pub fn Tried.new(items: Size) -> Tried { Tried { marks: List.filled(items, Mark {}) } }

pub fn Tried.start_search(edit self) { @search += 1 }

// Marks some parts of an item as tried, and returns those that weren't already.
pub fn Tried.add_parts(edit self, item: Size, parts: Picks) -> Picks {
  edit mark = @marks[item]
  if mark.search != @search { mark = Mark { search: @search } }
  untried = parts & ~mark.parts
  mark.parts |= parts
  untried
}

// Marks an item that has only one part, and returns true if it wasn't already.
pub fn Tried.add(edit self, item: Size) -> Bool { @add_parts(item, 1) != 0 }
