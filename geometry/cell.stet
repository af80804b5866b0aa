// One cell of an index: a convex region, the edges that reach it, and which side of them it's on.
import ./chain { Chain, Picks, one_of, scattered }
import ./contour { Point, max_magnitude, point }
import ./region { Cut, Region }
import ./segment { Segment }

// A cut is chosen by how it parts this many of a cell's edges, and may run beside the first few.
const sample_size = 16
const cuts_tried = 4

// The edges of a chain that reach a cell. If their contour is closed, `is_inward` says whether the
// cell's anchor is on the area's side of it. An entry with no edges stands in for a contour that
// doesn't reach the cell, to show that the area is all around the cell or has none of it.
pub data Entry { chain: u32, picks: Picks, is_inward: Bool }

// The entries are in order of area, with each contour's together. The anchor touches no closed
// edge, and the way from it to any place in the region crosses only edges that the cell has.
pub data Cell { region: Region, anchor: Point, entries: List<Entry>, misses: Int = 0 }

pub data Split { cut: Cut, before: Cell, beyond: Cell }

// This has every edge, so its anchor can be far away, outside every contour.
pub fn Cell.new(take region: Region, chains: [Chain]) -> Cell {
  entries = List.filled_by(chains.size, number => {
    chain = chains[number]
    Entry { chain: u32(number), picks: chain.all(), is_inward: chain.contour > 0 }
  })

  Cell { region, anchor: point(-2.0 * max_magnitude, 0.0), entries }
}

// Whether a way from the anchor ends on the area's side of each closed contour in some entries of
// one area. That's false if none is closed.
pub fn ends_inside(way: Segment, entries: [Entry], chains: [Chain]) -> Bool {
  var contour: Size? = none, is_inward = false
  for entry in entries {
    chain = chains[entry.chain]
    if not chain.is_closed { continue }
    if contour != chain.contour {
      if contour is not none and not is_inward { return false }
      (contour, is_inward) = (chain.contour, entry.is_inward)
    }

    if chain.flips(entry.picks, way) { is_inward = not is_inward }
  }

  is_inward
}

// The region's corners may be out by the leeway. Edges that meet can't be parted, so splitting
// stops at cells as small as that.
pub fn Cell.split(self, chains: [Chain], leeway: F64) -> Split? {
  if @region.radius <= leeway { return none }
  cut = try @best_cut(chains, leeway)

  // An edge may be just outside the region, and then a cut beside it leaves one part empty.
  @split_by(cut, chains, leeway) else @split_by(@region.halving(), chains, leeway)
}

// Halving can't part long edges that run side by side. So unless it does about as well as a cut
// can, cuts beside a few of the edges are tried too, and one that's clearly better is taken.
fn Cell.best_cut(self, chains: [Chain], leeway: F64) -> Cut? {
  present = @entries.filter(entry => entry.picks != 0)
  if present.is_empty() { return none }
  order = scattered(present.size)
  sample = List.filled_by(sample_size, turn => {
    entry = present[order[turn % order.size]]
    Entry { ..entry, picks: one_of(entry.picks, turn) }
  })

  var best = @region.halving(), least = 0.9 * @share_left(best, sample, chains, leeway)
  if least < 0.5 { return best }
  for entry in sample[..cuts_tried] {
    cut = chains[entry.chain].cut_beside(entry.picks, @region.center, leeway)
    share = @share_left(cut, sample, chains, leeway)
    if share < least { (best, least) = (cut, share) }
  }

  best
}

// The share of a sample that a cut leaves in the same part as an average place.
fn Cell.share_left(self, cut: Cut, sample: [Entry], chains: [Chain], leeway: F64) -> F64 {
  var total = 0.0
  for side in [cut, cut.reversed()] {
    part = @region.before(side)
    count =
      sample.count(entry => chains[entry.chain].near_region(entry.picks, part, side, leeway) != 0)
    total += part.area() * F64(count)
  }

  total / (@region.area() * F64(sample.size))
}

fn Cell.split_by(self, cut: Cut, chains: [Chain], leeway: F64) -> Split? {
  before = try @part_before(cut, chains, leeway)
  Split { cut, before, beyond: try @part_before(cut.reversed(), chains, leeway) }
}

// This is none if the part is empty, or so full of edges that no anchor is found.
fn Cell.part_before(self, cut: Cut, chains: [Chain], leeway: F64) -> Cell? {
  region = @region.before(cut)
  anchor = try region.place_where(at => not @entries.any(entry => {
    chain = chains[entry.chain]
    chain.is_closed and chain.touches(entry.picks, at)
  }))

  way = Segment(@anchor, anchor)
  var entries = List<Entry>()
  for area in @entries.chunks_by(entry => chains[entry.chain].area) {
    var has_boundary = false, stand_in: Entry? = none
    for contour in area.chunks_by(entry => chains[entry.chain].contour) {
      (is_inward, count) = (ends_inside(way, contour, chains), entries.size)
      for entry in contour {
        picks = chains[entry.chain].near_region(entry.picks, region, cut, leeway)
        if picks != 0 { entries.push(Entry { chain: entry.chain, picks, is_inward }) }
      }

      if not chains[contour[0].chain].is_closed { continue }
      if entries.size > count {
        has_boundary = true
      } else if stand_in is none or not is_inward {
        stand_in = Entry { chain: contour[0].chain, picks: 0, is_inward }
      }
    }

    // It's needed if it rules out what the other contours enclose, or is all that's left of them.
    if stand_in is some(entry) and entry.is_inward != has_boundary { entries.push(entry) }
  }

  Cell { region, anchor, entries }
}
