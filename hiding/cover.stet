// Finds what one cover hides of a straight stretch of ink.
import ../geometry/bounds { Bounds }
import ../geometry/chain { Chain }
import ../geometry/contour { Contour }
import ../geometry/index { EdgeIndex }
import ../geometry/segment { Segment }
import ../geometry/span { Span, hull }

// Hides what's inside the outline and outside every hole, and whatever is nearer than the margin to
// any of them.
pub data Cover {
  outline: Contour,
  holes: List<Contour> = [],
  margin: F64 = 0.0,
  hatching_only: Bool = false,
}

// Ink meets an edge `on` one place, or on a stretch if it runs along it. It's touching the edge all
// along `near`, which is wider the more gently they meet.
data Contact { on: Span, near: Span }

// A cover that's ready for use. `contacts` has those of the latest ink.
pub type Mask {
  pub readonly hatching_only: Bool,
  margin: F64,
  edge_index: EdgeIndex,
  contacts: List<Contact> = [],
}

// It's given the cover's chains, and can only hide ink that's within the bounds.
pub fn Mask.new(cover: Cover, take chains: List<Chain>, bounds: Bounds) -> Mask {
  Mask {
    hatching_only: cover.hatching_only,
    margin: cover.margin,
    edge_index: EdgeIndex(chains, bounds),
  }
}

// Adds the spans that are hidden, in any order. Returns true if one of them is all of the ink.
pub fn Mask.add_hidden(edit self, edit hidden: List<Span>, ink: Segment) -> Bool {
  @contacts.clear()
  is_all_in_margin = @edge_index.any(ink, (edge, chain) => {
    if @margin > 0.0 and in_margin(ink, edge, @margin) is some(span) {
      hidden.push(span)
      if span == ink.span { return true }
    }

    if chain.is_closed and contact(ink, edge) is some(found) { @contacts.push(found) }
    false
  })

  is_all_in_margin or @add_enclosed(edit hidden, ink)
}

// Ink that only touches the margin is left whole, and an end that's touching it is right on it.
fn in_margin(ink: Segment, edge: Segment, margin: F64) -> Span? {
  allowance = max(ink.allowance(), segment.allowance(margin))
  if margin <= allowance or ink.part_near(edge, margin - allowance) is none { return none }
  within = try ink.part_near(edge, margin)
  touching = try ink.part_near(edge, margin + allowance)
  Span {
    left: if touching.left == ink.span.left { touching.left } else { within.left },
    right: if touching.right == ink.span.right { touching.right } else { within.right },
  }
}

// An end of either line that's touching the other is right on it, so rounding can't pick a side.
fn contact(ink: Segment, edge: Segment) -> Contact? {
  allowance = ink.allowance()
  near = try ink.part_near(edge, allowance)
  var on: Span? = none
  for end in [ink.span.left, ink.span.right] {
    if near.left <= end <= near.right { on = hull(on, Span.at(end)) }
  }

  for corner in [edge.from, edge.to] {
    along = ink.along(corner)
    is_between_ends = ink.span.left + allowance < along < ink.span.right - allowance
    if ink.across(corner).abs() < allowance and is_between_ends { on = hull(on, Span.at(along)) }
  }

  Contact { on: on else Span.at((near.left + near.right) / 2.0), near }
}

// The ink from one contact to the next is hidden if it has a part that's clear of every edge, and
// that part is enclosed. So ink that only touches is left whole, but a cut is right on the edge.
fn Mask.add_enclosed(edit self, edit hidden: List<Span>, ink: Segment) -> Bool {
  edit contacts = @contacts
  if contacts.is_empty() {
    if not @edge_index.encloses(ink.to) { return false }
    hidden.push(ink.span)
    return true
  }

  contacts.sort_by(one => one.near.left)
  contacts.push(Contact { on: Span.at(ink.span.right), near: Span.at(ink.span.right) })

  // Of contacts that overlap, the first to be touched may not be the first to be met.
  for index in reverse 1..contacts.size {
    contacts[index - 1].on.left = min(contacts[index - 1].on.left, contacts[index].on.left)
  }

  var left = ink.span.left, clear_from = ink.span.left
  for next in contacts {
    // In a pile of shapes, the last cover has often hidden the same ink already.
    span = Span { left, right: next.on.left }
    is_new =
      not (hidden.last() is some(last) and last.left <= span.left and span.right <= last.right)
    if is_new
        and clear_from < next.near.left
        and @edge_index.encloses(ink.at((clear_from + next.near.left) / 2.0)) {
      hidden.push(span)
    }

    left = max(left, next.on.right)
    clear_from = max(clear_from, next.near.right)
  }

  hidden.last() == ink.span
}
