// Finds what one cover hides of a straight stretch of ink.
import ../geometry/contour { Contour, Point, max_magnitude, point }
import ../geometry/index { Bounds, Index, nowhere, room_per_item }
import ../geometry/rows { Span }
import ../geometry/segment { Segment, allowance, hull }

// Hides what's inside the outline and outside every hole, and whatever is nearer than the margin to
// any of them.
pub data Cover {
  outline: Contour,
  holes: List<Contour> = [],
  margin: F64 = 0.0,
  hatching_only: Bool = false,
}

// Contour 0 is the outline, and the others are holes.
data Edge { line: Segment, contour: Size, is_closed: Bool }

// Ink meets an edge `on` one place, or on a stretch if it runs along it. It's touching the edge all
// along `near`, which is wider the more gently they meet.
data Contact { on: Span, near: Span }

// A cover that's ready for use. `probe` is the last place that was tested, and `entered` has the
// contours around it. The next place is usually close by, so few edges are crossed on the way.
pub type Mask {
  pub readonly hatching_only: Bool,
  pub readonly bounds: Bounds,
  margin: F64,
  edges: List<Edge>,
  edge_index: Index,
  probe: Point,
  entered: Set<Size>,
}

pub fn Mask.new(cover: Cover) -> Mask {
  var edges = edges_of(cover.outline, 0)
  for index, hole in cover.holes { edges.append(edges_of(hole, index + 1)) }

  boxes = edges.map(edge => Bounds.of(edge.line.from, edge.line.to))
  var bounds = nowhere
  for box in boxes { bounds.add(box) }

  Mask {
    hatching_only: cover.hatching_only,
    bounds: bounds.grown(cover.margin),
    margin: cover.margin,
    edge_index: Index(boxes, bounds, room_per_item * edges.size, few: 4),
    edges,
    probe: point(-2.0 * max_magnitude, 0.0),
    entered: Set(),
  }
}

// A contour of one point has an edge with no length.
fn edges_of(contour: Contour, number: Size) -> List<Edge> {
  Contour { points, is_closed } = contour
  count = if is_closed or points.size < 2 { points.size } else { points.size - 1 }
  List.filled_by(count, index => Edge {
    line: Segment(points[index], points[(index + 1) % points.size]),
    contour: number,
    is_closed,
  })
}

// Adds the spans that are hidden, in any order. Returns true if one of them is all of the ink.
pub fn Mask.add_hidden(edit self, edit hidden: List<Span>, ink: Segment) -> Bool {
  var contacts = List<Contact>()
  @refine()
  is_all_in_margin = @edge_index.any_near(ink, @reach(ink), 0, number => {
    edge = @edges[number]
    if in_margin(ink, edge.line, @margin) is some(span) {
      hidden.push(span)
      if span == ink.span { return true }
    }

    if edge.is_closed and contact(ink, edge.line) is some(found) { contacts.push(found) }
    false
  })

  is_all_in_margin or @add_enclosed(edit hidden, ink, contacts)
}

// Whether it may hide any place within a radius of a center.
pub fn Mask.reaches(edit self, center: Point, radius: F64) -> Bool {
  dot = Segment(center, center)
  distance = radius + @reach(dot)
  @refine()
  @edge_index.any_near(dot, distance, 0, number => @edges[number].line.is_within(distance, center))
    or @encloses(center)
}

// An edge that's farther than this from some ink makes no difference to it.
fn Mask.reach(self, ink: Segment) -> F64 { @margin + 2.0 * margin_slack(ink, @margin) }

fn Mask.refine(edit self) {
  @edge_index.refine((number, center, radius) => @edges[number].line.is_within(radius, center))
}

fn margin_slack(ink: Segment, margin: F64) -> F64 { max(ink.allowance(), allowance(margin)) }

// Ink that only touches the margin is left whole, and an end that's touching it is right on it.
fn in_margin(ink: Segment, edge: Segment, margin: F64) -> Span? {
  slack = margin_slack(ink, margin)
  if margin <= slack or ink.part_near(edge, margin - slack) is none { return none }
  within = try ink.part_near(edge, margin)
  touching = try ink.part_near(edge, margin + slack)
  Span {
    left: if touching.left == ink.span.left { touching.left } else { within.left },
    right: if touching.right == ink.span.right { touching.right } else { within.right },
  }
}

// An end of either line that's touching the other is right on it, so rounding can't pick a side.
fn contact(ink: Segment, edge: Segment) -> Contact? {
  slack = ink.allowance()
  near = try ink.part_near(edge, slack)
  var on: Span? = none
  for end in [ink.span.left, ink.span.right] {
    if near.left <= end <= near.right { on = hull(on, spot(end)) }
  }

  for corner in [edge.from, edge.to] {
    along = ink.along(corner)
    if ink.across(corner).abs() < slack and ink.span.left + slack < along < ink.span.right - slack {
      on = hull(on, spot(along))
    }
  }

  Contact { on: on else spot((near.left + near.right) / 2.0), near }
}

fn spot(along: F64) -> Span { Span { left: along, right: along } }

// The ink from one contact to the next is hidden if it has a part that's clear of every edge, and
// that part is enclosed. So ink that only touches is left whole, but a cut is right on the edge.
fn Mask.add_enclosed(
  edit self,
  edit hidden: List<Span>,
  ink: Segment,
  take contacts: List<Contact>,
) -> Bool {
  if contacts.is_empty() {
    if not @encloses(ink.to) { return false }
    hidden.push(ink.span)
    return true
  }

  contacts.sort_by(one => one.near.left)
  contacts.push(Contact { on: spot(ink.span.right), near: spot(ink.span.right) })

  // Of contacts that overlap, the first to be touched may not be the first to be met.
  for index in reverse 1..contacts.size {
    contacts[index - 1].on.left = min(contacts[index - 1].on.left, contacts[index].on.left)
  }

  var left = ink.span.left, clear_from = ink.span.left
  for next in contacts {
    if clear_from < next.near.left and @encloses(ink.at((clear_from + next.near.left) / 2.0)) {
      hidden.push(Span { left, right: next.on.left })
    }

    left = max(left, next.on.right)
    clear_from = max(clear_from, next.near.right)
  }

  hidden.last() == ink.span
}

// The place mustn't be touching a closed contour.
fn Mask.encloses(edit self, at: Point) -> Bool {
  if not @bounds.meets(Bounds.of(at, at)) { return false }
  way = Segment(@probe, at)
  _ = @edge_index.any_near(way, way.allowance(), 0, number => {
    edge = @edges[number]
    if edge.is_closed and way.crosses(edge.line) { toggle(edit @entered, edge.contour) }
    false
  })

  @probe = at
  @entered.size == 1 and @entered.has(0)
}

fn toggle(edit entered: Set<Size>, contour: Size) {
  if entered.has(contour) { _ = entered.swap_remove(contour) } else { entered.add(contour) }
}
