// Parts of a straight line, such as a row of hatching or a step of ink.

// What's from one distance along a line to another. `left` is the lesser, whichever way it points.
pub data Span { left: F64, right: F64 }

// Just one place.
pub fn Span.at(along: F64) -> Span { Span { left: along, right: along } }

// Whether the two share more than this length.
pub fn Span.overlaps(self, other: Span, length: F64) -> Bool {
  min(@right, other.right) - max(@left, other.left) > length
}

// The part that's in both, even if that's just one place.
pub fn intersection(a: Span, b: Span) -> Span? {
  (left, right) = (max(a.left, b.left), min(a.right, b.right))
  if left <= right { Span { left, right } } else { none }
}

// The least span that holds both.
pub fn hull(first: Span?, second: Span?) -> Span? {
  a = first else return second
  b = second else return first
  Span { left: min(a.left, b.left), right: max(a.right, b.right) }
}

// The same places, as spans that are in order and apart.
pub fn merged(take spans: List<Span>) -> List<Span> {
  if spans.size < 2 { return spans }
  spans.sort_by(span => span.left)
  var joined = List<Span>()
  for span in spans {
    if edit joined.last() is some(last) and span.left <= last.right {
      last.right = max(last.right, span.right)
    } else {
      joined.push(span)
    }
  }

  joined
}
