// Finds what the layers in front hide of a step of ink, from one point of a stroke to the next.
import ../geometry/index { Bounds, Index, nowhere, room_per_item }
import ../geometry/rows { Span }
import ../geometry/segment { Segment }
import ../hand/stroke { Role, Stroke }
import ../output/ink { as_painted }
import ./cover { Cover, Mask }

// A layer holds the strokes that have its id. Its cover hides the strokes of earlier layers.
pub data Layer { id: Text, cover: Cover? = none }

// `masks` go from back to front, and `first_in_front` has the first one that's after each layer.
pub type Stack { masks: List<Mask>, mask_index: Index, first_in_front: Map<Text, Size> }

// It can only hide these strokes, since its index goes no farther than their ink.
pub fn Stack.new(layers: [Layer], strokes: [Stroke]) -> Stack {
  var masks = List<Mask>(), first_in_front = Map<Text, Size>()
  for layer in layers {
    if layer.cover is some(given) { masks.push(Mask(given)) }
    first_in_front[layer.id] = masks.size
  }

  var bounds = nowhere, room = room_per_item * masks.size
  for stroke in strokes {
    room += stroke.points.size
    for given in stroke.points {
      if as_painted(given) is some(good) { bounds.add(Bounds.of(good.at, good.at)) }
    }
  }

  // Even a single mask is worth ruling out, since it may have any number of edges.
  mask_index = Index(masks.map(mask => mask.bounds), bounds, room, few: 0)
  Stack { masks, mask_index, first_in_front }
}

// The first mask that can hide a shape's strokes. A shape with no layer is behind them all.
pub fn Stack.first_over(self, shape_id: Str) -> Size { @first_in_front.get(shape_id) else 0 }

// The spans that the masks from `first` on hide, in order and apart.
pub fn Stack.hidden_on(edit self, step: Segment, role: Role, first: Size) -> List<Span> {
  var hidden = List<Span>(), ink = step.stretch_from(step.span.left)
  loop {
    @mask_index.refine((number, center, radius) => @masks[number].reaches(center, radius))

    // Once one mask hides all of the ink, there's no need to ask the rest.
    _ = @mask_index.any_near(ink, ink.allowance(), first, number => {
      edit mask = @masks[number]
      (role is :hatching or not mask.hatching_only) and mask.add_hidden(edit hidden, ink)
    })

    if ink.span.right == step.span.right { return merged(hidden) }
    ink = step.stretch_from(ink.span.right)
  }
}

fn merged(take spans: List<Span>) -> List<Span> {
  spans.sort_by(span => span.left)
  var joined = List<Span>()
  for span in spans {
    if edit joined.last() is some(last) and span.left <= last.right {
      last.right = max(last.right, span.right)
    } else {
      joined.push(span)
    }
  }

  joined
}
