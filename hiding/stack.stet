// Finds what the layers in front hide of a step of ink, from one point of a stroke to the next.
import ../geometry/bounds { Bounds, nowhere }
import ../geometry/chain { Chain, chains_of }
import ../geometry/index { AreaIndex }
import ../geometry/segment { Segment }
import ../geometry/span { Span, merged }
import ../hand/stroke { Role, Stroke }
import ../output/ink { as_painted }
import ./cover { Cover, Mask }

// Edges that cross each other need more cells, the more ink is scattered among them.
const room_per_point = 4

// A layer holds the strokes that have its id. Its cover hides the strokes of earlier layers.
pub data Layer { id: Text, cover: Cover? = none }

// `masks` go from back to front, and `first_in_front` has the first one that's after each layer.
// Each mask is an area in `mask_index`.
pub type Stack { masks: List<Mask>, mask_index: AreaIndex, first_in_front: Map<Text, Size> }

// It can only hide these strokes, since its indexes go no farther than their ink.
pub fn Stack.new(layers: [Layer], strokes: [Stroke]) -> Stack {
  var bounds = nowhere, room = 0
  for stroke in strokes {
    room += room_per_point * stroke.points.size
    for given in stroke.points {
      if as_painted(given) is some(good) { bounds.add(Bounds.at(good.at)) }
    }
  }

  var masks = List<Mask>(), chains = List<Chain>(), first_in_front = Map<Text, Size>()
  for layer in layers {
    if layer.cover is some(given) {
      own = chains_of(masks.size, given.outline, given.holes, given.margin)
      chains.extend(own)
      masks.push(Mask(given, own, bounds))
    }

    first_in_front[layer.id] = masks.size
  }

  Stack { masks, mask_index: AreaIndex(chains, bounds, room), first_in_front }
}

// The first mask that can hide a shape's strokes. A shape with no layer is behind them all.
pub fn Stack.first_over(self, shape_id: Str) -> Size { @first_in_front.get(shape_id) else 0 }

// The spans that the masks from `first` on hide, in order and apart.
pub fn Stack.hidden_on(edit self, step: Segment, role: Role, first: Size) -> List<Span> {
  var hidden = List<Span>(), ink = step.stretch_from(step.span.left)
  loop {
    // Once one mask hides all of the ink, there's no need to ask the rest.
    _ = @mask_index.any(ink, first, (number, presence) => {
      edit mask = @masks[number]
      if mask.hatching_only and role is not :hatching { return false }
      if presence is :possible { return mask.add_hidden(edit hidden, ink) }
      hidden.push(ink.span)
      true
    })

    if ink.span.right == step.span.right { return merged(hidden) }
    ink = step.stretch_from(ink.span.right)
  }
}
