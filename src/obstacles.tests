import ./model { Sample, Scene, view }
import ./picture
import ./ranges { Kind, Range }
import ./squares { Span }

// Whether a plate of 3 by 3 pixels would be cut, at each distance from the left half of the view.
fn cuts_beside(left_half: [Kind]) -> List<Bool> {
  all = left_half.map(kind => Range { kind, span: Span { start: 0, end: 1 << 31 } })
  obstacles = Obstacles(Layers(all, squares.everything.span()))
  scale = Scale { view: squares.everything, bits: 5 }
  [-4, -3, 0, 1, 2].map(
    distance => obstacles.cut_places(Rect.at(16 + distance, 9, 3, 3), scale) is not none
  )
}

expect cuts_beside([:alert]) == [true, true, true, true, false]
expect cuts_beside([:allow, :deny]) == [false, true, true, false, false]
expect cuts_beside([:allow]) == [false, true, false, false, false]
expect cuts_beside([:deny]) == [false, false, false, false, false]

type Side = Int where 1 <= it <= 9

// Tries a plate at every place in a small picture, and compares with what's drawn and counted
// there.
fn check_every_place(all: [Range], scale: Scale, width: Side, height: Side) {
  flattened = Layers(all.map(range => Range { ..range, name: none }), scale.view.span())
  obstacles = Obstacles(flattened)
  clear = model.clear_places(
    picture.draw(flattened, [model.veil(scale)], scale, scale.bounds()),
    model.counts_grid(all, :all_matches, scale),
    width,
    height,
  )
  for y in 1..32 - height {
    for x in 1..32 - width {
      found = obstacles.unclear_places(Rect.at(x, y, width, height), scale)
      expect (found is none) == clear.has((x, y))
      if found is some(places) {
        expect places.has(x, y) and not clear.any(place => places.has(place.0, place.1))
      }
    }
  }
}

test "just the places that are cut in the picture, or over a gap, are ruled out" (
  scene: Scene,
  width: Side,
  height: Side,
) {
  check_every_place(scene.ranges(), Scale { view: scene.view(), bits: 5 }, width, height)
}

test "it's the same where an address has several pixels" (
  samples: List<Sample>,
  width: Side,
  height: Side,
) {
  check_every_place(model.ranges_of(samples), Scale { view, bits: 5 }, width, height)
}
