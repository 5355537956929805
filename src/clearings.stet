// Searches the whole of a territory for a place where a label's plate is clear of obstacles.
import parallel
import ./grid { Rect }
import ./layers { Layers }
import ./obstacles { Obstacles, is_clear, places_near, shows_none }
import ./runs { Addresses, is_layer }
import ./scale { Scale }

// One territory at one zoom. `squares` are its whole pixels, with the largest square first.
pub type Search {
  pub readonly addresses: read Addresses,
  pub readonly scale: Scale,
  pub readonly bounds: Rect,
  squares: List<Rect>,
}

// Returns none if no pixel is wholly the territory's.
pub fn Search.of(addresses: Addresses, scale: Scale) -> Search? {
  claim if result is some(search) { search.addresses == addresses and search.scale == scale }

  whole = addresses.filter_map(run => run.span.whole_squares(scale.pixel_level()))
  var squares = whole.flat_map(span => span.squares()).map(square => scale.pixels(square.cells()))
  squares.sort_by_int(square => -square.width())

  var bounds = try squares.first()
  for square in squares { bounds = bounds.joined(square) }
  Search { addresses, squares, bounds, scale }
}

// Returns a plate of this size that is clear, and at least `margin` pixels inside the
// territory. It finds one if there is one, unless it gives up after `enough_tries`.
//
// Each round tries the middle of every rectangle of untried places. Whatever is in the way rules
// out many at once, and the next round tries the parts around those.
pub fn Search.find(
  self,
  obstacles: Obstacles,
  width: Int,
  height: Int,
  margin: Int,
  enough_tries: Int? = none,
) -> Rect? {
  claim if result is some(plate) and is_layer(@addresses) {
    @scale.bounds().holds(plate.grown(margin))
      and shows_none(@addresses, :missing_address, plate.grown(margin), @scale)
  }

  claim every flattened: Layers {
    if result is some(plate) and obstacles.are_of(flattened) { is_clear(plate, flattened, @scale) }
  }

  var untried = @places(width, height, margin), tries = 0
  while not untried.is_empty() {
    invariant every places in untried { are_in_the_picture(places, width, height, margin, @scale) }

    plates = untried.map(places => {
      Rect.at(
        (places.left + places.right - 1) / 2,
        (places.top + places.bottom - 1) / 2,
        width,
        height,
      )
    })

    ruled_out = parallel.map(plates, plate => {
      places_near(@addresses, :missing_address, plate, margin, @scale)
        else obstacles.unclear_places(plate, @scale)
    })

    var rest = List<Rect>()
    for i, plate in plates {
      hole = ruled_out[i] else return plate
      for part in untried[i].around(hole) {
        if part.width() > 0 and part.height() > 0 { rest.push(part) }
      }
    }

    tries += plates.size
    if enough_tries is some(enough) and tries >= enough { break }
    untried = rest
  }

  none
}

// Returns the places to start from, as top left pixels. The territory has to reach some way around
// a plate's middle, so that can't be in one of its small squares.
fn Search.places(self, width: Int, height: Int, margin: Int) -> List<Rect> {
  claim every places in result { are_in_the_picture(places, width, height, margin, @scale) }

  reach = (min(width, height) - 1) / 2 + margin
  large = @squares[..@squares.partition_point(square => 2 * square.width() - 1 > reach)]
  inside = @scale.bounds().grown(-margin)
  allowed = Rect { ..inside, right: inside.right - width + 1, bottom: inside.bottom - height + 1 }
  large.filter_map(square => square.moved(-width / 2, -height / 2).overlap(allowed))
}

spec fn are_in_the_picture(
  places: Rect,
  width: Int,
  height: Int,
  margin: Int,
  scale: Scale,
) -> Bool {
  margin <= places.left < places.right <= (1 << scale.bits) - margin - width + 1
    and margin <= places.top < places.bottom <= (1 << scale.bits) - margin - height + 1
}
