import ./curve { Cell }
import ./model { Sample, view }
import ./ranges { Range }
import ./squares { Span, Square }

// From one pixel for the whole view, to 4 by 4 pixels for each address.
type SmallBits = Int where 0 <= it <= 6

fn addresses_at(scale: Scale, x: Int, y: Int) -> Span {
  corner = view.cells()
  side = 1 << scale.bits
  cell = Cell { x: u16(corner.left + 16 * x / side), y: u16(corner.top + 16 * y / side) }
  Square.around(curve.address_at(cell), scale.pixel_level()).span()
}

// Returns the territory that has all of a pixel's addresses.
fn sole_owner(all: [Range], span: Span) -> Text? {
  owner = model.owner_of(all, span.start)
  for address in span.start + 1..span.end {
    if model.owner_of(all, address) != owner { return none }
  }

  owner
}

// Works out each pixel by itself, from the ranges.
fn plain_picture(samples: [Sample], scale: Scale) -> List<u8> {
  all = model.ranges_of(samples)
  side = 1 << scale.bits
  spans = List.filled_by(side * side, i => addresses_at(scale, i % side, i / side))
  counts = spans.map(span => model.counts_in(all, span))
  owners = spans.map(span => sole_owner(all, span))

  List.filled_by(side * side, i => {
    (x, y) = (i % side, i / side)
    is_inland = 0 < x < side - 1
      and 0 < y < side - 1
      and [i - 1, i + 1, i - side, i + side].all(beside => owners[beside] == owners[i])
    ground = if counts[i].conflict > 0 {
      palette.hatch(x, y)
    } else {
      palette.ground(counts[i], spans[i].size())
    }

    if owners[i] is none or is_inland { ground } else { ground + palette.border_offset }
  })
}

test "the picture is the plain one" (samples: List<Sample>, bits: SmallBits) {
  scale = Scale { view, bits }
  flattened = Layers(model.ranges_of(samples), view.span())
  expect draw(flattened, scale, scale.bounds()).values == plain_picture(samples, scale)
}

test "any window matches the whole picture" (samples: List<Sample>, bits: SmallBits, at: [u8; 4]) {
  scale = Scale { view, bits }
  flattened = Layers(model.ranges_of(samples), view.span())
  side = 1 << bits
  (left, top) = (Int(at[0]) % side, Int(at[1]) % side)
  window = Rect.at(left, top, 1 + Int(at[2]) % (side - left), 1 + Int(at[3]) % (side - top))

  whole = draw(flattened, scale, scale.bounds())
  part = draw(flattened, scale, window)
  for y in window.top..window.bottom {
    for x in window.left..window.right { expect part.at(x, y) == whole.at(x, y) }
  }
}
