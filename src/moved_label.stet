// Finds another place for a label whose usual one isn't clear.
part of labels

// Searching all of a vast, crowded territory is slow. It's only worth that at the smallest size,
// where the name would otherwise be lost.
const tries_for_large_lettering = 256

// Tries every wrapping at every size up to `usual_size`, all over the territory.
fn moved_label(
  territory: Territory,
  usual_size: Int,
  obstacles: Obstacles,
  scale: Scale,
) -> Label? {
  proved require is_layer(territory.addresses)
  claim if result is some(label) {
    is_well_inside(label.plate, territory.addresses, scale)
      and label.holds_its_lettering()
      and spells(label.lettering, territory.name)
  }

  claim every flattened: Layers {
    if result is some(label) and obstacles.are_of(flattened) {
      is_clear(label.plate, flattened, scale)
    }
  }

  search = try Search.of(territory.addresses, scale)
  shapes = font.shapes(territory.name, Shape {
    width: search.bounds.width(),
    height: search.bounds.height(),
  })

  for size in reverse 1..=usual_size {
    enough_tries: Int? = if size == 1 { none } else { tries_for_large_lettering }
    for shape in shapes {
      (width, height) = plate_size(shape.width * size, shape.height * size, size)
      space = search.find(obstacles, width, height, margin(size), enough_tries) else continue
      return centered_label(territory.name, size, space)
        else panic("the name wraps to each of its shapes")
    }
  }

  none
}

spec fn is_well_inside(plate: Rect, addresses: Addresses, scale: Scale) -> Bool {
  opaque
  scale.bounds().holds(plate.grown(1))
    and shows_none(addresses, :missing_address, plate.grown(1), scale)
}
