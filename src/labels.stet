// Chooses where each territory's name goes, and how large it is.
part usual_label, moved_label, proofs/labels

import parallel
import ./clearings { Search }
import ./curve { Cell }
import ./font { Lettering, Shape, spells }
import ./grid { Rect }
import ./layers { Layers }
import ./obstacles { Obstacles, is_clear, shows_none }
import ./palette
import ./runs { Addresses, is_layer }
import ./scale { Scale, has_address }
import ./squares { Square }
import ./territories { Territory, are_territories, is_of_view, is_owned_by, is_room_of }

// All that a label draws is inside `plate`, which is a dot larger than its lettering all round.
// The tiles that it touches share one copy of the lettering.
pub data Label { lettering: Frozen<Lettering>, plate: Rect }

pub spec fn Label.holds_its_lettering(self) -> Bool {
  @lettering.size > 0
    and @plate.right - @plate.left == @lettering.width() + 2 * @lettering.size
    and @plate.bottom - @plate.top == @lettering.height() + 2 * @lettering.size
}

pub fn place_all(
  all: [Territory],
  flattened: Layers,
  obstacles: Obstacles,
  scale: Scale,
) -> List<Label> {
  proved require are_territories(all, flattened) and is_of_view(flattened, scale.view)
  proved require obstacles.are_of(flattened)

  // No label is where a mark or an outline would cut it, or over both a blocked address and one
  // with no rule.
  claim every label in result { is_clear(label.plate, flattened, scale) }

  // Each label is one territory's name, and its plate shows that territory's addresses alone.
  claim every label in result {
    any owner, name in flattened.names {
      spells(label.lettering, name)
        and label.holds_its_lettering()
        and fits(label.plate, flattened, scale, owner)
    }
  }

  prove every owner, territory in all {
    every room in territory.rooms {
      every plate: Rect {
        if is_clear_of_the_walls(plate, room, scale) { fits(plate, flattened, scale, owner) }
      }
    }
  } by {
    a_plate_in_a_room_fits(plate, room, flattened, scale, owner)
  }

  prove every owner, territory in all {
    every plate: Rect {
      if is_well_inside(plate, territory.addresses, scale) { fits(plate, flattened, scale, owner) }
    }
  }

  parallel
    .map(all, territory => place(territory, flattened, obstacles, scale))
    .filter_map(label => label)
}

// A label only leaves its usual place if that isn't clear. If no place is, it's left out, since it
// may neither hide a mark, an outline or a gap nor be drawn in part.
fn place(territory: Territory, flattened: Layers, obstacles: Obstacles, scale: Scale) -> Label? {
  proved require obstacles.are_of(flattened) and is_layer(territory.addresses)
  claim if result is some(label) {
    is_clear(label.plate, flattened, scale)
      and label.holds_its_lettering()
      and spells(label.lettering, territory.name)
  }

  claim if result is some(label) {
    is_well_inside(label.plate, territory.addresses, scale)
      or any room in territory.rooms { is_clear_of_the_walls(label.plate, room, scale) }
  }

  usual = try usual_label(territory, flattened, scale)
  if obstacles.unclear_places(usual.plate, scale) is none { return usual }
  moved_label(territory, usual.lettering.size, obstacles, scale)
}

// The outermost pixels of a territory are left for its border. Large lettering also needs space
// around it.
fn margin(size: Int) -> Int {
  if size == 1 { 1 } else { 4 * size }
}

// Returns the name's label in the middle of the space, if it fits there.
fn centered_label(name: Str, size: Int, space: Rect) -> Label? {
  claim if result is some(label) {
    label.lettering.size == size and space.holds(label.plate) and spells(label.lettering, name)
  }

  claim if result is some(label) and size > 0 { label.holds_its_lettering() }

  inside = space.grown(-size)
  if inside.height() < font.glyph_height * size { return none }
  lettering = font.wrap(name, size, inside.width())
  (width, height) = plate_size(lettering.width(), lettering.height(), size)
  if width > space.width() or height > space.height() { return none }
  left = space.left + (space.width() - width) / 2
  top = space.top + (space.height() - height) / 2
  Label { lettering: Frozen.of(lettering), plate: Rect.at(left, top, width, height) }
}

// The width and height of the plate for lettering of this width and height, all in pixels.
fn plate_size(width: Int, height: Int, size: Int) -> (Int, Int) {
  (width + 2 * size, height + 2 * size)
}

// Whether the plate is in the picture, and every address under it or beside it is the owner's.
spec fn fits(plate: Rect, flattened: Layers, scale: Scale, owner: Int) -> Bool {
  opaque
  0 < plate.left
    and plate.right < 1 << scale.bits
    and 0 < plate.top
    and plate.bottom < 1 << scale.bits
    and every x in plate.left - 1..plate.right + 1 {
      every y in plate.top - 1..plate.bottom + 1 {
        every address: u32 {
          if scale.shows(x, y, address) { is_owned_by(flattened, address, owner) }
        }
      }
    }
}
