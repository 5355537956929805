// Chooses where each territory's name goes, and how large it is.
import parallel
import ./clearings { Search }
import ./curve { Cell }
import ./font { Lettering, Shape, spells }
import ./grid { Rect }
import ./layers { Addresses, Layers, is_layer }
import ./obstacles { Obstacles, is_clear, shows_none }
import ./palette
import ./scale { Scale, has_address }
import ./squares { Square }
import ./territories { Territory, are_territories, is_of_view, is_owned_by, is_room_of }

// All that a label draws is inside `plate`, which is a dot larger than its lettering all round.
// The tiles that it touches share one copy of the lettering.
pub data Label { lettering: Frozen<Lettering>, plate: Rect }

pub spec fn Label.holds_its_lettering(self) -> Bool {
  @lettering.size > 0
    and @plate.right - @plate.left == @lettering.width() + 2 * @lettering.size
    and @plate.bottom - @plate.top == @lettering.height() + 2 * @lettering.size
}

const largest_size = 3

// Searching all of a vast, crowded territory is slow. It's only worth that at the smallest size,
// where the name would otherwise be lost.
const tries_for_large_lettering = 256

pub fn place_all(
  all: [Territory],
  flattened: Layers,
  obstacles: Obstacles,
  scale: Scale,
) -> List<Label> {
  proved require are_territories(all, flattened) and is_of_view(flattened, scale.view)
  proved require obstacles.are_of(flattened)

  // No label is where a mark or an outline would cut it, or over both a blocked address and one
  // with no rule.
  claim every label in result { is_clear(label.plate, flattened, scale) }

  // Each label is one territory's name, and its plate shows that territory's addresses alone.
  claim every label in result {
    any owner, name in flattened.names {
      spells(label.lettering, name)
        and label.holds_its_lettering()
        and fits(label.plate, flattened, scale, owner)
    }
  }

  prove every owner, territory in all {
    every room in territory.rooms {
      every plate: Rect {
        if is_clear_of_the_walls(plate, room, scale) { fits(plate, flattened, scale, owner) }
      }
    }
  } by {
    a_plate_in_a_room_fits(plate, room, flattened, scale, owner)
  }

  prove every owner, territory in all {
    every plate: Rect {
      if is_well_inside(plate, territory.addresses, scale) { fits(plate, flattened, scale, owner) }
    }
  }

  parallel
    .map(all, territory => place(territory, flattened, obstacles, scale))
    .filter_map(label => label)
}

// A label only leaves its usual place if that isn't clear. If no place is, it's left out, since it
// may neither hide a mark, an outline or a gap nor be drawn in part.
fn place(territory: Territory, flattened: Layers, obstacles: Obstacles, scale: Scale) -> Label? {
  proved require obstacles.are_of(flattened) and is_layer(territory.addresses)
  claim if result is some(label) {
    is_clear(label.plate, flattened, scale)
      and label.holds_its_lettering()
      and spells(label.lettering, territory.name)
  }

  claim if result is some(label) {
    is_well_inside(label.plate, territory.addresses, scale)
      or any room in territory.rooms { is_clear_of_the_walls(label.plate, room, scale) }
  }

  usual = try usual_label(territory, flattened, scale)
  if obstacles.unclear_places(usual.plate, scale) is none { return usual }
  moved_label(territory, usual.lettering.size, obstacles, scale)
}

// Tries every wrapping at every size up to `usual_size`, all over the territory.
fn moved_label(
  territory: Territory,
  usual_size: Int,
  obstacles: Obstacles,
  scale: Scale,
) -> Label? {
  proved require is_layer(territory.addresses)
  claim if result is some(label) {
    is_well_inside(label.plate, territory.addresses, scale)
      and label.holds_its_lettering()
      and spells(label.lettering, territory.name)
  }

  claim every flattened: Layers {
    if result is some(label) and obstacles.are_of(flattened) {
      is_clear(label.plate, flattened, scale)
    }
  }

  search = try Search.of(territory.addresses, scale)
  shapes = font.shapes(territory.name, Shape {
    width: search.bounds.width(),
    height: search.bounds.height(),
  })

  for size in reverse 1..=usual_size {
    enough_tries: Int? = if size == 1 { none } else { tries_for_large_lettering }
    for shape in shapes {
      (width, height) = plate_size(shape, size)
      space = search.find(obstacles, width, height, margin(size), enough_tries) else continue
      return centered_label(territory.name, size, space)
        else panic("the name wraps to each of its shapes")
    }
  }

  none
}

// The outermost pixels of a territory are left for its border. Large lettering also needs space
// around it.
fn margin(size: Int) -> Int {
  if size == 1 { 1 } else { 4 * size }
}

// Returns the largest label that fits in a room, or none if the whole name fits in none of them.
fn usual_label(territory: Territory, flattened: Layers, scale: Scale) -> Label? {
  // The plate is in one of the territory's rooms, clear of the border, and holds all the lettering.
  claim if result is some(label) {
    (any room in territory.rooms { is_clear_of_the_walls(label.plate, room, scale) })
      and label.holds_its_lettering()
  }

  claim if result is some(label) { spells(label.lettering, territory.name) }

  letters = font.letter_count(territory.name)
  for size in reverse 1..=largest_size {
    for room in territory.rooms {
      space = scale.pixels(room).grown(-margin(size))
      if letters > font.capacity(space, size) { continue }  // This saves wrapping a huge name.
      centered = centered_label(territory.name, size, space) else continue
      plate = least_cluttered(down_the_middle(centered.plate, space), flattened, scale)
      prove is_clear_of_the_walls(plate, room, scale)
      return Label { ..centered, plate }
    }
  }

  none
}

// Returns the name's label in the middle of the space, if it fits there.
fn centered_label(name: Str, size: Int, space: Rect) -> Label? {
  claim if result is some(label) {
    label.lettering.size == size and space.holds(label.plate) and spells(label.lettering, name)
  }

  claim if result is some(label) and size > 0 { label.holds_its_lettering() }

  inside = space.grown(-size)
  if inside.height() < font.glyph_height * size { return none }
  lettering = font.wrap(name, size, inside.width())
  (width, height) = plate_size(lettering.shape(), size)
  if width > space.width() or height > space.height() { return none }
  left = space.left + (space.width() - width) / 2
  top = space.top + (space.height() - height) / 2
  Label { lettering: Frozen.of(lettering), plate: Rect.at(left, top, width, height) }
}

// The width and height in pixels of the plate for some lettering.
fn plate_size(shape: Shape, size: Int) -> (Int, Int) {
  ((shape.width + 2) * size, (shape.height + 2) * size)
}

// Slides a plate to the places to try, from the middle of the space to its top and bottom.
fn down_the_middle(plate: Rect, space: Rect) -> List<Rect> {
  claim every slid in result {
    slid.width() == plate.width() and slid.height() == plate.height()
  }

  claim if space.holds(plate) {
    every slid in result { space.holds(slid) }
  }

  spare = space.height() - plate.height()
  [2, 1, 3, 0, 4].map(quarters => {
    Rect.at(plate.left, space.top + spare * quarters / 4, plate.width(), plate.height())
  })
}

// Returns the first plate with no alerts near it, and with ground that's all the same. Failing
// that, avoiding alerts counts for more. This is only a preference, and `place` still tests the
// answer.
fn least_cluttered(choices: [Rect], flattened: Layers, scale: Scale) -> Rect {
  claim choices.has(result)

  var best = choices[0], least_clutter = Int.max_value()
  for plate in choices {
    has_alerts = not scale.visible(flattened.alerts, plate.grown(palette.ring_reach)).is_empty()
    ground = scale.visible(flattened.access, plate)
    clutter = 2 * Int(has_alerts) + Int(ground.any(run => run.value != ground[0].value))
    if clutter == 0 { return plate }
    if clutter < least_clutter { (best, least_clutter) = (plate, clutter) }
  }

  best
}

// Whether the plate is in the picture, and every address under it or beside it is the owner's.
spec fn fits(plate: Rect, flattened: Layers, scale: Scale, owner: Int) -> Bool {
  opaque
  0 < plate.left
    and plate.right < 1 << scale.bits
    and 0 < plate.top
    and plate.bottom < 1 << scale.bits
    and every x in plate.left - 1..plate.right + 1 {
      every y in plate.top - 1..plate.bottom + 1 {
        every address: u32 {
          if scale.shows(x, y, address) { is_owned_by(flattened, address, owner) }
        }
      }
    }
}

spec fn is_well_inside(plate: Rect, addresses: Addresses, scale: Scale) -> Bool {
  opaque
  scale.bounds().holds(plate.grown(1))
    and shows_none(addresses, :missing_address, plate.grown(1), scale)
}

spec fn is_clear_of_the_walls(plate: Rect, room: Rect, scale: Scale) -> Bool {
  opaque
  scale.pixels(room).grown(-1).holds(plate)
}

proof fn a_plate_in_a_room_fits(
  plate: Rect,
  room: Rect,
  flattened: Layers,
  scale: Scale,
  owner: Int,
) {
  require is_room_of(room, flattened, owner) and is_of_view(flattened, scale.view)
  require is_clear_of_the_walls(plate, room, scale)
  claim fits(plate, flattened, scale, owner)

  a_room_is_in_the_view(flattened, scale.view, room, owner)
}

proof fn a_room_is_in_the_view(flattened: Layers, view: Square, room: Rect, owner: Int) {
  require is_room_of(room, flattened, owner) and is_of_view(flattened, view)
  claim view.cells().holds(room)
  claim every address: u32 {
    if has_address(room, address) { is_owned_by(flattened, address, owner) }
  } by {
    curve.every_address_has_its_own_cell(address, curve.cell_of(address))
  }

  squares.cells_hold_the_addresses(view, Cell { x: u16(room.left), y: u16(room.top) })
  squares.cells_hold_the_addresses(view, Cell { x: u16(room.right - 1), y: u16(room.bottom - 1) })
}
