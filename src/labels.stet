// Chooses where each territory's name goes, and how large it is.
import parallel
import ./font { Lettering }
import ./grid { Rect }
import ./layers { Layers }
import ./rooms
import ./scale { Scale }
import ./squares { Span }

// `rooms` are in cells, so they serve for every zoom.
pub data Territory { name: Text, rooms: List<Rect> }

// All that a label draws is inside `plate`, which is a pixel larger than its lettering all round.
pub data Label { lettering: Lettering, plate: Rect }

const largest_size = 3

pub fn territories(flattened: Layers) -> List<Territory> {
  var spans = List.filled(flattened.names.size, List<Span>())
  for run in flattened.owners { spans[run.value].push(run.span) }
  parallel.filled_by(spans.size, i => Territory {
    name: flattened.names[i],
    rooms: rooms.find(spans[i]),
  })
}

pub fn place_all(all: [Territory], scale: Scale) -> List<Label> {
  all.filter_map(territory => place(territory, scale))
}

// Returns the largest label that fits, or none if the whole name doesn't fit anywhere.
fn place(territory: Territory, scale: Scale) -> Label? {
  for size in reverse 1..=largest_size {
    for room in territory.rooms {
      if fit(territory.name, size, scale.pixels(room)) is some(label) { return label }
    }
  }

  none
}

// Centers the name in a room of pixels.
fn fit(name: Str, size: Int, room: Rect) -> Label? {
  // The room's outermost pixels are left for the border.
  claim if result is some(label) { room.grown(-1).holds(label.plate) }

  // Small lettering may fill its room, but large lettering is only used where it has space.
  margin = if size == 1 { 2 } else { 8 * size }
  space = room.grown(-margin)
  if space.height() < font.glyph_height * size { return none }
  lettering = font.wrap(name, size, space.width())
  (width, height) = (lettering.width(), lettering.height())
  if width > space.width() or height > space.height() { return none }

  left = space.left + (space.width() - width) / 2
  top = space.top + (space.height() - height) / 2
  Label { lettering, plate: Rect.at(left, top, width, height).grown(1) }
}
