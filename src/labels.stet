// Chooses where each territory's name goes, and how large it is.
import parallel
import ./font { Lettering }
import ./grid { Rect }
import ./layers { Layers }
import ./palette
import ./rooms
import ./scale { Scale }
import ./squares { Span }

// `rooms` are in cells, so they serve for every zoom.
pub data Territory { name: Text, rooms: List<Rect> }

// All that a label draws is inside `plate`, which is a dot larger than its lettering all round.
pub data Label { lettering: Lettering, plate: Rect }

const largest_size = 3

pub fn territories(flattened: Layers) -> List<Territory> {
  var spans = List.filled(flattened.names.size, List<Span>())
  for run in flattened.owners { spans[run.value].push(run.span) }
  parallel.filled_by(spans.size, i => Territory {
    name: flattened.names[i],
    rooms: rooms.find(spans[i]),
  })
}

pub fn place_all(all: [Territory], flattened: Layers, scale: Scale) -> List<Label> {
  parallel.map(all, territory => place(territory, flattened, scale)).filter_map(label => label)
}

// Returns the largest label that fits, or none if the whole name doesn't fit anywhere.
fn place(territory: Territory, flattened: Layers, scale: Scale) -> Label? {
  // The plate is in one of the territory's rooms, clear of the border, and holds all the lettering.
  claim if result is some(label) {
    (any room in territory.rooms { scale.pixels(room).grown(-1).holds(label.plate) })
      and label.plate.width() == label.lettering.width() + 2 * label.lettering.size
      and label.plate.height() == label.lettering.height() + 2 * label.lettering.size
  }

  for size in reverse 1..=largest_size {
    for room in territory.rooms {
      // The outermost pixels are left for the border. Large lettering also needs space around it.
      space = scale.pixels(room).grown(if size == 1 { -1 } else { -4 * size })
      lettering = fit(territory.name, size, space) else continue
      plate = clearest_plate(plates(lettering, space), flattened, scale)
      prove scale.pixels(room).grown(-1).holds(plate)
      return Label { lettering, plate }
    }
  }

  none
}

// Returns the name's lettering, if that fits in the space with its plate.
fn fit(name: Str, size: Int, space: Rect) -> Lettering? {
  claim if result is some(lettering) {
    lettering.size == size
      and lettering.width() + 2 * size <= space.width()
      and lettering.height() + 2 * size <= space.height()
  }

  inside = space.grown(-size)
  if inside.height() < font.glyph_height * size { return none }
  lettering = font.wrap(name, size, inside.width())
  if lettering.width() > inside.width() or lettering.height() > inside.height() { return none }
  lettering
}

// Returns the places to try, from the middle of the space to its top and bottom.
fn plates(lettering: Lettering, space: Rect) -> List<Rect> {
  claim every plate in result {
    plate.width() == lettering.width() + 2 * lettering.size
      and plate.height() == lettering.height() + 2 * lettering.size
  }

  claim if lettering.width() + 2 * lettering.size <= space.width()
      and lettering.height() + 2 * lettering.size <= space.height() {
    every plate in result { space.holds(plate) }
  }

  width = lettering.width() + 2 * lettering.size
  height = lettering.height() + 2 * lettering.size
  left = space.left + (space.width() - width) / 2
  [2, 1, 3, 0, 4].map(quarters => {
    Rect.at(left, space.top + (space.height() - height) * quarters / 4, width, height)
  })
}

// Marks would cover a label, and a label would cover a small gap in the firewall. So this prefers
// a place with no alerts, and then one where the ground is all the same.
fn clearest_plate(choices: [Rect], flattened: Layers, scale: Scale) -> Rect {
  claim choices.has(result)

  var best = choices[0], least_clutter = Int.max_value()
  for plate in choices {
    has_alerts = not scale.visible(flattened.alerts, plate.grown(palette.ring_reach)).is_empty()
    ground = scale.visible(flattened.access, plate)
    clutter = 2 * Int(has_alerts) + Int(ground.any(run => run.value != ground[0].value))
    if clutter == 0 { return plate }
    if clutter < least_clutter { (best, least_clutter) = (plate, clutter) }
  }

  best
}
