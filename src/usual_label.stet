// Finds a label's usual place, which is down the middle of one of its territory's rooms.
part of labels

const largest_size = 3

// Returns the largest label that fits in a room, or none if the whole name fits in none of them.
fn usual_label(territory: Territory, flattened: Layers, scale: Scale) -> Label? {
  // The plate is in one of the territory's rooms, clear of the border, and holds all the lettering.
  claim if result is some(label) {
    (any room in territory.rooms { is_clear_of_the_walls(label.plate, room, scale) })
      and label.holds_its_lettering()
  }

  claim if result is some(label) { spells(label.lettering, territory.name) }

  letters = font.letter_count(territory.name)
  for size in reverse 1..=largest_size {
    for room in territory.rooms {
      space = scale.pixels(room).grown(-margin(size))
      if letters > font.capacity(space, size) { continue }  // This saves wrapping a huge name.
      centered = centered_label(territory.name, size, space) else continue
      plate = least_cluttered(down_the_middle(centered.plate, space), flattened, scale)
      prove is_clear_of_the_walls(plate, room, scale)
      return Label { ..centered, plate }
    }
  }

  none
}

// Slides a plate to the places to try, from the middle of the space to its top and bottom.
fn down_the_middle(plate: Rect, space: Rect) -> List<Rect> {
  claim every slid in result {
    slid.width() == plate.width() and slid.height() == plate.height()
  }

  claim if space.holds(plate) {
    every slid in result { space.holds(slid) }
  }

  spare = space.height() - plate.height()
  [2, 1, 3, 0, 4].map(quarters => {
    Rect.at(plate.left, space.top + spare * quarters / 4, plate.width(), plate.height())
  })
}

// Returns the first plate with no alerts near it, and with ground that's all the same. Failing
// that, avoiding alerts counts for more. This is only a preference, and `place` still tests the
// answer.
fn least_cluttered(choices: [Rect], flattened: Layers, scale: Scale) -> Rect {
  claim choices.has(result)

  var best = choices[0], least_clutter = Int.max_value()
  for plate in choices {
    has_alerts = not scale.visible(flattened.alerts, plate.grown(palette.ring_reach)).is_empty()
    ground = scale.visible(flattened.access, plate)
    clutter = 2 * Int(has_alerts) + Int(ground.any(run => run.value != ground[0].value))
    if clutter == 0 { return plate }
    if clutter < least_clutter { (best, least_clutter) = (plate, clutter) }
  }

  best
}

spec fn is_clear_of_the_walls(plate: Rect, room: Rect, scale: Scale) -> Bool {
  opaque
  scale.pixels(room).grown(-1).holds(plate)
}
