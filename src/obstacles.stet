// Finds what would cut into a label's plate, without drawing anything. An answer rules out many
// places at once, so a search needn't try every pixel.
import ./curve { Cell, Level }
import ./grid { Rect }
import ./layers { Counts, Layers, Run, append_run, touching }
import ./palette
import ./scale { Scale }
import ./squares { Square, area }

// The addresses that get a mark or an outline. They serve for every zoom.
pub type Obstacles { flagged: Addresses, open: Addresses, conflicts: Addresses }

// A layer that only says which addresses are in it. Its runs never touch.
pub type Addresses = List<Run<Bool>>

pub fn Obstacles.new(flattened: Layers) -> Obstacles {
  Obstacles {
    flagged: addresses_with(flattened.alerts, counts => counts.alerts),
    open: addresses_with(flattened.access, counts => counts.open),
    conflicts: addresses_with(flattened.access, counts => counts.conflict),
  }
}

fn addresses_with(layer: [Run<Counts>], count: fn(Counts) -> Int) -> Addresses {
  var found = List<Run<Bool>>()
  for run in layer {
    if count(run.value) > 0 { append_run(edit found, run.span, true) }
  }

  found
}

// Returns none if no mark or outline would be on the plate. Otherwise it returns some places where
// a plate of this size would be cut, including this one. A place is a plate's top left pixel.
pub fn Obstacles.cut_places(self, plate: Rect, scale: Scale) -> Rect? {
  if places_near(@flagged, :any_address, plate, palette.ring_reach, scale) is some(marked) {
    return marked
  }

  // A conflict's outline and the bare ground around it lie on both sides of the conflict's edge.
  if places_near(@conflicts, :any_address, plate, 1, scale) is some(hatched) {
    return in_both(hatched, try places_near(@conflicts, :no_address, plate, 1, scale))
  }

  // An opening's outline lies only on the open side.
  open = try places_near(@open, :any_address, plate, 0, scale)
  in_both(open, try places_near(@open, :no_address, plate, 1, scale))
}

fn in_both(a: Rect, b: Rect) -> Rect { a.overlap(b) else panic("both have the plate's own place") }

// The pixels to look for: those that have an address of a layer, that have none, or that lack one.
pub type Sought = any_address | no_address | any_gap

// Looks for such pixels within `reach` of the plate, and returns the places from which a plate of
// this size would reach the ones that it found.
pub fn places_near<T: Plain>(
  runs: [Run<T>],
  sought: Sought,
  plate: Rect,
  reach: Int,
  scale: Scale,
) -> Rect? {
  cells = scale.cells(plate.grown(reach))
  middle = Cell {
    x: u16((cells.left + cells.right - 1) / 2),
    y: u16((cells.top + cells.bottom - 1) / 2),
  }

  probe = Probe { sought, cells, pixel_level: scale.pixel_level(), first: curve.address_at(middle) }
  found = scale.pixels((try probe.find_in_view(runs, scale.view)).cells()).grown(reach)
  Rect { ..found, left: found.left - plate.width() + 1, top: found.top - plate.height() + 1 }
}

// It looks outward from the address `first`, since what's in the middle of a plate rules out the
// most places around it.
data Probe { sought: Sought, cells: Rect, pixel_level: Level, first: u32 }

// It's much quicker to start from a square of about the cells' size, and widen that as needed. But
// if all of one is as sought, a larger one may be too, and would rule out more.
fn Probe.find_in_view<T: Plain>(self, runs: [Run<T>], view: Square) -> Square? {
  for level in u64(@cells.width()).bit_width()..view.level by 2 {
    nearby = Square.around(@first, level)
    match @find(runs, nearby) {
      some(found) => if found != nearby { return found } else { break }
      none => if nearby.cells().holds(@cells) { return none }
    }
  }

  @find(runs, view)
}

// Returns a part of the square that overlaps the cells, and whose pixels are all as sought.
fn Probe.find<T: Plain>(self, runs: [Run<T>], square: Square) -> Square? {
  if square.cells().overlap(@cells) is none { return none }
  inside = touching(runs, square.span())
  is_full =
    inside.first() is some(run) and run.span.start <= square.start and square.end() <= run.span.end
  if inside.is_empty() or is_full or square.level <= @pixel_level {
    is_sought = match @sought {
      :any_address => not inside.is_empty()
      :no_address => inside.is_empty()
      :any_gap => not is_full
    }

    return if is_sought { square } else { none }
  }

  level = square.level - 1
  nearest = Int(@first) / area(level) % 4
  for step in 0..4 {
    part = Square { start: square.start + (nearest + step) % 4 * area(level), level }
    if @find(inside, part) is some(found) { return found }
  }

  none
}
