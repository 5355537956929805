// Finds what would cut into a label's plate or be hidden by it, without drawing anything. An answer
// rules out many places at once, so a search needn't try every pixel.
import ./counts { Column, Counts, count_at }
import ./curve { Cell, Level }
import ./grid { Rect }
import ./layers { Layers }
import ./palette
import ./runs { Addresses, Run, append_run, ends_by, is_layer, touching, value_at }
import ./scale { Scale, has_address }
import ./squares { Square, area }

// The addresses that get a mark or an outline, and those that make a gap, which is an address with
// no rule among blocked ones. They serve for every zoom.
pub type Obstacles {
  flagged: Addresses,
  open: Addresses,
  conflicts: Addresses,
  blocked: Addresses,
  unruled: Addresses,
}

pub fn Obstacles.new(flattened: Layers) -> Obstacles {
  claim result.are_of(flattened)

  Obstacles {
    flagged: addresses_with(flattened.alerts, counts => counts.alerts),
    open: addresses_with(flattened.access, counts => counts.open),
    conflicts: addresses_with(flattened.access, counts => counts.conflict),
    blocked: addresses_with(flattened.access, counts => counts.blocked),
    unruled: addresses_with(flattened.access, counts => counts.unruled),
  }
}

fn addresses_with(layer: [Run<Counts>], count: fn(Counts) -> Int) -> Addresses {
  proved require is_layer(layer)
  claim is_layer(result) and every address: Int {
    (value_at(result, address) is not none)
      == (value_at(layer, address) is some(counts) and count(counts) > 0)
  }

  var found = List<Run<Bool>>()
  for done, run in layer {
    invariant is_layer(found)
      and ends_by(found, if done == 0 { 0 } else { layer[done - 1].span.end })
    invariant every address: Int {
      (value_at(found, address) is not none)
        == (value_at(layer[..done], address) is some(counts) and count(counts) > 0)
    }

    if count(run.value) > 0 { append_run(edit found, run.span, true) }
  }

  found
}

// Returns none if the plate is clear. Otherwise it returns some places where a plate of this size
// wouldn't be, including this one. A place is a plate's top left pixel.
pub fn Obstacles.unclear_places(self, plate: Rect, scale: Scale) -> Rect? {
  claim every flattened: Layers {
    if result is none and @are_of(flattened) { is_clear(plate, flattened, scale) }
  }

  // Gaps come last, so that they only steer a search that would have ended on one.
  @cut_places(plate, scale) else @places_over_a_gap(plate, scale)
}

fn Obstacles.cut_places(self, plate: Rect, scale: Scale) -> Rect? {
  claim every flattened: Layers {
    if result is none and @are_of(flattened) { is_uncut(plate, flattened, scale) }
  }

  if places_near(@flagged, :any_address, plate, palette.ring_reach, scale) is some(marked) {
    return marked
  }

  // A conflict's outline lies on the hatched side, and its bare ground on the other.
  if places_near(@conflicts, :any_address, plate, 1, scale) is some(hatched) {
    return in_both(hatched, try places_near(@conflicts, :no_address, plate, 1, scale))
  }

  // An opening's outline lies only on the open side.
  open = try places_near(@open, :any_address, plate, 0, scale)
  in_both(open, try places_near(@open, :no_address, plate, 1, scale))
}

fn Obstacles.places_over_a_gap(self, plate: Rect, scale: Scale) -> Rect? {
  claim every flattened: Layers {
    if result is none and @are_of(flattened) { not hides_a_gap(plate, flattened, scale) }
  }

  unruled = try places_near(@unruled, :any_address, plate, 0, scale)
  in_both(unruled, try places_near(@blocked, :any_address, plate, 0, scale))
}

fn in_both(a: Rect, b: Rect) -> Rect { a.overlap(b) else panic("both have the plate's own place") }

// The pixels to look for: those that have an address of a layer, that have none, or that lack one.
pub type Sought = any_address | no_address | missing_address

// Looks for such pixels within `reach` of the plate, and returns the places from which a plate of
// this size would reach the ones that it found.
pub fn places_near(
  runs: [Run<Bool>],
  sought: Sought,
  plate: Rect,
  reach: Int,
  scale: Scale,
) -> Rect? {
  claim if is_layer(runs) and result is none { shows_none(runs, sought, plate.grown(reach), scale) }

  if runs.is_empty() and sought is :any_address { return none }
  cells = scale.cells(plate.grown(reach))
  middle = Cell {
    x: u16((cells.left + cells.right - 1) / 2),
    y: u16((cells.top + cells.bottom - 1) / 2),
  }

  probe = Probe { sought, cells, pixel_level: scale.pixel_level(), first: curve.address_at(middle) }
  found = scale.pixels((try probe.find_in_view(runs, scale.view)).cells()).grown(reach)
  Rect { ..found, left: found.left - plate.width() + 1, top: found.top - plate.height() + 1 }
}

// It looks outward from the address `first`, since what's in the middle of a plate rules out the
// most places around it.
data Probe { sought: Sought, cells: Rect, pixel_level: Level, first: u32 }

// It's much quicker to start from a square of about the cells' size, and widen that as needed. But
// if all of one is as sought, a larger one may be too, and would rule out more.
fn Probe.find_in_view(self, runs: [Run<Bool>], view: Square) -> Square? {
  proved require view.level >= @pixel_level
  claim if is_layer(runs) and result is none { @finds_none(runs, view) }

  for level in max(u64(@cells.width()).bit_width(), @pixel_level)..view.level by 2 {
    nearby = Square.around(@first, level)
    match @find(runs, nearby) {
      some(found) => if found != nearby { return found } else { break }
      none => {
        proof cells_have_the_addresses(nearby)
        if nearby.cells().holds(@cells) { return none }
      }
    }
  }

  @find(runs, view)
}

// Returns a part of the square that overlaps the cells, and whose pixels are all as sought.
fn Probe.find(self, runs: [Run<Bool>], square: Square) -> Square? {
  claim if is_layer(runs) and result is none and square.level >= @pixel_level {
    @finds_none(runs, square)
  }

  proof cells_have_the_addresses(square)
  prove every address: u32 {
    pixel = Square.around(address, @pixel_level)
    if @pixel_level <= square.level and square.start <= address < square.end() {
      square.start <= pixel.start
        and pixel.end() <= square.end()
        and (@pixel_level < square.level or pixel == square)
    }
  } by {
    pixels_are_inside(square, @pixel_level, address)
  }

  if square.cells().overlap(@cells) is none { return none }
  inside = touching(runs, square.span())
  is_full =
    inside.first() is some(run) and run.span.start <= square.start and square.end() <= run.span.end
  if inside.is_empty() or is_full or square.level <= @pixel_level {
    prove if is_layer(runs) and inside.first() is some(run) {
      shared = max(run.span.start, square.start)
      shared < square.end() and value_at(runs, shared) is not none
    }

    is_found = match @sought {
      :any_address => not inside.is_empty()
      :no_address => inside.is_empty()
      :missing_address => not is_full
    }

    return if is_found { square } else { none }
  }

  level = square.level - 1
  nearest = Int(@first) / area(level) % 4
  for step in 0..4 {
    invariant if is_layer(runs) {
      every address: u32 {
        if square.start <= address < square.end()
            and has_address(@cells, address)
            and ((address - square.start) / area(level) + 4 - nearest) % 4 < step {
          not is_sought(inside, @sought, address, @pixel_level)
        }
      }
    }

    part = Square { start: square.start + (nearest + step) % 4 * area(level), level }
    if @find(inside, part) is some(found) { return found }
  }

  none
}

pub spec fn is_clear(plate: Rect, flattened: Layers, scale: Scale) -> Bool {
  opaque
  is_uncut(plate, flattened, scale) and not hides_a_gap(plate, flattened, scale)
}

// Whether no mark or outline can be on the plate. A mark spreads two pixels from its alert, and an
// outline needs two kinds of ground side by side.
spec fn is_uncut(plate: Rect, flattened: Layers, scale: Scale) -> Bool {
  opaque
  near = plate.grown(1)
  is_shut = no_pixel_has(flattened.access, :open, plate, scale)
  is_open = each_pixel_has(flattened.access, :open, near, scale)
  no_pixel_has(flattened.alerts, :alerts, plate.grown(2), scale)
    and (each_pixel_has(flattened.access, :conflict, near, scale)
      or (no_pixel_has(flattened.access, :conflict, near, scale) and (is_shut or is_open)))
}

// Whether the plate lies over both a blocked address and one with no rule. A gap among denies has
// no outline, so nothing would show through the letters.
spec fn hides_a_gap(plate: Rect, flattened: Layers, scale: Scale) -> Bool {
  opaque
  not no_pixel_has(flattened.access, :blocked, plate, scale)
    and not no_pixel_has(flattened.access, :unruled, plate, scale)
}

spec fn no_pixel_has(layer: [Run<Counts>], column: Column, pixels: Rect, scale: Scale) -> Bool {
  every address: u32 {
    if scale.is_in_window(pixels, address) { count_at(layer, address, column) <= 0 }
  }
}

spec fn each_pixel_has(layer: [Run<Counts>], column: Column, pixels: Rect, scale: Scale) -> Bool {
  every address: u32 {
    if scale.is_in_window(pixels, address) {
      pixel = Square.around(address, scale.pixel_level())
      any other in pixel.start..pixel.end() { count_at(layer, other, column) > 0 }
    }
  }
}

pub spec fn Obstacles.are_of(self, flattened: Layers) -> Bool {
  are_counted(@flagged, flattened.alerts, :alerts)
    and are_counted(@open, flattened.access, :open)
    and are_counted(@conflicts, flattened.access, :conflict)
    and are_counted(@blocked, flattened.access, :blocked)
    and are_counted(@unruled, flattened.access, :unruled)
}

spec fn are_counted(addresses: Addresses, layer: [Run<Counts>], column: Column) -> Bool {
  is_layer(addresses) and every address: Int {
    (value_at(addresses, address) is not none) == (count_at(layer, address, column) > 0)
  }
}

spec fn is_sought(runs: [Run<Bool>], sought: Sought, address: u32, pixel_level: Level) -> Bool {
  pixel = Square.around(address, pixel_level)
  match sought {
    :any_address => value_at(runs, address) is not none
    :no_address => every other in pixel.start..pixel.end() { value_at(runs, other) is none }
    :missing_address => value_at(runs, address) is none
  }
}

pub spec fn shows_none(runs: [Run<Bool>], sought: Sought, pixels: Rect, scale: Scale) -> Bool {
  every address: u32 {
    if scale.is_in_window(pixels, address) {
      not is_sought(runs, sought, address, scale.pixel_level())
    }
  }
}

spec fn Probe.finds_none(self, runs: [Run<Bool>], square: Square) -> Bool {
  every address: u32 {
    if square.start <= address < square.end() and has_address(@cells, address) {
      not is_sought(runs, @sought, address, @pixel_level)
    }
  }
}

proof fn cells_have_the_addresses(square: Square) {
  claim every address: u32 {
    has_address(square.cells(), address) == (square.start <= address < square.end())
  } by {
    curve.every_address_has_its_own_cell(address, curve.cell_of(address))
    squares.cells_hold_the_addresses(square, curve.cell_of(address))
  }
}

proof fn pixels_are_inside(square: Square, level: Level, address: u32) {
  spec pixel = Square.around(address, level)
  claim if level <= square.level and square.start <= address < square.end() {
    square.start <= pixel.start
      and pixel.end() <= square.end()
      and (level < square.level or pixel == square)
  } by bits
}
