// Where addresses fall in a picture of the whole view.
part proofs/scale

import ./curve { Level }
import ./grid { Rect }
import ./runs { Run, append_run, ends_by, is_layer, touching, value_at }
import ./squares { Square, area }

// The picture is 2^bits pixels wide. The widest gives each IPv4 address 16 by 16 pixels.
pub type Bits = Int where 0 <= it <= 20

pub data Scale { view: Square, bits: Bits }

pub fn Scale.bounds(self) -> Rect { Rect.at(0, 0, 1 << @bits, 1 << @bits) }

// The level of the square that a pixel shows. It's also 0 if an address has many pixels.
pub fn Scale.pixel_level(self) -> Level { max(@view.level - @bits, 0) }

// Whether a pixel shows any part of an address. The claims about pictures all rest on this, so it
// uses none of the arithmetic that they judge.
pub spec fn Scale.shows(self, x: Int, y: Int, address: u32) -> Bool {
  opaque
  cell = curve.cell_of(address)
  @view.start <= address < @view.end() and @meets(x, cell.x) and @meets(y, cell.y)
}

// Whether a column of pixels overlaps a column of cells, when both are measured as fractions of the
// view's width. It's the same for rows.
spec fn Scale.meets(self, pixel: Int, cell: u16) -> Bool {
  opaque
  offset = Int(cell) % (1 << @view.level)
  pixel << @view.level < (offset + 1) << @bits and offset << @bits < (pixel + 1) << @view.level
}

pub spec fn Scale.is_in_window(self, window: Rect, address: u32) -> Bool {
  any x in window.left..window.right {
    any y in window.top..window.bottom { @shows(x, y, address) }
  }
}

pub spec fn has_address(cells: Rect, address: u32) -> Bool {
  cells.has(curve.cell_of(address).x, curve.cell_of(address).y)
}

// Every address of the view is in the picture, and nowhere outside it.
pub proof fn every_address_is_shown(scale: Scale, address: u32) {
  require scale.view.start <= address < scale.view.end()
  claim any x in 0..1 << scale.bits {
    any y in 0..1 << scale.bits { scale.shows(x, y, address) }
  }

  claim every x: Int {
    every y: Int {
      if scale.shows(x, y, address) { scale.bounds().has(x, y) }
    }
  }

  cell = curve.cell_of(address)
  x = ((Int(cell.x) % (1 << scale.view.level)) << scale.bits) >> scale.view.level
  y = ((Int(cell.y) % (1 << scale.view.level)) << scale.bits) >> scale.view.level
  prove scale.shows(x, y, address)
}

// A pixel shows one aligned square of addresses, and all of that square.
pub proof fn a_pixel_shows_a_square(scale: Scale, x: Int, y: Int, a: u32, b: u32) {
  require scale.shows(x, y, a)
  claim scale.shows(x, y, b)
    == (Square.around(a, scale.pixel_level()) == Square.around(b, scale.pixel_level()))

  around_is_a_square(a, b, scale.pixel_level())
  around_is_a_square(a, b, scale.view.level)
  squares.a_square_is_around_its_addresses(scale.view, a)
  squares.a_square_is_around_its_addresses(scale.view, b)
  meeting_cells_share_a_pixel(scale, x, curve.cell_of(a).x, curve.cell_of(b).x)
  meeting_cells_share_a_pixel(scale, y, curve.cell_of(a).y, curve.cell_of(b).y)
}

pub proof fn zooming_out_halves_a_pixel(near: Scale, far: Scale, x: Int, y: Int, address: u32) {
  require far.view == near.view and far.bits == near.bits - 1
  claim if near.shows(x, y, address) { far.shows(x >> 1, y >> 1, address) }
}

// Returns the pixels that lie wholly inside these cells of the view.
pub fn Scale.pixels(self, cells: Rect) -> Rect {
  claim every x in result.left..result.right {
    every y in result.top..result.bottom {
      every address: u32 {
        if @shows(x, y, address) { has_address(cells, address) }
      }
    }
  }

  claim if @view.cells().holds(cells) { @bounds().holds(result) }

  prove every x: Int {
    every y: Int {
      every address: u32 {
        if @shows(x, y, address) and @whole_pixels_have(cells, x, y) { has_address(cells, address) }
      }
    }
  } by {
    to_pixels(self, x, y, address, cells)
  }

  corner = @view.cells()
  round_up = (1 << @view.level) - 1
  Rect {
    left: (((cells.left - corner.left) << @bits) + round_up) >> @view.level,
    top: (((cells.top - corner.top) << @bits) + round_up) >> @view.level,
    right: ((cells.right - corner.left) << @bits) >> @view.level,
    bottom: ((cells.bottom - corner.top) << @bits) >> @view.level,
  }
}

// Returns the pixels of a square that's no smaller than a pixel. It's inline so that a loop over
// squares finds the view's corner only once.
pub inline fn Scale.square_pixels(self, square: Square) -> Rect {
  proved require square.level >= @pixel_level()

  // They show all of its addresses, and no others.
  claim every x: Int {
    every y: Int {
      every address: u32 {
        if @shows(x, y, address) { result.has(x, y) == (square.start <= address < square.end()) }
      }
    }
  } by {
    pixels_hold_the_addresses(self, square, x, y, address)
  }

  @pixels(square.cells())
}

// Returns the cells that these pixels show any part of.
pub fn Scale.cells(self, pixels: Rect) -> Rect {
  claim every x in pixels.left..pixels.right {
    every y in pixels.top..pixels.bottom {
      every address: u32 {
        if @shows(x, y, address) { has_address(result, address) }
      }
    }
  }

  prove every x in pixels.left..pixels.right {
    every y in pixels.top..pixels.bottom {
      every address: u32 {
        if @shows(x, y, address) { @shown_cells_have(pixels, address) }
      }
    }
  } by {
    to_cells(self, x, y, address, pixels)
  }

  corner = @view.cells()
  round_up = (1 << @bits) - 1
  Rect {
    left: corner.left + ((pixels.left << @view.level) >> @bits),
    top: corner.top + ((pixels.top << @view.level) >> @bits),
    right: corner.left + (((pixels.right << @view.level) + round_up) >> @bits),
    bottom: corner.top + (((pixels.bottom << @view.level) + round_up) >> @bits),
  }
}

// Returns the parts of a layer's runs that show in a window of pixels, in order. A part may reach
// beyond the window.
pub fn Scale.visible<T: Equal + Plain>(self, runs: [Run<T>], window: Rect) -> List<Run<T>> {
  // Every address that the window shows keeps its value, and no address gets a different one.
  claim if is_layer(runs) {
    is_layer(result) and every address: u32 {
      value_at(result, address) == value_at(runs, address)
        or (value_at(result, address) is none and not @is_in_window(window, address))
    }
  }

  var found = List<Run<T>>()
  add_visible(@view, runs, @cells(window), edit found)
  found
}

fn add_visible<T: Equal + Plain>(
  square: Square,
  runs: [Run<T>],
  wanted: Rect,
  edit found: List<Run<T>>,
) {
  claim if is_layer(runs) and is_layer(old found) and ends_by(old found, square.start) {
    is_layer(found) and ends_by(found, square.end()) and every address: u32 {
      if square.start <= address < square.end() {
        is_kept(found, runs, wanted, address)
      } else {
        value_at(found, address) == value_at(old found, address)
      }
    }
  }

  spec before = found
  spec is_ready = is_layer(runs) and is_layer(found) and ends_by(found, square.start)
  cells = square.cells()
  prove every address: u32 {
    if square.start <= address < square.end() { has_address(cells, address) }
  } by {
    curve.every_address_has_its_own_cell(address, curve.cell_of(address))
    squares.cells_hold_the_addresses(square, curve.cell_of(address))
  }

  if cells.overlap(wanted) is none { return }
  inside = touching(runs, square.span())
  if inside.is_empty() { return }

  // Stopping at a square that one run covers saves tracing the window's edge a pixel at a time.
  is_uniform = inside[0].span.start <= square.start and square.end() <= inside[0].span.end
  if is_uniform or wanted.holds(cells) {
    found.reserve(inside.size)
    for at, run in inside {
      invariant if is_ready {
        is_layer(found)
          and ends_by(found, square.end())
          and ends_by(
            found,
            if at == 0 { square.start } else { max(inside[at - 1].span.end, square.start) },
          )
          and every address: u32 {
            value_at(found, address)
              == if square.start <= address < square.end() {
                value_at(inside[..at], address)
              } else {
                value_at(before, address)
              }
          }
      }

      span = run.span.overlap(square.span()) else panic("the run touches the square")
      append_run(edit found, span, run.value)
    }
  } else {
    level = square.level - 1
    for quadrant in 0..4 {
      invariant if is_ready {
        done = square.start + quadrant * area(level)
        is_layer(found) and ends_by(found, done) and every address: u32 {
          if square.start <= address < done {
            is_kept(found, inside, wanted, address)
          } else {
            value_at(found, address) == value_at(before, address)
          }
        }
      }

      part = Square { start: square.start + quadrant * area(level), level }
      add_visible(part, inside, wanted, edit found)
    }
  }
}

spec fn is_kept<T: Equal + Plain>(
  found: [Run<T>],
  runs: [Run<T>],
  wanted: Rect,
  address: u32,
) -> Bool {
  value_at(found, address) == value_at(runs, address)
    or (value_at(found, address) is none and not has_address(wanted, address))
}
