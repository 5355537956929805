// Where addresses fall in a picture of the whole view.
import ./curve { Level }
import ./grid { Rect }
import ./layers { Run, append_run, touching }
import ./squares { Square, area }

// The picture is 2^bits pixels wide. The widest gives each IPv4 address 16 by 16 pixels.
pub type Bits = Int where 0 <= it <= 20

pub data Scale { view: Square, bits: Bits }

pub fn Scale.bounds(self) -> Rect { Rect.at(0, 0, 1 << @bits, 1 << @bits) }

// The level of the square that a pixel shows. It's also 0 if an address has many pixels.
pub fn Scale.pixel_level(self) -> Level { max(@view.level - @bits, 0) }

// Returns the pixels that lie wholly inside these cells of the view.
pub fn Scale.pixels(self, cells: Rect) -> Rect {
  corner = @view.cells()
  round_up = (1 << @view.level) - 1
  Rect {
    left: (((cells.left - corner.left) << @bits) + round_up) >> @view.level,
    top: (((cells.top - corner.top) << @bits) + round_up) >> @view.level,
    right: ((cells.right - corner.left) << @bits) >> @view.level,
    bottom: ((cells.bottom - corner.top) << @bits) >> @view.level,
  }
}

// Returns the cells that these pixels show any part of.
fn Scale.cells(self, pixels: Rect) -> Rect {
  corner = @view.cells()
  round_up = (1 << @bits) - 1
  Rect {
    left: corner.left + ((pixels.left << @view.level) >> @bits),
    top: corner.top + ((pixels.top << @view.level) >> @bits),
    right: corner.left + (((pixels.right << @view.level) + round_up) >> @bits),
    bottom: corner.top + (((pixels.bottom << @view.level) + round_up) >> @bits),
  }
}

// Returns the parts of a layer's runs that show in a window of pixels, in order. A part may reach
// beyond the window.
pub fn Scale.visible<T: Equal + Plain>(self, runs: [Run<T>], window: Rect) -> List<Run<T>> {
  var found = List<Run<T>>()
  add_visible(@view, runs, @cells(window), edit found)
  found
}

fn add_visible<T: Equal + Plain>(
  square: Square,
  runs: [Run<T>],
  wanted: Rect,
  edit found: List<Run<T>>,
) {
  cells = square.cells()
  if cells.overlap(wanted) is none { return }
  inside = touching(runs, square.span())
  if inside.is_empty() { return }

  // Stopping at a square that one run covers saves tracing the window's edge a pixel at a time.
  is_uniform = inside[0].span.start <= square.start and square.end() <= inside[0].span.end
  if is_uniform or wanted.holds(cells) {
    found.reserve(inside.size)
    for run in inside {
      span = run.span.overlap(square.span()) else panic("the run touches the square")
      append_run(edit found, span, run.value)
    }
  } else {
    level = square.level - 1
    for quadrant in 0..4 {
      part = Square { start: square.start + quadrant * area(level), level }
      add_visible(part, inside, wanted, edit found)
    }
  }
}
