// The lemmas behind coverage.stet's claims.
part of coverage

// How many addresses from `start` to `end` are in the span.
pub spec fn shared(span: Span, start: Int, end: Int) -> Int {
  max(min(span.end, end) - max(span.start, start), 0)
}

proof fn rounding(span: Span, pixel_size: Int) {
  require pixel_size.is_power_of_two() and pixel_size <= address_count

  spec up = (span.start + pixel_size - 1) & ~(pixel_size - 1)
  spec down = span.end & ~(pixel_size - 1)
  claim up - pixel_size < span.start <= up and down <= span.end < down + pixel_size by bits
  claim is_aligned(up, pixel_size) and is_aligned(up - pixel_size, pixel_size) by bits
  claim is_aligned(down, pixel_size) and is_aligned(down + pixel_size, pixel_size) by bits
}

// What add_span's three calls give to the pixel that begins at `start`.
spec fn in_three_parts(
  span: Span,
  up: Int,
  down: Int,
  pixel_size: Int,
  start: Int,
  each: Int,
) -> Int {
  (if span.start < up and up - pixel_size <= start < up {
    each * (min(span.end, up) - span.start)
  } else {
    0
  })
    + (if up <= start < down { each * pixel_size } else { 0 })
    + (if up <= down < span.end and down <= start < down + pixel_size {
      each * (span.end - down)
    } else {
      0
    })
}

proof fn three_parts(span: Span, up: Int, down: Int, pixel_size: Int, start: Int, each: Int) {
  require up - pixel_size < span.start <= up and down <= span.end < down + pixel_size
  require is_aligned(up, pixel_size), is_aligned(up - pixel_size, pixel_size)
  require is_aligned(down, pixel_size), is_aligned(start, pixel_size)
  claim each * shared(span, start, start + pixel_size)
    == in_three_parts(span, up, down, pixel_size, start, each)

  pixels_are_apart(start, up - pixel_size, pixel_size)
  pixels_are_apart(start, down, pixel_size)
}

spec fn are_a_pixel_apart(a: Int, b: Int, pixel_size: Int) -> Bool {
  a == b or a + pixel_size <= b or b + pixel_size <= a
}

proof fn pixels_are_apart(a: Int, b: Int, pixel_size: Int) {
  require is_aligned(a, pixel_size) and is_aligned(b, pixel_size)
  claim are_a_pixel_apart(a, b, pixel_size)
}

pub proof fn one_more_run(runs: [Run<Counts>], at: Int, start: Int, end: Int, column: Column) {
  require is_layer(runs) and 0 <= at < runs.size and start <= end
  claim count_in(runs[..at + 1], start, end, column)
    == count_in(runs[..at], start, end, column)
      + number(runs[at].value, column) * shared(runs[at].span, start, end)
  decreases end - start

  if start < end { one_more_run(runs, at, start, end - 1, column) }
}

// Whether the patches end by `position`, unless the last is the one pixel that it falls in.
spec fn is_ready(found: [Patch], position: Int, pixel_size: Int) -> Bool {
  last = found.last() else return true
  are_apart(found)
    and (last.span.end <= position
      or (last.span.start < position and last.span.end == last.span.start + pixel_size))
}

proof fn whole_pixels_are_visible(
  runs: [Run<Counts>],
  layer: [Run<Counts>],
  scale: Scale,
  window: Rect,
  address: u32,
  column: Column,
) {
  require scale.is_in_window(window, address)
  require every other: u32 {
    if scale.is_in_window(window, other) { value_at(runs, other) == value_at(layer, other) }
  }

  spec pixel = Square.around(address, scale.pixel_level())
  claim count_in(runs, pixel.start, pixel.end(), column)
    == count_in(layer, pixel.start, pixel.end(), column)

  prove every other: u32 {
    every x: Int {
      every y: Int {
        if pixel.start <= other < pixel.end() and scale.shows(x, y, address) {
          scale.shows(x, y, other)
        }
      }
    }
  } by {
    a_pixel_shows_a_square(scale, x, y, address, other)
  }

  prove every other in pixel.start..pixel.end() { scale.is_in_window(window, u32(other)) }
}

proof fn a_pixel_has_one_count(found: [Patch], level: Level, address: u32, column: Column) {
  require are_whole_pixels(found, area(level))

  spec start = Square.around(address, level).start
  claim counted(found, address, column) == counted(found, start, column)

  prove every patch in found { patch.span.has(address) == patch.span.has(start) }
}
