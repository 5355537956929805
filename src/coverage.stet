// Counts the addresses in each pixel. A pixel is an aligned square, and so a stretch of the curve.
// That lets a run be counted in three parts, however long it is: the end of one pixel, many whole
// pixels, and the start of another.
part proofs/coverage

import ./counts { Column, Counts, count_at, number }
import ./curve { Level }
import ./grid { Rect }
import ./runs { Run, ends_by, is_layer, value_at }
import ./scale { Scale, a_pixel_shows_a_square }
import ./squares { Span, Square, address_count, area, is_aligned }

// A span of whole pixels, each of which has these counts.
pub data Patch { span: Span, counts: Counts }

// Counts the part of a layer that a window shows. The counts of other pixels may be left out.
pub fn in_window(layer: [Run<Counts>], scale: Scale, window: Rect) -> List<Patch> {
  proved require is_layer(layer)

  // Each pixel of the window has just the counts that the whole layer gives its addresses.
  claim every address: u32 {
    every column: Column {
      if scale.is_in_window(window, address) {
        pixel = Square.around(address, scale.pixel_level())
        counted(result, address, column) == count_in(layer, pixel.start, pixel.end(), column)
      }
    }
  }

  claim every address: u32 {
    if scale.is_in_window(window, address) and value_at(layer, address) is not none {
      covers(result, address)
    }
  }

  claim are_whole_pixels(result, area(scale.pixel_level())) and are_apart(result)

  runs = scale.visible(layer, window)
  prove every address: u32 {
    every column: Column {
      if scale.is_in_window(window, address) {
        pixel = Square.around(address, scale.pixel_level())
        count_in(runs, pixel.start, pixel.end(), column)
          == count_in(layer, pixel.start, pixel.end(), column)
      }
    }
  } by {
    whole_pixels_are_visible(runs, layer, scale, window, address, column)
  }

  found = patches(runs, scale.pixel_level())
  prove every address: u32 {
    every column: Column {
      counted(found, address, column)
        == counted(found, Square.around(address, scale.pixel_level()).start, column)
    }
  } by {
    a_pixel_has_one_count(found, scale.pixel_level(), address, column)
  }

  found
}

// Counts runs that are in order, for pixels that are squares of `level`. No two patches share a
// pixel.
pub fn patches(runs: [Run<Counts>], level: Level) -> List<Patch> {
  // In each column, the pixels add up to exactly what the runs hold. Both sides are multiplied by
  // the size of a pixel, so that nothing is rounded.
  claim every column: Column {
    scaled_total(result, column) == area(level) * total(runs, column)
  }

  // Each pixel gets the counts of its own addresses, and of no others.
  claim if is_layer(runs) {
    every pixel: Square {
      if pixel.level == level {
        every column: Column {
          counted(result, pixel.start, column) == count_in(runs, pixel.start, pixel.end(), column)
        }
      }
    }
  }

  claim every address: Int {
    if value_at(runs, address) is not none { covers(result, address) }
  }

  claim are_whole_pixels(result, area(level))
  claim if are_in_order(runs) { are_apart(result) }

  var found = List<Patch>()
  for at, run in runs {
    invariant if at == 0 {
      found.is_empty()
    } else if are_in_order(runs) {
      is_ready(found, runs[at - 1].span.end, area(level))
    }

    invariant if is_layer(runs) {
      every pixel: Square {
        if pixel.level == level {
          every column: Column {
            counted(found, pixel.start, column)
              == count_in(runs[..at], pixel.start, pixel.end(), column)
          }
        }
      }
    }

    prove every pixel: Square {
      every column: Column {
        if is_layer(runs) {
          count_in(runs[..at + 1], pixel.start, pixel.end(), column)
            == count_in(runs[..at], pixel.start, pixel.end(), column)
              + number(run.value, column) * shared(run.span, pixel.start, pixel.end())
        }
      }
    } by {
      one_more_run(runs, at, pixel.start, pixel.end(), column)
    }

    add_span(edit found, run.span, run.value, area(level))
  }

  found
}

fn add_span(edit found: List<Patch>, span: Span, each: Counts, pixel_size: Int) {
  require pixel_size.is_power_of_two() and pixel_size <= address_count
  claim every column: Column {
    scaled_total(found, column)
      == scaled_total(old found, column) + pixel_size * (number(each, column) * span.size())
  }

  claim every start: Int {
    if is_aligned(start, pixel_size) {
      every column: Column {
        counted(found, start, column)
          == counted(old found, start, column)
            + number(each, column) * shared(span, start, start + pixel_size)
      }
    }
  }

  claim every address: Int {
    if span.has(address) or covers(old found, address) { covers(found, address) }
  }

  claim if are_whole_pixels(old found, pixel_size) { are_whole_pixels(found, pixel_size) }
  claim if are_whole_pixels(old found, pixel_size) and is_ready(old found, span.start, pixel_size) {
    is_ready(found, span.end, pixel_size)
  }

  whole_start = (span.start + pixel_size - 1) & ~(pixel_size - 1)
  whole_end = span.end & ~(pixel_size - 1)
  proof rounding(span, pixel_size)
  proof pixels_are_apart(whole_start, whole_end, pixel_size)
  prove every start: Int {
    every column: Column {
      if is_aligned(start, pixel_size) {
        number(each, column) * shared(span, start, start + pixel_size)
          == in_three_parts(span, whole_start, whole_end, pixel_size, start, number(each, column))
      }
    }
  } by {
    three_parts(span, whole_start, whole_end, pixel_size, start, number(each, column))
  }

  if span.start < whole_start {
    pixel = Span { start: whole_start - pixel_size, end: whole_start }
    add_part(edit found, pixel, each, min(span.end, whole_start) - span.start)
  }

  if whole_start < whole_end {
    add_whole(edit found, Span { start: whole_start, end: whole_end }, each, pixel_size)
  }

  if whole_start <= whole_end < span.end {
    pixel = Span { start: whole_end, end: whole_end + pixel_size }
    add_part(edit found, pixel, each, span.end - whole_end)
  }
}

fn add_whole(edit found: List<Patch>, pixels: Span, each: Counts, pixel_size: Int) {
  claim every column: Column {
    scaled_total(found, column)
      == scaled_total(old found, column) + pixel_size * (number(each, column) * pixels.size())
  }

  claim every address: Int {
    if pixels.has(address) or covers(old found, address) { covers(found, address) }
  }

  claim every address: Int {
    every column: Column {
      added = if pixels.has(address) { number(each, column) * pixel_size } else { 0 }
      counted(found, address, column) == counted(old found, address, column) + added
    }
  }

  found.push(Patch { span: pixels, counts: Counts {}.plus(each, pixel_size) })
}

// Runs come in order, so if the pixel already has a patch, it's the last one.
fn add_part(edit found: List<Patch>, pixel: Span, each: Counts, addresses: Int) {
  claim every column: Column {
    scaled_total(found, column)
      == scaled_total(old found, column) + pixel.size() * (number(each, column) * addresses)
  }

  claim every address: Int {
    if pixel.has(address) or covers(old found, address) { covers(found, address) }
  }

  claim every address: Int {
    every column: Column {
      added = if pixel.has(address) { number(each, column) * addresses } else { 0 }
      counted(found, address, column) == counted(old found, address, column) + added
    }
  }

  if edit found.last() is some(last) and last.span == pixel {
    last.counts = last.counts.plus(each, addresses)
  } else {
    found.push(Patch { span: pixel, counts: Counts {}.plus(each, addresses) })
  }
}

// What the patches say of the pixel that holds this address.
pub spec fn counted(found: [Patch], address: Int, column: Column) -> Int {
  found.sum(patch => if patch.span.has(address) { number(patch.counts, column) } else { 0 })
}

pub spec fn covers(found: [Patch], address: Int) -> Bool {
  any patch in found { patch.span.has(address) }
}

// Adds up a layer one address at a time.
pub spec fn count_in(runs: [Run<Counts>], start: Int, end: Int, column: Column) -> Int {
  range_list(start, end).sum(address => count_at(runs, address, column))
}

spec fn total(runs: [Run<Counts>], column: Column) -> Int {
  runs.sum(run => number(run.value, column) * (run.span.end - run.span.start))
}

spec fn scaled_total(found: [Patch], column: Column) -> Int {
  found.sum(patch => number(patch.counts, column) * (patch.span.end - patch.span.start))
}

pub spec fn are_whole_pixels(found: [Patch], pixel_size: Int) -> Bool {
  pixel_size > 0 and every patch in found {
    is_aligned(patch.span.start, pixel_size) and is_aligned(patch.span.end, pixel_size)
  }
}

spec fn are_in_order(runs: [Run<Counts>]) -> Bool {
  every i in 1..runs.size { runs[i - 1].span.end <= runs[i].span.start }
}

pub spec fn are_apart(found: [Patch]) -> Bool {
  every i in 1..found.size { found[i - 1].span.end <= found[i].span.start }
}

pub proof fn no_earlier_patch_counts(found: [Patch], earlier: Int, address: Int, column: Column) {
  require are_apart(found) and 0 <= earlier < found.size and found[earlier].span.start <= address
  claim counted(found[..earlier], address, column) == 0
  decreases earlier

  if earlier > 0 { no_earlier_patch_counts(found, earlier - 1, address, column) }
}
