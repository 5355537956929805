// Counts the addresses in each pixel. A pixel is an aligned square, and so a stretch of the curve.
// That lets a run be counted in three parts, however long it is: the end of one pixel, many whole
// pixels, and the start of another.
import ./curve { Level }
import ./layers { Column, Counts, Run, number }
import ./squares { Span, address_count, area }

// A span of whole pixels, each of which has these counts.
pub data Patch { span: Span, counts: Counts }

// Counts runs that are in order, for pixels that are squares of `level`. No two patches share a
// pixel.
pub fn patches(runs: [Run<Counts>], level: Level) -> List<Patch> {
  // In each column, the pixels add up to exactly what the runs hold. Both sides are multiplied by
  // the size of a pixel, so that nothing is rounded.
  claim every column: Column {
    scaled_total(result, column) == area(level) * total(runs, column)
  }

  claim are_whole_pixels(result, area(level))
  claim if are_in_order(runs) { are_apart(result) }

  var found = List<Patch>()
  for at, run in runs {
    invariant every column: Column {
      scaled_total(found, column) == area(level) * total(runs[..at], column)
    }

    invariant if at == 0 {
      found.is_empty()
    } else if are_in_order(runs) {
      is_ready(found, runs[at - 1].span.end, area(level))
    }

    add_span(edit found, run.span, run.value, area(level))
  }

  found
}

fn add_span(edit found: List<Patch>, span: Span, each: Counts, pixel_size: Int) {
  require pixel_size.is_power_of_two() and pixel_size <= address_count
  claim every column: Column {
    scaled_total(found, column)
      == scaled_total(old found, column) + pixel_size * (number(each, column) * span.size())
  }

  claim if are_whole_pixels(old found, pixel_size) { are_whole_pixels(found, pixel_size) }
  claim if are_whole_pixels(old found, pixel_size) and is_ready(old found, span.start, pixel_size) {
    is_ready(found, span.end, pixel_size)
  }

  whole_start = (span.start + pixel_size - 1) & ~(pixel_size - 1)
  whole_end = span.end & ~(pixel_size - 1)
  if span.start < whole_start {
    pixel = Span { start: whole_start - pixel_size, end: whole_start }
    add_part(edit found, pixel, each, min(span.end, whole_start) - span.start)
  }

  if whole_start < whole_end {
    add_whole(edit found, Span { start: whole_start, end: whole_end }, each, pixel_size)
  }

  if whole_start <= whole_end < span.end {
    pixel = Span { start: whole_end, end: whole_end + pixel_size }
    add_part(edit found, pixel, each, span.end - whole_end)
  }
}

fn add_whole(edit found: List<Patch>, pixels: Span, each: Counts, pixel_size: Int) {
  claim every column: Column {
    scaled_total(found, column)
      == scaled_total(old found, column) + pixel_size * (number(each, column) * pixels.size())
  }

  found.push(Patch { span: pixels, counts: Counts {}.plus(each, pixel_size) })
}

// Runs come in order, so if the pixel already has a patch, it's the last one.
fn add_part(edit found: List<Patch>, pixel: Span, each: Counts, addresses: Int) {
  claim every column: Column {
    scaled_total(found, column)
      == scaled_total(old found, column) + pixel.size() * (number(each, column) * addresses)
  }

  if edit found.last() is some(last) and last.span == pixel {
    last.counts = last.counts.plus(each, addresses)
  } else {
    found.push(Patch { span: pixel, counts: Counts {}.plus(each, addresses) })
  }
}

spec fn total(runs: [Run<Counts>], column: Column) -> Int {
  runs.sum(run => number(run.value, column) * (run.span.end - run.span.start))
}

spec fn scaled_total(found: [Patch], column: Column) -> Int {
  found.sum(patch => number(patch.counts, column) * (patch.span.end - patch.span.start))
}

spec fn are_whole_pixels(found: [Patch], pixel_size: Int) -> Bool {
  pixel_size > 0 and every patch in found {
    patch.span.start % pixel_size == 0 and patch.span.end % pixel_size == 0
  }
}

spec fn are_in_order(runs: [Run<Counts>]) -> Bool {
  every i in 1..runs.size { runs[i - 1].span.end <= runs[i].span.start }
}

spec fn are_apart(found: [Patch]) -> Bool {
  every i in 1..found.size { found[i - 1].span.end <= found[i].span.start }
}

// Whether the patches end by `position`, unless the last is the one pixel that it falls in.
spec fn is_ready(found: [Patch], position: Int, pixel_size: Int) -> Bool {
  last = found.last() else return true
  are_apart(found)
    and (last.span.end <= position
      or (last.span.start < position and last.span.end == last.span.start + pixel_size))
}
