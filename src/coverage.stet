// Counts the addresses in each pixel. A pixel is an aligned square, and so a stretch of the curve.
// That lets a run be counted in three parts, however long it is: the end of one pixel, many whole
// pixels, and the start of another.
import ./curve { Level }
import ./layers { Counts, Run }
import ./squares { Span, address_count, area }

// A span of whole pixels, each of which has these counts.
pub data Patch { span: Span, counts: Counts }

// Counts runs that are in order, for pixels that are squares of `level`. No two patches share a
// pixel.
pub fn patches(runs: [Run<Counts>], level: Level) -> List<Patch> {
  var found = List<Patch>()
  for run in runs { add_span(edit found, run.span, run.value, area(level)) }
  found
}

fn add_span(edit found: List<Patch>, span: Span, each: Counts, pixel_size: Int) {
  require pixel_size.is_power_of_two() and pixel_size <= address_count

  whole_start = (span.start + pixel_size - 1) & ~(pixel_size - 1)
  whole_end = span.end & ~(pixel_size - 1)
  if span.start < whole_start {
    pixel = Span { start: whole_start - pixel_size, end: whole_start }
    add_part(edit found, pixel, each, min(span.end, whole_start) - span.start)
  }

  if whole_start < whole_end {
    whole = Span { start: whole_start, end: whole_end }
    found.push(Patch { span: whole, counts: Counts {}.plus(each, pixel_size) })
  }

  if whole_start <= whole_end < span.end {
    pixel = Span { start: whole_end, end: whole_end + pixel_size }
    add_part(edit found, pixel, each, span.end - whole_end)
  }
}

// Runs come in order, so if the pixel already has a patch, it's the last one.
fn add_part(edit found: List<Patch>, pixel: Span, each: Counts, addresses: Int) {
  if edit found.last() is some(last) and last.span == pixel {
    last.counts = last.counts.plus(each, addresses)
  } else {
    found.push(Patch { span: pixel, counts: Counts {}.plus(each, addresses) })
  }
}
