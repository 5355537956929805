// The numbers behind the overview, as CSV.
import ./counts { Column, Counts, number }
import ./coverage { Patch, are_whole_pixels, count_in, counted }
import ./curve { Level }
import ./layers { Layers }
import ./scale { Scale }
import ./squares { Square, area, is_aligned }

// Has a row for each pixel with anything in it, in order of address. An address that's larger than
// a pixel has one row, for its top left pixel.
pub fn csv(flattened: Layers, scale: Scale) -> Text {
  level = scale.pixel_level()
  var text = "x,y,addresses,open,blocked,conflict,no_rule,alerts\n"
  for position, counts in count_pixels(flattened, scale) {
    if counts == Counts {} { continue }
    square = Square { start: scale.view.start + position * area(level), level }
    place = scale.square_pixels(square)
    text.add("{place.left},{place.top},{square},{counts.open},{counts.blocked},")
    text.add("{counts.conflict},{counts.unruled},{counts.alerts}\n")
  }

  text
}

// Returns the counts of each pixel of the view, in order of address.
fn count_pixels(flattened: Layers, scale: Scale) -> List<Counts> {
  spec size = area(scale.pixel_level())
  claim result.size * size == area(scale.view.level)
  claim every position, counts in result {
    every column: Column {
      start = scale.view.start + position * size
      number(counts, column)
        == count_in(flattened.access, start, start + size, column)
          + count_in(flattened.alerts, start, start + size, column)
    }
  }

  level = scale.pixel_level()
  var pixels = List.filled(area(scale.view.level - level), Counts {})
  add_patches(edit pixels, coverage.patches(flattened.access, level), scale.view.start, area(level))
  add_patches(edit pixels, coverage.patches(flattened.alerts, level), scale.view.start, area(level))
  prove every position in 0..pixels.size {
    any pixel: Square {
      pixel.level == level and pixel.start == scale.view.start + position * size
    }
  } by {
    a_pixel_is_a_square(scale.view, level, position)
  }

  pixels
}

proof fn a_pixel_is_a_square(view: Square, level: Level, position: Int) {
  require level <= view.level and 0 <= position < area(view.level - level)

  spec start = view.start + position * area(level)
  claim any pixel: Square { pixel.level == level and pixel.start == start }

  prove start % area(level) == 0 and start + area(level) <= view.end() by bits
  prove Square { start, level }.start == start
}

// `first` is the first pixel's first address.
fn add_patches(edit pixels: [Counts], patches: [Patch], first: Int, size: Int) {
  proved require are_whole_pixels(patches, size) and is_aligned(first, size)
  claim every position, counts in pixels {
    every column: Column {
      number(counts, column)
        == number((old pixels)[position], column)
          + counted(patches, first + position * size, column)
    }
  }

  for done, patch in patches {
    invariant every position, counts in pixels {
      every column: Column {
        number(counts, column)
          == number((old pixels)[position], column)
            + counted(patches[..done], first + position * size, column)
      }
    }

    low = (patch.span.start - first) / size
    high = (patch.span.end - first) / size
    prove every position: Int {
      patch.span.has(first + position * size) == (low <= position < high)
    }

    for edit counts in pixels[low..high] { counts = counts.plus(patch.counts, 1) }
  }
}
