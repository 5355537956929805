// The numbers behind the overview, as CSV.
import ./coverage
import ./layers { Counts, Layers }
import ./scale { Scale }
import ./squares { Square, area }

// Has a row for each pixel with anything in it, in order of address. An address that's larger than
// a pixel has one row, for its top left pixel.
pub fn csv(flattened: Layers, scale: Scale) -> Text {
  level = scale.pixel_level()
  var pixels = List.filled(area(scale.view.level - level), Counts {})
  for patch in coverage.patches(flattened.access, level)
      + coverage.patches(flattened.alerts, level) {
    for start in patch.span.start..patch.span.end by area(level) {
      edit counts = pixels[(start - scale.view.start) / area(level)]
      counts = counts.plus(patch.counts, 1)
    }
  }

  var text = "x,y,addresses,open,blocked,conflict,no_rule,alerts\n"
  for position, counts in pixels {
    if counts == Counts {} { continue }
    square = Square { start: scale.view.start + position * area(level), level }
    place = scale.pixels(square.cells())
    text.add("{place.left},{place.top},{square},{counts.open},{counts.blocked},")
    text.add("{counts.conflict},{counts.unruled},{counts.alerts}\n")
  }

  text
}
