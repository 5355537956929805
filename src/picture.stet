// Draws any window of the map. A pixel's color never depends on which window it's drawn in, so
// tiles join without a seam.
import ./coverage
import ./grid { Grid, Rect }
import ./layers { Layers }
import ./palette
import ./png
import ./scale { Scale }
import ./squares { area }

pub type Canvas = Grid<u8>

pub fn draw(flattened: Layers, scale: Scale, window: Rect) -> Canvas {
  var canvas = Grid(window, palette.nothing)
  paint_ground(edit canvas, flattened, scale)
  canvas
}

pub fn encode(canvas: Canvas) -> List<u8> {
  png.encode(canvas.values, canvas.window.width(), palette.colors)
}

fn paint_ground(edit canvas: Canvas, flattened: Layers, scale: Scale) {
  level = scale.pixel_level()
  for patch in coverage.patches(scale.visible(flattened.access, canvas.window), level) {
    color = palette.ground(patch.counts, area(level))
    for square in patch.span.squares() {
      fill_ground(edit canvas, scale.pixels(square.cells()), color)
    }
  }
}

pub fn fill_ground(edit canvas: Canvas, rect: Rect, color: u8) {
  if color == palette.stripe {
    canvas.edit_rows(rect, (left, y, edit row) => {
      for i in 0..row.size { row[i] = palette.hatch(left + i, y) }
    })
  } else {
    canvas.fill(rect, color)
  }
}
