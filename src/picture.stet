// Draws any window of the map. A pixel's color never depends on which window it's drawn in, so
// tiles join without a seam.
part ground, borders, outlines, marks

import ./counts { Counts, count_at }
import ./coverage { Patch, are_apart, are_whole_pixels, count_in, counted }
import ./font { Lettering }
import ./grid { Grid, Rect }
import ./labels { Label }
import ./layers { Layers }
import ./palette
import ./png
import ./runs { Run }
import ./scale { Scale }
import ./squares { Span, Square, area, is_aligned }

pub type Canvas = Grid<u8>

// How far around a canvas to look for runs. Marks and outlines need only two pixels. But a tile's
// edge is much quicker to trace in squares of four, and its canvas has one pixel more all round.
const margin = 3

pub fn draw(flattened: Layers, labels: [Label], scale: Scale, window: Rect) -> Canvas {
  // Every pixel that shows a flagged address ends up in a mark's dot, whatever else is there.
  claim result.window == window and are_marked(result, flattened.alerts, scale)

  // Where a pixel with a conflict touches one without, it has the outline's color or a mark's.
  claim are_conflicts_outlined(result, flattened.access, scale)

  // Where an open pixel touches one with nothing open, and none with a conflict, it has the color
  // of an opening's outline or a mark's.
  claim are_openings_outlined(result, flattened.access, scale)

  // No border on ground with nothing open touches an opening's outline.
  claim are_borders_apart(result)

  // Whether a border gives way depends on the pixels around it, so this draws one more all round.
  ground = ground_around(window.grown(1), flattened, scale)
  var canvas = ground.cropped(window.grown(1))
  draw_borders(edit canvas, flattened, scale)
  for label in labels { draw_label(edit canvas, label) }
  draw_outlines(edit canvas, ground)
  prove are_conflicts_outlined(canvas, flattened.access, scale)
  proof drawn_outlines_are_true(canvas, ground, flattened.access, scale)
  mark_alerts(edit canvas, flattened, scale)  // This is drawn last, so that nothing covers a mark.
  with_borders_giving_way(canvas, window)
}

pub fn encode(canvas: Canvas) -> List<u8> {
  png.encode(canvas.values, canvas.window.width(), palette.colors)
}

// Only plain ground has a darker copy. Anything else would turn into a mark's color, or none at
// all.
fn draw_label(edit canvas: Canvas, label: Label) {
  claim if label.holds_its_lettering() { is_same_outside(canvas, old canvas, label.plate) }
  claim canvas.window == (old canvas).window
  claim if is_below(old canvas, palette.mark_ring) { is_below(canvas, palette.mark_ring) }

  canvas.edit_rows(label.plate, (_, y, edit row) => {
    invariant is_same_outside(canvas, old canvas, label.plate)

    proof grid.rows_are_apart(canvas.window, y)
    for edit pixel in row {
      pixel += if pixel < palette.border_offset { palette.plate_offset } else { 0 }
    }
  })

  write(edit canvas, label.lettering.value, label.plate.grown(-label.lettering.size))
}

pub fn write(edit canvas: Canvas, lettering: Lettering, frame: Rect) {
  claim canvas.window == (old canvas).window
  claim if is_below(old canvas, palette.mark_ring) { is_below(canvas, palette.mark_ring) }
  claim if lettering.size > 0
      and lettering.width() <= frame.width()
      and lettering.height() <= frame.height() {
    is_same_outside(canvas, old canvas, frame)
  }

  for dot in lettering.dots(frame, canvas.window) { canvas.fill(dot, palette.ink) }
}

spec fn is_same_outside(canvas: Canvas, before: Canvas, rect: Rect) -> Bool {
  every x in canvas.window.left..canvas.window.right {
    every y in canvas.window.top..canvas.window.bottom {
      rect.has(x, y) or canvas.value(x, y) == before.value(x, y)
    }
  }
}

spec fn is_below(canvas: Canvas, limit: Int) -> Bool {
  every color in canvas.values { color < limit }
}
