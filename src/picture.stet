// Draws any window of the map. A pixel's color never depends on which window it's drawn in, so
// tiles join without a seam.
import ./coverage { Patch }
import ./font { Lettering }
import ./grid { Grid, Rect }
import ./labels { Label }
import ./layers { Layers }
import ./palette
import ./png
import ./scale { Scale }
import ./squares { area }

pub type Canvas = Grid<u8>

const nobody = u32.max_value()  // the owner of a pixel that isn't wholly in one territory

// How far around a window to look for runs. Marks and outlines need only two pixels, but a tile's
// edge is much quicker to trace in squares of four.
const margin = 4

pub fn draw(flattened: Layers, labels: [Label], scale: Scale, window: Rect) -> Canvas {
  var ground = Grid(window.grown(1), palette.nothing)
  paint_ground(
    edit ground,
    coverage.in_window(flattened.access, scale, window.grown(margin)),
    scale,
  )

  var canvas = ground.cropped(window)
  outline_territories(edit canvas, flattened, scale)
  for label in labels { draw_label(edit canvas, label) }
  outline_conflicts(edit canvas, ground)
  mark_alerts(edit canvas, flattened, scale)  // This comes last, so that nothing covers a mark.
  canvas
}

pub fn encode(canvas: Canvas) -> List<u8> {
  png.encode(canvas.values, canvas.window.width(), palette.colors)
}

fn paint_ground(edit canvas: Canvas, patches: [Patch], scale: Scale) {
  for patch in patches {
    color = palette.ground(patch.counts, area(scale.pixel_level()))
    for square in patch.span.squares() {
      fill_ground(edit canvas, scale.pixels(square.cells()), color)
    }
  }
}

pub fn fill_ground(edit canvas: Canvas, rect: Rect, color: u8) {
  if color == palette.stripe {
    canvas.edit_rows(rect, (left, y, edit row) => {
      for i in 0..row.size { row[i] = palette.hatch(left + i, y) }
    })
  } else {
    canvas.fill(rect, color)
  }
}

// A pixel is on a border if it's wholly in one territory, and a pixel beside it isn't.
fn outline_territories(edit canvas: Canvas, flattened: Layers, scale: Scale) {
  runs = scale.visible(flattened.owners, canvas.window.grown(margin))
  if runs.is_empty() { return }

  var owners = Grid(canvas.window.grown(1), nobody)
  for run in runs {
    whole = run.span.whole_squares(scale.pixel_level()) else continue
    for square in whole.squares() { owners.fill(scale.pixels(square.cells()), run.value) }
  }

  canvas.edit_rows(canvas.window, (left, y, edit row) => {
    outline_row(
      edit row,
      owners.row(left - 1, y - 1, row.size + 2),
      owners.row(left - 1, y, row.size + 2),
      owners.row(left - 1, y + 1, row.size + 2),
    )
  })
}

// The rows of owners have one more pixel at each end.
simd fn outline_row(edit row: [u8], above: [u32], owners: [u32], below: [u32]) {
  require above.size == row.size + 2, owners.size == row.size + 2, below.size == row.size + 2

  for x in 0..row.size {
    owner = owners[x + 1]
    differences = (owner ^ owners[x])
      | (owner ^ owners[x + 2])
      | (owner ^ above[x + 1])
      | (owner ^ below[x + 1])
    row[x] +%= if (owner != nobody) & (differences != 0) { palette.border_offset } else { 0 }
  }
}

// A label is never on a border or another label, so its plate only ever darkens plain ground.
fn draw_label(edit canvas: Canvas, label: Label) {
  canvas.edit_rows(label.plate, (_, _, edit row) => {
    for edit pixel in row { pixel += palette.plate_offset }
  })

  inside = label.plate.grown(-label.lettering.size)
  write(edit canvas, label.lettering, inside.left, inside.top)
}

pub fn write(edit canvas: Canvas, lettering: Lettering, left: Int, top: Int) {
  for dot in lettering.dots(left, top) { canvas.fill(dot, palette.ink) }
}

// A small conflict can fall between the hatch's stripes, or under a letter or a border. So every
// conflict gets a bright outline, with a pixel of bare ground around that. `ground` has to reach a
// pixel beyond the canvas.
pub fn outline_conflicts(edit canvas: Canvas, ground: Canvas) {
  canvas.edit_rows(canvas.window, (left, y, edit row) => {
    outline_conflicts_in_row(
      edit row,
      ground.row(left - 1, y - 1, row.size + 2),
      ground.row(left - 1, y, row.size + 2),
      ground.row(left - 1, y + 1, row.size + 2),
    )
  })
}

// The hatch's two colors are the highest of the ground's.
simd fn outline_conflicts_in_row(edit row: [u8], above: [u8], ground: [u8], below: [u8]) {
  require above.size == row.size + 2, ground.size == row.size + 2, below.size == row.size + 2

  for x in 0..row.size {
    var lowest = u8.max_value(), highest = u8(0)
    for near in 0..3 {
      lowest = min(lowest, min(ground[x + near], min(above[x + near], below[x + near])))
      highest = max(highest, max(ground[x + near], max(above[x + near], below[x + near])))
    }

    is_at_the_edge = (lowest < palette.stripe) & (highest >= palette.stripe)
    edge = if ground[x + 1] >= palette.stripe { palette.conflict_edge } else { ground[x + 1] }
    row[x] = if is_at_the_edge { edge } else { row[x] }
  }
}

fn mark_alerts(edit canvas: Canvas, flattened: Layers, scale: Scale) {
  for patch in coverage.in_window(flattened.alerts, scale, canvas.window.grown(margin)) {
    color = palette.mark(patch.counts.alerts)
    for square in patch.span.squares() { mark(edit canvas, scale.pixels(square.cells()), color) }
  }
}

pub fn mark(edit canvas: Canvas, flagged: Rect, color: u8) {
  raise(edit canvas, flagged.grown(palette.ring_reach), palette.mark_ring)
  raise(edit canvas, flagged.grown(palette.dot_reach), color)
}

fn raise(edit canvas: Canvas, rect: Rect, color: u8) {
  canvas.edit_rows(rect, (_, _, edit row) => {
    for edit pixel in row { pixel = max(pixel, color) }
  })
}
