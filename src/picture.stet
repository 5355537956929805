// Draws any window of the map. A pixel's color never depends on which window it's drawn in, so
// tiles join without a seam.
import ./coverage { Patch }
import ./font { Lettering }
import ./grid { Grid, Rect }
import ./labels { Label }
import ./layers { Counts, Layers, Run, count_at }
import ./palette
import ./png
import ./scale { Scale, pixels_hold_the_addresses }
import ./squares { Span, Square, area, is_aligned }

pub type Canvas = Grid<u8>

const nobody = u32.max_value()  // the owner of a pixel that isn't wholly in one territory

// How far around a window to look for runs. Marks and outlines need only two pixels, but a tile's
// edge is much quicker to trace in squares of four.
const margin = 4

pub fn draw(flattened: Layers, labels: [Label], scale: Scale, window: Rect) -> Canvas {
  // Every pixel that shows a flagged address ends up in a mark's dot, whatever else is there.
  claim result.window == window and are_marked(result, flattened.alerts, scale)

  var ground = Grid(window.grown(1), palette.nothing)
  paint_ground(
    edit ground,
    coverage.in_window(flattened.access, scale, window.grown(margin)),
    scale,
  )

  var canvas = ground.cropped(window)
  outline_territories(edit canvas, flattened, scale)
  for label in labels { draw_label(edit canvas, label) }
  outline_conflicts(edit canvas, ground)
  mark_alerts(edit canvas, flattened, scale)  // This comes last, so that nothing covers a mark.
  canvas
}

spec fn are_marked(canvas: Canvas, alerts: [Run<Counts>], scale: Scale) -> Bool {
  every x in canvas.window.left..canvas.window.right {
    every y in canvas.window.top..canvas.window.bottom {
      every address: u32 {
        if scale.shows(x, y, address) and count_at(alerts, address, :alerts) > 0 {
          has_dot(canvas, x, y)
        }
      }
    }
  }
}

spec fn has_dot(canvas: Canvas, x: Int, y: Int) -> Bool {
  canvas.value(x, y) is some(color) and palette.mark_ring < color < palette.colors.size
}

spec fn is_same_outside(canvas: Canvas, before: Canvas, rect: Rect) -> Bool {
  every x in canvas.window.left..canvas.window.right {
    every y in canvas.window.top..canvas.window.bottom {
      rect.has(x, y) or canvas.value(x, y) == before.value(x, y)
    }
  }
}

spec fn is_below(canvas: Canvas, limit: Int) -> Bool {
  every color in canvas.values { color < limit }
}

// Whether each pixel has the color that it had, or a higher one from the palette.
spec fn is_raised(canvas: Canvas, before: Canvas) -> Bool {
  canvas.window == before.window
    and canvas.values.size == before.values.size
    and every i, color in canvas.values {
      color == before.values[i] or before.values[i] < color < palette.colors.size
    }
}

// Whether all of the rectangle that's in the window has at least this color.
spec fn is_at_least(canvas: Canvas, rect: Rect, least: u8) -> Bool {
  every x in rect.left..rect.right {
    every y in rect.top..rect.bottom {
      if canvas.window.has(x, y) { canvas.value(x, y) is some(color) and color >= least }
    }
  }
}

pub fn encode(canvas: Canvas) -> List<u8> {
  png.encode(canvas.values, canvas.window.width(), palette.colors)
}

fn paint_ground(edit canvas: Canvas, patches: [Patch], scale: Scale) {
  claim canvas.window == (old canvas).window
  claim if is_below(old canvas, palette.border_offset) { is_below(canvas, palette.border_offset) }

  for patch in patches {
    color = palette.ground(patch.counts, area(scale.pixel_level()))
    for square in patch.span.squares() {
      fill_ground(edit canvas, scale.pixels(square.cells()), color)
    }
  }
}

pub fn fill_ground(edit canvas: Canvas, rect: Rect, color: u8) {
  claim canvas.window == (old canvas).window
  claim if color <= palette.stripe and is_below(old canvas, palette.border_offset) {
    is_below(canvas, palette.border_offset)
  }

  if color == palette.stripe {
    canvas.edit_rows(rect, (left, y, edit row) => {
      for i in 0..row.size { row[i] = palette.hatch(left + i, y) }
    })
  } else {
    canvas.fill(rect, color)
  }
}

// A pixel is on a border if it's wholly in one territory, and a pixel beside it isn't.
fn outline_territories(edit canvas: Canvas, flattened: Layers, scale: Scale) {
  claim canvas.window == (old canvas).window
  claim if is_below(old canvas, palette.border_offset) { is_below(canvas, palette.plate_offset) }

  runs = scale.visible(flattened.owners, canvas.window.grown(margin))
  if runs.is_empty() { return }

  var owners = Grid(canvas.window.grown(1), nobody)
  for run in runs {
    whole = run.span.whole_squares(scale.pixel_level()) else continue
    for square in whole.squares() { owners.fill(scale.pixels(square.cells()), run.value) }
  }

  canvas.edit_rows(canvas.window, (left, y, edit row) => {
    invariant canvas.window == (old canvas).window
    invariant every i, color in canvas.values {
      color
        <= (old canvas).values[i]
          + if i < canvas.offset(left, y) { palette.border_offset } else { 0 }
    }

    outline_row(
      edit row,
      owners.row(left - 1, y - 1, row.size + 2),
      owners.row(left - 1, y, row.size + 2),
      owners.row(left - 1, y + 1, row.size + 2),
    )
  })
}

// The rows of owners have one more pixel at each end.
simd fn outline_row(edit row: [u8], above: [u32], owners: [u32], below: [u32]) {
  require above.size == row.size + 2, owners.size == row.size + 2, below.size == row.size + 2
  claim every x, color in row { color <= (old row)[x] + palette.border_offset }

  for x in 0..row.size {
    owner = owners[x + 1]
    differences = (owner ^ owners[x])
      | (owner ^ owners[x + 2])
      | (owner ^ above[x + 1])
      | (owner ^ below[x + 1])
    row[x] +%= if (owner != nobody) & (differences != 0) { palette.border_offset } else { 0 }
  }
}

// Only plain ground has a darker copy. Anything else would turn into a mark's color, or none at
// all.
fn draw_label(edit canvas: Canvas, label: Label) {
  claim if label.holds_its_lettering() { is_same_outside(canvas, old canvas, label.plate) }
  claim canvas.window == (old canvas).window
  claim if is_below(old canvas, palette.mark_ring) { is_below(canvas, palette.mark_ring) }

  canvas.edit_rows(label.plate, (_, y, edit row) => {
    invariant is_same_outside(canvas, old canvas, label.plate)

    proof grid.rows_are_apart(canvas.window, y)
    for edit pixel in row {
      pixel += if pixel < palette.border_offset { palette.plate_offset } else { 0 }
    }
  })

  inside = label.plate.grown(-label.lettering.size)
  write(edit canvas, label.lettering, inside.left, inside.top)
}

pub fn write(edit canvas: Canvas, lettering: Lettering, left: Int, top: Int) {
  claim canvas.window == (old canvas).window
  claim if is_below(old canvas, palette.mark_ring) { is_below(canvas, palette.mark_ring) }
  claim every frame: Rect {
    if lettering.size > 0
        and frame.left <= left
        and frame.top <= top
        and left + lettering.width() <= frame.right
        and top + lettering.height() <= frame.bottom {
      is_same_outside(canvas, old canvas, frame)
    }
  }

  for dot in lettering.dots(left, top) { canvas.fill(dot, palette.ink) }
}

// A small conflict can fall between the hatch's stripes, or under a letter or a border. So every
// conflict gets a bright outline, with a pixel of bare ground around that. `ground` has to reach a
// pixel beyond the canvas.
pub fn outline_conflicts(edit canvas: Canvas, ground: Canvas) {
  claim canvas.window == (old canvas).window
  claim if is_below(old canvas, palette.mark_ring) { is_below(canvas, palette.mark_ring) }

  canvas.edit_rows(canvas.window, (left, y, edit row) => {
    outline_conflicts_in_row(
      edit row,
      ground.row(left - 1, y - 1, row.size + 2),
      ground.row(left - 1, y, row.size + 2),
      ground.row(left - 1, y + 1, row.size + 2),
    )
  })
}

// The hatch's two colors are the highest of the ground's.
simd fn outline_conflicts_in_row(edit row: [u8], above: [u8], ground: [u8], below: [u8]) {
  require above.size == row.size + 2, ground.size == row.size + 2, below.size == row.size + 2
  claim every x, color in row { color == (old row)[x] or color <= palette.conflict_edge }

  for x in 0..row.size {
    var lowest = u8.max_value(), highest = u8(0)
    for near in 0..3 {
      lowest = min(lowest, min(ground[x + near], min(above[x + near], below[x + near])))
      highest = max(highest, max(ground[x + near], max(above[x + near], below[x + near])))
    }

    is_at_the_edge = (lowest < palette.stripe) & (highest >= palette.stripe)
    edge = if ground[x + 1] >= palette.stripe { palette.conflict_edge } else { ground[x + 1] }
    row[x] = if is_at_the_edge { edge } else { row[x] }
  }
}

fn mark_alerts(edit canvas: Canvas, flattened: Layers, scale: Scale) {
  proved require is_below(canvas, palette.colors.size)
  claim canvas.window == (old canvas).window and are_marked(canvas, flattened.alerts, scale)

  patches = coverage.in_window(flattened.alerts, scale, canvas.window.grown(margin))
  for done, patch in patches {
    invariant is_raised(canvas, old canvas)
    invariant every earlier in patches[..done] {
      is_marked(canvas, earlier.span.start, earlier.span.end, scale)
    }

    mark_span(edit canvas, patch.span, scale, palette.mark(patch.counts.alerts))
  }
}

spec fn is_marked(canvas: Canvas, start: Int, end: Int, scale: Scale) -> Bool {
  every x in canvas.window.left..canvas.window.right {
    every y in canvas.window.top..canvas.window.bottom {
      every address: u32 {
        if scale.shows(x, y, address) and start <= address < end { has_dot(canvas, x, y) }
      }
    }
  }
}

fn mark_span(edit canvas: Canvas, span: Span, scale: Scale, color: u8) {
  proved require palette.mark_ring < color < palette.colors.size
    and is_below(canvas, palette.colors.size)
  proved require is_aligned(span.start, area(scale.pixel_level()))
    and is_aligned(span.end, area(scale.pixel_level()))
  claim is_raised(canvas, old canvas) and is_marked(canvas, span.start, span.end, scale)

  squares = span.squares()
  for done, square in squares {
    invariant is_raised(canvas, old canvas)
    invariant is_marked(
      canvas,
      span.start,
      if done == 0 { span.start } else { squares[done - 1].end() },
      scale,
    )

    flagged = scale.pixels(square.cells())
    prove every x: Int {
      every y: Int {
        every address: u32 {
          if scale.shows(x, y, address) and square.start <= address < square.end() {
            flagged.has(x, y)
          }
        }
      }
    } by {
      pixels_hold_the_addresses(scale, square, x, y, address)
    }

    mark(edit canvas, flagged, color)
  }
}

pub fn mark(edit canvas: Canvas, flagged: Rect, color: u8) {
  proved require color < palette.colors.size
  claim is_raised(canvas, old canvas) and is_at_least(canvas, flagged.grown(1), color)

  raise(edit canvas, flagged.grown(palette.ring_reach), palette.mark_ring)
  raise(edit canvas, flagged.grown(palette.dot_reach), color)
}

fn raise(edit canvas: Canvas, rect: Rect, color: u8) {
  proved require color < palette.colors.size
  claim is_raised(canvas, old canvas) and is_at_least(canvas, rect, color)

  canvas.edit_rows(rect, (_, y, edit row) => {
    invariant is_raised(canvas, old canvas)
    invariant is_at_least(canvas, Rect { ..rect, bottom: y }, color)

    for edit pixel in row { pixel = max(pixel, color) }
  })
}
