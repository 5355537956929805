// Draws a border around each territory. That takes two steps, since only the finished outlines and
// marks say where it has to give way.
part of picture

const nobody = u32.max_value()  // the owner of a pixel that isn't wholly in one territory

// A pixel is on a border if it's wholly in one territory, and a pixel beside it isn't.
fn draw_borders(edit canvas: Canvas, flattened: Layers, scale: Scale) {
  claim canvas.window == (old canvas).window
  claim if is_below(old canvas, palette.border_offset) { is_below(canvas, palette.plate_offset) }

  runs = scale.visible(flattened.owners, canvas.window.grown(margin))
  if runs.is_empty() { return }

  var owners = Grid(canvas.window.grown(1), nobody)
  for run in runs {
    whole = run.span.whole_squares(scale.pixel_level()) else continue
    for square in whole.squares() { owners.fill(scale.pixels(square.cells()), run.value) }
  }

  canvas.edit_rows(canvas.window, (left, y, edit row) => {
    invariant every i, color in canvas.values {
      color
        <= (old canvas).values[i]
          + if i < canvas.offset(left, y) { palette.border_offset } else { 0 }
    }

    draw_borders_in_row(
      edit row,
      owners.row(left - 1, y - 1, row.size + 2),
      owners.row(left - 1, y, row.size + 2),
      owners.row(left - 1, y + 1, row.size + 2),
    )
  })
}

// The rows of owners have one more pixel at each end.
simd fn draw_borders_in_row(edit row: [u8], above: [u32], owners: [u32], below: [u32]) {
  require above.size == row.size + 2, owners.size == row.size + 2, below.size == row.size + 2
  claim every x, color in row { color <= (old row)[x] + palette.border_offset }

  for x in 0..row.size {
    owner = owners[x + 1]
    differences = (owner ^ owners[x])
      | (owner ^ owners[x + 2])
      | (owner ^ above[x + 1])
      | (owner ^ below[x + 1])
    row[x] +%= if (owner != nobody) & (differences != 0) { palette.border_offset } else { 0 }
  }
}

// A border is about as bright as an opening's outline, and would hide a small one. So where a pixel
// with nothing open touches that outline, it goes back to bare ground. This follows the marks,
// since an outline that they cover needs no room. `drawn` has to reach a pixel beyond the window.
fn with_borders_giving_way(drawn: Canvas, window: Rect) -> Canvas {
  claim result.window == window and have_given_way(result, drawn, window.bottom)

  var canvas = Grid(window, palette.nothing)
  canvas.edit_rows(window, (left, y, edit row) => {
    invariant have_given_way(canvas, drawn, y)

    give_way_in_row(
      edit row,
      drawn.row(left - 1, y - 1, row.size + 2),
      drawn.row(left - 1, y, row.size + 2),
      drawn.row(left - 1, y + 1, row.size + 2),
    )
  })

  canvas
}

simd fn give_way_in_row(edit row: [u8], above: [u8], drawn: [u8], below: [u8]) {
  require above.size == row.size + 2, drawn.size == row.size + 2, below.size == row.size + 2

  // Most rows have no border, and are only copied.
  var has_border = false
  for x in 0..row.size {
    row[x] = drawn[x + 1]
    has_border |= palette.is_shut_border(drawn[x + 1])
  }

  if not has_border { return }
  for x in 0..row.size {
    var touches_outline = false
    for near in 0..3 {
      touches_outline |= palette.is_opening_outline(above[x + near])
        | palette.is_opening_outline(drawn[x + near])
        | palette.is_opening_outline(below[x + near])
    }

    here = drawn[x + 1]
    gives_way = touches_outline & palette.is_shut_border(here)
    row[x] = here - if gives_way { palette.border_offset } else { 0 }
  }
}

spec fn is_border_on_shut_ground(color: u8) -> Bool {
  color >= palette.border_offset and look_of(color - palette.border_offset) == :shut
}

spec fn touches_an_opening_outline(canvas: Canvas, x: Int, y: Int) -> Bool {
  [y - 1, y, y + 1].any(near_y => [x - 1, x, x + 1].any(near_x => {
    canvas.value(near_x, near_y) is some(color)
      and palette.opening_outline <= color < palette.conflict_outline
  }))
}

spec fn are_borders_apart(canvas: Canvas) -> Bool {
  every x in canvas.window.left..canvas.window.right {
    every y in canvas.window.top..canvas.window.bottom {
      if canvas.value(x, y) is some(color) and is_border_on_shut_ground(color) {
        not touches_an_opening_outline(canvas, x, y)
      }
    }
  }
}

// Whether, above `bottom`, the canvas is what was drawn, but for the borders that give way.
spec fn have_given_way(canvas: Canvas, drawn: Canvas, bottom: Int) -> Bool {
  every x in canvas.window.left..canvas.window.right {
    every y in canvas.window.top..bottom {
      drawn.value(x, y) is some(before)
        and canvas.value(x, y) is some(color)
        and color
          == if is_border_on_shut_ground(before) and touches_an_opening_outline(drawn, x, y) {
            before - palette.border_offset
          } else {
            before
          }
    }
  }
}
