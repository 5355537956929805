// Paints what the firewall does with each pixel's addresses, and outlines the conflicts.
part of picture

fn paint_ground(edit canvas: Canvas, patches: [Patch], scale: Scale) {
  claim canvas.window == (old canvas).window
  claim if is_below(old canvas, palette.border_offset) { is_below(canvas, palette.border_offset) }

  for patch in patches {
    color = palette.ground(patch.counts, area(scale.pixel_level()))
    for square in patch.span.squares() {
      fill_ground(edit canvas, scale.pixels(square.cells()), color)
    }
  }
}

pub fn fill_ground(edit canvas: Canvas, rect: Rect, color: u8) {
  claim canvas.window == (old canvas).window
  claim if color <= palette.stripe and is_below(old canvas, palette.border_offset) {
    is_below(canvas, palette.border_offset)
  }

  if color == palette.stripe {
    canvas.edit_rows(rect, (left, y, edit row) => {
      for i in 0..row.size { row[i] = palette.hatch(left + i, y) }
    })
  } else {
    canvas.fill(rect, color)
  }
}

// A small conflict can fall between the hatch's stripes, or under a letter or a border. So every
// conflict gets a bright outline, with a pixel of bare ground around that. `ground` has to reach a
// pixel beyond the canvas.
pub fn outline_conflicts(edit canvas: Canvas, ground: Canvas) {
  claim canvas.window == (old canvas).window
  claim if is_below(old canvas, palette.mark_ring) { is_below(canvas, palette.mark_ring) }

  canvas.edit_rows(canvas.window, (left, y, edit row) => {
    outline_conflicts_in_row(
      edit row,
      ground.row(left - 1, y - 1, row.size + 2),
      ground.row(left - 1, y, row.size + 2),
      ground.row(left - 1, y + 1, row.size + 2),
    )
  })
}

// The hatch's two colors are the highest of the ground's.
simd fn outline_conflicts_in_row(edit row: [u8], above: [u8], ground: [u8], below: [u8]) {
  require above.size == row.size + 2, ground.size == row.size + 2, below.size == row.size + 2
  claim every x, color in row { color == (old row)[x] or color <= palette.conflict_edge }

  for x in 0..row.size {
    var lowest = u8.max_value(), highest = u8(0)
    for near in 0..3 {
      lowest = min(lowest, min(ground[x + near], min(above[x + near], below[x + near])))
      highest = max(highest, max(ground[x + near], max(above[x + near], below[x + near])))
    }

    is_at_the_edge = (lowest < palette.stripe) & (highest >= palette.stripe)
    edge = if ground[x + 1] >= palette.stripe { palette.conflict_edge } else { ground[x + 1] }
    row[x] = if is_at_the_edge { edge } else { row[x] }
  }
}
