// Paints what the firewall does with each pixel's addresses, and outlines openings and conflicts.
part of picture

fn paint_ground(edit canvas: Canvas, patches: [Patch], scale: Scale) {
  proved require are_whole_pixels(patches, area(scale.pixel_level())) and are_apart(patches)
  proved require is_below(canvas, palette.stripe)
  claim canvas.window == (old canvas).window and is_below(canvas, palette.border_offset)
  claim are_hatched(canvas, patches, scale)

  for done, patch in patches {
    // The patches so far are painted, and this one shares no pixel with them.
    invariant are_hatched(canvas, patches[..done], scale)

    prove every address in patch.span.start..patch.span.end {
      counted(patches[..done], address, :conflict) == 0
    } by {
      coverage.no_earlier_patch_counts(patches, done, address, :conflict)
    }

    color = palette.ground(patch.counts, area(scale.pixel_level()))
    paint_span(edit canvas, patch.span, scale, color)
  }
}

fn paint_span(edit canvas: Canvas, span: Span, scale: Scale, color: u8) {
  proved require is_aligned(span.start, area(scale.pixel_level()))
    and is_aligned(span.end, area(scale.pixel_level()))
  proved require color <= palette.stripe and is_below(canvas, palette.border_offset)
  claim canvas.window == (old canvas).window and is_below(canvas, palette.border_offset)
  claim is_painted(canvas, old canvas, span.start, span.end, scale, color)

  squares = span.squares()
  spec var done = Int(span.start)
  for at, square in squares {
    invariant done == if at == 0 { span.start } else { squares[at - 1].end() }
    invariant is_painted(canvas, old canvas, span.start, done, scale, color)

    prove square.start == done and span.start <= done
    fill_ground(edit canvas, scale.square_pixels(square), color)
    spec done = square.end()
  }
}

pub fn fill_ground(edit canvas: Canvas, rect: Rect, color: u8) {
  claim canvas.window == (old canvas).window
  claim if color <= palette.stripe and is_below(old canvas, palette.border_offset) {
    is_below(canvas, palette.border_offset)
  }

  claim is_filled(canvas, old canvas, rect, color)

  if color == palette.stripe {
    canvas.edit_rows(rect, (left, y, edit row) => {
      invariant is_filled(canvas, old canvas, Rect { ..rect, bottom: min(y, rect.bottom) }, color)

      proof grid.rows_are_apart(canvas.window, y)
      for i in 0..row.size { row[i] = palette.hatch(left + i, y) }
    })
  } else {
    canvas.fill(rect, color)
  }
}

// A small opening is faint, a small conflict can fall between the hatch's stripes, and either can
// be under a letter or a border. So each gets a bright outline. A conflict's comes first, and has a
// pixel of bare ground around it. `ground` has to reach a pixel beyond the canvas.
pub fn outline_ground(edit canvas: Canvas, ground: Canvas) {
  claim canvas.window == (old canvas).window
  claim if is_below(old canvas, palette.mark_ring) { is_below(canvas, palette.mark_ring) }

  claim are_edges_drawn(canvas, ground, canvas.window.bottom)

  canvas.edit_rows(canvas.window, (left, y, edit row) => {
    invariant are_edges_drawn(canvas, ground, y)

    proof grid.rows_are_apart(canvas.window, y)
    outline_ground_in_row(
      edit row,
      ground.row(left - 1, y - 1, row.size + 2),
      ground.row(left - 1, y, row.size + 2),
      ground.row(left - 1, y + 1, row.size + 2),
    )
  })
}

// The hatch's two colors are the highest of the ground's, and the open shades come just before
// them.
simd fn outline_ground_in_row(edit row: [u8], above: [u8], ground: [u8], below: [u8]) {
  require above.size == row.size + 2, ground.size == row.size + 2, below.size == row.size + 2
  claim every x, color in row { color == (old row)[x] or color <= palette.conflict_edge }
  claim every x, color in row {
    every near in x..x + 3 {
      if ground[x + 1] >= palette.stripe
          and min(ground[near], min(above[near], below[near])) < palette.stripe {
        color == palette.conflict_edge
      }
    }
  }

  for x in 0..row.size {
    var lowest = u8.max_value(), highest = u8(0)
    for near in 0..3 {
      lowest = min(lowest, min(ground[x + near], min(above[x + near], below[x + near])))
      highest = max(highest, max(ground[x + near], max(above[x + near], below[x + near])))
    }

    here = ground[x + 1]
    is_openings_edge = (lowest < palette.first_open) & (here >= palette.first_open)
    color = if is_openings_edge { palette.edge_of(here) } else { row[x] }

    is_by_conflicts_edge = (lowest < palette.stripe) & (highest >= palette.stripe)
    edge = if here >= palette.stripe { palette.conflict_edge } else { here }
    row[x] = if is_by_conflicts_edge { edge } else { color }
  }
}

spec fn are_outlined(canvas: Canvas, access: [Run<Counts>], scale: Scale) -> Bool {
  every x in canvas.window.left..canvas.window.right {
    every y in canvas.window.top..canvas.window.bottom {
      if is_at_a_conflicts_edge(access, scale, x, y) {
        canvas.value(x, y) is some(color) and color >= palette.conflict_edge
      }
    }
  }
}

spec fn is_at_a_conflicts_edge(access: [Run<Counts>], scale: Scale, x: Int, y: Int) -> Bool {
  (any address: u32 {
    scale.shows(x, y, address) and has_conflict(access, scale, address)
  })
    and any near_x in x - 1..x + 2 {
      any near_y in y - 1..y + 2 {
        any other: u32 {
          scale.shows(near_x, near_y, other) and not has_conflict(access, scale, other)
        }
      }
    }
}

// Whether there's a conflict anywhere in this address's pixel.
spec fn has_conflict(access: [Run<Counts>], scale: Scale, address: u32) -> Bool {
  pixel = Square.around(address, scale.pixel_level())
  count_in(access, pixel.start, pixel.end(), :conflict) > 0
}

spec fn is_hatched(ground: Canvas, x: Int, y: Int) -> Bool {
  opaque
  ground.value(x, y) is some(color) and color >= palette.stripe
}

// Whether just the pixels that the patches give a conflict are hatched.
spec fn are_hatched(canvas: Canvas, patches: [Patch], scale: Scale) -> Bool {
  every x in canvas.window.left..canvas.window.right {
    every y in canvas.window.top..canvas.window.bottom {
      every address: u32 {
        if scale.shows(x, y, address) {
          is_hatched(canvas, x, y) == (counted(patches, address, :conflict) > 0)
        }
      }
    }
  }
}

spec fn is_painted(
  canvas: Canvas,
  before: Canvas,
  start: Int,
  end: Int,
  scale: Scale,
  color: u8,
) -> Bool {
  every x in canvas.window.left..canvas.window.right {
    every y in canvas.window.top..canvas.window.bottom {
      every address: u32 {
        if scale.shows(x, y, address) {
          is_hatched(canvas, x, y)
            == if start <= address < end {
              color >= palette.stripe
            } else {
              is_hatched(before, x, y)
            }
        }
      }
    }
  }
}

spec fn is_filled(canvas: Canvas, before: Canvas, rect: Rect, color: u8) -> Bool {
  every x in canvas.window.left..canvas.window.right {
    every y in canvas.window.top..canvas.window.bottom {
      is_hatched(canvas, x, y)
        == if rect.has(x, y) { color >= palette.stripe } else { is_hatched(before, x, y) }
    }
  }
}

// Whether, above `bottom`, each hatched pixel that touches other ground has the outline's color.
spec fn are_edges_drawn(canvas: Canvas, ground: Canvas, bottom: Int) -> Bool {
  every x in canvas.window.left..canvas.window.right {
    every y in canvas.window.top..bottom {
      every near_x in x - 1..x + 2 {
        every near_y in y - 1..y + 2 {
          if is_hatched(ground, x, y) and not is_hatched(ground, near_x, near_y) {
            canvas.value(x, y) == palette.conflict_edge
          }
        }
      }
    }
  }
}
