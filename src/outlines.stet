// Draws an outline around each opening and each conflict.
part of picture

// A small opening is faint, a small conflict can fall between the hatch's stripes, and either can
// be under a letter or a border. So each gets a bright outline. A conflict's comes first, and has a
// pixel of bare ground around it. `ground` has to reach a pixel beyond the canvas.
pub fn draw_outlines(edit canvas: Canvas, ground: Canvas) {
  claim canvas.window == (old canvas).window
  claim if is_below(old canvas, palette.mark_ring) { is_below(canvas, palette.mark_ring) }

  claim are_conflict_outlines_drawn(canvas, ground, canvas.window.bottom)
  claim are_opening_outlines_drawn(canvas, ground, canvas.window.bottom)

  canvas.edit_rows(canvas.window, (left, y, edit row) => {
    invariant are_conflict_outlines_drawn(canvas, ground, y)
    invariant are_opening_outlines_drawn(canvas, ground, y)

    proof grid.rows_are_apart(canvas.window, y)
    draw_outlines_in_row(
      edit row,
      ground.row(left - 1, y - 1, row.size + 2),
      ground.row(left - 1, y, row.size + 2),
      ground.row(left - 1, y + 1, row.size + 2),
    )
  })
}

// The hatch's two colors are the highest of the ground's, and the open shades come just before
// them.
simd fn draw_outlines_in_row(edit row: [u8], above: [u8], ground: [u8], below: [u8]) {
  require above.size == row.size + 2, ground.size == row.size + 2, below.size == row.size + 2
  claim every x, color in row { color == (old row)[x] or color <= palette.conflict_outline }
  claim every x, color in row {
    every near in x..x + 3 {
      if ground[x + 1] >= palette.stripe
          and min(ground[near], min(above[near], below[near])) < palette.stripe {
        color == palette.conflict_outline
      }
    }
  }

  claim every x, color in row {
    if ground[x + 1] >= palette.first_open
        and [above, ground, below].any(
          line => min(line[x], min(line[x + 1], line[x + 2])) < palette.first_open
        )
        and [above, ground, below].all(
          line => max(line[x], max(line[x + 1], line[x + 2])) < palette.stripe
        ) {
      palette.opening_outline <= color < palette.conflict_outline
    }
  }

  for x in 0..row.size {
    var lowest = u8.max_value(), highest = u8(0)
    for near in 0..3 {
      lowest = min(lowest, min(ground[x + near], min(above[x + near], below[x + near])))
      highest = max(highest, max(ground[x + near], max(above[x + near], below[x + near])))
    }

    here = ground[x + 1]
    outlines_an_opening = (lowest < palette.first_open) & (here >= palette.first_open)
    color = if outlines_an_opening { palette.outline_of(here) } else { row[x] }

    is_by_a_conflict_outline = (lowest < palette.stripe) & (highest >= palette.stripe)
    outline_or_bare = if here >= palette.stripe { palette.conflict_outline } else { here }
    row[x] = if is_by_a_conflict_outline { outline_or_bare } else { color }
  }
}

spec fn are_conflicts_outlined(canvas: Canvas, access: [Run<Counts>], scale: Scale) -> Bool {
  every x in canvas.window.left..canvas.window.right {
    every y in canvas.window.top..canvas.window.bottom {
      if needs_conflict_outline(access, scale, x, y) {
        canvas.value(x, y) is some(color) and color >= palette.conflict_outline
      }
    }
  }
}

spec fn needs_conflict_outline(access: [Run<Counts>], scale: Scale, x: Int, y: Int) -> Bool {
  (any address: u32 {
    scale.shows(x, y, address) and has_conflict(access, scale, address)
  })
    and any near_x in x - 1..x + 2 {
      any near_y in y - 1..y + 2 {
        any other: u32 {
          scale.shows(near_x, near_y, other) and not has_conflict(access, scale, other)
        }
      }
    }
}

// Whether there's a conflict anywhere in this address's pixel.
spec fn has_conflict(access: [Run<Counts>], scale: Scale, address: u32) -> Bool {
  pixel = Square.around(address, scale.pixel_level())
  count_in(access, pixel.start, pixel.end(), :conflict) > 0
}

spec fn are_openings_outlined(canvas: Canvas, access: [Run<Counts>], scale: Scale) -> Bool {
  every x in canvas.window.left..canvas.window.right {
    every y in canvas.window.top..canvas.window.bottom {
      if needs_opening_outline(access, scale, x, y) {
        canvas.value(x, y) is some(color)
          and (palette.opening_outline <= color < palette.conflict_outline
            or color >= palette.mark_ring)
      }
    }
  }
}

// This leaves out the picture's outermost pixels, since some of those around them show no address.
spec fn needs_opening_outline(access: [Run<Counts>], scale: Scale, x: Int, y: Int) -> Bool {
  opaque
  should_look(access, scale, x, y, :open)
    and (any near_x in x - 1..x + 2 {
      any near_y in y - 1..y + 2 { should_look(access, scale, near_x, near_y, :shut) }
    })
    and every near_x in x - 1..x + 2 {
      every near_y in y - 1..y + 2 {
        should_look(access, scale, near_x, near_y, :open)
          or should_look(access, scale, near_x, near_y, :shut)
      }
    }
}

spec fn should_look(access: [Run<Counts>], scale: Scale, x: Int, y: Int, look: Look) -> Bool {
  opaque
  any address: u32 {
    scale.shows(x, y, address) and true_look(access, scale, address) == look
  }
}

// Whether, above `bottom`, each hatched pixel that touches other ground has the outline's color.
spec fn are_conflict_outlines_drawn(canvas: Canvas, ground: Canvas, bottom: Int) -> Bool {
  every x in canvas.window.left..canvas.window.right {
    every y in canvas.window.top..bottom {
      every near_x in x - 1..x + 2 {
        every near_y in y - 1..y + 2 {
          if look_at(ground, x, y) == :hatched and look_at(ground, near_x, near_y) != :hatched {
            canvas.value(x, y) == palette.conflict_outline
          }
        }
      }
    }
  }
}

// The same for each open pixel that touches shut ground, and no hatched ground.
spec fn are_opening_outlines_drawn(canvas: Canvas, ground: Canvas, bottom: Int) -> Bool {
  every x in canvas.window.left..canvas.window.right {
    every y in canvas.window.top..bottom {
      if look_at(ground, x, y) == :open
          and touches(ground, x, y, :shut)
          and not touches(ground, x, y, :hatched) {
        canvas.value(x, y) is some(color)
          and palette.opening_outline <= color < palette.conflict_outline
      }
    }
  }
}

spec fn touches(ground: Canvas, x: Int, y: Int, look: Look) -> Bool {
  [y - 1, y, y + 1].any(
    near_y => [x - 1, x, x + 1].any(near_x => look_at(ground, near_x, near_y) == look)
  )
}

proof fn drawn_outlines_are_true(
  canvas: Canvas,
  ground: Canvas,
  access: [Run<Counts>],
  scale: Scale,
) {
  require ground.window == canvas.window.grown(1)
  require are_opening_outlines_drawn(canvas, ground, canvas.window.bottom)
  require is_true_ground(ground, access, scale)
  claim are_openings_outlined(canvas, access, scale)

  prove every x in canvas.window.left..canvas.window.right {
    every y in canvas.window.top..canvas.window.bottom {
      if needs_opening_outline(access, scale, x, y) {
        look_at(ground, x, y) == :open
          and touches(ground, x, y, :shut)
          and not touches(ground, x, y, :hatched)
      }
    }
  }
}
