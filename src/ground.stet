// Paints what the firewall does with each pixel's addresses.
part of picture

// Returns the bare ground of a window, and of one more pixel all round, which its outlines need.
fn ground_around(window: Rect, flattened: Layers, scale: Scale) -> Canvas {
  claim result.window == window.grown(1) and is_below(result, palette.border_offset)
  claim is_true_ground(result, flattened.access, scale)

  patches = coverage.in_window(flattened.access, scale, window.grown(margin))
  var ground = Grid(window.grown(1), palette.nothing)
  paint_ground(edit ground, patches, scale)

  ground
}

fn paint_ground(edit canvas: Canvas, patches: [Patch], scale: Scale) {
  proved require are_whole_pixels(patches, area(scale.pixel_level())) and are_apart(patches)
  proved require is_below(canvas, palette.first_open)
  claim canvas.window == (old canvas).window and is_below(canvas, palette.border_offset)
  claim are_painted(canvas, patches, scale)

  for done, patch in patches {
    // The patches so far are painted, and this one shares no pixel with them.
    invariant are_painted(canvas, patches[..done], scale)

    prove every address in patch.span.start..patch.span.end {
      counted(patches[..done], address, :conflict) == 0
        and counted(patches[..done], address, :open) == 0
    } by {
      coverage.no_earlier_patch_counts(patches, done, address, :conflict)
    }

    color = palette.ground(patch.counts, area(scale.pixel_level()))
    paint_span(edit canvas, patch.span, scale, color)
  }
}

fn paint_span(edit canvas: Canvas, span: Span, scale: Scale, color: u8) {
  proved require is_aligned(span.start, area(scale.pixel_level()))
    and is_aligned(span.end, area(scale.pixel_level()))
  proved require color <= palette.stripe and is_below(canvas, palette.border_offset)
  claim canvas.window == (old canvas).window and is_below(canvas, palette.border_offset)
  claim is_painted(canvas, old canvas, span.start, span.end, scale, color)

  squares = span.squares()
  spec var done = Int(span.start)
  for at, square in squares {
    invariant done == if at == 0 { span.start } else { squares[at - 1].end() }
    invariant is_painted(canvas, old canvas, span.start, done, scale, color)

    prove square.start == done and span.start <= done
    fill_ground(edit canvas, scale.square_pixels(square), color)
    spec done = square.end()
  }
}

pub fn fill_ground(edit canvas: Canvas, rect: Rect, color: u8) {
  claim canvas.window == (old canvas).window
  claim if color <= palette.stripe and is_below(old canvas, palette.border_offset) {
    is_below(canvas, palette.border_offset)
  }

  claim is_filled(canvas, old canvas, rect, color)

  if color == palette.stripe {
    canvas.edit_rows(rect, (left, y, edit row) => {
      invariant is_filled(canvas, old canvas, Rect { ..rect, bottom: min(y, rect.bottom) }, color)

      proof grid.rows_are_apart(canvas.window, y)
      for i in 0..row.size { row[i] = palette.hatch(left + i, y) }
    })
  } else {
    canvas.fill(rect, color)
  }
}

// The kinds of ground that an outline runs between. `shut` is all that has nothing open.
type Look = shut | open | hatched

spec fn look_for(conflict: Int, open: Int) -> Look {
  if conflict > 0 { :hatched } else if open > 0 { :open } else { :shut }
}

// How this address's pixel has to look.
spec fn true_look(access: [Run<Counts>], scale: Scale, address: u32) -> Look {
  pixel = Square.around(address, scale.pixel_level())
  look_for(
    count_in(access, pixel.start, pixel.end(), :conflict),
    count_in(access, pixel.start, pixel.end(), :open),
  )
}

spec fn look_of(color: u8) -> Look {
  if color >= palette.stripe {
    :hatched
  } else if color >= palette.first_open {
    :open
  } else {
    :shut
  }
}

spec fn look_at(ground: Canvas, x: Int, y: Int) -> Look {
  opaque
  if ground.value(x, y) is some(color) { look_of(color) } else { :shut }
}

spec fn is_true_ground(ground: Canvas, access: [Run<Counts>], scale: Scale) -> Bool {
  every x in ground.window.left..ground.window.right {
    every y in ground.window.top..ground.window.bottom {
      every address: u32 {
        if scale.shows(x, y, address) { look_at(ground, x, y) == true_look(access, scale, address) }
      }
    }
  }
}

// Whether each pixel looks as the patches' counts say.
spec fn are_painted(canvas: Canvas, patches: [Patch], scale: Scale) -> Bool {
  every x in canvas.window.left..canvas.window.right {
    every y in canvas.window.top..canvas.window.bottom {
      every address: u32 {
        if scale.shows(x, y, address) {
          look_at(canvas, x, y)
            == look_for(counted(patches, address, :conflict), counted(patches, address, :open))
        }
      }
    }
  }
}

spec fn is_painted(
  canvas: Canvas,
  before: Canvas,
  start: Int,
  end: Int,
  scale: Scale,
  color: u8,
) -> Bool {
  every x in canvas.window.left..canvas.window.right {
    every y in canvas.window.top..canvas.window.bottom {
      every address: u32 {
        if scale.shows(x, y, address) {
          look_at(canvas, x, y)
            == if start <= address < end { look_of(color) } else { look_at(before, x, y) }
        }
      }
    }
  }
}

spec fn is_filled(canvas: Canvas, before: Canvas, rect: Rect, color: u8) -> Bool {
  every x in canvas.window.left..canvas.window.right {
    every y in canvas.window.top..canvas.window.bottom {
      look_at(canvas, x, y) == if rect.has(x, y) { look_of(color) } else { look_at(before, x, y) }
    }
  }
}
