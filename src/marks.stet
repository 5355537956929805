// Marks the flagged addresses, over everything else.
part of picture

fn mark_alerts(edit canvas: Canvas, flattened: Layers, scale: Scale) {
  proved require is_below(canvas, palette.colors.size)
  claim is_raised(canvas, old canvas) and are_marked(canvas, flattened.alerts, scale)

  patches = coverage.in_window(flattened.alerts, scale, canvas.window.grown(margin))
  for done, patch in patches {
    invariant every earlier in patches[..done] {
      is_marked(canvas, earlier.span.start, earlier.span.end, scale)
    }

    mark_span(edit canvas, patch.span, scale, palette.mark(patch.counts.alerts))
  }
}

fn mark_span(edit canvas: Canvas, span: Span, scale: Scale, color: u8) {
  proved require palette.mark_ring < color < palette.colors.size
    and is_below(canvas, palette.colors.size)
  proved require is_aligned(span.start, area(scale.pixel_level()))
    and is_aligned(span.end, area(scale.pixel_level()))
  claim is_raised(canvas, old canvas) and is_marked(canvas, span.start, span.end, scale)

  squares = span.squares()
  for done, square in squares {
    invariant is_raised(canvas, old canvas)
    invariant is_marked(
      canvas,
      span.start,
      if done == 0 { span.start } else { squares[done - 1].end() },
      scale,
    )

    mark(edit canvas, scale.square_pixels(square), color)
  }
}

pub fn mark(edit canvas: Canvas, flagged: Rect, color: u8) {
  proved require palette.mark_ring <= color < palette.colors.size
  claim is_raised(canvas, old canvas) and is_at_least(canvas, flagged.grown(1), color)

  raise(edit canvas, flagged.grown(palette.ring_reach), palette.mark_ring)
  raise(edit canvas, flagged.grown(palette.dot_reach), color)
}

fn raise(edit canvas: Canvas, rect: Rect, color: u8) {
  proved require palette.mark_ring <= color < palette.colors.size
  claim is_raised(canvas, old canvas) and is_at_least(canvas, rect, color)

  canvas.edit_rows(rect, (_, y, edit row) => {
    invariant is_at_least(canvas, Rect { ..rect, bottom: y }, color)

    for edit pixel in row { pixel = max(pixel, color) }
  })
}

spec fn are_marked(canvas: Canvas, alerts: [Run<Counts>], scale: Scale) -> Bool {
  every x in canvas.window.left..canvas.window.right {
    every y in canvas.window.top..canvas.window.bottom {
      every address: u32 {
        if scale.shows(x, y, address) and count_at(alerts, address, :alerts) > 0 {
          has_dot(canvas, x, y)
        }
      }
    }
  }
}

spec fn has_dot(canvas: Canvas, x: Int, y: Int) -> Bool {
  canvas.value(x, y) is some(color) and palette.mark_ring < color < palette.colors.size
}

spec fn is_marked(canvas: Canvas, start: Int, end: Int, scale: Scale) -> Bool {
  every x in canvas.window.left..canvas.window.right {
    every y in canvas.window.top..canvas.window.bottom {
      every address: u32 {
        if scale.shows(x, y, address) and start <= address < end { has_dot(canvas, x, y) }
      }
    }
  }
}

// Whether each pixel has the color that it had, or a higher one that's a mark's.
spec fn is_raised(canvas: Canvas, before: Canvas) -> Bool {
  canvas.window == before.window
    and canvas.values.size == before.values.size
    and every i, color in canvas.values {
      color == before.values[i]
        or (before.values[i] < color and palette.mark_ring <= color < palette.colors.size)
    }
}

// Whether all of the rectangle that's in the window has at least this color.
spec fn is_at_least(canvas: Canvas, rect: Rect, least: u8) -> Bool {
  every x in rect.left..rect.right {
    every y in rect.top..rect.bottom {
      if canvas.window.has(x, y) { canvas.value(x, y) is some(color) and color >= least }
    }
  }
}
