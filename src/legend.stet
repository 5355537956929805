// The strip that explains the colors.
import ./font { Lettering }
import ./grid { Grid, Rect }
import ./layers { Counts }
import ./palette { Heat }
import ./picture { Canvas }
import ./squares { Square }

const height = 70
const margin = 12
const swatch_side = 18
const second_row = 40

pub fn draw(view: Square, width: Int) -> Canvas {
  var canvas = Grid(Rect.at(0, 0, width, height), palette.nothing)
  var left = margin
  for (title, counts) in [
    ("open", Counts { open: 1 }),
    ("blocked", Counts { blocked: 1 }),
    ("both allowed and denied", Counts { conflict: 1 }),
    ("no rule", Counts { unruled: 1 }),
  ] {
    swatch = Rect.at(left, margin, swatch_side, swatch_side)
    draw_swatch(edit canvas, swatch, palette.ground(counts, 1))
    left = caption(edit canvas, title, swatch.right + 8, margin)
  }

  left = caption(edit canvas, "alerts in one spot:", margin, second_row)
  for heat in Heat.all {
    dot = Rect.at(left, second_row + 4, 6, 6)
    picture.mark(edit canvas, dot, palette.mark(heat.least))
    left = caption(edit canvas, heat.title, dot.right + 10, second_row)
  }

  title = Lettering { lines: ["{view}"], size: 2 }
  picture.write(edit canvas, title, width - margin - title.width(), margin)
  canvas
}

fn draw_swatch(edit canvas: Canvas, swatch: Rect, color: u8) {
  var ground = Grid(canvas.window.grown(1), palette.nothing)
  picture.fill_ground(edit ground, swatch, color)
  picture.fill_ground(edit canvas, swatch, color)
  picture.outline_ground(edit canvas, ground)
}

// Returns where the next item starts.
fn caption(edit canvas: Canvas, text: Str, left: Int, top: Int) -> Int {
  lettering = Lettering { lines: [text], size: 2 }
  picture.write(edit canvas, lettering, left, top)
  left + lettering.width() + 2 * margin
}

test "the legend shows every kind of ground and mark" {
  shown = Set.of(draw(Square { start: 0, level: 4 }, 1024).values)
  grounds = [Counts { open: 1 }, Counts { blocked: 1 }, Counts { unruled: 1 }]
  expect grounds.all(counts => shown.has(palette.ground(counts, 1)))
  expect [palette.stripe, palette.stripe_gap, palette.conflict_edge].all(color => shown.has(color))
  expect Heat.all.all(heat => shown.has(palette.mark(heat.least)))
}
