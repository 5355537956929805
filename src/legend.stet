// The strip that explains the colors.
import ./counts { Counts }
import ./font { Lettering }
import ./grid { Grid, Rect }
import ./palette { Heat }
import ./picture { Canvas }
import ./ranges { Policy }
import ./squares { Square }

const height = 70
const margin = 12
const swatch_side = 18
const second_row = 40

pub fn draw(view: Square, width: Int, policy: Policy = :all_matches) -> Canvas {
  var canvas = Grid(Rect.at(0, 0, width, height), palette.nothing)
  var left = margin
  for (title, counts) in [
    ("open", Counts { open: 1 }),
    ("blocked", Counts { blocked: 1 }),
    ("both allowed and denied", Counts { conflict: 1 }),
    ("no rule", Counts { unruled: 1 }),
  ] {
    if counts.conflict > 0 and policy is :first_match { continue }
    swatch = Rect.at(left, margin, swatch_side, swatch_side)
    color = palette.ground(counts, 1)
    draw_swatch(edit canvas, swatch, color, color)
    left = caption(edit canvas, title, swatch.right + 8, margin)
  }

  // This comes after the swatches, so that it doesn't read as part of a caption between them.
  if policy is :first_match {
    _ = caption(edit canvas, "first match", left + 2 * margin, margin)
  }

  left = caption(edit canvas, "alerts in one spot:", margin, second_row)
  for heat in Heat.all {
    dot = Rect.at(left, second_row + 4, 6, 6)
    picture.mark(edit canvas, dot, palette.mark(heat.least))
    left = caption(edit canvas, heat.title, dot.right + 10, second_row)
  }

  // These are as faint as they can be, with one address in each pixel of many.
  blocked = palette.ground(Counts { blocked: 1 }, 1)
  for (title, counts) in [
    ("tiny opening", Counts { open: 1, blocked: 255 }),
    ("tiny conflict", Counts { conflict: 1, blocked: 255 }),
  ] {
    if counts.conflict > 0 and policy is :first_match { continue }
    swatch = Rect.at(left, second_row, swatch_side, swatch_side)
    draw_swatch(edit canvas, swatch, blocked, palette.ground(counts, 256))
    left = caption(edit canvas, title, swatch.right + 8, second_row)
  }

  title = Lettering { lines: ["{view}"], size: 2 }
  picture.write(edit canvas, title, title.frame(width - margin - title.width(), margin))
  canvas
}

// Fills the swatch with one ground and its middle with another, and outlines them as the map would.
fn draw_swatch(edit canvas: Canvas, swatch: Rect, around: u8, middle: u8) {
  var ground = Grid(canvas.window.grown(1), palette.nothing)
  for (rect, color) in [(swatch, around), (swatch.grown(1 - swatch_side / 2), middle)] {
    picture.fill_ground(edit ground, rect, color)
    picture.fill_ground(edit canvas, rect, color)
  }

  picture.draw_outlines(edit canvas, ground)
}

// Returns where the next item starts.
fn caption(edit canvas: Canvas, text: Str, left: Int, top: Int) -> Int {
  lettering = Lettering { lines: [text], size: 2 }
  picture.write(edit canvas, lettering, lettering.frame(left, top))
  left + lettering.width() + 2 * margin
}
