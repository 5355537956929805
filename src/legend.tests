test "the legend shows every kind of ground and mark" {
  shown = Set.of(draw(Square { start: 0, level: 4 }, 1024).values)
  grounds = [Counts { open: 1 }, Counts { blocked: 1 }, Counts { unruled: 1 }]
  expect grounds.all(counts => shown.has(palette.ground(counts, 1)))
  expect [palette.stripe, palette.stripe_gap, palette.conflict_outline].all(
    color => shown.has(color)
  )
  expect Heat.all.all(heat => shown.has(palette.mark(heat.least)))
}

test "the legend shows a tiny opening and a tiny conflict, on blocked ground" {
  canvas = draw(Square { start: 0, level: 4 }, 1024)
  color = each(palette.opening_outline, palette.conflict_outline)
  blocked = palette.ground(Counts { blocked: 1 }, 1)
  expect canvas.values.chunks(1024).any(row => row.contains([blocked, color, color, blocked]))
}

// Whether the text is written somewhere on a row, with nothing else among its letters.
fn says(canvas: Canvas, text: Str, top: Int) -> Bool {
  lettering = Lettering { lines: [text], size: 2 }
  var alone = Grid(lettering.frame(0, 0), palette.nothing)
  picture.write(edit alone, lettering, alone.window)
  for left in 0..canvas.window.width() - lettering.width() {
    if canvas.cropped(lettering.frame(left, top)).values == alone.values { return true }
  }

  false
}

test "the legend says first match in place of its two conflict entries" {
  policy = each(Policy.all)
  canvas = draw(Square { start: 0, level: 4 }, 1024, policy)
  has_conflicts = policy is :all_matches
  expect says(canvas, "first match", margin) == not has_conflicts
  expect says(canvas, "both allowed and denied", margin) == has_conflicts
  expect says(canvas, "tiny conflict", second_row) == has_conflicts
  expect [palette.stripe, palette.conflict_outline].any(color => canvas.values.has(color))
    == has_conflicts
  expect says(canvas, "no rule", margin) and says(canvas, "tiny opening", second_row)
}
