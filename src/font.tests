test "every character has a glyph of its own" { expect Set.of(glyphs).size == 96 }

expect wrap("Guest wifi east", 1, 59).lines == ["Guest wifi", "east"]
expect wrap("Guest wifi east", 1, 58).lines == ["Guest", "wifi east"]
expect wrap("Guest wifi east", 2, 10).lines == ["Guest", "wifi", "east"]
expect wrap("Zürich", 2, 100).width() == 70

test "a hyphen is a bar of five dots" {
  expect wrap("-", 2, 100).dots(10, 20) == List.filled_by(5, i => Rect.at(10 + 2 * i, 26, 2, 2))
}

test "every dot is inside the lettering's width and height" (text: Text, width: u8) {
  lettering = wrap(text, each(1..=3), Int(width))
  frame = Rect.at(7, -3, lettering.width(), lettering.height())
  expect lettering.dots(7, -3).all(dot => frame.holds(dot))
}
