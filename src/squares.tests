fn span_between(a: u32, b: u32) -> Span { Span { start: min(a, b), end: Int(max(a, b)) + 1 } }

expect everything.span().squares() == [everything]
expect Span { start: 1, end: address_count - 1 }.squares().size == 92

expect Span { start: 3, end: 33 }.squares().map(square => "{square}")
  == ["0.0.0.3/32", "0.0.0.4/30", "0.0.0.8/30", "0.0.0.12/30", "0.0.0.16/28", "0.0.0.32/32"]

test "no square could be part of a larger one" (a: u32, b: u32) {
  span = span_between(a, b)
  for square in span.squares() {
    if square == everything { continue }
    parent = Square.around(u32(square.start), square.level + 1).span()
    expect span.overlap(parent) != parent
  }
}

test "the enclosing square is the smallest" (a: u32, b: u32) {
  level = span_between(a, b).enclosing_square().level
  expect Square.around(a, level) == Square.around(b, level)
  if level > 0 {
    expect Square.around(a, level - 1) != Square.around(b, level - 1)
  }
}

test "a square's addresses fill its cells" (address: u32) {
  square = Square.around(address, each(0..4))
  cells = square.cells()
  expect (cells.right - cells.left) * (cells.bottom - cells.top) == square.span().size()
  for inner in square.start..square.end() {
    cell = curve.cell_of(u32(inner))
    expect cells.left <= cell.x < cells.right and cells.top <= cell.y < cells.bottom
  }
}
