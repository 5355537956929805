// The textbook construction, which builds the curve up from the smallest quadrant.
fn plain_cell_of(address: u32) -> Cell {
  var x = 0, y = 0, rest = Int(address)
  for level in 0..16 {
    side = 1 << level
    (x, y) = match rest % 4 {
      0 => (y, x)
      1 => (x, y + side)
      2 => (x + side, y + side)
      else => (2 * side - 1 - y, side - 1 - x)
    }

    rest /= 4
  }

  Cell { x: u16(x), y: u16(y) }
}

expect cell_of(0) == Cell { x: 0, y: 0 }
expect cell_of(0x5555_5555) == Cell { x: 0, y: 65_535 }
expect cell_of(0xffff_ffff) == Cell { x: 65_535, y: 0 }

test "the curve is the textbook one" (address: u32) {
  expect cell_of(address) == plain_cell_of(address)
  expect address_at(plain_cell_of(address)) == address
}
