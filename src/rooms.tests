import ./runs { Run }
import ./squares { Span }

fn rooms_in(territory: [Span]) -> List<Rect> {
  find(territory.map(span => Run { span, value: true }))
}

fn sizes(territory: [Span]) -> List<(Int, Int)> {
  rooms_in(territory).map(room => (room.width(), room.height()))
}

expect rooms_in([everything.span()]) == [Rect.at(0, 0, 65_536, 65_536)]
expect rooms_in([Span { start: 0, end: 1 }]) == [Rect.at(0, 0, 1, 1)]

// The two squares of a network with an odd prefix make one room, whichever way they lie.
expect sizes([Span { start: 0, end: 512 }]) == [(32, 16)]
expect sizes([Span { start: 0, end: 2048 }]) == [(32, 64)]

// Squares that are far apart on the curve may still be side by side.
expect sizes([Span { start: 0, end: 1024 }, Span { start: 3072, end: 4096 }]) == [(64, 32)]

test "every cell of a room is in the territory" (cuts: List<u8>, is_at_the_end: Bool) {
  base = if is_at_the_end { (1 << 32) - 1024 } else { 0 }
  var ends = cuts.map(cut => base + 4 * Int(cut) + Int(cut) % 5).sorted()
  ends.dedup()
  territory = List.filled_by(ends.size / 2, i => Span { start: ends[2 * i], end: ends[2 * i + 1] })

  rooms = rooms_in(territory)
  expect rooms.is_empty() == territory.is_empty()
  for room in rooms {
    for y in room.top..room.bottom {
      for x in room.left..room.right {
        address = Int(curve.address_at(Cell { x: u16(x), y: u16(y) }))
        expect territory.any(span => span.start <= address < span.end)
      }
    }
  }
}
