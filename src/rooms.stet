// Finds rectangles of cells that lie wholly inside a territory, where its label could go.
import ./curve { Cell, Level }
import ./grid { Rect }
import ./squares { Span, Square, everything }

// How many of a territory's largest squares to start from.
const seed_count = 6

// `territory` is the spans of one territory, in order. Each room starts as one of its largest
// squares, and grows sideways first, since labels are wide.
pub fn find(territory: [Span]) -> List<Rect> {
  var seeds = territory.flat_map(span => span.squares())
  seeds.sort_by_int(square => -square.level)

  var rooms = List<Rect>()
  for seed in seeds.first_items(seed_count) {
    var room = seed.cells()
    if rooms.any(found => found.holds(room)) { continue }
    level = max(seed.level - 2, 0)
    for side in Side.all { room = push_wall(territory, room, side, level) }
    rooms.push(room)
  }

  rooms
}

type Side = left | right | top | bottom

// Moves one wall outward, by the width of a square of `level` at a time, for as far as it can go.
fn push_wall(territory: [Span], start: Rect, side: Side, level: Level) -> Rect {
  step = 1 << level
  var room = start
  loop {
    strip = match side {
      :left => Rect { ..room, left: room.left - step, right: room.left }
      :right => Rect { ..room, left: room.right, right: room.right + step }
      :top => Rect { ..room, top: room.top - step, bottom: room.top }
      :bottom => Rect { ..room, top: room.bottom, bottom: room.bottom + step }
    }

    if not owns(territory, strip, level) { return room }
    room = room.joined(strip)
  }
}

// Whether the territory has all of every square of `level` that the rectangle touches.
fn owns(territory: [Span], rect: Rect, level: Level) -> Bool {
  if not everything.cells().holds(rect) { return false }
  for row in rect.top >> level..=(rect.bottom - 1) >> level {
    for column in rect.left >> level..=(rect.right - 1) >> level {
      corner = Cell { x: u16(column << level), y: u16(row << level) }
      if not has_square(territory, Square.around(curve.address_at(corner), level)) { return false }
    }
  }

  true
}

fn has_square(territory: [Span], square: Square) -> Bool {
  span =
    territory.get(territory.partition_point(span => span.end <= square.start)) else return false
  span.start <= square.start and square.end() <= span.end
}
