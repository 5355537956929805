// Finds rectangles of cells that lie wholly inside a territory, where its label could go.
import ./curve { Cell, Level }
import ./grid { Rect }
import ./runs { Addresses }
import ./squares { Square, everything }

// How many of a territory's largest squares to start from.
const seed_count = 6

// Each room starts as one of the territory's largest squares, and grows sideways first, since
// labels are wide.
pub fn find(territory: Addresses) -> List<Rect> {
  claim every room in result { is_inside(territory, room) }
  claim every room in result { is_on_the_map(room) }

  var seeds = territory.flat_map(run => run.span.squares())
  seeds.sort_by_int(square => -square.level)

  var rooms = List<Rect>()
  for seed in seeds.first_items(seed_count) {
    var room = seed.cells()
    if not owns(territory, room, seed.level) { panic("a territory has its own squares") }
    if rooms.any(found => found.holds(room)) { continue }
    level = max(seed.level - 2, 0)
    for side in Side.all { room = push_wall(territory, room, side, level) }

    rooms.push(room)
  }

  rooms
}

type Side = left | right | top | bottom

// Moves one wall outward, by the width of a square of `level` at a time, for as far as it can go.
fn push_wall(territory: Addresses, start: Rect, side: Side, level: Level) -> Rect {
  claim if is_inside(territory, start) { is_inside(territory, result) }
  claim if is_on_the_map(start) { is_on_the_map(result) }

  step = 1 << level
  var room = start
  loop {
    strip = match side {
      :left => Rect { ..room, left: room.left - step, right: room.left }
      :right => Rect { ..room, left: room.right, right: room.right + step }
      :top => Rect { ..room, top: room.top - step, bottom: room.top }
      :bottom => Rect { ..room, top: room.bottom, bottom: room.bottom + step }
    }

    if not owns(territory, strip, level) { return room }
    room = room.joined(strip)
  }
}

// Whether the territory has all of every square of `level` that the rectangle touches.
fn owns(territory: Addresses, rect: Rect, level: Level) -> Bool {
  claim if result {
    is_inside(territory, rect) and everything.cells().holds(rect)
  }

  if not everything.cells().holds(rect) { return false }
  for row in rect.top >> level..((rect.bottom - 1) >> level) + 1 {
    invariant every cell: Cell {
      if rect.has(cell.x, cell.y) and Int(cell.y) >> level < row { has_cell(territory, cell) }
    }

    for column in rect.left >> level..((rect.right - 1) >> level) + 1 {
      invariant every cell: Cell {
        if rect.has(cell.x, cell.y)
            and Int(cell.y) >> level == row
            and Int(cell.x) >> level < column {
          has_cell(territory, cell)
        }
      }

      if not owns_square(territory, column, row, level) { return false }
    }
  }

  true
}

fn owns_square(territory: Addresses, column: Int, row: Int, level: Level) -> Bool {
  claim if result {
    every cell: Cell {
      if Int(cell.x) >> level == column and Int(cell.y) >> level == row {
        has_cell(territory, cell)
      }
    }
  }

  corner = Cell { x: u16(column << level), y: u16(row << level) }
  square = Square.around(curve.address_at(corner), level)
  prove every cell: Cell {
    if Int(cell.x) >> level == column and Int(cell.y) >> level == row {
      square.start <= curve.address_at(cell) < square.end()
    }
  } by {
    neighbors_share_a_square(corner, cell, level)
  }

  has_square(territory, square)
}

proof fn neighbors_share_a_square(a: Cell, b: Cell, level: Level) {
  claim if Int(a.x) >> level == Int(b.x) >> level and Int(a.y) >> level == Int(b.y) >> level {
    Square.around(curve.address_at(a), level).start
      <= curve.address_at(b)
      < Square.around(curve.address_at(a), level).end()
  } by bits
}

fn has_square(territory: Addresses, square: Square) -> Bool {
  claim if result {
    every address in square.start..square.end() { has_address(territory, address) }
  }

  at = territory.partition_point(run => run.span.end <= square.start)
  span = territory.get(at)?.span else return false
  span.start <= square.start and square.end() <= span.end
}

spec fn has_address(territory: Addresses, address: Int) -> Bool {
  any run in territory { run.span.has(address) }
}

spec fn has_cell(territory: Addresses, cell: Cell) -> Bool {
  has_address(territory, curve.address_at(cell))
}

pub spec fn is_on_the_map(rect: Rect) -> Bool {
  0 <= rect.left < rect.right <= 1 << curve.order
    and 0 <= rect.top < rect.bottom <= 1 << curve.order
}

spec fn is_inside(territory: Addresses, rect: Rect) -> Bool {
  every cell: Cell {
    if rect.has(cell.x, cell.y) { has_cell(territory, cell) }
  }
}
