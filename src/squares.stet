// Ranges of addresses, and the aligned squares that they break into on the curve.
import addr
import ./curve { Cell, Level }
import ./grid { Rect }

pub const address_count = 1 << 32

// An address, or the position just after the last one.
pub type Position = Int where 0 <= it <= address_count

// The addresses from `start` up to but not including `end`.
pub data Span { start: Position, end: Position } where start < end

pub data Square { start: Position, level: Level }
  where start % area(level) == 0 and start + area(level) <= address_count

pub const everything = Square { start: 0, level: curve.order }

pub fn area(level: Level) -> Int { 1 << (2 * level) }

pub spec fn is_aligned(position: Int, size: Int) -> Bool {
  opaque
  size > 0 and position % size == 0
}

pub fn Span.size(self) -> Int { @end - @start }

pub spec fn Span.has(self, address: Int) -> Bool { @start <= address < @end }

pub fn Span.overlap(self, other: Span) -> Span? {
  start = max(@start, other.start)
  end = min(@end, other.end)
  if start < end { Span { start, end } } else { none }
}

// Returns the part of the span that's made of whole squares of this level.
pub fn Span.whole_squares(self, level: Level) -> Span? {
  start = @start.round_up(area(level))
  end = @end - @end % area(level)
  if start < end { Span { start, end } } else { none }
}

// Breaks the span into the fewest aligned squares, in the curve's order. There are at most 92.
pub fn Span.squares(self) -> List<Square> {
  // Each square begins where the one before it ends, and together they are exactly the span.
  claim result.size > 0 and result[0].start == @start and result[result.size - 1].end() == @end
  claim every i in 1..result.size { result[i].start == result[i - 1].end() }

  claim every address in @start..@end {
    any square in result { square.start <= address < square.end() }
  }

  // A span of whole pixels breaks into squares of whole pixels.
  claim every level: Level {
    if is_aligned(@start, area(level)) and is_aligned(@end, area(level)) {
      every square in result { square.level >= level }
    }
  }

  var squares = List<Square>(), start = @start
  while start < @end {
    invariant every level: Level {
      if is_aligned(@start, area(level)) and is_aligned(@end, area(level)) {
        is_aligned(start, area(level)) and every square in squares { square.level >= level }
      }
    }

    square = Span { start, end: @end }.first_square()
    squares.push(square)
    start = square.end()
  }

  squares
}

// Returns the largest aligned square that begins the span.
fn Span.first_square(self) -> Square {
  claim result.start == @start and result.end() <= @end
  claim every level: Level {
    if is_aligned(@start, area(level)) and is_aligned(@end, area(level)) {
      result.level >= level and is_aligned(result.end(), area(level))
    }
  } by {
    aligned_spans_have_large_squares(self, level)
    larger_squares_are_aligned(result, level)
  }

  aligned_bits = u32(@start).trailing_zeros()
  fitting_bits = u64(@size()).bit_width() - 1
  Square { start: @start, level: min(aligned_bits, fitting_bits) / 2 }
}

proof fn aligned_spans_have_large_squares(span: Span, level: Level) {
  claim if is_aligned(span.start, area(level)) and is_aligned(span.end, area(level)) {
    u32(span.start).trailing_zeros() >= 2 * level and u64(span.size()).bit_width() > 2 * level
  } by bits
}

proof fn larger_squares_are_aligned(square: Square, level: Level) {
  claim if square.level >= level { is_aligned(square.end(), area(level)) } by bits
}

// Returns the smallest aligned square that holds the whole span.
pub fn Span.enclosing_square(self) -> Square {
  claim result.start <= @start and @end <= result.end()

  differing_bits = (u32(@start) ^ u32(@end - 1)).bit_width()
  Square.around(u32(@start), (differing_bits + 1) / 2)
}

pub fn Square.around(address: u32, level: Level) -> Square {
  Square { start: Int(address) >> (2 * level) << (2 * level), level }
}

pub proof fn a_square_is_around_its_addresses(square: Square, address: u32) {
  claim (square.start <= address < square.end())
    == (Square.around(address, square.level) == square) by bits
}

pub fn Square.end(self) -> Position { @start + area(@level) }

pub fn Square.span(self) -> Span { Span { start: @start, end: @end() } }

pub fn Square.cells(self) -> Rect {
  cell = curve.cell_of(u32(@start))
  left = Int(cell.x) >> @level << @level
  top = Int(cell.y) >> @level << @level
  Rect.at(left, top, 1 << @level, 1 << @level)
}

// Filling a square's cells paints all of its addresses, and no others.
pub proof fn cells_hold_the_addresses(square: Square, cell: Cell) {
  claim square.cells().has(cell.x, cell.y)
    == (square.start <= curve.address_at(cell) < square.end())

  address = curve.address_at(cell)
  curve.every_address_has_its_own_cell(address, cell)
  curve.aligned_blocks_are_squares(u32(square.start), address, square.level)
  prove (u64(square.start) >> (2 * square.level) == u64(address) >> (2 * square.level))
    == (square.start <= address < square.end())
}

pub Square is Shown {
  fn text(self) -> Text { "{addr.Addr.v4(u32(@start))}/{32 - 2 * @level}" }
}
