// The Hilbert curve that lays all IPv4 addresses on one grid of 65,536 by 65,536 cells. It starts
// at the top left and ends at the top right. Every map is a window on this grid.

pub const order = 16

// An aligned square of level n is 2^n cells wide, and holds 4^n consecutive addresses.
pub type Level = Int where 0 <= it <= order

pub data Cell { x: u16, y: u16 }

const even_bits: u32 = 0x5555_5555

// Each pair of an address's bits picks a quadrant, and may mirror or transpose all that's inside
// it. Those turns combine by exclusive or, so a prefix scan finds all 16 without a loop or a
// branch (Hacker's Delight, section 16-2).
pub fn cell_of(address: u32) -> Cell {
  high = (address >> 1) & even_bits
  var turns = ((address & even_bits) + high) ^ even_bits
  turns ^= turns >> 2
  turns ^= turns >> 4
  turns ^= turns >> 8
  turns ^= turns >> 16

  flips = (address & turns & even_bits) ^ ((turns >> 1) & even_bits)
  woven = address ^ high ^ flips ^ (flips << 1)
  Cell { x: gather_even_bits(woven >> 1), y: gather_even_bits(woven) }
}

fn gather_even_bits(word: u32) -> u16 {
  var bits = word & even_bits
  bits = (bits | (bits >> 1)) & 0x3333_3333
  bits = (bits | (bits >> 2)) & 0x0f0f_0f0f
  bits = (bits | (bits >> 4)) & 0x00ff_00ff
  u16.wrap(bits | (bits >> 8))
}

pub fn address_at(cell: Cell) -> u32 {
  var x = u32(cell.x), y = u32(cell.y), address = u32(0)
  for bit in reverse 0..order {
    right = (x >> bit) & 1
    down = (y >> bit) & 1
    address = (address <<% 2) | (right << 1) | (right ^ down)

    // The two upper quadrants are transposed, and the right one of those is mirrored too.
    turn = (x ^ y ^ (u32(0) -% right)) & (down -% 1)
    x ^= turn
    y ^= turn
  }

  address
}

pub proof fn every_address_has_its_own_cell(address: u32, cell: Cell) {
  claim address_at(cell_of(address)) == address by bits
  claim cell_of(address_at(cell)) == cell by bits
}

pub proof fn consecutive_addresses_touch(address: u32) {
  require address < 0xffff_ffff

  claim distance(cell_of(address), cell_of(address + 1)) == 1 by bits
}

// This is why a range can be filled a square at a time, and why a pixel is a range of addresses.
pub proof fn aligned_blocks_are_squares(a: u32, b: u32, level: Level) {
  claim (u64(a) >> (2 * level) == u64(b) >> (2 * level))
    == in_same_square(cell_of(a), cell_of(b), level) by bits
}

spec fn distance(a: Cell, b: Cell) -> Int {
  (Int(a.x) - Int(b.x)).abs() + (Int(a.y) - Int(b.y)).abs()
}

spec fn in_same_square(a: Cell, b: Cell, level: Level) -> Bool {
  u32(a.x) >> level == u32(b.x) >> level and u32(a.y) >> level == u32(b.y) >> level
}
