// Writes PNG files with a palette. The compressor is made for these maps, whose pixels mostly
// repeat the one to the left, the one above, or the next one along a diagonal stripe.
import crc

pub data Color { red: u8, green: u8, blue: u8 }

// `pixels` holds a position in the palette for each pixel, row by row.
pub fn encode(pixels: [u8], width: Int, palette: [Color]) -> List<u8> {
  require 0 < width < window_size and pixels.size > 0 and pixels.size % width == 0
  require 0 < palette.size <= 256

  var header = List<u8>()
  header.put_be32(u32(width))
  header.put_be32(u32(pixels.size / width))
  header.extend([8, 3, 0, 0, 0])  // 8 bits a pixel, with a palette, and not interlaced

  var colors = List<u8>()
  for color in palette { colors.extend([color.red, color.green, color.blue]) }

  var rows = List<u8>()
  rows.reserve(pixels.size + pixels.size / width)
  for row in pixels.chunks(width) {
    rows.push(0)  // no filter
    rows.extend(row)
  }

  var file: List<u8> = [0x89, 'P', 'N', 'G', '\r', '\n', 0x1a, '\n']
  add_chunk(edit file, "IHDR", header)
  add_chunk(edit file, "PLTE", colors)
  add_chunk(edit file, "IDAT", compress(rows, [width + 1, 1, width]))
  add_chunk(edit file, "IEND", [])
  file
}

fn add_chunk(edit file: List<u8>, name: [u8], body: [u8]) {
  file.put_be32(u32(body.size))
  file.extend(name)
  file.extend(body)
  file.put_be32(crc.crc32(crc.crc32(0, name), body))
}

// These come from DEFLATE (RFC 1951).
const window_size = 32_768
const min_match = 3
const max_match = 258
const end_of_block = 256

// Returns a zlib stream of one block with the fixed Huffman codes. It only looks for repeats at
// the given distances.
fn compress(input: [u8], distances: [Int; 3]) -> List<u8> {
  distance_codes = distances.map(distance => distance_code(distance))
  var output = BitWriter { bytes: [0x78, 0x01] }, at = 0
  output.add(Code { bits: 0b011, size: 3 })  // the last block, with fixed codes
  while at < input.size {
    ahead = input[at..min(at + max_match, input.size)]
    var length = 0, best = 0
    for choice, distance in distances {
      if distance > at or length == ahead.size { continue }
      matched = matching_length(ahead, input[at - distance..at - distance + ahead.size])
      if matched > length { (length, best) = (matched, choice) }
    }

    if length < min_match {
      output.add(symbol_codes[input[at]])
      at += 1
    } else {
      output.add(length_codes[length - min_match])
      output.add(distance_codes[best])
      at += length
    }
  }

  output.add(symbol_codes[end_of_block])
  var stream = output.finish()
  stream.put_be32(adler32(input))
  stream
}

fn matching_length(a: [u8], b: [u8]) -> Int {
  require a.size == b.size

  var length = 0
  while length + 8 <= a.size {
    difference = a.load_le64(length) ^ b.load_le64(length)
    if difference != 0 { return length + difference.trailing_zeros() / 8 }
    length += 8
  }

  while length < a.size and a[length] == b[length] { length += 1 }
  length
}

// Bits in the order that they're written, lowest first.
data Code { bits: u32, size: Int } where 0 <= size <= 32

const symbol_codes = List.filled_by(286, symbol => symbol_code(symbol))
const length_codes = List.filled_by(max_match - min_match + 1, i => length_code(i + min_match))

fn symbol_code(symbol: Int) -> Code {
  match symbol {
    0..=143 => huffman_code(0x30 + symbol, 8)
    144..=255 => huffman_code(0x190 + symbol - 144, 9)
    256..=279 => huffman_code(symbol - 256, 7)
    else => huffman_code(0xc0 + symbol - 280, 8)
  }
}

fn length_code(length: Int) -> Code {
  if length == max_match { return symbol_code(285) }
  offset = length - min_match
  extra_bits = max(u32(offset).bit_width() - 3, 0)
  symbol_code(257 + 4 * extra_bits + (offset >> extra_bits)).with_low_bits(offset, extra_bits)
}

fn distance_code(distance: Int) -> Code {
  offset = distance - 1
  extra_bits = max(u32(offset).bit_width() - 2, 0)
  huffman_code(2 * extra_bits + (offset >> extra_bits), 5).with_low_bits(offset, extra_bits)
}

// Unlike every other number in the stream, a Huffman code is written highest bit first.
fn huffman_code(number: Int, size: Int) -> Code {
  var bits = 0
  for bit in 0..size { bits = (bits << 1) | ((number >> bit) & 1) }
  Code { bits: u32(bits), size }
}

fn Code.with_low_bits(self, number: Int, count: Int) -> Code {
  Code { bits: @bits | u32((number % (1 << count)) << @size), size: @size + count }
}

type BitWriter { bytes: List<u8>, pending: u64 = 0, pending_size: Int = 0 }

fn BitWriter.add(edit self, code: Code) {
  @pending |= u64(code.bits) << @pending_size
  @pending_size += code.size
  if @pending_size >= 32 {
    @bytes.put_le32(u32.wrap(@pending))
    @pending >>= 32
    @pending_size -= 32
  }
}

fn BitWriter.finish(take self) -> List<u8> {
  @bytes + @pending.le_bytes()[..@pending_size.ceil_div(8)]
}

// Adds up a block at a time, with a weight for each byte, so that the inner loop is vectorized.
simd fn adler32(input: [u8]) -> u32 {
  var low = 1, high = 0
  for block in input.chunks(4096) {
    var sum = u32(0), weighted = u32(0)  // Neither can reach 2^32 in a block of this size.
    for i, byte in block {
      sum +%= u32(byte)
      weighted +%= u32(byte) *% u32.wrap(block.size - i)
    }

    high = (high + low * block.size + Int(weighted)) % 65_521
    low = (low + Int(sum)) % 65_521
  }

  u32((high << 16) | low)
}
