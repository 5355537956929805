// A plain reader for fixed Huffman blocks, with the tables as RFC 1951 prints them.
const length_bases = [
  3, 4, 5, 6, 7, 8, 9, 10, 11, 13, 15, 17, 19, 23, 27, 31, 35, 43, 51, 59, 67, 83, 99, 115, 131,
  163, 195, 227, 258,
]

const length_extras = [
  0, 0, 0, 0, 0, 0, 0, 0, 1, 1, 1, 1, 2, 2, 2, 2, 3, 3, 3, 3, 4, 4, 4, 4, 5, 5, 5, 5, 0,
]

const distance_bases = [
  1, 2, 3, 4, 5, 7, 9, 13, 17, 25, 33, 49, 65, 97, 129, 193, 257, 385, 513, 769, 1025, 1537, 2049,
  3073, 4097, 6145, 8193, 12_289, 16_385, 24_577,
]

type BitReader { bytes: [u8], at: Int }

fn BitReader.number(edit self, size: Int) -> Int {
  var number = 0
  for bit in 0..size {
    number += ((Int(@bytes[@at / 8]) >> (@at % 8)) & 1) << bit
    @at += 1
  }

  number
}

fn BitReader.code(edit self, size: Int) -> Int {
  var code = 0
  for _ in 0..size { code = 2 * code + @number(1) }
  code
}

fn BitReader.symbol(edit self) -> Int {
  seven = @code(7)
  if seven <= 0b001_0111 { return 256 + seven }
  eight = 2 * seven + @code(1)
  if eight <= 0b1011_1111 { return eight - 0b0011_0000 }
  if eight <= 0b1100_0111 { return 280 + eight - 0b1100_0000 }
  144 + 2 * eight + @code(1) - 0b1_1001_0000
}

fn plain_adler32(input: [u8]) -> u32 {
  var low = 1, high = 0
  for byte in input {
    low = (low + Int(byte)) % 65_521
    high = (high + low) % 65_521
  }

  u32(high * 65_536 + low)
}

fn decompress(stream: [u8]) -> List<u8> {
  var reader = BitReader { bytes: stream, at: 16 }, output = List<u8>()
  expect reader.number(3) == 0b011
  loop {
    symbol = reader.symbol()
    if symbol == 256 { break }
    if symbol < 256 {
      output.push(u8(symbol))
      continue
    }

    length = length_bases[symbol - 257] + reader.number(length_extras[symbol - 257])
    code = reader.code(5)
    distance = distance_bases[code] + reader.number(max(code / 2 - 1, 0))
    for _ in 0..length { output.push(output[output.size - distance]) }
  }

  expect stream[reader.at.ceil_div(8)..] == plain_adler32(output).be_bytes()
  output
}

test "runs of any bytes read back" (runs: List<(u8, u8)>, distance: u8) {
  input = runs.flat_map(((byte, count)) => List.filled(Int(count), byte))
  expect decompress(compress(input, [Int(distance) + 1, 1, 2])) == input
}

test "a repeat of every length reads back" {
  for size in 0..600 {
    input = List.filled(size, u8(200))
    expect decompress(compress(input, [1, 2, 3])) == input
  }
}

test "distant repeats read back, and are found" {
  distance = each(256, 257, 1024, 1025, 32_768)
  input = List.filled_by(distance + 1000, i => u8(i % distance % 251))
  stream = compress(input, [distance, 1, 2])
  expect decompress(stream) == input
  expect stream.size < distance * 9 / 8 + 30
}

test "the checksum's sums don't overflow" {
  input = List.filled(20_000, u8(255))
  expect adler32(input) == plain_adler32(input)
}

test "a file has its header, palette, rows and end" {
  file = encode([0, 1, 1, 1, 0, 0], 3, [Color { red: 1, green: 2, blue: 3 }; 2])
  expect file[12..16] == "IHDR".bytes and file.be32(16) == 3 and file.be32(20) == 2
  expect file[37..47] == concat(["PLTE", [1, 2, 3, 1, 2, 3]])
  expect decompress(file[59..file.size - 16]) == [0, 0, 1, 1, 0, 1, 0, 0]
  expect file.ends_with([0, 0, 0, 0, 'I', 'E', 'N', 'D', 0xae, 0x42, 0x60, 0x82])
}
