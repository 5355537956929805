// A small bitmap font. font.txt draws ASCII from the space onward, 16 glyphs to a band, and ends
// with the box that stands for any other character.
import ./grid { Rect }

const sheet: Str = embed "font.txt"
const glyph_width = 5
pub const glyph_height = 9

// The distances from one character to the next, and from one line to the next.
const advance = glyph_width + 1
const line_height = glyph_height + 1

type DotX = Int where 0 <= it < glyph_width
type DotY = Int where 0 <= it < glyph_height

// Each glyph's dots, as (x, y).
const glyphs = read_sheet()

fn read_sheet() -> List<List<(DotX, DotY)>> {
  rows = sheet.lines()
  List.filled_by(96, glyph => {
    var dots = List<(DotX, DotY)>()
    for y in 0..glyph_height {
      row = rows[glyph / 16 * line_height + y]
      for x in 0..glyph_width {
        if row[glyph % 16 * advance + x] == '#' { dots.push((x, y)) }
      }
    }

    dots
  })
}

// Lines of text, each centered, whose dots are `size` pixels wide.
pub data Lettering { lines: List<Text>, size: Int }

pub fn Lettering.width(self) -> Int {
  claim if @size > 0 {
    every line in @lines { line_width(line) * @size <= result }
  }

  var widest = 0
  for line in @lines { widest = max(widest, line_width(line)) }
  widest * @size
}

pub fn Lettering.height(self) -> Int { (@lines.size * line_height - 1) * @size }

fn line_width(line: Str) -> Int { line.char_count() * advance - 1 }

// The rectangle that the lettering fills, if its top left corner is here.
pub fn Lettering.frame(self, left: Int, top: Int) -> Rect {
  Rect.at(left, top, @width(), @height())
}

// Returns the dots to fill, for lettering in this frame. It skips the characters that are wholly
// outside the window, since a label may lie across thousands of tiles.
pub fn Lettering.dots(self, frame: Rect, window: Rect) -> List<Rect> {
  claim if @size > 0 and @width() <= frame.width() and @height() <= frame.height() {
    every dot in result { frame.holds(dot) }
  }

  var found = List<Rect>()
  for row, line in @lines {
    top = frame.top + row * line_height * @size
    if top >= window.bottom or top + glyph_height * @size <= window.top { continue }
    line_left = frame.left + (frame.width() - line_width(line) * @size) / 2
    for column, character in line.char_list() {
      left = line_left + column * advance * @size
      if left >= window.right or left + glyph_width * @size <= window.left { continue }
      glyph = if character is ' '..='~' { Int(character) - 32 } else { glyphs.size - 1 }
      for (x, y) in glyphs[glyph] {
        found.push(Rect.at(left + x * @size, top + y * @size, @size, @size))
      }
    }
  }

  found
}

// The characters that have to be drawn, however the text is wrapped.
pub fn letter_count(text: Str) -> Int {
  text.char_count() - text.bytes.count(byte => byte.is_space())
}

// No lettering of this size that fits in the space has more characters than this.
pub fn capacity(space: Rect, size: Int) -> Int {
  ((space.width() / size + 1) / advance) * ((space.height() / size + 1) / line_height)
}

// Breaks the text between words, so that its lines are at most `width` pixels wide. A word that's
// wider than that gets a line of its own.
pub fn wrap(text: Str, size: Int, width: Int) -> Lettering {
  claim result.size == size and spells(result, text)

  var lines = List<Text>(), used = 0  // the last line's width, in dots
  for word in text.words() {
    invariant spaced(lines) + _rest.remaining().flat_map(rest => rest + " ")
      == text.word_list().flat_map(rest => rest + " ")

    used += (1 + word.char_count()) * advance
    if edit lines.last() is some(line) and used * size <= width {
      line.add(" {word}")
    } else {
      lines.push(word)
      used = line_width(word)
    }
  }

  Lettering { lines, size }
}

// The width and height of some lettering, in dots.
pub data Shape { width: Int, height: Int }

// Lists the shapes that the text can be wrapped to within a limit: the narrowest for each number of
// lines, from the fewest lines. It doesn't build the lines, since a huge name has many shapes.
pub fn shapes(text: Str, limit: Shape) -> List<Shape> {
  // Where each word starts, and where one more would, if they were all on one line.
  var starts: List<Int> = [0]
  for word in text.words() {
    starts.push(starts[starts.size - 1] + (word.char_count() + 1) * advance)
  }

  var found = List<Shape>(), width = limit.width
  while wrapped_shape(starts, width) is some(shape) and 0 < shape.height <= limit.height {
    if found.last()?.height == shape.height { found.pop() }
    found.push(shape)
    width = shape.width - 1
  }

  found
}

// Breaks the lines where `wrap` would. It returns none if a word is too wide.
fn wrapped_shape(starts: [Int], width: Int) -> Shape? {
  gap = advance + 1  // from the end of a word to the start of the next
  var widest = 0, lines = 0, first = 0
  while first < starts.size - 1 {
    words = starts[first + 1..].partition_point(next => next - gap - starts[first] <= width)
    if words == 0 { return none }
    widest = max(widest, starts[first + words] - gap - starts[first])
    lines += 1
    first += words
  }

  Shape { width: widest, height: lines * line_height - 1 }
}

// Whether the lines have all of the text's words, in order, and nothing else.
pub spec fn spells(lettering: Lettering, text: Str) -> Bool {
  opaque
  spaced(lettering.lines) == text.word_list().flat_map(rest => rest + " ")
}

spec fn spaced(lines: [Text]) -> [u8] { lines.flat_map(line => line.bytes + " ") }
