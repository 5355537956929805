// A small bitmap font. font.txt draws ASCII from the space onward, 16 glyphs to a band, and ends
// with the box that stands for any other character.
import ./grid { Rect }

const sheet: Str = embed "font.txt"
const glyph_width = 5
pub const glyph_height = 9

// The distances from one character to the next, and from one line to the next.
const advance = glyph_width + 1
const line_height = glyph_height + 1

type DotX = Int where 0 <= it < glyph_width
type DotY = Int where 0 <= it < glyph_height

// Each glyph's dots, as (x, y).
const glyphs = read_sheet()

fn read_sheet() -> List<List<(DotX, DotY)>> {
  rows = sheet.lines()
  List.filled_by(96, glyph => {
    var dots = List<(DotX, DotY)>()
    for y in 0..glyph_height {
      row = rows[glyph / 16 * line_height + y]
      for x in 0..glyph_width {
        if row[glyph % 16 * advance + x] == '#' { dots.push((x, y)) }
      }
    }

    dots
  })
}

// Lines of text, each centered, whose dots are `size` pixels wide.
pub data Lettering { lines: List<Text>, size: Int }

pub fn Lettering.width(self) -> Int {
  claim if @size > 0 {
    every line in @lines { line_width(line) * @size <= result }
  }

  var widest = 0
  for line in @lines { widest = max(widest, line_width(line)) }
  widest * @size
}

pub fn Lettering.height(self) -> Int { (@lines.size * line_height - 1) * @size }

fn line_width(line: Str) -> Int { line.char_count() * advance - 1 }

// Returns the dots to fill, for lettering whose top left corner is here.
pub fn Lettering.dots(self, left: Int, top: Int) -> List<Rect> {
  claim if @size > 0 {
    every dot in result {
      left <= dot.left
        and dot.right <= left + @width()
        and top <= dot.top
        and dot.bottom <= top + @height()
    }
  }

  var found = List<Rect>()
  for row, line in @lines {
    line_left = left + (@width() - line_width(line) * @size) / 2
    for column, character in line.char_list() {
      glyph = if character is ' '..='~' { Int(character) - 32 } else { glyphs.size - 1 }
      for (x, y) in glyphs[glyph] {
        (across, down) = (column * advance + x, row * line_height + y)
        found.push(Rect.at(line_left + across * @size, top + down * @size, @size, @size))
      }
    }
  }

  found
}

// Breaks the text between words, so that its lines are at most `width` pixels wide. A word that's
// wider than that gets a line of its own.
pub fn wrap(text: Str, size: Int, width: Int) -> Lettering {
  claim result.size == size and spells(result, text)

  var lines = List<Text>()
  for word in text.words() {
    invariant spaced(lines) + _rest.remaining().flat_map(rest => rest + " ")
      == text.word_list().flat_map(rest => rest + " ")

    if edit lines.last() is some(line) and line_width("{line} {word}") * size <= width {
      line.add(" {word}")
    } else {
      lines.push(word)
    }
  }

  Lettering { lines, size }
}

// Whether the lines have all of the text's words, in order, and nothing else.
pub spec fn spells(lettering: Lettering, text: Str) -> Bool {
  opaque
  spaced(lettering.lines) == text.word_list().flat_map(rest => rest + " ")
}

spec fn spaced(lines: [Text]) -> [u8] { lines.flat_map(line => line.bytes + " ") }
