test "every character has a glyph of its own" { expect Set.of(glyphs).size == 96 }

expect wrap("Guest wifi east", 1, 59).lines == ["Guest wifi", "east"]
expect wrap("Guest wifi east", 1, 58).lines == ["Guest", "wifi east"]
expect wrap("Guest wifi east", 2, 10).lines == ["Guest", "wifi", "east"]
expect wrap("Zürich", 2, 100).width() == 70

test "a hyphen is a bar of five dots" {
  frame = Rect.at(10, 20, 10, 18)
  expect wrap("-", 2, 100).dots(frame, frame)
    == List.filled_by(5, i => Rect.at(10 + 2 * i, 26, 2, 2))
}

test "every dot is inside the lettering's width and height" (text: Text, width: u8) {
  lettering = wrap(text, each(1..=3), Int(width))
  frame = Rect.at(7, -3, lettering.width(), lettering.height())
  expect lettering.dots(frame, frame.grown(1000)).all(dot => frame.holds(dot))
}

test "a window gets all the dots that it shows" (text: Text, width: u8, at: [u8; 4]) {
  lettering = wrap(text, each(1..=3), Int(width))
  frame = lettering.frame(7, -3)
  window = Rect.at(at[0], at[1], at[2], at[3])
  expect lettering.dots(frame, window).filter_map(dot => dot.overlap(window))
    == lettering.dots(frame, frame).filter_map(dot => dot.overlap(window))
}

test "lettering that just fits a space is within its capacity" (text: Text, width: u8) {
  if text.is_blank() { return }
  lettering = wrap(text, each(1..=3), Int(width))
  expect letter_count(text) <= capacity(lettering.frame(0, 0), lettering.size)
}

fn shape_of(lettering: Lettering) -> Shape {
  Shape { width: lettering.width(), height: lettering.height() }
}

expect shapes("Guest wifi east", Shape { width: 100, height: 100 }).map(shape => shape.width)
  == [89, 53, 29]

expect shapes("Guest wifi east", Shape { width: 88, height: 28 })
  == [Shape { width: 53, height: 19 }]

expect shapes("Guest wifi east", Shape { width: 28, height: 100 }) == []

type WordSize = Int where 1 <= it <= 9

test "the shapes are the narrowest wrappings" (
  first: WordSize,
  rest: List<WordSize>,
  width: u8,
  height: u8,
) {
  text = ([first] + rest).map(letters => "é".repeat(letters)).join(each(" ", " \t"))
  var narrowest = Map<Int, Shape>()
  for tried in reverse 0..=Int(width) {
    shape = shape_of(wrap(text, 1, tried))
    if shape.width <= tried and shape.height <= height { narrowest[shape.height] = shape }
  }

  found = shapes(text, Shape { width, height })
  expect found == narrowest.values()
  expect found.map(shape => shape_of(wrap(text, 1, shape.width))) == found
}
