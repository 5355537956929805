import ./curve { Cell }
import ./model { Sample, Scene, view }
import ./picture
import ./ranges { Range }
import ./scale { Bits }
import ./squares { Square, everything }

// "Lab" is 17 by 9 pixels, and its plate has one more on each side.
expect fit("Lab", 1, Rect.at(0, 0, 19, 11))?.lines == ["Lab"]
expect fit("Lab", 1, Rect.at(0, 0, 18, 11)) is none
expect fit("Lab", 1, Rect.at(0, 0, 19, 10)) is none
expect fit("Lab two", 1, Rect.at(0, 0, 19, 21))?.lines == ["Lab", "two"]

// The label of a territory that fills the view, with some other ranges.
fn lab_label(others: [Range], bits: Bits) -> Label? {
  flattened = Layers([Range { kind: :zone, span: view.span(), name: "Lab" }] + others, view.span())
  place(territories(flattened)[0], flattened, Scale { view, bits })
}

expect [4, 5, 6, 7, 8].map(bits => lab_label([], bits)?.lettering.size) == [none, 1, 2, 3, 3]

test "a label moves off an alert or a gap in the firewall" {
  middle = Span { start: view.start + 128, end: view.start + 129 }
  expect lab_label([], 8)?.plate == Rect.at(99, 111, 57, 33)
  expect lab_label([Range { kind: each(:alert, :allow), span: middle }], 8)?.plate
    == Rect.at(99, 61, 57, 33)
}

// From labels that barely fit, to the largest.
type LabelBits = Int where 5 <= it <= 8

test "a label only changes pixels of its own territory" (samples: List<Sample>, bits: LabelBits) {
  all = model.ranges_of(samples)
  flattened = Layers(all, view.span())
  scale = Scale { view, bits }
  bare = picture.draw(flattened, [], scale, scale.bounds())
  corner = view.cells()

  for territory in territories(flattened) {
    label = place(territory, flattened, scale) else continue
    labeled = picture.draw(flattened, [label], scale, scale.bounds())
    var changed = Set<Cell>()
    for i, pixel in labeled.values {
      if pixel == bare.values[i] { continue }
      expect bare.values[i] < palette.border_offset  // It covers no border and no mark.
      (x, y) = (i % (1 << bits), i >> bits)
      changed.add(Cell {
        x: u16(corner.left + (x >> (bits - 4))),
        y: u16(corner.top + (y >> (bits - 4))),
      })
    }

    for cell in changed {
      expect model.owner_of(all, curve.address_at(cell)) == territory.name
    }
  }
}

// Draws each label, expects all of it inside its own territory, and returns its lines by name.
fn checked_labels(all: [Range], scale: Scale) -> Map<Text, List<Text>> {
  // Marks and conflicts may cover letters, so the labels are drawn on an empty map.
  empty = Layers([], scale.view.span())
  flattened = Layers(all, scale.view.span())
  var found = Map<Text, List<Text>>()
  for territory in territories(flattened) {
    label = place(territory, flattened, scale) else continue
    canvas = picture.draw(empty, [label], scale, scale.bounds())
    for i, pixel in canvas.values {
      if pixel == palette.nothing { continue }
      shown = model.addresses_at(scale, i % (1 << scale.bits), i >> scale.bits)
      for piece in model.pieces(all, shown) {
        expect model.owner_of(all, piece.start) == territory.name
      }
    }

    // No word and no dot is left out.
    dots = territory.name.words().list().sum(word => {
      alone = font.wrap(word, 1, 0)
      alone.dots(alone.frame(0, 0), alone.frame(0, 0)).size
    })

    expect canvas.values.count(pixel => pixel == palette.ink) == dots * label.lettering.size.pow(2)
    expect label.lettering.lines.join(" ") == territory.name.words().list().join(" ")
    found[territory.name] = label.lettering.lines
  }

  found
}

type WideBits = Int where 6 <= it <= 7

test "a label is whole and in its territory, on a map of any size" (scene: Scene, bits: WideBits) {
  _ = checked_labels(scene.ranges(), Scale { view: scene.view(), bits })
}

test "a name wraps to fit a territory whose pixels hold many addresses" {
  span = Span { start: 1, end: (1 << 30) - 1 }
  all = [Range { kind: :zone, span, name: "Public web servers" }]
  expect checked_labels(all, Scale { view: everything, bits: 7 }).values()
    == [["Public", "web", "servers"]]
}

test "a label never covers a pixel in which one address is someone else's" {
  scale = Scale { view: Square { start: 0x0a00_0000, level: 12 }, bits: 6 }
  network = Range { kind: :zone, span: scale.view.span(), name: "A b C d E" }
  flattened = Layers([network], network.span)
  plate = place(territories(flattened)[0], flattened, scale)?.plate else panic("the name fits")

  // Try the first and the last address of each of the plate's corners.
  pixel =
    model.addresses_at(scale, each(plate.left, plate.right - 1), each(plate.top, plate.bottom - 1))
  hole = Square.around(u32(each(pixel.start, pixel.end - 1)), 0).span()
  expect checked_labels([network, Range { kind: :allow, span: hole, name: "Printer" }], scale)
      .keys()
    == ["A b C d E"]
}
