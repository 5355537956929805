import ./curve { Cell }
import ./model { Sample, view }
import ./picture
import ./ranges { Range }
import ./scale { Bits }

// "Lab" is 17 by 9 pixels, and its plate has one more on each side.
expect fit("Lab", 1, Rect.at(0, 0, 19, 11))?.lines == ["Lab"]
expect fit("Lab", 1, Rect.at(0, 0, 18, 11)) is none
expect fit("Lab", 1, Rect.at(0, 0, 19, 10)) is none
expect fit("Lab two", 1, Rect.at(0, 0, 19, 21))?.lines == ["Lab", "two"]

// The label of a territory that fills the view, with some other ranges.
fn lab_label(others: [Range], bits: Bits) -> Label? {
  flattened = Layers([Range { kind: :zone, span: view.span(), name: "Lab" }] + others, view.span())
  place(territories(flattened)[0], flattened, Scale { view, bits })
}

expect [4, 5, 6, 7, 8].map(bits => lab_label([], bits)?.lettering.size) == [none, 1, 2, 3, 3]

test "a label moves off an alert or a gap in the firewall" {
  middle = Span { start: view.start + 128, end: view.start + 129 }
  expect lab_label([], 8)?.plate == Rect.at(99, 111, 57, 33)
  expect lab_label([Range { kind: each(:alert, :allow), span: middle }], 8)?.plate
    == Rect.at(99, 61, 57, 33)
}

// From labels that barely fit, to the largest.
type LabelBits = Int where 5 <= it <= 8

test "a label only changes pixels of its own territory" (samples: List<Sample>, bits: LabelBits) {
  all = model.ranges_of(samples)
  flattened = Layers(all, view.span())
  scale = Scale { view, bits }
  bare = picture.draw(flattened, [], scale, scale.bounds())
  corner = view.cells()

  for territory in territories(flattened) {
    label = place(territory, flattened, scale) else continue
    labeled = picture.draw(flattened, [label], scale, scale.bounds())
    var changed = Set<Cell>()
    for i, pixel in labeled.values {
      if pixel == bare.values[i] { continue }
      expect bare.values[i] < palette.border_offset  // It covers no border and no mark.
      (x, y) = (i % (1 << bits), i >> bits)
      changed.add(Cell {
        x: u16(corner.left + (x >> (bits - 4))),
        y: u16(corner.top + (y >> (bits - 4))),
      })
    }

    for cell in changed {
      expect model.owner_of(all, curve.address_at(cell)) == territory.name
    }
  }
}
