import ./curve { Cell }
import ./model { Sample, view }
import ./palette
import ./picture

// "Lab" is 17 by 9 pixels, and needs two more on each side.
expect fit("Lab", 1, Rect.at(0, 0, 21, 13))?.plate == Rect.at(1, 1, 19, 11)
expect fit("Lab", 1, Rect.at(0, 0, 20, 13)) is none
expect fit("Lab", 1, Rect.at(0, 0, 21, 12)) is none
expect fit("Lab two", 1, Rect.at(0, 0, 21, 23))?.lettering.lines == ["Lab", "two"]

test "a label grows with the zoom" {
  territory = Territory { name: "Lab", rooms: [view.cells()] }
  sizes = [4, 5, 6, 7, 8].map(bits => place(territory, Scale { view, bits })?.lettering.size)
  expect sizes == [none, 1, 1, 3, 3]
}

// From labels that barely fit, to the largest.
type LabelBits = Int where 5 <= it <= 8

test "a label only changes pixels of its own territory" (samples: List<Sample>, bits: LabelBits) {
  all = model.ranges_of(samples)
  flattened = Layers(all, view.span())
  scale = Scale { view, bits }
  bare = picture.draw(flattened, [], scale, scale.bounds())
  corner = view.cells()

  for territory in territories(flattened) {
    label = place(territory, scale) else continue
    labeled = picture.draw(flattened, [label], scale, scale.bounds())
    var changed = Set<Cell>()
    for i, pixel in labeled.values {
      if pixel == bare.values[i] { continue }
      expect bare.values[i] < palette.border_offset  // It covers no border and no mark.
      (x, y) = (i % (1 << bits), i >> bits)
      changed.add(Cell {
        x: u16(corner.left + (x >> (bits - 4))),
        y: u16(corner.top + (y >> (bits - 4))),
      })
    }

    for cell in changed {
      expect model.owner_of(all, curve.address_at(cell)) == territory.name
    }
  }
}
