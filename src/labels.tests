import ./counts { Counts }
import ./curve { Cell }
import ./grid { Grid }
import ./model { Sample, Scene, view }
import ./picture
import ./ranges { Kind, Policy, Range }
import ./scale { Bits }
import ./squares { Span, everything }

// "Lab" is 17 by 9 pixels, and its plate has one more on each side.
expect centered_label("Lab", 1, Rect.at(0, 0, 19, 11))?.lettering.lines == ["Lab"]
expect centered_label("Lab", 1, Rect.at(0, 0, 18, 11)) is none
expect centered_label("Lab", 1, Rect.at(0, 0, 19, 10)) is none
expect centered_label("Lab two", 1, Rect.at(0, 0, 19, 21))?.lettering.lines == ["Lab", "two"]

// The label of a territory that fills the view, with some other ranges.
fn lab_label(others: [Range], bits: Bits) -> Label? {
  flattened = Layers([Range { kind: :zone, span: view.span(), name: "Lab" }] + others, view.span())
  place(territories.gather(flattened)[0], flattened, Obstacles(flattened), Scale { view, bits })
}

expect [4, 5, 6, 7, 8].map(bits => lab_label([], bits)?.lettering.size) == [none, 1, 2, 3, 3]

test "a label moves off an alert or a gap in the firewall" {
  middle = Span { start: view.start + 128, end: view.start + 129 }
  expect lab_label([], 8)?.plate == Rect.at(99, 111, 57, 33)
  expect lab_label([Range { kind: each(:alert, :allow), span: middle }], 8)?.plate
    == Rect.at(99, 61, 57, 33)
}

// From labels that barely fit, to the largest.
type LabelBits = Int where 5 <= it <= 8

test "a label only changes pixels of its own territory" (samples: List<Sample>, bits: LabelBits) {
  all = model.ranges_of(samples)
  flattened = Layers(all, view.span())
  scale = Scale { view, bits }
  bare = picture.draw(flattened, [], scale, scale.bounds())
  corner = view.cells()

  for territory in territories.gather(flattened) {
    label = place(territory, flattened, Obstacles(flattened), scale) else continue
    labeled = picture.draw(flattened, [label], scale, scale.bounds())
    var changed = Set<Cell>()
    for i, pixel in labeled.values {
      if pixel == bare.values[i] { continue }
      expect bare.values[i] < palette.border_offset  // It covers no border and no mark.
      (x, y) = (i % (1 << bits), i >> bits)
      changed.add(Cell {
        x: u16(corner.left + (x >> (bits - 4))),
        y: u16(corner.top + (y >> (bits - 4))),
      })
    }

    for cell in changed {
      expect model.owner_of(all, curve.address_at(cell)) == territory.name
    }
  }
}

// Draws each label, expects all of it inside its own territory, and returns its lines by name.
fn checked_labels(all: [Range], scale: Scale) -> Map<Text, List<Text>> {
  // The labels are drawn on an empty map, so that every pixel with a color is a label's.
  empty = Layers([], scale.view.span())
  flattened = Layers(all, scale.view.span())
  var found = Map<Text, List<Text>>()
  for territory in territories.gather(flattened) {
    label = place(territory, flattened, Obstacles(flattened), scale) else continue
    canvas = picture.draw(empty, [label], scale, scale.bounds())
    for i, pixel in canvas.values {
      if pixel == palette.nothing { continue }
      shown = model.addresses_at(scale, i % (1 << scale.bits), i >> scale.bits)
      for piece in model.pieces(all, shown) {
        expect model.owner_of(all, piece.start) == territory.name
      }
    }

    // No word and no dot is left out.
    dots = territory.name.words().list().sum(word => {
      alone = font.wrap(word, 1, 0)
      alone.dots(alone.frame(0, 0), alone.frame(0, 0)).size
    })

    expect canvas.values.count(pixel => pixel == palette.ink) == dots * label.lettering.size.pow(2)
    expect label.lettering.lines.join(" ") == territory.name.words().list().join(" ")
    found[territory.name] = label.lettering.lines
  }

  found
}

type WideBits = Int where 6 <= it <= 7

test "a label is whole and in its territory, on a map of any size" (scene: Scene, bits: WideBits) {
  _ = checked_labels(scene.ranges(), Scale { view: scene.view(), bits })
}

test "a name wraps to fit a territory whose pixels hold many addresses" {
  span = Span { start: 1, end: (1 << 30) - 1 }
  all = [Range { kind: :zone, span, name: "Public web servers" }]
  expect checked_labels(all, Scale { view: everything, bits: 7 }).values()
    == [["Public", "web", "servers"]]
}

test "a label never covers a pixel in which one address is someone else's" {
  scale = Scale { view: Square { start: 0x0a00_0000, level: 12 }, bits: 6 }
  network = Range { kind: :zone, span: scale.view.span(), name: "A b C d E" }
  flattened = Layers([network], network.span)
  plate = place(territories.gather(flattened)[0], flattened, Obstacles(flattened), scale)?.plate
    else panic("the name fits")

  // Try the first and the last address of each of the plate's corners.
  pixel =
    model.addresses_at(scale, each(plate.left, plate.right - 1), each(plate.top, plate.bottom - 1))
  hole = Square.around(u32(each(pixel.start, pixel.end - 1)), 0).span()
  expect checked_labels([network, Range { kind: :allow, span: hole, name: "Printer" }], scale)
      .keys()
    == ["A b C d E"]
}

// Compares each label with the picture, in which it tries every wrapping at every pixel.
fn check_against_the_picture(all: [Range], policy: Policy, scale: Scale) {
  flattened = Layers(all, scale.view.span(), policy)
  veiled = picture.draw(flattened, [model.veil(scale)], scale, scale.bounds())
  counts = model.counts_grid(all, policy, scale)
  side = 1 << scale.bits
  owners = List.filled_by(side * side, i => {
    pixel = model.addresses_at(scale, i % side, i / side)
    names = model.pieces(all, pixel).map(piece => model.owner_of(all, piece.start))
    if names.all(name => name == names[0]) { names[0] } else { none }
  })

  for territory in territories.gather(flattened) {
    placed = place(territory, flattened, Obstacles(flattened), scale)
    usual = usual_label(territory, flattened, scale) else {
      expect placed is none
      continue
    }

    if is_clear_in_model(usual.plate, veiled, counts) {
      expect placed == usual
    } else if placed is some(label) {
      size = label.lettering.size
      expect is_clear_in_model(label.plate, veiled, counts) and size <= usual.lettering.size
      expect is_all_of(territory.name, label.plate.grown([1, 8, 12][size - 1]), owners, side)
    } else {
      for lettering in Set.of(
        List.filled_by(side, width => font.wrap(territory.name, 1, width).lines)
      ) {
        frame = Lettering { lines: lettering, size: 1 }.frame(0, 0).grown(1)
        for (x, y) in model.clear_places(veiled, counts, frame.width(), frame.height()) {
          plate = Rect.at(x, y, frame.width(), frame.height())
          expect not is_all_of(territory.name, plate.grown(1), owners, side)
        }
      }
    }
  }
}

fn is_clear_in_model(plate: Rect, veiled: picture.Canvas, counts: Grid<Counts>) -> Bool {
  model.clear_places(veiled, counts, plate.width(), plate.height()).has((plate.left, plate.top))
}

fn is_all_of(name: Str, rect: Rect, owners: [Text?], side: Int) -> Bool {
  if not Rect.at(0, 0, side, side).holds(rect) { return false }
  for y in rect.top..rect.bottom {
    if owners[y * side + rect.left..y * side + rect.right].any(owner => owner != name) {
      return false
    }
  }

  true
}

test "a label is never cut, only moves if it would be, and is kept if it has a clear place" (
  scene: Scene,
  policy: Policy,
  specks: List<(Kind, u32)>,
) {
  whole = scene.view().span()
  hosts = specks.map(((kind, at)) => {
    // This spreads small numbers out.
    start = whole.start + Int(at *% 2_654_435_761) % whole.size()
    Range { kind, span: Span { start, end: start + 1 } }
  })

  network = Range { kind: :zone, span: whole, name: "My big lab" }
  check_against_the_picture(scene.ranges() + hosts + [network], policy, Scale {
    view: scene.view(),
    bits: 6,
  })
}

const lab = Square { start: 0x0a00_0000, level: 7 }  // 10.0.0.0/18

fn in_lab(offset: Int, size: Int) -> Span {
  Span { start: lab.start + offset, end: lab.start + offset + size }
}

fn zone(offset: Int, size: Int, name: Str) -> Range {
  Range { kind: :zone, span: in_lab(offset, size), name }
}

// Spreads small numbers over the lab's addresses.
fn spread(at: u16) -> Int { Int(at) * 10_007 % 16_384 }

// A zone of 16,384 addresses that's denied, but for its gaps.
fn denied_but_for(gaps: [u16], others: [(Kind, u16)]) -> List<Range> {
  var all: List<Range> = [zone(0, 16_384, "My big lab")], start = 0
  for end in gaps.map(at => spread(at)).sorted() + [16_384] {
    if start < end {
      all.push(Range { kind: :deny, span: in_lab(start, end - start) })
    }

    start = end + 1
  }

  all + others.map(((kind, at)) => Range { kind, span: in_lab(spread(at), 1) })
}

test "a label avoids the gaps among denies, and is kept if it can" (
  gaps: List<u16>,
  others: List<(Kind, u16)>,
  policy: Policy,
) {
  check_against_the_picture(denied_but_for(gaps, others), policy, Scale { view: lab, bits: 6 })
}

test "a gap counts even where every pixel is open or hatched" {
  kinds: List<Kind> = each([Kind.allow], [Kind.allow, Kind.deny])
  var all: List<Range> = [zone(0, 16_384, "Lab")]
  for pixel in 0..1024 {
    all.extend(kinds.map(kind => Range { kind, span: in_lab(16 * pixel, 1) }))
  }

  scale = Scale { view: lab, bits: 5 }
  denied = in_lab(8200, 1)
  (x, y) = model.pixel_of(scale, u32(denied.start))
  expect model.placed(Layers(all, lab.span()), scale).map(label => label.plate.has(x, y)) == [true]
  all.push(Range { kind: :deny, span: denied })
  expect model.placed(Layers(all, lab.span()), scale).map(label => label.plate.has(x, y)) == [false]
}

test "a label that moves isn't steered by gaps that it doesn't end up on" (
  gaps: List<u16>,
  others: List<(Kind, u16)>,
  bits: LabelBits,
) {
  scale = Scale { view: lab, bits }
  all = denied_but_for(gaps, others)
  flattened = Layers(all, lab.span())
  [territory, ..] = territories.gather(flattened) else panic("the zone has a name")

  // Without zones, the marks and outlines are the same, but no address counts as having no rule.
  gapless = Obstacles(Layers(all.filter(range => range.kind is not :zone), lab.span()))
  label = moved_label(territory, largest_size, gapless, scale) else return
  under = scale.visible(flattened.access, label.plate)
  if under.any(run => run.value.blocked > 0) and under.any(run => run.value.unruled > 0) { return }
  expect moved_label(territory, largest_size, Obstacles(flattened), scale) == label
}

// Flags every pixel of a picture of the lab, except in and around the spot.
fn label_among_alerts(names: [Range], spot: Rect) -> Label? {
  scale = Scale { view: lab, bits: 7 }
  var all = copy names
  for i in 0..128 * 128 {
    if spot.grown(palette.ring_reach).has(i % 128, i / 128) { continue }
    all.push(Range { kind: :alert, span: model.addresses_at(scale, i % 128, i / 128) })
  }

  model.placed(Layers(all, scale.view.span()), scale).first().map(label => label)
}

test "a label finds the one spot that's clear, or is left out if that's a pixel too small" {
  (width, height, lines) =
    each((61, 11, "My big lab"), (37, 21, "My big|lab"), (19, 31, "My|big|lab"))
  spot = Rect.at(each(1, 50, 127 - width), each(1, 59, 127 - height), width, height)
  names = [zone(0, 128 * 128, "My big lab")]
  label = label_among_alerts(names, spot) else panic("there's room")
  expect label.plate == spot and label.lettering.lines.join("|") == lines

  // The spot shrinks from the middle of the picture, since no alert can lie beyond its edge.
  narrower = Rect.at(spot.left + Int(spot.left > 1), spot.top, width - 1, height)
  lower = Rect.at(spot.left, spot.top + Int(spot.top > 1), width, height - 1)
  expect [narrower, lower].all(small => label_among_alerts(names, small) is none)
}

test "a label can move beyond its territory's rooms" {
  names = [0, 2, 4, 6, 8, 10, 15].map(square => zone(1024 * square, 1024, "Lab"))
  spot = Rect.at(10, 100, 19, 11)  // This is in the last of the seven squares.
  expect label_among_alerts(names, spot)?.plate == spot
}
