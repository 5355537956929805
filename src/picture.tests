import ./counts { Counts }
import ./curve { Cell }
import ./labels
import ./model { Sample, Scene, view }
import ./png { Color }
import ./ranges { Kind, Policy, Range }
import ./scale { Bits }
import ./squares { Span, Square, everything }

// From one pixel for the whole view, to 4 by 4 pixels for each address.
type SmallBits = Int where 0 <= it <= 6

// Returns the territory that has all of a pixel's addresses.
fn sole_owner(all: [Range], span: Span) -> Text? {
  owner = model.owner_of(all, span.start)
  for address in span.start + 1..span.end {
    if model.owner_of(all, address) != owner { return none }
  }

  owner
}

fn most_alerts_near(counts: [Counts], side: Int, x: Int, y: Int, reach: Int) -> Int {
  var most = 0
  for near_y in max(y - reach, 0)..min(y + reach + 1, side) {
    for near_x in max(x - reach, 0)..min(x + reach + 1, side) {
      most = max(most, counts[near_y * side + near_x].alerts)
    }
  }

  most
}

// How many of a pixel and the eight around it pass the test.
fn count_near<T: Plain>(pixels: [T], side: Int, x: Int, y: Int, passes: fn(T) -> Bool) -> Int {
  var found = 0
  for near_y in max(y - 1, 0)..min(y + 2, side) {
    for near_x in max(x - 1, 0)..min(x + 2, side) {
      if passes(pixels[near_y * side + near_x]) { found += 1 }
    }
  }

  found
}

fn is_orange(color: u8) -> Bool { palette.opening_outline <= color < palette.conflict_outline }

// Works out each pixel by itself, from the ranges.
fn plain_picture(samples: [Sample], scale: Scale) -> List<u8> {
  all = model.ranges_of(samples)
  side = 1 << scale.bits
  spans = List.filled_by(side * side, i => model.addresses_at(scale, i % side, i / side))
  counts = spans.map(span => model.counts_in(all, span))
  owners = spans.map(span => sole_owner(all, span))

  bordered = List.filled_by(side * side, i => {
    (x, y) = (i % side, i / side)
    alerts = most_alerts_near(counts, side, x, y, 1)
    if alerts > 0 { return palette.mark(alerts) }
    if most_alerts_near(counts, side, x, y, 2) > 0 { return palette.mark_ring }

    is_inland = 0 < x < side - 1
      and 0 < y < side - 1
      and [i - 1, i + 1, i - side, i + side].all(beside => owners[beside] == owners[i])
    ground = if counts[i].conflict > 0 {
      palette.hatch(x, y)
    } else {
      palette.ground(counts[i], spans[i].size())
    }

    if 0 < count_near(counts, side, x, y, near => near.conflict > 0) < 9 {
      return if counts[i].conflict > 0 { palette.conflict_outline } else { ground }
    }

    is_open = counts[i].open > 0 and counts[i].conflict == 0
    if is_open and count_near(counts, side, x, y, near => near.open > 0) < 9 {
      return palette.opening_outline + u8(3 * counts[i].open / spans[i].size())
    }

    if owners[i] is none or is_inland { ground } else { ground + palette.border_offset }
  })

  List.filled_by(side * side, i => {
    is_border = palette.border_offset <= bordered[i] < palette.plate_offset
    touches_orange = count_near(bordered, side, i % side, i / side, color => is_orange(color)) > 0
    gives_way = is_border and counts[i].open == 0 and touches_orange
    if gives_way { palette.ground(counts[i], spans[i].size()) } else { bordered[i] }
  })
}

test "the picture is the plain one" (samples: List<Sample>, bits: SmallBits) {
  scale = Scale { view, bits }
  flattened = Layers(model.ranges_of(samples), view.span())
  expect draw(flattened, [], scale, scale.bounds()).values == plain_picture(samples, scale)
}

test "a pixel inside the hatch stays hatched, even if it has an open address too" {
  samples = [(Kind.allow, 0, 56), (Kind.deny, 0, 4), (Kind.deny, 9, 56)].map(((kind, a, b)) => {
    Sample { kind, a, b, name: none }
  })

  scale = Scale { view, bits: 3 }
  canvas = draw(Layers(model.ranges_of(samples), view.span()), [], scale, scale.bounds())
  expect canvas.at(1, 1) == palette.stripe
  expect canvas.values == plain_picture(samples, scale)
}

test "a border stays where a mark or a conflict has taken the outline beside it" {
  scale = Scale { view, bits: 4 }
  samples = [
    Sample { kind: :allow, a: 0, b: 127, name: none },
    Sample { kind: :zone, a: 128, b: 255, name: :red },
    Sample { kind: each(:alert, :deny), a: each(0..128), b: none, name: none },
  ]
  flattened = Layers(model.ranges_of(samples), view.span())
  expected = plain_picture(samples, scale)

  // Each column is drawn alone, so what decides a pixel is outside its window.
  for x in 0..16 {
    expect draw(flattened, [], scale, Rect.at(x, 0, 1, 16)).values
      == List.filled_by(16, y => expected[16 * y + x])
  }
}

test "any window matches the whole picture" (samples: List<Sample>, bits: SmallBits, at: [u8; 4]) {
  scale = Scale { view, bits }
  flattened = Layers(model.ranges_of(samples), view.span())
  side = 1 << bits
  (left, top) = (Int(at[0]) % side, Int(at[1]) % side)
  window = Rect.at(left, top, 1 + Int(at[2]) % (side - left), 1 + Int(at[3]) % (side - top))

  placed = model.placed(flattened, scale)
  whole = draw(flattened, placed, scale, scale.bounds())
  part = draw(flattened, placed, scale, window)
  for y in window.top..window.bottom {
    for x in window.left..window.right { expect part.at(x, y) == whole.at(x, y) }
  }
}

test "one flagged address in all of IPv4 is marked at every zoom" (address: u32, bits: Bits) {
  all = [
    Range { kind: :allow, span: everything.span(), name: "Everything" },
    Range { kind: :deny, span: everything.span() },
    Range { kind: :alert, span: Square.around(address, 0).span() },
  ]
  cell = curve.cell_of(address)
  (x, y) = ((Int(cell.x) << bits) >> 16, (Int(cell.y) << bits) >> 16)
  canvas =
    draw(Layers(all, everything.span()), [], Scale { view: everything, bits }, Rect.at(x, y, 1, 1))
  expect canvas.values == [palette.mark(1)]
}

// Whether a pixel can be told from each of the eight around it.
fn stands_out(canvas: Canvas, x: Int, y: Int) -> Bool {
  color = palette.colors[canvas.at(x, y)]
  for near_y in y - 1..=y + 1 {
    for near_x in x - 1..=x + 1 {
      if (near_x, near_y) == (x, y) { continue }
      if model.contrast(color, palette.colors[canvas.at(near_x, near_y)]) < 3.0 { return false }
    }
  }

  true
}

// The hatch repeats every 8 pixels, and this tries every place under a label and along a border.
test "a lone conflict stands out, even on a label or a border" {
  (around, lone) = each((Kind.deny, Kind.allow), (Kind.allow, Kind.deny))
  scale = Scale { view: Square { start: 0x0a00_0000, level: 12 }, bits: 5 }
  network = Range { kind: around, span: scale.view.span(), name: "Lab" }
  flattened = Layers([network], network.span)
  placed = model.placed(flattened, scale)
  expect placed.size == 1

  corner = scale.view.cells()
  for y in 0..32 {
    for x in 0..32 {
      cell = Cell { x: u16(corner.left + 128 * x + y), y: u16(corner.top + 128 * y + x) }
      hole = Range { kind: lone, span: Square.around(curve.address_at(cell), 0).span() }
      window = Rect.at(x, y, 1, 1).grown(1)
      expect stands_out(draw(Layers([network, hole], network.span), placed, scale, window), x, y)
    }
  }
}

test "an open gateway stands out on its subnet's border" {
  all = model.parsed("""
    zone 10.0.0.0/8 Company
    zone 10.77.0.0/16 Warehouse
    allow 10.77.0.1
    deny 0.0.0.0/0
    """)
  scale = Scale { view: Square { start: 0x0a00_0000, level: 12 }, bits: each(8..13) }
  flattened = Layers(all, scale.view.span(), :first_match)
  (x, y) = model.pixel_of(scale, 0x0a4d_0001)
  canvas = draw(flattened, model.placed(flattened, scale), scale, Rect.at(x, y, 1, 1).grown(1))
  expect stands_out(canvas, x, y)
}

// The label has nowhere else to go, and this tries every place under it.
test "a lone open address isn't hidden by a label" {
  scale = Scale { view: Square { start: 0x0a00_0000, level: 12 }, bits: 5 }
  network = Range { kind: :zone, span: scale.view.span(), name: "Lab" }
  flattened = Layers([network], network.span)
  [label] = model.placed(flattened, scale) else panic("it fits")

  for y in label.plate.top..label.plate.bottom {
    for x in label.plate.left..label.plate.right {
      host = Square.around(u32(model.addresses_at(scale, x, y).start), 0).span()
      opened = Layers([network, Range { kind: :allow, span: host }], network.span)
      window = Rect.at(x, y, 1, 1)
      expect draw(opened, [label], scale, window).values
        != draw(flattened, [label], scale, window).values
    }
  }
}

// Whether a pixel is drawn as having an open address, which it isn't if it has a conflict too.
fn is_open_in_model(all: [Range], scale: Scale, x: Int, y: Int) -> Bool {
  counts = model.counts_by_piece(all, model.addresses_at(scale, x, y))
  counts.open > 0 and counts.conflict == 0
}

// An opening's outline counts, so that the pixels beside it are tested too.
fn is_plain_ground(color: u8) -> Bool { color < palette.stripe or is_orange(color) }

// A label that's placed by hand, since the search would move it off mixed ground.
fn wide_label() -> Label {
  lettering = Frozen.of(Lettering { lines: ["####", "HHHH"], size: 1 })
  Label { lettering, plate: Rect.at(3, 5, 25, 21) }
}

test "a label gives way to the outline of every open area, and to no other plain ground" (
  scene: Scene,
) {
  scale = Scale { view: scene.view(), bits: 5 }
  all = scene.ranges().map(range => Range { ..range, name: none })
  flattened = Layers(all, scale.view.span())
  label = wide_label()
  bare = draw(flattened, [], scale, scale.bounds())
  labeled = draw(flattened, [label], scale, scale.bounds())

  is_open = List.filled_by(32 * 32, i => is_open_in_model(all, scale, i % 32, i / 32))
  for y in label.plate.top..label.plate.bottom {
    for x in label.plate.left..label.plate.right {
      i = 32 * y + x
      near = [-33, -32, -31, -1, 0, 1, 31, 32, 33].map(step => i + step)
      if is_open[i] and near.any(at => not is_open[at]) {
        expect labeled.at(x, y) == bare.at(x, y)
      } else if near.all(at => is_plain_ground(bare.values[at])) {
        // Away from marks and conflicts, the rest is drawn.
        expect labeled.at(x, y) != bare.at(x, y)
      }
    }
  }
}

// Whether a color stands out on all ground that has nothing open, and can't be taken for a
// conflict or a mark.
fn is_plain_to_see(color: Color) -> Bool {
  for blocked in 0..=4 {
    for unruled in 0..=4 - blocked {
      shut = palette.colors[palette.ground(Counts { blocked, unruled }, 4)]
      if model.contrast(color, shut) < 3.0 { return false }
    }
  }

  others = [palette.conflict_outline, palette.stripe, palette.mark_ring]
    + palette.Heat.all.map(heat => palette.mark(heat.least))
  others.all(other => model.difference(color, palette.colors[other]) >= 48)
}

test "the outline of any open area is plain to see, unless a mark or a conflict is near" (
  scene: Scene,
) {
  scale = Scale { view: scene.view(), bits: 5 }
  all = scene.ranges()
  canvas = draw(Layers(all, scale.view.span()), [wide_label()], scale, scale.bounds())
  spans = List.filled_by(32 * 32, i => model.addresses_at(scale, i % 32, i / 32))
  counts = spans.map(span => model.counts_by_piece(all, span))
  for i, color in canvas.values {
    (x, y) = (i % 32, i / 32)
    if counts[i].open == 0 or count_near(counts, 32, x, y, near => near.open > 0) == 9 { continue }
    if count_near(counts, 32, x, y, near => near.conflict > 0) > 0 { continue }
    if most_alerts_near(counts, 32, x, y, 2) > 0 { continue }
    expect is_plain_to_see(palette.colors[color])

    // It's weaker than it would be if all of its addresses were open.
    if counts[i].open < spans[i].size() {
      opened = Layers([Range { kind: :allow, span: spans[i] }], scale.view.span())
      whole = draw(opened, [], scale, Rect.at(x, y, 1, 1)).at(x, y)
      expect strength(color) < strength(whole)
    }
  }
}

test "an opening's outline stands out from whatever is drawn on the shut pixels that it touches" (
  scene: Scene,
  policy: Policy,
) {
  scale = Scale { view: scene.view(), bits: 6 }
  all = scene.ranges() + [Range { kind: :zone, span: scale.view.span(), name: "Lab" }]
  flattened = Layers(all, scale.view.span(), policy)
  canvas = draw(flattened, model.placed(flattened, scale), scale, scale.bounds())
  for i, color in canvas.values {
    (x, y) = (i % 64, i / 64)
    faint = count_near(canvas.values, 64, x, y, near => {
      is_orange(near) and model.contrast(palette.colors[near], palette.colors[color]) < 3.0
    })

    if faint > 0 {
      expect model.counts_by_piece(all, model.addresses_at(scale, x, y), policy).open > 0
    }
  }
}

fn strength(color: u8) -> F64 {
  model.contrast(palette.colors[color], palette.colors[palette.nothing])
}
