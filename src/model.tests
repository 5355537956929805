// Generated ranges for the tests, and a slow model that looks at one address at a time.
import ./counts { Counts }
import ./curve { Cell }
import ./font { Lettering }
import ./grid { Grid, Rect }
import ./labels { Label }
import ./layers { Layers }
import ./obstacles { Obstacles }
import ./palette
import ./png { Color }
import ./ranges { Kind, Policy, Range }
import ./scale { Scale }
import ./squares { Span, Square, address_count, area }
import ./territories

// The samples fall in and around this square of 256 addresses, 10.0.1.0/24.
pub const view = Square { start: 0x0a00_0100, level: 4 }

type Offset = Int where -20 <= it < 276
pub type Name = red | green | blue
pub data Sample { kind: Kind, a: Offset, b: Offset?, name: Name? }

pub fn ranges_of(samples: [Sample]) -> List<Range> {
  samples.map(sample => {
    (a, b) = (view.start + sample.a, view.start + (sample.b else sample.a))
    name: Text? = if sample.kind is :alert { none } else { sample.name?.name }
    Range { kind: sample.kind, span: Span { start: min(a, b), end: max(a, b) + 1 }, name }
  })
}

// The same samples, stretched over a view of any size up to all of IPv4. Each end is then nudged,
// so that a pixel of many addresses often has just one or two that differ from the rest.
type WideLevel = Int where 4 <= it <= 16
type Nudge = Int where -2 <= it <= 2
type Phrase = short | long | narrow | accented
pub data WideSample { kind: Kind, a: Offset, b: Offset?, nudges: (Nudge, Nudge), name: Phrase? }
pub data Scene { around: u32, level: WideLevel, samples: List<WideSample> }

table words(phrase: Phrase) -> Str {
  :short    => "Lab"
  :long     => "Public web servers"
  :narrow   => "A b C d E"
  :accented => "Zürich  east"
}

pub fn Scene.view(self) -> Square { Square.around(@around, @level) }

pub fn Scene.ranges(self) -> List<Range> {
  @samples.map(sample => {
    a = @address(sample.a, sample.nudges.0)
    b = @address(sample.b else sample.a, sample.nudges.1)
    name: Text? = if sample.kind is :alert { none } else { sample.name.map(name => words(name)) }
    Range { kind: sample.kind, span: Span { start: min(a, b), end: max(a, b) + 1 }, name }
  })
}

fn Scene.address(self, offset: Int, nudge: Int) -> Int {
  (@view().start + offset * area(@level - 4) + nudge).clamp(0, address_count - 1)
}

pub fn parsed(input: Str) -> List<Range> {
  input.lines().filter_map(line => ranges.parse_line(line))
}

// The top left pixel of those that show an address.
pub fn pixel_of(scale: Scale, address: u32) -> (Int, Int) {
  (cell, cells) = (curve.cell_of(address), 1 << scale.view.level)
  (((Int(cell.x) % cells) << scale.bits) / cells, ((Int(cell.y) % cells) << scale.bits) / cells)
}

// The addresses that a pixel shows. It uses none of Scale's own arithmetic.
pub fn addresses_at(scale: Scale, x: Int, y: Int) -> Span {
  (cells, pixels) = (1 << scale.view.level, 1 << scale.bits)
  first = curve.cell_of(u32(scale.view.start))
  cell = Cell {
    x: u16(Int(first.x) / cells * cells + x * cells / pixels),
    y: u16(Int(first.y) / cells * cells + y * cells / pixels),
  }

  size = max(cells / pixels, 1).pow(2)
  start = Int(curve.address_at(cell)) / size * size
  Span { start, end: start + size }
}

// Cuts a span wherever a range starts or ends, so that each piece's addresses are all alike.
pub fn pieces(all: [Range], span: Span) -> List<Span> {
  ends = all.flat_map(range => [range.span.start, range.span.end])
  var cuts = (ends.filter(at => span.start < at < span.end) + [span.start, span.end]).sorted()
  cuts.dedup()
  List.filled_by(cuts.size - 1, i => Span { start: cuts[i], end: cuts[i + 1] })
}

fn covering(all: [Range], address: Int) -> List<Range> {
  all.filter(range => range.span.start <= address < range.span.end)
}

// Reads the lines in order until an allow or a deny covers the address, and returns its index.
pub fn decider_of(all: [Range], address: Int) -> Int? {
  for index, range in all {
    if range.kind is :zone | :alert { continue }
    if range.span.start <= address < range.span.end { return index }
  }

  none
}

pub fn counts_in(all: [Range], span: Span, policy: Policy = :all_matches) -> Counts {
  var counts = Counts {}
  for address in span.start..span.end {
    kinds = covering(all, address).map(range => range.kind)
    counts.alerts += kinds.count(kind => kind is :alert)
    first = decider_of(all, address).map(index => all[index].kind)
    verdicts = match policy {
      :all_matches => (kinds.has(:allow), kinds.has(:deny))
      :first_match => (first == Kind.allow, first == Kind.deny)
    }

    match verdicts {
      (true, true) => counts.conflict += 1
      (true, false) => counts.open += 1
      (false, true) => counts.blocked += 1
      (false, false) => if kinds.has(:zone) { counts.unruled += 1 }
    }
  }

  counts
}

// Like `counts_in`, for a span that's too long to count one address at a time. It does its own
// sums, since `Counts.plus` is part of what it checks.
pub fn counts_by_piece(all: [Range], span: Span, policy: Policy = :all_matches) -> Counts {
  var counts = Counts {}
  for piece in pieces(all, span) {
    first = counts_in(all, Span { start: piece.start, end: piece.start + 1 }, policy)
    counts.open += first.open * piece.size()
    counts.blocked += first.blocked * piece.size()
    counts.conflict += first.conflict * piece.size()
    counts.unruled += first.unruled * piece.size()
    counts.alerts += first.alerts * piece.size()
  }

  counts
}

pub fn owner_of(all: [Range], address: Int) -> Text? {
  named = covering(all, address).filter(range => range.name is not none)
  named.sorted_by(range => range.span.end - range.span.start).first()?.name
}

// All the labels of a picture, from the real code.
pub fn placed(flattened: Layers, scale: Scale) -> List<Label> {
  labels.place_all(territories.gather(flattened), flattened, Obstacles(flattened), scale)
}

// A label with no letters, whose plate is the whole picture. It shows what would cut any other.
pub fn veil(scale: Scale) -> Label {
  Label { lettering: Frozen.of(Lettering { lines: [], size: 1 }), plate: scale.bounds() }
}

// The counts of each pixel of a picture.
pub fn counts_grid(all: [Range], policy: Policy, scale: Scale) -> Grid<Counts> {
  var counts = Grid(scale.bounds(), Counts {})
  side = 1 << scale.bits
  for i in 0..side * side {
    counts.values[i] = counts_by_piece(all, addresses_at(scale, i % side, i / side), policy)
  }

  counts
}

// Whether the plate lies over both a blocked address and one with no rule.
pub fn is_over_a_gap(plate: Rect, counts: Grid<Counts>) -> Bool {
  under = counts.cropped(plate).values
  under.any(pixel => pixel.blocked > 0) and under.any(pixel => pixel.unruled > 0)
}

// The top left pixel of each rectangle of this size that has nothing but a plate's colors, and
// isn't over a gap.
pub fn clear_places(
  veiled: Grid<u8>,
  counts: Grid<Counts>,
  width: Int,
  height: Int,
) -> Set<(Int, Int)> {
  var found = Set<(Int, Int)>()
  for left in 0..veiled.window.right - width + 1 {
    var whole_rows = 0
    for y in 0..veiled.window.bottom {
      is_whole =
        veiled.row(left, y, width).all(color => palette.plate_offset <= color < palette.ink)
      whole_rows = if is_whole { whole_rows + 1 } else { 0 }
      plate = Rect.at(left, y + 1 - height, width, height)
      if whole_rows >= height and not is_over_a_gap(plate, counts) { found.add((left, plate.top)) }
    }
  }

  found
}

// The contrast ratio of WCAG 2, from 1 to 21. It asks for 3 in a graphic that has to be seen.
pub fn contrast(a: Color, b: Color) -> F64 {
  (one, other) = (luminance(a) + 0.05, luminance(b) + 0.05)
  max(one, other) / min(one, other)
}

// The most that two colors differ by in any channel, from 0 to 255.
pub fn difference(a: Color, b: Color) -> Int {
  gaps = [Int(a.red) - b.red, Int(a.green) - b.green, Int(a.blue) - b.blue].map(gap => gap.abs())
  max(gaps[0], max(gaps[1], gaps[2]))
}

fn luminance(color: Color) -> F64 {
  0.2126 * light(color.red) + 0.7152 * light(color.green) + 0.0722 * light(color.blue)
}

fn light(channel: u8) -> F64 {
  part = F64(channel) / 255.0
  if part <= 0.04045 { part / 12.92 } else { ((part + 0.055) / 1.055).pow(2.4) }
}
