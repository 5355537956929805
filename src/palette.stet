// The map's colors. A pixel holds a position in `colors`.
import ./counts { Counts }
import ./png { Color }

// The ground comes first. It has a shade for each share of a pixel that's open, for each share
// that's blocked, and for whether zones have none, some or all of the rest.
const shares = 5
const strengths = [0, 45, 62, 80, 100]  // in percent, so that even one address shows
const zone_strengths = [0, 62, 100]     // A palette has no room for five.

pub const nothing: u8 = 0

// The shades are in order of their open share, so all from here to `stripe` have an open address.
pub const first_open: u8 = zone_strengths.size * shares

pub const stripe: u8 = first_open * shares
pub const stripe_gap: u8 = stripe + 1

const ground_count: u8 = stripe_gap + 1

// A border is a lighter copy of the ground, and the plate behind a label is a darker one, so
// neither hides what's under it.
pub const border_offset: u8 = ground_count
pub const plate_offset: u8 = 2 * ground_count

pub const ink: u8 = 3 * ground_count

// The outline of an open area has a shade for each open share, from the least to the whole pixel.
// Even the weakest is orange enough, and bright enough, to show one address on any other ground.
pub const opening_outline: u8 = ink + 1
const outline_strengths = [0, 20, 40, 100]

// The outline of a conflict. It's far brighter than any ground, since it's all that a conflict of
// one pixel has.
pub const conflict_outline: u8 = opening_outline + outline_strengths.size

// The marks come last, from the weakest to the strongest. So where several meet, or one meets
// anything else, the highest number wins.
pub const mark_ring: u8 = conflict_outline + 1

// How far a mark's dot, and the dark ring around that, spread beyond the flagged pixels.
pub const dot_reach = 1
pub const ring_reach = 2

pub table Heat | least: Int | hex: u32 | title: Str {
  single       | 1          | 0xff2d6f | "1"
  few          | 2          | 0xff7ab8 | "2-9"
  many         | 10         | 0xffc9f0 | "10-99"
  swarm        | 100        | 0xffffff | "100+"
}

pub const colors = all_colors()

// Returns the color of the pixels that have these counts, out of `capacity` addresses each. Pixels
// with a conflict get `stripe`, and have to be hatched.
pub fn ground(counts: Counts, capacity: Int) -> u8 {
  // One address in conflict is enough, and nothing else is hatched.
  claim (result == stripe) == (counts.conflict > 0)

  // Otherwise one open address is enough for an open shade, and nothing else gets one.
  claim (first_open <= result < stripe) == (counts.open > 0 and counts.conflict <= 0)

  claim result <= stripe

  // No range is too small to show.
  claim (result == nothing)
    == (counts.open <= 0 and counts.blocked <= 0 and counts.conflict <= 0 and counts.unruled <= 0)

  if counts.conflict > 0 { return stripe }
  rest = capacity - counts.open - counts.blocked
  in_zone = if counts.unruled <= 0 { 0 } else if counts.unruled < rest { 1 } else { 2 }
  u8(share(counts.open, capacity) * first_open + in_zone * shares + share(counts.blocked, capacity))
}

// The color that open ground has in its area's outline.
pub fn outline_of(open: u8) -> u8 { opening_outline - 1 + open / first_open }

pub fn is_opening_outline(color: u8) -> Bool {
  (opening_outline <= color) & (color < conflict_outline)
}

// Whether it's a border's color, on ground that has nothing open and no conflict.
pub fn is_shut_border(color: u8) -> Bool {
  (border_offset <= color) & (color < border_offset + first_open)
}

// The first share is for none of a pixel, the last is for all of it, and the others are thirds.
fn share(count: Int, capacity: Int) -> Int {
  require 0 <= count <= capacity

  if count == 0 { 0 } else { 1 + (shares - 2) * count / capacity }
}

pub fn hatch(x: Int, y: Int) -> u8 {
  if ((x + y) & 7) < 3 { stripe } else { stripe_gap }
}

// Returns the color of the mark for a pixel with this many alerts.
pub fn mark(alerts: Int) -> u8 {
  require alerts > 0
  claim mark_ring < result < colors.size

  mark_ring + 1 + u8(Heat.all[1..].count(heat => heat.least <= alerts))
}

fn all_colors() -> List<Color> {
  grounds = ground_colors()
  borders = grounds.map(color => mix(color, rgb(0xffffff), 55))
  plates = grounds.map(color => mix(color, rgb(0x000000), 45))
  outlines = outline_strengths.map(strength => mix(rgb(0xe6842c), rgb(0xff9c14), strength))

  // These are ink, the openings' outlines, conflict_outline and mark_ring.
  lines = [rgb(0xe8ecf2)] + outlines + [rgb(0xfffb66), rgb(0x000000)]
  grounds + borders + plates + lines + Heat.all.map(heat => rgb(heat.hex))
}

fn ground_colors() -> List<Color> {
  var found = List<Color>()
  for open in strengths {
    for in_zone in zone_strengths {
      backdrop = mix(rgb(0x0e1117), rgb(0x2e3440), in_zone)
      for blocked in strengths {
        found.push(mix(mix(backdrop, rgb(0x1f4e8c), blocked), rgb(0xc77c1e), open))
      }
    }
  }

  found + [rgb(0xf2c14e), rgb(0x4a2d73)]
}

fn rgb(hex: u32) -> Color {
  Color { red: u8.wrap(hex >> 16), green: u8.wrap(hex >> 8), blue: u8.wrap(hex) }
}

fn mix(base: Color, added: Color, percent: Int) -> Color {
  Color {
    red: mix_channel(base.red, added.red, percent),
    green: mix_channel(base.green, added.green, percent),
    blue: mix_channel(base.blue, added.blue, percent),
  }
}

fn mix_channel(base: u8, added: u8, percent: Int) -> u8 {
  u8((Int(base) * (100 - percent) + Int(added) * percent) / 100)
}
