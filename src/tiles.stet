// The zoomable set of pictures. Zoom 0 is one tile for the whole view, and each zoom splits every
// tile into four. A tile with nothing on it is left out.
import parallel
import ./grid { Rect }
import ./labels { Label }
import ./layers { Layers }
import ./palette
import ./runs { value_at }
import ./scale { Scale, every_address_is_shown, zooming_out_halves_a_pixel }
import ./squares { Square }

const side_bits = 8

// Unless the user chooses a zoom, the set ends with the deepest that has at most this many tiles.
const default_tile_budget = 1024

pub data Tile { x: Int, y: Int }

pub data Zoom { scale: Scale, tiles: List<Tile> }

pub fn Tile.window(self) -> Rect {
  claim every x: Int {
    every y: Int { result.has(x, y) == has_pixel([self], x, y) }
  }

  Rect.at(@x << side_bits, @y << side_bits, 1 << side_bits, 1 << side_bits)
}

// The zoom at which an address is 16 pixels wide, or for a tiny view, the one that fills a screen.
pub fn deepest_zoom(view: Square) -> Int { max(view.level + 4 - side_bits, 2) }

// Lists the tiles of each zoom, from 0 onward.
pub fn plan(
  flattened: Layers,
  view: Square,
  chosen_zoom: Int?,
  budget: Int = default_tile_budget,
) -> List<Zoom> {
  // No zoom leaves out a tile that shows an alert, or an address that's in any other range.
  claim every number, zoom in result {
    zoom.scale.view == view
      and zoom.scale.bits == side_bits + number
      and are_enough(zoom.tiles, flattened, zoom.scale)
  }

  claim if chosen_zoom is some(last) { result.size > last } else { result.size > 0 }

  first = Zoom.first(view, flattened)
  deeper = match chosen_zoom {
    some(last) => first.next_zooms(last, flattened)
    none => first.next_zooms_within(budget, flattened)
  }

  [first] + deeper
}

// Keeps the candidates that have anything on them.
fn Zoom.new(scale: Scale, candidates: [Tile], flattened: Layers) -> Zoom {
  proved require are_enough(candidates, flattened, scale)
  claim result.scale == scale and are_enough(result.tiles, flattened, scale)

  Zoom { scale, tiles: parallel.filter(candidates, tile => not is_blank(tile, flattened, scale)) }
}

fn Zoom.first(view: Square, flattened: Layers) -> Zoom {
  claim result.scale == Scale { view, bits: side_bits }
  claim are_enough(result.tiles, flattened, result.scale)

  scale = Scale { view, bits: side_bits }
  prove every x: Int {
    every y: Int {
      every address: u32 {
        if scale.shows(x, y, address) { scale.bounds().has(x, y) }
      }
    }
  } by {
    every_address_is_shown(scale, address)
  }

  Zoom(scale, [Tile { x: 0, y: 0 }], flattened)
}

fn Zoom.next(self, flattened: Layers) -> Zoom {
  proved require are_enough(@tiles, flattened, @scale)
  claim result.is_below(self, 1, flattened)

  scale = Scale { ..@scale, bits: @scale.bits + 1 }
  candidates = @quarters()
  prove every x: Int {
    every y: Int {
      every address: u32 {
        if scale.shows(x, y, address) and is_used(flattened, address) {
          has_pixel(candidates, x, y)
        }
      }
    }
  } by {
    zooming_out_halves_a_pixel(scale, @scale, x, y, address)
  }

  Zoom(scale, candidates, flattened)
}

fn Zoom.next_zooms(self, count: Int, flattened: Layers) -> List<Zoom> {
  proved require are_enough(@tiles, flattened, @scale)
  claim result.size >= count and every i, zoom in result { zoom.is_below(self, i + 1, flattened) }

  if count <= 0 { return [] }
  next = @next(flattened)
  rest = next.next_zooms(count - 1, flattened)
  [next] + rest
}

// Chooses the default zoom, by returning the next ones down to the deepest that's within the
// budget. One that's over it is only listed on the way to a deeper one that isn't.
fn Zoom.next_zooms_within(self, budget: Int, flattened: Layers) -> List<Zoom> {
  proved require are_enough(@tiles, flattened, @scale)
  claim every i, zoom in result { zoom.is_below(self, i + 1, flattened) }

  if @scale.bits == side_bits + deepest_zoom(@scale.view) { return [] }
  next = @next(flattened)
  if next.outgrows(budget, flattened) { return [] }
  rest = next.next_zooms_within(budget, flattened)
  if rest.is_empty() and next.tiles.size > budget { [] } else { [next] + rest }
}

// Whether this zoom and all deeper ones are over the budget. A tile that a mark only spreads into
// may be gone at the next zoom, but one with an address of its own always leaves a quarter.
fn Zoom.outgrows(self, budget: Int, flattened: Layers) -> Bool {
  @tiles.size > budget
    and parallel.filter(@tiles, tile => not is_blank(tile, flattened, @scale, mark_reach: 0)).size
      > budget
}

// Whether this zoom is so many steps deeper than another, and leaves out no tile.
spec fn Zoom.is_below(self, above: Zoom, steps: Int, flattened: Layers) -> Bool {
  @scale.view == above.scale.view
    and @scale.bits == above.scale.bits + steps
    and are_enough(@tiles, flattened, @scale)
}

// Whether there's a tile for every pixel that shows an address of either layer.
spec fn are_enough(tiles: [Tile], flattened: Layers, scale: Scale) -> Bool {
  every x: Int {
    every y: Int {
      every address: u32 {
        if scale.shows(x, y, address) and is_used(flattened, address) { has_pixel(tiles, x, y) }
      }
    }
  }
}

spec fn is_used(flattened: Layers, address: u32) -> Bool {
  value_at(flattened.access, address) is not none or value_at(flattened.alerts, address) is not none
}

spec fn has_pixel(tiles: [Tile], x: Int, y: Int) -> Bool {
  any tile in tiles { tile.x == x >> side_bits and tile.y == y >> side_bits }
}

fn Zoom.quarters(self) -> List<Tile> {
  claim every x: Int {
    every y: Int {
      if has_pixel(@tiles, x >> 1, y >> 1) { has_pixel(result, x, y) }
    }
  }

  @tiles.flat_map(tile => tile.quarters())
}

fn Tile.quarters(self) -> List<Tile> {
  claim every x: Int {
    every y: Int {
      if x >> (side_bits + 1) == @x and y >> (side_bits + 1) == @y { has_pixel(result, x, y) }
    }
  }

  List.filled_by(4, i => Tile { x: 2 * @x + i % 2, y: 2 * @y + i / 2 })
}

// Borders and labels only lie on ground, but a mark can spread from the next tile.
fn is_blank(
  tile: Tile,
  flattened: Layers,
  scale: Scale,
  mark_reach: Size = palette.ring_reach,
) -> Bool {
  claim every x: Int {
    every y: Int {
      every address: u32 {
        if scale.shows(x, y, address)
            and is_used(flattened, address)
            and tile.x == x >> side_bits
            and tile.y == y >> side_bits {
          not result
        }
      }
    }
  }

  scale.visible(flattened.access, tile.window()).is_empty()
    and scale.visible(flattened.alerts, tile.window().grown(mark_reach)).is_empty()
}

// Lists each label under every tile that it touches.
pub fn sort_labels(placed: [Label]) -> Map<Tile, List<Label>> {
  var by_tile = Map<Tile, List<Label>>()
  for label in placed {
    plate = label.plate
    for y in (plate.top >> side_bits)..=((plate.bottom - 1) >> side_bits) {
      for x in (plate.left >> side_bits)..=((plate.right - 1) >> side_bits) {
        by_tile.get_or_insert(Tile { x, y }, []).push(label)
      }
    }
  }

  by_tile
}
