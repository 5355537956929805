// The zoomable set of pictures. Zoom 0 is one tile for the whole view, and each zoom splits every
// tile into four. A tile with nothing on it is left out.
import parallel
import ./grid { Rect }
import ./labels { Label }
import ./layers { Layers }
import ./palette
import ./scale { Scale }
import ./squares { Square }

const side_bits = 8

// Unless the user chooses a zoom, the set ends before the first that has more tiles than this.
const default_tile_budget = 1024

pub data Tile { x: Int, y: Int }

pub data Zoom { scale: Scale, tiles: List<Tile> }

pub fn Tile.window(self) -> Rect {
  Rect.at(@x << side_bits, @y << side_bits, 1 << side_bits, 1 << side_bits)
}

// The zoom at which an address is 16 pixels wide, or for a tiny view, the one that fills a screen.
pub fn deepest_zoom(view: Square) -> Int { max(view.level + 4 - side_bits, 2) }

// Lists the tiles of each zoom, from 0 onward.
pub fn plan(flattened: Layers, view: Square, chosen_zoom: Int?) -> List<Zoom> {
  var zooms = List<Zoom>(), candidates: List<Tile> = [Tile { x: 0, y: 0 }]
  for zoom in 0..=(chosen_zoom else deepest_zoom(view)) {
    if zooms.last() is some(above) { candidates = above.tiles.flat_map(tile => tile.quarters()) }
    scale = Scale { view, bits: side_bits + zoom }
    tiles = parallel.filter(candidates, tile => not is_blank(tile, flattened, scale))
    if chosen_zoom is none and tiles.size > default_tile_budget { break }
    zooms.push(Zoom { scale, tiles })
  }

  zooms
}

fn Tile.quarters(self) -> List<Tile> {
  List.filled_by(4, i => Tile { x: 2 * @x + i % 2, y: 2 * @y + i / 2 })
}

// Borders and labels only lie on ground, but a mark can spread from the next tile.
fn is_blank(tile: Tile, flattened: Layers, scale: Scale) -> Bool {
  scale.visible(flattened.access, tile.window()).is_empty()
    and scale.visible(flattened.alerts, tile.window().grown(palette.ring_reach)).is_empty()
}

// Lists each label under every tile that it touches.
pub fn sort_labels(placed: [Label]) -> Map<Tile, List<Label>> {
  var by_tile = Map<Tile, List<Label>>()
  for label in placed {
    plate = label.plate
    for y in (plate.top >> side_bits)..=((plate.bottom - 1) >> side_bits) {
      for x in (plate.left >> side_bits)..=((plate.right - 1) >> side_bits) {
        by_tile.get_or_insert(Tile { x, y }, []).push(label)
      }
    }
  }

  by_tile
}
