// The page that pans and zooms over the tiles. It needs no server and no network.
import json { Json }
import markup
import ./layers { Layers }
import ./squares { Square }
import ./tiles { Zoom }

const body: Html = embed "viewer.html"

// What the page's script reads.
data Manifest {
  left: Int,  // the view's first cell
  top: Int,
  level: Int,
  tiles: List<List<(Int, Int)>>,  // the x and y of each tile, by zoom
  owners: List<(Int, Int, u32)>,  // each run's start, its end and its position in `names`
  names: List<Text>,
}

Manifest is Json

pub fn page(flattened: Layers, view: Square, zooms: [Zoom]) -> Html {
  manifest = Manifest {
    left: view.cells().left,
    top: view.cells().top,
    level: view.level,
    tiles: zooms.map(zoom => zoom.tiles.map(tile => (tile.x, tile.y))),
    owners: flattened.owners.map(run => (run.span.start, run.span.end, run.value)),
    names: flattened.names,
  }

  """
    <!doctype html>
    <meta charset="utf-8">
    <meta name="viewport" content="width=device-width">
    <title>{view.text()}</title>
    <div id="map" hidden data-json="{markup.attribute_text(json.encode(manifest))}"></div>
    {body}
    """
}
