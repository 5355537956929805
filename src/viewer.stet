// The page that pans and zooms over the tiles. It needs no server and no network.
import json { Json }
import markup
import ./counts { Counts }
import ./layers { Layers }
import ./network_map { NetworkMap }
import ./ranges { Input, Origin }
import ./report
import ./runs { Run, touching }

const body: Html = embed "viewer.html"

// What the page's script reads.
data Manifest {
  left: Int,  // the view's first cell
  top: Int,
  level: Int,
  tiles: List<List<(Int, Int)>>,  // the x and y of each tile, by zoom
  owners: List<(Int, Int, u32)>,  // each run's start, its end and its position in `names`
  names: List<Text>,
  tallies: List<Tally>,
  deciders: List<Source>,  // every file of a first match, in input order
}

// The runs that add to one of the totals, in order. There may be millions, so each is just three
// short numbers: its distance from the run before, its size, and what each address counts for.
data Tally { title: Text, runs: List<Int> }

// The runs that a file's lines decide. They're written like a tally's, but end with a line number.
data Source { name: Text, runs: List<Int> }

Manifest is Json

fn tallies(flattened: Layers) -> List<Tally> {
  var found = Counts {}.titled().map(((title, _)) => Tally { title, runs: [] })
  add_runs(edit found, flattened.access)
  add_runs(edit found, flattened.alerts)
  found
}

// Only one layer may add to each tally.
fn add_runs(edit found: [Tally], layer: [Run<Counts>]) {
  var ends = List.filled(found.size, 0)
  for run in layer {
    for column, (_, each) in run.value.titled() {
      if each == 0 { continue }
      found[column].runs.extend([run.span.start - ends[column], run.span.size(), each])
      ends[column] = run.span.end
    }
  }
}

fn sources(deciders: [Run<u32>], input: Input) -> List<Source> {
  var found = input.files.map(file => Source { name: report.shown(file), runs: [] })
  var ends = List.filled(found.size, 0)
  for run in deciders {
    Origin { file, line_number } = input.origins[run.value]
    found[file].runs.extend([run.span.start - ends[file], run.span.size(), line_number])
    ends[file] = run.span.end
  }

  found
}

pub fn page(map: NetworkMap) -> Html {
  deciders = touching(map.flattened.deciders, map.view.span())
  manifest = Manifest {
    left: map.view.cells().left,
    top: map.view.cells().top,
    level: map.view.level,
    tiles: map.zooms.map(zoom => zoom.tiles.map(tile => (tile.x, tile.y))),
    owners: map.flattened.owners.map(run => (run.span.start, run.span.end, run.value)),
    names: map.flattened.names,
    tallies: tallies(map.flattened),
    deciders: if map.first_match is none { [] } else { sources(deciders, map.input) },
  }

  """
    <!doctype html>
    <meta charset="utf-8">
    <meta name="viewport" content="width=device-width">
    <title>{map.view.text()}</title>
    <div id="map" hidden data-json="{markup.attribute_text(json.encode(manifest))}"></div>
    {body}
    """
}
