import ./curve { Cell }
import ./grid { Grid }
import ./model { Sample, view }
import ./picture
import ./ranges { Kind, Range }
import ./squares { everything }

fn tile_counts(range: Range, chosen_zoom: Int?) -> List<Int> {
  plan(Layers([range], everything.span()), everything, chosen_zoom).map(zoom => zoom.tiles.size)
}

test "a full map stops at the budget, unless a zoom is chosen" {
  range = Range { kind: :deny, span: everything.span() }
  expect tile_counts(range, none) == [1, 4, 16, 64, 256, 1024]
  expect tile_counts(range, 6) == [1, 4, 16, 64, 256, 1024, 4096]
  expect tile_counts(range, 0) == [1]
}

test "a mark at a tile's corner is in all four tiles, down to the deepest zoom" {
  middle = Square.around(curve.address_at(Cell { x: 32_768, y: 32_768 }), 0).span()
  expect tile_counts(Range { kind: :alert, span: middle }, none) == [1] + List.filled(12, 4)
  expect tile_counts(Range { kind: :allow, span: middle }, none) == List.filled(13, 1)
}

type Budget = Int where 1 <= it <= 12
type Nudge = Int where -9 <= it <= 9
type HostLevel = Int where 0 <= it <= 4

// A few addresses near a corner that tiles share, so that a mark spreads across it at some zooms.
data Speck { kind: Kind, corner: (u8, u8), nudges: (Nudge, Nudge), level: HostLevel }

fn Speck.range(self) -> Range {
  cell = Cell {
    x: u16((Int(@corner.0) % 15 + 1) * 4096 + @nudges.0),
    y: u16((Int(@corner.1) % 15 + 1) * 4096 + @nudges.1),
  }

  Range { kind: @kind, span: Square.around(curve.address_at(cell), @level).span() }
}

test "the default zoom is the deepest that's within the budget" (
  specks: List<Speck>,
  budget: Budget,
) {
  flattened = Layers(specks.map(speck => speck.range()), everything.span())
  all = plan(flattened, everything, deepest_zoom(everything))
  last = all.find_last_where(zoom => zoom.tiles.size <= budget) else panic("zoom 0 has one tile")
  planned = plan(flattened, everything, none, budget)
  expect planned.size == last + 1
  expect planned == all[..planned.size]
}

test "the tiles join up to make the whole picture" (samples: List<Sample>) {
  flattened = Layers(model.ranges_of(samples), view.span())
  zoom = plan(flattened, view, 1)[1]
  placed = model.placed(flattened, zoom.scale)
  by_tile = sort_labels(placed)

  var joined = Grid(zoom.scale.bounds(), palette.nothing)
  for tile in zoom.tiles {
    part = picture.draw(flattened, by_tile.get(tile) else [], zoom.scale, tile.window())
    joined.edit_rows(
      tile.window(),
      (left, y, edit row) => row.copy_from(part.row(left, y, row.size)),
    )
  }

  is_same = joined.values == picture.draw(flattened, placed, zoom.scale, zoom.scale.bounds()).values
  expect is_same
}
