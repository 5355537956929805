// Writes a map's folder.
import cores
import io
import ./counts_table
import ./labels { Territory, are_territories, is_of_view }
import ./layers { Layers }
import ./legend
import ./obstacles { Obstacles }
import ./palette
import ./picture
import ./png
import ./report { Report }
import ./scale { Scale }
import ./squares { Square }
import ./tiles { Zoom }
import ./viewer

const overview_bits = 10

pub data NotEmpty {}

// Only writes to a folder that's new or empty, so nothing is overwritten, and no picture from
// another run can pass for part of this map.
pub fn write_map(
  folder: Path,
  flattened: Layers,
  view: Square,
  zooms: [Zoom],
  with_counts: Bool = false,
  judged: Report? = none,
) {
  proved require is_of_view(flattened, view) and every zoom in zooms { zoom.scale.view == view }

  // Nothing is saved until the folder has been locked, and then found empty.
  claim before io.list_names(_) { io.lock returned _ }
  claim before io.save(_, _, _) {
    last io.list_names(folder) returned names and names.is_empty()
  }

  claim before io.save_with(_, _, _) {
    last io.list_names(folder) returned names and names.is_empty()
  }

  claim never uses files except [
    io.make_folders,
    io.lock,
    io.list_names,
    io.save,
    io.save_with,
    io.sync_tree,
  ]

  // A map that lacks a file is never reported as written.
  claim if succeeds { io.save never failed and io.save_with never failed }
  claim if succeeds and judged is not none { io.save_with returned _ }

  io.make_folders(folder)
  _lock = io.lock("{folder}/")
  if not io.list_names(folder).is_empty() { fail NotEmpty {} }

  territories = labels.territories(flattened)
  obstacles = Obstacles(flattened)
  overview = Scale { view, bits: overview_bits }
  write_overview(folder, flattened, territories, obstacles, overview)
  if with_counts {
    io.save("{folder}/counts.csv", counts_table.csv(flattened, overview))
  }

  if judged is some(known) {
    io.save_with("{folder}/rules.csv", add => known.write_csv(add))
  }

  for number, zoom in zooms {
    write_zoom("{folder}/tiles/{number}", flattened, territories, obstacles, zoom)
  }

  // The page comes last, so a folder that has one has the whole map, even after a power cut.
  io.sync_tree(folder)
  io.save("{folder}/index.html", viewer.page(flattened, view, zooms, judged).text())
}

fn write_overview(
  folder: Path,
  flattened: Layers,
  territories: [Territory],
  obstacles: Obstacles,
  scale: Scale,
) {
  proved require are_territories(territories, flattened) and is_of_view(flattened, scale.view)
  proved require obstacles.are_of(flattened)

  placed = labels.place_all(territories, flattened, obstacles, scale)
  canvas = picture.draw(flattened, placed, scale, scale.bounds())
  width = canvas.window.width()
  key = legend.draw(scale.view, width, flattened.policy)
  io.save("{folder}/legend.png", picture.encode(key))
  io.save("{folder}/overview.png", png.encode(canvas.values + key.values, width, palette.colors))
}

fn write_zoom(
  folder: Path,
  flattened: Layers,
  territories: [Territory],
  obstacles: Obstacles,
  zoom: Zoom,
) {
  proved require are_territories(territories, flattened) and is_of_view(flattened, zoom.scale.view)
  proved require obstacles.are_of(flattened)

  by_tile = tiles.sort_labels(labels.place_all(territories, flattened, obstacles, zoom.scale))
  for x in Set.of(zoom.tiles.map(tile => tile.x)) {
    io.make_folders("{folder}/{x}", durable: false)
  }

  _ = cores.map(zoom.tiles, tile => {
    canvas = picture.draw(flattened, by_tile.get(tile) else [], zoom.scale, tile.window())
    io.save("{folder}/{tile.x}/{tile.y}.png", picture.encode(canvas), durable: false)
  })
}
