// Writes a map's folder.
import cores
import io
import ./counts_table
import ./labels { Label }
import ./legend
import ./network_map { NetworkMap }
import ./obstacles { Obstacles }
import ./palette
import ./picture
import ./png
import ./scale { Scale }
import ./territories { Territory, are_territories }
import ./tiles
import ./viewer

pub data NotEmpty {}

// Only writes to a folder that's new or empty, so nothing is overwritten, and no picture from
// another run can pass for part of this map.
pub fn write_map(folder: Path, map: NetworkMap, with_counts: Bool = false) {
  // Nothing is saved until the folder has been locked, and then found empty.
  claim before io.list_names(_) { io.lock returned _ }
  claim before io.save(_, _, _) {
    last io.list_names(folder) returned names and names.is_empty()
  }

  claim before io.save_with(_, _, _) {
    last io.list_names(folder) returned names and names.is_empty()
  }

  claim never uses files except [
    io.make_folders,
    io.lock,
    io.list_names,
    io.save,
    io.save_with,
    io.sync_tree,
  ]

  // A map that lacks a file is never reported as written.
  claim if succeeds { io.save never failed and io.save_with never failed }
  claim if succeeds and map.first_match is not none { io.save_with returned _ }

  io.make_folders(folder)
  _lock = io.lock("{folder}/")
  if not io.list_names(folder).is_empty() { fail NotEmpty {} }

  painter = Painter(folder, map)
  painter.write_overview()
  if with_counts {
    io.save("{folder}/counts.csv", counts_table.csv(map.flattened, map.overview()))
  }

  if map.first_match is some(report) {
    io.save_with("{folder}/rules.csv", add => report.write_csv(add))
  }

  for number in 0..map.zooms.size { painter.write_zoom(number) }

  // The page comes last, so a folder that has one has the whole map, even after a power cut.
  io.sync_tree(folder)
  io.save("{folder}/index.html", viewer.page(map).text())
}

// Saves a map's pictures. It holds what their labels need, which is the same at every zoom.
type Painter {
  folder: Path,
  map: read NetworkMap,
  territories: List<Territory>,
  obstacles: Obstacles,
}
  claim are_territories(@territories, @map.flattened) and @obstacles.are_of(@map.flattened)

fn Painter.new(folder: Path, map: NetworkMap) -> Painter {
  Painter {
    folder,
    map,
    territories: territories.gather(map.flattened),
    obstacles: Obstacles(map.flattened),
  }
}

fn Painter.labels_at(self, scale: Scale) -> List<Label> {
  proved require scale.view == @map.view

  labels.place_all(@territories, @map.flattened, @obstacles, scale)
}

fn Painter.write_overview(self) {
  scale = @map.overview()
  canvas = picture.draw(@map.flattened, @labels_at(scale), scale, scale.bounds())
  width = canvas.window.width()
  key = legend.draw(scale.view, width, @map.policy())
  io.save("{@folder}/legend.png", picture.encode(key))
  io.save("{@folder}/overview.png", png.encode(canvas.values + key.values, width, palette.colors))
}

fn Painter.write_zoom(self, number: Int) {
  zoom = @map.zooms[number]
  folder: Path = "{@folder}/tiles/{number}"
  by_tile = tiles.sort_labels(@labels_at(zoom.scale))
  for x in Set.of(zoom.tiles.map(tile => tile.x)) {
    io.make_folders("{folder}/{x}", durable: false)
  }

  _ = cores.map(zoom.tiles, tile => {
    canvas = picture.draw(@map.flattened, by_tile.get(tile) else [], zoom.scale, tile.window())
    io.save("{folder}/{tile.x}/{tile.y}.png", picture.encode(canvas), durable: false)
  })
}
