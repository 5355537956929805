// Writes a map's folder.
import io
import ./labels
import ./layers { Layers }
import ./legend
import ./palette
import ./picture
import ./png
import ./scale { Scale }
import ./squares { Square }

const overview_bits = 10

pub data NotEmpty {}

// Only writes to a folder that's new or empty, so nothing is overwritten, and no picture from
// another run can pass for part of this map.
pub fn write_map(folder: Path, flattened: Layers, view: Square) {
  io.make_folders(folder)
  _lock = io.lock("{folder}/")
  if not io.list_names(folder).is_empty() { fail NotEmpty {} }

  scale = Scale { view, bits: overview_bits }
  placed = labels.place_all(labels.territories(flattened), flattened, scale)
  canvas = picture.draw(flattened, placed, scale, scale.bounds())
  width = canvas.window.width()
  key = legend.draw(view, width)
  io.save("{folder}/overview.png", png.encode(canvas.values + key.values, width, palette.colors))
}
