import system { FakeDisk }
import ./ranges { Range }

with Fs, Disk, FileInfo, FileControl = FakeDisk.new()

const view = Square { start: 0, level: 4 }

fn write_sample(folder: Path) {
  flattened = Layers([Range { kind: :allow, span: view.span(), name: "Lab" }], view.span())
  write_map(folder, flattened, view, tiles.plan(flattened, view, 0))
}

test "after a power cut, a folder with a page has the whole map" {
  write_sample("whole")
  Disk.power_loss_after = each(0..50)
  is_finished = {
    write_sample("map")
    true
  } catch _ {
    false
  }

  Disk.restart(each(0..2))

  has_page = io.exists("map/index.html")
  if is_finished { expect has_page }
  if has_page {
    for name in ["index.html", "overview.png", "legend.png", "tiles/0/0/0.png"] {
      expect Fs.files.get("map/{name}") == Fs.files["whole/{name}"]
    }
  }
}

test "a full disk is reported, and leaves no page" {
  Fs.free_bytes = 1000
  expect write_sample("map") fails io.Error { reason: :full, .. }
  expect not io.exists("map/index.html")
}
