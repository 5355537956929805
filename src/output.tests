import system { FakeDisk }
import ./ranges { Input, Origin, Policy, Range }
import ./squares { Square }

with Fs, Disk, FileInfo, FileControl = FakeDisk.new()

const view = Square { start: 0, level: 4 }

fn write_sample(folder: Path, policy: Policy) {
  input = Input {
    files: ["rules.txt"],
    ranges: [Range { kind: :allow, span: view.span(), name: "Lab" }],
    origins: [Origin { file: 0, line_number: 1 }],
  }

  write_map(folder, NetworkMap(input, view, policy, 0))
}

test "after a power cut, a folder with a page has the whole map" {
  set_time_limit(120s)
  policy = each(Policy.all)
  write_sample("whole", policy)
  Disk.power_loss_after = each(0..60)
  is_finished = {
    write_sample("map", policy)
    true
  } catch _ {
    false
  }

  Disk.restart(each(0..2))

  has_page = io.exists("map/index.html")
  if is_finished { expect has_page }
  if has_page {
    for name in ["index.html", "overview.png", "legend.png", "tiles/0/0/0.png"] {
      expect Fs.files.get("map/{name}") == Fs.files["whole/{name}"]
    }

    expect Fs.files.has("whole/rules.csv") == (policy is :first_match)
    expect Fs.files.get("map/rules.csv") == Fs.files.get("whole/rules.csv")
  }
}

test "a full disk is reported, and leaves no page" {
  Fs.free_bytes = 1000
  expect write_sample("map", each(Policy.all)) fails io.Error { reason: :full, .. }
  expect not io.exists("map/index.html")
}

test "a disk that fills up at rules.csv is reported too" {
  write_sample("whole", :first_match)
  Fs.free_bytes = Fs.files["whole/legend.png"].size + Fs.files["whole/overview.png"].size + 10
  write_sample("map", :first_match) catch e {
    expect "{e}".contains("rules.csv") and not io.exists("map/index.html")
    return
  }

  panic("the map was reported as written")
}
