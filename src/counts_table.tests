import addr
import ./model { Sample, Scene, view }
import ./ranges { Range }

test "the columns add up to the model's totals" (samples: List<Sample>) {
  all = model.ranges_of(samples)
  text = csv(Layers(all, view.span()), Scale { view, bits: each(0, 2, 4, 10) })
  var sums = [0; 5]
  for row in text.lines()[1..] {
    for i, cell in row.split(',').list()[3..] {
      sums[i] += cell.to_int() else panic("not a number")
    }
  }

  totals = model.counts_in(all, view.span())
  expect sums == [totals.open, totals.blocked, totals.conflict, totals.unruled, totals.alerts]
}

// Visits the pixels in rows, and works out each one's line from the ranges.
fn plain_rows(all: [Range], scale: Scale) -> List<Text> {
  var rows = List<(Int, Text)>()
  step = 1 << max(scale.bits - scale.view.level, 0)
  for y in 0..1 << scale.bits by step {
    for x in 0..1 << scale.bits by step {
      shown = model.addresses_at(scale, x, y)
      counts = model.counts_by_piece(all, shown)
      if counts == Counts {} { continue }
      sums = [counts.open, counts.blocked, counts.conflict, counts.unruled, counts.alerts]
      network = "{addr.Addr.v4(u32(shown.start))}/{32 - u64(shown.size()).trailing_zeros()}"
      rows.push((shown.start, "{x},{y},{network},{sums.map(sum => "{sum}").join(",")}"))
    }
  }

  rows.sorted().map(row => row.1)
}

type SmallBits = Int where 0 <= it <= 5

test "every row has the model's place, addresses and counts" (scene: Scene, bits: SmallBits) {
  scale = Scale { view: scene.view(), bits }
  text = csv(Layers(scene.ranges(), scale.view.span()), scale)
  expect text.lines()[1..].map(row => "{row}") == plain_rows(scene.ranges(), scale)
}
