import ./layers { Layers }
import ./model { Sample, view }
import ./ranges { Range }
import ./squares { everything }

test "each pixel has the model's counts" (samples: List<Sample>) {
  all = model.ranges_of(samples)
  flattened = Layers(all, view.span())
  level: Level = each(0..=4)
  found = patches(flattened.access, level) + patches(flattened.alerts, level)

  for start in view.start..view.end() by area(level) {
    pixel = Span { start, end: start + area(level) }
    var counts = Counts {}
    for patch in found {
      if patch.span.overlap(pixel) is not none { counts = counts.plus(patch.counts, 1) }
    }

    expect counts == model.counts_in(all, pixel)
  }
}

test "a range of any size adds up exactly, at any zoom" (a: u32, b: u32, level: Level) {
  span = Span { start: min(a, b), end: Int(max(a, b)) + 1 }
  flattened = Layers([Range { kind: :allow, span }], everything.span())
  var total = 0
  for patch in patches(flattened.access, level) {
    for square in patch.span.squares() { total += patch.counts.open * area(square.level - level) }
  }

  expect total == span.size()
}
