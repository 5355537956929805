import ./model { Sample, view }

test "the columns add up to the model's totals" (samples: List<Sample>) {
  all = model.ranges_of(samples)
  text = csv(Layers(all, view.span()), Scale { view, bits: each(0, 2, 4, 10) })
  var sums = [0; 5]
  for row in text.lines()[1..] {
    for i, cell in row.split(',').list()[3..] {
      sums[i] += cell.to_int() else panic("not a number")
    }
  }

  totals = model.counts_in(all, view.span())
  expect sums == [totals.open, totals.blocked, totals.conflict, totals.unruled, totals.alerts]
}
