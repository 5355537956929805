import ./model { Sample, view }
import ./runs { touching }

fn is_tidy<T: Equal>(runs: [Run<T>]) -> Bool {
  for i in 1..runs.size {
    (before, after) = (runs[i - 1], runs[i])
    if before.span.end > after.span.start { return false }
    if before.span.end == after.span.start and before.value == after.value { return false }
  }

  true
}

test "each address has the model's counts and owner" (samples: List<Sample>) {
  all = model.ranges_of(samples)
  policy = each(Policy.all)
  layers = Layers(all, view.span(), policy)
  expect is_tidy(layers.access) and is_tidy(layers.alerts) and is_tidy(layers.owners)
  expect layers.totals() == model.counts_in(all, view.span(), policy)

  for address in view.start..view.end() {
    span = Span { start: address, end: address + 1 }
    var counts = Counts {}
    for run in touching(layers.access, span) { counts = counts.plus(run.value, 1) }
    for run in touching(layers.alerts, span) { counts = counts.plus(run.value, 1) }
    expect counts == model.counts_in(all, span, policy)

    owner: Text? = touching(layers.owners, span).first().map(run => layers.names[run.value])
    expect owner == model.owner_of(all, address)
  }
}

test "each address has the model's decider, in the view or not" (samples: List<Sample>) {
  all = model.ranges_of(samples)
  deciders = Layers(all, view.span(), :first_match).deciders
  expect is_tidy(deciders)
  for address in view.start - 30..view.end() + 30 {
    found = touching(deciders, Span { start: address, end: address + 1 })
    expect found.first().map(run => Int(run.value)) == model.decider_of(all, address)
  }
}

test "ranges may reach the last address" {
  span = Span { start: 0, end: 1 << 32 }
  alert = Range { kind: :alert, span }
  layers = Layers([Range { kind: :allow, span, name: "All" }, alert, alert], span)
  expect layers.totals() == Counts { open: 1 << 32, alerts: 1 << 33 }
  expect layers.owners == [Run { span, value: u32(0) }]
}
