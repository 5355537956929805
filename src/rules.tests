import ./model { Sample, Scene, view }
import ./squares { everything }

fn judged(all: [Range], shown: Span) -> List<Rule> {
  judge(all, Layers(all, shown, :first_match), shown)
}

// Works out one line from the input alone. The addresses of a piece are all alike.
fn plain_rule(all: [Range], index: Int, shown: Span) -> Rule {
  range = all[index]
  earlier = model.pieces(all, range.span).map(piece => model.decider_of(all[..index], piece.start))
  opposed = earlier.filter_map(other => other).filter(other => all[other].kind != range.kind)
  status: Status = if earlier.any(other => other is none) {
    :live
  } else if opposed.first() is some(other) {
    :overruled(u32(other))
  } else {
    :redundant
  }

  decided = model.pieces(all, shown).filter(piece => model.decider_of(all, piece.start) == index)
  share = Share {
    addresses: decided.sum(piece => piece.size()),
    alerts: decided.sum(piece => model.counts_by_piece(all, piece).alerts),
  }

  Rule { index, kind: range.kind, status, share }
}

fn plain_rules(all: [Range], shown: Span) -> List<Rule> {
  indexes =
    List.filled_by(all.size, index => index).filter(index => all[index].kind is :allow | :deny)
  indexes.map(index => plain_rule(all, index, shown))
}

test "each line has the model's status and share" (samples: List<Sample>) {
  all = model.ranges_of(samples)
  shown = each(view.span(), Span { start: view.start + 64, end: view.start + 80 })
  expect judged(all, shown) == plain_rules(all, shown)
}

test "so it does on a view of any size, with a catch-all" (scene: Scene, at: u8, kind: Kind) {
  var all = scene.ranges()
  all.insert(Int(at) % (all.size + 1), Range { kind, span: everything.span() })
  expect judged(all, scene.view().span()) == plain_rules(all, scene.view().span())
}

test "the allow lines add up to open, and the deny lines to blocked" (scene: Scene) {
  (all, shown) = (scene.ranges(), scene.view().span())
  rules = judged(all, shown)
  totals = Layers(all, shown, :first_match).totals()
  expect rules.filter(rule => rule.kind is :allow).sum(rule => rule.share.addresses) == totals.open
  expect rules.filter(rule => rule.kind is :deny).sum(rule => rule.share.addresses)
    == totals.blocked
}

test "deleting every dead line changes no address, in the view or not" (scene: Scene) {
  all = scene.ranges()
  live = judged(all, scene.view().span()).filter(rule => rule.status is :live)
  kept = live.map(rule => all[rule.index]) + all.filter(range => range.kind is :zone)
  expect Layers(kept, everything.span(), :first_match).access
    == Layers(all, everything.span(), :first_match).access
}
