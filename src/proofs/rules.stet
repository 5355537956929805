// The lemmas behind rules.stet's claims.
part of rules

spec fn kept(all: [Range], is_kept: [Bool]) -> [Range] {
  last = all.last() else return []
  before = kept(all[..all.size - 1], is_kept)
  if is_kept.get(all.size - 1) == true { before + [last] } else { before }
}

proof fn keeping_the_first_rule(all: [Range], is_kept: [Bool], address: Int) {
  require if first_rule(all, address) is some(index) { is_kept.get(index) == true }
  claim decision(kept(all, is_kept), address) == decision(all, address)
  decreases all.size

  if all.size > 0 {
    keeping_the_first_rule(all[..all.size - 1], is_kept, address)
  }
}

spec fn is_decided_by(deciders: [Run<u32>], address: Int, index: Int) -> Bool {
  value_at(deciders, address) is some(decider) and decider == index
}

// How many addresses from `start` to `end` a line has in these runs.
spec fn addresses_of(deciders: [Run<u32>], index: Int, start: Int, end: Int) -> Int {
  range_list(start, end).sum(address => Int(is_decided_by(deciders, address, index)))
}

spec fn alerts_of(
  deciders: [Run<u32>],
  alerts: [Run<Counts>],
  index: Int,
  start: Int,
  end: Int,
) -> Int {
  range_list(start, end).sum(address => {
    if is_decided_by(deciders, address, index) { count_at(alerts, address, :alerts) } else { 0 }
  })
}

proof fn one_more_decider(
  deciders: [Run<u32>],
  alerts: [Run<Counts>],
  at: Int,
  start: Int,
  end: Int,
) {
  require is_layer(deciders) and 0 <= at < deciders.size and start <= end

  spec run = deciders[at]
  spec low = max(run.span.start, start)
  spec high = min(run.span.end, end)
  claim every index: Int {
    addresses_of(deciders[..at + 1], index, start, end)
      == addresses_of(deciders[..at], index, start, end)
        + if run.value == index { max(high - low, 0) } else { 0 }
  }

  claim every index: Int {
    alerts_of(deciders[..at + 1], alerts, index, start, end)
      == alerts_of(deciders[..at], alerts, index, start, end)
        + if run.value == index { count_in(alerts, low, high, :alerts) } else { 0 }
  }

  decreases end - start

  if start < end { one_more_decider(deciders, alerts, at, start, end - 1) }
}

proof fn shares_follow_the_input(all: [Range], flattened: Layers, index: Int, view: Span) {
  require are_deciders(flattened.deciders, all) and has_true_alerts(flattened, all, view)
  claim every share: Share {
    if share.addresses == addresses_of(flattened.deciders, index, view.start, view.end)
        and share.alerts
          == alerts_of(flattened.deciders, flattened.alerts, index, view.start, view.end) {
      is_true_share(share, all, index, view)
    }
  }
}

// How many addresses from `start` to `end` these rules decide, counting only those of one kind.
spec fn decided_by_kind(rules: [Rule], all: [Range], kind: Kind, start: Int, end: Int) -> Int {
  rules.sum(rule => {
    if rule.kind == kind {
      range_list(start, end).sum(address => Int(first_rule(all, address) == rule.index))
    } else {
      0
    }
  })
}

// An address has one first rule, so it adds to one share.
proof fn shares_add_up(rules: [Rule], all: [Range], kind: Kind, start: Int, end: Int) {
  require are_the_rules(rules, all) and start <= end
  claim decided_by_kind(rules, all, kind, start, end)
    == range_list(start, end).sum(address => Int(decision(all, address) == kind))
  decreases end - start

  if start < end {
    shares_add_up(rules, all, kind, start, end - 1)
    one_more_address(rules, all, kind, start, end - 1)
  }
}

proof fn one_more_address(rules: [Rule], all: [Range], kind: Kind, start: Int, address: Int) {
  require is_in_order(rules) and start <= address
  claim decided_by_kind(rules, all, kind, start, address + 1)
    == decided_by_kind(rules, all, kind, start, address)
      + Int(any rule in rules { rule.kind == kind and first_rule(all, address) == rule.index })
  decreases rules.size

  if rules.size > 0 {
    one_more_address(rules[..rules.size - 1], all, kind, start, address)
  }
}
