// What each allow and deny line does in a first match. A line is known by its index among
// the input's ranges. Only the report turns that into a file and a line number.
part proofs/rules

import ./counts { Counts, count_at }
import ./coverage { count_in }
import ./layers { Layers }
import ./meaning { are_deciders, decision, first_rule, true_count }
import ./ranges { Kind, Range }
import ./runs { Run, is_layer, touching, value_at }
import ./squares { Span }

// A line that isn't live is dead. One that's overruled holds the index of its overruler.
pub type Status = live | redundant | overruled(u32)

// The addresses in the view that a line decides, and the alerts on them.
pub data Share { addresses: Int = 0, alerts: Int = 0 }

pub data Rule { index: Int, kind: Kind, status: Status, share: Share }

// Lists every allow and deny line, in input order.
pub fn judge(all: [Range], flattened: Layers, view: Span) -> List<Rule> {
  proved require are_deciders(flattened.deciders, all) and has_true_alerts(flattened, all, view)
  claim are_the_rules(result, all)
  claim every rule in result {
    has_true_status(rule, all) and is_true_share(rule.share, all, rule.index, view)
  }

  // The allow lines add up to the view's open addresses, and the deny lines to its blocked ones.
  claim every kind: Kind {
    result.sum(rule => if rule.kind == kind { rule.share.addresses } else { 0 })
      == range_list(view.start, view.end).sum(address => Int(decision(all, address) == kind))
  } by {
    shares_add_up(result, all, kind, view.start, view.end)
  }

  is_live = find_live(flattened.deciders, all)
  shares = find_shares(all, flattened, view)
  opened = decided_as(:allow, flattened.deciders, all)
  blocked = decided_as(:deny, flattened.deciders, all)

  var rules = List<Rule>()
  for index, range in all {
    invariant every rule in rules { rule.index < index and has_true_status(rule, all) }
    invariant every rule in rules { is_true_share(rule.share, all, rule.index, view) }
    invariant is_in_order(rules)
    invariant every earlier in 0..index {
      if all[earlier].kind is :allow | :deny {
        any rule in rules { rule.index == earlier }
      }
    }

    if not range.is_rule() { continue }
    status: Status = if is_live[index] {
      :live
    } else {
      dead_status(range.span, if range.kind is :allow { blocked } else { opened })
    }

    rules.push(Rule { index, kind: range.kind, status, share: shares[index] })
  }

  rules
}

// Whether these are just the input's allow and deny lines, once each and in order.
spec fn are_the_rules(rules: [Rule], all: [Range]) -> Bool {
  is_in_order(rules)
    and (every rule in rules {
      (rule.kind is :allow | :deny) and all.get(rule.index)?.kind == rule.kind
    })
    and every index, range in all {
      if range.kind is :allow | :deny {
        any rule in rules { rule.index == index }
      }
    }
}

spec fn is_in_order(rules: [Rule]) -> Bool {
  every j in 0..rules.size {
    every i in 0..j { rules[i].index < rules[j].index }
  }
}

// Whether a line decides any address, in the view or not.
spec fn decides_any(all: [Range], index: Int) -> Bool {
  any address: Int { first_rule(all, address) == index }
}

// Whether the rule is an allow or deny line, and is dead exactly if it decides no address anywhere.
// A dead one is overruled by the line that decides the lowest of its addresses to go the other way.
spec fn has_true_status(rule: Rule, all: [Range]) -> Bool {
  range = all.get(rule.index) else return false
  (rule.kind is :allow | :deny)
    and rule.kind == range.kind
    and (rule.status is :live) == decides_any(all, rule.index)
    and match rule.status {
      :live => true
      :redundant => every address in range.span.start..range.span.end {
        decision(all, address) == rule.kind
      }
      :overruled(other) => any lowest in range.span.start..range.span.end {
        first_rule(all, lowest) == Int(other)
          and decision(all, lowest) != rule.kind
          and every address in range.span.start..lowest { decision(all, address) == rule.kind }
      }
    }
}

fn find_live(deciders: [Run<u32>], all: [Range]) -> List<Bool> {
  proved require are_deciders(deciders, all)
  claim result.size == all.size
  claim every index in 0..all.size { result[index] == decides_any(all, index) }

  prove every run in deciders { first_rule(all, run.span.start) == Int(run.value) }
  var is_live = List.filled(all.size, false)
  for run in deciders {
    invariant is_live.size == all.size

    is_live[run.value] = true
  }

  is_live
}

fn decided_as(kind: Kind, deciders: [Run<u32>], all: [Range]) -> List<Run<u32>> {
  proved require are_deciders(deciders, all)
  claim is_layer(result)
  claim every address: Int {
    value_at(result, address)
      == if decision(all, address) == kind { value_at(deciders, address) } else { none }
  }

  deciders.filter(run => all[run.value].kind == kind)
}

// `opposed` has just the runs that were decided the other way. So this is one search, however many
// runs the dead line lies over.
fn dead_status(span: Span, opposed: [Run<u32>]) -> Status {
  proved require is_layer(opposed)
  claim match result {
    :live => false
    :redundant => every address in span.start..span.end { value_at(opposed, address) is none }
    :overruled(other) => any lowest in span.start..span.end {
      value_at(opposed, lowest) == other
        and every address in span.start..lowest { value_at(opposed, address) is none }
    }
  }

  run = opposed.get(opposed.partition_point(each => each.span.end <= span.start))
    else return :redundant
  if run.span.start >= span.end { return :redundant }
  :overruled(run.value)
}

// Whether the share is what the input says, when it's added up one address at a time.
spec fn is_true_share(share: Share, all: [Range], index: Int, view: Span) -> Bool {
  addresses = range_list(view.start, view.end)
  share.addresses == addresses.sum(address => Int(first_rule(all, address) == index))
    and share.alerts == addresses.sum(address => {
      if first_rule(all, address) == index {
        true_count(all, :first_match, address, :alerts)
      } else {
        0
      }
    })
}

spec fn has_true_alerts(flattened: Layers, all: [Range], view: Span) -> Bool {
  every address in view.start..view.end {
    count_at(flattened.alerts, address, :alerts) == true_count(all, :first_match, address, :alerts)
  }
}

fn find_shares(all: [Range], flattened: Layers, view: Span) -> List<Share> {
  proved require are_deciders(flattened.deciders, all) and has_true_alerts(flattened, all, view)
  claim result.size == all.size
  claim every index, share in result { is_true_share(share, all, index, view) } by {
    shares_follow_the_input(all, flattened, index, view)
  }

  var shares = List.filled(all.size, Share {})
  for done, run in flattened.deciders {
    invariant every index, share in shares {
      share.addresses == addresses_of(flattened.deciders[..done], index, view.start, view.end)
        and share.alerts
          == alerts_of(flattened.deciders[..done], flattened.alerts, index, view.start, view.end)
    }

    proof one_more_decider(flattened.deciders, flattened.alerts, done, view.start, view.end)
    span = run.span.overlap(view) else continue
    shares[run.value].addresses += span.size()
    shares[run.value].alerts += alerts_on(flattened, span)
  }

  shares
}

fn alerts_on(flattened: Layers, span: Span) -> Int {
  claim result == count_in(flattened.alerts, span.start, span.end, :alerts)

  runs = touching(flattened.alerts, span)
  var alerts = 0
  for done, run in runs {
    invariant alerts == count_in(runs[..done], span.start, span.end, :alerts)

    proof coverage.one_more_run(runs, done, span.start, span.end, :alerts)
    if run.span.overlap(span) is some(common) { alerts += run.value.alerts * common.size() }
  }

  alerts
}

// Deleting dead lines, one or all of them, changes nothing that the firewall does.
pub proof fn dead_lines_can_go(all: [Range], is_kept: [Bool], address: Int) {
  require is_kept.size == all.size
  require every index in 0..all.size {
    if decides_any(all, index) { is_kept[index] }
  }

  claim decision(kept(all, is_kept), address) == decision(all, address)

  keeping_the_first_rule(all, is_kept, address)
}
