// Flattens ranges that overlap into layers.
import ./bids { Bid, settle_bids }
import ./counts { Column, Counts, count_at }
import ./meaning { are_deciders, covering, decision, is_owner, true_count }
import ./ranges { Kind, Policy, Range }
import ./runs { Run, is_layer, value_at }
import ./squares { Span }
import ./sweep { Edge, add_edges, depth, flatten }

// In `access` and `alerts`, a run's value is what each of its addresses counts for. In `owners`,
// it's an index in `names`. In `deciders`, which only a first match has, it's the index in the
// input of the rule that decides them.
pub type Layers {
  pub readonly deciders: List<Run<u32>>,
  pub readonly access: List<Run<Counts>>,
  pub readonly alerts: List<Run<Counts>>,
  pub readonly owners: List<Run<u32>>,
  pub readonly names: List<Text>,
}
  claim is_layer(@access) and is_layer(@alerts) and is_layer(@owners)

// Leaves out the addresses that aren't in the view, except from `deciders`.
pub fn Layers.new(all: [Range], view: Span, policy: Policy = :all_matches) -> Layers {
  claim if policy is :first_match { are_deciders(result.deciders, all) }

  // However the ranges overlap, no address is lost or counted twice, and none is made up.
  claim every address: Int {
    every column: Column {
      expected = if view.has(address) { true_count(all, policy, address, column) } else { 0 }
      count_at(result.access, address, column) == (if column is :alerts { 0 } else { expected })
        and count_at(result.alerts, address, column)
          == (if column is :alerts { expected } else { 0 })
    }
  }

  // An address belongs to the territory that the input gives it, if there is one.
  claim every address in view.start..view.end {
    if value_at(result.owners, address) is some(owner) {
      any index, range in all {
        range.name is some(name)
          and result.names.get(owner) == name
          and is_owner(all, index, address)
      }
    } else {
      every range in all { range.name is none or not range.span.has(address) }
    }
  }

  claim every address: Int {
    if not view.has(address) { value_at(result.owners, address) is none }
  }

  var access_edges = List<Edge>(), alert_edges = List<Edge>()
  var bids = List<Bid<NameRank>>(), ids = Map<Text, u32>()
  for index, range in all {
    invariant every address: Int {
      every kind: Kind {
        is_counted = view.has(address) and (policy is :all_matches or kind is :zone | :alert)
        expected = if is_counted { covering(all[..index], kind, address) } else { 0 }
        depth(access_edges, kind, address) == (if kind is :alert { 0 } else { expected })
          and depth(alert_edges, kind, address) == (if kind is :alert { expected } else { 0 })
      }
    }

    invariant every name, id in ids { ids.keys().get(id) == name }
    invariant every bid in bids { is_bid_for(bid, all, view, ids.keys()) }
    invariant every earlier in 0..index {
      if all[earlier].name is not none and all[earlier].span.overlap(view) is not none {
        any bid in bids { bid.rank.index == earlier }
      }
    }

    span = range.span.overlap(view) else continue
    edit edges = if range.kind is :alert { alert_edges } else { access_edges }
    if policy is :all_matches or not range.is_rule() { add_edges(edit edges, range.kind, span) }

    if range.name is some(name) {
      owner = ids.get_or_insert(name, u32(ids.size))
      bids.push(Bid { span, rank: NameRank { size: range.span.size(), index }, value: owner })
    }
  }

  var deciders = List<Run<u32>>()
  if policy is :first_match {
    deciders = find_deciders(all)
    add_decided_edges(edit access_edges, deciders, all, view)
  }

  Layers {
    deciders,
    access: flatten(access_edges),
    alerts: flatten(alert_edges),
    owners: settle_bids(bids),
    names: ids.keys(),
  }
}

// The smallest named range owns an address, and then the earliest. `size` is the whole range's, so
// that the view doesn't change the owner.
data NameRank { size: Int, index: Int }

NameRank is Ordered

spec fn is_bid_for(bid: Bid<NameRank>, all: [Range], view: Span, names: [Text]) -> Bool {
  range = all.get(bid.rank.index) else return false
  bid.rank.size == range.span.size()
    and range.span.overlap(view) == bid.span
    and range.name is some(name)
    and names.get(bid.value) == name
}

// The earliest rule decides an address, so a rule's rank is just its index.
fn find_deciders(all: [Range]) -> List<Run<u32>> {
  claim are_deciders(result, all)

  var bids = List<Bid<u32>>()
  for index, range in all {
    invariant every bid in bids {
      bid.rank == bid.value
        and bid.value < index
        and all[bid.value].is_rule()
        and bid.span == all[bid.value].span
    }

    invariant every earlier in 0..index {
      if all[earlier].is_rule() {
        any bid in bids { bid.value == earlier }
      }
    }

    if range.is_rule() {
      bids.push(Bid { span: range.span, rank: u32(index), value: u32(index) })
    }
  }

  settle_bids(bids)
}

// In a first match, a rule only counts where it decides.
fn add_decided_edges(edit edges: List<Edge>, deciders: [Run<u32>], all: [Range], view: Span) {
  proved require are_deciders(deciders, all)
  claim every address: Int {
    every kind: Kind {
      depth(edges, kind, address)
        == depth(old edges, kind, address)
          + Int(view.has(address) and decision(all, address) == kind)
    }
  }

  for done, run in deciders {
    invariant every address: Int {
      every kind: Kind {
        is_done = view.has(address) and value_at(deciders[..done], address) is not none
        depth(edges, kind, address)
          == depth(old edges, kind, address) + Int(is_done and decision(all, address) == kind)
      }
    }

    prove every address in run.span.start..run.span.end {
      value_at(deciders[..done], address) is none and value_at(deciders, address) == run.value
    }

    span = run.span.overlap(view) else continue
    add_edges(edit edges, all[run.value].kind, span)
  }
}

pub fn Layers.totals(self) -> Counts {
  var totals = Counts {}
  for run in @access { totals = totals.plus(run.value, run.span.size()) }
  for run in @alerts { totals = totals.plus(run.value, run.span.size()) }
  totals
}
