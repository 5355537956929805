// Flattens ranges that overlap into layers.
import ./counts { Column, Counts, count_at }
import ./ranges { Kind, Policy, Range }
import ./runs { Run, append_run, ends_by, is_layer, value_at }
import ./squares { Position, Span, address_count }

// What an address counts for, straight from the lines of input.
pub spec fn true_count(all: [Range], policy: Policy, address: Int, column: Column) -> Int {
  is_allowed = match policy {
    :all_matches => covering(all, :allow, address) > 0
    :first_match => decision(all, address) == Kind.allow
  }

  is_denied = match policy {
    :all_matches => covering(all, :deny, address) > 0
    :first_match => decision(all, address) == Kind.deny
  }

  match column {
    :open => Int(is_allowed and not is_denied)
    :blocked => Int(is_denied and not is_allowed)
    :conflict => Int(is_allowed and is_denied)
    :unruled => Int(covering(all, :zone, address) > 0 and not is_allowed and not is_denied)
    :alerts => covering(all, :alert, address)
  }
}

spec fn covering(all: [Range], kind: Kind, address: Int) -> Int {
  all.count(range => range.kind == kind and range.span.has(address))
}

// The position of the first allow or deny line that covers an address.
pub spec fn first_rule(all: [Range], address: Int) -> Int? {
  all.find_where(range => (range.kind is :allow | :deny) and range.span.has(address))
}

// What a firewall that reads its rules in order does with an address.
pub spec fn decision(all: [Range], address: Int) -> Kind? {
  line = try first_rule(all, address)
  all[line].kind
}

// Whether a layer gives every address of IPv4 to the first rule that covers it, or else to none.
pub spec fn are_deciders(runs: [Run<u32>], all: [Range]) -> Bool {
  is_layer(runs) and every address: Int {
    if value_at(runs, address) is some(line) {
      first_rule(all, address) == Int(line)
    } else {
      first_rule(all, address) is none
    }
  }
}

// Whether this line is the smallest of the named ranges that cover the address, and then the first.
spec fn is_owner(all: [Range], line: Int, address: Int) -> Bool {
  require 0 <= line < all.size

  all[line].span.has(address) and every other_line, other in all {
    if other.name is not none and other.span.has(address) {
      all[line].span.size() < other.span.size()
        or (all[line].span.size() == other.span.size() and line <= other_line)
    }
  }
}

// In `access` and `alerts`, a run's value is what each of its addresses counts for. In `owners`,
// it's a position in `names`. In `deciders`, which only a first match has, it's the position in the
// input of the rule that decides them.
pub type Layers {
  pub readonly deciders: List<Run<u32>>,
  pub readonly access: List<Run<Counts>>,
  pub readonly alerts: List<Run<Counts>>,
  pub readonly owners: List<Run<u32>>,
  pub readonly names: List<Text>,
}
  claim is_layer(@access) and is_layer(@alerts) and is_layer(@owners)

// Leaves out the addresses that aren't in the view, except from `deciders`.
pub fn Layers.new(all: [Range], view: Span, policy: Policy = :all_matches) -> Layers {
  claim if policy is :first_match { are_deciders(result.deciders, all) }

  // However the ranges overlap, no address is lost or counted twice, and none is made up.
  claim every address: Int {
    every column: Column {
      expected = if view.has(address) { true_count(all, policy, address, column) } else { 0 }
      count_at(result.access, address, column) == (if column is :alerts { 0 } else { expected })
        and count_at(result.alerts, address, column)
          == (if column is :alerts { expected } else { 0 })
    }
  }

  // An address belongs to the territory that the input gives it, if there is one.
  claim every address in view.start..view.end {
    if value_at(result.owners, address) is some(owner) {
      any line, range in all {
        range.name is some(name)
          and result.names.get(owner) == name
          and is_owner(all, line, address)
      }
    } else {
      every range in all { range.name is none or not range.span.has(address) }
    }
  }

  claim every address: Int {
    if not view.has(address) { value_at(result.owners, address) is none }
  }

  var access_edges = List<Edge>(), alert_edges = List<Edge>()
  var bids = List<Bid>(), ids = Map<Text, u32>()
  for position, range in all {
    invariant every address: Int {
      every kind: Kind {
        is_counted = view.has(address) and (policy is :all_matches or kind is :zone | :alert)
        expected = if is_counted { covering(all[..position], kind, address) } else { 0 }
        depth(access_edges, kind, address) == (if kind is :alert { 0 } else { expected })
          and depth(alert_edges, kind, address) == (if kind is :alert { expected } else { 0 })
      }
    }

    invariant every name, id in ids { ids.keys().get(id) == name }
    invariant every bid in bids { is_bid_for(bid, all, view, ids.keys()) }
    invariant every line in 0..position {
      if all[line].name is not none and all[line].span.overlap(view) is not none {
        any bid in bids { bid.rank.1 == line }
      }
    }

    span = range.span.overlap(view) else continue
    edit edges = if range.kind is :alert { alert_edges } else { access_edges }
    if policy is :all_matches or not range.is_rule() { add_edges(edit edges, range.kind, span) }

    if range.name is some(name) {
      owner = ids.get_or_insert(name, u32(ids.size))

      // The rank uses the whole range, so that the view doesn't change who owns an address.
      bids.push(Bid { span, rank: (range.span.size(), position), owner })
    }
  }

  var deciders = List<Run<u32>>()
  if policy is :first_match {
    deciders = find_deciders(all)
    add_decided_edges(edit access_edges, deciders, all, view)
  }

  Layers {
    deciders,
    access: flatten(access_edges),
    alerts: flatten(alert_edges),
    owners: settle_bids(bids),
    names: ids.keys(),
  }
}

fn find_deciders(all: [Range]) -> List<Run<u32>> {
  claim are_deciders(result, all)

  var bids = List<Bid>()
  for position, range in all {
    invariant every bid in bids {
      line = Int(bid.owner)
      line < position
        and all[line].is_rule()
        and bid.span == all[line].span
        and bid.rank == (0, line)
    }

    invariant every line in 0..position {
      if all[line].is_rule() {
        any bid in bids { bid.owner == line }
      }
    }

    if range.is_rule() {
      bids.push(Bid { span: range.span, rank: (0, position), owner: u32(position) })
    }
  }

  settle_bids(bids)
}

// In a first match, a rule only counts where it decides.
fn add_decided_edges(edit edges: List<Edge>, deciders: [Run<u32>], all: [Range], view: Span) {
  proved require are_deciders(deciders, all)
  claim every address: Int {
    every kind: Kind {
      depth(edges, kind, address)
        == depth(old edges, kind, address)
          + Int(view.has(address) and decision(all, address) == kind)
    }
  }

  for done, run in deciders {
    invariant every address: Int {
      every kind: Kind {
        is_done = view.has(address) and value_at(deciders[..done], address) is not none
        depth(edges, kind, address)
          == depth(old edges, kind, address) + Int(is_done and decision(all, address) == kind)
      }
    }

    prove every address in run.span.start..run.span.end {
      value_at(deciders[..done], address) is none and value_at(deciders, address) == run.value
    }

    span = run.span.overlap(view) else continue
    add_edges(edit edges, all[run.value].kind, span)
  }
}

pub fn Layers.totals(self) -> Counts {
  var totals = Counts {}
  for run in @access { totals = totals.plus(run.value, run.span.size()) }
  for run in @alerts { totals = totals.plus(run.value, run.span.size()) }
  totals
}

// Where a range begins, with a step of 1, or ends, with a step of -1.
data Edge { at: Position, kind: Kind, step: i8 }

fn add_edges(edit edges: List<Edge>, kind: Kind, span: Span) {
  edges.push(Edge { at: span.start, kind, step: 1 })
  edges.push(Edge { at: span.end, kind, step: -1 })
}

// How many ranges of each kind cover an address.
data Depths { zone: Int = 0, allow: Int = 0, deny: Int = 0, alert: Int = 0 }

fn flatten(take edges: List<Edge>) -> List<Run<Counts>> {
  proved require every kind: Kind { depth(edges, kind, address_count) == 0 }
  claim is_layer(result)
  claim every address: Int {
    every column: Column {
      count_at(result, address, column) == swept(old edges, address, column)
    }
  }

  edges.sort_by_int(edge => edge.at)
  prove every address: Int {
    every kind: Kind {
      depth(edges, kind, address) == depth(old edges, kind, address)
    }
  }

  var runs = List<Run<Counts>>(), depths = Depths {}, start = 0
  for passed, edge in edges {
    invariant start == if passed == 0 { 0 } else { edges[passed - 1].at }
    invariant is_layer(runs) and ends_by(runs, start)
    invariant every kind: Kind { depths.of(kind) == steps(edges[..passed], kind) }
    invariant every address: Int {
      every column: Column {
        if address < start {
          count_at(runs, address, column) == swept(edges, address, column)
        }
      }
    }

    prove every address in start..edge.at {
      every kind: Kind { depth(edges, kind, address) == depths.of(kind) }
    } by {
      depth_between_edges(edges, passed, address)
    }

    if edge.at > start and depths != Depths {} {
      append_run(edit runs, Span { start, end: edge.at }, depths.counts())
    }

    start = edge.at
    match edge.kind {
      :zone => depths.zone += edge.step
      :allow => depths.allow += edge.step
      :deny => depths.deny += edge.step
      :alert => depths.alert += edge.step
    }
  }

  prove every address: Int {
    if address >= start {
      every kind: Kind { depth(edges, kind, address) == 0 }
    }
  } by {
    depth_between_edges(edges, edges.size, address)
  }

  runs
}

spec fn Depths.of(self, kind: Kind) -> Int {
  match kind {
    :zone => @zone
    :allow => @allow
    :deny => @deny
    :alert => @alert
  }
}

spec fn steps(edges: [Edge], kind: Kind) -> Int {
  edges.sum(edge => if edge.kind == kind { Int(edge.step) } else { 0 })
}

// How many ranges of a kind have begun by this address, and haven't ended.
spec fn depth(edges: [Edge], kind: Kind, address: Int) -> Int {
  edges.sum(edge => if edge.kind == kind and edge.at <= address { Int(edge.step) } else { 0 })
}

spec fn swept(edges: [Edge], address: Int, column: Column) -> Int {
  is_allowed = depth(edges, :allow, address) > 0
  is_denied = depth(edges, :deny, address) > 0
  match column {
    :open => Int(is_allowed and not is_denied)
    :blocked => Int(is_denied and not is_allowed)
    :conflict => Int(is_allowed and is_denied)
    :unruled => Int(depth(edges, :zone, address) > 0 and not is_allowed and not is_denied)
    :alerts => depth(edges, :alert, address)
  }
}

proof fn depth_between_edges(edges: [Edge], passed: Int, address: Int) {
  require 0 <= passed <= edges.size
  require every i in 0..edges.size { (edges[i].at <= address) == (i < passed) }
  claim every kind: Kind { depth(edges, kind, address) == steps(edges[..passed], kind) }
}

fn Depths.counts(self) -> Counts {
  (is_allowed, is_denied) = (@allow > 0, @deny > 0)
  Counts {
    open: Int(is_allowed and not is_denied),
    blocked: Int(is_denied and not is_allowed),
    conflict: Int(is_allowed and is_denied),
    unruled: Int(@zone > 0 and not is_allowed and not is_denied),
    alerts: @alert,
  }
}

// Where several bids cover an address, the lowest rank owns it. Among names that's the smallest
// range, and then the earliest line. Among rules it's just the earliest line.
data Bid { span: Span, rank: (Int, Int), owner: u32 }

fn outranks(a: Bid, b: Bid) -> Bool { a.rank < b.rank }

spec fn is_bid_for(bid: Bid, all: [Range], view: Span, names: [Text]) -> Bool {
  range = all.get(bid.rank.1) else return false
  bid.rank.0 == range.span.size()
    and range.span.overlap(view) == bid.span
    and range.name is some(name)
    and names.get(bid.owner) == name
}

// Whether the address went to the best of the bids that cover it, or to nobody if there are none.
spec fn is_settled(bids: [Bid], address: Int, owner: u32?) -> Bool {
  if owner is none {
    return every bid in bids { not bid.span.has(address) }
  }

  any best in bids {
    best.span.has(address)
      and owner == best.owner
      and every bid in bids { not (bid.span.has(address) and outranks(bid, best)) }
  }
}

// Whether the heap has just bids that have begun, and all of those that haven't ended by `start`.
spec fn is_current(heap: [Bid], begun: [Bid], start: Int) -> Bool {
  (every bid in heap { begun.has(bid) })
    and every bid in begun { bid.span.end <= start or heap.has(bid) }
}

fn settle_bids(take bids: List<Bid>) -> List<Run<u32>> {
  claim is_layer(result)
  claim every address: Int { is_settled(old bids, address, value_at(result, address)) }

  bids.sort_by_int(bid => bid.span.start)
  var runs = List<Run<u32>>(), begun = Heap<Bid>(), start = 0
  for position, bid in bids {
    invariant is_heap(begun.items(), outranks)
    invariant is_layer(runs) and ends_by(runs, start)
    invariant start <= (bids.get(position)?.span.start else address_count)
    invariant is_current(begun.items(), bids[..position], start)
    invariant every address: Int {
      if address < (bids.get(position)?.span.start else address_count) {
        is_settled(bids, address, value_at(runs, address))
      }
    }

    begun.push(bid, outranks)
    start = bid.span.start
    next_start = bids.get(position + 1)?.span.start else address_count
    while start < next_start {
      invariant is_heap(begun.items(), outranks)
      invariant is_layer(runs) and ends_by(runs, start)
      invariant bid.span.start <= start <= next_start
      invariant is_current(begun.items(), bids[..position + 1], start)
      invariant every address: Int {
        if address < start { is_settled(bids, address, value_at(runs, address)) }
      }

      best = copy (begun.peek() else break)
      if best.span.end <= start {
        begun.pop(outranks)
        continue
      }

      end = min(best.span.end, next_start)
      prove every address in start..end { is_settled(bids, address, best.owner) }
      append_run(edit runs, Span { start, end }, best.owner)
      start = end
    }
  }

  runs
}
