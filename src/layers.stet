// Flattens ranges that overlap into layers. A layer is a sorted list of runs that don't overlap,
// so the part that a picture needs can be found by binary search.
import ./ranges { Kind, Range }
import ./squares { Span, address_count }

// A stretch of addresses that all have the same value.
pub data Run<T> { span: Span, value: T }

// Numbers of addresses, by what the firewall does with them, and the alerts against them.
pub data Counts {
  open: Int = 0,
  blocked: Int = 0,
  conflict: Int = 0,  // both allowed and denied
  unruled: Int = 0,   // in a zone, but neither allowed nor denied
  alerts: Int = 0,    // An address counts once for each alert that names it.
}

pub fn Counts.plus(self, each: Counts, addresses: Int) -> Counts {
  Counts {
    open: @open + each.open * addresses,
    blocked: @blocked + each.blocked * addresses,
    conflict: @conflict + each.conflict * addresses,
    unruled: @unruled + each.unruled * addresses,
    alerts: @alerts + each.alerts * addresses,
  }
}

// In `access` and `alerts`, a run's value is what each of its addresses counts for. In `owners`,
// it's a position in `names`.
pub data Layers {
  access: List<Run<Counts>>,
  alerts: List<Run<Counts>>,
  owners: List<Run<u32>>,
  names: List<Text>,
}

// Leaves out the addresses that aren't in the view.
pub fn Layers.new(all: [Range], view: Span) -> Layers {
  var access_edges = List<Edge>(), alert_edges = List<Edge>()
  var bids = List<Bid>(), ids = Map<Text, u32>()
  for position, range in all {
    span = range.span.overlap(view) else continue
    edit edges = if range.kind is :alert { alert_edges } else { access_edges }
    edges.push(Edge { at: span.start, kind: range.kind, step: 1 })
    edges.push(Edge { at: span.end, kind: range.kind, step: -1 })

    if range.name is some(name) {
      owner = ids.get_or_insert(name, u32(ids.size))

      // The rank uses the whole range, so that the view doesn't change who owns an address.
      bids.push(Bid { span, rank: (range.span.size(), position), owner })
    }
  }

  Layers {
    access: flatten(access_edges),
    alerts: flatten(alert_edges),
    owners: settle_bids(bids),
    names: ids.keys(),
  }
}

pub fn Layers.totals(self) -> Counts {
  var totals = Counts {}
  for run in @access { totals = totals.plus(run.value, run.span.size()) }
  for run in @alerts { totals = totals.plus(run.value, run.span.size()) }
  totals
}

// Returns the runs that have an address in the span. The first and last may reach beyond it.
pub fn touching<T>(runs: [Run<T>], span: Span) -> [Run<T>] {
  rest = runs[runs.partition_point(run => run.span.end <= span.start)..]
  rest[..rest.partition_point(run => run.span.start < span.end)]
}

// Where a range begins, with a step of 1, or ends, with a step of -1.
data Edge { at: Int, kind: Kind, step: i8 }

// How many ranges of each kind cover an address.
data Depths { zone: Int = 0, allow: Int = 0, deny: Int = 0, alert: Int = 0 }

fn flatten(take edges: List<Edge>) -> List<Run<Counts>> {
  edges.sort_by_int(edge => edge.at)
  var runs = List<Run<Counts>>(), depths = Depths {}, start = 0
  for edge in edges {
    if edge.at > start and depths != Depths {} {
      append_run(edit runs, Span { start, end: edge.at }, depths.counts())
    }

    start = edge.at
    match edge.kind {
      :zone => depths.zone += edge.step
      :allow => depths.allow += edge.step
      :deny => depths.deny += edge.step
      :alert => depths.alert += edge.step
    }
  }

  runs
}

fn Depths.counts(self) -> Counts {
  (is_allowed, is_denied) = (@allow > 0, @deny > 0)
  Counts {
    open: Int(is_allowed and not is_denied),
    blocked: Int(is_denied and not is_allowed),
    conflict: Int(is_allowed and is_denied),
    unruled: Int(@zone > 0 and not is_allowed and not is_denied),
    alerts: @alert,
  }
}

// A named range. Where several cover an address, the lowest rank owns it: the smallest range, and
// then the earliest line.
data Bid { span: Span, rank: (Int, Int), owner: u32 }

fn outranks(a: Bid, b: Bid) -> Bool { a.rank < b.rank }

fn settle_bids(take bids: List<Bid>) -> List<Run<u32>> {
  bids.sort_by_int(bid => bid.span.start)
  var runs = List<Run<u32>>(), begun = Heap<Bid>(), start = 0
  for position, bid in bids {
    begun.push(bid, outranks)
    start = bid.span.start
    next_start = bids.get(position + 1)?.span.start else address_count
    while start < next_start {
      best = copy (begun.peek() else break)
      if best.span.end <= start {
        begun.pop(outranks)
        continue
      }

      end = min(best.span.end, next_start)
      append_run(edit runs, Span { start, end }, best.owner)
      start = end
    }
  }

  runs
}

// Joins the run to the one before it if they touch and have the same value.
pub fn append_run<T: Equal + Plain>(edit runs: List<Run<T>>, span: Span, value: T) {
  if edit runs.last() is some(last) and last.span.end == span.start and last.value == value {
    last.span = Span { start: last.span.start, end: span.end }
  } else {
    runs.push(Run { span, value })
  }
}
