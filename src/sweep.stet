// Counts ranges that overlap, in one pass over the places where they begin and end.
import ./counts { Column, Counts, count_at }
import ./ranges { Kind }
import ./runs { Run, append_run, ends_by, is_layer }
import ./squares { Position, Span, address_count }

// Where a range begins, with a step of 1, or ends, with a step of -1.
pub data Edge { at: Position, kind: Kind, step: i8 }

pub fn add_edges(edit edges: List<Edge>, kind: Kind, span: Span) {
  edges.push(Edge { at: span.start, kind, step: 1 })
  edges.push(Edge { at: span.end, kind, step: -1 })
}

// How many ranges of each kind cover an address.
data Depths { zone: Int = 0, allow: Int = 0, deny: Int = 0, alert: Int = 0 }

pub fn flatten(take edges: List<Edge>) -> List<Run<Counts>> {
  proved require every kind: Kind { depth(edges, kind, address_count) == 0 }
  claim is_layer(result)
  claim every address: Int {
    every column: Column {
      count_at(result, address, column) == swept(old edges, address, column)
    }
  }

  edges.sort_by_int(edge => edge.at)
  prove every address: Int {
    every kind: Kind {
      depth(edges, kind, address) == depth(old edges, kind, address)
    }
  }

  var runs = List<Run<Counts>>(), depths = Depths {}, start = 0
  for passed, edge in edges {
    invariant start == if passed == 0 { 0 } else { edges[passed - 1].at }
    invariant is_layer(runs) and ends_by(runs, start)
    invariant every kind: Kind { depths.of(kind) == steps(edges[..passed], kind) }
    invariant every address: Int {
      every column: Column {
        if address < start {
          count_at(runs, address, column) == swept(edges, address, column)
        }
      }
    }

    prove every address in start..edge.at {
      every kind: Kind { depth(edges, kind, address) == depths.of(kind) }
    } by {
      depth_between_edges(edges, passed, address)
    }

    if edge.at > start and depths != Depths {} {
      append_run(edit runs, Span { start, end: edge.at }, depths.counts())
    }

    start = edge.at
    match edge.kind {
      :zone => depths.zone += edge.step
      :allow => depths.allow += edge.step
      :deny => depths.deny += edge.step
      :alert => depths.alert += edge.step
    }
  }

  prove every address: Int {
    if address >= start {
      every kind: Kind { depth(edges, kind, address) == 0 }
    }
  } by {
    depth_between_edges(edges, edges.size, address)
  }

  runs
}

spec fn Depths.of(self, kind: Kind) -> Int {
  match kind {
    :zone => @zone
    :allow => @allow
    :deny => @deny
    :alert => @alert
  }
}

spec fn steps(edges: [Edge], kind: Kind) -> Int {
  edges.sum(edge => if edge.kind == kind { Int(edge.step) } else { 0 })
}

// How many ranges of a kind have begun by this address, and haven't ended.
pub spec fn depth(edges: [Edge], kind: Kind, address: Int) -> Int {
  edges.sum(edge => if edge.kind == kind and edge.at <= address { Int(edge.step) } else { 0 })
}

pub spec fn swept(edges: [Edge], address: Int, column: Column) -> Int {
  is_allowed = depth(edges, :allow, address) > 0
  is_denied = depth(edges, :deny, address) > 0
  match column {
    :open => Int(is_allowed and not is_denied)
    :blocked => Int(is_denied and not is_allowed)
    :conflict => Int(is_allowed and is_denied)
    :unruled => Int(depth(edges, :zone, address) > 0 and not is_allowed and not is_denied)
    :alerts => depth(edges, :alert, address)
  }
}

proof fn depth_between_edges(edges: [Edge], passed: Int, address: Int) {
  require 0 <= passed <= edges.size
  require every i in 0..edges.size { (edges[i].at <= address) == (i < passed) }
  claim every kind: Kind { depth(edges, kind, address) == steps(edges[..passed], kind) }
}

fn Depths.counts(self) -> Counts {
  (is_allowed, is_denied) = (@allow > 0, @deny > 0)
  Counts {
    open: Int(is_allowed and not is_denied),
    blocked: Int(is_denied and not is_allowed),
    conflict: Int(is_allowed and is_denied),
    unruled: Int(@zone > 0 and not is_allowed and not is_denied),
    alerts: @alert,
  }
}
