// Gives each address to the best of the spans that cover it.
import ./runs { Run, append_run, ends_by, is_layer, value_at }
import ./squares { Span, address_count }

// Where several bids cover an address, the lowest rank owns it. Among names that's the smallest
// range, and then the earliest line. Among rules it's just the earliest line.
pub data Bid { span: Span, rank: (Int, Int), owner: u32 }

fn outranks(a: Bid, b: Bid) -> Bool { a.rank < b.rank }

// Whether the address went to the best of the bids that cover it, or to nobody if there are none.
pub spec fn is_settled(bids: [Bid], address: Int, owner: u32?) -> Bool {
  if owner is none {
    return every bid in bids { not bid.span.has(address) }
  }

  any best in bids {
    best.span.has(address)
      and owner == best.owner
      and every bid in bids { not (bid.span.has(address) and outranks(bid, best)) }
  }
}

// Whether the heap has just bids that have begun, and all of those that haven't ended by `start`.
spec fn is_current(heap: [Bid], begun: [Bid], start: Int) -> Bool {
  (every bid in heap { begun.has(bid) })
    and every bid in begun { bid.span.end <= start or heap.has(bid) }
}

pub fn settle_bids(take bids: List<Bid>) -> List<Run<u32>> {
  claim is_layer(result)
  claim every address: Int { is_settled(old bids, address, value_at(result, address)) }

  bids.sort_by_int(bid => bid.span.start)
  var runs = List<Run<u32>>(), begun = Heap<Bid>(), start = 0
  for position, bid in bids {
    invariant is_heap(begun.items(), outranks)
    invariant is_layer(runs) and ends_by(runs, start)
    invariant start <= (bids.get(position)?.span.start else address_count)
    invariant is_current(begun.items(), bids[..position], start)
    invariant every address: Int {
      if address < (bids.get(position)?.span.start else address_count) {
        is_settled(bids, address, value_at(runs, address))
      }
    }

    begun.push(bid, outranks)
    start = bid.span.start
    next_start = bids.get(position + 1)?.span.start else address_count
    while start < next_start {
      invariant is_heap(begun.items(), outranks)
      invariant is_layer(runs) and ends_by(runs, start)
      invariant bid.span.start <= start <= next_start
      invariant is_current(begun.items(), bids[..position + 1], start)
      invariant every address: Int {
        if address < start { is_settled(bids, address, value_at(runs, address)) }
      }

      best = copy (begun.peek() else break)
      if best.span.end <= start {
        begun.pop(outranks)
        continue
      }

      end = min(best.span.end, next_start)
      prove every address in start..end { is_settled(bids, address, best.owner) }
      append_run(edit runs, Span { start, end }, best.owner)
      start = end
    }
  }

  runs
}
