// Gives each address to the best of the spans that cover it.
import ./runs { Run, append_run, ends_by, is_layer, value_at }
import ./squares { Span, address_count }

// Where several bids cover an address, it gets the value of the one with the lowest rank.
pub data Bid<Rank> { span: Span, rank: Rank, value: u32 }

fn outranks<Rank: Ordered>(a: Bid<Rank>, b: Bid<Rank>) -> Bool { a.rank < b.rank }

// Whether the address went to the best of the bids that cover it, or to nobody if there are none.
pub spec fn is_settled<Rank: Ordered + Plain>(
  bids: [Bid<Rank>],
  address: Int,
  value: u32?,
) -> Bool {
  if value is none {
    return every bid in bids { not bid.span.has(address) }
  }

  any best in bids {
    best.span.has(address)
      and value == best.value
      and every bid in bids { not (bid.span.has(address) and outranks(bid, best)) }
  }
}

// Whether the heap has just bids that have begun, and all of those that haven't ended by `start`.
spec fn is_current<Rank: Ordered + Plain>(
  heap: [Bid<Rank>],
  begun: [Bid<Rank>],
  start: Int,
) -> Bool {
  (every bid in heap { begun.has(bid) })
    and every bid in begun { bid.span.end <= start or heap.has(bid) }
}

pub fn settle_bids<Rank: Ordered + Plain>(take bids: List<Bid<Rank>>) -> List<Run<u32>> {
  claim is_layer(result)
  claim every address: Int { is_settled(old bids, address, value_at(result, address)) }

  bids.sort_by_int(bid => bid.span.start)
  var runs = List<Run<u32>>(), begun = Heap<Bid<Rank>>(), start = 0
  for position, bid in bids {
    invariant is_heap(begun.items(), outranks)
    invariant is_layer(runs) and ends_by(runs, start)
    invariant start <= (bids.get(position)?.span.start else address_count)
    invariant is_current(begun.items(), bids[..position], start)
    invariant every address: Int {
      if address < (bids.get(position)?.span.start else address_count) {
        is_settled(bids, address, value_at(runs, address))
      }
    }

    begun.push(bid, outranks)
    start = bid.span.start
    next_start = bids.get(position + 1)?.span.start else address_count
    while start < next_start {
      invariant is_heap(begun.items(), outranks)
      invariant is_layer(runs) and ends_by(runs, start)
      invariant bid.span.start <= start <= next_start
      invariant is_current(begun.items(), bids[..position + 1], start)
      invariant every address: Int {
        if address < start { is_settled(bids, address, value_at(runs, address)) }
      }

      best = copy (begun.peek() else break)
      if best.span.end <= start {
        begun.pop(outranks)
        continue
      }

      end = min(best.span.end, next_start)
      prove every address in start..end { is_settled(bids, address, best.value) }
      append_run(edit runs, Span { start, end }, best.value)
      start = end
    }
  }

  runs
}
