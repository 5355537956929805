// A layer is a sorted list of runs that don't overlap, so the part that a picture needs can be
// found by binary search.
import ./squares { Span }

// A stretch of addresses that all have the same value.
pub data Run<T> { span: Span, value: T }

// A layer that only says which addresses are in it. Its runs never touch.
pub type Addresses = List<Run<Bool>>

pub spec fn is_layer<T: Plain>(runs: [Run<T>]) -> Bool {
  every j in 0..runs.size {
    every i in 0..j { runs[i].span.end <= runs[j].span.start }
  }
}

pub spec fn ends_by<T: Plain>(runs: [Run<T>], position: Int) -> Bool {
  every run in runs { run.span.end <= position }
}

// The value that a layer gives an address.
pub spec fn value_at<T: Plain>(runs: [Run<T>], address: Int) -> T? {
  claim (result is none) == every run in runs { not run.span.has(address) }
  claim if result is some(value) {
    any run in runs { run.span.has(address) and identical(run.value, value) }
  }

  last = runs.last() else return none
  if last.span.has(address) { last.value } else { value_at(runs[..runs.size - 1], address) }
}

// Returns the runs that have an address in the span. The first and last may reach beyond it.
pub fn touching<T: Plain>(runs: [Run<T>], span: Span) -> [Run<T>] {
  claim if is_layer(runs) {
    is_layer(result) and every address in span.start..span.end {
      identical(value_at(result, address), value_at(runs, address))
    }
  }

  // Both searches are of the whole list, so the second mostly reads what the first has cached.
  first = runs.partition_point(run => run.span.end <= span.start)
  runs[first..runs.partition_point(run => run.span.start < span.end)]
}

// Joins the run to the one before it if they touch and have the same value.
pub fn append_run<T: Equal + Plain>(edit runs: List<Run<T>>, span: Span, value: T) {
  claim every address: Int {
    value_at(runs, address) == if span.has(address) { value } else { value_at(old runs, address) }
  }

  claim if is_layer(old runs) and ends_by(old runs, span.start) {
    is_layer(runs) and ends_by(runs, span.end)
  }

  if edit runs.last() is some(last) and last.span.end == span.start and last.value == value {
    last.span = Span { start: last.span.start, end: span.end }
  } else {
    runs.push(Run { span, value })
  }
}
