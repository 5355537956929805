// What the totals, the pixels and the pointer all count.
import ./runs { Run, value_at }

// Numbers of addresses, by what the firewall does with them, and the alerts against them.
pub data Counts {
  open: Int = 0,
  blocked: Int = 0,
  conflict: Int = 0,  // both allowed and denied
  unruled: Int = 0,   // in a zone, but neither allowed nor denied
  alerts: Int = 0,    // An address counts once for each alert that names it.
}

pub fn Counts.plus(self, each: Counts, addresses: Int) -> Counts {
  Counts {
    open: @open + each.open * addresses,
    blocked: @blocked + each.blocked * addresses,
    conflict: @conflict + each.conflict * addresses,
    unruled: @unruled + each.unruled * addresses,
    alerts: @alerts + each.alerts * addresses,
  }
}

// Each number with the word that the user knows it by, in the order that they're reported.
pub fn Counts.titled(self) -> [(Str, Int); 5] {
  [
    ("open", @open),
    ("blocked", @blocked),
    ("conflict", @conflict),
    ("no rule", @unruled),
    ("alerts", @alerts),
  ]
}

pub type Column = open | blocked | conflict | unruled | alerts

pub spec fn number(counts: Counts, column: Column) -> Int {
  match column {
    :open => counts.open
    :blocked => counts.blocked
    :conflict => counts.conflict
    :unruled => counts.unruled
    :alerts => counts.alerts
  }
}

pub spec fn count_at(runs: [Run<Counts>], address: Int, column: Column) -> Int {
  if value_at(runs, address) is some(counts) { number(counts, column) } else { 0 }
}
