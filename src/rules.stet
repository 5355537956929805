// What each allow and deny line does in a first match. A line is known by its position in the
// input.
import ./layers { Layers, Run, touching }
import ./ranges { Kind, Range }
import ./squares { Span }

// A line that isn't live is dead. One that's overruled holds the line that overrules it.
pub type Status = live | redundant | overruled(u32)

// The addresses in the view that a line decides, and the alerts on them.
pub data Share { addresses: Int = 0, alerts: Int = 0 }

pub data Rule { line: Int, kind: Kind, status: Status, share: Share }

// Lists every allow and deny line, in input order.
pub fn judge(all: [Range], flattened: Layers, view: Span) -> List<Rule> {
  is_live = find_live(flattened.deciders, all.size)
  shares = find_shares(flattened, view, all.size)
  opened = decided_as(:allow, flattened.deciders, all)
  blocked = decided_as(:deny, flattened.deciders, all)

  var rules = List<Rule>()
  for line, range in all {
    if not range.is_rule() { continue }
    status: Status = if is_live[line] {
      :live
    } else {
      dead_status(range.span, if range.kind is :allow { blocked } else { opened })
    }

    rules.push(Rule { line, kind: range.kind, status, share: shares[line] })
  }

  rules
}

fn find_live(deciders: [Run<u32>], line_count: Int) -> List<Bool> {
  var is_live = List.filled(line_count, false)
  for run in deciders { is_live[run.value] = true }
  is_live
}

fn decided_as(kind: Kind, deciders: [Run<u32>], all: [Range]) -> List<Run<u32>> {
  deciders.filter(run => all[run.value].kind == kind)
}

// `opposed` has just the runs that were decided the other way. So this is one search, however many
// runs the dead line lies over.
fn dead_status(span: Span, opposed: [Run<u32>]) -> Status {
  lowest = opposed.get(opposed.partition_point(run => run.span.end <= span.start))
  if lowest is some(run) and run.span.start < span.end { :overruled(run.value) } else { :redundant }
}

fn find_shares(flattened: Layers, view: Span, line_count: Int) -> List<Share> {
  var shares = List.filled(line_count, Share {})
  for run in flattened.deciders {
    span = run.span.overlap(view) else continue
    shares[run.value].addresses += span.size()
    shares[run.value].alerts += alerts_on(flattened, span)
  }

  shares
}

fn alerts_on(flattened: Layers, span: Span) -> Int {
  touching(flattened.alerts, span).sum(run => {
    run.value.alerts * (min(run.span.end, span.end) - max(run.span.start, span.start))
  })
}
