import ./ranges { Range }
import ./squares { Span, Square }

fn page_with_zone(name: Str) -> Text {
  view = Square { start: 256, level: 4 }
  input = Input { ranges: [Range { kind: :zone, span: view.span(), name }] }
  page(NetworkMap(input, view, :all_matches, 0)).text()
}

test "the page lists the tiles and the territories" {
  expect page_with_zone("Lab")
    .replace("&quot;", "'")
    .contains(
      "\{'left':16,'top':0,'level':4,'tiles':[[[0,0]]],'owners':[[256,512,0]],'names':['Lab'],"
    )
}

test "each total has its own runs, measured from the one before" {
  all = [
    Range { kind: :deny, span: Span { start: 100, end: 200 } },
    Range { kind: :allow, span: Span { start: 90, end: 110 } },
    Range { kind: :allow, span: Span { start: 150, end: 151 } },
    Range { kind: :alert, span: Span { start: 95, end: 98 } },
    Range { kind: :alert, span: Span { start: 97, end: 98 } },
  ]
  expect tallies(Layers(all, Span { start: 0, end: 256 })) == [
    Tally { title: "open", runs: [90, 10, 1] },
    Tally { title: "blocked", runs: [110, 40, 1, 1, 49, 1] },
    Tally { title: "conflict", runs: [100, 10, 1, 40, 1, 1] },
    Tally { title: "no rule", runs: [] },
    Tally { title: "alerts", runs: [95, 2, 1, 0, 1, 2] },
  ]
}

expect not page_with_zone("\"><script>steal()</script>").contains("<script>steal")

test "each file has the runs that its lines decide, measured from the one before" {
  input = Input {
    files: ["site", "alerts", "two\nlines"],
    ranges: [
      Range { kind: :allow, span: Span { start: 150, end: 151 } },
      Range { kind: :deny, span: Span { start: 90, end: 110 } },
      Range { kind: :deny, span: Span { start: 100, end: 200 } },
    ],
    origins: [(0, 2), (0, 7), (2, 1)].map(((file, line_number)) => Origin { file, line_number }),
  }

  flattened = Layers(input.ranges, Span { start: 0, end: 256 }, :first_match)
  expect sources(flattened.deciders, input) == [
    Source { name: "site", runs: [90, 20, 7, 40, 1, 2] },
    Source { name: "alerts", runs: [] },
    Source { name: `two\x0alines`, runs: [110, 40, 1, 1, 49, 1] },
  ]
}
