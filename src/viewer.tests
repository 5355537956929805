import ./ranges { Range }

fn page_with_zone(name: Str) -> Text {
  view = Square { start: 256, level: 4 }
  flattened = Layers([Range { kind: :zone, span: view.span(), name }], view.span())
  page(flattened, view, tiles.plan(flattened, view, 0)).text()
}

test "the page lists the tiles and the territories" {
  expect page_with_zone("Lab")
    .replace("&quot;", "'")
    .contains(
      "\{'left':16,'top':0,'level':4,'tiles':[[[0,0]]],'owners':[[256,512,0]],'names':['Lab']}"
    )
}

expect not page_with_zone("\"><script>steal()</script>").contains("<script>steal")
