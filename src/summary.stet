// The totals that a run prints.
import ./network_map { NetworkMap }

const title_width = 13
const overruled_lines_printed = 10

pub fn text(map: NetworkMap) -> Text {
  var rows = common_rows(map)
  report = map.first_match else return aligned(rows).join("\n")
  (dead, overruled) = (report.dead_count(), report.overruled_count())
  rows["alerts"] += " ({report.open_alerts().with_commas()} on open addresses)"
  rows["dead rules"] = "{dead.with_commas()} ({overruled.with_commas()} overruled)"
  (aligned(rows) + report.overruled_lines(overruled_lines_printed)).join("\n")
}

// Returns the rows that every run has, by title and in order.
fn common_rows(map: NetworkMap) -> Map<Text, Text> {
  outside = map.input.ranges.count(range => range.span.overlap(map.view.span()) is none)
  tile_count = map.zooms.sum(zoom => zoom.tiles.size)

  var rows = Map<Text, Text>()
  rows["view"] = "{map.view}"
  rows["ranges"] =
    "{map.input.ranges.size.with_commas()} ({outside.with_commas()} outside the view)"
  rows["territories"] = map.flattened.names.size.with_commas()
  for (title, count) in map.flattened.totals().titled() { rows[title] = count.with_commas() }
  rows["tiles"] = "{tile_count.with_commas()} (zoom 0 to {map.zooms.size - 1})"
  rows
}

fn aligned(rows: Map<Text, Text>) -> List<Text> {
  rows.map((title, value) => title.pad_end(title_width) + value)
}
