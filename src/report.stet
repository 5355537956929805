// What a first match tells the user about their rules, which it cites by file and line number.
import csv
import system
import ./ranges { Input }
import ./rules { Rule }

pub data Report { input: read Input, rules: List<Rule> }

pub fn Report.open_alerts(self) -> Int {
  @rules.sum(rule => if rule.kind is :allow { rule.share.alerts } else { 0 })
}

pub fn Report.dead_count(self) -> Int { @rules.count(rule => rule.status is not :live) }

pub fn Report.overruled_count(self) -> Int { @rules.count(rule => rule.status is :overruled(_)) }

// Says what overrules each of the first few lines that are overruled.
pub fn Report.overruled_lines(self, limit: Int) -> List<Text> {
  var listed = List<Text>()
  for rule in @rules {
    if listed.size == limit { break }
    :overruled(other) = rule.status else continue
    (dead_line, overruler) = (shown(@cite(rule.index)), shown(@cite(other)))
    listed.push("{dead_line}: {rule.kind.name} is overruled by {overruler}")
  }

  listed
}

// Passes rules.csv to `add` a row at a time, since there may be millions.
pub fn Report.write_csv<E>(self, add: fn([u8]) fails E) {
  add("file,line,kind,status,addresses,alerts,overruled_by\n")
  for rule in @rules {
    origin = @input.origins[rule.index]
    (status, overruler): (Text, Text) = match rule.status {
      :live => ("live", "")
      :redundant => ("redundant", "")
      :overruled(other) => ("overruled", @cite(other))
    }

    cells: [Text; 7] = [
      @input.files[origin.file],
      "{origin.line_number}",
      rule.kind.name,
      status,
      "{rule.share.addresses}",
      "{rule.share.alerts}",
      overruler,
    ]
    var row = ""
    csv.add_exact_row(edit row, cells, ',', line_ending: :lf)
    add(system.raw_name_bytes(row))  // A file's name needn't be UTF-8.
  }
}

fn Report.cite(self, index: Int) -> Text {
  origin = @input.origins[index]
  "{@input.files[origin.file]}:{origin.line_number}"
}

// Escapes the line breaks and control characters of a file's name, as an error message does.
pub fn shown(text: Str) -> Text { system.unquoted_line(text).unquoted() }
