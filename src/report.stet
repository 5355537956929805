// What a first match tells the user about their rules, which it cites by file and line number.
import system
import ./ranges { Input }
import ./rules { Rule }

const overruled_lines_printed = 10

pub data Report { input: read Input, rules: List<Rule> }

pub fn Report.open_alerts(self) -> Int {
  @rules.sum(rule => if rule.kind is :allow { rule.share.alerts } else { 0 })
}

// Counts the dead lines, and lists the first few that are overruled.
pub fn Report.dead_rules(self) -> Text {
  dead = @rules.count(rule => rule.status is not :live)
  var overruled = 0, listed = ""
  for rule in @rules {
    :overruled(other) = rule.status else continue
    overruled += 1
    if overruled <= overruled_lines_printed {
      listed.add("\n{@cite(rule.line)}: {rule.kind.name} is overruled by {@cite(other)}")
    }
  }

  "dead rules   {dead.with_commas()} ({overruled.with_commas()} overruled){listed}"
}

fn Report.cite(self, line: Int) -> Text {
  origin = @input.origins[line]
  "{shown_name(@input.files[origin.file])}:{origin.line_number}"
}

// A file's name as an error message has it, with any line break or control character escaped.
fn shown_name(file: Str) -> Text { system.unquoted_line(file).unquoted() }
