// These tests run the real main on a simulated machine.
import server/scenarios {
  CommandResult, check_concurrent, read_file, read_file_bytes, run_command, write_file,
}
import ./counts { Counts }

fn with_tool(scene: fn()) {
  files: [(Str, [u8])] = [
    ("rules", "zone 10.0.0.0/24 Lab\r\nallow 10.0.0.0/25\r\n\r\ndeny 10.0.0.120-10.0.0.139"),
    ("alerts", "alert 10.0.0.1\nalert 10.0.0.1\nalert 10.0.0.200\n"),
    ("bad", "# A comment\nallow 10.0.0.1/24\n"),
  ]
  scenarios.run(main, autostart: false, files: files, scene)
}

fn refusal(exit_code: u8, message: Str) -> CommandResult {
  CommandResult { exit_code, stderr: "territories: {message}\n" }
}

// The block that a run prints. A test gives just the numbers that aren't 0.
data Totals {
  view: Str,
  ranges: Int,
  outside: Int = 0,
  territories: Int = 0,
  counts: Counts,
  tiles: Str = "1 (zoom 0 to 0)",
}

fn Totals.text(self, after_alerts: Str = "") -> Text {
  """
    view         {@view}
    ranges       {@ranges} ({@outside} outside the view)
    territories  {@territories}
    open         {@counts.open.with_commas()}
    blocked      {@counts.blocked.with_commas()}
    conflict     {@counts.conflict.with_commas()}
    no rule      {@counts.unruled.with_commas()}
    alerts       {@counts.alerts}{after_alerts}
    tiles        {@tiles}

    """
}

fn Totals.with_first_match(self, open_alerts: Int = 0, dead: Int = 0, overruled: Int = 0) -> Text {
  @text(" ({open_alerts} on open addresses)") + "dead rules   {dead} ({overruled} overruled)\n"
}

test "the summary adds up the ranges of all the files" with scenarios {
  counts = Counts { open: 120, blocked: 12, conflict: 8, unruled: 116, alerts: 3 }
  totals = Totals {
    view: "10.0.0.0/24",
    ranges: 6,
    territories: 1,
    counts,
    tiles: "21 (zoom 0 to 2)",
  }

  stdout = totals.text()
  with_tool(() => {
    expect run_command("-o map rules alerts") == CommandResult { stdout }
  })
}

test "one open host is in the totals, even under a mark or in a /8" with scenarios {
  flagged = """
    zone 10.0.0.0/24 Lab
    deny 10.0.0.0-10.0.0.4
    allow 10.0.0.5
    deny 10.0.0.6-10.0.0.255
    alert 10.0.0.5
    alert 10.0.0.5 again
    """
  lone = "deny 10.0.0.0-10.77.3.8\nallow 10.77.3.9\ndeny 10.77.3.10-10.255.255.255\n"
  (input, blocked, alerts) = each((flagged, "255", 2), (lone, "16,777,215", 0))
  totals = """
    open         1
    blocked      {blocked}
    conflict     0
    no rule      0
    alerts       {alerts}
    """
  with_tool(() => {
    expect run_command("-o map --zoom 0", input: input).stdout.lines()[3..8].join("\n") == totals
  })
}

test "a view is widened to a square, and leaves out the rest" with scenarios {
  with_tool(() => {
    lines =
      run_command("-o map rules alerts --view 10.0.0.0/27").stdout.lines().map(line => "{line}")
    expect lines[..2] == ["view         10.0.0.0/26", "ranges       6 (2 outside the view)"]
    expect lines.has("open         64")
    expect run_command("-o map rules --view ::/0")
      == refusal(2, "--view: only IPv4 addresses can be mapped")
  })
}

test "with no files, the ranges come from standard input" with scenarios {
  with_tool(() => {
    expect run_command("-o map", input: "alert 1.2.3.4").stdout
      .starts_with("view         1.2.3.4/32\n")
    expect run_command("-o other", input: "# nothing") == refusal(1, "there are no ranges to map")
  })
}

test "empty input is refused even if the view is given" with scenarios {
  with_tool(() => {
    expect run_command(
      "-o map --view 10.0.0.0/24{each("", " --first-match")}",
      input: each("", "# nothing"),
    ) == refusal(1, "there are no ranges to map")
    expect read_file_bytes("map/index.html") is none
  })
}

test "input that can't be read stops the run" with scenarios {
  with_tool(() => {
    expect run_command("-o map rules bad")
      == refusal(1, "bad:2: the address has bits set after its prefix")
    expect run_command("-o map rules x") == refusal(2, "\"x\": no such file or folder")
    expect read_file_bytes("map/overview.png") is none
  })
}

test "a file whose lines end with CR alone isn't mapped as its first line" with scenarios {
  with_tool(() => {
    expect run_command("-o map", input: "zone 10.0.0.0/24 Lab\rallow 10.0.0.0/25\ralert 10.0.0.5\r")
      == refusal(1, "standard input:1: lines have to end with LF or CR LF")
  })
}

test "a second range on a line isn't taken for a name" with scenarios {
  (rules, line) = each(
    ("allow 10.0.0.0/24 10.0.1.0/24\n", 1),
    ("deny 10.0.1.0/24\nzone 10.0.0.0/24 Laballow 10.0.0.0/25\n", 2),
    ("deny 10.0.0.7/32 and also 10.0.1.0/24,10.0.2.0/24\n", 1),
  )
  message = "give one range to a line, or put the address in brackets, as in Lab (10.0.0.0/24)"
  with_tool(() => {
    write_file("rules.txt", rules)
    expect run_command("rules.txt -o map --zoom 0") == refusal(1, "rules.txt:{line}: {message}")
  })
}

test "brackets, comments and remarks may hold an address" with scenarios {
  input = """
    zone 10.0.0.0/24 Lab (10.0.0.0/24)
    zone 10.0.1.0/24
    allow 10.0.0.0/26 # was 10.0.9.0/26
    deny 10.0.1.0/25 Release 10.0.1
    alert 10.0.0.5/32 10.0.5.5 port 443
    """
  counts = Counts { open: 64, blocked: 128, unruled: 320, alerts: 1 }
  stdout = Totals { view: "10.0.0.0/22", ranges: 5, territories: 3, counts }.text()
  with_tool(() => {
    expect run_command("-o map --zoom 0", input: input) == CommandResult { stdout }
  })
}

test "numbered buildings are territories of their own" with scenarios {
  input = """
    zone 10.0.0.0/24 Building #1
    zone 10.0.1.0/24 Building #2 # leased
    zone 10.0.2.0/24 Building #2#old
    """
  with_tool(() => {
    expect run_command("-o map --zoom 0", input: input).stdout.lines().has("territories  2")
  })
}

test "any other # starts a comment" with scenarios {
  input = """
    #1 of 2 files
    allow 10.0.0.0/25 #4711
    zone 10.0.1.0/24 Lab #old
    zone 10.0.2.0/24 Lab# new
    zone 10.0.3.0/24 Lab # 2
    """
  with_tool(() => {
    expect run_command("-o map --zoom 0", input: input).stdout.lines()[1..4]
      == ["ranges       4 (0 outside the view)", "territories  1", "open         128"]
  })
}

test "a split range is refused, even with a thin space" with scenarios {
  message = "write one range with no spaces, as FIRST-LAST or ADDRESS/PREFIX (/32 for one address)"
  with_tool(() => {
    write_file("rules.txt", "zone 10.0.0.0/24 Lab\nalert 10.0.0.1 -\u{2009}10.0.0.9\n")
    expect run_command("rules.txt -o map --zoom 0") == refusal(1, "rules.txt:2: {message}")
  })
}

test "pasted spaces make no territory of their own" with scenarios {
  input = """
    zone 10.0.0.0/24 Head office
    zone 10.0.1.0/24 Head  office\u{a0}
    \u{3000}
    \u{202f}zone\u{a0}10.0.2.0/24\u{2003}Head\toffice
    allow 10.0.0.0/25 \u{a0}
    deny 10.0.1.0/26 \u{a0}#4711
    """
  counts = Counts { open: 128, blocked: 64, unruled: 576 }
  stdout = Totals { view: "10.0.0.0/22", ranges: 5, territories: 1, counts }.text()
  with_tool(() => {
    expect run_command("-o map --zoom 0", input: input) == CommandResult { stdout }
  })
}

test "a name with an em space has the map of one with a plain space" with scenarios {
  counts = Counts { unruled: 256 }
  stdout = Totals { view: "10.0.0.0/16", ranges: 1, territories: 1, counts }.text()
  with_tool(() => {
    for (folder, space) in [("plain", " "), ("pasted", "\u{2003}")] {
      input = "zone 10.0.0.0/24 Research{space}lab\n"
      expect run_command("-o {folder} --zoom 0 --view 10.0.0.0/16", input: input)
        == CommandResult { stdout }
    }

    for file in ["overview.png", "tiles/0/0/0.png", "index.html"] {
      is_same = read_file_bytes("pasted/{file}")
        == (read_file_bytes("plain/{file}") else panic("it's written"))
      expect is_same
    }
  })
}

test "a line separator isn't taken for a space" with scenarios {
  with_tool(() => {
    write_file("rules.txt", "zone 10.0.0.0/24 Lab\u{2028}east\n")
    expect run_command("rules.txt -o map --zoom 0")
      == refusal(1, "rules.txt:1: lines have to end with LF or CR LF")
  })
}

test "a folder that's in use is left alone" with scenarios {
  with_tool(() => {
    write_file("map/overview.png", "mine")
    expect run_command("-o map rules") == refusal(2, "map isn't empty")
    expect read_file("map/overview.png") == "mine"
  })
}

test "two runs at once never mix their maps" with scenarios {
  set_time_limit(120s)
  with_tool(() => check_concurrent("-o map --zoom 0 rules", "-o map --zoom 0 alerts"))
}

test "tiles are written down to the chosen zoom, except for blank ones" with scenarios {
  with_tool(() => {
    expect run_command("-o map alerts --zoom 3")
      == refusal(2, "--zoom: the deepest zoom for 10.0.0.0/24 is 2")
    expect run_command("-o map alerts --zoom 1").stdout.ends_with("3 (zoom 0 to 1)\n")
    names = ["0/0/0", "1/0/0", "1/0/1", "1/1/0", "1/1/1", "2/0/0"]
    expect names.filter(name => read_file_bytes("map/tiles/{name}.png") is not none)
      == ["0/0/0", "1/0/0", "1/1/0"]
  })
}

test "--counts lists a range's whole and partial pixels" with scenarios {
  with_tool(() => {
    input = "allow 10.0.0.14-10.0.0.32\nalert 10.0.0.15"
    expect run_command("-o map --view 10.0.0.0/8 --zoom 0 --counts", input: input).exit_code == 0
    expect read_file("map/counts.csv") == """
      x,y,addresses,open,blocked,conflict,no_rule,alerts
      0,0,10.0.0.0/28,2,0,0,0,1
      1,0,10.0.0.16/28,16,0,0,0,0
      1,1,10.0.0.32/28,1,0,0,0,0

      """
  })
}

test "with --first-match, the earlier file decides, in the totals and in counts.csv"
    with scenarios {
  (files, open, blocked) = each(("site base", 240, 16), ("base site", 256, 0))
  with_tool(() => {
    write_file("site", "deny 10.0.0.16/28\n")
    write_file("base", "allow 10.0.0.0/24\ndeny 10.0.0.200\n")
    expect run_command("{files} --first-match -o map --zoom 0 --counts").stdout.lines()[3..6]
      == ["open         {open}", "blocked      {blocked}", "conflict     0"]
    rows = read_file("map/counts.csv") else panic("there's no counts.csv")
    expect rows.count("/32,1,0,0,0,0\n") == open and rows.count("/32,0,1,0,0,0\n") == blocked
  })
}

test "with --first-match, only a rule for all of IPv4 is left out of the view" with scenarios {
  (lines, view) = each(
    ("allow 10.0.0.0/24\ndeny 0.0.0.0/0", "10.0.0.0/24"),
    ("allow 0.0.0.0-255.255.255.255 Internet\nalert 10.0.0.7", "10.0.0.7/32"),
    ("deny 0.0.0.0/0\nallow 0.0.0.0/0", "0.0.0.0/0"),
    ("allow 10.0.0.0/24\nzone 0.0.0.0/0", "0.0.0.0/0"),
    ("allow 10.0.0.0/24\nalert 0.0.0.0/0", "0.0.0.0/0"),
    ("allow 10.0.0.0/24\ndeny 0.0.0.1-255.255.255.255", "0.0.0.0/0"),
  )
  with_tool(() => {
    expect run_command("--first-match -o map --zoom 0", input: lines).stdout.lines()[..2]
      == ["view         {view}", "ranges       2 (0 outside the view)"]
  })
}

const default_deny = """
  zone 10.0.0.0/24 Lab
  allow 10.0.0.5
  allow 10.0.0.128/26 Web
  deny 0.0.0.0/0
  alert 10.0.0.5
  alert 10.0.0.5 again
  alert 10.0.0.190-10.0.0.193
  """

test "without --first-match, a catch-all deny widens the view and makes conflicts" with scenarios {
  counts = Counts { blocked: 4_294_967_231, conflict: 65, alerts: 6 }
  stdout = Totals { view: "0.0.0.0/0", ranges: 7, territories: 2, counts }.text()
  with_tool(() => {
    expect run_command("-o map --zoom 0", input: default_deny) == CommandResult { stdout }
  })
}

const first_match = "--first-match --out map --zoom 0"

test "with --first-match, a catch-all deny leaves the exceptions open" with scenarios {
  counts = Counts { open: 65, blocked: 191, alerts: 6 }
  totals = Totals { view: "10.0.0.0/24", ranges: 7, territories: 2, counts }
  stdout = totals.with_first_match(open_alerts: 4)
  with_tool(() => {
    write_file("rules.txt", default_deny)
    expect run_command("rules.txt {first_match}") == CommandResult { stdout }
  })
}

const edge_firewall = """
  # edge firewall
  allow 10.0.0.128/25

  allow 10.0.0.64/26
  deny 10.0.0.0/26
  allow 10.0.0.100-10.0.0.200
  deny 10.0.0.0/24 Quarantine
  allow 10.0.0.63
  deny 10.0.0.0-10.0.1.0
  zone 10.0.0.0/22 Office
  """

test "earlier lines can kill a line together, and the lowest address overrules" with scenarios {
  counts = Counts { open: 192, blocked: 65, unruled: 767 }
  totals = Totals { view: "10.0.0.0/22", ranges: 8, territories: 2, counts }
  stdout = totals.with_first_match(dead: 3, overruled: 2)
    + "rules.txt:7: deny is overruled by rules.txt:4\n"
    + "rules.txt:8: allow is overruled by rules.txt:5\n"
  with_tool(() => {
    write_file("rules.txt", edge_firewall)
    expect run_command("rules.txt {first_match}") == CommandResult { stdout }
  })
}

test "each file numbers its own lines" with scenarios {
  counts = Counts { open: 240, blocked: 16, alerts: 2 }
  totals = Totals { view: "10.0.0.0/24", ranges: 5, counts }
  stdout = totals.with_first_match(open_alerts: 1, dead: 1, overruled: 1)
    + "base.txt:2: deny is overruled by base.txt:1\n"
  with_tool(() => {
    write_file("site.txt", "deny 10.0.0.16/28\nalert 10.0.0.17\n")
    write_file("base.txt", "allow 10.0.0.0/24\ndeny 10.0.0.200\nalert 10.0.0.200\n")
    expect run_command("site.txt base.txt {first_match}") == CommandResult { stdout }
  })
}

test "a line is judged over its whole range, whatever the view" with scenarios {
  input = """
    allow 10.0.0.0/24
    deny 10.0.0.0/23
    allow 192.168.0.0/24
    deny 192.168.0.9
    alert 10.0.0.1
    alert 192.168.0.9
    """
  counts = Counts { open: 256, alerts: 1 }
  totals = Totals { view: "10.0.0.0/24", ranges: 6, outside: 3, counts }
  stdout = totals.with_first_match(open_alerts: 1, dead: 1, overruled: 1)
    + "standard input:4: deny is overruled by standard input:3\n"
  with_tool(() => {
    expect run_command("{first_match} --view 10.0.0.0/24", input: input) == CommandResult { stdout }
  })
}

test "after one catch-all, the others are dead" with scenarios {
  input = """
    allow 0.0.0.0-255.255.255.255
    deny 0.0.0.0/0
    allow 0.0.0.0/0
    """
  counts = Counts { open: 4_294_967_296 }
  totals = Totals { view: "0.0.0.0/0", ranges: 3, counts }
  stdout = totals.with_first_match(dead: 2, overruled: 1)
    + "standard input:2: deny is overruled by standard input:1\n"
  with_tool(() => {
    expect run_command(first_match, input: input) == CommandResult { stdout }
  })
}

test "with no rules, the dead ones are still counted" with scenarios {
  input = """
    zone 10.0.0.0/24 Lab
    alert 10.0.0.9
    """
  counts = Counts { unruled: 256, alerts: 1 }
  totals = Totals { view: "10.0.0.0/24", ranges: 2, territories: 1, counts }
  stdout = totals.with_first_match()
  with_tool(() => {
    expect run_command(first_match, input: input) == CommandResult { stdout }
  })
}

test "only the first ten overruled lines are printed, in input order" with scenarios {
  allows = List.filled_by(12, i => "allow 10.0.{12 - i}.0/24\n").join("")
  input = "deny 10.0.0.0/16\n{allows}deny 10.0.0.7\n"
  listed =
    List.filled_by(10, i => "standard input:{i + 2}: allow is overruled by standard input:1\n")
  counts = Counts { blocked: 65_536 }
  totals = Totals { view: "10.0.0.0/16", ranges: 14, counts }
  stdout = totals.with_first_match(dead: 13, overruled: 12) + listed.join("")
  with_tool(() => {
    expect run_command(first_match, input: input) == CommandResult { stdout }
  })
}

test "counts have commas, and line numbers don't" with scenarios {
  input =
    "\n".repeat(999) + "allow 10.0.0.0/20\nalert 10.0.0.0/21\n" + "deny 10.0.0.1\n".repeat(1001)
  with_tool(() => {
    expect run_command(first_match, input: input).stdout.lines()[7..11] == [
      "alerts       2,048 (2,048 on open addresses)",
      "tiles        1 (zoom 0 to 0)",
      "dead rules   1,001 (1,001 overruled)",
      "standard input:1002: deny is overruled by standard input:1000",
    ]
  })
}

const rules_header = "file,line,kind,status,addresses,alerts,overruled_by"

test "rules.csv has a row for each allow and deny, with what it decides in the view"
    with scenarios {
  with_tool(() => {
    write_file("edge", edge_firewall)
    write_file("more", "alert 10.0.0.60-10.0.0.70\nalert 10.0.0.70\nallow 8.8.8.8\ndeny 0.0.0.0/0")
    expect run_command("edge more {first_match} --view 10.0.0.0/24").exit_code == 0
    expect read_file("map/rules.csv") == """
      {rules_header}
      edge,2,allow,live,128,0,
      edge,4,allow,live,64,8,
      edge,5,deny,live,64,4,
      edge,6,allow,redundant,0,0,
      edge,7,deny,overruled,0,0,edge:4
      edge,8,allow,overruled,0,0,edge:5
      edge,9,deny,live,0,0,
      more,3,allow,live,0,0,
      more,4,deny,live,0,0,

      """
  })
}

test "rules.csv comes only with --first-match, even if there are no rules" with scenarios {
  with_tool(() => {
    expect run_command("alerts {first_match}").exit_code == 0
    expect read_file("map/rules.csv") == "{rules_header}\n"
    expect run_command("rules -o plain --zoom 0").exit_code == 0
    expect read_file("plain/rules.csv") is none
  })
}

test "an open gateway is counted" with scenarios {
  input = "zone 10.0.0.0/8 Company\nzone 10.77.0.0/16 Warehouse\nallow 10.77.0.1\ndeny 0.0.0.0/0\n"
  counts = Counts { open: 1, blocked: 16_777_215 }
  totals = Totals { view: "10.0.0.0/8", ranges: 4, territories: 2, counts }
  stdout = totals.with_first_match()
  with_tool(() => {
    expect run_command(first_match, input: input) == CommandResult { stdout }
  })
}

test "counts.csv adds up to the totals of a view that cuts some ranges" with scenarios {
  input = """
    zone 10.0.0.0/23 Office
    zone 10.0.2.0/24 Lab
    zone 10.0.8.0/24 Depot
    allow 10.0.1.0/25
    deny 10.0.1.64-10.0.4.9
    alert 10.0.3.255-10.0.4.0
    alert 10.0.8.1
    """
  counts = Counts { open: 64, blocked: 640, conflict: 64, unruled: 256, alerts: 1 }
  tiles = "21 (zoom 0 to 2)"
  totals = Totals { view: "10.0.0.0/22", ranges: 7, outside: 2, territories: 2, counts, tiles }
  with_tool(() => {
    expect run_command("--out map --view 10.0.0.0/23 --counts", input: input)
      == CommandResult { stdout: totals.text() }
    expect csv_column("map/counts.csv", 0).size == 1024
    expect [3, 4, 5, 6, 7].map(at => column_total("map/counts.csv", at)) == [64, 640, 64, 256, 1]
  })
}

// Returns one cell of each row after the header.
fn csv_column(path: Str, at: Int) -> List<Text> {
  text = read_file(path) else panic("it's written")
  text.lines()[1..].map(row => "{row.split(',').list()[at]}")
}

fn column_total(path: Str, at: Int) -> Int {
  csv_column(path, at).sum(cell => cell.to_int() else panic("it's a number"))
}

test "the rules of a file that's given twice are dead the second time" with scenarios {
  counts = Counts { open: 128, blocked: 128, alerts: 2 }
  totals = Totals { view: "10.0.0.0/24", ranges: 6, counts, tiles: "5 (zoom 0 to 1)" }
  stdout = totals.with_first_match(open_alerts: 2, dead: 2, overruled: 1)
    + "rules.txt:2: deny is overruled by rules.txt:1\n"
  with_tool(() => {
    write_file("rules.txt", "allow 10.0.0.0/25\r\ndeny 10.0.0.0/24\r\nalert 10.0.0.7\r\n")
    expect run_command("rules.txt rules.txt --first-match -o map --zoom 1")
      == CommandResult { stdout }
    expect csv_column("map/rules.csv", 3) == ["live", "live", "redundant", "overruled"]
  })
}

test "a name is counted even if smaller ranges own all of its addresses" with scenarios {
  input = """
    zone 10.0.0.0/24 Old
    zone 10.0.0.0/25 East
    zone 10.0.0.128/25 West
    zone 0.0.0.0/0 World
    allow 10.0.0.0/26
    """
  counts = Counts { open: 64, unruled: 4_294_967_232 }
  stdout = Totals { view: "0.0.0.0/0", ranges: 5, territories: 4, counts }.with_first_match()
  with_tool(() => {
    expect run_command(first_match, input: input) == CommandResult { stdout }
  })
}

test "the last address is a map by itself" with scenarios {
  counts = Counts { alerts: 1 }
  stdout =
    Totals { view: "255.255.255.255/32", ranges: 1, counts, tiles: "21 (zoom 0 to 2)" }.text()
  with_tool(() => {
    expect run_command("--out map", input: "alert 255.255.255.255") == CommandResult { stdout }
  })
}

test "a run that's refused changes no file" with scenarios {
  (arguments, input, exit_code, message) = each(
    ("--out mine", "zone 10.0.0.0/24 Lab\n", 2, "mine isn't empty"),
    (
      "--out map --zoom 5",
      "zone 10.0.0.0/16 Site\n",
      2,
      "--zoom: the deepest zoom for 10.0.0.0/16 is 4",
    ),
    ("--out map --view 10.0.0.0/24", "# nothing yet\n\n", 1, "there are no ranges to map"),
    ("good.txt bad.txt --out map", "", 1, "bad.txt:3: the address has bits set after its prefix"),
  )
  with_tool(() => {
    write_file("mine/notes.txt", "mine\n")
    write_file("good.txt", "zone 10.0.0.0/24 Lab\n")
    write_file("bad.txt", "# exported\n\nallow 10.0.0.1/24\n")
    before = all_files()
    expect run_command(arguments, input: input) == refusal(u8(exit_code), message)
    expect all_files() == before
  })
}

fn all_files() -> Map<Text, List<u8>> { scenarios.main_host().edit_disk(disk => disk.files) }
