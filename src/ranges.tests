const network = Span { start: 0x0a00_0400, end: 0x0a00_0500 }

expect parse_span("10.0.4.0/24") == network
expect parse_span("10.0.4.0-10.0.4.255") == network
expect parse_span("0.0.0.0/0") == Span { start: 0, end: 1 << 32 }
expect parse_span("255.255.255.255") == Span { start: (1 << 32) - 1, end: 1 << 32 }
expect parse_span("10.0.4.1/24") fails :host_bits
expect parse_span("10.0.4.1-10.0.4.0") fails :backward
expect parse_span("2001:db8::/32") fails :ipv6

test "malformed ranges are refused" {
  text = each("", "10.0.4", "10.0.4.256", "010.0.4.0", "10.0.4.0/", "0.0.0.0/33", "10.0.4.0-")
  expect parse_span(text) fails :bad_range
}

expect parse_line(" \t") is none
expect parse_line("# zone 10.0.4.0/24") is none
expect parse_line("deny 10.0.4.0/24 # old") == Range { kind: :deny, span: network }

expect parse_line(" allow\t10.0.4.0/24  Guest wifi ")
  == Range { kind: :allow, span: network, name: "Guest wifi" }

expect parse_line("zone 10.0.4.0/24") == Range { kind: :zone, span: network, name: "10.0.4.0/24" }
expect parse_line("alert 10.0.4.0/24 port scan") == Range { kind: :alert, span: network }
expect parse_line("permit 10.0.4.0/24") fails :bad_kind
expect parse_line("allow") fails :bad_range
expect parse_line(concat(["zone 10.0.4.0/24 ", [0xff]])) fails :not_utf8

test "a range with a space in it isn't taken for one address and a name" {
  rest = each(
    "- 10.0.4.9",
    "-10.0.4.9 Lab",
    "/24",
    "255.255.255.0",
    "– 10.0.4.9",
    "to 10.0.4.9",
    "- 9",
    "mask 255.255.255.0",
    "10.0.4.1, 10.0.4.2",
  )
  expect parse_line("allow 10.0.4.0 {rest}") fails :split_range
}

// Ways to write a range that come from documents, spreadsheets and other programs.
const gaps: List<Text> = [" ", "\t", "  ", " \u{a0}"]

const spellings: List<Text> = [
  "", "-", "--", "‑", "–", "—", "−", "~", "..", "…", ",", ";", "/", "to", "TO", "through", "thru",
  "and", "mask", "Mask:", "netmask=", "subnet mask",
]

test "a line with a second address is never mapped as its first alone" (
  a: u32,
  b: u32,
  kind: Kind,
  picks: [u8; 3],
) {
  (first, second) = (addr.Addr.v4(a), addr.Addr.v4(b))
  (before, after) = (gaps[picks[0] % 4], (gaps + [""])[picks[1] % 5])
  ending = ["", " Lab", ", 10.0.4.9", "/32", "-255.255.255.255", ": Lab"][picks[2] % 6]
  for link in spellings {
    expect parse_line("{kind} {first}{before}{link}{after}{second}{ending}") fails :split_range
  }
}

// Each way to write a range, starting at this address.
fn written_ranges(address: u32) -> List<Text> {
  (first, base) = (addr.Addr.v4(address), addr.Addr.v4(address & 0xffff_ff00))
  ["{first}", "{first}/32", "{base}/24", "{first}-255.255.255.255"]
}

test "a range that's a word of its own is never part of a name" (a: u32, b: u32, picks: [u8; 4]) {
  kind = each(Kind.zone, Kind.allow, Kind.deny)
  before = ["", "Lab", "Laballow", "Zürich, and also", "v1.2", "(old"][picks[0] % 6]
  gap = (gaps + ["\u{a0}", "\u{2009}", "\u{3000}"])[picks[1] % 7]
  after = ["", " Lab", ",10.0.2.0/24", ".", "..9", ":443", "deny", ")"][picks[2] % 8]
  first = written_ranges(a)[picks[3] % 4]
  for second in written_ranges(b) {
    expect parse_line("{kind} {first} {before}{gap}{second}{after}") fails _

    // It's the same text, where it can't be taken for a range that was mapped.
    expect parse_line("{kind} {first} Lab ({second})")?.name == "Lab ({second})"
    expect parse_line("{kind} {first} Lab # {second}")?.name == "Lab"
    expect parse_line("alert {first} from {second}") == parse_line("alert {first}")
  }
}

test "numbers that aren't a whole address can be in a name" {
  word = each("10.0.1", "10.0.1.", "10.0.1.256", "10.0.1.1000", "1.02.3.4", "v10.0.1.0", "10..0.1")
  expect parse_line("deny 10.0.4.0/24 Release {word}")?.name == "Release {word}"
}

test "ordinary names and remarks aren't taken for the rest of a range" {
  text = each(
    "- printer",
    "– 3rd floor",
    "443",
    "top 10",
    "to do",
    "Subnet 4",
    "(10.0.4.0)",
    "/admin probed",
  )
  expect parse_line("allow 10.0.4.0 {text}")?.name == text
  expect parse_line("alert 10.0.4.0 {text}")?.span.size() == 1
}

test "a word that begins with an address is fine in a remark, but not in a name" {
  text = each("0.4.0.10.in-addr.arpa", "NAT for 203.0.113.7", "-> 203.0.113.7", "203.0.113.7:443")
  expect parse_line("allow 10.0.4.0 {text}") fails :second_range
  expect parse_line("alert 10.0.4.0 {text}")?.span.size() == 1
}

test "a number after a dash ends a range, unless it begins a remark" {
  expect parse_line(each("allow 10.0.4.0 - 9 Lab", "alert 10.0.4.0 to 9")) fails :split_range
  expect parse_line("alert 10.0.4.0 - 9 failed logins")?.span.size() == 1
}

expect parse_line("allow 10.0.4.0/32 to 203.0.113.7") fails :second_range
expect parse_line("allow 10.0.4.0/32 - 9")?.name == "- 9"
expect parse_line("alert 10.0.0.5 to 8.8.8.8") fails :split_range
expect parse_line("alert 10.0.0.5/32 to 8.8.8.8")?.span.size() == 1

test "a name reads back whole, whatever comment follows it" (picks: List<u8>, kind: Kind) {
  pieces = [" #1", "#2", " #03b", " east", "\t#9", " é", " 7"]
  name = "B" + picks.map(pick => pieces[pick % 7]).join("")
  comment = each("", "#", " #", "#old", " # 2", "##1", " #-1", " #٣", " # was #1 at 10.0.9.0/24")
  expect parse_line("{kind} 10.0.4.0/24 {name}{comment}") == Range {
    kind,
    span: network,
    name: if kind is :alert { none } else { name.replace("\t", " ") },
  }
}

test "outside a name, a # starts a comment even before a digit" (kind: Kind) {
  bare = each("", "{kind} 10.0.4.0/24", "{kind} 10.0.4.7", "alert 10.0.4.7 case")
  expect parse_line("{bare}{each("#4711", " #1 Lab", "\t#2 10.0.9.0/24")}") == parse_line(bare)
}

// A number doesn't hide what follows it, or let the rest of a range pass for a remark.
expect parse_line("zone 10.0.4.0/24 Building #1 10.0.5.0/24") fails :second_range
expect parse_line("alert 10.0.4.0 - 9 #1") fails :split_range

test "any range reads back" (a: u32, b: u32) {
  (first, last) = (min(a, b), max(a, b))
  expect parse_span("{addr.Addr.v4(first)}-{addr.Addr.v4(last)}")
    == Span { start: first, end: Int(last) + 1 }
}

test "a damaged line is read or refused, without a panic" (position: u8, byte: u8) {
  var line = copy each("zone 255.255.255.0/24 Lab", "deny 1.2.3.4-255.255.255.255").bytes
  line[Int(position) % line.size] = byte
  _ = parse_line(line) catch _ { none }
}

test "whatever breaks a line, the range after the break isn't dropped" (address: u32, kind: Kind) {
  first = each("", "# old", "deny 10.0.4.0/24", "zone 10.0.4.0/24 Lab", "alert 10.0.4.0 beacon")
  line_break = each("\r", "\u{b}", "\u{c}", "\u{85}", "\u{2028}", "\u{2029}")
  second = "{kind} {addr.Addr.v4(address)}"
  found = parse_line("{first}{line_break}{second}") catch _ { return }
  expect first.is_empty() and found == parse_line(second)
}

// Converting a file's line ends twice leaves a spare CR, which hides nothing.
expect parse_line("deny 10.0.4.0/24\r") == Range { kind: :deny, span: network }

// Unicode's White_Space characters, apart from those that break a line.
const spaces =
  " \t\u{a0}\u{1680}\u{2000}\u{2001}\u{2002}\u{2003}\u{2004}\u{2005}\u{2006}\u{2007}".char_list()
    + "\u{2008}\u{2009}\u{200a}\u{202f}\u{205f}\u{3000}".char_list()

// One space or more.
data Gap { first: u8, more: List<u8> }

fn Gap.text(self) -> Text {
  ([@first] + @more).map(pick => "{spaces[Int(pick) % spaces.size]}").join("")
}

type Outcome = accepted(Range?) | refused(Problem)

fn outcome(line: [u8]) -> Outcome {
  :accepted(parse_line(line) catch problem { return :refused(problem) })
}

test "any run of spaces, anywhere on a line, means what one plain space does" (
  kind: Kind,
  rest: List<(u8, Gap?)>,
  around: [Gap?; 3],
) {
  words: [[u8]] = [
    "Lab",
    "voilà",
    "-",
    "to",
    "9",
    "/24",
    "mask",
    "10.0.4.9",
    "#",
    "#1",
    "\r",
    "\u{2028}",
    [0xe2, 0x80],
    [0xa0],
  ]
  start = each("", "10.0.4.0", "10.0.4.0/24")
  pieces: List<([u8], Gap?)> = [("", around[0]), (kind.name, around[1]), (start, around[2])]
  var plain = List<u8>(), pasted = List<u8>()
  for (word, gap) in pieces + rest.map(((pick, gap)) => (words[Int(pick) % words.size], gap)) {
    plain.extend(word)
    pasted.extend(word)
    if gap is some(run) {
      plain.push(' ')
      pasted.extend(run.text())
    }
  }

  expect outcome(pasted) == outcome(plain)
}

test "a name keeps its words, with one plain space between them" (words: List<(Char, Gap)>) {
  var line = "zone 10.0.4.0/24 A", name = "A"
  for (letter, gap) in words {
    if letter.is_space() or letter == '#' { continue }
    line.add("{gap.text()}{letter}")
    name.add(" {letter}")
  }

  expect parse_line(line)?.name == name
}
