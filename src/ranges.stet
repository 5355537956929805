// The input: a line for each range, as in `allow 10.0.4.0/24 Guest wifi`.
import addr
import ./squares { Span, address_count, everything }

pub type Kind = zone | allow | deny | alert

// `name` is the territory that the range belongs to, if it has one.
pub data Range { kind: Kind, span: Span, name: Text? = none }

// Where a range was written. `file` is an index in the input's `files`.
pub data Origin { file: Int, line_number: Int }

// All that was read, in order. Each range has its origin at the same index.
pub data Input { files: List<Text> = [], ranges: List<Range> = [], origins: List<Origin> = [] }

pub fn Range.is_rule(self) -> Bool { @kind is :allow | :deny }

// What happens to an address that several rules cover: they all count, or the first one decides.
pub type Policy = all_matches | first_match

pub table Problem | message: LogLine {
  bad_kind        | "a line has to start with zone, allow, deny or alert"
  bad_range       | "expected a range such as 10.0.0.7, 10.0.0.0/24 or 10.0.0.7-10.0.0.99"
  host_bits       | "the address has bits set after its prefix"
  backward        | "the range ends before it starts"
  split_range     | "write one range with no spaces, as FIRST-LAST or ADDRESS/PREFIX (/32 for one address)"
  second_range    | "give one range to a line, or put the address in brackets, as in Lab (10.0.0.0/24)"
  ipv6            | "only IPv4 addresses can be mapped"
  line_break      | "lines have to end with LF or CR LF"
  not_utf8        | "the name isn't UTF-8"
}

// Returns the span from the lowest address to the highest, or none if there are no ranges. In a
// first match, it leaves out a rule for all of IPv4, unless there's nothing else.
pub fn extent(all: [Range], policy: Policy) -> Span? {
  claim (result is none) == all.is_empty()

  if all.is_empty() { return none }
  var start = address_count, end = 0
  for range in all {
    if policy is :first_match and range.is_catch_all() { continue }
    start = min(start, range.span.start)
    end = max(end, range.span.end)
  }

  if start < end { Span { start, end } } else { everything.span() }
}

fn Range.is_catch_all(self) -> Bool { @is_rule() and @span == everything.span() }

// An editor may show these as the end of a line. The range after one would pass for a name, a
// remark or a comment.
const other_breaks: List<Text> = ["\r", "\u{b}", "\u{c}", "\u{85}", "\u{2028}", "\u{2029}"]

// Returns none for a line that's blank or only a comment.
pub fn parse_line(line: [u8]) -> Range? fails Problem {
  spaced = with_plain_spaces(line)
  text = spaced.trim()
  if other_breaks.any(other => text.contains(other)) { fail :line_break }
  head = text.cut('#').0.trim_end()  // Only a name can go on past a #.
  (first_word, after_kind) = cut_word(head)
  if first_word.is_empty() { return none }
  kind = Kind.from_name(first_word.utf8() else fail :bad_kind) else fail :bad_kind
  (range, rest) = cut_word(after_kind)
  span = parse_span(range)
  if addr.parse(range) is not none and continues_range(rest, kind) { fail :split_range }

  // An alert is a mark and not a territory, so whatever follows it is only a remark.
  if kind is :alert or (rest.is_empty() and kind is not :zone) { return Range { kind, span } }
  written = if rest.is_empty() { range } else { cut_name(text[head.size - rest.size..]) }
  name = written.utf8() else fail :not_utf8
  if not rest.is_empty() and has_address_word(name) { fail :second_range }
  Range { kind, span, name }
}

// Turns each run of Unicode spaces into one plain space, which is then the only kind that the rest
// has to know. It keeps line breaks, and bytes that aren't UTF-8, which a remark may have.
fn with_plain_spaces(line: [u8]) -> List<u8> {
  var spaced = List<u8>(), at = 0
  spaced.reserve(line.size)
  while at < line.size {
    if space_at(line, at) is some(size) {
      if spaced.last() != ' ' { spaced.push(' ') }
      at += size
    } else {
      end = line.skip(at + 1, visible_ascii)
      spaced.extend(line[at..end])
      at = end
    }
  }

  spaced
}

const visible_ascii = ascii_set_where(c => c is '!'..='~')

// Returns the size in bytes of the space that starts here, if one does.
fn space_at(line: [u8], at: Int) -> Int? {
  (character, size) = try line.decode_char(at)
  is_space = character.is_space() and not other_breaks.any(other => line[at..].starts_with(other))
  if is_space { size } else { none }
}

// Returns the name that the text begins with. It ends at the first # that has no digit after it.
fn cut_name(text: [u8]) -> [u8] {
  var end = text.find_or_end('#')
  while text.get(end + 1) is some(next) and next.is_digit() {
    end += 1 + text[end + 1..].find_or_end('#')
  }

  text[..end].trim_end()
}

// Such a word may be a second range, or what's left of a line that ran into this one.
fn has_address_word(name: Str) -> Bool {
  name.has('.') and name.words().any(word => begins_with_address(word))
}

fn begins_with_address(word: [u8]) -> Bool {
  number = word[..word.skip(0, dotted_digits)]
  var end = 0, dots = 0
  for byte in number {
    dots += Int(byte == '.')
    if dots == 4 { break }
    end += 1
  }

  dots >= 3 and addr.parse(number[..end]) is not none
}

// What may come between a range's first address and the rest of it.
const dashes: List<Text> = [
  "-", "‐", "‑", "‒", "–", "—", "−", "~", ".", "…", "to", "through", "thru",
]

const masks: List<Text> = ["/", "mask:", "mask", "netmask"]
const links = dashes + masks + [" ", ",", ";", "=", "and", "subnet"]

const dotted_digits = ascii_set("0123456789.")

// Whether the text after a lone address looks like the rest of a range, as in "to 10.0.0.9", "- 9",
// "/24" or "255.255.255.0". Taking that for a name would quietly map just one address.
fn continues_range(rest: [u8], kind: Kind) -> Bool {
  var text = rest, has_dash = false, has_mask = false
  while links.first_where(link => text.starts_with_no_case_ascii(link)) is some(link) {
    if dashes.has(link) { has_dash = true }
    if masks.has(link) { has_mask = true }
    text = text[link.size..]
  }

  if addr.parse(cut_word(text).0) is not none { return true }
  end = text.skip(0, dotted_digits)
  (number, after) = (text[..end], text[end..])
  if number.is_empty() { return false }
  if has_mask { return true }

  // These are a word such as "3rd", or a peer's address and port.
  if after is [next, ..] and next.is_letter() { return false }
  if after is [':', next, ..] and next.is_digit() { return false }

  // A remark may begin with a count, as in "- 9 failed logins".
  number.count(byte => byte == '.') >= 3 or (has_dash and (kind is not :alert or after.is_empty()))
}

// Returns the first word, and what follows the space after it.
fn cut_word(text: [u8]) -> ([u8], [u8]) {
  (word, rest) = text.cut(' ')
  (word, rest else "")
}

pub fn parse_span(text: [u8]) -> Span fails Problem {
  if text.cut('-') is (first, some(last)) {
    start = parse_address(first)
    end = parse_address(last) + 1
    if end <= start { fail :backward }
    return Span { start, end }
  }

  (first, prefix) = text.cut('/')
  start = parse_address(first)
  size = if prefix is some(digits) { network_size(digits) } else { 1 }
  if start % size != 0 { fail :host_bits }
  Span { start, end: start + size }
}

fn network_size(prefix: [u8]) -> Int fails Problem {
  length = prefix.parse_digits(10) else fail :bad_range
  if length > 32 { fail :bad_range }
  1 << (32 - Int(length))
}

fn parse_address(text: [u8]) -> Int fails Problem {
  match addr.parse(text) {
    some(:v4(address)) => Int(address)
    some(:v6(_, _)) => fail :ipv6
    none => fail :bad_range
  }
}
