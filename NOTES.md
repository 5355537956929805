# Notes

## Rules that must always hold
1. Every address has one place on the map, and consecutive addresses are side by side.
2. The per-pixel counts add up exactly to the size of each visible range: no address is lost or
   counted twice, at any zoom.
3. Even a single flagged address leaves a visible mark, at every zoom, and nothing covers it.
4. A label is drawn only if it fits wholly inside its own territory and can be read whole: at no zoom
   does anything cut or cover its letters. It never hides a gap in the firewall by lying over both a
   blocked address and one with no rule.
5. Without `--first-match`, an address that is both allowed and denied is hatched, and is never shown
   as simply blocked. Even one pixel of conflict can be seen, and no label or border hides it. Only
   an alert's mark can.
6. Even a single open address can be seen at every zoom, on a border too, unless a mark or a conflict
   is on it or beside it.
7. A map never misleads by being partial: a bad line stops the run, and a run never overwrites the
   user's files or mixes its pictures with another's.
8. The pointer can name any single address of the view. Its counts are exactly those of the addresses
   that it names, whatever is drawn over them.
9. On a zone, allow or deny line, a second range that stands as its own word never passes for a name.
10. With `--first-match`, every address that a rule covers is decided by exactly one line, the first.
    So the allow rows of rules.csv add up to `open`, and the deny rows to `blocked`.
11. A line is called dead exactly when it decides no address anywhere. Deleting every dead line
    leaves the same addresses open and blocked.

## Other rules

### Input
- Lines end with LF or CR LF. Any other line break inside a line, such as CR alone, is refused. The
  rest of Unicode's White_Space characters are spaces.
- A prefix with host bits set, such as 10.0.0.1/24, is refused.
- After a lone address, `to 10.0.0.9` and `mask 255.255.255.0` look like the rest of a range too. The
  refusal has its own message, which asks for one range with no spaces. After a `/32`, any remark is
  allowed, and any name that could follow a network.
- A word begins with an address if it starts with four numbers that would be read as one, whatever
  comes next. So `0.4.0.10.in-addr.arpa` is refused, and `10.0.1.256` and `1.02.3.4` aren't.
- A `zone` with no name is named after its range. An `allow` or `deny` with no name only adds color,
  and belongs to whichever territory it's in. A name has no limit on its length.
- A file that's given twice is read twice, so with `--first-match` its rules are dead the second time.
- With `--first-match`, two rules for half of IPv4 each widen the default view, and so does a `zone`
  or an `alert` for all of it.

### Pictures
- The outermost pixels of a hatched area are its outline, so one that's under three pixels wide is
  all outline. A pixel of bare ground is left around that outline, even if it's open or on a border.
- An open pixel is in its area's outline if any of the eight around it has no open address, or is
  outside the picture. That outline takes the place of a border.
- A border gives way on a pixel with no open address that touches an open area's outline, at a side
  or a corner. It doesn't where a mark or a conflict has taken that outline's place.
- Only pixels that are wholly in a territory get a border, so a territory that's smaller than a pixel
  has none of its own until a deeper zoom.
- A mark spreads two pixels past its flagged addresses.
- With `--first-match`, the legend says "first match" once, and has neither conflict entry.

### Labels
- A territory has at most one label at each zoom. Names wrap between words and are never shortened.
- A label's usual place is one of five down the middle of a room, a rectangle that's grown from one
  of its territory's six largest squares. A place with no marks or mixed ground is preferred. A name
  with no usual place gets no label.
- A place is clear if no mark, ring, outline or bare pixel around a conflict's outline is on the
  plate, and the plate hides no gap. A gap counts even in pixels that are drawn as open or hatched.
  A label may lie on the ground inside an outline.
- A label that has to move tries its usual size and then the smaller ones, each with the fewest lines
  first. The two larger sizes keep their usual distance from the border, and give up after a few
  hundred places for each wrapping. The smallest size never gives up.

### Totals, files and the page
- Overlapping ranges of one kind count an address once, except that each alert counts.
- The count of territories is the count of names in the view, even one whose addresses all belong to
  other territories.
- A control character in a file's name is escaped in the totals and under the pointer, as it is in an
  error message. rules.csv has the name as it was given.
- The rows of rules.csv end with LF. With no rules, it has just its header.
- A run that fails or is killed while writing leaves its partial folder, with no index.html.
- The page zooms two steps past its deepest tiles, or until an address is four pixels wide if that's
  farther.
