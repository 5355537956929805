# Notes

## Rules that must always hold
1. Every address has one place on the map, and consecutive addresses are side by side.
2. The per-pixel counts add up exactly to the size of each visible range: no address is lost or
   counted twice, at any zoom.
3. Even a single flagged address leaves a visible mark, at every zoom, and nothing covers it.
4. A label is drawn only if it fits wholly inside its own territory, and it never hides a gap in the
   firewall. No label lies over both a blocked address and one with no rule.
5. Without `--first-match`, an address that is both allowed and denied is hatched, and is never shown
   as simply blocked. Even one pixel of conflict can be seen, and no label or border hides it. Only
   an alert's mark can.
6. A map never misleads by being partial: a bad line stops the run, and a run never overwrites my
   files or mixes its pictures with another's.
7. The counts under the pointer are exactly those of the addresses that it names, whatever is drawn
   over them.
8. Even a single open address can be seen at every zoom, on a border too, unless a mark or a conflict
   is on it or beside it.
9. On a zone, allow or deny line, a second range that stands as its own word never passes for a name.
10. With `--first-match`, every address that a rule covers is decided by exactly one line, the first.
    So the allow rows of rules.csv add up to `open`, and the deny rows to `blocked`.
11. A line is called dead exactly when it decides no address anywhere. Deleting every dead line
    leaves the same addresses open and blocked.
12. Every label that's drawn can be read whole, at every zoom: nothing cuts or covers any of its
    letters.
13. The pointer can name any single address of the view.

## Other rules
- A `zone` with no name is named after its range. An `allow` or `deny` with no name only adds color,
  and belongs to whichever territory it's in.
- A prefix with host bits set, such as 10.0.0.1/24, is refused. So is a lone address followed by
  what looks like the rest of a range, such as `to 10.0.0.9`, `- 9` or `mask 255.255.255.0`, which
  would otherwise pass for a name. That has its own message, which asks for one range with no
  spaces. After a `/32`, any remark is allowed, and any name that could follow a network.
- A space is any of Unicode's White_Space characters that isn't a line break. One with no width, such
  as U+200B, isn't among those, and is read like a letter.
- A word begins with an address if it starts with four numbers that would be read as one, whatever
  comes next. So `0.4.0.10.in-addr.arpa` is refused, and `10.0.1.256` and `1.02.3.4` aren't.
- Lines end with LF or CR LF. Any other line break inside a line, such as CR alone, is refused.
- Overlapping ranges of one kind count an address once, except that each alert counts.
- A pixel is hatched if even one of its addresses is in conflict. The outermost pixels of a hatched
  area are its bright outline, so one that's under three pixels wide is all outline. Labels and
  borders leave a pixel of bare ground around that outline.
- An open pixel is in its area's outline if any of the eight around it has no open address, or is
  outside the picture. That outline takes the place of a border. The bare pixel around a conflict's
  outline stays bare, even if it's open. Inside an open area's outline, the ground keeps its shade,
  and a label may lie over it.
- A pixel with no open address that touches an open area's outline, at a side or a corner, has no
  border. Where a mark or a conflict has taken that outline's place, the border stays.
- A mark spreads two pixels past its flagged addresses. It hides the ground under it.
- A label's usual place is one of five down the middle of a room in its territory, by preference one
  with no marks or mixed ground. It stays there if that's clear.
- A place isn't clear if a mark, its ring, an outline or the bare pixel around a conflict's outline
  would be on any pixel of the plate. Nor is it if the plate's pixels have both a blocked address and
  one with no rule, even where those pixels are drawn as open or hatched.
- A label whose usual place isn't clear moves to one that is, anywhere in its territory. It tries its
  usual size and then the smaller ones, each with the fewest lines first. The two larger sizes keep
  their usual distance from the border, and give up after a few hundred places for each wrapping. The
  smallest size never gives up, so the name is kept if any wrapping has a clear place.
- Only pixels that are wholly in a territory are outlined, so one smaller than a pixel has no border
  of its own until a deeper zoom.
- A territory has at most one label at each zoom. Names wrap between words and are never shortened.
  The search for its usual place starts from its six largest squares, so it can miss one that would
  fit. A name with no usual place gets no label.
- The page zooms two steps past its deepest tiles, or until an address is four pixels wide if that's
  farther.
- A name has no limit on its length. A huge one gets its label by the same rules.
- The count of territories is the count of names in the view, even one whose addresses all belong to
  other territories.
- With `--first-match`, only a single `allow` or `deny` line of all of IPv4 is left out of the default
  view. A `zone` or an `alert` of all of IPv4 still widens it, and so do two rules of half each.
- With `--first-match`, the legend says "first match" once, and has neither conflict entry.
- A control character in a file's name is escaped in the totals and under the pointer, as it is in an
  error message. rules.csv has the name as it was given, and its rows end with LF.
- rules.csv is as much a part of a finished map as any picture. With no rules, it has just its header.
- A file that's given twice is read twice, so with `--first-match` its rules are dead the second time.
- A run that fails or is killed while writing leaves its partial folder, with no index.html.
