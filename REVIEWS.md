# Reviews

## 2027-01-08, at 45544b3

### What was tried
- 1,000 random maps, on views from one address to all of IPv4, with and without `--first-match`,
  against a model written for this review. The totals, rules.csv, samples of counts.csv, and every
  mark and outline at zooms 0 to 2 matched. All 6,586 labels read back whole, inside their own
  territories. Compared with the program before labels moved (04294a7), no label moved needlessly,
  and none was dropped while it had a clear place.
- About 44,000 positions of the page's pointer matched counts.csv, in Node. No browser was tried.
- 40 large maps, with up to 2.2 million lines, crowded territories and names of up to 180,000 words.
  The slowest took 13 s, and none took much over 1.6 times as long as before.
- Odd lines and file names, a byte order mark, a file given twice, links, four runs into one folder,
  a killed run, full standard output, and the program's own output as its input.

No wrong count, panic or lost file was found.

### Bugs
1. **A label that moves can hide a gap between two deny rules.** With `--out map --zoom 0`:

       zone 10.0.0.0/12 Payments
       deny 10.0.0.0-10.3.16.242
       deny 10.3.16.244-10.15.255.255
       alert 10.14.169.90
       alert 10.13.170.86
       alert 10.8.0.0
       alert 10.8.255.14
       alert 10.9.84.16

   No rule covers 10.3.16.243. Its pixel should show in the overview, since a label "never hides a
   gap in the firewall" (NOTES.md, rule 4), and nearly all the territory is plain blue. But
   "Payments" moves off the alerts and puts a letter on that pixel. The overview's map is the same,
   pixel for pixel, as with one `deny 10.0.0.0/12`. At 04294a7 the two differ. The totals do say
   `no rule 1`. If rule 4 is meant only for allowed addresses, it needs to say so.

2. **A Unicode space doesn't end a word of a name, except in the check for a second range** (minor).
   NOTES.md says that any Unicode space does, and that names wrap between words.
   - `printf 'zone 10.0.0.0/24 Research\xe2\x80\x83lab\n'`, with `--view 10.0.0.0/16`, has an em
     space. The overview should have a label of two lines, as it does with a plain space. It has
     none. U+3000 does the same.
   - `printf 'zone 10.0.0.0/24 Lab\nallow 10.0.0.0/25 \xc2\xa0\n'` ends with a no-break space, as
     pasted text may. That `allow` has no word of a name, so it should only add color, for
     `territories 1`. The program prints `territories 2`, takes half of Lab away, and labels that
     half with a box.

### For the owner to decide
README.md or NOTES.md allows each of these, but they could hurt.
- **Names vanish without a message,** though the ticket asks for the same names as before. It takes
  no alerts: `zone 10.0.0.0/24 Payments` and `allow 10.0.0.0/25`, with `--view 10.0.0.0/16`, had a
  cut label in the overview and now has none. The random maps, many of them crowded, lost 494
  labels this way, about 7%. A pasted overview has no pointer to fall back on. This is NOTES.md's
  open question.
- **A name can be left out though there's room.** With `--view 10.0.0.0/16`,
  `zone 10.0.65.0-10.0.66.255 Engineering` has a label in the overview. Give the same name to the
  /24s at 10.0.0.0, 10.0.8.0, 10.0.16.0, 10.0.24.0, 10.0.32.0 and 10.0.40.0 too, and it has none.
  The random maps had 3 such misses.
- **A second range can still be lost without a message.** Each of these exits with 0, and maps only
  its first range:
  - `allow 10.0.0.0/24 ,10.0.1.0/24` and `allow 10.0.0.0/24 -10.0.5.0/24`
  - `allow 10.0.0.0/24 2001:db8::/32`, though a line of IPv6 alone is refused
  - `alert 10.0.0.1 xallow 10.0.0.0/24`, which `cat` makes of a file of alerts with no last newline
    and a file of rules
- **Names that look the same can be different territories.** `Head office` with one space, with two
  and with a tab gives `territories 3`.
- **An alert whose remark is a web path can stop the run.** `alert 10.0.0.1 /404.html` is refused as
  a split range, though `alert 10.0.0.1 /.env` is fine. Writing the address with /32 gets past it.

## 2027-01-08, second review, at 427e42b
The code is the same as in the review above, so its findings still stand and aren't repeated.

### What was tried
- The deep zooms. 605 random maps, with ranges crowded on tile corners and on the ends of IPv4, with
  and without `--first-match`, against a new model. About 13,000 tiles from zooms 0 to 12 matched in
  every pixel: shades, hatch, borders, outlines, marks and plates. So did the blank tiles that were
  sampled. All 10,061 labels read back whole, across tile edges too.
- Whether small things can be seen among the colors that are really beside them, and whether the
  page's deepest zoom answers what README.md says it does. That was in Node, as there's no browser.
- About 70 odd lines, 35 odd options and paths, markup and odd Unicode in names and file names, CR LF,
  one core, and writes that fail on a limit of file size or of open files.
- 13 large inputs, such as a million lone open hosts under one label, a million nested names, 65,536
  crowded territories at zoom 8, and 40,000 files. The slowest took 8 s.

No wrong count, cut label, panic or lost file was found.

### Bugs
1. **One open host is almost invisible when it's on a border,** where a subnet's gateway usually is.
   With `--first-match --out map`:

       zone 10.0.0.0/8 Company
       zone 10.77.0.0/16 Warehouse
       allow 10.77.0.1
       deny 0.0.0.0/0

   The host should stand out: "Even a single open address can be seen at every zoom" (NOTES.md, rule
   8), and no mark or conflict is near. It's one orange pixel, at (127, 703) in the overview, set
   into a pale border. The pixels on all four of its sides, and two of the four diagonal ones, have
   a contrast of 1.22 to 1 with it, at zooms 0 to 3. The owner's ticket at 974bcaa called 1.3 to 1
   "almost invisible". With a named zone for each /16 of 10.0.0.0/8, seven of the eight are like
   that, and I couldn't find the host by eye. Among named /24s it's all eight, at zooms 0 and 1.
   README.md's 3 to 1 holds only against plain ground, and doesn't say that borders are left out.

2. **A split range passes without a message if it has a thin space** (minor). README.md and NOTES.md
   say that a lone address followed by what looks like the rest of a range is refused. It is with a
   plain or a no-break space, but not with U+2009 or U+202F, which typeset text puts beside a dash.
   - `printf 'alert 10.0.0.1 -\xe2\x80\x8910.0.0.9\n'` should exit with 1. It exits with 0 and prints
     `alerts 1`, so eight flagged addresses have no mark.
   - `printf 'allow 10.0.0.1 -\xe2\x80\xaf9\n'` should too. It prints `open 1`.

3. **The default zoom can stop far short of what's promised** (minor). README.md and `--help` say
   that it's the last with at most 1,024 tiles. Map the output of
   `for i in $(seq 200); do echo "alert $i.16.0.2"; echo "alert $i.80.0.2"; done`. The default should
   be zoom 12, since `--zoom 12` shows that zooms 9 to 12 have 400 tiles each. The program stops at
   zoom 5. Zooms 6 to 8 have about 1,200 each.

4. **An empty folder is refused if its path ends in `/.`** (minor). After `mkdir map`, `--out map/.`
   should write the map, as `--out .` does inside it. It exits with 3, and the message has "(an
   invalid path, such as one with a name that's empty, . or .., or contains a slash)" for the path.

### For the owner to decide
- **On a map of all of IPv4, the pointer can't always tell whether a flagged host is open,** though
  README.md says that's how to tell. Two private networks and a catch-all are enough. With
  `--first-match`, map `zone 10.0.0.0/8 Company`, `zone 192.168.0.0/16 Lab`, `allow 10.0.0.5`,
  `deny 0.0.0.0/0` and `alert 10.0.0.5`. Then allow 10.0.0.6 in place of 10.0.0.5. The pictures are
  the same, and fully zoomed in, both pages say `10.0.0.4/30 Company: open 1, blocked 3, alerts 1`
  and cite the same lines. It takes another run, with `--view` or a deeper `--zoom`.
- **`no rule 0` doesn't mean that every address has a rule.** `deny 10.0.0.0/17` and
  `deny 10.0.192.0/18` leave 16,384 addresses of their view with none, and print `no rule 0`, because
  only addresses in a `zone` count. The given cases ask for that, but README.md doesn't say it.
- **A small gap between denies can't be seen even with no label on it.** With
  `zone 10.0.0.0/8 Company`, deny all of it but 10.77.3.9. The gap is one pixel of the overview, at
  1.11 to 1 with the blue around it. So mending the first review's bug 1 won't make it visible.
- **Territories of one or two pixels are all border,** in colors that the legend doesn't have. Blocked
  and no-rule ones then differ by only 1.13 to 1. That's every named /24 of a /8 at zooms 0 and 1.
- **A `#` before a letter still joins two territories without a message.** Zones named `Rack #A1` and
  `Rack #B1` become one, "Rack", as README.md says they will.
