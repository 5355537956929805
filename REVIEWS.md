# Reviews

## 2027-01-08, at 45544b3

### What was tried
- 1,000 random maps, on views from one address to all of IPv4, with and without `--first-match`,
  against a model written for this review. The totals, rules.csv, samples of counts.csv, and every
  mark and outline at zooms 0 to 2 matched. All 6,586 labels read back whole, inside their own
  territories. Compared with the program before labels moved (04294a7), no label moved needlessly,
  and none was dropped while it had a clear place.
- About 44,000 positions of the page's pointer matched counts.csv, in Node. No browser was tried.
- 40 large maps, with up to 2.2 million lines, crowded territories and names of up to 180,000 words.
  The slowest took 13 s, and none took much over 1.6 times as long as before.
- Odd lines and file names, a byte order mark, a file given twice, links, four runs into one folder,
  a killed run, full standard output, and the program's own output as its input.

No wrong count, panic or lost file was found.

### Bugs
1. **A label that moves can hide a gap between two deny rules.** With `--out map --zoom 0`:

       zone 10.0.0.0/12 Payments
       deny 10.0.0.0-10.3.16.242
       deny 10.3.16.244-10.15.255.255
       alert 10.14.169.90
       alert 10.13.170.86
       alert 10.8.0.0
       alert 10.8.255.14
       alert 10.9.84.16

   No rule covers 10.3.16.243. Its pixel should show in the overview, since a label "never hides a
   gap in the firewall" (NOTES.md, rule 4), and nearly all the territory is plain blue. But
   "Payments" moves off the alerts and puts a letter on that pixel. The overview's map is the same,
   pixel for pixel, as with one `deny 10.0.0.0/12`. At 04294a7 the two differ. The totals do say
   `no rule 1`. If rule 4 is meant only for allowed addresses, it needs to say so.

2. **A Unicode space doesn't end a word of a name, except in the check for a second range** (minor).
   NOTES.md says that any Unicode space does, and that names wrap between words.
   - `printf 'zone 10.0.0.0/24 Research\xe2\x80\x83lab\n'`, with `--view 10.0.0.0/16`, has an em
     space. The overview should have a label of two lines, as it does with a plain space. It has
     none. U+3000 does the same.
   - `printf 'zone 10.0.0.0/24 Lab\nallow 10.0.0.0/25 \xc2\xa0\n'` ends with a no-break space, as
     pasted text may. That `allow` has no word of a name, so it should only add color, for
     `territories 1`. The program prints `territories 2`, takes half of Lab away, and labels that
     half with a box.

### For the owner to decide
README.md or NOTES.md allows each of these, but they could hurt.
- **Names vanish without a message,** though the ticket asks for the same names as before. It takes
  no alerts: `zone 10.0.0.0/24 Payments` and `allow 10.0.0.0/25`, with `--view 10.0.0.0/16`, had a
  cut label in the overview and now has none. The random maps, many of them crowded, lost 494
  labels this way, about 7%. A pasted overview has no pointer to fall back on. This is NOTES.md's
  open question.
- **A name can be left out though there's room.** With `--view 10.0.0.0/16`,
  `zone 10.0.65.0-10.0.66.255 Engineering` has a label in the overview. Give the same name to the
  /24s at 10.0.0.0, 10.0.8.0, 10.0.16.0, 10.0.24.0, 10.0.32.0 and 10.0.40.0 too, and it has none.
  The random maps had 3 such misses.
- **A second range can still be lost without a message.** Each of these exits with 0, and maps only
  its first range:
  - `allow 10.0.0.0/24 ,10.0.1.0/24` and `allow 10.0.0.0/24 -10.0.5.0/24`
  - `allow 10.0.0.0/24 2001:db8::/32`, though a line of IPv6 alone is refused
  - `alert 10.0.0.1 xallow 10.0.0.0/24`, which `cat` makes of a file of alerts with no last newline
    and a file of rules
- **Names that look the same can be different territories.** `Head office` with one space, with two
  and with a tab gives `territories 3`.
- **An alert whose remark is a web path can stop the run.** `alert 10.0.0.1 /404.html` is refused as
  a split range, though `alert 10.0.0.1 /.env` is fine. Writing the address with /32 gets past it.
