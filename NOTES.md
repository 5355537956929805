# Notes

## Open questions
- **What is a conflict?** Here it's an address that is both allowed and denied. Firewalls settle
  that in different ways (first rule, last rule, narrowest rule), so the map picks no winner. A
  catch-all `deny` therefore hatches every `allow` inside it. Zones that overlap aren't a conflict.
- **Is IPv6 wanted?** The spec doesn't say. Only IPv4 is mapped, and an IPv6 line is refused rather
  than skipped.

## Rules that must always hold
1. Every address has one place on the map, and consecutive addresses are side by side.
2. The per-pixel counts add up exactly to the size of each visible range: no address is lost or
   counted twice, at any zoom.
3. Even a single flagged address leaves a visible mark, at every zoom, and nothing covers it.
4. A label is drawn only if it fits wholly inside its own territory.
5. An address that is both allowed and denied is hatched, and is never shown as simply blocked.
6. A map never misleads by being partial: a bad line stops the run, and a run never overwrites my
   files or mixes its pictures with another's.
