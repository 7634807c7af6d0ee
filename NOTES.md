# Notes

## Open questions about the spec
None.

## Rules that must always hold
1. I get the value of the highest-ranked rule that covers the minute, or my default if none does.
2. A span that runs past midnight belongs to the day it started on.
3. An exception that replaces its day hides that day's lower-ranked rules. One that overlays it
   changes nothing outside its own spans.
4. A minute has the same value whichever call asks, and wherever the period begins or ends. So every
   stretch, and every entry of a day's hours, agrees with a lookup at any minute inside it.
5. The next change is the first minute with another value, and none within the horizon is missed.
6. The stretches of a period cover it exactly, and the totals count each of its minutes once.
7. Over the hours of all dates, no minute is listed twice, and none is missing unless its value is
   the default. They stop at 9999-12-31 23:59, as a period does.
8. A rule applies on the days that I named, with the shifts and substitutes that I asked for, and on
   no others.
9. No holiday is lost or doubled by a substitute: each has at most one, on the nearest free day, and
   no two of one rule share a day.
10. My program can import the package and be released, with my own type of value.
11. My programs work unchanged, and what I've saved opens with the same meaning. Any period or stretch
    that I save comes back unchanged. But a program that takes a record apart by naming every field
    may have to allow for new ones, by ending the pattern with `..`.
12. A schedule that uses no Easter, shift, further choice or substitute, large or small, is no slower
    than before moving holidays (2c1e2c8).
13. No period that I read runs backward.
14. A large schedule is no slower on its replaced days than at 93740f9, and no other load takes over
    a tenth longer than it did there.

## Other rules
- A month that lacks a chosen day, such as a 31st or a fifth Friday, is skipped.
- A season whose last day comes before its first runs over the new year. In a year with no
  February 29, one that ends on it ends on the 28th, and one that starts on it starts on March 1.
- A shifted day is the rule's day in every way, and a date that the rule has moved away from is left
  to the other rules.
- Times run from 0000-01-01 00:00 to 9999-12-31 23:59, which is also the latest end of a period. The
  search for a change stops there.
- Seconds are dropped from a time, before a period's ends are compared. A time with a zone is refused.
- Seconds are dropped from a horizon too. One of less than a minute, or a negative one, finds no change.
- An empty period has no stretches and no totals.
- A span that a higher rule dropped covers nothing, so it plays no part in `stands_in_for`.
- The hours of two days are never joined, and what's left of a night after an interruption stays with
  its day even if it starts after midnight.
