# Notes

## Open questions about the spec
- **Does a day that's replaced lose the end of the night before?** The spec gives a span to the day
  that it started on, so no: with Saturday replaced, Friday's 22:00-02:00 still runs to 02:00. If
  one of Saturday's own spans covers those minutes, rank decides as usual.
- **What does "replaces its day" hide?** Only rules of a lower rank. Rules of the same rank stay, so
  that one special day can have several values, and so do rules of a higher rank.
- **Which of two rules of one rank wins where they overlap?** The later one in the list.
- **Are minutes counted on the clock or as they pass?** On the clock. The spec speaks only of local
  time, so there are no time zones, and every day has 1,440 minutes, even when the clocks change.
- **Is it a change when another rule takes over with the same value?** No. Changes and stretches go
  by the value alone.

## Rules that must always hold
1. I get the value of the highest-ranked rule that covers the minute, or my default if none does.
2. A span that runs past midnight belongs to the day it started on.
3. An exception that replaces its day hides that day's lower-ranked rules. One that overlays it
   changes nothing outside its own spans.
4. The stretches of a period cover it exactly, and each agrees with a lookup at any minute inside it.
5. The next change is the first minute with another value, and none within the horizon is missed.
6. Every minute of a period is counted once in the totals, under the value that it has.
7. A rule applies on the days that I named, and on no others.
