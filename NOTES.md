# Notes

## Open questions about the spec
- **Does a day that's replaced lose the end of the night before?** The spec gives a span to the day
  that it started on, so no: with Saturday replaced, Friday's 22:00-02:00 still runs to 02:00. If
  one of Saturday's own spans covers those minutes, rank decides as usual.
- **What does "replaces its day" hide?** Only rules of a lower rank. Rules of the same rank stay, so
  that one special day can have several values, and so do rules of a higher rank.
- **Which of two rules of one rank wins where they overlap?** The later one in the list.
- **Are minutes counted on the clock or as they pass?** On the clock. The spec speaks only of local
  time, so there are no time zones, and every day has 1,440 minutes, even when the clocks change.
- **Is it a change when another rule takes over with the same value?** No. Changes and stretches go
  by the value alone.
- **Are the NaNs of two rules the same value?** No, since `==` can't tell. A NaN, or a record that
  holds one, is the same value only while it comes from the same rule, or from the default. Taking
  all such values as one would hide a real change in a record's other fields.

## Rules that must always hold
1. I get the value of the highest-ranked rule that covers the minute, or my default if none does.
2. A span that runs past midnight belongs to the day it started on.
3. An exception that replaces its day hides that day's lower-ranked rules. One that overlays it
   changes nothing outside its own spans.
4. The stretches of a period cover it exactly, and each agrees with a lookup at any minute inside it.
5. The next change is the first minute with another value, and none within the horizon is missed.
6. Every minute of a period is counted once in the totals, under the value that it has.
7. A rule applies on the days that I named, and on no others.
8. My program can import the package and be released, with my own type of value.

## Other rules
- A span lasts from one minute to 24 hours. An end that isn't after its start is on the next day, so
  06:00-06:00 is 24 hours. Something longer, such as a whole weekend, takes a span on each day.
- A month that lacks a chosen day, such as a 31st or a fifth Friday, is skipped.
- A season whose last day comes before its first runs over the new year. In a year with no
  February 29, one that ends on it ends on the 28th, and one that starts on it starts on March 1.
- A period or a range of dates that runs backward is refused. An empty period has no stretches and
  no totals.
- Seconds are dropped from a time and from a horizon. A horizon of less than a minute, or a negative
  one, finds no change.
- Times run from 0000-01-01 00:00 to 9999-12-31 23:59, which is also the latest end of a period. The
  search for a change stops there.
