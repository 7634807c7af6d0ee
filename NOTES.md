# Notes

## Open questions about the spec
None.

## Rules that must always hold
1. I get the value of the highest-ranked rule that covers the minute, or my default if none does.
2. A span that runs past midnight belongs to the day it started on.
3. An exception that replaces its day hides that day's lower-ranked rules. One that overlays it
   changes nothing outside its own spans.
4. The stretches of a period cover it exactly, and each agrees with a lookup at any minute inside it.
5. The next change is the first minute with another value, and none within the horizon is missed.
6. Every minute of a period is counted once in the totals, under the value that it has.
7. A rule applies on the days that I named, with the shifts and substitutes that I asked for, and on
   no others.
8. My program can import the package and be released, with my own type of value.
9. No holiday is lost or doubled by a substitute: each has at most one, on the nearest free day, and
   no two of one rule share a day.
10. A minute has the same value whichever call asks, and wherever the period begins or ends.
11. My programs and saved schedules that use no Easter, shift, further choice or substitute work
    unchanged, with the same answers, and large or small are no slower than before moving holidays
    (2c1e2c8). But a program that takes a record apart by naming every field may have to allow for
    new ones, by ending the pattern with `..`.
12. A day's hours never contradict a lookup: every minute of an entry has that entry's value.
13. Over the hours of all dates, no minute is listed twice, and none is missing unless its value is
    the default. They stop at 9999-12-31 23:59, as a period does.
14. Every call gives the answers that it did before, and is no slower.
15. What I've already saved opens with the same meaning, and any period or stretch that I save comes
    back unchanged.
16. No period that I read runs backward.

## Other rules
- A span lasts from one minute to 24 hours. An end that isn't after its start is on the next day, so
  06:00-06:00 is 24 hours. Something longer, such as a whole weekend, takes a span on each day.
- A month that lacks a chosen day, such as a 31st or a fifth Friday, is skipped.
- A season whose last day comes before its first runs over the new year. In a year with no
  February 29, one that ends on it ends on the 28th, and one that starts on it starts on March 1.
- A period or a range of dates that runs backward is refused. An empty period has no stretches and
  no totals.
- Seconds are dropped from a time and from a horizon. A horizon of less than a minute, or a negative
  one, finds no change.
- Times run from 0000-01-01 00:00 to 9999-12-31 23:59, which is also the latest end of a period. The
  search for a change stops there.
- A replaced day keeps the end of the night before. If one of the day's own spans covers those
  minutes, rank decides as usual.
- A rule that replaces its day hides only rules of a lower rank.
- Where two rules of one rank overlap, the later one in the list wins.
- Minutes are counted on the clock, so every day has 1,440, even when the clocks change.
- Changes and stretches go by the value alone, so it's no change when another rule takes over with
  the same value.
- A NaN, or a record that holds one, is the same value only while it comes from the same rule, or
  from the default.
- In a choice of days, a list that's null in JSON is a list left out, which limits nothing. Only an
  empty list matches no day. So a blank choice is every day, even beside further choices.
- A choice of days can list Western Easter (the Gregorian reckoning), Orthodox Easter (the Julian
  one, as a Gregorian date) or both, in any year. A date has to match that list like the others.
- A choice can be shifted by up to 366 days either way, and a larger shift is refused. Its lists pick
  the dates first, and then each moves. No date outside the years 0000 to 9999 is picked or kept.
- A rule's holidays are the dates that any of its choices gives. A date given twice counts once.
- A rule's weekend is the weekdays on which its holidays are made up earlier or later. A weekday
  named both ways is refused, and so is a weekend of seven days.
- A holiday on the weekend gets the nearest day in its direction that isn't on the weekend, one of
  the rule's holidays or already its substitute for another. Earlier holidays choose first, and other
  rules play no part.
- That search passes the holiday's own run of weekend days, and gives up at the next weekend day or
  at either end of the calendar.
- A substitute comes as well as its holiday or instead of it, as the rule declares. A holiday with no
  substitute stays either way.
- A shifted day or a substitute is the rule's day in every way, and a date that the rule has moved
  away from is left to the other rules.
- When a lookup's rule is there by a substitute, the lookup gives the holiday that it stands in for,
  which is the date after any shift. A span goes by the day it started on, and if spans from two
  days both cover the minute, the later day counts. A span that a higher rule dropped covers nothing.
- A day's hours are in order of time, and no entry is empty. Time with the default's value is left
  out, even where a rule gives it. Hours of one day that touch and have one value are one entry.
- A night is listed whole in the hours of the day that it started on.
- A minute is in the hours of the day on which its winning span started, or the later day if that
  rule has two such spans. So hours of two days are never joined, and what's left of a night after
  an interruption stays with its day, even if it starts after midnight.
- A rule's NaN is listed in a day's hours even if the default is a NaN too.
