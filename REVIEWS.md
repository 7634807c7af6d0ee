# Reviews

## 2027-01-06, at 0c21fe0
**No bug was found.**

### What was tried
All of it went through released programs that import the package.
- All five calls agreed with a separately written model on 3,000 random schedules, in 242,830
  answers. They had nights, tied and extreme ranks, replacing, both Easters, shifts, substitutes under
  any weekend, February 29, both ends of the calendar, and horizons from negative to the largest.
  Each schedule also came back unchanged from JSON and from bytes.
- Malformed spans, times and seasons, and JSON with impossible days, were refused without a panic.
- Thirteen types of value gave the right answers, among them optionals, sets, lists that hold a NaN
  and a type with its own `equals`.
- A year of quarter-hour prices, which is 35,040 rules, took 0.5 s for stretches and 2 s for totals.
  Three years took 3 s and 19 s.
- Over 5,000 years, one schedule's totals and count of stretches were the same as before `hours_on`
  was added, and took the same time within noise.

### For the owner to decide
None of these goes against SPEC.md, README.md or NOTES.md, but each could hurt a user.
1. **The order of two rules can change the sign, though no minute changes its value.** Take "open" on
   Fridays 20:00-02:00 and "open" all day on Saturdays, both at rank 0. In that order, the hours of
   2027-01-09 start at 00:00 and Friday's end at midnight. In the other order, Saturday's start at
   02:00. This is part of the open question in NOTES.md.
2. **README.md's sign prints only clock times, so a copy of it can mislead.** Change its late night to
   17:00-10:00, and the shop is open for 25 hours, but it prints "Friday 09:00-10:00" and "Saturday
   closed". With 00:00-24:00 it prints "Friday 00:00-00:00". The entries themselves are right.
3. **Two likely mistakes are accepted,** as README.md warns. With "9:00-5:00", a shop is open at 23:00.
   With a rule that replaces December 24 at the rank of the daily hours, and has no spans,
   2027-12-24 is still open 09:00 to 17:00.
4. **A day's hours can't be sent to a website as they come.** The compiler refuses
   `data Sign is Json { entries: List<Stretch<Text>> }`, and the same with `Bytes`, because `Period`
   has no such form. An importer can't write `Period is Json` either, and has to copy each entry into
   a record of its own.
5. **`next_change` with no real limit walks to the year 9999 if nothing changes.** From 2027 or 2029,
   with the largest horizon, it took 8 s for 365 dated rules that had all passed, 20 s for 30 such
   rules with substitutes, and 56 s for 96 quarter-hour rules with one value. A horizon of a year took
   10 ms for the last.
6. **Totals are minutes on the clock.** A place that never closes has 1,440 on 2027-03-28, when
   Britain's day has 1,380. Someone who bills or pays by the totals is an hour out twice a year.
