# Reviews

## 2027-01-06, at 0c21fe0
**No bug was found.**

### What was tried
All of it went through released programs that import the package.
- All five calls agreed with a separately written model on 3,000 random schedules, in 242,830
  answers. They had nights, tied and extreme ranks, replacing, both Easters, shifts, substitutes under
  any weekend, February 29, both ends of the calendar, and horizons from negative to the largest.
  Each schedule also came back unchanged from JSON and from bytes.
- Malformed spans, times and seasons, and JSON with impossible days, were refused without a panic.
- Thirteen types of value gave the right answers, among them optionals, sets, lists that hold a NaN
  and a type with its own `equals`.
- A year of quarter-hour prices, which is 35,040 rules, took 0.5 s for stretches and 2 s for totals.
  Three years took 3 s and 19 s.
- Over 5,000 years, one schedule's totals and count of stretches were the same as before `hours_on`
  was added, and took the same time within noise.

### For the owner to decide
None of these goes against SPEC.md, README.md or NOTES.md, but each could hurt a user.
1. **The order of two rules can change the sign, though no minute changes its value.** Take "open" on
   Fridays 20:00-02:00 and "open" all day on Saturdays, both at rank 0. In that order, the hours of
   2027-01-09 start at 00:00 and Friday's end at midnight. In the other order, Saturday's start at
   02:00. This is part of the open question in NOTES.md.
2. **README.md's sign prints only clock times, so a copy of it can mislead.** Change its late night to
   17:00-10:00, and the shop is open for 25 hours, but it prints "Friday 09:00-10:00" and "Saturday
   closed". With 00:00-24:00 it prints "Friday 00:00-00:00". The entries themselves are right.
3. **Two likely mistakes are accepted,** as README.md warns. With "9:00-5:00", a shop is open at 23:00.
   With a rule that replaces December 24 at the rank of the daily hours, and has no spans,
   2027-12-24 is still open 09:00 to 17:00.
4. **A day's hours can't be sent to a website as they come.** The compiler refuses
   `data Sign is Json { entries: List<Stretch<Text>> }`, and the same with `Bytes`, because `Period`
   has no such form. An importer can't write `Period is Json` either, and has to copy each entry into
   a record of its own.
5. **`next_change` with no real limit walks to the year 9999 if nothing changes.** From 2027 or 2029,
   with the largest horizon, it took 8 s for 365 dated rules that had all passed, 20 s for 30 such
   rules with substitutes, and 56 s for 96 quarter-hour rules with one value. A horizon of a year took
   10 ms for the last.
6. **Totals are minutes on the clock.** A place that never closes has 1,440 on 2027-03-28, when
   Britain's day has 1,380. Someone who bills or pays by the totals is an hour out twice a year.

## 2027-01-06, second review, at b989f30
**One small bug was found, in speed.** No wrong answer or panic was found.

### Bug: lookups in a large plain schedule are slower than before moving holidays
- **Input.** A year of hourly prices, as a `Schedule<Int>` with the default 0 and 8,760 overlays at
  rank 0. Rule `i` has just the date `i / 24` days after 2027-01-01, the span
  `Span { start: i % 24 * 60, minutes: 60 }` and the value `i + 1`. Call `at` 10,000 times, with call
  `n` at `n * 7919 % 525600` minutes into 2027. Release that importer against this commit and against
  2c1e2c8, the last one before moving holidays.
- **Right.** It takes no longer than it did. It uses no Easter, shift, further choice or substitute,
  and rule 11 of NOTES.md says that such a program is "no slower".
- **Seen.** The calls took 1.93 s, and 1.17 s before. Those are medians of 11 runs each, taken in turn,
  and the fastest run now (1.88 s) was slower than the slowest before (1.43 s). With quarter-hour
  prices, which is 35,040 rules, 1,000 calls took 1.25 s, and 0.85 s before.
- **Extent.** At those sizes, `next_change` and an hour's `stretches` took 20 to 55% longer too. A
  week's `stretches` was faster. With 365 rules or fewer, no slowdown stood out from the noise. The
  version before `hours_on` was as slow as this one. All of this was timed on one machine.

### What else was tried
All of it went through programs that import the package.
- Both Easters agreed with Python's dateutil: the Western from 1583 to 9999, and the Orthodox from 326
  to 9999, converted from its Julian dates. So did all 74 monthly days, over 400 years.
- Builds for JavaScript, WebAssembly and Python agreed with each other in all five calls, over a year
  of each of 500 random schedules. Those had substitutes, ranks beyond 2^53, and the years 0 and 9999.
- A server stored a schedule with the package at 2c1e2c8, and had it unchanged after an upgrade, which
  needed `stet accept`. One with moving holidays survived a restart.
- Every possible span, and a minute of every date, was read back from its own text. Values that were
  none, NaN, -0.0 or infinite came back from JSON and from bytes.
- An importer under `must only panic explicitly` was released. `stet prove deps` passed in an
  importer, and `stet release` passed in the package.

### For the owner to decide
None of these goes against SPEC.md, README.md or NOTES.md, but each could hurt a user. In the first
three, an office is open Monday to Friday 09:00-17:00, under a holiday rule that replaces its days.
1. **A slip in JSON can close the office all year, with no warning.** Give the holiday
   `"days":{"date":[…]}`, with `date` for `dates`. `json.decode` skips the name, which leaves every day,
   so all 525,600 minutes of 2027 are closed. `json.decode_strict` and a server's route refuse that, but
   README.md doesn't say to read strictly. `"dates":null` closes the year even when it's read strictly,
   and that's how Go writes a nil list.
2. **So can listing all the holidays in `more_days`.** A rule has to have `days` too, and `Days {}` there
   is every day. `Days { dates: [] }` works, but README.md doesn't warn of this.
3. **A program that still has the package from before moving holidays can't safely read what's saved
   now.** By `json.decode`, it reads Good Friday as every day, and closes the whole year. It refuses
   today's bytes even where the rules use nothing new. Old data opens in the new version, as promised.
4. **A break after midnight has to be written on the next day.** With a shift on Saturdays 22:00-06:00,
   a higher overlay on Saturdays 02:00-02:30 comes before the shift starts, so the shift still totals
   480 minutes and not 450. That follows the midnight rule, but README.md shows no break in a night.
