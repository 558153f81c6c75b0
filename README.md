# Recurring Meeting Editor
Applies edits to one meeting, all later meetings or a whole series. When the pattern changes, it carries moves and cancellations over to the new dates, and lists any that are left stranded. Its month grids come from Python's `calendar`.

Building takes Stet, Python 3.11 or later and a C compiler. The program needs the folder main.foreign beside it.

    stet build
    tmp/main examples/board.txt

It reads a plan from the named file, or from standard input. That one is:

    # The board's meetings in 2027
    from 2027-01-01 until 2027-08-31 every month on the second Tuesday

    cancel 2027-02-09
    move 2027-05-11 to 2027-05-13
    cancel 2027-06-08
    move 2027-08-10 to 2027-08-12

    change 2027-04-13 and later to every month on the last Thursday
    change 2027-07-29 and later to every month on the fifth Thursday

August has no fifth Thursday, so it prints:

    Series:
      from 2027-01-01 until 2027-03-31 every month on the second Tuesday
      from 2027-04-01 until 2027-06-30 every month on the last Thursday
      from 2027-07-01 until 2027-08-31 every month on the fifth Thursday

    Meetings:
      2027-01-12 Tue
      2027-03-09 Tue
      2027-04-29 Thu
      2027-05-13 Thu  moved from 2027-05-27; carried over from 2027-05-11
      2027-07-29 Thu

    Canceled:
      2027-02-09 Tue
      2027-06-24 Thu  carried over from 2027-06-08

    Stranded:
      move 2027-08-10 to 2027-08-12 (carried over to 2027-08-26): the new pattern had no meeting that month

## Plans
The first line is the series, `from DATE until DATE PATTERN`, which includes both dates. Each later line is an edit, and they're made in order. Capitals don't matter, and `#` starts a comment.

| To edit | Write |
|-|-|
| one meeting | `cancel DATE`, `move DATE to DATE`, `restore DATE` |
| a meeting and all later ones | `change DATE and later to PATTERN`, `cancel DATE and later`, `split at DATE` |
| the whole series | `change all to PATTERN`, `cancel all` |

An edit names a meeting by its *usual date*, the one that its pattern gives it at that point, even if it has been moved.

Patterns look like `every week on Tuesday`, `every 2 weeks on Friday`, `every month on the second Tuesday` (first to fifth, or last), `every 3 months on day 31` and `every month on the last day`. A month that lacks the day is skipped.

When a pattern changes, each exception goes to its meeting's *counterpart*. That's the meeting on the same date, if there still is one. Otherwise it's the new meeting in the same month, or in the same week (Monday to Sunday) if either pattern is weekly. A moved meeting keeps the date that it was moved to. An exception with no counterpart is stranded, and has no effect. If a date that was once canceled has its meeting again, it's marked `BACK ON`. NOTES.md has the finer points.

It exits with 0 even if something is stranded, 1 for a mistake in the plan, 2 for a wrong option or an unreadable file, and 3 if Python's grids are wrong or output is lost.

## What's proved
These are about the series that the program holds, after any edit.
- An edit to later meetings leaves each meeting with an earlier usual date as it was, and adds none among them. Nor does it undo a move to a date ahead of the named meeting. An edit to one meeting changes no other.
- A canceled date that still has a meeting after an edit is still canceled, unless the edit is a restore. Each date that has been canceled stays on record. Canceling later meetings ends the series before them, and no edit extends it.
- After a change of pattern, a split or an early end, each exception is either on a meeting or in the stranded list. None is lost, copied or made up.
- A split changes no meeting or exception, and its two parts cover the same days, under the same rule, as the one did.
- A pattern picks just the days of a month that it names, such as its second Tuesday, and never a grid's padding.

Python's grids are checked on every run, and one wrong grid stops the program.

The rest is only tested: which meeting is the counterpart, which edits are refused, turning grids and intervals into dates, reading the plan, and writing the report, with its `BACK ON` marks and its stranded list. Generated edits are compared with a plain model that walks the calendar day by day, and a script runs a weekly series of 10,000 years with 520,000 exceptions, which takes a few seconds.
