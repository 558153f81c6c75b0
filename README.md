# Recurring Meeting Editor
Applies edits to one meeting, all later meetings or a whole series. When the pattern changes, it carries moves and cancellations over to the new dates, and lists any that are left stranded. It keeps meetings off the days that a plan closes. Its month grids come from Python's `calendar`.

Building takes Stet, Python 3.11 or later and a C compiler. The program needs the folder main.foreign beside it.

    stet build
    tmp/main examples/board.txt

It reads a plan from the named file, or from standard input. That one is:

    # The board's meetings in 2027
    from 2027-01-01 until 2027-08-31 every month on the second Tuesday

    cancel 2027-02-09
    move 2027-05-11 to 2027-05-13
    cancel 2027-06-08
    move 2027-08-10 to 2027-08-12

    change 2027-04-13 and later to every month on the last Thursday
    change 2027-07-29 and later to every month on the fifth Thursday

August has no fifth Thursday, so it prints:

    Series:
      from 2027-01-01 until 2027-03-31 every month on the second Tuesday
      from 2027-04-01 until 2027-06-30 every month on the last Thursday
      from 2027-07-01 until 2027-08-31 every month on the fifth Thursday

    Meetings:
      2027-01-12 Tue
      2027-03-09 Tue
      2027-04-29 Thu
      2027-05-13 Thu  moved from 2027-05-27; carried over from 2027-05-11
      2027-07-29 Thu

    Canceled:
      2027-02-09 Tue
      2027-06-24 Thu  carried over from 2027-06-08

    Stranded:
      move 2027-08-10 to 2027-08-12 (carried over to 2027-08-26): the new pattern had no meeting that month

## Plans
The first line is the series, `from DATE until DATE PATTERN`, which includes both dates. Each later line is an edit, or is about [closed days](#closed-days). Edits are made in order. Capitals don't matter, and `#` starts a comment.

| To edit | Write |
|-|-|
| one meeting | `cancel DATE`, `move DATE to DATE`, `restore DATE` |
| a meeting and all later ones | `change DATE and later to PATTERN`, `cancel DATE and later`, `split at DATE` |
| the whole series | `change all to PATTERN`, `cancel all` |
| the series' last day | `extend until DATE` |

An edit names a meeting by its *usual date*, the one that its pattern gives it at that point, even if it has been moved.

Patterns look like `every week on Tuesday`, `every 2 weeks on Friday`, `every month on the second Tuesday` (first to fifth, or last), `every 3 months on day 31` and `every month on the last day`. A month that lacks the day is skipped.

When a pattern changes, each exception goes to its meeting's *counterpart*. That's the meeting on the same date, if there still is one. Otherwise it's the new meeting in the same month, or in the same week (Monday to Sunday) if either pattern is weekly. A moved meeting keeps the date that it was moved to. An exception with no counterpart is stranded, and has no effect. If a later change or extension adds a stranded move's counterpart, the move stays stranded, and a reason that said that the meeting was missing becomes `its meeting came back without it`. If a date that was once canceled has its meeting again, it's marked `BACK ON`, and the mark follows that meeting when a change gives it a new date. No stranded cancellation takes effect on that date. NOTES.md has the finer points.

`extend until DATE` lets the series' last part run on to that day, with its own pattern and the rhythm of its interval. Meetings are added from the day after the old last day, and only edits below the line can name them. The present last day changes nothing, and an earlier date is a mistake. If an added meeting is a stranded cancellation's counterpart, it's canceled. Otherwise, if `cancel DATE and later` had cut it off, it's marked `BACK ON`.

After `cancel DATE and later`, an extension goes on with the pattern and rhythm that DATE's meeting had, even if that was the series' first meeting. If its part was cut off whole, the first extension that adds a day starts a new part with that pattern. Parts after that meeting's own stay dropped, so any change that began later has to be made again. If a change or another early end comes in between, the latest decides the pattern. After `cancel all`, a series can't be extended.

It exits with 0 even if something is stranded, 1 for a mistake in the plan, 2 for a wrong option or an unreadable file, and 3 if Python's grids are wrong or output is lost.

## Closed days
| To | Write |
|-|-|
| close a day, or a range with both its ends | `close DATE`, `close DATE until DATE` |
| close a weekday | `close every Saturday` |
| close a day in each year that has it | `close every year on December 25`, `close every year on the fourth Thursday of November` (first to fifth, or last) |
| keep a day open, whatever closes it | `open DATE` |
| choose what a meeting on a closed day does | `if closed skip` (the default), `if closed meet earlier`, `if closed meet later`, `if closed meet nearest` |

These lines can stand anywhere after the series' line, and the last `if closed` counts. They apply to what all the edits leave, so edits work as if no day were closed. A range that ends before it starts is a mistake, and so is a day that no year has.

- A canceled meeting stays canceled, and one that was moved to an open day stays there.
- A move to a closed day is stranded, with the reason `that day is closed`, and its meeting is treated as never moved.
- An unmoved meeting on a closed day is skipped, or shifted to the closest open day in the chosen direction. `nearest` takes the later on a tie. A weekly meeting looks within its week (Monday to Sunday), and a monthly one up to seven days away. With no open day there, it's skipped. Days outside the years 0000 to 9999 count as closed.
- A shift may leave the month or the series' dates, or land on another meeting's date. Meetings are listed by the date that they're held, and then by usual date.

A shifted meeting reads `2027-05-17 Mon  shifted from 2027-05-15`. If the plan has a `close` line, the report has a section `Skipped`, with each skipped meeting's usual date.

## What's proved
The proofs start from a series, its edits and the lines about closed days, as they've been read, and hold after any number of edits. They take the calendar from Stet's `time` module. The rules under Dates and Exceptions are about what the edits leave, before any day is closed.

A *part* is a stretch of the series with one pattern, and has a line under Series in the report. An *early end* is `cancel DATE and later` or `cancel all`.

**Dates**
- The meetings' usual dates are all the dates that the series' parts name, and no others. That's by the calendar, intervals included, so none comes from a grid's padding or a month that lacks the day. The parts are in order, with no gaps or overlaps.
- An edit to later meetings begins with the named meeting's week or month, but after the previous meeting's usual date. A change puts the new pattern in force from there, or from the first day for `change all`, to the end of the series. An early end cuts the series off there, and only an extension lengthens it.
- An extension makes its date the last day of the series. It lengthens the last part, or adds a new one if the latest early end cut off the named meeting's whole part and no change or extension has come since. It changes no other part. It's refused just if its date is before the last day, or after `cancel all`. Extending to the last day changes nothing.
- After `cancel DATE and later`, extensions add just the dates that the part of DATE's meeting would have had if it ran on, so one that reaches DATE has a meeting there. After a change, they add those of the new part. No other edit alters which dates they'll add.
- An extension leaves every meeting that the series had as it was, with its exception and its mark, and adds none among them.
- A series that's only extended has the one part that a first line with the final date gives it, and so the same meetings, with nothing moved, canceled, marked or stranded. That the two reports are the same text is only tested.
- An edit to later meetings leaves each meeting with an earlier usual date as it was, and adds none among them. Nor does it undo a move to a date that's ahead of both the named meeting's usual date and any that it was moved to.
- A split at any meeting is accepted, starts a part there, and changes no meeting or exception that the series has at that point.
- Canceling, moving or restoring a meeting does just that, and changes no other. It's refused only if there's no such meeting, or it's a move of a canceled one, or there's nothing to restore. A refused edit changes nothing.

**Exceptions**
- After a change of pattern, a split, an early end or an extension, each exception is either on a meeting or in the stranded list. None is lost, copied or made up.
- A meeting that keeps its date keeps its exception. Any other exception goes to its meeting's counterpart, of which there's at most one, or is stranded.
- A change strands an exception only if its counterpart is missing, was already a meeting, or went to an earlier meeting's exception, and it records the right reason. An early end strands just the exceptions that it cuts off.
- A stranded cancellation takes effect again when a change or an extension adds its counterpart, unless an exception that was in effect goes there, or it's the new date of a meeting marked `BACK ON`. If several could, the earliest meeting's does. If the counterpart belongs to another meeting, the cancellation's reason says so. Nothing else leaves the stranded list.
- When a change or an extension adds a stranded exception's counterpart, its reason no longer says that there was no meeting or that the series was ended. A move stays stranded, and then says that its meeting came back. No other reason of a move is ever replaced.
- A change never lets a stranded cancellation cancel a meeting that's marked `BACK ON`. Only one that was in effect on another meeting can be carried over to it.
- A canceled date that still has a meeting after an edit is still canceled, unless the edit is a restore. If it loses its date, then its counterpart is canceled or the cancellation is in the stranded list. That's for meetings canceled one at a time.
- After an early end, no meeting has a usual date from the end on, until an extension. If one is then held, it's marked `BACK ON` whenever its usual date is in the week of a meeting that was cut off, or in the month of a monthly one.

**Closed days**
- A day is closed just if a `close` line covers it and no `open` line names it, or it's off the calendar.
- No meeting is held on a closed day.
- Each meeting is exactly one of held, canceled or skipped.
- Closing days changes no meeting that would be held on an open day. It neither brings back a canceled meeting nor cancels one.
- Each exception is still in effect or in the stranded list, and none is copied or made up. Closing days strands just the moves to closed days.
- A meeting that has no exception, or whose move was to a closed day, is held on the closest open day that its pattern and the last `if closed` allow, and the later on a tie. It's skipped only if there's none.

**The report**
- Each part, meeting and stranded exception has one line, in the right section. A meeting's line starts with the date that it's held, or its usual one if it's canceled or skipped. A stranded line starts with the cancel or the move as it was made, with its dates.
- There's a Skipped section just if the plan has a `close` line, and its lines have no notes.
- A meeting's date is followed by `BACK ON` just if it's held, and its usual date is on record as canceled. A date goes on record, for good, just when its meeting is canceled, when a change makes it the new date of a meeting that has the mark, or when an extension takes it in after an early end canceled it.
- If the program runs a plan and exits with 0, it has printed that report and nothing else.

## What's checked as it runs
Nothing is proved of the Python. Each of its grids is checked on every run, and a wrong one stops the program before it prints any dates.

## What's only tested
- Reading the plan, passing each of its lines on in order, the messages and the exit codes.
- The rest of the report's text: the words that describe a part, the weekdays, the "moved from", "shifted from" and "carried over" notes, the words for each reason, and the order of the lines.
- That a split, a change or an early end leaves the patterns of the parts that it keeps as they were. The proofs cover their meetings, and the dates that the next extensions add.
- Just when a change or an early end is refused for a meeting that was moved ahead. It's proved that one which would strand that meeting is refused, and that any refusal needs such a move, a date with no meeting, or a series with no part left.
- That the program always finishes, without a panic. The proofs are about runs that end normally.

After each of many generated edits, the series and its report are compared with a plain model that walks the calendar day by day. So is each case of a small month with two patterns, where exceptions compete for one counterpart, and of one with a restored meeting and an older exception. The model is also given generated closed days, and each closed range of up to eight days either side of a meeting. Scripts run a weekly series of 10,000 years with 520,000 exceptions, with 100,000 `close` lines, with every day closed, as 104,000 extensions, and brought back after an early end that stranded 520,000 moves. Each takes a few seconds.
