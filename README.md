# Recurring Meeting Editor
This command works out the dates of a recurring meeting after it has been edited. You give it a *plan*, which describes a series and lists edits to one meeting, to all later meetings or to the whole series. It prints the meetings that result.

Its main job is to decide what becomes of the *exceptions*, which are the moves and cancellations of single meetings, when the pattern changes. It carries each one over to the new dates, or lists it as *stranded*. It also keeps meetings off the days that a plan closes. Its month grids come from Python's `calendar`.

## Running it
To build it, you need Stet, Python 3.11 or later and a C compiler. Run these from the top of the project:

    stet build
    tmp/main examples/board.txt

The program reads its plan from the named file, or from standard input. If you move it, keep the folder main.foreign beside it. The plan in examples/board.txt is:

    # The board's meetings in 2027
    from 2027-01-01 until 2027-08-31 every month on the second Tuesday

    cancel 2027-02-09
    move 2027-05-11 to 2027-05-13
    cancel 2027-06-08
    move 2027-08-10 to 2027-08-12

    change 2027-04-13 and later to every month on the last Thursday
    change 2027-07-29 and later to every month on the fifth Thursday

August has no fifth Thursday, so the last move is stranded. The program prints:

    Series:
      from 2027-01-01 until 2027-03-31 every month on the second Tuesday
      from 2027-04-01 until 2027-06-30 every month on the last Thursday
      from 2027-07-01 until 2027-08-31 every month on the fifth Thursday

    Meetings:
      2027-01-12 Tue
      2027-03-09 Tue
      2027-04-29 Thu
      2027-05-13 Thu  moved from 2027-05-27; carried over from 2027-05-11
      2027-07-29 Thu

    Canceled:
      2027-02-09 Tue
      2027-06-24 Thu  carried over from 2027-06-08

    Stranded:
      move 2027-08-10 to 2027-08-12 (carried over to 2027-08-26): the new pattern had no meeting that month

Each line under Series is a *part*, which is a stretch of the series with one pattern.

| It exits with | When |
|-|-|
| 0 | It has printed the report, even if something is stranded. |
| 1 | The plan has a mistake. The first one stops the run, and no dates are printed. |
| 2 | An option is wrong, or the file can't be read. |
| 3 | Python's grids are wrong, or output was lost. |
| 101 | Python's process was lost. No dates are printed. |

## Writing a plan
The first line is the series, `from DATE until DATE PATTERN`, which includes both dates. Each later line is an edit, or is about [closed days](#closed-days). Edits are made in order. Capitals don't matter, and `#` starts a comment.

| To edit | Write |
|-|-|
| one meeting | `cancel DATE`, `move DATE to DATE`, `restore DATE` |
| a meeting and all later ones | `change DATE and later to PATTERN`, `cancel DATE and later`, `split at DATE` |
| the whole series | `change all to PATTERN`, `cancel all` |
| the series' last day | `extend until DATE` |

An edit names a meeting by its *usual date*, the one that its pattern gives it at that point, even if it has been moved. NOTES.md has the finer points of the rules below.

### Patterns
Patterns look like `every week on Tuesday`, `every 2 weeks on Friday`, `every month on the second Tuesday` (first to fifth, or last), `every 3 months on day 31` and `every month on the last day`. A month that lacks the day is skipped. A week runs from Monday to Sunday.

An interval counts from the week or month that its part starts in. So `every 2 weeks on Tuesday` from Friday 2027-01-01 first meets on 12 January.

### Editing one meeting
Moving or canceling a meeting replaces any move that it had, and `restore` removes its exception. Canceling it twice does nothing. It's a mistake to name a date that has no meeting, to move a canceled meeting, or to restore one that has no exception.

### Changing the pattern
A change replaces every part from where it begins to the end of the series. `change all` begins on the first day. `change DATE and later` begins with the start of DATE's week or month, whichever the new pattern repeats by, but always after the previous meeting. So changing 29 April and later to the second Tuesday gives 13 April. A split just starts a new part at the named meeting.

A change hands each exception to its meeting's *counterpart*:
- The counterpart is the meeting on the same date, if there still is one.
- Otherwise it's the new meeting in the same month, or in the same week if either pattern is weekly.
- A moved meeting keeps the date that it was moved to.
- An exception whose counterpart is missing, or belongs to another meeting, is stranded. It has no effect, and is listed with the reason.

### Ending early and extending
`cancel DATE and later` and `cancel all` are *early ends*. The first ends the series before DATE's week or month, but not before the previous meeting. Both strand the exceptions that they cut off.

`extend until DATE` lets the last part run on to that day, with its own pattern and the rhythm of its interval. Meetings are added from the day after the last day, and only edits below the line can name them. Extending to the present last day changes nothing. It's a mistake to give an earlier date, or to extend after `cancel all`.

After `cancel DATE and later`, an extension goes on with the pattern and rhythm that DATE's meeting had, even if that was the series' first meeting. If its part was cut off whole, the first extension that adds a day starts a new part with that pattern. Later parts stay dropped, so their changes have to be made again. If a change or another early end comes in between, the latest decides the pattern.

### Meetings that come back
A later change or extension may add a stranded exception's counterpart. A stranded cancellation then takes effect again. A stranded move stays stranded, for a person to decide, and the list says that its meeting came back.

If a date that was once canceled has a meeting again, that meeting is marked `BACK ON`. This goes for a restored meeting, and for those that an extension brings back after an early end. The mark follows the meeting when a change gives it a new date, and no stranded cancellation takes effect on that date.

### Closed days
| To | Write |
|-|-|
| close a day, or a range with both its ends | `close DATE`, `close DATE until DATE` |
| close a weekday | `close every Saturday` |
| close a day in each year that has it | `close every year on December 25`, `close every year on the fourth Thursday of November` (first to fifth, or last) |
| keep a day open, whatever closes it | `open DATE` |
| choose what a meeting on a closed day does | `if closed skip` (the default), `if closed meet earlier`, `if closed meet later`, `if closed meet nearest` |

These lines can stand anywhere after the series' line, and the last `if closed` counts. They apply to what all the edits leave, so edits work as if no day were closed. A range that ends before it starts is a mistake, and so is a day that no year has.

- A canceled meeting stays canceled, and one that was moved to an open day stays there.
- A move to a closed day is stranded, with the reason `that day is closed`, and its meeting is treated as never moved.
- An unmoved meeting on a closed day is skipped, or shifted to the closest open day in the chosen direction. `nearest` takes the later on a tie. A weekly meeting looks within its week (Monday to Sunday), and a monthly one up to seven days away. With no open day there, it's skipped. Days outside the years 0000 to 9999 count as closed.
- A shift may leave the month or the series' dates, or land on another meeting's date. Meetings are listed by the date that they're held, and then by usual date.

A shifted meeting reads `2027-05-17 Mon  shifted from 2027-05-15`. If the plan has a `close` line, the report has a section `Skipped`, with each skipped meeting's usual date.

## What's proved
`stet prove` checks these for any series and any number of edits. The proofs start from a plan as it has been read, and take the calendar from Stet's `time` module. Those about edits look at what the edits leave, before any day is closed.

**The program keeps these promises.**
- An edit to later meetings leaves each meeting with an earlier usual date as it was, and adds none among them. Nor does it undo a move to a date that's ahead of both the named meeting's usual date and any that it was moved to.
- A canceled meeting never comes back unannounced. While its date has a meeting, it stays canceled until it's restored. If a change takes its date away, its counterpart is canceled or the cancellation is listed. A meeting whose usual date was ever canceled, by itself or by an early end, is never held without `BACK ON`.
- After a change, a split, an early end or an extension, each exception is on a meeting or in the stranded list. None is lost, copied or made up, and closing days keeps that so.
- A split at any meeting is accepted, and changes no meeting or exception. An edit to one meeting changes no other, and a refused edit changes nothing.
- An extension leaves every meeting that the series had as it was. A series that's only extended has the meetings that a first line with the final date gives it.
- No meeting is held on a closed day. Closing days changes no meeting that would be held on an open day, and neither cancels one nor brings one back.

**It follows the rules above,** in these respects.
- The usual dates are just those that the parts' patterns name, intervals included, and the parts leave no gaps or overlaps.
- An edit to one meeting and an extension do as described, and are refused just for the mistakes that are given. A change and an early end begin on the right day.
- Each exception goes to the right counterpart, or is stranded with the right reason. A stranded one takes effect again, or gets a new reason, just when this page and NOTES.md say so.
- `BACK ON` is on just the meetings that this page and NOTES.md give it to.
- Just the right days are closed, and each meeting on one is shifted or skipped as described.

**The report leaves nothing out.**
- Each part, meeting and stranded exception has one line, in the right section. A meeting's line starts with its date, and a stranded line with the edit as it was made.
- There's a Skipped section just if the plan has a `close` line.
- If the program runs a plan and exits with 0, it has printed that report and nothing else.

## What's checked as it runs
Nothing is proved of the Python. Each of its grids is checked on every run, and a wrong one stops the program before it prints any dates.

## What's only tested
- The tests alone check how a plan is read, that its lines are passed on in order, and the messages and exit codes. Exit code 101 was only tried by hand.
- They check the rest of the report's text: the words for a part and for each reason, the weekdays, the "moved from", "shifted from" and "carried over" notes, and the order of the lines. That includes that a series which is only extended prints the same text as one that had the final date from the start.
- They check that a split, a change or an early end leaves the patterns of the parts that it keeps as they were. The proofs cover their meetings, and the dates that the next extensions add.
- They check just when a change or an early end is refused for a meeting that was moved ahead. It's proved that one which would strand that meeting is refused, and that any refusal needs such a move, a date with no meeting, or a series with no days left.
- They check that the memory which early ends add to a later change goes by the meetings, and not by the days that were canceled. No test measures time.
- They check that the program finishes, without a panic. The proofs are about runs that end normally.

`stet test --scripts` runs the tests. They compare the series and its report with a plain model that walks the calendar day by day, after generated edits and closed days, and in each case of a few small months. Scripts run the built program on a weekly series of 10,000 years, with up to 520,000 exceptions, 100,000 `close` lines or 104,000 extensions. Each run takes a few seconds.

## Where the code is
| In src/ | What it does |
|-|-|
| main.stet, plan.stet, syntax.stet | They read a plan and run its lines. |
| series.stet, series/ | They hold the series and make each edit. |
| carry.stet, carry/, canceled_days.stet | They decide what becomes of exceptions, and which meetings are back on. |
| pattern.stet, grid.stet, month_grids.py | They turn a pattern into dates. |
| closures.stet, schedule.stet, report.stet | They apply the closed days and write the report. |
| plans/, model.tests, generated.tests | They hold the tests of whole plans, the plain model and the generated inputs. |

Nothing in a rules.stet or a lemmas.stet runs. They're for the proofs.
