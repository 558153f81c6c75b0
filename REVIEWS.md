# Reviews

## 2027-01-06, at 195d5e1
**No bug found.**

### What was tried
All of it went through the built program.
- 6,000 generated plans of up to 21 edits, against a separate model in Python. They mixed cancels, moves, restores, changes, splits, early ends, extensions and closed days. Every report matched exactly, and so did the line of each of the 162 refusals. The model was written after reading the code, so it could share a mistaken rule.
- By hand: the gaps that NOTES.md names, extensions after an early end or a split, both ends of the calendar, and the largest interval.
- Odd text: damaged dates, lines cut short, a second series, edits inside comments, a byte-order mark, mixed line endings, tabs, a no-break space and bytes that aren't UTF-8.
- Files: a link, a folder, a missing or empty plan, pipes, the program's own output, a full disk, a missing main.foreign, and a `calendar.py` in the working folder or on PYTHONPATH.
- Size: an extension of 10,000 years with every day closed takes 2 s, and 36,500 extensions of a day take 0.5 s. On a weekly series that runs until 9999, 20,000 splits take 2 s, 200 changes take 10 s, and ending it early and extending it again 20 times takes 28 s.

### For the owner to decide
Each of these follows NOTES.md, but could mislead a user. The first four start with `from 2027-01-01 until 2027-05-31 every month on the second Tuesday`.

1. **Should an extension undo an early end?** `cancel 2027-04-13 and later`, then `extend until 2027-06-30`, brings back 13 April and 11 May, marked `BACK ON`. A group that takes a break and then resumes has to cancel each of them again. This is the first open question in NOTES.md.
2. **Should an extension go back to a pattern that was replaced?** `change 2027-04-13 and later to every month on the last Thursday`, `cancel 2027-04-29 and later` and `extend until 2027-06-30` give second Tuesdays to the end. The early end dropped the Thursday part, and nothing in the report mentions the change.
3. **Should a move return with its meeting?** `move 2027-05-11 to 2027-05-13`, `cancel 2027-04-13 and later` and `extend until 2027-06-30` hold the meeting on 11 May, the day that it was moved off. The move is listed with "the series was ended before it", though the series now runs past it.
4. **Can a series be extended once it's canceled from its first meeting?** That depends on its first date. `cancel 2027-01-12 and later` and then an extension is refused. If the series starts a day sooner, on 2026-12-31, it has the same meetings, but the extension is accepted and they come back.

The next two start with `from 2027-04-01 until 2027-05-15 every month on the second Tuesday`, edit 11 May, and end with `change all to every month on the last Thursday` and `extend until 2027-05-31`.

5. **Should an extension put a stranded exception back in effect?** If 11 May was canceled, 27 May is added as canceled, which is the second open question in NOTES.md. If it was moved, 27 May is held, and the same report lists the move with "the new pattern had no meeting that month".
6. **Should the mark survive this?** If 11 May was canceled and restored, 27 May has no `BACK ON`.

These older rules in NOTES.md can surprise too. They were seen to work as written there.
- Canceling the second Tuesday, 9 March, and changing to every Tuesday and then to the last Thursday holds 25 March with no mark. The cancellation is listed as having no meeting "that week".
- Canceling a monthly 1 April and later, and changing to every Monday, holds 29 March in that week with no mark.
- A meeting that's moved or shifted onto a canceled meeting's date has no mark, so that date is under both Meetings and Canceled.
- A meeting that's moved back to its usual date stays there when the pattern changes.

## 2027-01-07, at 8491697
**No bug found.** This review looked where the one above didn't, and its questions still stand.

### What was tried
All of it went through the built program.
- 1,500 generated plans of up to 13 edits, with no model. Each report was compared with the program's own report for a related plan, and none of these failed:
  - Edits to later meetings left the earlier ones alone, and extensions left every meeting alone, with or without closed days.
  - No canceled date was held again without a mark. Nor was a canceled week or month, where a plan's patterns were all weekly or all monthly.
  - The meetings stayed the same with a split after every line, a change to the same pattern, `change all` made twice, an extension made in two steps, the closed days' lines moved about, or every date 1,600 years earlier.
  - Cut off before its first extension, each plan printed just what it did before extensions were added (c56cdf3).
- How it's started: an empty environment, Python's variables set to nonsense, other locales and time zones, through a link or PATH, from an oddly named or deleted folder, with each standard stream closed, and 64 runs at once.
- Slow and non-blocking pipes, odd file names, and Python's process killed during a run.
- Text: other ways to write a date or a number, UTF-16, control characters in a comment, a line of 10 MB and 5 million blank lines.
- Size: 400,000 meetings moved onto three dates are listed in the right order in 2 s. A weekly series of 100 years with a change or an early end at every meeting takes about 1 s or less. 100,000 splits made from last to first take 10 s. No run took over 240 MB.

### For the owner to decide
The first six follow NOTES.md, but could mislead a user. The first three start with `from 2027-01-01 until 2027-05-31 every month on the second Tuesday`.

1. **Should a change say that it replaces a later one?** After `change 2027-05-11 and later to every month on the last Thursday`, any change from 9 March on drops the Thursdays, and the report doesn't mention them. That's so even for a change to the second Tuesday, which March already has.
2. **Should "and later" reach a meeting that's held sooner?** `move 2027-03-09 to 2027-04-30` and `cancel 2027-03-09 and later` cancel 13 April too, though it comes before the named meeting. With `cancel 2027-04-13 and later` instead, 30 April is still held, after the series' end.
3. **Should a stranded cancellation be possible to withdraw?** After `cancel 2027-03-09` and `change all to every month on the fifth Thursday`, `restore 2027-03-09` is refused. The cancellation waits, and can cancel March's meeting at a later change.
4. **Should a stranded cancellation outrank a later restore?** In this plan, 18 March is back on after the sixth line. The seventh makes it 25 March and cancels it, "carried over from 2027-03-09".

       from 2027-03-01 until 2027-03-31 every month on the second Tuesday
       cancel 2027-03-09
       change all to every 2 weeks on Thursday
       cancel 2027-03-18
       change all to every month on the third Thursday
       restore 2027-03-18
       change all to every month on the last Thursday

5. **Should an interval count from the first possible meeting?** `from 2027-01-01 until 2027-02-10 every 2 weeks on Tuesday` first meets on 12 January, and not on the 5th, because it counts from the week of Friday the 1st. So every date is a week off from what a user may expect.
6. **Should a change say that it leaves the last month with no meeting?** In a series of second Tuesdays that ends on 15 May, `change all to every month on the last Thursday` loses May's meeting. Nothing says so unless that meeting had an exception.
7. **Should a failure of Python's process have a plain message?** If it's killed during a run, the program prints no dates, but it panics with a stack trace and exits with 101, which README.md doesn't list. No plan that was tried causes this.
