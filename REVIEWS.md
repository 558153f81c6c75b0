# Reviews

## 2027-01-06, at 195d5e1
**No bug found.**

### What was tried
All of it went through the built program.
- 6,000 generated plans of up to 21 edits, against a separate model in Python. They mixed cancels, moves, restores, changes, splits, early ends, extensions and closed days. Every report matched exactly, and so did the line of each of the 162 refusals. The model was written after reading the code, so it could share a mistaken rule.
- By hand: the gaps that NOTES.md names, extensions after an early end or a split, both ends of the calendar, and the largest interval.
- Odd text: damaged dates, lines cut short, a second series, edits inside comments, a byte-order mark, mixed line endings, tabs, a no-break space and bytes that aren't UTF-8.
- Files: a link, a folder, a missing or empty plan, pipes, the program's own output, a full disk, a missing main.foreign, and a `calendar.py` in the working folder or on PYTHONPATH.
- Size: an extension of 10,000 years with every day closed takes 2 s, and 36,500 extensions of a day take 0.5 s. On a weekly series that runs until 9999, 20,000 splits take 2 s, 200 changes take 10 s, and ending it early and extending it again 20 times takes 28 s.

### For the owner to decide
Each of these follows NOTES.md, but could mislead a user. The first four start with `from 2027-01-01 until 2027-05-31 every month on the second Tuesday`.

1. **Should an extension undo an early end?** `cancel 2027-04-13 and later`, then `extend until 2027-06-30`, brings back 13 April and 11 May, marked `BACK ON`. A group that takes a break and then resumes has to cancel each of them again. This is the first open question in NOTES.md.
2. **Should an extension go back to a pattern that was replaced?** `change 2027-04-13 and later to every month on the last Thursday`, `cancel 2027-04-29 and later` and `extend until 2027-06-30` give second Tuesdays to the end. The early end dropped the Thursday part, and nothing in the report mentions the change.
3. **Should a move return with its meeting?** `move 2027-05-11 to 2027-05-13`, `cancel 2027-04-13 and later` and `extend until 2027-06-30` hold the meeting on 11 May, the day that it was moved off. The move is listed with "the series was ended before it", though the series now runs past it.
4. **Can a series be extended once it's canceled from its first meeting?** That depends on its first date. `cancel 2027-01-12 and later` and then an extension is refused. If the series starts a day sooner, on 2026-12-31, it has the same meetings, but the extension is accepted and they come back.

The next two start with `from 2027-04-01 until 2027-05-15 every month on the second Tuesday`, edit 11 May, and end with `change all to every month on the last Thursday` and `extend until 2027-05-31`.

5. **Should an extension put a stranded exception back in effect?** If 11 May was canceled, 27 May is added as canceled, which is the second open question in NOTES.md. If it was moved, 27 May is held, and the same report lists the move with "the new pattern had no meeting that month".
6. **Should the mark survive this?** If 11 May was canceled and restored, 27 May has no `BACK ON`.

These older rules in NOTES.md can surprise too. They were seen to work as written there.
- Canceling the second Tuesday, 9 March, and changing to every Tuesday and then to the last Thursday holds 25 March with no mark. The cancellation is listed as having no meeting "that week".
- Canceling a monthly 1 April and later, and changing to every Monday, holds 29 March in that week with no mark.
- A meeting that's moved or shifted onto a canceled meeting's date has no mark, so that date is under both Meetings and Canceled.
- A meeting that's moved back to its usual date stays there when the pattern changes.
