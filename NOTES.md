# Notes

## Rules that must always hold
1. An edit to later meetings never changes an earlier one.
2. A canceled meeting never comes back unannounced.
3. Every exception is either still in effect, carried over if need be, or listed as stranded.
4. Splitting a series without changing it yields exactly the same dates.
5. A meeting's usual date is the day that its pattern names: never on a grid's padding, and never in a month that has no such day.
6. No meeting is ever held on a closed day.
7. Every meeting is listed exactly once, as held, canceled or skipped.
8. Closing days never changes a meeting that would be held on an open day, and never brings back a canceled one.
9. Extending never changes or removes a meeting that the series has at that point.
10. A series whose only edits are extensions prints just what it would if its first line had the final date.
11. After `cancel DATE and later`, with no change or early end since, an extension that reaches DATE gives the series a meeting on DATE again.
12. A change never lets a stranded cancellation cancel a meeting that's marked `BACK ON`.
13. Once an edit has added a stranded move's counterpart, its reason no longer says that the meeting is missing.

## Other rules
README.md gives the main rules. These are the ones that it leaves out.

### Edits
- **Earlier and later.** An edit to later meetings goes by usual dates. With 9 March moved to 30 April, canceling 9 March and later also cancels 13 April. But a later meeting counts as earlier if it was moved ahead of both the named meeting's usual date and any that it was moved to. An edit that would strand that move is refused.
- **Moves.** A meeting can be moved to any date, even outside the series or onto another meeting's date, where both are listed. A move to its usual date is still a move, so the meeting stays on that date when the pattern changes, and the move is stranded if that date is closed.
- **After an early end.** Canceled has the line "all meetings with usual dates from DATE on", which gives the day after the series' last. It goes once the series is extended as far as it ever ran. If none of the series' days is left, a change is refused until an extension adds some.

### Exceptions
- **Counterparts.** Only a meeting of the new part, or one that an extension adds, can be a counterpart, so one that would fall outside the series' dates is missing. A meeting whose date survives a change never takes another's exception. If several exceptions could go to one counterpart, those in effect come before stranded ones, and then the earliest meeting's gets it.
- **Stranded cancellations.** One takes effect again even on a date that the series never had. In a series that ends on 15 May, canceling 11 May and changing to the last Thursday strands the cancellation, and extending then adds 27 May as canceled. If it can't have the meeting in its month or week, it stays listed, and that meeting isn't marked for it. So if the second Tuesday, 9 March, is canceled, and the series goes to every Tuesday and then to the last Thursday, 25 March goes ahead with no mark, and the cancellation is listed as having no meeting that week.
- **Reasons.** A stranded exception keeps the reason from the edit that stranded it, except in two cases. If a later change or extension gives a cancellation a counterpart that it can't have, the reason becomes `its counterpart belonged to another meeting`. If one adds the counterpart of a move that had no meeting that week or month, or whose series was ended, the reason becomes `its meeting came back without it`. That's so even if the meeting is canceled or has another move, and it stays if the meeting goes again. A stranded move keeps its reason if its counterpart was already a meeting.

### `BACK ON`
- **The mark.** It goes by a meeting's usual date, so one that's moved or shifted onto a canceled date doesn't get it. A change passes it to the meeting's counterpart, unless that's missing or was already a meeting. The old date is still marked if it ever has a meeting again.
- **After an early end.** An early end cancels every date from the series' new end to the end of the week of the latest meeting that any early end has cut off, and of its month too if it's monthly. A meeting with such a usual date is marked, whatever its pattern. It cancels no other date. So after `cancel 2027-04-13 and later` in a series of second Tuesdays that ran to 31 May, extending to 30 June marks 13 April and 11 May, but not 8 June. And after canceling a monthly Thursday 1 April and later, a change to every Monday gives 29 March with no mark.

### Closed days
- How far a meeting may be shifted goes by the pattern that it has after all the edits.
- It's no mistake to open a day that nothing closes.
- A skipped meeting's line has no notes, even if it was back on.

### Plans
- A plan's lines may end in LF, CR LF or CR.
