# Notes

## Open questions
SPEC.md is a brief, so these were decided here.

- **Where does "this meeting and later" begin?** The named meeting takes the new pattern too, even if that's earlier in its month or week. Changing 29 April and later to the second Tuesday gives 13 April, since April would otherwise lose its meeting. The new pattern never begins on or before the date of the previous meeting.
- **Is a meeting "earlier" by its usual date, or by the date it was moved to?** By either. If an edit to later meetings would strand one that was moved ahead of the named meeting, the edit is refused.
- **If the named meeting was itself postponed, does "later" count from its new date?** No, from its usual one, which is the date in the edit. With 9 March moved to 30 April, canceling 9 March and later also cancels 13 April, and strands any move to a date in between. The alternative is to refuse the edit.
- **Can a weekly pattern meet in the week of a monthly meeting that was canceled with the later ones?** Yes, with no mark, if that week began in the month before. After canceling Thursday 1 April and later, the series runs to 31 March, so a change to every Monday gives 29 March. The alternative is to mark that one `BACK ON`.
- **Does moving a meeting back to its usual date undo the move?** No, only `restore` does. The meeting stays on that date when the pattern changes.
- **Does a stranded move still take place?** No. It's listed, for a person to decide.
- **Is the stranded list announcement enough?** Yes. If a cancellation is stranded and its month or week has a meeting on another date, that meeting goes ahead with no mark. `BACK ON` is only for a date that was itself canceled, and for the dates that its meeting goes on to have. So if the second Tuesday, 9 March, is canceled, and the series goes to every Tuesday and then to the last Thursday, 25 March goes ahead, and the cancellation is listed as having no meeting that week. The alternative is a note on each such meeting, which would also land on some that were never canceled.

## Rules that must always hold
1. An edit to later meetings never changes an earlier one.
2. A canceled meeting never comes back unannounced.
3. Every exception is either carried over or listed as stranded.
4. Splitting a series without changing it yields exactly the same dates.
5. A meeting falls on the day that its pattern names: never on a grid's padding, and never in a month that has no such day.

## Other rules
- An interval such as "every 2 weeks" is counted from the week or month that its part starts in, even if that one's meeting would fall before the start. A change to later meetings counts from the named meeting's week or month, and a change to all from the series' first date.
- A change to later meetings replaces every later part, and a change to all leaves one part. No edit gives a meeting a usual date outside the series' dates, so a counterpart that would fall there is missing.
- A meeting whose date survives a change never takes another meeting's exception. If two exceptions have the same new counterpart, the earlier meeting's gets it, and the other is stranded.
- A stranded exception's reason is the one from the edit that stranded it. But if a later change gives a stranded cancellation a counterpart that belongs to another meeting, its reason changes to say so. Only the new pattern's meetings count as counterparts, and not an earlier part's in the same month or week.
- A stranded cancellation takes effect again if a later change adds a meeting in its month or week, and no exception that was in effect goes there. A stranded move stays stranded.
- Canceling later meetings ends the series before the named meeting's week or month, but not before the previous meeting. Their exceptions are listed as stranded. It can't be undone, and once none of the series' days is left, a change is refused.
- A meeting can be moved to any date, even outside the series or onto another meeting's date, where both are listed.
- Moving or canceling a moved meeting replaces its move. Canceling twice does nothing. Moving a canceled meeting is refused, and so is restoring one that has no exception.
- A restored meeting is marked `BACK ON` too, if it had been canceled. A change passes the mark to the meeting's counterpart, unless that's missing or was already a meeting. The old date is still marked if it ever has a meeting again.
- A plan's lines may end in LF, CR LF or CR.
- The first mistake stops the run, and no dates are printed.
