# Notes

## Rules that must always hold
1. An edit to later meetings never changes an earlier one.
2. A canceled meeting never comes back unannounced.
3. Every exception is either still in effect, carried over if need be, or listed as stranded.
4. Splitting a series without changing it yields exactly the same dates.
5. A meeting's usual date is the day that its pattern names: never on a grid's padding, and never in a month that has no such day.
6. No meeting is ever held on a closed day.
7. Every meeting is listed exactly once, as held, canceled or skipped.
8. Closing days never changes a meeting that would be held on an open day, and never brings back a canceled one.
9. Extending never changes or removes a meeting that the series has at that point.
10. A series whose only edits are extensions prints just what it would if its first line had the final date.
11. After `cancel DATE and later`, with no change or early end since, an extension that reaches DATE gives the series a meeting on DATE again.
12. A change never lets a stranded cancellation cancel a meeting that's marked `BACK ON`.
13. Once an edit has added a stranded move's counterpart, its reason no longer says that the meeting is missing.

## Other rules
- In a change to "this meeting and later", the named meeting takes the new pattern too, even if that's earlier in its month or week. Changing 29 April and later to the second Tuesday gives 13 April. The new pattern never begins on or before the date of the previous meeting.
- A meeting is "earlier" by either its usual date or the date that it was moved to. If an edit to later meetings would strand one that was moved ahead of the named meeting, the edit is refused.
- Closed days don't count when deciding which meetings are "earlier". A move to a closed day counts by the date that it names, and a later meeting isn't protected by being shifted ahead of the named one.
- If the named meeting was itself postponed, "later" counts from its usual date. With 9 March moved to 30 April, canceling 9 March and later also cancels 13 April, and strands any move to a date in between.
- A weekly pattern can meet, with no mark, in the week of a monthly meeting that was canceled with the later ones, if that week began in the month before. After canceling Thursday 1 April and later, the series runs to 31 March, so a change to every Monday gives 29 March.
- Moving a meeting back to its usual date doesn't undo the move. Only `restore` does. The meeting stays on that date when the pattern changes, and the move is stranded if that date is closed.
- A stranded move doesn't take place. It's listed, for a person to decide.
- If a cancellation is stranded and its month or week has a meeting on another date, that meeting goes ahead with no mark. `BACK ON` is only for a usual date that was itself canceled, and for the dates that its meeting goes on to have. So if the second Tuesday, 9 March, is canceled, and the series goes to every Tuesday and then to the last Thursday, 25 March goes ahead, and the cancellation is listed as having no meeting that week.
- An interval such as "every 2 weeks" is counted from the week or month that its part starts in, even if that one's meeting would fall before the start. A change to later meetings counts from the named meeting's week or month, and a change to all from the series' first date.
- A change to later meetings replaces every later part, and a change to all leaves one part. No edit gives a meeting a usual date outside the series' dates, so a counterpart that would fall there is missing.
- A meeting whose date survives a change never takes another meeting's exception. If two exceptions have the same new counterpart, the earlier meeting's gets it, and the other is stranded.
- A stranded exception's reason is the one from the edit that stranded it. But if a later change or extension gives a stranded cancellation a counterpart that belongs to another meeting, its reason changes to say so. And if one adds the counterpart of a stranded move that had no meeting that week or month, or whose series was ended, the reason becomes `its meeting came back without it`. That's so even if the meeting is canceled or has another move, and the reason stays if the meeting goes again. Only the new pattern's meetings, or those that the extension adds, count as counterparts, and not earlier ones in the same month or week. A stranded move keeps its reason if its counterpart was already a meeting.
- A stranded cancellation takes effect again if a later change or extension adds a meeting in its month or week, and no exception that was in effect goes there. If that's the new date of a meeting marked `BACK ON`, the cancellation stays listed, as its counterpart belongs to another meeting. An exception that's in effect still carries over to such a date. A stranded move stays stranded.
- An extension puts a stranded cancellation back in effect even on a date that the series never had. In a series that ends on 15 May, canceling 11 May and changing to the last Thursday strands the cancellation. Extending then adds 27 May as canceled.
- Canceling later meetings ends the series before the named meeting's week or month, but not before the previous meeting. Their exceptions are listed as stranded. Only an extension brings them back, and it counts from the last day that the early end left. Once none of the series' days is left, a change is refused, until an extension adds some.
- A series that was ended early can be extended, and the meetings that return are marked. After `cancel 2027-04-13 and later` in a series of second Tuesdays that ran to 31 May, extending to 30 June gives 13 April and 11 May marked `BACK ON`, and 8 June with no mark.
- An early end cancels every date from there to the end of the week of the latest meeting that any early end has cut off, and of its month too if it's monthly. Once an extension takes in such a date, a meeting with that usual date is marked `BACK ON`, whatever its pattern.
- After an early end, the line "all meetings with usual dates from DATE on" gives the day after the series' last. It goes once the series is extended as far as it ever ran.
- A meeting can be moved to any date, even outside the series or onto another meeting's date, where both are listed.
- Moving or canceling a moved meeting replaces its move. Canceling twice does nothing. Moving a canceled meeting is refused, and so is restoring one that has no exception.
- A restored meeting is marked `BACK ON` too, if it had been canceled. A change passes the mark to the meeting's counterpart, unless that's missing or was already a meeting. The old date is still marked if it ever has a meeting again.
- A meeting that's shifted onto a canceled meeting's date isn't marked `BACK ON`, and the canceled one stays under Canceled.
- How far a meeting may be shifted goes by the pattern that it has after all the edits.
- Any `close` line brings the Skipped section, even one that closes no meeting's day. `open` and `if closed` lines alone don't, and it's no mistake to open a day that nothing closes.
- A plan's lines may end in LF, CR LF or CR.
- The first mistake stops the run, and no dates are printed.
