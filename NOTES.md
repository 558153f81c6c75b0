# Notes

## Open questions
SPEC.md is a brief, so these were decided here.

- **Where does "this meeting and later" begin?** The named meeting takes the new pattern too, even if that's earlier in its month or week. Changing 29 April and later to the second Tuesday gives 13 April, since April would otherwise lose its meeting. The new pattern never begins on or before the date of the previous meeting.
- **Is a meeting "earlier" by its usual date, or by the date it was moved to?** By either. If an edit to later meetings would strand one that was moved ahead of the named meeting, the edit is refused.
- **Does a stranded move still take place?** No. It's listed, for a person to decide.

## Rules that must always hold
1. An edit to later meetings never changes an earlier one.
2. A canceled meeting never comes back unannounced.
3. Every exception is either carried over or listed as stranded.
4. Splitting a series without changing it yields exactly the same dates.
5. A meeting falls on the day that its pattern names: never on a grid's padding, and never in a month that has no such day.
