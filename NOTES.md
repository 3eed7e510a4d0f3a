# Notes

## Open questions about the spec
- **Does moving a pivot change the dates of readings that are already stored?** The spec doesn't say. If it did, a survey from 2005 would silently become one from 2024. So a reading keeps the pivot that its receiver had when it arrived, and is resolved against that. An operator can ask to see readings against the current pivot instead, which is how to date those that came after a window had run out.
- **Is 604,800 seconds "beyond one week"?** It's refused. It's the first second of the next week, so it would put a date in a week whose count wasn't reported, and perhaps outside the window.
- **May a pivot be in the future?** The spec sets no limit, so it may. But a mistyped year can't be taken back, and later readings then resolve too late. The only cure is to register the receiver again.
- **Who is an operator?** Anyone who can reach the service may sign up as one, and gets a fleet of their own.

## Rules that must always hold
1. A reading's week is never before its pivot's week, never 1024 or more weeks after it, and has the reported count as its low ten bits.
2. A week count above 1023, or seconds beyond one week, is refused and never stored.
3. A pivot only moves forward. An earlier one is refused, and the old one stays.
4. A reading that was accepted is never lost or changed, by a restart or by a pivot's move. Pivots survive a restart too.
5. Only a receiver's own key posts its readings, and only its operator sees them or moves its pivot.
6. A receiver that has a reading near the end of its window is never left off the list of those whose pivot needs moving.
