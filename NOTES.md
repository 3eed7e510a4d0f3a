# Notes

## Open questions about the spec
- **Does moving a pivot change the dates of readings that are already stored?** The spec doesn't say. If it did, a survey from 2005 would silently become one from 2024. So a reading keeps the pivot that its receiver had when it arrived, and is resolved against that. An operator can ask to see readings against the current pivot instead, which is how to date those that came after a window had run out.
- **Is 604,800 seconds "beyond one week"?** It's refused. It's the first second of the next week, so it would put a date in a week whose count wasn't reported, and perhaps outside the window.
- **May a pivot be in the future?** The spec sets no limit, so it may. But a mistyped year can't be taken back, and later readings then resolve too late. The only cure is to register the receiver again.
- **Who is an operator?** Anyone who can reach the service may sign up as one, and gets a fleet of their own.

## Rules that must always hold
1. A reading's week is never before its pivot's week, never 1024 or more weeks after it, and has the reported count as its low ten bits.
2. A week count above 1023, or seconds beyond one week, is refused and never stored.
3. A pivot only moves forward. An earlier one is refused, and the old one stays.
4. A reading that was accepted is never lost or changed, by a restart or by a pivot's move. Pivots survive a restart too.
5. Only a receiver's own key posts its readings, and only its operator sees them or moves its pivot.
6. A receiver that has a reading dated near the end of its current window is never left off the list of those whose pivot needs moving.

## Other rules
- A window begins on the Sunday of its pivot's week, so a reading can be dated up to six days before the pivot itself.
- Pivots are compared by day, so an earlier day of the same week is refused. The same day is accepted and changes nothing.
- A pivot is from 1980-01-06 to 9980-05-17, so that every day of its window has a four-digit year.
- The near-end lists go by the date that a reading was given when it arrived, and not by the one that `?pivot=current` shows.
- Seconds are whole numbers. A fraction is refused, and not rounded.
- The server's clock plays no part in resolving. So a receiver that was silent through the end of its window isn't listed as near the end, and its later readings resolve 1024 weeks early until its pivot is moved.
- A receiver's name has 1 to 200 characters, and needn't be unique.
- An operator may have 10,000 receivers, and a receiver 20,000,000 readings. One more gets 409.
- Receivers, readings and accounts can't be deleted. To retire a receiver, issue it a new key and don't install it.
- Another operator's receiver gets 404. A receiver's key on an operator's route gets 401, and so does an operator's token on `POST /readings`. A key that has been replaced gets 401, even if that happens while its request is running.
- A reading that's turned away before its receiver is known, as for a bad key, or whose body is over 64 KiB, isn't logged with a receiver's id.
