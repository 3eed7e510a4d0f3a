# Notes

## Open questions about the spec
- **Does moving a pivot change the dates of readings that are already stored?** The spec doesn't say. If it did, a survey from 2005 would silently become one from 2024. So a reading keeps the pivot that its receiver had when it arrived, and is resolved against that. An operator can ask to see readings against the current pivot instead, which is how to date those that came after a window had run out.
- **Is 604,800 seconds "beyond one week"?** It's refused. It's the first second of the next week, so it would put a date in a week whose count wasn't reported, and perhaps outside the window.
- **May a pivot be in the future?** The spec sets no limit, so it may. But a mistyped year can't be taken back, and later readings then resolve too late. A pivot that's less than a year ahead also puts today's readings at the end of its window, so the receiver is listed as needing a still later one. The only cure is to register the receiver again. The alternative is to refuse a pivot that's after today.
- **Should a receiver whose window has already run out be listed as needing a new pivot?** The spec only asks for readings near the end, so it isn't, unless it sent one of those. With a pivot of 2007-01-01, a reading from 2027-01-07 is dated 2007-05-24, and nothing warns of it. The alternative is to list every receiver whose window ends soon, or has ended, by the server's clock.
- **For how long may a receiver retry a reading?** The spec doesn't say. A retry is recognized for a day, so gear that's offline for longer can have a reading stored twice. And one that uploads a backlog with idempotency keys gets 429 after 100,000 readings in a day. Both limits can be raised, at a cost in disk.
- **Who is an operator?** Anyone who can reach the service may sign up as one, and gets a fleet of their own. Quotas are for each fleet, so strangers could fill the server's memory or disk, and then nobody's readings would be saved. The alternative is to have operators invited.

## Rules that must always hold
1. A reading's week is never before its pivot's week, never 1024 or more weeks after it, and has the reported count as its low ten bits.
2. A week count above 1023, or seconds beyond one week, is refused and never stored.
3. A pivot only moves forward. An earlier one is refused, and the old one stays.
4. A reading that was accepted is never lost or changed, by a restart or by a pivot's move. Pivots survive a restart too.
5. Only a receiver's own key posts its readings, and only its operator sees them or moves its pivot.
6. A receiver that has a reading dated near the end of its current window is never left off the list of those whose pivot needs moving.

## Other rules
- A window begins on the Sunday of its pivot's week, so a reading can be dated up to six days before the pivot itself.
- Pivots are compared by day, so an earlier day of the same week is refused. The same day is accepted and changes nothing.
- A pivot is from 1980-01-06 to 9980-05-17, so that every day of its window has a four-digit year.
- The near-end lists go by the date that a reading was given when it arrived, and not by the one that `?pivot=current` shows.
- Seconds are whole numbers. A fraction is refused, and not rounded.
- The server's clock plays no part in resolving. So once a receiver's window has run out, its readings resolve 1024 weeks early until its pivot is moved.
- A receiver's name has 1 to 200 characters, and needn't be unique.
- An operator may have 10,000 receivers, and a receiver 20,000,000 readings. One more gets 409.
- Receivers, readings and accounts can't be deleted. To retire a receiver, issue it a new key and don't install it.
- Another operator's receiver gets 404, whatever is happening to it. A receiver's key on an operator's route gets 401, and so does an operator's token on `POST /readings`. A key that has been replaced gets 401, even if that happens while its request is running.
- Requests for a receiver's key that overlap all succeed, and only the last one's key works.
- A move of a pivot that's repeated under its idempotency key is logged again, with `repeat=true`. If a move is saved just as its request is cut off, it's only logged when it's retried.
- A reading that's turned away before its receiver is known, as for a bad key, or whose body is over 64 KiB, isn't logged with a receiver's id.
