# Notes

## Rules that must always hold
1. A reading's week, corrected or not, is never before the week of the pivot shown with it, never 1024 or more weeks after it, and has the reported count as its low ten bits.
2. A week count above 1023, or seconds beyond one week, is refused and never stored.
3. A pivot only moves forward. An earlier one is refused, and the old one stays.
4. What arrived is never lost or changed, by a restart, a pivot's move or a correction: `?pivot=original` always shows every reading as it was accepted. Pivots and corrections survive a restart too.
5. Only a receiver's own key posts its readings, and only its operator sees them, corrects them or moves its pivot.
6. A receiver is never left off `GET /near-end` if its current window has ended, ends within the weeks asked for, or has a reading dated in that many weeks at its end.
7. No request gives a receiver a new pivot that's after today.
8. The server's clock never changes the date that a reading resolves to against a given pivot.
9. A correction is all or nothing, even in a crash. It re-dates every reading that it covers and no other, and the default list and both near-end lists agree on each reading's date.
10. No correction is ever edited or removed.
11. `POST /near-end/move` is all or nothing, even in a crash, and `moved` names just the receivers whose pivots it changed.
12. It never changes a receiver that isn't on the caller's own `GET /near-end` at that moment, or any stored reading's date.
13. Within the limit on a burst that README.md gives, every good reading that's sent whole to a server with room for it is stored once, whether or not its receiver waits.
14. A `POST /near-end/move` or a correction that has a query parameter changes nothing. A bare `?` isn't one.
15. A post that fails once its receiver is known is logged with that receiver's id.

## Other rules

### Dates and pivots
- "Today" is the UTC date on the server's clock when a request is handled, and "this week" is the week, from Sunday, that holds it. If the clock is set back by up to a minute, a pivot is still judged by the later time, except in a preview.
- A window begins on the Sunday of its pivot's week, so a reading can be dated up to six days before the pivot itself.
- Pivots are compared by day, so an earlier day of the same week is refused. The same day is accepted and changes nothing.
- A pivot is from 1980-01-06 to 9980-05-17, so that every day of its window has a four-digit year.
- A registration or a move gets 400 `future_pivot`, with today's date in the message, only if no other refusal applies: 400 `bad_request`, 404, 409 `earlier_pivot`, or the 409 for a full fleet.
- A receiver that's already stored with a future pivot keeps it, and a single move may send it again. A correction can't use it, so once its readings are corrected, only `?pivot=original` shows the dates that they arrived with.

### Receivers, keys and readings
- A receiver's name has 1 to 200 characters, and needn't be unique.
- An operator may have 10,000 receivers, and a receiver 20,000,000 readings. One more gets 409.
- Receivers, readings and accounts can't be deleted. To retire a receiver, issue it a new key and don't install it.
- Another operator's receiver gets 404, whatever is happening to it. A receiver's key on an operator's route gets 401, and so does an operator's token on `POST /readings`.
- Requests for a receiver's key that overlap all succeed, and only the last one's key works. A key that has been replaced gets 401, even if that happens while its request is running.
- Seconds are whole numbers. A fraction is refused, and not rounded.
- A retry of a reading gets its first reply, even if it has been corrected since.
- `GET /near-end` lists a receiver once, even if it has no readings or no key.

### Corrections
- A correction covers only readings that are already stored. One that's stored later is never covered, even if the clock has been set back.
- A correction or a preview is refused, in this order, for a query parameter or a bad field (400), a receiver that's missing or another's (404), a pivot after today (400), a pivot after the receiver's own (409), covering no readings or over 50,000 (409), and a receiver that already has 1,000 corrections (409).
- A correction that changes no date is still made, and its readings then name it.
- A correction's times may be any RFC 3339 times. They're kept to the microsecond, and shown in UTC with their milliseconds.
- A correction that's made between two pages of a receiver's near-end list can move a reading to a page that was already read, or show it again.

### The log
- A move or a correction that's repeated under its idempotency key is logged again, with `repeat=true`. One that's saved just as its request is cut off is only logged when it's retried.
- A move that's refused for an earlier or a future pivot is logged. A preview or a refused correction needn't be.
- `POST /near-end/move` logs each receiver in `moved` as a single move does, and each listed one that keeps a later pivot as a refused move. One that already has the pivot isn't logged. A future pivot is logged once, with no receiver's id.
- A post needn't be logged with a receiver's id if its key is bad or replaced, or its body is over 64 KiB or cut off. The server library only says whose key it is once the body has arrived.
