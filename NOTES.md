# Notes

## Open questions about the spec
None.

## Rules that must always hold
1. A reading's week, corrected or not, is never before the week of the pivot shown with it, never 1024 or more weeks after it, and has the reported count as its low ten bits.
2. A week count above 1023, or seconds beyond one week, is refused and never stored.
3. A pivot only moves forward. An earlier one is refused, and the old one stays.
4. What arrived is never lost or changed, by a restart, a pivot's move or a correction: `?pivot=original` always shows every reading as it was accepted. Pivots and corrections survive a restart too.
5. Only a receiver's own key posts its readings, and only its operator sees them, corrects them or moves its pivot.
6. A receiver is never left off `GET /near-end` if its current window has ended, ends within the weeks asked for, or has a reading dated in that many weeks at its end.
7. No request gives a receiver a new pivot that's after today.
8. The server's clock never changes the date that a reading resolves to against a given pivot.
9. A correction is all or nothing, even in a crash. It re-dates every reading that it covers and no other, and the default list and both near-end lists agree on each reading's date.
10. No correction is ever edited or removed.
11. `POST /near-end/move` is all or nothing, even in a crash, and `moved` names just the receivers whose pivots it changed.
12. It never changes a receiver that isn't on the caller's own `GET /near-end` at that moment, or any stored reading's date.
13. Within the limit on a burst that README.md gives, every good reading that's sent whole to a server with room for it is stored once, whether or not its receiver waits.
14. A `POST /near-end/move` or a correction that has a query parameter changes nothing.
15. A post that fails once its receiver is known is logged with that receiver's id.

## Other rules
- "Today" is the UTC date on the server's clock when a request is handled, and "this week" is the week, from Sunday, that holds it. If the clock is set back by up to a minute, a pivot is still judged by the later time, except in a preview.
- A window begins on the Sunday of its pivot's week, so a reading can be dated up to six days before the pivot itself.
- Pivots are compared by day, so an earlier day of the same week is refused. The same day is accepted and changes nothing.
- A pivot is from 1980-01-06 to 9980-05-17, so that every day of its window has a four-digit year.
- A pivot after today gets 400 `future_pivot`, with today's date in the message. Other refusals come first: 400 `bad_request`, 404, 409 `earlier_pivot`, and the 409 for a full fleet. A move that's refused so is logged, as an earlier pivot is.
- A receiver that's already stored with a future pivot keeps it, and may be sent that same pivot again by itself. A correction can't restore a future pivot, so the dates that its readings arrived with are then only shown by `?pivot=original`.
- A stored reading is dated against the pivot of the last correction that covered it, or else the one that it arrived under, so moving a receiver's pivot doesn't change its date.
- The near-end lists go by that date, and not by the one that `?pivot=original` or `?pivot=current` shows.
- A correction covers the readings that are already stored and whose `received_at` is in its range. One that's stored later is never covered, even if the clock has been set back.
- A correction or a preview is refused, in this order, for a query parameter or a bad field (400), a receiver that's missing or another's (404), a pivot after today (400), a pivot after the receiver's own (409), covering no readings or over 50,000 (409), and a receiver that already has 1,000 corrections (409).
- A bare `?` at the end of a URL isn't a query parameter.
- A correction that changes no date is still made, and its readings then name it.
- A correction's times may be any RFC 3339 times. They're kept to the microsecond, and shown in UTC with their milliseconds.
- A correction that's repeated under its idempotency key is logged again, with `repeat=true`. A preview or a refused correction needn't be logged.
- A retry of a reading gets its first reply, even if it has been corrected since.
- A correction that's made between two pages of a receiver's near-end list can move a reading to a page that was already read, or show it again.
- `GET /near-end` lists a receiver once, even if it has no readings or no key. Its `weeks_left_today` is the number of its current window's last week, less the number of this week.
- Seconds are whole numbers. A fraction is refused, and not rounded. So is 604,800, which is the first second of the next week.
- Once a receiver's window has run out, its readings are still accepted, and resolve 1024 weeks or more early until its pivot is moved.
- A retry of a reading is recognized for a day, and a receiver has 100,000 idempotency keys a day.
- Anyone who can reach the service may sign up as an operator, and gets a fleet of their own.
- A receiver's name has 1 to 200 characters, and needn't be unique.
- An operator may have 10,000 receivers, and a receiver 20,000,000 readings. One more gets 409.
- Receivers, readings and accounts can't be deleted. To retire a receiver, issue it a new key and don't install it.
- Another operator's receiver gets 404, whatever is happening to it. A receiver's key on an operator's route gets 401, and so does an operator's token on `POST /readings`. A key that has been replaced gets 401, even if that happens while its request is running.
- Requests for a receiver's key that overlap all succeed, and only the last one's key works.
- A move of a pivot that's repeated under its idempotency key is logged again, with `repeat=true`. If a move is saved just as its request is cut off, it's only logged when it's retried.
- `POST /near-end/move` logs each receiver in `moved` as a single move does, and again on a repeat. A listed receiver that keeps a later pivot is logged as a refused move, and one that already has the pivot isn't logged. A future pivot is logged once, with no receiver's id.
- A reading that's turned away before its receiver is known, as for a bad or replaced key, or whose body is over 64 KiB, needn't be logged with a receiver's id. The server library only says whose key it is once the body has arrived, so that includes a post whose body is cut off.
