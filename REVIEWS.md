# Reviews

## 2027-01-07, at 54654a8

**No bug found.** Everything below was tried on the built server, with the clock at 2027-01-07.

### What was tried
- 4,000 random steps for two operators, compared with a model written apart from the program: posts at the edges of windows, tied dates, single moves, `POST /near-end/move`, overlapping corrections and their previews, lists in small pages, and 23 restarts.
- The edges of counts, seconds, pivots, names, `weeks`, `limit` and a correction's times, and malformed JSON, ids and cursors.
- A stranger, another operator and a receiver's key on every route under `/receivers/:id`. An old session that asks for a key, and an operator who's named like a key or a receiver.
- Repeats: many at once, after a kill, after 250 new keys, and past a receiver's 100,000 idempotency keys.
- 10,000 receivers with over 3,000,000 readings. `GET /near-end` and a move of them all each took under a second, even while 128 clients posted. A correction of 50,000 readings took about two.
- 13 kills during or just after a move of all 10,000. Each left all of them moved or none.
- Data from the build before corrections, a data folder behind a link, a second server on the same folder, files cut short, little memory and a stalled log reader.

Not tried: changing the clock, a full disk, and a receiver's full 20,000,000 readings. README.md's 409 `already_done` for a move's retry never came up. With 128 MB of memory or less, the largest move could get 507 instead.

### For the owner to decide
These all follow the spec, README.md or the server library's rules, but could hurt a user.

1. **Should a move refuse `weeks` in its URL?** With pivots 2007-01-01 and 2008-01-01, `GET /near-end?weeks=1` lists only the first. `POST /near-end/move?weeks=1` with `{"pivot": "2026-06-01"}` gets 200 and moves both, which can't be undone. It reads `weeks` only from the body, so it uses 52 without saying so. A stray field in the body is refused.
2. **Should README.md advise a pivot that's well before today?** A receiver with pivot 2008-01-01 posts week 403, seconds 604000, which is dated 2027-01-02. After a move to 2027-01-07, the same reading, sent late, is dated 2046-08-18. One request can now do that to a whole fleet. Such a reading does show on `GET /near-end`, and can be corrected.
3. **Should a correction be able to date readings long after today?** A receiver with pivot 2007-01-01 has week 300, dated 2025-01-05. After a move to 2026-06-01, a correction with that pivot whose range takes the reading in gets 201, and dates it 2044-08-21. The reply and the preview show that in `latest`, and another correction undoes it.
4. **Should a receiver stay listed until its misdated readings are mended?** One with pivot 2007-01-01 posts week 404, which is dated 2007-05-20. After a move to 2026-06-01, neither near-end list has it, and the date is still wrong. Only `moved` and the log say whose readings to check.
5. **Is the log enough of a record of moves?** With its reader stalled, two moves of 10,000 receivers and then a single move all got 200. The log had 10,000 lines for the first, 693 for the second and none for the third, and a count of the lines that it dropped. Nothing else keeps a history of moves. Logging to a file lost none.
6. **Should README.md say how to take a backup?** After a kill, a journal that was cut in half, as by an unfinished copy, opened with 310 of 600 readings and an earlier pivot. The log only said that 259 bytes were removed. That's how the store recovers from a torn write. After a clean stop, it refuses to open a journal that's cut short.

NOTES.md's open question still stands too. A move to a pivot that's earlier than every listed receiver's gets 200 with `moved` empty, just as if nothing were listed.

## 2027-01-07, at 79047bc

**One minor bug, in the log.** No wrong date was found, and no acknowledged reading was lost. This review looked where the one above didn't.

### Bug: a reading that's refused for a full disk isn't logged with its receiver's id
- **Input:** register a receiver with pivot 2008-01-01, issue its key and post 3,000 readings. Stop the store's files from growing, with `prlimit --pid PID --fsize=100000:unlimited`, and keep the log below that size. Then post `{"week": 404, "seconds": 5000}` with that key. In a scene, `set_disk_fault(:full)` before any post does the same.
- **Right answer:** 507, and a line in the log with the receiver's id. SPEC.md and README.md say that refused readings are logged with it, and README.md counts a full disk as a refusal. NOTES.md excuses only a reading whose receiver isn't known yet, or whose body is over 64 KiB.
- **What it did:** three such posts each got 507 `full`, and none was stored. The log had `507 it can't be saved now (POST /readings)` and `caller sum:be15f1ce4bea27c5`, but no receiver's id, so it doesn't say whose readings are missing. A post of week 1024 just afterwards was logged with the id.

### What was tried
On the built server, with the clock at 2027-01-07:
- A receiver's full 20,000,000 readings, by slow/full_receiver.stet, which passed. On that data, a start took under a second, and a page of readings or of either near-end list under 0.1 s. The near-end lists stayed that fast after 2,500,000 readings were corrected off them.
- 40 corrections of about 27,000 readings at once, while another receiver posted. Four ran out of time, got 503 and weren't recorded. Every post was stored, and none that waited took over a second.
- 12 kills and 4 SIGTERMs during or just after a correction of 50,000 readings. Each left all of it or none, and its retry left just one.
- 10,000 receivers posting at the same moment, 10,000 refused readings, and a hang-up during a move in which half the fleet keeps a later pivot.
- Repeated fields, exponents, tiny fractions, other content types, a log line forged in a field's name, odd reasons, and a correction's times in the years 0 and 9999 or on a leap second.
- Odd idempotency keys, one key on two receivers or two routes, and a move's retry from a new session.
- A move of 10,000 and its retry with less and less memory. It worked down to 40 MB, and at 32 MB got 507 and moved none. 409 `already_done` still never came up.

In scenes, on a simulated disk and clock:
- A full disk for readings, both kinds of move and a correction, then a restart while it's full, and retries once it has room.
- The clock set to 1970 and to 2046, and put right, with restarts between.

### For the owner to decide
These follow README.md, NOTES.md or the server library's rules, but could hurt a user.

1. **Should a whole fleet be able to post at the same moment?** Timing gear may well report on the same second. When 10,000 receivers each posted within 0.1 s, over 7,000 got 503 with `retry-after: 1`, in each of three tries. When they hung up without waiting for the reply, 306 to 422 readings were never stored, and the log names none of their receivers. With 5,000 receivers, all were stored either way. That's how the server library holds off callers, but README.md doesn't say that a receiver has to read the reply and retry.
2. **Should an operator be able to change their password, or end their other sessions?** No route does either, and after `POST /logout` another session still works, for up to 30 days. Whoever learns a password can move the fleet's pivots for good, and whoever forgets one loses the fleet.
3. **Should README.md warn about a wrong clock on the server?** A receiver with pivot 2007-01-01 posted week 404 three times, once while the clock said 1970. After a move, a correction from 2026-08-01 covered just the other two. The third stayed at 2007-05-20, and `GET /near-end` was empty. And after the clock had jumped to 2046 and been put right, the retry of a reading from two hours before was stored again.
4. **Should a page say that a correction has changed the list?** A receiver had weeks 400 to 403 dated in 2007, and 398 and 399 in 2026. Its near-end list was read with `limit=1`, and the four were corrected before the second page. The pages then showed only 399 and 398, and missed the four nearest the end. NOTES.md allows that.
