# Reviews

## 2027-01-07, at 54654a8

**No bug found.** Everything below was tried on the built server, with the clock at 2027-01-07.

### What was tried
- 4,000 random steps for two operators, compared with a model written apart from the program: posts at the edges of windows, tied dates, single moves, `POST /near-end/move`, overlapping corrections and their previews, lists in small pages, and 23 restarts.
- The edges of counts, seconds, pivots, names, `weeks`, `limit` and a correction's times, and malformed JSON, ids and cursors.
- A stranger, another operator and a receiver's key on every route under `/receivers/:id`. An old session that asks for a key, and an operator who's named like a key or a receiver.
- Repeats: many at once, after a kill, after 250 new keys, and past a receiver's 100,000 idempotency keys.
- 10,000 receivers with over 3,000,000 readings. `GET /near-end` and a move of them all each took under a second, even while 128 clients posted. A correction of 50,000 readings took about two.
- 13 kills during or just after a move of all 10,000. Each left all of them moved or none.
- Data from the build before corrections, a data folder behind a link, a second server on the same folder, files cut short, little memory and a stalled log reader.

Not tried: changing the clock, a full disk, and a receiver's full 20,000,000 readings. README.md's 409 `already_done` for a move's retry never came up. With 128 MB of memory or less, the largest move could get 507 instead.

### For the owner to decide
These all follow the spec, README.md or the server library's rules, but could hurt a user.

1. **Should a move refuse `weeks` in its URL?** With pivots 2007-01-01 and 2008-01-01, `GET /near-end?weeks=1` lists only the first. `POST /near-end/move?weeks=1` with `{"pivot": "2026-06-01"}` gets 200 and moves both, which can't be undone. It reads `weeks` only from the body, so it uses 52 without saying so. A stray field in the body is refused.
2. **Should README.md advise a pivot that's well before today?** A receiver with pivot 2008-01-01 posts week 403, seconds 604000, which is dated 2027-01-02. After a move to 2027-01-07, the same reading, sent late, is dated 2046-08-18. One request can now do that to a whole fleet. Such a reading does show on `GET /near-end`, and can be corrected.
3. **Should a correction be able to date readings long after today?** A receiver with pivot 2007-01-01 has week 300, dated 2025-01-05. After a move to 2026-06-01, a correction with that pivot whose range takes the reading in gets 201, and dates it 2044-08-21. The reply and the preview show that in `latest`, and another correction undoes it.
4. **Should a receiver stay listed until its misdated readings are mended?** One with pivot 2007-01-01 posts week 404, which is dated 2007-05-20. After a move to 2026-06-01, neither near-end list has it, and the date is still wrong. Only `moved` and the log say whose readings to check.
5. **Is the log enough of a record of moves?** With its reader stalled, two moves of 10,000 receivers and then a single move all got 200. The log had 10,000 lines for the first, 693 for the second and none for the third, and a count of the lines that it dropped. Nothing else keeps a history of moves. Logging to a file lost none.
6. **Should README.md say how to take a backup?** After a kill, a journal that was cut in half, as by an unfinished copy, opened with 310 of 600 readings and an earlier pivot. The log only said that 259 bytes were removed. That's how the store recovers from a torn write. After a clean stop, it refuses to open a journal that's cut short.

NOTES.md's open question still stands too. A move to a pivot that's earlier than every listed receiver's gets 200 with `moved` empty, just as if nothing were listed.
