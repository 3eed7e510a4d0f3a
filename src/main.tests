// These tests run the real server on a simulated network, disk and clock.
import tasks
import server/access_test { Customer }
import server/request_search
import server/scenarios {
  Reply, TestClient, anonymous, checkpoint, kill, move_clock, power_loss, start,
}
import server/two_worlds
import ./clients {
  add_rover, ann_on_january_7, correct, device, items, key_holder, log_in, move_near_end,
  move_pivot, post_reading, preview_correction, refusal, register, set_clock, sign_up, terms,
  with_server,
}

with scenarios

test "an operator registers a receiver with a pivot" {
  with_server(() => {
    reply = register(sign_up("ann"), "2010-06-15")
    expect reply.status() == 201
    expect reply.text_at("name") == "rover" and reply.text_at("pivot") == "2010-06-15"
    expect register(anonymous(), "2010-06-15").status() == 401
  })
}

test "a pivot has to be a date whose whole window has dates" {
  with_server(() => {
    ann = sign_up("ann")
    expect register(ann, "1980-01-06").status() == 201
    expect refusal(register(ann, "9980-05-17")) == (400, "future_pivot")  // So it's in range.
    for pivot in ["1980-01-05", "9980-05-18", "2023-02-29", "soon", ""] {
      reply = register(ann, pivot)
      expect reply.status() == 400 and reply.text_at("field") == "pivot"
    }
  })
}

test "a receiver shows its window, and only to its operator" {
  with_server(() => {
    (ann, bo) = (sign_up("ann"), sign_up("bo"))
    id = register(ann, "2019-04-10").text_at("id")
    shown = ann.get("/receivers/{id}")
    expect shown.json_at("window") == `{"first_day":"2019-04-07","last_day":"2038-11-20"}`
    expect bo.get("/receivers/{id}").status() == 404
    expect bo.get("/receivers").int_at("receivers.size") == 0
  })
}

test "a fleet is listed in pages, oldest first" {
  with_server(() => {
    ann = sign_up("ann")
    for name in ["a", "b", "c"] { _ = register(ann, "2010-06-15", name) }
    first = ann.get("/receivers?limit=2")
    expect first.text_at("receivers.0.name") == "a" and first.text_at("receivers.1.name") == "b"
    second = ann.get("/receivers?limit=2&from={first.text_at("next")}")
    expect second.text_at("receivers.0.name") == "c" and second.json_at("next") == "null"
  })
}

test "a pivot moves forward, and an earlier one is refused, even by a day" {
  with_server(() => {
    ann = sign_up("ann")
    id = register(ann, "2010-06-15").text_at("id")
    since = checkpoint()
    expect move_pivot(ann, id, "2020-01-01").text_at("window.first_day") == "2019-12-29"
    expect since.was_logged("pivot set receiver=\"{id}\" pivot=\"2020-01-01\"")

    refused = move_pivot(ann, id, "2019-12-31")
    expect refused.status() == 409 and refused.text_at("error") == "earlier_pivot"
    expect since.was_logged("pivot refused receiver=\"{id}\" pivot=\"2019-12-31\"")
    expect move_pivot(sign_up("bo"), id, "2027-01-01").status() == 404
    expect ann.get("/receivers/{id}").text_at("pivot") == "2020-01-01"

    expect move_pivot(ann, id, "2020-01-01").status() == 200
  })
}

test "a receiver can be registered with today as its pivot, and no later day" {
  with_server(() => {
    ann = ann_on_january_7()
    for pivot in ["2027-01-08", "2062-01-01"] {
      refused = register(ann, pivot)
      expect refusal(refused) == (400, "future_pivot")
      expect refused.text_at("message").contains("2027-01-07")
    }

    expect refusal(register(ann, "9999-01-01")) == (400, "bad_request")
    expect refusal(register(ann, "2027-01-08", name: "")) == (400, "bad_request")
    expect ann.get("/receivers").int_at("receivers.size") == 0
    expect register(ann, "2027-01-07").status() == 201
  })
}

test "a move to a future pivot is refused and logged, and changes nothing" {
  with_server(() => {
    ann = ann_on_january_7()
    (id, rover) = add_rover(ann, "2008-01-01")
    since = checkpoint()
    refused = move_pivot(ann, id, "2062-01-01")
    expect refusal(refused) == (400, "future_pivot")
    expect refused.text_at("message").contains("2027-01-07")
    expect since.was_logged("pivot refused receiver=\"{id}\" pivot=\"2062-01-01\"")
    expect not since.was_logged("pivot set")

    expect refusal(move_pivot(ann, id, "9999-01-01")) == (400, "bad_request")
    expect move_pivot(sign_up("bo"), id, "2062-01-01").status() == 404
    expect ann.get("/receivers/{id}").text_at("pivot") == "2008-01-01"
    expect post_reading(rover, 404, 390_896).text_at("date") == "2027-01-07"
  })
}

test "tomorrow's pivot is accepted from midnight, even as a retry of a refused move" {
  with_server(() => {
    ann = ann_on_january_7()
    id = register(ann, "2008-01-01").text_at("id")
    once = ann.with_header("idempotency-key", "move")
    set_clock("2027-01-07", "23:59:59")
    expect refusal(move_pivot(once, id, "2027-01-08")) == (400, "future_pivot")
    set_clock("2027-01-08", "00:00:00")
    expect move_pivot(once, id, "2027-01-08").text_at("pivot") == "2027-01-08"
  })
}

test "a receiver that's already stored with a future pivot works as before" {
  with_server(() => {
    // A clock that's ahead stores the same row as an older build did.
    set_clock("2062-01-01")
    (id, rover) = add_rover(sign_up("ann"), "2062-01-01")
    earlier = post_reading(rover, 404, 390_896)
    kill()
    set_clock("2027-01-07")
    start([])

    ann = log_in("ann")
    expect ann.get("/receivers/{id}/readings").json_at("readings.0") == earlier.body
    expect post_reading(rover, 404, 390_896).text_at("date") == "2066-04-08"
    expect move_pivot(ann, id, "2062-01-01").status() == 200
    expect refusal(move_pivot(ann, id, "2061-01-01")) == (409, "earlier_pivot")
    expect refusal(move_pivot(ann, id, "2062-01-02")) == (400, "future_pivot")
    expect ann.get("/receivers/{id}").text_at("pivot") == "2062-01-01"
  })
}

test "a move that's saved but cut off is logged when it's retried" {
  with_server(() => {
    ann = sign_up("ann")
    id = register(ann, "2010-06-15").text_at("id")
    once = ann.with_header("idempotency-key", "move")
    since = checkpoint()
    _ = simulate(() => move_pivot(once, id, "2020-01-01"))
    expect move_pivot(once, id, "2020-01-01").status() == 200
    expect since.was_logged("pivot set receiver=\"{id}\" pivot=\"2020-01-01\"")
  })
}

test "the log tells a repeat from a move, so that a pivot doesn't seem to go back" {
  with_server(() => {
    ann = sign_up("ann")
    id = register(ann, "2010-06-15").text_at("id")
    once = ann.with_header("idempotency-key", "move")
    since = checkpoint()
    _ = move_pivot(once, id, "2020-01-01")
    _ = move_pivot(ann, id, "2021-01-01")
    _ = move_pivot(once, id, "2020-01-01")
    expect since.log_lines().filter_map(line => line.cut_text("pivot=").1.map(rest => copy rest))
      == [`"2020-01-01"`, `"2021-01-01"`, `"2020-01-01" repeat=true`]
  })
}

test "when several moves race, the latest pivot wins" {
  with_server(() => {
    ann = sign_up("ann")
    id = register(ann, "2010-06-15").text_at("id")
    pivots = ["2012-01-01", "2020-01-01", "2015-01-01", "2062-01-01"]
    replies = simulate(only: [], () => tasks.map_index(4, i => move_pivot(ann, id, pivots[i])))
    expect replies[1].status() == 200 and refusal(replies[3]) == (400, "future_pivot")
    expect ann.get("/receivers/{id}").text_at("pivot") == "2020-01-01"
  })
}

test "only its operator issues a receiver's key, and the key can't act as them" {
  with_server(() => {
    ann = sign_up("ann")
    id = register(ann, "2010-06-15").text_at("id")
    rover = device(ann, id)
    expect sign_up("bo").post("/receivers/{id}/key", `{}`).status() == 404
    expect ann.post("/receivers/{"x".repeat(4_000)}/key", `{}`).status() == 404
    expect move_pivot(rover, id, "2020-01-01").status() == 401
    expect rover.post("/receivers/{id}/key", `{}`).status() == 401
    expect post_reading(rover, 404).status() == 201
  })
}

test "an old session needs the password to issue a key" {
  with_server(() => {
    ann = sign_up("ann")
    id = register(ann, "2010-06-15").text_at("id")
    move_clock(11m)
    expect ann.post("/receivers/{id}/key", `{}`).status() == 403
    expect ann.post("/receivers/{id}/key", `{"password":"not her password"}`).status() == 403
    expect ann.post("/receivers/{id}/key", `{"password":"ann password"}`).status() == 201
  })
}

test "a reading is resolved against its own receiver's pivot" {
  with_server(() => {
    ann = sign_up("ann")
    (id, rover) = add_rover(ann, "2020-01-01")
    (_, old_rover) = add_rover(ann, "2000-01-01")
    reply = post_reading(rover, 404, 390_896)
    expect reply.status() == 201 and reply.int_at("full_week") == 2452
    expect reply.text_at("date") == "2027-01-07" and reply.text_at("time") == "12:34:56"
    expect post_reading(old_rover, 404, 390_896).text_at("date") == "2007-05-24"

    listed = ann.get("/receivers/{id}/readings")
    expect listed.int_at("readings.size") == 1 and listed.json_at("readings.0") == reply.body
  })
}

test "a reading that's out of range is refused, logged and not stored" {
  with_server(() => {
    ann = sign_up("ann")
    (id, rover) = add_rover(ann, "2020-01-01")
    refused = [
      (`{"week":1024,"seconds":0}`, "week"),
      (`{"week":-1,"seconds":0}`, "week"),
      (`{"week":18446744073709551616,"seconds":0}`, "week"),
      (`{"week":0,"seconds":604800}`, "seconds"),
      (`{"week":0,"seconds":-1}`, "seconds"),
      (`{"week":0,"seconds":0.5}`, "seconds"),
      (`{"week":0}`, "seconds"),
    ]
    for (body, field) in refused {
      since = checkpoint()
      reply = rover.post("/readings", body)
      expect reply.status() == 400 and reply.text_at("field") == field
      expect since.log_lines().any(line => {
        line.contains("reading refused receiver=\"{id}\"") and line.contains(field)
      })
    }

    expect ann.get("/receivers/{id}/readings").int_at("readings.size") == 0
    expect post_reading(rover, 0, 0).status() == 201
    expect post_reading(rover, 1023, 604_799).status() == 201
  })
}

test "only a receiver's current key posts its readings, and only its operator sees them" {
  with_server(() => {
    ann = sign_up("ann")
    (id, old_key) = add_rover(ann, "2020-01-01")
    rover = device(ann, id)
    expect post_reading(rover, 404).status() == 201
    expect post_reading(old_key, 404).status() == 401
    expect post_reading(anonymous(), 404).status() == 401
    expect post_reading(ann, 404).status() == 401
    expect rover.get("/receivers/{id}/readings").status() == 401
    expect sign_up("bo").get("/receivers/{id}/readings").status() == 404
  })
}

test "moving a pivot changes the dates of later readings only" {
  with_server(() => {
    ann = sign_up("ann")
    (id, rover) = add_rover(ann, "2000-01-01")
    earlier = post_reading(rover, 404)
    expect move_pivot(ann, id, "2020-01-01").status() == 200
    expect post_reading(rover, 404).text_at("date") == "2027-01-03"

    listed = ann.get("/receivers/{id}/readings")
    expect listed.json_at("readings.1") == earlier.body and earlier.text_at("date") == "2007-05-20"
  })
}

test "a late reading keeps its date only if the new pivot is early enough" {
  with_server(() => {
    ann = ann_on_january_7()
    (id, rover) = add_rover(ann, "2008-01-01")
    expect post_reading(rover, 403, 604_000).text_at("date") == "2027-01-02"
    _ = move_pivot(ann, id, "2026-01-01")
    expect post_reading(rover, 403, 604_000).text_at("date") == "2027-01-02"
    _ = move_pivot(ann, id, "2027-01-07")
    expect post_reading(rover, 403, 604_000).text_at("date") == "2046-08-18"
  })
}

test "readings can be shown against the current pivot, which changes nothing that's stored" {
  with_server(() => {
    ann = sign_up("ann")
    (id, rover) = add_rover(ann, "2000-01-01")
    late = post_reading(rover, 404)
    _ = move_pivot(ann, id, "2020-01-01")

    shown = ann.get("/receivers/{id}/readings?pivot=current")
    expect shown.text_at("readings.0.date") == "2027-01-03"
    expect shown.text_at("readings.0.pivot") == "2020-01-01"
    expect ann.get("/receivers/{id}/readings").json_at("readings.0") == late.body
  })
}

// A pivot of 2019-04-07 is in week 2048, so that window's counts run from 0 to 1023.
test "the fleet's list has each receiver that's near the end, until its pivot has moved enough" {
  with_server(() => {
    ann = sign_up("ann")
    (_, safe) = add_rover(ann, "2019-04-07", "safe")
    (id, aging) = add_rover(ann, "2019-04-07", "aging")
    _ = add_rover(ann, "2019-04-07", "silent")
    (_, edge) = add_rover(ann, "2019-04-07", "edge")
    _ = post_reading(safe, 971, 604_799)
    for week in [1000, 1023, 5] { _ = post_reading(aging, week) }
    _ = post_reading(edge, 972)

    first = ann.get("/near-end?limit=1")
    expect first.text_at("receivers.0.receiver.name") == "aging"
    expect first.int_at("receivers.0.weeks_left") == 0
    expect first.text_at("receivers.0.reading.date") == "2038-11-14"
    second = ann.get("/near-end?limit=1&from={first.text_at("next")}")
    expect second.text_at("receivers.0.receiver.name") == "edge"
      and second.json_at("next") == "null"

    expect ann.get("/near-end?weeks=53").int_at("receivers.size") == 3
    expect ann.get("/near-end?weeks=0").status() == 400
    expect sign_up("bo").get("/near-end").int_at("receivers.size") == 0

    _ = move_pivot(ann, id, "2019-04-14")
    expect ann.get("/near-end").int_at("receivers.0.weeks_left") == 1
    _ = move_pivot(ann, id, "2027-01-01")
    left = ann.get("/near-end")
    expect left.int_at("receivers.size") == 1
      and left.text_at("receivers.0.receiver.name") == "edge"
  })
}

// Returns each listed receiver's `weeks_left_today`.
fn left_today(page: Reply) -> List<Int> {
  items(page, "receivers").map(entry => entry.at("weeks_left_today").int())
}

fn first_has_no_reading(page: Reply) -> Bool {
  page.json_at("receivers.0.weeks_left") == "null" and page.json_at("receivers.0.reading") == "null"
}

test "a receiver whose window has run out is listed, until its pivot has moved enough" {
  with_server(() => {
    ann = ann_on_january_7()
    (id, rover) = add_rover(ann, "2007-01-01")
    expect post_reading(rover, 404, 390_896).text_at("date") == "2007-05-24"
    listed = ann.get("/near-end")
    expect left_today(listed) == [-21] and first_has_no_reading(listed)
    expect listed.json_at("receivers.0.receiver") == ann.get("/receivers/{id}").body
    expect ann.get("/receivers/{id}/near-end").body == `{"readings":[],"next":null}`

    _ = move_pivot(ann, id, "2007-09-01")
    expect left_today(ann.get("/near-end")) == [13]
    _ = move_pivot(ann, id, "2026-01-01")
    expect left_today(ann.get("/near-end")) == []
  })
}

test "receivers with no readings and no key are listed by when their windows end" {
  with_server(() => {
    ann = ann_on_january_7()
    for pivot in ["2007-05-26", "2007-05-27", "2008-05-24", "2008-05-25"] {
      _ = register(ann, pivot)
    }

    expect left_today(ann.get("/near-end")) == [-1, 0, 51]
    expect left_today(ann.get("/near-end?weeks=53")) == [-1, 0, 51, 52]
    expect left_today(ann.get("/near-end?weeks=1")) == [-1, 0]
    expect left_today(sign_up("bo").get("/near-end")) == []

    first = ann.get("/near-end?limit=1")
    second = ann.get("/near-end?limit=1&from={first.text_at("next")}")
    third = ann.get("/near-end?limit=1&from={second.text_at("next")}")
    expect left_today(first) == [-1] and left_today(second) == [0] and left_today(third) == [51]
    expect third.json_at("next") == "null"
  })
}

test "a receiver is listed once, and with its reading only if that's near the end" {
  with_server(() => {
    ann = ann_on_january_7()
    (_, rover) = add_rover(ann, "2008-01-01")
    posted = post_reading(rover, 400)
    expect posted.text_at("date") == "2026-12-06"
    listed = ann.get("/near-end")
    expect left_today(listed) == [31] and listed.int_at("receivers.0.weeks_left") == 35
    expect listed.json_at("receivers.0.reading") == posted.body

    narrower = ann.get("/near-end?weeks=32")
    expect left_today(narrower) == [31] and first_has_no_reading(narrower)
    expect left_today(ann.get("/near-end?weeks=31")) == []
  })
}

test "a reading near the end lists its receiver, however long its window has to run" {
  with_server(() => {
    ann = ann_on_january_7()
    (_, rover) = add_rover(ann, "2026-01-01")
    posted = post_reading(rover, 350)
    expect posted.text_at("date") == "2045-08-06"
    listed = ann.get("/near-end")
    expect left_today(listed) == [970] and listed.int_at("receivers.0.weeks_left") == 0
    expect listed.json_at("receivers.0.reading") == posted.body
  })
}

test "a receiver joins the list at midnight on Sunday, with nothing written" {
  with_server(() => {
    ann = ann_on_january_7()
    _ = register(ann, "2008-05-25")
    set_clock("2027-01-09", "23:59:59")
    expect left_today(ann.get("/near-end")) == []
    set_clock("2027-01-10", "00:00:00")
    expect left_today(ann.get("/near-end")) == [51]
  })
}

test "a receiver's readings near the end are listed nearest first, across a rollover" {
  with_server(() => {
    ann = sign_up("ann")

    // This window's last count is 1, and the one before its last three is 1022.
    (id, rover) = add_rover(ann, "2019-04-21")
    for (week, seconds) in [(0, 9), (2, 0), (1, 5), (1022, 0), (1023, 0), (1, 6), (1, 6)] {
      _ = post_reading(rover, week, seconds)
    }

    var seen = List<(Int, Int)>(), from = ""
    loop {
      page = ann.get("/receivers/{id}/near-end?weeks=3&limit=1&from={from}")
      seen.push((page.int_at("readings.0.weeks_left"), page.int_at("readings.0.reading.seconds")))
      if page.json_at("next") == "null" { break }
      from = page.text_at("next")
    }

    expect seen == [(0, 6), (0, 6), (0, 5), (1, 9), (2, 0)]
    expect ann.get("/receivers/{id}/near-end?weeks=1024").int_at("readings.size") == 7
  })
}

test "readings, pivots and keys survive a kill and a power loss unchanged" {
  with_server(() => {
    ann = sign_up("ann")
    (id, rover) = add_rover(ann, "2000-01-01")
    _ = post_reading(rover, 404, 1)
    _ = move_pivot(ann, id, "2019-04-07")
    _ = post_reading(rover, 1023, 604_799)
    paths = ["/receivers", "/receivers/{id}/readings", "/near-end"]
    earlier = paths.map(path => ann.get(path).body)
    expect earlier.all(body => body.contains("2019-04-07"))

    if each(true, false) { kill() } else { power_loss() }
    start([])
    expect paths.map(path => ann.get(path).body) == earlier
    expect move_pivot(ann, id, "2019-04-06").status() == 409
    expect post_reading(rover, 404).status() == 201
  })
}

fn post_once(rover: TestClient, number: Int) -> Reply {
  post_reading(rover.with_header("idempotency-key", "reading-{number}"), 404, number)
}

// This runs many times, with a crash, a power loss, a full disk or a failed sync at each write.
test "whatever fails, what was acknowledged is kept and a retry isn't stored twice" {
  set_time_limit(120s)
  with_server(() => {
    ann = sign_up("ann")
    (id, rover) = add_rover(ann, "2000-01-01")
    replies = simulate(() => tasks.map_index(3, i => {
      if i == 2 { move_pivot(ann, id, "2020-01-01") } else { post_once(rover, i) }
    }))

    // The server is running again now. A call that was cut off has no status.
    saved = ann.get("/receivers/{id}/readings")
    for reply in replies[..2] {
      if reply.end is :status(201) { expect saved.body.contains(reply.body) }
    }

    if replies[2].end is :status(200) {
      expect ann.get("/receivers/{id}").text_at("pivot") == "2020-01-01"
    }

    for i in 0..2 { expect post_once(rover, i).status() == 201 }
    expect ann.get("/receivers/{id}/readings").int_at("readings.size") == 2
  })
}

test "a retry is stored once, even if the receiver has had new keys since" {
  with_server(() => {
    ann = sign_up("ann")
    (id, rover) = add_rover(ann, "2020-01-01")
    first = post_once(rover, 1)

    // That's more keys than the library keeps a record of.
    rovers = List.filled_by(120, _ => device(ann, id))
    expect rovers[..119].all(earlier => post_once(earlier, 1).status() == 401)
    expect post_once(rovers[119], 1).body == first.body
    expect ann.get("/receivers/{id}/readings").int_at("readings.size") == 1
  })
}

test "a retry is recognized for a day, and after that it's a new reading" {
  with_server(() => {
    ann = sign_up("ann")
    (id, rover) = add_rover(ann, "2020-01-01")
    first = post_once(rover, 1)
    move_clock(23h + 59m)
    expect post_once(rover, 1).body == first.body
    move_clock(2m)
    expect post_once(rover, 1).text_at("id") != first.text_at("id")
    expect ann.get("/receivers/{id}/readings").int_at("readings.size") == 2
  })
}

test "a repeated request for a key doesn't show one, or end the one that it made" {
  with_server(() => {
    ann = sign_up("ann")
    id = register(ann, "2020-01-01").text_at("id")
    once = ann.with_header("idempotency-key", "issue")
    rover = device(once, id)
    repeat = once.post("/receivers/{id}/key", `{}`)
    expect repeat.status() == 409 and repeat.text_at("error") == "already_done"
    expect post_reading(rover, 404).status() == 201
  })
}

test "when two keys are issued at once, just one works" {
  has_key = each(false, true)
  with_server(() => {
    ann = sign_up("ann")
    id = register(ann, "2020-01-01").text_at("id")
    if has_key { _ = device(ann, id) }
    rovers = simulate(only: [], () => tasks.map_index(2, _ => device(ann, id)))
    expect rovers.map(rover => post_reading(rover, 404).status()).sorted() == [201, 401]
  })
}

// Returns the reply to Ann's request for a key, which is held up at its password while `meanwhile`
// runs with a newer session of hers.
fn issue_slowly(ann: TestClient, id: Str, meanwhile: concurrent fn(TestClient)) -> Reply {
  move_clock(11m)
  newer = log_in("ann")

  // After five wrong passwords, the next has to wait.
  for _ in 0..5 {
    _ = ann.post("/receivers/{id}/key", `{"password":"not her password"}`)
  }

  (reply, _) = tasks.all(
    () => ann.post("/receivers/{id}/key", `{"password":"ann password"}`),
    () => {
      _ = tasks.sleep(100ms)
      meanwhile(newer)
    },
  )

  reply
}

test "a request for a key succeeds, however many others overtake it" {
  with_server(() => {
    ann = sign_up("ann")
    (id, _) = add_rover(ann, "2020-01-01")

    // That's more keys than the library keeps a record of.
    slow = issue_slowly(ann, id, newer => for _ in 0..120 { _ = device(newer, id) })
    expect slow.status() == 201
    expect post_reading(key_holder(slow), 404).status() == 201
  })
}

test "a retry is stored once, even if its receiver's first two keys were asked for together" {
  with_server(() => {
    ann = sign_up("ann")
    id = register(ann, "2020-01-01").text_at("id")
    slow =
      issue_slowly(ann, id, newer => { expect post_once(device(newer, id), 1).status() == 201 })
    expect post_once(key_holder(slow), 1).status() == 201
    expect ann.get("/receivers/{id}/readings").int_at("readings.size") == 1
  })
}

test "another operator who asks for a key gets 404, even as that key is being replaced" {
  with_server(() => {
    (ann, bo) = (sign_up("ann"), sign_up("bo"))
    (id, _) = add_rover(ann, "2020-01-01")
    (_, refused) = simulate(only: [], () => {
      tasks.all(() => device(ann, id), () => bo.post("/receivers/{id}/key", `{}`))
    })

    expect refused.status() == 404
  })
}

test "a reading that races its key's replacement is stored just if it's acknowledged" {
  with_server(() => {
    ann = sign_up("ann")
    (id, rover) = add_rover(ann, "2020-01-01")
    (posted, issued) = simulate(only: [], () => {
      tasks.all(() => post_reading(rover, 404), () => ann.post("/receivers/{id}/key", `{}`))
    })

    stored = ann.get("/receivers/{id}/readings").int_at("readings.size")
    expect issued.status() == 201 and (posted.status(), stored) is (201, 1) | (401, 0)
    expect post_reading(rover, 404).status() == 401
  })
}

fn all_readings_to(pivot: Str) -> Text { terms("2000-01-01T00:00:00Z", pivot) }

// Creates one operator and their fleet. The tests that use it find each route by themselves.
fn set_up_customer(name: Str) -> Customer {
  (operator, spare) = (sign_up(name), log_in(name))
  id = register(operator, "2010-06-15", "{name}'s rover").text_at("id")
  _ = move_near_end(operator, "2010-07-01", 1024)
  _ = move_pivot(operator, id, "2011-01-01")
  rover = device(operator, id)
  _ = post_reading(rover, 590)  // That's near the end of its window.
  _ = preview_correction(operator, id, all_readings_to("2010-01-01"))
  _ = correct(operator, id, all_readings_to("2011-01-01"))

  // The tests ask for a new key for the first receiver, which ends its old one.
  (_, second_rover) = add_rover(operator, "2010-06-15", "{name}'s second rover")
  _ = post_reading(second_rover, 590)
  Customer {
    people: [operator, second_rover],
    leavers: [(spare, spare.new_request("POST", "/logout", ""))],
  }
}

test "each route keeps operators apart" {
  set_time_limit(5m)
  access_test.run(with_server, set_up_customer)
}

// Runs a scene with Ann's secret and without it, and compares all that outsiders are sent. Bo has a
// fleet of his own, with a reading near the end. A receiver from 2000 has a window that has run
// out.
test "nobody else can tell what's in Ann's fleet" {
  set_time_limit(5m)
  secret = each("receiver", "old receiver", "reading", "correction", "pivot", "all pivots")
  two_worlds.run(with_server, worlds => {
    (ann, bo) = (sign_up("ann"), sign_up("bo"))
    (id, rover) = add_rover(ann, "2019-04-07")
    (bo_id, bo_rover) = add_rover(bo, "2019-04-07")
    _ = post_reading(bo_rover, 1000)
    if secret == "correction" { _ = post_reading(rover, 1023) }
    _ = worlds.secretly(owner: ann, outsiders: [bo, bo_rover, anonymous()], () => match secret {
      "receiver" => register(ann, "2010-06-15", "secret rover")
      "old receiver" => register(ann, "2000-01-01", "secret rover")
      "reading" => post_reading(rover, 1023)
      "correction" => correct(ann, id, all_readings_to("2010-01-01"))
      "pivot" => move_pivot(ann, id, "2027-01-01")
      else => move_near_end(ann, "2027-01-01", 1024)
    })

    for outsider in [bo, bo_rover, anonymous()] {
      for target in [id, bo_id] {
        _ = preview_correction(outsider, target, all_readings_to("2019-04-07"))
        _ = correct(outsider, target, all_readings_to("2019-04-07"))
      }

      _ = move_near_end(outsider, "2019-04-08", 1024)
    }

    worlds.also_get(["/receivers?limit=1", "/near-end?limit=1&weeks=1024"])
  })
}

// Those two send one request at a time. Here Bo tries every route that names a receiver, just as
// something changes Ann's.
test "another operator's receiver looks missing, even while it changes" {
  set_time_limit(5m)
  change = each("key", "reading", "correction", "pivot")
  with_server(() => {
    (ann, bo) = (sign_up("ann"), sign_up("bo"))
    (id, rover) = add_rover(ann, "2019-04-07")
    _ = post_reading(rover, 1000)
    routes = scenarios.served_routes().filter(((_, path)) => path.contains(":id"))
    expect routes.size >= 5
    (_, replies) = simulate(only: [], () => {
      tasks.all(
        () => match change {
          "key" => ann.post("/receivers/{id}/key", `{}`)
          "reading" => post_reading(rover, 1023)
          "correction" => correct(ann, id, all_readings_to("2010-01-01"))
          else => move_pivot(ann, id, "2020-01-01")
        },
        () => tasks.map_index(routes.size, i => try_route(bo, routes[i], id)),
      )
    })

    for i, route in routes {
      expect replies[i].0 == 404 and replies[i] == try_route(bo, route, "0".repeat(id.size))
    }
  })
}

// Returns the reply's status and body.
fn try_route(caller: TestClient, route: (Text, Text), id: Str) -> (Int, Text) {
  (method, path) = route
  body = if method == "GET" {
    ""
  } else if path.contains("/corrections") {
    all_readings_to("2010-01-01")
  } else {
    `{"pivot":"2027-01-01"}`
  }

  reply = caller.call(method, path.replace(":id", id), body)
  (reply.status(), reply.body)
}

// This fails if a generated request breaks a rule in state.stet, panics or gets a 500.
test "no sequence of requests breaks a rule" (seed: request_search.Seed) {
  request_search.run(with_server, seed, set_up_customer)
}
