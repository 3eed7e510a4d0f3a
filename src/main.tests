// These tests run the real server on a simulated network, disk and clock.
import tasks
import server/access_test { Customer }
import server/request_search
import server/scenarios {
  Reply, TestClient, anonymous, checkpoint, kill, move_clock, power_loss, start,
}
import server/two_worlds
import ./clients {
  add_rover, ann_on_january_7, correct, device, items, log_in, move_near_end, move_pivot, post_once,
  post_reading, preview_correction, register, set_clock, sign_up, terms, with_server,
}

with scenarios

test "a reading is resolved against its own receiver's pivot" {
  with_server(() => {
    ann = sign_up("ann")
    (id, rover) = add_rover(ann, "2020-01-01")
    (_, old_rover) = add_rover(ann, "2000-01-01")
    reply = post_reading(rover, 404, 390_896)
    expect reply.status() == 201 and reply.int_at("full_week") == 2452
    expect reply.text_at("date") == "2027-01-07" and reply.text_at("time") == "12:34:56"
    expect post_reading(old_rover, 404, 390_896).text_at("date") == "2007-05-24"

    listed = ann.get("/receivers/{id}/readings")
    expect listed.int_at("readings.size") == 1 and listed.json_at("readings.0") == reply.body
  })
}

test "a reading that's out of range is refused, logged and not stored" {
  with_server(() => {
    ann = sign_up("ann")
    (id, rover) = add_rover(ann, "2020-01-01")
    refused = [
      (`{"week":1024,"seconds":0}`, "week"),
      (`{"week":-1,"seconds":0}`, "week"),
      (`{"week":18446744073709551616,"seconds":0}`, "week"),
      (`{"week":0,"seconds":604800}`, "seconds"),
      (`{"week":0,"seconds":-1}`, "seconds"),
      (`{"week":0,"seconds":0.5}`, "seconds"),
      (`{"week":0}`, "seconds"),
    ]
    for (body, field) in refused {
      since = checkpoint()
      reply = rover.post("/readings", body)
      expect reply.status() == 400 and reply.text_at("field") == field
      expect since.log_lines().any(line => {
        line.contains("reading refused receiver=\"{id}\"") and line.contains(field)
      })
    }

    expect ann.get("/receivers/{id}/readings").int_at("readings.size") == 0
    expect post_reading(rover, 0, 0).status() == 201
    expect post_reading(rover, 1023, 604_799).status() == 201
  })
}

test "only a receiver's current key posts its readings, and only its operator sees them" {
  with_server(() => {
    ann = sign_up("ann")
    (id, old_key) = add_rover(ann, "2020-01-01")
    rover = device(ann, id)
    expect post_reading(rover, 404).status() == 201
    expect post_reading(old_key, 404).status() == 401
    expect post_reading(anonymous(), 404).status() == 401
    expect post_reading(ann, 404).status() == 401
    expect rover.get("/receivers/{id}/readings").status() == 401
    expect sign_up("bo").get("/receivers/{id}/readings").status() == 404
  })
}

test "moving a pivot changes the dates of later readings only" {
  with_server(() => {
    ann = sign_up("ann")
    (id, rover) = add_rover(ann, "2000-01-01")
    earlier = post_reading(rover, 404)
    expect move_pivot(ann, id, "2020-01-01").status() == 200
    expect post_reading(rover, 404).text_at("date") == "2027-01-03"

    listed = ann.get("/receivers/{id}/readings")
    expect listed.json_at("readings.1") == earlier.body and earlier.text_at("date") == "2007-05-20"
  })
}

test "a late reading keeps its date only if the new pivot is early enough" {
  with_server(() => {
    ann = ann_on_january_7()
    (id, rover) = add_rover(ann, "2008-01-01")
    expect post_reading(rover, 403, 604_000).text_at("date") == "2027-01-02"
    _ = move_pivot(ann, id, "2026-01-01")
    expect post_reading(rover, 403, 604_000).text_at("date") == "2027-01-02"
    _ = move_pivot(ann, id, "2027-01-07")
    expect post_reading(rover, 403, 604_000).text_at("date") == "2046-08-18"
  })
}

test "readings can be shown against the current pivot, which changes nothing that's stored" {
  with_server(() => {
    ann = sign_up("ann")
    (id, rover) = add_rover(ann, "2000-01-01")
    late = post_reading(rover, 404)
    _ = move_pivot(ann, id, "2020-01-01")

    shown = ann.get("/receivers/{id}/readings?pivot=current")
    expect shown.text_at("readings.0.date") == "2027-01-03"
    expect shown.text_at("readings.0.pivot") == "2020-01-01"
    expect ann.get("/receivers/{id}/readings").json_at("readings.0") == late.body
  })
}

// A pivot of 2019-04-07 is in week 2048, so that window's counts run from 0 to 1023.
test "the fleet's list has each receiver that's near the end, until its pivot has moved enough" {
  with_server(() => {
    ann = sign_up("ann")
    (_, safe) = add_rover(ann, "2019-04-07", "safe")
    (id, aging) = add_rover(ann, "2019-04-07", "aging")
    _ = add_rover(ann, "2019-04-07", "silent")
    (_, edge) = add_rover(ann, "2019-04-07", "edge")
    _ = post_reading(safe, 971, 604_799)
    for week in [1000, 1023, 5] { _ = post_reading(aging, week) }
    _ = post_reading(edge, 972)

    first = ann.get("/near-end?limit=1")
    expect first.text_at("receivers.0.receiver.name") == "aging"
    expect first.int_at("receivers.0.weeks_left") == 0
    expect first.text_at("receivers.0.reading.date") == "2038-11-14"
    second = ann.get("/near-end?limit=1&from={first.text_at("next")}")
    expect second.text_at("receivers.0.receiver.name") == "edge"
      and second.json_at("next") == "null"

    expect ann.get("/near-end?weeks=53").int_at("receivers.size") == 3
    expect ann.get("/near-end?weeks=0").status() == 400
    expect sign_up("bo").get("/near-end").int_at("receivers.size") == 0

    _ = move_pivot(ann, id, "2019-04-14")
    expect ann.get("/near-end").int_at("receivers.0.weeks_left") == 1
    _ = move_pivot(ann, id, "2027-01-01")
    left = ann.get("/near-end")
    expect left.int_at("receivers.size") == 1
      and left.text_at("receivers.0.receiver.name") == "edge"
  })
}

// Returns each listed receiver's `weeks_left_today`.
fn left_today(page: Reply) -> List<Int> {
  items(page, "receivers").map(entry => entry.at("weeks_left_today").int())
}

fn first_has_no_reading(page: Reply) -> Bool {
  page.json_at("receivers.0.weeks_left") == "null" and page.json_at("receivers.0.reading") == "null"
}

test "a receiver whose window has run out is listed, until its pivot has moved enough" {
  with_server(() => {
    ann = ann_on_january_7()
    (id, rover) = add_rover(ann, "2007-01-01")
    expect post_reading(rover, 404, 390_896).text_at("date") == "2007-05-24"
    listed = ann.get("/near-end")
    expect left_today(listed) == [-21] and first_has_no_reading(listed)
    expect listed.json_at("receivers.0.receiver") == ann.get("/receivers/{id}").body
    expect ann.get("/receivers/{id}/near-end").body == `{"readings":[],"next":null}`

    _ = move_pivot(ann, id, "2007-09-01")
    expect left_today(ann.get("/near-end")) == [13]
    _ = move_pivot(ann, id, "2026-01-01")
    expect left_today(ann.get("/near-end")) == []
  })
}

test "receivers with no readings and no key are listed by when their windows end" {
  with_server(() => {
    ann = ann_on_january_7()
    for pivot in ["2007-05-26", "2007-05-27", "2008-05-24", "2008-05-25"] {
      _ = register(ann, pivot)
    }

    expect left_today(ann.get("/near-end")) == [-1, 0, 51]
    expect left_today(ann.get("/near-end?weeks=53")) == [-1, 0, 51, 52]
    expect left_today(ann.get("/near-end?weeks=1")) == [-1, 0]
    expect left_today(sign_up("bo").get("/near-end")) == []

    first = ann.get("/near-end?limit=1")
    second = ann.get("/near-end?limit=1&from={first.text_at("next")}")
    third = ann.get("/near-end?limit=1&from={second.text_at("next")}")
    expect left_today(first) == [-1] and left_today(second) == [0] and left_today(third) == [51]
    expect third.json_at("next") == "null"
  })
}

test "a receiver is listed once, and with its reading only if that's near the end" {
  with_server(() => {
    ann = ann_on_january_7()
    (_, rover) = add_rover(ann, "2008-01-01")
    posted = post_reading(rover, 400)
    expect posted.text_at("date") == "2026-12-06"
    listed = ann.get("/near-end")
    expect left_today(listed) == [31] and listed.int_at("receivers.0.weeks_left") == 35
    expect listed.json_at("receivers.0.reading") == posted.body

    narrower = ann.get("/near-end?weeks=32")
    expect left_today(narrower) == [31] and first_has_no_reading(narrower)
    expect left_today(ann.get("/near-end?weeks=31")) == []
  })
}

test "a reading near the end lists its receiver, however long its window has to run" {
  with_server(() => {
    ann = ann_on_january_7()
    (_, rover) = add_rover(ann, "2026-01-01")
    posted = post_reading(rover, 350)
    expect posted.text_at("date") == "2045-08-06"
    listed = ann.get("/near-end")
    expect left_today(listed) == [970] and listed.int_at("receivers.0.weeks_left") == 0
    expect listed.json_at("receivers.0.reading") == posted.body
  })
}

test "a receiver joins the list at midnight on Sunday, with nothing written" {
  with_server(() => {
    ann = ann_on_january_7()
    _ = register(ann, "2008-05-25")
    set_clock("2027-01-09", "23:59:59")
    expect left_today(ann.get("/near-end")) == []
    set_clock("2027-01-10", "00:00:00")
    expect left_today(ann.get("/near-end")) == [51]
  })
}

test "a receiver's readings near the end are listed nearest first, across a rollover" {
  with_server(() => {
    ann = sign_up("ann")

    // This window's last count is 1, and the one before its last three is 1022.
    (id, rover) = add_rover(ann, "2019-04-21")
    for (week, seconds) in [(0, 9), (2, 0), (1, 5), (1022, 0), (1023, 0), (1, 6), (1, 6)] {
      _ = post_reading(rover, week, seconds)
    }

    var seen = List<(Int, Int)>(), from = ""
    loop {
      page = ann.get("/receivers/{id}/near-end?weeks=3&limit=1&from={from}")
      seen.push((page.int_at("readings.0.weeks_left"), page.int_at("readings.0.reading.seconds")))
      if page.json_at("next") == "null" { break }
      from = page.text_at("next")
    }

    expect seen == [(0, 6), (0, 6), (0, 5), (1, 9), (2, 0)]
    expect ann.get("/receivers/{id}/near-end?weeks=1024").int_at("readings.size") == 7
  })
}

test "readings, pivots and keys survive a kill and a power loss unchanged" {
  with_server(() => {
    ann = sign_up("ann")
    (id, rover) = add_rover(ann, "2000-01-01")
    _ = post_reading(rover, 404, 1)
    _ = move_pivot(ann, id, "2019-04-07")
    _ = post_reading(rover, 1023, 604_799)
    paths = ["/receivers", "/receivers/{id}/readings", "/near-end"]
    earlier = paths.map(path => ann.get(path).body)
    expect earlier.all(body => body.contains("2019-04-07"))

    if each(true, false) { kill() } else { power_loss() }
    start([])
    expect paths.map(path => ann.get(path).body) == earlier
    expect move_pivot(ann, id, "2019-04-06").status() == 409
    expect post_reading(rover, 404).status() == 201
  })
}

// This runs many times, with a crash, a power loss, a full disk or a failed sync at each write.
test "whatever fails, what was acknowledged is kept and a retry isn't stored twice" {
  set_time_limit(120s)
  with_server(() => {
    ann = sign_up("ann")
    (id, rover) = add_rover(ann, "2000-01-01")
    replies = simulate(() => tasks.map_index(3, i => {
      if i == 2 { move_pivot(ann, id, "2020-01-01") } else { post_once(rover, i) }
    }))

    // The server is running again now. A call that was cut off has no status.
    saved = ann.get("/receivers/{id}/readings")
    for reply in replies[..2] {
      if reply.end is :status(201) { expect saved.body.contains(reply.body) }
    }

    if replies[2].end is :status(200) {
      expect ann.get("/receivers/{id}").text_at("pivot") == "2020-01-01"
    }

    for i in 0..2 { expect post_once(rover, i).status() == 201 }
    expect ann.get("/receivers/{id}/readings").int_at("readings.size") == 2
  })
}

test "a retry is recognized for a day, and after that it's a new reading" {
  with_server(() => {
    ann = sign_up("ann")
    (id, rover) = add_rover(ann, "2020-01-01")
    first = post_once(rover, 1)
    move_clock(23h + 59m)
    expect post_once(rover, 1).body == first.body
    move_clock(2m)
    expect post_once(rover, 1).text_at("id") != first.text_at("id")
    expect ann.get("/receivers/{id}/readings").int_at("readings.size") == 2
  })
}

fn all_readings_to(pivot: Str) -> Text { terms("2000-01-01T00:00:00Z", pivot) }

// Creates one operator and their fleet. The tests that use it find each route by themselves.
fn set_up_customer(name: Str) -> Customer {
  (operator, spare) = (sign_up(name), log_in(name))
  id = register(operator, "2010-06-15", "{name}'s rover").text_at("id")
  _ = move_near_end(operator, "2010-07-01", 1024)
  _ = move_pivot(operator, id, "2011-01-01")
  rover = device(operator, id)
  _ = post_reading(rover, 590)  // That's near the end of its window.
  _ = preview_correction(operator, id, all_readings_to("2010-01-01"))
  _ = correct(operator, id, all_readings_to("2011-01-01"))

  // The tests ask for a new key for the first receiver, which ends its old one.
  (_, second_rover) = add_rover(operator, "2010-06-15", "{name}'s second rover")
  _ = post_reading(second_rover, 590)
  Customer {
    people: [operator, second_rover],
    leavers: [(spare, spare.new_request("POST", "/logout", ""))],
  }
}

test "each route keeps operators apart" {
  set_time_limit(5m)
  access_test.run(with_server, set_up_customer)
}

// Runs a scene with Ann's secret and without it, and compares all that outsiders are sent. Bo has a
// fleet of his own, with a reading near the end. A receiver from 2000 has a window that has run
// out.
test "nobody else can tell what's in Ann's fleet" {
  set_time_limit(5m)
  secret = each("receiver", "old receiver", "reading", "correction", "pivot", "all pivots")
  two_worlds.run(with_server, worlds => {
    (ann, bo) = (sign_up("ann"), sign_up("bo"))
    (id, rover) = add_rover(ann, "2019-04-07")
    (bo_id, bo_rover) = add_rover(bo, "2019-04-07")
    _ = post_reading(bo_rover, 1000)
    if secret == "correction" { _ = post_reading(rover, 1023) }
    _ = worlds.secretly(owner: ann, outsiders: [bo, bo_rover, anonymous()], () => match secret {
      "receiver" => register(ann, "2010-06-15", "secret rover")
      "old receiver" => register(ann, "2000-01-01", "secret rover")
      "reading" => post_reading(rover, 1023)
      "correction" => correct(ann, id, all_readings_to("2010-01-01"))
      "pivot" => move_pivot(ann, id, "2027-01-01")
      else => move_near_end(ann, "2027-01-01", 1024)
    })

    for outsider in [bo, bo_rover, anonymous()] {
      for target in [id, bo_id] {
        _ = preview_correction(outsider, target, all_readings_to("2019-04-07"))
        _ = correct(outsider, target, all_readings_to("2019-04-07"))
      }

      _ = move_near_end(outsider, "2019-04-08", 1024)
    }

    worlds.also_get(["/receivers?limit=1", "/near-end?limit=1&weeks=1024"])
  })
}

// Those two send one request at a time. Here Bo tries every route that names a receiver, just as
// something changes Ann's.
test "another operator's receiver looks missing, even while it changes" {
  set_time_limit(5m)
  change = each("key", "reading", "correction", "pivot")
  with_server(() => {
    (ann, bo) = (sign_up("ann"), sign_up("bo"))
    (id, rover) = add_rover(ann, "2019-04-07")
    _ = post_reading(rover, 1000)
    routes = scenarios.served_routes().filter(((_, path)) => path.contains(":id"))
    expect routes.size >= 5
    (_, replies) = simulate(only: [], () => {
      tasks.all(
        () => match change {
          "key" => ann.post("/receivers/{id}/key", `{}`)
          "reading" => post_reading(rover, 1023)
          "correction" => correct(ann, id, all_readings_to("2010-01-01"))
          else => move_pivot(ann, id, "2020-01-01")
        },
        () => tasks.map_index(routes.size, i => try_route(bo, routes[i], id)),
      )
    })

    for i, route in routes {
      expect replies[i].0 == 404 and replies[i] == try_route(bo, route, "0".repeat(id.size))
    }
  })
}

// Returns the reply's status and body.
fn try_route(caller: TestClient, route: (Text, Text), id: Str) -> (Int, Text) {
  (method, path) = route
  body = if method == "GET" {
    ""
  } else if path.contains("/corrections") {
    all_readings_to("2010-01-01")
  } else {
    `{"pivot":"2027-01-01"}`
  }

  reply = caller.call(method, path.replace(":id", id), body)
  (reply.status(), reply.body)
}

// This fails if a generated request breaks a rule in state.stet, panics or gets a 500.
test "no sequence of requests breaks a rule" (seed: request_search.Seed) {
  request_search.run(with_server, seed, set_up_customer)
}
