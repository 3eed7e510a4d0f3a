// These tests run the real server, list what's near the end, and then move all of those receivers.
import tasks
import server/scenarios {
  Checkpoint, Reply, TestClient, anonymous, checkpoint, kill, power_loss, start,
}
import ./clients {
  add_rover, ann_on_january_7, correct, device, items, log_in, move_near_end, move_pivot, moved,
  post_reading, refusal, refuses_query, register, set_clock, sign_up, terms, with_server,
}

with scenarios

// A pivot of 2019-04-07 is in week 2048, so that window's counts run from 0 to 1023.
test "the fleet's list has each receiver that's near the end, until its pivot has moved enough" {
  with_server(() => {
    ann = sign_up("ann")
    (_, safe) = add_rover(ann, "2019-04-07", "safe")
    (id, aging) = add_rover(ann, "2019-04-07", "aging")
    _ = add_rover(ann, "2019-04-07", "silent")
    (_, edge) = add_rover(ann, "2019-04-07", "edge")
    _ = post_reading(safe, 971, 604_799)
    for week in [1000, 1023, 5] { _ = post_reading(aging, week) }
    _ = post_reading(edge, 972)

    first = ann.get("/near-end?limit=1")
    expect first.text_at("receivers.0.receiver.name") == "aging"
    expect first.int_at("receivers.0.weeks_left") == 0
    expect first.text_at("receivers.0.reading.date") == "2038-11-14"
    second = ann.get("/near-end?limit=1&from={first.text_at("next")}")
    expect second.text_at("receivers.0.receiver.name") == "edge"
      and second.json_at("next") == "null"

    expect ann.get("/near-end?weeks=53").int_at("receivers.size") == 3
    expect ann.get("/near-end?weeks=0").status() == 400
    expect sign_up("bo").get("/near-end").int_at("receivers.size") == 0

    _ = move_pivot(ann, id, "2019-04-14")
    expect ann.get("/near-end").int_at("receivers.0.weeks_left") == 1
    _ = move_pivot(ann, id, "2027-01-01")
    left = ann.get("/near-end")
    expect left.int_at("receivers.size") == 1
      and left.text_at("receivers.0.receiver.name") == "edge"
  })
}

// Returns each listed receiver's `weeks_left_today`.
fn left_today(page: Reply) -> List<Int> {
  items(page, "receivers").map(entry => entry.at("weeks_left_today").int())
}

fn first_has_no_reading(page: Reply) -> Bool {
  page.json_at("receivers.0.weeks_left") == "null" and page.json_at("receivers.0.reading") == "null"
}

test "a receiver whose window has run out is listed, until its pivot has moved enough" {
  with_server(() => {
    ann = ann_on_january_7()
    (id, rover) = add_rover(ann, "2007-01-01")
    expect post_reading(rover, 404, 390_896).text_at("date") == "2007-05-24"
    listed = ann.get("/near-end")
    expect left_today(listed) == [-21] and first_has_no_reading(listed)
    expect listed.json_at("receivers.0.receiver") == ann.get("/receivers/{id}").body
    expect ann.get("/receivers/{id}/near-end").body == `{"readings":[],"next":null}`

    _ = move_pivot(ann, id, "2007-09-01")
    expect left_today(ann.get("/near-end")) == [13]
    _ = move_pivot(ann, id, "2026-01-01")
    expect left_today(ann.get("/near-end")) == []
  })
}

test "receivers with no readings and no key are listed by when their windows end" {
  with_server(() => {
    ann = ann_on_january_7()
    for pivot in ["2007-05-26", "2007-05-27", "2008-05-24", "2008-05-25"] {
      _ = register(ann, pivot)
    }

    expect left_today(ann.get("/near-end")) == [-1, 0, 51]
    expect left_today(ann.get("/near-end?weeks=53")) == [-1, 0, 51, 52]
    expect left_today(ann.get("/near-end?weeks=1")) == [-1, 0]
    expect left_today(sign_up("bo").get("/near-end")) == []

    first = ann.get("/near-end?limit=1")
    second = ann.get("/near-end?limit=1&from={first.text_at("next")}")
    third = ann.get("/near-end?limit=1&from={second.text_at("next")}")
    expect left_today(first) == [-1] and left_today(second) == [0] and left_today(third) == [51]
    expect third.json_at("next") == "null"
  })
}

test "a receiver is listed once, and with its reading only if that's near the end" {
  with_server(() => {
    ann = ann_on_january_7()
    (_, rover) = add_rover(ann, "2008-01-01")
    posted = post_reading(rover, 400)
    expect posted.text_at("date") == "2026-12-06"
    listed = ann.get("/near-end")
    expect left_today(listed) == [31] and listed.int_at("receivers.0.weeks_left") == 35
    expect listed.json_at("receivers.0.reading") == posted.body

    narrower = ann.get("/near-end?weeks=32")
    expect left_today(narrower) == [31] and first_has_no_reading(narrower)
    expect left_today(ann.get("/near-end?weeks=31")) == []
  })
}

test "a reading near the end lists its receiver, however long its window has to run" {
  with_server(() => {
    ann = ann_on_january_7()
    (_, rover) = add_rover(ann, "2026-01-01")
    posted = post_reading(rover, 350)
    expect posted.text_at("date") == "2045-08-06"
    listed = ann.get("/near-end")
    expect left_today(listed) == [970] and listed.int_at("receivers.0.weeks_left") == 0
    expect listed.json_at("receivers.0.reading") == posted.body
  })
}

test "a receiver joins the list at midnight on Sunday, with nothing written" {
  with_server(() => {
    ann = ann_on_january_7()
    _ = register(ann, "2008-05-25")
    set_clock("2027-01-09", "23:59:59")
    expect left_today(ann.get("/near-end")) == []
    set_clock("2027-01-10", "00:00:00")
    expect left_today(ann.get("/near-end")) == [51]
  })
}

test "a receiver's readings near the end are listed nearest first, across a rollover" {
  with_server(() => {
    ann = sign_up("ann")

    // This window's last count is 1, and the one before its last three is 1022.
    (id, rover) = add_rover(ann, "2019-04-21")
    for (week, seconds) in [(0, 9), (2, 0), (1, 5), (1022, 0), (1023, 0), (1, 6), (1, 6)] {
      _ = post_reading(rover, week, seconds)
    }

    var seen = List<(Int, Int)>(), from = ""
    loop {
      page = ann.get("/receivers/{id}/near-end?weeks=3&limit=1&from={from}")
      seen.push((page.int_at("readings.0.weeks_left"), page.int_at("readings.0.reading.seconds")))
      if page.json_at("next") == "null" { break }
      from = page.text_at("next")
    }

    expect seen == [(0, 6), (0, 6), (0, 5), (1, 9), (2, 0)]
    expect ann.get("/receivers/{id}/near-end?weeks=1024").int_at("readings.size") == 7
  })
}

data Fleet { ann: TestClient, p: Text, q: Text, r: Text, s: Text }

// On 2027-01-07, these have -21, 31, 135 and 970 weeks left.
const first_pivots: List<Text> = ["2007-01-01", "2008-01-01", "2010-01-01", "2026-01-01"]

fn fleet_on_january_7() -> Fleet {
  ann = ann_on_january_7()
  ids = first_pivots.map(pivot => register(ann, pivot).text_at("id"))
  Fleet { ann, p: ids[0], q: ids[1], r: ids[2], s: ids[3] }
}

fn pivots(operator: TestClient) -> List<Text> {
  items(operator.get("/receivers"), "receivers").map(receiver => receiver.at("pivot").text())
}

fn listed(operator: TestClient) -> List<Text> {
  items(operator.get("/near-end"), "receivers").map(entry => entry.at("receiver").at("id").text())
}

test "one request moves the listed receivers and no others, and that survives a restart" {
  with_server(() => {
    Fleet { ann, p, q, .. } = fleet_on_january_7()
    expect moved(move_near_end(ann, "2026-06-01")) == [p, q]
    expect pivots(ann) == ["2026-06-01", "2026-06-01", "2010-01-01", "2026-01-01"]
    expect listed(ann) == []

    earlier = ann.get("/receivers").body
    again = move_near_end(ann, "2026-06-01")
    expect again.status() == 200 and again.body == `{"moved":[]}`
    if each(true, false) { kill() } else { power_loss() }
    start([])
    expect ann.get("/receivers").body == earlier
  })
}

test "a move takes in the same weeks as the list" {
  with_server(() => {
    Fleet { ann, p, q, r, .. } = fleet_on_january_7()
    expect moved(move_near_end(ann, "2026-06-01", 31)) == [p]
    expect moved(move_near_end(ann, "2026-06-01", 135)) == [q]
    expect moved(move_near_end(ann, "2026-06-01", 136)) == [r]

    // These have 51 and 52 weeks left.
    near = register(ann, "2008-05-24").text_at("id")
    _ = register(ann, "2008-05-25")
    expect moved(move_near_end(ann, "2026-06-01")) == [near]
  })
}

test "a reading can bring its receiver into a move, which keeps its key and its dates" {
  with_server(() => {
    Fleet { ann, p, q, r, .. } = fleet_on_january_7()
    rover = device(ann, p)
    posted = [(p, post_reading(rover, 400)), (r, post_reading(device(ann, r), 539))]
    expect posted.map(((_, reply)) => reply.text_at("date")) == ["2007-04-22", "2029-08-05"]
    expect moved(move_near_end(ann, "2026-06-01")) == [p, q, r]
    for (id, reply) in posted {
      expect ann.get("/receivers/{id}/readings").json_at("readings") == "[{reply.body}]"
      expect reply.json_at("correction") == "null"
      expect ann.get("/receivers/{id}/corrections").int_at("corrections.size") == 0
    }

    later = post_reading(rover, 404)
    expect later.text_at("date") == "2027-01-03" and later.text_at("pivot") == "2026-06-01"
    expect correct(ann, p, terms("2027-01-07T00:00:00Z", "2026-06-01")).status() == 201
    expect ann.get("/receivers/{p}/readings").text_at("readings.1.date") == "2026-12-06"
  })
}

test "a listed receiver that already has the pivot isn't named as moved" {
  with_server(() => {
    Fleet { ann, p, q, .. } = fleet_on_january_7()
    expect moved(move_near_end(ann, "2008-01-01")) == [p]
    expect listed(ann) == [p, q]
    page = ann.get("/near-end")
    for i in 0..2 { expect page.int_at("receivers.{i}.weeks_left_today") == 31 }
  })
}

test "a listed receiver keeps a later pivot, even by a day, and the others move" {
  with_server(() => {
    Fleet { ann, p, q, .. } = fleet_on_january_7()
    last = register(ann, "2007-06-01").text_at("id")
    expect moved(move_near_end(ann, "1980-01-06")) == []
    expect moved(move_near_end(ann, "2007-12-31")) == [p, last]
    expect pivots(ann) == ["2007-12-31", "2008-01-01", "2010-01-01", "2026-01-01", "2007-12-31"]
    expect listed(ann) == [p, q, last]
  })
}

test "a listed receiver that's stored with a future pivot doesn't hold up its fleet" {
  with_server(() => {
    set_clock("2027-06-01")
    (ahead, rover) = add_rover(sign_up("ann"), "2027-06-01")
    set_clock("2027-01-07")
    ann = log_in("ann")
    run_out = register(ann, "2007-01-01").text_at("id")
    _ = post_reading(rover, 404)
    expect Set.of(listed(ann)) == Set.of([ahead, run_out])
    expect refusal(move_near_end(ann, "2027-06-01")) == (400, "future_pivot")
    expect moved(move_near_end(ann, "2027-01-07")) == [run_out]
    expect ann.get("/receivers/{ahead}").text_at("pivot") == "2027-06-01"
  })
}

test "a move with a query parameter is refused, even if that agrees with its body" {
  with_server(() => {
    Fleet { ann, p, .. } = fleet_on_january_7()
    for query in ["weeks=1", "weeks=52", "week=1", "limit=1"] {
      expect refuses_query(ann.post("/near-end/move?{query}", `{"pivot":"2026-06-01"}`))
    }

    expect refuses_query(ann.post("/near-end/move?weeks=1", `{"pivot":"2027-01-08"}`))
    expect refuses_query(ann.post("/near-end/move?pivot=2026-06-01", `{}`))
    expect refuses_query(ann.post("/near-end/move?weeks=1", `{"pivot":"2026-06-01","weeks":1}`))
    expect anonymous().post("/near-end/move?weeks=1", `{"pivot":"2026-06-01"}`).status() == 401
    expect pivots(ann) == first_pivots
    expect moved(move_near_end(ann, "2026-06-01", 1)) == [p]
  })
}

test "a bad move is refused, and changes nothing" {
  with_server(() => {
    Fleet { ann, p, q, .. } = fleet_on_january_7()
    bad = [
      `{}`,
      `{"weeks":52}`,
      `{"pivot":"1980-01-05"}`,
      `{"pivot":"2026-06-01","weeks":0}`,
      `{"pivot":"2026-06-01","weeks":1025}`,
      `{"pivot":"2026-06-01","weeks":1.5}`,
      `{"pivot":"2027-01-08","weeks":0}`,
    ]
    for body in bad {
      expect refusal(ann.post("/near-end/move", body)) == (400, "bad_request")
    }

    misspelled = ann.post("/near-end/move", `{"pivot":"2026-06-01","week":1}`)
    expect refusal(misspelled) == (400, "unknown_name")  // As on every route.
    for operator in [ann, sign_up("bo")] {
      refused = move_near_end(operator, "2027-01-08")
      expect refusal(refused) == (400, "future_pivot")
      expect refused.text_at("message").contains("2027-01-07")
    }

    for caller in [device(ann, p), anonymous()] {
      expect move_near_end(caller, "2026-06-01").status() == 401
    }

    expect pivots(ann) == first_pivots
    expect moved(move_near_end(ann, "2027-01-07")) == [p, q]
  })
}

test "a move reaches only the caller's fleet" {
  with_server(() => {
    ann = fleet_on_january_7().ann
    bo = sign_up("bo")
    t = register(bo, "2007-01-01").text_at("id")
    expect moved(move_near_end(bo, "2026-06-01")) == [t]
    expect pivots(bo) == ["2026-06-01"] and pivots(ann) == first_pivots
  })
}

test "a move follows the list when the clock is set back across the start of a week" {
  with_server(() => {
    set_clock("2027-01-10", "00:00:00")
    ann = sign_up("ann")
    id = register(ann, "2008-05-25").text_at("id")
    expect listed(ann) == [id]
    set_clock("2027-01-09", "23:59:40")
    expect listed(ann) == [] and moved(move_near_end(ann, "2026-06-01")) == []
    set_clock("2027-01-10", "00:00:00")
    expect moved(move_near_end(ann, "2026-06-01")) == [id]
  })
}

test "a retry gets the first reply, and moves nothing more" {
  first_pivot = each("2007-01-01", "2026-01-01")  // With the second, nothing is listed at first.
  with_server(() => {
    ann = ann_on_january_7()
    _ = register(ann, first_pivot)
    (once, expected) = (ann.with_header("idempotency-key", "move"), listed(ann))
    first = move_near_end(once, "2026-06-01")
    expect moved(first) == expected

    _ = register(ann, "2007-01-01")
    retry = move_near_end(once, "2026-06-01")
    expect retry.status() == 200 and retry.body == first.body
    expect pivots(ann)[1] == "2007-01-01"
  })
}

fn pivot_lines(since: Checkpoint) -> List<Text> {
  since.log_lines().filter(line => line.contains(": pivot "))
}

test "each move is logged as a single one is, and a repeat is marked" {
  with_server(() => {
    Fleet { ann, p, q, r, .. } = fleet_on_january_7()
    (once, since) = (ann.with_header("idempotency-key", "move"), checkpoint())
    for _ in 0..2 { _ = move_near_end(once, "2026-06-01") }
    _ = move_near_end(ann, "2026-06-01")
    _ = move_pivot(ann, r, "2026-06-01")
    expect pivot_lines(since)
      == [(p, ""), (q, ""), (p, " repeat=true"), (q, " repeat=true"), (r, "")].map(
        ((id, mark)) => "info: pivot set receiver=\"{id}\" pivot=\"2026-06-01\"{mark}"
      )
  })
}

test "a refused pivot is logged as a single one is, even if nothing moves" {
  with_server(() => {
    Fleet { ann, q, .. } = fleet_on_january_7()
    since = checkpoint()
    _ = move_near_end(ann, "2007-01-01")  // P has that already, and Q has a later one.
    _ = move_pivot(ann, q, "2007-01-01")
    _ = move_near_end(ann, "2027-01-08")
    too_early = "warn: pivot refused receiver=\"{q}\" pivot=\"2007-01-01\""
    expect pivot_lines(since) == [too_early, too_early, `warn: pivot refused pivot="2027-01-08"`]
  })
}

// This runs many times, with a crash, a power loss, a full disk or a failed sync at each write.
test "whatever fails, a move is all or nothing, and its retry names and logs what moved" {
  set_time_limit(120s)
  with_server(() => {
    Fleet { ann, p, q, r, .. } = fleet_on_january_7()
    (once, since) = (ann.with_header("idempotency-key", "move"), checkpoint())
    reply = simulate(() => move_near_end(once, "2026-06-01", 136))

    // The server is running again now. A call that was cut off has no status.
    all_moved: List<Text> = ["2026-06-01", "2026-06-01", "2026-06-01", "2026-01-01"]
    found = pivots(ann)
    expect found == all_moved or (found == first_pivots and reply.end is not :status(200))
    if reply.end is :status(200) { expect moved(reply) == [p, q, r] }
    if found == first_pivots { expect not since.was_logged("pivot set") }

    expect moved(move_near_end(once, "2026-06-01", 136)) == [p, q, r] and pivots(ann) == all_moved
    for id in [p, q, r] {
      expect since.was_logged("pivot set receiver=\"{id}\" pivot=\"2026-06-01\"")
    }
  })
}

test "when moves and a list race, one request moves them all, and the list sees all or none" {
  set_time_limit(120s)
  with_server(() => {
    Fleet { ann, p, q, .. } = fleet_on_january_7()
    sent = ["2026-06-01", "2026-07-01"]
    (replies, seen) = simulate(only: [], () => {
      tasks.all(() => tasks.map_index(2, i => move_near_end(ann, sent[i])), () => pivots(ann))
    })

    winner = if moved(replies[0]).is_empty() { 1 } else { 0 }
    expect moved(replies[winner]) == [p, q] and moved(replies[1 - winner]) == []
    expect pivots(ann) == [sent[winner], sent[winner], "2010-01-01", "2026-01-01"]
    expect seen == first_pivots or seen == pivots(ann)
  })
}

test "a move goes by the list as it is then, while a single move and a reading change that" {
  set_time_limit(120s)
  with_server(() => {
    Fleet { ann, p, q, r, .. } = fleet_on_january_7()
    rover = device(ann, r)
    replies = simulate(only: [], () => tasks.map_index(3, i => match i {
      0 => move_near_end(ann, "2026-06-01")
      1 => move_pivot(ann, q, "2020-01-01")  // If this comes first, it takes Q off the list.
      else => post_reading(rover, 539)       // If this does, it puts R on.
    }))

    expect replies[1].status() is 200 | 409
    has_q = replies[1].status() == 409
    has_r = not listed(ann).has(r)
    expect replies[2].text_at("pivot") == "2010-01-01"
    expect moved(replies[0]) == [p, q, r].filter(id => (id != q or has_q) and (id != r or has_r))
    expect pivots(ann)[1] == if has_q { "2026-06-01" } else { "2020-01-01" }
    expect pivots(ann)[2] == if has_r { "2026-06-01" } else { "2010-01-01" }
  })
}
