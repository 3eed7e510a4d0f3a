// These tests run the real server, and correct readings on it.
import tasks
import server/scenarios { TestClient, anonymous, checkpoint, kill, power_loss, start }
import ./clients {
  add_rover, ann_on_january_7, correct, items, log_in, move_pivot, post_reading, preview_correction,
  refusal, refuses_query, set_clock, sign_up, terms, with_server,
}

with scenarios

// `posted` has the replies to its readings A, B, C and D.
data RunOut { ann: TestClient, id: Text, rover: TestClient, posted: List<scenarios.Reply> }

// Returns a receiver whose window ran out between B and C, and whose pivot has been moved to today,
// which is 2027-01-07.
fn run_out_receiver() -> RunOut {
  set_clock("2025-01-04")
  (id, rover) = add_rover(sign_up("ann"), "2007-01-01")
  sent = [("2025-01-05", 300), ("2026-08-09", 383), ("2026-08-16", 384), ("2026-12-06", 400)]

  // A request may take a millisecond to arrive, which a slow clock doesn't count.
  scenarios.main_host().set_clock_speed(10)
  posted = sent.map(((day, week)) => {
    set_clock(day, "00:00:00")
    reply = post_reading(rover, week)
    expect reply.text_at("received_at") == "{day}T00:00:00.000Z"
    reply
  })

  scenarios.main_host().set_clock_speed(100)
  expect posted.map(reply => reply.text_at("date"))
    == ["2025-01-05", "2026-08-09", "2006-12-31", "2007-04-22"]
  set_clock("2027-01-07")
  ann = log_in("ann")
  expect move_pivot(ann, id, "2027-01-07").status() == 200
  RunOut { ann, id, rover, posted }
}

// From C on.
fn since_run_out(pivot: Str = "2026-01-01") -> Text { terms("2026-08-16T00:00:00Z", pivot) }

fn effect(reply: scenarios.Reply) -> (Int, Int, Text, Text) {
  (
    reply.int_at("covered"),
    reply.int_at("changed"),
    reply.text_at("earliest"),
    reply.text_at("latest"),
  )
}

// Returns everything that an operator is shown about a receiver.
fn all_lists(operator: TestClient, id: Str) -> List<Text> {
  paths: List<Text> = [
    "/receivers/{id}",
    "/receivers/{id}/readings",
    "/receivers/{id}/readings?pivot=original",
    "/receivers/{id}/readings?pivot=current",
    "/receivers/{id}/corrections",
    "/receivers/{id}/near-end?weeks=1024",
    "/near-end?weeks=1024",
  ]
  paths.map(path => {
    reply = operator.get(path)
    expect reply.status() == 200
    reply.body
  })
}

test "a preview says what a correction would do, and changes nothing" {
  with_server(() => {
    RunOut { ann, id, .. } = run_out_receiver()
    earlier = all_lists(ann, id)
    first = preview_correction(ann, id, since_run_out())
    expect first.status() == 200
    expect first.body == `{"covered":2,"changed":2,"earliest":"2026-08-16","latest":"2026-12-06"}`
    expect effect(preview_correction(ann, id, since_run_out("2027-01-07")))
      == (2, 2, "2046-04-01", "2046-07-22")

    b_and_c = terms("2026-08-09T00:00:00Z", "2026-01-01", before: "2026-12-06T00:00:00Z")
    expect effect(preview_correction(ann, id, b_and_c)) == (2, 1, "2026-08-09", "2026-08-16")
    expect ann.get("/receivers/{id}/corrections").body == `{"corrections":[],"next":null}`
    expect all_lists(ann, id) == earlier
  })
}

test "a range takes in its start and leaves out its end, however its times are written" {
  with_server(() => {
    RunOut { ann, id, .. } = run_out_receiver()
    (a, c, d) = ("2044-08-21", "2026-08-16", "2026-12-06")
    ranges = [
      ("2026-08-16T00:00:00.000Z", "2026-12-06T00:00:00.001Z", 2, c, d),
      ("2026-08-16T00:00:00.001Z", "2026-12-06T00:00:00.001Z", 1, d, d),
      ("2026-08-16T00:00:00.000001Z", "2026-12-06T00:00:00.000001Z", 1, d, d),
      ("2026-08-16T02:00:00+02:00", "2026-12-06T02:00:00+02:00", 1, c, c),
      ("0000-01-01T00:00:00Z", "9999-12-31T23:59:59.999Z", 4, "2026-08-09", a),
    ]
    for (from, before, covered, earliest, latest) in ranges {
      body = terms(from, "2026-01-01", before)
      for reply in [preview_correction(ann, id, body), correct(ann, id, body)] {
        expect reply.int_at("covered") == covered
        expect reply.text_at("earliest") == earliest and reply.text_at("latest") == latest
      }
    }

    open = `{"received_from":"2026-08-16T00:00:00Z","received_before":null,"pivot":"2026-01-01","reason":"x"}`
    expect preview_correction(ann, id, open).int_at("covered") == 2
  })
}

test "a bad correction gets the first refusal that applies, and changes nothing" {
  route = each("corrections", "corrections/preview")
  with_server(() => {
    RunOut { ann, id, rover, .. } = run_out_receiver()
    (bo, path) = (sign_up("bo"), "/receivers/{id}/{route}")
    earlier = all_lists(ann, id)
    from = "2026-08-16T00:00:00Z"
    bad = [
      terms(from, "2026-01-01", reason: ""),
      terms(from, "2026-01-01", reason: "é".repeat(201)),
      terms(from, "1980-01-05"),
      terms(from, "2026-01-01", before: from),
      terms(from, "2027-01-08", before: "2026-08-15T23:59:59.999Z"),
      terms("2026-08-16", "2026-01-01"),
      terms(from, "2026-01-01", before: ""),
      `{"pivot":"2026-01-01","reason":"x"}`,
      `{"received_from":"2026-08-16T00:00:00Z","reason":"x"}`,
      `{"received_from":"2026-08-16T00:00:00Z","pivot":"2026-01-01"}`,
    ]
    for body in bad {
      for caller in [ann, bo] {
        expect refusal(caller.post(path, body)) == (400, "bad_request")
      }
    }

    // This pivot is after the receiver's too, and the range is empty.
    after_d = "2026-12-06T00:00:00.001Z"
    expect bo.post(path, terms(after_d, "2027-01-08")).status() == 404
    expect refusal(ann.post(path, terms(after_d, "2027-01-08"))) == (400, "future_pivot")
    expect refusal(ann.post(path, since_run_out("2027-01-08"))) == (400, "future_pivot")
    set_clock("2027-01-08", "00:00:00")
    expect refusal(ann.post(path, terms(after_d, "2027-01-08"))) == (409, "later_pivot")
    expect refusal(ann.post(path, terms(after_d, "2026-01-01"))) == (409, "no_readings")

    expect bo.post(path, since_run_out()).status() == 404
    expect ann.post(path.replace(id, "missing"), since_run_out()).status() == 404
    for caller in [rover, anonymous()] { expect caller.post(path, since_run_out()).status() == 401 }
    expect all_lists(ann, id) == earlier
  })
}

// Returns the date, the pivot and the correction's id of each reading in a list. The id is "" if
// that's null.
fn datings(operator: TestClient, id: Str, view: Str = "corrected") -> List<(Text, Text, Text)> {
  items(operator.get("/receivers/{id}/readings?pivot={view}"), "readings").map(reading => {
    correction = reading.at("correction")
    by: Text = if correction.json() == "null" { "" } else { correction.text() }
    (reading.at("date").text(), reading.at("pivot").text(), by)
  })
}

test "a correction or a preview with a query parameter is refused, as for a bad field" {
  with_server(() => {
    (ann, bo) = (ann_on_january_7(), sign_up("bo"))
    (id, rover) = add_rover(ann, "2007-01-01")
    expect post_reading(rover, 404).text_at("date") == "2007-05-20"
    _ = move_pivot(ann, id, "2026-01-01")
    earlier = all_lists(ann, id)
    body = terms("2026-08-01T00:00:00Z", "2026-01-01")
    for route in ["corrections", "corrections/preview"] {
      for query in ["preview=true", "received_before=2026-09-01T00:00:00Z"] {
        target = "/receivers/{id}/{route}?{query}"
        expect refuses_query(ann.post(target, body)) and refuses_query(bo.post(target, body))
        expect rover.post(target, body).status() == 401
      }
    }

    expect all_lists(ann, id) == earlier
    expect correct(ann, id, body).status() == 201
    expect ann.get("/receivers/{id}/readings").text_at("readings.0.date") == "2027-01-03"
  })
}

test "a correction re-dates the readings that it covers, and no later one" {
  with_server(() => {
    RunOut { ann, id, rover, posted } = run_out_receiver()
    (once, since) = (ann.with_header("idempotency-key", "mend"), checkpoint())
    original = ann.get("/receivers/{id}/readings").body
    current = ann.get("/receivers/{id}/readings?pivot=current").body
    made = correct(once, id, since_run_out())
    by = made.text_at("id")
    expect made.status() == 201 and made.is_time_near("made_at", 0s)
    expect made.body
      == [
        "\{\"id\":\"{by}\"",
        `"received_from":"2026-08-16T00:00:00.000Z","received_before":null`,
        `"pivot":"2026-01-01","reason":"It ran out."`,
        "\"made_at\":{made.json_at("made_at")}",
        `"covered":2,"changed":2,"earliest":"2026-08-16","latest":"2026-12-06"}`,
      ].join(",")
    expect since.was_logged("readings corrected receiver=\"{id}\" pivot=\"2026-01-01\"")

    listed = ann.get("/receivers/{id}/readings")
    expect datings(ann, id)[..2]
      == [("2026-12-06", "2026-01-01", by), ("2026-08-16", "2026-01-01", by)]
    expect listed.int_at("readings.0.full_week") == 2448
    expect listed.json_at("readings.2") == posted[1].body
      and listed.json_at("readings.3") == posted[0].body
    expect posted.all(reply => reply.json_at("correction") == "null")
    expect ann.get("/receivers/{id}/readings?pivot=corrected").body == listed.body
    expect ann.get("/receivers/{id}/readings?pivot=original").body == original
    expect ann.get("/receivers/{id}/readings?pivot=current").body == current
    expect datings(ann, id, "original")[0] == ("2007-04-22", "2007-01-01", "")
    expect datings(ann, id, "current")[0] == ("2046-07-22", "2027-01-07", "")
    expect ann.get("/receivers/{id}").text_at("pivot") == "2027-01-07"

    _ = post_reading(rover, 404)
    expect datings(ann, id)[0] == ("2027-01-03", "2027-01-07", "")
    earlier = all_lists(ann, id)
    expect correct(once, id, since_run_out()).body == made.body and all_lists(ann, id) == earlier
    expect since.was_logged("pivot=\"2026-01-01\" repeat=true")

    if each(true, false) { kill() } else { power_loss() }
    start([])
    expect correct(once, id, since_run_out()).body == made.body and all_lists(ann, id) == earlier
  })
}

test "a correction can take a reading off both near-end lists, and put it back" {
  with_server(() => {
    ann = ann_on_january_7()
    (id, rover) = add_rover(ann, "2026-01-01")
    expect post_reading(rover, 350).text_at("date") == "2045-08-06"
    for (pivot, date, listed) in [
      ("2025-01-01", "2025-12-21", 0),
      ("2026-01-01", "2045-08-06", 1),
    ] {
      expect effect(correct(ann, id, terms("2027-01-07T00:00:00Z", pivot))) == (1, 1, date, date)
      expect ann.get("/near-end").int_at("receivers.size") == listed
      expect ann.get("/receivers/{id}/near-end").int_at("readings.size") == listed
    }

    shown = ann.get("/receivers/{id}/readings").json_at("readings.0")
    for (path, list) in [("/near-end", "receivers"), ("/receivers/{id}/near-end", "readings")] {
      page = ann.get(path)
      expect page.json_at("{list}.0.reading") == shown and page.int_at("{list}.0.weeks_left") == 0
    }
  })
}

test "a corrected date is measured to the end of the current window, and outlasts a move" {
  with_server(() => {
    ann = ann_on_january_7()
    (id, rover) = add_rover(ann, "2007-01-01")
    _ = post_reading(rover, 400)
    _ = move_pivot(ann, id, "2008-01-01")
    expect ann.get("/near-end").json_at("receivers.0.reading") == "null"
    from = "2027-01-07T00:00:00Z"
    expect refusal(correct(ann, id, terms(from, "2008-01-02"))) == (409, "later_pivot")
    by = correct(ann, id, terms(from, "2008-01-01")).text_at("id")

    listed = ann.get("/near-end")
    expect listed.text_at("receivers.0.reading.date") == "2026-12-06"
    expect listed.int_at("receivers.0.weeks_left") == 35
    expect listed.int_at("receivers.0.weeks_left_today") == 31

    _ = move_pivot(ann, id, "2027-01-07")
    expect datings(ann, id) == [("2026-12-06", "2008-01-01", by)]
    expect ann.get("/near-end").int_at("receivers.size") == 0
  })
}

test "the last correction wins, and the list shows each as it was made" {
  with_server(() => {
    RunOut { ann, id, rover, .. } = run_out_receiver()
    first = correct(ann, id, since_run_out())
    _ = post_reading(rover, 404)
    second =
      correct(ann, id, terms("2026-12-01T00:00:00Z", "2007-01-01", before: "2027-01-01T00:00:00Z"))
    expect effect(second) == (1, 1, "2007-04-22", "2007-04-22")
    expect second.text_at("received_before") == "2027-01-01T00:00:00.000Z"
    expect datings(ann, id)[1..3] == [
      ("2007-04-22", "2007-01-01", second.text_at("id")),
      ("2026-08-16", "2026-01-01", first.text_at("id")),
    ]

    path = "/receivers/{id}/corrections"
    expect ann.get(path).body == "\{\"corrections\":[{second.body},{first.body}],\"next\":null}"
    page = ann.get("{path}?limit=1")
    expect page.json_at("corrections") == "[{second.body}]"
    expect ann.get("{path}?limit=1&from={page.text_at("next")}").body
      == "\{\"corrections\":[{first.body}],\"next\":null}"

    expect sign_up("bo").get(path).status() == 404 and rover.get(path).status() == 401
  })
}

test "a receiver has at most 1,000 corrections" {
  set_time_limit(5m)
  with_server(() => {
    RunOut { ann, id, .. } = run_out_receiver()
    for _ in 0..999 { expect correct(ann, id, since_run_out()).status() == 201 }
    expect preview_correction(ann, id, since_run_out()).status() == 200
    once = ann.with_header("idempotency-key", "last")
    last = correct(once, id, since_run_out())
    expect last.status() == 201 and last.int_at("changed") == 0

    earlier = all_lists(ann, id)
    for route in ["corrections", "corrections/preview"] {
      path = "/receivers/{id}/{route}"
      expect refusal(ann.post(path, since_run_out("2007-01-01"))) == (409, "too_many_corrections")
      expect refusal(ann.post(path, terms("2027-01-01T00:00:00Z", "2007-01-01")))
        == (409, "no_readings")
    }

    expect correct(once, id, since_run_out()).body == last.body
    expect all_lists(ann, id) == earlier

    (other_id, other) = add_rover(ann, "2026-01-01")
    _ = post_reading(other, 404)
    expect correct(ann, other_id, since_run_out()).status() == 201
  })
}

// Returns a receiver with three readings, which are dated from 2045 unless they're corrected to the
// pivot 2025-01-01.
fn misdated_receiver() -> (TestClient, Text, TestClient) {
  ann = sign_up("ann")
  (id, rover) = add_rover(ann, "2026-01-01")
  for week in 348..=350 { _ = post_reading(rover, week) }
  (ann, id, rover)
}

// This runs many times, with a crash, a power loss, a full disk or a failed sync at each write.
test "whatever fails, a correction is all or nothing, and its retry makes just one" {
  set_time_limit(120s)
  with_server(() => {
    (ann, id, _) = misdated_receiver()
    once = ann.with_header("idempotency-key", "mend")
    (earlier, accepted) = (all_lists(ann, id), ann.get("/receivers/{id}/readings").body)
    since = checkpoint()
    reply = simulate(() => correct(once, id, since_run_out("2025-01-01")))

    // The server is running again now. A call that was cut off has no status.
    found = all_lists(ann, id)
    made = correct(once, id, since_run_out("2025-01-01"))
    expect found == all_lists(ann, id) or (found == earlier and reply.end is not :status(201))
    if reply.end is :status(201) { expect reply.body == made.body }

    expect effect(made) == (3, 3, "2025-12-07", "2025-12-21")
    by = made.text_at("id")
    expect datings(ann, id) == [
      ("2025-12-21", "2025-01-01", by),
      ("2025-12-14", "2025-01-01", by),
      ("2025-12-07", "2025-01-01", by),
    ]
    expect ann.get("/receivers/{id}/near-end?weeks=1024").int_at("readings.size") == 0
    expect ann.get("/receivers/{id}/corrections").json_at("corrections") == "[{made.body}]"
    expect ann.get("/receivers/{id}/readings?pivot=original").body == accepted
    expect since.was_logged("readings corrected receiver=\"{id}\"")
  })
}

test "when corrections, a post and a list race, each sees whole corrections, and the last wins" {
  set_time_limit(120s)
  with_server(() => {
    (ann, id, rover) = misdated_receiver()
    replies = simulate(only: [], () => tasks.map_index(4, i => match i {
      0 => correct(ann, id, since_run_out("2025-01-01"))
      1 => correct(ann, id, since_run_out("2026-01-01"))
      2 => post_reading(rover, 351)
      else => ann.get("/receivers/{id}/readings")
    }))

    seen = replies[3]
    size = seen.int_at("readings.size")
    expect Set.of(List.filled_by(3, i => seen.json_at("readings.{size - 1 - i}.correction"))).size
      == 1

    // Ids are in the order that things were saved.
    made = replies[..2].sorted_by(reply => reply.text_at("id"))
    for reply in made {
      expect reply.int_at("covered")
        == if replies[2].text_at("id") < reply.text_at("id") { 4 } else { 3 }
    }

    expect ann.get("/receivers/{id}/corrections").json_at("corrections")
      == "[{made[1].body},{made[0].body}]"
    shown = datings(ann, id)
    expect shown.size == 4
    for i, (_, pivot, by) in shown {
      is_covered = i > 0 or made[1].int_at("covered") == 4
      expect by == if is_covered { made[1].text_at("id") } else { "" }
      expect pivot == if is_covered { made[1].text_at("pivot") } else { "2026-01-01" }
    }
  })
}

test "a receiver that's stored with a future pivot can be corrected, but not to that pivot" {
  with_server(() => {
    set_clock("2062-01-01")
    (id, rover) = add_rover(sign_up("ann"), "2062-01-01")
    set_clock("2027-01-07")
    ann = log_in("ann")
    expect post_reading(rover, 404).text_at("date") == "2066-04-04"
    expect refusal(correct(ann, id, since_run_out("2062-01-01"))) == (400, "future_pivot")
    expect effect(correct(ann, id, since_run_out())) == (1, 1, "2027-01-03", "2027-01-03")
  })
}

test "just after the clock is set back, a change goes by the later day, and a preview doesn't" {
  with_server(() => {
    set_clock("2027-01-08", "00:00:10")
    ann = sign_up("ann")
    (id, rover) = add_rover(ann, "2008-01-01")
    expect post_reading(rover, 404).status() == 201
    set_clock("2027-01-07", "23:59:40")
    expect move_pivot(ann, id, "2027-01-08").status() == 200
    body = terms("2026-08-01T00:00:00Z", "2027-01-08")
    expect refusal(preview_correction(ann, id, body)) == (400, "future_pivot")
    expect correct(ann, id, body).status() == 201
  })
}
