// These tests run the real server, and correct readings on it.
import server/scenarios { Reply, TestClient, anonymous }
import ./clients {
  add_rover, log_in, move_pivot, post_reading, preview_correction, refusal, set_clock, sign_up,
  terms,
}
import ./main as registry

with scenarios

fn with_server(scenario: fn()) { scenarios.run(registry.main, scenario) }

// `posted` has the replies to its readings A, B, C and D.
data RunOut { ann: TestClient, id: Text, rover: TestClient, posted: List<Reply> }

// Returns a receiver whose window ran out between B and C, and whose pivot has been moved to today,
// which is 2027-01-07.
fn run_out_receiver() -> RunOut {
  set_clock("2025-01-04")
  (id, rover) = add_rover(sign_up("ann"), "2007-01-01")
  sent = [("2025-01-05", 300), ("2026-08-09", 383), ("2026-08-16", 384), ("2026-12-06", 400)]

  // A request may take a millisecond to arrive, which a slow clock doesn't count.
  scenarios.main_host().set_clock_speed(10)
  posted = sent.map(((day, week)) => {
    set_clock(day, "00:00:00")
    reply = post_reading(rover, week)
    expect reply.text_at("received_at") == "{day}T00:00:00.000Z"
    reply
  })

  scenarios.main_host().set_clock_speed(100)
  expect posted.map(reply => reply.text_at("date"))
    == ["2025-01-05", "2026-08-09", "2006-12-31", "2007-04-22"]
  set_clock("2027-01-07")
  ann = log_in("ann")
  expect move_pivot(ann, id, "2027-01-07").status() == 200
  RunOut { ann, id, rover, posted }
}

// From C on.
fn since_run_out(pivot: Str = "2026-01-01") -> Text { terms("2026-08-16T00:00:00Z", pivot) }

fn effect(reply: Reply) -> (Int, Int, Text, Text) {
  (
    reply.int_at("covered"),
    reply.int_at("changed"),
    reply.text_at("earliest"),
    reply.text_at("latest"),
  )
}

// Returns everything that an operator is shown about a receiver.
fn all_lists(operator: TestClient, id: Str) -> List<Text> {
  paths: List<Text> = [
    "/receivers/{id}",
    "/receivers/{id}/readings",
    "/receivers/{id}/readings?pivot=original",
    "/receivers/{id}/readings?pivot=current",
    "/receivers/{id}/near-end?weeks=1024",
    "/near-end?weeks=1024",
  ]
  paths.map(path => {
    reply = operator.get(path)
    expect reply.status() == 200
    reply.body
  })
}

test "a preview says what a correction would do, and changes nothing" {
  with_server(() => {
    RunOut { ann, id, .. } = run_out_receiver()
    earlier = all_lists(ann, id)
    first = preview_correction(ann, id, since_run_out())
    expect first.status() == 200
    expect first.body == `{"covered":2,"changed":2,"earliest":"2026-08-16","latest":"2026-12-06"}`
    expect effect(preview_correction(ann, id, since_run_out("2027-01-07")))
      == (2, 2, "2046-04-01", "2046-07-22")

    b_and_c = terms("2026-08-09T00:00:00Z", "2026-01-01", before: "2026-12-06T00:00:00Z")
    expect effect(preview_correction(ann, id, b_and_c)) == (2, 1, "2026-08-09", "2026-08-16")
    expect all_lists(ann, id) == earlier
  })
}

test "a range takes in its start and leaves out its end, however its times are written" {
  with_server(() => {
    RunOut { ann, id, .. } = run_out_receiver()
    ranges = [
      ("2026-08-16T00:00:00.000Z", "2026-12-06T00:00:00.001Z", 2),
      ("2026-08-16T00:00:00.001Z", "2026-12-06T00:00:00.001Z", 1),
      ("2026-08-16T00:00:00.000001Z", "2026-12-06T00:00:00.000001Z", 1),
      ("2026-08-16T02:00:00+02:00", "2026-12-06T02:00:00+02:00", 1),
      ("0000-01-01T00:00:00Z", "9999-12-31T23:59:59.999Z", 4),
    ]
    for (from, before, covered) in ranges {
      expect preview_correction(ann, id, terms(from, "2026-01-01", before)).int_at("covered")
        == covered
    }

    open = `{"received_from":"2026-08-16T00:00:00Z","received_before":null,"pivot":"2026-01-01","reason":"x"}`
    expect preview_correction(ann, id, open).int_at("covered") == 2
  })
}

test "a bad correction gets the first refusal that applies, and changes nothing" {
  with_server(() => {
    RunOut { ann, id, rover, .. } = run_out_receiver()
    (bo, path) = (sign_up("bo"), "/receivers/{id}/corrections/preview")
    earlier = all_lists(ann, id)
    from = "2026-08-16T00:00:00Z"
    bad = [
      terms(from, "2026-01-01", reason: ""),
      terms(from, "2026-01-01", reason: "é".repeat(201)),
      terms(from, "1980-01-05"),
      terms(from, "2026-01-01", before: from),
      terms(from, "2027-01-08", before: "2026-08-15T23:59:59.999Z"),
      terms("2026-08-16", "2026-01-01"),
      terms(from, "2026-01-01", before: ""),
      `{"pivot":"2026-01-01","reason":"x"}`,
      `{"received_from":"2026-08-16T00:00:00Z","reason":"x"}`,
      `{"received_from":"2026-08-16T00:00:00Z","pivot":"2026-01-01"}`,
    ]
    for body in bad {
      for caller in [ann, bo] {
        expect refusal(caller.post(path, body)) == (400, "bad_request")
      }
    }

    // This pivot is after the receiver's too, and the range is empty.
    after_d = "2026-12-06T00:00:00.001Z"
    expect bo.post(path, terms(after_d, "2027-01-08")).status() == 404
    expect refusal(ann.post(path, terms(after_d, "2027-01-08"))) == (400, "future_pivot")
    expect refusal(ann.post(path, since_run_out("2027-01-08"))) == (400, "future_pivot")
    set_clock("2027-01-08", "00:00:00")
    expect refusal(ann.post(path, terms(after_d, "2027-01-08"))) == (409, "later_pivot")
    expect refusal(ann.post(path, terms(after_d, "2026-01-01"))) == (409, "no_readings")

    expect bo.post(path, since_run_out()).status() == 404
    expect ann.post(path.replace(id, "missing"), since_run_out()).status() == 404
    for caller in [rover, anonymous()] { expect caller.post(path, since_run_out()).status() == 401 }
    expect all_lists(ann, id) == earlier
  })
}
