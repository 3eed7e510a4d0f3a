// These tests run the real server, post and list readings, and see what it logs of those that fail.
import tasks
import server/scenarios {
  Checkpoint, TestClient, anonymous, checkpoint, move_clock, set_disk_fault,
}
import ./clients {
  add_rover, ann_on_january_7, correct, device, key_holder, move_pivot, post_once, post_reading,
  refusal, register, sign_up, terms, with_server,
}

with scenarios

test "a reading is resolved against its own receiver's pivot" {
  with_server(() => {
    ann = sign_up("ann")
    (id, rover) = add_rover(ann, "2020-01-01")
    (_, old_rover) = add_rover(ann, "2000-01-01")
    reply = post_reading(rover, 404, 390_896)
    expect reply.status() == 201 and reply.int_at("full_week") == 2452
    expect reply.text_at("date") == "2027-01-07" and reply.text_at("time") == "12:34:56"
    expect post_reading(old_rover, 404, 390_896).text_at("date") == "2007-05-24"

    listed = ann.get("/receivers/{id}/readings")
    expect listed.int_at("readings.size") == 1 and listed.json_at("readings.0") == reply.body
  })
}

test "a reading that's out of range is refused, logged and not stored" {
  with_server(() => {
    ann = sign_up("ann")
    (id, rover) = add_rover(ann, "2020-01-01")
    refused = [
      (`{"week":1024,"seconds":0}`, "week"),
      (`{"week":-1,"seconds":0}`, "week"),
      (`{"week":18446744073709551616,"seconds":0}`, "week"),
      (`{"week":0,"seconds":604800}`, "seconds"),
      (`{"week":0,"seconds":-1}`, "seconds"),
      (`{"week":0,"seconds":0.5}`, "seconds"),
      (`{"week":0}`, "seconds"),
    ]
    for (body, field) in refused {
      since = checkpoint()
      reply = rover.post("/readings", body)
      expect reply.status() == 400 and reply.text_at("field") == field
      expect since.log_lines().any(line => {
        line.contains("reading refused receiver=\"{id}\"") and line.contains(field)
      })
    }

    expect ann.get("/receivers/{id}/readings").int_at("readings.size") == 0
    expect post_reading(rover, 0, 0).status() == 201
    expect post_reading(rover, 1023, 604_799).status() == 201
  })
}

test "a body may have 65,536 bytes, and a reading in a longer one isn't stored" {
  with_server(() => {
    ann = ann_on_january_7()
    (id, rover) = add_rover(ann, "2008-01-01")
    body = `{"week":404,"seconds":0}`
    largest = rover.post("/readings", body.pad_end(65_536))
    expect largest.status() == 201
    expect rover.post("/readings", body.pad_end(65_537)).status() == 413
    expect ann.get("/receivers/{id}/readings").json_at("readings") == "[{largest.body}]"
  })
}

test "only a receiver's current key posts its readings, and only its operator sees them" {
  with_server(() => {
    ann = sign_up("ann")
    (id, old_key) = add_rover(ann, "2020-01-01")
    rover = device(ann, id)
    expect post_reading(rover, 404).status() == 201
    expect post_reading(old_key, 404).status() == 401
    expect post_reading(anonymous(), 404).status() == 401
    expect post_reading(ann, 404).status() == 401
    expect rover.get("/receivers/{id}/readings").status() == 401
    expect sign_up("bo").get("/receivers/{id}/readings").status() == 404
  })
}

test "moving a pivot changes the dates of later readings only" {
  with_server(() => {
    ann = sign_up("ann")
    (id, rover) = add_rover(ann, "2000-01-01")
    earlier = post_reading(rover, 404)
    expect move_pivot(ann, id, "2020-01-01").status() == 200
    expect post_reading(rover, 404).text_at("date") == "2027-01-03"

    listed = ann.get("/receivers/{id}/readings")
    expect listed.json_at("readings.1") == earlier.body and earlier.text_at("date") == "2007-05-20"
  })
}

test "a late reading keeps its date only if the new pivot is early enough" {
  with_server(() => {
    ann = ann_on_january_7()
    (id, rover) = add_rover(ann, "2008-01-01")
    expect post_reading(rover, 403, 604_000).text_at("date") == "2027-01-02"
    _ = move_pivot(ann, id, "2026-01-01")
    expect post_reading(rover, 403, 604_000).text_at("date") == "2027-01-02"
    _ = move_pivot(ann, id, "2027-01-07")
    expect post_reading(rover, 403, 604_000).text_at("date") == "2046-08-18"
  })
}

test "readings can be shown against the current pivot, which changes nothing that's stored" {
  with_server(() => {
    ann = sign_up("ann")
    (id, rover) = add_rover(ann, "2000-01-01")
    late = post_reading(rover, 404)
    _ = move_pivot(ann, id, "2020-01-01")

    shown = ann.get("/receivers/{id}/readings?pivot=current")
    expect shown.text_at("readings.0.date") == "2027-01-03"
    expect shown.text_at("readings.0.pivot") == "2020-01-01"
    expect ann.get("/receivers/{id}/readings").json_at("readings.0") == late.body
  })
}

test "a list can't be shown against a pivot that's given as a date" {
  with_server(() => {
    ann = ann_on_january_7()
    id = register(ann, "2008-01-01").text_at("id")
    expect refusal(ann.get("/receivers/{id}/readings?pivot=2008-01-01")) == (400, "bad_request")
  })
}

// This runs many times, with a crash, a power loss, a full disk or a failed sync at each write.
test "whatever fails, what was acknowledged is kept and a retry isn't stored twice" {
  set_time_limit(120s)
  with_server(() => {
    ann = sign_up("ann")
    (id, rover) = add_rover(ann, "2000-01-01")
    replies = simulate(() => tasks.map_index(3, i => {
      if i == 2 { move_pivot(ann, id, "2020-01-01") } else { post_once(rover, i) }
    }))

    // The server is running again now. A call that was cut off has no status.
    saved = ann.get("/receivers/{id}/readings")
    for reply in replies[..2] {
      if reply.end is :status(201) { expect saved.body.contains(reply.body) }
    }

    if replies[2].end is :status(200) {
      expect ann.get("/receivers/{id}").text_at("pivot") == "2020-01-01"
    }

    for i in 0..2 { expect post_once(rover, i).status() == 201 }
    expect ann.get("/receivers/{id}/readings").int_at("readings.size") == 2
  })
}

test "a retry is recognized for a day, and after that it's a new reading" {
  with_server(() => {
    ann = sign_up("ann")
    (id, rover) = add_rover(ann, "2020-01-01")
    first = post_once(rover, 1)
    move_clock(23h + 59m)
    expect post_once(rover, 1).body == first.body
    move_clock(2m)
    expect post_once(rover, 1).text_at("id") != first.text_at("id")
    expect ann.get("/receivers/{id}/readings").int_at("readings.size") == 2
  })
}

test "a retry gets its first reply, even if its reading has been corrected since" {
  with_server(() => {
    ann = ann_on_january_7()
    (id, rover) = add_rover(ann, "2007-01-01")
    first = post_once(rover, 0)
    expect move_pivot(ann, id, "2026-01-01").status() == 200
    expect correct(ann, id, terms("2026-08-01T00:00:00Z", "2026-01-01")).status() == 201

    retry = post_once(rover, 0)
    expect retry.status() == 201 and retry.body == first.body
    expect retry.text_at("date") == "2007-05-20" and retry.json_at("correction") == "null"
    listed = ann.get("/receivers/{id}/readings")
    expect listed.int_at("readings.size") == 1 and listed.text_at("readings.0.date") == "2027-01-03"
  })
}

// Returns the log's warnings about this receiver.
fn warnings(since: Checkpoint, id: Str) -> List<Text> {
  since.log_lines().filter(line => line.contains("warn") and line.contains("receiver=\"{id}\""))
}

test "a reading that's refused for a full disk is logged with its receiver's id, and not its key" {
  with_server(() => {
    ann = ann_on_january_7()
    id = register(ann, "2008-01-01").text_at("id")
    issued = ann.post("/receivers/{id}/key", `{}`)
    rover = key_holder(issued).with_header("idempotency-key", "one-try")
    since = checkpoint()
    set_disk_fault(:full)
    for _ in 0..3 {
      expect refusal(post_reading(rover, 404, 5_000)) == (507, "full")
    }

    lines = warnings(since, id)
    expect lines.size == 3
    for line in lines {
      expect line.contains("reading refused") and line.contains("full")
    }

    expect since.places_reached(issued.text_at("key")) == [] and not since.was_logged("one-try")

    set_disk_fault(:ok)
    retry = post_reading(rover, 404, 5_000)
    expect retry.status() == 201
    expect retry.text_at("date") == "2027-01-03" and retry.text_at("time") == "01:23:20"
    expect ann.get("/receivers/{id}/readings").json_at("readings") == "[{retry.body}]"
  })
}

// Checks that a post that failed was logged once, and was only called refused if it isn't stored.
// A server that was killed sends no reply, and can't log either.
fn check_logged(reply: scenarios.Reply, lines: [Text], is_stored: Bool) {
  match reply.end {
    :status(201) => { expect lines.is_empty() and is_stored }
    :status(_) => {
      expect lines.size == 1
      expect lines[0].contains("may have been stored")
        or (lines[0].contains("reading refused") and not is_stored)
    }
    else => {}
  }
}

fn has_reading(operator: TestClient, id: Str) -> Bool {
  operator.get("/receivers/{id}/readings").int_at("readings.size") > 0
}

test "whatever fails, the log names the receiver, and never calls a stored reading refused" {
  set_time_limit(120s)
  with_server(() => {
    ann = sign_up("ann")
    (id, rover) = add_rover(ann, "2008-01-01")
    since = checkpoint()
    reply = simulate(() => post_reading(rover, 404))
    check_logged(reply, warnings(since, id), has_reading(ann, id))
  })
}

test "a reading whose sync fails is logged as one that may have been stored" {
  with_server(() => {
    (id, rover) = add_rover(sign_up("ann"), "2008-01-01")
    since = checkpoint()
    set_disk_fault(:error)
    expect post_reading(rover, 404).status() == 503
    lines = warnings(since, id)
    expect lines.size == 1 and lines[0].contains("may have been stored")
  })
}

test "a post with an unreadable body or a reused idempotency key is logged as refused" {
  with_server(() => {
    (id, rover) = add_rover(sign_up("ann"), "2008-01-01")
    once = rover.with_header("idempotency-key", "used")
    _ = post_reading(once, 404)
    since = checkpoint()
    replies = [
      rover.post("/readings", `{"week":`),
      rover.post("/readings", "404 0", :text),
      post_reading(once, 405),
    ]
    expect replies.map(reply => reply.status()) == [400, 400, 409]
    lines = warnings(since, id)
    expect lines.size == 3 and lines.all(line => line.contains("reading refused"))
  })
}
