// These tests run the real server, and see what it logs of the posts that fail.
import server/scenarios { Checkpoint, TestClient, checkpoint, set_disk_fault }
import ./clients {
  add_rover, ann_on_january_7, key_holder, post_reading, refusal, register, sign_up, with_server,
}

with scenarios

// Returns the log's warnings about this receiver.
fn warnings(since: Checkpoint, id: Str) -> List<Text> {
  since.log_lines().filter(line => line.contains("warn") and line.contains("receiver=\"{id}\""))
}

test "a reading that's refused for a full disk is logged with its receiver's id, and not its key" {
  with_server(() => {
    ann = ann_on_january_7()
    id = register(ann, "2008-01-01").text_at("id")
    issued = ann.post("/receivers/{id}/key", `{}`)
    rover = key_holder(issued).with_header("idempotency-key", "one-try")
    since = checkpoint()
    set_disk_fault(:full)
    for _ in 0..3 {
      expect refusal(post_reading(rover, 404, 5_000)) == (507, "full")
    }

    lines = warnings(since, id)
    expect lines.size == 3
    for line in lines {
      expect line.contains("reading refused") and line.contains("full")
    }

    expect since.places_reached(issued.text_at("key")) == [] and not since.was_logged("one-try")

    set_disk_fault(:ok)
    retry = post_reading(rover, 404, 5_000)
    expect retry.status() == 201
    expect retry.text_at("date") == "2027-01-03" and retry.text_at("time") == "01:23:20"
    expect ann.get("/receivers/{id}/readings").json_at("readings") == "[{retry.body}]"
  })
}

// Checks that a post that failed was logged once, and was only called refused if it isn't stored.
// A server that was killed sends no reply, and can't log either.
fn check_logged(reply: scenarios.Reply, lines: [Text], is_stored: Bool) {
  match reply.end {
    :status(201) => { expect lines.is_empty() and is_stored }
    :status(_) => {
      expect lines.size == 1
      expect lines[0].contains("may have been stored")
        or (lines[0].contains("reading refused") and not is_stored)
    }
    else => {}
  }
}

fn has_reading(operator: TestClient, id: Str) -> Bool {
  operator.get("/receivers/{id}/readings").int_at("readings.size") > 0
}

test "whatever fails, the log names the receiver, and never calls a stored reading refused" {
  set_time_limit(120s)
  with_server(() => {
    ann = sign_up("ann")
    (id, rover) = add_rover(ann, "2008-01-01")
    since = checkpoint()
    reply = simulate(() => post_reading(rover, 404))
    check_logged(reply, warnings(since, id), has_reading(ann, id))
  })
}

test "a reading whose sync fails is logged as one that may have been stored" {
  with_server(() => {
    (id, rover) = add_rover(sign_up("ann"), "2008-01-01")
    since = checkpoint()
    set_disk_fault(:error)
    expect post_reading(rover, 404).status() == 503
    lines = warnings(since, id)
    expect lines.size == 1 and lines[0].contains("may have been stored")
  })
}

test "a post with an unreadable body or a reused idempotency key is logged as refused" {
  with_server(() => {
    (id, rover) = add_rover(sign_up("ann"), "2008-01-01")
    once = rover.with_header("idempotency-key", "used")
    _ = post_reading(once, 404)
    since = checkpoint()
    replies = [
      rover.post("/readings", `{"week":`),
      rover.post("/readings", "404 0", :text),
      post_reading(once, 405),
    ]
    expect replies.map(reply => reply.status()) == [400, 400, 409]
    lines = warnings(since, id)
    expect lines.size == 3 and lines.all(line => line.contains("reading refused"))
  })
}
