// These tests run the real server, and see what it logs of the posts that fail.
import server/scenarios { Checkpoint, as_user, checkpoint, set_disk_fault }
import ./clients { post_reading, refusal, register, set_clock, sign_up }
import ./main as registry

with scenarios

fn with_server(scenario: fn()) { scenarios.run(registry.main, scenario) }

// Returns the log's warnings about this receiver.
fn warnings(since: Checkpoint, id: Str) -> List<Text> {
  since.log_lines().filter(line => line.contains("warn") and line.contains("receiver=\"{id}\""))
}

test "a reading that's refused for a full disk is logged with its receiver's id, and not its key" {
  with_server(() => {
    set_clock("2027-01-07")
    ann = sign_up("ann")
    id = register(ann, "2008-01-01").text_at("id")
    issued = ann.post("/receivers/{id}/key", `{}`)
    rover = as_user("device")
      .with_login(issued, token_at: "key")
      .with_header("idempotency-key", "one-try")
    since = checkpoint()
    set_disk_fault(:full)
    for _ in 0..3 {
      expect refusal(post_reading(rover, 404, 5_000)) == (507, "full")
    }

    lines = warnings(since, id)
    expect lines.size == 3
    for line in lines {
      expect line.contains("reading refused") and line.contains("full")
    }

    expect since.places_reached(issued.text_at("key")) == [] and not since.was_logged("one-try")

    set_disk_fault(:ok)
    retry = post_reading(rover, 404, 5_000)
    expect retry.status() == 201
    expect retry.text_at("date") == "2027-01-03" and retry.text_at("time") == "01:23:20"
    expect ann.get("/receivers/{id}/readings").json_at("readings") == "[{retry.body}]"
  })
}
