// These tests run the real server, and issue and replace receivers' keys on it.
import tasks
import server/scenarios { Reply, TestClient, move_clock }
import ./clients {
  add_rover, device, key_holder, log_in, move_pivot, post_once, post_reading, register, sign_up,
  with_server,
}

with scenarios

test "only its operator issues a receiver's key, and the key can't act as them" {
  with_server(() => {
    ann = sign_up("ann")
    id = register(ann, "2010-06-15").text_at("id")
    rover = device(ann, id)
    expect sign_up("bo").post("/receivers/{id}/key", `{}`).status() == 404
    expect ann.post("/receivers/{"x".repeat(4_000)}/key", `{}`).status() == 404
    expect move_pivot(rover, id, "2020-01-01").status() == 401
    expect rover.post("/receivers/{id}/key", `{}`).status() == 401
    expect post_reading(rover, 404).status() == 201
  })
}

test "an old session needs the password to issue a key" {
  with_server(() => {
    ann = sign_up("ann")
    id = register(ann, "2010-06-15").text_at("id")
    move_clock(11m)
    expect ann.post("/receivers/{id}/key", `{}`).status() == 403
    expect ann.post("/receivers/{id}/key", `{"password":"not her password"}`).status() == 403
    expect ann.post("/receivers/{id}/key", `{"password":"ann password"}`).status() == 201
  })
}

test "a retry is stored once, even if the receiver has had new keys since" {
  with_server(() => {
    ann = sign_up("ann")
    (id, rover) = add_rover(ann, "2020-01-01")
    first = post_once(rover, 1)

    // That's more keys than the library keeps a record of.
    rovers = List.filled_by(120, _ => device(ann, id))
    expect rovers[..119].all(earlier => post_once(earlier, 1).status() == 401)
    expect post_once(rovers[119], 1).body == first.body
    expect ann.get("/receivers/{id}/readings").int_at("readings.size") == 1
  })
}

test "a repeated request for a key doesn't show one, or end the one that it made" {
  with_server(() => {
    ann = sign_up("ann")
    id = register(ann, "2020-01-01").text_at("id")
    once = ann.with_header("idempotency-key", "issue")
    rover = device(once, id)
    repeat = once.post("/receivers/{id}/key", `{}`)
    expect repeat.status() == 409 and repeat.text_at("error") == "already_done"
    expect post_reading(rover, 404).status() == 201
  })
}

test "when two keys are issued at once, just one works" {
  has_key = each(false, true)
  with_server(() => {
    ann = sign_up("ann")
    id = register(ann, "2020-01-01").text_at("id")
    if has_key { _ = device(ann, id) }
    rovers = simulate(only: [], () => tasks.map_index(2, _ => device(ann, id)))
    expect rovers.map(rover => post_reading(rover, 404).status()).sorted() == [201, 401]
  })
}

// Returns the reply to Ann's request for a key, which is held up at its password while `meanwhile`
// runs with a newer session of hers.
fn issue_slowly(ann: TestClient, id: Str, meanwhile: concurrent fn(TestClient)) -> Reply {
  move_clock(11m)
  newer = log_in("ann")

  // After five wrong passwords, the next has to wait.
  for _ in 0..5 {
    _ = ann.post("/receivers/{id}/key", `{"password":"not her password"}`)
  }

  (reply, _) = tasks.all(
    () => ann.post("/receivers/{id}/key", `{"password":"ann password"}`),
    () => {
      _ = tasks.sleep(100ms)
      meanwhile(newer)
    },
  )

  reply
}

test "a request for a key succeeds, however many others overtake it" {
  with_server(() => {
    ann = sign_up("ann")
    (id, _) = add_rover(ann, "2020-01-01")

    // That's more keys than the library keeps a record of.
    slow = issue_slowly(ann, id, newer => for _ in 0..120 { _ = device(newer, id) })
    expect slow.status() == 201
    expect post_reading(key_holder(slow), 404).status() == 201
  })
}

test "a retry is stored once, even if its receiver's first two keys were asked for together" {
  with_server(() => {
    ann = sign_up("ann")
    id = register(ann, "2020-01-01").text_at("id")
    slow =
      issue_slowly(ann, id, newer => { expect post_once(device(newer, id), 1).status() == 201 })
    expect post_once(key_holder(slow), 1).status() == 201
    expect ann.get("/receivers/{id}/readings").int_at("readings.size") == 1
  })
}

test "another operator who asks for a key gets 404, even as that key is being replaced" {
  with_server(() => {
    (ann, bo) = (sign_up("ann"), sign_up("bo"))
    (id, _) = add_rover(ann, "2020-01-01")
    (_, refused) = simulate(only: [], () => {
      tasks.all(() => device(ann, id), () => bo.post("/receivers/{id}/key", `{}`))
    })

    expect refused.status() == 404
  })
}

test "a reading that races its key's replacement is stored just if it's acknowledged" {
  with_server(() => {
    ann = sign_up("ann")
    (id, rover) = add_rover(ann, "2020-01-01")
    (posted, issued) = simulate(only: [], () => {
      tasks.all(() => post_reading(rover, 404), () => ann.post("/receivers/{id}/key", `{}`))
    })

    stored = ann.get("/receivers/{id}/readings").int_at("readings.size")
    expect issued.status() == 201 and (posted.status(), stored) is (201, 1) | (401, 0)
    expect post_reading(rover, 404).status() == 401
  })
}
