// These tests run the real server, and list and move single receivers on it.
import tasks
import server/scenarios { anonymous, checkpoint, kill, start }
import ./clients {
  add_rover, ann_on_january_7, log_in, move_pivot, post_reading, refusal, set_clock, sign_up,
  with_server,
}

with scenarios

test "an operator registers a receiver with a pivot" {
  with_server(() => {
    reply = clients.register(sign_up("ann"), "2010-06-15")
    expect reply.status() == 201
    expect reply.text_at("name") == "rover" and reply.text_at("pivot") == "2010-06-15"
    expect clients.register(anonymous(), "2010-06-15").status() == 401
  })
}

test "a name has up to 200 characters, and needn't be unique" {
  with_server(() => {
    ann = ann_on_january_7()
    twins = List.filled_by(2, _ => clients.register(ann, "2008-01-01", "é".repeat(200)))
    expect twins.all(reply => reply.status() == 201)
    expect twins[0].text_at("id") != twins[1].text_at("id")
    expect refusal(clients.register(ann, "2008-01-01", "é".repeat(201))) == (400, "bad_request")
  })
}

test "a pivot has to be a date whose whole window has dates" {
  with_server(() => {
    ann = sign_up("ann")
    expect clients.register(ann, "1980-01-06").status() == 201

    // So it's in range.
    expect refusal(clients.register(ann, "9980-05-17")) == (400, "future_pivot")
    for pivot in ["1980-01-05", "9980-05-18", "2023-02-29", "soon", ""] {
      reply = clients.register(ann, pivot)
      expect reply.status() == 400 and reply.text_at("field") == "pivot"
    }
  })
}

test "a receiver shows its window, and only to its operator" {
  with_server(() => {
    (ann, bo) = (sign_up("ann"), sign_up("bo"))
    id = clients.register(ann, "2019-04-10").text_at("id")
    shown = ann.get("/receivers/{id}")
    expect shown.json_at("window") == `{"first_day":"2019-04-07","last_day":"2038-11-20"}`
    expect bo.get("/receivers/{id}").status() == 404
    expect bo.get("/receivers").int_at("receivers.size") == 0
  })
}

test "a fleet is listed in pages, oldest first" {
  with_server(() => {
    ann = sign_up("ann")
    for name in ["a", "b", "c"] { _ = clients.register(ann, "2010-06-15", name) }
    first = ann.get("/receivers?limit=2")
    expect first.text_at("receivers.0.name") == "a" and first.text_at("receivers.1.name") == "b"
    second = ann.get("/receivers?limit=2&from={first.text_at("next")}")
    expect second.text_at("receivers.0.name") == "c" and second.json_at("next") == "null"
  })
}

test "a pivot moves forward, and an earlier one is refused, even by a day" {
  with_server(() => {
    ann = sign_up("ann")
    id = clients.register(ann, "2010-06-15").text_at("id")
    since = checkpoint()
    expect move_pivot(ann, id, "2020-01-01").text_at("window.first_day") == "2019-12-29"
    expect since.was_logged("pivot set receiver=\"{id}\" pivot=\"2020-01-01\"")

    refused = move_pivot(ann, id, "2019-12-31")
    expect refused.status() == 409 and refused.text_at("error") == "earlier_pivot"
    expect since.was_logged("pivot refused receiver=\"{id}\" pivot=\"2019-12-31\"")
    expect move_pivot(sign_up("bo"), id, "2027-01-01").status() == 404
    expect ann.get("/receivers/{id}").text_at("pivot") == "2020-01-01"

    expect move_pivot(ann, id, "2020-01-01").status() == 200
  })
}

test "a receiver can be registered with today as its pivot, and no later day" {
  with_server(() => {
    ann = ann_on_january_7()
    for pivot in ["2027-01-08", "2062-01-01"] {
      refused = clients.register(ann, pivot)
      expect refusal(refused) == (400, "future_pivot")
      expect refused.text_at("message").contains("2027-01-07")
    }

    expect refusal(clients.register(ann, "9999-01-01")) == (400, "bad_request")
    expect refusal(clients.register(ann, "2027-01-08", name: "")) == (400, "bad_request")
    expect ann.get("/receivers").int_at("receivers.size") == 0
    expect clients.register(ann, "2027-01-07").status() == 201
  })
}

test "a move to a future pivot is refused and logged, and changes nothing" {
  with_server(() => {
    ann = ann_on_january_7()
    (id, rover) = add_rover(ann, "2008-01-01")
    since = checkpoint()
    refused = move_pivot(ann, id, "2062-01-01")
    expect refusal(refused) == (400, "future_pivot")
    expect refused.text_at("message").contains("2027-01-07")
    expect since.was_logged("pivot refused receiver=\"{id}\" pivot=\"2062-01-01\"")
    expect not since.was_logged("pivot set")

    expect refusal(move_pivot(ann, id, "9999-01-01")) == (400, "bad_request")
    expect move_pivot(sign_up("bo"), id, "2062-01-01").status() == 404
    expect ann.get("/receivers/{id}").text_at("pivot") == "2008-01-01"
    expect post_reading(rover, 404, 390_896).text_at("date") == "2027-01-07"
  })
}

test "tomorrow's pivot is accepted from midnight, even as a retry of a refused move" {
  with_server(() => {
    ann = ann_on_january_7()
    id = clients.register(ann, "2008-01-01").text_at("id")
    once = ann.with_header("idempotency-key", "move")
    set_clock("2027-01-07", "23:59:59")
    expect refusal(move_pivot(once, id, "2027-01-08")) == (400, "future_pivot")
    set_clock("2027-01-08", "00:00:00")
    expect move_pivot(once, id, "2027-01-08").text_at("pivot") == "2027-01-08"
  })
}

test "a receiver that's already stored with a future pivot works as before" {
  with_server(() => {
    // A clock that's ahead stores the same row as an older build did.
    set_clock("2062-01-01")
    (id, rover) = add_rover(sign_up("ann"), "2062-01-01")
    earlier = post_reading(rover, 404, 390_896)
    kill()
    set_clock("2027-01-07")
    start([])

    ann = log_in("ann")
    expect ann.get("/receivers/{id}/readings").json_at("readings.0") == earlier.body
    expect post_reading(rover, 404, 390_896).text_at("date") == "2066-04-08"
    expect move_pivot(ann, id, "2062-01-01").status() == 200
    expect refusal(move_pivot(ann, id, "2061-01-01")) == (409, "earlier_pivot")
    expect refusal(move_pivot(ann, id, "2062-01-02")) == (400, "future_pivot")
    expect ann.get("/receivers/{id}").text_at("pivot") == "2062-01-01"
  })
}

test "a move that's saved but cut off is logged when it's retried" {
  with_server(() => {
    ann = sign_up("ann")
    id = clients.register(ann, "2010-06-15").text_at("id")
    once = ann.with_header("idempotency-key", "move")
    since = checkpoint()
    _ = simulate(() => move_pivot(once, id, "2020-01-01"))
    expect move_pivot(once, id, "2020-01-01").status() == 200
    expect since.was_logged("pivot set receiver=\"{id}\" pivot=\"2020-01-01\"")
  })
}

test "the log tells a repeat from a move, so that a pivot doesn't seem to go back" {
  with_server(() => {
    ann = sign_up("ann")
    id = clients.register(ann, "2010-06-15").text_at("id")
    once = ann.with_header("idempotency-key", "move")
    since = checkpoint()
    _ = move_pivot(once, id, "2020-01-01")
    _ = move_pivot(ann, id, "2021-01-01")
    _ = move_pivot(once, id, "2020-01-01")
    expect since.log_lines().filter_map(line => line.cut_text("pivot=").1.map(rest => copy rest))
      == [`"2020-01-01"`, `"2021-01-01"`, `"2020-01-01" repeat=true`]
  })
}

test "when several moves race, the latest pivot wins" {
  with_server(() => {
    ann = sign_up("ann")
    id = clients.register(ann, "2010-06-15").text_at("id")
    pivots = ["2012-01-01", "2020-01-01", "2015-01-01", "2062-01-01"]
    replies = simulate(only: [], () => tasks.map_index(4, i => move_pivot(ann, id, pivots[i])))
    expect replies[1].status() == 200 and refusal(replies[3]) == (400, "future_pivot")
    expect ann.get("/receivers/{id}").text_at("pivot") == "2020-01-01"
  })
}
