// These tests run the real server on a simulated network, disk and clock.
import tasks
import server/access_test { Customer }
import server/request_search
import server/scenarios { TestClient, anonymous, kill, power_loss, start }
import server/two_worlds
import ./clients {
  add_rover, correct, device, log_in, move_near_end, move_pivot, post_reading, preview_correction,
  register, sign_up, terms, with_server,
}

with scenarios

test "readings, pivots and keys survive a kill and a power loss unchanged" {
  with_server(() => {
    ann = sign_up("ann")
    (id, rover) = add_rover(ann, "2000-01-01")
    _ = post_reading(rover, 404, 1)
    _ = move_pivot(ann, id, "2019-04-07")
    _ = post_reading(rover, 1023, 604_799)
    paths = ["/receivers", "/receivers/{id}/readings", "/near-end"]
    earlier = paths.map(path => ann.get(path).body)
    expect earlier.all(body => body.contains("2019-04-07"))

    if each(true, false) { kill() } else { power_loss() }
    start([])
    expect paths.map(path => ann.get(path).body) == earlier
    expect move_pivot(ann, id, "2019-04-06").status() == 409
    expect post_reading(rover, 404).status() == 201
  })
}

fn all_readings_to(pivot: Str) -> Text { terms("2000-01-01T00:00:00Z", pivot) }

// Creates one operator and their fleet. The tests that use it find each route by themselves.
fn set_up_customer(name: Str) -> Customer {
  (operator, spare) = (sign_up(name), log_in(name))
  id = register(operator, "2010-06-15", "{name}'s rover").text_at("id")
  _ = move_near_end(operator, "2010-07-01", 1024)
  _ = move_pivot(operator, id, "2011-01-01")
  rover = device(operator, id)
  _ = post_reading(rover, 590)  // That's near the end of its window.
  _ = preview_correction(operator, id, all_readings_to("2010-01-01"))
  _ = correct(operator, id, all_readings_to("2011-01-01"))

  // The tests ask for a new key for the first receiver, which ends its old one.
  (_, second_rover) = add_rover(operator, "2010-06-15", "{name}'s second rover")
  _ = post_reading(second_rover, 590)
  Customer {
    people: [operator, second_rover],
    leavers: [(spare, spare.new_request("POST", "/logout", ""))],
  }
}

test "each route keeps operators apart" {
  set_time_limit(5m)
  access_test.run(with_server, set_up_customer)
}

// Runs a scene with Ann's secret and without it, and compares all that outsiders are sent. Bo has a
// fleet of his own, with a reading near the end. A receiver from 2000 has a window that has run
// out.
test "nobody else can tell what's in Ann's fleet" {
  set_time_limit(5m)
  secret = each("receiver", "old receiver", "reading", "correction", "pivot", "all pivots")
  two_worlds.run(with_server, worlds => {
    (ann, bo) = (sign_up("ann"), sign_up("bo"))
    (id, rover) = add_rover(ann, "2019-04-07")
    (bo_id, bo_rover) = add_rover(bo, "2019-04-07")
    _ = post_reading(bo_rover, 1000)
    if secret == "correction" { _ = post_reading(rover, 1023) }
    _ = worlds.secretly(owner: ann, outsiders: [bo, bo_rover, anonymous()], () => match secret {
      "receiver" => register(ann, "2010-06-15", "secret rover")
      "old receiver" => register(ann, "2000-01-01", "secret rover")
      "reading" => post_reading(rover, 1023)
      "correction" => correct(ann, id, all_readings_to("2010-01-01"))
      "pivot" => move_pivot(ann, id, "2027-01-01")
      else => move_near_end(ann, "2027-01-01", 1024)
    })

    for outsider in [bo, bo_rover, anonymous()] {
      for target in [id, bo_id] {
        _ = preview_correction(outsider, target, all_readings_to("2019-04-07"))
        _ = correct(outsider, target, all_readings_to("2019-04-07"))
      }

      _ = move_near_end(outsider, "2019-04-08", 1024)
    }

    worlds.also_get(["/receivers?limit=1", "/near-end?limit=1&weeks=1024"])
  })
}

// Those two send one request at a time. Here Bo tries every route that names a receiver, just as
// something changes Ann's.
test "another operator's receiver looks missing, even while it changes" {
  set_time_limit(5m)
  change = each("key", "reading", "correction", "pivot")
  with_server(() => {
    (ann, bo) = (sign_up("ann"), sign_up("bo"))
    (id, rover) = add_rover(ann, "2019-04-07")
    _ = post_reading(rover, 1000)
    routes = scenarios.served_routes().filter(((_, path)) => path.contains(":id"))
    expect routes.size >= 5
    (_, replies) = simulate(only: [], () => {
      tasks.all(
        () => match change {
          "key" => ann.post("/receivers/{id}/key", `{}`)
          "reading" => post_reading(rover, 1023)
          "correction" => correct(ann, id, all_readings_to("2010-01-01"))
          else => move_pivot(ann, id, "2020-01-01")
        },
        () => tasks.map_index(routes.size, i => try_route(bo, routes[i], id)),
      )
    })

    for i, route in routes {
      expect replies[i].0 == 404 and replies[i] == try_route(bo, route, "0".repeat(id.size))
    }
  })
}

// Returns the reply's status and body.
fn try_route(caller: TestClient, route: (Text, Text), id: Str) -> (Int, Text) {
  (method, path) = route
  body = if method == "GET" {
    ""
  } else if path.contains("/corrections") {
    all_readings_to("2010-01-01")
  } else {
    `{"pivot":"2027-01-01"}`
  }

  reply = caller.call(method, path.replace(":id", id), body)
  (reply.status(), reply.body)
}

// This fails if a generated request breaks a rule in state.stet, panics or gets a 500.
test "no sequence of requests breaks a rule" (seed: request_search.Seed) {
  request_search.run(with_server, seed, set_up_customer)
}
