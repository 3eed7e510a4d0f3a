// These tests run the real server, and see who may send each request and what outsiders can learn.
import tasks
import server/access_test
import server/scenarios { TestClient, anonymous }
import server/two_worlds
import ./clients {
  add_rover, all_readings_to, correct, move_near_end, move_pivot, post_reading, preview_correction,
  register, set_up_customer, sign_up, with_server,
}

with scenarios

test "each route keeps operators apart" {
  set_time_limit(5m)
  access_test.run(with_server, set_up_customer)
}

// Runs a scene with Ann's secret and without it, and compares all that outsiders are sent. Bo has a
// fleet of his own, with a reading near the end. A receiver from 2000 has a window that has run
// out.
test "nobody else can tell what's in Ann's fleet" {
  set_time_limit(5m)
  secret = each("receiver", "old receiver", "reading", "correction", "pivot", "all pivots")
  two_worlds.run(with_server, worlds => {
    (ann, bo) = (sign_up("ann"), sign_up("bo"))
    (id, rover) = add_rover(ann, "2019-04-07")
    (bo_id, bo_rover) = add_rover(bo, "2019-04-07")
    _ = post_reading(bo_rover, 1000)
    if secret == "correction" { _ = post_reading(rover, 1023) }
    _ = worlds.secretly(owner: ann, outsiders: [bo, bo_rover, anonymous()], () => match secret {
      "receiver" => register(ann, "2010-06-15", "secret rover")
      "old receiver" => register(ann, "2000-01-01", "secret rover")
      "reading" => post_reading(rover, 1023)
      "correction" => correct(ann, id, all_readings_to("2010-01-01"))
      "pivot" => move_pivot(ann, id, "2027-01-01")
      else => move_near_end(ann, "2027-01-01", 1024)
    })

    for outsider in [bo, bo_rover, anonymous()] {
      for target in [id, bo_id] {
        _ = preview_correction(outsider, target, all_readings_to("2019-04-07"))
        _ = correct(outsider, target, all_readings_to("2019-04-07"))
      }

      _ = move_near_end(outsider, "2019-04-08", 1024)
    }

    worlds.also_get(["/receivers?limit=1", "/near-end?limit=1&weeks=1024"])
  })
}

// Those two send one request at a time. Here Bo tries every route that names a receiver, just as
// something changes Ann's.
test "another operator's receiver looks missing, even while it changes" {
  set_time_limit(5m)
  change = each("key", "reading", "correction", "pivot")
  with_server(() => {
    (ann, bo) = (sign_up("ann"), sign_up("bo"))
    (id, rover) = add_rover(ann, "2019-04-07")
    _ = post_reading(rover, 1000)
    routes = scenarios.served_routes().filter(((_, path)) => path.contains(":id"))
    expect routes.size >= 5
    (_, replies) = simulate(only: [], () => {
      tasks.all(
        () => match change {
          "key" => ann.post("/receivers/{id}/key", `{}`)
          "reading" => post_reading(rover, 1023)
          "correction" => correct(ann, id, all_readings_to("2010-01-01"))
          else => move_pivot(ann, id, "2020-01-01")
        },
        () => tasks.map_index(routes.size, i => try_route(bo, routes[i], id)),
      )
    })

    for i, route in routes {
      expect replies[i].0 == 404 and replies[i] == try_route(bo, route, "0".repeat(id.size))
    }
  })
}

// Returns the reply's status and body.
fn try_route(caller: TestClient, route: (Text, Text), id: Str) -> (Int, Text) {
  (method, path) = route
  body = if method == "GET" {
    ""
  } else if path.contains("/corrections") {
    all_readings_to("2010-01-01")
  } else {
    `{"pivot":"2027-01-01"}`
  }

  reply = caller.call(method, path.replace(":id", id), body)
  (reply.status(), reply.body)
}
