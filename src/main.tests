// These tests run the real server on a simulated network, disk and clock.
import json
import tasks
import server/access_test { Customer }
import server/request_search
import server/scenarios { Reply, TestClient, anonymous, as_user, checkpoint }

with scenarios

fn with_server(scenario: fn()) { scenarios.run(main, scenario) }

fn sign_up(name: Str) -> TestClient {
  as_user(name).with_login(anonymous().post("/join", "name={name}&password={name}+password", :form))
}

fn log_in(name: Str) -> TestClient {
  as_user(name)
    .with_login(anonymous().post("/login", "name={name}&password={name}+password", :form))
}

fn register(operator: TestClient, pivot: Str, name: Str = "rover") -> Reply {
  operator.post("/receivers", json.object().put("name", name).put("pivot", pivot).finish())
}

fn move_pivot(operator: TestClient, id: Str, pivot: Str) -> Reply {
  operator.put("/receivers/{id}/pivot", json.object().put("pivot", pivot).finish())
}

test "an operator registers a receiver with a pivot" {
  with_server(() => {
    reply = register(sign_up("ann"), "2010-06-15")
    expect reply.status() == 201
    expect reply.text_at("name") == "rover" and reply.text_at("pivot") == "2010-06-15"
    expect register(anonymous(), "2010-06-15").status() == 401
  })
}

test "a pivot has to be a date whose whole window has dates" {
  with_server(() => {
    ann = sign_up("ann")
    for pivot in ["1980-01-06", "9980-05-17"] { expect register(ann, pivot).status() == 201 }
    for pivot in ["1980-01-05", "9980-05-18", "2023-02-29", "soon", ""] {
      reply = register(ann, pivot)
      expect reply.status() == 400 and reply.text_at("field") == "pivot"
    }
  })
}

test "a receiver shows its window, and only to its operator" {
  with_server(() => {
    (ann, bo) = (sign_up("ann"), sign_up("bo"))
    id = register(ann, "2019-04-10").text_at("id")
    shown = ann.get("/receivers/{id}")
    expect shown.json_at("window") == `{"first_day":"2019-04-07","last_day":"2038-11-20"}`
    expect bo.get("/receivers/{id}").status() == 404
    expect bo.get("/receivers").int_at("receivers.size") == 0
  })
}

test "a fleet is listed in pages, oldest first" {
  with_server(() => {
    ann = sign_up("ann")
    for name in ["a", "b", "c"] { _ = register(ann, "2010-06-15", name) }
    first = ann.get("/receivers?limit=2")
    expect first.text_at("receivers.0.name") == "a" and first.text_at("receivers.1.name") == "b"
    second = ann.get("/receivers?limit=2&from={first.text_at("next")}")
    expect second.text_at("receivers.0.name") == "c" and second.json_at("next") == "null"
  })
}

test "a pivot moves forward, and an earlier one is refused, even by a day" {
  with_server(() => {
    ann = sign_up("ann")
    id = register(ann, "2010-06-15").text_at("id")
    since = checkpoint()
    expect move_pivot(ann, id, "2020-01-01").text_at("window.first_day") == "2019-12-29"
    expect since.was_logged("pivot set receiver=\"{id}\" pivot=\"2020-01-01\"")

    refused = move_pivot(ann, id, "2019-12-31")
    expect refused.status() == 409 and refused.text_at("error") == "earlier_pivot"
    expect since.was_logged("pivot refused receiver=\"{id}\" pivot=\"2019-12-31\"")
    expect move_pivot(sign_up("bo"), id, "2030-01-01").status() == 404
    expect ann.get("/receivers/{id}").text_at("pivot") == "2020-01-01"

    expect move_pivot(ann, id, "2020-01-01").status() == 200
  })
}

test "when several moves race, the latest pivot wins" {
  with_server(() => {
    ann = sign_up("ann")
    id = register(ann, "2010-06-15").text_at("id")
    pivots = ["2012-01-01", "2020-01-01", "2015-01-01"]
    replies = simulate(only: [], () => tasks.map_index(3, i => move_pivot(ann, id, pivots[i])))
    expect replies[1].status() == 200
    expect ann.get("/receivers/{id}").text_at("pivot") == "2020-01-01"
  })
}

// Creates one operator and their fleet. The tests that use it find each route by themselves.
fn set_up_customer(name: Str) -> Customer {
  (operator, spare) = (sign_up(name), log_in(name))
  id = register(operator, "2010-06-15", "{name}'s rover").text_at("id")
  _ = move_pivot(operator, id, "2011-01-01")
  Customer { people: [operator], leavers: [(spare, spare.new_request("POST", "/logout", ""))] }
}

test "each route keeps operators apart" {
  set_time_limit(5m)
  access_test.run(with_server, set_up_customer)
}

// This fails if a generated request breaks a rule in state.stet, panics or gets a 500.
test "no sequence of requests breaks a rule" (seed: request_search.Seed) {
  request_search.run(with_server, seed, set_up_customer)
}
