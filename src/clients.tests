// What the tests that run the whole server share: starting it on a simulated network, disk and
// clock, sending the requests of operators and receivers, and reading the replies.
import json
import time
import server/access_test { Customer }
import server/scenarios { Reply, TestClient, anonymous, as_user, checkpoint, move_clock }
import ./main as registry

pub fn with_server(scenario: fn()) { scenarios.run(registry.main, scenario) }

// Sets the server's clock. A long step forward ends the operators' sessions.
pub fn set_clock(date: Str, time_of_day: Str = "12:00:00") {
  to = time.parse("{date}T{time_of_day}Z") else panic("that's a time")
  move_clock(to - Moment.from_ms(checkpoint().at))
}

pub fn sign_up(name: Str) -> TestClient {
  as_user(name).with_login(anonymous().post("/join", "name={name}&password={name}+password", :form))
}

// Sets the clock to a Thursday in week 2452, and signs Ann up.
pub fn ann_on_january_7() -> TestClient {
  set_clock("2027-01-07")
  sign_up("ann")
}

pub fn log_in(name: Str) -> TestClient {
  as_user(name)
    .with_login(anonymous().post("/login", "name={name}&password={name}+password", :form))
}

pub fn register(operator: TestClient, pivot: Str, name: Str = "rover") -> Reply {
  operator.post("/receivers", json.object().put("name", name).put("pivot", pivot).finish())
}

pub fn move_pivot(operator: TestClient, id: Str, pivot: Str) -> Reply {
  operator.put("/receivers/{id}/pivot", json.object().put("pivot", pivot).finish())
}

// Moves all the receivers that are near the end. `weeks` is left out if it's none.
pub fn move_near_end(operator: TestClient, pivot: Str, weeks: Int? = none) -> Reply {
  var body = json.object().put("pivot", pivot)
  if weeks is some(margin) { body = body.put("weeks", margin) }
  operator.post("/near-end/move", body.finish())
}

// Returns the ids in the reply to that, which has to be a 200.
pub fn moved(reply: Reply) -> List<Text> {
  expect reply.status() == 200
  json.decode<List<Text>>(reply.json_at("moved"))
}

// Returns a client that sends the key in this reply.
pub fn key_holder(issued: Reply) -> TestClient {
  as_user("device").with_login(issued, token_at: "key")
}

// Issues the receiver a new key, and returns a client that sends it.
pub fn device(operator: TestClient, id: Str) -> TestClient {
  key_holder(operator.post("/receivers/{id}/key", `{}`))
}

pub fn post_reading(rover: TestClient, week: Int, seconds: Int = 0) -> Reply {
  rover.post("/readings", json.object().put("week", week).put("seconds", seconds).finish())
}

// Posts the reading with this number, under an idempotency key of its own.
pub fn post_once(rover: TestClient, number: Int) -> Reply {
  post_reading(rover.with_header("idempotency-key", "reading-{number}"), 404, number)
}

// Registers a receiver, and returns its id and a client that sends its key.
pub fn add_rover(operator: TestClient, pivot: Str, name: Str = "rover") -> (Text, TestClient) {
  id = register(operator, pivot, name).text_at("id")
  (id, device(operator, id))
}

// Returns the items on one page of a list, which are under `name`.
pub fn items(page: Reply, name: Str) -> List<json.Doc> {
  List.filled_by(page.int_at("{name}.size"), i => json.parse(page.json_at("{name}.{i}")))
}

pub fn refusal(reply: Reply) -> (Int, Text) { (reply.status(), reply.text_at("error")) }

pub fn refuses_query(reply: Reply) -> Bool {
  reply.status() == 400
    and reply.text_at("error") == "bad_request"
    and reply.text_at("message").contains("in the body")
}

// Returns the body of a correction or a preview.
pub fn terms(from: Str, pivot: Str, before: Str? = none, reason: Str = "It ran out.") -> Text {
  var body = json.object().put("received_from", from).put("pivot", pivot).put("reason", reason)
  if before is some(end) { body = body.put("received_before", end) }
  body.finish()
}

pub fn all_readings_to(pivot: Str) -> Text { terms("2000-01-01T00:00:00Z", pivot) }

pub fn preview_correction(operator: TestClient, id: Str, body: Str) -> Reply {
  operator.post("/receivers/{id}/corrections/preview", body)
}

pub fn correct(operator: TestClient, id: Str, body: Str) -> Reply {
  operator.post("/receivers/{id}/corrections", body)
}

// Creates one operator and their fleet. The tests that use it find each route by themselves.
pub fn set_up_customer(name: Str) -> Customer {
  (operator, spare) = (sign_up(name), log_in(name))
  id = register(operator, "2010-06-15", "{name}'s rover").text_at("id")
  _ = move_near_end(operator, "2010-07-01", 1024)
  _ = move_pivot(operator, id, "2011-01-01")
  rover = device(operator, id)
  _ = post_reading(rover, 590)  // That's near the end of its window.
  _ = preview_correction(operator, id, all_readings_to("2010-01-01"))
  _ = correct(operator, id, all_readings_to("2011-01-01"))

  // The tests ask for a new key for the first receiver, which ends its old one.
  (_, second_rover) = add_rover(operator, "2010-06-15", "{name}'s second rover")
  _ = post_reading(second_rover, 590)
  Customer {
    people: [operator, second_rover],
    leavers: [(spare, spare.new_request("POST", "/logout", ""))],
  }
}
