// These tests break each rule in `State.rules` on purpose. The routes never do, so nothing else
// would notice if a rule were weakened or removed.
import json
import server/http { Request, Response, SignedIn }
import server/members
import server/saved_state_disk
import server/scenarios { TestClient, checkpoint }
import server/verbs { Verbs }
import ./accounts
import ./clients { add_rover, device, sign_up }
import ./device_keys
import ./receivers

fn pivot_in(year: Int) -> Pivot { Date.of(year, 6, 15) else panic("that's a date") }

fn put_receiver(edit state: State, id: Str, owner: Str, year: Int = 2010) {
  state.receivers.put(id, Private(owner, Receiver { name: "rover", pivot: pivot_in(year) }))
}

fn put_reading(
  edit state: State,
  receiver_id: Str,
  id: Str,
  owner: Str = "ann",
  year: Int = 2010,
  week: WeekCount = 7,
  by: CorrectedBy? = none,
) {
  reading = Reading {
    week,
    seconds: 0,
    received_at: Moment.epoch(),
    pivot: pivot_in(year),
    correction: by,
  }

  state.readings.put((receiver_id, id), Private(owner, reading))
}

// Returns whether the rules let `user_id` make this edit, when Ann has the receiver "r", and that
// has the readings "1" and "2". Only "2" has the correction "old". The receiver's pivot is
// 2010-06-15.
fn is_allowed(user_id: Str, make_edit: fn(edit State), now: Str = "2027-01-07T12:00:00Z") -> Bool {
  var before = State {}
  put_receiver(edit before, "r", "ann")
  put_reading(edit before, "r", "1")
  put_reading(edit before, "r", "2", by: CorrectedBy { ..by_new(), id: "old" })
  put_correction(edit before, "old")
  var after = copy before
  var tx = saved_state.fake_tx(user_id, time.parse(now) else panic("that's a time"))
  make_edit(edit after)
  saved_state.run_rules(before, after, edit tx)
  tx.broken_rule is none
}

test "only its operator changes a receiver" {
  expect is_allowed("ann", state => put_receiver(edit state, "r", "ann", 2011))
  expect not is_allowed("bo", state => put_receiver(edit state, "r", "ann", 2011))
  expect not is_allowed("bo", state => put_receiver(edit state, "r", "bo"))
  expect not is_allowed("bo", state => put_receiver(edit state, "new", "ann"))
}

test "a pivot only moves forward" {
  expect not is_allowed("ann", state => put_receiver(edit state, "r", "ann", 2009))
  expect not is_allowed("ann", state => state.receivers.remove("r"))
}

test "no new pivot is after today" {
  id = each("r", "new")
  expect is_allowed(
    "ann",
    state => put_receiver(edit state, id, "ann", 2027),
    "2027-06-15T00:00:00Z",
  )
  expect not is_allowed(
    "ann",
    state => put_receiver(edit state, id, "ann", 2027),
    "2027-06-14T23:59:59.999Z",
  )
}

test "a future pivot that's already stored can be kept, but not moved or given to another" {
  now = "2005-01-01T00:00:00Z"
  renamed = Receiver { name: "renamed", pivot: pivot_in(2010) }
  expect is_allowed("ann", state => state.receivers.put("r", Private("ann", renamed)), now)
  expect not is_allowed("ann", state => put_receiver(edit state, "r", "ann", 2011), now)
  expect not is_allowed("ann", state => put_receiver(edit state, "new", "ann", 2010), now)
}

test "what arrived is never changed or removed" {
  expect not is_allowed("ann", state => put_reading(edit state, "r", "1", week: 8))
  expect not is_allowed("ann", state => state.readings.remove(("r", "1")))

  // A correction doesn't excuse that.
  expect not is_allowed("ann", state => {
    put_correction(edit state)
    put_reading(edit state, "r", "1", year: 2009, by: by_new())
  })
}

// The correction covers the reading "1", unless it starts later.
fn put_correction(
  edit state: State,
  id: Str = "new",
  receiver_id: Str = "r",
  owner: Str = "ann",
  year: Int = 2009,
  from: Moment = Moment.epoch(),
  until: Moment? = none,
) {
  pivot = pivot_in(year)
  terms = Terms { received_from: from, received_before: until, pivot, reason: "why" }
  effect = Effect { covered: 1, changed: 0, earliest: pivot, latest: pivot }
  correction = Correction { terms, made_at: Moment.epoch(), effect }
  state.corrections.put((receiver_id, id), Private(owner, correction))
}

fn by_new(year: Int = 2009) -> CorrectedBy { CorrectedBy { id: "new", pivot: pivot_in(year) } }

// Returns whether Ann may give the reading this correction, in the change that `add` makes.
fn may_redate(by: CorrectedBy, add: fn(edit State)) -> Bool {
  is_allowed("ann", state => {
    add(edit state)
    put_reading(edit state, "r", "1", by: by)
  })
}

test "only a new correction that covers it re-dates a reading" {
  received = Moment.epoch()
  expect may_redate(by_new(), state => put_correction(edit state))
  expect not may_redate(by_new(2008), state => put_correction(edit state))
  expect not may_redate(by_new(), state => put_correction(edit state, "other"))
  expect not may_redate(CorrectedBy { ..by_new(), id: "old" }, _ => {})
  expect not may_redate(by_new(), state => put_correction(edit state, from: received + 1ms))
  expect not may_redate(by_new(), state => {
    put_correction(edit state, from: received - 1ms, until: received)
  })

  expect not may_redate(by_new(), state => {
    put_receiver(edit state, "s", "ann")
    put_correction(edit state, receiver_id: "s")
  })

  expect not is_allowed("ann", state => put_reading(edit state, "r", "2"))
}

test "a correction is never changed or removed" {
  expect not is_allowed("ann", state => put_correction(edit state, "old", year: 2008))
  expect not is_allowed("ann", state => state.corrections.remove(("r", "old")))
}

test "only its operator corrects a receiver, and to no later pivot" {
  expect is_allowed("ann", state => put_correction(edit state, year: 2010))
  expect not is_allowed("ann", state => put_correction(edit state, year: 2011))
  expect not is_allowed("ann", state => put_correction(edit state), "2009-06-14T23:59:59.999Z")
  expect not is_allowed("ann", state => put_correction(edit state, receiver_id: "missing"))
  expect not is_allowed("ann", state => put_correction(edit state, owner: "bo"))
  expect not is_allowed("bo", state => put_correction(edit state, owner: each("ann", "bo")))
}

// Only a running server can issue a key, so the rules about new readings are tested on one. It has
// this route, which adds whatever reading it's asked to, for any caller.
fn add_carelessly(caller: SignedIn<Text>, request: Request, id: Str, new: Forged) -> Response {
  database.write(request, caller, (state, tx) => {
    tx.skip_proof()
    owner = new.owner else state.receivers.get(id)?.owner else "nobody"
    put_reading(
      edit state,
      id,
      tx.new_id(),
      owner,
      new.year,
      by: if new.is_corrected { by_new() } else { none },
    )
    http.empty(204)
  })
}

data Forged is json.Json { owner: Text?, year: Int = 2010, is_corrected: Bool = false }

fn add_careless_routes(edit router: http.Router<Text>) {
  accounts.add_routes(edit router)
  receivers.add_routes(edit router)
  device_keys.add_routes(edit router)
  router.with(http.Options { caller_kinds: ["_", "team_key"] }, group => {
    group.write("POST /careless/:id", add_carelessly)
  })
}

fn serve_carelessly() {
  with saved_state.Store = saved_state_disk.open(database) {
    http.serve(
      "127.0.0.1",
      scenarios.port,
      http.Config {},
      request => members.identify_caller(request, database.members()),
      http.coded_errors,
      add_careless_routes,
      store: database.upkeep(),
    )
  }
}

fn careless_server() -> u8 {
  serve_carelessly() catch _ { return 1 }
  0
}

// Returns what the server logs as it refuses the reading, or none if that's saved.
fn logged_refusal(caller: TestClient, id: Str, body: Str = `{}`) -> Text? {
  since = checkpoint()
  status = caller.post("/careless/{id}", body).status()
  if status == 204 { return none }
  expect status == 500
  since.log_lines().join("\n")
}

fn breaks(rule: Str, logged: Text?) -> Bool { logged is some(lines) and lines.contains(rule) }

test "a new reading has its receiver's operator and pivot" with scenarios {
  scenarios.run(careless_server, () => {
    rule = "a new reading has its receiver's operator and pivot"
    (id, rover) = add_rover(sign_up("ann"), "2010-06-15")
    expect logged_refusal(rover, id) is none
    expect breaks(rule, logged_refusal(rover, id, `{"owner":"bo"}`))
    expect breaks(rule, logged_refusal(rover, id, `{"year":2009}`))
    expect breaks(rule, logged_refusal(rover, id, `{"is_corrected":true}`))
    expect breaks(rule, logged_refusal(rover, "missing"))
  })
}

test "only a receiver's own key adds its readings" with scenarios {
  scenarios.run(careless_server, () => {
    (ann, bo) = (sign_up("ann"), sign_up("bo"))
    (id, _) = add_rover(ann, "2010-06-15")
    (_, same_fleet) = add_rover(ann, "2010-06-15")
    (_, other_fleet) = add_rover(bo, "2010-06-15")
    expect logged_refusal(device(ann, id), id) is none
    for caller in [ann, bo, same_fleet, other_fleet] {
      expect breaks("only a receiver's own key adds its readings", logged_refusal(caller, id))
    }
  })
}

// Returns what the client is told if this receiver is given one more reading, when "r" has two
// and "s" has one.
fn quota_refusal(receiver_id: Str, limit: Int) -> (Int, Text)? {
  var before = State {}
  for (each_id, id) in [("r", "1"), ("r", "2"), ("s", "1")] {
    put_reading(edit before, each_id, id)
  }

  var after = copy before, tx = saved_state.fake_tx("key:1", Moment.epoch())
  put_reading(edit after, receiver_id, "new")
  guard_readings_quota(before, after, edit tx, limit)
  tx.broken_rule.map(refused => (refused.status, "{refused.text()}"))
}

test "each receiver's readings count against its own quota" {
  too_many = some((409, "This receiver has too many readings."))
  expect quota_refusal("r", 3) is none and quota_refusal("r", 2) == too_many
  expect quota_refusal("s", 2) is none and quota_refusal("s", 1) == too_many

  // Another receiver that's over its quota makes no difference.
  expect quota_refusal("t", 1) is none
}

test "a fleet has at most 10,000 receivers" {
  expect is_allowed("ann", state => for i in 2..=10_000 { put_receiver(edit state, "{i}", "ann") })
  expect not is_allowed("ann", state => {
    for i in 2..=10_001 { put_receiver(edit state, "{i}", "ann") }
  })
}
