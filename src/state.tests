// These tests break each rule in `State.rules` on purpose. The routes never do, so nothing else
// would notice if a rule were weakened or removed.
import time { Date }

fn pivot_in(year: Int) -> Pivot { Date.of(year, 6, 15) else panic("that's a date") }

fn put_receiver(edit state: State, id: Str, owner: Str, year: Int = 2010) {
  state.receivers.put(id, Private(owner, Receiver { name: "rover", pivot: pivot_in(year) }))
}

fn put_reading(
  edit state: State,
  receiver_id: Str,
  id: Str,
  owner: Str = "ann",
  year: Int = 2010,
  week: WeekCount = 7,
) {
  reading = Reading { week, seconds: 0, received_at: Moment.epoch(), pivot: pivot_in(year) }
  state.readings.put((receiver_id, id), Private(owner, reading))
}

// Returns whether the rules let `user_id` make this edit, when Ann has the receiver "r", and that
// has the reading "1".
fn is_allowed(user_id: Str, make_edit: fn(edit State)) -> Bool {
  var before = State {}
  put_receiver(edit before, "r", "ann")
  put_reading(edit before, "r", "1")
  var after = copy before, tx = saved_state.fake_tx(user_id, Moment.epoch())
  make_edit(edit after)
  saved_state.run_rules(before, after, edit tx)
  tx.broken_rule is none
}

test "only its operator changes a receiver" {
  expect is_allowed("ann", state => put_receiver(edit state, "r", "ann", 2011))
  expect not is_allowed("bo", state => put_receiver(edit state, "r", "ann", 2011))
  expect not is_allowed("bo", state => put_receiver(edit state, "r", "bo"))
  expect not is_allowed("bo", state => put_receiver(edit state, "new", "ann"))
}

test "a pivot only moves forward" {
  expect not is_allowed("ann", state => put_receiver(edit state, "r", "ann", 2009))
  expect not is_allowed("ann", state => state.receivers.remove("r"))
}

test "a reading is never changed or removed" {
  expect not is_allowed("ann", state => put_reading(edit state, "r", "1", week: 8))
  expect not is_allowed("ann", state => state.readings.remove(("r", "1")))
}

test "a new reading has its receiver's operator and pivot" {
  expect is_allowed("key:1", state => put_reading(edit state, "r", "2"))
  expect not is_allowed("key:1", state => put_reading(edit state, "r", "2", owner: "bo"))
  expect not is_allowed("key:1", state => put_reading(edit state, "r", "2", year: 2009))
  expect not is_allowed("key:1", state => put_reading(edit state, "missing", "2"))
}

test "each receiver's readings count against its own quota" {
  var state = State {}
  for receiver_id in ["r", "s"] {
    for id in ["1", "2"] { put_reading(edit state, receiver_id, id) }
  }

  expect readings_fit(State {}, state, 2) and not readings_fit(State {}, state, 1)
}

test "a fleet has at most 10,000 receivers" {
  expect is_allowed("ann", state => for i in 2..=10_000 { put_receiver(edit state, "{i}", "ann") })
  expect not is_allowed("ann", state => {
    for i in 2..=10_001 { put_receiver(edit state, "{i}", "ann") }
  })
}
