// The routes by which operators manage their receivers.
import error
import json { Json }
import logging
import time { Date }
import server/http { Created, Reply, Request, Response, SignedIn }
import server/private_rows { Private }
import server/saved_state { Tx }
import server/verbs { Verbs }
import ./access
import ./log_lines
import ./paging { PageQuery }
import ./state { database, is_reply_of_write, Name, Receiver, State, write_failed }
import ./weeks { Pivot }

pub fn add_routes(edit router: http.Router<Text>) {
  router.write("POST /receivers", register)
  router.read("GET /receivers", list)
  router.read("GET /receivers/:id", show)
  router.write("PUT /receivers/:id/pivot", move_one)
}

pub data ReceiverResponse is Json { id: Text, name: Text, pivot: Pivot, window: weeks.Window }

pub fn response_for(id: Str, receiver: Receiver) -> ReceiverResponse {
  claim result.id == id and result.name == receiver.name and result.pivot == receiver.pivot
  claim result.window == weeks.window(receiver.pivot)

  ReceiverResponse {
    id,
    name: receiver.name,
    pivot: receiver.pivot,
    window: weeks.window(receiver.pivot),
  }
}

pub fn check_not_future(pivot: Pivot, now: Moment) {
  if pivot.start_of_day() > now { fail future_pivot(now) }
}

fn future_pivot(now: Moment) -> error.Error {
  // An error's message can hold numbers, but not a Date or padded text.
  Date { year, month, day } = time.date(now)
  shown: error.Sentence = "{year}-{month / 10}{month % 10}-{day / 10}{day % 10}"
  error.bad_request("A pivot can't be after today, which is {shown} in UTC.", code: "future_pivot")
}

pub spec fn has_begun(day: Date, now: Moment) -> Bool { day.day_number() * 86_400_000 <= now.ms() }

data NewReceiver is Json { name: Name, pivot: Pivot }

fn register(caller: SignedIn<Text>, request: Request, new: NewReceiver) -> Response {
  claim if succeeds { is_reply_of_write(result) } else { write_failed() }

  database.write(request, caller, (state, tx) => {
    // Any pivot that has begun is accepted. That adds one receiver to the caller's fleet, with the
    // name and the pivot that were sent.
    claim succeeds == has_begun(new.pivot, tx.now)
    claim if succeeds {
      any id: Text {
        state.receivers.differs_only_at((old state).receivers, id)
          and (old state).receivers.row(id) is none
          and state.receiver_of(tx.user_id, id) is some(added)
          and added == Receiver { name: new.name, pivot: new.pivot }
          and identical(result, Created(response_for(id, added)).respond())
      }
    }

    // `State.rules` refuses and logs a receiver that's over the quota, but never sees a change that
    // fails here. The quota's refusal still comes first.
    check_not_future(new.pivot, tx.now) catch e { fail state.full_fleet_refusal(tx.user_id) else e }

    id = tx.new_id()
    receiver = Receiver { name: new.name, pivot: new.pivot }
    state.receivers.insert(id, Private(tx.user_id, receiver))
    prove state.receiver_of(tx.user_id, id) == receiver
    Created(response_for(id, receiver)).respond()
  })
}

data ReceiversResponse { receivers: List<ReceiverResponse>, next: Text? }
ReceiversResponse is Json { writes_null = true }

fn list(caller: SignedIn<Text>, request: Request, query: PageQuery) -> ReceiversResponse {
  database.read(request, state => {
    viewer = access.viewer_for(caller)
    fleet = state.receivers.all_with_key(it => it.operator, viewer.operator())
    page = fleet.page(query.from, query.limit, (id, stored) => {
      response_for(id, try viewer.read(stored))
    })

    ReceiversResponse { receivers: page.items, next: page.next }
  })
}

fn show(caller: SignedIn<Text>, request: Request, id: Str) -> ReceiverResponse {
  database.read(request, state => {
    response_for(id, access.receiver(state, access.viewer_for(caller), id))
  })
}

data NewPivot is Json { pivot: Pivot }

spec fn may_move(own: Receiver?, to: Pivot, now: Moment) -> Bool {
  own is some(receiver)
    and receiver.pivot.day_number() <= to.day_number()
    and (has_begun(to, now) or to == receiver.pivot)
}

fn move_one(caller: SignedIn<Text>, request: Request, id: Str, new: NewPivot) -> Response {
  claim if succeeds { is_reply_of_write(result) } else { write_failed() }
  claim if succeeds { logging.info called }

  response = database.write(request, caller, (state, tx) => {
    // Its operator can set the pivot that it has, or any later one up to today. That's stored as it
    // was sent, and nothing else about any receiver changes.
    claim succeeds == may_move((old state).receiver_of(tx.user_id, id), new.pivot, tx.now)
    claim if succeeds {
      state.receivers.differs_only_at((old state).receivers, id)
        and (old state).receiver_of(tx.user_id, id) is some(was)
        and state.receiver_of(tx.user_id, id) is some(now)
        and now == Receiver { ..was, pivot: new.pivot }
        and identical(result, http.json_of(200, response_for(id, now)))
    }

    receiver = check_and_store_pivot(edit state, tx, id, new.pivot)
    http.json_of(200, response_for(id, receiver))
  }) catch e {
    if e.code is "earlier_pivot" | "future_pivot" { log_lines.pivot_refused(id, new.pivot) }
    fail e
  }

  log_lines.pivot_set(id, new.pivot, response.is_repeat)
  response
}

// Returns the receiver as it's now stored.
fn check_and_store_pivot(edit state: State, tx: Tx, id: Text, pivot: Pivot) -> Receiver {
  // The last two lines are what the proofs of the rules about pivots in `State.rules` need.
  claim if succeeds {
    state.receivers.differs_only_at((old state).receivers, id)
      and (old state).receiver_of(tx.user_id, id) is some(was)
      and state.receiver_of(tx.user_id, id) is some(now)
      and now == Receiver { ..was, pivot }
      and identical(result, now)
      and was.pivot <= now.pivot
      and (now.pivot.start_of_day() <= tx.now or was.pivot == now.pivot)
  }

  var receiver = access.receiver(state, access.writer_for(tx), id)
  is_new = pivot != receiver.pivot
  if not receiver.set_pivot_unless_earlier(pivot) {
    fail error.conflict("A pivot can only move forward.", code: "earlier_pivot")
  }

  // A receiver may already be stored with a future pivot, and can be sent that again.
  if is_new { check_not_future(pivot, tx.now) }

  state.receivers.put(id, Private(tx.user_id, receiver))
  receiver
}

// Whether this is the operator's receiver, and its pivot is before `pivot`.
pub spec fn is_behind(state: State, operator: Str, id: Text, pivot: Pivot) -> Bool {
  state.receiver_of(operator, id) is some(own) and own.pivot.day_number() < pivot.day_number()
}

// Whether just the receivers in `moved` have changed, and those only by going forward to `pivot`.
pub spec fn moves_only(was: State, now: State, operator: Str, moved: [Text], pivot: Pivot) -> Bool {
  every id: Text {
    if moved.has(id) {
      is_behind(was, operator, id, pivot)
        and was.receiver_of(operator, id) is some(own)
        and now.receiver_of(operator, id) == Receiver { ..own, pivot }
    } else {
      identical(now.receivers.row(id), was.receivers.row(id))
    }
  }
}

// Gives `pivot` to each of these receivers that has an earlier one, and returns their ids. A pivot
// only moves forward, so the others keep theirs.
pub fn advance_pivots(edit state: State, tx: Tx, ids: [Text], pivot: Pivot) -> List<Text> {
  proved require every id in ids { state.receiver_of(tx.user_id, id) is not none }
  claim succeeds == has_begun(pivot, tx.now)
  claim if succeeds { moves_only(old state, state, tx.user_id, result, pivot) }
  claim if succeeds {
    every id: Text {
      result.has(id) == (ids.has(id) and is_behind(old state, tx.user_id, id, pivot))
    }
  }

  check_not_future(pivot, tx.now)

  var moved = List<Text>()
  for done, id in ids {
    invariant moves_only(old state, state, tx.user_id, moved, pivot)
    invariant every other: Text {
      moved.has(other)
        == (ids[..done].has(other) and is_behind(old state, tx.user_id, other, pivot))
    }

    current = access.receiver(state, access.writer_for(tx), id).pivot
    if current < pivot {
      _ = check_and_store_pivot(edit state, tx, id, pivot)
      moved.push(id)
    } else if current > pivot {
      log_lines.pivot_refused(id, pivot)  // That's so whether or not the change is saved.
    }
  }

  moved
}
