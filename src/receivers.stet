// The routes by which operators manage their receivers.
import error
import json { Json }
import logging
import server/http { Created, Reply, Request, Response, SignedIn }
import server/private_rows { Private }
import server/verbs { Verbs }
import ./access
import ./paging { PageQuery }
import ./state { database, is_reply_of_write, Name, Receiver, write_failed }
import ./weeks { Pivot }

pub fn add_routes(edit router: http.Router<Text>) {
  router.write("POST /receivers", register)
  router.read("GET /receivers", list)
  router.read("GET /receivers/:id", show)
  router.write("PUT /receivers/:id/pivot", move_pivot)
}

pub data ReceiverResponse is Json { id: Text, name: Text, pivot: Pivot, window: weeks.Window }

pub fn response_for(id: Str, receiver: Receiver) -> ReceiverResponse {
  claim result.id == id and result.name == receiver.name and result.pivot == receiver.pivot
  claim result.window == weeks.window(receiver.pivot)

  ReceiverResponse {
    id,
    name: receiver.name,
    pivot: receiver.pivot,
    window: weeks.window(receiver.pivot),
  }
}

data NewReceiver is Json { name: Name, pivot: Pivot }

fn register(caller: SignedIn<Text>, request: Request, new: NewReceiver) -> Response {
  claim if succeeds { is_reply_of_write(result) } else { write_failed() }

  database.write(request, caller, (state, tx) => {
    // It adds one receiver to the caller's fleet, with the name and the pivot that were sent.
    claim succeeds and any id: Text {
      state.receivers.differs_only_at((old state).receivers, id)
        and (old state).receivers.row(id) is none
        and state.receiver_of(tx.user_id, id) is some(added)
        and added == Receiver { name: new.name, pivot: new.pivot }
        and identical(result, Created(response_for(id, added)).respond())
    }

    id = tx.new_id()
    receiver = Receiver { name: new.name, pivot: new.pivot }
    state.receivers.insert(id, Private(tx.user_id, receiver))
    prove state.receiver_of(tx.user_id, id) == receiver
    Created(response_for(id, receiver)).respond()
  })
}

data ReceiversResponse { receivers: List<ReceiverResponse>, next: Text? }
ReceiversResponse is Json { writes_null = true }

fn list(caller: SignedIn<Text>, request: Request, query: PageQuery) -> ReceiversResponse {
  database.read(request, state => {
    viewer = access.viewer_for(caller)
    fleet = state.receivers.all_with_key(it => it.operator, viewer.operator())
    page = fleet.page(query.from, query.limit, (id, stored) => {
      response_for(id, try viewer.read(stored))
    })

    ReceiversResponse { receivers: page.items, next: page.next }
  })
}

fn show(caller: SignedIn<Text>, request: Request, id: Str) -> ReceiverResponse {
  database.read(request, state => {
    response_for(id, access.receiver(state, access.viewer_for(caller), id))
  })
}

data NewPivot is Json { pivot: Pivot }

spec fn may_move(own: Receiver?, to: Pivot) -> Bool {
  own is some(receiver) and receiver.pivot.day_number() <= to.day_number()
}

fn move_pivot(caller: SignedIn<Text>, request: Request, id: Str, new: NewPivot) -> Response {
  claim if succeeds { is_reply_of_write(result) } else { write_failed() }
  claim if succeeds { logging.info called }

  var fields: List<(LogLine, LogLine)> = [("receiver", "{id}"), ("pivot", "{new.pivot}")]
  response = database.write(request, caller, (state, tx) => {
    // Its operator can set any pivot that isn't earlier. That's stored as it was sent, and nothing
    // else about any receiver changes.
    claim succeeds == may_move((old state).receiver_of(tx.user_id, id), new.pivot)
    claim if succeeds {
      state.receivers.differs_only_at((old state).receivers, id)
        and (old state).receiver_of(tx.user_id, id) is some(was)
        and state.receiver_of(tx.user_id, id) is some(now)
        and now == Receiver { ..was, pivot: new.pivot }
        and identical(result, http.json_of(200, response_for(id, now)))
    }

    var receiver = access.receiver(state, access.writer_for(tx), id)
    if not receiver.move_pivot(new.pivot) {
      fail error.conflict("A pivot can only move forward.", code: "earlier_pivot")
    }

    state.receivers.put(id, Private(tx.user_id, receiver))
    http.json_of(200, response_for(id, receiver))
  }) catch e {
    if e.code == "earlier_pivot" { logging.warn("pivot refused", fields) }
    fail e
  }

  // A repeat is logged too, since the first request may have been cut off just after it saved.
  if response.is_repeat { fields.push(("repeat", "true")) }
  logging.info("pivot set", fields)
  response
}
