// Who may reach what. Handlers look inside rows only through these functions, and don't test the
// caller themselves. An operator reaches their own fleet and no other, and a receiver can only
// add to its own readings.

import error
import server/api_keys
import server/http
import server/private_rows { Private, Reader }
import server/saved_state { Tx }
import ./state { database, is_by_key_of, Receiver, State }
import ./weeks { Pivot }

// The operator who is asking.
pub check Viewer { reader: Reader }

pub fn viewer_for(caller: http.SignedIn<Text>) -> Viewer {
  claim result.reader.owner == caller.id

  Viewer { reader: private_rows.read_as(caller.id) }
}

// Who a change is for. Use this inside a change, so that a proof of the rules knows it too.
pub fn writer_for(tx: Tx) -> Viewer {
  claim result.reader.owner == tx.user_id

  Viewer { reader: private_rows.read_as(tx.user_id) }
}

pub fn Viewer.operator(self) -> Str { @reader.owner }

// Returns none if the row isn't the viewer's. Lists call this for each row.
pub fn Viewer.read<T: Copy + Owned>(self, stored: Private<T>) -> T? {
  claim (result is not none) == (stored.owner == @reader.owner)

  stored.read(@reader)
}

// Someone else's receiver gets 404, as if it didn't exist.
pub fn receiver(state: State, viewer: Viewer, id: Str) -> Receiver {
  stored = error.found(state.receivers.get(id))
  error.found(viewer.read(stored))
}

type Outcome = found(Receiver) | refused(error.Error)

fn look_up(state: State, viewer: Viewer, id: Str) -> Outcome {
  :found(receiver(state, viewer, id) catch refusal { return :refused(refusal) })
}

// Proves that removing someone else's receiver makes no difference to any lookup, down to the words
// of a refusal. Nothing calls it.
pub fn hides_other_receivers(
  edit state: State,
  viewer: Viewer,
  asked_id: Str,
  hidden_id: Str,
) -> ProofOnly<Bool> fails nothing {
  claim result

  if state.receivers.get(hidden_id)?.owner == viewer.operator() { return proof_only(true) }
  with_it = look_up(state, viewer, asked_id)
  state.receivers.remove(hidden_id)
  proof_only(identical(with_it, look_up(state, viewer, asked_id)))
}

// The receiver whose key signed the request in. The store checks the key again in each change.
pub check Device { pub receiver_id: Text }

// A key can end after it has signed a request in. That gets the same status as if it ended before.
fn key_ended() -> error.Error { error.new(401, "This needs a receiver's current key.") }

pub fn device_for(caller: http.SignedIn<Text>) -> Device {
  receiver_id = api_keys.team_of(database.members(), caller) else fail key_ended()
  Device { receiver_id }
}

// Call this in a change that adds a reading, so that a proof of the rules knows whose key it has.
pub fn Device.confirm(self, tx: Tx) {
  if not is_by_key_of(tx, @receiver_id) { fail key_ended() }
}

// A device gets no Viewer, which would read the whole fleet, but only what a new reading needs.
pub fn Device.operator_and_pivot(self, state: State) -> (Text, Pivot) {
  stored = state.receivers.get(@receiver_id) else panic("a receiver is never removed")
  own = stored.read(private_rows.read_as(stored.owner)) else panic("its owner can read it")
  (stored.owner, own.pivot)
}
