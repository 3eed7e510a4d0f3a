// Who may reach what. Handlers look inside rows only through these functions, and don't test the
// caller themselves. An operator reaches their own fleet and no other.

import error
import server/http
import server/private_rows { Private, Reader }
import server/saved_state { Tx }
import ./state { Receiver, State }

// The operator who is asking.
pub check Viewer { reader: Reader }

pub fn viewer_for(caller: http.SignedIn<Text>) -> Viewer {
  claim result.reader.owner == caller.id

  Viewer { reader: private_rows.read_as(caller.id) }
}

// Who a change is for. Use this inside a change, so that a proof of the rules knows it too.
pub fn writer_for(tx: Tx) -> Viewer {
  claim result.reader.owner == tx.user_id

  Viewer { reader: private_rows.read_as(tx.user_id) }
}

pub fn Viewer.operator(self) -> Str { @reader.owner }

// Returns none if the row isn't the viewer's. Lists call this for each row.
pub fn Viewer.read<T: Copy + Owned>(self, stored: Private<T>) -> T? {
  claim (result is not none) == (stored.owner == @reader.owner)

  stored.read(@reader)
}

// Someone else's receiver gets 404, as if it didn't exist.
pub fn receiver(state: State, viewer: Viewer, id: Str) -> Receiver {
  stored = error.found(state.receivers.get(id))
  error.found(viewer.read(stored))
}
