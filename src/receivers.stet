// The routes by which operators manage their receivers.
import json { Json }
import server/http { Created, Reply, Request, Response, SignedIn }
import server/private_rows { Private }
import server/verbs { Verbs }
import ./state { database, Name, Receiver }
import ./weeks { Pivot }

pub fn add_routes(edit router: http.Router<Text>) { router.write("POST /receivers", register) }

data ReceiverResponse is Json { id: Text, name: Text, pivot: Pivot }

fn response_for(id: Str, receiver: Receiver) -> ReceiverResponse {
  ReceiverResponse { id, name: receiver.name, pivot: receiver.pivot }
}

data NewReceiver is Json { name: Name, pivot: Pivot }

fn register(caller: SignedIn<Text>, request: Request, new: NewReceiver) -> Response {
  database.write(request, caller, (state, tx) => {
    id = tx.new_id()
    receiver = Receiver { name: new.name, pivot: new.pivot }
    state.receivers.insert(id, Private(tx.user_id, receiver))
    Created(response_for(id, receiver)).respond()
  })
}
