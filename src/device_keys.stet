// Each receiver has one key of its own, with which it posts readings.
import json
import server/api_keys
import server/auth
import server/http { Request, Response, SignedIn }
import server/members
import server/verbs { Verbs }
import ./access
import ./accounts
import ./state { database }

pub fn add_routes(edit router: http.Router<Text>) {
  router.with(members.slow, group => group.write("POST /receivers/:id/key", issue))
}

// A key outlasts the session that made it, so an older session has to send the password too.
const password_grace = 10m

// Makes a new key, and ends the one that the receiver had. To server/api_keys, a receiver is a
// team. Only the key's hash is stored.
fn issue(caller: SignedIn<Text>, request: Request, id: Str) -> Response {
  claim before api_keys.add(rights: rights) { rights is :team(receiver_id) and receiver_id == id }

  // A receiver's keys aren't touched until it's known to be the caller's, so no refusal can tell an
  // outsider about them.
  claim before api_keys.list { access.receiver(id: id) returned _ }
  claim before api_keys.add { access.receiver(id: id) returned _ }

  accounts.confirm_caller(caller, request, password_grace)

  // `api_keys.create` would have to be told which key to replace before its change had begun.
  token = auth.new_prefixed_token("key_")
  response = database.write(request, caller, (state, tx) => {
    // If this fails, no key is saved.
    claim if succeeds { (old state).receiver_of((old tx).user_id, id) is not none }

    _ = access.receiver(state, access.writer_for(tx), id)

    // A key shares the idempotency keys of the one that it replaces, so a retry isn't stored twice.
    current = api_keys.list(tx.members, :team(id)).first_where(key => not key.revoked)
    replaces = current.map(key => auth.Replaces { id: key.id })
    _ = api_keys.add(edit tx, caller, "device key", token, rights: :team(id), replaces: replaces)
    http.json(201, json.object().put("receiver", id).finish())
  })

  response.with_token("key", token)
}
