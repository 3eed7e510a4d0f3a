// Each receiver has one key of its own, with which it posts readings.
import json
import server/account
import server/api_keys
import server/auth
import server/http { Request, Response, SignedIn }
import server/members
import server/verbs { Verbs }
import ./access
import ./state { database }

pub fn add_routes(edit router: http.Router<Text>) {
  router.with(members.slow, group => group.write("POST /receivers/:id/key", issue))
}

// A key outlasts the session that made it, so an older session has to send the password too.
const password_grace = 10m

// Makes a new key, and ends the one that the receiver had. To server/api_keys, a receiver is a
// team. It adds the key's text to the response as "key", and stores only its hash.
fn issue(caller: SignedIn<Text>, request: Request, id: Str) -> Response {
  claim before api_keys.create(rights: rights) {
    rights is :team(receiver_id) and receiver_id == id
  }

  // A receiver's keys aren't touched until it's known to be the caller's, so no refusal can tell an
  // outsider about them.
  claim before api_keys.list { access.receiver(id: id) returned _ }
  claim before api_keys.add { access.receiver(id: id) returned _ }

  password = account.password_if_sent(request)

  // A key shares the idempotency keys of the one that it replaces, so a retry isn't stored twice.
  current = api_keys.list(database.members(), :team(id)).first_where(key => not key.revoked)
  api_keys.create(
    request,
    caller,
    password,
    "device key",
    database,
    password_grace,
    (state, tx, new_key) => {
      // If this fails, no key is saved.
      claim if succeeds { (old state).receiver_of((old tx).user_id, id) is not none }

      _ = access.receiver(state, access.writer_for(tx), id)

      // Another request may have issued a key since `current` was read.
      for key in api_keys.list(tx.members, :team(id)) {
        if key.id != new_key.id and not key.revoked {
          api_keys.revoke(edit tx, :team(id), key.id, keep_listed: true)
        }
      }

      http.json(201, json.object().put("receiver", id).finish())
    },
    rights: :team(id),
    replaces: current.map(key => auth.Replaces { id: key.id }),
  )
}
