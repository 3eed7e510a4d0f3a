// These tests run the real server, and send queries to the routes that take only a body.
import server/scenarios
import ./clients {
  add_rover, ann_on_january_7, post_reading, refuses_query, sign_up, terms, with_server,
}

with scenarios

// These bounds keep a request's head under the server's 32 KB.
type Piece = Text where it.size <= 400
type Parameters = List<Parameter> where 1 <= it.size <= 12
data Parameter { name: Piece, value: Piece? } where not name.is_empty() or value is not none

fn Parameter.encoded(self) -> Text {
  name = @name.percent_encode()
  if @value is some(value) { "{name}={value.percent_encode()}" } else { name }
}

test "no move or correction with a query changes anything" (parameters: Parameters) {
  query = parameters.map(parameter => parameter.encoded()).join("&")
  with_server(() => {
    ann = sign_up("ann")
    (id, rover) = add_rover(ann, "2007-01-01")
    _ = post_reading(rover, 404)
    correction = terms("2000-01-01T00:00:00Z", "1985-01-01")
    requests: List<(Text, Text, Int)> = [
      ("/near-end/move", `{"pivot":"2026-06-01"}`, 200),
      ("/receivers/{id}/corrections/preview", correction, 200),
      ("/receivers/{id}/corrections", correction, 201),
    ]
    lists = ["/receivers", "/receivers/{id}/readings", "/receivers/{id}/corrections"]
    for number, (path, body, status) in requests {
      once = ann.with_header("idempotency-key", "request-{number}")
      earlier = lists.map(list => ann.get(list).body)
      expect refuses_query(once.post("{path}?{query}", body))
      expect lists.map(list => ann.get(list).body) == earlier

      // The refusal doesn't use up the key, and a repeat can't have a query either.
      expect once.post(path, body).status() == status
      expect refuses_query(once.post("{path}?{query}", body))
    }
  })
}

test "a query that's too long to read gets 414, as on every route, and changes nothing" {
  with_server(() => {
    ann = sign_up("ann")
    (id, _) = add_rover(ann, "2008-01-01")
    expect ann.post("/near-end/move?{"a".repeat(33_000)}", `{"pivot":"2026-06-01"}`).status() == 414
    expect ann.get("/receivers/{id}").text_at("pivot") == "2008-01-01"
  })
}

test "an empty query has no parameter to refuse, and other routes ignore theirs" {
  with_server(() => {
    ann = ann_on_january_7()
    (id, rover) = add_rover(ann, "2008-01-01")
    expect rover.post("/readings?unit=7", `{"week":404,"seconds":0}`).status() == 201
    expect ann.put("/receivers/{id}/pivot?weeks=1", `{"pivot":"2008-01-02"}`).status() == 200
    for query in ["", "&"] {
      expect ann.post("/near-end/move?{query}", `{"pivot":"2026-06-01"}`).status() == 200
    }
  })
}
