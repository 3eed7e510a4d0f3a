// These tests are about the whole server. Each route's own are in its module's .tests file.
import server/request_search
import server/scenarios { anonymous, kill, power_loss, start }
import ./clients { add_rover, move_pivot, post_reading, set_up_customer, sign_up, with_server }

with scenarios

test "anyone may ask whether the server is ready" {
  with_server(() => { expect anonymous().get("/healthz").status() == 200 })
}

test "readings, pivots and keys survive a kill and a power loss unchanged" {
  with_server(() => {
    ann = sign_up("ann")
    (id, rover) = add_rover(ann, "2000-01-01")
    _ = post_reading(rover, 404, 1)
    _ = move_pivot(ann, id, "2019-04-07")
    _ = post_reading(rover, 1023, 604_799)
    paths = ["/receivers", "/receivers/{id}/readings", "/near-end"]
    earlier = paths.map(path => ann.get(path).body)
    expect earlier.all(body => body.contains("2019-04-07"))

    if each(true, false) { kill() } else { power_loss() }
    start([])
    expect paths.map(path => ann.get(path).body) == earlier
    expect move_pivot(ann, id, "2019-04-06").status() == 409
    expect post_reading(rover, 404).status() == 201
  })
}

// This fails if a generated request breaks a rule in state.stet, panics or gets a 500.
test "no sequence of requests breaks a rule" (seed: request_search.Seed) {
  request_search.run(with_server, seed, set_up_customer)
}
