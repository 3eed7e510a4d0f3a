// These tests run the real server, and log in and out of it.
import server/scenarios
import ./clients { add_rover, ann_on_january_7, post_reading, with_server }

with scenarios

test "logging out ends that session alone, and not the key that it issued" {
  with_server(() => {
    first = ann_on_january_7()
    second = clients.log_in("ann")
    (_, rover) = add_rover(first, "2008-01-01")
    expect first.post("/logout", "").status() == 204
    expect first.get("/receivers").status() == 401
    expect second.get("/receivers").status() == 200
    expect post_reading(rover, 404).status() == 201
  })
}
