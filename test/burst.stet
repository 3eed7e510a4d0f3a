// Has a whole fleet post to the built server at the same moment, on PORT. On a machine that allows
// fewer open files than README.md asks for, the fleet is as large as it then promises, unless FLEET
// is set.
import exec
import json { Json }
import net
import random
import settings
import tasks
import unix
import web
import ./harness { issue_key, reading_body, register, sign_up, start, stop }

data Reading is Json { date: Text, seconds: Int }
data Readings is Json { readings: List<Reading> }
data Moved is Json { moved: List<Text> }
data Receiver { id: Text, key: Text }

const largest_fleet = 10_000
const clients = 50

fn open_files() -> Int {
  :ok(_, allowed) = Process.resource_limit(:files) else panic("the limit can't be read")
  min(allowed, 24_000)
}

// The server gets the open files and the memory that README.md asks for, and no more.
fn start_with_limits() -> exec.Child {
  start(exec.Start {
    limits: [exec.ResourceLimit { resource: :files, soft: open_files(), hard: open_files() }],
    settings: [exec.EnvVar { name: "STET_MEMORY", value: "3G" }],
  })
}

fn add_fleet(operator: web.Client, size: Int) -> List<Receiver> {
  tasks.map_index(size, max_tasks: clients, _ => {
    id = register(operator, "2008-01-01")
    Receiver { id, key: issue_key(operator, id) }
  })
}

fn raw_post(receiver: Receiver, seconds: Int) -> Text {
  body = reading_body(404, seconds)
  head = [
    "POST /readings HTTP/1.1",
    "host: localhost",
    "authorization: Bearer {receiver.key}",
    "content-type: application/json",
    "content-length: {body.size}",
  ]
  "{head.join("\r\n")}\r\n\r\n{body}"
}

// Each receiver opens a connection, and then they all post. `waits` says which read their replies,
// by their places in the fleet. The others hang up as soon as they've sent the request.
fn post_together(fleet: [Receiver], seconds: Int, waits: fn(Int) -> Bool) {
  port = settings.port("PORT") else panic("PORT isn't set")
  posts = fleet.map(receiver => raw_post(receiver, seconds))
  connections = fleet.map(_ => net.connect("127.0.0.1", port))
  for place, connection in connections {
    connection.add(posts[place])
    if not waits(place) { net.Net.close(connection) }
  }

  for place, connection in connections {
    if not waits(place) { continue }
    reply = connection.next() else panic("a receiver got no reply")
    if not reply.starts_with("HTTP/1.1 201") { panic("a reading was refused") }
  }
}

// Checks that each receiver has just the readings with these seconds, which are newest first.
// Nothing says when the reading of one that hung up has been stored, so this gives that a while.
fn check_stored(operator: web.Client, fleet: [Receiver], sent: [Int]) {
  expected = sent.map(seconds => Reading { date: "2027-01-03", seconds })
  deadline = Clock.monotonic() + 30s
  tasks.each_index(fleet.size, max_tasks: clients, place => {
    while operator.get_json<Readings>("/receivers/{fleet[place].id}/readings").readings
        != expected {
      if Clock.monotonic() > deadline { panic("a reading wasn't stored once") }
      _ = tasks.sleep(100ms)
    }
  })
}

fn main() {
  var server = start_with_limits()
  operator = sign_up("ann")
  size = settings.int("FLEET", min: 1) else min(largest_fleet, open_files() * 45 / 100)
  fleet = add_fleet(operator, size)
  post_together(fleet, 0, _ => true)
  check_stored(operator, fleet, [0])
  post_together(fleet, 0, _ => false)
  check_stored(operator, fleet, [0, 0])

  // Any of them may hang up, and their posts pile up further if a long change is ahead of them.
  var rng = random.new(1)
  waits = List.filled_by(fleet.size, _ => rng.below(2) == 0)
  _ = tasks.all(
    () => operator.post_json<Moved>("/near-end/move", `{"pivot":"2026-01-01","weeks":1024}`),
    () => {
      _ = tasks.sleep(10ms)
      post_together(fleet, 1, place => waits[place])
    },
  )

  check_stored(operator, fleet, [1, 0, 0])
  stop(server)
  server = start_with_limits()
  check_stored(operator, fleet, [1, 0, 0])
  stop(server)
}
