// Has a whole fleet post to the built server at the same moment. PROGRAM is the server's path, and
// PORT and URL are where it listens. The server gets what README.md asks for. On a machine that
// allows fewer open files, the fleet is as large as README.md then promises, unless FLEET is set.
import exec
import json { Json }
import net
import random
import settings
import tasks
import unix
import web

data Joined is Json { token: Text }
data Registered is Json { id: Text }
data Issued is Json { key: Text }
data Reading is Json { date: Text, seconds: Int }
data Readings is Json { readings: List<Reading> }
data Moved is Json { moved: List<Text> }
data Receiver { id: Text, key: Text }

const largest_fleet = 10_000
const clients = 50

fn open_files() -> Int {
  :ok(_, allowed) = Process.resource_limit(:files) else panic("the limit can't be read")
  min(allowed, 24_000)
}

// Starts the server, and waits until it says that it's ready.
fn start() -> exec.Child {
  program = settings.program("PROGRAM") else panic("PROGRAM isn't set")
  options = exec.Start {
    output: :pipe,
    limits: [exec.ResourceLimit { resource: :files, soft: open_files(), hard: open_files() }],
    settings: [exec.EnvVar { name: "STET_MEMORY", value: "3G" }],
    overrides: exec.any_environment(),
  }

  :started(server) = exec.start(program, options) else panic("the server didn't start")
  if Exec.stream(server, :output)?.next() is none { panic("the server didn't start") }
  server
}

fn sign_up() -> web.Client {
  url = settings.url("URL") else panic("URL isn't set")
  login = `{"name":"ann","password":"a long password"}`
  token = web.Client { site: web.site(url) }.post_json<Joined>("/join", login).token
  web.Client { site: web.site(url), auth: web.bearer_from_secret(token, url), timeout: 60s }
}

fn add_fleet(operator: web.Client, size: Int) -> List<Receiver> {
  tasks.map_index(size, max_tasks: clients, _ => {
    id = operator.post_json<Registered>("/receivers", `{"name":"rover","pivot":"2008-01-01"}`).id
    Receiver { id, key: operator.post_json<Issued>("/receivers/{id}/key", `{}`).key }
  })
}

fn post_of(receiver: Receiver, seconds: Int) -> Text {
  body = json.object().put("week", 404).put("seconds", seconds).finish()
  head = [
    "POST /readings HTTP/1.1",
    "host: localhost",
    "authorization: Bearer {receiver.key}",
    "content-type: application/json",
    "content-length: {body.size}",
  ]
  "{head.join("\r\n")}\r\n\r\n{body}"
}

// Each receiver opens a connection, and then they all post. `waits` says which read their replies,
// by their places in the fleet. The others hang up as soon as they've sent the request.
fn post_together(fleet: [Receiver], seconds: Int, waits: fn(Int) -> Bool) {
  port = settings.port("PORT") else panic("PORT isn't set")
  posts = fleet.map(receiver => post_of(receiver, seconds))
  connections = fleet.map(_ => net.connect("127.0.0.1", port))
  for place, connection in connections {
    connection.add(posts[place])
    if not waits(place) { net.Net.close(connection) }
  }

  for place, connection in connections {
    if not waits(place) { continue }
    reply = connection.next() else panic("a receiver got no reply")
    if not reply.starts_with("HTTP/1.1 201") { panic("a reading was refused") }
  }
}

// Checks that each receiver has just the readings with these seconds, which are newest first.
// Nothing says when the reading of one that hung up has been stored, so this gives that a while.
fn check_stored(operator: web.Client, fleet: [Receiver], sent: [Int]) {
  expected = sent.map(seconds => Reading { date: "2027-01-03", seconds })
  deadline = Clock.monotonic() + 30s
  tasks.each_index(fleet.size, max_tasks: clients, place => {
    while operator.get_json<Readings>("/receivers/{fleet[place].id}/readings").readings
        != expected {
      if Clock.monotonic() > deadline { panic("a reading wasn't stored once") }
      _ = tasks.sleep(100ms)
    }
  })
}

fn main() {
  var server = start()
  operator = sign_up()
  size = settings.int("FLEET", min: 1) else min(largest_fleet, open_files() * 45 / 100)
  fleet = add_fleet(operator, size)
  post_together(fleet, 0, _ => true)
  check_stored(operator, fleet, [0])
  post_together(fleet, 0, _ => false)
  check_stored(operator, fleet, [0, 0])

  // Any of them may hang up, and their posts pile up further if a long change is ahead of them.
  var rng = random.new(1)
  waits = List.filled_by(fleet.size, _ => rng.below(2) == 0)
  _ = tasks.all(
    () => operator.post_json<Moved>("/near-end/move", `{"pivot":"2026-01-01","weeks":1024}`),
    () => {
      _ = tasks.sleep(10ms)
      post_together(fleet, 1, place => waits[place])
    },
  )

  check_stored(operator, fleet, [1, 0, 0])
  _ = exec.stop(server, :term, 10s)
  server = start()
  check_stored(operator, fleet, [1, 0, 0])
  _ = exec.stop(server, :term, 10s)
}
