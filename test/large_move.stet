// Moves the largest fleet on the built server, and kills that as it moves it again. PROGRAM is the
// server's path, and URL is where it listens.
import exec
import io
import json { Json }
import settings
import tasks
import web

data Joined is Json { token: Text }
data Receiver is Json { id: Text, pivot: Text }
data Fleet is Json { receivers: List<Receiver>, next: Text? }
data Move is Json { pivot: Text, weeks: Int? = none }
data Moved is Json { moved: List<Text> }

const largest_fleet = 10_000
const clients = 50
const log_file: Path = "server.log"

// Starts the server, and waits until it says that it's ready.
fn start() -> exec.Child {
  program = settings.program("PROGRAM") else panic("PROGRAM isn't set")
  options = exec.Start {
    output: :pipe,
    error: :file(log_file, :append),
    overrides: exec.any_environment(),
  }

  :started(server) = exec.start(program, options) else panic("the server didn't start")
  if Exec.stream(server, :output)?.next() is none { panic("the server didn't start") }
  server
}

fn sign_up(url: Url) -> web.Client {
  login = `{"name":"ann","password":"a long password"}`
  token = web.Client { site: web.site(url) }.post_json<Joined>("/join", login).token
  web.Client { site: web.site(url), auth: web.bearer_from_secret(token, url), timeout: 60s }
}

fn all_receivers(operator: web.Client) -> List<Receiver> {
  var found = List<Receiver>(), from = ""
  loop {
    page = operator.get_json<Fleet>("/receivers?limit=1000&from={from}")
    found.extend(page.receivers)
    from = page.next else return found
  }
}

// Returns the ids that were moved, or none if there was no reply.
fn send_move(operator: web.Client, key: Str, move: Move) -> List<Text>? {
  body = json.encode(move)
  request = web.Request {
    method: "POST",
    headers: [("idempotency-key", key)],
    body: :bytes("application/json", body),
    effect: :once,
  }

  :response(reply) = operator.send("/near-end/move", request) else return none
  if reply.status != 200 { panic("the move was refused") }
  json.decode<Moved>(reply.text()).moved
}

// Returns the one pivot that the whole fleet has.
fn shared_pivot(operator: web.Client) -> Text {
  [pivot] = Set.of(all_receivers(operator).map(receiver => receiver.pivot)).keys()[..]
    else panic("just some of the fleet was moved")
  pivot
}

fn is_logged(ids: [Text], pivot: Str) -> Bool {
  log = io.read_text(log_file)
  lines = Set.of(log.lines().filter_map(line => line.cut_text(" info: ").1.map(rest => copy rest)))
  ids.all(id => lines.has("pivot set receiver=\"{id}\" pivot=\"{pivot}\""))
}

fn main() {
  url = settings.url("URL") else panic("URL isn't set")
  var server = start()
  operator = sign_up(url)
  _ = tasks.map_index(clients, _ => {
    for _ in 0..largest_fleet / clients {
      _ = operator.post_json<Receiver>("/receivers", `{"name":"rover","pivot":"2007-01-01"}`)
    }
  })

  ids = all_receivers(operator).map(receiver => receiver.id)
  if ids.size != largest_fleet { panic("a receiver is missing") }

  first = Move { pivot: "2026-06-01" }
  for _ in 0..2 {
    if send_move(operator, "first", first) != ids { panic("the reply doesn't name them all") }
  }

  _ = exec.stop(server, :term, 10s)
  if not is_logged(ids, first.pivot) { panic("a move wasn't logged") }
  server = start()
  if shared_pivot(operator) != first.pivot { panic("the move was lost") }
  if send_move(operator, "first", first) != ids { panic("the reply wasn't kept") }

  // Whether or not this one is saved in time, the whole fleet has to have one pivot.
  second = Move { pivot: "2026-07-01", weeks: 1024 }
  (answer, _) = tasks.all(
    () => send_move(operator, "second", second),
    () => {
      _ = tasks.sleep(150ms)
      _ = exec.stop(server, :kill, 0s)
    },
  )

  server = start()
  if shared_pivot(operator) != second.pivot and answer is not none { panic("the move was lost") }
  if send_move(operator, "second", second) != ids { panic("the retry doesn't name them all") }
  if shared_pivot(operator) != second.pivot { panic("the retry didn't move them") }
  _ = exec.stop(server, :term, 10s)
}
