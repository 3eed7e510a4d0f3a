// Moves the largest fleet on the built server, and kills that as it moves it again.
import exec
import io
import json { Json }
import tasks
import web
import ./harness { json_post, kill, read_list, register, sign_up, start, stop }

data Receiver is Json { id: Text, pivot: Text }
data Move is Json { pivot: Text, weeks: Int? = none }
data Moved is Json { moved: List<Text> }

const largest_fleet = 10_000
const clients = 50
const log_file: Path = "server.log"

// The log goes to a file, so that `is_logged` can read it.
fn start_logging() -> exec.Child { start(exec.Start { error: :file(log_file, :append) }) }

fn all_receivers(operator: web.Client) -> List<Receiver> {
  read_list<Receiver>(operator, "/receivers?", "receivers")
}

// Returns the ids that were moved, or none if there was no reply.
fn send_move(operator: web.Client, key: Str, move: Move) -> List<Text>? {
  body = json.encode(move)
  request = web.Request { ..json_post(body), headers: [("idempotency-key", key)], effect: :once }
  :response(reply) = operator.send("/near-end/move", request) else return none
  if reply.status != 200 { panic("the move was refused") }
  json.decode<Moved>(reply.text()).moved
}

// Returns the one pivot that the whole fleet has.
fn shared_pivot(operator: web.Client) -> Text {
  [pivot] = Set.of(all_receivers(operator).map(receiver => receiver.pivot)).keys()[..]
    else panic("just some of the fleet was moved")
  pivot
}

fn is_logged(ids: [Text], pivot: Str) -> Bool {
  log = io.read_text(log_file)
  lines = Set.of(log.lines().filter_map(line => line.cut_text(" info: ").1.map(rest => copy rest)))
  ids.all(id => lines.has("pivot set receiver=\"{id}\" pivot=\"{pivot}\""))
}

fn main() {
  var server = start_logging()
  operator = sign_up("ann")
  tasks.each_index(largest_fleet, max_tasks: clients, _ => { _ = register(operator, "2007-01-01") })

  ids = all_receivers(operator).map(receiver => receiver.id)
  if ids.size != largest_fleet { panic("a receiver is missing") }

  first = Move { pivot: "2026-06-01" }
  for _ in 0..2 {
    if send_move(operator, "first", first) != ids { panic("the reply doesn't name them all") }
  }

  stop(server)
  if not is_logged(ids, first.pivot) { panic("a move wasn't logged") }
  server = start_logging()
  if shared_pivot(operator) != first.pivot { panic("the move was lost") }
  if send_move(operator, "first", first) != ids { panic("the reply wasn't kept") }

  // Whether or not this one is saved in time, the whole fleet has to have one pivot.
  second = Move { pivot: "2026-07-01", weeks: 1024 }
  (answer, _) = tasks.all(
    () => send_move(operator, "second", second),
    () => {
      _ = tasks.sleep(150ms)
      kill(server)
    },
  )

  server = start_logging()
  if shared_pivot(operator) != second.pivot and answer is not none { panic("the move was lost") }
  if send_move(operator, "second", second) != ids { panic("the retry doesn't name them all") }
  if shared_pivot(operator) != second.pivot { panic("the retry didn't move them") }
  stop(server)
}
