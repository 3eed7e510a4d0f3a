// Runs the built server on real sockets and files, with the largest fleet and the largest pages.
// PROGRAM is the server's path, and URL is where it listens.
import exec
import json { Json }
import settings
import tasks
import time { Date }
import unix
import web

data Login is Json { name: Text, password: Text }
data Joined is Json { token: Text }
data NewReceiver is Json { name: Text, pivot: Text }
data Receiver is Json { id: Text }
data Issued is Json { key: Text }
data Reading is Json { date: Text }

data Flagged is Json {
  receiver: Receiver,
  weeks_left: Int?,
  reading: Reading?,
  weeks_left_today: Int,
}

data NearEnd is Json { receivers: List<Flagged>, next: Text? }

const largest_fleet = 10_000
const longest_name = 200
const clients = 50

// Starts the server, and waits until it says that it's ready.
fn start() -> exec.Child {
  program = settings.program("PROGRAM") else panic("PROGRAM isn't set")
  options = exec.Start { output: :pipe, overrides: exec.any_environment() }
  :started(server) = exec.start(program, options) else panic("the server didn't start")
  if Exec.stream(server, :output)?.next() is none { panic("the server didn't start") }
  server
}

fn client_with(token: Str, url: Url) -> web.Client {
  web.Client { site: web.site(url), auth: web.bearer_from_secret(copy token, url) }
}

fn new_receiver(pivot: Str = "2019-04-07") -> Text {
  json.encode(NewReceiver { name: "é".repeat(longest_name), pivot })
}

// Adds a receiver that has reported the last second of its window.
fn add_aging_receiver(operator: web.Client, url: Url) {
  id = operator.post_json<Receiver>("/receivers", new_receiver()).id
  key = operator.post_json<Issued>("/receivers/{id}/key", `{}`).key
  _ = client_with(key, url).post_json<Reading>("/readings", `{"week":1023,"seconds":604799}`)
}

fn all_near_end(operator: web.Client) -> List<Flagged> {
  var found = List<Flagged>(), from = ""
  loop {
    page = operator.get_json<NearEnd>("/near-end?limit=1000&from={from}")
    found.extend(page.receivers)
    from = page.next else return found
  }
}

fn this_week() -> Int {
  week_0 = Date.of(1980, 1, 6) else panic("that's a date")
  time.days_between(week_0, time.date(Clock.now())) / 7
}

// Fills a fleet with receivers that have sent nothing, and whose windows ended with week 2047.
fn check_run_out_fleet(operator: web.Client) {
  _ = tasks.map_index(clients, _ => {
    for _ in 0..largest_fleet / clients {
      _ = operator.post_json<Receiver>("/receivers", new_receiver("1999-08-22"))
    }
  })

  // A new week may begin while the pages are read.
  first_week = this_week()
  flagged = all_near_end(operator)
  last_week = this_week()
  if Set.of(flagged.map(entry => entry.receiver.id)).size != largest_fleet
      or flagged.size != largest_fleet {
    panic("a receiver whose window has run out isn't listed once")
  }

  for entry in flagged {
    if entry.weeks_left is not none or entry.reading is not none { panic("it has no reading") }
    if not (first_week <= 2047 - entry.weeks_left_today <= last_week) { panic("the week is wrong") }
  }
}

fn sign_up(name: Str, url: Url) -> web.Client {
  login = json.encode(Login { name, password: "a long password" })
  client_with(web.Client { site: web.site(url) }.post_json<Joined>("/join", login).token, url)
}

fn main() {
  url = settings.url("URL") else panic("URL isn't set")
  var server = start()
  operator = sign_up("ann", url)
  _ = tasks.map_index(clients, _ => {
    for _ in 0..largest_fleet / clients { add_aging_receiver(operator, url) }
  })

  // A full fleet gets the same refusal even if the pivot is in the future.
  full = `{"error":"conflict","message":"You have too many receivers."}`
  for pivot in ["2019-04-07", "9980-05-17"] {
    one_more = web.Request { method: "POST", body: :bytes("application/json", new_receiver(pivot)) }
    :response(refused) = operator.send("/receivers", one_more) else panic("there was no reply")
    if refused.status != 409 or refused.text() != full { panic("the quota wasn't kept") }
  }

  // It's all really on the disk.
  _ = exec.stop(server, :kill, 0s)
  server = start()
  flagged = all_near_end(operator)
  if Set.of(flagged.map(entry => entry.receiver.id)).size != largest_fleet {
    panic("a receiver is missing")
  }

  if not flagged.all(entry => entry.weeks_left == 0 and entry.reading?.date == "2038-11-20") {
    panic("a reading has the wrong date")
  }

  check_run_out_fleet(sign_up("bo", url))

  // On Windows, :term is a kill.
  stopped = exec.stop(server, :term, 10s)
  if stopped is not :exited(0) and Process.system() is not :windows {
    panic("the server didn't stop cleanly")
  }
}
