// Fills one receiver to its real quota of 20,000,000 readings, on the built server. It takes about
// half an hour, and a few GB of disk in DATA, which has to be new:
//
//     stet build
//     PROGRAM=tmp/main DATA=tmp/full PORT=8099 URL=http://127.0.0.1:8099 stet run slow/full_receiver.stet
import exec
import json { Json }
import settings
import tasks
import web

data Joined is Json { token: Text }
data Receiver is Json { id: Text }
data Issued is Json { key: Text }
data Reading is Json { week: Int, seconds: Int }
data Flagged is Json { receiver: Receiver, weeks_left: Int, reading: Reading }
data NearEnd is Json { receivers: List<Flagged> }

const quota = 20_000_000
const clients = 250

// Starts the server, and waits until it says that it's ready.
fn start() -> exec.Child {
  program = settings.program("PROGRAM") else panic("PROGRAM isn't set")
  options = exec.Start { output: :pipe, overrides: exec.any_environment() }
  :started(server) = exec.start(program, options) else panic("the server didn't start")
  if Exec.stream(server, :output)?.next() is none { panic("the server didn't start") }
  server
}

fn client_with(token: Str, url: Url) -> web.Client {
  web.Client { site: web.site(url), auth: web.bearer_from_secret(copy token, url), timeout: 60s }
}

// Its window's counts run from 0 to 1023.
fn add_rover(operator: web.Client, url: Url) -> (Text, web.Client) {
  id = operator.post_json<Receiver>("/receivers", `{"name":"rover","pivot":"2019-04-07"}`).id
  (id, client_with(operator.post_json<Issued>("/receivers/{id}/key", `{}`).key, url))
}

// Posts the reading with this number, which no other shares a time with, and returns the status.
fn post(rover: web.Client, number: Int) -> Int? {
  body = json.encode(Reading { week: number % 1024, seconds: number / 1024 })
  rover.send("/readings", web.Request { method: "POST", body: :bytes("application/json", body) })
    .status()
}

fn main() {
  url = settings.url("URL") else panic("URL isn't set")
  var server = start()
  login = `{"name":"ann","password":"a long password"}`
  token = web.Client { site: web.site(url) }.post_json<Joined>("/join", login).token
  operator = client_with(token, url)
  (id, rover) = add_rover(operator, url)
  (_, neighbor) = add_rover(operator, url)
  _ = tasks.map_index(clients, client => {
    for number in client..quota - 1 by clients {
      status = post(rover, number)
      if status != 201 { panic("reading {number} got {status else 0}") }
      if number % 1_000_000 == 0 { Log.line("posted {number}") }
    }
  })

  // Every client asks for the last place, and just one gets it.
  statuses = tasks.map_index(clients, _ => post(rover, quota - 1))
  if statuses.count(status => status == 201) != 1
      or statuses.count(status => status == 409) != clients - 1 {
    panic("the quota wasn't kept")
  }

  _ = exec.stop(server, :kill, 0s)
  server = start()
  if post(rover, quota) != 409 { panic("the quota was forgotten") }
  if post(neighbor, 0) != 201 { panic("another receiver was refused") }

  [flagged] = operator.get_json<NearEnd>("/near-end").receivers else panic("the list is wrong")
  nearest = Reading { week: 1023, seconds: quota / 1024 - 1 }
  if flagged.receiver.id != id or flagged.weeks_left != 0 or flagged.reading != nearest {
    panic("that isn't the nearest reading")
  }

  _ = exec.stop(server, :term, 10s)
}
