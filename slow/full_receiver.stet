// Fills one receiver to its real quota of 20,000,000 readings, on the built server. It takes about
// half an hour, and a few GB of disk in DATA, which has to be new:
//
//     stet build
//     PROGRAM=tmp/main DATA=tmp/full PORT=8099 URL=http://127.0.0.1:8099 stet run slow/full_receiver.stet
import json { Json }
import tasks
import web
import /test/harness { add_rover, Identified, json_post, kill, reading_body, sign_up, start, stop }

data Reading is Json { week: Int, seconds: Int }
data Flagged is Json { receiver: Identified, weeks_left: Int, reading: Reading }
data NearEnd is Json { receivers: List<Flagged> }

const quota = 20_000_000
const clients = 250
const pivot = "2019-04-07"  // This window's counts run from 0 to 1023.

// Posts the reading with this number, which no other shares a time with, and returns the status.
fn post(rover: web.Client, number: Int) -> Int? {
  rover.send("/readings", json_post(reading_body(number % 1024, number / 1024))).status()
}

fn main() {
  var server = start()
  operator = sign_up("ann")
  (id, rover) = add_rover(operator, pivot)
  (_, neighbor) = add_rover(operator, pivot)
  _ = tasks.map_index(clients, client => {
    for number in client..quota - 1 by clients {
      status = post(rover, number)
      if status != 201 { panic("reading {number} got {status else 0}") }
      if number % 1_000_000 == 0 { Log.line("posted {number}") }
    }
  })

  // Every client asks for the last place, and just one gets it.
  statuses = tasks.map_index(clients, _ => post(rover, quota - 1))
  if statuses.count(status => status == 201) != 1
      or statuses.count(status => status == 409) != clients - 1 {
    panic("the quota wasn't kept")
  }

  kill(server)
  server = start()
  if post(rover, quota) != 409 { panic("the quota was forgotten") }
  if post(neighbor, 0) != 201 { panic("another receiver was refused") }

  [flagged] = operator.get_json<NearEnd>("/near-end").receivers else panic("the list is wrong")
  nearest = Reading { week: 1023, seconds: quota / 1024 - 1 }
  if flagged.receiver.id != id or flagged.weeks_left != 0 or flagged.reading != nearest {
    panic("that isn't the nearest reading")
  }

  stop(server)
}
