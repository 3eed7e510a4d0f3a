// Makes the largest correction on the built server, and kills that as it makes another. PROGRAM is
// the server's path, and URL is where it listens.
import exec
import json { Json }
import settings
import tasks
import web

data Joined is Json { token: Text }
data Receiver is Json { id: Text }
data Issued is Json { key: Text }
data NewReading is Json { week: Int, seconds: Int }

data Reading is Json { id: Text, week: Int, received_at: Moment, full_week: Int, correction: Text? }

data Readings is Json { readings: List<Reading>, next: Text? }
data NearEndReading is Json { reading: Reading }
data NearEnd is Json { readings: List<NearEndReading>, next: Text? }
data Terms is Json { received_from: Moment, received_before: Moment?, pivot: Text, reason: Text }
data Effect is Json { covered: Int, changed: Int }
data Correction is Json { id: Text, pivot: Text, covered: Int, changed: Int }
data Corrections is Json { corrections: List<Correction> }
data Refusal is Json { error: Text }

const most_covered = 50_000
const clients = 50

// These windows begin with weeks 2048, 1024 and 0.
const own_pivot = "2019-04-07"
const earlier_pivot = "1999-08-22"
const first_pivot = "1980-01-06"

// Starts the server, and waits until it says that it's ready.
fn start() -> exec.Child {
  program = settings.program("PROGRAM") else panic("PROGRAM isn't set")
  options = exec.Start { output: :pipe, overrides: exec.any_environment() }
  :started(server) = exec.start(program, options) else panic("the server didn't start")
  if Exec.stream(server, :output)?.next() is none { panic("the server didn't start") }
  server
}

fn client_with(token: Str, url: Url) -> web.Client {
  web.Client { site: web.site(url), auth: web.bearer_from_secret(copy token, url), timeout: 60s }
}

fn terms(pivot: Str, before: Moment? = none) -> Text {
  reason = "é".repeat(200)
  json.encode(Terms { received_from: Moment.epoch(), received_before: before, pivot, reason })
}

fn post_of(body: Str) -> web.Request {
  web.Request { method: "POST", body: :bytes("application/json", body) }
}

fn all_readings(operator: web.Client, id: Str, view: Str) -> List<Reading> {
  var found = List<Reading>(), from = ""
  loop {
    page =
      operator.get_json<Readings>("/receivers/{id}/readings?pivot={view}&limit=1000&from={from}")
    found.extend(page.readings)
    from = page.next else return found
  }
}

fn all_near_end(operator: web.Client, id: Str) -> List<Reading> {
  var found = List<Reading>(), from = ""
  loop {
    page = operator.get_json<NearEnd>("/receivers/{id}/near-end?weeks=1024&limit=1000&from={from}")
    found.extend(page.readings.map(near => near.reading))
    from = page.next else return found
  }
}

// Checks that every reading but the newest is dated by the last correction that's listed.
fn check_dates(operator: web.Client, id: Str, accepted: [Reading]) {
  last = operator.get_json<Corrections>("/receivers/{id}/corrections").corrections[0]
  first_week = if last.pivot == own_pivot {
    2048
  } else if last.pivot == earlier_pivot {
    1024
  } else {
    0
  }

  expected = copy accepted[..1] + accepted[1..].map(reading => {
    Reading { ..reading, full_week: first_week + reading.week, correction: last.id }
  })

  if all_readings(operator, id, "corrected") != expected { panic("a reading has the wrong date") }
  if all_readings(operator, id, "original") != accepted { panic("what arrived has changed") }
  in_window = expected.filter(reading => reading.full_week >= 2048).reversed()
  if all_near_end(operator, id).sorted_by(reading => reading.id[..]) != in_window {
    panic("the near-end list disagrees")
  }
}

fn main() {
  url = settings.url("URL") else panic("URL isn't set")
  var server = start()
  login = `{"name":"ann","password":"a long password"}`
  operator =
    client_with(web.Client { site: web.site(url) }.post_json<Joined>("/join", login).token, url)
  id = operator.post_json<Receiver>("/receivers", `{"name":"rover","pivot":"2019-04-07"}`).id
  rover = client_with(operator.post_json<Issued>("/receivers/{id}/key", `{}`).key, url)
  _ = tasks.map_index(clients, client => {
    for number in client..most_covered by clients {
      body = json.encode(NewReading { week: number % 1024, seconds: number })
      _ = rover.post_json<Reading>("/readings", body)
    }
  })

  // One more comes later, so that a range can take in just the others.
  _ = tasks.sleep(10ms)
  end = rover.post_json<Reading>("/readings", `{"week":0,"seconds":0}`).received_at
  accepted = all_readings(operator, id, "original")
  if accepted.size != most_covered + 1 { panic("a reading is missing") }

  path: Url = "/receivers/{id}/corrections"
  preview: Url = "/receivers/{id}/corrections/preview"
  effect = operator.post_json<Effect>(preview, terms(earlier_pivot, end))
  made = operator.post_json<Correction>(path, terms(earlier_pivot, end))
  if [effect.covered, effect.changed, made.covered, made.changed].any(n => n != most_covered) {
    panic("the largest correction wasn't counted")
  }

  for route in [path, preview] {
    :response(refused) =
      operator.send(route, post_of(terms(first_pivot))) else panic("there was no reply")
    if refused.status != 409 or json.decode<Refusal>(refused.text()).error != "too_many_readings" {
      panic("the limit wasn't kept")
    }
  }

  check_dates(operator, id, accepted)

  // Whether or not this one is saved in time, the readings have to agree with the record.
  _ = tasks.all(
    () => { _ = operator.send(path, post_of(terms(first_pivot, end))) },
    () => {
      _ = tasks.sleep(1s)
      _ = exec.stop(server, :kill, 0s)
    },
  )

  server = start()
  check_dates(operator, id, accepted)

  undone = operator.post_json<Correction>(path, terms(own_pivot, end))
  _ = exec.stop(server, :kill, 0s)
  server = start()
  if operator.get_json<Corrections>(path).corrections[0] != undone {
    panic("a correction was lost")
  }

  check_dates(operator, id, accepted)
  _ = exec.stop(server, :term, 10s)
}
