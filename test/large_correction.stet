// Makes the largest correction on the built server, and kills that as it makes another.
import json { Json }
import tasks
import web
import ./harness {
  add_rover, json_post, kill, post_reading, read_list, reading_body, sign_up, start, stop,
}

data Reading is Json { id: Text, week: Int, received_at: Moment, full_week: Int, correction: Text? }
data NearEndReading is Json { reading: Reading }
data Terms is Json { received_from: Moment, received_before: Moment?, pivot: Text, reason: Text }
data Effect is Json { covered: Int, changed: Int }
data Correction is Json { id: Text, pivot: Text, covered: Int, changed: Int }
data Corrections is Json { corrections: List<Correction> }
data Refusal is Json { error: Text }

const most_covered = 50_000
const clients = 50

// These windows begin with weeks 2048, 1024 and 0.
const own_pivot = "2019-04-07"
const earlier_pivot = "1999-08-22"
const first_pivot = "1980-01-06"

fn terms(pivot: Str, before: Moment? = none) -> Text {
  reason = "é".repeat(200)
  json.encode(Terms { received_from: Moment.epoch(), received_before: before, pivot, reason })
}

fn all_readings(operator: web.Client, id: Str, view: Str) -> List<Reading> {
  read_list<Reading>(operator, "/receivers/{id}/readings?pivot={view}", "readings")
}

fn all_near_end(operator: web.Client, id: Str) -> List<Reading> {
  listed = read_list<NearEndReading>(operator, "/receivers/{id}/near-end?weeks=1024", "readings")
  listed.map(near => near.reading)
}

// Checks that every reading but the newest is dated by the last correction that's listed.
fn check_dates(operator: web.Client, id: Str, accepted: [Reading]) {
  last = operator.get_json<Corrections>("/receivers/{id}/corrections").corrections[0]
  first_week = if last.pivot == own_pivot {
    2048
  } else if last.pivot == earlier_pivot {
    1024
  } else {
    0
  }

  expected = copy accepted[..1] + accepted[1..].map(reading => {
    Reading { ..reading, full_week: first_week + reading.week, correction: last.id }
  })

  if all_readings(operator, id, "corrected") != expected { panic("a reading has the wrong date") }
  if all_readings(operator, id, "original") != accepted { panic("what arrived has changed") }
  in_window = expected.filter(reading => reading.full_week >= 2048).reversed()
  if all_near_end(operator, id).sorted_by(reading => reading.id[..]) != in_window {
    panic("the near-end list disagrees")
  }
}

fn main() {
  var server = start()
  operator = sign_up("ann")
  (id, rover) = add_rover(operator, own_pivot)
  tasks.each_index(most_covered, max_tasks: clients, number => {
    post_reading(rover, number % 1024, number)
  })

  // One more comes later, so that a range can take in just the others.
  _ = tasks.sleep(10ms)
  end = rover.post_json<Reading>("/readings", reading_body(0, 0)).received_at
  accepted = all_readings(operator, id, "original")
  if accepted.size != most_covered + 1 { panic("a reading is missing") }

  path: Url = "/receivers/{id}/corrections"
  preview: Url = "/receivers/{id}/corrections/preview"
  effect = operator.post_json<Effect>(preview, terms(earlier_pivot, end))
  made = operator.post_json<Correction>(path, terms(earlier_pivot, end))
  if [effect.covered, effect.changed, made.covered, made.changed].any(n => n != most_covered) {
    panic("the largest correction wasn't counted")
  }

  for route in [path, preview] {
    :response(refused) =
      operator.send(route, json_post(terms(first_pivot))) else panic("there was no reply")
    if refused.status != 409 or json.decode<Refusal>(refused.text()).error != "too_many_readings" {
      panic("the limit wasn't kept")
    }
  }

  check_dates(operator, id, accepted)

  // Whether or not this one is saved in time, the readings have to agree with the record.
  _ = tasks.all(
    () => { _ = operator.send(path, json_post(terms(first_pivot, end))) },
    () => {
      _ = tasks.sleep(1s)
      kill(server)
    },
  )

  server = start()
  check_dates(operator, id, accepted)

  undone = operator.post_json<Correction>(path, terms(own_pivot, end))
  kill(server)
  server = start()
  if operator.get_json<Corrections>(path).corrections[0] != undone {
    panic("a correction was lost")
  }

  check_dates(operator, id, accepted)
  stop(server)
}
