// Runs the built server on real sockets and files, with the largest fleet and the largest pages.
import exec
import json { Json }
import tasks
import time { Date }
import unix
import web
import ./harness {
  add_rover, Identified, json_post, kill, post_reading, read_list, receiver_body, register, sign_up,
  start,
}

data Reading is Json { date: Text }

data Flagged is Json {
  receiver: Identified,
  weeks_left: Int?,
  reading: Reading?,
  weeks_left_today: Int,
}

const largest_fleet = 10_000
const longest_name: Text = "é".repeat(200)
const clients = 50
const longest_wait = 10s  // No request here is a long change, so none gets the usual minute.

// Adds a receiver that has reported the last second of its window.
fn add_aging_receiver(operator: web.Client) {
  (_, rover) = add_rover(operator, "2019-04-07", longest_name)
  post_reading(rover, 1023, 604_799)
}

fn all_near_end(operator: web.Client) -> List<Flagged> {
  read_list<Flagged>(operator, "/near-end?", "receivers")
}

fn this_week() -> Int {
  week_0 = Date.of(1980, 1, 6) else panic("that's a date")
  time.days_between(week_0, time.date(Clock.now())) / 7
}

// Fills a fleet with receivers that have sent nothing, and whose windows ended with week 2047.
fn check_run_out_fleet(operator: web.Client) {
  tasks.each_index(largest_fleet, max_tasks: clients, _ => {
    _ = register(operator, "1999-08-22", longest_name)
  })

  // A new week may begin while the pages are read.
  first_week = this_week()
  flagged = all_near_end(operator)
  last_week = this_week()
  if Set.of(flagged.map(entry => entry.receiver.id)).size != largest_fleet
      or flagged.size != largest_fleet {
    panic("a receiver whose window has run out isn't listed once")
  }

  for entry in flagged {
    if entry.weeks_left is not none or entry.reading is not none { panic("it has no reading") }
    if not (first_week <= 2047 - entry.weeks_left_today <= last_week) { panic("the week is wrong") }
  }
}

fn main() {
  var server = start()
  operator = sign_up("ann", timeout: longest_wait)
  tasks.each_index(largest_fleet, max_tasks: clients, _ => add_aging_receiver(operator))

  // A full fleet gets the same refusal even if the pivot is in the future.
  full = `{"error":"conflict","message":"You have too many receivers."}`
  for pivot in ["2019-04-07", "9980-05-17"] {
    body = receiver_body(pivot, longest_name)
    :response(refused) =
      operator.send("/receivers", json_post(body)) else panic("there was no reply")
    if refused.status != 409 or refused.text() != full { panic("the quota wasn't kept") }
  }

  // It's all really on the disk.
  kill(server)
  server = start()
  flagged = all_near_end(operator)
  if Set.of(flagged.map(entry => entry.receiver.id)).size != largest_fleet {
    panic("a receiver is missing")
  }

  if not flagged.all(entry => entry.weeks_left == 0 and entry.reading?.date == "2038-11-20") {
    panic("a reading has the wrong date")
  }

  check_run_out_fleet(sign_up("bo", timeout: longest_wait))

  // On Windows, :term is a kill.
  stopped = exec.stop(server, :term, 10s)
  if stopped is not :exited(0) and Process.system() is not :windows {
    panic("the server didn't stop cleanly")
  }
}
