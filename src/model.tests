// Compares the server with a plain model, after drawn posts, pivot moves, changes of the clock and
// restarts. The model keeps every reading in a list and scans it. It's written from the spec, and
// shares no code with the server.
import json
import time { Date }
import server/scenarios { TestClient, kill, power_loss, start }
import ./clients { add_rover, log_in, move_pivot, post_reading, set_clock, sign_up }
import ./main as registry

with scenarios

// Windows that end at a rollover, just after one, and far from one. Bo's is the same as Ann's
// first, so that their readings fall in the same weeks.
table Unit | operator: Int | first_pivot: Str {
  ann_1    | 0             | "2019-04-07"
  ann_2    | 0             | "2019-04-27"
  bo_1     | 1             | "2019-04-07"
  ann_3    | 0             | "2010-06-15"
}

// Where in its receiver's current window a drawn reading falls.
table Place      | weeks_left: Int {
  last_week      | 0
  second_to_last | 1
  just_near      | 51
  just_far       | 52
  first_week     | 1023
}

table Second | into_week: Int {
  first      | 0
  midweek    | 390_896
  last       | 604_799
}

// Where the clock is set to, as days before the last day of a receiver's current window.
table Today     | days_left: Int {
  window_begins | 7_167
  still_far     | 364
  newly_near    | 363
  last_day      | 0
  just_run_out  | -1
  long_run_out  | -20_000
}

table Move   | days: Int {
  back_a_day | -1
  stay       | 0
  a_day      | 1
  a_week     | 7
  a_year     | 357
  a_window   | 7_168
}

type Count = Int where 0 <= it <= 1023

type Action =
  | post_at(Unit, Place, Second)
  | post(Unit, Count, Second)
  | move(Unit, Move)
  | set_clock(Unit, Today)
  | restart(Stop)

type Stop = sigterm | crash | power_cut
type Actions = List<Action> where it.size <= 24

// Days and weeks are counted from 1980-01-06, when week 0 began.
data Posted { id: Text, week: Int, seconds: Int, body: Text }

data Rover {
  id: Text,
  operator: Int,
  client: TestClient,
  pivot_day: Int,
  posted: List<Posted> = [],
}

fn date_of(text: Str) -> Date { Date.parse(text) else panic("that's a date") }

fn day_of(text: Str) -> Int { time.days_between(date_of("1980-01-06"), date_of(text)) }

fn day_text(day: Int) -> Text {
  "{date_of("1980-01-06").plus_days(day) else panic("that's long before 9999")}"
}

fn Rover.last_week(self) -> Int { @pivot_day / 7 + 1023 }

fn Rover.post(edit self, count: Int, seconds: Int) {
  var week = @pivot_day / 7
  while week % 1024 != count { week += 1 }

  reply = post_reading(@client, count, seconds)
  expect reply.status() == 201 and reply.int_at("full_week") == week
  expect reply.int_at("week") == count and reply.int_at("seconds") == seconds
  expect reply.text_at("date") == day_text(week * 7 + seconds / 86_400)
  @posted.push(Posted { id: reply.text_at("id"), week, seconds, body: reply.body })
}

// A reading in a list of those near the end, with the JSON that was sent when it was posted.
data Near { weeks_left: Int, reading: Text }

// The nearest is first. Of two with the same time, that's the one that came later.
fn Rover.near_end(self, margin: Int) -> List<Near> {
  by_date = @posted.sorted_by(posted => (posted.week, posted.seconds)).reversed()
  by_date
    .map(posted => Near { weeks_left: @last_week() - posted.week, reading: posted.body })
    .filter(near => near.weeks_left < margin)
}

// Follows `next` to a list's end, and returns its items.
fn read_list(operator: TestClient, path: Str, name: Str, limit: Int) -> List<json.Doc> {
  var items = List<json.Doc>(), from = ""
  loop {
    page = operator.get("{path}&limit={limit}&from={from}")
    size = page.int_at("{name}.size")
    expect size <= limit
    for i in 0..size { items.push(json.parse(page.json_at("{name}.{i}"))) }
    if page.json_at("next") == "null" { return items }
    from = page.text_at("next")
  }
}

fn near_in(item: json.Doc) -> Near {
  Near { weeks_left: item.at("weeks_left").int(), reading: item.at("reading").json() }
}

// A receiver in the fleet's list.
data Flagged { id: Text, weeks_left_today: Int, nearest: Near? }

fn flagged_in(item: json.Doc) -> Flagged {
  has_nulls = item.at("weeks_left").json() == "null" and item.at("reading").json() == "null"
  Flagged {
    id: item.at("receiver").at("id").text(),
    weeks_left_today: item.at("weeks_left_today").int(),
    nearest: if has_nulls { none } else { near_in(item) },
  }
}

// Compares both lists with a scan of the fleet's readings. A margin of none is left to the server.
fn check_near_end(operator: TestClient, fleet: [Rover], today: Int, margin: Int?, limit: Int) {
  query = if margin is some(weeks) { "weeks={weeks}" } else { "" }
  var flagged = List<Flagged>()
  for rover in fleet {
    near = rover.near_end(margin else 52)
    listed = read_list(operator, "/receivers/{rover.id}/near-end?{query}", "readings", limit)
    expect listed.map(near_in) == near
    weeks_left_today = rover.last_week() - today / 7
    if not near.is_empty() or weeks_left_today < (margin else 52) {
      flagged.push(Flagged { id: rover.id, weeks_left_today, nearest: near.first() })
    }
  }

  listed = read_list(operator, "/near-end?{query}", "receivers", limit)
  expect listed.map(flagged_in) == flagged
}

fn check_stored(operator: TestClient, rover: Rover, limit: Int) {
  expect operator.get("/receivers/{rover.id}").text_at("pivot") == day_text(rover.pivot_day)
  listed = read_list(operator, "/receivers/{rover.id}/readings?", "readings", limit)
  expect listed.map(item => item.root().json())
    == rover.posted.reversed().map(posted => posted.body)
}

// The widest margin, and for each reading and each receiver, the one that just takes it in and the
// one that just leaves it out.
fn telling_margins(fleet: [Rover], today: Int) -> List<Int> {
  var margins = Set.of([1024])
  for rover in fleet {
    for near in rover.near_end(1024) { margins.extend([near.weeks_left, near.weeks_left + 1]) }
    weeks_left_today = rover.last_week() - today / 7
    margins.extend([weeks_left_today, weeks_left_today + 1])
  }

  margins.keys().filter(margin => 1 <= margin <= 1024)
}

fn play(actions: [Action], limit: Int) {
  scenarios.run(registry.main, () => {
    var today = day_of("2027-01-07")
    set_clock(day_text(today))
    var operators = [sign_up("ann"), sign_up("bo")]
    var rovers = Unit.all.map(unit => {
      (id, client) = add_rover(operators[unit.operator], unit.first_pivot)
      Rover { id, operator: unit.operator, client, pivot_day: day_of(unit.first_pivot) }
    })

    for action in actions {
      match action {
        :post_at(unit, place, second) => {
          edit rover = rovers[Int(unit)]
          rover.post((rover.last_week() - place.weeks_left) % 1024, second.into_week)
        }
        :post(unit, count, second) => rovers[Int(unit)].post(count, second.into_week)
        :move(unit, move) => {
          edit rover = rovers[Int(unit)]
          day = rover.pivot_day + move.days
          reply = move_pivot(operators[rover.operator], rover.id, day_text(day))
          if day < rover.pivot_day {
            expect reply.status() == 409
          } else if day > rover.pivot_day and day > today {
            expect reply.status() == 400 and reply.text_at("error") == "future_pivot"
            expect reply.text_at("message").contains(day_text(today))
          } else {
            expect reply.status() == 200
            rover.pivot_day = day
          }
        }
        :set_clock(unit, to) => {
          today = rovers[Int(unit)].last_week() * 7 + 6 - to.days_left
          set_clock(day_text(today))
          operators = [log_in("ann"), log_in("bo")]
        }
        :restart(stop) => {
          match stop {
            :sigterm => scenarios.send_sigterm()
            :crash => kill()
            :power_cut => power_loss()
          }

          start([])
        }
      }

      for number, operator in operators {
        fleet = rovers.filter(rover => rover.operator == number)
        check_near_end(operator, fleet, today, none, limit)
      }
    }

    for number, operator in operators {
      fleet = rovers.filter(rover => rover.operator == number)
      for rover in fleet { check_stored(operator, rover, limit) }
      for margin in telling_margins(fleet, today) {
        check_near_end(operator, fleet, today, margin, limit)
      }
    }
  })
}

type PageSize = Int where 1 <= it <= 3

test "the lists agree with a plain scan of all readings" (actions: Actions, limit: PageSize) {
  set_time_limit(5m)
  play(actions, limit)
}

// Drawn runs tend to be short, so this one has a tie, a reading from before a move that's still
// near the end, and one that a move has left behind its window.
test "the lists agree with a plain scan as windows move past their readings" {
  play(
    [
      :post_at(:ann_1, :last_week, :first),
      :post_at(:ann_1, :last_week, :first),
      :post_at(:ann_1, :first_week, :last),
      :post_at(:bo_1, :last_week, :last),
      :post_at(:ann_3, :just_near, :first),
      :post_at(:ann_2, :just_far, :last),
      :move(:ann_1, :a_year),
      :post_at(:ann_1, :second_to_last, :midweek),
      :move(:ann_2, :a_day),
      :restart(:sigterm),
      :move(:ann_3, :a_window),  // That's in the future, until the clock has moved.
      :set_clock(:ann_3, :long_run_out),
      :move(:ann_3, :a_window),
      :post_at(:ann_3, :just_near, :first),
      :move(:ann_1, :back_a_day),
    ],
    each(1, 2),
  )
}

// The same count is posted at each setting of the clock, and has to get the same date.
test "the lists agree with a plain scan as the clock passes a window's end, and goes back" {
  var actions = List<Action>()
  for today in Today.all[..] + [:window_begins] {
    actions.extend([:set_clock(:ann_1, today), :post(:ann_2, 404, :midweek)])
  }

  play(actions, 1)
}

// Drawn runs seldom give one receiver many readings.
test "the lists agree with a plain scan when one receiver fills many pages" {
  set_time_limit(2m)
  var actions = List<Action>()
  for move in [Move.a_week, :a_year] {
    for second in Second.all {
      for place in Place.all { actions.push(:post_at(:ann_2, place, second)) }
    }

    actions.push(:move(:ann_2, move))
  }

  play(actions, 2)
}
