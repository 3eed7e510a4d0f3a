// Compares the server with a plain model, after drawn posts, pivot moves, corrections, changes of
// the clock and restarts. The model keeps every reading and correction in a list, and scans them.
// It's written from the spec, and shares no code with the server.
import json
import time { Date }
import server/scenarios { TestClient, kill, power_loss, start }
import ./clients {
  add_rover, correct, items, log_in, move_near_end, move_pivot, moved, post_reading,
  preview_correction, refusal, set_clock, sign_up, terms, with_server,
}

with scenarios

// Windows that end at a rollover, just after one, and far from one. Bo's is the same as Ann's
// first, so that their readings fall in the same weeks.
table Unit | operator: Int | first_pivot: Str {
  ann_1    | 0             | "2019-04-07"
  ann_2    | 0             | "2019-04-27"
  bo_1     | 1             | "2019-04-07"
  ann_3    | 0             | "2010-06-15"
}

// Where in its receiver's current window a drawn reading falls.
table Place      | weeks_left: Int {
  last_week      | 0
  second_to_last | 1
  just_near      | 51
  just_far       | 52
  first_week     | 1023
}

table Second | into_week: Int {
  first      | 0
  midweek    | 390_896
  last       | 604_799
}

// Where the clock is set to, as days before the last day of a receiver's current window.
table Today     | days_left: Int {
  window_begins | 7_167
  still_far     | 364
  newly_near    | 363
  last_day      | 0
  just_run_out  | -1
  long_run_out  | -20_000
}

table Move   | days: Int {
  back_a_day | -1
  stay       | 0
  a_day      | 1
  a_week     | 7
  a_year     | 357
  a_window   | 7_168
}

// The `weeks` of a request to move all that are near the end.
table Reach | weeks: Int? {
  usual     | none
  narrowest | 1
  one_more  | 53
  widest    | 1024
}

// A correction's pivot, as days after its receiver's.
table Shift     | days: Int {
  a_day_later   | 1
  same          | 0
  a_week_back   | -7
  a_year_back   | -357
  a_window_back | -7_168
}

// Where a correction's range starts or ends. The readings are counted round in the order they came.
type Edge = open | at(Nth) | just_after(Nth)
type Nth = Int where 0 <= it <= 5

type Count = Int where 0 <= it <= 1023

type Action =
  | post_at(Unit, Place, Second)
  | post(Unit, Count, Second)
  | move(Unit, Move)
  | move_listed(Unit, Move, Reach)  // That's the unit's whole fleet, to a pivot near the unit's.
  | correct(Unit, Edge, Edge, Shift)
  | set_clock(Unit, Today)
  | restart(Stop)

type Stop = sigterm | crash | power_cut
type Actions = List<Action> where it.size <= 24

// Days and weeks are counted from 1980-01-06, when week 0 began.
data Dated {
  id: Text,
  count: Int,
  seconds: Int,
  received_at: Moment,
  time_of_day: Text,
  pivot_day: Int,
  correction: Text? = none,
}

// `stored` is how many readings its receiver had when it was made.
data Corrected { id: Text, from: Moment, until: Moment?, pivot_day: Int, stored: Int, body: Text }

data Rover {
  id: Text,
  operator: Int,
  client: TestClient,
  pivot_day: Int,
  posted: List<Dated> = [],
  corrections: List<Corrected> = [],
}

fn date_of(text: Str) -> Date { Date.parse(text) else panic("that's a date") }

fn day_of(text: Str) -> Int { time.days_between(date_of("1980-01-06"), date_of(text)) }

fn day_text(day: Int) -> Text {
  "{date_of("1980-01-06").plus_days(day) else panic("that's long before 9999")}"
}

fn Rover.last_week(self) -> Int { @pivot_day / 7 + 1023 }

fn Dated.week(self) -> Int {
  var week = @pivot_day / 7
  while week % 1024 != @count { week += 1 }
  week
}

fn Dated.day(self) -> Int { @week() * 7 + @seconds / 86_400 }

fn Dated.body(self) -> Text {
  json.object()
    .put("id", @id)
    .put("week", @count)
    .put("seconds", @seconds)
    .put("received_at", @received_at)
    .put("pivot", day_text(@pivot_day))
    .put("full_week", @week())
    .put("date", day_text(@day()))
    .put("time", @time_of_day)
    .put("correction", @correction)
    .finish()
}

fn Rover.post(edit self, count: Int, seconds: Int) {
  reply = post_reading(@client, count, seconds)
  posted = Dated {
    id: reply.text_at("id"),
    count,
    seconds,
    received_at: time.parse(reply.text_at("received_at")) else panic("that's a time"),
    time_of_day: reply.text_at("time"),
    pivot_day: @pivot_day,
  }

  expect reply.status() == 201 and reply.body == posted.body()
  @posted.push(posted)
}

fn is_in_range(reading: Dated, from: Moment, until: Moment?) -> Bool {
  reading.received_at >= from and not (until is some(end) and reading.received_at >= end)
}

// Returns its readings in the order they came, each dated by the last correction that covers it.
fn Rover.corrected(self) -> List<Dated> {
  List.filled_by(@posted.size, i => {
    posted = @posted[i]
    last = @corrections.last_where(
      made => i < made.stored and is_in_range(posted, made.from, made.until)
    )
    if last is some(made) {
      Dated { ..posted, pivot_day: made.pivot_day, correction: made.id }
    } else {
      posted
    }
  })
}

fn Rover.time_at(self, edge: Edge) -> Moment? {
  if @posted.is_empty() { return none }
  match edge {
    :open => none
    :at(nth) => @posted[nth % @posted.size].received_at
    :just_after(nth) => @posted[nth % @posted.size].received_at + 1ms
  }
}

// Previews a correction, and then makes it.
fn Rover.correct(
  edit self,
  operator: TestClient,
  first: Edge,
  last: Edge,
  pivot_day: Int,
  today: Int,
) {
  (from, until) = (@time_at(first) else Moment.epoch(), @time_at(last))
  end_text = until.map(end => time.format(end))
  body = terms(time.format(from), day_text(pivot_day), end_text)
  replies = [preview_correction(operator, @id, body), correct(operator, @id, body)]
  covered = @corrected().filter(reading => is_in_range(reading, from, until))
  refused: (Int, Text)? = if until is some(end) and end <= from {
    (400, "bad_request")
  } else if pivot_day > today {
    (400, "future_pivot")
  } else if pivot_day > @pivot_day {
    (409, "later_pivot")
  } else if covered.is_empty() {
    (409, "no_readings")
  } else {
    none
  }

  if refused is some(expected) {
    for reply in replies { expect refusal(reply) == expected }
    return
  }

  days = covered.map(reading => Dated { ..reading, pivot_day }.day()).sorted()
  changed = covered.count(reading => Dated { ..reading, pivot_day }.day() != reading.day())
  expect replies[0].status() == 200 and replies[1].status() == 201
  for reply in replies {
    expect reply.int_at("covered") == covered.size and reply.int_at("changed") == changed
    expect reply.text_at("earliest") == day_text(days[0])
    expect reply.text_at("latest") == day_text(days[days.size - 1])
  }

  made = replies[1]
  @corrections.push(Corrected {
    id: made.text_at("id"),
    from,
    until,
    pivot_day,
    stored: @posted.size,
    body: made.body,
  })
}

// A reading in a list of those near the end, with its JSON.
data Near { weeks_left: Int, reading: Text }

// The nearest is first. Of two with the same time, that's the one that came later.
fn Rover.near_end(self, margin: Int) -> List<Near> {
  by_date = @corrected().sorted_by(dated => (dated.week(), dated.seconds)).reversed()
  by_date
    .map(dated => Near { weeks_left: @last_week() - dated.week(), reading: dated.body() })
    .filter(near => near.weeks_left < margin)
}

// Follows `next` to a list's end, and returns its items.
fn read_list(operator: TestClient, path: Str, name: Str, limit: Int) -> List<json.Doc> {
  var found = List<json.Doc>(), from = ""
  loop {
    page = operator.get("{path}&limit={limit}&from={from}")
    on_page = items(page, name)
    expect on_page.size <= limit
    found.append(on_page)
    if page.json_at("next") == "null" { return found }
    from = page.text_at("next")
  }
}

fn near_in(item: json.Doc) -> Near {
  Near { weeks_left: item.at("weeks_left").int(), reading: item.at("reading").json() }
}

// A receiver in the fleet's list.
data Flagged { id: Text, weeks_left_today: Int, nearest: Near? }

fn flagged_in(item: json.Doc) -> Flagged {
  has_nulls = item.at("weeks_left").json() == "null" and item.at("reading").json() == "null"
  Flagged {
    id: item.at("receiver").at("id").text(),
    weeks_left_today: item.at("weeks_left_today").int(),
    nearest: if has_nulls { none } else { near_in(item) },
  }
}

fn Rover.is_listed(self, today: Int, margin: Int) -> Bool {
  not @near_end(margin).is_empty() or @last_week() - today / 7 < margin
}

// Compares both lists with a scan of the fleet's readings. A margin of none is left to the server.
fn check_near_end(operator: TestClient, fleet: [Rover], today: Int, margin: Int?, limit: Int) {
  query = if margin is some(weeks) { "weeks={weeks}" } else { "" }
  var flagged = List<Flagged>()
  for rover in fleet {
    near = rover.near_end(margin else 52)
    listed = read_list(operator, "/receivers/{rover.id}/near-end?{query}", "readings", limit)
    expect listed.map(near_in) == near
    weeks_left_today = rover.last_week() - today / 7
    if rover.is_listed(today, margin else 52) {
      flagged.push(Flagged { id: rover.id, weeks_left_today, nearest: near.first() })
    }
  }

  listed = read_list(operator, "/near-end?{query}", "receivers", limit)
  expect listed.map(flagged_in) == flagged
}

fn check_stored(operator: TestClient, rover: Rover, limit: Int) {
  expect operator.get("/receivers/{rover.id}").text_at("pivot") == day_text(rover.pivot_day)
  views = [
    ("", rover.corrected()),
    ("pivot=original", rover.posted),
    ("pivot=current", rover.posted.map(posted => Dated { ..posted, pivot_day: rover.pivot_day })),
  ]
  for (query, expected) in views {
    listed = read_list(operator, "/receivers/{rover.id}/readings?{query}", "readings", limit)
    expect listed.map(item => item.root().json()) == expected.reversed().map(dated => dated.body())
  }

  record = read_list(operator, "/receivers/{rover.id}/corrections?", "corrections", limit)
  expect record.map(item => item.root().json())
    == rover.corrections.reversed().map(made => made.body)
}

// The widest margin, and for each reading and each receiver, the one that just takes it in and the
// one that just leaves it out.
fn telling_margins(fleet: [Rover], today: Int) -> List<Int> {
  var margins = Set.of([1024])
  for rover in fleet {
    for near in rover.near_end(1024) { margins.extend([near.weeks_left, near.weeks_left + 1]) }
    weeks_left_today = rover.last_week() - today / 7
    margins.extend([weeks_left_today, weeks_left_today + 1])
  }

  margins.keys().filter(margin => 1 <= margin <= 1024)
}

fn play(actions: [Action], limit: Int) {
  with_server(() => {
    var today = day_of("2027-01-07")
    set_clock(day_text(today))
    var operators = [sign_up("ann"), sign_up("bo")]
    var rovers = Unit.all.map(unit => {
      (id, client) = add_rover(operators[unit.operator], unit.first_pivot)
      Rover { id, operator: unit.operator, client, pivot_day: day_of(unit.first_pivot) }
    })

    for action in actions {
      match action {
        :post_at(unit, place, second) => {
          edit rover = rovers[Int(unit)]
          rover.post((rover.last_week() - place.weeks_left) % 1024, second.into_week)
        }
        :post(unit, count, second) => rovers[Int(unit)].post(count, second.into_week)
        :move(unit, move) => {
          edit rover = rovers[Int(unit)]
          day = rover.pivot_day + move.days
          reply = move_pivot(operators[rover.operator], rover.id, day_text(day))
          if day < rover.pivot_day {
            expect reply.status() == 409
          } else if day > rover.pivot_day and day > today {
            expect reply.status() == 400 and reply.text_at("error") == "future_pivot"
            expect reply.text_at("message").contains(day_text(today))
          } else {
            expect reply.status() == 200
            rover.pivot_day = day
          }
        }
        :move_listed(unit, move, reach) => {
          day = rovers[Int(unit)].pivot_day + move.days
          reply = move_near_end(operators[unit.operator], day_text(day), reach.weeks)
          if day > today {
            expect refusal(reply) == (400, "future_pivot")
          } else {
            var changed = List<Text>()
            for edit rover in rovers {
              is_listed =
                rover.operator == unit.operator and rover.is_listed(today, reach.weeks else 52)
              if is_listed and rover.pivot_day < day {
                rover.pivot_day = day
                changed.push(rover.id)
              }
            }

            expect moved(reply) == changed
          }
        }
        :correct(unit, first, last, shift) => {
          edit rover = rovers[Int(unit)]
          rover.correct(operators[rover.operator], first, last, rover.pivot_day + shift.days, today)
        }
        :set_clock(unit, to) => {
          today = rovers[Int(unit)].last_week() * 7 + 6 - to.days_left
          set_clock(day_text(today))
          operators = [log_in("ann"), log_in("bo")]
        }
        :restart(stop) => {
          match stop {
            :sigterm => scenarios.send_sigterm()
            :crash => kill()
            :power_cut => power_loss()
          }

          start([])
        }
      }

      for number, operator in operators {
        fleet = rovers.filter(rover => rover.operator == number)
        check_near_end(operator, fleet, today, none, limit)
      }
    }

    for number, operator in operators {
      fleet = rovers.filter(rover => rover.operator == number)
      for rover in fleet { check_stored(operator, rover, limit) }
      for margin in telling_margins(fleet, today) {
        check_near_end(operator, fleet, today, margin, limit)
      }
    }
  })
}

type PageSize = Int where 1 <= it <= 3

test "the lists agree with a plain scan of all readings" (actions: Actions, limit: PageSize) {
  set_time_limit(5m)
  play(actions, limit)
}

// Drawn runs tend to be short, so this one has a tie, a reading from before a move that's still
// near the end, and one that a move has left behind its window.
test "the lists agree with a plain scan as windows move past their readings" {
  play(
    [
      :post_at(:ann_1, :last_week, :first),
      :post_at(:ann_1, :last_week, :first),
      :post_at(:ann_1, :first_week, :last),
      :post_at(:bo_1, :last_week, :last),
      :post_at(:ann_3, :just_near, :first),
      :post_at(:ann_2, :just_far, :last),
      :move(:ann_1, :a_year),
      :post_at(:ann_1, :second_to_last, :midweek),
      :move(:ann_2, :a_day),
      :restart(:sigterm),
      :move(:ann_3, :a_window),  // That's in the future, until the clock has moved.
      :set_clock(:ann_3, :long_run_out),
      :move(:ann_3, :a_window),
      :post_at(:ann_3, :just_near, :first),
      :move(:ann_1, :back_a_day),
    ],
    each(1, 2),
  )
}

// The same count is posted at each setting of the clock, and has to get the same date.
test "the lists agree with a plain scan as the clock passes a window's end, and goes back" {
  var actions = List<Action>()
  for today in Today.all[..] + [:window_begins] {
    actions.extend([:set_clock(:ann_1, today), :post(:ann_2, 404, :midweek)])
  }

  play(actions, 1)
}

// Drawn runs seldom give one receiver many readings.
test "the lists agree with a plain scan when one receiver fills many pages" {
  set_time_limit(2m)
  var actions = List<Action>()
  for move in [Move.a_week, :a_year] {
    for second in Second.all {
      for place in Place.all { actions.push(:post_at(:ann_2, place, second)) }
    }

    actions.push(:move(:ann_2, move))
  }

  play(actions, 2)
}

// The clock goes back here, so the readings' times aren't in the order that they came, and the last
// one comes within the ranges of corrections that were already made.
test "the lists agree with a plain scan as corrections overlap" {
  set_time_limit(2m)
  play(
    [
      :post_at(:ann_1, :last_week, :first),
      :post_at(:bo_1, :last_week, :first),
      :set_clock(:ann_1, :just_run_out),
      :post_at(:ann_1, :first_week, :last),
      :post_at(:ann_2, :last_week, :last),
      :set_clock(:ann_1, :newly_near),
      :post_at(:ann_1, :just_near, :midweek),
      :move(:ann_1, :a_year),
      :correct(:ann_1, :at(2), :open, :same),
      :correct(:ann_1, :open, :at(1), :a_window_back),
      :correct(:ann_1, :just_after(0), :just_after(2), :a_week_back),
      :correct(:ann_1, :at(1), :at(2), :same),
      :correct(:ann_1, :just_after(1), :open, :same),
      :correct(:ann_1, :open, :open, :a_day_later),
      :restart(:crash),
      :post_at(:ann_1, :last_week, :first),
      :move(:ann_1, :a_week),
      :set_clock(:ann_1, :window_begins),
      :correct(:ann_1, :open, :open, :a_day_later),
      :post_at(:ann_1, :second_to_last, :first),
    ],
    each(1, 3),
  )
}

type Redatings = List<(Place, Edge, Edge, Shift)> where it.size <= 8

// Drawn runs seldom correct a receiver that has readings.
test "the lists agree with a plain scan as one receiver is corrected again and again" (
  steps: Redatings,
) {
  set_time_limit(5m)
  var actions = List<Action>()
  for (place, first, last, shift) in steps {
    actions.extend([:post_at(:ann_2, place, :midweek), :correct(:ann_2, first, last, shift)])
  }

  play(actions, 3)
}

// Drawn runs seldom move a fleet that's partly listed. Here corrections take a receiver off the
// list and put it back, and a listed one has a later pivot than is sent.
test "the lists agree with a plain scan as the listed receivers are moved together" {
  set_time_limit(2m)
  play(
    [
      :post_at(:bo_1, :last_week, :first),
      :post_at(:ann_1, :last_week, :first),
      :post_at(:ann_2, :just_far, :last),
      :post_at(:ann_3, :just_near, :first),
      :correct(:ann_1, :open, :open, :a_year_back),
      :move_listed(:ann_2, :a_week, :narrowest),
      :move_listed(:ann_3, :a_week, :one_more),
      :correct(:ann_1, :open, :open, :same),
      :move_listed(:ann_1, :a_year, :usual),
      :move_listed(:ann_1, :a_window, :widest),
      :restart(:power_cut),
      :set_clock(:ann_2, :just_run_out),
      :move_listed(:ann_2, :a_year, :narrowest),
      :move_listed(:ann_1, :stay, :widest),
    ],
    2,
  )
}
