// The routes that tell an operator whose pivot needs moving, and move all of those. They measure to
// the end of the window that a receiver has now, so moving its pivot far enough takes it off the
// list.
import json { Json }
import time { Date }
import server/http { Request, Response, SignedIn }
import server/private_rows { Private }
import server/store
import server/verbs { Verbs }
import ./access
import ./log_lines
import ./no_query { NoQuery }
import ./paging { PageSize }
import ./readings { ReadingResponse }
import ./receivers { ReceiverResponse }
import ./state {
  database, Reading, ReadingIndexes, Receiver, State, is_reply_of_write, write_failed,
}
import ./weeks { Margin, Pivot }

pub fn add_routes(edit router: http.Router<Text>) {
  router.read("GET /near-end", list_receivers)
  router.read("GET /receivers/:id/near-end", list_readings)

  // The largest fleet may need more than the second of CPU time that a change usually gets.
  router.with(http.Options { time_limit: 30s }, group => {
    group.write("POST /near-end/move", move_listed)
  })
}

const usual_margin = 52

// A reading is near the end if it's in the last `weeks` weeks of the window.
data NearEndQuery {
  weeks: Margin = usual_margin,
  from: Text = "",
  limit: PageSize = paging.usual_size,
}

NearEndQuery is http.Query

data NearEndReading is Json { weeks_left: Int, reading: ReadingResponse }

// `pivot` is the one that the receiver has now.
fn response_for(id: Str, reading: Reading, pivot: Pivot) -> NearEndReading {
  claim result.reading == readings.response_for(id, reading)
  claim weeks.week_of(result.reading.date) + result.weeks_left == weeks.week_of(pivot) + 1023

  shown = readings.response_for(id, reading)
  NearEndReading { weeks_left: weeks.last_week(pivot) - shown.full_week, reading: shown }
}

// The week by which a reading is looked up and the week that's shown for it are worked out apart,
// and it could be left off a list if they disagreed. This proves that its one key in the index is
// its receiver with the week and seconds that are shown, and that this week is in the margin just
// when too few are left after it. Nothing calls it.
pub fn is_looked_up_as_shown(
  take indexes: ReadingIndexes,
  receiver_id: Text,
  id: Text,
  operator: Str,
  reading: Reading,
  pivot: Pivot,
  margin: Margin,
  any_key: (Text, Int, Int),
) -> ProofOnly<Bool> {
  claim result

  spec had_key = indexes.date.has(any_key)
  indexes.add_keys((receiver_id, id), Private(operator, reading))
  NearEndReading { weeks_left, reading: shown } = response_for(id, reading, pivot)
  is_its_key = any_key == (receiver_id, shown.full_week, shown.seconds)
  is_in_margin = shown.full_week >= weeks.start_of_margin(pivot, margin)
  proof_only(
    indexes.date.has(any_key) == (had_key or is_its_key) and is_in_margin == (weeks_left < margin)
  )
}

// Returns a page of one receiver's readings that are near the end, with the nearest first.
fn page_near_end(
  state: State,
  viewer: access.Viewer,
  id: Str,
  receiver: Receiver,
  margin: Margin,
  from: Str,
  limit: PageSize,
) -> store.Page<NearEndReading> {
  first_week = weeks.start_of_margin(receiver.pivot, margin)
  near_end = state.readings.all_by(it => it.date).under(id).from((id, first_week)).reversed()
  near_end.page(from, limit, ((_, reading_id), stored) => {
    response_for(reading_id, try viewer.read(stored), receiver.pivot)
  })
}

data NearEndReadingsPage { readings: List<NearEndReading>, next: Text? }
NearEndReadingsPage is Json { writes_null = true }

fn list_readings(
  caller: SignedIn<Text>,
  request: Request,
  id: Str,
  query: NearEndQuery,
) -> NearEndReadingsPage {
  database.read(request, state => {
    viewer = access.viewer_for(caller)
    receiver = access.receiver(state, viewer, id)
    page = page_near_end(state, viewer, id, receiver, query.weeks, query.from, query.limit)
    NearEndReadingsPage { readings: page.items, next: page.next }
  })
}

// `weeks_left` and `reading` are none if the receiver has no reading near the end.
data NearEndReceiver {
  receiver: ReceiverResponse,
  weeks_left: Int?,
  reading: ReadingResponse?,
  weeks_left_today: Int,
}

NearEndReceiver is Json { writes_null = true }

// Returns none if the receiver isn't listed. `nearest` is its nearest reading within the margin.
fn entry_for(
  id: Str,
  receiver: Receiver,
  nearest: NearEndReading?,
  today: Date,
  margin: Margin,
) -> NearEndReceiver? {
  spec left = weeks.week_of(receiver.pivot) + 1023 - weeks.week_of(today)
  claim (result is not none) == (nearest is not none or left < margin)
  claim if result is some(entry) {
    entry.receiver == receivers.response_for(id, receiver)
      and entry.weeks_left_today == left
      and entry.weeks_left == nearest?.weeks_left
      and entry.reading == nearest?.reading
  }

  // The harm to rule out is a window that runs out with no warning. This goes by the calendar, and
  // by the last day that the operator is shown.
  claim if time.days_between(today, weeks.window(receiver.pivot).last_day) < margin * 7 {
    result is not none
  }

  weeks_left_today = weeks.weeks_left_on(today, receiver.pivot)
  if nearest is none and weeks_left_today >= margin { return none }
  NearEndReceiver {
    receiver: receivers.response_for(id, receiver),
    weeks_left: nearest?.weeks_left,
    reading: nearest?.reading,
    weeks_left_today,
  }
}

// Returns the receiver's entry in the fleet's list, or none if it isn't listed. That shows only its
// nearest reading, so that a busy receiver can't bury the others.
fn find_entry(
  state: State,
  viewer: access.Viewer,
  id: Str,
  receiver: Receiver,
  today: Date,
  margin: Margin,
) -> NearEndReceiver? {
  found = page_near_end(state, viewer, id, receiver, margin, from: "", limit: 1)
  entry_for(id, receiver, found.items.first(), today, margin)
}

data NearEndReceiversPage { receivers: List<NearEndReceiver>, next: Text? }
NearEndReceiversPage is Json { writes_null = true }

fn list_receivers(
  caller: SignedIn<Text>,
  request: Request,
  query: NearEndQuery,
) -> NearEndReceiversPage {
  today = time.date(Clock.now())
  database.read(request, state => {
    viewer = access.viewer_for(caller)
    fleet = state.receivers.all_with_key(it => it.operator, viewer.operator())
    page = fleet.page(query.from, query.limit, (id, stored) => {
      find_entry(state, viewer, id, try viewer.read(stored), today, query.weeks)
    })

    NearEndReceiversPage { receivers: page.items, next: page.next }
  })
}

spec fn ends_soon(own: Receiver?, today: Date, margin: Margin) -> Bool {
  own is some(receiver) and weeks.week_of(receiver.pivot) + 1023 - weeks.week_of(today) < margin
}

// Returns the ids on all pages of the fleet's list, in its order.
fn listed_ids(state: State, viewer: access.Viewer, today: Date, margin: Margin) -> List<Text> {
  claim if succeeds {
    every id in result { state.receiver_of(viewer.operator(), id) is not none }
  }

  // The harm to rule out is that a receiver is left to run out.
  claim if succeeds {
    every id: Text {
      if ends_soon(state.receiver_of(viewer.operator(), id), today, margin) { result.has(id) }
    }
  }

  fleet = state.receivers.all_with_key(it => it.operator, viewer.operator()).to_list()
  var ids = List<Text>()
  for done, (id, stored) in fleet {
    invariant every i in 0..done {
      if ends_soon(viewer.read(fleet[i].1), today, margin) { ids.has(fleet[i].0) }
    }

    receiver = viewer.read(stored) else panic("a fleet has only its operator's receivers")
    if find_entry(state, viewer, id, receiver, today, margin) is not none { ids.push(id) }
  }

  ids
}

data Move is Json { pivot: Pivot, weeks: Margin = usual_margin }
data MoveResponse is Json { moved: List<Text> }

// The list is read in the change that moves it, so it can't be out of date, and a crash keeps all
// of the moves or none.
fn move_listed(caller: SignedIn<Text>, request: Request, _query: NoQuery, move: Move) -> Response {
  claim if succeeds { is_reply_of_write(result) } else { write_failed() }

  response = database.write(request, caller, (state, tx) => {
    claim identical(state.readings, (old state).readings)
    claim identical(state.corrections, (old state).corrections)
    claim if succeeds { receivers.has_begun(move.pivot, tx.now) }

    // The reply names just the receivers that changed, and those are all of the listed ones that
    // could go forward.
    claim if succeeds {
      last listed_ids returned on_list
        and last receivers.advance_pivots returned named
        and identical(result, http.json_of(200, MoveResponse { moved: named }))
        and receivers.moves_only(old state, state, tx.user_id, named, move.pivot)
        and every id: Text {
          named.has(id)
            == (on_list.has(id) and receivers.is_behind(old state, tx.user_id, id, move.pivot))
        }
    }

    // This is the list's own clock. `tx.now` is ahead of it just after it has been set back.
    today = time.date(Clock.now())
    listed = listed_ids(state, access.writer_for(tx), today, move.weeks)
    moved = receivers.advance_pivots(edit state, tx, listed, move.pivot)
    http.json_of(200, MoveResponse { moved })
  }) catch e {
    if e.code == "future_pivot" { log_lines.pivot_refused(none, move.pivot) }
    fail e
  }

  // A repeat doesn't run the change, so only the reply says which receivers it moved.
  body = response.bytes()?.utf8() else panic("the reply is JSON")
  reply = json.try_decode<MoveResponse>(body) else panic("the reply is a MoveResponse")
  for id in reply.moved { log_lines.pivot_set(id, move.pivot, response.is_repeat) }
  response
}
