// The routes by which receivers post readings, and operators see them.
import json { Json }
import logging
import time { Date, TimeOfDay }
import server/http { Created, Later, Reply, Request, Response, SignedIn }
import server/private_rows { Private }
import server/verbs { Verbs }
import ./access
import ./log_lines
import ./paging { PageSize }
import ./state { CorrectedBy, database, is_by_key_of, is_reply_of_write, Reading, write_failed }
import ./weeks { Pivot, SecondsIntoWeek, WeekCount }

pub fn add_routes(edit router: http.Router<Text>) {
  // A receiver may hang up without waiting for the reply, and a busy server still has to save it.
  for_devices = http.Options { caller_kinds: ["team_key"], slow: :finish }
  router.with(for_devices, group => group.write("POST /readings", post))
  router.read("GET /receivers/:id/readings", list)
}

pub data ReadingResponse {
  id: Text,
  week: WeekCount,
  seconds: SecondsIntoWeek,
  received_at: Moment,
  pivot: Pivot,
  full_week: Int,
  date: Date,
  time: TimeOfDay,
  correction: Text?,
}

pub ReadingResponse is Json { writes_null = true }

pub fn response_for(id: Str, reading: Reading) -> ReadingResponse {
  claim result.week == reading.week and result.seconds == reading.seconds
  claim match reading.correction {
    some(by) => result.pivot == by.pivot and result.correction == by.id
    none => result.pivot == reading.pivot and result.correction is none
  }

  claim weeks.week_of(result.pivot) <= result.full_week < weeks.week_of(result.pivot) + 1024
  claim result.full_week % 1024 == result.week
  claim weeks.week_of(result.date) == result.full_week
  claim weeks.ms_into_week(result.date, result.time) == result.seconds * 1000

  Reading { week, seconds, received_at, .. } = reading
  pivot = reading.dating_pivot()
  resolved = weeks.resolve(pivot, week, seconds)
  ReadingResponse {
    id,
    week,
    seconds,
    received_at,
    pivot,
    full_week: resolved.full_week,
    date: resolved.date,
    time: resolved.time,
    correction: reading.correction?.id,
  }
}

// A reading holds the server's clock only as `received_at`, and that can't change its date.
pub proof fn clock_is_ignored(id: Str, reading: Reading, other_time: Moment) {
  claim response_for(id, Reading { ..reading, received_at: other_time })
    == ReadingResponse { ..response_for(id, reading), received_at: other_time }
}

// The harm to rule out is that a range that's too wide spoils dates that were right. A reading
// that's already dated within a correction's window keeps that date.
pub proof fn date_in_window_is_kept(id: Str, reading: Reading, by: CorrectedBy) {
  require weeks.week_of(by.pivot)
    <= response_for(id, reading).full_week
    < weeks.week_of(by.pivot) + 1024
  claim response_for(id, Reading { ..reading, correction: by }).date
    == response_for(id, reading).date
}

data NewReading is Json { week: WeekCount, seconds: SecondsIntoWeek }

// The body is read late, so that a refusal can be logged with the receiver's id.
fn post(caller: SignedIn<Text>, request: Request, body: Later<NewReading>) -> Response {
  // A body that can be read goes to `save` as it is, and no other does.
  claim after Later<NewReading>.read returned _ { save called }
  claim before save(_, _, _, new) { last Later<NewReading>.read returned sent and sent == new }
  claim if succeeds { last save returned saved and identical(result, saved) }

  // The harm to rule out is that a reading goes missing with nothing in the log.
  claim if fails {
    after access.device_for(_) returned _ { logging.warn called }
  }

  device = access.device_for(caller)
  log_lines.watch_post(device.receiver_id, () => save(caller, request, device, body.read()))
}

fn save(
  caller: SignedIn<Text>,
  request: Request,
  device: access.Device,
  new: NewReading,
) -> Response {
  claim if succeeds { is_reply_of_write(result) } else { write_failed() }

  database.write(request, caller, (state, tx) => {
    // The receiver's key is all that it takes. That adds one reading, under that receiver and with
    // the numbers that were sent, and the reply shows it.
    claim succeeds == is_by_key_of(old tx, device.receiver_id)
    claim if succeeds {
      any id: Text {
        key = (device.receiver_id, id)
        (old state).readings.row(key) is none
          and state.readings.differs_only_at((old state).readings, key)
          and state.reading_at(key) is some(stored)
          and stored.week == new.week
          and stored.seconds == new.seconds
          and identical(result, Created(response_for(id, stored)).respond())
      }
    }

    device.confirm(tx)
    (operator, pivot) = device.operator_and_pivot(state)
    id = tx.new_id()
    reading = Reading { week: new.week, seconds: new.seconds, received_at: tx.now, pivot }
    state.readings.insert((device.receiver_id, id), Private(operator, reading))
    prove state.reading_at((device.receiver_id, id)) == reading
    Created(response_for(id, reading)).respond()
  })
}

data ReadingsResponse { readings: List<ReadingResponse>, next: Text? }
ReadingsResponse is Json { writes_null = true }

// Which pivot a list resolves its readings against: that of each one's correction if it has one,
// the one that each arrived under, or the one that the receiver has now.
type WhichPivot = corrected | original | current

data ListQuery is http.Query {
  pivot: WhichPivot = :corrected,
  from: Text = "",
  limit: PageSize = paging.usual_size,
}

fn list(caller: SignedIn<Text>, request: Request, id: Str, query: ListQuery) -> ReadingsResponse {
  database.read(request, state => {
    viewer = access.viewer_for(caller)
    receiver = access.receiver(state, viewer, id)
    newest_first = state.readings.all().under(id).reversed()
    page = newest_first.page(query.from, query.limit, ((_, reading_id), stored) => {
      reading = try viewer.read(stored)
      match query.pivot {
        :corrected => response_for(reading_id, reading)
        :original => response_for(reading_id, reading.as_accepted())
        :current =>
          response_for(reading_id, Reading { ..reading.as_accepted(), pivot: receiver.pivot })
      }
    })

    ReadingsResponse { readings: page.items, next: page.next }
  })
}
