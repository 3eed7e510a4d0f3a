// The routes by which operators correct readings that were dated in the wrong window.
import error
import format { Flat }
import json { Json }
import logging
import time { Date }
import server/http { Created, Reply, Request, Response, SignedIn }
import server/private_rows { Private }
import server/verbs { Verbs }
import ./access
import ./paging { PageQuery }
import ./receivers
import ./state { CorrectedBy, Correction, database, Effect, Reading, State, Terms }
import ./weeks { Pivot }

pub fn add_routes(edit router: http.Router<Text>) {
  // The largest correction needs more than the second of CPU time that a change usually gets. With
  // a time limit, these take turns with other requests instead, though other changes have to wait.
  router.with(http.Options { time_limit: 30s }, group => {
    group.write("POST /receivers/:id/corrections", make)
    group.read("POST /receivers/:id/corrections/preview", preview)
  })

  router.read("GET /receivers/:id/corrections", list)
}

const max_covered = 50_000
const max_corrections = 1_000

// A reading that a correction covers, as it is before that's made.
data Covered { key: (Text, Text), reading: Reading }

fn find_covered(state: State, viewer: access.Viewer, id: Str, terms: Terms) -> List<Covered> {
  var received = state.readings.all_by(it => it.received).under(id).from((id, terms.received_from))
  if terms.received_before is some(end) { received = received.before((id, end)) }
  rows = received.limit(max_covered + 1).to_list()
  if rows.is_empty() {
    fail error.conflict("That covers no readings.", code: "no_readings")
  }

  if rows.size > max_covered {
    fail error.conflict("That covers over {max_covered} readings.", code: "too_many_readings")
  }

  rows.map(((key, stored)) => {
    Covered { key, reading: viewer.read(stored) else panic("it has its receiver's operator") }
  })
}

fn date_against(pivot: Pivot, reading: Reading) -> Date {
  weeks.resolve(pivot, reading.week, reading.seconds).date
}

fn effect_on(covered: [Covered], pivot: Pivot) -> Effect {
  dates = covered.map(each => date_against(pivot, each.reading))
  Effect {
    covered: covered.size,
    changed: covered.count(each => {
      date_against(pivot, each.reading) != date_against(each.reading.dating_pivot(), each.reading)
    }),
    earliest: dates.min() else panic("a correction covers a reading"),
    latest: dates.max() else panic("a correction covers a reading"),
  }
}

// Returns the readings that a correction would cover, or fails with its refusal.
fn plan(state: State, viewer: access.Viewer, id: Str, terms: Terms, now: Moment) -> List<Covered> {
  receiver = access.receiver(state, viewer, id)
  if terms.pivot.start_of_day() > now { fail receivers.future_pivot(now) }
  if terms.pivot > receiver.pivot {
    fail error.conflict("That pivot is after the receiver's own.", code: "later_pivot")
  }

  covered = find_covered(state, viewer, id, terms)
  if state.corrections.count_under(id) >= max_corrections {
    fail error.conflict("This receiver has too many corrections.", code: "too_many_corrections")
  }

  covered
}

fn preview(caller: SignedIn<Text>, request: Request, id: Str, terms: Terms) -> Effect {
  now = Clock.now()
  database.read(request, state => {
    effect_on(plan(state, access.viewer_for(caller), id, terms, now), terms.pivot)
  })
}

data CorrectionResponse is Json {
  id: Text,
  terms: Flat<Terms>,
  made_at: Moment,
  effect: Flat<Effect>,
}

fn response_for(id: Str, correction: Correction) -> CorrectionResponse {
  Correction { terms, made_at, effect } = correction
  CorrectionResponse { id, terms: Flat(terms), made_at, effect: Flat(effect) }
}

// The record and all of the new dates are saved in one change, so a crash keeps all or none.
fn make(caller: SignedIn<Text>, request: Request, id: Str, terms: Terms) -> Response {
  response = database.write(request, caller, (state, tx) => {
    covered = plan(state, access.writer_for(tx), id, terms, tx.now)
    correction = Correction { terms, made_at: tx.now, effect: effect_on(covered, terms.pivot) }
    by = CorrectedBy { id: tx.new_id(), pivot: terms.pivot }
    state.corrections.insert((id, by.id), Private(tx.user_id, correction))
    for each in covered {
      state.readings.put(each.key, Private(tx.user_id, Reading { ..each.reading, correction: by }))
    }

    Created(response_for(by.id, correction)).respond()
  })

  // A repeat is logged too, since the first request may have been cut off just after it saved.
  var fields: List<(LogLine, LogLine)> = [("receiver", "{id}"), ("pivot", "{terms.pivot}")]
  if response.is_repeat { fields.push(("repeat", "true")) }
  logging.info("readings corrected", fields)
  response
}

data CorrectionsResponse { corrections: List<CorrectionResponse>, next: Text? }
CorrectionsResponse is Json { writes_null = true }

fn list(
  caller: SignedIn<Text>,
  request: Request,
  id: Str,
  query: PageQuery,
) -> CorrectionsResponse {
  database.read(request, state => {
    viewer = access.viewer_for(caller)
    _ = access.receiver(state, viewer, id)
    newest_first = state.corrections.all().under(id).reversed()
    page = newest_first.page(query.from, query.limit, ((_, correction_id), stored) => {
      response_for(correction_id, try viewer.read(stored))
    })

    CorrectionsResponse { corrections: page.items, next: page.next }
  })
}
