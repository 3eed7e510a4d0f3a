// The routes by which operators correct readings that were dated in the wrong window.
import error
import format { Flat }
import json { Json }
import logging
import time { Date }
import server/http { Created, Reply, Request, Response, SignedIn }
import server/private_rows { Private }
import server/verbs { Verbs }
import ./access
import ./log_lines
import ./no_query { NoQuery }
import ./paging { PageQuery }
import ./receivers
import ./state {
  CorrectedBy, Correction, database, Effect, is_reply_of_write, Reading, State, Terms, write_failed,
}
import ./weeks { Pivot }

pub fn add_routes(edit router: http.Router<Text>) {
  // The largest correction needs more than the second of CPU time that a change usually gets. With
  // a time limit, these take turns with other requests instead, though other changes have to wait.
  router.with(http.Options { time_limit: 30s }, group => {
    group.write("POST /receivers/:id/corrections", make)
    group.read("POST /receivers/:id/corrections/preview", preview)
  })

  router.read("GET /receivers/:id/corrections", list)
}

const max_covered = 50_000
const max_corrections = 1_000

// A reading that a correction covers, as it is before that's made.
data Covered { key: (Text, Text), reading: Reading }

spec fn is_covered(state: State, operator: Str, id: Str, terms: Terms, each: Covered) -> Bool {
  each.key.0 == id
    and state.readings.row(each.key)?.owner == operator
    and state.reading_at(each.key) == each.reading
    and terms.covers(each.reading)
}

fn find_covered(state: State, viewer: access.Viewer, id: Str, terms: Terms) -> List<Covered> {
  claim if succeeds { 1 <= result.size <= 50_000 }
  claim if succeeds {
    every each in result { is_covered(state, viewer.operator(), id, terms, each) }
  }

  var received = state.readings.all_by(it => it.received).under(id).from((id, terms.received_from))
  if terms.received_before is some(end) { received = received.before((id, end)) }
  rows = received.limit(max_covered + 1).to_list()
  if rows.is_empty() {
    fail error.conflict("That covers no readings.", code: "no_readings")
  }

  if rows.size > max_covered {
    fail error.conflict("That covers over {max_covered} readings.", code: "too_many_readings")
  }

  var covered = List<Covered>()
  for (key, stored) in rows {
    reading = viewer.read(stored) else panic("a reading has its receiver's operator")

    // A proof can't follow an index on disk.
    if key.0 != id or not terms.covers(reading) { panic("the index only finds those in the range") }
    covered.push(Covered { key, reading })
  }

  covered
}

fn date_against(pivot: Pivot, reading: Reading) -> Date {
  weeks.resolve(pivot, reading.week, reading.seconds).date
}

fn effect_on(covered: [Covered], pivot: Pivot) -> Effect {
  dates = covered.map(each => date_against(pivot, each.reading))
  Effect {
    covered: covered.size,
    changed: covered.count(each => {
      date_against(pivot, each.reading) != date_against(each.reading.dating_pivot(), each.reading)
    }),
    earliest: dates.min() else panic("a correction covers a reading"),
    latest: dates.max() else panic("a correction covers a reading"),
  }
}

// Returns the readings that a correction would cover, or fails with its refusal.
fn plan(state: State, viewer: access.Viewer, id: Text, terms: Terms, now: Moment) -> List<Covered> {
  claim if succeeds {
    state.receiver_of(viewer.operator(), id) is some(own)
      and terms.pivot <= own.pivot
      and terms.pivot.start_of_day() <= now
      and state.corrections.count_in(:under(id)) < 1_000
      and 1 <= result.size <= 50_000
  }

  claim if succeeds {
    every each in result { is_covered(state, viewer.operator(), id, terms, each) }
  }

  receiver = access.receiver(state, viewer, id)
  receivers.check_not_future(terms.pivot, now)
  if terms.pivot > receiver.pivot {
    fail error.conflict("That pivot is after the receiver's own.", code: "later_pivot")
  }

  covered = find_covered(state, viewer, id, terms)
  if state.corrections.count_under(id) >= max_corrections {
    fail error.conflict("This receiver has too many corrections.", code: "too_many_corrections")
  }

  covered
}

fn preview(
  caller: SignedIn<Text>,
  request: Request,
  id: Str,
  _query: NoQuery,
  terms: Terms,
) -> Effect {
  now = Clock.now()
  database.read(request, state => {
    effect_on(plan(state, access.viewer_for(caller), id, terms, now), terms.pivot)
  })
}

data CorrectionResponse is Json {
  id: Text,
  terms: Flat<Terms>,
  made_at: Moment,
  effect: Flat<Effect>,
}

fn response_for(id: Str, correction: Correction) -> CorrectionResponse {
  Correction { terms, made_at, effect } = correction
  CorrectionResponse { id, terms: Flat(terms), made_at, effect: Flat(effect) }
}

// Whether the row is as it was, or else is one that the correction covers, and has only gained
// `by`.
spec fn is_kept_or_redated(
  was: State,
  now: State,
  key: (Text, Text),
  operator: Str,
  id: Str,
  terms: Terms,
  by: CorrectedBy,
) -> Bool {
  identical(now.readings.row(key), was.readings.row(key))
    or (was.reading_at(key) is some(reading)
      and is_covered(was, operator, id, terms, Covered { key, reading })
      and now.readings.row(key)?.owner == operator
      and now.reading_at(key) == Reading { ..reading, correction: by })
}

fn redate(
  edit state: State,
  operator: Str,
  id: Str,
  terms: Terms,
  covered: [Covered],
  by: CorrectedBy,
) {
  proved require every each in covered { is_covered(state, operator, id, terms, each) }
  claim every each in covered { state.reading_at(each.key)?.correction == by }
  claim every key: (Text, Text) {
    is_kept_or_redated(old state, state, key, operator, id, terms, by)
  }

  for done, each in covered {
    invariant every i in 0..done { state.reading_at(covered[i].key)?.correction == by }
    invariant every key: (Text, Text) {
      is_kept_or_redated(old state, state, key, operator, id, terms, by)
    }

    state.readings.put(each.key, Private(operator, Reading { ..each.reading, correction: by }))
  }
}

// The record and all of the new dates are saved in one change, so a crash keeps all or none.
fn make(
  caller: SignedIn<Text>,
  request: Request,
  id: Str,
  _query: NoQuery,
  terms: Terms,
) -> Response {
  claim if succeeds { is_reply_of_write(result) } else { write_failed() }
  claim if succeeds { logging.info called }

  response = database.write(request, caller, (state, tx) => {
    // It adds one record, with the terms that were sent, and the reply shows that.
    claim identical(state.receivers, (old state).receivers)
    claim if succeeds {
      any correction_id: Text {
        key = (id, correction_id)
        (old state).corrections.row(key) is none
          and state.corrections.differs_only_at((old state).corrections, key)
          and state.correction_at(key) is some(made)
          and made.terms == terms
          and made.made_at == tx.now
          and identical(result, Created(response_for(correction_id, made)).respond())
      }
    }

    covered = plan(state, access.writer_for(tx), id, terms, tx.now)
    correction = Correction { terms, made_at: tx.now, effect: effect_on(covered, terms.pivot) }
    by = CorrectedBy { id: tx.new_id(), pivot: terms.pivot }
    state.corrections.insert((id, by.id), Private(tx.user_id, correction))
    redate(edit state, tx.user_id, id, terms, covered, by)
    prove state.correction_at((id, by.id)) == correction
    Created(response_for(by.id, correction)).respond()
  })

  log_lines.readings_corrected(id, terms.pivot, response.is_repeat)
  response
}

data CorrectionsResponse { corrections: List<CorrectionResponse>, next: Text? }
CorrectionsResponse is Json { writes_null = true }

fn list(
  caller: SignedIn<Text>,
  request: Request,
  id: Str,
  query: PageQuery,
) -> CorrectionsResponse {
  database.read(request, state => {
    viewer = access.viewer_for(caller)
    _ = access.receiver(state, viewer, id)
    newest_first = state.corrections.all().under(id).reversed()
    page = newest_first.page(query.from, query.limit, ((_, correction_id), stored) => {
      response_for(correction_id, try viewer.read(stored))
    })

    CorrectionsResponse { corrections: page.items, next: page.next }
  })
}
