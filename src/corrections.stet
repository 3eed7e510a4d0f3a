// The routes by which operators correct readings that were dated in the wrong window.
import error
import time { Date }
import server/http { Request, SignedIn }
import server/verbs { Verbs }
import ./access
import ./receivers
import ./state { database, Effect, Reading, State, Terms }
import ./weeks { Pivot }

pub fn add_routes(edit router: http.Router<Text>) {
  router.read("POST /receivers/:id/corrections/preview", preview)
}

const max_covered = 50_000

// A reading that a correction covers, as it is before that's made.
data Covered { key: (Text, Text), reading: Reading }

fn find_covered(state: State, viewer: access.Viewer, id: Str, terms: Terms) -> List<Covered> {
  var received = state.readings.all_by(it => it.received).under(id).from((id, terms.received_from))
  if terms.received_before is some(end) { received = received.before((id, end)) }
  rows = received.limit(max_covered + 1).to_list()
  if rows.is_empty() {
    fail error.conflict("That covers no readings.", code: "no_readings")
  }

  if rows.size > max_covered {
    fail error.conflict("That covers over {max_covered} readings.", code: "too_many_readings")
  }

  rows.map(((key, stored)) => {
    Covered { key, reading: viewer.read(stored) else panic("it has its receiver's operator") }
  })
}

fn date_against(pivot: Pivot, reading: Reading) -> Date {
  weeks.resolve(pivot, reading.week, reading.seconds).date
}

fn effect_on(covered: [Covered], pivot: Pivot) -> Effect {
  dates = covered.map(each => date_against(pivot, each.reading))
  Effect {
    covered: covered.size,
    changed: covered.count(each => {
      date_against(pivot, each.reading) != date_against(each.reading.pivot, each.reading)
    }),
    earliest: dates.min() else panic("a correction covers a reading"),
    latest: dates.max() else panic("a correction covers a reading"),
  }
}

// Returns the readings that a correction would cover, or fails with its refusal.
fn plan(state: State, viewer: access.Viewer, id: Str, terms: Terms, now: Moment) -> List<Covered> {
  receiver = access.receiver(state, viewer, id)
  if terms.pivot.start_of_day() > now { fail receivers.future_pivot(now) }
  if terms.pivot > receiver.pivot {
    fail error.conflict("That pivot is after the receiver's own.", code: "later_pivot")
  }

  find_covered(state, viewer, id, terms)
}

fn preview(caller: SignedIn<Text>, request: Request, id: Str, terms: Terms) -> Effect {
  now = Clock.now()
  database.read(request, state => {
    effect_on(plan(state, access.viewer_for(caller), id, terms, now), terms.pivot)
  })
}
