// The stored data, and the rules that every change to it follows. Each change is synced to disk
// before its response is sent.
import error
import json { Json }
import time { Date }
import server/api_keys
import server/http
import server/private_rows { Private }
import server/saved_state { Tx }
import server/store
import ./weeks { Pivot, SecondsIntoWeek, WeekCount }

pub type Name = Text where 1 <= it.char_count() <= 200

pub data Receiver { name: Name, pivot: Pivot }

// Returns false if `pivot` is too early. The same date is accepted, so that a retry succeeds.
pub fn Receiver.set_pivot_unless_earlier(edit self, pivot: Pivot) -> Bool {
  claim result == (pivot.day_number() >= old @pivot.day_number())
  claim @pivot == if result { pivot } else { old @pivot }

  if pivot < @pivot { return false }
  @pivot = pivot
  true
}

pub data ReceiverIndexes { operator: store.Index<Text> }

pub ReceiverIndexes is store.Indexes<Text, Private<Receiver>> {
  fn add_keys(edit self, _id: Text, stored: Private<Receiver>) { @operator.add(stored.owner) }
}

// What a receiver reported, and the pivot that it had then. Only `correction` ever changes.
pub data Reading {
  week: WeekCount,
  seconds: SecondsIntoWeek,
  received_at: Moment,
  pivot: Pivot,
  correction: CorrectedBy? = none,
}

// The last correction that covered a reading. Its pivot is repeated here for the index of dates.
pub data CorrectedBy { id: Text, pivot: Pivot }

// The pivot that its date is worked out from.
pub fn Reading.dating_pivot(self) -> Pivot { @correction?.pivot else @pivot }

pub fn Reading.as_accepted(self) -> Reading {
  claim result.week == @week and result.seconds == @seconds and result.pivot == @pivot
  claim result.received_at == @received_at and result.correction is none

  Reading { ..self, correction: none }
}

pub data ReadingIndexes {
  // By the receiver's id, the full week and the seconds into it.
  date: store.Index<(Text, Int, Int)>,

  // By the receiver's id and the time. That's not the order of the ids, if the clock was set back.
  received: store.Index<(Text, Moment)>,
}

pub ReadingIndexes is store.Indexes<(Text, Text), Private<Reading>> {
  fn add_keys(edit self, key: (Text, Text), stored: Private<Reading>) {
    reading = stored.read_for_index(@date)
    @date.add((key.0, weeks.full_week(reading.dating_pivot(), reading.week), reading.seconds))
    @received.add((key.0, reading.received_at))
  }
}

pub type Reason = Text where 1 <= it.char_count() <= 200

// What an operator asks a correction to do.
pub data Terms { received_from: Moment, received_before: Moment?, pivot: Pivot, reason: Reason }
  where is_before(received_from, received_before), "received_before must be after received_from"

pub Terms is Json { writes_null = true }

pub fn Terms.covers(self, reading: Reading) -> Bool {
  spec at = reading.received_at
  claim result == (at >= @received_from and not (@received_before is some(end) and at >= end))

  @received_from <= reading.received_at and is_before(reading.received_at, @received_before)
}

// A range with no end goes on forever.
fn is_before(moment: Moment, end: Moment?) -> Bool { moment < (end else return true) }

// What a correction does to the readings that it covers.
pub data Effect { covered: Int, changed: Int, earliest: Date, latest: Date }
pub Effect is Json

pub data Correction { terms: Terms, made_at: Moment, effect: Effect }

// Each row's owner is an operator, and handlers can only look inside one through access.stet.
pub type State {
  pub receivers: store.Table<Text, Private<Receiver>, store.InMemory, ReceiverIndexes> =
    store.Table(),

  // By the receiver's id and the reading's. These only ever grow, so they aren't kept in memory.
  pub readings: store.Table<(Text, Text), Private<Reading>, store.OnDisk, ReadingIndexes> =
    store.Table(),

  // By the receiver's id and the correction's.
  pub corrections: store.Table<(Text, Text), Private<Correction>, store.OnDisk> = store.Table(),
}

pub State is store.Tables

// The claims read rows with these three. This one is none if the receiver is someone else's.
pub spec fn State.receiver_of(self, operator: Str, id: Text) -> Receiver? {
  (try @receivers.row(id)).read(private_rows.read_as(operator))
}

pub spec fn State.reading_at(self, key: (Text, Text)) -> Reading? {
  stored = try @readings.row(key)
  stored.read(private_rows.read_as(stored.owner))
}

pub spec fn State.correction_at(self, key: (Text, Text)) -> Correction? {
  stored = try @corrections.row(key)
  stored.read(private_rows.read_as(stored.owner))
}

pub const database = saved_state.Database<State>.new()

// A handler claims these, so that it can't skip its change or hide how that ended.
pub spec fn is_reply_of_write(reply: http.Response) -> Bool {
  last saved_state.Database.write returned saved and identical(reply, saved)
}

pub spec fn write_failed() -> Bool { saved_state.Database.write failed _ }

// Whether the change is made with the key that the receiver has now. To server/api_keys, a receiver
// is a team, and a caller who sends its key is named after that key.
//
// This is here, and not in access.stet, because `State.rules` tests it whatever a handler has done.
// Handlers reach it through `access.Device.confirm`.
pub fn is_by_key_of(tx: Tx, receiver_id: Str) -> Bool {
  keys = api_keys.list(tx.members, :team(receiver_id))
  keys.map(key => (key.revoked, "key:{key.id}")).has((false, tx.user_id))
}

const max_receivers = 10_000
const max_readings = 20_000_000  // That's about two a minute, for a whole window.

const fleet_is_full: Literal = "You have too many receivers."

// How many more receivers the operator may have. That's negative if they're over the quota.
fn State.room_in_fleet(self, operator: Str) -> Int {
  max_receivers - @receivers.count_by(it => it.operator, operator)
}

// Returns the refusal that the fleet's quota would give one more receiver, or none if there's room.
pub fn State.full_fleet_refusal(self, operator: Str) -> error.Error? {
  if @room_in_fleet(operator) > 0 { none } else { error.conflict("{fleet_is_full}") }
}

pub State is saved_state.Stored {
  keeps_members = true

  // This runs after every change. If a rule is broken, nothing is saved.
  fn rules(before: State, after: State, edit tx: Tx) {
    // The tests can only afford a small quota on readings, so these say that every change gets that
    // same rule, with the real number.
    claim guard_readings_quota called
    claim before guard_readings_quota(was, now, _, limit) {
      identical(was, before) and identical(now, after) and limit == 20_000_000
    }

    // A new table won't compile until it's listed here.
    State { receivers: _, readings: _, corrections: _ } = after

    // Each `proved require` says that no route can break the rule above it. That only works here,
    // and not in a helper.
    var kept =
      tx.keeps_rule("only its operator changes a receiver", only_own_receivers(before, after, tx))
    proved require kept

    kept = tx.keeps_rule("a pivot only moves forward", pivots_move_forward(before, after))
    proved require kept

    kept = tx.keeps_rule("no new pivot is after today", new_pivots_have_begun(before, after, tx))
    proved require kept

    kept =
      tx.keeps_rule("what arrived is never changed or removed", arrivals_are_fixed(before, after))
    proved require kept

    kept = tx.keeps_rule(
      "a new reading has its receiver's operator and pivot",
      new_readings_match(before, after),
    )
    proved require kept

    kept = tx.keeps_rule(
      "only a receiver's own key adds its readings",
      sent_by_receiver(before, after, tx),
    )
    proved require kept

    kept = tx.keeps_rule(
      "only a new correction that covers it re-dates a reading",
      edits_are_covered(before, after),
    )
    proved require kept

    kept = tx.keeps_rule(
      "a correction is never changed or removed",
      corrections_are_fixed(before, after),
    )
    proved require kept

    kept = tx.keeps_rule(
      "only its operator corrects a receiver, and to no later pivot",
      corrections_are_allowed(before, after, tx),
    )
    proved require kept

    // A request may go over a quota, so these aren't proved. Each has a message, for its 409.
    guard_fleet_quota(before, after, edit tx)
    guard_readings_quota(before, after, edit tx, max_readings)
  }
}

// Returns none if the row is missing or someone else's. This is for the rules alone, and the claim
// on `read_as` in main.stet fails if a handler reaches it.
fn row_of<T: Copy + Owned>(operator: Str, row: Private<T>?) -> read T? {
  (try row).read(private_rows.read_as(operator))
}

// Whether a row that was already stored is still there, has the same owner, and changed only as
// `is_allowed` says. Any new row passes.
fn stays<T: Copy + Owned>(
  old_row: Private<T>?,
  new_row: Private<T>?,
  is_allowed: fn(T, T) -> Bool,
) -> Bool {
  owner = old_row?.owner else return true
  row_of(owner, old_row) is some(was)
    and row_of(owner, new_row) is some(now)
    and is_allowed(was, now)
}

fn only_own_receivers(before: State, after: State, tx: Tx) -> Bool {
  after.receivers.all_old_rows(before.receivers, row => row.owner == tx.user_id)
    and after.receivers.all_new_values(before.receivers, row => row.owner, id => id == tx.user_id)
}

// Removing a receiver and adding it again would be a way back, so that's ruled out too.
fn pivots_move_forward(before: State, after: State) -> Bool {
  after.receivers.all_changes(before.receivers, (_, old_row, new_row) => {
    stays(old_row, new_row, (was, now) => was.pivot <= now.pivot)
  })
}

// A receiver may have been stored with a future pivot before this rule, and can keep that.
fn new_pivots_have_begun(before: State, after: State, tx: Tx) -> Bool {
  after.receivers.all_changes(before.receivers, (_, old_row, new_row) => {
    owner = new_row?.owner else return true
    row_of(owner, new_row) is some(now)
      and (now.pivot.start_of_day() <= tx.now or row_of(owner, old_row)?.pivot == now.pivot)
  })
}

fn arrivals_are_fixed(before: State, after: State) -> Bool {
  after.readings.all_changes(before.readings, (_, old_row, new_row) => {
    stays(old_row, new_row, (was, now) => was.as_accepted() == now.as_accepted())
  })
}

fn new_readings_match(before: State, after: State) -> Bool {
  after.readings.all_changes(before.readings, ((receiver_id, _), old_row, new_row) => {
    if old_row is not none { return true }
    owner = new_row?.owner else return true
    row_of(owner, new_row) is some(reading)
      and row_of(owner, after.receivers.get(receiver_id)) is some(receiver)
      and reading.pivot == receiver.pivot
      and reading.correction is none
  })
}

fn sent_by_receiver(before: State, after: State, tx: Tx) -> Bool {
  after.readings.all_changes(before.readings, ((receiver_id, _), old_row, _) => {
    old_row is not none or is_by_key_of(tx, receiver_id)
  })
}

fn edits_are_covered(before: State, after: State) -> Bool {
  after.readings.all_changes(before.readings, ((receiver_id, _), old_row, new_row) => {
    if old_row is none { return true }
    owner = new_row?.owner else return true
    row_of(owner, new_row) is some(reading)
      and reading.correction is some(by)
      and not before.corrections.has((receiver_id, by.id))
      and row_of(owner, after.corrections.get((receiver_id, by.id))) is some(correction)
      and correction.terms.covers(reading)
      and correction.terms.pivot == by.pivot
  })
}

fn corrections_are_fixed(before: State, after: State) -> Bool {
  after.corrections.all_old_rows(before.corrections, _ => false)
}

fn corrections_are_allowed(before: State, after: State, tx: Tx) -> Bool {
  after.corrections.all_changes(before.corrections, ((receiver_id, _), _, new_row) => {
    if new_row is none { return true }
    row_of(tx.user_id, new_row) is some(correction)
      and row_of(tx.user_id, after.receivers.get(receiver_id)) is some(receiver)
      and correction.terms.pivot <= receiver.pivot
      and correction.terms.pivot.start_of_day() <= tx.now
  })
}

fn guard_fleet_quota(before: State, after: State, edit tx: Tx) {
  fleets_fit = after.receivers.all_new_values(
    before.receivers,
    row => row.owner,
    operator => after.room_in_fleet(operator) >= 0,
  )

  tx.guard_rule("a fleet is within its quota", fleets_fit, message: fleet_is_full)
}

// Refuses the change if a receiver that was given a reading has more than `limit` of them.
fn guard_readings_quota(before: State, after: State, edit tx: Tx, limit: Int) {
  readings_fit = after.readings.all_changes(before.readings, ((receiver_id, _), old_row, _) => {
    old_row is not none or after.readings.count_under(receiver_id) <= limit
  })

  tx.guard_rule(
    "a receiver is within its quota",
    readings_fit,
    message: "This receiver has too many readings.",
  )
}
