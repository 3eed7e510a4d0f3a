// Runs the server on data that was written with the types that it had before corrections.
import time { Date }
import server/http { Anyone, NoLimit, Request, Response, SignedIn }
import server/members
import server/private_rows { Private }
import server/saved_state
import server/saved_state_disk
import server/scenarios { kill, send_sigterm, start }
import server/store
import server/verbs { Verbs }
import ./clients { ann_on_january_7, correct, move_pivot, terms }
import ./main as registry
import ./state { Receiver, ReceiverIndexes }
import ./weeks { Pivot, SecondsIntoWeek, WeekCount }

data Reading { week: WeekCount, seconds: SecondsIntoWeek, received_at: Moment, pivot: Pivot }
data ReadingIndexes { date: store.Index<(Text, Int, Int)> }

ReadingIndexes is store.Indexes<(Text, Text), Private<Reading>> {
  fn add_keys(edit self, key: (Text, Text), stored: Private<Reading>) {
    reading = stored.read_for_index(@date)
    @date.add((key.0, weeks.full_week(reading.pivot, reading.week), reading.seconds))
  }
}

type State {
  receivers: store.Table<Text, Private<Receiver>, store.InMemory, ReceiverIndexes> = store.Table(),
  readings: store.Table<(Text, Text), Private<Reading>, store.OnDisk, ReadingIndexes> =
    store.Table(),
}

State is store.Tables

State is saved_state.Stored {
  keeps_members = true

  fn rules(_before: State, _after: State, edit _tx: saved_state.Tx) {}
}

const old_database = saved_state.Database<State>.new()

fn join(_: Anyone<NoLimit>, request: Request) -> Response {
  members.sign_up_by_name(request, old_database)
}

// Adds a receiver with the pivot 2007-01-01 and a reading of week 400, and replies with its id.
fn add_old_rows(caller: SignedIn<Text>, request: Request) -> Response {
  old_database.write(request, caller, (state, tx) => {
    pivot: Pivot = Date.of(2007, 1, 1) else panic("that's a date")
    id = tx.new_id()
    state.receivers.insert(id, Private(tx.user_id, Receiver { name: "rover", pivot }))
    reading = Reading { week: 400, seconds: 0, received_at: tx.now, pivot }
    state.readings.insert((id, tx.new_id()), Private(tx.user_id, reading))
    http.text(201, id)
  })
}

fn add_old_routes(edit router: http.Router<Text>) {
  router.with(members.slow, group => group.write("POST /join", join))
  router.write("POST /old-rows", add_old_rows)
}

fn serve_old() {
  with saved_state.Store = saved_state_disk.open(old_database) {
    http.serve(
      "127.0.0.1",
      scenarios.port,
      http.Config {},
      request => members.identify_caller(request, old_database.members()),
      http.coded_errors,
      add_old_routes,
      store: old_database.upkeep(),
    )
  }
}

fn either_build() -> u8 {
  if Env.get("BUILD") != "old" { return registry.main() }
  serve_old() catch _ { return 1 }
  0
}

test "a reading that was stored before corrections is listed, and can be corrected" with scenarios {
  scenarios.run(either_build, settings: ["BUILD=old"], () => {
    ann = ann_on_january_7()
    id = ann.post("/old-rows", "").body
    if each(true, false) { kill() } else { send_sigterm() }
    start(["BUILD=new"])

    stored = ann.get("/receivers/{id}/readings")
    expect stored.text_at("readings.0.date") == "2007-04-22"
    expect stored.json_at("readings.0.correction") == "null"

    expect move_pivot(ann, id, "2026-01-01").status() == 200
    expect correct(ann, id, terms("2027-01-07T00:00:00Z", "2026-01-01")).status() == 201
    expect ann.get("/receivers/{id}/readings").text_at("readings.0.date") == "2026-12-06"
    expect ann.get("/receivers/{id}/readings?pivot=original").body == stored.body
    near = ann.get("/receivers/{id}/near-end?weeks=1024")
    expect near.int_at("readings.size") == 1 and near.int_at("readings.0.weeks_left") == 974
  })
}
