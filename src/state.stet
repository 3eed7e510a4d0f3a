// The stored data, and the rules that every change to it follows. Each change is synced to disk
// before its response is sent.
import server/private_rows { Private }
import server/saved_state { Tx }
import server/store
import ./weeks { Pivot }

pub type Name = Text where 1 <= it.char_count() <= 200

pub data Receiver { name: Name, pivot: Pivot }

// Returns false if `pivot` is too early. The same date is accepted, so that a retry succeeds.
pub fn Receiver.move_pivot(edit self, pivot: Pivot) -> Bool {
  claim result == (pivot.day_number() >= old @pivot.day_number())
  claim @pivot == if result { pivot } else { old @pivot }

  if pivot < @pivot { return false }
  @pivot = pivot
  true
}

pub data ReceiverIndexes { operator: store.Index<Text> }

pub ReceiverIndexes is store.Indexes<Text, Private<Receiver>> {
  fn add_keys(edit self, _id: Text, stored: Private<Receiver>) { @operator.add(stored.owner) }
}

// Each row's owner is an operator, and handlers can only look inside one through access.stet.
pub type State {
  pub receivers: store.Table<Text, Private<Receiver>, store.InMemory, ReceiverIndexes> =
    store.Table(),
}

pub State is store.Tables

pub const database = saved_state.Database<State>.new()

const max_receivers = 10_000

pub State is saved_state.Stored {
  keeps_members = true

  // This runs after every change. If a rule is broken, nothing is saved.
  fn rules(before: State, after: State, edit tx: Tx) {
    // A new table won't compile until it's listed here.
    State { receivers } = after

    only_own_receivers = receivers.all_old_rows(before.receivers, row => row.owner == tx.user_id)
      and receivers.all_new_values(before.receivers, row => row.owner, id => id == tx.user_id)
    kept_own_receivers = tx.keeps_rule("only its operator changes a receiver", only_own_receivers)
    proved require kept_own_receivers

    // Removing a receiver and adding it again would be a way back, so that's ruled out too.
    pivots_move_forward = receivers.all_changes(before.receivers, (_, old_row, new_row) => {
      earlier = old_row else return true
      later = new_row else return false
      reader = private_rows.read_as(earlier.owner)
      earlier.read(reader) is some(was)
        and later.read(reader) is some(now)
        and was.pivot <= now.pivot
    })

    kept_pivots = tx.keeps_rule("a pivot only moves forward", pivots_move_forward)
    proved require kept_pivots

    // A request may go over a quota, so this has a message, which is sent with a 409.
    fleet_fits = receivers.all_new_values(
      before.receivers,
      row => row.owner,
      operator => receivers.count_by(it => it.operator, operator) <= max_receivers,
    )
    tx.guard_rule(
      "a fleet is within its quota",
      fleet_fits,
      message: "You have too many receivers.",
    )
  }
}
