// The stored data, and the rules that every change to it has to pass.
import server/saved_state { Tx }
import server/store
import ./access
import ./school { Room }

pub type State { pub rooms: store.Table<Text, Room> = store.Table() }
pub State is store.Tables

pub const database = saved_state.Database<State>.new()

pub State is saved_state.Stored {
  keeps_members = true

  fn rules(before: State, after: State, edit tx: Tx) {
    State { rooms } = after  // A new table won't compile until it's listed here.

    is_school_unchanged = rooms.all_changes(before.rooms, (_, _, _) => false)
    tx.guard_rule(
      "only the exams officer changes the school's records",
      access.is_officer(tx.role) or is_school_unchanged,
    )

    tx.guard_rule("the quota of rooms", rooms.size() <= 200, message: "The limit is 200 rooms.")
  }
}
