// The stored data, and the rules that every change to it has to pass.
import server/saved_state { Tx }
import server/store
import ./access
import ./school { Class, Pupil, Room }

pub type State {
  pub rooms: store.Table<Text, Room> = store.Table(),
  pub pupils: store.Table<Text, Pupil> = store.Table(),
  pub classes: store.Table<Text, Class> = store.Table(),
}

pub State is store.Tables

pub const database = saved_state.Database<State>.new()

// Returns the ids of the classes that match.
pub fn State.classes_where(self, matches: fn(Class) -> Bool) -> List<Text> {
  @classes.all().keys().filter(id => @classes.read(id, class => matches(class)) == true)
}

pub State is saved_state.Stored {
  keeps_members = true

  fn rules(before: State, after: State, edit tx: Tx) {
    State { rooms, pupils, classes } = after  // A new table won't compile until it's listed here.

    is_school_unchanged = rooms.all_changes(before.rooms, (_, _, _) => false)
      and pupils.all_changes(before.pupils, (_, _, _) => false)
      and classes.all_changes(before.classes, (_, _, _) => false)
    tx.guard_rule(
      "only the exams officer changes the school's records",
      access.is_officer(tx.role) or is_school_unchanged,
    )

    tx.guard_rule("room quota", rooms.size() <= 200, message: "The limit is 200 rooms.")
    tx.guard_rule("pupil quota", pupils.size() <= 5_000, message: "The limit is 5,000 pupils.")
    tx.guard_rule("class quota", classes.size() <= 2_000, message: "The limit is 2,000 classes.")
  }
}
