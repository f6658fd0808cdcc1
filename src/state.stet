// The stored data, and the rules that every change to it has to pass.
import time { Date }
import server/saved_state { Tx }
import server/store
import ./access
import ./audit
import ./leaks
import ./school { Class, Exam, Pupil, Room, Seats }
import ./timetable { Day, Paper }

pub type State {
  pub rooms: store.Table<Text, Room> = store.Table(),
  pub pupils: store.Table<Text, Pupil> = store.Table(),
  pub classes: store.Table<Text, Class> = store.Table(),
  pub days: store.Table<Date, Frozen<Day>, store.InMemory, DayIndexes> = store.Table(),
  pub exams: store.Table<Text, Exam> = store.Table(),  // in the order that they were requested
}

pub State is store.Tables

pub data DayIndexes {
  sitting: store.Index<(Text, Text)>,  // by pupil and exam
  paper: store.Index<(Text, Int)>,     // by exam and version
}

// The keys are unique, so a pupil can't sit an exam on two days, and a version can't be used on
// two.
pub DayIndexes is store.Indexes<Date, Frozen<Day>> {
  fn add_keys(edit self, _date: Date, day: Frozen<Day>) {
    var papers = Set<Paper>()
    for pupil, bookings in day.bookings {
      for booking in bookings {
        paper = booking.paper else continue
        @sitting.add_unique((pupil, paper.exam))
        papers.add(paper)
      }
    }

    for paper in papers { @paper.add_unique((paper.exam, paper.version)) }
  }
}

pub const database = saved_state.Database<State>.new()

// Returns the ids of the classes that match.
pub fn State.classes_where(self, matches: fn(Class) -> Bool) -> List<Text> {
  @classes.all().keys().filter(id => @classes.read(id, class => matches(class)) == true)
}

// Returns the number of seats in each room.
pub fn State.seats(self) -> Map<Text, Seats> {
  Map.of(@rooms.all().to_list(), ((id, room)) => (id, room.seats))
}

// Returns the days on which anyone sits this exam.
pub fn State.days_of_exam(self, exam_id: Str) -> Map<Date, Frozen<Day>> {
  @days.all_by(it => it.paper).under(exam_id).to_map()
}

// Returns the days on which this pupil sits anything, in order.
pub fn State.days_of_pupil(self, pupil_id: Str) -> Map<Date, Frozen<Day>> {
  Map.of_pairs(
    @days.all_by(it => it.sitting).under(pupil_id).to_list().sorted_by(((date, _)) => date)
  )
}

pub State is saved_state.Stored {
  keeps_members = true

  fn rules(before: State, after: State, edit tx: Tx) {
    // A new table won't compile until it's listed here.
    State { rooms, pupils, classes, days, exams } = after

    is_school_unchanged = rooms.all_changes(before.rooms, (_, _, _) => false)
      and pupils.all_changes(before.pupils, (_, _, _) => false)
      and classes.all_changes(before.classes, (_, _, _) => false)
      and days.all_changes(before.days, (_, was, now) => was?.hours == now?.hours)
    tx.guard_rule(
      "only the exams officer changes the school's records",
      access.is_officer(tx.role) or is_school_unchanged,
    )

    is_past_kept = days.all_changes(before.days, (_, was, now) => may_change(was, now, tx.now))
    tx.guard_rule("a day doesn't change once it has opened", is_past_kept)

    tx.guard_rule("no paper can leak", all_saved_days(before, after, leaks.is_leak_free))
    tx.guard_rule(
      "every booking is within its day's hours",
      all_saved_days(before, after, audit.fits_hours),
    )
    tx.guard_rule(
      "pupils who have seen a paper don't meet those who have yet to",
      all_saved_days(before, after, audit.keeps_pupils_apart),
    )
    tx.guard_rule(
      "nobody is in two places at once",
      all_saved_days(before, after, audit.has_no_double_booking),
    )

    are_rooms_kept = rooms.all_old_rows(before.rooms, _ => false)
    is_everyone_seated = all_affected_days(
      before,
      after,
      tx.now,
      are_rooms_kept,
      day => audit.fits_rooms(day, after.seats()),
    )
    tx.guard_rule("every booking has a seat", is_everyone_seated)

    tx.guard_rule(
      "nobody sits an exam twice",
      all_saved_days(before, after, audit.has_no_second_sitting),
    )

    are_lengths_kept = pupils.all_old_rows(before.pupils, _ => false)
      and exams.all_old_rows(before.exams, _ => false)
    has_full_time = all_affected_days(
      before,
      after,
      tx.now,
      are_lengths_kept,
      day => audit.gives_full_time(day, after),
    )
    tx.guard_rule("extra time is never shortened", has_full_time)

    tx.guard_rule("room quota", rooms.size() <= 200, message: "The limit is 200 rooms.")
    tx.guard_rule("pupil quota", pupils.size() <= 5_000, message: "The limit is 5,000 pupils.")
    tx.guard_rule("class quota", classes.size() <= 2_000, message: "The limit is 2,000 classes.")
    tx.guard_rule("day quota", days.size() <= 1_000, message: "The limit is 1,000 days.")
    tx.guard_rule("exam quota", exams.size() <= 5_000, message: "The limit is 5,000 exams.")
  }
}

// A day that's over may be erased, but not rewritten.
fn may_change(before: Frozen<Day>?, after: Frozen<Day>?, now: Moment) -> Bool {
  match (before.map(day => day.phase(now)), after.map(day => day.phase(now))) {
    (none | some(:upcoming), none | some(:upcoming)) | (some(:over), none) => true
    else => false
  }
}

// Tests each day that a change has added or edited.
fn all_saved_days(before: State, after: State, holds: fn(Day) -> Bool) -> Bool {
  after.days.all_changes(before.days, (_, _, saved) => holds(saved else return true))
}

// The same, for a rule that also reads another table. Unless that table's rows were all kept as
// they were, this tests every day that isn't over.
fn all_affected_days(
  before: State,
  after: State,
  now: Moment,
  are_rows_kept: Bool,
  holds: fn(Day) -> Bool,
) -> Bool {
  if are_rows_kept { return all_saved_days(before, after, holds) }
  after.days.all().values().all(day => day.phase(now) is :over or holds(day))
}
