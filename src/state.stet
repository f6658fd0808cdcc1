// The stored data, and the rules that every change to it has to pass.
import time { Date }
import server/saved_state { Tx }
import server/store
import ./access
import ./changes
import ./promises
import ./school { Class, Exam, Limits, Pupil, Room, Seats }
import ./spans { Span }
import ./timetable { Day, Paper }

pub type State {
  pub rooms: store.Table<Text, Room> = store.Table(),
  pub pupils: store.Table<Text, Pupil> = store.Table(),
  pub classes: store.Table<Text, Class> = store.Table(),
  pub days: store.Table<Date, Frozen<Day>, store.InMemory, DayIndexes> = store.Table(),
  pub exams: store.Table<Text, Exam> = store.Table(),  // in the order that they were requested
  pub limits: Limits = school.no_limits,
  // when a pupil is out of school, by date and pupil
  pub away: store.Table<(Date, Text), Span, store.InMemory, AwayIndexes> = store.Table(),
}

pub State is store.Tables

pub data DayIndexes {
  sitting: store.Index<(Text, Text)>,  // by pupil and exam
  paper: store.Index<(Text, Int)>,     // by exam and version
  exam: store.Index<Text>,
}

// The first two keys are unique, so a pupil can't sit an exam on two days, and a version can't be
// used on two.
pub DayIndexes is store.Indexes<Date, Frozen<Day>> {
  fn add_keys(edit self, _date: Date, day: Frozen<Day>) {
    claim every key: (Text, Text) {
      @sitting.has(key) == ((old @sitting).has(key) or promises.has_sitting(day, key.0, key.1))
    }

    claim every key: (Text, Int) {
      @paper.has(key)
        == ((old @paper).has(key)
          or promises.uses_paper(day, Paper { exam: key.0, version: key.1 }))
    }

    claim every id: Text {
      @exam.has(id) == ((old @exam).has(id) or promises.holds_exam(day, id))
    }

    sitters = day.sitters()
    for done, sitter in sitters {
      invariant every key: (Text, Text) {
        @sitting.has(key)
          == ((old @sitting).has(key)
            or any each in sitters[..done] { each.pupil == key.0 and each.paper.exam == key.1 })
      }

      @sitting.add_unique((sitter.pupil, sitter.paper.exam))
    }

    papers = Set.of(sitters.map(sitter => copy sitter.paper)).keys()
    prove every paper: Paper { papers.has(paper) == promises.uses_paper(day, paper) }
    for done, paper in papers {
      invariant every key: (Text, Int) {
        @paper.has(key)
          == ((old @paper).has(key) or papers[..done].has(Paper { exam: key.0, version: key.1 }))
      }

      @paper.add_unique((paper.exam, paper.version))
    }

    exams = Set.of(papers.map(paper => paper.exam)).keys()
    prove every id: Text { exams.has(id) == promises.holds_exam(day, id) }
    for done, exam in exams {
      invariant every id: Text {
        @exam.has(id) == ((old @exam).has(id) or exams[..done].has(id))
      }

      @exam.add(exam)
    }
  }
}

pub data AwayIndexes { pupil: store.Index<Text> }

pub AwayIndexes is store.Indexes<(Date, Text), Span> {
  fn add_keys(edit self, key: (Date, Text), _away: Span) { @pupil.add(key.1) }
}

pub const database = saved_state.Database<State>.new()

// Returns the ids of the classes that match.
pub fn State.classes_where(self, matches: fn(Class) -> Bool) -> List<Text> {
  @classes.all().keys().filter(id => @classes.read(id, class => matches(class)) == true)
}

// Returns the number of seats in each room.
pub fn State.seats(self) -> Map<Text, Seats> {
  claim every id: Text { result.get(id) == @rooms.row(id)?.seats }

  Map.of(@rooms.all().to_list(), ((id, room)) => (id, room.seats))
}

// Returns the limits that are in force for a pupil.
pub fn State.limits_of(self, pupil: Pupil) -> Limits { pupil.limits else @limits }

// Returns the time away of each pupil who has one on this day.
pub fn State.away_on(self, date: Date) -> Map<Text, Span> {
  Map.of(@away.all().under(date).to_list(), (((_, pupil), away)) => (pupil, away))
}

pub fn State.has_opened(self, date: Date, now: Moment) -> Bool {
  @days.get(date) is some(day) and day.phase(now) is not :upcoming
}

// Returns the days on which anyone sits this exam.
pub fn State.days_of_exam(self, exam_id: Str) -> Map<Date, Frozen<Day>> {
  claim every date, day in result { identical(@days.row(date), some(day)) }
  claim every date: Date {
    if @days.row(date) is some(day) { result.has(date) == promises.holds_exam(day, exam_id) }
  }

  @days.all_with_key(it => it.exam, exam_id).to_map()
}

pub fn State.has_begun(self, exam_id: Str, now: Moment) -> Bool {
  claim result == promises.has_begun(self, exam_id, now)

  @days_of_exam(exam_id).any((_, day) => day.phase(now) is not :upcoming)
}

// Returns the days on which this pupil sits anything, in order.
pub fn State.days_of_pupil(self, pupil_id: Str) -> Map<Date, Frozen<Day>> {
  Map.of_pairs(
    @days.all_by(it => it.sitting).under(pupil_id).to_list().sorted_by(((date, _)) => date)
  )
}

pub State is saved_state.Stored {
  keeps_members = true

  fn rules(before: State, after: State, edit tx: Tx) {
    // A change is only saved if it breaks no rule, so every saved season keeps the promises.
    claim if tx.broken_rule is none
        and changes.is_one_change(before, after)
        and promises.are_all_kept(before, tx.now) {
      promises.are_all_kept(after, tx.now)
    }

    claim if tx.broken_rule is none and changes.is_one_change(before, after) {
      promises.keeps_begun_exams(before, after, tx.role, tx.now)
    }

    claim if tx.broken_rule is none and changes.is_one_change(before, after) {
      promises.time_away_moves_nobody_else(before, after)
    }

    claim if tx.broken_rule is none and changes.is_one_change(before, after) {
      promises.replaceable_room_costs_nothing(before, after)
    }

    // A new table won't compile until it's listed here.
    State { rooms, pupils, classes, days, exams, limits, away } = after

    is_school_unchanged = rooms.all_changes(before.rooms, (_, _, _) => false)
      and pupils.all_changes(before.pupils, (_, _, _) => false)
      and classes.all_changes(before.classes, (_, _, _) => false)
      and days.all_changes(before.days, (_, was, now) => was?.hours == now?.hours)
      and limits == before.limits
      and away.all_changes(before.away, (_, _, _) => false)
    tx.guard_rule(
      "only the exams officer changes the school's records",
      access.is_officer(tx.role) or is_school_unchanged,
    )

    is_past_kept = days.all_changes(before.days, (_, was, now) => may_change(was, now, tx.now))
    tx.guard_rule("a day doesn't change once it has opened", is_past_kept)

    // Otherwise its versions could be used again, and its pupils could sit those exams again.
    is_record_kept = days.all_changes(before.days, (_, was, now) => {
      erased = was else return true
      now is not none
        or erased.phase(tx.now) is :upcoming
        or not erased.sitters().any(sitter => exams.has(sitter.paper.exam))
    })

    tx.guard_rule("a past day is kept for as long as its exams are", is_record_kept)

    tx.guard_rule(
      "an exam that has begun is only removed by the officer, once it's over",
      changes.keeps_begun_exams(before, after, tx.role, tx.now),
    )

    tx.guard_rule(
      "marking one pupil away never moves another's sitting",
      changes.time_away_moves_nobody_else(before, after),
    )

    tx.guard_rule(
      "removing a room costs no sitting or version on a day when one as large is spare",
      changes.replaceable_room_costs_nothing(before, after),
    )

    changes.guard_timetable(before, after, edit tx)

    tx.guard_rule("room quota", rooms.size() <= 200, message: "The limit is 200 rooms.")
    tx.guard_rule("pupil quota", pupils.size() <= 5_000, message: "The limit is 5,000 pupils.")
    tx.guard_rule("class quota", classes.size() <= 2_000, message: "The limit is 2,000 classes.")
    tx.guard_rule("day quota", days.size() <= 1_000, message: "The limit is 1,000 days.")
    tx.guard_rule("exam quota", exams.size() <= 5_000, message: "The limit is 5,000 exams.")
  }
}

// A day that's over may be erased, but not rewritten. Until then it may be kept fixed for longer.
fn may_change(before: Frozen<Day>?, after: Frozen<Day>?, now: Moment) -> Bool {
  if before is some(was) and after is some(day) and was.phase(now) is not :over {
    is_longer = day.opens_at <= was.opens_at and was.closes_at <= day.closes_at
    if is_longer and day.hours == was.hours and day.bookings == was.bookings { return true }
  }

  match (before.map(day => day.phase(now)), after.map(day => day.phase(now))) {
    (none | some(:upcoming), none | some(:upcoming)) | (some(:over), none) => true
    else => false
  }
}
