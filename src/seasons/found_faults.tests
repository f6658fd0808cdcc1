// Busy days that long runs of busy_days.tests found fault with. They're written out, so that they
// don't depend on how schools are drawn. The model judges every step, as it did then.
import ../samples { asks, date_of, exam_for, span }
import ../school { Class, Exam, ExtraPercent, Pupil, Room, Seats }
import ../spans { ClockTime }
import ../timetable { Day }
import ./judge
import ./model { Season, all_sittings, pupil_ids }
import ./rules

// Rooms and classes are numbered from 0, and a class is its pupils' letters. Days are open from
// 09:00 to 13:00.
fn busy_school(
  rooms: [Seats],
  classes: [Str],
  extra_time: [(Str, ExtraPercent)],
  days: Int = 1,
) -> Season {
  var season = Season { excuses_freed_rooms: true }
  for number, seats in rooms { season.state.rooms.put("{number}", Room { seats }) }
  for id in pupil_ids {
    percent = extra_time.first_where(((pupil, _)) => pupil == id)?.1 else 0
    season.state.pupils.put(id, Pupil { name: id, extra_time_percent: percent })
  }

  for number, letters in classes {
    pupils = letters.char_list().map(letter => "{letter}")
    season.state.classes.put("{number}", Class { teachers: [], pupils })
  }

  for number in 0..days {
    opens_at = Moment.epoch() + 24h * number + 9h
    day = Day { hours: span("09:00-13:00"), opens_at, closes_at: opens_at + 4h }
    season.state.days.put(date_of(number), Frozen.of(day))
  }

  season
}

// Adds or replaces an exam, or removes it.
fn Season.set_exam(edit self, id: Str, exam: Exam?) {
  before = copy @state
  if exam is some(requested) {
    @state.exams.put(id, requested)
    judge.follow_up(
      edit self,
      if before.exams.has(id) { :exam_replaced(id) } else { :exam_added(id) },
      before,
    )
  } else {
    @state.exams.remove(id)
    judge.follow_up(edit self, :entries_changed, before)
  }

  rules.expect_all_is_well(self)
}

fn Season.start_of(self, pupil: Str, exam_id: Str) -> Text {
  sitting = all_sittings(@state)
      .first_where(each => each.pupil == pupil and each.paper.exam == exam_id)
    else return "unplaced"
  "{ClockTime(sitting.span.start)}"
}

// Pupil b waits in room 2 until eleven, and then sits exam 5 elsewhere in place of that. Pupil e,
// who is tried before, used to stay unplaced beside the empty room.
test "an unplaced pupil gets a room that a later exam frees" {
  var season =
    busy_school([2, 3, 1], ["f", "fb", "dgc", "be"], [("c", 25), ("d", 12), ("e", 25), ("f", 12)])
  season.set_exam("0", exam_for([asks("1", "09:00"), asks("2", "11:00")], 45))
  season.set_exam("1", exam_for([asks("0", "11:00"), asks("2", "10:00")]))
  season.set_exam("2", exam_for([asks("0", "09:00"), asks("3", "12:30")], 30, max_wait: 35))
  season.set_exam("3", exam_for([asks("3", "11:30")], 45))
  season.set_exam("4", exam_for([asks("2", "09:30"), asks("3", "09:00")], 30, max_wait: 0))
  expect season.start_of("e", "4") == "unplaced"

  season.set_exam(
    "5",
    exam_for([asks("0", "09:00"), asks("2", "11:30"), asks("3", "09:00")], 45, max_wait: 0),
  )
  expect season.start_of("e", "4") == "10:00"
}

// Pupil h can't sit at nine, since b and c wait in the other room from 09:30. Their own alternative
// then frees it. Here the fault was the judge's, which asked for h to be moved back.
test "a pupil keeps an alternative whose requested time is only freed later in the change" {
  var season = busy_school([4, 5], ["afg", "hbc", "hae"], [("f", 25)])
  season.set_exam("0", exam_for([asks("2", "12:00"), asks("1", "09:00")], 30))
  season.set_exam("1", exam_for([asks("0", "12:00"), asks("1", "09:00")], max_wait: 0))
  expect season.start_of("b", "1") == "09:30" and season.start_of("h", "1") == "10:45"
}

// Pupil a's exam 1 is spared when exam 0 moves. If it went back to its requested time once exam 0
// had been booked around it, it would free the time that the pupil had just had to do without.
test "a spared sitting doesn't move once an exam has been booked afresh around it" {
  var season = busy_school([3, 1, 3, 1], ["ah", "g", "a"], [("a", 25), ("h", 25)], days: 2)
  season.set_exam("0", exam_for([asks("0", "12:30"), asks("1", "11:30")], 30))
  season.set_exam("1", exam_for([asks("1", "10:00"), asks("2", "12:00")], 45, max_wait: 35))
  season.set_exam("0", exam_for([asks("1", "10:00"), asks("0", "09:30")], 120, max_wait: 0))
  expect season.start_of("a", "1") == "10:00"
}

// Deleting exam 1 used to cost a pupil another sitting. Once that was fixed, pupil a still sat exam
// 2 at eleven, though the change's later bookings let them go back to their class.
test "a spared sitting goes back to its class once a later booking makes that free" {
  var season = busy_school([2, 3], ["abe", "eaf", "a", "e"], [("e", 25), ("f", 12)])
  season.set_exam("0", exam_for([asks("2", "11:30"), asks("1", "12:00")], 45))
  season.set_exam(
    "1",
    exam_for([asks("2", "09:00"), asks("3", "11:30"), asks("0", "10:00")], 45, max_wait: 35),
  )
  season.set_exam("2", exam_for([asks("1", "09:30"), asks("0", "11:30")], 30))
  season.set_exam("3", exam_for([asks("0", "11:30"), asks("1", "12:00")], 45))
  season.set_exam("4", exam_for([asks("1", "09:30")]))
  expect season.start_of("a", "2") == "11:00"

  season.set_exam("1", none)
  expect season.start_of("a", "2") == "09:30"
}
