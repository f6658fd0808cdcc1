import ./samples { asks, date_of, day_of, exam_for, sits, span }
import ./school { Class, Pupil, Room, Seats }
import ./timetable { Day }

const only_day = date_of(0)

// Enters an exam for a class of the same name, and books nothing.
fn State.enter(edit self, id: Str, start: Str, pupils: List<Text>) {
  for pupil in pupils {
    @pupils.put(pupil, Pupil { name: "Ann", extra_time_percent: 0 })
  }

  @classes.put(id, Class { teachers: [], pupils })
  @exams.put(id, exam_for([asks(id, start)], last_day: 0))
}

// Two versions of maths take up the only room for the whole of a two-hour day.
fn with_two_versions(seats: Seats, requested: Str) -> State {
  var state = State {}
  state.rooms.put("hall", Room { seats })
  state.enter("maths", requested, ["p0", "p1"])
  day = day_of([[sits("09:00-10:00", "hall", "maths")], [sits("10:00-11:00", "hall", "maths", 2)]])
  state.days.put(only_day, Frozen.of(Day { ..day, hours: span("09:00-11:00") }))
  state
}

fn is_rebooked(before: State) -> Bool {
  var state = copy before
  improve(edit state, "maths", Moment.epoch())
  state.days.get(only_day) != before.days.get(only_day)
}

// A sitting at half past nine leaves no time for a second.
test "a version isn't saved by leaving a pupil unplaced" {
  expect is_rebooked(with_two_versions(2, "09:30"))
  expect not is_rebooked(with_two_versions(1, "09:30"))
}

test "another exam may need one more version, if that's for a pupil who was unplaced" {
  var state = with_two_versions(2, "09:00")
  expect is_rebooked(state)

  // This pupil is unplaced for art, even if they sit maths, and gets the hour that's freed.
  pupil = each("p0", "p2")
  state.enter("art", "10:00", [pupil])
  improve(edit state, "maths", Moment.epoch())
  expect versions_needed(state, "maths") == 1 and is_placed(state, pupil, "art")
}

test "the version that's saved may go to the exam's own unplaced pupil" {
  var state = with_two_versions(2, "09:00")
  state.enter("maths", "09:00", ["p0", "p1", "p2"])
  improve(edit state, "maths", Moment.epoch())
  expect versions_needed(state, "maths") == 2 and is_placed(state, "p2", "maths")
}

test "a version counts if anyone who sits it had a place" {
  var state = with_two_versions(2, "09:00")
  state.enter("maths", "09:00", ["p0", "p2", "p1"])
  expect not is_rebooked(state)
}

// Maths is what supervises p1 between the two sittings of art. Without it, p1 has to wait.
test "a version isn't saved if another exam would then need one more for a pupil who had a place" {
  may_wait = each(false, true)
  var state = State {}
  for id in ["hall", "lab", "office"] { state.rooms.put(id, Room { seats: 2 }) }
  state.enter("maths", "09:00", ["p0", "p1"])
  state.enter("art", "10:00", ["p2"])
  state.classes.put("late", Class { teachers: [], pupils: ["p1"] })
  _ = state.exams.update("art", art => {
    art.requests = [art.requests[0], asks("late", "11:00")]
    if not may_wait { art.max_wait_minutes = 0 }
  })

  state.days.put(only_day, Frozen.of(day_of([
    [sits("09:00-10:00", "hall", "maths")],
    [sits("10:00-11:00", "hall", "maths", 2), sits("11:00-12:00", "hall", "art")],
    [sits("10:00-11:00", "lab", "art")],
  ])))
  expect is_rebooked(state) == may_wait
}
