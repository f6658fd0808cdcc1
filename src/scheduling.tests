import ./samples { day_of, minute, sits }
import ./school { Class, ExtraPercent, Pupil, Room, SittingRequest }
import ./spans { ClockTime }

const first = time.date(Moment.epoch())
const second = time.date(Moment.epoch() + 24h)

// Ann and Bo sit maths in the hall, and Ann and Cy sit art in the lab. Both exams are requested for
// nine on the first of two days, so Ann's art is at ten.
fn with_clash() -> State {
  var state = State {}
  for id in ["hall", "lab"] { state.rooms.put(id, Room { seats: 2 }) }
  for id in ["ann", "bo", "cy", "di"] { state.set_extra_time(id, 0) }
  day = day_of([])
  state.days.put(first, Frozen.of(day))
  state.days.put(second, Frozen.of(Day {
    ..day,
    opens_at: day.opens_at + 24h,
    closes_at: day.closes_at + 24h,
  }))

  for (id, other) in [("1-maths", "bo"), ("2-art", "cy")] {
    state.enroll(id, ["ann", other])
    request = SittingRequest { class: id, date: first, start: ClockTime(minute("09:00")) }
    state.exams.put(id, Exam {
      title: id,
      minutes: 60,
      requests: [request],
      last_day: second,
      max_wait_minutes: none,
    })
  }

  update(edit state, Moment.epoch())
  state
}

fn State.set_extra_time(edit self, id: Str, percent: ExtraPercent) {
  @pupils.put(id, Pupil { name: id, extra_time_percent: percent })
}

fn State.enroll(edit self, class: Str, take pupils: List<Text>) {
  @classes.put(class, Class { teachers: [], pupils })
}

fn State.booked(self, date: Date, pupil: Str) -> List<Booking> {
  day = @days.get(date) else panic("there's no such day")
  day.bookings_of(pupil)
}

test "canceling the exam that was a pupil's supervision moves their other sitting" {
  var state = with_clash()
  expect state.booked(first, "ann")[1] == sits("10:00-11:00", "hall", "2-art")
  state.exams.remove("1-maths")
  update(edit state, Moment.epoch())
  expect state.booked(first, "ann") == [sits("09:00-10:00", "lab", "2-art")]
  expect state.booked(first, "bo").is_empty()
}

test "new extra time doesn't cost a pupil their seat" {
  var state = with_clash()
  state.rooms.put("lab", Room { seats: 1 })
  state.enroll("2-art", ["di", "ann", "cy"])
  for id in ["cy", "di"] { state.set_extra_time(id, 25) }
  update(edit state, Moment.epoch())
  expect state.booked(first, "cy") == [sits("09:00-10:15", "lab", "2-art")]
}

test "extra time that would run into the room's next sitting moves, and isn't cut" {
  var state = with_clash()
  state.set_extra_time("bo", 25)
  update(edit state, Moment.epoch())
  expect state.booked(first, "bo") == [sits("10:00-11:15", "lab", "1-maths")]
}

test "a pupil who enrolls once a day has opened gets a new version on a later one" {
  var state = with_clash()
  state.enroll("2-art", ["ann", "cy", "di"])
  update(edit state, Moment.epoch() + each(9h, 20h))
  expect state.booked(second, "di") == [sits("09:00-10:00", "hall", "2-art", 2)]
}

test "extra time can't change while the pupil's day is under way, and doesn't rewrite it later" {
  var state = with_clash()
  state.set_extra_time("bo", 25)
  expect update(edit state, Moment.epoch() + 9h) fails error.Error { status: 409, .. }
  update(edit state, Moment.epoch() + 16h)
  expect state.booked(first, "bo") == [sits("09:00-10:00", "hall", "1-maths")]
  expect state.booked(second, "bo").is_empty()
}
