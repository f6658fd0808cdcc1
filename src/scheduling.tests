import ./samples { asks, date_of, day_of, exam_for, request, sits, span, waits }
import ./school { Class, ExtraPercent, Pupil, Requests, Room, SittingRequest }
import ./spans { ClockTime }

const first = date_of(0)
const second = date_of(1)

// Ann and Bo sit maths in the hall, and Ann and Cy sit art in the lab. Both exams are requested for
// nine on the first of two days, so Ann's art is at ten.
fn with_clash() -> State {
  var state = State {}
  for id in ["hall", "lab"] { state.rooms.put(id, Room { seats: 2 }) }
  for id in ["ann", "bo", "cy", "di"] { state.set_extra_time(id, 0) }
  day = day_of([])
  state.days.put(first, Frozen.of(day))
  state.days.put(second, Frozen.of(Day {
    ..day,
    opens_at: day.opens_at + 24h,
    closes_at: day.closes_at + 24h,
  }))

  for (id, other) in [("1-maths", "bo"), ("2-art", "cy")] {
    state.enroll(id, ["ann", other])
    state.exams.put(id, exam_for([asks(id, "09:00")]))
  }

  update(edit state, Moment.epoch())
  state
}

fn State.set_extra_time(edit self, id: Str, percent: ExtraPercent) {
  @pupils.put(id, Pupil { name: id, extra_time_percent: percent })
}

fn State.enroll(edit self, class: Str, take pupils: List<Text>) {
  @classes.put(class, Class { teachers: [], pupils })
}

fn State.booked(self, date: Date, pupil: Str) -> List<Booking> {
  day = @days.get(date) else panic("there's no such day")
  day.bookings_of(pupil)
}

test "canceling the exam that was a pupil's supervision moves their other sitting" {
  var state = with_clash()
  expect state.booked(first, "ann")[1] == sits("10:00-11:00", "hall", "2-art")
  state.exams.remove("1-maths")
  update(edit state, Moment.epoch())
  expect state.booked(first, "ann") == [sits("09:00-10:00", "lab", "2-art")]
  expect state.booked(first, "bo").is_empty()
}

test "new extra time doesn't cost a pupil their seat" {
  var state = with_clash()
  state.rooms.put("lab", Room { seats: 1 })
  state.enroll("2-art", ["di", "ann", "cy"])
  for id in ["cy", "di"] { state.set_extra_time(id, 25) }
  update(edit state, Moment.epoch())
  expect state.booked(first, "cy") == [sits("09:00-10:15", "lab", "2-art")]
}

test "extra time that would run into the room's next sitting moves, and isn't cut" {
  var state = with_clash()
  state.set_extra_time("bo", 25)
  update(edit state, Moment.epoch())
  expect state.booked(first, "bo") == [sits("10:00-11:15", "lab", "1-maths")]
}

test "a pupil who enrolls once a day has opened gets a new version on a later one" {
  var state = with_clash()
  state.enroll("2-art", ["ann", "cy", "di"])
  update(edit state, Moment.epoch() + each(9h, 20h))
  expect state.booked(second, "di") == [sits("09:00-10:00", "hall", "2-art", 2)]
}

test "extra time can't change while the pupil's day is under way, and doesn't rewrite it later" {
  var state = with_clash()
  state.set_extra_time("bo", 25)
  expect update(edit state, Moment.epoch() + 9h) fails error.Error { status: 409, .. }
  update(edit state, Moment.epoch() + 16h)
  expect state.booked(first, "bo") == [sits("09:00-10:00", "hall", "1-maths")]
  expect state.booked(second, "bo").is_empty()
}

fn State.set_limits(
  edit self,
  rest_minutes: school.RestMinutes,
  daily_minutes: school.DailyMinutes,
) {
  @limits = Limits { rest_minutes, daily_minutes }
  update(edit self, Moment.epoch())
}

// Returns lines such as "09:00 maths 1", which end with the version.
fn State.lines(self, date: Date, pupil: Str) -> List<Text> {
  @booked(date, pupil).map(booking => {
    what = if booking.paper is some(paper) { "{paper.exam} {paper.version}" } else { "wait" }
    "{ClockTime(booking.span.start)} {what}"
  })
}

// Ann sits maths at nine, and is supervised until Bo and Cy have started it at eleven. Art was
// requested first.
fn with_early_maths(art: Requests, max_wait: spans.Minute? = none) -> State {
  var state = with_clash()
  state.exams.clear()
  state.rooms.put("office", Room { seats: 3 })
  state.enroll("early", ["ann"])
  state.enroll("late", ["bo", "cy"])
  request(edit state, "art", exam_for(art))
  request(
    edit state,
    "maths",
    exam_for([asks("early", "09:00"), asks("late", "11:00")], max_wait: max_wait),
  )
  state
}

test "the earlier sitting stays, even if the later one was its supervision" {
  var state = with_early_maths([asks("early", "10:05")])
  expect state.lines(first, "ann") == ["09:00 maths 1", "10:00 wait", "10:05 art 1"]
  state.set_limits(30, 1_440)
  expect state.lines(first, "ann") == ["09:00 maths 1", "10:00 wait", "10:30 art 1"]
}

test "it stays with another version if the pupil may not wait for that long" {
  var state = with_early_maths([asks("early", "10:05")], max_wait: 5)
  state.set_limits(30, 1_440)
  expect state.lines(first, "ann") == ["09:00 maths 2", "10:30 art 1"]
}

test "new limits for everyone don't change which class waits" {
  var state = with_early_maths([asks("early", "14:00"), asks("late", "14:00")])

  // Now the day lists Ann first.
  request(edit state, "art", exam_for([asks("early", "14:00"), asks("late", "14:00")]))
  state.set_limits(0, 60)
  expect state.lines(first, "ann") == ["09:00 maths 1", "10:00 wait"]
  expect state.lines(first, each("bo", "cy")) == ["11:00 maths 1"]
  for pupil in ["ann", "bo", "cy"] { expect state.lines(second, pupil) == ["14:00 art 1"] }
}

test "an alternative sitting gives way to a requested one, even if that's later" {
  var state = with_clash()
  for id in ["1-maths", "2-art"] { request(edit state, id, exam_for([asks(id, "15:00")])) }
  expect state.lines(first, "ann") == ["14:00 2-art 1", "15:00 1-maths 1"]
  state.set_limits(30, 1_440)
  expect state.lines(first, "ann") == ["13:30 2-art 1", "14:30 wait", "15:00 1-maths 1"]
}

// Ann is away on the first day, and nobody else's timetable changes.
fn State.mark_ann_away(edit self, times: Str) {
  others = ["bo", "cy", "di"]
  before = others.map(pupil => @booked(first, pupil))
  @away.put((first, "ann"), span(times))
  update(edit self, Moment.epoch())
  expect others.map(pupil => @booked(first, pupil)) == before
}

test "an alternative sitting stays, with a wait in place of the sitting that time away moves" {
  var state = with_clash()
  state.rooms.put("office", Room { seats: 1 })
  state.mark_ann_away("09:00-09:30")
  expect state.booked(first, "ann") == [
    waits("09:55-10:00", "office"),
    sits("10:00-11:00", "hall", "2-art"),
    sits("11:00-12:00", "office", "1-maths", 2),  // She passes Bo at the hall's door.
  ]
}

test "it stays with another version if that wait has no room, is too long, or is time away" {
  (has_office, max_wait, away) =
    each((false, 5, "09:00-09:30"), (true, 4, "09:00-09:30"), (true, 5, "09:00-09:56"))
  var state = with_clash()
  if has_office { state.rooms.put("office", Room { seats: 1 }) }
  _ = state.exams.update("2-art", art => art.max_wait_minutes = max_wait)
  state.mark_ann_away(away)
  expect state.booked(first, "ann").has(sits("10:00-11:00", "hall", "2-art", 2))
}

test "time away during a wait costs a version, and not the requested time" {
  var state = with_early_maths([asks("early", "14:00")])
  expect state.lines(first, "ann") == ["09:00 maths 1", "10:00 wait", "14:00 art 1"]
  state.mark_ann_away(each("10:00-10:01", "10:30-10:40", "11:04-14:00"))
  expect state.lines(first, "ann") == ["09:00 maths 2", "14:00 art 1"]
}

test "a wait goes with the sitting that time away moves" {
  var state = with_early_maths([asks("early", "14:00")])
  state.mark_ann_away("09:00-09:30")
  expect state.lines(first, "ann") == ["11:00 maths 1", "14:00 art 1"]
}

test "a sitting and its wait keep their rooms when the next sitting moves" {
  var state = with_early_maths([asks("early", each("11:05", "11:30"))])
  state.rooms.put("booth", Room { seats: 1 })  // A new booking would be given this one.
  before = state.booked(first, "ann")
  state.mark_ann_away("12:00-13:00")
  expect state.booked(first, "ann") == before[..2] + [sits("13:00-14:00", "booth", "art")]
}

// Ann's art is at eleven, and her maths is what supervises her while Di is let go from art.
test "a sitting that only changes its version still supervises the next" {
  var state = with_early_maths([asks("early", "14:00")])
  state.enroll("other", ["di"])
  state.rooms.put("gym", Room { seats: 3 })
  request(edit state, "maths", exam_for([asks("late", "09:00"), asks("early", "10:00")]))
  request(
    edit state,
    "art",
    exam_for([asks("other", "09:30"), asks("early", "11:00")], max_wait: each(none, some(0))),
  )
  expect state.lines(first, "ann") == ["09:55 wait", "10:00 maths 1", "11:00 art 1"]
  state.mark_ann_away("09:00-10:00")
  expect state.lines(first, "ann") == ["10:00 maths 2", "11:00 art 1"]
}

// The hall is in use all morning, and Ann waits in the lab from 09:55 until her maths at 11:15.
test "an unplaced pupil gets the room that another leaves, to sit an exam in place of a wait" {
  var state = with_clash()
  state.exams.clear()
  state.days.remove(second)
  state.days.put(first, Frozen.of(Day { ..day_of([]), hours: span("09:00-12:15") }))
  state.rooms.put("lab", Room { seats: 1 })
  state.enroll("early", ["bo", "cy"])
  state.enroll("late", ["ann"])
  state.set_extra_time("ed", 0)
  state.enroll("art", ["ed"])
  request(edit state, "maths", exam_for([asks("early", "09:00"), asks("late", "11:15")]))
  request(edit state, "1-music", exam_for([asks("music", "10:05")]))
  request(edit state, "art", exam_for([asks("art", "10:05")]))
  request(edit state, "bio", exam_for([asks("early", "11:15")]))
  state.enroll("music", ["di"])
  update(edit state, Moment.epoch())
  expect state.lines(first, "di").is_empty()

  state.enroll("art", ["ann", "ed"])
  update(edit state, Moment.epoch())
  expect state.lines(first, "di") == ["10:05 1-music 1"]
}

// Ann's daily limit sends her art to the second day, and is then raised. Her music is that day too.
test "a spared sitting may move to an alternative on the requested day, and save its version" {
  var state = with_clash()
  state.enroll("solo", ["ann"])
  state.set_limits(0, 60)
  state.set_limits(0, 1_440)
  request(edit state, "3-music", exam_for([asks("solo", "14:00")]))
  _ = state.exams.update("3-music", music => {
    music.requests = [SittingRequest { ..music.requests[0], date: second }]
  })

  update(edit state, Moment.epoch(), afresh: "3-music")
  expect state.lines(second, "ann") == ["09:00 2-art 2", "14:00 3-music 1"]
  state.exams.remove("3-music")
  update(edit state, Moment.epoch())
  expect state.lines(first, "ann") == ["09:00 1-maths 1", "10:00 2-art 1"]
}
