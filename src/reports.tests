import ./samples { day_of, span }
import ./school { Class, Limits, Pupil, Room }

const first = time.date(Moment.epoch())
const second = time.date(Moment.epoch() + 24h)

fn State.request(edit self, id: Str, minutes: Int, take requests: List<SittingRequest>) -> Exam {
  exam = Exam { title: id, minutes, requests, last_day: second, max_wait_minutes: none }
  @exams.put(id, exam)
  scheduling.update(edit self, Moment.epoch())
  exam
}

fn asks(class: Str, date: Date, start: Int) -> SittingRequest {
  SittingRequest { class, date, start: ClockTime(start) }
}

type FewMinutes = Int where 0 <= it < 5

// Ann is busy until just after noon on the second day, and all three times are a little after that.
test "the reason is no_room just if another room would get the pupil a sitting" (
  free_from: FewMinutes,
  own: FewMinutes,
  other: FewMinutes,
  spare: FewMinutes,
) {
  var state = State { limits: Limits { rest_minutes: each(0, 2), daily_minutes: each(1_440, 418) } }
  state.rooms.put("hall", Room { seats: 1 })
  for id in ["ann", "bo"] {
    state.pupils.put(id, Pupil { name: id, extra_time_percent: 0 })
    state.classes.put(id, Class { teachers: [], pupils: [id] })
  }

  for date in [first, second] { state.days.put(date, Frozen.of(day_of([]))) }
  _ = state.request("1", 420, [asks("ann", first, 540)])
  _ = state.request("2", 180 + free_from, [asks("ann", second, 540)])
  exam = state.request("3", 240 - max(own, other) - spare, [
    asks("bo", each(first, second), 720 + other),
    asks("ann", each(first, second), 720 + own),
  ])

  before = exam_report(state, "3", exam, Moment.epoch())
  for id in ["lab", "office"] { state.rooms.put(id, Room { seats: 2 }) }
  scheduling.update(edit state, Moment.epoch())
  after = exam_report(state, "3", exam, Moment.epoch())
  for line in before.unplaced {
    expect (line.reason is :no_room) == after.sittings.any(sitting => sitting.pupil == line.pupil)
  }
}

// Ann is writing until ten, and then needs an hour's rest. Bo has the only room from ten.
test "time away isn't free time, in the reason for being unplaced" {
  (away, reason) = each(
    ("10:59-16:00", UnplacedReason.no_free_time),
    ("11:00-16:00", UnplacedReason.needs_rest),
    ("11:59-16:00", UnplacedReason.needs_rest),
    ("12:00-16:00", UnplacedReason.no_room),
  )
  var state = State { limits: Limits { rest_minutes: 60, daily_minutes: 1_440 } }
  state.rooms.put("hall", Room { seats: 1 })
  for id in ["ann", "bo"] {
    state.pupils.put(id, Pupil { name: id, extra_time_percent: 0 })
    state.classes.put(id, Class { teachers: [], pupils: [id] })
  }

  state.days.put(first, Frozen.of(day_of([])))
  state.away.put((first, "ann"), span(away))
  _ = state.request("1", 60, [asks("ann", first, 540)])
  _ = state.request("2", 360, [asks("bo", first, 600)])
  exam = state.request("3", 60, [asks("ann", first, 600)])
  report = exam_report(state, "3", exam, Moment.epoch())
  expect report.unplaced == [Unplaced { pupil: "ann", reason }]
  expect report.clashes.is_empty()
  expect report.limited == [Limited { pupil: "ann", date: first, limit: :rest }]
}
