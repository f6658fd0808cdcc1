import ./samples { asks, date_of, day_of, exam_for, request, span }
import ./school { Class, Limits, Pupil, Room }

const first = date_of(0)
const second = date_of(1)

type FewMinutes = Int where 0 <= it < 5

// Ann is busy until just after noon on the second day, and all three times are a little after that.
test "the reason is no_room just if another room would get the pupil a sitting" (
  free_from: FewMinutes,
  own: FewMinutes,
  other: FewMinutes,
  spare: FewMinutes,
) {
  var state = State { limits: Limits { rest_minutes: each(0, 2), daily_minutes: each(1_440, 418) } }
  state.rooms.put("hall", Room { seats: 1 })
  for id in ["ann", "bo"] {
    state.pupils.put(id, Pupil { name: id, extra_time_percent: 0 })
    state.classes.put(id, Class { teachers: [], pupils: [id] })
  }

  for date in [first, second] { state.days.put(date, Frozen.of(day_of([]))) }
  request(edit state, "1", exam_for([asks("ann", "09:00")], 420))
  request(edit state, "2", exam_for([asks("ann", "09:00", day: 1)], 180 + free_from))
  exam = exam_for(
    [asks("bo", "12:0{other}", each(0, 1)), asks("ann", "12:0{own}", each(0, 1))],
    240 - max(own, other) - spare,
  )
  request(edit state, "3", exam)

  before = exam_report(state, "3", exam, Moment.epoch())
  for id in ["lab", "office"] { state.rooms.put(id, Room { seats: 2 }) }
  scheduling.update(edit state, Moment.epoch())
  after = exam_report(state, "3", exam, Moment.epoch())
  for line in before.unplaced {
    expect (line.reason is :no_room) == after.sittings.any(sitting => sitting.pupil == line.pupil)
  }
}

// Ann is writing until ten, and then needs an hour's rest. Bo has the only room from ten.
test "time away isn't free time, in the reason for being unplaced" {
  (away, reason) = each(
    ("10:59-16:00", UnplacedReason.no_free_time),
    ("11:00-16:00", UnplacedReason.needs_rest),
    ("11:59-16:00", UnplacedReason.needs_rest),
    ("12:00-16:00", UnplacedReason.no_room),
  )
  var state = State { limits: Limits { rest_minutes: 60, daily_minutes: 1_440 } }
  state.rooms.put("hall", Room { seats: 1 })
  for id in ["ann", "bo"] {
    state.pupils.put(id, Pupil { name: id, extra_time_percent: 0 })
    state.classes.put(id, Class { teachers: [], pupils: [id] })
  }

  state.days.put(first, Frozen.of(day_of([])))
  state.away.put((first, "ann"), span(away))
  request(edit state, "1", exam_for([asks("ann", "09:00")]))
  request(edit state, "2", exam_for([asks("bo", "10:00")], 360))
  exam = exam_for([asks("ann", "10:00")])
  request(edit state, "3", exam)
  report = exam_report(state, "3", exam, Moment.epoch())
  expect report.unplaced == [Unplaced { pupil: "ann", reason }]
  expect report.clashes.is_empty()
  expect report.limited == [Limited { pupil: "ann", date: first, limit: :rest }]
}
