// These tests break each rule in `State.rules` on purpose. The routes never do, so nothing else
// would notice if a rule were weakened or removed.
import ./samples { asks, date_of, day_of, exam_for, sits, span, waits }
import ./spans { Span }
import ./timetable { Booking }

// Returns the rule that this edit breaks, or "" if it's allowed.
fn broken_rule(before: State, role: Int, make_edit: fn(edit State)) -> Text {
  var after = copy before, tx = saved_state.fake_tx("someone", Moment.epoch(), role)
  make_edit(edit after)
  saved_state.run_rules(before, after, edit tx)
  if tx.broken_rule is some(broken) { "{broken.text()}" } else { "" }
}

fn day_opening_in(wait: Duration) -> Day {
  opens_at = Moment.epoch() + wait
  Day { hours: Span { start: 540, end: 960 }, opens_at, closes_at: opens_at + 7h }
}

fn hour_long_exam() -> Exam { exam_for([asks("class", "09:00")]) }

table Record | quota: Int {
  room       | 200
  pupil      | 5_000
  class      | 2_000
  day        | 1_000
  exam       | 5_000
}

fn add_records(edit state: State, record: Record, count: Int) {
  for number in 0..count {
    match record {
      :room => state.rooms.put("{number}", Room { seats: 1 })
      :pupil => state.pupils.put("{number}", Pupil { name: "Ann", extra_time_percent: 0 })
      :class => state.classes.put("{number}", Class { teachers: [], pupils: [] })
      :day => state.days.put(date_of(number), Frozen.of(day_opening_in(1h)))
      :exam => state.exams.put("{number}", hour_long_exam())
    }
  }
}

test "only the exams officer changes the school's records" {
  record = each(Record.all.filter(kind => kind is not :exam))
  expect broken_rule(State {}, 1, state => add_records(edit state, record, 1)) == ""
  expect broken_rule(State {}, 0, state => add_records(edit state, record, 1))
    .contains("exams officer")
}

test "only the exams officer changes the school's limits" {
  limits = Limits { rest_minutes: 1, daily_minutes: 1_440 }
  expect broken_rule(State {}, 1, state => state.limits = limits) == ""
  expect broken_rule(State {}, 0, state => state.limits = limits).contains("exams officer")
}

test "only the exams officer marks a pupil away" {
  role = each(0, 1)
  broken = broken_rule(booked_school(), role, state => state.mark_away("p0", "12:00-13:00"))
  expect if role == 1 { broken == "" } else { broken.contains("exams officer") }
}

fn State.mark_away(edit self, pupil: Str, times: Str) {
  @away.put((date_of(0), pupil), span(times))
}

test "each table has a quota" {
  record = each(Record.all)
  expect broken_rule(State {}, 1, state => add_records(edit state, record, record.quota)) == ""
  over = broken_rule(State {}, 1, state => add_records(edit state, record, record.quota + 1))
  expect over.contains("The limit is {record.quota.with_commas()} {record.name}")
}

test "a day doesn't change once it has opened, and can be erased once it's over" {
  (wait, may_edit, may_erase) = each((1s, true, true), (0s, false, false), (-7h, false, true))
  var before = State {}
  before.days.put(date_of(0), Frozen.of(day_opening_in(wait)))
  later = Frozen.of(day_opening_in(2h))
  expect (broken_rule(before, 1, state => state.days.put(date_of(0), later)) == "") == may_edit
  expect (broken_rule(before, 1, state => state.days.remove(date_of(0))) == "") == may_erase
}

test "a day that isn't over may be fixed for longer, if nothing else about it changes" {
  (wait, may_stretch) = each((1s, true), (0s, true), (-7h, false))
  day = day_opening_in(wait)
  var before = small_school()
  before.days.put(date_of(0), Frozen.of(day))
  longer = Day { ..day, opens_at: day.opens_at - 1h, closes_at: day.closes_at + 1h }
  (changed, is_allowed) = each(
    (longer, may_stretch),
    (Day { ..longer, closes_at: day.closes_at - 1s }, false),
    (Day { ..longer, hours: span("09:00-17:00") }, false),
    (Day { ..longer, bookings: day_of([[sits("09:00-10:00", "hall", "maths")]]).bookings }, false),
  )
  broken = broken_rule(before, 1, state => state.days.put(date_of(0), Frozen.of(changed)))
  expect (broken == "") == is_allowed
}

fn small_school() -> State {
  var state = State {}
  for id in ["hall", "lab"] { state.rooms.put(id, Room { seats: 2 }) }
  for id in ["p0", "p1", "p2"] {
    state.pupils.put(id, Pupil { name: "Ann", extra_time_percent: 0 })
  }

  state.exams.put("maths", hour_long_exam())
  state
}

// The same, with p0 booked for maths in the hall at nine.
fn booked_school() -> State {
  var state = small_school()
  state.days.put(date_of(0), Frozen.of(day_of([[sits("09:00-10:00", "hall", "maths")]])))
  state
}

test "a past day is only erased once its exams are gone" {
  var before = booked_school()
  expect broken_rule(before, 1, state => state.days.remove(date_of(0))) == ""

  bookings = day_of([[sits("09:00-10:00", "hall", "maths")]]).bookings
  before.days.put(date_of(0), Frozen.of(Day { ..day_opening_in(-7h), bookings }))
  expect broken_rule(before, 1, state => state.days.remove(date_of(0))).contains("past day")

  before.exams.remove("maths")
  expect broken_rule(before, 1, state => state.days.remove(date_of(0))) == ""
}

// Maths is sat on days that open after these waits.
fn school_with_days(waits_to_open: [Duration]) -> State {
  var state = small_school()
  for at, wait in waits_to_open {
    var day = day_opening_in(wait)
    day.bookings["p{at}"] = [sits("09:00-10:00", "hall", "maths", at + 1)]
    state.days.put(date_of(at), Frozen.of(day))
  }

  state
}

test "an exam that has begun is only removed by the officer, once it's over" {
  (first, second, role) = (each(1s, 0s, -7h), each(1s, 0s, 1s - 7h, -7h), each(0, 1))
  broken = broken_rule(school_with_days([first, second]), role, state => {
    state.exams.remove("maths")
    for at, wait in [first, second] {
      if wait > 0s { state.days.put(date_of(at), Frozen.of(day_opening_in(wait))) }
    }
  })

  if (first, second) == (1s, 1s) or (first, second, role) == (-7h, -7h, 1) {
    expect broken == ""
  } else {
    expect broken.contains("has begun")
  }
}

fn rule_broken_by(pupils: [List<Booking>]) -> Text {
  broken_rule(small_school(), 1, state => state.days.put(date_of(0), Frozen.of(day_of(pupils))))
}

test "a day on which a paper can leak isn't saved" {
  early = sits("09:00-10:00", "hall", "maths")
  expect rule_broken_by([[early], [sits("14:00-15:00", "hall", "maths", 2)]]) == ""
  expect rule_broken_by([[early], [sits("14:00-15:00", "hall", "maths")]]).contains("leak")
}

test "a day that can't be carried out isn't saved" {
  maths = sits("09:00-10:00", "hall", "maths")
  expect rule_broken_by([[maths, waits("09:30-10:30", "lab")]]).contains("two places")
  expect rule_broken_by([[maths], [maths], [maths]]).contains("seat")

  late: List<Booking> = [waits("09:55-10:00", "lab"), sits("10:00-11:00", "hall", "maths")]
  expect rule_broken_by([[maths], late]).contains("meet")
}

test "a sitting or a wait may fill its day's hours, but not go outside them" {
  (first, last) = (sits("09:00-10:00", "hall", "maths"), sits("15:00-16:00", "hall", "maths"))
  expect rule_broken_by([[first, waits("10:00-16:00", "lab")]]) == ""
  expect rule_broken_by([[waits("09:00-15:00", "lab"), last]]) == ""
  expect rule_broken_by([[first, waits("10:00-16:01", "lab")]]).contains("hours")
  expect rule_broken_by([[waits("08:59-15:00", "lab"), last]]).contains("hours")
  expect rule_broken_by([[sits(each("08:59-09:59", "15:01-16:01"), "hall", "maths")]])
    .contains("hours")
}

test "a day's hours can't be taken from under a booking" {
  day = Day { ..day_of([[sits("09:00-10:00", "hall", "maths")]]), hours: span("09:01-16:00") }
  expect broken_rule(booked_school(), 1, state => state.days.put(date_of(0), Frozen.of(day)))
    .contains("hours")
}

test "a room can't be taken from under a booking" {
  expect broken_rule(booked_school(), 1, state => state.rooms.remove("hall")).contains("seat")
}

test "a sitting can't be short, or be left short by new extra time" {
  expect rule_broken_by([[sits("09:00-09:59", "hall", "maths")]]).contains("extra time")
  slower = Pupil { name: "Ann", extra_time_percent: 1 }
  expect broken_rule(booked_school(), 1, state => state.pupils.put("p0", slower))
    .contains("extra time")
}

// It has two hours of writing for p0, who spends the 20 minutes between them waiting.
fn busy_day(wait_to_open: Duration) -> Frozen<Day> {
  var day = day_opening_in(wait_to_open)
  day.bookings["p0"] = [
    sits("09:00-10:00", "hall", "maths"),
    waits("10:00-10:20", "hall"),
    sits("10:20-11:20", "hall", "art"),
  ]
  Frozen.of(day)
}

test "until a day opens, it has to be within the limits, whichever of them is saved last" {
  (rest_minutes, daily_minutes, fits) = each((20, 120, true), (21, 120, false), (20, 119, false))
  limits = Limits { rest_minutes, daily_minutes }
  wait_to_open = each(1s, 0s, -7h)
  var empty = small_school()
  empty.exams.put("art", hour_long_exam())
  var booked = copy empty
  booked.days.put(date_of(0), busy_day(wait_to_open))

  pupil = Pupil { name: "Ann", extra_time_percent: 0, limits }
  for broken in [
    broken_rule(booked, 1, state => state.limits = limits),
    broken_rule(booked, 1, state => state.pupils.put("p0", pupil)),
  ] {
    expect if fits or wait_to_open <= 0s { broken == "" } else { broken.contains("limits") }
  }

  empty.limits = limits
  broken = broken_rule(empty, 1, state => state.days.put(date_of(0), busy_day(1s)))
  expect if fits { broken == "" } else { broken.contains("limits") }
}

test "a pupil's looser limits can't be taken from under their sittings" {
  var before = small_school()
  before.exams.put("art", hour_long_exam())
  before.limits = Limits { rest_minutes: 240, daily_minutes: 1 }
  pupil = Pupil { name: "Ann", extra_time_percent: 0 }
  before.pupils.put("p0", Pupil { ..pupil, limits: school.no_limits })
  expect broken_rule(before, 1, state => state.days.put(date_of(0), busy_day(1s))) == ""

  before.days.put(date_of(0), busy_day(1s))
  expect broken_rule(before, 1, state => state.pupils.put("p0", pupil)).contains("limits")
}

test "a pupil's only sitting of a day is within any limits" {
  tightest = Limits { rest_minutes: 240, daily_minutes: 1 }
  expect broken_rule(booked_school(), 1, state => state.limits = tightest) == ""
}

test "no sitting or wait overlaps time away, whichever of them is saved last" {
  (times, fits) = each(
    ("00:00-09:00", true),
    ("00:00-09:01", false),
    ("10:05-10:06", false),
    ("11:19-23:59", false),
    ("11:20-23:59", true),
  )
  pupil = each("p0", "p1")
  var empty = small_school()
  empty.exams.put("art", hour_long_exam())
  var booked = copy empty
  booked.days.put(date_of(0), busy_day(1s))
  empty.mark_away(pupil, times)
  for broken in [
    broken_rule(booked, 1, state => state.mark_away(pupil, times)),
    broken_rule(empty, 1, state => state.days.put(date_of(0), busy_day(1s))),
  ] {
    expect if fits or pupil == "p1" { broken == "" } else { broken.contains("booked while") }
  }
}

test "a change that marks one pupil away may alter only that pupil's sittings" {
  bookings: List<Booking> = each(
    [sits("10:00-11:00", "hall", "maths")],
    [sits("09:00-10:00", "lab", "maths")],
    [sits("09:00-10:00", "hall", "maths", 2)],
    [],
  )
  pupil = each("p0", "p1")
  var before = booked_school()
  if each(false, true) { before.mark_away(pupil, "14:00-15:00") }
  broken = broken_rule(before, 1, state => {
    state.mark_away(pupil, "12:00-13:00")
    state.days.put(date_of(0), Frozen.of(day_of([bookings])))
  })

  expect if pupil == "p0" { broken == "" } else { broken.contains("another's sitting") }
}

test "a change that removes a room alters only rooms, on a day when one as large is spare" {
  (bookings, is_kept): (List<Booking>, Bool) = each(
    ([sits("09:00-10:00", "lab", "maths")], true),
    ([sits("10:00-11:00", "lab", "maths")], false),
    ([sits("09:00-10:00", "lab", "maths", 2)], false),
    ([], false),
  )
  (lab_seats, is_lab_used) = (each(1, 2, 3), each(false, true))
  of_p1: List<Booking> = if is_lab_used { [waits("15:00-15:05", "lab")] } else { [] }
  var before = small_school()
  before.rooms.put("lab", Room { seats: lab_seats })
  before.days.put(date_of(0), Frozen.of(day_of([[sits("09:00-10:00", "hall", "maths")], of_p1])))
  broken = broken_rule(before, 1, state => {
    state.rooms.remove("hall")
    state.days.put(date_of(0), Frozen.of(day_of([bookings, of_p1])))
  })

  is_lab_spare = lab_seats >= 2 and not is_lab_used
  expect if is_kept or not is_lab_spare { broken == "" } else { broken.contains("removing a room") }
}

test "nobody sits an exam twice, and no version is used on two days" {
  (first, second) = (sits("09:00-10:00", "hall", "maths"), sits("11:00-12:00", "hall", "maths", 2))
  expect rule_broken_by([[first, second]]).contains("twice")

  days = booked_school().days
  expect days.has_conflict(date_of(1), Frozen.of(day_of([[second]])))
  expect days.has_conflict(date_of(1), Frozen.of(day_of([[], [first]])))
  expect not days.has_conflict(date_of(1), Frozen.of(day_of([[], [second]])))
}

test "a day that repeats another day's version or sitting isn't saved" {
  (first, second) = (sits("09:00-10:00", "hall", "maths"), sits("09:00-10:00", "hall", "maths", 2))
  expect rule_broken_next_day([[], [second]]) == ""
  expect rule_broken_next_day([[], [first]]).contains("two days")
  expect rule_broken_next_day([[second]]).contains("twice")
}

fn rule_broken_next_day(pupils: [List<Booking>]) -> Text {
  broken_rule(booked_school(), 1, state => state.days.put(date_of(1), Frozen.of(day_of(pupils))))
}
