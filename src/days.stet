// The routes for the days on which exams may be held.
import error
import json { Json }
import settings
import time { Date }
import zone
import server/http { Request, Response, SignedIn, Staff }
import server/verbs { Verbs }
import ./scheduling
import ./spans { ClockTime, Span }
import ./state { database, State }
import ./timetable { Day }

pub fn add_routes(edit router: http.Router<Text>) {
  router.read("GET /days", list)
  router.write("PUT /days/:date", save)
  router.write("DELETE /days/:date", remove)
}

data DayForm is Json { opens: ClockTime, closes: ClockTime }
data DayView is Json { date: Date, opens: ClockTime, closes: ClockTime }
data DayList is Json { days: List<DayView> }

fn view(date: Date, hours: Span) -> DayView {
  DayView { date, opens: ClockTime(hours.start), closes: ClockTime(hours.end) }
}

fn list(_: SignedIn<Text>, request: Request) -> DayList {
  database.read(request, state => {
    DayList { days: state.days.all().map(row => view(row.key(), row.value().hours)) }
  })
}

fn save(officer: Staff<Text>, request: Request, date: Date, form: DayForm) -> Response {
  hours = error.check_field(
    "closes",
    Span.between(form.opens.minute, form.closes.minute),
    "must be later than opens",
  )
  day = Day.of(date, hours, settings.Given<zone.Zone>.get())
    else fail error.bad_request("The clocks change during those hours.")
  database.write(request, officer, (state, tx) => {
    if day.phase(tx.now) is not :upcoming or state.has_opened(date, tx.now) { fail too_late() }
    bookings = state.days.get(date)?.bookings else Map()
    state.days.put(date, Frozen.of(Day { ..day, bookings }))
    scheduling.update(edit state, tx.now)
    http.json_of(200, view(date, hours))
  })
}

fn remove(officer: Staff<Text>, request: Request, date: Date) -> Response {
  database.write(request, officer, (state, tx) => {
    erase(edit state, date, tx.now)
    scheduling.update(edit state, tx.now)
    http.empty(204)
  })
}

// The school's zone, or its rules, may have changed since a day was entered. Either clock could be
// the mistaken one, so from now on the day is under way whenever either says so.
pub fn allow_for_zone(edit state: State, school_zone: zone.Zone, now: Moment) {
  for (date, day) in state.days.all().to_list() {
    if day.phase(now) is :over { continue }
    retimed = Day.of(date, day.hours, school_zone)
      else fail error.conflict("In SCHOOL_ZONE, the clocks change during an exam day's hours.")
    stretched = Day {
      ..day.value,
      opens_at: min(day.opens_at, retimed.opens_at),
      closes_at: max(day.closes_at, retimed.closes_at),
    }

    if stretched != day.value { state.days.put(date, Frozen.of(stretched)) }
  }
}

// Removes a day with its bookings and time away, or fails if it has to be kept.
pub fn erase(edit state: State, date: Date, now: Moment) {
  day = error.found(state.days.get(date))
  match day.phase(now) {
    :upcoming => {}
    :under_way => fail too_late()
    // The day is the only record of who has sat these exams, and of which versions are out.
    :over => if has_remaining_exam(state, day) {
      fail error.conflict("Remove the exams that were sat on that day first.", code: "day_in_use")
    }
  }

  state.days.remove(date)
  for key in state.away.all().under(date).keys() { state.away.remove(key) }
}

fn has_remaining_exam(state: State, day: Day) -> Bool {
  day.bookings.any((_, bookings) => {
    bookings.any(booking => booking.paper is some(paper) and state.exams.has(paper.exam))
  })
}

fn too_late() -> error.Error {
  error.conflict("A day can only be set up or changed before it opens.", code: "day_has_opened")
}
