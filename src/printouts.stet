// The routes that say where to be: a pupil's own timetable, and a day's rooms for its supervisors.
import error
import json { Json }
import time { Date }
import server/http { Request, SignedIn, Staff }
import server/verbs { Verbs }
import ./access
import ./school { Code }
import ./spans { ClockTime }
import ./state { database, State }
import ./timetable { Booking, Day }

pub fn add_routes(edit router: http.Router<Text>) {
  router.read("GET /pupils/:id/timetable", for_pupil)
  router.read("GET /days/:date/timetable", for_day)
}

pub type Activity = sitting | supervised_wait

// A wait has no exam. A past sitting has no title if its exam has been removed.
pub data Entry {
  date: Date,
  start: ClockTime,
  end: ClockTime,
  room: Text,
  activity: Activity,
  exam: Text?,
  title: Text?,
  version: Int?,
  pupils: List<Text>? = none,  // only in a day's timetable
}

fn entry(state: State, date: Date, booking: Booking) -> Entry {
  Entry {
    date,
    start: ClockTime(booking.span.start),
    end: ClockTime(booking.span.end),
    room: booking.room,
    activity: if booking.paper is none { :supervised_wait } else { :sitting },
    exam: booking.paper?.exam,
    title: if booking.paper is some(paper) { state.exams.get(paper.exam)?.title } else { none },
    version: booking.paper?.version,
  }
}

data TimeAway { date: Date, start: ClockTime, end: ClockTime }
data PupilTimetable is Json { pupil: Text, name: Text, entries: List<Entry>, away: List<TimeAway> }

fn for_pupil(caller: SignedIn<Text>, request: Request, id: Code) -> PupilTimetable {
  database.read(request, state => {
    pupil = access.pupil_to_see(state, caller, id)
    PupilTimetable {
      pupil: id,
      name: pupil.name,
      entries: pupil_entries(state, id),
      away: times_away(state, id),
    }
  })
}

fn times_away(state: State, id: Str) -> List<TimeAway> {
  state.away.all_with_key(it => it.pupil, id).to_list().map((((date, _), away)) => {
    TimeAway { date, start: ClockTime(away.start), end: ClockTime(away.end) }
  })
}

pub fn pupil_entries(state: State, id: Str) -> List<Entry> {
  var entries = List<Entry>()
  for date, day in state.days_of_pupil(id) {
    for booking in day.bookings_of(id) { entries.push(entry(state, date, booking)) }
  }

  entries
}

// Returns the sorted ids of the pupils whose timetables differ. Both states must have the same
// days.
pub fn changed_pupils(before: State, after: State) -> List<Text> {
  var changed = Set<Text>()
  for (date, day) in after.days.all().to_list() {
    was = before.days.get(date) else panic("no day was added")
    for pupil in was.bookings.keys() + day.bookings.keys() {
      if was.bookings_of(pupil) != day.bookings_of(pupil) { changed.add(pupil) }
    }
  }

  changed.keys().sorted()
}

data DayTimetable is Json { entries: List<Entry> }

fn for_day(_: Staff<Text>, request: Request, date: Date) -> DayTimetable {
  database.read(request, state => {
    DayTimetable { entries: day_entries(state, date, error.found(state.days.get(date))) }
  })
}

pub fn day_entries(state: State, date: Date, day: Day) -> List<Entry> {
  var groups = Map<Booking, List<Text>>()
  for pupil, bookings in day.bookings {
    for booking in bookings { groups.get_or_insert(booking, []).push(pupil) }
  }

  entries = groups.map((booking, pupils) => Entry {
    ..entry(state, date, booking),
    pupils: pupils.sorted(),
  })

  entries.sorted_by(each => (each.start.minute, each.room[..], each.end.minute))
}
