// Short ways for tests to write timetables.
import ./spans { ClockTime, Minute, Span }
import ./timetable { Booking, Day, Paper }

pub fn minute(text: Str) -> Minute {
  (ClockTime.read(text) else panic("that isn't a time")).minute
}

// Reads "09:00-10:00".
pub fn span(text: Str) -> Span { Span { start: minute(text[..5]), end: minute(text[6..]) } }

pub fn sits(times: Str, room: Str, exam: Str, version: Int = 1) -> Booking {
  Booking { span: span(times), room, paper: Paper { exam, version } }
}

pub fn waits(times: Str, room: Str) -> Booking { Booking { span: span(times), room, paper: none } }

// A day in 1970 that's open from 09:00 to 16:00. Its pupils are p0, p1 and so on.
pub fn day_of(pupils: [List<Booking>]) -> Day {
  var day = Day {
    hours: span("09:00-16:00"),
    opens_at: Moment.epoch() + 9h,
    closes_at: Moment.epoch() + 16h,
  }

  for number, bookings in pupils { day.bookings["p{number}"] = bookings }
  day
}
