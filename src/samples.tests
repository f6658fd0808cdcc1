// Short ways for tests to write timetables and exams.
import time { Date }
import ./scheduling
import ./school { Exam, ExamMinutes, Requests, SittingRequest }
import ./spans { ClockTime, Minute, Span }
import ./state { State }
import ./timetable { Booking, Day, Paper }

// Days count from 0, which begins at the epoch.
pub fn date_of(day: Int) -> Date { time.date(Moment.epoch() + 24h * day) }

pub fn minute(text: Str) -> Minute {
  (ClockTime.read(text) else panic("that isn't a time")).minute
}

// Reads "09:00-10:00".
pub fn span(text: Str) -> Span { Span { start: minute(text[..5]), end: minute(text[6..]) } }

pub fn sits(times: Str, room: Str, exam: Str, version: Int = 1) -> Booking {
  Booking { span: span(times), room, paper: Paper { exam, version } }
}

pub fn waits(times: Str, room: Str) -> Booking { Booking { span: span(times), room, paper: none } }

// Day 0, which is open from 09:00 to 16:00. Its pupils are p0, p1 and so on.
pub fn day_of(pupils: [List<Booking>]) -> Day {
  var day = Day {
    hours: span("09:00-16:00"),
    opens_at: Moment.epoch() + 9h,
    closes_at: Moment.epoch() + 16h,
  }

  for number, bookings in pupils { day.bookings["p{number}"] = bookings }
  day
}

pub fn asks(class: Str, start: Str, day: Int = 0) -> SittingRequest {
  SittingRequest { class, date: date_of(day), start: ClockTime(minute(start)) }
}

pub fn exam_for(
  take requests: Requests,
  minutes: ExamMinutes = 60,
  last_day: Int = 1,
  max_wait: Minute? = none,
) -> Exam {
  Exam {
    title: "An exam",
    minutes,
    requests,
    last_day: date_of(last_day),
    max_wait_minutes: max_wait,
  }
}

// Adds or replaces an exam, and books it before day 0 opens.
pub fn request(edit state: State, id: Str, exam: Exam) {
  state.exams.put(id, exam)
  scheduling.update(edit state, Moment.epoch(), afresh: id)
}
