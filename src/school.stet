// What the exams officer and the teachers enter.
import json { Json }
import time { Date }
import ./spans { ClockTime, Minute }

// The school's own code for a pupil, a class or a room, which is also safe in a path.
pub type Code = Text where is_code(it), "must be 1 to 40 letters, digits, hyphens or underscores"

fn is_code(text: Str) -> Bool {
  1 <= text.size <= 40 and text.bytes.all(c => c.is_letter() or c.is_digit() or c is '-' | '_')
}

pub type Seats = Int where 1 <= it <= 2_000

pub data Room { seats: Seats }

pub type Name = Text
  where not it.is_blank() and it.size <= 200, "must be 1 to 200 bytes, and not blank"

pub type ExtraPercent = Int where 0 <= it <= 1_000

pub type RestMinutes = Int where 0 <= it <= 240
pub type DailyMinutes = Int where 1 <= it <= 1_440

// The least time between two of a pupil's sittings on one day, and the most that they add up to.
pub data Limits { rest_minutes: RestMinutes, daily_minutes: DailyMinutes }

pub const no_limits = Limits { rest_minutes: 0, daily_minutes: 1_440 }

pub data Pupil {
  name: Name,
  extra_time_percent: ExtraPercent,
  limits: Limits? = none,  // their own, in place of the school's
}

// Both lists hold ids.
pub data Class { teachers: List<Text>, pupils: List<Text> }

// When a teacher would like a class to sit an exam.
pub data SittingRequest is Json { class: Code, date: Date, start: ClockTime }

pub type Requests = List<SittingRequest> where 1 <= it.size <= 100
pub type ExamMinutes = Int where 1 <= it < 1_440

pub data Exam {
  title: Name,
  minutes: ExamMinutes,
  requests: Requests,
  last_day: Date,             // the latest date for an alternative sitting
  max_wait_minutes: Minute?,  // the most waiting that this exam may add to a pupil's day
}

pub fn Exam.first_day(self) -> Date {
  @requests.map(request => request.date).min() else panic("an exam has a request")
}

// Returns the exam's length with the pupil's extra time, which is rounded up to a whole minute.
pub fn Exam.minutes_for(self, pupil: Pupil) -> Int {
  claim (result - @minutes) * 100 >= @minutes * pupil.extra_time_percent
  claim (result - @minutes - 1) * 100 < @minutes * pupil.extra_time_percent

  (@minutes * (100 + pupil.extra_time_percent)).ceil_div(100)
}
