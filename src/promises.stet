// The rules in NOTES.md, written for proofs. The checks in audit.stet are proved to enforce these,
// so they mustn't share any code with them.
import ./state { State }
import ./timetable { Booking, Day }

pub spec fn covers(booking: Booking, minute: Int) -> Bool {
  booking.span.start <= minute < booking.span.end
}

pub spec fn is_within_hours(day: Day) -> Bool {
  every _, bookings in day.bookings {
    every booking in bookings {
      every minute: Int {
        if covers(booking, minute) { day.hours.start <= minute < day.hours.end }
      }
    }
  }
}

pub spec fn is_in_one_place_at_a_time(day: Day) -> Bool {
  every _, bookings in day.bookings {
    every minute: Int { bookings.count(booking => covers(booking, minute)) <= 1 }
  }
}

pub spec fn sits_each_exam_once(day: Day) -> Bool {
  every _, bookings in day.bookings {
    every at, later in bookings {
      every earlier in 0..at {
        if later.paper is some(paper) and bookings[earlier].paper is some(other) {
          paper.exam != other.exam
        }
      }
    }
  }
}

// Each sitting is of a known pupil and exam, and lasts for the exam's length and the extra time.
pub spec fn has_full_time(day: Day, state: State) -> Bool {
  every pupil_id, bookings in day.bookings {
    every booking in bookings {
      if booking.paper is some(paper) {
        state.pupils.row(pupil_id) is some(pupil)
          and state.exams.row(paper.exam) is some(exam)
          and (booking.span.end - booking.span.start) * 100
            >= exam.minutes * (100 + pupil.extra_time_percent)
      }
    }
  }
}
