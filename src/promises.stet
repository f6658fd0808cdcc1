// The rules in NOTES.md, written for proofs. The checks in audit.stet are proved to enforce these,
// so they mustn't share any code with them.
import ./school { Seats }
import ./state { State }
import ./timetable { Booking, Day }

pub spec fn covers(booking: Booking, minute: Int) -> Bool {
  booking.span.start <= minute < booking.span.end
}

pub spec fn is_within_hours(day: Day) -> Bool {
  every _, bookings in day.bookings {
    every booking in bookings {
      every minute: Int {
        if covers(booking, minute) { day.hours.start <= minute < day.hours.end }
      }
    }
  }
}

pub spec fn is_in_one_place_at_a_time(day: Day) -> Bool {
  every _, bookings in day.bookings {
    every minute: Int { bookings.count(booking => covers(booking, minute)) <= 1 }
  }
}

pub spec fn sits_each_exam_once(day: Day) -> Bool {
  every _, bookings in day.bookings {
    every at, later in bookings {
      every earlier in 0..at {
        if later.paper is some(paper) and bookings[earlier].paper is some(other) {
          paper.exam != other.exam
        }
      }
    }
  }
}

// Each sitting is of a known pupil and exam, and lasts for the exam's length and the extra time.
pub spec fn has_full_time(day: Day, state: State) -> Bool {
  every pupil_id, bookings in day.bookings {
    every booking in bookings {
      if booking.paper is some(paper) {
        state.pupils.row(pupil_id) is some(pupil)
          and state.exams.row(paper.exam) is some(exam)
          and (booking.span.end - booking.span.start) * 100
            >= exam.minutes * (100 + pupil.extra_time_percent)
      }
    }
  }
}

pub spec fn is_in_room(bookings: [Booking], room: Str, minute: Int) -> Bool {
  any booking in bookings { booking.room == room and covers(booking, minute) }
}

pub spec fn head_count(day: Day, room: Str, minute: Int) -> Int {
  day.bookings.entry_list().count(pupil => is_in_room(pupil.value, room, minute))
}

pub spec fn has_enough_seats(day: Day, seats: Map<Text, Seats>) -> Bool {
  every room: Text {
    every minute: Int { head_count(day, room, minute) <= (seats.get(room) else 0) }
  }
}

// Pupils who are in a room together are all waiting, or all started the same paper at one time.
pub spec fn has_one_use_per_room(day: Day) -> Bool {
  every _, ones in day.bookings {
    every _, others in day.bookings {
      every one in ones {
        every other in others {
          if one.room == other.room
              and one.span.start < other.span.end
              and other.span.start < one.span.end {
            one.paper == other.paper and (one.paper is none or one.span.start == other.span.start)
          }
        }
      }
    }
  }
}

// This includes the minute at which they leave.
pub spec fn is_at_room(bookings: [Booking], room: Str, minute: Int) -> Bool {
  any booking in bookings {
    booking.room == room and booking.span.start <= minute <= booking.span.end
  }
}

pub spec fn has_news_for(teller: [Booking], hearer: [Booking], minute: Int) -> Bool {
  any seen in teller {
    any later in hearer {
      seen.paper is not none
        and seen.paper == later.paper
        and seen.span.start < minute <= later.span.start
    }
  }
}

pub spec fn are_kept_apart(day: Day) -> Bool {
  every _, teller in day.bookings {
    every _, hearer in day.bookings {
      every room: Text {
        every minute: Int {
          if is_at_room(teller, room, minute) and is_at_room(hearer, room, minute) {
            not has_news_for(teller, hearer, minute)
          }
        }
      }
    }
  }
}
