// Checks that a day's bookings can really be carried out. Like leaks.stet, these judge the
// planner's work before it's saved, so keep them apart from its code.
import ./promises
import ./school { Seats }
import ./state { State }
import ./timetable { Booking, Day, Paper }

// Nobody supervises outside these hours, and the leak check counts every booking as supervised.
pub fn fits_hours(day: Day) -> Bool {
  claim if result { promises.is_within_hours(day) }

  every _, bookings in day.bookings {
    bookings.all(booking => {
      day.hours.start <= booking.span.start and booking.span.end <= day.hours.end
    })
  }
}

pub fn has_no_double_booking(day: Day) -> Bool {
  claim if result { promises.is_in_one_place_at_a_time(day) }

  every _, bookings in day.bookings {
    every at, later in bookings {
      every earlier in 0..at { bookings[earlier].span.end <= later.span.start }
    }
  }
}

pub fn has_no_second_sitting(day: Day) -> Bool {
  claim result == promises.sits_each_exam_once(day)

  day.bookings.all((_, bookings) => {
    exams = bookings.filter_map(booking => copy booking.paper?.exam)
    Set.of(exams).size == exams.size
  })
}

pub fn gives_full_time(day: Day, state: State) -> Bool {
  claim if result { promises.has_full_time(day, state) }
  claim if promises.has_full_time(day, state) {
    result or any pupil_id, _ in day.bookings { state.pupils.row(pupil_id) is none }
  }

  day.bookings.all((pupil_id, bookings) => {
    percent = state.pupils.read(pupil_id, pupil => pupil.extra_time_percent) else return false
    bookings.all(booking => {
      paper = booking.paper else return true
      minutes = state.exams.read(paper.exam, exam => exam.minutes) else return false
      (booking.span.minutes() - minutes) * 100 >= minutes * percent
    })
  })
}

// One pupil's time in a room, and all of that pupil's bookings.
type Visit { booking: read Booking, whole_day: [Booking] }

// Tests a room's visits at each minute when someone enters or leaves it. Those who are leaving at
// that minute are included.
fn holds_at_every_door(day: Day, holds: fn(Str, Int, [Visit]) -> Bool) -> Bool {
  var by_room = Map<Text, List<Visit>>()
  for _, whole_day in day.bookings {
    for booking in whole_day {
      by_room.get_or_insert(booking.room, []).push(Visit { booking, whole_day })
    }
  }

  by_room.all((room, visits) => {
    var minutes = Set<Int>()
    for visit in visits {
      minutes.extend([visit.booking.span.start, visit.booking.span.end])
    }

    minutes.all(minute => {
      present = visits.filter(visit => visit.booking.span.start <= minute <= visit.booking.span.end)
      holds(room, minute, present)
    })
  })
}

// A room has a seat for everyone in it, and holds either one sitting or pupils who are waiting.
pub fn fits_rooms(day: Day, seats: Map<Text, Seats>) -> Bool {
  holds_at_every_door(day, (room, minute, present) => {
    seat_count = seats.get(room) else return false
    seated = present.filter(visit => minute < visit.booking.span.end)
    seated.size <= seat_count and seated.all(visit => is_same_use(visit.booking, seated[0].booking))
  })
}

fn is_same_use(one: Booking, other: Booking) -> Bool {
  one.paper == other.paper and (one.paper is none or one.span.start == other.span.start)
}

// A pupil who has seen a paper never shares a room with one who has yet to sit it, or passes them
// in its doorway.
pub fn keeps_pupils_apart(day: Day) -> Bool {
  holds_at_every_door(day, (_, minute, present) => {
    var seen = Set<Paper>(), unseen = Set<Paper>()
    for visit in present {
      for sitting in visit.whole_day {
        paper = sitting.paper else continue
        if sitting.span.start < minute { seen.add(paper) } else { unseen.add(paper) }
      }
    }

    not seen.has_any(unseen)
  })
}
