// Checks that a day's bookings can really be carried out. Like leaks.stet, these judge the
// planner's work before it's saved, so keep them apart from its code.
part proofs/audit

import time { Date }
import ./promises
import ./school { Limits, Seats }
import ./state { State }
import ./timetable { Booking, Day, Paper }

// Nobody supervises outside these hours, and the leak check counts every booking as supervised.
pub fn fits_hours(day: Day) -> Bool {
  claim if result { promises.is_within_hours(day) }

  every _, bookings in day.bookings {
    bookings.all(booking => {
      day.hours.start <= booking.span.start and booking.span.end <= day.hours.end
    })
  }
}

pub fn has_no_double_booking(day: Day) -> Bool {
  claim if result { promises.is_in_one_place_at_a_time(day) }

  every _, bookings in day.bookings {
    every at, later in bookings {
      every earlier in 0..at { bookings[earlier].span.end <= later.span.start }
    }
  }
}

pub fn has_no_second_sitting(day: Day) -> Bool {
  claim result == promises.sits_each_exam_once(day)

  day.bookings.all((_, bookings) => {
    exams = bookings.filter_map(booking => copy booking.paper?.exam)
    Set.of(exams).size == exams.size
  })
}

pub fn gives_full_time(day: Day, state: State) -> Bool {
  claim if result { promises.has_full_time(day, state) }
  claim if promises.has_full_time(day, state) {
    result or any pupil_id, _ in day.bookings { state.pupils.row(pupil_id) is none }
  }

  day.bookings.all((pupil_id, bookings) => {
    percent = state.pupils.read(pupil_id, pupil => pupil.extra_time_percent) else return false
    bookings.all(booking => {
      paper = booking.paper else return true
      minutes = state.exams.read(paper.exam, exam => exam.minutes) else return false
      (booking.span.minutes() - minutes) * 100 >= minutes * percent
    })
  })
}

pub fn respects_limits(day: Day, state: State) -> Bool {
  claim if result { promises.is_within_limits(day, state) }

  day.bookings.all((pupil_id, bookings) => {
    limits = state.pupils.read(pupil_id, pupil => state.limits_of(pupil)) else return false
    gives_rest(bookings, limits) and fits_daily_limit(bookings, limits)
  })
}

fn gives_rest(bookings: [Booking], limits: Limits) -> Bool {
  claim if result { promises.has_rest(bookings, limits) }
  claim if result { promises.never_writes_while_resting(bookings, limits) }

  every at, later in bookings {
    every earlier in 0..at {
      bookings[earlier].paper is none
        or later.paper is none
        or later.span.start - bookings[earlier].span.end >= limits.rest_minutes
    }
  }
}

fn fits_daily_limit(bookings: [Booking], limits: Limits) -> Bool {
  claim result == promises.is_within_daily_limit(bookings, limits)

  sittings = bookings.filter(booking => booking.paper is not none)
  sittings.size <= 1 or sittings.sum(sitting => sitting.span.minutes()) <= limits.daily_minutes
}

pub fn avoids_time_away(day: Day, date: Date, state: State) -> Bool {
  claim result == promises.respects_time_away(day, date, state)

  day.bookings.all((pupil, bookings) => {
    away = state.away.get((date, pupil)) else return true
    not bookings.any(booking => booking.span.overlaps(away))
  })
}

pub fn leaves_others_in_place(was: Day, date: Date, after: State, pupil: Str) -> Bool {
  claim if result { promises.keeps_sittings_of_others(was, date, after, pupil) }

  day = after.days.get(date) else return false
  was.bookings.all((other, had) => {
    other == pupil
      or had.all(booking => booking.paper is none or day.bookings_of(other).has(booking))
  })
}

pub fn has_spare_room(day: Day, seats: Map<Text, Seats>, needed: Int) -> Bool {
  claim every room, count in seats {
    if count >= needed and promises.is_never_used(day, room) { result }
  }

  seats.any((room, count) => {
    count >= needed and day.bookings.all((_, bookings) => bookings.all(each => each.room != room))
  })
}

pub fn changes_only_rooms(was: Day, date: Date, after: State) -> Bool {
  claim if result { promises.keeps_times_and_versions(was, date, after) }

  day = after.days.get(date) else return false
  was.bookings.all((pupil, had) => had.all(booking => {
    booking.paper is none
      or day.bookings_of(pupil)
        .any(kept => kept.span == booking.span and kept.paper == booking.paper)
  }))
}

// One pupil's time in a room, and all of that pupil's bookings.
type Visit { pupil: Str, booking: read Booking, whole_day: [Booking] }

fn visits_by_room(day: Day) -> Map<Text, List<Visit>> {
  claim every pupil, whole_day in day.bookings {
    every booking in whole_day {
      result.get(booking.room) is some(visits) and any visit in visits {
        visit.pupil == pupil and visit.booking == booking and visit.whole_day == whole_day
      }
    }
  }

  var by_room = Map<Text, List<Visit>>()
  for pupil, whole_day in day.bookings {
    for booking in whole_day {
      by_room.get_or_insert(booking.room, []).push(Visit { pupil, booking, whole_day })
    }
  }

  by_room
}

// Returns the minutes at which someone enters or leaves a room. The checks only look at these, and
// their claims show that this covers the minutes in between.
fn door_minutes(visits: [Visit]) -> Set<Int> {
  claim every visit in visits {
    result.has(visit.booking.span.start) and result.has(visit.booking.span.end)
  }

  var minutes = Set<Int>()
  for visit in visits {
    minutes.add(visit.booking.span.start)
    minutes.add(visit.booking.span.end)
  }

  minutes
}

// A room has a seat for everyone in it, and holds either one sitting or pupils who are waiting.
pub fn fits_rooms(day: Day, seats: Map<Text, Seats>) -> Bool {
  claim if result {
    promises.has_enough_seats(day, room => seats.get(room) else 0)
  }

  claim if result { promises.has_one_use_per_room(day) }

  by_room = visits_by_room(day)
  prove every room: Text {
    every minute: Int {
      promises.head_count(day, room, minute) <= seated_count(by_room.get(room) else [], minute)
    }
  } by {
    everyone_is_counted(day, room, by_room.get(room) else [], minute)
  }

  by_room.all((room, visits) => fits_room(visits, seats.get(room) else return false))
}

fn fits_room(visits: [Visit], seat_count: Seats) -> Bool {
  claim if result {
    every minute: Int { seated_count(visits, minute) <= seat_count }
  }

  claim if result {
    every one in visits {
      every other in visits {
        if one.booking.span.overlaps(other.booking.span) { is_same_use(one.booking, other.booking) }
      }
    }
  }

  fits = door_minutes(visits).all(minute => fits_room_at(visits, seat_count, minute))
  prove every minute: Int {
    if fits { seated_count(visits, minute) <= seat_count }
  } by {
    fullest_as_someone_enters(visits, seat_count, minute)
  }

  fits
}

fn fits_room_at(visits: [Visit], seat_count: Seats, minute: Int) -> Bool {
  claim if result { seated_count(visits, minute) <= seat_count }

  seated = visits.filter(visit => visit.booking.span.start <= minute < visit.booking.span.end)
  seated.size <= seat_count and seated.all(visit => is_same_use(visit.booking, seated[0].booking))
}

fn is_same_use(one: Booking, other: Booking) -> Bool {
  one.paper == other.paper and (one.paper is none or one.span.start == other.span.start)
}

// A pupil who has seen a paper never shares a room with one who has yet to sit it, or passes them
// in its doorway.
pub fn keeps_pupils_apart(day: Day) -> Bool {
  claim if result and promises.is_in_one_place_at_a_time(day) { promises.are_kept_apart(day) }

  prove every _, whole_day in day.bookings {
    every booking in whole_day {
      if promises.is_in_one_place_at_a_time(day) { is_uninterrupted(booking, whole_day) }
    }
  } by {
    one_place_is_uninterrupted(booking, whole_day)
  }

  visits_by_room(day).all((_, visits) => keeps_visitors_apart(visits))
}

fn keeps_visitors_apart(visits: [Visit]) -> Bool {
  claim if result {
    every teller in visits {
      every hearer in visits {
        if is_uninterrupted(hearer.booking, hearer.whole_day) {
          every minute: Int { are_apart_at(teller, hearer, minute) }
        }
      }
    }
  }

  door_minutes(visits).all(minute => are_equally_informed(visits, minute))
}

fn are_equally_informed(visits: [Visit], minute: Int) -> Bool {
  claim if result {
    every teller in visits {
      every hearer in visits { are_apart_at(teller, hearer, minute) }
    }
  }

  var seen = Set<Paper>(), unseen = Set<Paper>()
  present = visits.filter(visit => visit.booking.span.start <= minute <= visit.booking.span.end)
  for done, visit in present {
    invariant every each in present[..done] {
      are_sorted_into(each.whole_day, minute, seen, unseen)
    }

    for at, sitting in visit.whole_day {
      invariant every each in present[..done] {
        are_sorted_into(each.whole_day, minute, seen, unseen)
      }

      invariant are_sorted_into(visit.whole_day[..at], minute, seen, unseen)

      paper = sitting.paper else continue
      if sitting.span.start < minute { seen.add(paper) } else { unseen.add(paper) }
    }
  }

  not seen.has_any(unseen)
}
