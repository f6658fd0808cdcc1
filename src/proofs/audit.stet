// The terms and lemmas by which the checks on rooms are proved.
part of audit

spec fn seated_count(visits: [Visit], minute: Int) -> Int {
  visits.count(visit => promises.covers(visit.booking, minute))
}

proof fn everyone_is_counted(day: Day, room: Str, visits: [Visit], minute: Int) {
  require every pupil, whole_day in day.bookings {
    every booking in whole_day {
      if booking.room == room {
        any visit in visits { visit.pupil == pupil and visit.booking == booking }
      }
    }
  }

  claim promises.head_count(day, room, minute) <= seated_count(visits, minute)

  inside = day.bookings.entry_list().filter(pupil => promises.is_in_room(pupil.value, room, minute))
  seated = visits.filter(visit => promises.covers(visit.booking, minute))
  pigeonhole(inside, pupil => pupil.key.bytes, seated.map(visit => visit.pupil.bytes))
}

// A room only gets fuller when someone enters it.
proof fn fullest_as_someone_enters(visits: [Visit], seat_count: Seats, minute: Int) {
  require every visit in visits { seated_count(visits, visit.booking.span.start) <= seat_count }

  claim seated_count(visits, minute) <= seat_count

  decreases max(minute, 0)

  if minute > 0 and not any visit in visits { visit.booking.span.start == minute } {
    fullest_as_someone_enters(visits, seat_count, minute - 1)
  }
}

// None of the pupil's other bookings starts during this one.
spec fn is_uninterrupted(booking: Booking, whole_day: [Booking]) -> Bool {
  every other in whole_day {
    other.span.start <= booking.span.start or booking.span.end <= other.span.start
  }
}

proof fn one_place_is_uninterrupted(booking: Booking, whole_day: [Booking]) {
  require whole_day.has(booking)
  require every minute: Int { whole_day.count(each => promises.covers(each, minute)) <= 1 }

  claim is_uninterrupted(booking, whole_day)

  prove every other in whole_day {
    other.span.start <= booking.span.start or booking.span.end <= other.span.start
  } by {
    prove whole_day.count(each => promises.covers(each, other.span.start)) <= 1
  }
}

spec fn are_apart_at(teller: Visit, hearer: Visit, minute: Int) -> Bool {
  if teller.booking.span.start <= minute <= teller.booking.span.end
      and hearer.booking.span.start <= minute <= hearer.booking.span.end {
    not promises.has_news_for(teller.whole_day, hearer.whole_day, minute)
  }
}

spec fn are_sorted_into(
  bookings: [Booking],
  minute: Int,
  seen: Set<Paper>,
  unseen: Set<Paper>,
) -> Bool {
  every booking in bookings {
    if booking.paper is some(paper) {
      if booking.span.start < minute { seen.has(paper) } else { unseen.has(paper) }
    }
  }
}
