// The check that no paper can leak during a day, and the proof of what passing it means.
import ./promises { is_supervised }
import ./timetable { Booking, Day, Paper }

// It's enough that each paper has one minute to which all its sittings are joined by supervision.
// Then nobody can tell before that minute, and nobody can hear after it.
pub fn is_leak_free(day: Day) -> Bool {
  claim if result { promises.nobody_can_tell(day) }

  // The seals only suggest that minute. A wrong one can fail a good day, but can't pass a bad one.
  seals = day.seals()
  day.bookings.all((_, bookings) => bookings.all(booking => {
    paper = booking.paper else return true
    seal = seals.get(paper) else return false
    start = booking.span.start
    is_supervised_through(bookings, min(start, seal.start), max(start, seal.start))
  }))
}

fn is_supervised_through(bookings: [Booking], first: Int, last: Int) -> Bool {
  claim if result {
    every minute in first..=last { is_supervised(bookings, minute) }
  }

  var reached = first
  while reached <= last {
    // Each step jumps to the end of a booking that covers `reached`, so it leaves no gap behind.
    invariant every minute in first..reached { is_supervised(bookings, minute) }

    next = bookings.first_where(booking => booking.span.has(reached)) else return false
    reached = next.span.end
  }

  true
}
