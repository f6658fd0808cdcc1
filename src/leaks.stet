// The check that no paper can leak during a day, and the proof of what passing it means.
import ./timetable { Booking, Day, Paper }

spec fn is_supervised(bookings: [Booking], minute: Int) -> Bool {
  any booking in bookings { booking.span.start <= minute < booking.span.end }
}

// A leak takes two unsupervised minutes: one in which a pupil who has seen the paper tells anyone,
// and that minute or a later one, in which a pupil who has yet to sit it hears. The two needn't
// meet, since a friend or a message can carry the news.
spec fn cannot_tell(teller: [Booking], hearer: [Booking]) -> Bool {
  every seen in teller {
    every later in hearer {
      if seen.paper is not none and seen.paper == later.paper {
        every told in seen.span.start..later.span.start {
          every heard in told..later.span.start {
            is_supervised(teller, told) or is_supervised(hearer, heard)
          }
        }
      }
    }
  }
}

// It's enough that each paper has one minute to which all its sittings are joined by supervision.
// Then nobody can tell before that minute, and nobody can hear after it.
pub fn is_leak_free(day: Day) -> Bool {
  claim if result {
    every _, teller in day.bookings {
      every _, hearer in day.bookings { cannot_tell(teller, hearer) }
    }
  }

  // The seals only suggest that minute. A wrong one can fail a good day, but can't pass a bad one.
  seals = day.seals()
  day.bookings.all((_, bookings) => bookings.all(booking => {
    paper = booking.paper else return true
    seal = seals.get(paper) else return false
    start = booking.span.start
    is_supervised_through(bookings, min(start, seal.start), max(start, seal.start))
  }))
}

fn is_supervised_through(bookings: [Booking], first: Int, last: Int) -> Bool {
  claim if result {
    every minute in first..=last { is_supervised(bookings, minute) }
  }

  var reached = first
  while reached <= last {
    // Each step jumps to the end of a booking that covers `reached`, so it leaves no gap behind.
    invariant every minute in first..reached { is_supervised(bookings, minute) }

    next = bookings.first_where(booking => booking.span.has(reached)) else return false
    reached = next.span.end
  }

  true
}
