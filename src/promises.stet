// The rules in NOTES.md, written for proofs. The checks in leaks.stet and audit.stet are proved to
// enforce these, so they mustn't share any code with them.
import time { Date }
import ./access { officer_role }
import ./school { Exam, Limits }
import ./spans { Span }
import ./state { State }
import ./timetable { Booking, Day, Paper }

pub spec fn covers(booking: Booking, minute: Int) -> Bool {
  booking.span.start <= minute < booking.span.end
}

pub spec fn is_supervised(bookings: [Booking], minute: Int) -> Bool {
  any booking in bookings { booking.span.start <= minute < booking.span.end }
}

// A leak takes two unsupervised minutes: one in which a pupil who has seen the paper tells anyone,
// and that minute or a later one, in which a pupil who has yet to sit it hears. The two needn't
// meet, since a friend or a message can carry the news.
pub spec fn cannot_tell(teller: [Booking], hearer: [Booking]) -> Bool {
  every seen in teller {
    every later in hearer {
      if seen.paper is not none and seen.paper == later.paper {
        every told in seen.span.start..later.span.start {
          every heard in told..later.span.start {
            is_supervised(teller, told) or is_supervised(hearer, heard)
          }
        }
      }
    }
  }
}

pub spec fn is_within_hours(day: Day) -> Bool {
  every _, bookings in day.bookings {
    every booking in bookings {
      every minute: Int {
        if covers(booking, minute) { day.hours.start <= minute < day.hours.end }
      }
    }
  }
}

pub spec fn is_in_one_place_at_a_time(day: Day) -> Bool {
  every _, bookings in day.bookings {
    every minute: Int { bookings.count(booking => covers(booking, minute)) <= 1 }
  }
}

pub spec fn sits_each_exam_once(day: Day) -> Bool {
  every _, bookings in day.bookings {
    every at, later in bookings {
      every earlier in 0..at {
        if later.paper is some(paper) and bookings[earlier].paper is some(other) {
          paper.exam != other.exam
        }
      }
    }
  }
}

// Each sitting is of a known pupil and exam, and lasts for the exam's length and the extra time.
pub spec fn has_full_time(day: Day, state: State) -> Bool {
  every pupil_id, bookings in day.bookings {
    every booking in bookings {
      if booking.paper is some(paper) {
        state.pupils.row(pupil_id) is some(pupil)
          and state.exams.row(paper.exam) is some(exam)
          and (booking.span.end - booking.span.start) * 100
            >= exam.minutes * (100 + pupil.extra_time_percent)
      }
    }
  }
}

// No sitting starts until the rest after every earlier one is over. Waits count as rest.
pub spec fn has_rest(bookings: [Booking], limits: Limits) -> Bool {
  every first in bookings {
    every next in bookings {
      if first.paper is not none and next.paper is not none and first.span.start < next.span.start {
        first.span.end + limits.rest_minutes <= next.span.start
      }
    }
  }
}

pub spec fn never_writes_while_resting(bookings: [Booking], limits: Limits) -> Bool {
  every sat in bookings {
    every minute in sat.span.end..sat.span.end + limits.rest_minutes {
      sat.paper is none
        or every other in bookings { other.paper is none or not covers(other, minute) }
    }
  }
}

pub spec fn minutes_written(booking: Booking) -> Int {
  if booking.paper is none { 0 } else { booking.span.end - booking.span.start }
}

pub spec fn is_within_daily_limit(bookings: [Booking], limits: Limits) -> Bool {
  if bookings.count(booking => booking.paper is not none) > 1 {
    bookings.sum(booking => minutes_written(booking)) <= limits.daily_minutes
  }
}

// A pupil's own limits take the place of the school's.
pub spec fn is_within_limits(day: Day, state: State) -> Bool {
  every pupil_id, bookings in day.bookings {
    state.pupils.row(pupil_id) is some(pupil)
      and has_rest(bookings, pupil.limits else state.limits)
      and is_within_daily_limit(bookings, pupil.limits else state.limits)
  }
}

pub spec fn is_clear_of(bookings: [Booking], away: Span) -> Bool {
  every booking in bookings {
    booking.span.end <= away.start or away.end <= booking.span.start
  }
}

// `cannot_tell` counts every booked minute as supervised, which is false of a pupil who isn't
// there.
pub spec fn is_only_supervised_in_school(bookings: [Booking], away: Span) -> Bool {
  every minute in away.start..away.end { not is_supervised(bookings, minute) }
}

pub spec fn respects_time_away(day: Day, date: Date, state: State) -> Bool {
  every pupil, bookings in day.bookings {
    if state.away.row((date, pupil)) is some(away) {
      is_clear_of(bookings, away) and is_only_supervised_in_school(bookings, away)
    }
  }
}

pub spec fn is_in_room(bookings: [Booking], room: Str, minute: Int) -> Bool {
  any booking in bookings { booking.room == room and covers(booking, minute) }
}

pub spec fn head_count(day: Day, room: Str, minute: Int) -> Int {
  day.bookings.entry_list().count(pupil => is_in_room(pupil.value, room, minute))
}

pub spec fn has_enough_seats(day: Day, seats_in: fn(Str) -> Int) -> Bool {
  every room: Text {
    every minute: Int { head_count(day, room, minute) <= seats_in(room) }
  }
}

// Pupils who are in a room together are all waiting, or all started the same paper at one time.
pub spec fn has_one_use_per_room(day: Day) -> Bool {
  every _, ones in day.bookings {
    every _, others in day.bookings {
      every one in ones {
        every other in others {
          if one.room == other.room
              and one.span.start < other.span.end
              and other.span.start < one.span.end {
            one.paper == other.paper and (one.paper is none or one.span.start == other.span.start)
          }
        }
      }
    }
  }
}

// This includes the minute at which they leave.
pub spec fn is_at_room(bookings: [Booking], room: Str, minute: Int) -> Bool {
  any booking in bookings {
    booking.room == room and booking.span.start <= minute <= booking.span.end
  }
}

pub spec fn has_news_for(teller: [Booking], hearer: [Booking], minute: Int) -> Bool {
  any seen in teller {
    any later in hearer {
      seen.paper is not none
        and seen.paper == later.paper
        and seen.span.start < minute <= later.span.start
    }
  }
}

pub spec fn are_kept_apart(day: Day) -> Bool {
  every _, teller in day.bookings {
    every _, hearer in day.bookings {
      every room: Text {
        every minute: Int {
          if is_at_room(teller, room, minute) and is_at_room(hearer, room, minute) {
            not has_news_for(teller, hearer, minute)
          }
        }
      }
    }
  }
}

pub spec fn uses_paper(day: Day, paper: Paper) -> Bool {
  any _, bookings in day.bookings {
    any booking in bookings { booking.paper == paper }
  }
}

pub spec fn holds_exam(day: Day, exam: Str) -> Bool {
  any pupil, _ in day.bookings { has_sitting(day, pupil, exam) }
}

pub spec fn has_sitting(day: Day, pupil: Str, exam: Str) -> Bool {
  day.bookings.get(pupil) is some(bookings)
    and any booking in bookings { booking.paper is some(paper) and paper.exam == exam }
}

pub spec fn is_enrolled(state: State, exam: Exam, pupil: Str) -> Bool {
  any request in exam.requests { is_in_class(state, request.class, pupil) }
}

pub spec fn is_in_class(state: State, class_id: Str, pupil: Str) -> Bool {
  state.classes.row(class_id) is some(class) and class.pupils.has(pupil)
}

pub spec fn on_every_day(state: State, holds: fn(Day) -> Bool) -> Bool {
  every date: Date {
    if state.days.row(date) is some(day) { holds(day) }
  }
}

pub spec fn on_one_day_at_most(state: State, holds: fn(Day) -> Bool) -> Bool {
  every date: Date {
    every other_date: Date {
      if state.days.row(date) is some(day) and state.days.row(other_date) is some(other) {
        if holds(day) and holds(other) { date == other_date }
      }
    }
  }
}

pub spec fn nobody_can_tell(day: Day) -> Bool {
  every _, teller in day.bookings {
    every _, hearer in day.bookings { cannot_tell(teller, hearer) }
  }
}

// Nobody is supervised overnight, so two sittings of a paper on different days would be a leak.
pub spec fn uses_papers_on_one_day(state: State) -> Bool {
  every paper: Paper { on_one_day_at_most(state, day => uses_paper(day, paper)) }
}

pub spec fn has_no_leak(state: State) -> Bool {
  on_every_day(state, nobody_can_tell) and uses_papers_on_one_day(state)
}

pub spec fn nobody_sits_twice(state: State) -> Bool {
  on_every_day(state, day => sits_each_exam_once(day)) and every pupil: Text {
    every exam: Text {
      on_one_day_at_most(state, day => has_sitting(day, pupil, exam))
    }
  }
}

pub spec fn can_be_supervised(state: State) -> Bool {
  on_every_day(state, is_within_hours)
    and on_every_day(state, is_in_one_place_at_a_time)
    and on_every_day(state, are_kept_apart)
}

// This and the next leave out days that are over, since the records may have changed since.
pub spec fn gives_all_extra_time(state: State, now: Moment) -> Bool {
  on_every_day(state, day => is_over(day, now) or has_full_time(day, state))
}

pub spec fn seats_everyone(state: State, now: Moment) -> Bool {
  on_every_day(
    state,
    day => is_over(day, now)
      or (has_enough_seats(day, room => state.rooms.row(room)?.seats else 0)
        and has_one_use_per_room(day)),
  )
}

// A day that has opened keeps its timetable, whatever the limits have become.
pub spec fn overworks_nobody(state: State, now: Moment) -> Bool {
  on_every_day(state, day => day.opens_at <= now or is_within_limits(day, state))
}

pub spec fn books_nobody_while_away(state: State) -> Bool {
  every date: Date {
    if state.days.row(date) is some(day) { respects_time_away(day, date, state) }
  }
}

pub spec fn is_over(day: Day, now: Moment) -> Bool { day.opens_at <= now and day.closes_at <= now }

pub spec fn has_begun(state: State, exam: Str, now: Moment) -> Bool {
  not on_every_day(state, day => now < day.opens_at or not holds_exam(day, exam))
}

pub spec fn has_ended(state: State, exam: Str, now: Moment) -> Bool {
  on_every_day(state, day => is_over(day, now) or not holds_exam(day, exam))
}

// Only the officer removes an exam that has begun, and only once it has ended.
pub spec fn keeps_begun_exams(before: State, after: State, role: Int, now: Moment) -> Bool {
  every exam: Text {
    if before.exams.row(exam) is not none and has_begun(before, exam, now) {
      after.exams.row(exam) is not none or (role >= officer_role and has_ended(before, exam, now))
    }
  }
}

pub spec fn has_booking(day: Day, pupil: Str, booking: Booking) -> Bool {
  day.bookings.get(pupil) is some(bookings) and bookings.has(booking)
}

// Every other pupil's sitting has the same times, room and version as it had.
pub spec fn keeps_sittings_of_others(was: Day, date: Date, after: State, pupil: Str) -> Bool {
  every other, bookings in was.bookings {
    every booking in bookings {
      if other != pupil and booking.paper is not none {
        after.days.row(date) is some(day) and has_booking(day, other, booking)
      }
    }
  }
}

pub spec fn moves_nobody_but(before: State, after: State, pupil: Str) -> Bool {
  every date: Date {
    if before.days.row(date) is some(was) { keeps_sittings_of_others(was, date, after, pupil) }
  }
}

pub spec fn time_away_moves_nobody_else(before: State, after: State) -> Bool {
  every key: (Date, Text) {
    if after.away.row(key) is some(away) and before.away.row(key) != away {
      moves_nobody_but(before, after, key.1)
    }
  }
}

pub spec fn is_never_used(day: Day, room: Str) -> Bool {
  every _, bookings in day.bookings {
    every booking in bookings { booking.room != room }
  }
}

// Every sitting has the same times and version as it had, though perhaps not the same room.
pub spec fn keeps_times_and_versions(was: Day, date: Date, after: State) -> Bool {
  every pupil, had in was.bookings {
    every booking in had {
      if booking.paper is not none {
        after.days.row(date) is some(day)
          and day.bookings.get(pupil) is some(bookings)
          and any kept in bookings { kept.span == booking.span and kept.paper == booking.paper }
      }
    }
  }
}

// This holds of each day on which some room with this many seats, or more, stood empty throughout.
pub spec fn spare_room_saves_sittings(before: State, after: State, seats: Int) -> Bool {
  every date: Date {
    every spare: Text {
      if before.days.row(date) is some(was) and after.rooms.row(spare) is some(room) {
        if room.seats >= seats and is_never_used(was, spare) {
          keeps_times_and_versions(was, date, after)
        }
      }
    }
  }
}

pub spec fn replaceable_room_costs_nothing(before: State, after: State) -> Bool {
  every id: Text {
    if before.rooms.row(id) is some(removed) and after.rooms.row(id) is none {
      spare_room_saves_sittings(before, after, removed.seats)
    }
  }
}

pub spec fn has_place(state: State, pupil: Str, exam: Str) -> Bool {
  not on_every_day(state, day => not has_sitting(day, pupil, exam))
}

pub spec fn nobody_loses_a_place(before: State, after: State) -> Bool {
  every pupil: Text {
    every exam: Text {
      if has_place(before, pupil, exam) { has_place(after, pupil, exam) }
    }
  }
}

pub spec fn are_all_kept(state: State, now: Moment) -> Bool {
  opaque
  has_no_leak(state)
    and nobody_sits_twice(state)
    and can_be_supervised(state)
    and gives_all_extra_time(state, now)
    and seats_everyone(state, now)
    and overworks_nobody(state, now)
    and books_nobody_while_away(state)
}

// With the claim on `State.rules`, these two cover every season that the service can save.
pub proof fn a_new_school_keeps_them(now: Moment) { claim are_all_kept(State {}, now) }

pub proof fn time_keeps_them(state: State, now: Moment, later: Moment) {
  require now <= later, are_all_kept(state, now)

  claim are_all_kept(state, later)
}
