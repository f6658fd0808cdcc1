// Whether a pupil has time for a sitting, for planning and for reports.
import ./rest
import ./school { Limits }
import ./spans { Span }
import ./timetable { Booking, Day }

// One pupil's day: its hours, their bookings and their time away.
pub data Diary { hours: Span, bookings: [Booking], away: Span? }

pub fn Diary.of(day: Day, pupil: Str, away: Span?) -> Diary {
  Diary { hours: day.hours, bookings: day.bookings_of(pupil), away }
}

pub fn Diary.is_away_during(self, span: Span) -> Bool {
  @away is some(away) and away.overlaps(span)
}

// This leaves out the pupil's limits. They can sit an exam while they'd be waiting.
pub fn Diary.is_free(self, span: Span) -> Bool {
  @hours.contains(span)
    and not @is_away_during(span)
    and not @bookings.any(booking => booking.paper is not none and booking.span.overlaps(span))
}

// A pupil who `needs_rest` is free, but would break one of their limits.
pub type Availability = has_time | needs_rest | busy

// Says whether the pupil could sit for this long from `start`, if there were a room.
pub fn Diary.availability(self, limits: Limits, start: Int, minutes: Int) -> Availability {
  span = Span.between(start, start + minutes) else return :busy
  if not @is_free(span) { return :busy }
  if rest.broken_limit(limits, @bookings, start, minutes) is none { :has_time } else { :needs_rest }
}
