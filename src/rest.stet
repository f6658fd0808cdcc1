// What a pupil's limits allow, for planning and for reports. audit.stet has its own check.
import ./school { Limits }
import ./timetable { Booking }

pub type Limit = daily | rest

// Returns the limit that one more sitting would break, or the daily one if it would break both.
// Waits count as rest. The sitting isn't a Span, since extra time may take it past midnight.
pub fn broken_limit(limits: Limits, bookings: [Booking], start: Int, minutes: Int) -> Limit? {
  var written = 0, is_rested = true
  for Booking { span, paper, .. } in bookings {
    if paper is none { continue }
    written += span.minutes()
    gap = max(start - span.end, span.start - (start + minutes))
    if gap < limits.rest_minutes { is_rested = false }
  }

  // A pupil's only sitting of a day is allowed however long it is.
  if written > 0 and written + minutes > limits.daily_minutes { return :daily }
  if is_rested { none } else { :rest }
}

// Returns the sittings that can stay. Where two can't both, it's the later one that's left out.
pub fn earliest_within(limits: Limits, sittings: [Booking]) -> List<Booking> {
  var staying = List<Booking>()
  for sitting in sittings {
    if fits_beside(limits, staying, sitting) { staying.push(sitting) }
  }

  staying
}

pub fn is_within(limits: Limits, bookings: [Booking]) -> Bool {
  every at, booking in bookings {
    booking.paper is none or fits_beside(limits, bookings[..at], booking)
  }
}

fn fits_beside(limits: Limits, bookings: [Booking], sitting: Booking) -> Bool {
  broken_limit(limits, bookings, sitting.span.start, sitting.span.minutes()) is none
}
