// One exam day. Nobody is supervised overnight, so each day stands alone.
import time
import zone
import ./spans { Minute, Span }

// `hours` is when rooms and supervision are available. The two moments are the same times, as
// instants.
pub data Day { hours: Span, opens_at: Moment, closes_at: Moment }

// Returns none if the clocks change within these hours, since a sitting could then be shorter than
// its times say.
pub fn Day.of(date: time.Date, hours: Span, school_zone: zone.Zone) -> Day? {
  opens_at = try moment_of(date, hours.start, school_zone)
  closes_at = try moment_of(date, hours.end, school_zone)
  if closes_at - opens_at != 1m * hours.minutes() { return none }
  Day { hours, opens_at, closes_at }
}

fn moment_of(date: time.Date, minute: Minute, school_zone: zone.Zone) -> Moment? {
  local = zone.LocalTime { date, time: time.TimeOfDay.from_ms_since_midnight(minute * 60_000) }
  if school_zone.to_moment(local) is :unique(moment) { moment } else { none }
}

pub type Phase = upcoming | under_way | over

pub fn Day.phase(self, now: Moment) -> Phase {
  if now < @opens_at { :upcoming } else if now < @closes_at { :under_way } else { :over }
}
