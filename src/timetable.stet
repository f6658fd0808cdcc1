// One exam day. Nobody is supervised overnight, so each day stands alone.
import time
import zone
import ./spans { Minute, Span }

// One version of one exam. Versions count from 1.
pub data Paper { exam: Text, version: Int }

// Time that a pupil spends under supervision. It's a sitting if it has a paper, and otherwise a
// wait.
pub data Booking { span: Span, room: Text, paper: Paper? }

pub data Day {
  hours: Span,  // when rooms and supervision are available
  // The bookings are fixed from the first of these moments, and past from the second.
  opens_at: Moment,
  closes_at: Moment,
  bookings: Map<Text, List<Booking>> = Map(),  // by pupil, in order of time
}

// Returns none if the clocks change within these hours, since a sitting could then be shorter than
// its times say.
pub fn Day.of(date: time.Date, hours: Span, school_zone: zone.Zone) -> Day? {
  opens_at = try moment_of(date, hours.start, school_zone)
  closes_at = try moment_of(date, hours.end, school_zone)
  if closes_at - opens_at != 1m * hours.minutes() { return none }
  Day { hours, opens_at, closes_at }
}

fn moment_of(date: time.Date, minute: Minute, school_zone: zone.Zone) -> Moment? {
  local = zone.LocalTime { date, time: time.TimeOfDay.from_ms_since_midnight(minute * 60_000) }
  if school_zone.to_moment(local) is :unique(moment) { moment } else { none }
}

pub type Phase = upcoming | under_way | over

pub fn Day.phase(self, now: Moment) -> Phase {
  if now < @opens_at { :upcoming } else if now < @closes_at { :under_way } else { :over }
}

pub fn Day.without_bookings(self) -> Day {
  Day { hours: @hours, opens_at: @opens_at, closes_at: @closes_at }
}

pub fn Day.bookings_of(self, pupil: Str) -> [Booking] {
  if @bookings.get(pupil) is some(bookings) { bookings } else { [] }
}

pub fn Day.sitting_of(self, pupil: Str, exam: Str) -> read Booking? {
  @bookings_of(pupil).first_where(booking => booking.paper?.exam == exam)
}

pub fn Day.minutes_waited(self, pupil: Str) -> Int {
  @bookings_of(pupil).sum(booking => if booking.paper is none { booking.span.minutes() } else { 0 })
}

pub data Sitter { pupil: Str, paper: read Paper }

// Returns who sits which paper.
pub fn Day.sitters(self) -> List<Sitter> {
  claim every sitter in result {
    @bookings.get(sitter.pupil) is some(bookings)
      and any booking in bookings { booking.paper == sitter.paper }
  }

  claim every pupil, bookings in @bookings {
    every booking in bookings {
      if booking.paper is some(paper) {
        any sitter in result { sitter.pupil == pupil and sitter.paper == paper }
      }
    }
  }

  var sitters = List<Sitter>()
  for pupil, bookings in @bookings {
    for booking in bookings {
      if booking.paper is some(paper) { sitters.push(Sitter { pupil, paper }) }
    }
  }

  sitters
}

// A paper's seal is the time when all who sit it are under supervision together: those who have
// sat it haven't been let go, and those who will sit it have already been called in.
pub fn Day.seals(self) -> Map<Paper, Span> {
  var seals = Map<Paper, Span>()
  for _, bookings in @bookings { narrow_seals(edit seals, bookings) }
  seals
}

// Narrows the seal of each paper that this pupil sits to the time when they're supervised too.
pub fn narrow_seals(edit seals: Map<Paper, Span>, bookings: [Booking]) {
  for at, booking in bookings {
    paper = booking.paper else continue
    stretch = unbroken_stretch(bookings, at)

    // If nothing is left the paper leaks, which is for leaks.stet to find.
    if stretch.intersection(seals.get(paper) else stretch) is some(seal) { seals[paper] = seal }
  }
}

// Returns the time around one booking during which the pupil is never unsupervised.
pub fn unbroken_stretch(bookings: [Booking], at: Size) -> Span {
  var first = at, last = at
  while first > 0 and bookings[first - 1].span.end == bookings[first].span.start { first -= 1 }
  while last + 1 < bookings.size and bookings[last].span.end == bookings[last + 1].span.start {
    last += 1
  }

  Span { start: bookings[first].span.start, end: bookings[last].span.end }
}
