// Changes part of a pupil's day, and finds the rooms and the waiting that let the rest of it stay.
part of draft

// `remains` has what a change has left of some pupils' bookings on the `saved` day. Those who are
// `staying` keep all those sittings, with waits where they're needed. Returns the pupils who don't,
// who are left out of the draft, but whose seats nobody has taken. Call it after `keep`.
pub fn Draft.mend(
  edit self,
  saved: Day,
  remains: Map<Text, List<Booking>>,
  staying: [Text],
  max_wait: fn(Paper) -> Minute?,
) -> List<Text> {
  // Each seal is narrowed to where it was, so that nobody waits outside the day that they had.
  for pupil, bookings in remains {
    @seat(pupil, bookings)
    timetable.narrow_seals(edit @seals, with_waits_instead(saved.bookings_of(pupil), bookings))
  }

  var mended = Set<Text>()
  for pupil in staying {
    left = @release(pupil)
    sittings = left.filter(booking => booking.paper is not none)
    if @day_with(pupil, sittings, saved.bookings_of(pupil), max_wait) is some(bookings) {
      @hold(pupil, bookings)
      mended.add(pupil)
    } else {
      @seat(pupil, left)
    }
  }

  others = remains.keys().filter(pupil => not mended.has(pupil))
  for pupil in others { _ = @release(pupil) }
  @seals = @day.seals()
  others
}

// Takes away these pupils' sittings of the exam, and gives them those in `new`, which they have
// time for. If that can't be arranged for them all, it returns false, and the draft has to be
// rolled back.
pub fn Draft.replace_sittings(
  edit self,
  exam: Str,
  pupils: [Text],
  new: Map<Text, Booking>,
  max_wait: fn(Paper) -> Minute?,
) -> Bool {
  var had = Map<Text, List<Booking>>()
  for pupil in pupils {
    if new.has(pupil) or @day.sitting_of(pupil, exam) is not none { had[pupil] = @release(pupil) }
  }

  if had.is_empty() { return true }

  // The seals of other exams stay, since these pupils' other sittings may rely on them.
  @seals.retain((paper, _) => paper.exam != exam)
  for paper, seal in @day.seals() {
    if paper.exam == exam { @seals[paper] = seal }
  }

  for pupil, bookings in had {
    var sittings = bookings.filter(booking => booking.paper is some(paper) and paper.exam != exam)
    if new.get(pupil) is some(sitting) { sittings.push(sitting) }
    whole_day = @day_with(pupil, sittings, bookings, max_wait) else return false
    @hold(pupil, whole_day)
  }

  true
}

pub fn Draft.uses_paper(self, paper: Paper) -> Bool { @seals.has(paper) }

// Returns a pupil's whole day, with just these sittings in place of those that they `had`, or none
// if it can't be arranged. A run of sittings and waits that's unaffected stays as it was.
fn Draft.day_with(
  self,
  pupil: Str,
  sittings: [Booking],
  had: [Booking],
  max_wait: fn(Paper) -> Minute?,
) -> List<Booking>? {
  changed = had.filter(booking => booking.paper is not none and not sittings.has(booking))
    + sittings.filter(sitting => not had.has(sitting))
  var untouched = List<Booking>()
  for at, booking in had {
    stretch = timetable.unbroken_stretch(had, at)
    if not changed.any(each => each.span.overlaps(stretch)) { untouched.push(booking) }
  }

  exposed = sittings.filter(sitting => not untouched.has(sitting))
  (bookings, unsupervised) =
    @supervise(pupil, untouched, exposed, with_waits_instead(had, sittings), max_wait)
  if unsupervised.is_empty() { @with_seats(bookings) } else { none }
}

// Turns each sitting that isn't `kept` into a wait in its room.
fn with_waits_instead(had: [Booking], kept: [Booking]) -> List<Booking> {
  had.map(booking => if kept.has(booking) { booking } else { Booking { ..booking, paper: none } })
}

// Returns a pupil's whole day with other rooms for the bookings that can't have theirs, or none if
// one can't have any. A new sitting may have "" for its room.
fn Draft.with_seats(self, bookings: [Booking]) -> List<Booking>? {
  sittings = sittings_in(bookings)
  var seated = List<Booking>()
  for booking in bookings {
    if @still_fits(booking) and not @would_meet(@room(booking.room), booking.span, sittings) {
      seated.push(booking)
    } else if booking.paper is none {
      seated.append(try @find_waiting(booking.span, sittings, party: 1))
    } else {
      seated.push(Booking { ..booking, room: try @find_room(use_of(booking), sittings, party: 1) })
    }
  }

  seated
}
