// Changes part of a pupil's day, and finds the rooms and the waiting that let the rest of it stay.
part of draft

// `remains` has what a change has left of some pupils' bookings on the `saved` day. Those in
// `to_mend` keep all those sittings, with other rooms and waits where they're needed. Returns the
// pupils who don't, who are left out of the draft, but whose seats nobody has taken. Call it after
// `keep`.
pub fn Draft.mend(
  edit self,
  saved: Day,
  remains: Map<Text, List<Booking>>,
  to_mend: [Text],
) -> List<Text> {
  var seated = Map<Text, List<Booking>>(), parties = Map<(Paper?, Int), Int>()
  for pupil, bookings in remains {
    fitting = bookings.filter(booking => @still_fits(booking))
    for booking in bookings.filter(each => not fitting.has(each)) {
      parties.increment(party_of(booking))
    }

    @seat_for_now(pupil, fitting, bookings)
    seated[pupil] = fitting

    // Each seal is narrowed to where it was, so that nobody waits outside the day that they had.
    timetable.narrow_seals(edit @seals, with_waits_instead(saved.bookings_of(pupil), bookings))
  }

  for pupil in to_mend {
    fitting = seated.get(pupil) else panic("a pupil to mend has remains")
    left = @unseat(pupil, fitting)
    sittings = left.filter(booking => booking.paper is not none)
    had = saved.bookings_of(pupil)
    if @day_with(pupil, sittings, had, booking => parties.get(party_of(booking)) else 1)
        is some(bookings) {
      @hold(pupil, bookings)
      _ = seated.swap_remove(pupil)
    } else {
      @seat_for_now(pupil, fitting, left)
    }
  }

  for pupil, fitting in seated { _ = @unseat(pupil, fitting) }
  @seals = @day.seals()
  remains.keys().filter(pupil => seated.has(pupil))
}

fn party_of(booking: Booking) -> (Paper?, Int) { (booking.paper, booking.span.start) }

// Gives the pupil just the seats that are `fitting`. The day lists all their `bookings`, since even
// a sitting that has no room yet limits whom they may meet.
fn Draft.seat_for_now(edit self, pupil: Str, fitting: [Booking], bookings: [Booking]) {
  @seat(pupil, fitting)
  @day.bookings[pupil] = bookings
}

// Undoes `seat_for_now`, and returns all the pupil's bookings.
fn Draft.unseat(edit self, pupil: Str, fitting: [Booking]) -> List<Booking> {
  for booking in fitting { @room(booking.room).remove(use_of(booking), pupil) }
  @day.bookings.swap_remove(pupil) else panic("the pupil was seated")
}

// Takes away these pupils' sittings of the exam, and gives them those in `new`, which they have
// time for. If that can't be arranged for them all, it returns false, and the draft has to be
// rolled back.
pub fn Draft.replace_sittings(
  edit self,
  exam: Str,
  pupils: [Text],
  new: Map<Text, Booking>,
) -> Bool {
  var had = Map<Text, List<Booking>>()
  for pupil in pupils {
    if new.has(pupil) or @day.sitting_of(pupil, exam) is not none { had[pupil] = @release(pupil) }
  }

  if had.is_empty() { return true }

  // Working out the seals visits the whole day, so it's skipped if there's plainly no room.
  if not new.all((_, sitting) => @rooms.any((_, room) => room.has_seat(use_of(sitting)))) {
    return false
  }

  // The seals of other exams stay, since these pupils' other sittings may rely on them.
  @seals.retain((paper, _) => paper.exam != exam)
  for paper, seal in @day.seals() {
    if paper.exam == exam { @seals[paper] = seal }
  }

  for pupil, bookings in had {
    var sittings = bookings.filter(booking => booking.paper is some(paper) and paper.exam != exam)
    if new.get(pupil) is some(sitting) { sittings.push(sitting) }
    whole_day = @day_with(pupil, sittings, bookings, _ => new.size) else return false
    @hold(pupil, whole_day)
  }

  true
}

// Books all these sittings in a room where their pupils are waiting, or returns false and changes
// nothing. They start together, with the longest first, and the pupils have time for them.
pub fn Draft.book_over_waits(edit self, room: Str, sittings: [Sitting]) -> Bool {
  pupils = sittings.map(sitting => copy sitting.pupil)
  untouched = @save_point(pupils)

  // Their waits are all taken out of the room first, since any one would keep the others from it.
  var seated = List<List<Booking>>()
  for pupil in pupils {
    had = @release(pupil)
    elsewhere = had.filter(
      each => each.room != room
        or each.paper is not none
        or not each.span.overlaps(sittings[0].span)
    )
    @seat_for_now(pupil, elsewhere, had)
    seated.push(elsewhere)
  }

  var is_booked = true
  for at, sitting in sittings {
    had = @unseat(sitting.pupil, seated[at])
    if not is_booked { continue }
    match @day_with_sitting_in(room, sitting, had) {
      some(bookings) => @hold(sitting.pupil, bookings)
      none => is_booked = false
    }
  }

  if not is_booked { @roll_back(untouched) }
  is_booked
}

// Returns the pupil's whole day. Their waits may change rooms, as one has to if it goes on while
// others are still writing there. Their other sittings may not.
fn Draft.day_with_sitting_in(self, room: Str, sitting: Sitting, had: [Booking]) -> List<Booking>? {
  gaps = try @allowed_waits(sitting, had)
  wanted = without(had, sitting.span)
    + [Booking { span: sitting.span, room, paper: sitting.paper }]
    + gaps.map(span => Booking { span, room, paper: none })
  bookings = try @with_seats(wanted.sorted_by(each => each.span.start), _ => sitting.party)
  if wanted.all(each => each.paper is none or bookings.has(each)) { bookings } else { none }
}

pub fn Draft.uses_paper(self, paper: Paper) -> Bool { @seals.has(paper) }

// Returns a pupil's whole day, with just these sittings in place of those that they `had`, or none
// if it can't be arranged. A run of sittings and waits that's unaffected stays as it was.
fn Draft.day_with(
  self,
  pupil: Str,
  sittings: [Booking],
  had: [Booking],
  party: fn(Booking) -> Int,
) -> List<Booking>? {
  changed = had.filter(booking => booking.paper is not none and not sittings.has(booking))
    + sittings.filter(sitting => not had.has(sitting))
  var untouched = List<Booking>()
  for at, booking in had {
    stretch = timetable.unbroken_stretch(had, at)
    if not changed.any(each => each.span.overlaps(stretch)) { untouched.push(booking) }
  }

  exposed = sittings.filter(sitting => not untouched.has(sitting))
  (bookings, unsupervised) =
    @supervise(pupil, untouched, exposed, with_waits_instead(had, sittings))
  if unsupervised.is_empty() { @with_seats(bookings, party) } else { none }
}

// Turns each sitting that isn't `kept` into a wait in its room.
fn with_waits_instead(had: [Booking], kept: [Booking]) -> List<Booking> {
  had.map(booking => if kept.has(booking) { booking } else { Booking { ..booking, paper: none } })
}

// Returns a pupil's whole day with other rooms for the bookings that can't have theirs, or none if
// one can't have any. A new sitting may have "" for its room. `party` is as in a Sitting.
fn Draft.with_seats(self, bookings: [Booking], party: fn(Booking) -> Int) -> List<Booking>? {
  sittings = sittings_in(bookings)
  var seated = List<Booking>()
  for booking in bookings {
    if @still_fits(booking) and not @would_meet(@room(booking.room), booking.span, sittings) {
      seated.push(booking)
    } else if booking.paper is none {
      seated.append(try @find_waiting(booking.span, sittings, party(booking)))
    } else {
      seated.push(Booking {
        ..booking,
        room: try @find_room(use_of(booking), sittings, party(booking)),
      })
    }
  }

  seated
}
