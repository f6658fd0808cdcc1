// Changes part of a pupil's day, and finds the rooms and the waiting that let the rest of it stay.
part of draft

// `remains` has what a change has left of some pupils' bookings on the `saved` day. Those in
// `to_mend` keep all those sittings, with other rooms and waits where they're needed. Returns the
// pupils who don't, who are left out of the draft, but whose seats nobody has taken. Call it after
// `keep`.
pub fn Draft.mend(
  edit self,
  saved: Day,
  remains: Map<Text, List<Booking>>,
  to_mend: [Text],
) -> List<Text> {
  var seated = Map<Text, List<Booking>>(), parties = Map<(Paper?, Int), Int>()
  for pupil, bookings in remains {
    fitting = bookings.filter(booking => @still_fits(booking))
    for booking in bookings.filter(each => not fitting.has(each)) {
      parties.increment((booking.paper, booking.span.start))
    }

    @seat_for_now(pupil, fitting, bookings)
    seated[pupil] = fitting

    // Each seal is narrowed to where it was, so that nobody waits outside the day that they had.
    timetable.narrow_seals(
      edit @seals,
      with_waits_instead(saved.bookings_of(pupil), bookings.map(use_of)),
    )
  }

  for pupil in to_mend {
    fitting = seated.get(pupil) else panic("a pupil to mend has remains")
    left = @unseat(pupil, fitting)
    sittings = left.filter(booking => booking.paper is not none)
    mended = @day_with_only(
      pupil,
      sittings.map(sitting => preferring_its_room(sitting)),
      saved.bookings_of(pupil),
      slot => parties.get((slot.paper, slot.span.start)) else 1,
    )
    if mended is some(bookings) {
      @hold(pupil, bookings)
      _ = seated.swap_remove(pupil)
    } else {
      @seat_for_now(pupil, fitting, left)
    }
  }

  for pupil, fitting in seated { _ = @unseat(pupil, fitting) }
  @seals = @day.seals()
  remains.keys().filter(pupil => seated.has(pupil))
}

// Takes over as much of a pupil's day as their new time away allows, and returns the sittings that
// it doesn't overlap, but has cut off from their seals. This may add waits, so call it after
// `keep`.
pub fn Draft.keep_around_time_away(edit self, pupil: Str, had: [Booking]) -> List<Booking> {
  away = @away.get(pupil) else panic("the pupil has time away")
  var sittings =
    had.filter(booking => booking.paper is not none and not booking.span.overlaps(away))
  var cut_off = List<Booking>()
  loop {
    Supervision { waits, unsupervised } =
      @supervise(pupil, sittings.map(use_of), had, disturbed: [away])
    if unsupervised.is_empty() {
      @hold(pupil, (sittings + waits).sorted_by(booking => booking.span.start))
      return cut_off
    }

    // The others may have counted on these as supervision, so they're tried again.
    cut_off.append(sittings.filter(sitting => unsupervised.has(use_of(sitting))))
    sittings.retain(sitting => not cut_off.has(sitting))
  }
}

// Gives the pupil just the seats that are `fitting`. The day lists all their `bookings`, since even
// a sitting that has no room yet limits whom they may meet.
fn Draft.seat_for_now(edit self, pupil: Str, fitting: [Booking], bookings: [Booking]) {
  @seat(pupil, fitting)
  @day.bookings[pupil] = bookings
}

// Undoes `seat_for_now`, and returns all the pupil's bookings.
fn Draft.unseat(edit self, pupil: Str, fitting: [Booking]) -> List<Booking> {
  for booking in fitting { @room(booking.room).remove(use_of(booking), pupil) }
  @day.bookings.swap_remove(pupil) else panic("the pupil was seated")
}

// Takes away these pupils' sittings of the exam, and gives them those in `new`, which they have
// time for. If that can't be arranged for them all, it returns false, and the draft has to be
// rolled back.
pub fn Draft.replace_sittings(
  edit self,
  exam: Str,
  pupils: [Text],
  new: Map<Text, Sitting>,
) -> Bool {
  var had = Map<Text, List<Booking>>()
  for pupil in pupils {
    if new.has(pupil) or @day.sitting_of(pupil, exam) is not none { had[pupil] = @release(pupil) }
  }

  if had.is_empty() { return true }

  // Working out the seals visits the whole day, so it's skipped if there's plainly no room.
  if not new.all((_, sitting) => @rooms.any((_, room) => room.has_seat(sitting.slot().use()))) {
    return false
  }

  // The seals of other exams stay, since these pupils' other sittings may rely on them.
  @seals.retain((paper, _) => paper.exam != exam)
  for paper, seal in @day.seals() {
    if paper.exam == exam { @seals[paper] = seal }
  }

  for pupil, bookings in had {
    others = bookings.filter(booking => booking.paper is some(paper) and paper.exam != exam)
    var sittings = others.map(sitting => preferring_its_room(sitting))
    if new.get(pupil) is some(sitting) { sittings.push(sitting.slot()) }
    whole_day = @day_with_only(pupil, sittings, bookings, _ => new.size) else return false
    @hold(pupil, whole_day)
  }

  true
}

// Books all these sittings in a room where their pupils are waiting, or returns false and changes
// nothing. They start together, with the longest first, and the pupils have time for them.
pub fn Draft.book_over_waits(edit self, room: Str, sittings: [Sitting]) -> Bool {
  pupils = sittings.map(sitting => copy sitting.pupil)
  untouched = @save_point(pupils)

  // Their waits are all taken out of the room first, since any one would keep the others from it.
  var seated = List<List<Booking>>()
  for pupil in pupils {
    had = @release(pupil)
    elsewhere = had.filter(
      each => each.room != room
        or each.paper is not none
        or not each.span.overlaps(sittings[0].span)
    )
    @seat_for_now(pupil, elsewhere, had)
    seated.push(elsewhere)
  }

  var is_booked = true
  for at, sitting in sittings {
    had = @unseat(sitting.pupil, seated[at])
    if is_booked
        and @allowed_waits(sitting, times_of(had)) is some(waits)
        and @day_with_extra(Sitting { ..sitting, room: :only(room) }, waits, had)
          is some(bookings) {
      @hold(sitting.pupil, bookings)
    } else {
      is_booked = false
    }
  }

  if not is_booked { @roll_back(untouched) }
  is_booked
}
