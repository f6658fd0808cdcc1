// Changes part of a pupil's day, and finds the rooms and the waiting that let the rest of it stay.
part of draft

// `remains` has what a change has left of some pupils' bookings on the `saved` day. Those in
// `to_mend` keep all those sittings, with other rooms and waits where they're needed. Returns the
// pupils who don't, who are left out of the draft, but whose seats nobody has taken. Call it after
// `keep`.
pub fn Draft.mend(
  edit self,
  saved: Day,
  remains: Map<Text, List<Booking>>,
  to_mend: [Text],
) -> List<Text> {
  var unmended = Map<Text, List<Booking>>(), parties = Map<(Paper?, Int), Int>()
  for pupil, bookings in remains {
    fitting = bookings.filter(booking => @still_fits(booking))
    for booking in bookings.filter(each => not fitting.has(each)) {
      parties.increment((booking.paper, booking.span.start))
    }

    @add_placeholder(pupil, bookings, seats: fitting)
    unmended[pupil] = fitting

    // Each seal is narrowed to where it was, so that nobody waits outside the day that they had.
    timetable.narrow_seals(
      edit @seals,
      with_waits_instead(saved.bookings_of(pupil), bookings.map(use_of)),
    )
  }

  for pupil in to_mend {
    fitting = unmended.get(pupil) else panic("a pupil to mend has remains")
    left = @remove_pupil(pupil)
    sittings = left.filter(booking => booking.paper is not none)
    mended = @day_with_only(
      pupil,
      sittings.map(sitting => preferring_its_room(sitting)),
      saved.bookings_of(pupil),
      slot => parties.get((slot.paper, slot.span.start)) else 1,
    )
    if mended is some(bookings) {
      @add_pupil(pupil, bookings)
      _ = unmended.swap_remove(pupil)
    } else {
      @add_placeholder(pupil, left, seats: fitting)
    }
  }

  for pupil, _ in unmended { _ = @remove_pupil(pupil) }
  @seals = @day.seals()
  remains.keys().filter(pupil => unmended.has(pupil))
}

// Takes over as much of a pupil's day as their new time away allows, and returns the sittings that
// it doesn't overlap, but has cut off from their seals. This may add waits, so call it after
// `keep`.
pub fn Draft.keep_around_time_away(edit self, pupil: Str, had: [Booking]) -> List<Booking> {
  away = @away.get(pupil) else panic("the pupil has time away")
  var sittings =
    had.filter(booking => booking.paper is not none and not booking.span.overlaps(away))
  var cut_off = List<Booking>()
  loop {
    Supervision { waits, unsupervised } =
      @supervise(pupil, sittings.map(use_of), had, disturbed: [away])
    if unsupervised.is_empty() {
      @add_pupil(pupil, (sittings + waits).sorted_by(booking => booking.span.start))
      return cut_off
    }

    // The others may have counted on these as supervision, so they're tried again.
    cut_off.append(sittings.filter(sitting => unsupervised.has(use_of(sitting))))
    sittings.retain(sitting => not cut_off.has(sitting))
  }
}

// Takes away these pupils' sittings of the exam, and gives them those in `new`, which they have
// time for. If that can't be arranged for them all, it returns false, and the draft has to be
// rolled back.
pub fn Draft.replace_sittings(
  edit self,
  exam: Str,
  pupils: [Text],
  new: Map<Text, Sitting>,
) -> Bool {
  var had = Map<Text, List<Booking>>()
  for pupil in pupils {
    if new.has(pupil) or @day.sitting_of(pupil, exam) is not none {
      had[pupil] = @remove_pupil(pupil)
    }
  }

  if had.is_empty() { return true }

  // Working out the seals visits the whole day, so it's skipped if there's plainly no room.
  if not new.all((_, sitting) => @rooms.any((_, room) => room.has_seat(sitting.slot().use()))) {
    return false
  }

  // The seals of other exams stay, since these pupils' other sittings may rely on them.
  @seals.retain((paper, _) => paper.exam != exam)
  for paper, seal in @day.seals() {
    if paper.exam == exam { @seals[paper] = seal }
  }

  for pupil, bookings in had {
    others = bookings.filter(booking => booking.paper is some(paper) and paper.exam != exam)
    var sittings = others.map(sitting => preferring_its_room(sitting))
    if new.get(pupil) is some(sitting) { sittings.push(sitting.slot()) }
    whole_day = @day_with_only(pupil, sittings, bookings, _ => new.size) else return false
    @add_pupil(pupil, whole_day)
  }

  true
}

// Books all these sittings in a room where their pupils are waiting, or returns false and changes
// nothing. They start together, with the longest first, and the pupils have time for them.
pub fn Draft.book_over_waits(edit self, room: Str, sittings: [Sitting]) -> Bool {
  pupils = sittings.map(sitting => copy sitting.pupil)
  untouched = @save_point(pupils)

  // Their waits are all taken out of the room first, since any one would keep the others from it.
  for pupil in pupils {
    had = @remove_pupil(pupil)
    elsewhere = had.filter(
      each => each.room != room
        or each.paper is not none
        or not each.span.overlaps(sittings[0].span)
    )
    @add_placeholder(pupil, had, seats: elsewhere)
  }

  var is_booked = true
  for sitting in sittings {
    had = @remove_pupil(sitting.pupil)
    if is_booked
        and @allowed_waits(sitting, times_of(had)) is some(waits)
        and @day_with_extra(Sitting { ..sitting, room: :only(room) }, waits, had)
          is some(bookings) {
      @add_pupil(sitting.pupil, bookings)
    } else {
      is_booked = false
    }
  }

  if not is_booked { @roll_back(untouched) }
  is_booked
}
