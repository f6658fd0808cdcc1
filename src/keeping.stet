// What a change keeps of one saved day that hasn't opened. It's the first step of scheduling.stet.
part of scheduling

// The draft has all that stays as it was. The lists have the sittings that later steps look after.
type KeptDay {
  draft: Draft,
  // the other sittings, that day, of each pupil who has had one canceled
  spared: List<SavedSitting> = [],
  // those that time away doesn't overlap, but has left without their supervision
  cut_off: List<SavedSitting> = [],
  // those that keep their requested times, though their pupil's day broke new limits
  within_limits: List<SavedSitting> = [],
}

// Pupils are taken over in this order, so that nobody is given a seat that another has kept.
fn Records.keep_day(self, date: Date, saved: Day, pinned: Pinned) -> KeptDay {
  var keeper = Keeper {
    records: self,
    date,
    saved,
    kept: KeptDay { draft: @empty_draft(date, saved) },
  }

  affected = keeper.keep_unaffected(pinned)
  unmended = keeper.mend(affected.remains, affected.to_mend)
  keeper.keep_requested(unmended)
  keeper.keep_within_limits(affected.overworked)
  keeper.keep_around_time_away(affected.interrupted)
  take keeper.kept
}

type Keeper { records: read Records, date: Date, saved: read Day, kept: KeptDay }

// What the change has done to one pupil's day. Only new limits can make them `overworked`, and only
// new time away `interrupted`. A day that's `intact` may still have lost a seat.
type Effect = overworked(Limits) | interrupted | canceled | outside_hours | intact

fn Keeper.effect_on(self, pupil: Str, bookings: [Booking]) -> Effect {
  state = @records.state
  diary = @kept.draft.diary(pupil)
  if state.pupils.read(pupil, record => state.limits_of(record)) is some(limits)
      and not rest.is_within(limits, bookings) {
    :overworked(limits)
  } else if bookings.any(booking => diary.is_away_during(booking.span)) {
    :interrupted
  } else if bookings.any(booking => @standing(pupil, booking) is :stale) {
    :canceled
  } else if not bookings.all(booking => @saved.hours.contains(booking.span)) {
    :outside_hours
  } else {
    :intact
  }
}

fn Keeper.standing(self, pupil: Str, booking: Booking) -> Standing {
  @records.standing(pupil, @date, booking)
}

// The pupils whose bookings can't all stay. `remains` has what's left to those who have lost a
// sitting, a seat or some of the day's hours, and `to_mend` has those of them who are to keep it.
type Affected {
  remains: Map<Text, List<Booking>> = Map(),
  to_mend: List<Text> = [],
  overworked: Map<Text, Limits> = Map(),
  interrupted: List<Text> = [],
}

// A pupil whom the change hasn't touched keeps their whole day. Returns the others.
fn Keeper.keep_unaffected(edit self, pinned: Pinned) -> Affected {
  var affected = Affected {}
  for pupil, bookings in @saved.bookings {
    match @effect_on(pupil, bookings) {
      :intact => if not @kept.draft.keep(pupil, bookings) {
        affected.remains[pupil] = bookings
        affected.to_mend.push(pupil)
      }
      :canceled => {
        left = bookings.filter(booking => @standing(pupil, booking) is not :stale)
        @kept.spared.append(@saved_sittings(pupil, left))
        affected.remains[pupil] = left
        if pinned.has((@date, pupil)) { affected.to_mend.push(pupil) }
      }
      :outside_hours => affected.remains[pupil] = bookings
      :overworked(limits) => affected.overworked[pupil] = limits
      :interrupted => affected.interrupted.push(pupil)
    }
  }

  affected
}

// A pupil who has lost a seat, or is pinned, keeps the times and versions of all their remaining
// sittings, if there are rooms and waits for that. Returns the others who have `remains`.
fn Keeper.mend(edit self, remains: Map<Text, List<Booking>>, to_mend: [Text]) -> List<Text> {
  if to_mend.is_empty() { return remains.keys() }

  // A room that's free for a pupil with extra time is free for their classmates too.
  in_order = to_mend.sorted_by(id => {
    pupil = @records.state.pupils.get(id) else panic("a removed pupil has no sitting to keep")
    -pupil.extra_time_percent
  })

  @kept.draft.mend(@saved, remains, in_order)
}

// A lost booking may have been the supervision for another, so these pupils keep only the requested
// sittings that are safe by themselves.
fn Keeper.keep_requested(edit self, pupils: [Text]) {
  for pupil in pupils {
    for sitting in @requested_sittings(pupil) { @kept.draft.keep_if_safe(pupil, sitting) }
  }
}

// An overworked pupil keeps the earliest of their requested times that fit their limits. Only the
// sittings that need no waiting go into the draft now.
fn Keeper.keep_within_limits(edit self, overworked: Map<Text, Limits>) {
  if overworked.is_empty() { return }
  var sittings = List<SavedSitting>()
  for pupil, limits in overworked {
    sittings.append(
      @saved_sittings(pupil, rest.earliest_within(limits, @requested_sittings(pupil)))
    )
  }

  // Those during their paper's old seal go first, or a class that used to wait for another could
  // make that one wait instead.
  seals = @saved.seals()
  for goes_first in [true, false] {
    for sitting in sittings {
      is_during_seal = seals.get(sitting.paper())?.overlaps(sitting.booking.span) == true
      if is_during_seal == goes_first { @kept.draft.keep_if_safe(sitting.pupil, sitting.booking) }
    }
  }

  @kept.within_limits = sittings
}

// An interrupted pupil keeps the sittings that they'll be in school for, and can be supervised for.
// Nothing else in the records changes along with time away, so none of those is stale.
fn Keeper.keep_around_time_away(edit self, pupils: [Text]) {
  for pupil in pupils {
    cut_off = @kept.draft.keep_around_time_away(pupil, @saved.bookings_of(pupil))
    @kept.cut_off.append(@saved_sittings(pupil, cut_off))
  }
}

fn Keeper.requested_sittings(self, pupil: Str) -> List<Booking> {
  @saved.bookings_of(pupil).filter(booking => @standing(pupil, booking) is :as_requested)
}

fn Keeper.saved_sittings(self, pupil: Str, bookings: [Booking]) -> List<SavedSitting> {
  bookings.filter_map(booking => {
    if booking.paper is none { none } else { SavedSitting { pupil, date: @date, booking } }
  })
}
