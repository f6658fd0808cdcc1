// Works out one pupil's whole day, and changes nothing. A day either gains a sitting, and keeps all
// else that it had, or has its sittings changed, and the waits around them worked out again. Both
// settle the times first, as slots, and then `with_rooms` turns those into bookings.
part of draft

// A sitting or a wait whose room isn't settled.
type Slot { span: Span, paper: read Paper?, room: RoomChoice }

// A room that's `held` is one where the pupil has a seat already, and has to stay.
pub type RoomChoice = anywhere | preferred(Str) | only(Str) | held(Str)

fn Slot.use(self) -> Use { Use { span: @span, paper: @paper } }

fn Sitting.slot(self) -> Slot { Slot { span: @span, paper: @paper, room: @room } }

fn preferring_its_room(booking: Booking) -> Slot {
  Slot { span: booking.span, paper: booking.paper, room: :preferred(booking.room) }
}

// Returns the day with one more sitting and its `waits`. It replaces any waiting that it overlaps.
fn Draft.day_with_extra(self, sitting: Sitting, waits: [Span], had: [Booking]) -> List<Booking>? {
  // A sitting that's only for one room takes it over from the pupil's waits. So those may move, as
  // one has to if it goes on while others are still writing there, and new ones try that room
  // first.
  taken_over = if sitting.room is :only(room) { some(room) } else { none }
  var slots: List<Slot> = [sitting.slot()]
  for Booking { span, room, paper } in had {
    may_move = taken_over is not none and paper is none
    choice: RoomChoice = if may_move { :preferred(room) } else { :held(room) }
    for part in span.without(sitting.span) { slots.push(Slot { span: part, paper, room: choice }) }
  }

  for span in waits {
    choice: RoomChoice = if taken_over is some(room) { :preferred(room) } else { :anywhere }
    slots.push(Slot { span, paper: none, room: choice })
  }

  @with_rooms(slots, _ => sitting.party)
}

// Returns the day with just these sittings in place of those that the pupil `had`.
fn Draft.day_with_only(
  self,
  pupil: Str,
  sittings: [Slot],
  had: [Booking],
  party: fn(Slot) -> Int,
) -> List<Booking>? {
  uses = sittings.map(sitting => sitting.use())
  old_uses = had.filter(booking => booking.paper is not none).map(use_of)
  changed = old_uses.filter(use => not uses.has(use)) + uses.filter(use => not old_uses.has(use))
  supervision =
    @supervise(pupil, uses, with_waits_instead(had, uses), disturbed: changed.map(use => use.span))
  if not supervision.unsupervised.is_empty() { return none }
  @with_rooms(sittings + supervision.waits.map(wait => preferring_its_room(wait)), party)
}

// Turns each sitting that isn't `kept` into a wait in its room.
fn with_waits_instead(had: [Booking], kept: [Use]) -> List<Booking> {
  had.map(booking => if kept.has(use_of(booking)) {
    booking
  } else {
    Booking { ..booking, paper: none }
  })
}

// All the waits of a pupil's day, and the sittings that can't have those that they need.
type Supervision { waits: List<Booking>, unsupervised: List<Use> }

// A run of sittings and waits that the pupil `had` stays as it was, unless it overlaps a time
// that's `disturbed`. Each of the other `sittings` gets just the waits that it needs.
fn Draft.supervise(
  self,
  pupil: Str,
  sittings: [Use],
  had: [Booking],
  disturbed: [Span],
) -> Supervision {
  var waits = List<Booking>(), unsupervised = copy sittings
  for at, booking in had {
    run = timetable.unbroken_stretch(had, at)
    if disturbed.any(span => span.overlaps(run)) { continue }
    if booking.paper is none {
      waits.push(booking)
    } else {
      unsupervised.retain(use => use.span != booking.span)
    }
  }

  var next = 0
  while unsupervised.get(next) is some(use) {
    paper = use.paper else panic("a sitting has a paper")
    busy = sittings.map(each => each.span) + times_of(waits)
    if @allowed_waits(Sitting { pupil, paper, span: use.span }, busy) is some(gaps)
        and @fill_gaps(gaps, sittings, had) is some(added) {
      waits.append(added)
      _ = unsupervised.remove(next)
      next = 0  // These waits may also serve a sitting that was passed over.
    } else {
      next += 1
    }
  }

  Supervision { waits, unsupervised }
}

// Returns waits for these gaps. Those that the pupil `had` already stay in their rooms.
fn Draft.fill_gaps(self, gaps: [Span], sittings: [Use], had: [Booking]) -> List<Booking>? {
  var waits = List<Booking>()
  for gap in gaps {
    old_waits = had
      .filter(booking => booking.paper is none)
      .filter_map(wait => Booking { ..wait, span: try wait.span.intersection(gap) })
    is_covered = old_waits.sum(wait => wait.span.minutes()) == gap.minutes()
    waits.append(if is_covered { old_waits } else { try @find_waiting(gap, sittings, party: 1) })
  }

  waits
}

// Returns the waiting that a sitting needs, or none if that isn't allowed.
fn Draft.allowed_waits(self, sitting: Sitting, busy: [Span]) -> List<Span>? {
  waits = @gaps_to_seal(sitting, busy)
  if waits.is_empty() { return waits }
  is_too_long =
    @max_waits.get(sitting.paper.exam) is some(limit) and waits.sum(wait => wait.minutes()) > limit

  // Nobody supervises a pupil who is out of school, so they could tell or hear of the paper.
  diary = @diary(sitting.pupil)
  is_away = waits.any(wait => diary.is_away_during(wait))
  if sitting.may_wait and not is_too_long and not is_away { waits } else { none }
}

// Returns the waiting that would join this sitting to its paper's seal. Time when the pupil is
// `busy` with other sittings or waits counts as supervised.
fn Draft.gaps_to_seal(self, sitting: Sitting, busy: [Span]) -> List<Span> {
  seal = @seals.get(sitting.paper) else return []
  overlap = min(handover_minutes, min(seal.minutes(), sitting.span.minutes()))
  supervised = Span {
    start: min(sitting.span.start, seal.end - overlap),
    end: max(sitting.span.end, seal.start + overlap),
  }

  var gaps = supervised.without(sitting.span)
  for span in busy {
    if span.overlaps(supervised) { gaps = gaps.flat_map(gap => gap.without(span)) }
  }

  gaps
}

fn times_of(bookings: [Booking]) -> List<Span> { bookings.map(booking => booking.span) }

// Returns a pupil's whole day in order, or none if a slot can't have a room. `party` is as in a
// Sitting.
fn Draft.with_rooms(self, slots: [Slot], party: fn(Slot) -> Int) -> List<Booking>? {
  sittings = slots.filter(slot => slot.paper is not none).map(slot => slot.use())
  var bookings = List<Booking>()
  for slot in slots {
    Slot { span, paper, .. } = slot
    if @chosen_room(slot, sittings) is some(room) {
      bookings.push(Booking { span, room, paper })
    } else if slot.room is :only(_) | :held(_) {
      return none
    } else if paper is none {
      bookings.append(try @find_waiting(span, sittings, party(slot)))
    } else {
      bookings.push(Booking {
        span,
        room: try @find_room(slot.use(), sittings, party(slot)),
        paper,
      })
    }
  }

  bookings.sort_by(booking => booking.span.start)
  bookings
}

// Returns the room that the slot names, if the pupil can be there. Even one that's held may not do,
// since each of their `sittings` limits whom they may be with for the rest of the day.
fn Draft.chosen_room(self, slot: Slot, sittings: [Use]) -> Text? {
  id = match slot.room {
    :anywhere => return none
    :preferred(room) | :only(room) => if @has_seat(room, slot.use()) { room } else { return none }
    :held(room) => room
  }

  if @would_meet(@room(id), slot.span, sittings) { none } else { id }
}

// If no one room is free for the whole wait, the pupil stays in each for as long as they can.
fn Draft.find_waiting(self, wait: Span, sittings: [Use], party: Int) -> List<Booking>? {
  var stays = List<Booking>(), start = wait.start
  while start < wait.end {
    ends = spans.round_times(start + 1, wait.end - 1) + [wait.end]
    choices = ends.map(end => Use { span: Span { start, end }, paper: none })
    possible = choices.partition_point(use => @find_room(use, sittings, party) is not none)
    longest = try choices[..possible].last()
    stays.push(Booking {
      span: longest.span,
      room: try @find_room(longest, sittings, party),
      paper: none,
    })

    start = longest.span.end
  }

  stays
}

// Prefers a room that's already in this use, then the smallest that holds the party, and then the
// largest.
fn Draft.find_room(self, use: Use, sittings: [Use], party: Int) -> Text? {
  var ranked = List<(Bool, Bool, Int, Str)>()
  for id, room in @rooms {
    if room.has_seat(use) {
      ranked.push(
        (room.is_empty_during(use.span), room.seats < party, (room.seats - party).abs(), id)
      )
    }
  }

  ranked.sort()
  (try ranked.first_where(((_, _, _, id)) => not @would_meet(@room(id), use.span, sittings))).3
}

// Returns whether a pupil with these sittings would meet someone in the room, or at its door, at a
// time when just one of them has seen a paper that both sit.
fn Draft.would_meet(self, room: RoomUse, span: Span, sittings: [Use]) -> Bool {
  room.groups.any((use, others) => {
    (first, last) = (max(span.start, use.span.start), min(span.end, use.span.end))
    first <= last and others.any(other => {
      for theirs in @day.bookings_of(other) {
        for own in sittings {
          (early, late) =
            (min(own.span.start, theirs.span.start), max(own.span.start, theirs.span.start))
          if early < min(late, last) and first <= late and own.paper == theirs.paper { return true }
        }
      }

      false
    })
  })
}
