// A day that's being planned. It books one sitting at a time, with the rooms and the supervised
// waiting that make it safe. planner.stet chooses which sittings to try.
part mending

import ./diary { Diary }
import ./room_use { RoomUse, Use }
import ./school { Seats }
import ./spans { Minute, Span }
import ./timetable { Booking, Day, Paper }

// Those who sit a paper later are called in this long before the others are let go, so that the two
// can't meet in a corridor.
const handover_minutes = 5

pub type Draft {
  pub readonly day: Day,
  seals: Map<Paper, Span>,
  rooms: Map<Text, RoomUse>,
  away: Map<Text, Span>,
  max_waits: MaxWaits,
}

// The `max_wait_minutes` of each exam that has one.
pub type MaxWaits = Frozen<Map<Text, Minute>>

// Returns a draft with this day's hours, and no bookings. `away` has its pupils' time away.
pub fn Draft.empty(
  day: Day,
  seats: Map<Text, Seats>,
  take away: Map<Text, Span>,
  take max_waits: MaxWaits,
) -> Draft {
  Draft {
    day: day.without_bookings(),
    seals: Map(),
    rooms: Map.of_pairs(seats.map((id, count) => (copy id, RoomUse(count)))),
    away,
    max_waits,
  }
}

pub fn Draft.diary(self, pupil: Str) -> Diary { Diary.of(@day, pupil, @away.get(pupil)) }

// Takes over all of a pupil's bookings from the saved day, or returns false if one no longer has a
// seat within the day's hours. Part of a safe day is safe, so call this before any `book`.
pub fn Draft.keep(edit self, pupil: Str, bookings: [Booking]) -> Bool {
  if not bookings.all(booking => @still_fits(booking)) { return false }
  @hold(pupil, bookings)
  true
}

// Like `keep`, for one sitting, if it needs no waiting.
pub fn Draft.keep_if_safe(edit self, pupil: Str, booking: Booking) {
  paper = booking.paper else return
  if @still_fits(booking)
      and @waits_needed(Sitting { pupil, paper, span: booking.span }).is_empty() {
    bookings = @release(pupil) + [booking]
    @hold(pupil, bookings.sorted_by(each => each.span.start))
  }
}

// Takes over as much of a pupil's day as their new time away allows, and returns the sittings that
// it doesn't overlap, but has cut off from their seals. This may add waits, so call it after
// `keep`.
pub fn Draft.keep_around_time_away(edit self, pupil: Str, had: [Booking]) -> List<Booking> {
  var untouched = List<Booking>(), exposed = List<Booking>(), cut_off = List<Booking>()
  for at, booking in had {
    if not @diary(pupil).is_away_during(timetable.unbroken_stretch(had, at)) {
      untouched.push(booking)
    } else if booking.paper is not none and not @diary(pupil).is_away_during(booking.span) {
      exposed.push(booking)
    }
  }

  loop {
    (bookings, unsupervised) = @supervise(pupil, untouched, exposed, had)
    if unsupervised.is_empty() {
      @hold(pupil, bookings)
      return cut_off
    }

    // The others may have counted on these as supervision, so they're tried again.
    exposed.retain(sitting => not unsupervised.has(sitting))
    cut_off.append(unsupervised)
  }
}

// Returns all these bookings in order, with the waits that the `exposed` sittings need, and then
// the sittings that can't have theirs.
fn Draft.supervise(
  self,
  pupil: Str,
  untouched: [Booking],
  exposed: [Booking],
  had: [Booking],
) -> (List<Booking>, List<Booking>) {
  var bookings = untouched + exposed, unsupervised = copy exposed, at = 0
  while unsupervised.get(at) is some(sitting) {
    if @restore_waits(pupil, sitting, bookings, had) is some(waits) {
      bookings.append(waits)
      _ = unsupervised.remove(at)
      at = 0  // These waits may also serve a sitting that was passed over.
    } else {
      at += 1
    }
  }

  (bookings.sorted_by(booking => booking.span.start), unsupervised)
}

// Returns the waits that a sitting needs beside these `bookings`, or none if it can't have them.
// Those that the pupil `had` already stay in their rooms.
fn Draft.restore_waits(
  self,
  pupil: Str,
  sitting: Booking,
  bookings: [Booking],
  had: [Booking],
) -> List<Booking>? {
  paper = sitting.paper else panic("a sitting has a paper")
  gaps = try @allowed_waits(Sitting { pupil, paper, span: sitting.span }, bookings)
  var waits = List<Booking>()
  for gap in gaps {
    old_waits = had
      .filter(booking => booking.paper is none)
      .filter_map(wait => Booking { ..wait, span: try wait.span.intersection(gap) })
    is_covered = old_waits.sum(wait => wait.span.minutes()) == gap.minutes()
    waits.append(
      if is_covered { old_waits } else { try @find_waiting(gap, sittings_in(bookings), party: 1) }
    )
  }

  waits
}

fn Draft.still_fits(self, booking: Booking) -> Bool {
  @day.hours.contains(booking.span)
    and @rooms.get(booking.room) is some(room)
    and room.has_seat(use_of(booking))
}

// Keeps these sittings' rooms for them, in place of any that were reserved before.
pub fn Draft.reserve(edit self, sittings: [Booking]) {
  for _, edit room in @rooms { room.reserved.clear() }
  for sitting in sittings { @room(sitting.room).reserved.add(sitting.span) }
}

// A time when there may be a seat. It's shared if others start the same paper then.
pub data Opening { paper: Paper, span: Span, is_shared: Bool }

// Returns the times worth trying for a sitting of this length, whoever it's for.
pub fn Draft.openings(self, paper: Paper, minutes: Int) -> List<Opening> {
  var shared_starts = Set<Int>()
  for _, room in @rooms {
    for use, _ in room.groups {
      if use.paper == paper { shared_starts.add(use.span.start) }
    }
  }

  var starts = copy shared_starts
  starts.add(@day.hours.start)
  starts.extend(spans.round_times(@day.hours.start, @day.hours.end - minutes))
  starts.filter_map(start => {
    use = Use { span: try Span.between(start, start + minutes), paper }
    if not @rooms.any((_, room) => room.may_have_seat(use)) { return none }
    Opening { paper, span: use.span, is_shared: shared_starts.has(start) }
  })
}

// A sitting to be booked. `party` is how many pupils may need the same, which guides the choice of
// rooms unless `room` can be had.
pub data Sitting {
  pupil: Str,
  paper: read Paper,
  span: Span,
  party: Int = 1,
  room: Str? = none,
  may_wait: Bool = true,
}

// Returns false, and changes nothing, if the sitting or its waiting can't be arranged.
pub fn Draft.book(edit self, sitting: Sitting) -> Bool {
  diary = @diary(sitting.pupil)
  if not diary.is_free(sitting.span) { return false }
  waits = @allowed_waits(sitting, diary.bookings) else return false

  // The pupil is taken out first, so that their own waiting doesn't block a room.
  before = @release(sitting.pupil)
  after = @arrange(before, sitting, waits) else {
    @hold(sitting.pupil, before)
    return false
  }

  @hold(sitting.pupil, after)
  true
}

// Returns the waiting that would join this sitting to its paper's seal. Time that the pupil already
// spends in other sittings or waits counts as supervised.
pub fn Draft.waits_needed(self, sitting: Sitting) -> List<Span> {
  @gaps_to_seal(sitting, @day.bookings_of(sitting.pupil))
}

// Returns the waiting that a sitting needs beside these `bookings`, or none if that isn't allowed.
fn Draft.allowed_waits(self, sitting: Sitting, bookings: [Booking]) -> List<Span>? {
  waits = @gaps_to_seal(sitting, bookings)
  if waits.is_empty() { return waits }
  is_too_long =
    @max_waits.get(sitting.paper.exam) is some(limit) and waits.sum(wait => wait.minutes()) > limit

  // Nobody supervises a pupil who is out of school, so they could tell or hear of the paper.
  is_away = waits.any(wait => @diary(sitting.pupil).is_away_during(wait))
  if sitting.may_wait and not is_too_long and not is_away { waits } else { none }
}

fn Draft.gaps_to_seal(self, sitting: Sitting, bookings: [Booking]) -> List<Span> {
  seal = @seals.get(sitting.paper) else return []
  overlap = min(handover_minutes, min(seal.minutes(), sitting.span.minutes()))
  supervised = Span {
    start: min(sitting.span.start, seal.end - overlap),
    end: max(sitting.span.end, seal.start + overlap),
  }

  var gaps = supervised.without(sitting.span)
  for booking in bookings { gaps = gaps.flat_map(gap => gap.without(booking.span)) }

  gaps
}

// Returns the pupil's whole day, with rooms for the new sitting and its waits.
fn Draft.arrange(self, before: [Booking], sitting: Sitting, waits: [Span]) -> List<Booking>? {
  use = Use { span: sitting.span, paper: sitting.paper }
  sittings = sittings_in(before) + [use]
  room = try @find_room(use, sittings, sitting.party, sitting.room)

  // The sitting replaces any waiting that it overlaps.
  var after = without(before, sitting.span)

  // The new paper also limits whom the pupil may be with for the rest of the day.
  if after.any(booking => @would_meet(@room(booking.room), booking.span, sittings)) { return none }
  after.push(Booking { span: sitting.span, room, paper: sitting.paper })
  for wait in waits {
    after.append(try @find_waiting(wait, sittings, sitting.party))
  }

  after.sorted_by(booking => booking.span.start)
}

// If no one room is free for the whole wait, the pupil stays in each for as long as they can.
fn Draft.find_waiting(self, wait: Span, sittings: [Use], party: Int) -> List<Booking>? {
  var stays = List<Booking>(), start = wait.start
  while start < wait.end {
    ends = spans.round_times(start + 1, wait.end - 1) + [wait.end]
    choices = ends.map(end => Use { span: Span { start, end }, paper: none })
    possible = choices.partition_point(use => @find_room(use, sittings, party) is not none)
    longest = try choices[..possible].last()
    stays.push(Booking {
      span: longest.span,
      room: try @find_room(longest, sittings, party),
      paper: none,
    })

    start = longest.span.end
  }

  stays
}

// Prefers the `wanted` room, then one that's already in this use, then the smallest that holds the
// party, and then the largest.
fn Draft.find_room(self, use: Use, sittings: [Use], party: Int, wanted: Str? = none) -> Text? {
  if wanted is some(id)
      and @room(id).has_seat(use)
      and not @would_meet(@room(id), use.span, sittings) {
    return id
  }

  var ranked = List<(Bool, Bool, Int, Str)>()
  for id, room in @rooms {
    if room.has_seat(use) {
      ranked.push(
        (room.is_empty_during(use.span), room.seats < party, (room.seats - party).abs(), id)
      )
    }
  }

  ranked.sort()
  (try ranked.first_where(((_, _, _, id)) => not @would_meet(@room(id), use.span, sittings))).3
}

// Returns whether a pupil with these sittings would meet someone in the room, or at its door, at a
// time when just one of them has seen a paper that both sit.
fn Draft.would_meet(self, room: RoomUse, span: Span, sittings: [Use]) -> Bool {
  room.groups.any((use, others) => {
    (first, last) = (max(span.start, use.span.start), min(span.end, use.span.end))
    first <= last and others.any(other => {
      for theirs in @day.bookings_of(other) {
        for own in sittings {
          (early, late) =
            (min(own.span.start, theirs.span.start), max(own.span.start, theirs.span.start))
          if early < min(late, last) and first <= late and own.paper == theirs.paper { return true }
        }
      }

      false
    })
  })
}

// Returns the parts of these bookings that are outside the span.
fn without(bookings: [Booking], gone: Span) -> List<Booking> {
  bookings.flat_map(booking => booking.span.without(gone).map(span => Booking { ..booking, span }))
}

fn use_of(booking: Booking) -> Use { Use { span: booking.span, paper: booking.paper } }

fn sittings_in(bookings: [Booking]) -> List<Use> {
  bookings.filter(booking => booking.paper is not none).map(use_of)
}

fn Draft.room(self, id: Str) -> edit RoomUse {
  @rooms.get(id) else panic("a draft only holds bookings in its own rooms")
}

// Adds all of a pupil's bookings.
fn Draft.hold(edit self, pupil: Str, take bookings: List<Booking>) {
  timetable.narrow_seals(edit @seals, bookings)
  @seat(pupil, bookings)
}

// Like `hold`, for bookings whose supervision has yet to be settled.
fn Draft.seat(edit self, pupil: Str, take bookings: List<Booking>) {
  if bookings.is_empty() { return }
  for booking in bookings { @room(booking.room).add(use_of(booking), pupil) }
  @day.bookings[pupil] = bookings
}

// Removes and returns all of a pupil's bookings.
fn Draft.release(edit self, pupil: Str) -> List<Booking> {
  bookings = @day.bookings.swap_remove(pupil) else return []
  for booking in bookings { @room(booking.room).remove(use_of(booking), pupil) }
  bookings
}

// What's needed to undo or redo a trial that books sittings for some pupils, without copying the
// whole day.
pub type SavePoint { seals: Map<Paper, Span>, pupils: [Text], bookings: Map<Text, List<Booking>> }

pub fn Draft.save_point(self, pupils: [Text]) -> SavePoint {
  from pupils

  var bookings = Map<Text, List<Booking>>()
  for pupil in pupils {
    if @day.bookings.get(pupil) is some(own) { bookings[pupil] = own }
  }

  SavePoint { seals: @seals, pupils, bookings }
}

pub fn Draft.roll_back(edit self, point: SavePoint) {
  for pupil in point.pupils {
    _ = @release(pupil)
    if point.bookings.get(pupil) is some(bookings) { @hold(pupil, bookings) }
  }

  @seals = point.seals
}
