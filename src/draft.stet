// A day that's being planned. It keeps saved bookings and books new sittings, with the rooms and
// the supervised waiting that make them safe, while planner.stet chooses which sittings to try.
// mending.stet changes the bookings that pupils have. Both get each new day from pupil_day.stet.
part mending, pupil_day

import ./diary { Diary }
import ./room_use { RoomUse, Use }
import ./school { Seats }
import ./spans { Minute, Span }
import ./timetable { Booking, Day, Paper }

// Those who sit a paper later are called in this long before the others are let go, so that the two
// can't meet in a corridor.
const handover_minutes = 5

pub type Draft {
  pub readonly day: Day,
  seals: Map<Paper, Span>,
  rooms: Map<Text, RoomUse>,
  away: Map<Text, Span>,
  max_waits: MaxWaits,
  placeholder_seats: Map<Text, List<Booking>> = Map(),  // empty, except during a call
}

// The `max_wait_minutes` of each exam that has one.
pub type MaxWaits = Frozen<Map<Text, Minute>>

// Returns a draft with this day's hours, and no bookings. `away` has its pupils' time away.
pub fn Draft.empty(
  day: Day,
  seats: Map<Text, Seats>,
  take away: Map<Text, Span>,
  take max_waits: MaxWaits,
) -> Draft {
  Draft {
    day: day.without_bookings(),
    seals: Map(),
    rooms: Map.of_pairs(seats.map((id, count) => (copy id, RoomUse(count)))),
    away,
    max_waits,
  }
}

pub fn Draft.diary(self, pupil: Str) -> Diary { Diary.of(@day, pupil, @away.get(pupil)) }

// Takes over all of a pupil's bookings from the saved day, or returns false if one no longer has a
// seat within the day's hours. Part of a safe day is safe, so call this before any `book`.
pub fn Draft.keep(edit self, pupil: Str, bookings: [Booking]) -> Bool {
  if not bookings.all(booking => @still_fits(booking)) { return false }
  @add_pupil(pupil, bookings)
  true
}

// Like `keep`, for one sitting, if it needs no waiting.
pub fn Draft.keep_if_safe(edit self, pupil: Str, booking: Booking) {
  paper = booking.paper else return
  if @still_fits(booking) and @minutes_to_wait(Sitting { pupil, paper, span: booking.span }) == 0 {
    bookings = @remove_pupil(pupil) + [booking]
    @add_pupil(pupil, bookings.sorted_by(each => each.span.start))
  }
}

fn Draft.still_fits(self, booking: Booking) -> Bool { @has_seat(booking.room, use_of(booking)) }

// A saved booking's room may have been removed, or its day shortened.
fn Draft.has_seat(self, room: Str, use: Use) -> Bool {
  @day.hours.contains(use.span) and @rooms.get(room)?.has_seat(use) == true
}

// Keeps these sittings' rooms for them, in place of any that were reserved before.
pub fn Draft.reserve(edit self, sittings: [Booking]) {
  for _, edit room in @rooms { room.reserved.clear() }
  for sitting in sittings { @room(sitting.room).reserved.add(sitting.span) }
}

// A time when there may be a seat. It's shared if others start the same paper then.
pub data Opening { paper: Paper, span: Span, is_shared: Bool }

// Returns the times worth trying for a sitting of this length, whoever it's for.
pub fn Draft.openings(self, paper: Paper, minutes: Int) -> List<Opening> {
  var shared_starts = Set<Int>()
  for _, room in @rooms {
    for use, _ in room.groups {
      if use.paper == paper { shared_starts.add(use.span.start) }
    }
  }

  var starts = copy shared_starts
  starts.add(@day.hours.start)
  starts.extend(spans.round_times(@day.hours.start, @day.hours.end - minutes))
  starts.filter_map(start => {
    use = Use { span: try Span.between(start, start + minutes), paper }
    if not @rooms.any((_, room) => room.may_have_seat(use)) { return none }
    Opening { paper, span: use.span, is_shared: shared_starts.has(start) }
  })
}

// A sitting to be booked. `party` is how many pupils may need the same, which guides the search for
// rooms.
pub data Sitting {
  pupil: Str,
  paper: read Paper,
  span: Span,
  party: Int = 1,
  room: RoomChoice = :anywhere,
  may_wait: Bool = true,
}

// Returns false, and changes nothing, if the sitting or its waiting can't be arranged.
pub fn Draft.book(edit self, sitting: Sitting) -> Bool {
  diary = @diary(sitting.pupil)
  if not diary.is_free(sitting.span) { return false }
  waits = @allowed_waits(sitting, times_of(diary.bookings)) else return false

  // The pupil is taken out first, so that their own waiting doesn't block a room.
  before = @remove_pupil(sitting.pupil)
  after = @day_with_extra(sitting, waits, before) else {
    @add_pupil(sitting.pupil, before)
    return false
  }

  @add_pupil(sitting.pupil, after)
  true
}

// Returns how much waiting the sitting would add to the pupil's day, whether that's allowed or not.
pub fn Draft.minutes_to_wait(self, sitting: Sitting) -> Int {
  @gaps_to_seal(sitting, times_of(@day.bookings_of(sitting.pupil))).sum(wait => wait.minutes())
}

pub fn Draft.uses_paper(self, paper: Paper) -> Bool { @seals.has(paper) }

fn use_of(booking: Booking) -> Use { Use { span: booking.span, paper: booking.paper } }

fn Draft.room(self, id: Str) -> edit RoomUse {
  @rooms.get(id) else panic("a draft only holds bookings in its own rooms")
}

// Adds a pupil's finished day. To change one, remove the pupil and add them again.
fn Draft.add_pupil(edit self, pupil: Str, take bookings: List<Booking>) {
  if bookings.is_empty() { return }
  timetable.narrow_seals(edit @seals, bookings)
  for booking in bookings { @room(booking.room).add(use_of(booking), pupil) }
  @day.bookings[pupil] = bookings
}

// Holds a pupil's place while others' days are worked out. They get just these `seats`, and
// the seals don't change. The day lists all their `bookings`, since even a sitting that has no room
// yet limits whom they may meet.
fn Draft.add_placeholder(
  edit self,
  pupil: Str,
  take bookings: List<Booking>,
  take seats: List<Booking>,
) {
  for booking in seats { @room(booking.room).add(use_of(booking), pupil) }
  @placeholder_seats[pupil] = seats
  @day.bookings[pupil] = bookings
}

// Undoes `add_pupil` or `add_placeholder`, except that the seals stay narrowed. Returns all the
// pupil's bookings.
fn Draft.remove_pupil(edit self, pupil: Str) -> List<Booking> {
  bookings = @day.bookings.swap_remove(pupil) else return []
  seats = @placeholder_seats.swap_remove(pupil)
  for booking in seats else bookings { @room(booking.room).remove(use_of(booking), pupil) }
  bookings
}

// What's needed to undo or redo a trial that books sittings for some pupils, without copying the
// whole day.
pub type SavePoint { seals: Map<Paper, Span>, pupils: [Text], bookings: Map<Text, List<Booking>> }

pub fn Draft.save_point(self, pupils: [Text]) -> SavePoint {
  from pupils

  var bookings = Map<Text, List<Booking>>()
  for pupil in pupils {
    if @day.bookings.get(pupil) is some(own) { bookings[pupil] = own }
  }

  SavePoint { seals: @seals, pupils, bookings }
}

pub fn Draft.roll_back(edit self, point: SavePoint) {
  for pupil in point.pupils {
    _ = @remove_pupil(pupil)
    if point.bookings.get(pupil) is some(bookings) { @add_pupil(pupil, bookings) }
  }

  @seals = point.seals
}
