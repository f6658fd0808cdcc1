import ./samples { day_of, sits, span, waits }

fn with_rooms(rooms: [(Text, Seats)]) -> Draft {
  Draft.empty(day_of([]), Map.of(rooms, room => room), away: Map(), max_waits: Frozen.of(Map()))
}

pub fn set_max_wait(edit draft: Draft, exam: Str, max_wait: Minute) {
  draft.max_waits.edit_value(limits => limits[exam] = max_wait)
}

fn Draft.tries(edit self, pupil: Str, exam: Str, times: Str, party: Int = 1) -> Bool {
  paper = Paper { exam, version: 1 }
  @book(Sitting { pupil, paper, span: span(times), party })
}

test "a party gets the smallest room that holds it, and spills into the next" {
  var draft = with_rooms([("hall", 9), ("lab", 2), ("office", 1)])
  expect draft.tries("ann", "maths", "09:00-10:15", party: 2)
  for pupil in ["bo", "cy"] { expect draft.tries(pupil, "maths", "09:00-10:00") }
  expect ["ann", "bo", "cy"].map(pupil => draft.day.bookings_of(pupil)[0].room)
    == ["lab", "lab", "office"]
}

test "a sitting is refused if it clashes, has no room or runs past closing" {
  var draft = with_rooms([("hall", 9)])
  expect draft.tries("ann", "maths", "09:00-10:00")
  before = draft.day
  expect not draft.tries("ann", "art", "09:55-10:30")
  expect not draft.tries("bo", "art", "09:00-10:00")
  expect not draft.tries("ann", "art", "15:00-16:01")
  expect draft.day == before
}

test "a later pupil is called in before the others leave" {
  var draft = with_rooms([("hall", 9), ("lab", 9)])
  expect draft.tries("ann", "maths", "09:00-10:00") and draft.tries("bo", "maths", "11:00-12:00")
  expect draft.day.bookings_of("bo")
    == [waits("09:55-11:00", "lab"), sits("11:00-12:00", "hall", "maths")]
}

test "an earlier pupil is kept until the others have started" {
  var draft = with_rooms([("hall", 9), ("lab", 9)])
  expect draft.tries("ann", "maths", "11:00-12:00") and draft.tries("bo", "maths", "09:00-10:00")
  expect draft.day.bookings_of("bo")
    == [sits("09:00-10:00", "hall", "maths"), waits("10:00-11:05", "lab")]
}

test "a pupil can sit another exam while they wait" {
  var draft = with_rooms([("hall", 9), ("lab", 9)])
  expect draft.tries("ann", "maths", "09:00-10:00") and draft.tries("bo", "maths", "11:00-12:00")
  expect draft.tries("bo", "art", "09:30-10:30")
  expect draft.day.bookings_of("bo")[..2]
    == [sits("09:30-10:30", "lab", "art"), waits("10:30-11:00", "lab")]
}

test "a wait moves between rooms if none is free throughout" {
  var draft = with_rooms([("hall", 9), ("lab", 20)])
  expect draft.tries("ann", "maths", "09:00-10:00")
    and draft.tries("cy", "art", "10:30-11:30", party: 20)
  expect draft.tries("bo", "maths", "11:00-12:00")
  expect draft.day.bookings_of("bo")[..2]
    == [waits("09:55-10:30", "lab"), waits("10:30-11:00", "hall")]
}

test "a pupil who has sat a paper doesn't wait with one who will" {
  has_third_room = each(false, true)
  var rooms: List<(Text, Seats)> = [("hall", 9), ("lab", 9)]
  if has_third_room { rooms.push(("office", 9)) }
  var draft = with_rooms(rooms)
  expect draft.tries("ann", "maths", "11:00-12:00") and draft.tries("bo", "maths", "09:00-10:00")
  expect draft.tries("cy", "maths", "13:00-14:00") == has_third_room
}
