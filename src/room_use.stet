// Who is in one room, and when, on a day that's being planned.
import ./school { Seats }
import ./spans { Span }
import ./timetable { Paper }

// A sitting of a paper, or a wait if there's none.
pub data Use { span: Span, paper: Paper? }

// Pupils with the same use are grouped, so that looking for a seat doesn't visit each of them.
pub type RoomUse {
  pub readonly seats: Seats,
  pub readonly groups: Map<Use, Set<Text>>,
  pub reserved: Set<Span>,  // Each is only for a sitting that starts when it does.
}

pub fn RoomUse.new(seats: Seats) -> RoomUse { RoomUse { seats, groups: Map(), reserved: Set() } }

pub fn RoomUse.add(edit self, use: Use, pupil: Str) { @groups.get_or_insert(use, Set()).add(pupil) }

pub fn RoomUse.remove(edit self, use: Use, pupil: Str) {
  edit group = @groups.get(use) else panic("only a use that was added is removed")
  _ = group.swap_remove(pupil)
  if group.is_empty() { _ = @groups.swap_remove(use) }
}

pub fn RoomUse.is_empty_during(self, span: Span) -> Bool {
  not @groups.any((use, _) => use.span.overlaps(span))
}

pub fn RoomUse.has_seat(self, wanted: Use) -> Bool {
  for span in @reserved {
    is_for_this = wanted.paper is not none and wanted.span.start == span.start
    if span.overlaps(wanted.span) and not is_for_this { return false }
  }

  @groups.all((use, _) => {
    if not use.span.overlaps(wanted.span) { return true }
    can_share(use, wanted) and @count_at(max(use.span.start, wanted.span.start)) < @seats
  })
}

// Like `has_seat`, but allows for a pupil who is waiting here alone, and could sit here instead.
pub fn RoomUse.may_have_seat(self, wanted: Use) -> Bool {
  @has_seat(wanted) or @groups.all((use, pupils) => {
    not use.span.overlaps(wanted.span) or (use.paper is none and pupils.size == 1)
  })
}

// Pupils with extra time start with the others, and stay on.
fn can_share(one: Use, other: Use) -> Bool {
  one.paper == other.paper and (one.paper is none or one.span.start == other.span.start)
}

fn RoomUse.count_at(self, minute: Int) -> Int {
  var count = 0
  for use, pupils in @groups {
    if use.span.has(minute) { count += pupils.size }
  }

  count
}
