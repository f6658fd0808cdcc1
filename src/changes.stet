// Runs the checks on just the days that a change could have affected. Each claim shows that this is
// enough: if a rule held of the whole season before the change, it holds afterward.
import time { Date }
import server/saved_state { Tx }
import ./access
import ./audit
import ./leaks
import ./promises { on_every_day, on_one_day_at_most }
import ./state { State }
import ./timetable { Day, Paper }

// The store can only compare two states from the same change.
pub spec fn is_one_change(before: State, after: State) -> Bool {
  after.days.has_same_origin(before.days)
    and after.rooms.has_same_origin(before.rooms)
    and after.pupils.has_same_origin(before.pupils)
    and after.exams.has_same_origin(before.exams)
    and after.away.has_same_origin(before.away)
}

pub fn guard_timetable(before: State, after: State, edit tx: Tx) {
  claim tx.now == old tx.now and tx.role == old tx.role
  claim if tx.broken_rule is none { (old tx.broken_rule) is none }
  claim if tx.broken_rule is none
      and is_one_change(before, after)
      and promises.are_all_kept(before, tx.now) {
    promises.are_all_kept(after, tx.now)
  }

  tx.guard_rule("no paper can leak", keeps_papers_secret(before, after))
  tx.guard_rule("no version is used on two days", keeps_papers_to_one_day(before, after))
  tx.guard_rule("every booking is within its day's hours", keeps_hours(before, after))
  tx.guard_rule(
    "pupils who have seen a paper don't meet those who have yet to",
    keeps_pupils_apart(before, after),
  )
  tx.guard_rule("nobody is in two places at once", keeps_pupils_in_one_place(before, after))
  tx.guard_rule("every booking has a seat", keeps_everyone_seated(before, after, tx.now))
  tx.guard_rule("nobody sits an exam twice", keeps_sittings_single(before, after))
  tx.guard_rule("extra time is never shortened", keeps_extra_time(before, after, tx.now))
  tx.guard_rule("every pupil's day is within their limits", keeps_limits(before, after, tx.now))
  tx.guard_rule("nobody is booked while they're away", keeps_time_away_clear(before, after))
}

// Returns each day that a change has added or edited.
fn saved_days(before: State, after: State) -> List<Frozen<Day>> {
  claim every date: Date {
    if is_one_change(before, after) and after.days.row(date) is some(day) {
      before.days.row(date) == day or any saved in result { identical(saved, day) }
    }
  }

  changed_dates(before, after).filter_map(date => after.days.get(date))
}

fn changed_dates(before: State, after: State) -> List<Date> {
  claim every date: Date {
    if is_one_change(before, after) {
      before.days.row(date) == after.days.row(date) or result.has(date)
    }
  }

  var dates = List<Date>()
  _ = after.days.all_changes(before.days, (date, _, _) => {
    dates.push(date)
    true
  })

  // A proof can only follow `all_changes` with a simple test, such as this one.
  if not after.days.all_changes(before.days, (date, _, _) => dates.has(date)) {
    panic("the store lists the same changes each time")
  }

  dates
}

// Returns the date and the pupil of each time away that a change has added or replaced.
fn marked_away(before: State, after: State) -> List<(Date, Text)> {
  claim every key: (Date, Text) {
    if is_one_change(before, after) and after.away.row(key) is some(away) {
      before.away.row(key) == away or result.has(key)
    }
  }

  var keys = List<(Date, Text)>()
  _ = after.away.all_changes(before.away, (key, _, away) => {
    if away is not none { keys.push(key) }
    true
  })

  if not after.away.all_changes(before.away, (key, _, away) => away is none or keys.has(key)) {
    panic("the store lists the same changes each time")
  }

  keys
}

// A rule that also reads another table has to test these, if any of that table's rows was altered.
fn days_not_over(state: State, now: Moment) -> List<Frozen<Day>> {
  claim every date: Date {
    if state.days.row(date) is some(day) {
      promises.is_over(day, now) or any listed in result { identical(listed, day) }
    }
  }

  state.days.all().values().filter(day => day.phase(now) is not :over)
}

fn keeps_papers_secret(before: State, after: State) -> Bool {
  claim if result
      and is_one_change(before, after)
      and on_every_day(before, promises.nobody_can_tell) {
    on_every_day(after, promises.nobody_can_tell)
  }

  saved_days(before, after).all(day => leaks.is_leak_free(day))
}

// The store's unique keys enforce this rule and the next one too, but a proof can't rely on those.
fn keeps_papers_to_one_day(before: State, after: State) -> Bool {
  claim if result and is_one_change(before, after) and promises.uses_papers_on_one_day(before) {
    promises.uses_papers_on_one_day(after)
  }

  saved_days(before, after)
    .all(day => day.sitters().all(sitter => is_on_one_day(after, sitter.paper)))
}

fn is_on_one_day(state: State, paper: Paper) -> Bool {
  claim if result {
    on_one_day_at_most(state, day => promises.uses_paper(day, paper))
  }

  state.days.count_by(it => it.paper, (paper.exam, paper.version)) <= 1
}

fn keeps_sittings_single(before: State, after: State) -> Bool {
  claim if result and is_one_change(before, after) and promises.nobody_sits_twice(before) {
    promises.nobody_sits_twice(after)
  }

  saved_days(before, after).all(day => {
    audit.has_no_second_sitting(day)
      and day.sitters().all(sitter => sits_on_one_day(after, sitter.pupil, sitter.paper.exam))
  })
}

fn sits_on_one_day(state: State, pupil: Str, exam: Str) -> Bool {
  claim if result {
    on_one_day_at_most(state, day => promises.has_sitting(day, pupil, exam))
  }

  state.days.count_by(it => it.sitting, (pupil, exam)) <= 1
}

fn keeps_hours(before: State, after: State) -> Bool {
  claim if result
      and is_one_change(before, after)
      and on_every_day(before, promises.is_within_hours) {
    on_every_day(after, promises.is_within_hours)
  }

  saved_days(before, after).all(day => audit.fits_hours(day))
}

fn keeps_pupils_in_one_place(before: State, after: State) -> Bool {
  claim if result
      and is_one_change(before, after)
      and on_every_day(before, promises.is_in_one_place_at_a_time) {
    on_every_day(after, promises.is_in_one_place_at_a_time)
  }

  saved_days(before, after).all(day => audit.has_no_double_booking(day))
}

fn keeps_pupils_apart(before: State, after: State) -> Bool {
  claim if result
      and is_one_change(before, after)
      and on_every_day(before, promises.are_kept_apart)
      and on_every_day(after, promises.is_in_one_place_at_a_time) {
    on_every_day(after, promises.are_kept_apart)
  }

  saved_days(before, after).all(day => audit.keeps_pupils_apart(day))
}

fn keeps_everyone_seated(before: State, after: State, now: Moment) -> Bool {
  claim if result and is_one_change(before, after) and promises.seats_everyone(before, now) {
    promises.seats_everyone(after, now)
  }

  prove every date: Date {
    if before.days.row(date) is some(was) and after.days.row(date) is some(day) and was == day {
      count_alike(was, day)
    }
  } by {
    if before.days.row(date) is some(was) and after.days.row(date) is some(day) {
      equal_days_count_alike(was, day)
    }
  }

  are_rooms_kept = after.rooms.all_old_rows(before.rooms, _ => false)
  affected = if are_rooms_kept { saved_days(before, after) } else { days_not_over(after, now) }
  affected.all(day => audit.fits_rooms(day, after.seats()))
}

spec fn count_alike(one: Day, other: Day) -> Bool {
  every room: Text {
    every minute: Int {
      promises.head_count(one, room, minute) == promises.head_count(other, room, minute)
    }
  }
}

// Equal days may list their pupils in different orders.
proof fn equal_days_count_alike(one: Day, other: Day) {
  require one == other

  claim count_alike(one, other)

  permutation_of_equal_maps(one.bookings, other.bookings)
}

fn keeps_extra_time(before: State, after: State, now: Moment) -> Bool {
  claim if result and is_one_change(before, after) and promises.gives_all_extra_time(before, now) {
    promises.gives_all_extra_time(after, now)
  }

  are_lengths_kept = after.pupils.all_old_rows(before.pupils, _ => false)
    and after.exams.all_old_rows(before.exams, _ => false)
  affected = if are_lengths_kept { saved_days(before, after) } else { days_not_over(after, now) }
  affected.all(day => audit.gives_full_time(day, after))
}

fn keeps_limits(before: State, after: State, now: Moment) -> Bool {
  claim if result and is_one_change(before, after) and promises.overworks_nobody(before, now) {
    promises.overworks_nobody(after, now)
  }

  are_limits_same =
    after.limits == before.limits and after.pupils.all_old_rows(before.pupils, _ => false)
  affected = if are_limits_same { saved_days(before, after) } else { days_not_over(after, now) }
  affected.all(day => day.phase(now) is not :upcoming or audit.respects_limits(day, after))
}

fn keeps_time_away_clear(before: State, after: State) -> Bool {
  claim if result and is_one_change(before, after) and promises.books_nobody_while_away(before) {
    promises.books_nobody_while_away(after)
  }

  changed_dates(before, after).all(date => is_clear_on(after, date))
    and marked_away(before, after).all(((date, _)) => is_clear_on(after, date))
}

fn is_clear_on(state: State, date: Date) -> Bool {
  audit.avoids_time_away(state.days.get(date) else return true, date, state)
}

pub fn time_away_moves_nobody_else(before: State, after: State) -> Bool {
  claim if result and is_one_change(before, after) {
    promises.time_away_moves_nobody_else(before, after)
  }

  marked_away(before, after).all(((_, pupil)) => moves_nobody_but(before, after, pupil))
}

fn moves_nobody_but(before: State, after: State, pupil: Str) -> Bool {
  claim if result and is_one_change(before, after) {
    promises.moves_nobody_but(before, after, pupil)
  }

  changed_dates(before, after).all(date => {
    audit.leaves_others_in_place(before.days.get(date) else return true, date, after, pupil)
  })
}

pub fn replaceable_room_costs_nothing(before: State, after: State) -> Bool {
  claim if result and is_one_change(before, after) {
    promises.replaceable_room_costs_nothing(before, after)
  }

  before.seats()
    .all((id, seats) => after.rooms.has(id) or spare_room_saves_sittings(before, after, seats))
}

fn spare_room_saves_sittings(before: State, after: State, seats: Int) -> Bool {
  claim if result and is_one_change(before, after) {
    promises.spare_room_saves_sittings(before, after, seats)
  }

  changed_dates(before, after).all(date => {
    was = before.days.get(date) else return true
    not audit.has_spare_room(was, after.seats(), seats)
      or audit.changes_only_rooms(was, date, after)
  })
}

pub fn keeps_begun_exams(before: State, after: State, role: Int, now: Moment) -> Bool {
  claim if result and is_one_change(before, after) {
    promises.keeps_begun_exams(before, after, role, now)
  }

  is_none_removed = after.exams.all_changes(before.exams, (_, _, kept) => kept is not none)
  affected = if is_none_removed { List<Text>() } else { before.exams.all().keys() }
  affected.all(id => after.exams.has(id) or access.may_remove_exam(before, role, id, now))
}
