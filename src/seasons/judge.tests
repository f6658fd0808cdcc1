// Books a change to a season, and judges what it has kept. Only the question of whether some better
// day was possible is put to the audit.
import time { Date }
import ../audit
import ../away
import ../leaks
import ../printouts
import ../rebooking
import ../scheduling
import ../spans { Span }
import ../state { State }
import ../timetable { Booking, Day, Paper }
import ./model {
  Season, Sitting, all_sittings, has_empty_room, has_time, on_time, places, pupil_ids,
  requested_time, writing_times,
}
import ./rules

// What has been done to the records. `entries_changed` is for an exam that's removed, or a class
// that's changed or removed. With `records_untouched`, time may have passed.
pub type Change =
  | exam_added(Text)
  | exam_replaced(Text)
  | entries_changed
  | other_records
  | records_untouched

table may_be_refused(change: Change) -> Bool {
  :entries_changed or :other_records                        => true
  :exam_added(_) or :exam_replaced(_) or :records_untouched => false
}

// Updates the timetable for a change that has been made to the records, and judges the result.
pub fn follow_up(edit season: Season, change: Change, before: State) {
  unbooked = copy season.state
  for (date, day) in before.days.all().to_list() {
    if day.opens_at <= season.now and not season.opened.has(date) { season.opened[date] = day }
  }

  afresh = if change is :exam_replaced(id) { some(id[..]) } else { none }
  scheduling.update(edit season.state, season.now, afresh, before) catch e {
    expect e.client_code() == "day_under_way" and may_be_refused(change)
    expect season.opened.any((_, day) => season.now < day.closes_at)
    season.state = copy before
    return
  }

  season.times_away.retain(
    ((date, pupil), _) => season.state.days.has(date) and season.state.pupils.has(pupil)
  )
  rules.expect_rules_kept(season, since: before)
  rules.expect_waits_within_limits(season, since: State {})
  expect_requests_met(season, since: before)
  match change {
    :exam_added(id) => {
      // A new exam never moves a sitting that's booked.
      expect Set.of(all_sittings(season.state)).has_all(Set.of(all_sittings(before)))
      rules.expect_waits_within_limits(season, since: before)
      expect_no_time_lost_to_waits(season, id, unbooked, afresh)
    }
    :exam_replaced(id) => {
      expect_no_time_lost_to_waits(season, id, unbooked, afresh)
      expect_cancellations_cost_nothing(season, afresh, since: before)
    }
    :entries_changed => expect_cancellations_cost_nothing(season, afresh, since: before)
    :other_records | :records_untouched => {}
  }
}

// Whatever gave a pupil a new requested time, they don't sit at another while a room is empty then.
fn expect_requests_met(season: Season, since: State) {
  // A sitting that replaces a wait may free a room after another pupil has had to do without it,
  // and NOTES.md lets them keep their alternative. That's only been seen on busy days, so the other
  // seasons aren't let off.
  if season.excuses_freed_rooms and has_replaced_a_wait(since, season.state) { return }
  for Sitting { date: sat_on, pupil, span, paper, .. } in all_sittings(season.state) {
    exam_id = paper.exam
    requested = requested_time(season.state, exam_id, pupil) else continue
    if requested == requested_time(since, exam_id, pupil) or season.opened.has(sat_on) { continue }
    (date, start) = requested
    day = season.state.days.get(date) else continue
    if season.opened.has(date) or requested == (sat_on, span.start) { continue }
    end = start + span.end - span.start
    expect season.is_away(date, pupil, start, end)
      or not season.could_sit_at(day, pupil, exam_id, start, end)
  }
}

fn has_replaced_a_wait(before: State, after: State) -> Bool {
  all_sittings(after).any(sitting => {
    was = before.days.get(sitting.date) else return false
    was.bookings_of(sitting.pupil)
      .any(each => each.paper is none and each.span.overlaps(sitting.span))
  })
}

// Whoever would have had their requested time if this exam allowed no waiting has it now.
fn expect_no_time_lost_to_waits(season: Season, id: Str, unbooked: State, afresh: Str?) {
  var hurried = copy unbooked
  _ = hurried.exams.update(id, exam => exam.max_wait_minutes = 0)
  scheduling.update(edit hurried, season.now, afresh)
  expect on_time(season.state, id).has_all(on_time(hurried, id))
}

// The exam is for one class. If the day as it `was` would work with them all sitting it in this
// room, and nobody else's bookings changed, they get their time.
pub fn expect_sitting_where_waiting(season: Season, id: Str, room: Str, was: Day) {
  exam = season.state.exams.get(id) else panic("the exam was added")
  (start, minutes) = (exam.requests[0].start.minute, exam.minutes)
  pupils =
    season.state.classes.get(exam.requests[0].class)?.pupils else panic("the class was added")
  var together = copy was
  for pupil in pupils {
    percent =
      season.state.pupils.get(pupil)?.extra_time_percent else panic("the pupil wasn't removed")
    span = Span { start, end: start + (minutes * (100 + percent) + 99) / 100 }
    if not has_time(was, pupil, span.start, span.end) { return }
    others = was.bookings_of(pupil)
      .flat_map(each => each.span.without(span).map(part => Booking { ..each, span: part }))
    sitting = Booking { span, room, paper: Paper { exam: id, version: 1 } }
    together.bookings[pupil] = (others + [sitting]).sorted_by(each => each.span.start)
  }

  if is_possible(together, season.state) { expect on_time(season.state, id) == Set.of(pupils) }
}

fn expect_cancellations_cost_nothing(season: Season, afresh: Str?, since: State) {
  for (date, was) in since.days.all().to_list() {
    if not season.opened.has(date) { expect_other_sittings_kept(season, date, was, afresh, since) }
  }
}

// If the day would work with a wait in place of each sitting that was canceled, their pupils still
// have all their others, on versions that there were already.
fn expect_other_sittings_kept(season: Season, date: Date, was: Day, afresh: Str?, since: State) {
  canceled = all_sittings(since).filter(sitting => {
    (id, pupil) = (sitting.paper.exam[..], sitting.pupil[..])
    sitting.date == date
      and season.state.pupils.has(pupil)
      and (id == afresh
        or requested_time(season.state, id, pupil) != requested_time(since, id, pupil))
  })

  // The waits are all where the sittings were, or else all in one room.
  rooms: List<Text?> = [none] + season.state.rooms.all().keys().map(room => some(room))
  stand_in = rooms
      .map(room => {
        var day = copy was
        for sitting in canceled {
          wait = Booking { span: sitting.span, room: room else sitting.room, paper: none }
          day.bookings[sitting.pupil] = day.bookings_of(sitting.pupil)
            .map(each => if each == sitting.booking() { wait } else { each })
        }

        day
      })
      .first_where(day => is_possible(day, season.state))
    else return

  papers = Set.of(all_sittings(since).map(sitting => sitting.paper))

  // An exam that's moved is booked like a new one, and so moves no sitting to make use of it.
  has_gained = all_sittings(season.state).any(sitting => {
    id = sitting.paper.exam
    sitting.date == date and (id == afresh or not places(since).has((sitting.pupil, id)))
  })

  for Sitting { pupil, .. } in canceled {
    ids = stand_in.bookings_of(pupil).filter_map(each => copy each.paper?.exam)
    waiting = stand_in.minutes_waited(pupil)
    if ids.any(id => waiting > (season.state.exams.get(id)?.max_wait_minutes else 1_440)) {
      continue
    }

    for id in ids {
      expect all_sittings(season.state).any(sitting => {
        sitting.pupil == pupil and sitting.paper.exam == id and papers.has(sitting.paper)
      })

      if afresh is none or not has_gained {
        expect_reason_not_to_go_back(season, date, pupil, id, papers)
      }
    }
  }
}

// A pupil doesn't sit apart if they could join their class on one of these papers, with no waiting
// that day.
fn expect_reason_not_to_go_back(
  season: Season,
  date: Date,
  pupil: Str,
  id: Str,
  papers: Set<Paper>,
) {
  day = season.state.days.get(date) else panic("the day wasn't removed")
  own = day.bookings_of(pupil).first_where(each => each.paper?.exam == id) else return
  others = day.bookings_of(pupil).filter(each => each.paper is not none and each != own)
  for theirs in all_sittings(season.state) {
    start = theirs.span.start
    if theirs.paper.exam != id or not papers.has(theirs.paper) or theirs.date != date { continue }
    if requested_time(season.state, id, pupil) != (date, start) or start == own.span.start {
      continue
    }

    span = Span.between(start, start + own.span.minutes()) else continue
    var joined = copy day.value
    joined.bookings[pupil] =
      (others + [Booking { ..theirs.booking(), span }]).sorted_by(each => each.span.start)
    expect season.is_away(date, pupil, span.start, span.end)
      or not is_possible(joined, season.state)
      or not has_full_handovers(joined)
  }
}

// If one other room could have taken all that was in this one, nothing else about the day changes.
pub fn expect_only_rooms_changed(season: Season, id: Str, since: State) {
  for (date, was) in since.days.all().to_list() {
    has_way_out = season.state.rooms.all().keys().any(room => {
      var moved = copy was.value
      for _, edit bookings in moved.bookings {
        for edit booking in bookings {
          if booking.room == id { booking.room = room }
        }
      }

      is_possible(moved, season.state)
    })

    day = season.state.days.get(date) else panic("the day wasn't removed")
    for pupil, had in was.bookings {
      for sitting in had.filter(each => has_way_out and each.paper is not none) {
        expect day.bookings_of(pupil).any(each => {
          each == sitting or (sitting.room == id and each == Booking { ..sitting, room: each.room })
        })
      }
    }
  }
}

// Updates the timetable for new limits, and judges the result.
pub fn follow_up_limits(edit season: Season, before: State) {
  // This is never refused, even while a day is under way.
  scheduling.update(edit season.state, season.now)
  rules.expect_rules_kept(season, since: before)
  rules.expect_waits_within_limits(season, since: State {})
  expect printouts.changed_pupils(before, season.state) == pupil_ids.filter(
    id => printouts.pupil_entries(before, id) != printouts.pupil_entries(season.state, id)
  )

  for (date, day) in before.days.all().to_list() {
    if season.opened.has(date) { continue }
    for pupil, had in day.bookings { expect_few_moves(season, date, pupil, had) }
  }
}

// A day that's within the new limits keeps all its sittings. Any other keeps each requested time
// that fits with the earlier ones, unless no room is left for it.
fn expect_few_moves(season: Season, date: Date, pupil: Str, had: [Booking]) {
  day = season.state.days.get(date) else panic("limits don't remove a day")
  has = day.bookings_of(pupil)
  if season.limit_broken_by(pupil, writing_times(had)) is none {
    expect had.all(booking => booking.paper is none or has.has(booking))
    expect has == had or writing_times(has).size > writing_times(had).size
    return
  }

  var earlier = List<(Int, Int)>()
  for Booking { span, paper, .. } in had {
    exam_id = paper?.exam else continue
    if requested_time(season.state, exam_id, pupil) == (date, span.start)
        and season.limit_broken_by(pupil, earlier + [(span.start, span.end)]) is none {
      earlier.push((span.start, span.end))
      expect has.any(booking => booking.paper?.exam == exam_id and booking.span == span)
        or not has_empty_room(season.state, day, span.start, span.end)
    }
  }
}

pub fn set_time_away(edit season: Season, pupil: Str, date: Date, span: Span?) {
  before = copy season.state
  changed = away.set(edit season.state, pupil, date, span, season.now) catch _ {
    expect season.opened.has(date)
      or not (season.state.days.has(date) and season.state.pupils.has(pupil))
    return
  }

  _ = season.times_away.swap_remove((date, pupil))
  if span is some(times) { season.times_away[(date, pupil)] = times }
  rules.expect_rules_kept(season, since: before)
  rules.expect_waits_within_limits(season, since: State {})
  expect changed == pupil_ids.filter(
    id => printouts.pupil_entries(before, id) != printouts.pupil_entries(season.state, id)
  )

  for sitting in all_sittings(before) {
    day = season.state.days.get(sitting.date) else panic("time away doesn't remove a day")
    if day.bookings_of(sitting.pupil).has(sitting.booking()) { continue }
    expect sitting.date == date and sitting.pupil == pupil
    expect_reason_to_change(season, sitting, since: before)
  }
}

// A sitting that time away doesn't overlap only changes if the pupil was supervised from one to the
// other. Even then it keeps its time, unless no room is left for it.
fn expect_reason_to_change(season: Season, sitting: Sitting, since: State) {
  Sitting { date, pupil, span, paper, .. } = sitting
  if season.is_away(date, pupil, span.start, span.end) { return }
  times = season.times_away.get((date, pupil)) else panic("deleting time away moves nobody")
  was = since.days.get(date) else panic("the sitting was on this day")
  for minute in min(span.end, times.end - 1)..max(span.start, times.start + 1) {
    expect was.bookings_of(pupil).any(each => each.span.start <= minute < each.span.end)
  }

  day = season.state.days.get(date) else panic("time away doesn't remove a day")
  expect day.bookings_of(pupil).any(each => each.paper?.exam == paper.exam and each.span == span)
    or not has_empty_room(season.state, day, span.start, span.end)
  expect_reason_for_new_version(season, sitting)
}

// The sitting only loses its version if the finished day wouldn't work with it, even with as much
// waiting before or after it as its exam allows.
fn expect_reason_for_new_version(season: Season, sitting: Sitting) {
  Sitting { date, pupil, .. } = sitting
  day = season.state.days.get(date) else panic("time away doesn't remove a day")
  (has, id) = (day.bookings_of(pupil), sitting.paper.exam[..])
  if has.any(each => each.paper == sitting.paper and each.span == sitting.span) { return }
  others = has.filter(each => each.paper?.exam != id)
  (start, end) = (sitting.span.start, sitting.span.end)
  var choices: List<List<Booking>> = [[]]
  for room in season.state.rooms.all().keys() {
    for minutes in [5, 20, 35] {
      for span in [
        Span { start: start - minutes, end: start },
        Span { start: end, end: end + minutes },
      ] {
        if not season.is_away(date, pupil, span.start, span.end) {
          choices.push([Booking { span, room, paper: none }])
        }
      }
    }
  }

  for waits in choices {
    var kept = copy day.value
    kept.bookings[pupil] = (others + waits + [sitting.booking()]).sorted_by(each => each.span.start)
    expect kept.minutes_waited(pupil) > (season.state.exams.get(id)?.max_wait_minutes else 1_440)
      or not is_possible(kept, season.state)
      or not has_full_handovers(kept)
  }
}

// The plan that a change to the requests would give is kept just if it's better.
pub fn ask_for_better_plan(edit season: Season, id: Str) {
  before = copy season.state
  var afresh = copy season.state
  scheduling.update(edit afresh, season.now, afresh: id)
  placed = places(before)
  is_better = version_count(afresh, id, placed) < version_count(before, id, placed)
    and before.exams.all()
      .keys()
      .all(other => version_count(afresh, other, placed) <= version_count(before, other, placed))
    and places(afresh).has_all(placed)

  rebooking.improve(edit season.state, id, season.now)
  expected = if is_better { afresh } else { before }
  expect season.state.days.all().to_list() == expected.days.all().to_list()
  rules.expect_rules_kept(season, since: before)
}

// Counts the exam's versions that are sat by anyone who had one of these places in it.
fn version_count(state: State, id: Str, placed: Set<(Text, Text)>) -> Int {
  sittings = all_sittings(state).filter(sitting => placed.has((sitting.pupil, id)))
  Set.of(sittings.map(sitting => sitting.paper)).count(paper => paper.exam == id)
}

fn is_possible(day: Day, state: State) -> Bool {
  audit.fits_hours(day)
    and audit.fits_rooms(day, state.seats())
    and audit.keeps_pupils_apart(day)
    and audit.has_no_double_booking(day)
    and audit.respects_limits(day, state)
    and leaks.is_leak_free(day)
}

fn has_full_handovers(day: Day) -> Bool { day.seals().all((_, seal) => seal.minutes() >= 5) }
