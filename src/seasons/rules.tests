// What must be true of a season after every step. It walks through the days a minute at a time, and
// compares the reports and the timetables with what's booked.
import time { Date }
import server/saved_state
import ../printouts { Entry }
import ../reports { Clash, Limited, UnplacedReason }
import ../rest { Limit }
import ../samples { date_of }
import ../school { Exam, SittingRequest }
import ../spans { ClockTime, Span }
import ../state { State }
import ../timetable { Booking, Day, Paper }
import ./model { Season, Sitting, all_sittings, has_time, pupil_ids, writing_times }

pub fn expect_all_is_well(season: Season) {
  expect_no_gossip_helps(whole_calendar(season))
  for day in season.state.days.all().values() { expect_orderly_rooms(season, day) }
  for (id, exam) in season.state.exams.all().to_list() { expect_true_report(season, id, exam) }
  expect_true_timetables(season)
}

pub fn expect_rules_kept(season: Season, since: State) {
  var tx = saved_state.fake_tx("officer", season.now, 1)
  saved_state.run_rules(since, season.state, edit tx)
  expect tx.broken_rule is none

  for day in season.state.days.all().values().filter(each => season.now < each.opens_at) {
    for pupil, bookings in day.bookings {
      expect season.limit_broken_by(pupil, writing_times(bookings)) is none
    }
  }

  // So the model of gossip never counts a pupil who is away as supervised.
  expect Map.of_pairs(season.state.away.all().to_list()) == season.times_away
  for (date, day) in season.state.days.all().to_list() {
    for pupil, bookings in day.bookings {
      expect not bookings.any(each => season.is_away(date, pupil, each.span.start, each.span.end))
    }
  }

  for date, day in season.opened {
    if season.state.days.get(date) is some(saved) {
      expect saved == day
    } else {
      expect day.closes_at <= season.now
    }
  }
}

// The waiting that a pupil's day has gained is no more than its new sittings' exams allow together.
pub fn expect_waits_within_limits(season: Season, since: State) {
  for (date, day) in season.state.days.all().to_list() {
    if day.closes_at <= season.now { continue }
    for pupil, bookings in day.bookings {
      had = if since.days.get(date) is some(was) { copy was.bookings_of(pupil) } else { [] }
      var allowed = 0, added = 0
      for booking in bookings.filter(each => not had.has(each)) {
        if booking.paper is some(paper) {
          allowed += season.state.exams.get(paper.exam)?.max_wait_minutes else 1_440
          continue
        }

        for minute in booking.span.start..booking.span.end {
          if not had.any(each => each.span.start <= minute < each.span.end) { added += 1 }
        }
      }

      expect added <= allowed
    }
  }
}

// Returns the days that have been held and those to come, in order. Erasing a day's record doesn't
// make its pupils forget it.
fn whole_calendar(season: Season) -> List<Frozen<Day>> {
  [0, 1, 2].map(date_of)
    .filter_map(date => season.state.days.get(date) else copy season.opened.get(date))
}

// Unsupervised pupils tell all that they know to a chat that never forgets, and read all that's in
// it.
fn expect_no_gossip_helps(calendar: [Frozen<Day>]) {
  var chat = Set<Paper>(), knows = Map.of(pupil_ids, id => (id, Set<Paper>()))
  for day in calendar {
    for minute in 538..815 {
      for pupil in pupil_ids {
        if not day.bookings_of(pupil).any(each => each.span.start <= minute < each.span.end) {
          chat.add_all(knows.get_or_insert(pupil, Set()))
        }
      }

      for pupil in pupil_ids {
        edit known = knows.get_or_insert(pupil, Set())
        match day.bookings_of(pupil).filter(each => each.span.start <= minute < each.span.end) {
          [] => if known.size < chat.size { known.add_all(chat) }
          [booking] => if booking.paper is some(paper) and booking.span.start == minute {
            expect not known.has(paper)
            known.add(paper)
          }
          else => panic("a pupil is in two places")
        }
      }
    }
  }
}

// Looks into each room at every minute. A day that's over may have had rooms that are gone now.
fn expect_orderly_rooms(season: Season, day: Day) {
  var visits = List<(Text, Booking)>()
  for pupil, bookings in day.bookings {
    for booking in bookings {
      expect day.hours.start <= booking.span.start and booking.span.end <= day.hours.end
      visits.push((pupil, booking))
    }
  }

  for room, in_room in visits.group_by(((_, booking)) => booking.room) {
    for minute in day.hours.start..=day.hours.end {
      at_door = in_room.filter(((_, each)) => each.span.start <= minute <= each.span.end)
      expect_equally_informed(day, at_door.map(((pupil, _)) => pupil), minute)

      seated = at_door.map(((_, each)) => each).filter(each => minute < each.span.end)
      if season.now < day.closes_at {
        expect seated.size <= (season.state.rooms.get(room)?.seats else 0)
      }

      for booking in seated {
        expect booking.paper == seated[0].paper
        if booking.paper is not none { expect booking.span.start == seated[0].span.start }
      }
    }
  }
}

// Of these pupils, either all who sit a paper have seen it by this minute, or none has.
fn expect_equally_informed(day: Day, pupils: [Text], minute: Int) {
  var has_seen = Map<Paper, Bool>()
  for pupil in pupils {
    for booking in day.bookings_of(pupil) {
      paper = booking.paper else continue
      is_seen = booking.span.start < minute
      others_have = has_seen.get_or_insert(paper, is_seen)
      expect is_seen == others_have
    }
  }
}

fn expect_true_report(season: Season, id: Str, exam: Exam) {
  report = reports.exam_report(season.state, id, exam, season.now)
  sittings = all_sittings(season.state).filter(sitting => sitting.paper.exam == id)
  expect report.versions.sum(line => line.copies) == sittings.size == report.copies_needed
  expect report.versions_needed == Set.of(sittings.map(sitting => sitting.paper)).size
  expect_same_items(sittings, report.sittings.map(line => {
    span = Span { start: line.start.minute, end: line.end.minute }
    paper = Paper { exam: id, version: line.version }
    Sitting { date: line.date, pupil: line.pupil, span, room: line.room, paper }
  }))

  var clashes = List<Clash>(), limited = List<Limited>()
  for (pupil, record) in season.state.pupils.all().to_list() {
    own = sittings.filter(sitting => sitting.pupil == pupil)
    listed = report.unplaced.count(line => line.pupil == pupil)
    request = exam.requests.first_where(
      each => season.state.classes.get(each.class)?.pupils.has(pupil) == true
    )
    is_enrolled = request is not none
    if is_enrolled { expect own.size + listed == 1 } else { expect listed == 0 }

    minutes = (exam.minutes * (100 + record.extra_time_percent) + 99) / 100
    if request is some(wanted) {
      clashes.append(clashes_with(season, id, wanted, pupil, minutes))
      if limit_on_request(season, id, wanted, pupil, minutes) is some(limit) {
        limited.push(Limited { pupil, date: wanted.date, limit })
      }
    }

    reason = report.unplaced.first_where(line => line.pupil == pupil)?.reason
    for (date, day) in season.state.days.all().to_list() {
      if day.opens_at <= season.now { continue }
      is_in_time = exam.requests.any(each => each.date <= date) and date <= exam.last_day
      if is_in_time and reason is some(given) {
        expect_no_place(season, date, day, pupil, id, minutes, given)
      }

      if own is [sitting] and sitting.date == date {
        expect is_enrolled and is_in_time and sitting.span.end - sitting.span.start == minutes
      }
    }
  }

  expect_same_items(clashes, report.clashes)
  expect_same_items(limited, report.limited)
}

fn expect_same_items<T: Equal>(expected: [T], found: [T]) {
  expect found.size == expected.size
  for item in expected {
    expect found.count(each => each == item) == expected.count(each => each == item)
  }
}

// Returns the pupil's sittings of other exams that have a minute in the requested time.
fn clashes_with(
  season: Season,
  id: Str,
  wanted: SittingRequest,
  pupil: Str,
  minutes: Int,
) -> List<Clash> {
  var clashes = List<Clash>()
  for Sitting { date, pupil: sitter, span, paper, .. } in all_sittings(season.state) {
    if date != wanted.date or sitter != pupil or paper.exam == id { continue }
    if max(span.start, wanted.start.minute) < min(span.end, wanted.start.minute + minutes) {
      clashes.push(Clash { pupil, date, start: ClockTime(span.start), end: ClockTime(span.end) })
    }
  }

  clashes
}

fn limit_on_request(
  season: Season,
  id: Str,
  wanted: SittingRequest,
  pupil: Str,
  minutes: Int,
) -> Limit? {
  day = try season.state.days.get(wanted.date)
  if day.opens_at <= season.now or not clashes_with(season, id, wanted, pupil, minutes).is_empty() {
    return none
  }

  season.limit_at(day, pupil, id, wanted.start.minute, wanted.start.minute + minutes)
}

// No room stands empty at a time when this unplaced pupil could sit the exam, and no time belies
// the reason that's given.
fn expect_no_place(
  season: Season,
  date: Date,
  day: Day,
  pupil: Str,
  exam_id: Str,
  minutes: Int,
  reason: UnplacedReason,
) {
  for start in 545..=day.hours.end - minutes by 5 {
    end = start + minutes
    if not has_time(day, pupil, start, end) or season.is_away(date, pupil, start, end) { continue }
    expect not season.could_sit_at(day, pupil, exam_id, start, end)
    expect reason is :no_room
      or (reason is :needs_rest and season.limit_at(day, pupil, exam_id, start, end) is not none)
  }
}

fn expect_true_timetables(season: Season) {
  calendar = season.state.days.all().to_list()
  for pupil in pupil_ids {
    booked = calendar.flat_map(((date, day)) => day.bookings_of(pupil).map(each => (date, each)))
    printed = printouts.pupil_entries(season.state, pupil)
    expect printed.map(entry => (entry.date, booking_in(season, entry))) == booked
  }

  for (date, day) in calendar {
    printed = printouts.day_entries(season.state, date, day)
    for pupil in pupil_ids {
      own = printed.filter(entry => entry.date == date and entry.pupils?.has(pupil) == true)
      expect own.map(entry => booking_in(season, entry)) == day.bookings_of(pupil)
    }
  }
}

// Reads a timetable's line as a pupil or a supervisor would.
fn booking_in(season: Season, entry: Entry) -> Booking {
  span = Span { start: entry.start.minute, end: entry.end.minute }
  match (entry.activity, entry.exam, entry.version) {
    (:supervised_wait, none, none) => Booking { span, room: entry.room, paper: none }
    (:sitting, some(exam), some(version)) => {
      expect entry.title == season.state.exams.get(exam)?.title
      Booking { span, room: entry.room, paper: Paper { exam, version } }
    }
    else => panic("a line is neither a sitting nor a wait")
  }
}
