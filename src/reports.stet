// What a teacher is told about an exam. It's worked out from the saved bookings each time.
part proofs/reports

import json { Json }
import time { Date }
import ./diary { Diary }
import ./planner { Candidate }
import ./promises
import ./rest { Limit }
import ./scheduling
import ./school { Exam, SittingRequest }
import ./spans { ClockTime }
import ./state { State }
import ./timetable { Booking, Day }

pub data ExamReport is Json {
  id: Text,
  title: Text,
  minutes: Int,
  requests: List<SittingRequest>,
  last_day: Date,
  max_wait_minutes: Int?,
  versions_needed: Int,
  copies_needed: Int,
  versions: List<VersionReport>,
  sittings: List<SittingReport>,
  clashes: List<Clash>,
  limited: List<Limited>,
  unplaced: List<Unplaced>,
}

pub data VersionReport { version: Int, copies: Int }

pub data SittingReport {
  pupil: Text,
  date: Date,
  start: ClockTime,
  end: ClockTime,
  room: Text,
  version: Int,
}

// The pupil is sitting another exam during the time that was requested for this one.
pub data Clash { pupil: Text, date: Date, start: ClockTime, end: ClockTime }

// The pupil has no clash, but the requested time would break a limit, given their other exams.
pub data Limited { pupil: Text, date: Date, limit: Limit }

pub data Unplaced { pupil: Text, reason: UnplacedReason }
pub type UnplacedReason = no_day_left | no_free_time | needs_rest | no_room

spec fn lists_version(lines: [VersionReport], version: Int) -> Bool {
  any line in lines { line.version == version }
}

// Each version that's sat has one line, with a copy for each of its sittings. No other has a line.
spec fn has_line_per_version(lines: [VersionReport], sittings: [SittingReport]) -> Bool {
  lines.all_distinct(line => line.version)
    and every sitting in sittings { lists_version(lines, sitting.version) }
    and every line in lines {
      line.copies > 0 and line.copies == sittings.count(sitting => sitting.version == line.version)
    }
}

spec fn describes(line: SittingReport, exam_id: Str, booking: Booking) -> Bool {
  booking.paper is some(paper)
    and paper.exam == exam_id
    and paper.version == line.version
    and booking.room == line.room
    and booking.span.start == line.start.minute
    and booking.span.end == line.end.minute
}

spec fn is_booked(line: SittingReport, exam_id: Str, day: Day) -> Bool {
  day.bookings.get(line.pupil) is some(bookings)
    and any booking in bookings { describes(line, exam_id, booking) }
}

spec fn lists_pupil(lines: [SittingReport], pupil: Str, date: Date) -> Bool {
  any line in lines { line.pupil == pupil and line.date == date }
}

spec fn lists_everyone(lines: [SittingReport], exam_id: Str, date: Date, day: Day) -> Bool {
  every pupil: Text {
    if promises.has_sitting(day, pupil, exam_id) { lists_pupil(lines, pupil, date) }
  }
}

// Each line is a saved sitting of the exam, and everyone who has such a sitting has a line.
spec fn matches_bookings(lines: [SittingReport], exam_id: Str, state: State) -> Bool {
  every line in lines {
    state.days.row(line.date) is some(day) and is_booked(line, exam_id, day)
  }
    and every date: Date {
      if state.days.row(date) is some(day) { lists_everyone(lines, exam_id, date, day) }
    }
}

pub fn exam_report(state: State, id: Str, exam: Exam, now: Moment) -> ExamReport {
  // A teacher writes just the versions that are sat, and prints one copy for each sitting.
  claim has_line_per_version(result.versions, result.sittings)
  claim result.versions_needed == result.versions.size
  claim result.copies_needed == result.versions.sum(line => line.copies) == result.sittings.size

  // The unplaced are the enrolled pupils who have no sitting, once each.
  claim every pupil: Text {
    result.unplaced.count(line => line.pupil == pupil) == Int(
      promises.is_enrolled(state, exam, pupil)
        and not result.sittings.any(line => line.pupil == pupil)
    )
  }

  // Every enrolled pupil gets exactly one sitting, or is listed as unplaced.
  claim matches_bookings(result.sittings, id, state)
  claim every pupil: Text {
    if promises.nobody_sits_twice(state) and promises.is_enrolled(state, exam, pupil) {
      result.sittings.count(line => line.pupil == pupil)
          + result.unplaced.count(line => line.pupil == pupil)
        == 1
    }
  }

  enrolled = scheduling.enrolled(state, exam)
  sittings = sittings_of(state, id)
  versions = count_copies(sittings)
  ExamReport {
    id,
    title: exam.title,
    minutes: exam.minutes,
    requests: exam.requests,
    last_day: exam.last_day,
    max_wait_minutes: exam.max_wait_minutes,
    versions_needed: versions.size,
    copies_needed: sittings.size,
    versions,
    sittings,
    clashes: enrolled.values().flat_map(candidate => clashes_of(state, id, candidate)),
    limited: enrolled.values().filter_map(candidate => why_limited(state, id, candidate, now)),
    unplaced: list_unplaced(state, exam, enrolled, sittings, now),
  }
}

fn sittings_of(state: State, exam_id: Str) -> List<SittingReport> {
  claim matches_bookings(result, exam_id, state)
  claim if promises.nobody_sits_twice(state) { result.all_distinct(line => line.pupil) }

  var sittings = List<SittingReport>()
  days = state.days_of_exam(exam_id)
  for date, day in days {
    invariant every line in sittings {
      not _rest.has(line.date)
        and days.get(line.date) is some(done)
        and is_booked(line, exam_id, done)
    }

    invariant every other_date, other in days {
      _rest.has(other_date) or lists_everyone(sittings, exam_id, other_date, other)
    }

    invariant if promises.nobody_sits_twice(state) { sittings.all_distinct(line => line.pupil) }

    // Everyone who is listed so far sits on another day, and so not on this one.
    prove every line in sittings {
      state.days.row(line.date) is some(done)
        and line.date != date
        and promises.has_sitting(done, line.pupil, exam_id)
    }

    prove if promises.nobody_sits_twice(state) {
      every line in sittings { not promises.has_sitting(day, line.pupil, exam_id) }
    }

    sittings.append(sittings_on(date, day, exam_id))
  }

  prove matches_bookings(sittings, exam_id, state)
  sittings.sorted_by(each => (each.date, each.start.minute, each.room[..], each.pupil[..]))
}

fn sittings_on(date: Date, day: Day, exam_id: Str) -> List<SittingReport> {
  claim every line in result { line.date == date and is_booked(line, exam_id, day) }
  claim lists_everyone(result, exam_id, date, day)
  claim if promises.sits_each_exam_once(day) { result.all_distinct(line => line.pupil) }

  var sittings = List<SittingReport>()
  for pupil, bookings in day.bookings {
    invariant every line in sittings { not _rest.has(line.pupil) }
    invariant every other: Text {
      if promises.has_sitting(day, other, exam_id) and not _rest.has(other) {
        lists_pupil(sittings, other, date)
      }
    }

    sittings.append(sittings_among(bookings, pupil, date, exam_id))
  }

  sittings
}

fn sittings_among(
  bookings: [Booking],
  pupil: Str,
  date: Date,
  exam_id: Str,
) -> List<SittingReport> {
  claim every line in result {
    line.pupil == pupil
      and line.date == date
      and any booking in bookings { describes(line, exam_id, booking) }
  }

  claim result.size
    == bookings.count(booking => booking.paper is some(paper) and paper.exam == exam_id)

  var sittings = List<SittingReport>()
  for Booking { span, room, paper } in bookings {
    if paper is some(sat) and sat.exam == exam_id {
      (start, end) = (ClockTime(span.start), ClockTime(span.end))
      sittings.push(SittingReport { pupil, date, start, end, room, version: sat.version })
    }
  }

  sittings
}

fn clashes_of(state: State, exam_id: Str, candidate: Candidate) -> List<Clash> {
  day = state.days.get(candidate.date) else return []

  // With extra time this may be past midnight, so the requested time isn't always a Span.
  requested_end = candidate.start + candidate.minutes
  day.bookings_of(candidate.pupil).filter_map(booking => {
    overlaps = booking.span.start < requested_end and candidate.start < booking.span.end
    if (try booking.paper).exam == exam_id or not overlaps { return none }
    (start, end) = (ClockTime(booking.span.start), ClockTime(booking.span.end))
    Clash { pupil: candidate.pupil, date: candidate.date, start, end }
  })
}

fn why_limited(state: State, exam_id: Str, candidate: Candidate, now: Moment) -> Limited? {
  day = try state.days.get(candidate.date)
  if day.phase(now) is not :upcoming or not clashes_of(state, exam_id, candidate).is_empty() {
    return none
  }

  others = day.bookings_of(candidate.pupil).filter(booking => booking.paper?.exam != exam_id)
  limit = try rest.broken_limit(candidate.limits, others, candidate.start, candidate.minutes)
  Limited { pupil: candidate.pupil, date: candidate.date, limit }
}

fn count_copies(sittings: [SittingReport]) -> List<VersionReport> {
  claim has_line_per_version(result, sittings)
  claim result.sum(line => line.copies) == sittings.size

  versions = Set.of(sittings.map(sitting => sitting.version)).keys().sorted()
  lines = versions.map(version => VersionReport {
    version,
    copies: sittings.count(sitting => sitting.version == version),
  })

  proof copies_add_up(lines, sittings)
  prove every sitting in sittings { lists_version(lines, sitting.version) }
  lines
}

fn list_unplaced(
  state: State,
  exam: Exam,
  enrolled: Map<Text, Candidate>,
  sittings: [SittingReport],
  now: Moment,
) -> List<Unplaced> {
  proved require every id, candidate in enrolled { candidate.pupil == id }
  claim every pupil: Text {
    result.count(line => line.pupil == pupil)
      == Int(enrolled.has(pupil) and not sittings.any(line => line.pupil == pupil))
  }

  starts_in_use = starts_by_date(sittings)
  without_sitting(enrolled.values(), sittings).map(candidate => {
    Unplaced {
      pupil: candidate.pupil,
      reason: why_unplaced(state, exam, candidate, starts_in_use, now),
    }
  })
}

fn without_sitting(enrolled: [Candidate], sittings: [SittingReport]) -> List<Candidate> {
  claim every candidate in enrolled {
    result.has(candidate) != sittings.any(sitting => sitting.pupil == candidate.pupil)
  }

  claim every candidate in result { enrolled.has(candidate) }
  claim if enrolled.all_distinct(each => each.pupil) { result.all_distinct(each => each.pupil) }

  seated = Set.of(sittings.map(sitting => sitting.pupil))
  enrolled.filter(candidate => not seated.has(candidate.pupil))
}

fn starts_by_date(sittings: [SittingReport]) -> Map<Date, Set<Int>> {
  var starts = Map<Date, Set<Int>>()
  for sitting in sittings {
    starts.get_or_insert(sitting.date, Set()).add(sitting.start.minute)
  }

  starts
}

// A new version needs no waiting, so a pupil who has a time within their limits can only be lacking
// a room. The times that count are those that the planner tries.
fn why_unplaced(
  state: State,
  exam: Exam,
  candidate: Candidate,
  starts_in_use: Map<Date, Set<Int>>,
  now: Moment,
) -> UnplacedReason {
  days = state.days.all()
    .from(exam.first_day())
    .through(exam.last_day)
    .to_list()
    .filter(((_, day)) => day.phase(now) is :upcoming)
  if days.is_empty() { return :no_day_left }
  var reason: UnplacedReason = :no_free_time
  for (date, day) in days {
    var starts = spans.round_times(day.hours.start, day.hours.end) + [day.hours.start]
    if date == candidate.date { starts.push(candidate.start) }
    if starts_in_use.get(date) is some(shared) { starts.append(shared.keys()) }
    diary = Diary.of(day, candidate.pupil, state.away.get((date, candidate.pupil)))
    for start in starts {
      match diary.availability(candidate.limits, start, candidate.minutes) {
        :has_time => return :no_room
        :needs_rest => reason = :needs_rest
        :busy => {}
      }
    }
  }

  reason
}
