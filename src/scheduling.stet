// Keeps the timetable in step with the school's records. Each route that edits those calls `update`
// in the same change, so a saved timetable is never out of date.
import error
import time { Date }
import ./draft { Draft }
import ./planner { Candidate, Planner }
import ./promises
import ./rest
import ./school { Exam, Limits }
import ./state { State }
import ./timetable { Booking, Day }

// An entry is one pupil enrolled for one exam. Every update visits those of all current exams.
const max_entries = 100_000

// Returns everyone who is enrolled for an exam, by id. A pupil who is in several of its classes
// goes with the one that's listed first.
pub fn enrolled(state: State, exam: Exam) -> Map<Text, Candidate> {
  claim every id: Text { result.has(id) == promises.is_enrolled(state, exam, id) }
  claim every id, candidate in result { candidate.pupil == id }

  var candidates = Map<Text, Candidate>()
  for request in exam.requests {
    // A class that has been removed has no pupils.
    class = state.classes.get(request.class) else continue
    for id in class.pupils {
      if candidates.has(id) { continue }
      pupil = state.pupils.get(id) else panic("a pupil who is removed leaves their classes")
      candidates[id] = Candidate {
        pupil: id,
        minutes: exam.minutes_for(pupil),
        limits: state.limits_of(pupil),
        date: request.date,
        start: request.start.minute,
      }
    }
  }

  candidates
}

// An exam that could have a sitting on a day that isn't over, and has none before `first_day`.
// `moved` has the pupils whose requested time a change of class has just altered or taken away.
type CurrentExam {
  exam: Exam,
  first_day: Date,
  enrolled: Map<Text, Candidate>,
  moved: Set<Text> = Set(),
}

// Cancels the bookings that the records no longer allow, and books everyone who lacks a sitting.
// `afresh` names an exam whose sittings are to be booked again, except on days that have opened. A
// change to a class has to pass the state from `before` it, since a sitting with the old class
// looks like any alternative one.
pub fn update(edit state: State, now: Moment, afresh: Str? = none, before: read State? = none) {
  days = state.days.all().to_list()
  (first_open, _) = days.first_where(((_, day)) => day.phase(now) is not :over) else return
  var exams = current_exams(state, first_open)
  if before is some(earlier) { find_moved(edit exams, earlier) }
  earliest = exams.map((_, current) => min(current.first_day, first_open)).min() else first_open
  seats = state.seats()

  var drafts = Map<Date, Draft>(), had = Booked {}, kept = Booked {}, staying = Booked {}
  var cut_off = List<CutOff>()
  for (date, day) in days {
    if date < earliest { continue }
    match day.phase(now) {
      :over => kept.add(date, day)
      :under_way => {
        if not can_go_on(day, date, state, exams) { fail day_under_way() }
        kept.add(date, day)
      }
      :upcoming => {
        var draft = Draft.empty(day, seats, state.away_on(date))
        overworked = over_their_limits(day, state)
        carry_over(day, date, exams, afresh, overworked, edit draft)
        lighter = within_limits(day, date, exams, afresh, overworked)
        keep_safe_sittings(lighter, day, edit draft)
        cut_off.append(keep_around_time_away(day, date, exams, edit draft))
        staying.add(date, lighter)
        had.add(date, day)
        kept.add(date, draft.day)
        drafts[date] = draft
      }
    }
  }

  // A sitting that's to stay may need new supervision, which it gets before others can take its
  // time.
  for sitting in cut_off { book_in_place(sitting, edit drafts, edit kept, exams) }
  if not staying.pupils.is_empty() {
    book_missing(
      edit drafts,
      edit kept,
      exams,
      (exam, pupil) => staying.has(exam, pupil),
      at_any_time: false,
    )
  }

  // Those who have just lost a sitting go next, so that their seat isn't given to someone else.
  var has_booked = book_missing(
    edit drafts,
    edit kept,
    exams,
    (exam, pupil) => exam != afresh and had.has(exam, pupil),
  )
  if book_missing(
    edit drafts,
    edit kept,
    exams,
    (exam, pupil) => exam == afresh or not had.has(exam, pupil),
  ) {
    has_booked = true
  }

  // A sitting that replaces a wait may free a room for someone who was tried before it.
  while has_booked {
    has_booked = book_missing(edit drafts, edit kept, exams, (_, _) => true)
  }

  for (date, day) in days {
    draft = drafts.get(date) else continue
    if draft.day != day.value { state.days.put(date, Frozen.of(draft.day)) }
  }
}

fn current_exams(state: State, first_open: Date) -> Map<Text, CurrentExam> {
  var exams = Map<Text, CurrentExam>(), entries = 0
  for (id, exam) in state.exams.all().to_list() {
    // A sitting on a day that has opened stays there, even if the exam's dates have moved since.
    var first_day = exam.first_day(), last_day = exam.last_day
    for date, _ in state.days_of_exam(id) {
      first_day = min(first_day, date)
      last_day = max(last_day, date)
    }

    if last_day < first_open { continue }
    candidates = enrolled(state, exam)
    entries += candidates.size
    if entries > max_entries {
      fail error.conflict(
        "The limit is 100,000 entries for exams that aren't over.",
        code: "over_quota",
      )
    }

    exams[id] = CurrentExam { exam, first_day, enrolled: candidates }
  }

  exams
}

fn find_moved(edit exams: Map<Text, CurrentExam>, before: State) {
  for _, edit current in exams {
    for pupil, was in enrolled(before, current.exam) {
      is_same_time = current.enrolled.get(pupil) is some(candidate)
        and (candidate.date, candidate.start) == (was.date, was.start)
      if not is_same_time { current.moved.add(pupil) }
    }
  }
}

// Returns whether the school's records still suit a day that's under way. Its sittings don't depend
// on their exams' requests, so a pupil whose class has been dropped from one needn't be enrolled.
fn can_go_on(day: Day, date: Date, state: State, exams: Map<Text, CurrentExam>) -> Bool {
  var draft = Draft.empty(day, state.seats(), state.away_on(date))
  day.bookings.all((id, bookings) => {
    pupil = state.pupils.get(id) else return false
    draft.keep(id, bookings) and bookings.all(booking => {
      paper = booking.paper else return true
      current = exams.get(paper.exam) else return false
      not current.moved.has(id) and booking.span.minutes() == current.exam.minutes_for(pupil)
    })
  })
}

pub fn day_under_way() -> error.Error {
  error.conflict(
    "That would change today's sittings. Try again once the day has closed.",
    code: "day_under_way",
  )
}

// Returns the pupils whose day breaks their limits, which can only be because those have changed.
fn over_their_limits(day: Day, state: State) -> Map<Text, Limits> {
  var overworked = Map<Text, Limits>()
  for id, bookings in day.bookings {
    limits = state.pupils.read(id, pupil => state.limits_of(pupil)) else continue
    if not rest.is_within(limits, bookings) { overworked[id] = limits }
  }

  overworked
}

// Returns a day with just those of these pupils' sittings that stay at their requested times.
fn within_limits(
  day: Day,
  date: Date,
  exams: Map<Text, CurrentExam>,
  afresh: Str?,
  overworked: Map<Text, Limits>,
) -> Day {
  var lighter = day.without_bookings()
  for pupil, limits in overworked {
    requested = day.bookings_of(pupil)
      .filter(booking => standing(booking, pupil, date, exams, afresh) is :as_requested)
    lighter.bookings[pupil] = rest.earliest_within(limits, requested)
  }

  lighter
}

// Copies into the draft the sittings that need no waiting. Those during their paper's seal on the
// `saved` day go first, or a class that used to wait for another could make that one wait instead.
fn keep_safe_sittings(lighter: Day, saved: Day, edit draft: Draft) {
  if lighter.bookings.is_empty() { return }
  seals = saved.seals()
  var others = List<(Str, Booking)>()
  for pupil, sittings in lighter.bookings {
    for sitting in sittings {
      if sitting.paper is some(paper) and seals.get(paper)?.overlaps(sitting.span) == true {
        draft.keep_if_safe(pupil, sitting)
      } else {
        others.push((pupil, sitting))
      }
    }
  }

  for (pupil, sitting) in others { draft.keep_if_safe(pupil, sitting) }
}

// Copies into the draft the bookings that can stay as they are, leaving out pupils who are
// overworked or interrupted.
fn carry_over(
  day: Day,
  date: Date,
  exams: Map<Text, CurrentExam>,
  afresh: Str?,
  overworked: Map<Text, Limits>,
  edit draft: Draft,
) {
  var disturbed = List<Str>()
  for pupil, bookings in day.bookings {
    if overworked.has(pupil) or is_interrupted(draft, pupil, bookings) { continue }
    is_intact = bookings.all(booking => standing(booking, pupil, date, exams, afresh) is not :stale)
    if not (is_intact and draft.keep(pupil, bookings)) { disturbed.push(pupil) }
  }

  // A lost booking may have been the supervision for another, so these pupils keep only the
  // requested sittings that are safe by themselves.
  for pupil in disturbed {
    for booking in day.bookings_of(pupil) {
      if standing(booking, pupil, date, exams, afresh) is :as_requested {
        draft.keep_if_safe(pupil, booking)
      }
    }
  }
}

// Returns whether time away overlaps a sitting or a wait, which can only be because it's new.
fn is_interrupted(draft: Draft, pupil: Str, bookings: [Booking]) -> Bool {
  draft.time_away(pupil) is some(away) and bookings.any(booking => booking.span.overlaps(away))
}

// A sitting whose pupil will be in school for it, but has lost the supervision for its version.
type CutOff { pupil: Text, date: Date, booking: Booking }

// Copies into the draft what can stay of an interrupted pupil's day. Nothing else in the records
// changes along with time away, so none of it is stale.
fn keep_around_time_away(
  day: Day,
  date: Date,
  exams: Map<Text, CurrentExam>,
  edit draft: Draft,
) -> List<CutOff> {
  var cut_off = List<CutOff>()
  for pupil, bookings in day.bookings {
    if not is_interrupted(draft, pupil, bookings) { continue }
    sittings = draft.keep_around_time_away(
      pupil,
      bookings,
      paper => exams.get(paper.exam)?.exam.max_wait_minutes,
    )
    for booking in sittings { cut_off.push(CutOff { pupil, date, booking }) }
  }

  cut_off
}

// Books the sitting at the time that it had, with whichever version allows that, if there's a room.
fn book_in_place(
  sitting: CutOff,
  edit drafts: Map<Date, Draft>,
  edit kept: Booked,
  exams: Map<Text, CurrentExam>,
) {
  CutOff { pupil, date, booking } = sitting
  exam_id = booking.paper?.exam else panic("a sitting has a paper")
  current = exams.get(exam_id) else panic("the sitting isn't stale")
  candidate = current.enrolled.get(pupil) else panic("the sitting isn't stale")
  in_place = Candidate { ..candidate, date, start: booking.span.start, room: booking.room }
  var planner = Planner {
    exam_id,
    exam: current.exam,
    versions: kept.versions.swap_remove(exam_id) else Map(),
  }

  if planner.place_at_requested_times(edit drafts, [in_place]).is_empty() {
    kept.pupils.get_or_insert(exam_id, Set()).add(pupil)
  }

  kept.versions[exam_id] = planner.versions
}

// A booking that's `arranged` is a wait or an alternative sitting.
type Standing = as_requested | arranged | stale

fn standing(
  booking: Booking,
  pupil: Str,
  date: Date,
  exams: Map<Text, CurrentExam>,
  afresh: Str?,
) -> Standing {
  paper = booking.paper else return :arranged
  current = exams.get(paper.exam) else return :stale
  candidate = current.enrolled.get(pupil) else return :stale
  if paper.exam == afresh
      or current.moved.has(pupil)
      or date > current.exam.last_day
      or booking.span.minutes() != candidate.minutes {
    return :stale
  }

  if date == candidate.date and booking.span.start == candidate.start {
    :as_requested
  } else {
    :arranged
  }
}

// Who has a sitting, and the date of each version. Both are by exam.
type Booked { pupils: Map<Text, Set<Text>> = Map(), versions: Map<Text, Map<Int, Date>> = Map() }

fn Booked.add(edit self, date: Date, day: Day) {
  for pupil, bookings in day.bookings {
    for booking in bookings {
      paper = booking.paper else continue
      @pupils.get_or_insert(paper.exam, Set()).add(pupil)
      @versions.get_or_insert(paper.exam, Map()).put(paper.version, date)
    }
  }
}

fn Booked.has(self, exam: Str, pupil: Str) -> Bool {
  @pupils.get(exam) is some(pupils) and pupils.has(pupil)
}

// Goes through the exams in the order that they were requested, and books the chosen pupils, unless
// they have a sitting. It adds them and any new versions to `kept`, and returns whether it booked
// anyone.
fn book_missing(
  edit drafts: Map<Date, Draft>,
  edit kept: Booked,
  exams: Map<Text, CurrentExam>,
  is_chosen: fn(Str, Str) -> Bool,
  at_any_time: Bool = true,
) -> ignorable Bool {
  var has_booked = false
  for exam_id, current in exams {
    var missing = List<Candidate>()
    for pupil, candidate in current.enrolled {
      if not kept.has(exam_id, pupil) and is_chosen(exam_id, pupil) { missing.push(candidate) }
    }

    var planner = Planner {
      exam_id,
      exam: current.exam,
      versions: kept.versions.swap_remove(exam_id) else Map(),
    }

    left = Set.of(planner.place(edit drafts, missing, at_any_time).map(each => each.pupil))
    kept.versions[exam_id] = planner.versions
    for candidate in missing.filter(each => not left.has(each.pupil)) {
      kept.pupils.get_or_insert(exam_id, Set()).add(candidate.pupil)
      has_booked = true
    }
  }

  has_booked
}
