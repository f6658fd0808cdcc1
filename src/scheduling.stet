// Keeps the timetable in step with the school's records. Each route that edits those calls `update`
// in the same change, so a saved timetable is never out of date.
import error
import time { Date }
import ./draft { Draft, MaxWaits }
import ./planner { Candidate, Planner }
import ./promises
import ./rest
import ./school { Exam, Limits }
import ./state { State }
import ./timetable { Booking, Day, Paper }

// An entry is one pupil enrolled for one exam. Every update visits those of all current exams.
const max_entries = 100_000

// Returns everyone who is enrolled for an exam, by id. A pupil who is in several of its classes
// goes with the one that's listed first.
pub fn enrolled(state: State, exam: Exam) -> Map<Text, Candidate> {
  claim every id: Text { result.has(id) == promises.is_enrolled(state, exam, id) }
  claim every id, candidate in result { candidate.pupil == id }

  var candidates = Map<Text, Candidate>()
  for request in exam.requests {
    // A class that has been removed has no pupils.
    class = state.classes.get(request.class) else continue
    for id in class.pupils {
      if candidates.has(id) { continue }
      pupil = state.pupils.get(id) else panic("a pupil who is removed leaves their classes")
      candidates[id] = Candidate {
        pupil: id,
        minutes: exam.minutes_for(pupil),
        limits: state.limits_of(pupil),
        date: request.date,
        start: request.start.minute,
      }
    }
  }

  candidates
}

// An exam that could have a sitting on a day that isn't over, and has none before `first_day`.
// `moved` has the pupils whose requested time a change of class has just altered or taken away.
type CurrentExam {
  exam: Exam,
  first_day: Date,
  enrolled: Map<Text, Candidate>,
  moved: Set<Text> = Set(),
}

// Cancels the bookings that the records no longer allow, and books everyone who lacks a sitting.
// `afresh` names an exam whose sittings are to be booked again, except on days that have opened. A
// change to a class has to pass the state from `before` it, since a sitting with the old class
// looks like any alternative one.
pub fn update(edit state: State, now: Moment, afresh: Str? = none, before: read State? = none) {
  var days = state.days.all().to_list()
  (first_open, _) = days.first_where(((_, day)) => day.phase(now) is not :over) else return
  var exams = current_exams(state, first_open)
  if before is some(earlier) { find_moved(edit exams, earlier) }
  earliest = exams.map((_, current) => min(current.first_day, first_open)).min() else first_open
  days.retain(((date, _)) => date >= earliest)
  var plan = redraft_without_loss(state, days, now, exams, afresh)

  // Each new sitting may be the supervision that lets another go back, or replace a wait and so
  // free a room for someone who was tried before it. But nothing moves once an exam has been booked
  // `afresh` around it, or that exam's waits could decide who gets their requested time.
  loop {
    has_moved = plan.restore_cut_off(exams) or (afresh is none and plan.return_to_classes(exams))
    if not plan.book_missing(exams, (_, _) => true) and not has_moved { break }
  }

  for (date, day) in days {
    draft = plan.drafts.get(date) else continue
    if draft.day != day.value { state.days.put(date, Frozen.of(draft.day)) }
  }
}

// The days that haven't opened, as they're being planned. `had` is what was booked on those, and
// `booked` is what is now, on any day. `spared` has the other sittings, that day, of each pupil who
// has had one canceled, and `cut_off` has those that time away has left without their supervision.
type Plan {
  drafts: Map<Date, Draft> = Map(),
  had: Booked = Booked {},
  booked: Booked = Booked {},
  spared: List<SavedSitting> = [],
  cut_off: List<SavedSitting> = [],
}

type SavedSitting { pupil: Text, date: Date, booking: Booking }

fn SavedSitting.paper(self) -> read Paper { @booking.paper else panic("a sitting has a paper") }

// Returns what the pupil's teacher asked for. The sitting mustn't be stale.
fn SavedSitting.request(self, exams: Map<Text, CurrentExam>) -> read Candidate {
  from exams

  exams.get(@paper().exam)?.enrolled.get(@pupil) else panic("the sitting isn't stale")
}

// Returns a request for the time and the room that the sitting had.
fn SavedSitting.in_place(self, exams: Map<Text, CurrentExam>) -> Candidate {
  Candidate { ..@request(exams), date: @date, start: @booking.span.start, room: @booking.room }
}

// Booking a pupil's spared sittings again may take them back to their class, but may also lose them
// one. Then it starts over, and that pupil's stay as they were. If that harms anyone else,
// everyone's do, so there are three tries at most.
fn redraft_without_loss(
  state: State,
  days: [(Date, Frozen<Day>)],
  now: Moment,
  exams: Map<Text, CurrentExam>,
  afresh: Str?,
) -> Plan {
  var staying = Set<(Date, Text)>()
  loop {
    plan = redraft(state, days, now, exams, afresh, staying)
    harmed = plan.spared.filter(sitting => {
      not staying.has((sitting.date, sitting.pupil)) and not plan.is_as_good(sitting, exams)
    })

    if harmed.is_empty() { return plan }
    chosen = if staying.is_empty() { harmed } else { plan.spared }
    for sitting in chosen { staying.add((sitting.date, sitting.pupil)) }
  }
}

// Returns whether the pupil now sits that exam on a version that it had already, on the same day or
// the requested one, and hasn't lost their requested time.
fn Plan.is_as_good(self, was: SavedSitting, exams: Map<Text, CurrentExam>) -> Bool {
  (exam_id, request) = (was.paper().exam[..], was.request(exams))
  [was.date, request.date].any(date => {
    sitting = @drafts.get(date)?.day.sitting_of(was.pupil, exam_id) else return false
    sitting.paper is some(paper)
      and @had.has_paper(paper)
      and (request.is_for(date, sitting) or not request.is_for(was.date, was.booking))
  })
}

// Moves each spared sitting that's booked to its class's time, if that needs no other sitting to
// move, and no new version. Returns whether any did.
fn Plan.return_to_classes(edit self, exams: Map<Text, CurrentExam>) -> Bool {
  var has_moved = false
  placed = @spared.filter(sitting => @booked.has(sitting.paper().exam, sitting.pupil))
  for exam_id, sittings in placed.group_by(sitting => copy sitting.paper().exam) {
    versions = @had.versions.get(exam_id)?.keys() else panic("the sittings had versions")
    requests = sittings.map(sitting => copy sitting.request(exams))
    has_moved_here = @with_planner(exam_id, exams, (planner, drafts) => {
      planner.move(edit drafts, requests, versions)
    })

    if has_moved_here { has_moved = true }
  }

  has_moved
}

// Keeps what it can of the saved days, and books the pupils who have lost a sitting. Those who are
// `staying` on a day keep their spared sittings there, if they can keep them all.
fn redraft(
  state: State,
  days: [(Date, Frozen<Day>)],
  now: Moment,
  exams: Map<Text, CurrentExam>,
  afresh: Str?,
  staying: Set<(Date, Text)>,
) -> Plan {
  (seats, max_waits) = (state.seats(), max_waits_of(exams))
  var plan = Plan {}, had = Booked {}, in_place = Booked {}
  for (date, day) in days {
    match day.phase(now) {
      :over => plan.booked.add(date, day)
      :under_way => {
        if not can_go_on(day, date, state, exams) { fail day_under_way() }
        plan.booked.add(date, day)
      }
      :upcoming => {
        var draft = Draft.empty(day, seats, state.away_on(date), max_waits)
        overworked = over_their_limits(day, state)
        plan.spared.append(
          carry_over(day, date, state, exams, afresh, overworked, staying, edit draft)
        )
        lighter = within_limits(day, date, exams, afresh, overworked)
        keep_safe_sittings(lighter, day, edit draft)
        plan.cut_off.append(keep_around_time_away(day, date, edit draft))
        in_place.add(date, lighter)
        had.add(date, day)
        plan.booked.add(date, draft.day)
        plan.drafts[date] = draft
      }
    }
  }

  // A sitting that's to stay may need new supervision, which it gets before others can take its
  // time.
  for sitting in copy plan.cut_off { plan.book_in_place(sitting, exams) }
  if not in_place.pupils.is_empty() {
    plan.book_missing(exams, (exam, pupil) => in_place.has(exam, pupil), at_any_time: false)
  }

  plan.had = had
  while plan.return_to_classes(exams) {}

  // Those who have just lost a sitting go next, so that their seat isn't given to someone else.
  plan.book_missing(exams, (exam, pupil) => exam != afresh and had.has(exam, pupil))
  plan
}

fn current_exams(state: State, first_open: Date) -> Map<Text, CurrentExam> {
  var exams = Map<Text, CurrentExam>(), entries = 0
  for (id, exam) in state.exams.all().to_list() {
    // A sitting on a day that has opened stays there, even if the exam's dates have moved since.
    var first_day = exam.first_day(), last_day = exam.last_day
    for date, _ in state.days_of_exam(id) {
      first_day = min(first_day, date)
      last_day = max(last_day, date)
    }

    if last_day < first_open { continue }
    candidates = enrolled(state, exam)
    entries += candidates.size
    if entries > max_entries {
      fail error.conflict(
        "The limit is 100,000 entries for exams that aren't over.",
        code: "over_quota",
      )
    }

    exams[id] = CurrentExam { exam, first_day, enrolled: candidates }
  }

  exams
}

fn find_moved(edit exams: Map<Text, CurrentExam>, before: State) {
  for _, edit current in exams {
    for pupil, was in enrolled(before, current.exam) {
      is_same_time = current.enrolled.get(pupil) is some(candidate)
        and (candidate.date, candidate.start) == (was.date, was.start)
      if not is_same_time { current.moved.add(pupil) }
    }
  }
}

// Returns whether the school's records still suit a day that's under way. Its sittings don't depend
// on their exams' requests, so a pupil whose class has been dropped from one needn't be enrolled.
fn can_go_on(day: Day, date: Date, state: State, exams: Map<Text, CurrentExam>) -> Bool {
  var draft = Draft.empty(day, state.seats(), state.away_on(date), max_waits_of(exams))
  day.bookings.all((id, bookings) => {
    pupil = state.pupils.get(id) else return false
    draft.keep(id, bookings) and bookings.all(booking => {
      paper = booking.paper else return true
      current = exams.get(paper.exam) else return false
      not current.moved.has(id) and booking.span.minutes() == current.exam.minutes_for(pupil)
    })
  })
}

pub fn day_under_way() -> error.Error {
  error.conflict(
    "That would change today's sittings. Try again once the day has closed.",
    code: "day_under_way",
  )
}

// Returns the pupils whose day breaks their limits, which can only be because those have changed.
fn over_their_limits(day: Day, state: State) -> Map<Text, Limits> {
  var overworked = Map<Text, Limits>()
  for id, bookings in day.bookings {
    limits = state.pupils.read(id, pupil => state.limits_of(pupil)) else continue
    if not rest.is_within(limits, bookings) { overworked[id] = limits }
  }

  overworked
}

// Returns a day with just those of these pupils' sittings that stay at their requested times.
fn within_limits(
  day: Day,
  date: Date,
  exams: Map<Text, CurrentExam>,
  afresh: Str?,
  overworked: Map<Text, Limits>,
) -> Day {
  var lighter = day.without_bookings()
  for pupil, limits in overworked {
    requested = day.bookings_of(pupil)
      .filter(booking => standing(booking, pupil, date, exams, afresh) is :as_requested)
    lighter.bookings[pupil] = rest.earliest_within(limits, requested)
  }

  lighter
}

// Copies into the draft the sittings that need no waiting. Those during their paper's seal on the
// `saved` day go first, or a class that used to wait for another could make that one wait instead.
fn keep_safe_sittings(lighter: Day, saved: Day, edit draft: Draft) {
  if lighter.bookings.is_empty() { return }
  seals = saved.seals()
  var others = List<(Str, Booking)>()
  for pupil, sittings in lighter.bookings {
    for sitting in sittings {
      if sitting.paper is some(paper) and seals.get(paper)?.overlaps(sitting.span) == true {
        draft.keep_if_safe(pupil, sitting)
      } else {
        others.push((pupil, sitting))
      }
    }
  }

  for (pupil, sitting) in others { draft.keep_if_safe(pupil, sitting) }
}

// Copies into the draft the bookings that can stay as they are, leaving out pupils who are
// overworked or interrupted. Returns the sittings that are spared.
fn carry_over(
  day: Day,
  date: Date,
  state: State,
  exams: Map<Text, CurrentExam>,
  afresh: Str?,
  overworked: Map<Text, Limits>,
  staying: Set<(Date, Text)>,
  edit draft: Draft,
) -> List<SavedSitting> {
  var remains = Map<Text, List<Booking>>(), to_mend = List<Text>(), spared = List<SavedSitting>()
  for pupil, bookings in day.bookings {
    if overworked.has(pupil) or is_interrupted(draft, pupil, bookings) { continue }
    is_intact = bookings.all(booking => standing(booking, pupil, date, exams, afresh) is not :stale)
    if is_intact and draft.keep(pupil, bookings) { continue }
    left = bookings.filter(booking => standing(booking, pupil, date, exams, afresh) is not :stale)
    for booking in left {
      if not is_intact and booking.paper is not none {
        spared.push(SavedSitting { pupil, date, booking })
      }
    }

    has_lost_seat = is_intact and bookings.all(booking => day.hours.contains(booking.span))
    if has_lost_seat or staying.has((date, pupil)) { to_mend.push(pupil) }
    remains[pupil] = left
  }

  // A room that's free for a pupil with extra time is free for their classmates too.
  to_mend.sort_by(
    pupil => -(state.pupils.get(pupil)?.extra_time_percent
      else panic("a removed pupil has no sitting to keep"))
  )
  disturbed = if to_mend.is_empty() { remains.keys() } else { draft.mend(day, remains, to_mend) }

  // A lost booking may have been the supervision for another, so these pupils keep only the
  // requested sittings that are safe by themselves.
  for pupil in disturbed {
    for booking in day.bookings_of(pupil) {
      if standing(booking, pupil, date, exams, afresh) is :as_requested {
        draft.keep_if_safe(pupil, booking)
      }
    }
  }

  spared
}

fn max_waits_of(exams: Map<Text, CurrentExam>) -> MaxWaits {
  Frozen.of(
    Map.of_pairs(exams.filter_map((id, current) => (copy id, try current.exam.max_wait_minutes)))
  )
}

// Returns whether time away overlaps a sitting or a wait, which can only be because it's new.
fn is_interrupted(draft: Draft, pupil: Str, bookings: [Booking]) -> Bool {
  draft.time_away(pupil) is some(away) and bookings.any(booking => booking.span.overlaps(away))
}

// Copies into the draft what can stay of an interrupted pupil's day, and returns the sittings that
// they'll be in school for, but have lost the supervision for. Nothing else in the records changes
// along with time away, so none of it is stale.
fn keep_around_time_away(day: Day, date: Date, edit draft: Draft) -> List<SavedSitting> {
  var cut_off = List<SavedSitting>()
  for pupil, bookings in day.bookings {
    if not is_interrupted(draft, pupil, bookings) { continue }
    sittings = draft.keep_around_time_away(pupil, bookings)
    for booking in sittings { cut_off.push(SavedSitting { pupil, date, booking }) }
  }

  cut_off
}

// Books the sitting at the time that it had, with whichever version allows that, if there's a room.
fn Plan.book_in_place(edit self, sitting: SavedSitting, exams: Map<Text, CurrentExam>) {
  @with_planner(sitting.paper().exam, exams, (planner, drafts) => {
    left = planner.place_at_requested_times(edit drafts, [sitting.in_place(exams)])
    if left.is_empty() { [sitting.pupil] } else { [] }
  })
}

// Gives each sitting that was cut off its old time and version back, if the pupil's day as it now
// is can supervise it. Returns whether any got them.
fn Plan.restore_cut_off(edit self, exams: Map<Text, CurrentExam>) -> Bool {
  var has_restored = false
  for sitting in copy @cut_off {
    Paper { exam, version } = sitting.paper()
    is_restored = @with_planner(exam, exams, (planner, drafts) => {
      planner.move(edit drafts, [sitting.in_place(exams)], [version])
    })

    if is_restored { has_restored = true }
  }

  has_restored
}

// Records the versions that `book` leaves in use, and the pupils whom it says that it has booked.
// Returns whether there were any.
fn Plan.with_planner(
  edit self,
  exam_id: Str,
  exams: Map<Text, CurrentExam>,
  book: fn(edit Planner, edit Map<Date, Draft>) -> List<Text>,
) -> ignorable Bool {
  current = exams.get(exam_id) else panic("only a current exam is booked")
  versions = @booked.versions.swap_remove(exam_id) else Map()
  var planner = Planner { exam_id, exam: current.exam, versions }
  pupils = book(edit planner, edit @drafts)
  @booked.versions[exam_id] = planner.versions
  @booked.pupils.get_or_insert(exam_id, Set()).extend(pupils)
  not pupils.is_empty()
}

// A booking that's `arranged` is a wait or an alternative sitting.
type Standing = as_requested | arranged | stale

fn standing(
  booking: Booking,
  pupil: Str,
  date: Date,
  exams: Map<Text, CurrentExam>,
  afresh: Str?,
) -> Standing {
  paper = booking.paper else return :arranged
  current = exams.get(paper.exam) else return :stale
  candidate = current.enrolled.get(pupil) else return :stale
  if paper.exam == afresh
      or current.moved.has(pupil)
      or date > current.exam.last_day
      or booking.span.minutes() != candidate.minutes {
    return :stale
  }

  if candidate.is_for(date, booking) { :as_requested } else { :arranged }
}

// Who has a sitting, and the date of each version. Both are by exam.
type Booked { pupils: Map<Text, Set<Text>> = Map(), versions: Map<Text, Map<Int, Date>> = Map() }

fn Booked.add(edit self, date: Date, day: Day) {
  for pupil, bookings in day.bookings {
    for booking in bookings {
      paper = booking.paper else continue
      @pupils.get_or_insert(paper.exam, Set()).add(pupil)
      @versions.get_or_insert(paper.exam, Map()).put(paper.version, date)
    }
  }
}

fn Booked.has(self, exam: Str, pupil: Str) -> Bool {
  @pupils.get(exam) is some(pupils) and pupils.has(pupil)
}

fn Booked.has_paper(self, paper: Paper) -> Bool {
  @versions.get(paper.exam) is some(versions) and versions.has(paper.version)
}

// Goes through the exams in the order that they were requested, and books the chosen pupils, unless
// they have a sitting. Returns whether it booked anyone.
fn Plan.book_missing(
  edit self,
  exams: Map<Text, CurrentExam>,
  is_chosen: fn(Str, Str) -> Bool,
  at_any_time: Bool = true,
) -> ignorable Bool {
  var has_booked = false
  for exam_id, current in exams {
    var missing = List<Candidate>()
    for pupil, candidate in current.enrolled {
      if not @booked.has(exam_id, pupil) and is_chosen(exam_id, pupil) { missing.push(candidate) }
    }

    has_booked_here = @with_planner(exam_id, exams, (planner, drafts) => {
      left = Set.of(planner.place(edit drafts, missing, at_any_time).map(each => each.pupil))
      missing.map(each => each.pupil).filter(pupil => not left.has(pupil))
    })

    if has_booked_here { has_booked = true }
  }

  has_booked
}
