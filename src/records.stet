// What an update works from: the school's records as a change has left them, and the saved days.
part of scheduling

// An entry is one pupil enrolled for one exam. Every update visits those of all current exams.
const max_entries = 100_000

// `days` starts from the first on which a current exam could have a sitting, and `had` is what's
// booked on those that haven't opened. `afresh` is as for `update`.
type Records {
  state: read State,
  now: Moment,
  days: List<(Date, Frozen<Day>)>,
  had: Booked,
  exams: Map<Text, CurrentExam>,
  afresh: Str?,
  seats: Map<Text, Seats>,
  max_waits: MaxWaits,
}

// Returns none if every day is over.
fn Records.of(state: State, now: Moment, afresh: Str?, before: read State?) -> Records? {
  from state, afresh

  var days = state.days.all().to_list()
  (first_open, _) = try days.first_where(((_, day)) => day.phase(now) is not :over)
  var exams = current_exams(state, first_open)
  if before is some(earlier) { find_moved(edit exams, earlier) }
  earliest = exams.map((_, current) => min(current.first_day, first_open)).min() else first_open
  days.retain(((date, _)) => date >= earliest)

  var had = Booked {}
  for (date, day) in days {
    if day.phase(now) is :upcoming { had.add(date, day) }
  }

  limits = exams.filter_map((id, current) => (copy id, try current.exam.max_wait_minutes))
  max_waits = Frozen.of(Map.of_pairs(limits))
  Records { state, now, days, had, exams, afresh, seats: state.seats(), max_waits }
}

fn Records.empty_draft(self, date: Date, day: Day) -> Draft {
  Draft.empty(day, @seats, @state.away_on(date), @max_waits)
}

// A booking that's `arranged` is a wait or an alternative sitting, and one that's `stale` is a
// sitting that the records no longer allow.
type Standing = as_requested | arranged | stale

fn Records.standing(self, pupil: Str, date: Date, booking: Booking) -> Standing {
  paper = booking.paper else return :arranged
  current = @exams.get(paper.exam) else return :stale
  candidate = current.enrolled.get(pupil) else return :stale
  if paper.exam == @afresh
      or current.moved.has(pupil)
      or date > current.exam.last_day
      or booking.span.minutes() != candidate.minutes {
    return :stale
  }

  if candidate.is_for(date, booking) { :as_requested } else { :arranged }
}

// Returns what the pupil's teacher asked for. The sitting mustn't be stale.
fn Records.request_for(self, sitting: SavedSitting) -> read Candidate {
  from self

  @exams.get(sitting.paper().exam)?.enrolled.get(sitting.pupil)
    else panic("the sitting isn't stale")
}

// Returns the time and the room that the sitting had.
fn Records.as_it_was(self, sitting: SavedSitting) -> Target {
  from sitting

  SavedSitting { pupil, date, booking } = sitting
  limits = @request_for(sitting).limits
  Target { pupil, limits, date, span: booking.span, room: :preferred(booking.room) }
}

// Returns whether the records still suit a day that's under way. Its sittings don't depend on their
// exams' requests, so a pupil whose class has been dropped from one needn't be enrolled.
fn Records.can_go_on(self, date: Date, day: Day) -> Bool {
  var draft = @empty_draft(date, day)
  day.bookings.all((id, bookings) => {
    pupil = @state.pupils.get(id) else return false
    draft.keep(id, bookings) and bookings.all(booking => {
      paper = booking.paper else return true
      current = @exams.get(paper.exam) else return false
      not current.moved.has(id) and booking.span.minutes() == current.exam.minutes_for(pupil)
    })
  })
}

// An exam that could have a sitting on a day that isn't over, and has none before `first_day`.
// `moved` has the pupils whose requested time a change of class has just altered or taken away.
type CurrentExam {
  exam: Exam,
  first_day: Date,
  enrolled: Map<Text, Candidate>,
  moved: Set<Text> = Set(),
}

fn current_exams(state: State, first_open: Date) -> Map<Text, CurrentExam> {
  var exams = Map<Text, CurrentExam>(), entries = 0
  for (id, exam) in state.exams.all().to_list() {
    // A sitting on a day that has opened stays there, even if the exam's dates have moved since.
    var first_day = exam.first_day(), last_day = exam.last_day
    for date, _ in state.days_of_exam(id) {
      first_day = min(first_day, date)
      last_day = max(last_day, date)
    }

    if last_day < first_open { continue }
    candidates = enrolled(state, exam)
    entries += candidates.size
    if entries > max_entries {
      fail error.conflict(
        "The limit is 100,000 entries for exams that aren't over.",
        code: "over_quota",
      )
    }

    exams[id] = CurrentExam { exam, first_day, enrolled: candidates }
  }

  exams
}

fn find_moved(edit exams: Map<Text, CurrentExam>, before: State) {
  for _, edit current in exams {
    for pupil, was in enrolled(before, current.exam) {
      is_same_time = current.enrolled.get(pupil) is some(candidate)
        and (candidate.date, candidate.start) == (was.date, was.start)
      if not is_same_time { current.moved.add(pupil) }
    }
  }
}

// Returns everyone who is enrolled for an exam, by id. A pupil who is in several of its classes
// goes with the one that's listed first.
pub fn enrolled(state: State, exam: Exam) -> Map<Text, Candidate> {
  claim every id: Text { result.has(id) == promises.is_enrolled(state, exam, id) }
  claim every id, candidate in result { candidate.pupil == id }

  var candidates = Map<Text, Candidate>()
  for request in exam.requests {
    // A class that has been removed has no pupils.
    class = state.classes.get(request.class) else continue
    for id in class.pupils {
      if candidates.has(id) { continue }
      pupil = state.pupils.get(id) else panic("a pupil who is removed leaves their classes")
      candidates[id] = Candidate {
        pupil: id,
        minutes: exam.minutes_for(pupil),
        limits: state.limits_of(pupil),
        date: request.date,
        start: request.start.minute,
      }
    }
  }

  candidates
}

type SavedSitting { pupil: Text, date: Date, booking: Booking }

fn SavedSitting.paper(self) -> read Paper { @booking.paper else panic("a sitting has a paper") }

// Who has a sitting, and the date of each version. Both are by exam.
type Booked { pupils: Map<Text, Set<Text>> = Map(), versions: Map<Text, Map<Int, Date>> = Map() }

fn Booked.add(edit self, date: Date, day: Day) {
  for pupil, bookings in day.bookings {
    for booking in bookings {
      paper = booking.paper else continue
      @pupils.get_or_insert(paper.exam, Set()).add(pupil)
      @versions.get_or_insert(paper.exam, Map()).put(paper.version, date)
    }
  }
}

fn Booked.has(self, exam: Str, pupil: Str) -> Bool {
  @pupils.get(exam) is some(pupils) and pupils.has(pupil)
}

fn Booked.has_paper(self, paper: Paper) -> Bool {
  @versions.get(paper.exam) is some(versions) and versions.has(paper.version)
}
