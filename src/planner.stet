// Chooses sittings and versions for one exam's pupils, around whatever is booked already.
import time { Date }
import ./draft { Draft, Opening, Sitting }
import ./rest
import ./school { Exam, Limits }
import ./spans { Minute, Span }
import ./timetable { Booking, Day, Paper }

// A pupil who needs a sitting. `minutes` includes their extra time, and `date` and `start` are what
// their teacher asked for. A sitting that's to stay as it was has its own time instead, and its
// `room`.
pub data Candidate {
  pupil: Text,
  minutes: Int,
  limits: Limits,
  date: Date,
  start: Minute,
  room: Text? = none,
}

// Returns none if the sitting would run past midnight.
pub fn Candidate.span_from(self, start: Int) -> Span? { Span.between(start, start + @minutes) }

pub fn Candidate.keeps_limits(self, day: Day, start: Int) -> Bool {
  rest.broken_limit(@limits, day.bookings_of(@pupil), start, @minutes) is none
}

// `versions` has the date of each version that's in use, including those on days that have opened.
pub data Planner { exam_id: Str, exam: read Exam, versions: Map<Int, Date> }

// Books as many of the candidates as it can. `drafts` has the days that can still be changed.
pub fn Planner.place(edit self, edit drafts: Map<Date, Draft>, candidates: [Candidate]) {
  var left = @place_at_requested_times(edit drafts, candidates)
  left = @place_on_versions_in_use(edit drafts, longest_first(left))
  @place_on_new_versions(edit drafts, left)
}

// Like `place`, but gives nobody an alternative sitting, and returns those who need one.
pub fn Planner.place_at_requested_times(
  edit self,
  edit drafts: Map<Date, Draft>,
  candidates: [Candidate],
) -> List<Candidate> {
  var left = List<Candidate>()

  // The largest group goes first, so that it's the smaller ones that wait.
  groups = candidates.group_by(candidate => (candidate.date, candidate.start)).values()
  for group in groups.sorted_by(each => -each.size) {
    date = group[0].date
    if edit drafts.get(date) is some(draft) {
      left.append(@place_as_requested(edit draft, date, longest_first(group)))
    } else {
      left.extend(group)
    }
  }

  left
}

// A room that's free for the longest sitting is free for the others too.
fn longest_first(candidates: [Candidate]) -> List<Candidate> {
  candidates.sorted_by(candidate => -candidate.minutes)
}

// Seats a group at the time that they share, and returns those who are left. Prefers the version
// that seats the most of them, then one that's in use, and then the least waiting.
fn Planner.place_as_requested(
  edit self,
  edit draft: Draft,
  date: Date,
  group: [Candidate],
) -> List<Candidate> {
  pupils = group.map(candidate => candidate.pupil)
  untouched = draft.save_point(pupils)
  new_version = @unused_version()
  var trials = List<(Int, Bool, Int, Int)>()
  for version in @versions_on(date) + [new_version] {
    left = @seat_as_requested(edit draft, version, group)
    waiting = pupils.sum(pupil => draft.day.minutes_waited(pupil))
    trials.push((left.size, version == new_version, waiting, version))
    draft.roll_back(untouched)
  }

  (fewest_left, _, _, best) = trials.min() else panic("the new version was tried")
  if fewest_left == group.size { return group }
  @versions[best] = date
  unseated = @seat_as_requested(edit draft, best, group)

  // Another version may suit some of those who are left.
  // allow(may-not-terminate): each call seats at least one of the group, on another version.
  @place_as_requested(edit draft, date, unseated)
}

fn Planner.seat_as_requested(
  self,
  edit draft: Draft,
  version: Int,
  group: [Candidate],
) -> List<Candidate> {
  paper = Paper { exam: @exam_id, version }
  var left = List<Candidate>()
  for at, candidate in group {
    is_seated = candidate.span_from(candidate.start) is some(span)
      and candidate.keeps_limits(draft.day, span.start)
      and @book(edit draft, Sitting {
        pupil: candidate.pupil,
        paper,
        span,
        party: group.size - at,
        room: candidate.room,
      })

    if not is_seated { left.push(candidate) }
  }

  left
}

// Looks for alternative sittings that need no new paper, and returns those who are left.
fn Planner.place_on_versions_in_use(
  self,
  edit drafts: Map<Date, Draft>,
  candidates: [Candidate],
) -> List<Candidate> {
  var left = List<Candidate>()
  for requested, group in candidates.group_by(candidate => candidate.date) {
    var unseated = copy group
    for date in Set.of(@versions.values()).keys().sorted_by(date => distance(requested, date)) {
      edit draft = drafts.get(date) else continue
      unseated = @seat_at_any_time(edit draft, @versions_on(date), unseated)
    }

    left.append(unseated)
  }

  left
}

// Adds one version at a time, each on the day where it seats the most pupils.
fn Planner.place_on_new_versions(
  edit self,
  edit drafts: Map<Date, Draft>,
  candidates: [Candidate],
) {
  requested = candidates.first()?.date else return
  dates = drafts.keys().filter(date => @exam.first_day() <= date <= @exam.last_day)

  // Each day's count from its last trial. Days only fill up, so one that's behind needn't be tried
  // again until the others have fallen to its count.
  var prospects = dates
    .sorted_by(date => distance(requested, date))
    .map(date => Prospect { date, seated: candidates.size })
  var left = copy candidates
  while best_prospect(prospects, left.size) is some(at) {
    date = prospects[at].date
    edit draft = drafts.get(date) else panic("the dates came from the drafts")
    untouched = draft.save_point(left.map(candidate => candidate.pupil))
    version = @unused_version()
    unseated = @seat_at_any_time(edit draft, [version], left)
    prospects[at].seated = left.size - unseated.size
    if best_prospect(prospects, left.size) == at {
      @versions[version] = date
      left = unseated
    } else {
      draft.roll_back(untouched)
    }
  }
}

type Prospect { date: Date, seated: Int }

// Returns the position of the first day that may seat the most pupils, unless none may seat any.
fn best_prospect(prospects: [Prospect], pupils_left: Int) -> Int? {
  at = try prospects.find_min_by(prospect => -min(prospect.seated, pupils_left))
  if min(prospects[at].seated, pupils_left) > 0 { at } else { none }
}

// Orders days from the requested one onward, and then backward, since an earlier day cuts the
// pupil's time to revise.
fn distance(requested: Date, date: Date) -> (Bool, Int) {
  (date < requested, time.days_between(requested, date).abs())
}

// Gives each pupil the best sitting of these versions that the day has, and returns those who are
// left.
fn Planner.seat_at_any_time(
  self,
  edit draft: Draft,
  versions: [Int],
  group: [Candidate],
) -> List<Candidate> {
  papers = versions.map(version => Paper { exam: @exam_id, version })
  var left = List<Candidate>()

  // Both of these hold until someone is seated, and keep a full day from being searched again for
  // each pupil. Openings are by length, and a dead end is a length with a pupil's limits, time
  // away and other bookings.
  var openings = Map<Int, List<Opening>>(), dead_ends = Set<(Int, Limits, Span?, List<Booking>)>()
  for at, candidate in group {
    minutes = candidate.minutes
    away = draft.time_away(candidate.pupil)
    situation = (minutes, candidate.limits, away, copy draft.day.bookings_of(candidate.pupil))
    choices = openings.get_or_insert_by(
      minutes,
      () => papers.flat_map(paper => draft.openings(paper, minutes)),
    )
    is_seated =
      not dead_ends.has(situation) and @book_best(edit draft, candidate, choices, group.size - at)
    if is_seated {
      openings.clear()
      dead_ends.clear()
    } else {
      dead_ends.add(situation)
      left.push(candidate)
    }
  }

  left
}

// Prefers the least waiting, then a sitting that others are in, and then the first time from the
// requested one onward.
fn Planner.book_best(
  self,
  edit draft: Draft,
  candidate: Candidate,
  openings: [Opening],
  party: Int,
) -> Bool {
  pupil = candidate.pupil
  var ranked = List<((Int, Bool, Bool, Int), Sitting)>()
  for opening in openings {
    sitting = Sitting { pupil, paper: opening.paper, span: opening.span, party }
    if not draft.day.is_free(pupil, sitting.span) { continue }
    if draft.is_away_during(pupil, sitting.span) { continue }
    if not candidate.keeps_limits(draft.day, sitting.span.start) { continue }
    waiting = waiting_minutes(draft, sitting)
    delay = sitting.span.start - candidate.start
    ranked.push(((waiting, not opening.is_shared, delay < 0, delay.abs()), sitting))
  }

  for (_, sitting) in ranked.sorted_by(((rank, _)) => rank) {
    if @book(edit draft, sitting) { return true }
  }

  false
}

fn Planner.book(self, edit draft: Draft, sitting: Sitting) -> Bool {
  if @exam.max_wait_minutes is some(limit) and waiting_minutes(draft, sitting) > limit {
    return false
  }

  draft.book(sitting)
}

fn waiting_minutes(draft: Draft, sitting: Sitting) -> Int {
  draft.waits_needed(sitting).sum(wait => wait.minutes())
}

fn Planner.versions_on(self, date: Date) -> List<Int> {
  @versions.keys().filter(version => @versions.get(version) == date).sorted()
}

fn Planner.unused_version(self) -> Int {
  claim not @versions.has(result)

  var version = 1
  while @versions.has(version) { version += 1 }
  version
}
