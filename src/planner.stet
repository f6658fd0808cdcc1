// Chooses sittings and versions for one exam's pupils, around whatever is booked already.
import time { Date }
import ./diary { Diary }
import ./draft { Draft, Opening, RoomChoice, SavePoint, Sitting }
import ./school { Exam, Limits }
import ./spans { Minute, Span }
import ./timetable { Booking, Paper }

// What a teacher has asked for, for one pupil. `minutes` includes their extra time.
pub data Candidate { pupil: Text, minutes: Int, limits: Limits, date: Date, start: Minute }

// One exact time to give a sitting, with no alternative.
pub data Target { pupil: Str, limits: Limits, date: Date, span: Span, room: RoomChoice }

// Returns none if the sitting would run past midnight.
pub fn Candidate.requested_time(self) -> Target? {
  Target { pupil: @pupil, limits: @limits, date: @date, span: try @span(), room: :anywhere }
}

fn Target.has_time(self, diary: Diary) -> Bool {
  diary.availability(@limits, @span.start, @span.minutes()) is :has_time
}

fn Target.sitting(self, paper: Paper) -> Sitting {
  Sitting { pupil: @pupil, paper, span: @span, room: @room }
}

fn Candidate.span(self) -> Span? { Span.between(@start, @start + @minutes) }

pub fn Candidate.is_for(self, date: Date, sitting: Booking) -> Bool {
  date == @date and sitting.span.start == @start
}

// Returns whether the pupil could sit at this time, if there were a room.
fn Candidate.has_time(self, diary: Diary, start: Int) -> Bool {
  diary.availability(@limits, start, @minutes) is :has_time
}

// `versions` has the date of each version that's in use, including those on days that have opened.
// Only a trial plan has a planner whose pupils may not wait.
pub data Planner { exam_id: Str, exam: read Exam, versions: Map<Int, Date>, may_wait: Bool = true }

// Books as many of the candidates as it can, and returns those who are booked. Whoever would get
// their requested time if nobody waited gets it, and the others get alternatives if `at_any_time`.
// `drafts` has the days that can still be changed.
pub fn Planner.place(
  edit self,
  edit drafts: Map<Date, Draft>,
  candidates: [Candidate],
  at_any_time: Bool = true,
) -> ignorable List<Text> {
  if candidates.is_empty() { return [] }
  pupils = candidates.map(candidate => candidate.pupil)
  job = Job { candidates, pupils, at_any_time, untouched: @save_point(drafts, pupils) }
  Plan { versions, left, .. } = @best_plan(edit drafts, job)
  @versions = versions
  unplaced = Set.of(left.map(candidate => candidate.pupil))
  pupils.filter(pupil => not unplaced.has(pupil))
}

// What each trial plan has to do, and the drafts as they were before any.
type Job {
  candidates: [Candidate],
  pupils: [Text],
  at_any_time: Bool,
  untouched: Map<Date, SavePoint>,
}

// Where a plan's pupils may wait. `around` keeps these sittings' rooms for them.
type Waiting = anywhere | nowhere | around(List<(Date, Booking)>)

// `on_time` has the sittings that are at their requested times, by pupil.
type Plan { on_time: Map<Text, (Date, Booking)>, left: List<Candidate>, versions: Map<Int, Date> }

fn Plan.keeps_times_of(self, other: Plan) -> Bool {
  other.on_time.all((pupil, _) => @on_time.has(pupil))
}

// It has to place more pupils, or as many on fewer versions.
fn Plan.improves_on(self, other: Plan) -> Bool {
  (@left.size, @versions.size) < (other.left.size, other.versions.size) and @keeps_times_of(other)
}

// Makes up to three plans, and leaves the one that it returns in the drafts.
fn Planner.best_plan(self, edit drafts: Map<Date, Draft>, job: Job) -> Plan {
  could_be_on_time = job.candidates.count(candidate => {
    drafts.get(candidate.date) is some(draft)
      and candidate.has_time(draft.diary(candidate.pupil), candidate.start)
  })

  eager = @make_plan(edit drafts, job, :anywhere)
  if eager.on_time.size == could_be_on_time or eager.left.size == job.candidates.size {
    return eager
  }

  hurried = @try_instead(edit drafts, job, :nowhere, plan => not eager.keeps_times_of(plan))
    else return eager

  // A wait has cost somebody their time. Others may still wait, where no such sitting needs the
  // room.
  careful = @try_instead(
    edit drafts,
    job,
    :around(hurried.on_time.values()),
    plan => plan.improves_on(hurried),
  )
  careful else hurried
}

// Replaces the plan that's in the drafts with a new one, or returns none and puts it back.
fn Planner.try_instead(
  self,
  edit drafts: Map<Date, Draft>,
  job: Job,
  waiting: Waiting,
  is_better: fn(Plan) -> Bool,
) -> Plan? {
  earlier = @save_point(drafts, job.pupils)
  roll_back(edit drafts, job.untouched)
  plan = @make_plan(edit drafts, job, waiting)
  if is_better(plan) { return plan }
  roll_back(edit drafts, earlier)
  none
}

fn Planner.make_plan(self, edit drafts: Map<Date, Draft>, job: Job, waiting: Waiting) -> Plan {
  var planner = Planner { ..self, may_wait: waiting is not :nowhere }
  if waiting is :around(sittings) { reserve(edit drafts, sittings) }
  left = planner.place_in_turn(edit drafts, job.candidates, job.at_any_time)
  if waiting is :around(_) { reserve(edit drafts, []) }

  var on_time = Map<Text, (Date, Booking)>()
  for Candidate { pupil, date, start, .. } in job.candidates {
    sitting = drafts.get(date)?.day.sitting_of(pupil, @exam_id) else continue
    if sitting.span.start == start { on_time[pupil] = (date, sitting) }
  }

  Plan { on_time, left, versions: planner.versions }
}

fn reserve(edit drafts: Map<Date, Draft>, sittings: [(Date, Booking)]) {
  for date, edit draft in drafts {
    draft.reserve(sittings.filter_map(((on, sitting)) => if on == date { sitting } else { none }))
  }
}

// Returns a save point for each of the exam's days.
fn Planner.save_point(self, drafts: Map<Date, Draft>, pupils: [Text]) -> Map<Date, SavePoint> {
  from pupils

  var points = Map<Date, SavePoint>()
  first_day = @exam.first_day()
  for date, draft in drafts {
    if first_day <= date <= @exam.last_day { points[date] = draft.save_point(pupils) }
  }

  points
}

fn roll_back(edit drafts: Map<Date, Draft>, points: Map<Date, SavePoint>) {
  for date, point in points {
    edit draft = drafts.get(date) else panic("the dates came from the drafts")
    draft.roll_back(point)
  }
}

// Books one group after another, without a thought for those that come later, and returns those
// who are left.
fn Planner.place_in_turn(
  edit self,
  edit drafts: Map<Date, Draft>,
  candidates: [Candidate],
  at_any_time: Bool,
) -> List<Candidate> {
  // A sitting that replaces a wait may free a room, so those who are left are tried again.
  var tried = candidates.size, left = @place_once(edit drafts, candidates, at_any_time)
  while 0 < left.size < tried {
    tried = left.size
    left = @place_once(edit drafts, left, at_any_time)
  }

  left
}

fn Planner.place_once(
  edit self,
  edit drafts: Map<Date, Draft>,
  candidates: [Candidate],
  at_any_time: Bool,
) -> List<Candidate> {
  not_on_time = @place_at_requested_times(edit drafts, candidates)
  if not at_any_time { return not_on_time }
  without_version = @place_on_versions_in_use(edit drafts, longest_first(not_on_time))
  @place_on_new_versions(edit drafts, without_version)
}

// Books a sitting at the target, on whichever version suits it best, if there's a room. Like
// `place`, it returns those who are booked.
pub fn Planner.place_at(edit self, edit drafts: Map<Date, Draft>, target: Target) -> List<Text> {
  edit draft = drafts.get(target.date) else return []
  paper = @best_paper(edit draft, target.date, [target.pupil], (trial, tried) => {
    Int(target.has_time(trial.diary(target.pupil)) and trial.book(target.sitting(tried)))
  }) else return []

  @versions[paper.version] = target.date
  if draft.book(target.sitting(paper)) { [target.pupil] } else { [] }
}

// Moves sittings that are booked already to their targets, on one of these `versions`, wherever the
// rest of the pupil's day can stay. Returns those who have moved.
pub fn Planner.move(
  edit self,
  edit drafts: Map<Date, Draft>,
  targets: [Target],
  versions: [Int],
) -> List<Text> {
  var moved = List<Text>()
  movable = targets
    .filter(target => @can_try_moving(drafts, target, versions))
    .sorted_by(target => -target.span.minutes())  // as for `longest_first`
  for _, group in movable.group_by(target => (target.date, target.span.start)) {
    // If they went one by one, the first would have to wait for those who were still to come.
    if @move_together(edit drafts, group, versions) {
      moved.append(group.map(target => copy target.pupil))
    } else if group.size > 1 {
      for target in group {
        if @move_together(edit drafts, [target], versions) { moved.push(target.pupil) }
      }
    }
  }

  moved
}

// Returns whether the pupil isn't there already, and would have time without their present sitting.
fn Planner.can_try_moving(self, drafts: Map<Date, Draft>, target: Target, versions: [Int]) -> Bool {
  draft = drafts.get(target.date) else return false
  if draft.day.sitting_of(target.pupil, @exam_id) is some(own)
      and own.span.start == target.span.start
      and own.paper is some(paper)
      and versions.has(paper.version) {
    return false
  }

  diary = draft.diary(target.pupil)
  others = diary.bookings.filter(booking => booking.paper?.exam != @exam_id)
  target.has_time(Diary { ..diary, bookings: others })
}

// Moves all of a group that shares a time, or changes nothing. Prefers the least waiting.
fn Planner.move_together(
  edit self,
  edit drafts: Map<Date, Draft>,
  group: [Target],
  versions: [Int],
) -> Bool {
  (date, pupils) = (group[0].date, group.map(target => copy target.pupil))
  untouched = @save_point(drafts, pupils)
  destination = drafts.get(date) else panic("the group has time on this day")
  papers = @versions_on(date)
    .filter(version => versions.has(version))
    .map(version => @paper(version))
    .sorted_by(paper => destination.minutes_to_wait(group[0].sitting(paper)))
  for paper in papers {
    new: Map<Text, Sitting> = Map.of(group, target => (target.pupil, target.sitting(paper)))
    is_moved = Set.of(@versions.values()).keys().all(day => {
      edit draft = drafts.get(day) else return true
      draft.replace_sittings(@exam_id, pupils, if day == date { new } else { Map() })
    })

    if is_moved {
      @versions =
        @versions.filter((version, day) => drafts.get(day)?.uses_paper(@paper(version)) != false)
      return true
    }

    roll_back(edit drafts, untouched)
  }

  false
}

// Gives nobody an alternative sitting, and returns those who need one.
fn Planner.place_at_requested_times(
  edit self,
  edit drafts: Map<Date, Draft>,
  candidates: [Candidate],
) -> List<Candidate> {
  var left = List<Candidate>()

  // The largest group goes first, so that it's the smaller ones that wait.
  groups = candidates.group_by(candidate => (candidate.date, candidate.start)).values()
  for group in groups.sorted_by(each => -each.size) {
    date = group[0].date
    if edit drafts.get(date) is some(draft) {
      left.append(@place_as_requested(edit draft, date, longest_first(group)))
    } else {
      left.extend(group)
    }
  }

  left
}

// A room that's free for the longest sitting is free for the others too.
fn longest_first(candidates: [Candidate]) -> List<Candidate> {
  candidates.sorted_by(candidate => -candidate.minutes)
}

// Seats a group at the time that they share, and returns those who are left.
fn Planner.place_as_requested(
  edit self,
  edit draft: Draft,
  date: Date,
  take group: List<Candidate>,
) -> List<Candidate> {
  // Another version may suit some of those whom the first leaves.
  var left = group
  while not left.is_empty() {
    pupils = left.map(candidate => candidate.pupil)
    paper = @best_paper(edit draft, date, pupils, (trial, tried) => {
      left.size - @seat_as_requested(edit trial, tried, left).size
    }) else break

    @versions[paper.version] = date
    left = @seat_as_requested(edit draft, paper, left)
  }

  left
}

// How one version would suit a group. The least is the best, going by the fields in order.
type VersionTrial { unseated: Int, is_new: Bool, minutes_waited: Int, version: Int }
VersionTrial is Ordered

// Tries each of the day's versions and a new one, and changes nothing. `seat` returns how many of
// the pupils it has seated. Returns none if no version seats any.
fn Planner.best_paper(
  self,
  edit draft: Draft,
  date: Date,
  pupils: [Text],
  seat: fn(edit Draft, Paper) -> Int,
) -> Paper? {
  untouched = draft.save_point(pupils)
  new_version = @unused_version()
  var trials = List<VersionTrial>()
  for version in @versions_on(date) + [new_version] {
    unseated = pupils.size - seat(edit draft, @paper(version))
    minutes_waited = pupils.sum(pupil => draft.day.minutes_waited(pupil))
    trials.push(VersionTrial { unseated, is_new: version == new_version, minutes_waited, version })
    draft.roll_back(untouched)
  }

  best = trials.min() else panic("the new version was tried")
  if best.unseated < pupils.size { @paper(best.version) } else { none }
}

fn Planner.seat_as_requested(
  self,
  edit draft: Draft,
  paper: Paper,
  group: [Candidate],
) -> List<Candidate> {
  // A group that's all waiting in one room stays there. Otherwise it's better kept together.
  if @seat_where_waiting(edit draft, paper, group, at_least: group.size).is_empty() { return [] }
  var left = List<Candidate>()
  for at, candidate in group {
    is_seated = candidate.span() is some(span)
      and candidate.has_time(draft.diary(candidate.pupil), span.start)
      and draft.book(Sitting {
        pupil: candidate.pupil,
        paper,
        span,
        party: group.size - at,
        may_wait: @may_wait,
      })

    if not is_seated { left.push(candidate) }
  }

  @seat_where_waiting(edit draft, paper, left)
}

// Gives the group any room in which `at_least` this many of them, and nobody else, would be
// waiting, and returns those who are left. `book` does as much for a pupil who is waiting alone.
fn Planner.seat_where_waiting(
  self,
  edit draft: Draft,
  paper: Paper,
  group: [Candidate],
  at_least: Int = 2,
) -> List<Candidate> {
  var by_room = Map<Text, List<Sitting>>(), longest: Span? = none
  for candidate in group {
    diary = draft.diary(candidate.pupil)
    waits = diary.bookings.filter(booking => booking.paper is none)
    if waits.is_empty() or not candidate.has_time(diary, candidate.start) { continue }
    span = candidate.span() else panic("the pupil has time")
    during = longest else span
    longest = during
    for room in Set.of(waits.filter(wait => wait.span.overlaps(during)).map(wait => wait.room)) {
      by_room.get_or_insert(room, [])
        .push(Sitting { pupil: candidate.pupil, paper, span, may_wait: @may_wait })
    }
  }

  var seated = Set<Str>()
  for room, waiting in by_room {
    sittings = waiting.filter(sitting => not seated.has(sitting.pupil))
    if sittings.size >= max(at_least, 2) and draft.book_over_waits(room, sittings) {
      for sitting in sittings { seated.add(sitting.pupil) }
    }
  }

  group.filter(candidate => not seated.has(candidate.pupil))
}

// Looks for alternative sittings that need no new paper, and returns those who are left.
fn Planner.place_on_versions_in_use(
  self,
  edit drafts: Map<Date, Draft>,
  candidates: [Candidate],
) -> List<Candidate> {
  var left = List<Candidate>()
  for requested, group in candidates.group_by(candidate => candidate.date) {
    var unseated = copy group
    for date in Set.of(@versions.values()).keys().sorted_by(date => distance(requested, date)) {
      edit draft = drafts.get(date) else continue
      unseated = @seat_at_any_time(edit draft, @versions_on(date), unseated)
    }

    left.append(unseated)
  }

  left
}

// Adds one version at a time, each on the day where it seats the most pupils, and returns those who
// are left.
fn Planner.place_on_new_versions(
  edit self,
  edit drafts: Map<Date, Draft>,
  candidates: [Candidate],
) -> List<Candidate> {
  requested = candidates.first()?.date else return []
  dates = drafts.keys().filter(date => @exam.first_day() <= date <= @exam.last_day)

  // Each day's count from its last trial. Days only fill up, so one that's behind needn't be tried
  // again until the others have fallen to its count.
  var prospects = dates
    .sorted_by(date => distance(requested, date))
    .map(date => Prospect { date, seated: candidates.size })
  var left = copy candidates
  while best_prospect(prospects, left.size) is some(at) {
    date = prospects[at].date
    edit draft = drafts.get(date) else panic("the dates came from the drafts")
    pupils = left.map(candidate => candidate.pupil)
    untouched = draft.save_point(pupils)
    version = @unused_version()
    unseated = @seat_at_any_time(edit draft, [version], left)
    prospects[at].seated = left.size - unseated.size
    if best_prospect(prospects, left.size) == at {
      @versions[version] = date
      left = unseated
    } else {
      draft.roll_back(untouched)
    }
  }

  left
}

type Prospect { date: Date, seated: Int }

// Returns the position of the first day that may seat the most pupils, unless none may seat any.
fn best_prospect(prospects: [Prospect], pupils_left: Int) -> Int? {
  at = try prospects.find_min_by(prospect => -min(prospect.seated, pupils_left))
  if min(prospects[at].seated, pupils_left) > 0 { at } else { none }
}

// Orders days from the requested one onward, and then backward, since an earlier day cuts the
// pupil's time to revise.
fn distance(requested: Date, date: Date) -> (Bool, Int) {
  (date < requested, time.days_between(requested, date).abs())
}

// Gives each pupil the best sitting of these versions that the day has, and returns those who are
// left.
fn Planner.seat_at_any_time(
  self,
  edit draft: Draft,
  versions: [Int],
  group: [Candidate],
) -> List<Candidate> {
  papers = versions.map(version => @paper(version))
  var left = List<Candidate>()

  // Both of these hold until someone is seated, and keep a full day from being searched again for
  // each pupil. Openings are by length, and a dead end is a length with a pupil's limits, time
  // away and other bookings.
  var openings = Map<Int, List<Opening>>(), dead_ends = Set<(Int, Limits, Span?, List<Booking>)>()
  for at, candidate in group {
    minutes = candidate.minutes
    diary = draft.diary(candidate.pupil)
    situation = (minutes, candidate.limits, diary.away, copy diary.bookings)
    choices = openings.get_or_insert_by(
      minutes,
      () => papers.flat_map(paper => draft.openings(paper, minutes)),
    )
    is_seated =
      not dead_ends.has(situation) and @book_best(edit draft, candidate, choices, group.size - at)
    if is_seated {
      openings.clear()
      dead_ends.clear()
    } else {
      dead_ends.add(situation)
      left.push(candidate)
    }
  }

  left
}

// The least is the best, going by the fields in order. The last two compare it with the requested
// time.
type OpeningRank { minutes_waited: Int, is_alone: Bool, is_early: Bool, minutes_off: Int }
OpeningRank is Ordered

fn Planner.book_best(
  self,
  edit draft: Draft,
  candidate: Candidate,
  openings: [Opening],
  party: Int,
) -> Bool {
  pupil = candidate.pupil
  diary = draft.diary(pupil)
  var ranked = List<(OpeningRank, Sitting)>()
  for opening in openings {
    sitting = Sitting {
      pupil,
      paper: opening.paper,
      span: opening.span,
      party,
      may_wait: @may_wait,
    }

    if not candidate.has_time(diary, sitting.span.start) { continue }
    delay = sitting.span.start - candidate.start
    rank = OpeningRank {
      minutes_waited: draft.minutes_to_wait(sitting),
      is_alone: not opening.is_shared,
      is_early: delay < 0,
      minutes_off: delay.abs(),
    }

    ranked.push((rank, sitting))
  }

  for (_, sitting) in ranked.sorted_by(((rank, _)) => rank) {
    if draft.book(sitting) { return true }
  }

  false
}

fn Planner.paper(self, version: Int) -> Paper { Paper { exam: @exam_id, version } }

fn Planner.versions_on(self, date: Date) -> List<Int> {
  @versions.keys().filter(version => @versions.get(version) == date).sorted()
}

fn Planner.unused_version(self) -> Int {
  claim not @versions.has(result)

  var version = 1
  while @versions.has(version) { version += 1 }
  version
}
