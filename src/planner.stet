// Chooses sittings and versions for one exam's pupils, around whatever is booked already. This
// file makes and compares whole plans, each of which tries requested_times.stet and then
// alternatives.stet. moving.stet is for sittings whose time is given.
part alternatives, moving, requested_times

import time { Date }
import ./diary { Diary }
import ./draft { Draft, Opening, RoomChoice, SavePoint, Sitting }
import ./school { Exam, Limits }
import ./spans { Minute, Span }
import ./timetable { Booking, Paper }

// What a teacher has asked for, for one pupil. `minutes` includes their extra time.
pub data Candidate { pupil: Text, minutes: Int, limits: Limits, date: Date, start: Minute }

fn Candidate.span(self) -> Span? { Span.between(@start, @start + @minutes) }

pub fn Candidate.is_for(self, date: Date, sitting: Booking) -> Bool {
  date == @date and sitting.span.start == @start
}

// Returns whether the pupil could sit at this time, if there were a room.
fn Candidate.has_time(self, diary: Diary, start: Int) -> Bool {
  diary.availability(@limits, start, @minutes) is :has_time
}

// `versions` has the date of each version that's in use, including those on days that have opened.
// Only a trial plan has a planner whose pupils may not wait.
pub data Planner { exam_id: Str, exam: read Exam, versions: Map<Int, Date>, may_wait: Bool = true }

// Books as many of the candidates as it can, and returns those who are booked. Whoever would get
// their requested time if nobody waited gets it, and the others get alternatives if `at_any_time`.
// `drafts` has the days that can still be changed.
pub fn Planner.place(
  edit self,
  edit drafts: Map<Date, Draft>,
  candidates: [Candidate],
  at_any_time: Bool = true,
) -> ignorable List<Text> {
  if candidates.is_empty() { return [] }
  pupils = candidates.map(candidate => candidate.pupil)
  job = Job { candidates, pupils, at_any_time, untouched: @save_point(drafts, pupils) }
  Plan { versions, left, .. } = @best_plan(edit drafts, job)
  @versions = versions
  unplaced = Set.of(left.map(candidate => candidate.pupil))
  pupils.filter(pupil => not unplaced.has(pupil))
}

// What each trial plan has to do, and the drafts as they were before any.
type Job {
  candidates: [Candidate],
  pupils: [Text],
  at_any_time: Bool,
  untouched: Map<Date, SavePoint>,
}

// Where a plan's pupils may wait. `around` keeps these sittings' rooms for them.
type Waiting = anywhere | nowhere | around(List<(Date, Booking)>)

// `on_time` has the sittings that are at their requested times, by pupil.
type Plan { on_time: Map<Text, (Date, Booking)>, left: List<Candidate>, versions: Map<Int, Date> }

fn Plan.keeps_times_of(self, other: Plan) -> Bool {
  other.on_time.all((pupil, _) => @on_time.has(pupil))
}

// It has to place more pupils, or as many on fewer versions.
fn Plan.improves_on(self, other: Plan) -> Bool {
  (@left.size, @versions.size) < (other.left.size, other.versions.size) and @keeps_times_of(other)
}

// Makes up to three plans, and leaves the one that it returns in the drafts.
fn Planner.best_plan(self, edit drafts: Map<Date, Draft>, job: Job) -> Plan {
  could_be_on_time = job.candidates.count(candidate => {
    drafts.get(candidate.date) is some(draft)
      and candidate.has_time(draft.diary(candidate.pupil), candidate.start)
  })

  eager = @make_plan(edit drafts, job, :anywhere)
  if eager.on_time.size == could_be_on_time or eager.left.size == job.candidates.size {
    return eager
  }

  hurried = @try_instead(edit drafts, job, :nowhere, plan => not eager.keeps_times_of(plan))
    else return eager

  // A wait has cost somebody their time. Others may still wait, where no such sitting needs the
  // room.
  careful = @try_instead(
    edit drafts,
    job,
    :around(hurried.on_time.values()),
    plan => plan.improves_on(hurried),
  )
  careful else hurried
}

// Replaces the plan that's in the drafts with a new one, or returns none and puts it back.
fn Planner.try_instead(
  self,
  edit drafts: Map<Date, Draft>,
  job: Job,
  waiting: Waiting,
  is_better: fn(Plan) -> Bool,
) -> Plan? {
  earlier = @save_point(drafts, job.pupils)
  roll_back(edit drafts, job.untouched)
  plan = @make_plan(edit drafts, job, waiting)
  if is_better(plan) { return plan }
  roll_back(edit drafts, earlier)
  none
}

fn Planner.make_plan(self, edit drafts: Map<Date, Draft>, job: Job, waiting: Waiting) -> Plan {
  var planner = Planner { ..self, may_wait: waiting is not :nowhere }
  if waiting is :around(sittings) { reserve(edit drafts, sittings) }
  left = planner.place_in_turn(edit drafts, job.candidates, job.at_any_time)
  if waiting is :around(_) { reserve(edit drafts, []) }

  var on_time = Map<Text, (Date, Booking)>()
  for Candidate { pupil, date, start, .. } in job.candidates {
    sitting = drafts.get(date)?.day.sitting_of(pupil, @exam_id) else continue
    if sitting.span.start == start { on_time[pupil] = (date, sitting) }
  }

  Plan { on_time, left, versions: planner.versions }
}

fn reserve(edit drafts: Map<Date, Draft>, sittings: [(Date, Booking)]) {
  for date, edit draft in drafts {
    draft.reserve(sittings.filter_map(((on, sitting)) => if on == date { sitting } else { none }))
  }
}

// Returns a save point for each of the exam's days.
fn Planner.save_point(self, drafts: Map<Date, Draft>, pupils: [Text]) -> Map<Date, SavePoint> {
  from pupils

  var points = Map<Date, SavePoint>()
  first_day = @exam.first_day()
  for date, draft in drafts {
    if first_day <= date <= @exam.last_day { points[date] = draft.save_point(pupils) }
  }

  points
}

fn roll_back(edit drafts: Map<Date, Draft>, points: Map<Date, SavePoint>) {
  for date, point in points {
    edit draft = drafts.get(date) else panic("the dates came from the drafts")
    draft.roll_back(point)
  }
}

// Books one group after another, without a thought for those that come later, and returns those
// who are left.
fn Planner.place_in_turn(
  edit self,
  edit drafts: Map<Date, Draft>,
  candidates: [Candidate],
  at_any_time: Bool,
) -> List<Candidate> {
  // A sitting that replaces a wait may free a room, so those who are left are tried again.
  var tried = candidates.size, left = @place_once(edit drafts, candidates, at_any_time)
  while 0 < left.size < tried {
    tried = left.size
    left = @place_once(edit drafts, left, at_any_time)
  }

  left
}

fn Planner.place_once(
  edit self,
  edit drafts: Map<Date, Draft>,
  candidates: [Candidate],
  at_any_time: Bool,
) -> List<Candidate> {
  not_on_time = @place_at_requested_times(edit drafts, candidates)
  if not at_any_time { return not_on_time }
  without_version = @place_on_versions_in_use(edit drafts, longest_first(not_on_time))
  @place_on_new_versions(edit drafts, without_version)
}

// A room that's free for the longest sitting is free for the others too.
fn longest_first(candidates: [Candidate]) -> List<Candidate> {
  candidates.sorted_by(candidate => -candidate.minutes)
}

fn Planner.paper(self, version: Int) -> Paper { Paper { exam: @exam_id, version } }

fn Planner.versions_on(self, date: Date) -> List<Int> {
  @versions.keys().filter(version => @versions.get(version) == date).sorted()
}

fn Planner.unused_version(self) -> Int {
  claim not @versions.has(result)

  var version = 1
  while @versions.has(version) { version += 1 }
  version
}
