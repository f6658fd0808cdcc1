// Chooses sittings and versions for one exam's pupils, around whatever is booked already.
import time { Date }
import ./draft { Draft, Sitting }
import ./school { Exam }
import ./spans { Minute, Span }
import ./timetable { Paper }

// A pupil who needs a sitting. `minutes` includes their extra time, and `date` and `start` are what
// their teacher asked for.
pub data Candidate { pupil: Text, minutes: Int, date: Date, start: Minute }

// Returns none if the sitting would run past midnight.
pub fn Candidate.span_from(self, start: Int) -> Span? { Span.between(start, start + @minutes) }

// `versions` has the date of each version that's in use, including those on days that have opened.
pub data Planner { exam_id: Str, exam: read Exam, versions: Map<Int, Date> }

// Books as many of the candidates as it can. `drafts` has the days that can still be changed.
pub fn Planner.place(edit self, edit drafts: Map<Date, Draft>, candidates: [Candidate]) {
  // The largest group goes first, so that it's the smaller ones that wait.
  groups = candidates.group_by(candidate => (candidate.date, candidate.start)).values()
  for group in groups.sorted_by(each => -each.size) {
    edit draft = drafts.get(group[0].date) else continue
    _ = @place_as_requested(edit draft, group[0].date, longest_first(group))
  }
}

// A room that's free for the longest sitting is free for the others too.
fn longest_first(candidates: [Candidate]) -> List<Candidate> {
  candidates.sorted_by(candidate => -candidate.minutes)
}

// Seats a group at the time that they share, and returns those who are left. They get a new version
// only if that seats more of them than any version in use would.
fn Planner.place_as_requested(
  edit self,
  edit draft: Draft,
  date: Date,
  group: [Candidate],
) -> List<Candidate> {
  untouched = draft.save_point(group.map(candidate => candidate.pupil))
  new_version = @unused_version()
  fewest_left = @seat_as_requested(edit draft, new_version, group).size
  draft.roll_back(untouched)
  if fewest_left == group.size { return group }

  for version in @versions_on(date) {
    left = @seat_as_requested(edit draft, version, group)
    if left.size <= fewest_left { return left }
    draft.roll_back(untouched)
  }

  @versions[new_version] = date
  @seat_as_requested(edit draft, new_version, group)
}

fn Planner.seat_as_requested(
  self,
  edit draft: Draft,
  version: Int,
  group: [Candidate],
) -> List<Candidate> {
  paper = Paper { exam: @exam_id, version }
  var left = List<Candidate>()
  for at, candidate in group {
    is_seated = candidate.span_from(candidate.start) is some(span)
      and @book(edit draft, Sitting { pupil: candidate.pupil, paper, span, party: group.size - at })
    if not is_seated { left.push(candidate) }
  }

  left
}

fn Planner.book(self, edit draft: Draft, sitting: Sitting) -> Bool {
  if @exam.max_wait_minutes is some(limit) and waiting_minutes(draft, sitting) > limit {
    return false
  }

  draft.book(sitting)
}

fn waiting_minutes(draft: Draft, sitting: Sitting) -> Int {
  draft.waits_needed(sitting).sum(wait => wait.minutes())
}

fn Planner.versions_on(self, date: Date) -> List<Int> {
  @versions.keys().filter(version => @versions.get(version) == date).sorted()
}

fn Planner.unused_version(self) -> Int {
  claim not @versions.has(result)

  var version = 1
  while @versions.has(version) { version += 1 }
  version
}
