// Finds other times for pupils who can't have the requested one.
part of planner

// Looks for alternative sittings that need no new paper, and returns those who are left.
fn Planner.place_on_versions_in_use(
  self,
  edit drafts: Map<Date, Draft>,
  candidates: [Candidate],
) -> List<Candidate> {
  var left = List<Candidate>()
  for requested, group in candidates.group_by(candidate => candidate.date) {
    var unseated = copy group
    for date in Set.of(@versions.values()).keys().sorted_by(date => distance(requested, date)) {
      edit draft = drafts.get(date) else continue
      unseated = @seat_at_any_time(edit draft, @versions_on(date), unseated)
    }

    left.append(unseated)
  }

  left
}

// Adds one version at a time, each on the day where it seats the most pupils, and returns those who
// are left.
fn Planner.place_on_new_versions(
  edit self,
  edit drafts: Map<Date, Draft>,
  candidates: [Candidate],
) -> List<Candidate> {
  requested = candidates.first()?.date else return []
  dates = drafts.keys().filter(date => @exam.first_day() <= date <= @exam.last_day)

  // Each day's count from its last trial. Days only fill up, so one that's behind needn't be tried
  // again until the others have fallen to its count.
  var prospects = dates
    .sorted_by(date => distance(requested, date))
    .map(date => Prospect { date, seated: candidates.size })
  var left = copy candidates
  while best_prospect(prospects, left.size) is some(at) {
    date = prospects[at].date
    edit draft = drafts.get(date) else panic("the dates came from the drafts")
    pupils = left.map(candidate => candidate.pupil)
    untouched = draft.save_point(pupils)
    version = @unused_version()
    unseated = @seat_at_any_time(edit draft, [version], left)
    prospects[at].seated = left.size - unseated.size
    if best_prospect(prospects, left.size) == at {
      @versions[version] = date
      left = unseated
    } else {
      draft.roll_back(untouched)
    }
  }

  left
}

type Prospect { date: Date, seated: Int }

// Returns the position of the first day that may seat the most pupils, unless none may seat any.
fn best_prospect(prospects: [Prospect], pupils_left: Int) -> Int? {
  at = try prospects.find_min_by(prospect => -min(prospect.seated, pupils_left))
  if min(prospects[at].seated, pupils_left) > 0 { at } else { none }
}

// Orders days from the requested one onward, and then backward, since an earlier day cuts the
// pupil's time to revise.
fn distance(requested: Date, date: Date) -> (Bool, Int) {
  (date < requested, time.days_between(requested, date).abs())
}

// Gives each pupil the best sitting of these versions that the day has, and returns those who are
// left.
fn Planner.seat_at_any_time(
  self,
  edit draft: Draft,
  versions: [Int],
  group: [Candidate],
) -> List<Candidate> {
  papers = versions.map(version => @paper(version))
  var left = List<Candidate>()

  // Both of these hold until someone is seated, and keep a full day from being searched again for
  // each pupil. Openings are by length, and a dead end is a length with a pupil's limits, time
  // away and other bookings.
  var openings = Map<Int, List<Opening>>(), dead_ends = Set<(Int, Limits, Span?, List<Booking>)>()
  for at, candidate in group {
    minutes = candidate.minutes
    diary = draft.diary(candidate.pupil)
    situation = (minutes, candidate.limits, diary.away, copy diary.bookings)
    choices = openings.get_or_insert_by(
      minutes,
      () => papers.flat_map(paper => draft.openings(paper, minutes)),
    )
    is_seated =
      not dead_ends.has(situation) and @book_best(edit draft, candidate, choices, group.size - at)
    if is_seated {
      openings.clear()
      dead_ends.clear()
    } else {
      dead_ends.add(situation)
      left.push(candidate)
    }
  }

  left
}

// The least is the best, going by the fields in order. The last two compare it with the requested
// time.
type OpeningRank { minutes_waited: Int, is_alone: Bool, is_early: Bool, minutes_off: Int }
OpeningRank is Ordered

fn Planner.book_best(
  self,
  edit draft: Draft,
  candidate: Candidate,
  openings: [Opening],
  party: Int,
) -> Bool {
  pupil = candidate.pupil
  diary = draft.diary(pupil)
  var ranked = List<(OpeningRank, Sitting)>()
  for opening in openings {
    sitting = Sitting {
      pupil,
      paper: opening.paper,
      span: opening.span,
      party,
      may_wait: @may_wait,
    }

    if not candidate.has_time(diary, sitting.span.start) { continue }
    delay = sitting.span.start - candidate.start
    rank = OpeningRank {
      minutes_waited: draft.minutes_to_wait(sitting),
      is_alone: not opening.is_shared,
      is_early: delay < 0,
      minutes_off: delay.abs(),
    }

    ranked.push((rank, sitting))
  }

  for (_, sitting) in ranked.sorted_by(((rank, _)) => rank) {
    if draft.book(sitting) { return true }
  }

  false
}
