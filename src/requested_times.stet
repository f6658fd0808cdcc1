// Seats pupils at the times that their teachers asked for.
part of planner

// Gives nobody an alternative sitting, and returns those who need one.
fn Planner.place_at_requested_times(
  edit self,
  edit drafts: Map<Date, Draft>,
  candidates: [Candidate],
) -> List<Candidate> {
  var left = List<Candidate>()

  // The largest group goes first, so that it's the smaller ones that wait.
  groups = candidates.group_by(candidate => (candidate.date, candidate.start)).values()
  for group in groups.sorted_by(each => -each.size) {
    date = group[0].date
    if edit drafts.get(date) is some(draft) {
      left.append(@place_as_requested(edit draft, date, longest_first(group)))
    } else {
      left.extend(group)
    }
  }

  left
}

// Seats a group at the time that they share, and returns those who are left.
fn Planner.place_as_requested(
  edit self,
  edit draft: Draft,
  date: Date,
  take group: List<Candidate>,
) -> List<Candidate> {
  // Another version may suit some of those whom the first leaves.
  var left = group
  while not left.is_empty() {
    pupils = left.map(candidate => candidate.pupil)
    paper = @best_paper(edit draft, date, pupils, (trial, tried) => {
      left.size - @seat_as_requested(edit trial, tried, left).size
    }) else break

    @versions[paper.version] = date
    left = @seat_as_requested(edit draft, paper, left)
  }

  left
}

// How one version would suit a group. The least is the best, going by the fields in order.
type VersionTrial { unseated: Int, is_new: Bool, minutes_waited: Int, version: Int }
VersionTrial is Ordered

// Tries each of the day's versions and a new one, and changes nothing. `seat` returns how many of
// the pupils it has seated. Returns none if no version seats any.
fn Planner.best_paper(
  self,
  edit draft: Draft,
  date: Date,
  pupils: [Text],
  seat: fn(edit Draft, Paper) -> Int,
) -> Paper? {
  untouched = draft.save_point(pupils)
  new_version = @unused_version()
  var trials = List<VersionTrial>()
  for version in @versions_on(date) + [new_version] {
    unseated = pupils.size - seat(edit draft, @paper(version))
    minutes_waited = pupils.sum(pupil => draft.day.minutes_waited(pupil))
    trials.push(VersionTrial { unseated, is_new: version == new_version, minutes_waited, version })
    draft.roll_back(untouched)
  }

  best = trials.min() else panic("the new version was tried")
  if best.unseated < pupils.size { @paper(best.version) } else { none }
}

fn Planner.seat_as_requested(
  self,
  edit draft: Draft,
  paper: Paper,
  group: [Candidate],
) -> List<Candidate> {
  // A group that's all waiting in one room stays there. Otherwise it's better kept together.
  if @seat_where_waiting(edit draft, paper, group, at_least: group.size).is_empty() { return [] }
  var left = List<Candidate>()
  for at, candidate in group {
    is_seated = candidate.span() is some(span)
      and candidate.has_time(draft.diary(candidate.pupil), span.start)
      and draft.book(Sitting {
        pupil: candidate.pupil,
        paper,
        span,
        party: group.size - at,
        may_wait: @may_wait,
      })

    if not is_seated { left.push(candidate) }
  }

  @seat_where_waiting(edit draft, paper, left)
}

// Gives the group any room in which `at_least` this many of them, and nobody else, would be
// waiting, and returns those who are left. `book` does as much for a pupil who is waiting alone.
fn Planner.seat_where_waiting(
  self,
  edit draft: Draft,
  paper: Paper,
  group: [Candidate],
  at_least: Int = 2,
) -> List<Candidate> {
  var by_room = Map<Text, List<Sitting>>(), longest: Span? = none
  for candidate in group {
    diary = draft.diary(candidate.pupil)
    waits = diary.bookings.filter(booking => booking.paper is none)
    if waits.is_empty() or not candidate.has_time(diary, candidate.start) { continue }
    span = candidate.span() else panic("the pupil has time")
    during = longest else span
    longest = during
    for room in Set.of(waits.filter(wait => wait.span.overlaps(during)).map(wait => wait.room)) {
      by_room.get_or_insert(room, [])
        .push(Sitting { pupil: candidate.pupil, paper, span, may_wait: @may_wait })
    }
  }

  var seated = Set<Str>()
  for room, waiting in by_room {
    sittings = waiting.filter(sitting => not seated.has(sitting.pupil))
    if sittings.size >= max(at_least, 2) and draft.book_over_waits(room, sittings) {
      for sitting in sittings { seated.add(sitting.pupil) }
    }
  }

  group.filter(candidate => not seated.has(candidate.pupil))
}
