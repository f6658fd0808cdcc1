// Tries for a plan with fewer versions, when a teacher asks for one.
import ./promises
import ./scheduling
import ./state { State }

// Books the exam afresh, and changes nothing unless that gives a better plan.
pub fn improve(edit state: State, exam_id: Str, now: Moment) {
  claim promises.nobody_loses_a_place(old state, state)

  var trial = copy state
  scheduling.update(edit trial, now, afresh: exam_id)
  if saves_versions(state, trial, exam_id) and keeps_every_place(state, trial) { state = trial }
}

fn saves_versions(before: State, after: State, exam_id: Str) -> Bool {
  uncounted = versions_for_unplaced(before, after)
  after.exams.all().keys().all(id => {
    counted = versions_needed(after, id) - (uncounted.get(id) else 0)
    saved = versions_needed(before, id) - counted
    if id == exam_id { saved > 0 } else { saved >= 0 }
  })
}

// Returns how many of each exam's versions are sat only by pupils who had been unplaced for it.
// Placing a pupil matters more than a version, so these don't count against a plan.
fn versions_for_unplaced(before: State, after: State) -> Map<Text, Int> {
  var counts = Map<Text, Int>()
  for (date, day) in after.days.all().to_list() {
    if before.days.get(date) == day { continue }
    for paper, sitters in day.sitters().group_by(sitter => copy sitter.paper) {
      if not sitters.any(sitter => is_placed(before, sitter.pupil, paper.exam)) {
        counts.increment(paper.exam)
      }
    }
  }

  counts
}

fn versions_needed(state: State, exam_id: Str) -> Int {
  state.days.all_by(it => it.paper).under(exam_id).count()
}

fn keeps_every_place(before: State, after: State) -> Bool {
  claim if result { promises.nobody_loses_a_place(before, after) }

  before.days.all().to_list().all(((date, day)) => {
    after.days.get(date) == day
      or day.sitters().all(sitter => is_placed(after, sitter.pupil, sitter.paper.exam))
  })
}

fn is_placed(state: State, pupil: Str, exam_id: Str) -> Bool {
  claim if result { promises.has_place(state, pupil, exam_id) }

  state.days.count_by(it => it.sitting, (pupil, exam_id)) > 0
}
