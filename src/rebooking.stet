// Tries for a plan with fewer versions, when a teacher asks for one.
import ./promises
import ./scheduling
import ./state { State }

// Books the exam afresh, and changes nothing unless that gives a better plan.
pub fn improve(edit state: State, exam_id: Str, now: Moment) {
  claim promises.nobody_loses_a_place(old state, state)

  var trial = copy state
  scheduling.update(edit trial, now, afresh: exam_id)
  if saves_versions(state, trial, exam_id) and keeps_every_place(state, trial) { state = trial }
}

fn saves_versions(before: State, after: State, exam_id: Str) -> Bool {
  versions_needed(after, exam_id) < versions_needed(before, exam_id)
    and after.exams.all()
      .keys()
      .all(id => versions_needed(after, id) <= versions_needed(before, id))
}

fn versions_needed(state: State, exam_id: Str) -> Int {
  state.days.all_by(it => it.paper).under(exam_id).count()
}

fn keeps_every_place(before: State, after: State) -> Bool {
  claim if result { promises.nobody_loses_a_place(before, after) }

  before.days.all().to_list().all(((date, day)) => {
    after.days.get(date) == day
      or day.sitters().all(sitter => is_placed(after, sitter.pupil, sitter.paper.exam))
  })
}

fn is_placed(state: State, pupil: Str, exam_id: Str) -> Bool {
  claim if result { promises.has_place(state, pupil, exam_id) }

  state.days.count_by(it => it.sitting, (pupil, exam_id)) > 0
}
