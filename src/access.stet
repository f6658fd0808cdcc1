// Who may do what. A route that takes `Staff` is for the exams officer alone.
import error
import server/http { SignedIn }
import ./promises
import ./school { Exam, Pupil }
import ./state { State }

pub const officer_role = 1

pub fn is_officer(role: Int) -> Bool { role >= officer_role }

// Whoever may use a class can see it, and can request exams for it.
pub fn may_use_class(state: State, caller: SignedIn<Text>, class_id: Str) -> Bool {
  is_officer(caller.role)
    or state.classes.read(class_id, class => class.teachers.has(caller.id)) == true
}

pub fn may_see_exam(state: State, caller: SignedIn<Text>, exam: Exam) -> Bool {
  exam.requests.any(request => may_use_class(state, caller, request.class))
}

// Someone else's exam gets 404, as if it didn't exist.
pub fn exam_to_see(state: State, caller: SignedIn<Text>, id: Str) -> Exam {
  exam = error.found(state.exams.get(id))
  if not may_see_exam(state, caller, exam) { fail error.not_found() }
  exam
}

// A change affects every class in the exam, so teaching one of them isn't enough. A class that
// has been removed is no longer in it.
pub fn exam_to_change(state: State, caller: SignedIn<Text>, id: Str) -> Exam {
  exam = exam_to_see(state, caller, id)
  remaining = exam.requests.filter(request => state.classes.has(request.class))
  if not remaining.all(request => may_use_class(state, caller, request.class)) {
    fail error.forbidden("This exam has a class that you don't teach.")
  }

  exam
}

// Whether someone who may change an exam may also remove it. If it were requested again, it would
// start from version 1, which may be out.
pub fn may_remove_exam(state: State, role: Int, id: Str, now: Moment) -> Bool {
  claim if result and promises.has_begun(state, id, now) {
    role >= officer_role and promises.has_ended(state, id, now)
  }

  not state.has_begun(id, now)
    or (is_officer(role) and state.days_of_exam(id).all((_, day) => day.phase(now) is :over))
}

pub fn pupil_to_see(state: State, caller: SignedIn<Text>, id: Str) -> Pupil {
  shared_classes =
    state.classes_where(class => class.teachers.has(caller.id) and class.pupils.has(id))
  if shared_classes.is_empty() and not is_officer(caller.role) { fail error.not_found() }
  error.found(state.pupils.get(id))
}
