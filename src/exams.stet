// The routes by which teachers request exams, and learn how many versions and copies they need.
import error
import json { Json }
import time { Date }
import server/http { Created, Reply, Request, Response, SignedIn }
import server/verbs { Verbs }
import ./access
import ./rebooking
import ./reports { ExamReport }
import ./scheduling
import ./school { Exam, ExamMinutes, Name, Requests, SittingRequest }
import ./spans { Minute, Span }
import ./state { database, State }

pub fn add_routes(edit router: http.Router<Text>) {
  router.write("POST /exams", create)
  router.read("GET /exams/:id", show)
  router.read("GET /exams", list)
  router.write("PUT /exams/:id", revise)
  router.write("POST /exams/:id/rebook", rebook)
  router.write("DELETE /exams/:id", cancel)
}

data ExamForm is Json {
  title: Name,
  minutes: ExamMinutes,
  requests: Requests,
  last_day: Date?,
  max_wait_minutes: Minute?,
}

// By default, alternative sittings may be up to a week after the last requested one.
fn ExamForm.exam(self) -> Exam {
  latest = @requests.map(wanted => wanted.date).max() else panic("an exam has a request")
  last_day = error.check_field("last_day", @last_day else latest.plus_days(7), "is needed")
  require_field("last_day", last_day >= latest, "is before a requested sitting")
  Exam {
    title: @title,
    minutes: @minutes,
    requests: @requests,
    last_day,
    max_wait_minutes: @max_wait_minutes,
  }
}

// Requests that are `fixed` were checked when they were made, and their class may have gone since.
fn check_requests(
  state: State,
  caller: SignedIn<Text>,
  exam: Exam,
  now: Moment,
  fixed: Set<SittingRequest> = Set(),
) {
  for at, wanted in exam.requests {
    field = "requests[{at}]"
    is_repeat = exam.requests[..at].any(earlier => earlier.class == wanted.class)
    require_field("{field}.class", not is_repeat, "is listed twice")
    if fixed.has(wanted) { continue }
    is_theirs =
      state.classes.has(wanted.class) and access.may_use_class(state, caller, wanted.class)
    require_field("{field}.class", is_theirs, "isn't one of your classes")

    day = error.check_field("{field}.date", state.days.get(wanted.date), "isn't an exam day")
    require_field("{field}.date", day.phase(now) is :upcoming, "has already opened")
    start = wanted.start.minute
    fits = Span.between(start, start + exam.minutes) is some(span) and day.hours.contains(span)
    require_field("{field}.start", fits, "puts the exam outside that day's hours")
  }
}

fn check_begun_exam(state: State, caller: SignedIn<Text>, before: Exam, exam: Exam, now: Moment) {
  fixed = opened_requests(state, before, now)
  if opened_requests(state, exam, now) != fixed
      or exam.minutes != before.minutes
      or exam.max_wait_minutes != before.max_wait_minutes {
    fail error.conflict(
      "Only the title, the last day and requests for days that haven't opened can change now.",
      code: "exam_has_begun",
    )
  }

  check_requests(state, caller, exam, now, fixed)
}

fn opened_requests(state: State, exam: Exam, now: Moment) -> Set<SittingRequest> {
  Set.of(exam.requests.filter(wanted => state.has_opened(wanted.date, now)))
}

fn require_field(field: Str, is_valid: Bool, problem: Literal) {
  error.check_field(field, if is_valid { some(()) } else { none }, problem)
}

fn create(caller: SignedIn<Text>, request: Request, form: ExamForm) -> Response {
  exam = form.exam()
  database.write(request, caller, (state, tx) => {
    check_requests(state, caller, exam, tx.now)
    id = tx.new_id()
    state.exams.insert(id, exam)
    scheduling.update(edit state, tx.now)
    Created(reports.exam_report(state, id, exam, tx.now)).respond()
  })
}

fn show(caller: SignedIn<Text>, request: Request, id: Str) -> ExamReport {
  now = Clock.now()
  database.read(
    request,
    state => reports.exam_report(state, id, access.exam_to_see(state, caller, id), now),
  )
}

data ExamSummary is Json { id: Text, title: Text, first_day: Date }
data ExamList is Json { exams: List<ExamSummary> }

fn list(caller: SignedIn<Text>, request: Request) -> ExamList {
  database.read(request, state => {
    visible =
      state.exams.all().to_list().filter(((_, exam)) => access.may_see_exam(state, caller, exam))
    ExamList {
      exams: visible.map(((id, exam)) => ExamSummary {
        id,
        title: exam.title,
        first_day: exam.first_day(),
      }),
    }
  })
}

fn revise(caller: SignedIn<Text>, request: Request, id: Str, form: ExamForm) -> Response {
  exam = form.exam()
  database.write(request, caller, (state, tx) => {
    before = access.exam_to_change(state, caller, id)

    // A new title or last day leaves the bookings alone, except for those that are now too late.
    is_rebooked = exam != Exam { ..before, title: exam.title, last_day: exam.last_day }
    if not is_rebooked {
      cuts_off_today = state.days_of_exam(id).any(
        (date, day) => exam.last_day < date <= before.last_day and day.phase(tx.now) is :under_way
      )
      if cuts_off_today { fail scheduling.day_under_way() }
    } else if state.has_begun(id, tx.now) {
      check_begun_exam(state, caller, before, exam, tx.now)
    } else {
      check_requests(state, caller, exam, tx.now)
    }

    state.exams.put(id, exam)
    scheduling.update(edit state, tx.now, afresh: if is_rebooked { id } else { none })
    http.json_of(200, reports.exam_report(state, id, exam, tx.now))
  })
}

fn rebook(caller: SignedIn<Text>, request: Request, id: Str) -> Response {
  database.write(request, caller, (state, tx) => {
    exam = access.exam_to_change(state, caller, id)
    rebooking.improve(edit state, id, tx.now)
    http.json_of(200, reports.exam_report(state, id, exam, tx.now))
  })
}

fn cancel(caller: SignedIn<Text>, request: Request, id: Str) -> Response {
  database.write(request, caller, (state, tx) => {
    _ = access.exam_to_change(state, caller, id)
    if not access.may_remove_exam(state, tx.role, id, tx.now) {
      fail error.conflict(
        "Only the exams officer can remove this exam, once all its days are over.",
        code: "exam_has_begun",
      )
    }

    state.exams.remove(id)
    scheduling.update(edit state, tx.now)
    http.empty(204)
  })
}
