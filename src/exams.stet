// The routes by which teachers request exams, and learn how many versions and copies they need.
import error
import json { Json }
import time { Date }
import server/http { Created, Reply, Request, Response, SignedIn }
import server/verbs { Verbs }
import ./access
import ./reports { ExamReport }
import ./scheduling
import ./school { Exam, ExamMinutes, Name, Requests }
import ./spans { Minute, Span }
import ./state { database, State }

pub fn add_routes(edit router: http.Router<Text>) {
  router.write("POST /exams", create)
  router.read("GET /exams/:id", show)
}

data ExamForm is Json {
  title: Name,
  minutes: ExamMinutes,
  requests: Requests,
  last_day: Date?,
  max_wait_minutes: Minute?,
}

// By default, alternative sittings may be up to a week after the last requested one.
fn ExamForm.exam(self) -> Exam {
  latest = @requests.map(wanted => wanted.date).max() else panic("an exam has a request")
  last_day = error.check_field("last_day", @last_day else latest.plus_days(7), "is needed")
  require_field("last_day", last_day >= latest, "is before a requested sitting")
  Exam {
    title: @title,
    minutes: @minutes,
    requests: @requests,
    last_day,
    max_wait_minutes: @max_wait_minutes,
  }
}

fn check_requests(state: State, caller: SignedIn<Text>, exam: Exam, now: Moment) {
  for at, wanted in exam.requests {
    field = "requests[{at}]"
    is_theirs =
      state.classes.has(wanted.class) and access.may_use_class(state, caller, wanted.class)
    require_field("{field}.class", is_theirs, "isn't one of your classes")
    is_repeat = exam.requests[..at].any(earlier => earlier.class == wanted.class)
    require_field("{field}.class", not is_repeat, "is listed twice")

    day = error.check_field("{field}.date", state.days.get(wanted.date), "isn't an exam day")
    require_field("{field}.date", day.phase(now) is :upcoming, "has already opened")
    start = wanted.start.minute
    fits = Span.between(start, start + exam.minutes) is some(span) and day.hours.contains(span)
    require_field("{field}.start", fits, "puts the exam outside that day's hours")
  }
}

fn require_field(field: Str, is_valid: Bool, problem: Literal) {
  error.check_field(field, if is_valid { some(()) } else { none }, problem)
}

fn create(caller: SignedIn<Text>, request: Request, form: ExamForm) -> Response {
  exam = form.exam()
  database.write(request, caller, (state, tx) => {
    check_requests(state, caller, exam, tx.now)
    id = tx.new_id()
    state.exams.insert(id, exam)
    scheduling.update(edit state, tx.now)
    Created(reports.exam_report(state, id, exam, tx.now)).respond()
  })
}

fn show(caller: SignedIn<Text>, request: Request, id: Str) -> ExamReport {
  now = Clock.now()
  database.read(
    request,
    state => reports.exam_report(state, id, access.exam_to_see(state, caller, id), now),
  )
}
