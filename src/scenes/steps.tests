// What the scenes do and read: the calendar, a request for each route, and replies as lines.
import json { Json }
import time
import server/scenarios { Reply, TestClient, anonymous, as_user }
import ../main
import ../reports

pub const monday = "2035-06-04"
pub const tuesday = "2035-06-05"
pub const wednesday = "2035-06-06"

// Each scene begins with no data, on the Sunday before, at 09:00 in London.
pub fn with_server(scene: fn()) {
  main.run_scene(() => {
    skip_to(-15h)
    scene()
  })
}

// Sets the school's clock to this long after the start of Monday.
pub fn skip_to(since_midnight: Duration) {
  midnight = time.parse("{monday}T00:00:00+01:00") else panic("that isn't a time")

  // The clock moves by whole milliseconds, and mustn't stop just short of a day's opening.
  scenarios.move_clock(midnight + since_midnight - Clock.now() + 1ms)
}

pub fn log_in(name: Str) -> TestClient {
  as_user(name)
    .with_login(anonymous().post("/login", "name={name}&password={name}+password", :form))
}

// Returns the teacher's id.
pub fn add_teacher(officer: TestClient, name: Str) -> Text {
  form = json.object().put("name", name).put("password", "{name} password").finish()
  officer.post("/teachers", form).text_at("id")
}

pub fn put_room(client: TestClient, id: Str, seats: Int) -> Reply {
  client.put("/rooms/{id}", json.object().put("seats", seats).finish())
}

pub fn put_day(
  client: TestClient,
  date: Str,
  opens: Str = "09:00",
  closes: Str = "16:00",
) -> Reply {
  client.put("/days/{date}", json.object().put("opens", opens).put("closes", closes).finish())
}

pub fn put_pupil(client: TestClient, id: Str, extra_time_percent: Int = 0) -> Reply {
  client.put(
    "/pupils/{id}",
    json.object().put("name", id).put("extra_time_percent", extra_time_percent).finish(),
  )
}

pub fn put_class(client: TestClient, id: Str, teachers: List<Text>, pupils: List<Text>) -> Reply {
  client.put(
    "/classes/{id}",
    json.object().put("teachers", teachers).put("pupils", pupils).finish(),
  )
}

pub fn put_limits(client: TestClient, rest: Int, daily: Int, path: Str = "/limits") -> Reply {
  client.put(path, json.object().put("rest_minutes", rest).put("daily_minutes", daily).finish())
}

pub fn away_path(pupil: Str = "ann", date: Str = monday) -> Text { "/pupils/{pupil}/away/{date}" }

// `times` is such as "09:00-10:20".
pub fn put_away(client: TestClient, times: Str, pupil: Str = "ann", date: Str = monday) -> Reply {
  client.put(
    away_path(pupil, date),
    json.object().put("start", times[..5]).put("end", times[6..]).finish(),
  )
}

// These have plain fields, so that a scene can send what the server has to refuse.
pub data Request { class: Text, date: Text, start: Text }

data ExamForm is Json {
  title: Text,
  minutes: Int,
  requests: List<Request>,
  last_day: Text?,
  max_wait_minutes: Int?,
}

pub fn ask(class: Str, start: Str = "09:00", date: Str = monday) -> Request {
  Request { class, date, start }
}

pub fn exam_form(
  requests: [Request],
  minutes: Int = 60,
  last_day: Str? = none,
  max_wait: Int? = none,
  title: Str = "A test",
) -> Text {
  json.encode(ExamForm { title, minutes, requests, last_day, max_wait_minutes: max_wait })
}

// Requests an exam for one class.
pub fn request_exam(
  client: TestClient,
  class: Str,
  start: Str = "09:00",
  date: Str = monday,
  minutes: Int = 60,
) -> Reply {
  client.post("/exams", exam_form([ask(class, start, date)], minutes))
}

pub fn path_of(exam: Reply) -> Text { "/exams/{exam.text_at("id")}" }

pub fn rebook(client: TestClient, path: Str) -> Reply { client.post("{path}/rebook", "") }

// Returns lines such as "ann 2035-06-04 09:00-10:00 v1".
pub fn sittings_in(report: Reply) -> List<Text> {
  json.decode<reports.ExamReport>(report.body).sittings
    .map(line => "{line.pupil} {line.date} {line.start}-{line.end} v{line.version}")
}

pub fn versions_and_copies(report: Reply) -> (Int, Int) {
  expect report.status() == 200
  (report.int_at("versions_needed"), report.int_at("copies_needed"))
}

data Printout is Json { entries: List<PrintedEntry> }
data PrintedEntry { start: Text, end: Text, room: Text, activity: Text }

// Returns lines such as "09:00-10:00 sitting", or `with_rooms`, "09:00-10:00 hall sitting".
pub fn timetable_of(client: TestClient, pupil: Str, with_rooms: Bool = false) -> List<Text> {
  json.decode<Printout>(client.get("/pupils/{pupil}/timetable").body).entries.map(entry => {
    place = if with_rooms { "{entry.room} " } else { "" }
    "{entry.start}-{entry.end} {place}{entry.activity}"
  })
}
