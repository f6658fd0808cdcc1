// These tests run the real server on a simulated network, disk and clock. Each scene begins on
// Monday 2027-03-01, just after 09:00 UTC.
import json
import tasks
import time
import server/access_test { Customer }
import server/request_search
import server/scenarios { Reply, TestClient, anonymous, as_user, kill, start, wait }
import server/two_worlds
import ./reports

pub fn with_server(scene: fn()) {
  scenarios.run(
    main,
    settings: [
      "OFFICER_NAME=officer",
      "OFFICER_PASSWORD=officer password",
      "SCHOOL_ZONE=Europe/London",
    ],
    scene,
  )
}

fn log_in(name: Str) -> TestClient {
  as_user(name)
    .with_login(anonymous().post("/login", "name={name}&password={name}+password", :form))
}

// Returns the teacher's id.
fn add_teacher(officer: TestClient, name: Str) -> Text {
  form = json.object().put("name", name).put("password", "{name} password").finish()
  officer.post("/teachers", form).text_at("id")
}

fn put_pupil(officer: TestClient, id: Str, extra_time_percent: Int = 0) -> Reply {
  officer.put(
    "/pupils/{id}",
    json.object().put("name", id).put("extra_time_percent", extra_time_percent).finish(),
  )
}

fn put_class(officer: TestClient, id: Str, teachers: List<Text>, pupil_ids: List<Text>) -> Reply {
  officer.put(
    "/classes/{id}",
    json.object().put("teachers", teachers).put("pupils", pupil_ids).finish(),
  )
}

fn put_day(officer: TestClient, date: Str, opens: Str = "09:00", closes: Str = "16:00") -> Reply {
  officer.put("/days/{date}", json.object().put("opens", opens).put("closes", closes).finish())
}

fn request_form(class: Str, at: Str, date: Str = "2027-03-02") -> Text {
  json.object().put("class", class).put("date", date).put("start", at).finish()
}

fn exam_form(class: Str, at: Str = "09:00", minutes: Int = 60, date: Str = "2027-03-02") -> Text {
  "\{\"title\":\"{class} test\",\"minutes\":{minutes},\"requests\":[{request_form(class, at, date)}]}"
}

// One exam, for one class at nine and another at eleven.
fn form_for_two(early: Str, late: Str) -> Text {
  exam_form(early).replace("]", ",{request_form(late, "11:00")}]")
}

// Returns the officer and Tess, who teaches maths to Ann and Bo, and art to Ann and Cy. Ann has 20%
// extra time. There are two rooms, and exams can be held on Tuesday and Wednesday.
fn set_up_school() -> (TestClient, TestClient) {
  officer = log_in("officer")
  tess = add_teacher(officer, "tess")
  for room in ["hall", "lab"] { _ = officer.put("/rooms/{room}", `{"seats":2}`) }
  for date in ["2027-03-02", "2027-03-03"] { _ = put_day(officer, date) }
  for (id, percent) in [("ann", 20), ("bo", 0), ("cy", 0)] { _ = put_pupil(officer, id, percent) }
  _ = put_class(officer, "maths", [tess], ["ann", "bo"])
  _ = put_class(officer, "art", [tess], ["ann", "cy"])
  (officer, log_in("tess"))
}

test "an exam that two teachers share is seen by both, and changed by neither" with scenarios {
  with_server(() => {
    (officer, tess) = set_up_school()
    _ = put_class(officer, "music", [add_teacher(officer, "mo")], ["ann", "bo"])
    form = form_for_two("art", "music")
    path = "/exams/{officer.post("/exams", form).text_at("id")}"
    for teacher in [tess, log_in("mo")] {
      expect teacher.get(path).json_at("versions") == `[{"version":1,"copies":3}]`
      expect teacher.put(path, exam_form("art")).status() == 403
      expect teacher.delete(path).status() == 403
    }
  })
}

test "a teacher can still move their exam once one of its classes is removed" with scenarios {
  with_server(() => {
    (officer, tess) = set_up_school()
    path = "/exams/{tess.post("/exams", form_for_two("art", "maths")).text_at("id")}"
    _ = officer.delete("/classes/maths")
    expect tess.put(path, exam_form("art", "13:00")).status() == 200
  })
}

type ClassFate = kept | given_away | removed

test "a teacher may change an exam just if they teach all of the classes that it still has"
    with scenarios {
  fates = [each(ClassFate.all), each(ClassFate.all)]
  with_server(() => {
    (officer, tess) = set_up_school()
    form = form_for_two("art", "maths")
    path = "/exams/{tess.post("/exams", form).text_at("id")}"
    for at, class in ["art", "maths"] {
      match fates[at] {
        :kept => {}
        :given_away => _ = put_class(officer, class, [], ["ann"])
        :removed => _ = officer.delete("/classes/{class}")
      }
    }

    statuses = [tess.put(path, form).status(), tess.delete(path).status()]
    expect statuses
      == if not fates.has(:kept) {
        [404, 404]
      } else if fates.has(:given_away) {
        [403, 403]
      } else {
        [200, 204]
      }
  })
}

const monday = "2035-06-04"
const tuesday = "2035-06-05"
const wednesday = "2035-06-06"

// Sets the school's clock to this long after the start of that Monday, and logs in the officer and
// Tess.
fn skip_to(since_midnight: Duration) -> (TestClient, TestClient) {
  midnight = time.parse("2035-06-04T00:00:00+01:00") else panic("that isn't a time")
  scenarios.move_clock(midnight + since_midnight - Clock.now())
  (log_in("officer"), log_in("tess"))
}

fn form_of(requests: [Text], minutes: Int = 60) -> Text {
  "\{\"title\":\"A test\",\"minutes\":{minutes},\"requests\":[{requests.join(",")}]}"
}

fn at_nine(class: Str, date: Str) -> Text { request_form(class, "09:00", date) }

// Tess teaches the classes x (pupil a), y (b) and z (a and c). Returns the officer, and the path of
// her exam, which is for x on Monday and y on Tuesday.
fn set_up_week() -> (TestClient, Text) {
  officer = log_in("officer")
  tess = add_teacher(officer, "tess")
  _ = officer.put("/rooms/hall", `{"seats":100}`)
  for date in [monday, tuesday, wednesday] { _ = put_day(officer, date) }
  for id in ["a", "b", "c"] { _ = put_pupil(officer, id) }
  _ = put_class(officer, "x", [tess], ["a"])
  _ = put_class(officer, "y", [tess], ["b"])
  _ = put_class(officer, "z", [tess], ["a", "c"])
  exam = log_in("tess").post("/exams", form_of([at_nine("x", monday), at_nine("y", tuesday)]))
  (officer, "/exams/{exam.text_at("id")}")
}

// Returns lines such as "a 2035-06-04 09:00-10:00 v1".
fn sittings_in(report: Reply) -> List<Text> {
  json.decode<reports.ExamReport>(report.body).sittings
    .map(line => "{line.pupil} {line.date} {line.start}-{line.end} v{line.version}")
}

fn versions_and_copies(report: Reply) -> (Int, Int) {
  expect report.status() == 200
  (report.int_at("versions_needed"), report.int_at("copies_needed"))
}

fn until(last_day: Str, form: Str) -> Text { form.replace("]", "],\"last_day\":\"{last_day}\"") }

fn rebook(client: TestClient, path: Str) -> Reply { client.post("{path}/rebook", "") }

data Printout is json.Json { entries: List<PrintedEntry> }
data PrintedEntry { start: Text, end: Text, room: Text, activity: Text }

// Returns lines such as "09:00-10:00 hall sitting".
fn lines_of(timetable: Reply) -> List<Text> {
  entries = json.decode<Printout>(timetable.body).entries
  entries.map(entry => "{entry.start}-{entry.end} {entry.room} {entry.activity}")
}

fn put_limits(client: TestClient, rest: Int, daily: Int, path: Str = "/limits") -> Reply {
  client.put(path, json.object().put("rest_minutes", rest).put("daily_minutes", daily).finish())
}

// Ann, who has 20% extra time, takes maths and art, and Bo takes art. Tess teaches only maths.
// There are three rooms, and exams can be held on Monday and Tuesday. Returns the officer.
fn set_up_mocks() -> TestClient {
  officer = log_in("officer")
  for room in ["gym", "hall", "lab"] { _ = officer.put("/rooms/{room}", `{"seats":30}`) }
  for date in [monday, tuesday] { _ = put_day(officer, date) }
  for (id, percent) in [("ann", 20), ("bo", 0)] { _ = put_pupil(officer, id, percent) }
  _ = put_class(officer, "maths", [add_teacher(officer, "tess")], ["ann"])
  _ = put_class(officer, "art", [], ["ann", "bo"])
  officer
}

fn request_mock(officer: TestClient, class: Str, at: Str, date: Str = monday) -> Reply {
  officer.post("/exams", exam_form(class, at, date: date))
}

fn path_of(exam: Reply) -> Text { "/exams/{exam.text_at("id")}" }

// Returns lines such as "09:00-10:00 sitting".
fn times_of(officer: TestClient, pupil: Str) -> List<Text> {
  entries = json.decode<Printout>(officer.get("/pupils/{pupil}/timetable").body).entries
  entries.map(entry => "{entry.start}-{entry.end} {entry.activity}")
}

fn away_path(pupil: Str = "ann", date: Str = monday) -> Text { "/pupils/{pupil}/away/{date}" }

// `times` is such as "09:00-10:20".
fn put_away(client: TestClient, times: Str, pupil: Str = "ann", date: Str = monday) -> Reply {
  client.put(
    away_path(pupil, date),
    json.object().put("start", times[..5]).put("end", times[6..]).finish(),
  )
}

// Each room has 30 seats, and the only exam day is Monday. Each class is its id and its pupils, who
// have no extra time. Returns the officer.
fn set_up_monday(
  room_ids: [Str],
  members: [(Str, List<Text>)],
  closes: Str = "13:00",
) -> TestClient {
  officer = log_in("officer")
  for id in room_ids { _ = officer.put("/rooms/{id}", `{"seats":30}`) }
  _ = put_day(officer, monday, closes: closes)
  for (class, pupil_ids) in members {
    for id in pupil_ids { _ = put_pupil(officer, id) }
    _ = put_class(officer, class, [], pupil_ids)
  }

  officer
}

// Each request is a class and its time on Monday.
fn monday_form(minutes: Int, requests: [(Str, Str)]) -> Text {
  form_of(requests.map(((class, at)) => request_form(class, at, monday)), minutes)
}

fn request_on_monday(officer: TestClient, minutes: Int, class: Str, at: Str) -> Text {
  path_of(officer.post("/exams", monday_form(minutes, [(class, at)])))
}

// Here a customer is one teacher.
fn set_up_customer(name: Str) -> Customer {
  officer = log_in("officer")
  id = add_teacher(officer, name)
  (teacher, spare) = (log_in(name), log_in(name))
  _ = officer.put("/rooms/hall", `{"seats":2}`)
  _ = put_day(officer, "2027-03-02")
  _ = put_pupil(officer, "{name}-1")
  _ = put_pupil(officer, "{name}-2", 25)
  _ = put_class(officer, "{name}-class", [id], ["{name}-1", "{name}-2"])
  _ = put_class(officer, "{name}-set", [id], ["{name}-2"])
  exam = teacher.post("/exams", exam_form("{name}-set")).text_at("id")
  _ = teacher.put("/exams/{exam}", form_for_two("{name}-set", "{name}-class"))
  _ = rebook(teacher, "/exams/{exam}")
  _ = teacher.post("/exams", form_for_two("{name}-set", "{name}-class"))
  _ = put_limits(officer, 10, 300)
  _ = put_limits(officer, 20, 200, "/pupils/{name}-2/limits")
  _ = put_away(officer, "09:00-09:20", "{name}-1", "2027-03-02")
  Customer {
    people: [teacher],
    staff: [officer],
    staff_only: [
      "/teachers/*",
      "/pupils",
      "PUT /limits",
      "PUT DELETE /rooms/*",
      "PUT DELETE /pupils/*",
      "PUT DELETE /classes/*",
      "/days/:date/*",
    ],
    leavers: [(spare, spare.new_request("POST", "/logout", ""))],
  }
}

test "each route keeps teachers to their own classes" with scenarios {
  set_time_limit(5m)
  access_test.run(with_server, set_up_customer)
}

// Returns the officer, Tess and Mo. Mo teaches only Di, who has an exam at nine on Tuesday.
fn set_up_outsider() -> (TestClient, TestClient, TestClient) {
  (officer, tess) = set_up_school()
  _ = put_pupil(officer, "di")
  _ = put_class(officer, "music", [add_teacher(officer, "mo")], ["di"])
  mo = log_in("mo")
  expect mo.post("/exams", exam_form("music")).status() == 201
  (officer, tess, mo)
}

// Bo sits an exam, and is Bo Green with no extra time in one world, and this in the other.
fn change_bo_secretly(edit worlds: two_worlds.Worlds, form: Str) {
  (officer, tess, mo) = set_up_outsider()
  _ = tess.post("/exams", exam_form("maths", date: "2027-03-03"))
  _ = worlds.secretly_either(
    owner: officer,
    outsiders: [mo, anonymous()],
    () => officer.put("/pupils/bo", `{"name":"Bo Green","extra_time_percent":0}`),
    () => officer.put("/pupils/bo", form),
  )
  worlds.also_get(["/pupils/bo/timetable", "/days/2027-03-03/timetable"])
}

test "a teacher can't learn the name of a pupil they don't teach" with scenarios {
  set_time_limit(5m)
  two_worlds.run(
    with_server,
    worlds => change_bo_secretly(edit worlds, `{"name":"Bo White","extra_time_percent":0}`),
  )
}

// Rooms are shared, so the room that a teacher's exam is given shows when another is still in use.
test "a teacher can't learn of another pupil's extra time, except by competing for a room"
    with scenarios {
  set_time_limit(5m)
  two_worlds.run(
    with_server,
    worlds => change_bo_secretly(edit worlds, `{"name":"Bo Green","extra_time_percent":50}`),
    except: ["POST /exams", "PUT /exams/:id"],
  )
}

test "a teacher can't learn the limits of a pupil they don't teach" with scenarios {
  set_time_limit(5m)
  two_worlds.run(with_server, worlds => {
    (officer, _, mo) = set_up_outsider()
    _ = worlds.secretly_either(
      owner: officer,
      outsiders: [mo, anonymous()],
      () => put_limits(officer, 10, 300, "/pupils/bo/limits"),
      () => put_limits(officer, 20, 200, "/pupils/bo/limits"),
    )
    worlds.also_get(["/pupils/bo/limits"])
  })
}

test "a teacher can't learn when a pupil they don't teach is away" with scenarios {
  set_time_limit(5m)
  two_worlds.run(with_server, worlds => {
    (officer, _, mo) = set_up_outsider()
    _ = worlds.secretly_either(
      owner: officer,
      outsiders: [mo, anonymous()],
      () => put_away(officer, "09:00-10:00", "bo", "2027-03-02"),
      () => put_away(officer, "13:00-15:00", "bo", "2027-03-02"),
    )
    worlds.also_get(["/pupils/bo/timetable"])
  })
}

test "a teacher can't learn the title of an exam that none of their pupils sits" with scenarios {
  set_time_limit(5m)
  two_worlds.run(with_server, worlds => {
    (_, tess, mo) = set_up_outsider()
    _ = worlds.secretly_either(
      owner: tess,
      outsiders: [mo, anonymous()],
      () => tess.post("/exams", exam_form("maths").replace("maths test", "Fractions")),
      () => tess.post("/exams", exam_form("maths").replace("maths test", "Triangles")),
    )
  })
}

// This fails if a generated request breaks a rule in state.stet, causes a panic or gets a 500.
test "no sequence of requests breaks a rule" (seed: request_search.Seed) with scenarios {
  request_search.run(with_server, seed, set_up_customer)
}
