// Books the largest season that the quotas allow on the built server, rebooks one of its exams,
// replaces a hall, changes the limits, deletes an exam, marks a pupil away, checks that it's still
// there after a kill, and goes over the quota of entries. It's run in an empty folder, with the
// program's path in PROGRAM, a free port in PORT, and its address in URL.
import exec
import json { Json }
import settings
import web

data Login is Json { name: Text, password: Text }
data Session is Json { token: Text }
data Class is Json { teachers: List<Text>, pupils: List<Text> }
data Request { class: Text, date: Text, start: Text }
data Exam is Json { title: Text, minutes: Int, requests: List<Request> }
data Report is Json { id: Text, versions_needed: Int, copies_needed: Int }
data Change is Json { changed_pupils: List<Text> }

const password = "a long password"
const pupil_count = 5_000

// Starts the server, and waits until it says that it's ready.
fn start() -> exec.Child {
  program = settings.program("PROGRAM") else panic("PROGRAM isn't set")
  options = exec.Start {
    output: :pipe,
    error: :inherit,
    overrides: exec.any_environment(),
    settings: [
      exec.EnvVar { name: "OFFICER_NAME", value: "officer" },
      exec.EnvVar { name: "OFFICER_PASSWORD", value: password },
    ],
  }

  :started(server) = exec.start(program, options) else panic("the server didn't start")
  if Exec.stream(server, :output)?.next() is none { panic("the server didn't start") }
  server
}

fn put(api: web.Client, path: Url, body: Str) {
  _ = api.request(path, web.Request { method: "PUT", body: :bytes("application/json", body) })
}

fn set_up_school(api: web.Client) {
  for room in 0..200 {
    put(api, "/rooms/{room}", if room < 3 { `{"seats":2000}` } else { `{"seats":30}` })
  }

  for day in 10..=20 {
    put(api, "/days/2199-06-{day}", `{"opens":"09:00","closes":"16:00"}`)
  }

  for pupil in 0..pupil_count {
    percent = if pupil % 10 == 0 { 25 } else { 0 }
    put(
      api,
      "/pupils/{pupil}",
      json.object().put("name", "Ann").put("extra_time_percent", percent).finish(),
    )
  }

  put(api, "/classes/all", json.encode(Class {
    teachers: [],
    pupils: List.filled_by(pupil_count, pupil => "{pupil}"),
  }))
}

// Every day gets two exams at the same time, so every pupil has ten clashes.
fn request_exam(api: web.Client, number: Int) -> Report {
  request = Request { class: "all", date: "2199-06-{10 + number / 2}", start: "09:00" }
  api.post_json<Report>("/exams", json.encode(Exam {
    title: "Paper {number}",
    minutes: 90,
    requests: [request],
  }))
}

// While its day is too short for them, those with extra time get a second version on the next.
fn rebook_last_exam(api: web.Client, id: Str) {
  put(api, "/days/2199-06-19", `{"opens":"09:00","closes":"12:30"}`)
  put(api, "/days/2199-06-19", `{"opens":"09:00","closes":"16:00"}`)
  before = json.decode<Report>(api.get("/exams/{id}").body)
  reply = api.request("/exams/{id}/rebook", web.Request { method: "POST" })
  after = json.decode<Report>(reply.body)
  if (before.versions_needed, after.versions_needed, after.copies_needed) != (2, 1, pupil_count) {
    panic("rebooking should win back the second version")
  }
}

// At one sitting a day, everyone is unplaced for nine exams. Then they're all placed again, and
// those with extra time are supervised through their rest.
fn change_limits(api: web.Client) {
  for daily_minutes in [1, 1_440] {
    body = json.object().put("rest_minutes", 20).put("daily_minutes", daily_minutes).finish()
    reply =
      api.request("/limits", web.Request { method: "PUT", body: :bytes("application/json", body) })
    if json.decode<Change>(reply.body).changed_pupils.size != pupil_count {
      panic("these limits should change everyone's timetable")
    }
  }
}

fn mark_away(api: web.Client) {
  body = `{"start":"09:00","end":"09:30"}`
  reply = api.request("/pupils/0/away/2199-06-10", web.Request {
    method: "PUT",
    body: :bytes("application/json", body),
  })

  if json.decode<Change>(reply.body).changed_pupils != ["0"] {
    panic("time away should change just that pupil's timetable")
  }
}

// This takes a seat from 2,000 pupils in every exam. A classroom goes first, to stay within the
// quota.
fn replace_hall(api: web.Client, id: Str) {
  before = json.decode<Report>(api.get("/exams/{id}").body)
  _ = api.request("/rooms/3", web.Request { method: "DELETE" })
  put(api, "/rooms/spare", `{"seats":2000}`)
  _ = api.request("/rooms/0", web.Request { method: "DELETE" })
  if json.decode<Report>(api.get("/exams/{id}").body) != before {
    panic("an empty hall should take the old one's pupils")
  }
}

// The exam that's deleted is what supervises everyone before the next.
fn delete_exam(api: web.Client, id: Str, next_id: Str) {
  _ = api.request("/exams/{id}", web.Request { method: "DELETE" })
  next = json.decode<Report>(api.get("/exams/{next_id}").body)
  if next.versions_needed != 1 or next.copies_needed != pupil_count {
    panic("deleting an exam should cost the next no sitting or version")
  }
}

// Twenty exams for everyone are as many entries as a school may have.
fn exceed_entry_quota(api: web.Client) {
  put(api, "/classes/one", json.encode(Class { teachers: [], pupils: ["0"] }))
  request = Request { class: "one", date: "2199-06-20", start: "09:00" }
  body = json.encode(Exam { title: "One more", minutes: 60, requests: [request] })
  post = web.Request { method: "POST", body: :bytes("application/json", body) }
  :response(refusal) = api.send("/exams", post) else panic("the server didn't reply")
  if refusal.status != 409
      or json.parse(refusal.body).at("error").text() != "over_quota"
      or json.parse(api.get("/exams").body).at("exams").items().count() != 20 {
    panic("one more entry should be refused, and change nothing")
  }

  _ = api.request("/pupils/1", web.Request { method: "DELETE" })
  if api.request("/exams", post).status != 201 {
    panic("removing a pupil should free their entries")
  }
}

fn main() {
  url = settings.url("URL") else panic("URL isn't set")
  var api = web.Client { site: web.site(url), timeout: 2m }, server = start()
  token = api.post_json<Session>("/login", json.encode(Login { name: "officer", password })).token
  api.auth = web.bearer_from_secret(copy token, url)

  set_up_school(api)
  var ids = List<Text>()
  for number in 0..20 {
    report = request_exam(api, number)
    ids.push(report.id)
    if report.versions_needed != 1 or report.copies_needed != pupil_count {
      panic("one version should be enough for everyone")
    }

    if number == 19 { rebook_last_exam(api, report.id) }
  }

  replace_hall(api, ids[19])
  change_limits(api)
  delete_exam(api, ids[2], ids[3])
  mark_away(api)
  timetable = api.get("/pupils/0/timetable").body
  _ = exec.stop(server, :kill, 0s)
  server = start()
  if api.get("/pupils/0/timetable").body != timetable { panic("the timetable has changed") }

  _ = request_exam(api, 2)
  exceed_entry_quota(api)
  if exec.stop(server, :term, 10s) is not :exited(0) { panic("the server didn't stop cleanly") }
}
