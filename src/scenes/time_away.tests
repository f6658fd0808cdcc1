// The time that a pupil spends out of school.
import tasks
import server/scenarios { TestClient, kill, start }
import ./schools { set_up_mocks, set_up_school }
import ./steps {
  ask, away_path, exam_form, log_in, monday, path_of, put_away, put_day, put_pupil, put_room,
  rebook, request_exam, sittings_in, skip_to, timetable_of, tuesday, wednesday, with_server,
}

with scenarios

const changed_ann = `{"changed_pupils":["ann"]}`
const changed_nobody = `{"changed_pupils":[]}`

fn away_of(client: TestClient, pupil: Str) -> Text {
  client.get("/pupils/{pupil}/timetable").json_at("away")
}

test "a pupil sits as soon as they're back, whether the exam or the time away came first" {
  is_exam_first = each(true, false)
  with_server(() => {
    officer = set_up_mocks()
    if is_exam_first { _ = request_exam(officer, "art", "10:00") }
    bo = officer.get("/pupils/bo/timetable").body
    reply = put_away(officer, "09:00-10:20")
    expect reply.status() == 200
    expect reply.body == if is_exam_first { changed_ann } else { changed_nobody }
    expect officer.get("/pupils/bo/timetable").body == bo
    if not is_exam_first { _ = request_exam(officer, "art", "10:00") }

    expect timetable_of(officer, "ann") == ["10:20-11:32 sitting"]
    expect away_of(officer, "ann") == `[{"date":"2035-06-04","start":"09:00","end":"10:20"}]`
    expect timetable_of(officer, "bo") == ["10:00-11:00 sitting"] and away_of(officer, "bo") == "[]"
  })
}

test "a sitting may touch time away, but its extra time may not overlap it" {
  (times, reply, sitting) = each(
    ("09:00-10:00", changed_nobody, "10:00-11:12 sitting"),
    ("11:12-16:00", changed_nobody, "10:00-11:12 sitting"),
    ("11:11-16:00", changed_ann, "09:55-11:07 sitting"),
  )
  with_server(() => {
    officer = set_up_mocks()
    _ = request_exam(officer, "art", "10:00")
    expect put_away(officer, times).body == reply and timetable_of(officer, "ann") == [sitting]
  })
}

test "a pupil who was to be away all day only comes back when the exam is rebooked" {
  with_server(() => {
    officer = set_up_mocks()
    art = path_of(request_exam(officer, "art", "10:00"))
    expect put_away(officer, "00:00-23:59").body == changed_ann
    apart: List<Text> = ["bo {monday} 10:00-11:00 v1", "ann {tuesday} 10:00-11:12 v2"]
    expect sittings_in(officer.get(art)) == apart and sittings_in(rebook(officer, art)) == apart

    expect officer.delete(away_path()).body == changed_nobody and away_of(officer, "ann") == "[]"
    expect sittings_in(rebook(officer, art))
      == ["ann {monday} 10:00-11:12 v1", "bo {monday} 10:00-11:00 v1"]
  })
}

test "a pupil whom time away leaves unplaced is booked once it's shortened" {
  with_server(() => {
    officer = set_up_mocks()
    art = path_of(officer.post("/exams", exam_form([ask("art", "10:00")], last_day: monday)))
    expect put_away(officer, "09:00-16:00").body == changed_ann
    expect officer.get(art).json_at("unplaced") == `[{"pupil":"ann","reason":"no_free_time"}]`

    expect put_away(officer, "09:00-09:30").body == changed_ann
    expect sittings_in(officer.get(art))
      == ["ann {monday} 10:00-11:12 v1", "bo {monday} 10:00-11:00 v1"]
    expect away_of(officer, "ann") == `[{"date":"2035-06-04","start":"09:00","end":"09:30"}]`
  })
}

test "the seat that time away frees goes to an unplaced pupil, who then keeps it" {
  with_server(() => {
    officer = set_up_mocks()
    for room in ["gym", "lab"] { _ = officer.delete("/rooms/{room}") }
    _ = put_room(officer, "hall", 1)
    _ = officer.post("/exams", exam_form([ask("art")], minutes: 300, last_day: monday))
    expect timetable_of(officer, "bo").is_empty()
    expect put_away(officer, "12:00-13:00").json_at("changed_pupils") == `["ann","bo"]`
    expect officer.delete(away_path()).body == changed_nobody
    expect timetable_of(officer, "bo") == ["09:00-14:00 sitting"]
  })
}

test "time away outlasts a restart and saving the pupil or the day, but not removing either" {
  removed = each("/days/2035-06-04", "/pupils/ann")
  with_server(() => {
    officer = set_up_mocks()
    _ = request_exam(officer, "art", "10:00")
    _ = put_away(officer, "11:12-16:00")
    _ = put_away(officer, "07:00-08:00", "bo", tuesday)
    _ = put_pupil(officer, "ann", 25)
    expect timetable_of(officer, "ann") == ["09:55-11:10 sitting"]
    expect away_of(officer, "ann") == `[{"date":"2035-06-04","start":"11:12","end":"16:00"}]`
    ann = officer.get("/pupils/ann/timetable").body

    expect put_day(officer, monday, closes: "15:00").status() == 200
    kill()
    start([])
    expect officer.get("/pupils/ann/timetable").body == ann

    expect officer.delete(removed).status() == 204
    _ = put_day(officer, monday)
    _ = put_pupil(officer, "ann", 25)
    expect away_of(officer, "ann") == "[]" and away_of(officer, "bo").contains(tuesday)
  })
}

test "time away is for the officer, and needs a pupil, an exam day and two times in order" {
  with_server(() => {
    officer = set_up_mocks()
    for (form, field) in [
      (`{"start":"10:00","end":"10:00"}`, "end"),
      (`{"start":"10:00","end":"09:59"}`, "end"),
      (`{"start":"10:00"}`, "end"),
      (`{"start":"08:00","end":"9am"}`, "end"),
      (`{"end":"10:00"}`, "start"),
      (`{"start":"9am","end":"10:00"}`, "start"),
    ] {
      reply = officer.put(away_path(), form)
      expect reply.status() == 400 and reply.text_at("field") == field
    }

    tess = log_in("tess")
    expect put_away(tess, "09:00-10:00").status() == 403
      and tess.delete(away_path()).status() == 403
    for (pupil, date) in [("cy", monday), ("ann", wednesday)] {
      expect put_away(officer, "09:00-10:00", pupil, date).status() == 404
      expect officer.delete(away_path(pupil, date)).status() == 404
    }

    removal = officer.delete(away_path())
    expect removal.status() == 200 and removal.body == changed_nobody
  })
}

test "time away is fixed once its day opens, until the pupil is removed" {
  since_midnight = each(9h, 16h)
  with_server(() => {
    officer = set_up_mocks()
    _ = put_away(officer, "12:00-13:00", date: tuesday)
    _ = put_away(officer, "14:00-15:00")
    skip_to(since_midnight)
    for reply in [
      put_away(officer, "13:00-15:00"),
      officer.delete(away_path()),
      officer.delete(away_path("bo")),
    ] {
      expect reply.status() == 409 and reply.text_at("error") == "day_has_opened"
    }

    expect put_away(officer, "08:00-09:30", date: tuesday).status() == 200
    expect away_of(log_in("tess"), "ann")
      == `[{"date":"2035-06-04","start":"14:00","end":"15:00"},`
        + `{"date":"2035-06-05","start":"08:00","end":"09:30"}]`

    expect officer.delete("/pupils/ann").status() == 204
    _ = put_pupil(officer, "ann")
    expect away_of(officer, "ann") == "[]"
  })
}

test "time away that's entered while an exam is requested and the pupil is saved is respected" {
  with_server(() => {
    officer = set_up_mocks()
    _ = simulate(only: [], () => tasks.map_index(3, at => match at {
      0 => request_exam(officer, "art", "10:00")
      1 => put_away(officer, "11:12-16:00")
      else => put_pupil(officer, "ann", 25)
    }))

    expect timetable_of(officer, "ann") == ["09:55-11:10 sitting"]
  })
}

test "a sitting keeps its version if one that time away has moved supervises it" {
  with_server(() => {
    officer = set_up_school(
      [("maths", ["ann"]), ("both", ["ann", "bo"])],
      rooms: ["gym", "hall", "lab"],
      days: [monday, tuesday],
      closes: "16:00",
    )
    maths = path_of(request_exam(officer, "maths", "10:00"))
    no_waiting = exam_form([ask("both", "10:00")], minutes: 45, max_wait: 0)
    art = path_of(officer.post("/exams", no_waiting))
    bio = path_of(request_exam(officer, "both", "09:15", minutes: 45))
    art_before = officer.get(art).json_at("sittings")

    expect put_away(officer, "09:00-10:15").body == changed_ann
    expect timetable_of(officer, "ann")
      == ["10:15-11:00 sitting", "11:00-11:45 sitting", "11:45-12:45 sitting"]
    expect sittings_in(officer.get(bio)).has("ann {monday} 10:15-11:00 v1")
    expect officer.get(art).json_at("sittings") == art_before
    for exam in [maths, art, bio] { expect officer.get(exam).int_at("versions_needed") == 1 }
  })
}

test "time away costs a sitting that it doesn't overlap, if another version has no room" {
  with_server(() => {
    officer = set_up_school(
      [("early", ["ann", "bo"]), ("late", ["cy", "di", "ed"]), ("art", ["fay"])],
      closes: "12:00",
    )
    maths = path_of(officer.post("/exams", exam_form([ask("early"), ask("late", "11:00")])))
    _ = request_exam(officer, "art")

    expect put_away(officer, "10:30-12:00").body == changed_ann
    expect officer.get(maths).json_at("unplaced") == `[{"pupil":"ann","reason":"no_room"}]`
    expect timetable_of(officer, "bo") == ["09:00-10:00 sitting", "10:00-11:05 supervised_wait"]
  })
}
