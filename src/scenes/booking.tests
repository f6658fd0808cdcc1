// Requesting an exam, and what its report and the timetables say.
import server/scenarios { kill, start, wait }
import ./schools { set_up_maths_and_art }
import ./steps {
  add_teacher, ask, exam_form, log_in, monday, path_of, put_class, put_day, put_pupil, request_exam,
  timetable_of, tuesday, wednesday, with_server,
}

with scenarios

test "a teacher learns of a clash, and that one version is enough" {
  with_server(() => {
    (_, tess) = set_up_maths_and_art()
    expect request_exam(tess, "maths").status() == 201
    art = request_exam(tess, "art")
    expect art.json_at("versions") == `[{"version":1,"copies":2}]`
    expect art.json_at("clashes")
      == `[{"pupil":"ann","date":"2035-06-04","start":"09:00","end":"10:12"}]`
    expect art.json_at("sittings.1")
      == `{"pupil":"ann","date":"2035-06-04","start":"10:15","end":"11:27","room":"hall","version":1}`

    kill()
    start([])
    expect tess.get(path_of(art)).body == art.body
  })
}

test "a clash that runs into the next day takes a second version" {
  with_server(() => {
    (_, tess) = set_up_maths_and_art()
    _ = request_exam(tess, "maths", minutes: 180)
    art = request_exam(tess, "art", minutes: 180)
    expect art.int_at("versions_needed") == 2 and art.int_at("copies_needed") == 2
    expect art.json_at("versions") == `[{"version":1,"copies":1},{"version":2,"copies":1}]`
  })
}

test "a clash is reported even if extra time would run past midnight" {
  with_server(() => {
    (officer, tess) = set_up_maths_and_art()
    _ = put_day(officer, monday, "18:00", "23:55")
    _ = request_exam(tess, "maths", "22:00")
    art = request_exam(tess, "art", "22:50")
    expect art.json_at("clashes")
      == `[{"pupil":"ann","date":"2035-06-04","start":"22:00","end":"23:12"}]`
  })
}

test "a pupil is unplaced until a day is long enough for their extra time" {
  with_server(() => {
    (officer, tess) = set_up_maths_and_art()
    maths = request_exam(tess, "maths", minutes: 400)
    expect maths.json_at("unplaced") == `[{"pupil":"ann","reason":"no_free_time"}]`

    _ = put_day(officer, monday, closes: "17:00")
    placed = tess.get(path_of(maths))
    expect placed.int_at("unplaced.size") == 0 and placed.text_at("sittings.0.end") == "17:00"
  })
}

test "a gap that only fits from an odd minute isn't blamed on the rooms" {
  with_server(() => {
    (officer, tess) = set_up_maths_and_art()
    _ = officer.delete("/days/{tuesday}")
    _ = put_pupil(officer, "ann", 0)
    _ = request_exam(tess, "maths", minutes: 213)
    art = request_exam(tess, "art", minutes: 207)
    expect art.json_at("unplaced") == `[{"pupil":"ann","reason":"no_free_time"}]`
  })
}

test "the rooms aren't blamed if that odd minute was requested for another day" {
  with_server(() => {
    (officer, tess) = set_up_maths_and_art()
    _ = put_pupil(officer, "ann", 0)
    _ = request_exam(tess, "maths", minutes: 420)
    _ = request_exam(tess, "maths", date: tuesday, minutes: 213)
    art = request_exam(tess, "art", "12:33", minutes: 207)
    expect art.json_at("unplaced") == `[{"pupil":"ann","reason":"no_free_time"}]`
  })
}

test "a request needs the teacher's own class, and a time within an exam day" {
  with_server(() => {
    (officer, tess) = set_up_maths_and_art()
    _ = put_class(officer, "music", [], ["ann"])
    for (form, field) in [
      (exam_form([ask("music")]), "requests[0].class"),
      (exam_form([ask("art", date: wednesday)]), "requests[0].date"),
      (exam_form([ask("art", "08:59")]), "requests[0].start"),
      (exam_form([ask("art", "15:01")]), "requests[0].start"),
      (exam_form([ask("art")], minutes: 0), "minutes"),
      (exam_form([ask("art")], last_day: "2035-06-03"), "last_day"),
    ] {
      expect tess.post("/exams", form).text_at("field") == field
    }

    wait(24h)
    expect request_exam(tess, "art", "14:00").contains("already opened")
  })
}

test "an exam is moved, and then canceled" {
  with_server(() => {
    (_, tess) = set_up_maths_and_art()
    path = path_of(request_exam(tess, "art"))
    moved = tess.put(path, exam_form([ask("art", "13:00", tuesday)]))
    expect moved.text_at("sittings.0.start") == "13:00" and moved.int_at("copies_needed") == 2
    expect tess.get("/exams").text_at("exams.0.first_day") == tuesday
    expect tess.delete(path).status() == 204 and tess.get(path).status() == 404
  })
}

test "timetables show each sitting and supervised wait" {
  with_server(() => {
    (officer, tess) = set_up_maths_and_art()
    for class in ["maths", "art"] {
      _ = tess.post("/exams", exam_form([ask(class)], title: "{class} test"))
    }

    expect timetable_of(tess, "ann", with_rooms: true) == [
      "09:00-10:12 hall sitting",
      "10:12-10:15 hall supervised_wait",
      "10:15-11:27 hall sitting",
    ]
    ann = tess.get("/pupils/ann/timetable")
    expect ann.text_at("entries.2.title") == "art test" and ann.int_at("entries.2.version") == 1

    day = officer.get("/days/{monday}/timetable")
    expect day.int_at("entries.size") == 5 and day.json_at("entries.2.pupils") == `["cy"]`

    _ = add_teacher(officer, "mo")
    expect log_in("mo").get("/pupils/ann/timetable").status() == 404
  })
}
