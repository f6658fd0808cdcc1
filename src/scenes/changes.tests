// What a change to the pupils, classes, rooms, days or exams keeps of the timetable.
import server/scenarios
import ./schools { set_up_school }
import ./steps {
  ask, exam_form, monday, path_of, put_pupil, put_room, rebook, request_exam, sittings_in,
  timetable_of, with_server,
}

with scenarios

test "less extra time takes a pupil back to the requested time, even on another version" {
  with_server(() => {
    officer = set_up_school([("both", ["ann", "bo"])], rooms: ["gym", "hall", "lab"], extra_time: [
      ("ann", 25),
      ("bo", 25),
    ])
    _ = request_exam(officer, "both", "11:00")
    art = request_exam(officer, "both", "12:00")
    expect sittings_in(art) == ["ann {monday} 09:45-11:00 v1", "bo {monday} 09:45-11:00 v1"]
    bo = officer.get("/pupils/bo/timetable").body

    _ = put_pupil(officer, "ann", 0)
    expect timetable_of(officer, "ann") == ["11:00-12:00 sitting", "12:00-13:00 sitting"]
    apart = officer.get(path_of(art))
    expect sittings_in(apart) == ["bo {monday} 09:45-11:00 v1", "ann {monday} 12:00-13:00 v2"]
    expect officer.get("/pupils/bo/timetable").body == bo
    expect rebook(officer, path_of(art)).body == apart.body
  })
}

test "a version keeps its number when an earlier one is no longer needed" {
  with_server(() => {
    officer = set_up_school([("a", ["ann"]), ("b", ["bo"]), ("c", ["cy"])], rooms: ["hall"])
    maths = officer.post("/exams", exam_form([ask("a"), ask("b", "10:30"), ask("c", "12:00")]))
    expect sittings_in(maths)
      == ["ann {monday} 09:00-10:00 v1", "bo {monday} 10:30-11:30 v2", "cy {monday} 12:00-13:00 v3"]

    _ = officer.delete("/pupils/bo")
    left = officer.get(path_of(maths))
    expect left.int_at("versions_needed") == 2
    expect left.json_at("versions") == `[{"version":1,"copies":1},{"version":3,"copies":1}]`
  })
}

test "of the pupils who lose their seats, the one with the most extra time chooses first" {
  with_server(() => {
    officer = set_up_school([("maths", ["ann", "bo"])], rooms: ["hall"])
    maths = path_of(request_exam(officer, "maths"))
    _ = put_pupil(officer, "bo", 25)
    _ = put_room(officer, "booth", 1)
    _ = officer.delete("/rooms/hall")
    expect timetable_of(officer, "bo", with_rooms: true) == ["09:00-10:15 booth sitting"]
    expect sittings_in(officer.get(maths))
      == ["bo {monday} 09:00-10:15 v1", "ann {monday} 10:15-11:15 v2"]
  })
}
