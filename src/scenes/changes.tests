// What a change to the pupils, classes, rooms, days or exams keeps of the timetable.
import server/scenarios { TestClient }
import ./schools { set_up_maths_and_art, set_up_school }
import ./steps {
  ask, exam_form, monday, path_of, put_class, put_day, put_pupil, put_room, rebook, request_exam,
  sittings_in, timetable_of, tuesday, versions_and_copies, with_server,
}

with scenarios

// Ann and Bo sit an exam in the hall at nine. There's nowhere for both Cy and Di to wait, so they
// get a second version there at eleven.
fn set_up_two_versions() -> TestClient {
  (officer, _) = set_up_maths_and_art()
  _ = put_room(officer, "hall", 30)
  _ = put_room(officer, "lab", 1)
  _ = put_pupil(officer, "di")
  _ = put_class(officer, "art", [], ["cy", "di"])
  expect officer.post("/exams", exam_form([ask("maths"), ask("art", "11:00")]))
      .int_at("versions_needed")
    == 2
  officer
}

test "a pupil who is given extra time stays with their class, and doesn't wait" {
  with_server(() => {
    officer = set_up_two_versions()
    _ = put_pupil(officer, "di", 25)
    expect timetable_of(officer, "di", with_rooms: true) == ["11:00-12:15 hall sitting"]
  })
}

test "a pupil who enrolls late sits with their class, though no room is empty" {
  with_server(() => {
    officer = set_up_two_versions()
    _ = officer.delete("/rooms/lab")
    _ = put_pupil(officer, "ed")
    _ = put_class(officer, "art", [], ["cy", "di", "ed"])
    expect timetable_of(officer, "ed", with_rooms: true) == ["11:00-12:00 hall sitting"]
  })
}

test "pupils move as days and rooms are removed, until they're unplaced" {
  with_server(() => {
    (officer, tess) = set_up_maths_and_art()
    path = path_of(request_exam(tess, "art"))
    for (removed, field, value) in [
      ("/rooms/hall", "sittings.1.room", "lab"),
      ("/days/{monday}", "sittings.1.date", tuesday),
      ("/rooms/lab", "unplaced.1.reason", "no_room"),
      ("/days/{tuesday}", "unplaced.1.reason", "no_day_left"),
    ] {
      expect officer.delete(removed).status() == 204
      expect tess.get(path).text_at(field) == value
    }
  })
}

test "removing a pupil or a class cancels their sittings" {
  with_server(() => {
    (officer, tess) = set_up_maths_and_art()
    path = path_of(tess.post("/exams", exam_form([ask("art"), ask("maths", "11:00")])))
    expect officer.delete("/pupils/ann").status() == 204
    expect tess.get(path).int_at("copies_needed") == 2

    expect officer.delete("/classes/art").status() == 204
    left = tess.get(path)
    expect left.int_at("copies_needed") == 1 and left.text_at("sittings.0.pupil") == "bo"
    expect left.int_at("unplaced.size") == 0
    expect officer.get("/pupils/cy/timetable").int_at("entries.size") == 0
  })
}

test "a pupil who changes class sits with the new one" {
  is_old_class_removed = each(false, true)
  with_server(() => {
    (officer, _) = set_up_maths_and_art()
    _ = put_class(officer, "art", [], ["cy"])
    _ = officer.post("/exams", exam_form([ask("maths"), ask("art", "11:00", tuesday)]))

    _ = put_class(officer, "art", [], ["bo", "cy"])
    _ = if is_old_class_removed {
      officer.delete("/classes/maths")
    } else {
      put_class(officer, "maths", [], ["ann"])
    }

    expect officer.get("/pupils/bo/timetable").text_at("entries.0.date") == tuesday
    expect timetable_of(officer, "bo", with_rooms: true) == ["11:00-12:00 hall sitting"]
  })
}

type Cancellation = deleted | left_class | moved

// Ann sits oral at eleven, and that keeps her from her class's art and bio. Returns the officer,
// and the paths of those three exams.
fn set_up_three_clashes(oral_minutes: Int) -> (TestClient, Text, Text, Text) {
  officer = set_up_school(
    [("oral", ["ann"]), ("art", ["ann", "bo"]), ("bio", ["ann", "cy"])],
    rooms: ["gym", "hall", "lab"],
  )
  oral = path_of(request_exam(officer, "oral", "11:00", minutes: oral_minutes))
  art = path_of(request_exam(officer, "art", "10:30"))
  bio = path_of(request_exam(officer, "bio", "10:00", minutes: 120))
  (officer, oral, art, bio)
}

test "a pupil keeps their other sittings and versions when one exam is taken from their day" {
  (cancellation, has_tuesday) = each(
    (Cancellation.deleted, false),
    (Cancellation.left_class, false),
    (Cancellation.deleted, true),
    (Cancellation.moved, true),
  )
  with_server(() => {
    (officer, oral, art, bio) = set_up_three_clashes(30)
    if has_tuesday { _ = put_day(officer, tuesday, closes: "13:00") }
    expect timetable_of(officer, "ann")
      == ["09:00-11:00 sitting", "11:00-11:30 sitting", "11:30-12:30 sitting"]
    others = ["bo", "cy"].map(id => officer.get("/pupils/{id}/timetable").body)

    _ = match cancellation {
      :deleted => officer.delete(oral)
      :left_class => put_class(officer, "oral", [], [])
      :moved => officer.put(oral, exam_form([ask("oral", "11:00", tuesday)], minutes: 30))
    }

    for exam in [art, bio] {
      expect versions_and_copies(officer.get(exam)) == (1, 2)
      expect sittings_in(officer.get(exam)).all(line => line.contains(monday))
    }

    expect ["bo", "cy"].map(id => officer.get("/pupils/{id}/timetable").body) == others
  })
}

test "a pupil goes back to their class's time once the clash is deleted" {
  with_server(() => {
    officer =
      set_up_school([("maths", ["ann"]), ("art", ["ann", "bo"])], rooms: ["gym", "hall", "lab"])
    maths = path_of(request_exam(officer, "maths"))
    art = path_of(request_exam(officer, "art"))
    expect timetable_of(officer, "ann") == ["09:00-10:00 sitting", "10:00-11:00 sitting"]
    expect officer.delete(maths).status() == 204
    expect timetable_of(officer, "ann") == ["09:00-10:00 sitting"]
    expect versions_and_copies(officer.get(art)) == (1, 2)
  })
}

test "a pupil goes back for the one exam where that costs nothing" {
  with_server(() => {
    (officer, oral, art, bio) = set_up_three_clashes(60)
    expect officer.delete(oral).status() == 204
    expect timetable_of(officer, "ann") == ["10:00-12:00 sitting", "12:00-13:00 sitting"]
    for exam in [art, bio] { expect versions_and_copies(officer.get(exam)) == (1, 2) }
  })
}

test "classmates who go back together don't wait for each other" {
  with_server(() => {
    officer = set_up_school([("both", ["ann", "di"])])
    oral = path_of(request_exam(officer, "both", "11:00"))
    _ = request_exam(officer, "both", "10:30")
    _ = request_exam(officer, "both", "10:00", minutes: 120)
    expect timetable_of(officer, "di")[0] == "09:00-11:00 sitting"
    expect officer.delete(oral).status() == 204
    for id in ["ann", "di"] {
      expect timetable_of(officer, id) == ["10:00-12:00 sitting", "12:00-13:00 sitting"]
    }
  })
}

// Returns these exams' sittings and these pupils' timetables, with the rooms left out.
fn times_and_versions(officer: TestClient, exam_paths: [Text], pupil_ids: [Str]) -> List<Text> {
  exam_paths.flat_map(path => sittings_in(officer.get(path)).sorted())
    + pupil_ids.flat_map(id => timetable_of(officer, id))
}

test "pupils who lose their seats to a removed or smaller room only change rooms" {
  is_deleted = each(true, false)
  with_server(() => {
    officer =
      set_up_school([("x", ["ann", "bo"]), ("y", ["cy"])], extra_time: [("ann", 25), ("cy", 25)])
    art = path_of(request_exam(officer, "x", "11:30"))
    bio = path_of(
      officer.post("/exams", exam_form([ask("y", "11:00"), ask("x", "09:30")], minutes: 120))
    )
    first_sittings = ["ann", "cy"].map(id => timetable_of(officer, id, with_rooms: true)[0])
    expect first_sittings == ["09:00-11:30 lab sitting", "09:00-11:30 lab sitting"]
    before = times_and_versions(officer, [art, bio], ["ann", "bo", "cy"])
    others = [art, "/pupils/bo/timetable"].map(path => officer.get(path).body)

    _ = put_room(officer, "new", 30)
    _ = if is_deleted { officer.delete("/rooms/lab") } else { put_room(officer, "lab", 1) }

    expect times_and_versions(officer, [art, bio], ["ann", "bo", "cy"]) == before
    expect [art, "/pupils/bo/timetable"].map(path => officer.get(path).body) == others
    in_new_room = ["ann", "cy"].count(id => {
      timetable_of(officer, id, with_rooms: true)[0] == "09:00-11:30 new sitting"
    })

    expect in_new_room == if is_deleted { 2 } else { 1 }
  })
}

test "less extra time takes a pupil back to the requested time, even on another version" {
  with_server(() => {
    officer = set_up_school([("both", ["ann", "bo"])], rooms: ["gym", "hall", "lab"], extra_time: [
      ("ann", 25),
      ("bo", 25),
    ])
    _ = request_exam(officer, "both", "11:00")
    art = request_exam(officer, "both", "12:00")
    expect sittings_in(art) == ["ann {monday} 09:45-11:00 v1", "bo {monday} 09:45-11:00 v1"]
    bo = officer.get("/pupils/bo/timetable").body

    _ = put_pupil(officer, "ann", 0)
    expect timetable_of(officer, "ann") == ["11:00-12:00 sitting", "12:00-13:00 sitting"]
    apart = officer.get(path_of(art))
    expect sittings_in(apart) == ["bo {monday} 09:45-11:00 v1", "ann {monday} 12:00-13:00 v2"]
    expect officer.get("/pupils/bo/timetable").body == bo
    expect rebook(officer, path_of(art)).body == apart.body
  })
}

test "a version keeps its number when an earlier one is no longer needed" {
  with_server(() => {
    officer = set_up_school([("a", ["ann"]), ("b", ["bo"]), ("c", ["cy"])], rooms: ["hall"])
    maths = officer.post("/exams", exam_form([ask("a"), ask("b", "10:30"), ask("c", "12:00")]))
    expect sittings_in(maths)
      == ["ann {monday} 09:00-10:00 v1", "bo {monday} 10:30-11:30 v2", "cy {monday} 12:00-13:00 v3"]

    _ = officer.delete("/pupils/bo")
    left = officer.get(path_of(maths))
    expect left.int_at("versions_needed") == 2
    expect left.json_at("versions") == `[{"version":1,"copies":1},{"version":3,"copies":1}]`
  })
}

test "of the pupils who lose their seats, the one with the most extra time chooses first" {
  with_server(() => {
    officer = set_up_school([("maths", ["ann", "bo"])], rooms: ["hall"])
    maths = path_of(request_exam(officer, "maths"))
    _ = put_pupil(officer, "bo", 25)
    _ = put_room(officer, "booth", 1)
    _ = officer.delete("/rooms/hall")
    expect timetable_of(officer, "bo", with_rooms: true) == ["09:00-10:15 booth sitting"]
    expect sittings_in(officer.get(maths))
      == ["bo {monday} 09:00-10:15 v1", "ann {monday} 10:15-11:15 v2"]
  })
}
