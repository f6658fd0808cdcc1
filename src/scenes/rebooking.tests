// Asking for a better plan.
import tasks
import server/scenarios { TestClient, anonymous, kill, start }
import ./schools { set_up_maths_and_art, set_up_school, set_up_week }
import ./steps {
  add_teacher, ask, exam_form, log_in, monday, path_of, put_class, put_pupil, put_room, rebook,
  request_exam, sittings_in, skip_to, tuesday, versions_and_copies, with_server,
}

with scenarios

// Six of Tess's pupils are booked while the only room has two seats. Returns the officer, Tess and
// the exam's path.
fn set_up_cramped_exam() -> (TestClient, TestClient, Text) {
  officer = set_up_school(
    [("x", ["a", "b", "c", "d", "e", "f"])],
    rooms: ["lab"],
    seats: 2,
    closes: "16:00",
    tess_teaches: ["x"],
  )
  tess = log_in("tess")
  (officer, tess, path_of(request_exam(tess, "x")))
}

test "a hall that's added saves versions, once the teacher asks" {
  with_server(() => {
    (officer, tess, path) = set_up_cramped_exam()
    cramped = tess.get(path).body
    same = rebook(tess, path)
    expect versions_and_copies(same) == (3, 6) and same.body == cramped

    _ = put_room(officer, "hall", 100)
    expect tess.get(path).body == cramped
    better = rebook(tess, path)
    expect versions_and_copies(better) == (1, 6)
    expect sittings_in(better).all(line => line.contains("09:00-10:00"))

    kill()
    start([])
    expect tess.get(path).body == better.body
  })
}

test "a plan that's different, but needs as many versions, isn't kept" {
  with_server(() => {
    (officer, tess, path) = set_up_cramped_exam()
    _ = put_room(officer, "hall", 100)
    in_hall = rebook(tess, path).body
    _ = put_room(officer, "classroom", 6)
    expect rebook(tess, path).body == in_hall

    kill()
    start([])
    expect tess.get(path).body == in_hall
  })
}

test "rebooking wins back the version that a removed exam had cost" {
  with_server(() => {
    officer = set_up_school(
      [("maths", ["ann"]), ("art", ["ann", "bo"])],
      seats: 20,
      days: [monday, tuesday],
      closes: "10:30",
      extra_time: [("ann", 20)],
    )
    _ = put_room(officer, "hall", 100)
    maths = path_of(request_exam(officer, "maths"))
    art = path_of(request_exam(officer, "art"))
    on_two_days: List<Text> = ["bo {monday} 09:00-10:00 v1", "ann {tuesday} 09:00-10:12 v2"]
    expect sittings_in(officer.get(art)) == on_two_days
    expect officer.delete(maths).status() == 204
    expect sittings_in(officer.get(art)) == on_two_days

    better = rebook(officer, art)
    expect versions_and_copies(better) == (1, 2)
    expect sittings_in(better) == ["ann {monday} 09:00-10:12 v1", "bo {monday} 09:00-10:00 v1"]
  })
}

test "rebooking goes ahead when the day that it frees would place another pupil" {
  with_server(() => {
    officer = set_up_school(
      [("history", ["a", "b"]), ("music", ["c"])],
      rooms: ["hall"],
      seats: 1,
      days: [monday, tuesday],
      closes: "10:00",
    )
    history = path_of(request_exam(officer, "history"))
    music = path_of(request_exam(officer, "music", date: tuesday))
    _ = put_room(officer, "hall", 2)
    expect versions_and_copies(officer.get(history)) == (2, 2)
    expect officer.get(music).text_at("unplaced.0.pupil") == "c"

    expect sittings_in(rebook(officer, history))
      == ["a {monday} 09:00-10:00 v1", "b {monday} 09:00-10:00 v1"]
    expect sittings_in(officer.get(music)) == ["c {tuesday} 09:00-10:00 v1"]
  })
}

test "rebooking an exam that has begun keeps what's been sat, and its version" {
  time_of_day = each(9h, 16h)
  with_server(() => {
    (officer, tess, path) = set_up_week()
    _ = put_room(officer, "hall", 1)
    form = exam_form([ask("x"), ask("y", date: tuesday), ask("z", date: tuesday)])
    expect sittings_in(officer.put(path, form))
      == ["a {monday} 09:00-10:00 v2", "b {tuesday} 09:00-10:00 v1", "c {tuesday} 10:00-11:00 v3"]
    _ = put_room(officer, "hall", 100)

    skip_to(time_of_day)
    expect sittings_in(rebook(tess, path))
      == ["a {monday} 09:00-10:00 v2", "b {tuesday} 09:00-10:00 v1", "c {tuesday} 09:00-10:00 v1"]
  })
}

test "rebooking is for whoever may change the exam" {
  with_server(() => {
    (officer, tess) = set_up_maths_and_art()
    _ = put_class(officer, "music", [], ["bo"])
    _ = add_teacher(officer, "mo")
    path = path_of(officer.post("/exams", exam_form([ask("art"), ask("music", "11:00")])))
    expect rebook(officer, "/exams/unknown").status() == 404
    expect rebook(log_in("mo"), path).status() == 404
    expect rebook(tess, path).status() == 403
    expect rebook(anonymous(), path).status() == 401

    _ = officer.delete("/classes/music")
    expect rebook(tess, path).status() == 200
  })
}

test "a pupil who enrolls while their exam is being rebooked is in the new plan" {
  with_server(() => {
    (officer, _, path) = set_up_cramped_exam()
    _ = put_room(officer, "hall", 100)
    _ = put_pupil(officer, "g")
    seven: List<Text> = ["a", "b", "c", "d", "e", "f", "g"]
    replies = simulate(only: [], () => tasks.map_index(3, at => {
      if at == 0 { put_class(officer, "x", [], seven) } else { rebook(officer, path) }
    }))

    expect replies.all(reply => reply.status() == 200)
    expect versions_and_copies(officer.get(path)) == (1, 7)
  })
}

test "a plan that only places more pupils isn't kept, but a new limit on waiting gets it" {
  with_server(() => {
    officer = set_up_school(
      [("oral", ["cy"]), ("art", ["ann", "bo"])],
      rooms: ["hall"],
      closes: "10:30",
      extra_time: [("bo", 50)],
    )
    oral = path_of(request_exam(officer, "oral", minutes: 30))
    art = request_exam(officer, "art")
    expect sittings_in(art) == ["ann {monday} 09:30-10:30 v1"]
    expect art.json_at("unplaced") == `[{"pupil":"bo","reason":"no_room"}]`

    expect officer.delete(oral).status() == 204
    expect officer.get(path_of(art)).body == art.body
    expect rebook(officer, path_of(art)).body == art.body
    expect sittings_in(officer.put(path_of(art), exam_form([ask("art")], max_wait: 30)))
      == ["ann {monday} 09:00-10:00 v1", "bo {monday} 09:00-10:30 v1"]
  })
}
