// Who may see and change what, and a search of all the routes for a broken rule.
import server/access_test { Customer }
import server/request_search
import server/scenarios { TestClient, anonymous }
import server/two_worlds
import ./schools { set_up_maths_and_art }
import ./steps {
  add_teacher, ask, exam_form, log_in, monday, path_of, put_away, put_class, put_day, put_limits,
  put_pupil, put_room, rebook, request_exam, tuesday, with_server,
}

with scenarios

test "an exam that two teachers share is seen by both, and changed by neither" {
  with_server(() => {
    (officer, tess) = set_up_maths_and_art()
    _ = put_class(officer, "music", [add_teacher(officer, "mo")], ["ann", "bo"])
    form = exam_form([ask("art"), ask("music", "11:00")])
    path = path_of(officer.post("/exams", form))
    for teacher in [tess, log_in("mo")] {
      expect teacher.get(path).json_at("versions") == `[{"version":1,"copies":3}]`
      expect teacher.put(path, exam_form([ask("art")])).status() == 403
      expect teacher.delete(path).status() == 403
    }
  })
}

test "a teacher can still move their exam once one of its classes is removed" {
  with_server(() => {
    (officer, tess) = set_up_maths_and_art()
    path = path_of(tess.post("/exams", exam_form([ask("art"), ask("maths", "11:00")])))
    _ = officer.delete("/classes/maths")
    expect tess.put(path, exam_form([ask("art", "13:00")])).status() == 200
  })
}

type ClassFate = kept | given_away | removed

test "a teacher may change an exam just if they teach all of the classes that it still has" {
  fates = [each(ClassFate.all), each(ClassFate.all)]
  with_server(() => {
    (officer, tess) = set_up_maths_and_art()
    form = exam_form([ask("art"), ask("maths", "11:00")])
    path = path_of(tess.post("/exams", form))
    for at, class in ["art", "maths"] {
      match fates[at] {
        :kept => {}
        :given_away => _ = put_class(officer, class, [], ["ann"])
        :removed => _ = officer.delete("/classes/{class}")
      }
    }

    statuses = [tess.put(path, form).status(), tess.delete(path).status()]
    expect statuses
      == if not fates.has(:kept) {
        [404, 404]
      } else if fates.has(:given_away) {
        [403, 403]
      } else {
        [200, 204]
      }
  })
}

// Here a customer is one teacher.
fn set_up_customer(name: Str) -> Customer {
  officer = log_in("officer")
  id = add_teacher(officer, name)
  (teacher, spare) = (log_in(name), log_in(name))
  _ = put_room(officer, "hall", 2)
  _ = put_day(officer, monday)
  _ = put_pupil(officer, "{name}-1")
  _ = put_pupil(officer, "{name}-2", 25)
  _ = put_class(officer, "{name}-class", [id], ["{name}-1", "{name}-2"])
  _ = put_class(officer, "{name}-set", [id], ["{name}-2"])
  (title, both) = ("{name}-set test", [ask("{name}-set"), ask("{name}-class", "11:00")])
  path = path_of(teacher.post("/exams", exam_form(both[..1], title: title)))
  _ = teacher.put(path, exam_form(both, title: title))
  _ = rebook(teacher, path)
  _ = teacher.post("/exams", exam_form(both, title: title))
  _ = put_limits(officer, 10, 300)
  _ = put_limits(officer, 20, 200, "/pupils/{name}-2/limits")
  _ = put_away(officer, "09:00-09:20", "{name}-1")
  Customer {
    people: [teacher],
    staff: [officer],
    staff_only: [
      "/teachers/*",
      "/pupils",
      "PUT /limits",
      "PUT DELETE /rooms/*",
      "PUT DELETE /pupils/*",
      "PUT DELETE /classes/*",
      "/days/:date/*",
    ],
    leavers: [(spare, spare.new_request("POST", "/logout", ""))],
  }
}

test "each route keeps teachers to their own classes" {
  set_time_limit(5m)
  access_test.run(with_server, set_up_customer)
}

// This fails if a generated request breaks a rule in state.stet, causes a panic or gets a 500.
test "no sequence of requests breaks a rule" (seed: request_search.Seed) {
  request_search.run(with_server, seed, set_up_customer)
}

// Returns the officer, Tess and Mo. Mo teaches only Di, who has an exam at nine on Monday.
fn set_up_outsider() -> (TestClient, TestClient, TestClient) {
  (officer, tess) = set_up_maths_and_art()
  _ = put_pupil(officer, "di")
  _ = put_class(officer, "music", [add_teacher(officer, "mo")], ["di"])
  mo = log_in("mo")
  expect request_exam(mo, "music").status() == 201
  (officer, tess, mo)
}

// Bo sits an exam, and is Bo Green with no extra time in one world, and this in the other.
fn change_bo_secretly(edit worlds: two_worlds.Worlds, form: Str) {
  (officer, tess, mo) = set_up_outsider()
  _ = request_exam(tess, "maths", date: tuesday)
  _ = worlds.secretly_either(
    owner: officer,
    outsiders: [mo, anonymous()],
    () => officer.put("/pupils/bo", `{"name":"Bo Green","extra_time_percent":0}`),
    () => officer.put("/pupils/bo", form),
  )
  worlds.also_get(["/pupils/bo/timetable", "/days/{tuesday}/timetable"])
}

test "a teacher can't learn the name of a pupil they don't teach" {
  set_time_limit(5m)
  two_worlds.run(
    with_server,
    worlds => change_bo_secretly(edit worlds, `{"name":"Bo White","extra_time_percent":0}`),
  )
}

// Rooms are shared, so the room that a teacher's exam is given shows when another is still in use.
test "a teacher can't learn of another pupil's extra time, except by competing for a room" {
  set_time_limit(5m)
  two_worlds.run(
    with_server,
    worlds => change_bo_secretly(edit worlds, `{"name":"Bo Green","extra_time_percent":50}`),
    except: ["POST /exams", "PUT /exams/:id"],
  )
}

test "a teacher can't learn the limits of a pupil they don't teach" {
  set_time_limit(5m)
  two_worlds.run(with_server, worlds => {
    (officer, _, mo) = set_up_outsider()
    _ = worlds.secretly_either(
      owner: officer,
      outsiders: [mo, anonymous()],
      () => put_limits(officer, 10, 300, "/pupils/bo/limits"),
      () => put_limits(officer, 20, 200, "/pupils/bo/limits"),
    )
    worlds.also_get(["/pupils/bo/limits"])
  })
}

test "a teacher can't learn when a pupil they don't teach is away" {
  set_time_limit(5m)
  two_worlds.run(with_server, worlds => {
    (officer, _, mo) = set_up_outsider()
    _ = worlds.secretly_either(
      owner: officer,
      outsiders: [mo, anonymous()],
      () => put_away(officer, "09:00-10:00", "bo"),
      () => put_away(officer, "13:00-15:00", "bo"),
    )
    worlds.also_get(["/pupils/bo/timetable"])
  })
}

test "a teacher can't learn the title of an exam that none of their pupils sits" {
  set_time_limit(5m)
  two_worlds.run(with_server, worlds => {
    (_, tess, mo) = set_up_outsider()
    _ = worlds.secretly_either(
      owner: tess,
      outsiders: [mo, anonymous()],
      () => tess.post("/exams", exam_form([ask("maths")], title: "Fractions")),
      () => tess.post("/exams", exam_form([ask("maths")], title: "Triangles")),
    )
  })
}
