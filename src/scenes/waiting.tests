// When a class waits to share a version, and when it can sit another exam where it's waiting.
import server/scenarios { Reply, TestClient }
import ./schools { set_up_school }
import ./steps {
  Request, ask, exam_form, monday, path_of, put_class, put_day, put_pupil, put_room, request_exam,
  sittings_in, timetable_of, versions_and_copies, with_server,
}

with scenarios

// The pupils of class a are a0, a1 and so on.
fn full_classes(requests: [Request]) -> List<(Str, List<Text>)> {
  requests.map(each => (each.class[..], List.filled_by(30, number => "{each.class}{number}")))
}

fn sits_as_requested(report: Reply, requests: [Request]) -> Bool {
  lines = sittings_in(report)
  requests.all(each => {
    lines.count(line => line.starts_with(each.class) and line.contains(" {each.start}-")) == 30
  })
}

test "five classes that fit in two rooms get their times, in whatever order they're listed" {
  set_time_limit(5m)
  listed: List<Request> = [
    ask("a"),
    ask("b", "12:00"),
    ask("c", "09:30"),
    ask("d", "10:30"),
    ask("e", "11:00"),
  ]
  with_server(() => {
    officer = set_up_school(full_classes(listed))
    for order in 0..120 {
      var left = copy listed, requests = List<Request>(), choices = order
      while left.size > 0 {
        at = choices % left.size
        choices /= left.size
        requests.push(left.remove(at))
      }

      exam = officer.post("/exams", exam_form(requests))
      expect sits_as_requested(exam, listed)
      if order == 0 { expect exam.int_at("versions_needed") == 3 }
      expect officer.delete(path_of(exam)).status() == 204
    }
  })
}

test "a class waits to share a version, unless that costs another class its time" {
  requests: List<Request> = [ask("a"), ask("b", "14:00"), ask("c", "09:30")]
  with_server(() => {
    officer = set_up_school(full_classes(requests), closes: "16:00")
    three = officer.post("/exams", exam_form(requests))
    expect sits_as_requested(three, requests) and three.int_at("versions_needed") == 2
    expect timetable_of(officer, "b0") == ["14:00-15:00 sitting"]

    two = officer.put(path_of(three), exam_form(requests[..2]))
    expect versions_and_copies(two) == (1, 60)
    expect timetable_of(officer, "b0") == ["09:55-14:00 supervised_wait", "14:00-15:00 sitting"]
  })
}

test "a class still waits when it's only another's wait that would cost a time" {
  requests: List<Request> = [ask("a"), ask("b", "13:00"), ask("c", "09:30"), ask("d", "14:30")]
  with_server(() => {
    officer = set_up_school(full_classes(requests), closes: "16:00")
    exam = officer.post("/exams", exam_form(requests))
    expect sits_as_requested(exam, requests) and exam.int_at("versions_needed") == 2
    expect timetable_of(officer, "d0") == ["13:55-14:30 supervised_wait", "14:30-15:30 sitting"]
  })
}

// Cy and Di wait in the lab from 09:55 until their maths at twelve, and Ed's bio has the hall.
// Returns the officer, and the path of maths.
fn set_up_long_wait(bio_minutes: Int = 115) -> (TestClient, Text) {
  officer = set_up_school([
    ("early", ["a", "b", "c"]),
    ("late", ["cy", "di"]),
    ("bio", ["ed"]),
    ("solo", ["cy"]),
  ])
  maths = path_of(officer.post("/exams", exam_form([ask("early"), ask("late", "12:00")])))
  _ = request_exam(officer, "bio", "10:00", minutes: bio_minutes)
  expect timetable_of(officer, "di", with_rooms: true)[0] == "09:55-12:00 lab supervised_wait"
  (officer, maths)
}

test "a class sits an exam in the room where it's waiting" {
  has_spare_room = each(false, true)
  with_server(() => {
    (officer, maths) = set_up_long_wait()
    if has_spare_room { _ = put_room(officer, "gym", 30) }
    art = path_of(request_exam(officer, "late", "10:30"))
    for id in ["cy", "di"] {
      expect timetable_of(officer, id, with_rooms: true)[..3] == [
        "09:55-10:30 lab supervised_wait",
        "10:30-11:30 lab sitting",
        "11:30-12:00 lab supervised_wait",
      ]
    }

    expect versions_and_copies(officer.get(art)) == (1, 2)
    expect versions_and_copies(officer.get(maths)) == (1, 5)
  })
}

test "a pupil doesn't sit an exam in the room where another is waiting" {
  with_server(() => {
    (officer, _) = set_up_long_wait()
    art = path_of(request_exam(officer, "solo", "10:30"))
    expect officer.get(art).json_at("unplaced") == `[{"pupil":"cy","reason":"no_room"}]`
  })
}

test "a pupil who finishes first goes on waiting in another room, if there is one" {
  is_hall_free = each(false, true)
  with_server(() => {
    (officer, _) = set_up_long_wait(if is_hall_free { 90 } else { 115 })
    _ = put_day(officer, monday, closes: "13:15")
    _ = put_pupil(officer, "di", 25)
    art = officer.get(path_of(request_exam(officer, "late", "10:30")))
    if is_hall_free {
      expect sittings_in(art) == ["cy {monday} 10:30-11:30 v1", "di {monday} 10:30-11:45 v1"]
      expect timetable_of(officer, "cy", with_rooms: true)[2] == "11:30-12:00 hall supervised_wait"
    } else {
      expect art.int_at("unplaced.size") == 2
    }
  })
}

test "a class keeps its wait when a pupil enrolls later, who then loses their time" {
  with_server(() => {
    officer = set_up_school([("a", ["ann", "al"]), ("b", ["bo"]), ("c", [])], closes: "16:00")
    maths =
      path_of(officer.post("/exams", exam_form([ask("a"), ask("b", "14:00"), ask("c", "09:30")])))
    expect timetable_of(officer, "bo") == ["09:55-14:00 supervised_wait", "14:00-15:00 sitting"]
    bo = officer.get("/pupils/bo/timetable").body

    _ = put_pupil(officer, "cy")
    _ = put_class(officer, "c", [], ["cy"])
    expect sittings_in(officer.get(maths))[..3]
      == ["al", "ann", "cy"].map(id => "{id} {monday} 09:00-10:00 v1")
    expect officer.get("/pupils/bo/timetable").body == bo
    expect versions_and_copies(officer.get(maths)) == (1, 4)
  })
}
