// How a scene sets up its school, and the schools that several topics share.
import server/scenarios { TestClient }
import ./steps {
  add_teacher, ask, exam_form, log_in, monday, path_of, put_class, put_day, put_pupil, put_room,
  tuesday, wednesday,
}

// Each class is its id and its pupils, and `extra_time` has the percentage of those who get any.
// Days open at nine. The only teacher is Tess. Returns the officer.
pub fn set_up_school(
  classes: [(Str, List<Text>)],
  rooms: [Str] = ["hall", "lab"],
  seats: Int = 30,
  days: [Str] = [monday],
  closes: Str = "13:00",
  extra_time: [(Str, Int)] = [],
  tess_teaches: [Str] = [],
) -> TestClient {
  officer = log_in("officer")
  tess = add_teacher(officer, "tess")
  for id in rooms { expect put_room(officer, id, seats).status() == 200 }
  for date in days {
    expect put_day(officer, date, closes: closes).status() == 200
  }

  for id in Set.of(classes.flat_map(((_, pupils)) => pupils)) {
    percent = extra_time.first_where(((pupil, _)) => pupil == id)?.1 else 0
    expect put_pupil(officer, id, percent).status() == 200
  }

  for (id, pupils) in classes {
    teachers: List<Text> = if tess_teaches.has(id) { [tess] } else { [] }
    expect put_class(officer, id, teachers, pupils).status() == 200
  }

  officer
}

// Tess teaches maths to Ann and Bo, and art to Ann and Cy. Ann has 20% extra time. Both rooms have
// two seats, and exams can be held on Monday and Tuesday. Returns the officer and Tess.
pub fn set_up_maths_and_art() -> (TestClient, TestClient) {
  officer = set_up_school(
    [("maths", ["ann", "bo"]), ("art", ["ann", "cy"])],
    seats: 2,
    days: [monday, tuesday],
    closes: "16:00",
    extra_time: [("ann", 20)],
    tess_teaches: ["maths", "art"],
  )
  (officer, log_in("tess"))
}

// Ann, who has 20% extra time, takes maths and art, and Bo takes art. Tess teaches only maths.
// There are three rooms, and exams can be held on Monday and Tuesday. Returns the officer.
pub fn set_up_mocks() -> TestClient {
  set_up_school(
    [("maths", ["ann"]), ("art", ["ann", "bo"])],
    rooms: ["gym", "hall", "lab"],
    days: [monday, tuesday],
    closes: "16:00",
    extra_time: [("ann", 20)],
    tess_teaches: ["maths"],
  )
}

// Tess teaches the classes x (pupil a), y (b) and z (a and c). Returns the officer, Tess, and the
// path of her exam, which is for x on Monday and y on Tuesday.
pub fn set_up_week() -> (TestClient, TestClient, Text) {
  officer = set_up_school(
    [("x", ["a"]), ("y", ["b"]), ("z", ["a", "c"])],
    rooms: ["hall"],
    seats: 100,
    days: [monday, tuesday, wednesday],
    closes: "16:00",
    tess_teaches: ["x", "y", "z"],
  )
  tess = log_in("tess")
  (officer, tess, path_of(tess.post("/exams", exam_form([ask("x"), ask("y", date: tuesday)]))))
}
