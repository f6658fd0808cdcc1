// When a class waits to share a version, and when it can sit another exam where it's waiting.
import server/scenarios
import ./schools { set_up_school }
import ./steps {
  ask, exam_form, monday, path_of, put_class, put_pupil, sittings_in, timetable_of,
  versions_and_copies, with_server,
}

with scenarios

test "a class keeps its wait when a pupil enrolls later, who then loses their time" {
  with_server(() => {
    officer = set_up_school([("a", ["ann", "al"]), ("b", ["bo"]), ("c", [])], closes: "16:00")
    maths =
      path_of(officer.post("/exams", exam_form([ask("a"), ask("b", "14:00"), ask("c", "09:30")])))
    expect timetable_of(officer, "bo") == ["09:55-14:00 supervised_wait", "14:00-15:00 sitting"]
    bo = officer.get("/pupils/bo/timetable").body

    _ = put_pupil(officer, "cy")
    _ = put_class(officer, "c", [], ["cy"])
    expect sittings_in(officer.get(maths))[..3]
      == ["al", "ann", "cy"].map(id => "{id} {monday} 09:00-10:00 v1")
    expect officer.get("/pupils/bo/timetable").body == bo
    expect versions_and_copies(officer.get(maths)) == (1, 4)
  })
}
